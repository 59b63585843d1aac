// The style for dates with numbered names: its labels and ratings.
import random
import rangegroups { Range, group, group_for }
import rangegroups/dates { Dated }
import rangegroups/names
import rangegroups/numbered
import rangegroups/numbered_dates { NumberedDated, style }
import ./helpers { SmallLimit, all_groups, groupable, leaves, outline, span }
import ./samples { march, nth_day, photos, random_numbered_name }

test "a crowded day is split by its names' numbers" {
  expect outline(group(leaves(photos()), 2, style()))
    == "Before 3 Mar 2026 (Img_10)[0 1] 3 Mar 2026 (Img_10) onward[2 3]"
}

fn label(start: NumberedDated, end: NumberedDated) -> Text { style().label(Range { start, end }) }

test label {
  march(3, "IMG_20"), march(3, "IMG_100") => "3 Mar 2026: Img_20 to 99"
  march(3, "IMG_20"), march(4, "IMG_100") => "3 Mar 2026 (Img_20) to before 4 Mar 2026 (Img_100)"
  march(3, "1.5"), march(3, "1.10")       => "3 Mar 2026: 1.5 to 1.9"
  march(3, "14:05"), march(3, "14:10")    => "3 Mar 2026: 14:5 to 14:9"
  march(3, ""), march(6, "")              => "3 Mar 2026 to 5 Mar 2026"
  march(3, ""), march(3, "0")             => "3 Mar 2026: Before 0"
  march(3, "020"), march(4, "")           => "3 Mar 2026: 20 onward"
  march(3, "020"), march(5, "100")        => "3 Mar 2026 (20) to before 5 Mar 2026 (100)"
  march(3, ""), march(4, "")              => "3 Mar 2026"
  march(3, ""), march(3, "Ασ")            => "3 Mar 2026: Before Ασ"
}

test "a day's name that has one of a label's own words is quoted" {
  expect label(march(3, "Up"), march(3, "Us")) == "3 Mar 2026: “Up” to Ur"
  expect style().label(Range { start: march(3, "Up") }) == "3 Mar 2026 (“Up”) onward"
}

fn rate_at(zeros: Int) -> Int {
  style().rate(march(3, "9".repeat(zeros)), march(3, "1" + "0".repeat(zeros)))
}

test "a rounder number is a better break, but never as good as one between days" {
  zeros = each(1..400)
  expect rate_at(zeros - 1) <= rate_at(zeros) < style().rate(march(3, "7"), march(4, "7"))
  if zeros <= 12 { expect rate_at(zeros - 1) < rate_at(zeros) }
}

test "a day of nine thousand items breaks at round numbers" {
  stem = each("", "Img_")
  nodes = group(leaves(span(1, 9001).map(n => march(3, "{stem}{n}.jpg"))), 30, style())
  expect all_groups(nodes).filter_map(it => it.range.end).all(end => "{end.name}".ends_with("0"))
  expect group_for(nodes, march(3, "{stem}777"))?.label == "3 Mar 2026: {stem}500 to 999"
}

test "items with no digits get the groups and labels of the style for dates" (
  seed: u64,
  limit: SmallLimit,
) {
  var rng = random.new(seed), plain = List<Dated>(), keys = List<NumberedDated>()
  days = 1 + rng.below(1 << rng.below(12))
  for _ in 0..300 {
    (date, name) = (nth_day(rng.below(days)), random_numbered_name(edit rng))
    if name.bytes.any(byte => byte.is_digit()) { continue }
    plain.push(Dated { date, name: names.key(name) })
    keys.push(NumberedDated { date, name: numbered.key(name) })
  }

  expect outline(group(leaves(groupable(keys, limit)), limit, style()))
    == outline(group(leaves(groupable(plain, limit)), limit, dates.style()))
}
