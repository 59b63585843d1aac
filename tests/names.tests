// The plain style for names: its labels, keys, ratings and boundaries.
import rangegroups { Range, group }
import unicode
import rangegroups/names
import rangegroups/numbered
import ./helpers { labels, leaves, outline }

fn label(start: Text?, end: Text?) -> Text { names.style().label(Range { start, end }) }

test label {
  "Ma", "Mf"         => "Ma to Me"
  "M", "N"           => "M"
  "Mi", "N"          => "Mi to end of M"
  "K", "Ma"          => "K to before Ma"
  "K", "M#"          => "K to before M#"
  "Img_01", "Img_04" => "Img_01 to Img_03"
  "Б", "Д"           => "Б to Г"
  none, "D"          => "Up to C"
  none, "A"          => "Before A"
  "T", none          => "T onward"
  none, none         => "All"
  "Img_45", "Img_48" => "Img_45 to Img_47"
}

test "a label says 'before' in place of a letter that's filed as another" {
  expect label("Ма", "Мк") == "Ма to before Мк" and label("И", "К") == "И to before К"
  expect label(none, "Ασ") == "Before Ασ" and label("Αςα", "Ασ") == "Αςα to before Ασ"
  expect label("ма", "мк") == "ма to before мк" and label("Ma", "Mê") == "Ma to before Mê"
  keys = ["Αρης", "Αρης", "Ασπασία", "Ασπασία"].map(name => names.key(name))
  expect outline(group(leaves(keys), 2, names.style())) == "Before Ασ[0 1] Ασ onward[2 3]"
}

test "keys that a caller made keep their labels, whatever their case and earlier letters" {
  expect label("a", "m") == "a to l" and label("ma", "mf") == "ma to me"
  expect label("б", "д") == "б to г"
    and label("σ", "υ") == "σ to τ"
    and label(none, "τ") == "Up to σ"
  expect label("MA", "MF") == "MA to ME" and label("МА", "МД") == "МА to МГ"
  expect label("éa", "ém") == "éa to él" and label("Йа", "Йд") == "Йа to Йг"
}

test "whatever letter a key ends in, the name that its label stops at is filed under that name" {
  set_time_limit(120s)
  front = each("", "X", "가")
  for code in 0..0x3100 {
    end = names.key("{front}{try Char.of(u32(code))}")
    last = label(none, end).strip_prefix("Up to ") else continue

    // Some letters are blank, and are marked.
    expect names.key(last) == last or last.contains("[U+")
  }
}

test "a key ignores case and accents" {
  expect names.key(each("émile", "EMILE", "Émile")) == "Emile"
  expect names.key("Çà et là, Việt") == "Ca et la, viet"
  expect names.key("Straße") == "Strasse" and names.key("") == ""
  expect names.key("हिंदी 한글") == "हिंदी 한글"
}

test "a letter with a stroke, or without its dot, is filed under the plain letter" {
  expect names.key("Łódź") == "Lodz" and names.key("Đặng") == "Dang" and names.key("Ærø") == "Aero"
  expect names.key(each("IŞIK", "Işık")) == "Isik"
}

test "Hebrew vowel marks count in a key, in both styles for names" {
  (marked, bare) = ("שָׁלוֹם", "שלום")
  expect names.key(marked) != names.key(bare) and numbered.key(marked) != numbered.key(bare)
}

test "no character's key depends on its case, or on how its accent was typed" {
  set_time_limit(120s)
  for code in 0..0x3100 {
    name = "x{try Char.of(u32(code))}"
    key = names.key(name)
    forms = [unicode.upper(name), unicode.lower(name), unicode.nfd(name), unicode.nfc(name)]
    expect forms.all(form => names.key(form) == key)
  }
}

test "names break where they differ soonest" {
  keys: List<Text> = ["Mabel", "Mary", "Mead", "Mei", "Meyer", "Nadia", "Noor", "Nuno"]
  nodes = group(leaves(keys), 6, names.style())
  expect nodes.size == 2 and labels(nodes) == ["Up to M", "N onward"]
}

test "each character that two names share costs their break 50 points" (shared: Text) {
  (before, after) = each(("a", "b"), ("", "a"), ("é", "ê"))
  style = names.style()
  expect style.rate(before, after) - style.rate(shared + before, shared + after)
    == 50 * shared.char_count()
}

// Groups 24 names in two, when the first `count` of them start with M and the rest with N.
fn first_group_size(count: Int) -> Int {
  keys = List.filled_by(24, at => "{if at < count { "M" } else { "N" }}{Char(u8(Int('a') + at))}")
  [:group(first), :group(_)] = group(leaves(keys), 20, names.style()) else panic("not two groups")
  first.children.size
}

test "a label that's a letter shorter is worth moving a cut by up to half a group" {
  near = each(7, 17)
  expect first_group_size(near) == near
  expect first_group_size(each(5, 19)) == 12
}

fn boundary(before: Text, after: Text) -> Text { names.style().boundary(before, after) }

test boundary {
  "Mary", "Nadia" => "N"
  "Mary", "Mead"  => "Me"
  "Ma", "Mary"    => "Mar"
  "", "語学"      => "語"
  "Mé", "Mêlée"   => "Mê"
}

test "a boundary falls between any two texts, and is as short as it can be" (a: Text, b: Text) {
  if a >= b { return }
  var key = boundary(a, b)
  expect a < key <= b
  _ = key.pop()
  expect key <= a
}
