// Runs both numbered styles on a great many names, and on numbers of a great many digits.
import json { Json }
import rangegroups { Node, Style, Tree }
import tasks
import time { Date }
import rangegroups/numbered
import rangegroups/numbered_dates { NumberedDated }

// Each shape takes about a second. At the square of its size, it takes minutes.
const allowance = tasks.Limits { cpu: :total(20s) }

table Shape    | size: Int {
  many_names   | 200_000
  long_numbers | 20
  many_numbers | 20
}

fn name_of(shape: Shape, number: Int) -> Text {
  match shape {
    :many_names => "Invoice {number}.pdf"
    :long_numbers => "N{number}{"0".repeat(300_000)}"
    :many_numbers => "{"1.".repeat(50_000)}{number}"
  }
}

fn store_and_regroup<K: Ordered + Copy + Owned + Json>(keys: [K], style: Style<K>) {
  trees = List.filled_by(keys.size, at => Tree { key: keys[at], value: at })
  stored = json.encode_deep(rangegroups.group(trees[1..], 8, style))
  nodes = rangegroups.regroup(trees, json.decode<List<Node<K, Int>>>(stored), 8, style)
  if rangegroups.ungroup(nodes) != trees { panic("ungrouping gave another tree") }
  if rangegroups.find(nodes, keys[7]).map(item => item.value) != [7] { panic("a key wasn't found") }
}

fn main() {
  for shape in Shape.all {
    started = Clock.monotonic()
    tasks.isolated(limits: allowance, () => {
      keys = List.filled_by(shape.size, at => numbered.key(name_of(shape, at)))
      store_and_regroup(keys, numbered.style())
      dated = List.filled_by(keys.size, at => NumberedDated {
        date: Date { year: 2025, month: 12, day: 28 + at / 50_000 },
        name: keys[at],
      })

      store_and_regroup(dated, numbered_dates.style())
    })

    Console.print("{shape}: {Clock.monotonic() - started}")
  }
}
