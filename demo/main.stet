// Browses a folder of nine thousand made-up names, changes it, and then browses a photo library.
import random
import rangegroups { Node, Tree }
import time { Date }
import rangegroups/dates { Dated }
import rangegroups/names

const limit = 30

fn made_up_name(edit rng: random.Rng) -> Text {
  var name = ""
  for _ in 0..3 {
    for letters in ["bbcddfghhjkllmmmnprrssstttvwz", "aaaeeeiioou"] {
      name.push(letters[rng.below(letters.size)])
    }
  }

  name
}

fn folder(file_names: [Text]) -> List<Tree<Text, Text>> {
  var files = file_names.map(name => Tree { key: names.key(name), value: name })
  files.sort_by(file => file.key[..])
  files
}

// Prints each page that someone would see on the way to a key.
fn browse<K: Ordered>(nodes: [Node<K, Text>], key: K) {
  entries = nodes.map(node => match node {
    :item(item) => item.value
    :group(group) => "[{group.label}]"
  })

  Console.print("  {entries.join(" ")}")
  if rangegroups.group_for(nodes, key) is some(group) {
    Console.print("Open {group.label}:")
    browse(group.children, key)
  }
}

fn main() {
  var rng = random.new(1)
  var file_names = List.filled_by(9000, _ => made_up_name(edit rng))
  grouped = rangegroups.group(folder(file_names), limit, names.style())
  Console.print("A folder of {file_names.size} files:")
  browse(grouped, "Mel")

  file_names += List.filled_by(25, i => "melon-{i.zero_pad(2)}")
  regrouped = rangegroups.regroup(folder(file_names), grouped, limit, names.style())
  Console.print("\nWith 25 melons more, only their group has changed:")
  browse(regrouped, "Mel")

  first_day = Date { year: 2022, month: 6, day: 1 }.day_number()
  var photos = List.filled_by(1500, i => {
    key = Dated { date: Date.from_day_number(first_day + rng.below(1600)), name: "IMG_{i}" }
    Tree { key, value: key.name }
  })

  photos.sort_with((a, b) => a.key < b.key)
  Console.print("\nA library of {photos.size} photos:")
  browse(rangegroups.group(photos, limit, dates.style()), photos[900].key)
}
