# rangegroups
Nobody can browse a folder with nine thousand children. This Stet package takes a sorted tree and a
limit, and inserts labeled groups such as "Ma to Me" or "Jan 2025 to Jun 2025" wherever a node has
too many. It prefers natural breaks, and keeps its groups steady as items come and go.

Add it with `stet add DIR you/rangegroups`, where DIR is this folder.

```stet
import you/rangegroups { Tree }
import you/rangegroups/names

fn folder(files: [Str]) -> List<Tree<Text, Text>> {
  var trees = files.map(file => Tree<Text, Text> { key: names.key(file), value: file })
  trees.sort_by(tree => tree.key[..])
  trees
}

fn main() {
  files = ["apple", "apricot", "banana", "mango", "melon", "orange", "peach", "pear"]
  grouped = rangegroups.group(folder(files), 6, names.style())

  // Later, the folder has changed.
  regrouped = rangegroups.regroup(folder(files[1..] + ["lime"]), grouped, 6, names.style())
  for node in regrouped {
    match node {
      :group(group) => Console.print("{group.label}: {group.children.size} inside")
      :item(item) => Console.print(item.value)
    }
  }
}
```
It prints `Up to L: 3 inside` and `M onward: 5 inside`. demo/main.stet browses nine thousand names and
a photo library.

| Call | What it does |
|-|-|
| `group(trees, limit, style)` | Groups the top level of your tree, and the children of every node below it. The limit is 2 or more. |
| `regroup(trees, previous, limit, style)` | The same, starting from an earlier result. That can be stored as JSON between runs. |
| `ungroup(nodes)` | Gives back your tree. |
| `group_for(nodes, key)` | The one group among these siblings that a key leads to, if any. |
| `find(nodes, key)` | The items with that key, however deep in groups they are. |

A `Tree` has a key, a value and children. A call fails, and says where, if siblings aren't sorted by
key or more of them share a key than the limit. `regroup` also fails if the previous ranges overlap.

## Styles
- `names.style()` is for Text keys, and breaks where names differ soonest. `names.key` makes a key
  that ignores case and accents. Keys compare by code point, so pad numbers with zeros.
- `dates.style()`, in rangegroups/dates, is for `Dated { date, name }` keys. It breaks between years,
  months or days, and uses the name to split a crowded day.
- For any other ordered key, fill in a `Style`'s three functions: `rate` a break between two keys,
  choose the `boundary` between them, and `label` a range. To change only the ratings, write
  `Style { ..names.style(), rate: my_rate }`.

Higher ratings are more natural, and only their differences matter. A break that's 50 points better
is worth moving a cut by half a group's size, so scale your ratings up for more natural breaks, or
down for more even sizes. New groups aim to be half to three quarters full.

## What regroup changes
A label names a group's range of keys and not its first and last items, so it stays true as they
change. An item's groups follow its key, so a renamed folder starts afresh.

| A group with | What happens to it |
|-|-|
| More children than the limit | It's split, which may overfill its parent in turn. |
| Fewer than a quarter of the limit | It merges with neighbors that are too sparse or too full. Healthy ones are left alone. |
| One child or none | It gives way to that child, so items can stand beside groups. |
| All of its folder's items | It gives way to its children. |
| Anything else | It keeps its range and its label. |

Each call reads the whole tree, and copies its keys and values. 200,000 names take about 50 ms.

## What's proved
These hold whenever `group` or `regroup` returns, for any tree, previous grouping and style. The
proofs are checked for Text and Dated keys, and for Ints.
- No node has more children than the limit. The search for cuts isn't proved, so the size of each
  group is checked as it's made, on every call.
- `ungroup` gives back exactly the tree that went in, so the items keep their order and parents.
- Sibling ranges never overlap, and each item is within the range of the groups around it, so a key
  leads to one group only. A style's boundaries are checked on every call, and a bad one panics.

## What's only tested
- That healthy groups stay as they are, and that regrouping an unchanged tree changes nothing, over
  random histories.
- That a call ends without a panic, and refuses only what's listed above.
- That the cuts are the best balance, against a plain search.
- That the two styles' labels match their ranges, and `find`, `group_for` and JSON.
