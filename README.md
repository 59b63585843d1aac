# rangegroups
Nobody can browse a folder with nine thousand children. This Stet package takes a sorted tree and a
limit, and inserts labeled groups such as "Ma to Me" or "Jan 2025 to Jun 2025" wherever a node has
too many children. It prefers natural breaks, and keeps its groups steady as items come and go.

## Grouping and regrouping a folder
Add the package with `stet add DIR you/rangegroups`, where DIR is this folder. Then call `group` the
first time that you show a folder, and `regroup` whenever it has changed.

```stet
import you/rangegroups { Node, Tree }
import you/rangegroups/names

// The package needs siblings to be sorted by key.
fn folder(files: [Str]) -> List<Tree<Text, Text>> {
  var trees = files.map(file => Tree<Text, Text> { key: names.key(file), value: file })
  trees.sort_by(tree => tree.key[..])
  trees
}

fn show(nodes: [Node<Text, Text>]) {
  entries = nodes.map(node => match node {
    :group(group) => "{group.label} ({group.children.size})"
    :item(item) => item.value
  })

  Console.print(entries.join(", "))
}

fn main() {
  limit = 6
  files = ["apple", "apricot", "banana", "mango", "melon", "orange", "peach", "pear"]
  grouped = rangegroups.group(folder(files), limit, names.style())
  show(grouped)

  // Later, a file is added. The groups keep their ranges and their labels.
  regrouped = rangegroups.regroup(folder(files + ["lime"]), grouped, limit, names.style())
  show(regrouped)
}
```
It prints:
```text
Up to L (3), M onward (5)
Up to L (4), M onward (5)
```
For a larger example, demo/main.stet browses nine thousand names and a photo library.

You pass in a list of `Tree`s, each of which has a key, a value and children. You get back a list of
`Node`s, each of which is either one of your items or a group with a label, a range and children.

| Call | What it does |
|-|-|
| `group(trees, limit, style)` | It groups the top level of your tree, and the children of every node below it. The limit is 2 or more. |
| `regroup(trees, previous, limit, style)` | It does the same, but starts from an earlier result. |
| `ungroup(nodes)` | It gives back your tree. |
| `group_for(nodes, key)` | It gives the one group among these siblings that a key leads to, if any. |
| `find(nodes, key)` | It gives the items with that key, however deep in groups they are. |

`group` and `regroup` fail, and say where, if siblings aren't sorted by key or more of them have one
key than the limit. `regroup` also fails if the previous ranges are empty, overlap or don't nest.

To keep a grouping between runs, store it as JSON with `json.encode_deep`. A grouping that was stored
in a plain style doesn't load in a numbered one, or the other way round. So if you switch styles,
catch the `json.Error` and call `group` to start afresh.

## What regroup changes
A label names a group's range of keys, and not its first and last items, so it stays true as they
change. `regroup` judges each group by the children that are directly inside it, however deep each of
them is. A group is *healthy* if it has at least two children, at least a quarter of the limit, and no
more than the limit.

| A group with | What happens to it |
|-|-|
| More children than the limit | It's split, which may overfill its parent in turn. |
| Fewer than a quarter of the limit | It merges with neighbors that are too sparse or too full. Healthy ones are left alone, so between those it stays small. |
| One child or none | It gives way to that child, so items can stand beside groups. |
| All of its folder's items | It gives way to its children, even if it's healthy. |
| Anything else | It keeps its range and its label. |

A folder's groups don't go as soon as its items would fit without them, so a folder that hovers at the
limit doesn't flicker. Its groups follow its key, so a renamed folder starts afresh. Labels are written
afresh on each call, so a grouping that an earlier version stored gets today's wording.

## Styles
A style says where one kind of key breaks naturally, and what to call a range of them. Four are
ready-made, each in a module of its own, such as rangegroups/dates.

| Your items | Style | Key |
|-|-|-|
| Names | `names.style()` | `names.key(name)` |
| Numbered names | `numbered.style()` | `numbered.key(name)` |
| Dated items | `dates.style()` | `Dated { date, name }` |
| Dated items with numbered names | `numbered_dates.style()` | `NumberedDated { date, name: numbered.key(name) }` |

Choose a numbered style if your names count things, as invoices, scans and versions do, so that 2
comes before 10. Choose a plain one if their digits are only a code, such as a hash, or if "007" and
"7" must differ. Names with no digits get the same groups and labels either way.

### The plain styles
`names.style()` is for Text keys, and breaks where names differ soonest. `names.key` makes a key that
ignores case and accents. Keys compare by code point, so 10 comes before 2.

`dates.style()` breaks between years, months or days, and uses the name to split a crowded day.

### The numbered styles
```stet
import you/rangegroups { Tree }
import you/rangegroups/numbered { Numbered }

fn main() {
  files = ["scan 480", "Scan 9", "Scan 087", "Scan 120", "Scan 1234", "Scan 2000", "Scan 10"]
  var trees = files.map(file => Tree<Numbered, Text> { key: numbered.key(file), value: file })
  trees.sort_with((a, b) => a.key < b.key)
  for node in rangegroups.group(trees, 3, numbered.style()) {
    if node is :group(group) { Console.print(group.label) }
  }
}
```
It prints:
```text
Up to Scan 99
Scan 100 to 999
Scan 1000 onward
```
`numbered.key` ignores case and accents, and then reads a name as tokens. Each run of the digits 0 to 9
is a number, of any length, and each other character is a token too, even a sign or a point. Numbers
compare by value, and against a character as "0" does. So "v1.9" comes before "v1.10", and "Scan 007"
and "scan 7" have equal keys.

Breaks are more natural at earlier tokens and at rounder numbers. With dates, any break between days is
more natural than any within one.

### A style of your own
For any other ordered key, fill in a `Style`'s three functions, which `rate` a break between two keys,
choose the `boundary` between them, and `label` a range. To change only the ratings, write
`Style { ..names.style(), rate: my_rate }`.

Higher ratings are more natural, and only their differences matter. A break that's 50 points better is
worth moving a cut by half a group's size. So scale your ratings up for more natural breaks, or down
for more even sizes.

In any style, new groups aim to be half to three quarters full. They can be full where a stretch has
only breaks that are much worse than the rest of its folder's. A new grouping doesn't use poorer breaks
that also take it further from those sizes, except to save a level, and then about as seldom as that
needs.

## How to read a label
All four styles write names in the same way.
- The name that a label stops at stands for every name that starts with it, so "Ma to Me" has
  "Mexico". If the label says "before" that name, it has none of them.
- A label marks a blank that a reader would miss. A space is shown as in "Before Ann␣", and any other
  blank by its code, such as `[U+00A0]`.
- A label says "before" where it would otherwise end in a letter that's filed as another, such as й.
  An example is "Ма to before Мк".
- A name is in quotes if one of its words is to, up, before, end or onward, in any case, as in
  `“Up” to Ur`. A name's own “ and ” are shown as `[U+201C]` and `[U+201D]`.

The numbered styles have two more rules.
- A number in a label means that whole number. So "Scan 100 to 999" has "Scan 999b.png", and not
  "Scan 15" or "Scan 9990".
- Where both parts of "this to that" differ only in the number that they end in, the second is just
  that number, as in "Box 3 page 20 to 39" and "3 Mar 2026: Img_20 to 99". It stays in full if the
  names are quoted, or start with a digit or a sign such as #, where the number could be read as a
  name. So "4.2 to 4.3" and "#100 to #199" aren't shortened.

## Limits
- **Decimals aren't in order of value,** in any style. The numbered styles read the digits after a
  point as a number of their own. So "0.5" comes before "0.25", and "1.05" and "1.5" have equal keys.
- **Hebrew and Arabic vowel marks count in a key.** `names.key` and `numbered.key` ignore only the
  accents of Latin, Greek and Cyrillic, so a name with vowel marks isn't found under the one without.
- **A word that only looks like one of a label's own isn't quoted.** That goes for "to" with a Cyrillic
  о, or with a soft hyphen inside it.
- **New groups can be only a quarter full,** one removal from too sparse, where their breaks are much
  better than the rest of their folder's. At limit 30, the names "aa" to "ah", "ba" to "bh" and so on
  get groups of 16, but of 8 beside "IMG_0000" to "IMG_1999".
- **Small limits can take extra levels.** At limit 4, 16,384 invoices get eight levels of groups,
  where six would hold them. A folder that grows through `regroup` can get a few more than a new one.
- **Raising the limit leaves extra levels,** since healthy groups stay. 9,000 invoices that were
  grouped at limit 3 have eight levels when they're regrouped at 12. Call `group` to get four.
- **A very deep grouping can't be stored.** `json.encode_deep` fails at about 128 levels of folders and
  groups.
- **Each call reads the whole tree,** and copies its keys and values. 200,000 names take about 0.1 s,
  and numbered ones up to half as long again.

## What's proved
The proofs cover any tree, limit and previous grouping, in the four ready-made styles. A style or a
type of key of your own runs the same code, but that's only tested. The main claims are in
rangegroups.stet, in the words of rules.stet and stability.stet.

These hold whenever `group` or `regroup` returns:
- No node has more children than the limit, and no group has fewer than two.
- A top level that fits gets no groups, unless it had some.
- `ungroup` gives back exactly the tree that went in, so the items keep their order and parents.
- Sibling ranges never overlap, and each item is within the range of the groups around it, so a key
  leads to one group only. `group_for` gives that group, and `find` gives just the items with that
  key, in their order.
- Each group's label is what this call's style gives for its range.
- A healthy group keeps its range, unless it would hold all of its folder's items. That's proved for
  some groups, in some folders:
  - The proof covers every group of items. It covers a group of groups only while all the groups below
    it are covered and healthy, however deep each is, with no item between them.
  - The proof covers the top level. If the previous grouping is an earlier result, it also covers each
    folder inside a covered one, if that folder's key is and was unique among its siblings. The last
    section of this page has the other folders.

These say how a call of `group` or `regroup` ends:
- It fails only for unsorted siblings, too many equal keys or damaged previous ranges, and always
  does for those. The kind of problem that it names is really there. An earlier result is never
  refused as the previous grouping.
- It never loops forever. Unless memory runs out, it can panic in only three ways:
  - A style gives a bad boundary, which is checked on every call. The boundaries of all four
    ready-made styles are proved to be good.
  - The stack runs out. In a native build, a tree 50,000 levels deep worked, and 300,000 didn't.
  - A count overflows, which is checked on every call. By our estimate, that takes extreme ratings
    and about a billion siblings.

These hold in the numbered styles:
- Of two names that differ only in one number, once `names.key` has removed their case and accents,
  the one with the smaller number comes first, however long the numbers are.
- Making a key, rating a break, choosing a boundary and writing a label never panic or loop forever.
- Any break between days is rated above any within a day.

## What's only tested
- A healthy group of groups stays while those inside it split, merge or have items between them.
  Sparse neighbors merge, and regrouping an unchanged tree changes nothing. Random histories try those
  rules with nested folders and changing limits, in all four styles and a custom one.
- `group` puts no groups in a nested folder that fits.
- A grouping has few levels, its cuts balance natural breaks against even sizes, and poorer breaks
  don't come with worse sizes. The random tests draw runs of good sizes, such as months. The search
  isn't exhaustive, so among irregular breaks it can miss a better way to cut a stretch.
- The four styles' labels read as having just the keys of their ranges, and are shortened, quoted and
  say "before" as this page describes.
- The four styles choose round boundaries and rate breaks as this page describes, and `names.key`
  ignores case and accents.
- The rest of the order of numbered keys matches a plain model, and names with no digits get the plain
  styles' groups.
- A grouping reads back from JSON, and one that was stored in another style doesn't load.
- A refusal names the right place, and a NaN is refused in any part of a key or a range.
- Time grows in step with the tree, for six shapes of tree, three of numbered names, and ratings that
  keep rising or falling.
- `ungroup`, `group_for` and `find` return without a panic when you call them.

## Folders that share a key
You can skip this section if your siblings have unique keys.

Siblings may share a key, and then they stay together in one group. To regroup such folders, the
package has to tell which earlier folder each one was, and it goes by their children's keys. If just
one earlier folder and just one present folder have exactly the same children's keys, they're the same
folder. It keeps its groups wherever it's listed, and no other gets them.

Every other pairing is a guess, which can lose a folder's groups or give it another's. So even a new
folder that fits can get groups, if it shares its key with one that had some.

The proof that healthy groups stay covers such a folder if its children's keys haven't changed, and
one of two things is true. Either no other of those folders has or had just those keys, or there are
as many of them as before and it has the same place among them.

Two things are only tested:
- No other folder gets the groups of one that's the only exact match. The step that pairs lists of
  keys is proved never to give it to another, but no claim follows that through to the result.
- A folder keeps its groups when a few of its children change. That's a guess, and isn't always right.

**Many folders with one key are slow.** When some come or go, those that have to be guessed and have
children's keys in common are compared in pairs. Removing one of 1,000 that each have the same 50
children took about half a second, with Int keys, names or numbered names. With 4,000, it took 8 s with
Int keys, and about 10 s with names or numbered names such as "Scan 7".
