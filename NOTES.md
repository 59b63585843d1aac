# Notes

## Open questions about the spec
- **Should a word that only looks like one of a label's own be quoted?** It isn't. That's "to" with
  a soft hyphen inside it, which counts as two words, or with a Cyrillic о.

## Decided by the owner
- **May a group that's too sparse be merged into a healthy neighbor?** That would change the
  neighbor, and the spec says that only full or sparse groups change. So it isn't. It merges only
  with neighbors that are themselves too sparse or too full, and otherwise stays small.
- **Do a node's groups go as soon as its children would fit without them?** No, for the same reason,
  and so that a folder which hovers at the limit doesn't flicker. They go when one group is all that
  would be left. That is the one case in which a healthy group is removed.
- **May siblings have equal keys?** Yes. They stay together, since a key leads to one group only. If
  there are more of them than the limit, no grouping can keep both rules, and the call fails.
- **Among siblings with equal keys, which folder is which?** The spec gives an item no identity but
  its key. If just one earlier folder and just one present folder have exactly the same children's
  keys, they're the same folder. It keeps its groups wherever it's listed, and no other gets them.
  Any other folder is a guess: it's taken for the earlier one whose children's keys are most like its
  own, and may lose its groups or get another's. To be sure, callers would have to give each an id.
- **Should a stretch of poor breaks be cut as seldom as possible?** It is. With a limit of 50, 5,000
  names like "Img_00001" get full groups, which split at their next item, while 2,000 varied names
  beside them get about 25 each. Pricing cuts for each stretch would give more even sizes. It's cut
  more often only at better breaks, and for better sizes.
- **Whose alphabet does `names.key` follow?** Nobody's. It files Å under A, Ø under O and Й under И,
  where a Swede, a Dane or a Russian would keep them apart. Such callers need a key of their own.
- **May a label end in a letter that's filed as another, such as ς or й?** No, in all four styles. It
  says "before" and gives the range's end, as in "Before Ασ" and "Ма to before Мк". Keys that a caller
  made in small letters keep labels such as "a to l".
- **Should a label be shortened where it then reads as another range?** No. It stays whole if its
  names start with one of the digits 0 to 9, or with a character that's filed before those, such as #.
- **Should a label mark a name that has " to " in it?** Yes, with quotes, and so for its other words.

## What must always hold
1. I never see more children under one node than my limit.
2. Taking the groups out gives me back my tree: every item, once, in its order, under its parent.
3. The ranges of sibling groups never overlap, and an item is inside the range of each group above
   it, so a key leads me to one group only.
4. A label tells the truth about which keys are in its group, whether or not I have an item with
   that key yet. In the numbered styles, a number in a label means that whole number,
   even where it stands alone for the second name, as in "Invoice 4500 to 4519".
5. A group that is neither too full nor too sparse keeps its range and its label, and if my tree
   hasn't changed, nothing does. Its health goes by its own children, however deep each is. That goes
   for a grouping that I stored earlier too, except that its labels get today's wording.
6. A tree that can be grouped is never refused.
7. In the numbered styles, of two names that differ only in one number, the one with the smaller
   number comes first, however long the numbers are.
8. No name makes a numbered style stop my program.
9. A grouping that I stored in another style is refused, or else yields true labels. It never stops
   my program.
10. I can always tell a name in a label from the label's own words.

## Other rules
- Neighbors that are all too full or too sparse are cut afresh as one stretch, so a boundary between
  two of them can move.
- A sparse group widens to take in the range of an emptied neighbor.
- A group's own children are counted after they have split and merged. What they split or merge
  into is no deeper than the deepest of them, whatever their healthy siblings' depth.
- A group that keeps its range can still move up or down a level. If its parent is too full or too
  sparse, shallow neighbors are put under one new group, where others beside them are deeper.
- A new grouping doesn't use poorer breaks that also take its groups further from half to three
  quarters full, except to save a level. That's judged for each stretch whose cuts are all poorer than
  its two ends. Its breaks are poorer if its worst cut is worse, or if it has more that are as bad.
  Its sizes are further if its groups' distances from that band add up to more.
- To save a level, a new grouping takes as many groups as fit with the top full and the levels
  between three quarters full. Of equally good breaks, it gives up those near the folder's end.
- A new grouping leaves room to grow, so it can have a level more than the tightest packing would,
  or two at a small limit.
- Two folders have exactly the same children's keys only if each key comes as often in both.
- Where it's a guess, a folder that's much like the one that had its position starts from that one,
  unless their number has changed and another is a closer match, with over half of the two folders'
  keys in common. A folder that's like none of them goes by position too, or starts afresh if the
  one that had its position is surely another's.
- In the numbered styles, a break that's one piece earlier is worth 50 points, and each trailing
  zero of its boundary's number is worth 25. The number 0 counts as having none.
- Any break between days is more natural than any within a day. So within a day, ratings above that
  of a first letter are squeezed together, and breaks at very round numbers can tie.
- A letter that differs only in case from its key's counts as filed as another if the range's end is
  just as `names.key` would make it. That affects a few rare letters: "Before ɰ", and not "Up to ɯ".
- The blanks that part a name's words are those that a label would mark, so they include no-break
  spaces and characters of no width.
- A group that's called "All" has the names that start with that, since no group has every key.
- A numbered key is stored as `{"numbered":"Invoice 42.pdf"}`, so loading refuses the older styles'
  keys, and they refuse these.
