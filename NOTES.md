# Notes

## What must always hold
1. I never see more children under one node than my limit.
2. Taking the groups out gives me back my tree: every item, once, in its order, under its parent.
3. The ranges of sibling groups never overlap, and an item is inside the range of each group above
   it, so a key leads me to one group only.
4. A label tells the truth about which keys are in its group, whether or not I have an item with
   that key yet. In the numbered styles, a number in a label means that whole number, even where it
   stands alone for the second name, as in "Invoice 4500 to 4519".
5. A group that is neither too full nor too sparse keeps its range and its label, unless it would
   hold all of its folder's items. If my tree hasn't changed, nothing does. A group's health goes by
   its own children, however deep each is. All that goes for a grouping that I stored earlier too,
   except that its labels get today's wording.
6. A tree that can be grouped is never refused.
7. In the numbered styles, of two names that differ only in one number, the one with the smaller
   number comes first, however long the numbers are.
8. No name makes a numbered style stop my program.
9. A grouping that I stored in another style is refused, or else yields true labels. It never stops
   my program.
10. I can always tell a name in a label from the label's own words.

## Other rules
### Regrouping
- Neighbors that are all too full or too sparse are cut afresh as one stretch, so a boundary between
  two of them can move. The stretch takes in the range of an emptied neighbor, so a sparse group can
  widen.
- A group's own children are counted after they have split and merged. What they split or merge
  into is no deeper than the deepest of them, whatever their healthy siblings' depth.
- A group that keeps its range can still move up or down a level. If its parent is too full or too
  sparse, shallow neighbors are put under one new group, where others beside them are deeper.
- Two folders have exactly the same children's keys only if each key comes as often in both.
- A guess takes a folder for the earlier one whose children's keys are most like its own. But one
  that's much like the folder that had its position starts from that one, unless their number has
  changed and another is a closer match, with over half of the two folders' keys in common. A folder
  that's like none of them goes by position too, or starts afresh if the one that had its position
  is surely another's.

### Where a new grouping is cut
- A stretch of poor breaks is cut as seldom as possible, and more often only at better breaks and
  for better sizes. That's judged for each stretch whose cuts are all poorer than its two ends. Its
  breaks are poorer if its worst cut is worse, or if it has more that are as bad. Its sizes are worse
  if its groups' distances from half to three quarters full add up to more.
- To save a level, a new grouping takes as many groups as fit with the top full and the levels
  between three quarters full. Of equally good breaks, it gives up those near the folder's end.
- A new grouping leaves room to grow, so it can have a level more than the tightest packing would,
  or two at a small limit.
- In the numbered styles, a break that's one token earlier is worth 50 points, and each trailing
  zero of its boundary's number is worth 25. The number 0 counts as having none.
- Within a day, numbered names' ratings above that of a first letter are squeezed in below a day's,
  so breaks at very round numbers can tie.

### Keys and labels
- `names.key` follows nobody's alphabet. It files Å under A, Ø under O and Й under И, so a caller who
  wants them apart needs a key of their own.
- A letter that differs only in case from its key's counts as filed as another only if the range's
  end is just as `names.key` would make it. So keys that a caller made in small letters get "a to l",
  while a few rare letters get "Before ɰ", and not "Up to ɯ".
- The signs that keep a label from being shortened are the characters that are filed before the
  digits.
- The blanks that part a name's words are those that a label would mark, so they include no-break
  spaces and characters of no width.
- A group that's called "All" has the names that start with that, since no group has every key.
- A numbered key is stored as `{"numbered":"Invoice 42.pdf"}`, and a plain one as a bare string.
