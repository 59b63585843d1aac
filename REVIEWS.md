# Reviews
Bugs 1 to 3 below have since been fixed. Of the points for the owner, those about labels and about a
new folder's groups have been fixed too, and README.md gives the others as limits.

## 8 Jan 2027, of commit 6cda754
I called the package from a separate program, and tried:
- 1,000 regroups in a row, for 14 patterns of growth, with and without old items leaving, at limits
  from 2 to 30. The depth stayed within two levels of a fresh grouping's.
- Labels for dates, times, versions, addresses and decimals in names, mixed scripts, and names that
  look like labels.
- Folders that share a key, as they swap places, arrive and are replaced.
- JSON with a million names, and at the edge of its depth. All that was written read back the same.
- 500,000 items at limits from 2 to 100,000, many ties, names of 10,000 characters or more, and a
  tree 50,000 deep. No call took two seconds.

I saw no lost item, overfull node, overlap or panic. There are two bugs, and neither loses data.

### Bug 1: with one month more than the limit, most month breaks are given up
- **Input.** `group`, with `dates.style()` and limit 30. There's one item on each of days 1 to 16 of
  each of the 31 months from Jan 2024 to Jul 2026.
- **Right answer.** Nearly all groups are whole months, as all 30 are if Jul 2026 is left out. One cut
  within a month is enough: 28 months of 16 items, and two groups of 24, on one level. SPEC.md
  prefers natural breaks, and README.md says that new groups aim to be half to three quarters full,
  unless a stretch has only poor breaks.
- **What it did.** 18 groups, each with 26 to 28 items, and 13 of the 17 cuts are within a month:
  "Up to 10 Feb 2024", "11 Feb 2024 to 5 Apr 2024", "6 Apr 2024 to 31 May 2024" and so on. That's
  both less natural and further from the sizes that it aims for.
- **Also seen** with an item each Monday to Thursday of those months, where 10 of 20 cuts are within a
  month. And with `numbered.style()`, limit 20, and a name every five minutes from "00:00" to "23:15",
  all 14 groups are full, with labels such as "1:40 to 3:19".

### Bug 2: an unchanged folder loses healthy groups if it swaps places with a tiny namesake
- **Input.** `numbered.style()` and limit 20, with two sibling folders whose keys are equal.
  1. `group` "Scans", which holds "index" and "Scan 1" to "Scan 100", and then "scans", which holds
     only "index".
  2. Remove scans 6 to 19 and 26 to 39, and `regroup`. "Scans" starts with "Up to Scan 9" and
     "Scan 20 to 29". Each has 6 items, so both are healthy.
  3. Change nothing in either folder, list "scans" first, and `regroup`.
- **Right answer.** "Scans" keeps its groups, by rule 5 in NOTES.md, as it does if the other folder's
  file is called "other". The owner accepted a mix-up where most of a folder's children change, or
  where two have much the same children. Here none changed, and they share 1 name of 73.
- **What it did.** It grouped "Scans" afresh, and "Up to Scan 39" replaced those two groups.

### For the owner to decide
Each of these follows from README.md or NOTES.md, but could mislead a user.
- **A short label can seem to run backward.** Versions "4.0.0" to "4.9.2", with three patches each, at
  limit 10, get "Up to 4.1", "4.2 to 3" and "4.4 to 4.5", side by side. The times from "14:05" to just
  before "14:10" read "14:5 to 9". Should names that start with a digit stay long?
- **A name can look like a label's own words.** NOTES.md asks this about " to ", and the two ranges
  there do both read "Pages 1 to 5". It goes for "Before" and "Up to" too. "Before dawn", "Before dusk",
  "Before sunrise", "Before sunset", "Before the flood" and "Before the rain", at limit 3, get a middle
  group called "Before s", which holds just the two with "sun".
- **A new folder can take a namesake's groups.** "Scans" holds "Scan 1" to "Scan 100", at limit 20. A new
  "scans" is listed before it, with ten files, "a" to "e" and "v" to "z". It fits and never had groups,
  yet it gets "Up to Scan 9" and "Scan 90 onward".
- **Decimals aren't in order of value.** In the numbered styles "0.5" comes before "0.25", and "1.05" and
  "1.5" have equal keys. README.md gives the rule, but its advice on choosing a style doesn't warn of it.

## 8 Jan 2027, a second review, of commit 7bedfd5
I looked where the first review didn't, again from a separate program, and tried:
- 35,000 random regroups of thousands of items, with and without ties, and about 8,000 that thin out
  the oldest invoices. I judged a group of groups by its own children, and not by its depth.
- Raising and lowering the limit on an unchanged tree. Here and in the random regroups, a second
  `regroup` never changed anything.
- `names.key` on every Unicode character, against its capital, small and decomposed forms, and every
  character in a numbered key through JSON. All agreed.
- The years 0 and 9999, infinite keys, JSON cut short at every byte, and JSON of another style.
- Ratings that are scaled or shifted, folders that mix two kinds of name, a tree 8,000 deep with 40
  siblings and a shared key at each level, and both of README.md's examples.

I found one more bug, which loses no data.

### Bug 3: a healthy group of groups is lost, though it keeps every child
- **Input.** `numbered.style()` and limit 20.
  1. `group` "Invoice 1" to "Invoice 9000". The top starts with "Up to Invoice 999" and
     "Invoice 1000 to 1999". The second has ten groups, "Invoice 1000 to 1099" and so on.
  2. Of the invoices below 1800, keep only the multiples of 5, and `regroup`.
- **Right answer.** "Invoice 1000 to 1999" stays. All ten of its children are still there, with their
  ranges and labels, and each is healthy. Ten is neither too full nor too sparse, and SPEC.md and
  rule 5 in NOTES.md let only such groups change. It does stay if the same invoices go 50 numbers at
  a time, with a `regroup` after each.
- **What it did.** "Invoice 1000 to 1999" is gone. The top starts with a new "Up to Invoice 1999",
  which is itself too sparse, with four children: "Up to Invoice 999", a new "Invoice 1000 to 1799",
  "Invoice 1800 to 1899" and "Invoice 1900 to 1999". Putting the invoices back doesn't bring it back.
  NOTES.md allows a new group around neighbors whose inner groups have gone, but not the loss of
  their healthy parent.
- **Also seen** at limits 10, 12 and 30. The 8,000 thinnings lost 94 such groups in all. With 20,000
  invoices at limit 30, keeping the multiples of 20 below 8000 loses "Invoice 5000 to 9999".

### For the owner to decide
- **New groups can be only a quarter full.** The 208 names "aa" to "ah", "ba" to "bh" and so on to "zh"
  get 13 groups of 16 at limit 30. Beside "IMG_0000" to "IMG_1999" they get 26 groups of 8, each one
  removal from too sparse. README.md warns only that new groups can be fuller than they aim to be.
- **A higher limit can leave a folder much deeper than it need be.** 9,000 invoices grouped at limit 3
  and regrouped at 12 have six levels of groups, where `group` gives four. From 2 to 8 it's 13, against
  four. That follows from rule 5. Should README.md advise calling `group` after raising the limit?
- **A new grouping can have two levels more than the tightest,** where NOTES.md says one. I saw it only
  at limit 4: "Invoice 1" to "Invoice 16384" get eight levels of groups, and six would hold them.
- **Hebrew and Arabic vowel marks count in a key,** so "שָׁלוֹם" isn't found under "שלום". README.md says
  that `names.key` ignores accents, and only a comment in names.stet says in which scripts.
- **README.md's time for folders with one key looks like that of Int keys.** Removing one of 4,000 that
  have the same 50 children took 8 s with Int keys, 15 s with names and 18 s with numbered names. It
  says four seconds, on a machine that seems about twice as fast.
