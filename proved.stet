// A generic claim is proved for the types that it's used with. These functions have the package's
// claims proved for its own four styles, whatever the demo and the scripts happen to call.

import ./dates { Dated }
import ./names
import ./numbered { Numbered }
import ./numbered_dates { NumberedDated }
import ./rangegroups { Limit, Style, Tree, are_sorted, group, regroup, ties_fit, ungroup }

pub fn use_names(before: [Tree<Text, Text>], after: [Tree<Text, Text>], limit: Limit)
    fails rangegroups.Problem {
  _ = change_and_ungroup(before, after, limit, names.style())
}

pub fn use_dates(before: [Tree<Dated, Text>], after: [Tree<Dated, Text>], limit: Limit)
    fails rangegroups.Problem {
  _ = change_and_ungroup(before, after, limit, dates.style())
}

pub fn use_numbered(before: [Tree<Numbered, Text>], after: [Tree<Numbered, Text>], limit: Limit)
    fails rangegroups.Problem {
  _ = change_and_ungroup(before, after, limit, numbered.style())
}

pub fn use_numbered_dates(
  before: [Tree<NumberedDated, Text>],
  after: [Tree<NumberedDated, Text>],
  limit: Limit,
) fails rangegroups.Problem {
  _ = change_and_ungroup(before, after, limit, numbered_dates.style())
}

// The package never refuses a grouping of its own as the previous one.
fn change_and_ungroup<K: Ordered + Copy + Owned>(
  before: [Tree<K, Text>],
  after: [Tree<K, Text>],
  limit: Limit,
  style: Style<K>,
) -> List<Tree<K, Text>> {
  claim if are_sorted(before)
      and ties_fit(before, limit)
      and are_sorted(after)
      and ties_fit(after, limit) {
    succeeds
  }

  previous = group(before, limit, style)
  proof rangegroups.row_can_be_previous(previous, rangegroups.Range<K> {})
  ungroup(regroup(after, previous, limit, style))
}
