// What `settle` needs to know of the fates that it's given.

part of rangegroups

// The row that these are the fates of.
spec fn nodes_of<K, V>(fates: [Fate<K, V>]) -> [Node<K, V>] {
  fates.flat_map(fate => part_of(fate))
}

// The nodes that a fate is about, as they are before the row is mended.
spec fn part_of<K, V>(fate: Fate<K, V>) -> [Node<K, V>] {
  match fate {
    :stays(inserted) | :dissolves(inserted) => [:group(inserted)]
    :loose(node) => [node]
    :let_out(children, _) => children
  }
}

// Only sparse groups dissolve, and what is let out was below this level.
spec fn are_justified<K, V>(fates: [Fate<K, V>], level: Int, limit: Int) -> Bool {
  every fate in fates {
    match fate {
      :dissolves(inserted) => is_sparse(inserted.children.size, limit)
      :let_out(_, former) => 0 <= former < level
      :stays(_) | :loose(_) => true
    }
  }
}

spec fn all_stay<K, V>(fates: [Fate<K, V>]) -> Bool {
  every fate in fates { fate is :stays(_) }
}

// No node is above this level, and those that are grouped afresh have room for that below it.
spec fn are_level<K, V>(fates: [Fate<K, V>], level: Int) -> Bool {
  every fate in fates {
    match fate {
      :stays(inserted) | :dissolves(inserted) => levels(inserted.children) < level
      :loose(node) => levels_of(node) < level
      :let_out(children, former) => are_below(children, level) and former == level - 1
    }
  }
}

spec fn progress<K, V>(at: Int, settled: [Node<K, V>], stretch: Stretch<K, V>) -> Progress<K, V> {
  Progress { at, done: settled, start: stretch.start, open: stretch.nodes }
}

// The nodes of a fate come just after those of the fates before it.
proof fn fate_is_next<K, V>(fates: [Fate<K, V>], at: Int) {
  spec done = nodes_of(fates[..at]).size

  require 0 <= at < fates.size

  claim identical(nodes_of(fates[..at + 1]), nodes_of(fates[..at]) + part_of(fates[at]))
  claim done + part_of(fates[at]).size <= nodes_of(fates).size
  claim identical(nodes_of(fates)[done..done + part_of(fates[at]).size], part_of(fates[at]))
}
