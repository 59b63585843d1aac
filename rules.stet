// The words in which the package's claims are written.

part of rangegroups

// No node here or below has more children than the limit.
pub spec fn all_fit<K, V>(nodes: [Node<K, V>], limit: Int) -> Bool {
  every node in nodes { fits(node, limit) }
}

pub spec fn fits<K, V>(node: Node<K, V>, limit: Int) -> Bool {
  match node {
    :item(item) => item.children.size <= limit and item.children.all(child => fits(child, limit))
    :group(inserted) =>
      inserted.children.size <= limit and inserted.children.all(child => fits(child, limit))
  }
}
