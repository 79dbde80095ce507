// Why `Tree.erase` visits each node under its root once, and no other.
part of tree

// Only nodes of this tree have gone so far, and stubs.
spec fn is_erasing(nodes: [Node], before: [Node], links: Forest, root: NodeId) -> Bool {
  nodes.size == before.size and every id: NodeId {
    is_untouched(nodes, before, id)
      or (links.top(id) == root and id < nodes.size and not is_node(nodes, id))
      or (is_stub(before, id) and is_blank(nodes[id]))
  }
}

spec fn queued(waiting: [NodeId], next: NodeId?) -> [NodeId] {
  if next is some(id) { waiting + [id] } else { waiting }
}

// The ids are the nodes that are next to go: the root, and then each one whose folder has gone.
spec fn is_queue(
  nodes: [Node],
  before: [Node],
  links: Forest,
  root: NodeId,
  ids: [NodeId],
) -> Bool {
  opaque

  has_no_repeats(ids)
    and (every id in ids { is_node(nodes, id) and is_due(nodes, links, root, id) })
    and (every id: NodeId {
      if is_node(nodes, id) and is_due(nodes, links, root, id) { ids.has(id) }
    })
    and (every id: NodeId {
      if is_node(before, id) and not is_node(nodes, id) { is_due(nodes, links, root, id) }
    })
}

spec fn is_due(nodes: [Node], links: Forest, root: NodeId, id: NodeId) -> Bool {
  id == root
    or (links.top(id) == root and links.parent(id) is some(folder) and not is_node(nodes, folder))
}

spec fn children_of(node: Node) -> [NodeId] {
  if node.body is :folder(children) { children.entry_list().map(entry => entry.value) } else { [] }
}

proof fn children_are_linked(nodes: [Node], links: Forest, folder: NodeId) {
  require are_linked(nodes, links), folder < nodes.size
  claim has_no_repeats(children_of(nodes[folder]))
  claim every child in children_of(nodes[folder]) {
    links.parent(child) == folder and is_node(nodes, child)
  }

  claim every id: NodeId {
    if links.parent(id) == folder { children_of(nodes[folder]).has(id) }
  }
}

proof fn queue_advances(
  after: [Node],
  nodes: [Node],
  before: [Node],
  links: Forest,
  root: NodeId,
  ids: [NodeId],
  id: NodeId,
) {
  require are_linked(before, links),
    links.parent(root) is none,
    is_erasing(nodes, before, links, root)
  require is_queue(nodes, before, links, root, ids + [id])
  require after.size == nodes.size,
    every other: NodeId {
      is_node(after, other) == (is_node(nodes, other) and other != id)
    }

  claim is_queue(after, before, links, root, ids + children_of(nodes[id]))

  children_are_linked(before, links, id)

  // Its children only fall due now that it has gone, so none of them is in the queue yet.
  prove every child in children_of(nodes[id]) {
    not ids.has(child) and is_due(after, links, root, child)
  }
}

proof fn queue_has_next(
  nodes: [Node],
  before: [Node],
  links: Forest,
  root: NodeId,
  ids: [NodeId],
  id: NodeId,
) {
  require links.parent(root) is none, is_queue(nodes, before, links, root, ids + [id])
  claim is_node(nodes, id) and links.top(id) == root
}

proof fn queue_ends(nodes: [Node], before: [Node], links: Forest, root: NodeId) {
  require is_queue(nodes, before, links, root, [])
  claim every id: NodeId {
    if links.top(id) == root { not is_node(nodes, id) }
  }

  prove every id: NodeId {
    if links.top(id) == root { not is_node(nodes, id) }
  } by {
    forest.spreads_down(links, other => not is_node(nodes, other), id)
  }
}

proof fn linked_after_erasing(
  nodes: [Node],
  links: Forest,
  before: [Node],
  old_links: Forest,
  root: NodeId,
) {
  require are_linked(before, old_links),
    links.is_erased(old_links, root),
    is_erasing(nodes, before, old_links, root)
  require every id: NodeId {
    if old_links.top(id) == root { not is_node(nodes, id) }
  }

  claim are_linked(nodes, links)
}
