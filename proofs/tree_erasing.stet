// Why `Tree.erase` visits each node under its root once, and no other.
part of tree

// Only nodes of this tree have been erased so far.
spec fn is_erasing(nodes: [Node], before: [Node], links: Forest, root: NodeId) -> Bool {
  nodes.size == before.size and every id: NodeId {
    is_untouched(nodes, before, id)
      or (links.top(id) == root and id < nodes.size and is_blank(nodes[id]))
  }
}

// The ids from `visited` on are the nodes that are next to go: the root, and then each one whose
// folder has gone.
spec fn is_queue(
  nodes: [Node],
  before: [Node],
  links: Forest,
  root: NodeId,
  ids: [NodeId],
  visited: Int,
) -> Bool {
  opaque

  claim if result { 0 <= visited <= ids.size }
  claim if result and visited < ids.size { is_node(nodes, ids[visited]) }

  0 <= visited <= ids.size
    and has_no_repeats(ids)
    and (every i, id in ids { id < nodes.size and is_node(nodes, id) == (i >= visited) })
    and (every id in ids {
      if is_node(before, id) { is_due(nodes, links, root, id) }
    })
    and (every id: NodeId {
      if is_node(before, id) and (is_due(nodes, links, root, id) or not is_node(nodes, id)) {
        ids.has(id)
      }
    })
}

spec fn is_due(nodes: [Node], links: Forest, root: NodeId, id: NodeId) -> Bool {
  id == root
    or (links.top(id) == root and links.parent(id) is some(folder) and not is_node(nodes, folder))
}

proof fn queue_starts(files: Tree, root: NodeId) {
  require files.is_detached(root)
  claim is_queue(
    files.nodes,
    files.nodes,
    files.links,
    root,
    files.vacant + [root],
    files.vacant.size,
  )
}

spec fn children_of(node: Node) -> [NodeId] {
  if node.body is :folder(children) { children.entry_list().map(entry => entry.value) } else { [] }
}

proof fn children_are_linked(nodes: [Node], links: Forest, folder: NodeId) {
  require are_linked(nodes, links), folder < nodes.size
  claim has_no_repeats(children_of(nodes[folder]))
  claim every child in children_of(nodes[folder]) {
    links.parent(child) == folder and is_node(nodes, child)
  }

  claim every id: NodeId {
    if links.parent(id) == folder { children_of(nodes[folder]).has(id) }
  }
}

proof fn queue_advances(
  after: [Node],
  nodes: [Node],
  before: [Node],
  links: Forest,
  root: NodeId,
  ids: [NodeId],
  visited: Int,
) {
  require are_linked(before, links),
    links.parent(root) is none,
    is_erasing(nodes, before, links, root)
  require is_queue(nodes, before, links, root, ids, visited), visited < ids.size
  require after.size == nodes.size,
    every id: NodeId {
      is_node(after, id) == (is_node(nodes, id) and id != ids[visited])
    }

  claim is_queue(after, before, links, root, ids + children_of(nodes[ids[visited]]), visited + 1)

  id = ids[visited]
  children_are_linked(before, links, id)

  // Its children only fall due now that it has gone, so none of them is in the queue yet.
  prove every child in children_of(nodes[id]) {
    not ids.has(child) and is_due(after, links, root, child)
  }
}

proof fn queue_has_next(
  nodes: [Node],
  before: [Node],
  links: Forest,
  root: NodeId,
  ids: [NodeId],
  visited: Int,
) {
  require links.parent(root) is none, is_erasing(nodes, before, links, root)
  require is_queue(nodes, before, links, root, ids, visited), visited < ids.size
  claim links.top(ids[visited]) == root
}

proof fn queue_ends(nodes: [Node], before: [Node], links: Forest, root: NodeId, ids: [NodeId]) {
  require is_erasing(nodes, before, links, root),
    is_queue(nodes, before, links, root, ids, ids.size)
  require every node in before {
    if node.body is :erased { is_blank(node) }
  }

  claim are_vacant(nodes, ids)
  claim every id: NodeId {
    if links.top(id) == root { not is_node(nodes, id) }
  }

  prove every id: NodeId {
    if links.top(id) == root { not is_node(nodes, id) }
  } by {
    forest.spreads_down(links, other => not is_node(nodes, other), id)
  }
}

proof fn linked_after_erasing(
  nodes: [Node],
  links: Forest,
  before: [Node],
  old_links: Forest,
  root: NodeId,
) {
  require are_linked(before, old_links),
    links.is_erased(old_links, root),
    is_erasing(nodes, before, old_links, root)
  require every id: NodeId {
    if old_links.top(id) == root { not is_node(nodes, id) }
  }

  claim are_linked(nodes, links)
}
