// Why a stub stays while anything depends on it, and always has a folder somewhere above it.
part of tree

// Each parent is a folder or a stub, each count of dependents and each file's size is true, and
// each vacant id is erased. Those are the claims of a tree that hold even while some of it is being
// erased, when its folders' lists and totals don't.
spec fn have_true_parents_and_counts(nodes: [Node], vacant: [NodeId], dependents: [Size]) -> Bool {
  nodes.size <= 1 << 32
    and are_vacant(nodes, vacant)
    and have_parents(nodes)
    and are_counted(nodes, dependents)
    and every node in nodes { is_measured(node) }
}

spec fn only_drops_stubs(nodes: [Node], before: [Node], but_for: NodeId?) -> Bool {
  nodes.size == before.size and every id: NodeId {
    id == but_for
      or is_untouched(nodes, before, id)
      or (is_stub(before, id) and is_blank(nodes[id]))
  }
}

spec fn have_same_totals(nodes: [Node], before: [Node]) -> Bool {
  live_blocks(nodes) == live_blocks(before)
    and file_total(nodes, :blocks) == file_total(before, :blocks)
    and file_total(nodes, :bytes) == file_total(before, :bytes)
}

spec fn parent_of(nodes: [Node], id: Int) -> NodeId? {
  if 0 <= id < nodes.size { nodes[id].parent } else { none }
}

proof fn parents_are_counted(nodes: [Node], dependents: [Size]) {
  require are_counted(nodes, dependents)
  claim every id: NodeId {
    if id < nodes.size {
      dependents[id] <= nodes.size
        and if dependents[id] == 0 {
          every node in nodes { node.parent != id }
        }
    }
  }
}

proof fn counts_after_relinking(
  nodes: [Node],
  dependents: [Size],
  before: [Node],
  counts: [Size],
  id: NodeId,
) {
  require are_counted(before, counts),
    dependents.size == nodes.size,
    nodes.size == before.size <= 1 << 32
  require every other: NodeId {
    other == id or parent_of(nodes, other) == parent_of(before, other)
  }

  require every folder: NodeId {
    if folder < nodes.size {
      dependents[folder] - Int(parent_of(nodes, id) == folder)
        == counts[folder] - Int(parent_of(before, id) == folder)
    }
  }

  claim are_counted(nodes, dependents)
}

proof fn counts_after_inserting(
  nodes: [Node],
  dependents: [Size],
  before: [Node],
  counts: [Size],
  id: NodeId,
) {
  require are_counted(before, counts), have_parents(before), id < nodes.size
  require nodes[id].parent is none, parent_of(before, id) is none
  require if id < before.size {
    identical(nodes, before.with_item_at(id, nodes[id])) and dependents == counts
  } else {
    identical(nodes, before + [nodes[id]]) and dependents == counts + [0]
  }

  claim are_counted(nodes, dependents)
}

proof fn dropping_keeps_the_tree(nodes: [Node], before: Tree) {
  require only_drops_stubs(nodes, before.nodes, none), have_parents(nodes)
  claim are_linked(nodes, before.links) and are_anchored(nodes, before.anchors)
  claim have_true_totals(nodes, before.links)

  prove every outer: NodeId {
    every unit: Unit {
      if outer < nodes.size {
        nodes[outer].amount(unit) == total_in(nodes, before.links, unit, outer, nodes.size)
      }
    }
  }
}

// Whatever was anchored under this root is anchored where the root's own folder is.
spec fn Tree.anchor_without(self, root: NodeId, id: NodeId) -> NodeId {
  @anchor(if @links.top(@anchor(id)) == root { parent_of(@nodes, root) else root } else { id })
}

spec fn Tree.anchors_without(self, root: NodeId) -> List<NodeId> {
  opaque

  claim result.size == @nodes.size and every id: NodeId {
    if id < result.size { result[id] == @anchor_without(root, id) }
  }

  range_list(0, @nodes.size).map(id => @anchor_without(root, u32.wrap(id)))
}

proof fn anchored_after_erasing(nodes: [Node], before: Tree, root: NodeId) {
  require before.is_detached(root), before.former_top(root) != root
  require is_erasing(nodes, before.nodes, before.links, root)
  require have_parents(nodes), keeps_paths(nodes, before.nodes)
  require every id: NodeId {
    if before.links.top(id) == root { not is_node(nodes, id) }
  }

  claim every id: NodeId {
    if is_in_use(nodes, id) {
      anchor_of(nodes, before.anchors_without(root), id) == before.anchor_without(root, id)
    }
  }

  claim are_anchored(nodes, before.anchors_without(root))
}
