// Why each folder's totals stay true as nodes are made, attached, detached and erased.
part of tree

// `whole` has `id` under `folder`, and `cut` is the same but for that link.
proof fn total_across_link(
  joined: [Node],
  whole: Forest,
  apart: [Node],
  cut: Forest,
  id: NodeId,
  folder: NodeId,
  unit: Unit,
  outer: NodeId,
  count: Int,
) {
  require have_same_amounts(joined, apart), count <= 1 << 32
  require cut.parent(id) is none, cut.top(folder) != id, whole.is_relinked(cut, id, folder)
  decreases count
  claim total_in(joined, whole, unit, outer, count)
    == total_in(apart, cut, unit, outer, count)
      + if cut.contains(outer, folder) { total_in(apart, cut, unit, id, count) } else { 0 }

  if count > 0 {
    total_across_link(joined, whole, apart, cut, id, folder, unit, outer, count - 1)
    forest.contains_after_attaching(cut, whole, id, folder, outer, u32.wrap(count - 1))
  }
}

// If only one node's share differs, then the total differs by as much.
proof fn total_differs_at(
  nodes: [Node],
  links: Forest,
  before: [Node],
  old_links: Forest,
  id: NodeId,
  unit: Unit,
  outer: NodeId,
  count: Int,
) {
  require count <= 1 << 32
  require every other: NodeId {
    other == id
      or share(nodes, links, unit, outer, other) == share(before, old_links, unit, outer, other)
  }

  decreases count
  claim total_in(nodes, links, unit, outer, count)
    == total_in(before, old_links, unit, outer, count)
      + if id < count {
        share(nodes, links, unit, outer, id) - share(before, old_links, unit, outer, id)
      } else {
        0
      }

  if count > 0 {
    total_differs_at(nodes, links, before, old_links, id, unit, outer, count - 1)
  }
}

proof fn total_of_nothing(nodes: [Node], links: Forest, unit: Unit, outer: NodeId, count: Int) {
  require every id: NodeId { share(nodes, links, unit, outer, id) == 0 }
  decreases count
  claim total_in(nodes, links, unit, outer, count) == 0

  if count > 0 { total_of_nothing(nodes, links, unit, outer, count - 1) }
}

proof fn no_more_blocks_than_bytes(nodes: [Node], links: Forest, outer: NodeId, count: Int) {
  require every node in nodes { is_measured(node) }
  decreases count
  claim total_in(nodes, links, :blocks, outer, count)
    <= total_in(nodes, links, :bytes, outer, count)

  if count > 0 { no_more_blocks_than_bytes(nodes, links, outer, count - 1) }
}

proof fn totals_after_inserting(nodes: [Node], before: [Node], links: Forest, id: NodeId) {
  require have_true_totals(before, links),
    id < nodes.size <= 1 << 32,
    nodes.size == max(before.size, id + 1),
    id <= before.size
  require not is_node(before, id),
    every other: NodeId { other == id or is_untouched(nodes, before, other) }
  require links.parent(id) is none,
    every other: NodeId { (links.top(other) == id) == (other == id) }
  require every unit: Unit { nodes[id].amount(unit) == nodes[id].own(unit) }
  claim have_true_totals(nodes, links)

  prove every outer: NodeId {
    every unit: Unit {
      if outer < nodes.size {
        nodes[outer].amount(unit) == total_in(nodes, links, unit, outer, nodes.size)
      }
    }
  } by {
    total_differs_at(nodes, links, before, links, id, unit, outer, nodes.size)
  }
}

proof fn totals_after_attaching(
  nodes: [Node],
  links: Forest,
  before: [Node],
  old_links: Forest,
  id: NodeId,
  folder: NodeId,
) {
  require have_true_totals(before, old_links),
    have_same_amounts(nodes, before),
    id < nodes.size <= 1 << 32
  require old_links.parent(id) is none,
    old_links.top(folder) != id,
    links.is_relinked(old_links, id, folder)
  require every outer: NodeId {
    every unit: Unit {
      if outer < nodes.size {
        nodes[outer].amount(unit)
          == before[outer].amount(unit)
            + if old_links.contains(outer, folder) { before[id].amount(unit) } else { 0 }
      }
    }
  }

  claim have_true_totals(nodes, links)

  prove every outer: NodeId {
    every unit: Unit {
      if outer < nodes.size {
        nodes[outer].amount(unit) == total_in(nodes, links, unit, outer, nodes.size)
      }
    }
  } by {
    total_across_link(nodes, links, before, old_links, id, folder, unit, outer, nodes.size)
  }
}

proof fn totals_after_detaching(
  nodes: [Node],
  links: Forest,
  before: [Node],
  old_links: Forest,
  id: NodeId,
  folder: NodeId,
) {
  require have_true_totals(before, old_links),
    have_same_amounts(nodes, before),
    id < nodes.size <= 1 << 32
  require old_links.parent(id) == folder, links.is_relinked(old_links, id, none)
  require every outer: NodeId {
    every unit: Unit {
      if outer < nodes.size {
        nodes[outer].amount(unit)
          == before[outer].amount(unit)
            - if old_links.contains(outer, folder) { before[id].amount(unit) } else { 0 }
      }
    }
  }

  claim have_true_totals(nodes, links)

  forest.top_after_detaching(old_links, links, id, folder)
  prove every outer: NodeId {
    every unit: Unit {
      if outer < nodes.size {
        nodes[outer].amount(unit) == total_in(nodes, links, unit, outer, nodes.size)
      }
    }
  } by {
    total_across_link(before, old_links, nodes, links, id, folder, unit, outer, nodes.size)
    total_across_link(before, old_links, nodes, links, id, folder, unit, id, nodes.size)
    forest.contains_after_detaching(old_links, links, id, outer, folder)
  }
}

proof fn totals_after_erasing(
  nodes: [Node],
  links: Forest,
  before: [Node],
  old_links: Forest,
  root: NodeId,
) {
  require have_true_totals(before, old_links),
    nodes.size <= 1 << 32,
    links.is_erased(old_links, root)
  require is_erasing(nodes, before, old_links, root),
    every id: NodeId {
      if old_links.top(id) == root and id < nodes.size {
        not is_node(nodes, id) and nodes[id].size == 0 and nodes[id].blocks == 0
      }
    }

  require every node in before { is_measured(node) }

  claim have_true_totals(nodes, links)

  prove every outer: NodeId {
    every unit: Unit {
      if outer < nodes.size {
        nodes[outer].amount(unit) == total_in(nodes, links, unit, outer, nodes.size)
      }
    }
  } by {
    prove every id: NodeId {
      share(nodes, links, unit, outer, id)
        == if old_links.top(outer) == root { 0 } else { share(before, old_links, unit, outer, id) }
    } by {
      forest.contains_after_erasing(old_links, links, root, outer, id)
    }
  }
}

proof fn total_within_all(nodes: [Node], links: Forest, unit: Unit, outer: NodeId, count: Int) {
  require 0 <= count <= nodes.size <= 1 << 32
  decreases count
  claim total_in(nodes, links, unit, outer, count) <= file_total(nodes[..count], unit)

  if count > 0 { total_within_all(nodes, links, unit, outer, count - 1) }
}

proof fn totals_fit_the_disk(files: Tree) {
  claim every id: NodeId {
    if id < files.nodes.size {
      files.nodes[id].blocks <= files.nodes[id].size <= max_disk_size
    }
  }

  prove every id: NodeId {
    if id < files.nodes.size {
      files.nodes[id].blocks <= files.nodes[id].size <= max_disk_size
    }
  } by {
    total_within_all(files.nodes, files.links, :bytes, id, files.nodes.size)
  }
}

proof fn total_within_outer(
  nodes: [Node],
  links: Forest,
  unit: Unit,
  outer: NodeId,
  id: NodeId,
  count: Int,
) {
  require links.contains(outer, id)
  decreases count
  claim total_in(nodes, links, unit, id, count) <= total_in(nodes, links, unit, outer, count)

  if count > 0 {
    total_within_outer(nodes, links, unit, outer, id, count - 1)
    forest.contains_is_transitive(links, outer, id, u32.wrap(count - 1))
  }
}

pub proof fn totals_above_are_larger(files: Tree, id: NodeId) {
  require id < files.nodes.size
  claim every outer: NodeId {
    if outer < files.nodes.size and files.links.contains(outer, id) {
      files.nodes[id].size <= files.nodes[outer].size
        and files.nodes[id].blocks <= files.nodes[outer].blocks
    }
  }

  prove every outer: NodeId {
    if outer < files.nodes.size and files.links.contains(outer, id) {
      files.nodes[id].size <= files.nodes[outer].size
        and files.nodes[id].blocks <= files.nodes[outer].blocks
    }
  } by {
    total_within_outer(files.nodes, files.links, :bytes, outer, id, files.nodes.size)
    total_within_outer(files.nodes, files.links, :blocks, outer, id, files.nodes.size)
  }
}

pub proof fn files_fit_their_blocks(files: Tree, disk: BlockStore) {
  require are_stored_on(files.nodes, disk)
  claim file_total(files.nodes, :bytes) <= disk.block_size * file_total(files.nodes, :blocks)

  prove every id, node in files.nodes {
    node.own(:bytes) <= disk.block_size * node.own(:blocks)
  } by {
    prove chain_of(files.nodes, u32(id)) is none or node.blocks == disk.blocks_for(node.size)
  }

  sum_scaled(
    files.nodes,
    disk.block_size,
    node => node.own(:blocks),
    node => disk.block_size * node.own(:blocks),
  )
}
