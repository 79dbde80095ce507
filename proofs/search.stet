// Why following a path down, from a home and then in each loss, finds every node that has it.
part of search

// The node that the names in `first..end` lead to from `top`.
spec fn reached(nodes: [Node], top: NodeId, names: [[u8]], first: Int, end: Int) -> NodeId? {
  decreases end

  if not 0 <= first < end <= names.size { return top }
  tree.child_of(nodes, try reached(nodes, top, names, first, end - 1), names[end - 1])
}

proof fn dead_end(nodes: [Node], top: NodeId, names: [[u8]], first: Int, stop: Int) {
  require 0 <= first <= stop <= names.size
  decreases names.size - stop
  claim if reached(nodes, top, names, first, stop) is none {
    every end in stop..=names.size { reached(nodes, top, names, first, end) is none }
  }

  if stop < names.size { dead_end(nodes, top, names, first, stop + 1) }
}

proof fn joined_names_lead_there(nodes: [Node], top: NodeId, names: [[u8]], first: Int, end: Int) {
  require 0 <= first <= end <= names.size
  require every name in names { not name.is_empty() and not name.has('/') }
  decreases end
  claim tree.node_at(nodes, top, names[first..end].join("/"))
    == reached(nodes, top, names, first, end)

  if first < end {
    joined_names_lead_there(nodes, top, names, first, end - 1)
    tree.path_of_one_name(
      nodes,
      reached(nodes, top, names, first, end - 1) else top,
      names[end - 1],
    )
    tree.path_joined(nodes, top, names[first..end - 1].join("/"), names[end - 1])
  }
}

proof fn has_one_depth(nodes: [Node], home: NodeId, names: [[u8]], a: Int, b: Int, id: NodeId) {
  require home < nodes.size, nodes[home].parent is none
  decreases a
  claim if has_path(nodes, home, names, a, id) and has_path(nodes, home, names, b, id) { a == b }

  if a > 0 and id < nodes.size and nodes[id].parent is some(folder) {
    has_one_depth(nodes, home, names, a - 1, b - 1, folder)
  }
}

// A node's path passes through the top of its home or its loss, and goes straight down from there.
proof fn passes_top(files: Tree, home: NodeId, names: [[u8]], count: Int, id: NodeId) {
  require files.is_home(home)
  decreases count
  claim if has_path(files.nodes, home, names, count, id) {
    any depth in 0..=count {
      has_path(files.nodes, home, names, depth, files.links.top(id))
        and reached(files.nodes, files.links.top(id), names, depth, count) == id
    }
  }

  if count > 0 and files.links.parent(id) is some(folder) {
    passes_top(files, home, names, count - 1, folder)
  }
}

proof fn only_the_way_down_has_the_path(
  files: Tree,
  home: NodeId,
  names: [[u8]],
  top: NodeId,
  depth: Int,
) {
  require files.is_home(home), has_path(files.nodes, home, names, depth, top)
  claim every id: NodeId {
    every count in 0..=names.size {
      if files.links.top(id) == top and has_path(files.nodes, home, names, count, id) {
        depth <= count and reached(files.nodes, top, names, depth, count) == id
      }
    }
  } by {
    passes_top(files, home, names, count, id)
    prove every other in 0..=count {
      if has_path(files.nodes, home, names, other, top) { other == depth }
    } by {
      has_one_depth(files.nodes, home, names, other, depth, top)
    }
  }
}

// Nothing in a loss is on the path unless its folder was noted, and its name is the next one.
proof fn enters_from_folder(
  search: Search,
  files: Tree,
  home: NodeId,
  root: NodeId,
  folder: NodeId,
) {
  require files.is_detached(root), files.nodes[root].parent == folder
  require search.is_true(files, home), search.has_judged(files, home, folder)
  claim every id: NodeId {
    every count in 0..=search.names.size {
      if files.links.top(id) == root and has_path(files.nodes, home, search.names, count, id) {
        search.depths.get(folder) is some(depth) and files.nodes[root].name == search.names[depth]
      }
    }
  } by {
    passes_top(files, home, search.names, count, id)
    prove every other in 0..=count {
      if has_path(files.nodes, home, search.names, other, root) {
        search.depths.get(folder) == other - 1
      }
    } by {
      has_one_depth(
        files.nodes,
        home,
        search.names,
        other - 1,
        search.depths.get(folder) else 0,
        folder,
      )
    }
  }
}

// The stubs start at `folder`, each one's parent is the next, and the last one's is `end`.
spec fn is_stub_chain(nodes: [Node], folder: NodeId, stubs: [NodeId], end: NodeId) -> Bool {
  (if stubs.is_empty() { end } else { stubs[0] }) == folder and every i, stub in stubs {
    tree.is_stub(nodes, stub)
      and nodes[stub].parent == if i + 1 < stubs.size { stubs[i + 1] } else { end }
  }
}

// A stub's path has a name for it, and one for each stub above it.
proof fn stub_is_deep(
  nodes: [Node],
  home: NodeId,
  names: [[u8]],
  folder: NodeId,
  stubs: [NodeId],
  end: NodeId,
  at: Int,
  depth: Int,
) {
  require is_stub_chain(nodes, folder, stubs, end),
    not tree.is_stub(nodes, home),
    0 <= at < stubs.size
  decreases stubs.size - at
  claim if has_path(nodes, home, names, depth, stubs[at]) { depth >= stubs.size - at }

  if at + 1 < stubs.size {
    stub_is_deep(nodes, home, names, folder, stubs, end, at + 1, depth - 1)
  }
}

proof fn lower_stubs_are_too_deep(
  nodes: [Node],
  home: NodeId,
  names: [[u8]],
  folder: NodeId,
  stubs: [NodeId],
  end: NodeId,
) {
  require is_stub_chain(nodes, folder, stubs, end),
    not tree.is_stub(nodes, home),
    stubs.size == 2 * names.size
  claim every at in 0..names.size {
    every depth in 0..names.size { not has_path(nodes, home, names, depth, stubs[at]) }
  } by {
    stub_is_deep(nodes, home, names, folder, stubs, end, at, depth)
  }
}

// A node is only on the path just below where its parent was noted.
proof fn follows_its_parent(search: Search, files: Tree, home: NodeId, id: NodeId) {
  require search.is_true(files, home), id < files.nodes.size
  claim every depth in 0..=search.names.size {
    if files.nodes[id].parent is some(folder)
        and search.has_judged(files, home, folder)
        and has_path(files.nodes, home, search.names, depth, id) {
      search.depths.get(folder) == depth - 1
    }
  } by {
    parent = files.nodes[id].parent else id
    has_one_depth(
      files.nodes,
      home,
      search.names,
      depth - 1,
      search.depths.get(parent) else 0,
      parent,
    )
  }
}
