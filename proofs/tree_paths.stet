// How paths are put together, and which changes leave them leading to the same node.
part of tree

proof fn follow_joined(nodes: [Node], start: NodeId, first: [[u8]], then: [[u8]]) {
  decreases first.size
  claim follow(nodes, start, first + then)
    == if follow(nodes, start, first) is some(middle) { follow(nodes, middle, then) } else { none }

  if first.size > 0 {
    follow_joined(nodes, child_of(nodes, start, first[0]) else start, first[1..], then)
    follow_joined(nodes, start, first[1..], then)
  }
}

pub proof fn path_joined(nodes: [Node], start: NodeId, first: [u8], then: [u8]) {
  claim node_at(nodes, start, first + ['/'] + then)
    == if node_at(nodes, start, first) is some(middle) {
      node_at(nodes, middle, then)
    } else {
      none
    }

  follow_joined(nodes, start, first.parts('/'), then.parts('/'))
}

pub proof fn path_of_one_name(nodes: [Node], start: NodeId, name: [u8]) {
  require not name.has('/')
  claim node_at(nodes, start, name)
    == if name.is_empty() { start } else { child_of(nodes, start, name) }
}

proof fn slashes_are_ignored(nodes: [Node], start: NodeId, path: [u8], from: Int, to: Int) {
  require 0 <= from <= to <= path.size
  require every i in 0..path.size { from <= i < to or path[i] == '/' }
  decreases path.size - (to - from)
  claim node_at(nodes, start, path[from..to]) == node_at(nodes, start, path)

  inner = path[from..to]
  if from > 0 {
    slashes_are_ignored(nodes, start, path, from - 1, to)
  } else if to < path.size {
    slashes_are_ignored(nodes, start, path, from, to + 1)
    path_joined(nodes, start, inner, inner[..0])
  }
}

pub proof fn path_ends_in_name(nodes: [Node], start: NodeId, path: [u8]) {
  require not last_name(path).is_empty()
  claim node_at(nodes, start, path)
    == if node_at(nodes, start, folder_path_of(path)) is some(folder) {
      child_of(nodes, folder, last_name(path))
    } else {
      none
    }

  end = path.skip_back("/")
  begin = path[..end].skip(0, "/")
  trimmed = path.trim_chars("/")
  (folder_path, name) = (folder_path_of(path), last_name(path))
  slashes_are_ignored(nodes, start, path, begin, end)
  path_of_one_name(nodes, node_at(nodes, start, folder_path) else start, name)
  if trimmed.has('/') { path_joined(nodes, start, folder_path, name) }
}

proof fn dots_lead_nowhere(files: Tree, start: NodeId, names: [[u8]]) {
  decreases names.size
  claim if names.any(name => is_dots(name)) { follow(files.nodes, start, names) is none }

  if names.size > 0 {
    dots_lead_nowhere(files, child_of(files.nodes, start, names[0]) else start, names[1..])
    dots_lead_nowhere(files, start, names[1..])
  }
}

// A path leads to something that's under its start.
pub proof fn path_goes_down(files: Tree, start: NodeId, path: [u8]) {
  claim if node_at(files.nodes, start, path) is some(id) { files.links.contains(start, id) }

  follow_goes_down(files, start, path.parts('/'))
}

proof fn follow_goes_down(files: Tree, start: NodeId, names: [[u8]]) {
  decreases names.size
  claim if follow(files.nodes, start, names) is some(id) { files.links.contains(start, id) }

  if names.size > 0 {
    next = if names[0].is_empty() {
      start
    } else {
      child_of(files.nodes, start, names[0]) else start
    }

    follow_goes_down(files, next, names[1..])
    forest.contains_is_transitive(
      files.links,
      start,
      next,
      follow(files.nodes, start, names) else start,
    )
  }
}

// A path still leads to a node if all the nodes on the way keep their folders and their names.
pub proof fn path_is_kept(files: Tree, before: Tree, start: NodeId, path: [u8], id: NodeId) {
  require node_at(before.nodes, start, path) == id
  require every step: NodeId {
    if before.links.contains(step, id) { files.has_same_place(before, step) }
  }

  claim node_at(files.nodes, start, path) == id

  follow_is_kept(files, before, start, path.parts('/'), id)
}

proof fn follow_is_kept(files: Tree, before: Tree, start: NodeId, names: [[u8]], id: NodeId) {
  require follow(before.nodes, start, names) == id
  require every step: NodeId {
    if before.links.contains(step, id) { files.has_same_place(before, step) }
  }

  decreases names.size
  claim follow(files.nodes, start, names) == id

  if names.size > 0 {
    next = if names[0].is_empty() {
      start
    } else {
      child_of(before.nodes, start, names[0]) else start
    }

    follow_goes_down(before, next, names[1..])
    follow_is_kept(files, before, next, names[1..], id)
  }
}

// Every path from a node leads where it did if no folder under it has changed.
pub proof fn paths_are_the_same(nodes: [Node], before: Tree, root: NodeId, path: [u8]) {
  require every id: NodeId {
    if before.links.contains(root, id) { has_same_body(nodes, before.nodes, id) }
  }

  claim node_at(nodes, root, path) == node_at(before.nodes, root, path)
  claim if node_at(nodes, root, path) is some(id) { before.links.contains(root, id) }

  follow_is_the_same(nodes, before, root, root, path.parts('/'))
  follow_goes_down(before, root, path.parts('/'))
}

proof fn follow_is_the_same(
  nodes: [Node],
  before: Tree,
  root: NodeId,
  start: NodeId,
  names: [[u8]],
) {
  require before.links.contains(root, start)
  require every id: NodeId {
    if before.links.contains(root, id) { has_same_body(nodes, before.nodes, id) }
  }

  decreases names.size
  claim follow(nodes, start, names) == follow(before.nodes, start, names)

  if names.size > 0 {
    next = if names[0].is_empty() {
      start
    } else {
      child_of(before.nodes, start, names[0]) else start
    }

    follow_is_the_same(nodes, before, root, next, names[1..])
  }
}

proof fn last_name_is_a_name(path: [u8]) {
  require not last_name(path).is_empty(), not path.parts('/').any(name => is_dots(name))
  claim is_name(last_name(path))

  end = path.skip_back("/")
  name = last_name(path)
  begin = end - name.size
  prove name == path[begin..end] and not name.has('/') and (begin == 0 or path[begin - 1] == '/')
  parts_one(name, '/')
  if begin > 0 {
    prove path[..end] == path[..begin - 1] + ['/'] + name
    parts_join(path[..begin - 1], '/', name)
  }

  if end < path.size { prove path == path[..end] + ['/'] + path[end + 1..] }
}

// A path to a node's folder leads on to the node once its name is added.
proof fn path_goes_on(files: Tree, start: NodeId, path: [u8], id: NodeId) {
  require id < files.nodes.size
  claim if files.links.parent(id) is some(folder) and node_at(files.nodes, start, path) == folder {
    node_at(files.nodes, start, path + ['/'] + files.nodes[id].name) == id
      and node_at(files.nodes, folder, files.nodes[id].name) == id
  }

  if files.links.parent(id) is some(folder) {
    path_of_one_name(files.nodes, folder, files.nodes[id].name)
    path_joined(files.nodes, start, path, files.nodes[id].name)
  }
}

// A node has one path from `start`, so the path of a folder that it's in is the start of its own.
pub proof fn outer_path_is_a_prefix(files: Tree, start: NodeId, outer_path: [u8], path: [u8]) {
  claim if node_at(files.nodes, start, outer_path) is some(outer)
      and node_at(files.nodes, start, path) is some(id)
      and files.links.contains(outer, id) {
    names_in(outer_path).is_prefix_of(names_in(path))
  }

  empty_names_are_skipped(files.nodes, start, outer_path.parts('/'))
  empty_names_are_skipped(files.nodes, start, path.parts('/'))  // The same goes for both paths.
  outer_names_are_a_prefix(files, start, names_in(outer_path), names_in(path))
}

proof fn empty_names_are_skipped(nodes: [Node], start: NodeId, names: [[u8]]) {
  decreases names.size
  claim follow(nodes, start, names.filter(name => not name.is_empty()))
    == follow(nodes, start, names)

  if names.size > 0 {
    empty_names_are_skipped(nodes, child_of(nodes, start, names[0]) else start, names[1..])
    empty_names_are_skipped(nodes, start, names[1..])
  }
}

proof fn outer_names_are_a_prefix(files: Tree, start: NodeId, outer_names: [[u8]], names: [[u8]]) {
  require every name in outer_names { not name.is_empty() }
  require every name in names { not name.is_empty() }
  decreases outer_names.size
  claim if follow(files.nodes, start, outer_names) is some(outer)
      and follow(files.nodes, start, names) is some(id)
      and files.links.contains(outer, id) {
    outer_names.is_prefix_of(names)
  }

  if outer_names.size > 0
      and child_of(files.nodes, start, outer_names[0]) is some(next)
      and follow(files.nodes, start, outer_names) is some(outer)
      and follow(files.nodes, start, names) is some(id) {
    follow_goes_down(files, next, outer_names[1..])
    forest.contains_is_transitive(files.links, next, outer, id)
    if names.size > 0 and child_of(files.nodes, start, names[0]) is some(other) {
      // Both first names lead to a node that holds `id`, so they're the same name.
      follow_goes_down(files, other, names[1..])
      forest.siblings_are_apart(files.links, next, other, id)
      outer_names_are_a_prefix(files, next, outer_names[1..], names[1..])
    }
  }
}
