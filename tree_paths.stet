// Parsing a path, and following it down to find a node or to make its folders.
part of tree

// Returns the node that a path names, starting from a home folder or a detached node. The empty
// path names that node itself.
internal fn Tree.find(self, top: NodeId, path: Str) -> NodeId fails Problem {
  proved require @is_home(top) or @is_detached(top)
  claim never panics
  claim if succeeds { is_node(@nodes, result) and @links.top(result) == top }
  claim node_at(@nodes, top, path) == if succeeds { result } else { none }

  proof dots_lead_nowhere(self, top, path.bytes.parts('/'))
  check_names(path)
  @walk(top, path)
}

// Returns the spot that a path names. Its folder has to exist.
internal fn Tree.locate(self, home: NodeId, path: Str) -> Spot fails Problem {
  from path
  proved require @is_home(home)
  claim never panics
  claim succeeds == is_spot(@nodes, home, path)
  claim if succeeds {
    is_folder_in(@nodes, result.folder) and @links.top(result.folder) == home
  }

  claim if succeeds {
    is_name(result.name)
      and result.name == last_name(path)
      and node_at(@nodes, home, folder_path_of(path)) == result.folder
  }

  claim if succeeds {
    node_at(@nodes, home, path) == child_of(@nodes, result.folder, result.name)
  }

  check_names(path)
  (folder_path, name) = match path.trim_chars("/").cut_last('/') {
    (before, some(after)) => (before, after)
    (whole, none) => ("", whole)
  }

  if name.is_empty() { fail :bad_path }
  proof path_ends_in_name(@nodes, home, path)
  proof last_name_is_a_name(path)
  folder = @walk(home, folder_path)
  if not @is_folder(folder) { fail :not_a_folder }
  Spot { folder, name }
}

fn Tree.walk(self, top: NodeId, path: Str) -> NodeId fails Problem {
  proved require @is_home(top) or @is_detached(top)
  claim if succeeds { is_node(@nodes, result) and @links.top(result) == top }
  claim node_at(@nodes, top, path) == if succeeds { result } else { none }

  var id = top
  for name in path.split('/') {
    invariant follow(@nodes, id, _rest.remaining()) == node_at(@nodes, top, path)
    invariant is_node(@nodes, id) and @links.top(id) == top

    if name.is_empty() { continue }
    :folder(children) = @nodes[id].body else fail :not_a_folder
    id = children.get(name) else fail :missing
  }

  id
}

pub fn split_names(path: Str) -> List<Str> {
  claim result == names_in(path)

  path.split('/').filter(name => not name.is_empty())
}

// As names, . and .. would mean something else to any program that a file is handed on to.
pub fn check_names(path: Str) fails Problem {
  claim fails == has_dots(path)

  if path.split('/').any(name => name == "." or name == "..") { fail :bad_path }
}

// Makes each folder of a path that doesn't exist yet. A file can only be in the way before the
// first of those, so a failure changes nothing.
internal fn Tree.make_folders(edit self, home: NodeId, path: Str) fails Problem {
  proved require @is_home(home)
  claim never panics except [counter_is_full]
  claim if fails { identical(self, old self) }
  claim @only_adds_folders(old self, home)

  check_names(path)
  var folder = home
  for name in path.split('/') {
    invariant identical(self, old self) or @is_empty_folder(folder)
    invariant @only_adds_folders(old self, home)
    invariant is_folder_in(@nodes, folder) and @links.top(folder) == home

    if name.is_empty() { continue }
    folder = @find_or_make_folder(Spot { folder, name }) else fail :not_a_folder
  }
}

// Returns the folder at a spot, making one if the spot is vacant. Returns none if a file is there.
fn Tree.find_or_make_folder(edit self, spot: Spot) -> NodeId? {
  proved require @is_live_folder(spot.folder) and is_name(spot.name)
  claim if child_of(old @nodes, spot.folder, spot.name) is some(id)
      and is_folder_in(old @nodes, id) {
    result == id
  }

  claim @only_adds_folders(old self, (old @links).top(spot.folder))
  claim if result is some(id) {
    is_folder_in(@nodes, id) and @links.top(id) == (old @links).top(spot.folder)
  }

  claim if child_of(old @nodes, spot.folder, spot.name) is none {
    result is some(id) and @is_empty_folder(id)
  } else {
    identical(self, old self)
  }

  if @at(spot) is some(id) {
    return if @is_folder(id) { id } else { none }
  }

  id = @new_folder()
  @attach(id, spot)
  id
}
