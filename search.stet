// Finds the nodes that have one path, going by the folders that discarded nodes remember.
//
// The search follows the path down from a home folder, and notes each folder that it passes. A loss
// only needs a look if it left one of those, and then the path is followed on down inside it. So no
// loss's own path is built, and nothing is visited in a loss but what's on the path.
import ./problem { Problem }
import ./tree { NodeId, Spot, Tree }

// `depths` has the folders that have been passed, each with the number of names that lead to it.
pub type Search { names: List<Str>, depths: Map<NodeId, Size> }

// A node that has the path, and the path to it from the top of its loss.
pub data Found { node: NodeId, inner: Text }

internal fn Search.new(files: Tree, home: NodeId, path: Str) -> Search fails Problem {
  from path

  tree.check_names(path)
  var search = Search { names: path.split('/').filter(name => not name.is_empty()), depths: Map() }
  _ = search.descend(files, home, 0)
  search
}

// Returns what has the path in the loss whose node is `root`. The folder that a loss remembers is
// live or in a newer loss, so a student's losses have to be visited newest first.
internal fn Search.visit(edit self, files: Tree, root: NodeId) -> Found? {
  folder = files.nodes[root].parent else panic("a home folder is never detached")
  depth = try @depths.get(folder)
  if files.nodes[root].name != @names[depth] { return none }
  node = try @descend(files, root, depth + 1)
  Found { node, inner: @names[depth + 1..].join("/") }
}

// Follows the rest of the path from a node that its first `depth` names lead to.
fn Search.descend(edit self, files: Tree, top: NodeId, depth: Size) -> NodeId? {
  var id = top
  for at in depth..@names.size {
    if not files.is_folder(id) { return none }
    @depths[id] = at
    id = try files.at(Spot { folder: id, name: @names[at] })
  }

  id
}
