// Finds the nodes that have one path, going by the folders that discarded nodes remember.
//
// The search follows the path down from a home folder, and notes each folder that it passes. A loss
// only needs a look if it left one of those, and then the path is followed on down inside it. So no
// loss's own path is built, and nothing is visited in a loss but what's on the path. No folder
// lists a stub, so those are reached from below, by the losses that need them.
part proofs/search

import ./problem { Problem }
import ./tree { Node, NodeId, Spot, Tree }

// `depths` has the folders that have been passed, each with the number of names that lead to it.
// `judged` has the stubs that have been looked at. Those that are on the path are in `depths` too.
pub type Search { pub readonly names: List<Str>, depths: Map<NodeId, Size>, judged: Set<NodeId> }

// A node that has the path, and the path to it from the top of its loss.
pub data Found { node: NodeId, inner: Text }

internal fn Search.new(files: Tree, home: NodeId, path: Str) -> Search fails Problem {
  from path
  proved require files.is_home(home)
  claim never panics
  claim fails == tree.has_dots(path)
  claim if succeeds {
    result.names == tree.names_in(path)
      and result.is_true(files, home)
      and result.has_passed(files, home, home)
  }

  tree.check_names(path)
  var search = Search { names: tree.split_names(path), depths: Map(), judged: Set() }
  _ = search.descend(files, home, 0, proof_only(home))
  search
}

// Returns what has the path in the loss whose node is `root`. Past any stubs, the folder above a
// loss is live or in a newer loss, so a student's losses have to be visited newest first.
internal fn Search.visit(edit self, files: Tree, root: NodeId, home: ProofOnly<NodeId>) -> Found? {
  proved require files.is_detached(root) and @is_true(files, home)
  proved require files.former_top(root) is some(top) and @has_passed(files, home, top)
  claim never panics
  claim @is_true(files, home) and @has_passed(files, home, root) and @has_all_of(old self)
  claim every id: NodeId {
    (result?.node == id) == (files.links.top(id) == root and @finds(files, home, id))
  }

  claim if result is some(found) { tree.node_at(files.nodes, root, found.inner) == found.node }

  folder = files.nodes[root].parent else panic("a home folder is never detached")
  @pass_stubs(files, folder, home)
  proof enters_from_folder(self, files, home, root, folder)
  depth = try @depth_of(files, root)
  node = try @descend(files, root, depth, home)
  proof joined_names_lead_there(files.nodes, root, @names, depth, @names.size)
  Found { node, inner: @names[depth..].join("/") }
}

// Returns how many names lead to a node, if its parent has been passed and it has the next name.
fn Search.depth_of(self, files: Tree, id: NodeId) -> Size? {
  depth = try @depths.get(try files.nodes[id].parent)
  if files.nodes[id].name == @names[depth] { depth + 1 } else { none }
}

// If a loss's folder is a stub, notes whether it's on the path, by way of the stubs above it.
fn Search.pass_stubs(edit self, files: Tree, folder: NodeId, home: ProofOnly<NodeId>) {
  proved require tree.is_folder_in(files.nodes, files.anchor(folder)) and @is_true(files, home)
  proved require @has_passed(files, home, files.links.top(files.anchor(folder)))
  claim never panics
  claim @is_true(files, home) and @has_all_of(old self) and @has_judged(files, home, folder)

  var stubs = List<NodeId>(), id = folder
  while files.nodes[id].body is :stub and not @judged.has(id) {
    invariant identical(self, old self) and files.anchor(id) == files.anchor(folder)
    invariant is_stub_chain(files.nodes, folder, stubs, id)

    // The lower half are too deep to be on the path. Stopping here keeps a short search from
    // climbing a long way, and judging that many keeps each loss from making the same climb.
    if stubs.size == 2 * @names.size {
      proof lower_stubs_are_too_deep(files.nodes, home, @names, folder, stubs, id)
      @judged.extend(stubs[..@names.size])
      return
    }

    stubs.push(id)
    id = files.nodes[id].parent else panic("a home folder is never erased")
  }

  for at, stub in reverse stubs {
    invariant @is_true(files, home) and @has_all_of(old self)
    invariant @has_judged(files, home, if at < stubs.size { stubs[at] } else { id })

    proof follows_its_parent(self, files, home, stub)
    if @depth_of(files, stub) is some(depth) and depth < @names.size { @depths[stub] = depth }
    @judged.add(stub)
  }
}

// Follows the rest of the path from a node that its first `depth` names lead to.
fn Search.descend(
  edit self,
  files: Tree,
  top: NodeId,
  depth: Size,
  home: ProofOnly<NodeId>,
) -> NodeId? {
  proved require tree.is_node(files.nodes, top) and files.links.parent(top) is none
  proved require @is_true(files, home) and has_path(files.nodes, home, @names, depth, top)
  claim never panics
  claim @is_true(files, home) and @has_passed(files, home, top) and @has_all_of(old self)
  claim result == reached(files.nodes, top, @names, depth, @names.size)
  claim every id: NodeId {
    (result == id) == (files.links.top(id) == top and @finds(files, home, id))
  }

  proof only_the_way_down_has_the_path(files, home, @names, top, depth)
  var id = top
  for at in depth..@names.size {
    invariant @is_true(files, home) and @has_all_of(old self)
    invariant reached(files.nodes, top, @names, depth, at) == id
    invariant tree.is_node(files.nodes, id) and files.links.top(id) == top
    invariant has_path(files.nodes, home, @names, at, id)
    invariant every earlier in depth..at {
      reached(files.nodes, top, @names, depth, earlier) is some(folder) and @depths.has(folder)
    }

    proof dead_end(files.nodes, top, @names, depth, at + 1)
    if not files.is_folder(id) { return none }
    @depths[id] = at
    id = try files.at(Spot { folder: id, name: @names[at] })
  }

  id
}

// The rest is only for the proofs.

// The first `count` names are this node's path from a home, going by the folder that each node is
// in or else remembers.
pub spec fn has_path(nodes: [Node], home: NodeId, names: [[u8]], count: Int, id: NodeId) -> Bool {
  decreases count
  claim if result { 0 <= count <= names.size }

  if not 0 < count <= names.size { return count == 0 and id == home }
  id < nodes.size
    and nodes[id].name == names[count - 1]
    and nodes[id].parent is some(folder)
    and has_path(nodes, home, names, count - 1, folder)
}

pub spec fn Search.finds(self, files: Tree, home: NodeId, id: NodeId) -> Bool {
  has_path(files.nodes, home, @names, @names.size, id)
}

// Each folder that has been noted is on the path, at that depth, and no stub was misjudged.
pub spec fn Search.is_true(self, files: Tree, home: NodeId) -> Bool {
  files.is_home(home)
    and (every name in @names { not name.is_empty() and not name.has('/') })
    and (every id: NodeId {
      if @judged.has(id) { @has_judged(files, home, id) }
    })
    and every id: NodeId {
      if @depths.get(id) is some(depth) {
        depth < @names.size and has_path(files.nodes, home, @names, depth, id)
      }
    }
}

// If this folder or stub is on the path, it has been noted.
pub spec fn Search.has_judged(self, files: Tree, home: NodeId, id: NodeId) -> Bool {
  every depth in 0..@names.size {
    if has_path(files.nodes, home, @names, depth, id) { @depths.has(id) }
  }
}

// Each folder that's on the path, in this home or loss, has been noted.
pub spec fn Search.has_passed(self, files: Tree, home: NodeId, top: NodeId) -> Bool {
  every id: NodeId {
    every depth in 0..@names.size {
      if tree.is_folder_in(files.nodes, id)
          and files.links.top(id) == top
          and has_path(files.nodes, home, @names, depth, id) {
        @depths.has(id)
      }
    }
  }
}

pub spec fn Search.has_all_of(self, before: Search) -> Bool {
  identical(@names, before.names) and every id: NodeId {
    if before.depths.has(id) { @depths.has(id) }
  }
}
