// Every student's files and folders, whether live or discarded.
//
// A node is discarded by taking it out of its folder. Nothing under it is visited, and it keeps its
// name and its link to that folder, so its path goes on following the folders above it. If one of
// those is erased, it leaves a stub, which has just its name and its own link.
//
// This file has the nodes, their links and their totals. Each other job has a part of its own.
part tree_erasing, tree_paths, tree_showing, tree_restoring
part tree_terms, proofs/tree_erasing, proofs/tree_paths, proofs/tree_stubs, proofs/tree_totals

import ./blocks { BlockStore, Chain, max_disk_size }
import ./forest { Forest }
import ./problem { Problem, counter_is_full }

pub type NodeId = u32

pub type Body = file(Chain) | folder(Map<Text, NodeId>) | stub | erased

// For a folder, `size` and `blocks` are the totals of the files that are under it. They're kept up
// to date so that deleting it doesn't have to count them. A home folder has no parent, and nor has
// an erased node, or a new one until it's attached. A detached node or a stub keeps its own.
pub data Node {
  parent: NodeId? = none,
  name: Text = "",
  size: Size = 0,
  blocks: Size = 0,
  body: Body,
}

// A name in a folder, which may or may not be taken.
pub data Spot { folder: NodeId, name: Str }

// `vacant` lists the nodes that were erased, whose ids can be used again. `dependents` says how
// many nodes have each one as their parent, attached or not. It's kept apart, since larger nodes
// would slow every path. `links` tells the proofs which nodes are attached to their parents, and
// `anchors` which folder is the nearest above each stub.
pub type Tree {
  pub readonly nodes: List<Node> = [],
  vacant: List<NodeId> = [],
  dependents: List<Size> = [],
  pub readonly links: ProofOnly<Forest> = proof_only(Forest.new()),
  pub readonly anchors: ProofOnly<List<NodeId>> = proof_only(List<NodeId>()),
}
  claim @nodes.size <= 1 << 32 and are_vacant(@nodes, @vacant)
  claim are_linked(@nodes, @links)
  claim have_parents(@nodes)
  claim are_counted(@nodes, @dependents)
  claim are_anchored(@nodes, @anchors)
  claim have_true_totals(@nodes, @links)
  claim every node in @nodes { is_measured(node) }
  claim file_total(@nodes, :bytes) <= max_disk_size

// This leaves out the proof-only fields, which can't be compared as a program runs, and
// `dependents`, which follows from the nodes.
pub Tree is Equal {
  fn equals(self, other: Self) -> Bool { @nodes == other.nodes and @vacant == other.vacant }
}

pub fn Tree.new() -> Tree { Tree {} }

// A new node isn't in any folder until it's attached.
pub fn Tree.new_folder(edit self) -> NodeId {
  claim @has_one_more(old self, result) and @is_empty_folder(result)
  claim @nodes[result].size == 0 and @nodes[result].blocks == 0

  @insert(Node { body: :folder(Map()) })
}

internal fn Tree.new_file(edit self, chain: Chain, blocks: Size) -> NodeId {
  proved require blocks <= chain.size and file_total(@nodes, :bytes) + chain.size <= max_disk_size
  claim @has_one_more(old self, result) and chain_of(@nodes, result) == chain
  claim @nodes[result].blocks == blocks

  @insert(Node { size: chain.size, blocks, body: :file(chain) })
}

fn Tree.insert(edit self, take node: Node) -> NodeId {
  proved require node.parent is none and is_measured(node)
  proved require node.body is :file(_) or (node.size == 0 and node.blocks == 0)
  proved require node.body is :file(_) or (node.body is :folder(children) and children.is_empty())
  proved require file_total(@nodes, :bytes) + node.size <= max_disk_size
  claim @has_one_more(old self, result) and identical(@nodes[result], node)

  prove every id: NodeId { is_node(@nodes, @links.top(id)) or @links.top(id) == id } by {
    forest.outer_has_child(@links, @links.top(id), id)
  }

  id = @vacant.pop() else u32.of(@nodes.size) else counter_is_full()
  if id < @nodes.size {
    @nodes[id] = node
  } else {
    @nodes.push(node)
    @dependents.push(0)
  }

  proof counts_after_inserting(@nodes, @dependents, old @nodes, old @dependents, id)
  proof totals_after_inserting(@nodes, old @nodes, @links, id)
  id
}

pub fn Tree.is_folder(self, id: NodeId) -> Bool { @nodes[id].body is :folder(_) }

internal fn Tree.at(self, spot: Spot) -> NodeId? {
  proved require is_folder_in(@nodes, spot.folder)
  claim never panics
  claim result == child_of(@nodes, spot.folder, spot.name)
  claim if result is some(id) {
    is_node(@nodes, id)
      and @links.parent(id) == spot.folder
      and @nodes[id].name == spot.name
      and @links.top(id) == @links.top(spot.folder)
  }

  :folder(children) = @nodes[spot.folder].body else panic("a spot is in a folder")
  children.get(spot.name)
}

// This is the only way into a folder. Its callers have to prove that nothing has the name.
internal fn Tree.attach(edit self, id: NodeId, spot: Spot) {
  proved require is_node(@nodes, id) and @links.parent(id) is none
  proved require @is_live_folder(spot.folder) and @links.top(spot.folder) != id
  proved require child_of(@nodes, spot.folder, spot.name) is none and is_name(spot.name)
  claim never panics
  claim @keeps_all_of(old self) and has_same_files(@nodes, old @nodes)
  claim @nodes[id].parent == spot.folder and @nodes[id].name == spot.name
  claim @has_same_but_for(old self, id, spot.folder, spot.name, id)
  claim @links.is_relinked(old @links, id, spot.folder)
  claim live_blocks(@nodes)
    == live_blocks(old @nodes) + if (old self).is_detached(id) { @nodes[id].blocks } else { 0 }
  claim every other: NodeId {
    @links.top(other)
      == (old @links).top(if (old @links).top(other) == id { spot.folder } else { other })
  }

  proof folder_is_attached_upward(self, spot.folder, none)
  proof totals_fit_the_disk(self)
  proof no_more_blocks_than_bytes(@nodes, @links, id, @nodes.size)
  :folder(children) = edit @nodes[spot.folder].body else panic("a spot is in a folder")
  if children.get_or_insert(spot.name, id) != id { panic("the spot is vacant") }
  if @nodes[id].parent is some(former) { @dependents[former] -= 1 }
  @dependents[spot.folder] += 1
  @nodes[id].parent = spot.folder
  @nodes[id].name = spot.name
  (size, blocks) = (@nodes[id].size, @nodes[id].blocks)
  add_to_totals(edit @nodes, spot.folder, none, size, blocks, @links)
  @links = proof_only(@links.attached(id, spot.folder))
  proof counts_after_relinking(@nodes, @dependents, old @nodes, old @dependents, id)
  proof totals_after_attaching(@nodes, @links, old @nodes, old @links, id, spot.folder)
  prove every other: NodeId {
    @links.top(other)
      == (old @links).top(if (old @links).top(other) == id { spot.folder } else { other })
  } by {
    forest.top_after_attaching(old @links, @links, id, spot.folder, other)
  }
}

// Takes a node out of its folder. If it isn't live, `root` is the detached node that it's under.
internal fn Tree.detach(edit self, id: NodeId, root: NodeId? = none) {
  proved require @links.parent(id) is not none and @is_under(id, root)
  claim never panics
  claim @is_after_detaching(old self, id)

  folder = @nodes[id].parent else panic("a home folder is never detached")
  proof folder_is_attached_upward(self, folder, root)
  proof totals_above_are_larger(self, id)
  proof no_more_blocks_than_bytes(@nodes, @links, id, @nodes.size)
  name = copy @nodes[id].name
  :folder(children) = edit @nodes[folder].body else panic("a parent is a folder")
  children.swap_remove(name)
  (size, blocks) = (@nodes[id].size, @nodes[id].blocks)
  add_to_totals(edit @nodes, folder, root, -size, -blocks, @links)
  @links = proof_only(@links.detached(id))
  proof counts_after_relinking(@nodes, @dependents, old @nodes, @dependents, id)
  proof totals_after_detaching(@nodes, @links, old @nodes, old @links, id, folder)
  prove every other: NodeId {
    @links.top(other) == if (old @links).contains(id, other) { id } else { (old @links).top(other) }
  } by {
    forest.top_after_detaching(old @links, @links, id, other)
  }
}

// Takes a node out of its folder, and puts it at a vacant spot in the same home.
internal fn Tree.move(edit self, id: NodeId, spot: Spot) {
  proved require @links.parent(id) is not none and @links.top(id) == @links.top(spot.folder)
  proved require @is_live_folder(spot.folder) and not @links.contains(id, spot.folder)
  proved require child_of(@nodes, spot.folder, spot.name) is none and is_name(spot.name)
  claim @changes_only(old self, (old @links).top(id))
  claim child_of(@nodes, spot.folder, spot.name) == id
  claim every other: NodeId {
    if is_node(old @nodes, other) and other != id { @has_same_place(old self, other) }
  }

  @detach(id)
  @attach(id, spot)
}

// Adds to a folder and those above it, up to its home or else to the detached node `root`. That
// still has a link to the folder that it left, whose totals no longer count it.
fn add_to_totals(
  edit nodes: List<Node>,
  folder: NodeId,
  root: NodeId?,
  size: Int,
  blocks: Int,
  links: ProofOnly<Forest>,
) {
  proved require is_attached_upward(nodes, links, folder, root) and if size == 0 { blocks == 0 }
  proved require every id: NodeId {
    if links.contains(id, folder) {
      0 <= nodes[id].size + size <= 1 << 56 and 0 <= nodes[id].blocks + blocks <= 1 << 56
    }
  }

  claim never panics
  claim have_grown(nodes, old nodes, links, folder, none, size, blocks)
  claim has_same_files(nodes, old nodes)
  claim live_blocks(nodes) == live_blocks(old nodes) + if root is none { blocks } else { 0 }

  // Without this, making a path of n empty folders would take n^2 steps.
  if size == 0 { return }

  var above: NodeId? = folder
  while above is some(id) {
    invariant have_grown(nodes, old nodes, links, folder, above, size, blocks)
    invariant live_blocks(nodes)
      == live_blocks(old nodes) + if above is none and root is none { blocks } else { 0 }

    proof forest.contains_parent(links, id, folder)
    edit node = nodes[id]
    node.size += size
    node.blocks += blocks
    above = if id == root { none } else { node.parent }
  }
}

// Returns the nodes from just below a home folder down to this one.
fn Tree.lineage(self, id: NodeId) -> List<NodeId> {
  proved require is_in_use(@nodes, id)
  claim never panics
  claim if @is_live(id) { leads_down(@links, @links.top(id), result, id) }
  claim every step in result { is_in_use(@nodes, step) and @nodes[step].parent is not none }
  claim if @is_live(id) {
    every outer: NodeId {
      @links.contains(outer, id) == (result.has(outer) or outer == @links.top(id))
    }
  }

  var ids = List<NodeId>(), at = id
  while @nodes[at].parent is some(parent) {
    invariant is_in_use(@nodes, at) and if ids.is_empty() { at == id } else { ids[0] == id }
    invariant if @is_live(id) {
      @links.top(at) == @links.top(id) and every outer: NodeId {
        @links.contains(outer, id) == (ids.has(outer) or @links.contains(outer, at))
      }
    }

    invariant if @is_live(id) {
      every i, step in ids {
        @links.parent(step) == if i + 1 < ids.size { ids[i + 1] } else { at }
      }
    }

    ids.push(at)
    at = parent
  }

  ids.reverse()
  ids
}

// Whether `id` is `outer` itself, or is anywhere under it.
internal fn Tree.is_within(self, id: NodeId, outer: NodeId) -> Bool {
  proved require is_node(@nodes, id) and @is_live(id) and @links.parent(outer) is not none
  claim result == @links.contains(outer, id)

  @lineage(id).has(outer)
}
