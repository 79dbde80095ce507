// Every student's files and folders, whether live or discarded.
//
// A node is discarded by taking it out of its folder. Nothing under it is visited, and it keeps its
// name and its link to that folder, so its path goes on following the folders above it.
import ./blocks { BlockStore, Chain }
import ./problem { Problem }

pub type NodeId = u32

pub type Body = file(Chain) | folder(Map<Text, NodeId>) | erased

// For a folder, `size` and `blocks` are the totals of the files that are under it. They're kept up
// to date so that deleting it doesn't have to count them. Only a home folder has no parent.
pub data Node {
  parent: NodeId? = none,
  name: Text = "",
  size: Size = 0,
  blocks: Size = 0,
  body: Body,
}

// A name in a folder, which may or may not be taken.
pub data Spot { folder: NodeId, name: Str }

// `vacant` lists the nodes that were erased, whose ids can be used again.
pub type Tree { pub readonly nodes: List<Node> = [], vacant: List<NodeId> = [] }
  claim are_vacant(@nodes, @vacant)

pub fn Tree.new() -> Tree { Tree {} }

// A new node isn't in any folder until it's attached.
pub fn Tree.new_folder(edit self) -> NodeId { @insert(Node { body: :folder(Map()) }) }

pub fn Tree.new_file(edit self, chain: Chain, blocks: Size) -> NodeId {
  claim chain_of(@nodes, result) == chain and chain_of(old @nodes, result) is none
  claim every id: NodeId {
    id == result or chain_of(@nodes, id) == chain_of(old @nodes, id)
  }

  @insert(Node { size: chain.size, blocks, body: :file(chain) })
}

fn Tree.insert(edit self, take node: Node) -> NodeId {
  if @vacant.pop() is some(id) {
    @nodes[id] = node
    return id
  }

  @nodes.push(node)
  u32(@nodes.size - 1)
}

// Destroys a detached node and all that's under it, and frees their blocks. No other detached node
// may still have one of them as its parent.
pub fn Tree.erase(edit self, root: NodeId, edit disk: BlockStore) {
  proved require are_stored_on(@nodes, disk)
  claim are_stored_on(@nodes, disk)

  // The end of the vacant list doubles as the queue of nodes to visit, so any depth is safe.
  var visited = @vacant.size
  @vacant.push(root)
  while visited < @vacant.size {
    invariant are_stored_on(@nodes, disk)

    match replace(edit @nodes[@vacant[visited]], Node { body: :erased }).body {
      :file(chain) => disk.release(chain)
      :folder(children) => for _, child in children { @vacant.push(child) }
      :erased => panic("a node is only erased once")
    }

    visited += 1
  }
}

pub fn Tree.is_folder(self, id: NodeId) -> Bool { @nodes[id].body is :folder(_) }

pub fn Tree.at(self, spot: Spot) -> NodeId? {
  :folder(children) = @nodes[spot.folder].body else panic("a spot is in a folder")
  children.get(spot.name)
}

// This is the only way into a folder, and it never replaces what's there.
pub fn Tree.attach(edit self, id: NodeId, spot: Spot) {
  claim @keeps_all_of(old self) and @at(spot) == id
  claim @nodes.size == old @nodes.size and has_same_files(@nodes, old @nodes)
  claim every other, node in old @nodes {
    other == spot.folder or identical(@nodes[other].body, node.body)
  }

  :folder(children) = edit @nodes[spot.folder].body else panic("a spot is in a folder")
  if children.get_or_insert(spot.name, id) != id { panic("the spot is vacant") }
  @nodes[id].parent = spot.folder
  @nodes[id].name = spot.name
  @add_to_totals(spot.folder, @nodes[id].size, @nodes[id].blocks)
}

pub fn Tree.detach(edit self, id: NodeId) {
  claim has_same_files(@nodes, old @nodes)

  folder = @nodes[id].parent else panic("a home folder is never detached")
  name = copy @nodes[id].name
  :folder(children) = edit @nodes[folder].body else panic("a parent is a folder")
  children.swap_remove(name)
  @add_to_totals(folder, -@nodes[id].size, -@nodes[id].blocks)
}

fn Tree.add_to_totals(edit self, folder: NodeId, size: Int, blocks: Int) {
  claim has_same_bodies(@nodes, old @nodes)

  // Without this, making a path of n empty folders would take n^2 steps.
  if size == 0 { return }

  var above: NodeId? = folder
  while above is some(id) {
    edit node = @nodes[id]
    node.size += size
    node.blocks += blocks
    above = node.parent
  }
}

// Returns the node that a path names. The empty path names the home folder.
pub fn Tree.find(self, home: NodeId, path: Str) -> NodeId fails Problem {
  check_names(path)
  @walk(home, path)
}

// Returns the spot that a path names. Its folder has to exist.
pub fn Tree.locate(self, home: NodeId, path: Str) -> Spot fails Problem {
  from path

  check_names(path)
  (folder_path, name) = match path.trim_chars("/").cut_last('/') {
    (before, some(after)) => (before, after)
    (whole, none) => ("", whole)
  }

  if name.is_empty() { fail :bad_path }
  folder = @walk(home, folder_path)
  if not @is_folder(folder) { fail :not_a_folder }
  Spot { folder, name }
}

fn Tree.walk(self, home: NodeId, path: Str) -> NodeId fails Problem {
  var id = home
  for name in path.split('/') {
    if name.is_empty() { continue }
    :folder(children) = @nodes[id].body else fail :not_a_folder
    id = children.get(name) else fail :missing
  }

  id
}

// As names, . and .. would mean something else to any program that a file is handed on to.
fn check_names(path: Str) fails Problem {
  if path.split('/').any(name => name == "." or name == "..") { fail :bad_path }
}

// Makes each folder of a path that doesn't exist yet. A file can only be in the way before the
// first of those, so a failure changes nothing.
pub fn Tree.make_folders(edit self, home: NodeId, path: Str) fails Problem {
  claim if fails { identical(self, old self) }

  check_names(path)
  var folder = home
  for name in path.split('/') {
    invariant identical(self, old self) or @is_empty_folder(folder)

    if name.is_empty() { continue }
    folder = @open_folder(Spot { folder, name }) else fail :not_a_folder
  }
}

// Returns the folder at a spot, making one if the spot is vacant. Returns none if a file is there.
fn Tree.open_folder(edit self, spot: Spot) -> NodeId? {
  claim @keeps_all_of(old self) and has_same_files(@nodes, old @nodes)
  claim if (old self).at(spot) is none {
    result is some(id) and @is_empty_folder(id)
  } else {
    identical(self, old self)
  }

  if @at(spot) is some(id) {
    return if @is_folder(id) { id } else { none }
  }

  id = @new_folder()
  @attach(id, spot)
  id
}

// Returns the nodes from just below a home folder down to this one.
fn Tree.lineage(self, id: NodeId) -> List<NodeId> {
  var ids = List<NodeId>(), at = id
  while @nodes[at].parent is some(parent) {
    ids.push(at)
    at = parent
  }

  ids.reverse()
  ids
}

pub fn Tree.path_of(self, id: NodeId) -> Text {
  var path = ""
  for depth, step in @lineage(id) {
    if depth > 0 { path.push('/') }
    path.add(@nodes[step].name)
  }

  path
}

// Whether `id` is `outer` itself, or is anywhere under it.
pub fn Tree.is_within(self, id: NodeId, outer: NodeId) -> Bool { @lineage(id).has(outer) }

// Attaches a detached node at its remembered path, or as near as it can without replacing anything.
// If its own name is taken, the new name has `number` in it. Counting from a number that differs
// for each loss keeps this quick when many versions of one file are restored.
pub fn Tree.put_back(edit self, home: NodeId, id: NodeId, number: Int) {
  claim @keeps_all_of(old self) and has_same_files(@nodes, old @nodes)

  steps = @lineage(id)
  var folder = home
  for step in steps[..steps.size - 1] { folder = @reopen_folder(folder, copy @nodes[step].name) }

  original = copy @nodes[id].name
  var name = copy original, next = number
  while @at(Spot { folder, name }) is not none {
    name = restored_name(original, next, is_file: not @is_folder(id))
    next += 1
  }

  @attach(id, Spot { folder, name })
}

// Finds or makes the folder that stands for a remembered one. If a file has taken its name,
// counting from 1 every time brings the files that shared that folder back together.
fn Tree.reopen_folder(edit self, folder: NodeId, original: Str) -> NodeId {
  claim @keeps_all_of(old self) and has_same_files(@nodes, old @nodes)

  if @open_folder(Spot { folder, name: original }) is some(id) { return id }
  var number = 1
  loop {
    name = restored_name(original, number, is_file: false)
    if @open_folder(Spot { folder, name }) is some(id) { return id }
    number += 1
  }
}

// A file keeps its extension, so that it still opens in the same program.
fn restored_name(name: Str, number: Int, is_file: Bool = true) -> Text {
  match name.cut_last('.') {
    (stem, some(extension)) if is_file and not stem.is_empty() => {
      "{stem} (restored {number}).{extension}"
    }
    else => "{name} (restored {number})"
  }
}

// The rest is only for the proofs.

// Every file still has the same chain, and every name in every folder still leads to the same node.
pub spec fn Tree.keeps_all_of(self, before: Tree) -> Bool {
  @nodes.size >= before.nodes.size and every id, node in before.nodes {
    match node.body {
      :file(chain) => @nodes[id].body is :file(kept) and identical(kept, chain)
      :folder(children) => @nodes[id].body is :folder(kept) and every name: Text {
        if children.has(name) { kept.get(name) == children.get(name) }
      }
      :erased => true
    }
  }
}

// Every file's chain is in use, and is in use for no other file.
pub spec fn are_stored_on(nodes: [Node], disk: BlockStore) -> Bool {
  every id: NodeId {
    if chain_of(nodes, id) is some(chain) {
      disk.contents_of(chain) is not none and every other: NodeId {
        if chain_of(nodes, other) is some(other_chain) and other != id {
          not chain.overlaps(other_chain)
        }
      }
    }
  }
}

pub spec fn chain_of(nodes: [Node], id: NodeId) -> Chain? {
  if id < nodes.size and nodes[id].body is :file(chain) { chain } else { none }
}

pub spec fn has_same_files(nodes: [Node], before: [Node]) -> Bool {
  every id: NodeId { chain_of(nodes, id) == chain_of(before, id) }
}

spec fn has_same_bodies(nodes: [Node], before: [Node]) -> Bool {
  nodes.size == before.size and every id, node in before { identical(nodes[id].body, node.body) }
}

spec fn Tree.is_empty_folder(self, id: NodeId) -> Bool {
  id < @nodes.size and @nodes[id].body is :folder(children) and children.size == 0
}

// They're all erased, and none is there twice.
spec fn are_vacant(nodes: [Node], ids: [NodeId]) -> Bool {
  (every id in ids { id < nodes.size and nodes[id].body is :erased }) and every i in 0..ids.size {
    every j in 0..i { ids[i] != ids[j] }
  }
}
