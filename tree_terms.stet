// The terms that the tree's claims are written in. None of this is ever run.
part of tree

// Every file still has the same chain, and every name in every folder still leads to the same node.
pub spec fn Tree.keeps_all_of(self, before: Tree) -> Bool {
  @nodes.size >= before.nodes.size and every id, node in before.nodes {
    match node.body {
      :file(chain) => @nodes[id].body is :file(kept) and identical(kept, chain)
      :folder(children) => @nodes[id].body is :folder(kept) and every name: Text {
        if children.has(name) { kept.get(name) == children.get(name) }
      }
      :stub | :erased => true
    }
  }
}

// Every file's chain is in use, and is in use for no other file.
pub spec fn are_stored_on(nodes: [Node], disk: BlockStore) -> Bool {
  every id: NodeId {
    if chain_of(nodes, id) is some(chain) {
      disk.contents_of(chain) is not none
        and nodes[id].blocks == disk.blocks_for(chain.size)
        and every other: NodeId {
          if chain_of(nodes, other) is some(other_chain) and other != id {
            not chain.overlaps(other_chain)
          }
        }
    }
  }
}

// The files that there are now have the bytes that their chains had before.
pub spec fn keeps_contents(nodes: [Node], disk: BlockStore, before: BlockStore) -> Bool {
  every id: NodeId {
    if chain_of(nodes, id) is some(chain) { disk.contents_of(chain) == before.contents_of(chain) }
  }
}

// All that was under this node still is, each file with its chain and each folder with its names.
pub spec fn Tree.has_same_under(self, before: Tree, root: NodeId) -> Bool {
  every id: NodeId {
    if before.links.contains(root, id) {
      @links.contains(root, id) and has_same_body(@nodes, before.nodes, id)
    }
  }
}

pub spec fn chain_of(nodes: [Node], id: NodeId) -> Chain? {
  if id < nodes.size and nodes[id].body is :file(chain) { chain } else { none }
}

pub spec fn has_same_files(nodes: [Node], before: [Node]) -> Bool {
  file_total(nodes, :blocks) == file_total(before, :blocks)
    and file_total(nodes, :bytes) == file_total(before, :bytes)
    and every id: NodeId {
      chain_of(nodes, id) == chain_of(before, id)
        and if chain_of(before, id) is not none { nodes[id].blocks == before[id].blocks }
    }
}

pub spec fn is_node(nodes: [Node], id: NodeId) -> Bool {
  id < nodes.size and nodes[id].body is not :erased and nodes[id].body is not :stub
}

pub spec fn is_stub(nodes: [Node], id: NodeId) -> Bool {
  id < nodes.size and nodes[id].body is :stub
}

// It's a file, a folder or a stub.
pub spec fn is_in_use(nodes: [Node], id: NodeId) -> Bool {
  id < nodes.size and nodes[id].body is not :erased
}

pub spec fn is_folder_in(nodes: [Node], id: NodeId) -> Bool {
  id < nodes.size and nodes[id].body is :folder(_)
}

pub spec fn child_of(nodes: [Node], folder: NodeId, name: [u8]) -> NodeId? {
  if name.size > 1 << 48 or not is_utf8(name) { return none }
  if folder < nodes.size and nodes[folder].body is :folder(children) {
    children.get(name)
  } else {
    none
  }
}

// The node that a path leads to, starting from another.
pub spec fn node_at(nodes: [Node], start: NodeId, path: [u8]) -> NodeId? {
  follow(nodes, start, path.parts('/'))
}

spec fn follow(nodes: [Node], start: NodeId, names: [[u8]]) -> NodeId? {
  decreases names.size

  name = names.first() else return start
  next = if name.is_empty() { start } else { try child_of(nodes, start, name) }
  follow(nodes, next, names[1..])
}

pub spec fn is_name(name: [u8]) -> Bool {
  opaque

  claim if result { not name.is_empty() }

  not name.is_empty() and not name.has('/') and not is_dots(name)
}

spec fn is_dots(name: [u8]) -> Bool { name == "." or name == ".." }

pub spec fn has_dots(path: [u8]) -> Bool { path.parts('/').any(name => is_dots(name)) }

pub spec fn names_in(path: [u8]) -> [[u8]] { path.parts('/').filter(name => not name.is_empty()) }

// Whether something could be put at this path, since its folder exists.
pub spec fn is_spot(nodes: [Node], home: NodeId, path: [u8]) -> Bool {
  not has_dots(path)
    and not last_name(path).is_empty()
    and node_at(nodes, home, folder_path_of(path)) is some(folder)
    and is_folder_in(nodes, folder)
}

// A path's last name, and the path of the folder that it's in.
pub spec fn last_name(path: [u8]) -> [u8] {
  trimmed = path.trim_chars("/")
  if trimmed.find_last('/') is some(at) { trimmed[at + 1..] } else { trimmed }
}

pub spec fn folder_path_of(path: [u8]) -> [u8] {
  trimmed = path.trim_chars("/")
  if trimmed.find_last('/') is some(at) { trimmed[..at] } else { [] }
}

pub spec fn Tree.is_home(self, id: NodeId) -> Bool {
  is_folder_in(@nodes, id) and @nodes[id].parent is none
}

pub spec fn Tree.is_detached(self, id: NodeId) -> Bool {
  is_node(@nodes, id) and @nodes[id].parent is not none and @links.parent(id) is none
}

pub spec fn Tree.is_live(self, id: NodeId) -> Bool { @is_home(@links.top(id)) }

pub spec fn Tree.is_live_folder(self, id: NodeId) -> Bool {
  is_folder_in(@nodes, id) and @is_live(id)
}

// It's under this detached node, or is live if there's none.
pub spec fn Tree.is_under(self, id: NodeId, root: NodeId?) -> Bool {
  if root is some(top) { @is_detached(top) and @links.top(id) == top } else { @is_live(id) }
}

// A stub's anchor is the nearest folder above it, and a folder is its own.
spec fn anchor_of(nodes: [Node], anchors: [NodeId], id: NodeId) -> NodeId {
  if is_stub(nodes, id) and id < anchors.size { anchors[id] } else { id }
}

pub spec fn Tree.anchor(self, id: NodeId) -> NodeId { anchor_of(@nodes, @anchors, id) }

spec fn are_anchored(nodes: [Node], anchors: [NodeId]) -> Bool {
  every id: NodeId {
    if is_stub(nodes, id) {
      id < anchors.size
        and is_folder_in(nodes, anchors[id])
        and nodes[id].parent is some(parent)
        and anchors[id] == anchor_of(nodes, anchors, parent)
    }
  }
}

pub spec fn Tree.has_same_stubs(self, before: Tree) -> Bool {
  identical(@anchors, before.anchors)
    and every id: NodeId { is_stub(@nodes, id) == is_stub(before.nodes, id) }
}

// Each node but this one has the same nearest folder above it.
pub spec fn Tree.keeps_anchors(self, before: Tree, but_for: NodeId) -> Bool {
  every id: NodeId {
    if id != but_for and is_node(before.nodes, id) and before.nodes[id].parent is some(parent) {
      @anchor(parent) == before.anchor(parent)
    }
  }
}

// The home or the detached node that now holds the nearest folder above this node.
pub spec fn Tree.former_top(self, id: NodeId) -> NodeId? {
  if id < @nodes.size and @nodes[id].parent is some(parent) {
    @links.top(@anchor(parent))
  } else {
    none
  }
}

// A node is attached just where a folder has it, under its own name.
spec fn are_linked(nodes: [Node], links: Forest) -> Bool {
  (every id: NodeId {
    if links.parent(id) is some(folder) {
      is_node(nodes, id)
        and nodes[id].parent == folder
        and child_of(nodes, folder, nodes[id].name) == id
    }
  })
    and every folder: NodeId {
      every name: Text {
        if child_of(nodes, folder, name) is some(id) {
          links.parent(id) == folder and id < nodes.size and nodes[id].name == name
        }
      }
    }
}

// A folder, or else its stub, outlives the nodes that remember it.
spec fn have_parents(nodes: [Node]) -> Bool {
  every node in nodes {
    if node.parent is some(parent) {
      node.body is not :erased
        and (is_folder_in(nodes, parent) or is_stub(nodes, parent))
        and is_name(node.name)
    }
  }
}

spec fn dependents_of(nodes: [Node], id: NodeId) -> Int { nodes.count(node => node.parent == id) }

spec fn are_counted(nodes: [Node], dependents: [Size]) -> Bool {
  opaque

  claim if result { dependents.size == nodes.size }

  dependents.size == nodes.size and every id: NodeId {
    if id < nodes.size { dependents[id] == dependents_of(nodes, id) }
  }
}

// Each node and stub that's left has the name and the parent that it had, and so the same path.
pub spec fn keeps_paths(nodes: [Node], before: [Node]) -> Bool {
  every id: NodeId {
    if is_in_use(nodes, id) {
      is_in_use(before, id)
        and nodes[id].parent == before[id].parent
        and nodes[id].name == before[id].name
    }
  }
}

// From this folder up, each node is a folder that's attached to its parent, as far as the detached
// `root`, or else until one has no parent.
spec fn is_attached_upward(nodes: [Node], links: Forest, folder: NodeId, root: NodeId?) -> Bool {
  every id: NodeId {
    if links.contains(id, folder) {
      is_folder_in(nodes, id)
        and links.parent(id) == (if id == root { none } else { nodes[id].parent })
        and (root is none or nodes[id].parent is not none)
        and (root is none or links.top(id) == root)
    }
  }
}

// Each step is attached to the one before it.
spec fn leads_down(links: Forest, top: NodeId, steps: [NodeId], id: NodeId) -> Bool {
  (if steps.is_empty() { top } else { steps[steps.size - 1] }) == id and every i, step in steps {
    links.parent(step) == if i == 0 { top } else { steps[i - 1] }
  }
}

pub spec fn is_untouched(nodes: [Node], before: [Node], id: NodeId) -> Bool {
  if id < before.size {
    id < nodes.size and identical(nodes[id], before[id])
  } else {
    not is_node(nodes, id)
  }
}

pub spec fn has_same_body(nodes: [Node], before: [Node], id: NodeId) -> Bool {
  id < nodes.size and id < before.size and identical(nodes[id].body, before[id].body)
}

pub spec fn Tree.has_same_place(self, before: Tree, id: NodeId) -> Bool {
  id < @nodes.size
    and id < before.nodes.size
    and @nodes[id].parent == before.nodes[id].parent
    and @nodes[id].name == before.nodes[id].name
    and @links.parent(id) == before.links.parent(id)
}

// The only change is a new node, which has no parent.
pub spec fn Tree.has_one_more(self, before: Tree, id: NodeId) -> Bool {
  not is_node(before.nodes, id)
    and is_node(@nodes, id)
    and @nodes[id].parent is none
    and identical(@links, before.links)
    and @has_same_stubs(before)
    and live_blocks(@nodes) == live_blocks(before.nodes) + @nodes[id].blocks
    and file_total(@nodes, :blocks) == file_total(before.nodes, :blocks) + @nodes[id].blocks
    and file_total(@nodes, :bytes) == file_total(before.nodes, :bytes) + @nodes[id].size
    and (every other: NodeId { other == id or is_untouched(@nodes, before.nodes, other) })
    and every other: NodeId { (@links.top(other) == id) == (other == id) }
}

// Only `id` has moved, one name in its folder now leads to `child`, and the totals above it differ.
pub spec fn Tree.has_same_but_for(
  self,
  before: Tree,
  id: NodeId,
  folder: NodeId,
  name: [u8],
  child: NodeId?,
) -> Bool {
  @nodes.size == before.nodes.size
    and @has_same_stubs(before)
    and is_folder_in(@nodes, folder)
    and id < @nodes.size
    and @nodes[id].size == before.nodes[id].size
    and @nodes[id].blocks == before.nodes[id].blocks
    and (every other: Text {
      child_of(@nodes, folder, other)
        == if other == name { child } else { child_of(before.nodes, folder, other) }
    })
    and every other: NodeId {
      if other < @nodes.size {
        (other == folder or identical(@nodes[other].body, before.nodes[other].body))
          and (other == id or @has_same_place(before, other))
          and (other == id
            or before.links.contains(other, folder)
            or is_untouched(@nodes, before.nodes, other))
      }
    }
}

pub spec fn Tree.is_after_detaching(self, before: Tree, id: NodeId) -> Bool {
  has_same_files(@nodes, before.nodes)
    and is_untouched(@nodes, before.nodes, id)
    and before.links.parent(id) is some(folder)
    and id < before.nodes.size
    and @has_same_but_for(before, id, folder, before.nodes[id].name, none)
    and @links.is_relinked(before.links, id, none)
    and live_blocks(@nodes)
      == live_blocks(before.nodes) - (if before.is_live(id) { before.nodes[id].blocks } else { 0 })
    and every other: NodeId {
      @links.top(other)
        == if before.links.contains(id, other) { id } else { before.links.top(other) }
    }
}

// No file has been made or erased, no node has entered or left this home other than new folders,
// and all that's outside it is just as it was.
pub spec fn Tree.changes_only(self, before: Tree, home: NodeId) -> Bool {
  has_same_files(@nodes, before.nodes)
    and @has_same_stubs(before)
    and live_blocks(@nodes) == live_blocks(before.nodes)
    and every id: NodeId {
      @is_detached(id) == before.is_detached(id)
        and @is_home(id) == before.is_home(id)
        and if is_node(before.nodes, id) {
          @links.top(id) == before.links.top(id)
            and (@links.top(id) == home or is_untouched(@nodes, before.nodes, id))
        }
    }
}

pub spec fn Tree.only_adds_folders(self, before: Tree, home: NodeId) -> Bool {
  @changes_only(before, home) and @keeps_all_of(before) and every id: NodeId {
    if is_node(before.nodes, id) { @has_same_place(before, id) }
  }
}

spec fn is_blank(node: Node) -> Bool {
  node.body is :erased and node.parent is none and node.size == 0 and node.blocks == 0
}

spec fn has_no_repeats(ids: [NodeId]) -> Bool {
  every i in 0..ids.size {
    every j in 0..i { ids[i] != ids[j] }
  }
}

spec fn Tree.is_empty_folder(self, id: NodeId) -> Bool {
  id < @nodes.size and @nodes[id].body is :folder(children) and children.size == 0
}

// They're all erased, and none is there twice.
spec fn are_vacant(nodes: [Node], ids: [NodeId]) -> Bool {
  (every id in ids { id < nodes.size and is_blank(nodes[id]) }) and has_no_repeats(ids)
}

// Only a folder has anything under it.
pub proof fn file_is_alone(files: Tree, file: NodeId) {
  require not is_folder_in(files.nodes, file)
  claim every id: NodeId { files.links.contains(file, id) == (id == file) }

  prove every id: NodeId { files.links.contains(file, id) == (id == file) } by {
    forest.outer_has_child(files.links, file, id)
  }
}

proof fn folder_is_attached_upward(files: Tree, folder: NodeId, root: NodeId?) {
  require is_folder_in(files.nodes, folder), files.is_under(folder, root)
  claim is_attached_upward(files.nodes, files.links, folder, root)

  prove every id: NodeId {
    if files.links.contains(id, folder) { is_folder_in(files.nodes, id) }
  } by {
    forest.outer_has_child(files.links, id, folder)
  }
}

pub type Unit = bytes | blocks

pub spec fn Node.amount(self, unit: Unit) -> Int {
  match unit {
    :bytes => @size
    :blocks => @blocks
  }
}

spec fn Node.own(self, unit: Unit) -> Int {
  if @body is :file(_) { @amount(unit) } else { 0 }
}

// What all the files take, whether they're live or discarded.
pub spec fn file_total(nodes: [Node], unit: Unit) -> Int { nodes.sum(node => node.own(unit)) }

// The blocks of the home folders, and of any new file that's about to be attached.
pub spec fn live_blocks(nodes: [Node]) -> Int {
  nodes.sum(node => if node.parent is none { node.blocks } else { 0 })
}

// What the files in a node take, counted afresh, among the first `count` nodes.
pub spec fn total_in(nodes: [Node], links: Forest, unit: Unit, outer: NodeId, count: Int) -> Int {
  decreases count
  claim result >= 0

  if count <= 0 { return 0 }
  total_in(nodes, links, unit, outer, count - 1)
    + share(nodes, links, unit, outer, u32.wrap(count - 1))
}

spec fn share(nodes: [Node], links: Forest, unit: Unit, outer: NodeId, id: NodeId) -> Int {
  if links.contains(outer, id) { own_of(nodes, unit, id) } else { 0 }
}

spec fn own_of(nodes: [Node], unit: Unit, id: NodeId) -> Int {
  if id < nodes.size { nodes[id].own(unit) } else { 0 }
}

spec fn have_true_totals(nodes: [Node], links: Forest) -> Bool {
  every id: NodeId {
    every unit: Unit {
      if id < nodes.size {
        nodes[id].amount(unit) == total_in(nodes, links, unit, id, nodes.size)
      }
    }
  }
}

spec fn is_measured(node: Node) -> Bool {
  match node.body {
    :file(chain) => node.size == chain.size and node.blocks <= node.size
    :folder(_) => true
    :stub => node.parent is not none and node.size == 0 and node.blocks == 0
    :erased => is_blank(node)
  }
}

spec fn have_same_amounts(nodes: [Node], before: [Node]) -> Bool {
  nodes.size == before.size and every id: NodeId {
    every unit: Unit { own_of(nodes, unit, id) == own_of(before, unit, id) }
  }
}

// Each node from `folder` up to, but not including, `above` has had these added to it.
spec fn have_grown(
  nodes: [Node],
  before: [Node],
  links: Forest,
  folder: NodeId,
  above: NodeId?,
  size: Int,
  blocks: Int,
) -> Bool {
  nodes.size == before.size and every id: NodeId {
    if id < nodes.size {
      (node, was) = (nodes[id], before[id])
      if links.contains(id, folder) and not (above is some(next) and links.contains(id, next)) {
        node.size == was.size + size
          and node.blocks == was.blocks + blocks
          and node.parent == was.parent
          and node.name == was.name
          and identical(node.body, was.body)
      } else {
        identical(node, was)
      }
    }
  }
}
