// The terms that the volume's claims are written in. None of this is ever run.
part of wastebasket

spec fn Volume.is_listed(self, student: Str, id: Int) -> Bool {
  @homes.position(student) is some(seat) and @baskets.has(seat, id)
}

spec fn Volume.lost_node(self, student: Str, id: Int) -> NodeId? {
  @baskets.find(try @homes.position(student), id)?.node
}

// All that this says of a listed loss is so, though nothing is said of its path.
spec fn Volume.is_true(self, loss: Loss) -> Bool {
  @homes.position(loss.student) is some(seat)
    and @baskets.find(seat, loss.id) is some(tombstone)
    and shows(loss, tombstone, @tree)
}

spec fn shows(loss: Loss, tombstone: Tombstone, files: Tree) -> Bool {
  tombstone.node < files.nodes.size
    and (loss.kind == :folder) == tree.is_folder_in(files.nodes, tombstone.node)
    and loss.size == files.nodes[tombstone.node].size
    and loss.blocks == tombstone.blocks
    and loss.cause == tombstone.cause
    and loss.when == tombstone.when
}

spec fn Volume.node_at(self, student: Str, path: [u8]) -> NodeId? {
  tree.node_at(@tree.nodes, try @homes.get(student), path)
}

// The bytes that were saved in a file, or none if the node isn't one.
spec fn Volume.contents_of(self, node: NodeId) -> [u8]? {
  @disk.contents_of(try tree.chain_of(@tree.nodes, node))
}

spec fn Volume.contents_at(self, student: Str, path: [u8]) -> [u8]? {
  @contents_of(try @node_at(student, path))
}

// The node that a path leads to, starting from one of this student's losses.
spec fn Volume.lost_node_at(self, student: Str, id: Int, inner: [u8]) -> NodeId? {
  tree.node_at(@tree.nodes, try @lost_node(student, id), inner)
}

spec fn Volume.lost_contents_at(self, student: Str, id: Int, inner: [u8]) -> [u8]? {
  @contents_of(try @lost_node_at(student, id, inner))
}

// This is the node's whole path, going by where the folders that it's in or remembers are now.
spec fn Volume.has_path(self, student: Str, path: [u8], node: NodeId) -> Bool {
  names = tree.names_in(path)
  @homes.get(student) is some(home) and search.has_path(@tree.nodes, home, names, names.size, node)
}

// This loss of this student's has this path, or has something in it that does.
spec fn Volume.has_version_in(self, student: Str, path: [u8], id: Int) -> Bool {
  @lost_node(student, id) is some(root) and any node: NodeId {
    @tree.links.top(node) == root and @has_path(student, path, node)
  }
}

// Its inner path leads, in one of this student's losses, to what has this path and is as it says.
spec fn Volume.is_version(self, student: Str, path: [u8], version: Version) -> Bool {
  version.loss.student == student
    and @is_true(version.loss)
    and @lost_node_at(student, version.loss.id, version.inner) is some(node)
    and @has_path(student, path, node)
    and node < @tree.nodes.size
    and (version.kind == :folder) == tree.is_folder_in(@tree.nodes, node)
    and version.size == @tree.nodes[node].size
    and version.blocks == @tree.nodes[node].blocks
}

// This file has the bytes that it had, or this folder all the files and folders that it had.
spec fn Volume.has_same_work(self, before: Volume, root: NodeId) -> Bool {
  @tree.has_same_under(before.tree, root) and every node: NodeId {
    if before.tree.links.contains(root, node) { @contents_of(node) == before.contents_of(node) }
  }
}

// This node has the name that it had, and the link to the same folder.
spec fn Volume.remembers(self, before: Volume, node: NodeId) -> Bool {
  node < @tree.nodes.size
    and node < before.tree.nodes.size
    and @tree.nodes[node].parent == before.tree.nodes[node].parent
    and @tree.nodes[node].name == before.tree.nodes[node].name
}

// A loss may have left a list, but none that remains has changed, and no id has been used again.
spec fn Volume.keeps_listed_work(self, before: Volume) -> Bool { @keeps_other_losses(before, none) }

// The same, but for the loss with this node.
spec fn Volume.keeps_other_losses(self, before: Volume, but_for: NodeId?) -> Bool {
  @baskets.last_id >= before.baskets.last_id and every seat: Size {
    every id: LossId {
      if id <= before.baskets.last_id
          and @baskets.find(seat, id) is some(tombstone)
          and tombstone.node != but_for {
        before.baskets.find(seat, id) == tombstone
          and @has_same_work(before, tombstone.node)
          and @remembers(before, tombstone.node)
      }
    }
  }
}

// This loss is listed as it was, less the size and blocks of `part`. Each of its other files and
// folders is still in it, with its name, its folder and its bytes.
spec fn Volume.keeps_the_rest(self, before: Volume, seat: Int, id: Int, part: NodeId) -> Bool {
  was = before.baskets.find(seat, id) else return false
  tombstone = @baskets.find(seat, id) else return false
  (root, nodes) = (was.node, before.tree.nodes)
  part < nodes.size
    and @remembers(before, root)
    and baskets.is_lighter(tombstone, was, nodes[part].blocks)
    and @tree.nodes[root].size == nodes[root].size - nodes[part].size
    and every node: NodeId {
      if before.tree.links.top(node) == root and not before.tree.links.contains(part, node) {
        @tree.links.top(node) == root
          and @tree.has_same_place(before.tree, node)
          and @contents_of(node) == before.contents_of(node)
      }
    }
}

spec fn Volume.keeps_seats(self, before: Volume) -> Bool {
  every student: Text {
    if before.homes.has(student) {
      @homes.position(student) == before.homes.position(student)
        and @homes.get(student) == before.homes.get(student)
    }
  }
}

// Every live file and folder, of any student, still has its name, its folder and its bytes, apart
// from those that were `moved`.
spec fn Volume.keeps_live_work(self, before: Volume, moved: [NodeId?]) -> Bool {
  every node: NodeId {
    if before.tree.is_live(node) and not moved.has(node) {
      @tree.has_same_place(before.tree, node) and @contents_of(node) == before.contents_of(node)
    }
  }
}

// This node was live, and is now this loss of this student's, with all that it had in it.
spec fn Volume.lists(
  self,
  before: Volume,
  seat: Int?,
  id: Int,
  node: NodeId?,
  cause: Cause,
  when: Moment,
) -> Bool {
  seat is some(owner)
    and before.baskets.last_id < id
    and @baskets.find(owner, id) is some(tombstone)
    and tombstone.node == node
    and tombstone.cause == cause
    and tombstone.when == when
    and @has_same_work(before, tombstone.node)
    and @remembers(before, tombstone.node)
}

// If the folder that this node left was live, it's there again, with its name unless that was
// taken.
spec fn Volume.is_back_in_place(self, before: Volume, node: NodeId) -> Bool {
  if node >= before.tree.nodes.size or node >= @tree.nodes.size { return false }
  was = before.tree.nodes[node]
  if was.parent is some(folder) and before.tree.is_live(folder) {
    @tree.links.parent(node) == folder
      and (@tree.nodes[node].name == was.name
        or tree.child_of(before.tree.nodes, folder, was.name) is not none)
  }
}

// Nothing that's live has been touched.
spec fn Volume.only_purged(self, before: Volume) -> Bool {
  identical(@homes, before.homes)
    and @disk.block_size == before.disk.block_size
    and @baskets.last_id == before.baskets.last_id
    and every node: NodeId {
      if before.tree.is_live(node) {
        @tree.links.top(node) == before.tree.links.top(node)
          and @tree.links.parent(node) == before.tree.links.parent(node)
          and tree.is_untouched(@tree.nodes, before.tree.nodes, node)
          and @contents_of(node) == before.contents_of(node)
      }
    }
}

spec fn Volume.is_spot(self, student: Str, path: [u8]) -> Bool {
  @homes.get(student) is some(home) and tree.is_spot(@tree.nodes, home, path)
}

// A file or a folder is at this path, and it isn't the home folder.
spec fn Volume.has_work_at(self, student: Str, path: [u8]) -> Bool {
  @is_spot(student, path) and @node_at(student, path) is not none
}

// Nothing goes into itself, and only a file takes another's place, which has to be a file's. Only a
// folder goes to a path that ends in a slash.
spec fn Volume.can_move(self, student: Str, path: [u8], to: [u8]) -> Bool {
  @has_work_at(student, path)
    and @is_spot(student, to)
    and @node_at(student, path) is some(moved)
    and @node_at(student, tree.folder_path_of(to)) is some(folder)
    and not @tree.links.contains(moved, folder)
    and (tree.is_folder_in(@tree.nodes, moved) or to.last() != '/')
    and if @node_at(student, to) is some(other) and other != moved {
      not tree.is_folder_in(@tree.nodes, moved) and not tree.is_folder_in(@tree.nodes, other)
    }
}

spec fn Volume.can_hold_file(self, student: Str, path: [u8]) -> Bool {
  @is_spot(student, path)
    and path.last() != '/'
    and not (@node_at(student, path) is some(node) and tree.is_folder_in(@tree.nodes, node))
}

spec fn Volume.blocks_of(self, file: NodeId?) -> Int {
  if file is some(node) and node < @tree.nodes.size { @tree.nodes[node].blocks } else { 0 }
}

// The blocks that live work leaves, not counting a file that's to be replaced.
spec fn Volume.room_for(self, previous: NodeId?) -> Int {
  @disk.block_count - (tree.live_blocks(@tree.nodes) - @blocks_of(previous))
}

// The lists are as they were, except that they now have this loss, if there is one.
spec fn adds_only(lists: Baskets, before: Baskets, seat: Int?, id: Int?) -> Bool {
  if id is some(added) and seat is some(owner) {
    lists.has(owner, added)
      and not before.has(owner, added)
      and lists.differs_only_at(before, owner, added)
  } else {
    identical(lists, before)
  }
}

// The lists before a save's first purge, and after each one.
spec data History { states: List<Baskets> }

// Taking these losses in order turns `before` into `after`, and each was the next to go in its
// turn.
spec fn purges_fairly(
  before: Baskets,
  purged: [Loss],
  after: Baskets,
  homes: Map<Text, NodeId>,
) -> Bool {
  opaque
  any history: History { history.shows(before, purged, after, homes) }
}

spec fn History.shows(
  self,
  before: Baskets,
  purged: [Loss],
  after: Baskets,
  homes: Map<Text, NodeId>,
) -> Bool {
  @states.size == purged.size + 1
    and identical(@states[0], before)
    and identical(@states[purged.size], after)
    and every i, loss in purged { is_fair_purge(@states[i], loss, @states[i + 1], homes) }
}

spec fn is_fair_purge(
  before: Baskets,
  loss: Loss,
  after: Baskets,
  homes: Map<Text, NodeId>,
) -> Bool {
  opaque
  homes.position(loss.student) is some(seat)
    and before.is_next_to_go(seat, loss.id)
    and before.find(seat, loss.id)?.blocks == loss.blocks
    and not after.has(seat, loss.id)
    and after.differs_only_at(before, seat, loss.id)
}

spec fn lacks_only(lists: Baskets, before: Baskets, purged: [Loss]) -> Bool {
  every seat: Size {
    every id: LossId {
      if before.has(seat, id) and not lists.has(seat, id) { purged.any(loss => loss.id == id) }
    }
  }
}

spec fn Volume.purged_nothing(self, before: Volume) -> Bool {
  identical(@disk, before.disk) and @baskets.has_all_of(before.baskets)
}

// Each student has a home folder of their own.
spec fn are_homes(files: Tree, homes: Map<Text, NodeId>) -> Bool {
  every seat, entry in homes.entry_list() {
    files.is_home(entry.value)
      and every other in 0..seat { homes.entry_list()[other].value != entry.value }
  }
}

// The folder that a loss remembers is in its student's home, or in a newer loss of theirs.
spec fn remember_newer_folders(lists: Baskets, files: Tree, homes: Map<Text, NodeId>) -> Bool {
  every node: NodeId {
    if lists.place_of(node) is some(place) {
      files.former_top(node) is some(top) and match lists.place_of(top) {
        some(outer) => outer.seat == place.seat and outer.id > place.id
        none => place.seat < homes.size and top == homes.entry_list()[place.seat].value
      }
    }
  }
}

// A tombstone has its node's count of blocks, which the tree proves true.
spec fn have_true_blocks(lists: Baskets, files: Tree) -> Bool {
  every node: NodeId {
    if lists.place_of(node) is some(place) {
      node < files.nodes.size
        and lists.find(place.seat, place.id)?.blocks == files.nodes[node].blocks
    }
  }
}
