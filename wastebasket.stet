// A simulated classroom volume that keeps deleted and overwritten work in otherwise free blocks.
//
// Each student has a home folder, and their paths start there, as in "art/heron.png". Extra slashes
// are ignored, so "" and "/" both name the home folder. A call that fails changes nothing.
//
// A call that can discard something takes the time, which is only kept to be shown with the loss.

pub module

import ./baskets { Baskets, Tombstone }
import ./blocks { BlockStore }
import ./problem
import ./tree { NodeId, Spot, Tree }

pub type Cause = baskets.Cause
pub type LossId = baskets.LossId
pub type Problem = problem.Problem
pub type Shortage = problem.Shortage

pub type Kind = file | folder

// A live file or folder. The size is in bytes, and a folder counts all that's under it.
pub data Entry { name: Text, kind: Kind, size: Size, blocks: Size }

// Something that a student discarded. A folder is one loss, with all that was in it.
pub data Loss {
  id: LossId,
  student: Text,
  path: Text,  // Where it was, allowing for any of its folders that have moved since.
  kind: Kind,
  size: Size,
  blocks: Size,
  cause: Cause,
  when: Moment,
}

// What a save cost. `replaced` is the loss that the previous version became, and `purged` has the
// losses, of any student, that were destroyed to make room, in the order that they went.
pub data Saved { replaced: LossId? = none, purged: List<Loss> = [] }

// A student's position in `homes` is their seat.
pub type Volume { disk: BlockStore, tree: Tree, baskets: Baskets, homes: Map<Text, NodeId> }
  claim tree.are_stored_on(@tree.nodes, @disk)
  claim @homes.size == @baskets.seat_count() and are_homes(@tree, @homes)
  // Each detached node has a tombstone, and no other node has one.
  claim every node: NodeId {
    @tree.is_detached(node) == (@baskets.place_of(node) is not none)
  }
  claim remember_newer_folders(@baskets, @tree, @homes)
  claim have_true_blocks(@baskets, @tree)
  // Each block is free, live or discarded.
  claim @disk.free_count + tree.file_total(@tree.nodes, :blocks) == @disk.block_count
  claim @disk.free_count + tree.live_blocks(@tree.nodes) + @baskets.blocks == @disk.block_count

// Makes an empty volume. Its blocks are held in memory.
pub fn Volume.new(block_count: Int, block_size: Int = 4096) -> Volume fails Problem {
  disk = BlockStore.new(block_count, block_size) else fail :bad_shape
  Volume { disk, tree: Tree.new(), baskets: Baskets.new(), homes: Map() }
}

// Gives a student an empty home folder.
pub fn Volume.enroll(edit self, student: Str) fails Problem {
  claim if fails { identical(self, old self) }
  claim @purged_nothing(old self)

  if @homes.has(student) { fail :already_enrolled }
  @homes[student] = @tree.new_folder()
  @baskets.add_seat()
}

fn Volume.seat_of(self, student: Str) -> Size fails Problem {
  @homes.position(student) else fail :unknown_student
}

fn Volume.home(self, seat: Size) -> NodeId { @homes.value_at(seat) }

// Returns the number of blocks that hold neither live nor discarded work.
pub fn Volume.free_blocks(self) -> Size { @disk.free_count }

// Returns the number of blocks that a student's discarded work occupies.
pub fn Volume.discarded_blocks(self, student: Str) -> Size fails Problem {
  @baskets.blocks_of(@seat_of(student))
}

// Makes a folder, and any that are missing above it. It's fine if they all exist.
pub fn Volume.make_folders(edit self, student: Str, path: Str) fails Problem {
  claim if fails { identical(self, old self) }
  claim @purged_nothing(old self)

  @tree.make_folders(@home(@seat_of(student)), path)
}

// Saves a whole file in a folder that exists. It's only refused for room if live work leaves too
// little. A file that it replaces is discarded first, and then discarded work is purged until the
// new file fits. On a nearly full volume, that can include the file that was just replaced.
pub fn Volume.write(
  edit self,
  student: Str,
  path: Str,
  contents: [u8],
  now: Moment,
) -> ignorable Saved fails Problem {
  claim if fails { identical(self, old self) }

  // Nothing is purged while there's room, and nothing is ever purged silently.
  claim if contents.size <= old @disk.free_count * @disk.block_size {
    @baskets.has_all_of(old @baskets)
  }

  claim if succeeds {
    every seat: Size {
      every id: LossId {
        if (old @baskets).has(seat, id) and not @baskets.has(seat, id) {
          result.purged.any(loss => loss.id == id)
        }
      }
    }
  }

  seat = @seat_of(student)
  spot = @tree.locate(@home(seat), path)
  previous = @tree.at(spot)
  var available = @disk.free_count + @baskets.blocks
  if previous is some(id) {
    if @tree.is_folder(id) { fail :not_a_file }
    available += @tree.nodes[id].blocks
  }

  needed = @disk.blocks_for(contents.size)
  if needed > available { fail :no_room(Shortage { needed, available }) }

  var saved = Saved {}
  if previous is some(id) { saved.replaced = @discard(seat, id, :replaced, now) }
  while @disk.free_count < needed {
    invariant if needed <= old @disk.free_count {
      needed <= @disk.free_count and @baskets.has_all_of(old @baskets)
    }

    invariant @tree.is_live_folder(spot.folder)
      and tree.child_of(@tree.nodes, spot.folder, spot.name) is none

    saved.purged.push(@purge())
  }

  @add_file(spot, contents)
  saved
}

fn Volume.add_file(edit self, spot: Spot, contents: [u8]) {
  proved require @tree.is_live_folder(spot.folder)
    and tree.child_of(@tree.nodes, spot.folder, spot.name) is none
    and tree.is_name(spot.name)
  claim identical(@baskets, old @baskets)

  file = @tree.new_file(@disk.store(contents), @disk.blocks_for(contents.size))
  @tree.attach(file, spot)
}

// Destroys one loss for good. Any other loss that remembered a folder in it was an older one of the
// same student's, and was purged first, which is how this proves what `erase` requires.
fn Volume.purge(edit self) -> Loss {
  claim every id: NodeId {
    if (old @tree).is_live(id) {
      @tree.is_live(id) and tree.is_untouched(@tree.nodes, old @tree.nodes, id)
    }
  }

  victim = @baskets.remove_victim()
  loss = describe(@tree, @homes.key_at(victim.seat), victim.id, victim.tombstone)
  @tree.erase(victim.tombstone.node, edit @disk)
  loss
}

pub fn Volume.read(self, student: Str, path: Str) -> List<u8> fails Problem {
  claim @contents_at(student, path) == if succeeds { result } else { none }

  id = @tree.find(@home(@seat_of(student)), path)
  :file(chain) = @tree.nodes[id].body else fail :not_a_file
  @disk.load(chain)
}

// Returns what's directly in a folder, sorted by name.
pub fn Volume.list(self, student: Str, path: Str = "") -> List<Entry> fails Problem {
  id = @tree.find(@home(@seat_of(student)), path)
  :folder(children) = @tree.nodes[id].body else fail :not_a_folder
  var entries = children.map((name, child) => {
    node = @tree.nodes[child]
    Entry { name, kind: kind_of(@tree, child), size: node.size, blocks: node.blocks }
  })

  entries.sort_by(entry => entry.name[..])
  entries
}

fn kind_of(files: Tree, id: NodeId) -> Kind {
  if files.is_folder(id) { :folder } else { :file }
}

// Moves or renames a file or a folder. `to` is its whole new path. A file may replace another file,
// as when an editor saves by renaming. That one is then discarded, and the result is its loss.
pub fn Volume.move(edit self, student: Str, path: Str, to: Str, now: Moment) -> ignorable LossId?
    fails Problem {
  claim if fails { identical(self, old self) }
  claim @purged_nothing(old self)

  seat = @seat_of(student)
  id = @tree.at(@tree.locate(@home(seat), path)) else fail :missing
  target = @tree.locate(@home(seat), to)
  if @tree.is_within(target.folder, id) { fail :into_itself }
  var replaced: LossId? = none
  if @tree.at(target) is some(occupant) {
    if occupant == id { return none }
    if @tree.is_folder(id) or @tree.is_folder(occupant) { fail :already_exists }
    proof tree.file_is_alone(@tree, occupant)
    replaced = @discard(seat, occupant, :replaced, now)
    proof tree.file_is_alone(@tree, id)
  }

  @tree.move(id, target)
  replaced
}

// Discards a file, or a folder with all that's in it, in a time that doesn't depend on its size.
pub fn Volume.delete(edit self, student: Str, path: Str, now: Moment) -> ignorable LossId
    fails Problem {
  claim if fails { identical(self, old self) }
  claim @purged_nothing(old self)
  claim if succeeds { @is_listed(student, result) }

  seat = @seat_of(student)
  id = @tree.at(@tree.locate(@home(seat), path)) else fail :missing
  @discard(seat, id, :deleted, now)
}

fn Volume.discard(edit self, seat: Size, node: NodeId, cause: Cause, when: Moment) -> LossId {
  proved require seat < @homes.size
    and @tree.links.parent(node) is not none
    and @tree.links.top(node) == @home(seat)
  claim @tree.is_after_detaching(old @tree, node) and identical(@homes, old @homes)
  claim @purged_nothing(old self)

  @tree.detach(node)
  @baskets.add(seat, Tombstone { node, blocks: @tree.nodes[node].blocks, cause, when })
}

// Returns all that a student can restore, newest first. Restoring in that order brings a folder
// back before the earlier losses that belong in it.
pub fn Volume.losses(self, student: Str) -> List<Loss> fails Problem {
  seat = @seat_of(student)
  newest_first = @baskets.tombstones(seat).iter().descending()
  newest_first.map((id, tombstone) => describe(@tree, student, id, tombstone))
}

fn describe(files: Tree, student: Str, id: LossId, tombstone: Tombstone) -> Loss {
  proved require files.is_detached(tombstone.node)

  Loss {
    id,
    student,
    path: files.path_of(tombstone.node),
    kind: kind_of(files, tombstone.node),
    size: files.nodes[tombstone.node].size,
    blocks: tombstone.blocks,
    cause: tombstone.cause,
    when: tombstone.when,
  }
}

// Brings a loss back, and returns its new path. This needs no room, so it works for every loss that
// `losses` lists. Folders that have vanished are made again, and if something has taken the name,
// the loss comes back beside it, as in "heron (restored 7).png".
pub fn Volume.restore(edit self, student: Str, id: LossId) -> Text fails Problem {
  claim if fails { identical(self, old self) }
  claim succeeds == (old self).is_listed(student, id)
  claim identical(@disk, old @disk) and @tree.keeps_all_of(old @tree)
  claim if @homes.position(student) is some(seat) {
    @baskets.differs_only_at(old @baskets, seat, id)
  }

  // The loss is at the path that's returned.
  claim if succeeds {
    @node_at(student, result) == (old self).lost_node(student, id)
  }

  seat = @seat_of(student)
  home = @home(seat)
  tombstone = @baskets.remove(seat, id) else fail :not_restorable
  @tree.put_back(home, tombstone.node, id)
  @tree.path_of(tombstone.node)
}

// The rest is only for the proofs.

spec fn Volume.is_listed(self, student: Str, id: Int) -> Bool {
  @homes.position(student) is some(seat) and @baskets.has(seat, id)
}

spec fn Volume.lost_node(self, student: Str, id: Int) -> NodeId? {
  @baskets.find(try @homes.position(student), id)?.node
}

spec fn Volume.node_at(self, student: Str, path: [u8]) -> NodeId? {
  tree.node_at(@tree.nodes, try @homes.get(student), path)
}

// The bytes that were saved in a file, or none if the node isn't one.
spec fn Volume.contents_of(self, node: NodeId) -> [u8]? {
  @disk.contents_of(try tree.chain_of(@tree.nodes, node))
}

spec fn Volume.contents_at(self, student: Str, path: [u8]) -> [u8]? {
  @contents_of(try @node_at(student, path))
}

spec fn Volume.purged_nothing(self, before: Volume) -> Bool {
  identical(@disk, before.disk) and @baskets.has_all_of(before.baskets)
}

// Each student has a home folder of their own.
spec fn are_homes(files: Tree, homes: Map<Text, NodeId>) -> Bool {
  every seat, entry in homes.entry_list() {
    files.is_home(entry.value)
      and every other in 0..seat { homes.entry_list()[other].value != entry.value }
  }
}

// The folder that a loss remembers is in its student's home, or in a newer loss of theirs.
spec fn remember_newer_folders(lists: Baskets, files: Tree, homes: Map<Text, NodeId>) -> Bool {
  every node: NodeId {
    if lists.place_of(node) is some(place) {
      files.former_top(node) is some(top) and match lists.place_of(top) {
        some(outer) => outer.seat == place.seat and outer.id > place.id
        none => place.seat < homes.size and top == homes.entry_list()[place.seat].value
      }
    }
  }
}

// A tombstone has its node's count of blocks, which the tree proves true.
spec fn have_true_blocks(lists: Baskets, files: Tree) -> Bool {
  every node: NodeId {
    if lists.place_of(node) is some(place) {
      node < files.nodes.size
        and lists.find(place.seat, place.id)?.blocks == files.nodes[node].blocks
    }
  }
}
