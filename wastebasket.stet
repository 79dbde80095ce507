// A simulated classroom volume that keeps deleted and overwritten work in otherwise free blocks.
//
// Each student has a home folder, and their paths start there, as in "art/heron.png". Extra slashes
// are ignored, so "" and "/" both name the home folder, but a file can't be saved or moved to a
// path that ends in one. A call that fails changes nothing.
//
// A call that can discard something takes the time, which is only kept to be shown with the loss.

pub module

part volume_terms, proofs/volume, laws

import ./baskets { Baskets, Tombstone }
import ./blocks { BlockStore }
import ./forest
import ./problem { counter_is_full }
import ./search { Search }
import ./tree { NodeId, Spot, Tree }

pub type Cause = baskets.Cause
pub type LossId = baskets.LossId
pub type Problem = problem.Problem
pub type Shortage = problem.Shortage

pub type Kind = file | folder

// A file or a folder in a listing. The size is in bytes, and a folder counts all that's under it.
pub data Entry { name: Text, kind: Kind, size: Size, blocks: Size }

// Any number of losses can share a folder, whose path can be made as long as its student likes. So
// a loss shows no more of it than Linux allows in a path. A longer one is "…" and then its end.
pub const max_shown_path_size = 4096
pub type ShownPath = Text where it.size <= max_shown_path_size

// One save can purge any number of a classmate's losses, so its result shows less of each path.
const max_purged_path_size = 256

// Something that a student discarded. A folder is one loss, with all that was in it.
pub data Loss {
  id: LossId,
  student: Text,
  path: ShownPath,  // Where it was, allowing for any of its folders that have moved since.
  kind: Kind,
  size: Size,
  blocks: Size,
  cause: Cause,
  when: Moment,
}

// A file or a folder that was at some path, and is kept in a loss. `inner` is its path inside the
// loss, which is empty for the loss itself. The kind, size and blocks are its own.
pub data Version { loss: Loss, inner: Text, kind: Kind, size: Size, blocks: Size }

// What a save cost. `replaced` is the loss that the previous version became, and `purged` has the
// losses, of any student, that were destroyed to make room, in the order that they went. Each of
// those shows at most 256 bytes of its path.
pub data Saved { replaced: LossId? = none, purged: List<Loss> = [] }

// A student's position in `homes` is their seat.
pub type Volume { disk: BlockStore, tree: Tree, baskets: Baskets, homes: Map<Text, NodeId> }
  claim tree.are_stored_on(@tree.nodes, @disk)
  claim @homes.size == @baskets.seat_count() and are_homes(@tree, @homes)
  // Every file and folder but a student's home has a parent, so none is out of everyone's reach.
  claim every node: NodeId {
    if tree.is_node(@tree.nodes, node) and @tree.nodes[node].parent is none {
      @homes.entry_list().any(entry => entry.value == node)
    }
  }
  // Each detached node has a tombstone, and no other node has one.
  claim every node: NodeId {
    @tree.is_detached(node) == (@baskets.place_of(node) is not none)
  }
  claim remember_newer_folders(@baskets, @tree, @homes)
  claim have_true_blocks(@baskets, @tree)
  // Each block is free, live or discarded.
  claim @disk.free_count + tree.file_total(@tree.nodes, :blocks) == @disk.block_count
  claim @disk.free_count + tree.live_blocks(@tree.nodes) + @baskets.blocks == @disk.block_count
  // Whatever stays on a list stays as it was, byte for byte, unless a part of it is taken back.
  // The last three are in laws.stet: a helper that can make any call, and two laws that take parts.
  claim every method except [
    restore_part,
    restore_inner_node,
    make,
    listed_work_comes_back,
    what_is_seen_comes_back,
  ] { @keeps_listed_work(old self) }
  claim every method { @keeps_seats(old self) }

// Makes an empty volume. Its blocks are held in memory.
pub fn Volume.new(block_count: Int, block_size: Int = 4096) -> Volume fails Problem {
  claim never panics
  claim succeeds
    == (0 <= block_count < 1 << 32
      and 1 <= block_size <= 1 << 48
      and block_count * block_size <= 1 << 48)
  claim if succeeds {
    result.disk.free_count == result.disk.block_count == block_count
      and result.disk.block_size == block_size
  }

  disk = BlockStore.new(block_count, block_size) else fail :bad_shape
  Volume { disk, tree: Tree.new(), baskets: Baskets.new(), homes: Map() }
}

// Gives a student an empty home folder.
pub fn Volume.enroll(edit self, student: Str) fails Problem {
  claim never panics except [counter_is_full]
  claim if fails { identical(self, old self) }
  claim succeeds == not (old @homes).has(student)
  claim @homes.has(student)
  claim @purged_nothing(old self) and @keeps_live_work(old self, [])

  if @homes.has(student) { fail :already_enrolled }
  @homes[student] = @tree.new_folder()
  @baskets.add_seat()
}

fn Volume.seat_of(self, student: Str) -> Size fails Problem {
  @homes.position(student) else fail :unknown_student
}

fn Volume.home(self, seat: Size) -> NodeId { @homes.value_at(seat) }

// Returns the number of blocks that hold neither live nor discarded work.
pub fn Volume.free_blocks(self) -> Size {
  claim result == @disk.block_count - tree.live_blocks(@tree.nodes) - @baskets.blocks

  @disk.free_count
}

// Returns the number of blocks that a student's discarded work occupies.
pub fn Volume.discarded_blocks(self, student: Str) -> Size fails Problem {
  claim never panics
  claim if @homes.position(student) is some(seat) { succeeds and result == @baskets.weight(seat) }

  @baskets.blocks_of(@seat_of(student))
}

// Makes a folder, and any that are missing above it. It's fine if they all exist.
pub fn Volume.make_folders(edit self, student: Str, path: Str) fails Problem {
  claim never panics except [counter_is_full]
  claim if fails { identical(self, old self) }
  claim @purged_nothing(old self) and @keeps_live_work(old self, [])

  @tree.make_folders(@home(@seat_of(student)), path)
}

// Saves a whole file in a folder that exists. It's only refused for room if live work leaves too
// little. A file that it replaces is discarded first, and then discarded work is purged until the
// new file fits. On a nearly full volume, that can include the file that was just replaced. Saving
// the bytes that the file already has changes nothing.
pub fn Volume.write(
  edit self,
  student: Str,
  path: Str,
  contents: [u8],
  now: Moment,
) -> ignorable Saved fails Problem {
  claim never panics except [counter_is_full]
  claim if fails { identical(self, old self) }

  // Saving what a file already has changes nothing. It replaces nothing, and needs no blocks.
  spec is_unchanged = (old self).contents_at(student, path) == contents
  spec replaced_node = if is_unchanged { none } else { (old self).node_at(student, path) }
  spec needed_blocks = if is_unchanged { 0 } else { contents.size.ceil_div(old @disk.block_size) }
  claim if is_unchanged { identical(self, old self) }
  claim if is_unchanged and (old self).can_hold_file(student, path) {
    succeeds and result.replaced is none and result.purged.is_empty()
  }

  // The file reads back, and the only live file that goes is the one that it replaces.
  claim if succeeds { @contents_at(student, path) == contents }
  claim @keeps_live_work(old self, [replaced_node])
  claim if succeeds { (result.replaced is none) == (replaced_node is none) }
  claim if succeeds and result.replaced is some(id) {
    id == @baskets.last_id
      and if @is_listed(student, id) {
        @lists(old self, @homes.position(student), id, replaced_node, :replaced, now)
      } else {
        result.purged.any(loss => loss.id == id)
      }
  }

  // Discarded work never keeps a file from being saved.
  claim succeeds
    == ((old self).can_hold_file(student, path)
      and needed_blocks <= (old self).room_for(replaced_node))

  // Once the previous version is on its list, the losses that go are just the fair choices, one
  // after another. The last of them had to go, since less than it freed is left over.
  claim if succeeds {
    any listed: Baskets {
      adds_only(listed, old @baskets, @homes.position(student), result.replaced)
        and listed.blocks == old @baskets.blocks + (old self).blocks_of(replaced_node)
        and purges_fairly(listed, result.purged, @baskets, @homes)
    }
  }

  claim if succeeds and result.purged.last() is some(loss) { @disk.free_count < loss.blocks }
  claim if succeeds {
    @disk.free_count
      == old @disk.free_count + result.purged.sum(loss => loss.blocks) - needed_blocks
  }

  // However long a classmate's paths are, each adds little to the result. Callers are promised 256
  // bytes, so that's written out. Naming `max_purged_path_size` would let any value of it pass.
  claim if succeeds {
    every loss in result.purged { loss.path.size <= 256 }
  }

  // Nothing is purged while there's room, and nothing is ever purged silently.
  claim if contents.size <= old @disk.free_count * @disk.block_size {
    @baskets.has_all_of(old @baskets)
  }

  claim if succeeds { lacks_only(@baskets, old @baskets, result.purged) }

  // The order of the refusals is a rule (NOTES.md): the student, the path, what's at it, a last
  // slash, and then room. Even an unchanged save is refused for any but room.
  seat = @seat_of(student)
  spot = @tree.locate(@home(seat), path)
  previous = @tree.at(spot)
  if previous is some(id) and @tree.is_folder(id) { fail :not_a_file }
  refuse_last_slash(path)

  if previous is some(id) and @file_holds(id, contents) {
    proof purging_nothing_is_fair(@baskets, @homes)
    return Saved {}
  }

  needed = @disk.blocks_for(contents.size)
  available = @available_blocks(previous)
  if needed > available { fail :no_room(Shortage { needed, available }) }

  replaced = @vacate(seat, spot, now)
  spec vacated = self
  purged = @make_room(needed)
  spec roomy = self
  @add_file(spot, contents)
  proof saving_keeps_work(old self, vacated, roomy, self, previous)
  proof tree.path_is_kept(@tree, old @tree, @home(seat), tree.folder_path_of(path), spot.folder)
  proof tree.path_ends_in_name(@tree.nodes, @home(seat), path)
  Saved { replaced, purged }
}

// Checks a file's new path. One that ends in a slash looks like a folder for the file to go into,
// so making it the file's own name would surprise the student.
fn refuse_last_slash(path: Str) fails Problem {
  if path.ends_with("/") { fail :not_a_folder }
}

// Whether this node is a file with just these contents.
inline fn Volume.file_holds(self, id: NodeId, contents: [u8]) -> Bool {
  proved require tree.is_node(@tree.nodes, id)
  claim result == (@contents_of(id) == contents)

  @tree.nodes[id].body is :file(chain) and @disk.holds(chain, contents)
}

// Returns the most blocks that a save could have, if all discarded work were purged, including the
// file that it replaces.
inline fn Volume.available_blocks(self, previous: NodeId?) -> Int {
  previous_blocks = if previous is some(id) { @tree.nodes[id].blocks } else { 0 }
  @disk.free_count + @baskets.blocks + previous_blocks
}

// Discards the file at a spot as replaced, if there is one.
fn Volume.vacate(edit self, seat: Size, spot: Spot, now: Moment) -> LossId? {
  spec occupant = tree.child_of(old @tree.nodes, spot.folder, spot.name)
  proved require seat < @homes.size
    and tree.is_folder_in(@tree.nodes, spot.folder)
    and @tree.links.top(spot.folder) == @home(seat)
  proved require if occupant is some(id) { not tree.is_folder_in(@tree.nodes, id) }
  claim never panics except [counter_is_full]
  claim @purged_nothing(old self) and identical(@homes, old @homes)
  claim tree.child_of(@tree.nodes, spot.folder, spot.name) is none
    and @tree.is_live_folder(spot.folder)
  claim @keeps_live_work(old self, [occupant])
  claim every node: NodeId {
    node == occupant or @tree.links.top(node) == (old @tree).links.top(node)
  }

  claim every node: NodeId { @tree.is_home(node) == (old @tree).is_home(node) }
  claim adds_only(@baskets, old @baskets, seat, result)
    and if result is some(id) { id == @baskets.last_id }
  claim @disk.free_count + @baskets.blocks == (old self).room_for(occupant)
  claim (result is none) == (occupant is none) and if result is none { identical(self, old self) }
  claim tree.has_same_files(@tree.nodes, old @tree.nodes)
  claim if result is some(id) { @lists(old self, seat, id, occupant, :replaced, now) }

  id = try @tree.at(spot)
  proof tree.file_is_alone(@tree, id)
  @discard(seat, id, :replaced, now)
}

// Purges losses until this many blocks are free, and returns them in the order that they went.
fn Volume.make_room(edit self, needed: Size) -> List<Loss> {
  proved require needed <= @disk.free_count + @baskets.blocks
  claim never panics
  claim @disk.free_count >= needed and @only_purged(old self)
  claim if needed <= old @disk.free_count { identical(self, old self) }
  claim lacks_only(@baskets, old @baskets, result)
  claim @disk.free_count == old @disk.free_count + result.sum(loss => loss.blocks)
  claim purges_fairly(old @baskets, result, @baskets, @homes)
  claim if result.last() is some(loss) { @disk.free_count - loss.blocks < needed }
  claim every loss in result { loss.path.size <= max_purged_path_size }

  var purged = List<Loss>()
  spec var history = History { states: [@baskets] }
  while @disk.free_count < needed {
    // So there's always something left to purge.
    invariant needed <= @disk.free_count + @baskets.blocks
    invariant @only_purged(old self) and @keeps_listed_work(old self)
    invariant @disk.free_count == old @disk.free_count + purged.sum(loss => loss.blocks)
    invariant history.shows(old @baskets, purged, @baskets, @homes)
    invariant every loss in purged { loss.path.size <= max_purged_path_size }

    purged.push(@purge())
    spec history = History { states: history.states + [@baskets] }
  }

  purged
}

fn Volume.add_file(edit self, spot: Spot, contents: [u8]) {
  proved require @tree.is_live_folder(spot.folder)
    and tree.child_of(@tree.nodes, spot.folder, spot.name) is none
    and tree.is_name(spot.name)
  proved require @disk.blocks_for(contents.size) <= @disk.free_count
  claim never panics except [counter_is_full]
  claim identical(@baskets, old @baskets) and identical(@homes, old @homes)
  claim tree.child_of(@tree.nodes, spot.folder, spot.name) is some(file)
    and @contents_of(file) == contents
  claim @keeps_live_work(old self, [])
  claim @disk.free_count == old @disk.free_count - (old @disk).blocks_for(contents.size)

  proof tree.files_fit_their_blocks(@tree, @disk)
  file = @tree.new_file(@disk.store(contents), @disk.blocks_for(contents.size))
  @tree.attach(file, spot)
}

// Destroys the oldest loss of the student whose discarded work occupies the most blocks.
fn Volume.purge(edit self) -> Loss {
  proved require @baskets.blocks > 0
  claim never panics
  claim @baskets.blocks == old @baskets.blocks - result.blocks
  claim @only_purged(old self) and lacks_only(@baskets, old @baskets, [result])
  claim is_fair_purge(old @baskets, result, @baskets, @homes)
  claim result.path.size <= max_purged_path_size
  claim @disk.free_count == old @disk.free_count + result.blocks
  claim every node: NodeId {
    if @tree.is_detached(node) { @tree.former_top(node) == (old @tree).former_top(node) }
  }

  victim = @baskets.remove_victim()
  student = @homes.key_at(victim.seat)
  loss = describe(@tree, student, victim.id, victim.tombstone, max_purged_path_size)
  @tree.erase(victim.tombstone.node, edit @disk)
  loss
}

pub fn Volume.read(self, student: Str, path: Str) -> List<u8> fails Problem {
  claim never panics
  claim @contents_at(student, path) == if succeeds { result } else { none }

  @read_node(@tree.find(@home(@seat_of(student)), path))
}

fn Volume.read_node(self, id: NodeId) -> List<u8> fails Problem {
  proved require tree.is_node(@tree.nodes, id)
  claim @contents_of(id) == if succeeds { result } else { none }

  :file(chain) = @tree.nodes[id].body else fail :not_a_file
  @disk.load(chain)
}

// Returns what's directly in a folder, sorted by name.
pub fn Volume.list(self, student: Str, path: Str = "") -> List<Entry> fails Problem {
  claim never panics

  @list_node(@tree.find(@home(@seat_of(student)), path))
}

fn Volume.list_node(self, id: NodeId) -> List<Entry> fails Problem {
  proved require tree.is_node(@tree.nodes, id)
  claim succeeds == tree.is_folder_in(@tree.nodes, id)

  :folder(children) = @tree.nodes[id].body else fail :not_a_folder
  prove every name, child in children { tree.child_of(@tree.nodes, id, name) == child }
  var entries = children.map((name, child) => {
    node = @tree.nodes[child]
    Entry { name, kind: kind_of(@tree, child), size: node.size, blocks: node.blocks }
  })

  entries.sort_by(entry => entry.name[..])
  entries
}

fn kind_of(files: Tree, id: NodeId) -> Kind {
  if files.is_folder(id) { :folder } else { :file }
}

// Moves or renames a file or a folder. `to` is its whole new path. A file may replace another file,
// as when an editor saves by renaming. That one is then discarded, and the result is its loss.
pub fn Volume.move(edit self, student: Str, path: Str, to: Str, now: Moment) -> ignorable LossId?
    fails Problem {
  claim never panics except [counter_is_full]
  claim if fails { identical(self, old self) }
  claim succeeds == (old self).can_move(student, path, to)
  claim @purged_nothing(old self)

  // It's at its new path, and whatever it replaced is on the list.
  spec moved = (old self).node_at(student, path)
  spec in_the_way = (old self).node_at(student, to)
  claim if succeeds { moved is not none and @node_at(student, to) == moved }
  claim if moved is some(node) { @contents_of(node) == (old self).contents_of(node) }
  claim @keeps_live_work(old self, [moved, in_the_way])
  claim if succeeds {
    (result is none) == (in_the_way is none or in_the_way == moved)
  }

  claim if succeeds and result is some(loss) {
    @lists(old self, @homes.position(student), loss, in_the_way, :replaced, now)
  }

  // The order of the refusals is a rule (NOTES.md): the student, each path and what's at it, and
  // then a last slash. Even a file that would stay where it is can be refused for that.
  seat = @seat_of(student)
  id = @tree.at(@tree.locate(@home(seat), path)) else fail :missing
  target = @tree.locate(@home(seat), to)
  if @tree.is_within(target.folder, id) { fail :into_itself }
  occupant = @tree.at(target)
  if occupant is some(other) and other != id {
    if @tree.is_folder(id) or @tree.is_folder(other) { fail :already_exists }
  }

  if not @tree.is_folder(id) { refuse_last_slash(to) }

  if occupant == id { return none }

  replaced = @vacate(seat, target, now)
  spec vacated = self
  proof if replaced is not none { tree.file_is_alone(@tree, id) }
  @tree.move(id, target)
  proof moving_keeps_work(vacated, self, seat)
  proof listed_work_is_kept(old self, vacated, self)
  proof tree.path_is_kept(@tree, old @tree, @home(seat), tree.folder_path_of(to), target.folder)
  proof tree.path_ends_in_name(@tree.nodes, @home(seat), to)
  replaced
}

// Discards a file, or a folder with all that's in it, in a time that doesn't depend on its size.
pub fn Volume.delete(edit self, student: Str, path: Str, now: Moment) -> ignorable LossId
    fails Problem {
  claim never panics except [counter_is_full]
  claim if fails { identical(self, old self) }
  claim succeeds == (old self).has_work_at(student, path)
  claim @purged_nothing(old self)
  claim if succeeds { @is_listed(student, result) }
  claim if succeeds {
    @lists(
      old self,
      @homes.position(student),
      result,
      (old self).node_at(student, path),
      :deleted,
      now,
    )
  }

  claim @keeps_live_work(old self, [(old self).node_at(student, path)])

  seat = @seat_of(student)
  id = @tree.at(@tree.locate(@home(seat), path)) else fail :missing
  @discard(seat, id, :deleted, now)
}

fn Volume.discard(edit self, seat: Size, node: NodeId, cause: Cause, when: Moment) -> LossId {
  proved require seat < @homes.size
    and @tree.links.parent(node) is not none
    and @tree.links.top(node) == @home(seat)
  claim never panics except [counter_is_full]
  claim @tree.is_after_detaching(old @tree, node) and identical(@homes, old @homes)
  claim @purged_nothing(old self) and @keeps_live_work(old self, [node])
  claim @lists(old self, seat, result, node, cause, when)
    and adds_only(@baskets, old @baskets, seat, result)

  @tree.detach(node)
  id = @baskets.add(seat, Tombstone { node, blocks: @tree.nodes[node].blocks, cause, when })
  proof discarding_keeps_work(old self, self, seat, node, id)
  id
}

// Returns all that a student can restore, newest first. Restoring in that order brings a folder
// back before the earlier losses that belong in it.
pub fn Volume.losses(self, student: Str) -> List<Loss> fails Problem {
  claim never panics
  claim succeeds == @homes.has(student)
  claim if succeeds {
    every id: LossId { @is_listed(student, id) == result.any(loss => loss.id == id) }
  }

  claim if succeeds {
    every loss in result { loss.student == student and @is_true(loss) }
  }

  claim if succeeds {
    every i in 1..result.size { result[i - 1].id > result[i].id }
  }

  seat = @seat_of(student)
  spec entries = @baskets.tombstones(seat).entries()
  var losses = List<Loss>()
  for entry in @baskets.tombstones(seat).iter().descending() {
    invariant losses.size + _rest.entries().size == entries.size
    invariant identical(_rest.entries(), entries[..entries.size - losses.size])

    // The losses so far are the newest entries, in reverse.
    invariant every i, loss in losses { loss.id == entries[entries.size - 1 - i].key }

    // Each is truly described.
    invariant every loss in losses { loss.student == student and @is_true(loss) }

    losses.push(describe(@tree, student, entry.key, entry.value))
  }

  prove every i in 1..entries.size { entries[i - 1].key < entries[i].key }
  prove every i, entry in entries { losses[entries.size - 1 - i].id == entry.key }
  losses
}

fn describe(
  files: Tree,
  student: Str,
  id: LossId,
  tombstone: Tombstone,
  path_limit: Size = max_shown_path_size,
) -> Loss {
  proved require files.is_detached(tombstone.node) and 3 <= path_limit <= max_shown_path_size
  claim result.id == id and result.student == student and shows(result, tombstone, files)
  claim result.path.size <= path_limit
  claim never panics

  Loss {
    id,
    student,
    path: files.shortened_path_of(tombstone.node, path_limit),
    kind: kind_of(files, tombstone.node),
    size: files.nodes[tombstone.node].size,
    blocks: tombstone.blocks,
    cause: tombstone.cause,
    when: tombstone.when,
  }
}

// Returns each kept file or folder that was at a path, newest loss first. That's a loss whose own
// path it is, or something inside a deleted folder. Paths follow the folders that have moved.
pub fn Volume.versions(self, student: Str, path: Str) -> List<Version> fails Problem {
  claim never panics
  claim succeeds == (@homes.has(student) and not tree.has_dots(path))
  claim if succeeds {
    every version in result { @is_version(student, path, version) }
  }

  // None is left out.
  claim if succeeds {
    every id: LossId {
      if @has_version_in(student, path, id) { result.any(version => version.loss.id == id) }
    }
  }

  claim if succeeds {
    every i in 1..result.size { result[i - 1].loss.id > result[i].loss.id }
  }

  seat = @seat_of(student)
  home = @home(seat)
  spec entries = @baskets.tombstones(seat).entries()
  var finder = Search.new(@tree, home, path), versions = List<Version>()
  for entry in @baskets.tombstones(seat).iter().descending() {
    invariant _rest.entries().size <= entries.size
    invariant identical(_rest.entries(), entries[.._rest.entries().size])
    invariant finder.names == tree.names_in(path) and finder.is_true(@tree, home)
    invariant finder.has_passed(@tree, home, home)
    invariant every i in _rest.entries().size..entries.size {
      finder.has_passed(@tree, home, entries[i].value.node)
    }

    invariant every i in _rest.entries().size..entries.size {
      if @has_version_in(student, path, entries[i].key) {
        versions.any(version => version.loss.id == entries[i].key)
      }
    }

    invariant every version in versions { @is_version(student, path, version) }
    invariant every version in versions {
      every older in _rest.entries() { older.key < version.loss.id }
    }

    invariant every i in 1..versions.size { versions[i - 1].loss.id > versions[i].loss.id }

    prove @baskets.find(seat, entry.key) == entry.value
    found = finder.visit(@tree, entry.value.node, proof_only(home)) else continue
    versions.push(Version {
      loss: describe(@tree, student, entry.key, entry.value),
      inner: found.inner,
      kind: kind_of(@tree, found.node),
      size: @tree.nodes[found.node].size,
      blocks: @tree.nodes[found.node].blocks,
    })
  }

  versions
}

// Returns the node that's at the top of one of this student's losses.
fn Volume.root_of(self, seat: Size, id: LossId) -> NodeId fails Problem {
  proved require seat < @homes.size
  claim @baskets.find(seat, id)?.node == if succeeds { result } else { none }
  claim if succeeds { @tree.is_detached(result) }

  @baskets.tombstones(seat).get(id)?.node else fail :not_restorable
}

// Returns the bytes of a file in a loss. `inner` is a path that starts at the loss, so an empty one
// means the loss itself.
pub fn Volume.read_lost(self, student: Str, id: LossId, inner: Str = "") -> List<u8> fails Problem {
  claim never panics
  claim @lost_contents_at(student, id, inner) == if succeeds { result } else { none }

  @read_node(@tree.find(@root_of(@seat_of(student), id), inner))
}

// Returns what's directly in a folder in a loss, sorted by name.
pub fn Volume.list_lost(self, student: Str, id: LossId, inner: Str = "") -> List<Entry>
    fails Problem {
  claim never panics
  claim succeeds
    == (@lost_node_at(student, id, inner) is some(node) and tree.is_folder_in(@tree.nodes, node))

  @list_node(@tree.find(@root_of(@seat_of(student), id), inner))
}

// Brings a loss back, and returns its new path. This needs no room, so it works for every loss that
// `losses` lists. Folders that have vanished are made again, and if something has taken the name,
// the loss comes back beside it, as in "heron (restored 7).png".
pub fn Volume.restore(edit self, student: Str, id: LossId) -> Text fails Problem {
  claim never panics except [counter_is_full]
  claim if fails { identical(self, old self) }
  claim succeeds == (old self).is_listed(student, id)
  claim identical(@disk, old @disk) and @tree.keeps_all_of(old @tree)
  claim if @homes.position(student) is some(seat) {
    @baskets.differs_only_at(old @baskets, seat, id)
  }

  // The loss is at the path that's returned, with all that it had in it.
  claim if succeeds {
    @node_at(student, result) == (old self).lost_node(student, id)
  }

  claim if (old self).lost_node(student, id) is some(node) { @has_same_work(old self, node) }
  claim @keeps_live_work(old self, [])
  claim if (old self).lost_node(student, id) is some(node) { @is_back_in_place(old self, node) }

  seat = @seat_of(student)
  home = @home(seat)
  tombstone = @baskets.remove(seat, id) else fail :not_restorable
  @tree.restore_detached(home, tombstone.node, id)
  proof other_losses_are_untouched(old self, self, home, tombstone.node)
  @tree.path_of(tombstone.node)
}

// Brings back just the file or folder at a path inside a loss, and returns its new path. It goes
// where `restore` would put it if it were a loss with this id, and needs no room. The rest stays
// listed, and is no newer. With an empty path, this is `restore`.
pub fn Volume.restore_part(edit self, student: Str, id: LossId, inner: Str) -> Text fails Problem {
  claim never panics except [counter_is_full]
  claim if fails { identical(self, old self) }
  spec part = (old self).lost_node_at(student, id, inner)
  claim succeeds == (part is not none)

  // The part is at the path that's returned, with all that it had in it, and overwrites nothing.
  claim if succeeds { @node_at(student, result) == part }
  claim if part is some(node) { @has_same_work(old self, node) }
  claim identical(@disk, old @disk) and @keeps_live_work(old self, [])

  // The rest stays, and so does every other loss.
  claim if part is some(node) and @homes.position(student) is some(seat) {
    if node == (old self).lost_node(student, id) {
      not @baskets.has(seat, id)
    } else {
      @keeps_the_rest(old self, seat, id, node)
    }
  }

  claim if @homes.position(student) is some(seat) {
    @baskets.differs_only_at(old @baskets, seat, id)
  }

  claim @keeps_other_losses(old self, (old self).lost_node(student, id))

  seat = @seat_of(student)
  root = @root_of(seat, id)
  node = @tree.find(root, inner)
  if node == root { return @restore(student, id) }
  @restore_inner_node(seat, id, root, node)
  @tree.path_of(node)
}

// Restores a node from inside a loss, whose own node is `root`.
fn Volume.restore_inner_node(edit self, seat: Size, id: LossId, root: NodeId, node: NodeId) {
  proved require seat < @homes.size and @baskets.find(seat, id)?.node == root
  proved require @tree.links.top(node) == root and node != root
  claim never panics except [counter_is_full]
  claim identical(@disk, old @disk) and identical(@homes, old @homes)
  claim tree.is_node(@tree.nodes, node) and @tree.links.top(node) == @home(seat)
  claim @has_same_work(old self, node) and @keeps_live_work(old self, [])
  claim @keeps_the_rest(old self, seat, id, node)
  claim @baskets.differs_only_at(old @baskets, seat, id) and @keeps_other_losses(old self, root)

  proof tree.totals_above_are_larger(@tree, node)
  home = @home(seat)
  @baskets.lighten(seat, id, @tree.nodes[node].blocks)
  @tree.detach_and_restore(home, root, node, id)
  proof other_losses_are_untouched(old self, self, home, root)
}

// Destroys a loss, with all that's still in it, and frees its blocks. This can't be undone. The
// result is the loss as `losses` showed it. What was lost from a folder earlier is its own loss,
// and stays listed under the same path.
pub fn Volume.throw_away(edit self, student: Str, id: LossId) -> ignorable Loss fails Problem {
  claim never panics
  claim if fails { identical(self, old self) }
  claim succeeds == (old self).is_listed(student, id)
  claim if succeeds {
    result.id == id and result.student == student and (old self).is_true(result)
  }

  // It's gone with all that was in it, and just its blocks are freed.
  claim not @is_listed(student, id) and if succeeds { id <= @baskets.last_id }
  claim every node: NodeId {
    tree.is_node(@tree.nodes, node)
      == (tree.is_node(old @tree.nodes, node)
        and (old @tree).links.top(node) != (old self).lost_node(student, id))
  }

  claim if succeeds { @disk.free_count == old @disk.free_count + result.blocks }
  claim if succeeds and @homes.position(student) is some(seat) {
    @baskets.weight(seat) == (old @baskets).weight(seat) - result.blocks
  }

  // Live work stays, and so does every other loss, with its whole path.
  claim @only_purged(old self) and @keeps_live_work(old self, [])
  claim if @homes.position(student) is some(seat) {
    @baskets.differs_only_at(old @baskets, seat, id)
  }

  claim tree.keeps_paths(@tree.nodes, old @tree.nodes)

  tombstone = @baskets.remove(@seat_of(student), id) else fail :not_restorable
  loss = describe(@tree, student, id, tombstone)
  @tree.erase(tombstone.node, edit @disk)
  loss
}
