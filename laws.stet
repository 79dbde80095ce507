// Rules about several calls, put as a caller would see them. They're proved, and never called.
part of wastebasket

// Any call that can change a volume, by any student.
type Call =
  | enroll(Text)
  | make_folders(Text, Text)
  | write(Text, Text, List<u8>, Moment)
  | move(Text, Text, Text, Moment)
  | delete(Text, Text, Moment)
  | restore(Text, LossId)
  | restore_part(Text, LossId, Text)
  | throw_away(Text, LossId)

fn Volume.make(edit self, call: Call) fails Problem {
  claim if succeeds and call is :restore_part(student, id, inner) {
    @keeps_other_losses(old self, (old self).lost_node(student, id))
      and @homes.position(student) is some(seat)
      and (old self).lost_node_at(student, id, inner) is some(part)
      and @baskets.differs_only_at(old @baskets, seat, id)
      and (not @baskets.has(seat, id) or @keeps_the_rest(old self, seat, id, part))
  } else {
    @keeps_listed_work(old self)
  }

  match call {
    :enroll(student) => @enroll(student)
    :make_folders(student, path) => @make_folders(student, path)
    :write(student, path, contents, now) => { @write(student, path, contents, now) }
    :move(student, path, to, now) => { @move(student, path, to, now) }
    :delete(student, path, now) => { @delete(student, path, now) }
    :restore(student, id) => { _ = @restore(student, id) }
    :restore_part(student, id, inner) => { _ = @restore_part(student, id, inner) }
    :throw_away(student, id) => { @throw_away(student, id) }
  }
}

// Whether this call takes back what's at this path in this loss, or a folder that it's in.
fn Call.takes_back(self, student: Str, id: LossId, inner: Str) -> Bool {
  self is :restore_part(taker, loss, part)
    and taker == student
    and loss == id
    and tree.split_names(inner).starts_with(tree.split_names(part))
}

// The ways to lose what's at a path.
type Mistake = delete | save_over(List<u8>) | move_over(Text)

fn Volume.lose_by(edit self, mistake: Mistake, student: Str, path: Str, now: Moment) -> LossId?
    fails Problem {
  claim if succeeds and result is some(id) {
    id <= @baskets.last_id
      and (old self).node_at(student, path) is some(node)
      and if @is_listed(student, id) {
        @lost_node(student, id) == node and @has_same_work(old self, node)
      }
  }

  match mistake {
    :delete => @delete(student, path, now)
    :save_over(contents) => @write(student, path, contents, now).replaced
    :move_over(other) => @move(student, other, path, now)
  }
}

// A student loses a file or a folder, and then the class does anything at all. If the loss is still
// listed, it can be restored. Each file in it that they haven't taken back already reads as it did,
// both in the loss and once that's restored. For a file, `inner` is empty.
fn Volume.listed_work_comes_back(
  edit self,
  student: Str,
  path: Str,
  inner: Str,
  mistake: Mistake,
  later: [Call],
  now: Moment,
) -> Bool {
  claim result

  contents = @read(student, "{path}/{inner}") catch _ { return true }
  id = (@lose_by(mistake, student, path, now) catch _ { return true }) else return true
  proof lost_work_reads_the_same(old self, self, student, path, id, inner)
  for call in later {
    invariant @homes.has(student) and id <= @baskets.last_id
    invariant if @is_listed(student, id) { @lost_contents_at(student, id, inner) == contents }

    if call.takes_back(student, id, inner) { return true }
    spec earlier = self
    @make(call) catch _ {}
    proof if call is :restore_part(taker, loss, part) and taker == student and loss == id {
      the_rest_reads_the_same(earlier, self, student, id, part, inner)
    }

    proof listed_work_reads_the_same(earlier, self, student, id, inner)
  }

  losses = @losses(student) catch _ { return false }
  if not losses.any(loss => loss.id == id) { return true }
  if (@read_lost(student, id, inner) catch _ { return false }) != contents { return false }
  spec listed = self
  restored = @restore(student, id) catch _ { return false }
  proof restored_work_reads_the_same(
    listed,
    self,
    student,
    listed.lost_node(student, id) else 0,
    restored,
    inner,
  )
  (@read(student, "{restored}/{inner}") catch _ { return false }) == contents
}

// If a student can read a file in a loss, they can take back the file or any folder that it's in,
// and the file then reads the same. For the whole loss, `part` is empty.
fn Volume.what_is_seen_comes_back(
  edit self,
  student: Str,
  id: LossId,
  part: Str,
  inner: Str,
) -> Bool {
  claim result

  contents = @read_lost(student, id, "{part}/{inner}") catch _ { return true }
  proof tree.path_joined(@tree.nodes, @lost_node(student, id) else 0, part, inner)
  spec node = @lost_node_at(student, id, part) else 0
  restored = @restore_part(student, id, part) catch _ { return false }
  proof restored_work_reads_the_same(old self, self, student, node, restored, inner)
  (@read(student, "{restored}/{inner}") catch _ { return false }) == contents
}

// A student throws a loss away, and then the class does anything at all. Their list never has that
// id again, so they can't restore it, look in it, take from it or find it.
fn what_is_thrown_away_stays_gone(
  edit volume: Volume,
  student: Str,
  id: LossId,
  later: [Call],
) -> Bool {
  claim result

  volume.throw_away(student, id) catch _ { return true }
  for call in later {
    invariant volume.homes.has(student) and id <= volume.baskets.last_id
    invariant not volume.is_listed(student, id)

    volume.make(call) catch _ {}
  }

  losses = volume.losses(student) catch _ { return false }
  not losses.any(loss => loss.id == id)
}

// No path of one student's leads to anything that a path of another's does, or to discarded work.
pub proof fn homes_are_private(
  volume: Volume,
  student: Str,
  path: Str,
  other: Str,
  other_path: Str,
) {
  claim if volume.node_at(student, path) is some(node) {
    volume.tree.is_live(node) and (other == student or volume.node_at(other, other_path) != node)
  }

  tree.path_goes_down(volume.tree, volume.homes.get(student) else 0, path)
  tree.path_goes_down(volume.tree, volume.homes.get(other) else 0, other_path)
}

// Nothing that one student can reach in their losses is live, or is in another's.
pub proof fn losses_are_private(
  volume: Volume,
  student: Str,
  id: LossId,
  inner: Str,
  other: Str,
  other_id: LossId,
  other_inner: Str,
) {
  claim if volume.lost_node_at(student, id, inner) is some(node) {
    not volume.tree.is_live(node)
      and (other == student or volume.lost_node_at(other, other_id, other_inner) != node)
  }

  tree.path_goes_down(volume.tree, volume.lost_node(student, id) else 0, inner)
  tree.path_goes_down(volume.tree, volume.lost_node(other, other_id) else 0, other_inner)
}
