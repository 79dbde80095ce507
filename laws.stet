// Rules about several calls, put as a caller would see them. They're proved, and never called.
part of wastebasket

// Any call that can change a volume, by any student.
type Call =
  | enroll(Text)
  | make_folders(Text, Text)
  | write(Text, Text, List<u8>, Moment)
  | move(Text, Text, Text, Moment)
  | delete(Text, Text, Moment)
  | restore(Text, LossId)

fn Volume.make(edit self, call: Call) fails Problem {
  match call {
    :enroll(student) => @enroll(student)
    :make_folders(student, path) => @make_folders(student, path)
    :write(student, path, contents, now) => { @write(student, path, contents, now) }
    :move(student, path, to, now) => { @move(student, path, to, now) }
    :delete(student, path, now) => { @delete(student, path, now) }
    :restore(student, id) => { _ = @restore(student, id) }
  }
}

// The ways to lose what's at a path.
type Mistake = delete | save_over(List<u8>) | move_over(Text)

fn Volume.lose_by(edit self, mistake: Mistake, student: Str, path: Str, now: Moment) -> LossId?
    fails Problem {
  claim if succeeds and result is some(id) {
    id <= @baskets.last_id
      and (old self).node_at(student, path) is some(node)
      and if @is_listed(student, id) {
        @lost_node(student, id) == node and @has_same_work(old self, node)
      }
  }

  match mistake {
    :delete => @delete(student, path, now)
    :save_over(contents) => @write(student, path, contents, now).replaced
    :move_over(other) => @move(student, other, path, now)
  }
}

// A student loses a file or a folder, and then the class does anything at all. If the loss is still
// listed, it can be restored, and each file in it reads as it did. For a file, `inner` is empty.
fn Volume.listed_work_comes_back(
  edit self,
  student: Str,
  path: Str,
  inner: Str,
  mistake: Mistake,
  later: [Call],
  now: Moment,
) -> Bool {
  claim result

  contents = @read(student, "{path}/{inner}") catch _ { return true }
  id = (@lose_by(mistake, student, path, now) catch _ { return true }) else return true
  spec lost = self
  for call in later {
    invariant @keeps_listed_work(lost) and @keeps_seats(lost)

    spec earlier = self
    @make(call) catch _ {}
    proof listed_work_is_kept(lost, earlier, self)
  }

  losses = @losses(student) catch _ { return false }
  if not losses.any(loss => loss.id == id) { return true }
  spec node = (old self).node_at(student, path) else 0
  prove @lost_node(student, id) == node and @has_same_work(old self, node)
  restored = @restore(student, id) catch _ { return false }
  prove @has_same_work(old self, node)
  proof same_work_reads_the_same(old self, self, student, path, restored, inner)
  (@read(student, "{restored}/{inner}") catch _ { return false }) == contents
}

// No path of one student's leads to anything that a path of another's does, or to discarded work.
pub proof fn homes_are_private(
  volume: Volume,
  student: Str,
  path: Str,
  other: Str,
  other_path: Str,
) {
  claim if volume.node_at(student, path) is some(node) {
    volume.tree.is_live(node) and (other == student or volume.node_at(other, other_path) != node)
  }

  tree.path_goes_down(volume.tree, volume.homes.get(student) else 0, path)
  tree.path_goes_down(volume.tree, volume.homes.get(other) else 0, other_path)
}
