// Choosing the folder and the name that restored work gets, so that it replaces nothing.
part of tree

// Attaches a detached node at its remembered path, or as near as it can without replacing anything.
// If its own name is taken, the new name has its loss's id, which keeps this quick when many
// versions of one file are restored.
internal fn Tree.restore_detached(edit self, home: NodeId, id: NodeId, loss_id: Int) {
  proved require @is_home(home) and @is_detached(id)
  claim never panics except [counter_is_full]
  claim @keeps_all_of(old self) and has_same_files(@nodes, old @nodes)
  claim live_blocks(@nodes) == live_blocks(old @nodes) + (old @nodes)[id].blocks

  claim @has_same_under(old self, id) and @keeps_anchors(old self, id)

  // If its folder is still live, it goes there, and under its own name unless that's taken.
  claim if (old @nodes)[id].parent is some(folder) and (old @links).top(folder) == home {
    @links.parent(id) == folder
      and if child_of(old @nodes, folder, (old @nodes)[id].name) is none {
        @nodes[id].name == (old @nodes)[id].name
      }
  }

  claim every other: NodeId {
    @is_detached(other) == ((old self).is_detached(other) and other != id)
      and @is_home(other) == (old self).is_home(other)
  }

  claim every other: NodeId {
    if is_node(old @nodes, other) {
      @links.top(other)
          == (if (old @links).top(other) == id { home } else { (old @links).top(other) })
        and (other == id or @has_same_place(old self, other))
        and ((old @links).top(other) == home
          or other == id
          or is_untouched(@nodes, old @nodes, other))
    }
  }

  former = @nodes[id].parent else panic("a home folder is never detached")
  folder = @prepare_destination(home, id)
  name = @vacant_name(folder, id, loss_id)
  spec before = @links
  @attach(id, Spot { folder, name })
  @let_go_of(former)
  prove every other: NodeId {
    if before.top(other) == id { @links.contains(id, other) }
  } by {
    forest.contains_after_attaching(before, @links, id, folder, id, other)
  }
}

// Takes a node from under the detached node `root`, and restores it as if it had been discarded.
internal fn Tree.detach_and_restore(
  edit self,
  home: NodeId,
  root: NodeId,
  id: NodeId,
  loss_id: Int,
) {
  proved require @is_home(home) and @is_under(id, root) and id != root
  claim never panics except [counter_is_full]
  claim has_same_files(@nodes, old @nodes) and @has_same_under(old self, id)
  claim @keeps_anchors(old self, id)
  claim live_blocks(@nodes) == live_blocks(old @nodes) + (old @nodes)[id].blocks
  claim @nodes[root].size == (old @nodes)[root].size - (old @nodes)[id].size
  claim @nodes[root].blocks == (old @nodes)[root].blocks - (old @nodes)[id].blocks
  claim every other: NodeId {
    @is_detached(other) == (old self).is_detached(other)
      and @is_home(other) == (old self).is_home(other)
  }

  claim every other: NodeId {
    if is_node(old @nodes, other) {
      @links.top(other)
          == (if (old @links).contains(id, other) { home } else { (old @links).top(other) })
        and (other == id or @has_same_place(old self, other))
        and ((old @links).top(other) == home
          or (old @links).top(other) == root
          or is_untouched(@nodes, old @nodes, other))
    }
  }

  @detach(id, root)
  @restore_detached(home, id, loss_id)
}

// Returns the live folder that a detached node goes back to, making any that are missing on the
// way. This and `vacant_name` are inline because every restore calls them.
inline fn Tree.prepare_destination(edit self, home: NodeId, id: NodeId) -> NodeId {
  proved require @is_home(home) and @is_detached(id)
  claim @only_adds_folders(old self, home)
  claim is_folder_in(@nodes, result) and @links.top(result) == home
  claim if (old @nodes)[id].parent is some(former) and (old @links).top(former) == home {
    identical(self, old self) and @nodes[id].parent == result
  }

  parent = @nodes[id].parent else panic("a home folder is never detached")
  steps = @lineage(parent)
  var folder = home
  for depth, step in steps {
    invariant @only_adds_folders(old self, home)
    invariant is_folder_in(@nodes, folder) and @links.top(folder) == home
    invariant if (old @links).top(parent) == home {
      identical(self, old self) and folder == if depth == 0 { home } else { steps[depth - 1] }
    }

    folder = @stand_in_folder(folder, copy @nodes[step].name)
  }

  folder
}

// Finds or makes the live folder that stands in for one on a remembered path. If a file has taken
// its name, counting from 1 every time brings the files that shared that folder back together.
fn Tree.stand_in_folder(edit self, folder: NodeId, original: Str) -> NodeId {
  proved require @is_live_folder(folder) and is_name(original)
  claim if child_of(old @nodes, folder, original) is some(id) and is_folder_in(old @nodes, id) {
    result == id and identical(self, old self)
  }

  claim @only_adds_folders(old self, (old @links).top(folder))
  claim is_folder_in(@nodes, result) and @links.top(result) == (old @links).top(folder)

  if @find_or_make_folder(Spot { folder, name: original }) is some(id) { return id }
  var attempt = 1
  loop {
    invariant identical(self, old self)

    name = stand_in_name(original, attempt)
    if @find_or_make_folder(Spot { folder, name }) is some(id) { return id }
    attempt = attempt.checked_add(1) else counter_is_full()
  }
}

// Returns a name such as "art (restored 2)" at the second attempt. It has no loss's id, since the
// folder is for any loss that remembers the original.
fn stand_in_name(name: Str, attempt: Int) -> Text {
  claim if is_name(name) { is_name(result) }

  "{name} (restored {attempt})"
}

// Returns a detached node's own name if that's free in this folder, or else its first free new one.
inline fn Tree.vacant_name(self, folder: NodeId, id: NodeId, loss_id: Int) -> Text {
  proved require is_folder_in(@nodes, folder) and @is_detached(id)
  claim child_of(@nodes, folder, result) is none and is_name(result)
  claim if child_of(@nodes, folder, @nodes[id].name) is none { result == @nodes[id].name }

  original = @nodes[id].name
  var name = copy original, attempt = 1
  while @at(Spot { folder, name }) is not none {
    name = restored_name(original, loss_id, attempt, is_file: not @is_folder(id))
    attempt = attempt.checked_add(1) else counter_is_full()
  }

  name
}

// Returns a name such as "heron (restored 7).png" for loss 7, or "heron (restored 7-2).png" at the
// second attempt. A file keeps its extension, so that it still opens in the same program.
fn restored_name(name: Str, loss_id: Int, attempt: Int, is_file: Bool) -> Text {
  claim if is_name(name) { is_name(result) }

  stem = match name.cut_last('.') {
    (before, some(_)) if is_file and not before.is_empty() => before
    else => name
  }

  extension = name[stem.size..]
  if attempt == 1 { return "{stem} (restored {loss_id}){extension}" }
  "{stem} (restored {loss_id}-{attempt}){extension}"
}
