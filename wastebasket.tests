import random
import ./tests/fixtures { classroom, filling, lose, monday, names, paint, paths }

test "a volume of an impossible shape is refused" { expect Volume.new(-1) fails :bad_shape }

test "files read back, and are listed by name with their totals" {
  var volume = classroom(8)
  volume.make_folders("ann", "art")
  volume.write("ann", "art/wren", "brown", monday)
  volume.write("ann", "art/heron", "grey", monday)
  volume.write("ann", "a note", "", monday)
  expect volume.read("ann", "art/wren") == "brown".bytes and volume.free_blocks() == 5
  expect names(volume.list("ann", "art")) == ["heron", "wren"]
  expect volume.list("ann") == [
    Entry { name: "a note", kind: :file, size: 0, blocks: 0 },
    Entry { name: "art", kind: :folder, size: 9, blocks: 3 },
  ]

  expect volume.read("ann", "art") fails :not_a_file
  expect volume.list("ann", "a note") fails :not_a_folder
}

test "each student has a home of their own" {
  var volume = classroom(8)
  for student in ["ann", "bo"] { volume.make_folders(student, "art") }
  volume.write("ann", "art/heron", "grey", monday)
  expect volume.read("bo", "art/heron") fails :missing
  expect volume.read("bo", "../ann/art/heron") fails :bad_path
  expect volume.read("cy", "art/heron") fails :unknown_student
  expect volume.enroll("ann") fails :already_enrolled
}

test "a file that doesn't fit is refused" {
  var volume = classroom(1)
  volume.make_folders("ann", "art")
  expect volume.write("ann", "wren", "brown", monday) fails :no_room(Shortage {
    needed: 2,
    available: 1,
  })

  expect names(volume.list("ann")) == ["art"]
}

test "a folder moves with its contents, but not into itself or over another" {
  var volume = classroom(8)
  volume.make_folders("ann", "art")
  volume.make_folders("ann", "spring/week 1")
  volume.write("ann", "art/heron", "grey", monday)
  volume.move("ann", "art", "spring/birds", monday)
  volume.move("ann", "spring", "spring", monday)
  expect volume.read("ann", "spring/birds/heron") == "grey".bytes
    and names(volume.list("ann")) == ["spring"]
  expect volume.move("ann", "spring", "spring/birds/spring", monday) fails :into_itself
  expect volume.move("ann", "spring/birds", "spring/week 1", monday) fails :already_exists
  expect volume.move("ann", "", "home", monday) fails :bad_path
}

test "a deleted folder is one loss, which keeps its blocks" {
  var volume = classroom(8)
  volume.make_folders("ann", "art")
  volume.write("ann", "art/wren", "brown", monday)
  volume.write("ann", "art/heron", "grey", monday)
  id = volume.delete("ann", "art", monday)
  expect volume.losses("ann") == [
    Loss {
      id,
      student: "ann",
      path: "art",
      kind: :folder,
      size: 9,
      blocks: 3,
      cause: :deleted,
      when: monday,
    },
  ]

  expect volume.read("ann", "art/wren") fails :missing
  expect volume.free_blocks() == 5 and volume.discarded_blocks("ann") == 3
  expect volume.losses("bo").is_empty() and volume.discarded_blocks("bo") == 0
}

test "losses are listed newest first, under their folders' present names" {
  var volume = classroom(8)
  volume.make_folders("ann", "art")
  for name in ["wren", "heron"] {
    volume.write("ann", "art/{name}", name, monday)
    volume.delete("ann", "art/{name}", monday)
  }

  volume.move("ann", "art", "birds", monday)
  expect paths(volume.losses("ann")) == ["birds/heron", "birds/wren"]
}

test "the home folder and missing files can't be deleted" {
  var volume = classroom(8)
  volume.make_folders("ann", "art")
  expect volume.delete("ann", "/", monday) fails :bad_path
  expect volume.delete("ann", "art/wren", monday) fails :missing
}

test "a folder comes back whole, even on a full volume" {
  var volume = classroom(3)
  for student in ["ann", "bo"] { volume.make_folders(student, "art") }
  volume.make_folders("ann", "art/oil/empty")
  volume.write("ann", "art/oil/wren", "brown", monday)
  id = volume.delete("ann", "art", monday)
  volume.write("bo", "art/gull", "grey", monday)
  expect volume.free_blocks() == 0 and volume.restore("ann", id) == "art"
  expect volume.read("ann", "art/oil/wren") == "brown".bytes
  expect names(volume.list("ann", "art/oil")) == ["empty", "wren"]
  expect volume.losses("ann").is_empty() and volume.discarded_blocks("ann") == 0
}

test "only its owner can restore a loss, and only once" {
  var volume = classroom(8)
  volume.make_folders("ann", "art")
  id = lose(edit volume, "ann", "art/wren", "brown")
  expect volume.restore("bo", id) fails :not_restorable
  expect volume.restore("ann", id) == "art/wren"
  expect volume.restore("ann", id) fails :not_restorable
}

test "a file follows its folder, and not a newcomer with the folder's old name" {
  var volume = classroom(8)
  volume.make_folders("ann", "art")
  id = lose(edit volume, "ann", "art/wren", "brown")
  volume.make_folders("ann", "spring")
  volume.move("ann", "art", "spring/birds", monday)
  volume.make_folders("ann", "art")
  expect volume.restore("ann", id) == "spring/birds/wren"
}

test "vanished folders are made again, and the rest of their contents stay restorable" {
  var volume = classroom(8)
  volume.make_folders("ann", "art")
  volume.make_folders("ann", "art/oil")
  volume.write("ann", "art/oil/heron", "grey", monday)
  wren = lose(edit volume, "ann", "art/oil/wren", "brown")
  art = volume.delete("ann", "art", monday)
  expect volume.restore("ann", wren) == "art/oil/wren"
  expect names(volume.list("ann", "art/oil")) == ["wren"]
  expect volume.restore("ann", art) == "art (restored 2)"
  expect volume.read("ann", "art (restored 2)/oil/heron") == "grey".bytes
}

test "restoring in the listed order puts everything back together" {
  var volume = classroom(8)
  volume.make_folders("ann", "art")
  volume.make_folders("ann", "art/oil")
  lose(edit volume, "ann", "art/oil/wren", "brown")
  volume.delete("ann", "art/oil", monday)
  volume.delete("ann", "art", monday)
  losses = volume.losses("ann")
  expect losses.map(loss => volume.restore("ann", loss.id)) == ["art", "art/oil", "art/oil/wren"]
}

test "a restored file goes beside the live ones that have its names" {
  var volume = classroom(8)
  volume.make_folders("ann", "art")
  id = lose(edit volume, "ann", "a.png", "first")
  volume.write("ann", "a.png", "new", monday)
  volume.write("ann", "a (restored 1).png", "mine", monday)
  expect volume.restore("ann", id) == "a (restored 1-2).png"
  expect names(volume.list("ann")) == ["a (restored 1).png", "a (restored 1-2).png", "a.png", "art"]
  expect volume.read("ann", "a.png") == "new".bytes
    and volume.read("ann", "a (restored 1).png") == "mine".bytes
  expect volume.read("ann", "a (restored 1-2).png") == "first".bytes
}

test "files stay together when a file has taken their folder's name" {
  var volume = classroom(8)
  volume.make_folders("ann", "art")
  wren = lose(edit volume, "ann", "art/wren", "brown")
  gull = lose(edit volume, "ann", "art/gull", "white")
  volume.delete("ann", "art", monday)
  volume.write("ann", "art", "note", monday)
  expect volume.restore("ann", gull) == "art (restored 1)/gull"
  expect volume.restore("ann", wren) == "art (restored 1)/wren"
  expect volume.read("ann", "art") == "note".bytes
}

test "a dot in a folder's name doesn't start an extension" {
  var volume = classroom(8)
  volume.make_folders("ann", "v1.2")
  wren = lose(edit volume, "ann", "v1.2/wren", "brown")
  folder = volume.delete("ann", "v1.2", monday)
  volume.write("ann", "v1.2", "note", monday)
  expect volume.restore("ann", wren) == "v1.2 (restored 1)/wren"
  expect volume.restore("ann", folder) == "v1.2 (restored 2)"
}

test "each version that's saved over can be restored" {
  var volume = classroom(8)
  expect volume.write("ann", "a.png", "first", monday).replaced is none
  expect volume.write("ann", "a.png", "second", monday + 24h).replaced == 1
  expect volume.write("ann", "a.png", "third", monday + 48h).replaced == 2
  expect volume.losses("ann").map(loss => (loss.size, loss.cause, loss.when))
    == [(6, Cause.replaced, monday + 48h), (5, Cause.replaced, monday + 24h)]

  for (id, version) in [(2, "second"), (1, "first")] {
    path = volume.restore("ann", id)
    expect path == "a (restored {id}).png" and volume.read("ann", path) == version.bytes
  }

  expect volume.read("ann", "a.png") == "third".bytes
}

test "a file that's renamed over can be restored" {
  var volume = classroom(8)
  volume.write("ann", "a.png", "old", monday)
  volume.write("ann", "a.tmp", "new", monday)
  expect volume.move("ann", "a.tmp", "a.png", monday + 24h) == 1
  expect volume.losses("ann").map(loss => (loss.cause, loss.when))
    == [(Cause.replaced, monday + 24h)]
  expect volume.move("ann", "a.png", "a.png", monday) is none
  path = volume.restore("ann", 1)
  expect volume.read("ann", path) == "old".bytes and volume.read("ann", "a.png") == "new".bytes
}

test "only a file can replace a file" {
  var volume = classroom(8)
  volume.make_folders("ann", "art")
  volume.write("ann", "note", "hi", monday)
  expect volume.write("ann", "art", "hi", monday) fails :not_a_file
  expect volume.move("ann", "note", "art", monday) fails :already_exists
  expect volume.move("ann", "art", "note", monday) fails :already_exists
}

test "purging takes the heaviest student's oldest item, and stops once there's room" {
  var volume = classroom(10)
  lose(edit volume, "bo", "b1", filling(4))
  lose(edit volume, "ann", "a1", filling(2))
  lose(edit volume, "ann", "a2", filling(3))
  expect paint(edit volume, "bo", "w", 1).is_empty()
  expect paths(paint(edit volume, "bo", "x", 3)) == ["a1", "b1"]
  expect paint(edit volume, "bo", "y", 3).is_empty()
  expect volume.restore("ann", 2) fails :not_restorable
  expect volume.restore("ann", 3) == "a2"
}

test "a tie goes against the oldest item, whatever the clock says" {
  (first, second) = each(("ann", "bo"), ("bo", "ann"))
  var volume = classroom(2)
  paint(edit volume, first, "older", 1)
  paint(edit volume, second, "newer", 1)
  volume.delete(first, "older", monday + 1_000_000h)
  volume.delete(second, "newer", monday)
  expect paths(paint(edit volume, "ann", "x", 1)) == ["older"]
}

test "one student's churn doesn't push out another's small loss" {
  var volume = classroom(20)
  volume.make_folders("bo", "art")
  id = lose(edit volume, "bo", "art/wren", "brown")
  for _ in 0..500 { paint(edit volume, "ann", "mural", 5) }
  expect volume.losses("ann")[0].id == 500
  expect volume.restore("bo", id) == "art/wren" and volume.read("bo", "art/wren") == "brown".bytes
  expect volume.tree.nodes.size <= 9
}

test "a save that can't fit purges nothing, and keeps the previous version live" {
  var volume = classroom(6)
  lose(edit volume, "bo", "old", filling(2))
  paint(edit volume, "bo", "live", 2)
  paint(edit volume, "ann", "mural", 1)
  before = copy volume
  expect paint(edit volume, "ann", "mural", 5) fails :no_room(Shortage { needed: 5, available: 4 })
  expect volume == before
}

test "a save on a full volume says that it purged the version it replaced" {
  var volume = classroom(1)
  volume.write("ann", "a", "old", monday)
  saved = volume.write("ann", "a", "new", monday)
  expect saved.replaced == 1 and saved.purged.map(loss => loss.id) == [1]
  expect volume.read("ann", "a") == "new".bytes and volume.losses("ann").is_empty()
}

test "a folder is purged whole, and after the losses that remember it" {
  var volume = classroom(3)
  volume.make_folders("ann", "art")
  lose(edit volume, "ann", "art/empty", "")
  paint(edit volume, "ann", "art/wren", 1)
  paint(edit volume, "ann", "art/gull", 2)
  volume.delete("ann", "art", monday)
  expect paths(paint(edit volume, "bo", "x", 1)) == ["art/empty", "art"]
    and volume.free_blocks() == 2
}

test "one student's long folder name doesn't multiply the cost of another's save" {
  var volume = classroom(1)
  volume.make_folders("bo", "art")
  for _ in 0..50 { lose(edit volume, "bo", "art/lock", "") }
  lose(edit volume, "bo", "art/mural", filling(1))
  volume.move("bo", "art", "n".repeat(100_000), monday)

  // Each path may be as long as Linux allows, but they can't all have a copy of that name.
  listed = volume.losses("bo").sum(loss => loss.path.size)
  purged = paint(edit volume, "ann", "heron", 1).sum(loss => loss.path.size)
  expect max(listed, purged) <= 51 * 4096
}

test "a save shows at most 256 bytes of each purged path, though a list shows more" {
  var volume = classroom(10)
  long_names = ["a".repeat(256), "b".repeat(257), "é".repeat(200)]
  for name in long_names { lose(edit volume, "ann", name, filling(1)) }
  expect paths(volume.losses("ann")) == long_names.reversed()
  purged = paint(edit volume, "bo", "mural", 10)
  expect purged.map(loss => (loss.id, loss.path))
    == [(1, long_names[0]), (2, "…{"b".repeat(253)}"), (3, "…{"é".repeat(126)}")]
}

test "nothing is kept of a folder that was thrown away, but what a listed loss needs" (seed: u32) {
  var rng = random.new(seed), volume = classroom(8)
  volume.make_folders("ann", "art")
  for step in 0..200 {
    folder = List.filled_by(rng.between(1, 4), _ => ["art", "oil"][rng.below(2)]).join("/")
    id = rng.choice(volume.losses("ann"))?.id else 0
    {
      match rng.below(8) {
        0..=2 => {
          volume.make_folders("ann", folder)
          lose(edit volume, "ann", "{folder}/draft", "{step}")
        }
        3 | 4 => { volume.delete("ann", folder, monday) }
        5 | 6 => { volume.throw_away("ann", id) }
        else => {
          _ = volume.restore_part("ann", id, ["", "oil"][rng.below(2)])
        }
      }
    } catch problem {
      expect problem is :missing | :not_a_folder | :not_restorable | :no_room(_)
    }

    nodes = volume.tree.nodes
    for at, node in nodes {
      if node.body is :stub { expect nodes.any(other => other.parent == u32(at)) }
    }
  }
}
