import random
import ./tests/fixtures { classroom, lose, monday, names, paint, paths }

test "a deleted folder is one loss, which keeps its blocks" {
  var volume = classroom(8)
  volume.make_folders("ann", "art")
  volume.write("ann", "art/wren", "brown", monday)
  volume.write("ann", "art/heron", "grey", monday)
  id = volume.delete("ann", "art", monday)
  expect volume.losses("ann") == [
    Loss {
      id,
      student: "ann",
      path: "art",
      kind: :folder,
      size: 9,
      blocks: 3,
      cause: :deleted,
      when: monday,
    },
  ]

  expect volume.read("ann", "art/wren") fails :missing
  expect volume.free_blocks() == 5 and volume.discarded_blocks("ann") == 3
  expect volume.losses("bo").is_empty() and volume.discarded_blocks("bo") == 0
}

test "losses are listed newest first, under their folders' present names" {
  var volume = classroom(8)
  volume.make_folders("ann", "art")
  for name in ["wren", "heron"] {
    volume.write("ann", "art/{name}", name, monday)
    volume.delete("ann", "art/{name}", monday)
  }

  volume.move("ann", "art", "birds", monday)
  expect paths(volume.losses("ann")) == ["birds/heron", "birds/wren"]
}

test "the home folder and missing files can't be deleted" {
  var volume = classroom(8)
  volume.make_folders("ann", "art")
  expect volume.delete("ann", "/", monday) fails :bad_path
  expect volume.delete("ann", "art/wren", monday) fails :missing
}

test "a folder comes back whole, even on a full volume" {
  var volume = classroom(3)
  for student in ["ann", "bo"] { volume.make_folders(student, "art") }
  volume.make_folders("ann", "art/oil/empty")
  volume.write("ann", "art/oil/wren", "brown", monday)
  id = volume.delete("ann", "art", monday)
  volume.write("bo", "art/gull", "grey", monday)
  expect volume.free_blocks() == 0 and volume.restore("ann", id) == "art"
  expect volume.read("ann", "art/oil/wren") == "brown".bytes
  expect names(volume.list("ann", "art/oil")) == ["empty", "wren"]
  expect volume.losses("ann").is_empty() and volume.discarded_blocks("ann") == 0
}

test "only its owner can restore a loss, and only once" {
  var volume = classroom(8)
  volume.make_folders("ann", "art")
  id = lose(edit volume, "ann", "art/wren", "brown")
  expect volume.restore("bo", id) fails :not_restorable
  expect volume.restore("ann", id) == "art/wren"
  expect volume.restore("ann", id) fails :not_restorable
}

test "a file follows its folder, and not a newcomer with the folder's old name" {
  var volume = classroom(8)
  volume.make_folders("ann", "art")
  id = lose(edit volume, "ann", "art/wren", "brown")
  volume.make_folders("ann", "spring")
  volume.move("ann", "art", "spring/birds", monday)
  volume.make_folders("ann", "art")
  expect volume.restore("ann", id) == "spring/birds/wren"
}

test "vanished folders are made again, and the rest of their contents stay restorable" {
  var volume = classroom(8)
  volume.make_folders("ann", "art")
  volume.make_folders("ann", "art/oil")
  volume.write("ann", "art/oil/heron", "grey", monday)
  wren = lose(edit volume, "ann", "art/oil/wren", "brown")
  art = volume.delete("ann", "art", monday)
  expect volume.restore("ann", wren) == "art/oil/wren"
  expect names(volume.list("ann", "art/oil")) == ["wren"]
  expect volume.restore("ann", art) == "art (restored 2)"
  expect volume.read("ann", "art (restored 2)/oil/heron") == "grey".bytes
}

test "restoring in the listed order puts everything back together" {
  var volume = classroom(8)
  volume.make_folders("ann", "art")
  volume.make_folders("ann", "art/oil")
  lose(edit volume, "ann", "art/oil/wren", "brown")
  volume.delete("ann", "art/oil", monday)
  volume.delete("ann", "art", monday)
  losses = volume.losses("ann")
  expect losses.map(loss => volume.restore("ann", loss.id)) == ["art", "art/oil", "art/oil/wren"]
}

test "the nodes of purged losses are used again" {
  var volume = classroom(20)
  for student in ["ann", "bo"] { volume.make_folders(student, "art") }
  lose(edit volume, "bo", "art/wren", "brown")
  for _ in 0..500 { paint(edit volume, "ann", "mural", 5) }
  expect volume.tree.nodes.size <= 9
}

test "nothing is kept of a folder that was thrown away, but what a listed loss needs" (seed: u32) {
  var rng = random.new(seed), volume = classroom(8)
  volume.make_folders("ann", "art")
  for step in 0..200 {
    folder = List.filled_by(rng.between(1, 4), _ => ["art", "oil"][rng.below(2)]).join("/")
    id = rng.choice(volume.losses("ann"))?.id else 0
    {
      match rng.below(8) {
        0..=2 => {
          volume.make_folders("ann", folder)
          lose(edit volume, "ann", "{folder}/draft", "{step}")
        }
        3 | 4 => { volume.delete("ann", folder, monday) }
        5 | 6 => { volume.throw_away("ann", id) }
        else => {
          _ = volume.restore_part("ann", id, ["", "oil"][rng.below(2)])
        }
      }
    } catch problem {
      expect problem is :missing | :not_a_folder | :not_restorable | :no_room(_)
    }

    nodes = volume.tree.nodes
    for at, node in nodes {
      if node.body is :stub { expect nodes.any(other => other.parent == u32(at)) }
    }
  }
}
