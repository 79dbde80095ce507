// The tests that read a volume's private fields. The rest are in tests/, by subject.
import random
import ./tests/fixtures { classroom, lose, monday, paint }

test "the nodes of purged losses are used again" {
  var volume = classroom(20)
  for student in ["ann", "bo"] { volume.make_folders(student, "art") }
  lose(edit volume, "bo", "art/wren", "brown")
  for _ in 0..500 { paint(edit volume, "ann", "mural", 5) }
  expect volume.tree.nodes.size <= 9
}

test "nothing is kept of a folder that was thrown away, but what a listed loss needs" (seed: u32) {
  var rng = random.new(seed), volume = classroom(8)
  volume.make_folders("ann", "art")
  for step in 0..200 {
    folder = List.filled_by(rng.between(1, 4), _ => ["art", "oil"][rng.below(2)]).join("/")
    id = rng.choice(volume.losses("ann"))?.id else 0
    {
      match rng.below(8) {
        0..=2 => {
          volume.make_folders("ann", folder)
          lose(edit volume, "ann", "{folder}/draft", "{step}")
        }
        3 | 4 => { volume.delete("ann", folder, monday) }
        5 | 6 => { volume.throw_away("ann", id) }
        else => {
          _ = volume.restore_part("ann", id, ["", "oil"][rng.below(2)])
        }
      }
    } catch problem {
      expect problem is :missing | :not_a_folder | :not_restorable | :no_room(_)
    }

    nodes = volume.tree.nodes
    for at, node in nodes {
      if node.body is :stub { expect nodes.any(other => other.parent == u32(at)) }
    }
  }
}
