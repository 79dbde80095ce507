// Which losses a save purges to make room, and what it says of them.
import wastebasket { Shortage, Volume }
import ./fixtures { classroom, filling, ids, lose, lost_art, monday, paint, paths, with_lost_art }

test "purging takes the heaviest student's oldest item, and stops once there's room" {
  var volume = classroom(10)
  lose(edit volume, "bo", "b1", filling(4))
  lose(edit volume, "ann", "a1", filling(2))
  lose(edit volume, "ann", "a2", filling(3))
  expect paint(edit volume, "bo", "w", 1).is_empty()
  expect paths(paint(edit volume, "bo", "x", 3)) == ["a1", "b1"]
  expect paint(edit volume, "bo", "y", 3).is_empty()
  expect volume.restore("ann", 2) fails :not_restorable
  expect volume.restore("ann", 3) == "a2"
}

test "a tie goes against the oldest item, whatever the clock says" {
  (first, second) = each(("ann", "bo"), ("bo", "ann"))
  var volume = classroom(2)
  paint(edit volume, first, "older", 1)
  paint(edit volume, second, "newer", 1)
  volume.delete(first, "older", monday + 1_000_000h)
  volume.delete(second, "newer", monday)
  expect paths(paint(edit volume, "ann", "x", 1)) == ["older"]
}

test "a loss that's restored and deleted again is a newer one" {
  var volume = classroom()
  for path in ["a", "b"] { paint(edit volume, "ann", path, 1) }
  for path in ["a", "b"] { volume.delete("ann", path, monday) }
  expect volume.restore("ann", 1) == "a"
  expect volume.delete("ann", "a", monday) == 3
  expect ids(paint(edit volume, "bo", "mural", 9)) == [2]
  expect ids(volume.losses("ann")) == [3]
}

test "a student whose losses are all empty has none purged" {
  var volume = classroom()
  lose(edit volume, "ann", "e", "")
  lose(edit volume, "bo", "mural", filling(10))
  expect ids(paint(edit volume, "bo", "mural", 10)) == [2]
  expect volume.restore("ann", 1) == "e"
}

test "one student's churn doesn't push out another's small loss" {
  var volume = classroom(20)
  volume.make_folders("bo", "art")
  id = lose(edit volume, "bo", "art/wren", "brown")
  for _ in 0..500 { paint(edit volume, "ann", "mural", 5) }
  expect volume.losses("ann")[0].id == 500
  expect volume.restore("bo", id) == "art/wren" and volume.read("bo", "art/wren") == "brown".bytes
}

test "one large save can empty everyone's list" {
  var volume = classroom()
  lose(edit volume, "ann", "heron", filling(1))
  lose(edit volume, "bo", "gull", filling(2))
  expect paths(paint(edit volume, "bo", "mural", 10)) == ["gull", "heron"]
  expect volume.losses("ann").is_empty() and volume.losses("bo").is_empty()
}

test "a student can dodge a purge by restoring first" {
  var volume = classroom()
  mural = lose(edit volume, "bo", "mural", filling(8))
  lose(edit volume, "ann", "heron", filling(2))
  (restores_first, purged) = each((false, "mural"), (true, "heron"))
  if restores_first { _ = volume.restore("bo", mural) }
  expect paths(paint(edit volume, "bo", "dot", 1)) == [purged]
}

test "a save that can't fit purges nothing, and keeps the previous version live" {
  var volume = classroom(6)
  lose(edit volume, "bo", "old", filling(2))
  paint(edit volume, "bo", "live", 2)
  paint(edit volume, "ann", "mural", 1)
  before = copy volume
  expect paint(edit volume, "ann", "mural", 5) fails :no_room(Shortage { needed: 5, available: 4 })
  expect volume == before
}

test "a save on a full volume says that it purged the version it replaced" {
  var volume = classroom(1)
  volume.write("ann", "a", "old", monday)
  saved = volume.write("ann", "a", "new", monday)
  expect saved.replaced == 1 and saved.purged.map(loss => loss.id) == [1]
  expect volume.read("ann", "a") == "new".bytes and volume.losses("ann").is_empty()
}

test "a folder is purged whole, and after the losses that remember it" {
  var volume = classroom(3)
  volume.make_folders("ann", "art")
  lose(edit volume, "ann", "art/empty", "")
  paint(edit volume, "ann", "art/wren", 1)
  paint(edit volume, "ann", "art/gull", 2)
  volume.delete("ann", "art", monday)
  expect paths(paint(edit volume, "bo", "x", 1)) == ["art/empty", "art"]
    and volume.free_blocks() == 2
}

// Bo's loss 2 has 4 blocks, and one block is free.
fn with_both_losses() -> Volume {
  var volume = with_lost_art()
  paint(edit volume, "bo", "mural", 4)
  volume.delete("bo", "mural", monday)
  volume
}

test "the next purge goes by what's left of a loss" {
  var volume = with_both_losses()
  _ = volume.restore_part("ann", 1, "studies")
  expect volume.discarded_blocks("ann") == 2 and volume.discarded_blocks("bo") == 4
  expect ids(paint(edit volume, "bo", "mural", 2)) == [2]
}

test "what's left of a loss is no newer, and is purged without the part" {
  var volume = with_both_losses()
  _ = volume.restore_part("ann", 1, "studies/hand.png")
  expect paint(edit volume, "bo", "mural", 2) == [lost_art(11, 4)]
  expect volume.read("ann", "art/studies/hand.png") == "hand".bytes
  expect volume.list_lost("ann", 1) fails :not_restorable
}

test "the next purge goes by the blocks that weren't thrown away" {
  var volume = classroom()
  lose(edit volume, "ann", "draft", "heron")
  lose(edit volume, "ann", "draft", filling(3))
  lose(edit volume, "bo", "draft", filling(4))
  volume.throw_away("ann", 2)
  expect volume.discarded_blocks("ann") == 2 and volume.discarded_blocks("bo") == 4
  expect ids(paint(edit volume, "bo", "mural", 5)) == [3]
  path = volume.restore("ann", 1)
  expect volume.read("ann", path) == "heron".bytes
}

test "a tie goes against the oldest item that's still listed" {
  var volume = classroom()
  lose(edit volume, "ann", "draft", filling(1))
  lose(edit volume, "bo", "draft", filling(3))
  lose(edit volume, "ann", "draft", filling(3))
  volume.throw_away("ann", 1)
  expect volume.discarded_blocks("ann") == 3 and volume.discarded_blocks("bo") == 3
  expect ids(paint(edit volume, "ann", "mural", 5)) == [2]
}

test "one student's long folder name doesn't multiply the cost of another's save" {
  var volume = classroom(1)
  volume.make_folders("bo", "art")
  for _ in 0..50 { lose(edit volume, "bo", "art/lock", "") }
  lose(edit volume, "bo", "art/mural", filling(1))
  volume.move("bo", "art", "n".repeat(100_000), monday)

  // Each path may be as long as Linux allows, but they can't all have a copy of that name.
  listed = volume.losses("bo").sum(loss => loss.path.size)
  purged = paint(edit volume, "ann", "heron", 1).sum(loss => loss.path.size)
  expect max(listed, purged) <= 51 * 4096
}

test "a save shows at most 256 bytes of each purged path, though a list shows more" {
  var volume = classroom(10)
  long_names = ["a".repeat(256), "b".repeat(257), "é".repeat(200)]
  for name in long_names { lose(edit volume, "ann", name, filling(1)) }
  expect paths(volume.losses("ann")) == long_names.reversed()
  purged = paint(edit volume, "bo", "mural", 10)
  expect purged.map(loss => (loss.id, loss.path))
    == [(1, long_names[0]), (2, "…{"b".repeat(253)}"), (3, "…{"é".repeat(126)}")]
}
