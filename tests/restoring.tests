// Restoring a whole loss, and which folder it goes to.
import ./fixtures { classroom, lose, monday, names }

test "a folder comes back whole, even on a full volume" {
  var volume = classroom(3)
  for student in ["ann", "bo"] { volume.make_folders(student, "art") }
  volume.make_folders("ann", "art/oil/empty")
  volume.write("ann", "art/oil/wren", "brown", monday)
  id = volume.delete("ann", "art", monday)
  volume.write("bo", "art/gull", "grey", monday)
  expect volume.free_blocks() == 0 and volume.restore("ann", id) == "art"
  expect volume.read("ann", "art/oil/wren") == "brown".bytes
  expect names(volume.list("ann", "art/oil")) == ["empty", "wren"]
  expect volume.losses("ann").is_empty() and volume.discarded_blocks("ann") == 0
}

test "only its owner can restore a loss, and only once" {
  var volume = classroom(8)
  volume.make_folders("ann", "art")
  id = lose(edit volume, "ann", "art/wren", "brown")
  expect volume.restore("bo", id) fails :not_restorable
  expect volume.restore("ann", id) == "art/wren"
  expect volume.restore("ann", id) fails :not_restorable
}

test "a file follows its folder, and not a newcomer with the folder's old name" {
  var volume = classroom(8)
  volume.make_folders("ann", "art")
  id = lose(edit volume, "ann", "art/wren", "brown")
  volume.make_folders("ann", "spring")
  volume.move("ann", "art", "spring/birds", monday)
  volume.make_folders("ann", "art")
  expect volume.restore("ann", id) == "spring/birds/wren"
}

test "vanished folders are made again, and the rest of their contents stay restorable" {
  var volume = classroom(8)
  volume.make_folders("ann", "art")
  volume.make_folders("ann", "art/oil")
  volume.write("ann", "art/oil/heron", "grey", monday)
  wren = lose(edit volume, "ann", "art/oil/wren", "brown")
  art = volume.delete("ann", "art", monday)
  expect volume.restore("ann", wren) == "art/oil/wren"
  expect names(volume.list("ann", "art/oil")) == ["wren"]
  expect volume.restore("ann", art) == "art (restored 2)"
  expect volume.read("ann", "art (restored 2)/oil/heron") == "grey".bytes
}

test "restoring in the listed order puts everything back together" {
  var volume = classroom(8)
  volume.make_folders("ann", "art")
  volume.make_folders("ann", "art/oil")
  lose(edit volume, "ann", "art/oil/wren", "brown")
  volume.delete("ann", "art/oil", monday)
  volume.delete("ann", "art", monday)
  losses = volume.losses("ann")
  expect losses.map(loss => volume.restore("ann", loss.id)) == ["art", "art/oil", "art/oil/wren"]
}
