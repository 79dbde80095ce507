// Saving a file, and replacing one by a save or a move.
import wastebasket { Cause, Saved, Shortage }
import ./fixtures { classroom, ids, lose, monday, names }

test "a file that doesn't fit is refused" {
  var volume = classroom(1)
  volume.make_folders("ann", "art")
  expect volume.write("ann", "wren", "brown", monday) fails :no_room(Shortage {
    needed: 2,
    available: 1,
  })

  expect names(volume.list("ann")) == ["art"]
}

test "a volume with no blocks keeps empty files, and says what any other would need" {
  var volume = classroom(0)
  expect lose(edit volume, "ann", "e", "") == 1
  expect volume.restore("ann", 1) == "e"
  (contents, needed) = each(("x", "1 block"), ("heron", "2 blocks"))
  var message = ""
  _ = volume.write("ann", "x", contents, monday) catch problem { message = "{problem}" }
  expect message == "the file needs {needed}, and there's room for 0"
}

test "each version that's saved over can be restored" {
  var volume = classroom(8)
  expect volume.write("ann", "a.png", "first", monday).replaced is none
  expect volume.write("ann", "a.png", "second", monday + 24h).replaced == 1
  expect volume.write("ann", "a.png", "third", monday + 48h).replaced == 2
  expect volume.losses("ann").map(loss => (loss.size, loss.cause, loss.when))
    == [(6, Cause.replaced, monday + 48h), (5, Cause.replaced, monday + 24h)]

  for (id, version) in [(2, "second"), (1, "first")] {
    path = volume.restore("ann", id)
    expect path == "a (restored {id}).png" and volume.read("ann", path) == version.bytes
  }

  expect volume.read("ann", "a.png") == "third".bytes
}

test "a file that's renamed over can be restored" {
  var volume = classroom(8)
  volume.write("ann", "a.png", "old", monday)
  volume.write("ann", "a.tmp", "new", monday)
  expect volume.move("ann", "a.tmp", "a.png", monday + 24h) == 1
  expect volume.losses("ann").map(loss => (loss.cause, loss.when))
    == [(Cause.replaced, monday + 24h)]
  expect volume.move("ann", "a.png", "a.png", monday) is none
  path = volume.restore("ann", 1)
  expect volume.read("ann", path) == "old".bytes and volume.read("ann", "a.png") == "new".bytes
}

test "only a file can replace a file" {
  var volume = classroom(8)
  volume.make_folders("ann", "art")
  volume.write("ann", "note", "hi", monday)
  expect volume.write("ann", "art", "hi", monday) fails :not_a_file
  expect volume.move("ann", "note", "art", monday) fails :already_exists
  expect volume.move("ann", "art", "note", monday) fails :already_exists
}

test "an autosave pushes out no lost work, even on a full volume" {
  var volume = classroom()
  volume.write("ann", "heron", "painting", monday)
  volume.delete("ann", "heron", monday)
  for _ in 0..5 {
    expect volume.write("ann", "wren", "a wren!!", monday) == Saved {}
  }

  expect ids(volume.losses("ann")) == [1] and volume.free_blocks() == 6

  // The last has the bytes of loss 2, but only the live file counts.
  for (id, picture) in [(2, "a wren!?"), (3, "a wren!"), (4, "a wren!!")] {
    expect volume.write("ann", "wren", picture, monday) == Saved { replaced: id }
  }

  expect volume.free_blocks() == 0
  expect volume.write("ann", "wren", "a wren!!", monday) == Saved {}
  expect volume.read_lost("ann", 1) == "painting".bytes
}

test "saving an empty file again makes no loss, but moving a file over an equal one does" {
  var volume = classroom()
  for _ in 0..2 { volume.write("ann", "e", "", monday) }
  expect volume.losses("ann").is_empty()

  for path in ["a", "b"] { volume.write("ann", path, "same", monday) }
  expect volume.move("ann", "a", "b", monday) == 1
  expect volume.losses("ann").map(loss => (loss.id, loss.path[..], loss.cause))
    == [(1, "b", Cause.replaced)]
  expect volume.read_lost("ann", 1) == "same".bytes and volume.free_blocks() == 8
}
