// Saving the bytes that a file already has.
import wastebasket { Cause, Saved }
import ./fixtures { classroom, ids, monday }

test "an autosave pushes out no lost work, even on a full volume" {
  var volume = classroom()
  volume.write("ann", "heron", "painting", monday)
  volume.delete("ann", "heron", monday)
  for _ in 0..5 {
    expect volume.write("ann", "wren", "a wren!!", monday) == Saved {}
  }

  expect ids(volume.losses("ann")) == [1] and volume.free_blocks() == 6

  // The last has the bytes of loss 2, but only the live file counts.
  for (id, picture) in [(2, "a wren!?"), (3, "a wren!"), (4, "a wren!!")] {
    expect volume.write("ann", "wren", picture, monday) == Saved { replaced: id }
  }

  expect volume.free_blocks() == 0
  expect volume.write("ann", "wren", "a wren!!", monday) == Saved {}
  expect volume.read_lost("ann", 1) == "painting".bytes
}

test "saving an empty file again makes no loss, but moving a file over an equal one does" {
  var volume = classroom()
  for _ in 0..2 { volume.write("ann", "e", "", monday) }
  expect volume.losses("ann").is_empty()

  for path in ["a", "b"] { volume.write("ann", path, "same", monday) }
  expect volume.move("ann", "a", "b", monday) == 1
  expect volume.losses("ann").map(loss => (loss.id, loss.path[..], loss.cause))
    == [(1, "b", Cause.replaced)]
  expect volume.read_lost("ann", 1) == "same".bytes and volume.free_blocks() == 8
}
