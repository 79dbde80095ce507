// Deleting, and the list of losses.
import wastebasket { Loss }
import ./fixtures { classroom, monday, paths }

test "a deleted folder is one loss, which keeps its blocks" {
  var volume = classroom(8)
  volume.make_folders("ann", "art")
  volume.write("ann", "art/wren", "brown", monday)
  volume.write("ann", "art/heron", "grey", monday)
  id = volume.delete("ann", "art", monday)
  expect volume.losses("ann") == [
    Loss {
      id,
      student: "ann",
      path: "art",
      kind: :folder,
      size: 9,
      blocks: 3,
      cause: :deleted,
      when: monday,
    },
  ]

  expect volume.read("ann", "art/wren") fails :missing
  expect volume.free_blocks() == 5 and volume.discarded_blocks("ann") == 3
  expect volume.losses("bo").is_empty() and volume.discarded_blocks("bo") == 0
}

test "losses are listed newest first, under their folders' present names" {
  var volume = classroom(8)
  volume.make_folders("ann", "art")
  for name in ["wren", "heron"] {
    volume.write("ann", "art/{name}", name, monday)
    volume.delete("ann", "art/{name}", monday)
  }

  volume.move("ann", "art", "birds", monday)
  expect paths(volume.losses("ann")) == ["birds/heron", "birds/wren"]
}

test "the home folder and missing files can't be deleted" {
  var volume = classroom(8)
  volume.make_folders("ann", "art")
  expect volume.delete("ann", "/", monday) fails :bad_path
  expect volume.delete("ann", "art/wren", monday) fails :missing
}
