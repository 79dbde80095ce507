// Paths that end in a slash.
import ./fixtures { classroom, monday, names }

test "a file is neither saved nor moved to a path that ends in a slash" {
  var volume = classroom()
  for name in ["heron", "wren"] { volume.write("ann", name, name, monday) }
  before = copy volume
  for to in ["birds/", "wren//", "heron/"] {
    expect volume.move("ann", "heron", to, monday) fails :not_a_folder
  }

  expect volume.write("ann", "birds/", "x", monday) fails :not_a_folder
  expect volume.write("ann", "wren/", "wren", monday) fails :not_a_folder
  expect volume.write("ann", "birds/", "x".repeat(44), monday) fails :not_a_folder
  expect volume == before and volume.losses("ann").is_empty() and volume.free_blocks() == 7
}

test "a last slash hides no other fault of a path, and is otherwise ignored" {
  var volume = classroom()
  volume.make_folders("ann", "art")
  volume.write("ann", "heron", "heron", monday)
  expect volume.move("ann", "heron", "art/", monday) fails :already_exists
  expect volume.move("ann", "heron", "no/birds/", monday) fails :missing
  expect volume.write("ann", "art/", "x", monday) fails :not_a_file

  volume.move("ann", "art", "birds/", monday)
  volume.move("ann", "heron/", "/birds//heron", monday)
  expect volume.read("ann", "birds/heron/") == "heron".bytes
  expect names(volume.list("ann")) == ["birds"]
}
