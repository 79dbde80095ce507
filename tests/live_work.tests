// Making a volume, and reading, listing and moving live work.
import wastebasket { Entry, Volume }
import ./fixtures { classroom, monday, names }

test "a volume of an impossible shape is refused" { expect Volume.new(-1) fails :bad_shape }

test "a block has 4096 bytes unless its size is given" {
  var volume = Volume.new(10)
  volume.enroll("ann")
  volume.write("ann", "a", "a".repeat(4096), monday)
  expect volume.free_blocks() == 9
  volume.write("ann", "b", "b".repeat(4097), monday)
  expect volume.free_blocks() == 7
}

test "files read back, and are listed by name with their totals" {
  var volume = classroom(8)
  volume.make_folders("ann", "art")
  volume.write("ann", "art/wren", "brown", monday)
  volume.write("ann", "art/heron", "grey", monday)
  volume.write("ann", "a note", "", monday)
  expect volume.read("ann", "art/wren") == "brown".bytes and volume.free_blocks() == 5
  expect names(volume.list("ann", "art")) == ["heron", "wren"]
  expect volume.list("ann") == [
    Entry { name: "a note", kind: :file, size: 0, blocks: 0 },
    Entry { name: "art", kind: :folder, size: 9, blocks: 3 },
  ]

  expect volume.read("ann", "art") fails :not_a_file
  expect volume.list("ann", "a note") fails :not_a_folder
}

test "names are compared and sorted by their bytes" {
  var volume = classroom()
  for name in ["b", "é", "a2", "B", "a10"] {
    expect volume.write("ann", name, "", monday).replaced is none
  }

  expect names(volume.list("ann")) == ["B", "a10", "a2", "b", "é"]
}

test "each student has a home of their own" {
  var volume = classroom(8)
  for student in ["ann", "bo"] { volume.make_folders(student, "art") }
  volume.write("ann", "art/heron", "grey", monday)
  expect volume.read("bo", "art/heron") fails :missing
  expect volume.read("bo", "../ann/art/heron") fails :bad_path
  expect volume.read("cy", "art/heron") fails :unknown_student
  expect volume.enroll("ann") fails :already_enrolled
}

test "a folder moves with its contents, but not into itself or over another" {
  var volume = classroom(8)
  volume.make_folders("ann", "art")
  volume.make_folders("ann", "spring/week 1")
  volume.write("ann", "art/heron", "grey", monday)
  volume.move("ann", "art", "spring/birds", monday)
  volume.move("ann", "spring", "spring", monday)
  expect volume.read("ann", "spring/birds/heron") == "grey".bytes
    and names(volume.list("ann")) == ["spring"]
  expect volume.move("ann", "spring", "spring/birds/spring", monday) fails :into_itself
  expect volume.move("ann", "spring/birds", "spring/week 1", monday) fails :already_exists
  expect volume.move("ann", "", "home", monday) fails :bad_path
}
