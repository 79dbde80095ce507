// Listing and reading inside a loss.
import wastebasket { Entry }
import ./fixtures { monday, names, with_art, with_lost_art }

test "a deleted folder can be listed and read where it lies" {
  volume = with_lost_art()
  expect volume.list_lost("ann", 1) == [
    Entry { name: "heron.png", kind: :file, size: 5, blocks: 2 },
    Entry { name: "studies", kind: :folder, size: 10, blocks: 3 },
  ]

  expect volume.read_lost("ann", 1, "/studies//hand.png") == "hand".bytes
  expect volume.list("ann").is_empty() and volume == with_lost_art()
}

test "looking is refused for the student, then the id, and then the path" {
  volume = with_lost_art()
  expect volume.read_lost("cy", 2, "..") fails :unknown_student
  expect volume.read_lost("bo", 1, "..") fails :not_restorable
  expect volume.list_lost("bo", 1) fails :not_restorable
  expect volume.read_lost("ann", 1, each("../x", "owl.png/.")) fails :bad_path
  expect volume.read_lost("ann", 1, "owl.png") fails :missing
  expect volume.read_lost("ann", 1, "studies") fails :not_a_file
  expect volume.list_lost("ann", 1, "heron.png") fails :not_a_folder
}

test "an earlier loss is its own, and isn't inside the folder that it left" {
  var volume = with_art()
  volume.delete("ann", "art/studies/foot.png", monday)
  volume.delete("ann", "art", monday)
  expect names(volume.list_lost("ann", 2, "studies")) == ["hand.png"]
  expect volume.read_lost("ann", 2, "studies/foot.png") fails :missing
  expect volume.read_lost("ann", 1, each("", "/")) == "a foot".bytes
  expect volume.read_lost("ann", 1, "foot.png") fails :not_a_folder
}
