// Looking inside a loss, finding a path's versions, and taking back a part.
import wastebasket { Entry, Volume }

const monday = Moment.from_seconds(1_799_020_800)

fn classroom() -> Volume {
  var volume = Volume.new(10, block_size: 4)
  volume.enroll("ann")
  volume.enroll("bo")
  volume
}

// Ann's art has 15 bytes in 5 blocks.
fn with_art() -> Volume {
  var volume = classroom()
  volume.make_folders("ann", "art/studies")
  volume.write("ann", "art/heron.png", "heron", monday)
  volume.write("ann", "art/studies/hand.png", "hand", monday)
  volume.write("ann", "art/studies/foot.png", "a foot", monday)
  volume
}

// Her art is loss 1.
fn with_lost_art() -> Volume {
  var volume = with_art()
  volume.delete("ann", "art", monday)
  volume
}

fn names(entries: [Entry]) -> List<Text> { entries.map(entry => entry.name) }

test "a deleted folder can be listed and read where it lies" {
  volume = with_lost_art()
  expect volume.list_lost("ann", 1) == [
    Entry { name: "heron.png", kind: :file, size: 5, blocks: 2 },
    Entry { name: "studies", kind: :folder, size: 10, blocks: 3 },
  ]

  expect volume.read_lost("ann", 1, "/studies//hand.png") == "hand".bytes
  expect volume.list("ann").is_empty() and volume == with_lost_art()
}

test "looking is refused for the student, then the id, and then the path" {
  volume = with_lost_art()
  expect volume.read_lost("cy", 2, "..") fails :unknown_student
  expect volume.read_lost("bo", 1, "..") fails :not_restorable
  expect volume.list_lost("bo", 1) fails :not_restorable
  expect volume.read_lost("ann", 1, each("../x", "owl.png/.")) fails :bad_path
  expect volume.read_lost("ann", 1, "owl.png") fails :missing
  expect volume.read_lost("ann", 1, "studies") fails :not_a_file
  expect volume.list_lost("ann", 1, "heron.png") fails :not_a_folder
}

test "an earlier loss is its own, and isn't inside the folder that it left" {
  var volume = with_art()
  volume.delete("ann", "art/studies/foot.png", monday)
  volume.delete("ann", "art", monday)
  expect names(volume.list_lost("ann", 2, "studies")) == ["hand.png"]
  expect volume.read_lost("ann", 2, "studies/foot.png") fails :missing
  expect volume.read_lost("ann", 1, each("", "/")) == "a foot".bytes
  expect volume.read_lost("ann", 1, "foot.png") fails :not_a_folder
}
