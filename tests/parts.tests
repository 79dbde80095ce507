// Taking back a part of a loss.
import wastebasket { Entry }
import ./fixtures { lost_art, monday, names, paint, with_art, with_lost_art }

test "a part comes back on a full volume, and the rest stays listed" {
  var volume = with_lost_art()
  paint(edit volume, "bo", "mural", 5)
  expect volume.free_blocks() == 0
  expect volume.restore_part("ann", 1, "studies/hand.png") == "art/studies/hand.png"
  expect volume.read("ann", "art/studies/hand.png") == "hand".bytes
  expect volume.losses("ann") == [lost_art(11, 4)] and volume.discarded_blocks("ann") == 4
  expect volume.list_lost("ann", 1)[1]
    == Entry { name: "studies", kind: :folder, size: 6, blocks: 2 }
  expect volume.list("ann") == [Entry { name: "art", kind: :folder, size: 4, blocks: 1 }]
  expect volume.restore_part("ann", 1, "studies/hand.png") fails :missing

  expect volume.restore_part("ann", 1, each("", "/")) == "art (restored 1)"
  expect names(volume.list("ann", "art (restored 1)")) == ["heron.png", "studies"]
  expect names(volume.list("ann", "art (restored 1)/studies")) == ["foot.png"]
  expect volume.losses("ann").is_empty()
}

test "a refused part changes nothing" {
  var volume = with_lost_art()
  expect volume.restore_part("cy", 2, "..") fails :unknown_student
  expect volume.restore_part("bo", 1, each("heron.png", "..")) fails :not_restorable
  expect volume.restore_part("ann", 1, "studies/..") fails :bad_path
  expect volume.restore_part("ann", 1, "owl.png") fails :missing
  expect volume.restore_part("ann", 1, "heron.png/x") fails :not_a_folder
  expect volume == with_lost_art()
}

test "an earlier loss follows its folder out of a loss" {
  var volume = with_art()
  volume.delete("ann", "art/studies/foot.png", monday)
  volume.delete("ann", "art", monday)
  expect volume.restore_part("ann", 2, "studies") == "art/studies"
  volume.move("ann", "art/studies", "sketches", monday)
  expect volume.losses("ann").map(loss => (loss.id, loss.path[..]))
    == [(2, "art"), (1, "sketches/foot.png")]
  expect volume.restore("ann", 1) == "sketches/foot.png"
}

test "taking a part leaves the totals of the folder that its loss left" {
  var volume = with_art()
  volume.delete("ann", "art/studies", monday)
  volume.delete("ann", "art", monday)
  expect volume.restore_part("ann", 1, "foot.png") == "art/studies/foot.png"
  expect volume.losses("ann").map(loss => (loss.id, loss.size, loss.blocks))
    == [(2, 5, 2), (1, 4, 1)]
}
