// Throwing a loss away for good.
import wastebasket { Loss }
import ./fixtures {
  classroom, lose, lost_art, monday, names, paint, places, with_art, with_lost_art,
}

test "a draft is thrown away, and the other versions stay" {
  var volume = classroom()
  for day, picture in ["one", "two", "three"] {
    volume.write("ann", "heron.png", picture, monday + 24h * day)
  }

  expect volume.throw_away("ann", 2) == Loss {
    id: 2,
    student: "ann",
    path: "heron.png",
    kind: :file,
    size: 3,
    blocks: 1,
    cause: :replaced,
    when: monday + 48h,
  }

  expect volume.free_blocks() == 7 and volume.discarded_blocks("ann") == 1
  expect places(volume, "heron.png") == [(1, "")] and volume.read_lost("ann", 1) == "one".bytes
  expect volume.read("ann", "heron.png") == "three".bytes
}

test "a folder that's thrown away is gone for good, and so is its id" {
  var volume = with_lost_art()
  expect volume.throw_away("ann", 1) == lost_art(15, 5)
  expect volume.losses("ann").is_empty() and volume.free_blocks() == 10
  expect volume.versions("ann", "art/heron.png").is_empty()
  expect volume.restore("ann", 1) fails :not_restorable
  expect volume.list_lost("ann", 1) fails :not_restorable
  expect volume.read_lost("ann", 1, "heron.png") fails :not_restorable
  expect volume.restore_part("ann", 1, "heron.png") fails :not_restorable
  expect volume.throw_away("ann", 1) fails :not_restorable
  expect paint(edit volume, "bo", "mural", 10).is_empty()
  expect volume.delete("bo", "mural", monday) == 2
}

test "only its owner can throw a loss away" {
  var volume = with_lost_art()
  expect volume.throw_away("cy", each(1, 2)) fails :unknown_student
  expect volume.throw_away("bo", 1) fails :not_restorable
  expect volume.throw_away("ann", 2) fails :not_restorable
  expect volume == with_lost_art() and volume.free_blocks() == 5
  expect volume.restore("ann", 1) == "art"
  expect volume.read("ann", "art/heron.png") == "heron".bytes
  expect volume.read("ann", "art/studies/hand.png") == "hand".bytes
  expect volume.read("ann", "art/studies/foot.png") == "a foot".bytes
}

test "a part that was taken back stays when the rest is thrown away" {
  var volume = with_lost_art()
  _ = volume.restore_part("ann", 1, "studies")
  expect volume.throw_away("ann", 1) == lost_art(5, 2) and volume.free_blocks() == 7
  expect names(volume.list("ann", "art")) == ["studies"]
  expect volume.read("ann", "art/studies/foot.png") == "a foot".bytes
}

test "an empty folder can be thrown away" {
  var volume = classroom()
  volume.make_folders("ann", "art")
  volume.delete("ann", "art", monday)
  expect volume.throw_away("ann", 1) == lost_art(0, 0)
  expect volume.losses("ann").is_empty() and volume.list("ann").is_empty()
  expect volume.free_blocks() == 10
}

test "a loss that's thrown away shows at most 4096 bytes of its path" {
  var volume = classroom()
  for name in ["a".repeat(4096), "b".repeat(4097)] { lose(edit volume, "ann", name, "") }
  expect volume.throw_away("ann", 1).path == "a".repeat(4096)
  expect volume.throw_away("ann", 2).path == "…{"b".repeat(4093)}"
}

test "an earlier loss outlives the folder that it left, even once the volume is full" {
  var volume = with_art()
  volume.delete("ann", "art/studies/foot.png", monday)
  listed = volume.losses("ann")
  volume.delete("ann", "art", monday)
  expect volume.throw_away("ann", 2).blocks == 3
  volume.make_folders("bo", "a/b/c/d/e")
  paint(edit volume, "bo", "mural", 8)
  expect volume.losses("ann") == listed and places(volume, "art/studies/foot.png") == [(1, "")]
  expect volume.versions("ann", each("art", "art/studies", "art/studies/hand.png")).is_empty()
  expect volume.restore("ann", 1) == "art/studies/foot.png"
  expect volume.read("ann", "art/studies/foot.png") == "a foot".bytes
  expect names(volume.list("ann", "art/studies")) == ["foot.png"]
}

test "an earlier loss still follows the folders above the one that was thrown away" {
  var volume = with_art()
  volume.delete("ann", "art/studies/foot.png", monday)
  volume.delete("ann", "art/studies", monday)
  volume.throw_away("ann", 2)
  volume.move("ann", "art", "spring", monday)
  if each(false, true) {
    volume.delete("ann", "spring", monday)
    if each(false, true) { volume.throw_away("ann", 3) }
  }

  expect places(volume, "spring/studies/foot.png") == [(1, "")]
  expect volume.versions("ann", "art/studies/foot.png").is_empty()
  expect volume.restore("ann", 1) == "spring/studies/foot.png"
}
