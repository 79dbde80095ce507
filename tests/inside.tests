// Looking inside a loss, finding a path's versions, and taking back a part.
import wastebasket { Entry, Version }
import ./fixtures {
  classroom, lost_art, monday, names, paint, paths, places, with_art, with_lost_art,
}

test "a deleted folder can be listed and read where it lies" {
  volume = with_lost_art()
  expect volume.list_lost("ann", 1) == [
    Entry { name: "heron.png", kind: :file, size: 5, blocks: 2 },
    Entry { name: "studies", kind: :folder, size: 10, blocks: 3 },
  ]

  expect volume.read_lost("ann", 1, "/studies//hand.png") == "hand".bytes
  expect volume.list("ann").is_empty() and volume == with_lost_art()
}

test "looking is refused for the student, then the id, and then the path" {
  volume = with_lost_art()
  expect volume.read_lost("cy", 2, "..") fails :unknown_student
  expect volume.read_lost("bo", 1, "..") fails :not_restorable
  expect volume.list_lost("bo", 1) fails :not_restorable
  expect volume.read_lost("ann", 1, each("../x", "owl.png/.")) fails :bad_path
  expect volume.read_lost("ann", 1, "owl.png") fails :missing
  expect volume.read_lost("ann", 1, "studies") fails :not_a_file
  expect volume.list_lost("ann", 1, "heron.png") fails :not_a_folder
}

test "an earlier loss is its own, and isn't inside the folder that it left" {
  var volume = with_art()
  volume.delete("ann", "art/studies/foot.png", monday)
  volume.delete("ann", "art", monday)
  expect names(volume.list_lost("ann", 2, "studies")) == ["hand.png"]
  expect volume.read_lost("ann", 2, "studies/foot.png") fails :missing
  expect volume.read_lost("ann", 1, each("", "/")) == "a foot".bytes
  expect volume.read_lost("ann", 1, "foot.png") fails :not_a_folder
}

test "a refused part changes nothing" {
  var volume = with_lost_art()
  expect volume.restore_part("cy", 2, "..") fails :unknown_student
  expect volume.restore_part("bo", 1, each("heron.png", "..")) fails :not_restorable
  expect volume.restore_part("ann", 1, "studies/..") fails :bad_path
  expect volume.restore_part("ann", 1, "owl.png") fails :missing
  expect volume.restore_part("ann", 1, "heron.png/x") fails :not_a_folder
  expect volume == with_lost_art()
}

test "a part comes back on a full volume, and the rest stays listed" {
  var volume = with_lost_art()
  paint(edit volume, "bo", "mural", 5)
  expect volume.free_blocks() == 0
  expect volume.restore_part("ann", 1, "studies/hand.png") == "art/studies/hand.png"
  expect volume.read("ann", "art/studies/hand.png") == "hand".bytes
  expect volume.losses("ann") == [lost_art(11, 4)] and volume.discarded_blocks("ann") == 4
  expect volume.list_lost("ann", 1)[1]
    == Entry { name: "studies", kind: :folder, size: 6, blocks: 2 }
  expect volume.list("ann") == [Entry { name: "art", kind: :folder, size: 4, blocks: 1 }]
  expect volume.restore_part("ann", 1, "studies/hand.png") fails :missing

  expect volume.restore_part("ann", 1, each("", "/")) == "art (restored 1)"
  expect names(volume.list("ann", "art (restored 1)")) == ["heron.png", "studies"]
  expect names(volume.list("ann", "art (restored 1)/studies")) == ["foot.png"]
  expect volume.losses("ann").is_empty()
}

test "an earlier loss follows its folder out of a loss" {
  var volume = with_art()
  volume.delete("ann", "art/studies/foot.png", monday)
  volume.delete("ann", "art", monday)
  expect volume.restore_part("ann", 2, "studies") == "art/studies"
  volume.move("ann", "art/studies", "sketches", monday)
  expect volume.losses("ann").map(loss => (loss.id, loss.path[..]))
    == [(2, "art"), (1, "sketches/foot.png")]
  expect volume.restore("ann", 1) == "sketches/foot.png"
}

test "taking a part leaves the totals of the folder that its loss left" {
  var volume = with_art()
  volume.delete("ann", "art/studies", monday)
  volume.delete("ann", "art", monday)
  expect volume.restore_part("ann", 1, "foot.png") == "art/studies/foot.png"
  expect volume.losses("ann").map(loss => (loss.id, loss.size, loss.blocks))
    == [(2, 5, 2), (1, 4, 1)]
}

test "a path's versions are found in losses and inside them, and follow a move" {
  var volume = classroom()
  volume.make_folders("ann", "art")
  for text in ["one", "two"] { volume.write("ann", "art/heron.png", text, monday) }
  volume.delete("ann", "art", monday)
  volume.make_folders("ann", "art")
  for text in ["three", "four"] { volume.write("ann", "art/heron.png", text, monday) }

  losses = volume.losses("ann")
  versions = volume.versions("ann", "art/heron.png")
  expect versions == [
    Version { loss: losses[0], inner: "", kind: :file, size: 5, blocks: 2 },
    Version { loss: losses[1], inner: "heron.png", kind: :file, size: 3, blocks: 1 },
    Version { loss: losses[2], inner: "", kind: :file, size: 3, blocks: 1 },
  ]

  expect versions.map(found => volume.read_lost("ann", found.loss.id, found.inner).utf8_lossy())
    == ["three", "two", "one"]

  volume.move("ann", "art", "work", monday)
  expect places(volume, "art/heron.png") == [(2, "heron.png"), (1, "")]
  expect places(volume, "work/heron.png") == [(3, "")]
  expect places(volume, "art") == [(2, "")]
}

test "a draft follows its folder, and not the file that was taken back from it" {
  var volume = classroom()
  volume.make_folders("ann", "art")
  for text in ["one", "two"] { volume.write("ann", "art/heron", text, monday) }
  volume.delete("ann", "art", monday)
  expect volume.restore_part("ann", 2, "heron") == "art/heron"
  expect volume.restore("ann", 2) == "art (restored 2)"
  expect places(volume, "art/heron").is_empty()
  expect places(volume, "art (restored 2)/heron") == [(1, "")]
  expect paths(volume.losses("ann")) == ["art (restored 2)/heron"]
  expect volume.read_lost("ann", 1) == "one".bytes
}

test "a draft keeps its name when its file is renamed" {
  var volume = classroom()
  for text in ["one", "two"] { volume.write("ann", "heron", text, monday) }
  volume.move("ann", "heron", "egret", monday)
  expect places(volume, "egret").is_empty() and places(volume, "heron") == [(1, "")]
  expect paths(volume.losses("ann")) == ["heron"]
}

test "a version has its own totals, and an inner path with single slashes" {
  volume = with_lost_art()
  expect volume.versions("ann", "art/studies")
    == [Version { loss: lost_art(15, 5), inner: "studies", kind: :folder, size: 10, blocks: 3 }]
  expect places(volume, "/art//studies//hand.png/") == [(1, "studies/hand.png")]
}

test "only a student's own discarded work has versions" {
  var volume = with_lost_art()
  expect volume.versions("bo", "art").is_empty()
  expect places(volume, each("", "/", "owl.png", "heron.png", "art/heron.png/x")).is_empty()
  expect volume.versions("cy", "..") fails :unknown_student
  expect volume.versions("ann", "ink/..") fails :bad_path
  _ = volume.restore_part("ann", 1, "heron.png")
  expect places(volume, "art/heron.png").is_empty()
}

test "paths that are shown alike are told apart" {
  var volume = classroom()
  long = "n".repeat(5000)
  for folder in ["a/{long}", "b/{long}"] {
    volume.make_folders("ann", folder)
    volume.write("ann", "{folder}/wren", "hi", monday)
    volume.delete("ann", "{folder}/wren", monday)
  }

  losses = volume.losses("ann")
  expect losses[0].path == losses[1].path and places(volume, losses[0].path).is_empty()
  expect places(volume, "a/{long}/wren") == [(1, "")]
}
