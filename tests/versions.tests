// Finding a path's versions.
import wastebasket { Version }
import ./fixtures { classroom, lost_art, monday, paths, places, with_lost_art }

test "a path's versions are found in losses and inside them, and follow a move" {
  var volume = classroom()
  volume.make_folders("ann", "art")
  for text in ["one", "two"] { volume.write("ann", "art/heron.png", text, monday) }
  volume.delete("ann", "art", monday)
  volume.make_folders("ann", "art")
  for text in ["three", "four"] { volume.write("ann", "art/heron.png", text, monday) }

  losses = volume.losses("ann")
  versions = volume.versions("ann", "art/heron.png")
  expect versions == [
    Version { loss: losses[0], inner: "", kind: :file, size: 5, blocks: 2 },
    Version { loss: losses[1], inner: "heron.png", kind: :file, size: 3, blocks: 1 },
    Version { loss: losses[2], inner: "", kind: :file, size: 3, blocks: 1 },
  ]

  expect versions.map(found => volume.read_lost("ann", found.loss.id, found.inner).utf8_lossy())
    == ["three", "two", "one"]

  volume.move("ann", "art", "work", monday)
  expect places(volume, "art/heron.png") == [(2, "heron.png"), (1, "")]
  expect places(volume, "work/heron.png") == [(3, "")]
  expect places(volume, "art") == [(2, "")]
}

test "a draft follows its folder, and not the file that was taken back from it" {
  var volume = classroom()
  volume.make_folders("ann", "art")
  for text in ["one", "two"] { volume.write("ann", "art/heron", text, monday) }
  volume.delete("ann", "art", monday)
  expect volume.restore_part("ann", 2, "heron") == "art/heron"
  expect volume.restore("ann", 2) == "art (restored 2)"
  expect places(volume, "art/heron").is_empty()
  expect places(volume, "art (restored 2)/heron") == [(1, "")]
  expect paths(volume.losses("ann")) == ["art (restored 2)/heron"]
  expect volume.read_lost("ann", 1) == "one".bytes
}

test "a draft keeps its name when its file is renamed" {
  var volume = classroom()
  for text in ["one", "two"] { volume.write("ann", "heron", text, monday) }
  volume.move("ann", "heron", "egret", monday)
  expect places(volume, "egret").is_empty() and places(volume, "heron") == [(1, "")]
  expect paths(volume.losses("ann")) == ["heron"]
}

test "a version has its own totals, and an inner path with single slashes" {
  volume = with_lost_art()
  expect volume.versions("ann", "art/studies")
    == [Version { loss: lost_art(15, 5), inner: "studies", kind: :folder, size: 10, blocks: 3 }]
  expect places(volume, "/art//studies//hand.png/") == [(1, "studies/hand.png")]
}

test "only a student's own discarded work has versions" {
  var volume = with_lost_art()
  expect volume.versions("bo", "art").is_empty()
  expect places(volume, each("", "/", "owl.png", "heron.png", "art/heron.png/x")).is_empty()
  expect volume.versions("cy", "..") fails :unknown_student
  expect volume.versions("ann", "ink/..") fails :bad_path
  _ = volume.restore_part("ann", 1, "heron.png")
  expect places(volume, "art/heron.png").is_empty()
}

test "paths that are shown alike are told apart" {
  var volume = classroom()
  long = "n".repeat(5000)
  for folder in ["a/{long}", "b/{long}"] {
    volume.make_folders("ann", folder)
    volume.write("ann", "{folder}/wren", "hi", monday)
    volume.delete("ann", "{folder}/wren", monday)
  }

  losses = volume.losses("ann")
  expect losses[0].path == losses[1].path and places(volume, losses[0].path).is_empty()
  expect places(volume, "a/{long}/wren") == [(1, "")]
}
