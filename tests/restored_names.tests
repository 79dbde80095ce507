// The names that restored work and its folders get, when their own are taken.
import random
import wastebasket { Volume }
import ./fixtures { classroom, lose, lost_art, monday, names, paths, with_art, with_lost_art }

test "a restored file goes beside the live ones that have its names" {
  var volume = classroom(8)
  volume.make_folders("ann", "art")
  id = lose(edit volume, "ann", "a.png", "first")
  volume.write("ann", "a.png", "new", monday)
  volume.write("ann", "a (restored 1).png", "mine", monday)
  expect volume.restore("ann", id) == "a (restored 1-2).png"
  expect names(volume.list("ann")) == ["a (restored 1).png", "a (restored 1-2).png", "a.png", "art"]
  expect volume.read("ann", "a.png") == "new".bytes
    and volume.read("ann", "a (restored 1).png") == "mine".bytes
  expect volume.read("ann", "a (restored 1-2).png") == "first".bytes
}

test "a loss whose names are taken doesn't come back under another's id" {
  var volume = classroom()
  for name in ["h (restored 1).png", "h (restored 2).png", "h (restored 2-2).png"] {
    volume.write("ann", name, "", monday)
  }

  for n in 1..=3 { volume.write("ann", "h.png", "{n}", monday) }
  expect volume.restore("ann", 1) == "h (restored 1-2).png"
  expect volume.restore("ann", 2) == "h (restored 2-3).png"
}

test "a file's new name keeps its extension, and a folder's has none" {
  (name, is_folder, taken_count, new_name) = each(
    ("heron.v2.png", false, 0, "heron.v2 (restored 7).png"),
    ("heron.v2.png", false, 1, "heron.v2 (restored 7-2).png"),
    (".palette", false, 0, ".palette (restored 7)"),
    ("héron", false, 0, "héron (restored 7)"),
    ("week 1.5", true, 0, "week 1.5 (restored 7)"),
    ("week 1.5", true, 9, "week 1.5 (restored 7-10)"),
  )

  var volume = classroom()
  create(edit volume, "art/{name}", is_folder)
  for _ in 0..7 {
    volume.delete("ann", "art/{name}", monday)
    create(edit volume, "art/{name}", is_folder)
  }

  // Each round takes the name that loss 7 would have got.
  for _ in 0..taken_count {
    var trial = copy volume
    create(edit volume, trial.restore("ann", 7), is_folder)
  }

  expect volume.restore("ann", 7) == "art/{new_name}"
}

test "a part goes beside a live file with its name, and an emptied folder stays listed" {
  var volume = with_lost_art()
  volume.make_folders("ann", "art")
  volume.write("ann", "art/heron.png", "new", monday)
  expect volume.restore_part("ann", 1, "heron.png") == "art/heron (restored 1).png"
  expect volume.read("ann", "art/heron.png") == "new".bytes
  expect volume.restore_part("ann", 1, "studies") == "art/studies"
  expect volume.losses("ann") == [lost_art(0, 0)] and volume.list_lost("ann", 1).is_empty()
}

test "a part's new name has its loss's id, and a folder isn't merged" {
  var volume = with_art()
  volume.delete("ann", "art/heron.png", monday)
  volume.delete("ann", "art", monday)
  volume.make_folders("ann", "art/studies")
  expect volume.restore_part("ann", 2, "studies") == "art/studies (restored 2)"
  expect volume.list("ann", "art/studies").is_empty()
}

test "files stay together when a file has taken their folder's name" {
  var volume = classroom(8)
  volume.make_folders("ann", "art")
  wren = lose(edit volume, "ann", "art/wren", "brown")
  gull = lose(edit volume, "ann", "art/gull", "white")
  volume.delete("ann", "art", monday)
  volume.write("ann", "art", "note", monday)
  expect volume.restore("ann", gull) == "art (restored 1)/gull"
  expect volume.restore("ann", wren) == "art (restored 1)/wren"
  expect volume.read("ann", "art") == "note".bytes
}

test "a folder that was thrown away is made again under the first number that no file has" {
  var volume = classroom()
  volume.make_folders("ann", "art")
  lose(edit volume, "ann", "art/wren", "wren")
  volume.delete("ann", "art", monday)
  volume.throw_away("ann", 2)
  for path in ["art", "art (restored 1)"] { volume.write("ann", path, "", monday) }
  expect paths(volume.losses("ann")) == ["art/wren"]
  expect volume.restore("ann", 1) == "art (restored 2)/wren"
  expect volume.read("ann", "art (restored 2)/wren") == "wren".bytes
}

test "a dot in a folder's name doesn't start an extension" {
  var volume = classroom(8)
  volume.make_folders("ann", "v1.2")
  wren = lose(edit volume, "ann", "v1.2/wren", "brown")
  folder = volume.delete("ann", "v1.2", monday)
  volume.write("ann", "v1.2", "note", monday)
  expect volume.restore("ann", wren) == "v1.2 (restored 1)/wren"
  expect volume.restore("ann", folder) == "v1.2 (restored 2)"
}

test "a file, a folder or a part gets the first free name that has its loss's id" (seed: u32) {
  var rng = random.new(seed), volume = classroom()
  (is_folder, is_part) = (rng.chance(0.5), rng.chance(0.5))
  id = rng.between(1, 4)
  for _ in 0..id {
    create(edit volume, "art/h.png", is_folder)
    volume.delete("ann", if is_part { "art" } else { "art/h.png" }, monday)
  }

  // Its own name is taken, and so are most of those that it and the other losses could get.
  var taken: List<Text> = ["art/h.png"]
  for other in 1..=5 {
    taken.extend(new_paths(other, is_folder)[..11].filter(_ => rng.chance(0.8)))
  }

  for path in taken { create(edit volume, path, rng.chance(0.5)) }

  path = if is_part { volume.restore_part("ann", id, "h.png") } else { volume.restore("ann", id) }
  expect path == new_paths(id, is_folder).first_where(new_path => not taken.has(new_path))
  expect volume.list("ann", "art").size == taken.size + 1
}

// Makes an empty file or folder in Ann's art.
fn create(edit volume: Volume, path: Str, is_folder: Bool) {
  volume.make_folders("ann", if is_folder { path } else { "art" })
  if not is_folder { volume.write("ann", path, "", monday) }
}

// The first twelve paths that art/h.png could be given, in order.
fn new_paths(id: Int, is_folder: Bool) -> List<Text> {
  labels = ["{id}"] + List.filled_by(11, n => "{id}-{n + 2}")
  labels.map(label => if is_folder {
    "art/h.png (restored {label})"
  } else {
    "art/h (restored {label}).png"
  })
}
