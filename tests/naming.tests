// The name that a loss comes back under, when its own is taken.
import random
import wastebasket { Volume }
import ./fixtures { classroom, monday }

test "a loss whose names are taken doesn't come back under another's id" {
  var volume = classroom()
  for name in ["h (restored 1).png", "h (restored 2).png", "h (restored 2-2).png"] {
    volume.write("ann", name, "", monday)
  }

  for n in 1..=3 { volume.write("ann", "h.png", "{n}", monday) }
  expect volume.restore("ann", 1) == "h (restored 1-2).png"
  expect volume.restore("ann", 2) == "h (restored 2-3).png"
}

test "a file, a folder or a part gets the first free name that has its loss's id" (seed: u32) {
  var rng = random.new(seed), volume = classroom()
  (is_folder, is_part) = (rng.chance(0.5), rng.chance(0.5))
  id = rng.between(1, 4)
  for _ in 0..id {
    create(edit volume, "art/h.png", is_folder)
    volume.delete("ann", if is_part { "art" } else { "art/h.png" }, monday)
  }

  // Its own name is taken, and so are most of those that it and the other losses could get.
  var taken: List<Text> = ["art/h.png"]
  for other in 1..=5 {
    taken.extend(new_paths(other, is_folder)[..11].filter(_ => rng.chance(0.8)))
  }

  for path in taken { create(edit volume, path, rng.chance(0.5)) }

  path = if is_part { volume.restore_part("ann", id, "h.png") } else { volume.restore("ann", id) }
  expect path == new_paths(id, is_folder).first_where(new_path => not taken.has(new_path))
  expect volume.list("ann", "art").size == taken.size + 1
}

// Makes an empty file or folder in Ann's art.
fn create(edit volume: Volume, path: Str, is_folder: Bool) {
  volume.make_folders("ann", if is_folder { path } else { "art" })
  if not is_folder { volume.write("ann", path, "", monday) }
}

// The first twelve paths that art/h.png could be given, in order.
fn new_paths(id: Int, is_folder: Bool) -> List<Text> {
  labels = ["{id}"] + List.filled_by(11, n => "{id}-{n + 2}")
  labels.map(label => if is_folder {
    "art/h.png (restored {label})"
  } else {
    "art/h (restored {label}).png"
  })
}
