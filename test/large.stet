// Runs far more than a classroom's work through the built package, and prints how long it takes.
import wastebasket { Loss, Volume }

const now = Moment.epoch()

data Wrong { what: Text }

fn check(holds: Bool, what: Str) {
  if not holds { fail Wrong { what } }
}

// Prints how long some rounds of work take in all. Any limit is checked after each round, so that
// work which has become far too slow fails without running to its end.
fn timed_rounds<E>(label: Str, rounds: Int, limit: Duration?, work: fn(Int) fails E) {
  start = Clock.monotonic()
  for round in 0..rounds {
    work(round)
    if limit is some(most) and Clock.monotonic() - start >= most {
      fail Wrong { what: "{label}, in under {most}" }
    }
  }

  Console.print("{label}: {Clock.monotonic() - start}")
}

fn timed<E>(label: Str, limit: Duration? = none, work: fn() fails E) {
  timed_rounds(label, 1, limit, _ => work())
}

fn volume_for_ann(block_count: Int, block_size: Int) -> Volume {
  var volume = Volume.new(block_count, block_size)
  volume.enroll("ann")
  volume
}

// Moves Ann's art down that many folders called a, and returns their path, which ends in a slash.
fn bury_art(edit volume: Volume, depth: Size) -> ignorable Text {
  folder = "a/".repeat(depth)
  volume.make_folders("ann", folder)
  volume.move("ann", "art", "{folder}art", now)
  folder
}

fn wide_tree() {
  var volume = volume_for_ann(1_000_000, 16)
  timed("save 1,000,000 small files", () => {
    for week in 0..1000 {
      volume.make_folders("ann", "art/{week}")
      for n in 0..1000 { volume.write("ann", "art/{week}/{n}", "{week} {n}", now) }
    }
  })

  // Visiting the files each time would be 10^11 steps.
  timed("delete and restore their folder 100,000 times", limit: 10s, () => {
    for _ in 0..100_000 {
      id = volume.delete("ann", "art", now)
      _ = volume.restore("ann", id)
    }
  })

  timed("read them all", () => {
    for week in 0..1000 {
      for n in 0..1000 {
        check(volume.read("ann", "art/{week}/{n}") == "{week} {n}".bytes, "a file comes back")
      }
    }
  })

  volume.delete("ann", "art", now)
  timed("purge their folder", () => { volume.write("ann", "note", "hi", now) })
  check(volume.free_blocks() == 999_999, "purging frees every block")
}

// Even a glance at the names that are directly in the folder would take far too long.
fn flat_folder() {
  var volume = volume_for_ann(1_000_000, 16)
  volume.make_folders("ann", "art")
  for n in 0..1_000_000 { volume.write("ann", "art/{n}", "hi", now) }
  timed_rounds(
    "delete and restore a folder of 1,000,000 names, and one of them, 100,000 times",
    100_000,
    limit: 10s,
    n => {
      for path in ["art", "art/{n}"] { _ = volume.restore("ann", volume.delete("ann", path, now)) }
    },
  )
}

// Visiting the other files, or those in the part, would be 10^11 steps.
fn parts_of_a_large_loss() {
  var volume = volume_for_ann(1_000_000, 16)
  volume.make_folders("ann", "art/oil")
  for n in 0..1_000_000 { volume.write("ann", "art/oil/{n}", "{n}", now) }
  var id = volume.delete("ann", "art", now)
  timed_rounds("take back a part with 1,000,000 files, 100,000 times", 100_000, limit: 10s, _ => {
    check(volume.restore_part("ann", id, "oil") == "art/oil", "the part comes back")
    id = volume.delete("ann", "art", now)
  })

  // The emptied folders would each be looked at by every search.
  for loss in volume.losses("ann")[1..] { _ = volume.restore("ann", loss.id) }
  timed("list a lost folder of 1,000,000 names", () => {
    check(volume.list_lost("ann", id, "oil").size == 1_000_000, "they're all listed")
  })

  timed_rounds("find, read and take back each of them", 1_000_000, limit: 30s, n => {
    inner = volume.versions("ann", "art/oil/{n}")[0].inner
    check(volume.read_lost("ann", id, inner) == "{n}".bytes, "a file is found")
    path = volume.restore_part("ann", id, inner)
    check(volume.read("ann", path) == "{n}".bytes, "it comes back")
  })

  check(volume.discarded_blocks("ann") == 0, "nothing is left")
}

fn deep_tree() {
  var volume = volume_for_ann(1, 16)
  folder = "a/".repeat(1_000_000)
  timed("lose, restore and purge a file 1,000,000 folders deep", () => {
    volume.make_folders("ann", folder)
    volume.write("ann", "{folder}wren", "brown", now)
    id = volume.delete("ann", "{folder}wren", now)
    volume.delete("ann", "a", now)
    path = volume.restore("ann", id)
    check(path == "{folder}wren" and volume.read("ann", path) == "brown".bytes, "it comes back")
    volume.delete("ann", "a", now)
    check(volume.write("ann", "note", "hi", now).purged.size == 2, "both trees are purged")
  })
}

// Comparing each loss's whole path would be 10^10 steps.
fn versions_on_a_long_path() {
  var volume = volume_for_ann(10_001, 16)
  volume.make_folders("ann", "art")
  for n in 0..=10_000 { volume.write("ann", "art/wren", "{n}", now) }
  folder = bury_art(edit volume, depth: 1_000_000)
  id = volume.delete("ann", "a", now)
  timed("find 10,001 versions that are 1,000,000 folders deep, and take one", limit: 10s, () => {
    versions = volume.versions("ann", "{folder}art/wren")
    check(versions.size == 10_001 and versions[0].loss.id == id, "they're all found")
    check(volume.versions("ann", "b/{folder[2..]}art/wren").is_empty(), "the whole path counts")
    check(volume.restore_part("ann", id, versions[0].inner) == "{folder}art/wren", "it comes back")
  })
}

// Their whole paths would take 20 GB.
fn many_losses_on_a_long_path() {
  var volume = volume_for_ann(10_000, 16)
  volume.make_folders("ann", "art")
  for n in 0..10_000 { volume.write("ann", "art/wren", "{n}", now) }
  bury_art(edit volume, depth: 1_000_000)

  // Walking each whole path, only to cut it, would be 2 * 10^10 steps.
  timed("list and purge 10,000 losses that are 1,000,000 folders deep", limit: 10s, () => {
    losses = volume.losses("ann")
    check(losses.size == 9999, "they're all listed")
    check(losses.all(loss => loss.path.ends_with("/a/art/wren")), "a path's end is shown")
    purged = volume.write("ann", "mural", List.filled(16 * 9999, u8(1)), now).purged
    shortened = losses.map(loss => Loss { ..loss, path: "…{loss.path.last_bytes(253)}" })
    check(purged == shortened.reversed(), "they're all purged")
  })
}

// Showing as much of each path as a list does would take over 4 GB.
fn empty_losses_on_a_long_path() {
  var volume = volume_for_ann(10, 4)
  volume.enroll("bo")
  volume.make_folders("ann", "art")
  for n in 0..=1_000_000 {
    volume.write("ann", "art/x", "x".repeat(if n < 1_000_000 { 0 } else { 40 }), now)
    volume.delete("ann", "art/x", now)
  }

  bury_art(edit volume, depth: 2045)
  var purged = List<Loss>()
  timed("purge 1,000,001 losses that are 2,045 folders deep, to save 1 byte", limit: 3s, () => {
    purged = volume.write("bo", "dot", ".", now).purged
  })

  check(purged.size == 1_000_001, "they're all purged")
  for loss in purged {
    check(loss.path.size == 256 and loss.path.ends_with("a/art/x"), "a path's end is shown")
  }
}

// A glance at the earlier losses for each folder would be 10^10 steps.
fn throwing_away_folders() {
  var volume = volume_for_ann(1_000_000, 16)
  volume.make_folders("ann", "art")
  for n in 0..1_000_000 { volume.write("ann", "art/{n}", "hi", now) }
  id = volume.delete("ann", "art", now)
  timed("throw away a folder of 1,000,000 files", () => { volume.throw_away("ann", id) })
  check(volume.free_blocks() == 1_000_000, "throwing away frees every block")

  volume.make_folders("ann", "a")
  for n in 0..=100_000 { volume.write("ann", "a/wren", "{n}", now) }
  for _ in 1..100_000 {
    volume.make_folders("ann", "b")
    volume.move("ann", "a", "b/a", now)
    volume.delete("ann", "b/a", now)
    volume.move("ann", "b", "a", now)
  }

  last = volume.delete("ann", "a", now)
  timed("throw away 100,000 folders that are each above 100,000 earlier losses", limit: 20s, () => {
    for n in 0..100_000 { volume.throw_away("ann", last - n) }
  })

  check(volume.versions("ann", "{"a/".repeat(100_000)}wren").size == 100_000, "they're all kept")
}

// Climbing through those folders for each search, or for each loss, would be 10^9 steps or more.
fn losses_under_folders_that_were_thrown_away() {
  var volume = volume_for_ann(10_000, 16)
  for n in 0..10_000 {
    volume.make_folders("ann", "art/{n}")
    volume.write("ann", "art/{n}/wren", "brown", now)
    volume.delete("ann", "art/{n}/wren", now)
  }

  folder = bury_art(edit volume, depth: 1_000_000)
  id = volume.delete("ann", "a", now)
  timed("throw away a path of 1,000,000 folders", () => { volume.throw_away("ann", id) })
  timed("search the 10,000 losses under it", limit: 10s, () => {
    check(volume.versions("ann", "{folder}art/7/wren").size == 1, "one is found")
    check(volume.versions("ann", "a/".repeat(400_000)).is_empty(), "a folder isn't")
  })

  for n in 2..=10_000 { volume.throw_away("ann", n) }
  timed_rounds(
    "search for a short path 100,000 times, with one of them left",
    100_000,
    limit: 10s,
    _ => {
      check(volume.versions("ann", "a/wren").is_empty(), "nothing is found")
    },
  )

  check(volume.restore("ann", 1) == "{folder}art/0/wren", "it comes back")
}

fn many_versions() {
  var volume = volume_for_ann(500_001, 16)
  timed("save over one file 1,000,000 times, purging half", () => {
    for n in 1..=1_000_001 { volume.write("ann", "heron.png", "{n}", now) }
  })

  timed("find the other half by their path", () => {
    check(volume.versions("ann", "heron.png").size == 500_000, "they're all found")
  })

  timed("list, restore and read the other half", () => {
    losses = volume.losses("ann")
    check(losses.size == 500_000, "all the room is used")
    for loss in losses {
      path = volume.restore("ann", loss.id)
      check(volume.read("ann", path) == "{loss.id}".bytes, "a version comes back")
    }
  })
}

// Trying the other losses' names too would be 2 * 10^8 steps.
fn drafts_whose_new_names_are_taken() {
  var volume = volume_for_ann(100_000, 4)
  for n in 1..=20_000 { volume.write("ann", "h (restored {n}).png", "", now) }
  volume.write("ann", "h (restored 2-2).png", "", now)
  for n in 1..=20_001 { volume.write("ann", "h.png", "{n}", now) }
  var paths = List<Text>()
  timed("restore 20,000 drafts whose new names are taken", limit: 1s, () => {
    for id in 1..=20_000 { paths.push(volume.restore("ann", id)) }
  })

  for id in 1..=20_000 {
    path = paths[id - 1]
    check(path == "h (restored {id}-{if id == 2 { 3 } else { 2 }}).png", "a name has its own id")
    check(volume.read("ann", path) == "{id}".bytes, "a draft comes back")
  }
}

fn many_students() {
  var volume = Volume.new(100_000, 16)
  for n in 0..100_000 {
    volume.enroll("{n}")
    volume.write("{n}", "sketch", "hi", now)
    volume.delete("{n}", "sketch", now)
  }

  mural = List.filled(1_600_000, u8(1))
  timed("purge from 100,000 students in one save", () => {
    purged = volume.write("0", "mural", mural, now).purged
    check(purged.map(loss => loss.id) == List.filled_by(100_000, n => n + 1), "the oldest go first")
  })
}

fn large_paintings() {
  var volume = Volume.new(1 << 18), painting = List.filled_by(8 << 20, at => u8(at % 251))
  for n in 0..30 { volume.enroll("{n}") }
  timed("30 students save 8 GiB of paintings on a 1 GiB volume", () => {
    for n in 0..1024 {
      painting.store_le32(0, u32(n))
      volume.write("{n % 30}", "painting", painting, now)
    }
  })

  for n in 0..30 {
    losses = volume.losses("{n}")
    check(3 <= losses.size <= 4, "the spare room is shared evenly")
    for loss in losses {
      path = volume.restore("{n}", loss.id)
      painting.store_le32(0, u32(loss.id - 1))
      check(volume.read("{n}", path) == painting, "a painting comes back")
    }
  }
}

fn main() {
  wide_tree()
  flat_folder()
  parts_of_a_large_loss()
  deep_tree()
  versions_on_a_long_path()
  many_losses_on_a_long_path()
  empty_losses_on_a_long_path()
  throwing_away_folders()
  losses_under_folders_that_were_thrown_away()
  many_versions()
  drafts_whose_new_names_are_taken()
  many_students()
  large_paintings()
}
