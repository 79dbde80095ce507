// A week in an art class, on a volume of 24 blocks. Each bar shows how those blocks are used.
import wastebasket { LossId, Volume }

const block_count = 24
const block_size = 1024
const monday = Moment.from_seconds(1_799_053_200)

// A picture is a few words, padded to fill its blocks.
fn paint(edit volume: Volume, student: Str, path: Str, picture: Str, blocks: Size, when: Moment) {
  saved = volume.write(student, path, picture.pad_end(blocks * block_size), when)
  for loss in saved.purged {
    Console.print("    purged {loss.student}'s {loss.path} (loss {loss.id}, {loss.blocks} blocks)")
  }
}

fn take_back(edit volume: Volume, id: LossId, inner: Str) {
  path = volume.restore_part("Ann", id, inner)
  Console.print("      taken back as {path}")
}

fn show_blocks(volume: Volume) {
  var bar = ""
  for (student, mark) in [("Ann", "a"), ("Bo", "b")] {
    bar.add(mark.upper_ascii().repeat(volume.list(student).sum(entry => entry.blocks)))
    bar.add(mark.repeat(volume.discarded_blocks(student)))
  }

  Console.print("    [{bar}{".".repeat(volume.free_blocks())}]")
}

fn main() {
  var volume = Volume.new(block_count, block_size)
  volume.enroll("Ann")
  volume.enroll("Bo")
  Console.print("A and B are Ann's and Bo's live blocks, a and b are discarded, and . is free.\n")

  Console.print("Monday: Ann paints a heron and a wren, and Bo starts a mural.")
  volume.make_folders("Ann", "art/birds")
  paint(edit volume, "Ann", "art/birds/heron.png", "a finished heron", 2, monday)
  paint(edit volume, "Ann", "art/birds/wren.png", "a wren", 1, monday)
  paint(edit volume, "Bo", "mural.png", "a mural", 5, monday)
  show_blocks(volume)

  Console.print("Tuesday: Ann saves over the heron, deletes birds, and renames art to spring.")
  paint(edit volume, "Ann", "art/birds/heron.png", "a scribble", 1, monday + 24h)
  birds = volume.delete("Ann", "art/birds", monday + 25h)
  volume.move("Ann", "art", "spring", monday + 26h)
  show_blocks(volume)

  Console.print("Wednesday: Bo repaints his mural five times. Ann's losses are older, but smaller.")
  for coat in 1..=5 {
    paint(edit volume, "Bo", "mural.png", "a mural, with coat {coat}", 5, monday + 48h)
  }

  show_blocks(volume)

  Console.print("A week later, Ann finds each version of her heron, and looks at it.")
  for version in volume.versions("Ann", "spring/birds/heron.png") {
    loss = version.loss
    picture = volume.read_lost("Ann", loss.id, version.inner).utf8_lossy().trim()
    Console.print("    {picture}, in loss {loss.id}: {loss.path}, {loss.cause.name} at {loss.when}")
    if picture == "a finished heron" { take_back(edit volume, loss.id, version.inner) }
  }

  Console.print("She looks inside the deleted folder too, and takes back just the wren.")
  for entry in volume.list_lost("Ann", birds) {
    Console.print("    {entry.name}, {entry.size} bytes")
  }

  take_back(edit volume, birds, "wren.png")
  for loss in volume.losses("Ann") {
    Console.print("    still listed: loss {loss.id}, {loss.path}, {loss.size} bytes")
  }

  show_blocks(volume)
}
