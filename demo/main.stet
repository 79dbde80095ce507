// A week in an art class, on a volume of 24 blocks. Each bar shows how those blocks are used.
import wastebasket { Volume }

const block_count = 24
const block_size = 1024
const monday = Moment.from_seconds(1_799_053_200)

fn paint(edit volume: Volume, student: Str, path: Str, blocks: Size, when: Moment) {
  saved = volume.write(student, path, List.filled(blocks * block_size, u8(0)), when)
  for loss in saved.purged {
    Console.print("    purged {loss.student}'s {loss.path} (loss {loss.id}, {loss.blocks} blocks)")
  }
}

fn show_blocks(volume: Volume) {
  var bar = ""
  for (student, mark) in [("Ann", "a"), ("Bo", "b")] {
    bar.add(mark.upper_ascii().repeat(volume.list(student).sum(entry => entry.blocks)))
    bar.add(mark.repeat(volume.discarded_blocks(student)))
  }

  Console.print("    [{bar}{".".repeat(volume.free_blocks())}]")
}

fn main() {
  var volume = Volume.new(block_count, block_size)
  volume.enroll("Ann")
  volume.enroll("Bo")
  Console.print("A and B are Ann's and Bo's live blocks, a and b are discarded, and . is free.\n")

  Console.print("Monday: Ann paints a heron and a wren, and Bo starts a mural.")
  volume.make_folders("Ann", "art/birds")
  paint(edit volume, "Ann", "art/birds/heron.png", 2, monday)
  paint(edit volume, "Ann", "art/birds/wren.png", 1, monday)
  paint(edit volume, "Bo", "mural.png", 5, monday)
  show_blocks(volume)

  Console.print("Tuesday: Ann saves over the heron, deletes birds, and renames art to spring.")
  paint(edit volume, "Ann", "art/birds/heron.png", 1, monday + 24h)
  volume.delete("Ann", "art/birds", monday + 25h)
  volume.move("Ann", "art", "spring", monday + 26h)
  show_blocks(volume)

  Console.print("Wednesday: Bo saves his mural five times. Ann's losses are older, but smaller.")
  for _ in 0..5 { paint(edit volume, "Bo", "mural.png", 5, monday + 48h) }
  show_blocks(volume)

  Console.print("A week later, Ann looks for her birds.")
  for loss in volume.losses("Ann") {
    Console.print("    loss {loss.id}: {loss.path}, {loss.cause.name} at {loss.when}")
    path = volume.restore("Ann", loss.id)
    Console.print("      restored as {path}")
  }

  show_blocks(volume)
}
