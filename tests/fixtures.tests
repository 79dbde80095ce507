// The volumes and helpers that the tests share.
import wastebasket { Entry, Loss, LossId, Volume }

pub const monday = Moment.from_seconds(1_799_020_800)

const block_size = 4

// Returns a volume with blocks of 4 bytes, where Ann and Bo have empty homes.
pub fn classroom(block_count: Int = 10) -> Volume {
  var volume = Volume.new(block_count, block_size)
  volume.enroll("ann")
  volume.enroll("bo")
  volume
}

// Ann's art has 15 bytes in 5 blocks.
pub fn with_art() -> Volume {
  var volume = classroom()
  volume.make_folders("ann", "art/studies")
  volume.write("ann", "art/heron.png", "heron", monday)
  volume.write("ann", "art/studies/hand.png", "hand", monday)
  volume.write("ann", "art/studies/foot.png", "a foot", monday)
  volume
}

// Her art is loss 1.
pub fn with_lost_art() -> Volume {
  var volume = with_art()
  volume.delete("ann", "art", monday)
  volume
}

// Returns loss 1 as Ann's list shows it, when this much of her art is left.
pub fn lost_art(size: Size, blocks: Size) -> Loss {
  Loss {
    id: 1,
    student: "ann",
    path: "art",
    kind: :folder,
    size,
    blocks,
    cause: :deleted,
    when: monday,
  }
}

// Returns contents that fill this many of a classroom's blocks.
pub fn filling(blocks: Size, color: u8 = 1) -> List<u8> { List.filled(blocks * block_size, color) }

// Saves a file, and deletes it.
pub fn lose(edit volume: Volume, student: Str, path: Str, contents: [u8]) -> ignorable LossId {
  volume.write(student, path, contents, monday)
  volume.delete(student, path, monday)
}

// Saves a file of that many blocks, in another color than any that it replaces, and returns the
// losses that this purged. It saves on Tuesday, so that their times differ from its own.
pub fn paint(edit volume: Volume, student: Str, path: Str, blocks: Size) -> ignorable List<Loss> {
  previous = volume.read(student, path) catch :missing { [] }
  color = (previous.first() else 0) +% 1
  volume.write(student, path, filling(blocks, color), monday + 24h).purged
}

pub fn names(entries: [Entry]) -> List<Text> { entries.map(entry => entry.name) }

pub fn ids(losses: [Loss]) -> List<LossId> { losses.map(loss => loss.id) }

pub fn paths(losses: [Loss]) -> List<Text> { losses.map(loss => loss.path) }

// Returns the loss's id and the inner path of each of Ann's versions of a path.
pub fn places(volume: Volume, path: Str) -> List<(LossId, Text)> {
  volume.versions("ann", path).map(version => (version.loss.id, version.inner))
}
