# wastebasket
A simulated classroom volume, held in memory, that keeps deleted and overwritten work in otherwise free blocks. Students list their losses and restore them, even after the folder has moved or vanished. When a save needs room, the student whose discarded work occupies the most blocks loses their oldest item.

Add it to a Stet project with `stet add path/to/this/folder school/wastebasket`, and then:

```stet
import school/wastebasket { Volume }

fn main() {
  var volume = Volume.new(block_count: 1000)  // Blocks have 4096 bytes unless you say otherwise.
  volume.enroll("ann")
  volume.make_folders("ann", "art")
  volume.write("ann", "art/heron.png", "a finished heron", Clock.now())

  saved = volume.write("ann", "art/heron.png", "a scribble", Clock.now())
  for loss in saved.purged { Console.print("{loss.student}'s {loss.path} is gone for good") }
  volume.delete("ann", "art", Clock.now())

  for loss in volume.losses("ann") { Console.print(volume.restore("ann", loss.id)) }
  Console.print(volume.read("ann", "art/heron (restored 1).png").utf8_lossy())
}
```

That prints `art`, `art/heron (restored 1).png` and `a finished heron`. For a longer story, with purging, build the demo with `stet build demo/main.stet -o tmp/demo`, and run `tmp/demo`.

| Call | What it does |
|-|-|
| `enroll(student)` | Gives a student a home folder, where all their paths start. |
| `make_folders(student, path)` | Makes a folder, and any that are missing above it. |
| `write(student, path, contents, now)` | Saves a whole file, and discards the previous version. The result says what was purged. |
| `read(student, path)`, `list(student, path)` | Return a file's bytes, or a folder's entries by name. |
| `move(student, path, to, now)` | Moves or renames. A file may replace a file, which is then discarded. |
| `delete(student, path, now)` | Discards a file or a whole folder, as one loss. |
| `losses(student)` | Lists what can be restored, newest first. |
| `restore(student, id)` | Brings a loss back and returns its path. It needs no room. |
| `free_blocks()`, `discarded_blocks(student)` | Say how the blocks are used. |

A refused call fails with a `Problem`, but a volume that the machine has no memory for ends the program. The package takes your word for who the student is. NOTES.md has the finer rules, and the questions that the spec left open.

## How it works
A file is a chain of blocks, as in FAT. Deleting unhooks one node from its folder and adds a fixed-size tombstone, and each folder keeps its total of blocks, so nothing under it is visited. The node keeps its link to its parent, which is how it follows a move. A tournament over the students finds the next to lose an item.

test/large.stet times these, on one core:

| Work | Time |
|-|-|
| Saving 1,000,000 small files | 0.2 s |
| Deleting their folder and restoring it | 0.13 µs |
| Purging that folder, inside the save that needs its room | 30 ms |
| Purging from 100,000 students in one save | 35 ms |
| Saving 8 GiB of paintings on a 1 GiB volume | 1.7 s |

## What's proved
These hold for every call that returns or is refused. That no call panics is only tested.
- The item chosen for purging is the oldest of the student whose tombstones add up to the most blocks, and a tie goes against the oldest item. That a tombstone records its true number of blocks, and that a save purges just the items chosen, is only tested.
- Restoring changes no block, and every name that was in a folder still leads to the same file or folder.
- Restoring is refused only if the student has no such loss, and it takes no other loss off any list.
- A deletion adds a loss to the student's list. Deleting, moving, making folders and enrolling purge nothing.
- A save that fits in the free blocks takes no loss off any list. If a larger one does, its result has that loss's id.
- A refused call changes nothing.

## What's only tested
Examples, and random steps that are compared with a plain model (tests/), check the rest:
- `losses` shows the student's whole list, and whatever it shows comes back byte for byte, in the right folder.
- A replaced file goes on the list.
- Purging stops as soon as there's room, and a save is refused for room only when live work leaves too little.
- A student can't read or change another's files.

test/large.stet checks that deleting a million files is instant.
