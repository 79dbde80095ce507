# wastebasket
A simulated classroom volume, held in memory, that keeps deleted and overwritten work in otherwise free blocks. Students list their losses and restore them, even after the folder has moved or vanished. They can also find the versions of a path, look inside a loss, take back just a part of it, or throw it away for good. When a save needs room, the student whose discarded work occupies the most blocks loses their oldest item.

Add it to a Stet project with `stet add path/to/this/folder school/wastebasket`, and then:

```stet
import school/wastebasket { Volume }

fn main() {
  var volume = Volume.new(block_count: 1000)  // Blocks have 4096 bytes unless you say otherwise.
  volume.enroll("ann")
  volume.make_folders("ann", "art")
  volume.write("ann", "art/heron.png", "a finished heron", Clock.now())

  saved = volume.write("ann", "art/heron.png", "a scribble", Clock.now())
  for loss in saved.purged { Console.print("To {loss.student}: your {loss.path} is gone for good") }
  volume.delete("ann", "art", Clock.now())

  for loss in volume.losses("ann") { Console.print(volume.restore("ann", loss.id)) }
  Console.print(volume.read("ann", "art/heron (restored 1).png").utf8_lossy())
}
```

That prints `art`, `art/heron (restored 1).png` and `a finished heron`.

To find one painting in a deleted folder, look at it, and take back just that:

```stet
import school/wastebasket { Volume }

fn main() {
  var volume = Volume.new(block_count: 1000)
  volume.enroll("ann")
  volume.make_folders("ann", "art")
  volume.write("ann", "art/wren.png", "a wren", Clock.now())
  volume.write("ann", "art/heron.png", "a sketch", Clock.now())
  volume.write("ann", "art/heron.png", "a finished heron", Clock.now())
  art = volume.delete("ann", "art", Clock.now())

  for version in volume.versions("ann", "art/heron.png") {
    picture = volume.read_lost("ann", version.loss.id, version.inner).utf8_lossy()
    Console.print("Loss {version.loss.id} has {picture}")
    if picture == "a finished heron" {
      Console.print(volume.restore_part("ann", version.loss.id, version.inner))
    }
  }

  for entry in volume.list_lost("ann", art) { Console.print("Still kept: {entry.name}") }
}
```

That prints `Loss 2 has a finished heron`, `art/heron.png`, `Loss 1 has a sketch` and `Still kept: wren.png`. For a longer story, with purging, build the demo with `stet build demo/main.stet -o tmp/demo`, and run `tmp/demo`.

| Call | What it does |
|-|-|
| `enroll(student)` | Gives a student a home folder, where all their paths start. |
| `make_folders(student, path)` | Makes a folder, and any that are missing above it. |
| `write(student, path, contents, now)` | Saves a whole file, and discards the previous version. The result says what was purged. If the file already has those bytes, nothing changes. |
| `read(student, path)`, `list(student, path)` | Return a file's bytes, or a folder's entries by name. |
| `move(student, path, to, now)` | Moves or renames. A file may replace a file, which is then discarded. |
| `delete(student, path, now)` | Discards a file or a whole folder, as one loss. |
| `losses(student)` | Lists what can be restored, newest first. A path of over 4096 bytes is shown as `…` and its end. In a save's `purged`, that limit is 256 bytes. |
| `versions(student, path)` | Lists each kept file or folder that was at a path, newest loss first, with its loss and its inner path. |
| `read_lost(student, id, inner)`, `list_lost(student, id, inner)` | Read and list inside a loss. The inner path starts at the loss, and an empty one means the loss itself. |
| `restore(student, id)` | Brings a loss back and returns its path. It needs no room. |
| `restore_part(student, id, inner)` | Does that for just one file or folder in a loss. The rest stays listed, and is no newer. |
| `throw_away(student, id)` | Destroys a loss with all that's still in it, frees its blocks, and returns it as it was listed. **This can't be undone.** What was lost from a folder earlier is its own loss, and stays. |
| `free_blocks()`, `discarded_blocks(student)` | Say how the blocks are used. |

Extra slashes in a path are ignored, except that a file can't be saved or moved to one that ends in a slash. To move `heron` into the folder `birds`, move it to `birds/heron`.

A refused call fails with a `Problem`, but a volume that the machine has no memory for ends the program. The package takes your word for who the student is. A save's `purged` has other students' paths, so tell each owner of theirs, and don't show them all to whoever saved. NOTES.md has the finer rules.

## Limits
**`versions` can miss a file's drafts.** A draft keeps its own name and follows its folder, since which file it belongs to would be a guess.
- Save `heron` twice, and rename it to `egret`. Then `egret` has no versions, and the draft is found only under `heron`.
- Save `art/heron` twice, delete `art`, take back `heron`, and restore the rest, which becomes `art (restored 2)`. Then `art/heron` has no versions, and the draft is found only under `art (restored 2)/heron`.

The list from `losses` still has such drafts, and they can be read and restored like any other loss.

**Making a missing folder again can be slow.** If a file has taken the name of a folder on the way to a loss, the folder becomes `art (restored 1)`, or the next number that no file has, so that its files come back together. Each restore counts from 1, which is slow where thousands of files have those names. A loss's own new name always has its id, as in `h (restored 7).png` and then `h (restored 7-2).png`, so other losses' names don't slow that.

## How it works
A file is a chain of blocks, as in FAT. Deleting unhooks one node from its folder and adds a fixed-size tombstone, and each folder keeps its total of blocks, so nothing under it is visited. The node keeps its link to its parent, which is how it follows a move. A tournament over the students finds the next to lose an item.

Taking a part unhooks it from its loss in the same way, and then restores it. Finding versions follows the path down from the home folder and on into each loss that left a folder on it, so it glances at each of the student's losses, and visits nothing in them that's off the path.

A folder can be thrown away while an earlier loss remembers it. Each folder on that loss's path then leaves a stub, which has only its name and its link to its parent, and takes no blocks. The links to each node are counted, so a stub goes with the last loss that needs it, and nothing has to look for those losses. Finding versions climbs through stubs from below, and never further than twice the number of names in the path.

test/large.stet times these, on one core:

| Work | Time |
|-|-|
| Saving 1,000,000 small files | 0.2 s |
| Deleting their folder and restoring it | 0.13 µs |
| Finding, reading and taking back one of those files, once it's deleted | 1.5 µs |
| Finding 500,000 versions of one file | 70 ms |
| Purging the million files, inside the save that needs its room | 30 ms |
| Throwing them away instead | 30 ms |
| Purging from 100,000 students in one save | 35 ms |
| Purging 1,000,000 losses that are 2,045 folders deep, in one save | 1.1 s |
| Saving 8 GiB of paintings on a 1 GiB volume | 1.7 s |

## What's proved
These hold after any sequence of calls, on a volume of any shape.

**Listed work comes back**
- If `losses` still lists something that you deleted, saved over or moved over, `restore` accepts it, whatever the class has done since. Each file that's still in it reads byte for byte as it did, both inside the loss and at the path that's returned (laws.stet).
- `losses` has every loss that the student can restore and no other, newest first, each with its true kind, size, blocks, cause and time.
- Whatever is deleted or replaced goes on its student's list, with its cause and the caller's time. It only leaves when they restore it or throw it away, or when a save purges it and says so.
- A deleted folder is never purged before something that was lost from it earlier.
- If a loss's folder is live, the loss goes back into it, wherever that has moved, and under its own name unless that's taken.

**What you see in a loss is what you get back**
- If `read_lost` gives you a file, `restore_part` accepts that file or any folder that it's in, and the file then reads the same at the path that's returned (laws.stet). Looking and finding can't change a volume, since they only borrow it.
- `restore_part` is accepted exactly when your loss has something at that path, and that comes back with all that's in it.
- When you take a part, the rest of the loss keeps its id, cause and time, and each of its files and folders keeps its name, its folder and its bytes. Its size and blocks drop by just the part's. Nothing else changes what's in a listed loss.
- `versions` has one result for each of your losses that was at the path or holds something that was, and no other, newest first. Each inner path leads to that file or folder, whose kind, size and blocks are true. It's only refused for an unknown student, or a path with `.` or `..`.

**What you throw away is gone for good**
- `throw_away` is accepted exactly when the loss is on your list, and returns its true kind, size, blocks, cause and time.
- Whatever calls follow, your list never has that id again (laws.stet), so you can't restore it, look in it, take from it or find it.
- The files and folders that are still in it are destroyed, and no others. The free blocks rise by just its blocks, and your discarded blocks drop by as many.
- Every other loss stays listed, with its bytes and its path, even if its folder is what you threw away. That later calls leave a thrown-away folder's name in that path is only tested, and `versions` relies on it.

**Live work is safe**
- A saved file reads back as it was given.
- Saving the bytes that a file already has is accepted, changes nothing, and reports nothing replaced or purged. If even one byte differs, the previous version becomes a loss.
- Every live file and folder keeps its name, its folder and its bytes, apart from the one that a call moves, deletes or replaces. So restoring, whole or in part, overwrites nothing. It also changes no block.
- Nobody else can read, save over, move or delete your files, and no live path leads to discarded work. Only you can look in your losses, find them, restore them or take a part. That `list` and `make_folders` keep to your own home is only tested.
- A file is never saved or moved to a path that ends in a slash.
- A refused call changes nothing.
- `delete` is accepted exactly when something other than your home is at the path. `move` needs that too, and a new path with no `.` or `..`, whose folder exists. It's then only refused if a file's new path ends in a slash, or if a folder would go into itself, replace something or be replaced.
- `enroll` is only refused for a student who's already enrolled, and `new` for a shape that no volume can have.

**Room is shared fairly**
- Each item that a save purges is, at its turn, the oldest of the student whose discarded work occupies the most blocks. Oldest means discarded first, whatever time the caller gave. If students tie, the oldest of all their items goes. The save's result lists just what was purged, in order.
- A save purges nothing if it fits in the free blocks, and otherwise stops as soon as it does. No other call purges.
- A save to a path that can hold a file is accepted exactly when live work leaves room for it, not counting the version that it replaces.
- The counts behind all that are true. A loss's blocks are those of the files in it, purging it frees just those, and every block is free, live or discarded. `free_blocks` and `discarded_blocks` return those counts.
- However long a loss's path is, a `Loss` holds at most 4096 bytes of it, and one in a save's `purged` at most 256.

**No call panics,** except to say that the volume has run out of numbers. That's meant to take over 2^32 files and folders at once, live or lost, or a loss's id or a restored name's number reaching 2^63, but it isn't proved that it can't happen sooner. The proofs don't cover running out of memory, and they take Stet's own `Map` and `SortedMap` on trust.

The rules are the claims in wastebasket.stet, in the terms of volume_terms.stet, tree_terms.stet and the end of search.stet. Those, laws.stet, forest.stet and proofs/ add nothing to a call's work. A helper that has a `proved require` is `internal` and not `pub`, or each program that imports the package would have to prove it again.

## What's only tested
Examples, and random steps whose results and refusals are compared with a plain model (tests/), check the rest:
- Where a part goes, where a loss goes when its folder is discarded too or was thrown away, and the name that either gets when its own is taken.
- What `list` and `list_lost` return, that an inner path has single slashes, the path that a `Loss` shows, and the kind, size, cause and time of those in a save's `purged`.
- That a valid `make_folders` is accepted, and makes its folders.
- Which `Problem` a refused call fails with.
- That a call adds nothing but what it was asked for, and that no stub outlasts the losses that need it.
- That every call ends. test/large.stet also checks that deleting a million files is instant, whether they're in one folder or in many, that a million files in a loss don't slow finding or taking a part, that a very long path doesn't slow listing, finding or purging, that other losses don't slow throwing one away, and that files with other losses' new names don't slow restoring one.
