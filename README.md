# wastebasket
This package is a simulated classroom volume, held in memory, for students who delete the wrong folder or save over a finished painting. It keeps each deleted or replaced item in otherwise free blocks, as a *loss* that its student can restore. Losses are only *purged* when a save needs their room. The student whose losses occupy the most blocks then loses their oldest one.

## Using it
Add it to a Stet project with `stet add path/to/this/folder school/wastebasket`. Here Ann saves over a painting, deletes its folder, and gets both back.

```stet
import school/wastebasket { Volume }

fn main() {
  var volume = Volume.new(block_count: 1000)  // Blocks have 4096 bytes unless you say otherwise.
  volume.enroll("ann")
  volume.make_folders("ann", "art")
  volume.write("ann", "art/heron.png", "a finished heron", Clock.now())

  saved = volume.write("ann", "art/heron.png", "a scribble", Clock.now())
  for loss in saved.purged { Console.print("To {loss.student}: your {loss.path} is gone for good") }
  volume.delete("ann", "art", Clock.now())

  for loss in volume.losses("ann") { Console.print(volume.restore("ann", loss.id)) }
  Console.print(volume.read("ann", "art/heron (restored 1).png").utf8_lossy())
}
```

That prints `art`, `art/heron (restored 1).png` and `a finished heron`. Restoring never overwrites anything. The scribble had the painting's name, so the painting came back beside it, with its loss's id. Had that name been taken too, it would have had `1-2`, then `1-3` and so on.

Here she finds one painting in a deleted folder, takes back just that, and throws the rest away.

```stet
import school/wastebasket { Volume }

fn main() {
  var volume = Volume.new(block_count: 1000)
  volume.enroll("ann")
  volume.make_folders("ann", "art")
  volume.write("ann", "art/wren.png", "a wren", Clock.now())
  volume.write("ann", "art/heron.png", "a sketch", Clock.now())
  volume.write("ann", "art/heron.png", "a finished heron", Clock.now())
  art = volume.delete("ann", "art", Clock.now())

  for version in volume.versions("ann", "art/heron.png") {
    picture = volume.read_lost("ann", version.loss.id, version.inner).utf8_lossy()
    Console.print("Loss {version.loss.id} has {picture}")
    if picture == "a finished heron" {
      Console.print(volume.restore_part("ann", version.loss.id, version.inner))
    }
  }

  for entry in volume.list_lost("ann", art) { Console.print("Still kept: {entry.name}") }
  gone = volume.throw_away("ann", art)
  Console.print("Threw away {gone.path}")
}
```

That prints `Loss 2 has a finished heron`, `art/heron.png`, `Loss 1 has a sketch`, `Still kept: wren.png` and `Threw away art`. For a longer story, with purging, build the demo with `stet build demo/main.stet -o tmp/demo`, and run `tmp/demo`.

| Call | What it does |
|-|-|
| `enroll(student)` | It gives a student a home folder, where all their paths start. |
| `make_folders(student, path)` | It makes a folder, and any that are missing above it. |
| `write(student, path, contents, now)` | It saves a whole file, and says what was purged. The previous version becomes a loss. If the file already has those bytes, nothing changes. |
| `read(student, path)`, `list(student, path)` | They return a file's bytes, or a folder's entries by name. |
| `move(student, path, to, now)` | It moves or renames. A file may replace another, which becomes a loss. |
| `delete(student, path, now)` | It makes one loss of a file or a whole folder. |
| `losses(student)` | It lists what can be restored, newest first. |
| `versions(student, path)` | It finds each lost file or folder that was at a path, newest loss first. |
| `read_lost(student, id, inner)`, `list_lost(student, id, inner)` | They read and list inside a loss. The inner path starts at the loss, and an empty one means the loss itself. |
| `restore(student, id)` | It brings a loss back and returns its path. It needs no room. |
| `restore_part(student, id, inner)` | It does that for one file or folder in a loss. The rest stays listed. |
| `throw_away(student, id)` | It destroys a loss, frees its blocks, and returns it as it was listed. **This can't be undone.** |
| `free_blocks()`, `discarded_blocks(student)` | They say how the blocks are used. |

- A refused call fails with a `Problem`, and changes nothing.
- The package takes your word for who the student is.
- A save's `purged` has other students' paths, though never their contents. Tell each owner of theirs, and don't show them all to whoever saved.
- Extra slashes are ignored, except that a file can't be saved or moved to a path that ends in one. To move `heron` into `birds`, move it to `birds/heron`.
- A loss shows at most 4096 bytes of its path, or 256 in a save's `purged`. A longer one is shown as `…` and as many of its last characters as fit. Restoring and finding use the whole path.

## Limits
- **One large save can empty everyone's list.** Live work has no quota, so one student's file can take all the blocks that hold the class's losses.
- **A student can dodge a purge by restoring first.** If Bo restores his large loss before he saves, Ann's small one may go instead. He can then delete his again.
- **A save can purge the version that it replaces.** That version becomes a loss first, and then counts like any other.
- **A deleted folder is purged whole,** even if the save needs just one block.
- **Throwing a folder away leaves its earlier drafts.** Whatever was lost from it before it was deleted is a separate loss, and stays listed. In the second example, Ann's sketch is still kept.
- **Empty losses take memory without limit.** Empty files and folders take no blocks, so nothing limits their number. Running out of memory ends the program, as does making a volume that's too large for the machine.
- **`versions` can miss a file's drafts,** since a draft keeps its own name and follows its folder. If you rename `heron` to `egret`, its drafts stay under `heron`. If you take `heron` back from a deleted `art`, and then restore the rest as `art (restored 2)`, its drafts are under `art (restored 2)/heron`. `losses` still lists them.
- **Two things can be slow.** Each call of `versions` glances at all of the student's losses. A restore that has to make a missing folder again tries one name after another, which matters if thousands of files have taken them.

## What's proved
These hold after any sequence of calls, on a volume of any shape.

- **Lost work is listed.** Whatever is deleted or replaced stays on its student's list until they restore it or throw it away, or a save purges it and says so. `losses` has just those, newest first, with their true kind, size, blocks, cause and time. `versions` has just the ones that were at the path or hold something that was.
- **Listed work comes back byte for byte.** `restore` accepts any listed loss, and each file that's still in it reads as it did. If the loss's folder is live, it goes back there, wherever that has moved, and under its own name unless that's taken.
- **What you see in a loss is what you get back.** If `read_lost` gives you a file, `restore_part` accepts that file or any folder that it's in, and the file then reads the same. The rest of the loss keeps its id, names and bytes.
- **What you throw away is gone for good.** Any loss on your list can be thrown away, and its id is never listed again. Just its blocks are freed, and the call leaves every other loss with its bytes and its path.
- **Live work is safe.** A saved file reads back as it was given. Every live file and folder keeps its name, its folder and its bytes, apart from those that a call moves, deletes or replaces. A refused call or an unchanged save changes nothing, and no file goes to a path that ends in a slash.
- **Work is private.** Nobody else can read, save over, move or delete your files, or look in, find, restore or throw away your losses.
- **Room is shared fairly.** Each item that a save purges is, at its turn, the oldest of the student whose losses occupy the most blocks. Oldest means discarded first, whatever time the caller gave. If students tie, the oldest of all their items goes. Only a save purges, and it stops as soon as the file fits. The counts of blocks behind all that are true.
- **A save that can fit is accepted.** A save to a path that can hold a file is only refused if live work leaves no room for it, not counting the version that it replaces.
- **No call panics,** except to say that the volume has run out of numbers. That's meant to take over 2^32 files and folders at once, or a count of 2^63, but it isn't proved that it can't happen sooner.

The proofs don't cover running out of memory, and they take Stet's own `Map` and `SortedMap` on trust. The exact rules are the claims in wastebasket.stet and laws.stet.

## What's only tested
Examples, and random calls that are compared with a plain model, check the rest.

- They check where a part goes, where a loss goes when its folder is gone too, and the name that either gets when its own is taken.
- They check what `list` and `list_lost` return, how a loss's path or an inner path is shown, and the kind, size, cause and time of the losses in a save's `purged`.
- They check that `make_folders` makes its folders, and that it and `list` keep to your own home.
- They check that later calls leave a thrown-away folder's name in an earlier loss's path, which `versions` relies on, and that nothing of that folder outlasts the losses that need it.
- They check which `Problem` a refused call fails with, that a call adds nothing but what it was asked for, and that every call ends.

Speed is only tested too. test/large.stet checks that deleting a million files is instant, and that large losses, long paths and long lists don't slow the calls that needn't visit them. On one core, saving a million small files takes about 0.2 s, deleting and restoring their folder 0.1 µs, and purging it 30 ms.

## How it works
A file is a chain of blocks, as in FAT (blocks.stet). Deleting unhooks one node from its folder (tree.stet) and adds a fixed-size tombstone to its student's list (baskets.stet). Each folder keeps its total of blocks, so nothing under it is visited. The node keeps its link to its parent, which is how it follows a move and finds its way back (tree_restoring.stet).

A tournament over the students finds the next to lose an item (ranking.stet). A folder that's thrown away leaves a stub, with just its name and its parent, for as long as an earlier loss's path needs it (tree_erasing.stet). Finding versions follows the path down from the home folder, and on into each loss that left a folder on it (search.stet).

The claims are written in the terms of volume_terms.stet and tree_terms.stet, and their lemmas are in proofs/ and forest.stet. None of those adds to a call's work. The tests are in tests/, in a file for each subject.
