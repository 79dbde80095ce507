# Notes

## Open questions about the spec
There are none.

## Rules that must always hold
1. Whatever my list of losses shows, and whatever I see inside a loss, comes back byte for byte, whole or in part, even if its folder has moved or vanished, and even if the volume is full. Looking and finding change nothing. A loss's contents only change when I take back a part, and then the rest, like every other loss, still comes back and is no newer.
2. Restoring, whole or in part, never overwrites or changes a live file.
3. Whatever I delete, or save over with even one changed byte, goes on my list. It stays there until I restore it, I throw it away or new work needs its room. Saving a file unchanged changes nothing.
4. Purging takes the oldest item from the student whose discarded work occupies the most blocks.
5. Discarded work never keeps me from saving.
6. A call that's refused changes nothing.
7. Deleting a folder takes no longer when there's more in it.
8. Nobody else can read or delete my work, or look at, find, restore, take from or throw away what I've lost.
9. What I throw away is gone for good. Just its blocks are freed, and no live work changes.
10. A file is never saved or moved to a path that ends in a slash.

## Other rules
**Paths**
- A home folder can't be moved or deleted.
- A folder can't be moved into itself, replace anything or be replaced.
- Names are compared and sorted byte for byte, and `.` and `..` are refused. Names and paths can be of any length.
- A call with several faults is refused for the first: the student, then a loss's id, then each path in turn, then what's at it, then a slash that ends a file's new path, and room last. An inner path is refused for the reasons that a live path is.

**Room**
- A volume has under 2^32 blocks of at least 1 byte, and at most 2^48 bytes.
- A save only counts as unchanged if the live file at its path has those bytes. It's then accepted even on a full volume.
- An empty loss is purged when it's the oldest, though that frees nothing. But a student whose losses are all empty never has one purged.
- A loss that's restored and discarded again is a new one, with a new id.

**Restoring**
- A loss whose folder is live never goes to a newer folder with that folder's old name.
- If its folder is discarded too, or was thrown away, the loss goes to the path where the folder was. Live folders on that path are used, and missing ones are made empty. If a file has a folder's name, the folder becomes `art (restored 1)`, or the next number that no file has.
- A folder is never merged with another. So if restoring a file or a part has made `art` again, the old `art` comes back beside it.
- A part goes where a loss from a discarded folder goes, and a new name has the id of the loss that it was in. Earlier losses that remember a folder in the part follow that folder.
- The rest of that loss keeps its cause and time, and stays listed even as an empty folder. Its size and blocks drop by the part's.

**Finding**
- A loss's path follows the folders above it as they move, even if its own folder was thrown away.
- A path needn't exist now to have versions, and live work is never one of them.

**Speed**
- Finding versions takes no longer when deleted folders hold more. Taking a part takes no longer when there's more in it, or in the rest.
- Throwing away takes as long as purging that loss would, however many other losses there are, and however many of them remember its folders.
