# Notes

## Open questions about the spec
There are none.

## Rules that must always hold
1. Whatever my list of losses shows, and whatever I see inside a loss, comes back byte for byte, whole or in part, even if its folder has moved or vanished, and even if the volume is full. Looking and finding change nothing. A loss's contents only change when I take back a part, and then the rest, like every other loss, still comes back and is no newer.
2. Restoring, whole or in part, never overwrites or changes a live file.
3. Whatever I delete, or save over with even one changed byte, goes on my list. It stays there until I restore it, I throw it away or new work needs its room. Saving a file unchanged changes nothing.
4. Purging takes the oldest item from the student whose discarded work occupies the most blocks.
5. Discarded work never keeps me from saving.
6. A call that's refused changes nothing.
7. Deleting a folder takes no longer when there's more in it.
8. Nobody else can read or delete my work, or look at, find, restore, take from or throw away what I've lost.
9. What I throw away is gone for good. Just its blocks are freed, and no live work changes.
10. A file is never saved or moved to a path that ends in a slash.

## Other rules
**Students and paths**
- Students share no folders. Each has a home folder that only they can reach, and all of them share the blocks, with no quota on live work.
- A home folder can't be moved or deleted.
- Names are compared byte for byte. Extra slashes are ignored, except at the end of a file's new path, and `.` and `..` are refused.
- Names and paths have no limit, but a loss shows at most 4096 bytes of its path, or 256 in a save's result. A longer one is shown as `…` and as much of its end as fits, splitting no character. Restoring and finding use the whole path.
- A call with several faults is refused for the first: the student, then a loss's id, then each path in turn, then what's at it, then a slash that ends a file's new path, and room last.

**Room**
- Only a file's contents take blocks, so restoring never needs room. Nothing limits the number of empty files, folders or losses, and a student whose losses are all empty never has one purged.
- An unchanged save doesn't count as saving over anything, and is accepted even on a full volume. Only the live file at its path is compared. Moving a file over an equal one still makes a loss.
- A save may purge the version that it replaces. That's discarded first, and then counts like any other discarded work.
- An empty loss is purged when it's the oldest, though that frees nothing. A folder is purged with all that's still in it.
- Of the students who tie for the most discarded blocks, the one whose oldest item is the oldest loses it.
- Age is the order of discarding, and not the time that the caller passes. A loss that's restored and discarded again is a new one, with a new id.
- A save's result gives the calling program each purged loss's student and path, though never its contents. Keeping those from the student who saved is that program's job.

**Restoring**
- A loss returns to the folder that it left, wherever that is now, and not to a newer folder with that folder's old name.
- If that folder is discarded too, or was thrown away, the loss goes to the path where the folder was. Live folders on that path are used, and missing ones are made empty. If a file has a folder's name, the folder becomes `art (restored 1)`, or the next number that no file has.
- A loss whose name is taken comes back as `heron (restored 7).png`, where 7 is its id, or else as the first that's free of `heron (restored 7-2).png`, `heron (restored 7-3).png` and so on.
- A folder is never merged with another. So if restoring a file or a part has made `art` again, the old `art` comes back beside it.

**Looking, finding and taking a part**
- An inner path starts at the loss, and an empty one means the loss itself. It's refused for the reasons that a live path is.
- Something that was lost from a folder before that folder was deleted is its own loss, and isn't inside it.
- A path's versions are the student's losses whose own path it is, and their deleted folders that have something at it, newest loss first. Paths follow folders that have moved. Live work isn't included, and the path needn't exist now.
- A part goes where a loss from a discarded folder goes, and a new name has the id of the loss that it was in. Earlier losses that remember a folder in the part follow that folder.
- The rest keeps its id, cause, time and age, even as an empty folder. Its size and blocks drop by the part's, and the next purge goes by those.
- Finding versions takes no longer when deleted folders hold more. Taking a part takes no longer when there's more in it, or in the rest.

**Throwing away**
- Something that was lost from a folder earlier isn't thrown away with that folder. It's still listed and found under the same path, which goes on following the folders above that remain.
- The next purge goes by the blocks and the oldest items that are still listed.
- Throwing away takes as long as purging that loss would, however many other losses there are, and however many of them remember its folders.
