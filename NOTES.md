# Notes

## Open questions about the spec
- **Do students share folders?** The spec doesn't say whose loss a shared folder would be. Here each student has a home folder that only they can reach, and all of them share the blocks.
- **May a save purge the version that it replaces?** Here it may. The old version is discarded first, and then counts like any other discarded work. Otherwise a nearly full volume would refuse a save that fits on a volume with no wastebasket. The save's result says what was purged.
- **Do names and folders take room?** Here only a file's contents take blocks, so that a restore never needs room. So nothing limits the memory that empty files and folders take. A student whose losses are all empty never has one purged, and each keeps about 270 bytes. The alternative is a limit on each student's number of losses, which would purge work whose room nobody needs.
- **Is an empty loss purged?** The spec says to take the oldest item, but also to purge only when new work needs its room. Here an empty file or folder goes when it's the oldest, though that frees nothing. The alternative is to skip it, and keep it for good.
- **Who loses on a tie?** Of the students with the most discarded blocks, the one whose oldest item is the oldest.
- **May a student see what their save purged?** Here the result gives the calling program each purged loss's student and path, though never its contents, so that it can tell the owners. Keeping those from the student who saved is left to that program.
- **Should names and paths have a limit?** Here they have none, so no call is refused for one. But a loss shows at most 4096 bytes of its path, or one student's long path would be copied for each loss in another's save. A longer one is shown as `…` and its end. `restore` still uses and returns the whole path.

## Rules that must always hold
1. Whatever my list of losses shows comes back byte for byte, even if its folder has moved or vanished, and even if the volume is full.
2. Restoring never overwrites or changes a live file.
3. Whatever I delete or save over goes on my list, and stays there until I restore it or new work needs its room.
4. Purging takes the oldest item from the student whose discarded work occupies the most blocks.
5. Discarded work never keeps me from saving, and a call that's refused changes nothing.
6. Deleting a folder takes no longer when there's more in it.
7. Nobody else can read, delete or restore my work.

## Other rules
- A loss returns to the folder that it left, wherever that is now, and not to a newer folder with that folder's old name.
- If that folder is discarded too, the loss goes to the path where the folder was. Live folders on that path are used, and missing ones are made empty. If a file has a folder's name, the folder becomes `art (restored 1)`, or the next number that no file has.
- A loss whose name is taken comes back as `heron (restored 7).png`, where 7 is its id, or the next number that's free.
- A folder is restored or purged whole, and is never merged with another. So if a file's restore has made `art` again, the old `art` comes back beside it.
- Age is the order of discarding, and not the time that the caller passes. A loss that's restored and discarded again is a new one, with a new id.
- Names are compared byte for byte. Extra slashes are ignored, and `.` and `..` are refused.
- A home folder can't be moved or deleted.
- A call with several faults is refused for the first: the student, then each path in turn, then what's at it, and room last.
