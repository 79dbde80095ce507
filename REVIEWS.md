# Reviews

## 2027-01-07, at 48809c0
**No bug found.**

### What I tried
I called the package from a separate program, which added it with `stet add`. That program passes `stet release`, and the README's two examples print what it says.
- **Random calls against a second model,** written for this review: 4,000 volumes, 1,000,000 changing calls and 6,200,000 looks. Every result and refusal agreed. They mixed moving, deleting, restoring, taking parts and throwing away, with up to 9 students, many ties, volumes of 0 to 300 blocks and a clock that jumped about.
- **Odd input,** in those runs: other students' ids, the largest and smallest ids, an empty student name, names such as `...`, `…`, NUL and `a (restored 1)`, and paths on each side of 4096 bytes. Also the edges of `Volume.new`.
- **Size:** moving a folder of 500,000 files, throwing away or restoring 300,000 losses, and 100,000 tied students. None took as much as a second, nor did any step of test/large.stet.
- **Slips planted in a scratch copy.** Three kinds passed every proof, though the tests caught each: giving up at the 1,001st loss, `list` and `make_folders` using another student's home, and a restore renaming a thrown-away folder that another loss remembers. So README.md called too much proved.

### For the owner to decide
Each of these follows README.md or NOTES.md, but could hurt a student. I saw each one, with blocks of 4 bytes. The worst come first.
1. **Throwing a folder away leaves its earlier drafts.** Ann saves `private/d` twice, deletes `private` and throws that away. The first draft is still listed as `private/d`, and can be read and restored. It also still counts against her, though the ticket's aim was to get rid of drafts. Should one call take those too?
2. **One student can empty everyone's list, at no cost.** On 10 blocks, Ann deletes a painting. Bo saves 40 bytes, which purges it, and then deletes them and throws them away. All 10 blocks are free, and her painting is gone. You've already ruled out a quota on live work.
3. **A save can destroy the painting that it replaces, at once.** On 10 blocks, Bo has 3 discarded. Ann saves 16 bytes over her 16-byte painting, and that purges the painting, while his older loss stays. The caller only learns of it afterwards, from a result that it may ignore.
4. **A deleted folder goes whole, for one block.** On 10 blocks, Ann deletes a folder of ten 1-block files. Bo saves 1 byte, and all ten are purged, which leaves 9 blocks free.
5. **A save's result names others' work.** Bo's save returned Ann's name, the path `letter to counsellor`, its size and when she deleted it. Only the calling program keeps that from him.
6. **Running out of memory ends the program, and the whole volume with it.** Saving an empty file 1,000,000 times on a 1-block volume kept every loss, in about 150 MB, and nothing limits that. `Volume.new(4_294_967_295, 65_536)` also ends the program, and isn't refused.
7. **`versions` can say that there are none, when a student would expect some.** After `a` is saved twice and renamed to `b`, `b` has none, since only folders are followed. Nor has `café` when its accent is typed as a separate character, or a path that `losses` showed shortened with `…`.
8. **Asking for the versions of every file is quadratic,** since each call glances at all the student's losses. With one loss for each file, 10,000 files took 0.8 s, and 40,000 took 13 s.

## 2027-01-07, a second review, at c062f8b
**No bug found.**

### What I tried
The first review's random volumes had about 250 changes each, so I looked at long lives, extreme sizes and other ways to call the package. I used separate programs that added it. As asked, I didn't check what README.md calls proved.
- **Long-lived volumes, against a new model in Python:** 80 volumes and 15,000,000 calls, and every result and refusal agreed. Lists grew to 12,000 losses and folders to 24,000 names, and were emptied in random order. That tries `Map` and `SortedMap`, which the proofs take on trust. Paths grew to over 100 folders, and up to 70 students enrolled along the way. A quarter of the runs used a development build.
- **JavaScript and WebAssembly builds** of that caller: 1,900,000 more calls each, and all agreed.
- **Past 32 bits:** a file of 4.4 GB, and one of nearly 2,200,000,000 blocks. Each was deleted, came back byte for byte, and freed its blocks when it was thrown away.
- **Callers at once:** 16 students on 4 cores shared a volume through a locked port, for 800,000 saves. Each got back their own drafts, and nobody else's.
- **Leaks and pauses:** 10,000,000 rounds of saving, deleting, taking parts and throwing away stayed within 13 MB. Of 4,000,000 deletes from one folder, the slowest took 0.2 ms.
- **The demo,** built as README.md says, and the habits of students and editors that are below.

### For the owner to decide
These are in addition to the eight above. Each follows README.md or NOTES.md, but could hurt a student. I saw each one, with blocks of 4 bytes. The worst come first.

9. **A student can dodge the fair purge by restoring first.** On 10 blocks, Bo deletes 8, and then Ann deletes 2. If he saves 1 byte, his own loss is purged. If he restores it, saves the byte and deletes it again, hers is purged, and his is still listed, as a newer one.
10. **Saving without a change pushes out real work.** On 10 blocks, Ann deletes an 8-byte painting. She saves the same 8 bytes as `wren` five times, as an autosave would. That purges the painting, and keeps four exact copies of the live file. Should such a save make a loss?
11. **A save destroys losses whose room it turns out not to need.** On 10 blocks, Ann deletes a 1-block painting, and then a 9-block scratch file. Bo saves 2 blocks, which purges both, and leaves 8 free. SPEC.md's order asks for that, though the scratch file alone would have done.
12. **Restoring can hide a file's drafts from `versions`.** Ann saves `art/heron` twice, deletes `art` (loss 2) and takes back `heron`. `art/heron` has one version. She restores the rest, which becomes `art (restored 2)`, and now `art/heron` has none, though she moved nothing. The draft is listed as `art (restored 2)/heron`. Nor has `heron` any after an editor saves by renaming it to `heron~`, writing it anew and deleting `heron~`, which is item 7 on every save.
13. **Moving a file to `birds/` renames it, if there's no such folder.** Ann moves `heron` and then `wren` to `birds/`. Both are accepted, where Linux refuses them. She's left with one file called `birds`, and her heron is a loss by that name.
14. **One student can still make another's save costly.** On 10 blocks, Ann saves an empty `art/x` 1,000,000 times, then saves 40 bytes there and deletes them. She moves `art` 2,045 folders deep. Bo's 1-byte save then takes 10 s and 4.4 GB, and returns all those paths. With a short path, it takes 0.13 s and 240 MB.
15. **Restoring is quadratic if the new names are taken,** as they could be in work copied from another volume. With live files `h (restored 1).png` to `h (restored N).png`, restoring N drafts of `h.png` took 2.7 s for 10,000, and 12 s for 20,000.

The owner has since decided five of these. Items 10, 13, 14 and 15 are mended. Item 12 stays, and README.md gives it as a limit, with the renaming in item 7.
