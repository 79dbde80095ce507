# Reviews

## 2027-01-07, at 48809c0
**No bug found.**

### What I tried
I called the package from a separate program, which added it with `stet add`. That program passes `stet release`, and the README's two examples print what it says.
- **Random calls against a second model,** written for this review: 4,000 volumes, 1,000,000 changing calls and 6,200,000 looks. Every result and refusal agreed. They mixed moving, deleting, restoring, taking parts and throwing away, with up to 9 students, many ties, volumes of 0 to 300 blocks and a clock that jumped about.
- **Odd input,** in those runs: other students' ids, the largest and smallest ids, an empty student name, names such as `...`, `…`, NUL and `a (restored 1)`, and paths on each side of 4096 bytes. Also the edges of `Volume.new`.
- **Size:** moving a folder of 500,000 files, throwing away or restoring 300,000 losses, and 100,000 tied students. None took as much as a second, nor did any step of test/large.stet.
- **Slips planted in a scratch copy.** Three kinds passed every proof, though the tests caught each: giving up at the 1,001st loss, `list` and `make_folders` using another student's home, and a restore renaming a thrown-away folder that another loss remembers. So README.md called too much proved.

### For the owner to decide
Each of these follows README.md or NOTES.md, but could hurt a student. I saw each one, with blocks of 4 bytes. The worst come first.
1. **Throwing a folder away leaves its earlier drafts.** Ann saves `private/d` twice, deletes `private` and throws that away. The first draft is still listed as `private/d`, and can be read and restored. It also still counts against her, though the ticket's aim was to get rid of drafts. Should one call take those too?
2. **One student can empty everyone's list, at no cost.** On 10 blocks, Ann deletes a painting. Bo saves 40 bytes, which purges it, and then deletes them and throws them away. All 10 blocks are free, and her painting is gone. You've already ruled out a quota on live work.
3. **A save can destroy the painting that it replaces, at once.** On 10 blocks, Bo has 3 discarded. Ann saves 16 bytes over her 16-byte painting, and that purges the painting, while his older loss stays. The caller only learns of it afterwards, from a result that it may ignore.
4. **A deleted folder goes whole, for one block.** On 10 blocks, Ann deletes a folder of ten 1-block files. Bo saves 1 byte, and all ten are purged, which leaves 9 blocks free.
5. **A save's result names others' work.** Bo's save returned Ann's name, the path `letter to counsellor`, its size and when she deleted it. Only the calling program keeps that from him.
6. **Running out of memory ends the program, and the whole volume with it.** Saving an empty file 1,000,000 times on a 1-block volume kept every loss, in about 150 MB, and nothing limits that. `Volume.new(4_294_967_295, 65_536)` also ends the program, and isn't refused.
7. **`versions` can say that there are none, when a student would expect some.** After `a` is saved twice and renamed to `b`, `b` has none, since only folders are followed. Nor has `café` when its accent is typed as a separate character, or a path that `losses` showed shortened with `…`.
8. **Asking for the versions of every file is quadratic,** since each call glances at all the student's losses. With one loss for each file, 10,000 files took 0.8 s, and 40,000 took 13 s.
