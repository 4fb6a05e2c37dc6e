# Reviews

## 2027-01-07, at 582a659

Two bugs. Neither loses data.

### Bugs

**1. README.md's client for a full remote never sends the refused files, if room is made after it has given up.** This is the ticket's own story: the remote is full, and then the user deletes something.
- Input: `sync` and `send_all` as they stand under "When the remote is full", with room for one file. Create video 1, and `sync`. Create photo 2, and `sync`, which rightly prints "The remote is still full." Delete 1, and `sync` three more times.
- Right answer: the video goes, the photo is sent, and the folder is synced. The ticket asks README.md to show what a client does when the remote is full, and the section says to "retry once the deletes have run".
- What it did: it printed `deleted 1`, and nothing more. Each `sync` returned `Ok` with no warning, while the remote had room, the photo stayed set aside and `is_synced` was false. The library kept its rules, so the fault is in the example that clients will copy.

**2. `set_aside` takes minutes once a folder is deleted whose files' deletes have failed.**
- Input: folder 1 holds 60,000 files, all synced. Delete each file. Ask for eight at a time and fail them all, as when the laptop is offline. Delete the empty folder, ask, and fail that delete too. Call `set_aside`. No id is reused, and room isn't short.
- Right answer: `[Delete { id: 1 }]` in well under a second. Just before the folder's delete, the same call listed 60,000 operations in 14 ms. It's the call that README.md gives for finding what holds up a sync, and no limit there covers this.
- What it did: it gave that answer after 223 s, with the machine's other cores busy. Alone, 5,000 files took 1.1 s, 10,000 took 5 s and 20,000 took 18 s.
- Asks are as slow in that state. Retrying each file's old delete, with an ask after each, took 16 s for 20,000 files and 209 s for 60,000, and rightly gave nothing. NOTES.md lets later asks be slow only in its contrived shapes.

### Known gaps, for the owner to decide
Each is in README.md or NOTES.md, and each was seen.
- **While room is short, one move that keeps failing stops every file.** Move file 2 out of folder 1, delete 1, and create file 3. Once the move fails, asks give nothing, though 3 might fit. A delete that fails doesn't hold files up like that.
- **While room isn't short, one create that keeps failing stops the deletes** that free no name or id. So if the remote won't take one file's name, deleted files stay on it for good.
- **While room is short, a file that's reported as deleted and made again under a new id loses its remote copy first.** If the new one then doesn't fit, the remote has neither.
- **A repeated confirmation can show a file as synced when it isn't.** Write and confirm digest 1, then digest 2. Write 1 again, and repeat the first confirmation. `is_synced` is true, though the remote has 2.
- **Both spellings of `é` are accepted in one folder,** even where case is ignored. A remote that takes them for the same name would refuse one for good.

### What else was tried, and was right
All of it ran from Rust, against a release of the crate.
- 1.6 million random sessions (18 million operations) of up to 32 items, against a model written for this review. They had both kinds of remote, reused ids, names like `.pending-1`, edits during work, failures, retries, restarts, plain confirmations, and room that came and went. Nothing clashed, went out of turn, waited needlessly or got stuck.
- 10,000 drawn changes, each repeated 1,000 times under shared folders, with failures, retries and a change of goal midway. Slower ones ran again at four times the size, and none grew out of step.
- Awkward names and case pairs, the highest id and the highest number. `ask_for_work(usize::MAX)` returns an error and leaves the folder usable, since a count can't be above 2^56.

The client in hosts/rust was only read. The contrived slow shapes in README.md weren't timed again.

## 2027-01-07, a second review, at 29c08d1

The code is the same as above, so those bugs are still open, and the numbers go on from them. Four more, none of which loses data. Bugs 3 and 6 are close to 1 and 2, but a fix for those could miss them.

### Bugs

**3. README.md's client for a full remote can leave the remote full for good, with the delete never sent.** That's the very complaint in the ticket. In bug 1, the video at least goes.
- Input: `sync` and `send_all` as they stand under "When the remote is full", with room for one file. Create video 1, and `sync`. Create photo 2, and `sync`, which rightly prints "The remote is still full." Call `sync` once more with nothing changed, as a timer would. Delete 1, and `sync` three times.
- Right answer: the video goes, the photo is sent, and the folder is synced. The ticket's point is that a delete which would make room doesn't wait behind refused files.
- What it did: those last four calls printed nothing and returned `Ok`. The video stayed on the remote, the photo stayed set aside, and `is_synced` was false.

**4. Asks take minutes if numbered folders are renumbered while a large batch of their creates is under way.** README.md tells a client with a large folder to ask for a large batch.
- Input: create folders 1 to 30,000 in the root, each named for its id, and ask for 30,000. Rename each to the number below, from 1 upward. Report the jobs done, oldest first, and after each ask for enough to have 30,000 under way again. Nothing fails, no id is reused, and room isn't short.
- Right answer: 60,000 operations in about a second. With files in place of folders, it takes 0.23 s. README.md and NOTES.md only let later asks be slow in their contrived shapes, and nothing here is nested or inside out.
- What it did: it synced after 272 s, with two other cores busy. Alone, 10,000 folders took 19 s. It's slow too if the batch is of moves into a new folder: 8 s for 6,000 folders, reported newest first.

**5. Checking `is_synced` after each confirmation makes a sync take minutes.** README.md gives that call for showing progress. It warns of the cost of `plan`, an ask and a save, but not of this.
- Input: create files 1 to 150,000 in the root, and sync. Write each one. Then `plan`, and call `is_synced` after each `confirm`.
- Right answer: false until the last, in about the time that the loop takes without that call, which is 0.2 s.
- What it did: it took 244 s, with two other cores busy. Alone, 20,000 files took 2.4 s and 50,000 took 18 s.

**6. `set_aside` also takes minutes once a folder is deleted in which moves to temporary names have failed.** No delete has failed here, as one has in bug 2.
- Input: folder 1 holds 60,000 numbered files, all synced. Reverse their numbers, by swapping names in pairs. Ask for eight at a time and fail them all, as when the laptop is offline. Delete 1, and call `set_aside`.
- Right answer: an empty list, in well under a second. Just before the delete, the same call listed 30,000 operations in 49 ms.
- What it did: it gave that answer after 157 s, with two other cores busy. Alone, 10,000 files took 3 s and 20,000 took 11 s.

### Gaps, for the owner to decide
Each was seen.
- **README.md doesn't say when a client that runs the list should save, and a crash can leave wrong contents that show as synced.** "When to save" only covers asks. Swap the names of two files, save, run the list, and crash before the next save. After `restore`, the same list fits a remote that goes by paths, and swaps them back. `is_synced` is then true, with each file's contents under the other's name.
- **One file that's written often makes every ask slow in a large folder.** With a million files to create and a write before each ask, an ask for eight took 0.33 s, which would be over 11 hours in all. README.md only warns of asking during a burst of edits.
- **Failures that are no longer needed pile up until `retry_all`.** Write one file 86,400 times, which is once a second for a day offline, and ask and fail each time. That took 107 s in all, and `retry_all` then took 29 s, though `set_aside` listed one operation.

### What else was tried, and was right
All of it ran from Rust, against a release of the crate.
- The ticket's second rule, against a release of fc40bf8, from before the ticket. In 300,000 random sessions that never said room was short, every answer was the same. A million operations took about 3 s in both.
- The client in hosts/rust, on real directories: 2,652 sessions with odd and long names, up to 64 threads and edits during the sync, and 20,000 files with 2,000 at a time. The remote always ended up the same as the folder.
- 56,000 timed sessions of edits to thousands of items at once, with batches of all sizes, failures, retries and shortages of room. All ended up synced. Those that grew out of step looked like bugs 2, 4 and 6, though I didn't reduce each one.
- Every Unicode character where case is ignored, against Rust's tables. Only `ı` and `I` differ, as simple folding says they should.
- 200,000 nested folders on a 64 KiB stack, ids that differ only in their high bits, and empty digests.
- A thousand shuffled nested folders took 6 s, within README.md's figure. Its other contrived shapes weren't timed.

## Since then

Bugs 1 to 6 are fixed, and README.md now says what a client does to outlive a crash. The other gaps stand.
