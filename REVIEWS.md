# Reviews

## 2027-01-07, at 582a659

Two bugs. Neither loses data.

### Bugs

**1. README.md's client for a full remote never sends the refused files, if room is made after it has given up.** This is the ticket's own story: the remote is full, and then the user deletes something.
- Input: `sync` and `send_all` as they stand under "When the remote is full", with room for one file. Create video 1, and `sync`. Create photo 2, and `sync`, which rightly prints "The remote is still full." Delete 1, and `sync` three more times.
- Right answer: the video goes, the photo is sent, and the folder is synced. The ticket asks README.md to show what a client does when the remote is full, and the section says to "retry once the deletes have run".
- What it did: it printed `deleted 1`, and nothing more. Each `sync` returned `Ok` with no warning, while the remote had room, the photo stayed set aside and `is_synced` was false. The library kept its rules, so the fault is in the example that clients will copy.

**2. `set_aside` takes minutes once a folder is deleted whose files' deletes have failed.**
- Input: folder 1 holds 60,000 files, all synced. Delete each file. Ask for eight at a time and fail them all, as when the laptop is offline. Delete the empty folder, ask, and fail that delete too. Call `set_aside`. No id is reused, and room isn't short.
- Right answer: `[Delete { id: 1 }]` in well under a second. Just before the folder's delete, the same call listed 60,000 operations in 14 ms. It's the call that README.md gives for finding what holds up a sync, and no limit there covers this.
- What it did: it gave that answer after 223 s, with the machine's other cores busy. Alone, 5,000 files took 1.1 s, 10,000 took 5 s and 20,000 took 18 s.
- Asks are as slow in that state. Retrying each file's old delete, with an ask after each, took 16 s for 20,000 files and 209 s for 60,000, and rightly gave nothing. NOTES.md lets later asks be slow only in its contrived shapes.

### Known gaps, for the owner to decide
Each is in README.md or NOTES.md, and each was seen.
- **While room is short, one move that keeps failing stops every file.** Move file 2 out of folder 1, delete 1, and create file 3. Once the move fails, asks give nothing, though 3 might fit. A delete that fails doesn't hold files up like that.
- **While room isn't short, one create that keeps failing stops the deletes** that free no name or id. So if the remote won't take one file's name, deleted files stay on it for good.
- **While room is short, a file that's reported as deleted and made again under a new id loses its remote copy first.** If the new one then doesn't fit, the remote has neither.
- **A repeated confirmation can show a file as synced when it isn't.** Write and confirm digest 1, then digest 2. Write 1 again, and repeat the first confirmation. `is_synced` is true, though the remote has 2.
- **Both spellings of `é` are accepted in one folder,** even where case is ignored. A remote that takes them for the same name would refuse one for good.

### What else was tried, and was right
All of it ran from Rust, against a release of the crate.
- 1.6 million random sessions (18 million operations) of up to 32 items, against a model written for this review. They had both kinds of remote, reused ids, names like `.pending-1`, edits during work, failures, retries, restarts, plain confirmations, and room that came and went. Nothing clashed, went out of turn, waited needlessly or got stuck.
- 10,000 drawn changes, each repeated 1,000 times under shared folders, with failures, retries and a change of goal midway. Slower ones ran again at four times the size, and none grew out of step.
- Awkward names and case pairs, the highest id and the highest number. `ask_for_work(usize::MAX)` returns an error and leaves the folder usable, since a count can't be above 2^56.

The client in hosts/rust was only read. The contrived slow shapes in README.md weren't timed again.
