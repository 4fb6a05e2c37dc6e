# Notes

## Open questions about the spec
- Is it all right that a reused id also keeps asks slow when folders are renumbered during their creates (README.md, Limits)? I took it to be, since that's why the third contrived shape may be slow. Making it quick sometimes changes which item gets a temporary name.

## Rules that must always hold
1. Running the list in order leaves the remote exactly like my folder, down to the case of each name.
2. No operation ever lands on a name that's taken, in a folder that isn't there, or puts a folder inside itself. On a remote that ignores case, a name is taken however it's spelled.
3. A file that I only moved or renamed is never uploaded again, even if I deleted the folder that it came from, or only changed the case of its name.
4. Confirming an older upload never marks my newer contents as synced.
5. A confirmation never undoes an edit of mine, and an edit never changes what's known of the remote.
6. Work that cancels out costs nothing: the list has only what's still needed, and a temporary name only to break a cycle.
7. An edit, a confirmation or a report that's refused changes nothing.
8. My folder never gets stuck: there's a list for any two trees, and any state that was saved can be restored with the same choice about case.
9. Whichever operations under way succeed or fail, and in whatever order, each one fits the remote, at the paths that it had when it was handed out.
10. Once I stop editing, and retry what failed, a remote that accepts the work ends up exactly like my folder. No file that I only moved is sent again.
11. Nothing shows as synced or uploaded while an operation under way could make that false.
12. No number is handed out twice, even after a restart.
13. While the remote is short of room, no file is handed out to be sent while a delete is under way, or is needed and isn't set aside.
14. A client that never says that room is short gets the same answers as if it couldn't, as fast.
15. If my client follows README.md, a crash at any moment never leaves my folder stuck, or shown as synced while the remote differs.
16. If my folder fits on the remote, one sync by README.md's client for a full remote leaves the remote exactly like it, whatever earlier syncs met.

## Other rules
- Unicode isn't normalized: `é` as one character and as two are different names.
- There's no limit on a path's length. A remote that has one needs room for a temporary name, and for a move that comes ahead of a rename.
- A client that runs the list confirms each operation once, in the order that the remote did them. One that asks for work reports by number, in any order.
- The remote deletes a folder and all that's in it in one operation, and never changes by itself.
- The list needn't be the shortest, and a temporary name on a real cycle is fine. One contrived shape, which README.md gives, may be slow to plan.
- The list depends only on the two trees, and not on the order of the edits, on a restart, on what's under way or set aside, or on whether room is short.
- A temporary name is `.pending-ID`, in the item's own folder. If either tree has that name there (in any spelling, where case is ignored), it gets `-2`, `-3` and so on.
- A refusal for a name that's taken gives the name as it was asked for, and the id of the item that holds it in whatever spelling.
- Deletes come last, unless one frees a name or an id that another operation needs. While room is short, an ask gives them first instead, even if other operations are set aside.
- A file whose digest is back to the confirmed one isn't uploaded.
- An id that comes back after a delete, as the same type, is the same item: it's moved and uploaded as needed, and not made again. That suits an item that's put back from the trash.
- An id that comes back as the other type is deleted and then created. If the old item is a file in a deleted folder, that can take a delete of its own.
- A file that's saved by replacing it with one of a new id is deleted and then created, so the remote is briefly without it. A client avoids that by keeping the id and calling `write`.
- A confirmation isn't matched against a list. Any operation that fits the confirmed tree is taken as what the remote did, so long as nothing is under way.
- A plain confirmation while work is under way is refused with `IdInUse`, and has no reason of its own.
- An ask gives fewer operations than were asked for only if all the rest must wait: each doesn't fit the confirmed tree yet, is set aside, clashes with one under way, is a delete whose time hasn't come, or sends a file that has to wait for room.
- Unless room is short, a delete that frees no name or id waits for every create, move and upload: one that's set aside and still needed, and one that's under way, even if it's no longer needed.
- A temporary name is only handed out for a cycle that nothing under way is already breaking. If that move fails, the cycle waits for its retry, and no other item on it steps aside.
- A failed operation stays set aside until it's retried or the client restarts, even if edits make it needless and then needed again.
- A report that a file's create or upload is done is refused if it has no digest. A digest with any other report is ignored.
- Only the first ask after an edit, a restore or a change in whether room is short may go through the whole folder. Later ones may be slow in the three contrived shapes that README.md gives. The third may stay slow because it needs an id to be reused, which a client is told never to do. The open question is about another that does.
- Listing what's set aside, or retrying each failure with an ask after it, takes time in step with the number of items, even once their folder has been deleted or they have been renumbered.
- Asking whether the folder is synced is cheap enough to do after every edit, confirmation or report.
- A restore goes on from the highest number in what was saved, even if that's above the saved last number.
- Retrying an operation that isn't set aside does nothing.
- While room is short, moves and new folders don't wait for deletes. Every file's create or upload does, even one that would make the file smaller.
- Even while room is short, a folder's delete waits until all that's to stay has been moved out (rule 3). It's needed meanwhile, so files wait too, even if one of those moves is set aside.
- While room is short, a file in a deleted folder still gets a delete of its own only to break a cycle. That goes first like any other, and files wait for it. It isn't needed where a temporary name is to break the cycle, so if cycles overlap it can follow one in the same ask.
- Saying that room is short, or no longer is, retries nothing and leaves what's under way alone. Saying what's already so does nothing.
- A new or restored folder isn't short of room.
- README.md's client for a full remote retries all that's set aside at each sync, and says that the remote is still full whenever it leaves a file unsent for lack of room.
