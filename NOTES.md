# Notes

## Rules that must always hold
1. The remote ends up exactly like my folder, down to the case of each name. That's so once the list has been run in order, or once I stop editing, retry what failed, and the remote accepts the work.
2. No operation ever lands on a name that's taken, in a folder that isn't there, or puts a folder inside itself. On a remote that ignores case, a name is taken however it's spelled. Each operation under way fits at the paths that it had when it was handed out, whichever of the others succeed or fail, and in whatever order.
3. A file that I only moved or renamed is never sent again, even if I deleted the folder that it came from, or only changed the case of its name.
4. Confirming an older upload never marks my newer contents as synced, and nothing shows as synced or uploaded while an operation under way could make that false.
5. A confirmation never undoes an edit of mine, and an edit never changes what's known of the remote.
6. Work that cancels out costs nothing: the list has only what's still needed, and a temporary name only to break a cycle.
7. An edit, a confirmation or a report that's refused changes nothing.
8. My folder never gets stuck: there's a list for any two trees, and any state that was saved can be restored with the same choice about case. If my client follows README.md, a crash at any moment never leaves it stuck either, or shown as synced while the remote differs.
9. No number is handed out twice, even after a restart.
10. While the remote is short of room, no file is handed out to be sent while a delete is under way, or is needed and isn't set aside.
11. If my folder fits on the remote, one sync by README.md's client for a full remote leaves the remote exactly like it, whatever earlier syncs met.

## Other rules

Ids and names:
- An id that comes back after a delete, as the same type, is the same item: it's moved and uploaded as needed, and not made again. That suits an item that's put back from the trash.
- An id that comes back as the other type is deleted and then created. If the old item is a file in a deleted folder, that can take a delete of its own.
- A file that's saved by replacing it with one of a new id is deleted and then created, so the remote is briefly without it. A client avoids that by keeping the id and calling `write`.
- A temporary name is `.pending-ID`, in the item's own folder. If either tree has that name there (in any spelling, where case is ignored), it gets `-2`, `-3` and so on.
- A refusal for a name that's taken gives the name as it was asked for, and not as its holder spells it.

Asks and reports:
- Unless room is short, a delete that frees no name or id waits for every create, move and upload: one that's set aside and still needed, and one that's under way, even if it's no longer needed.
- A temporary name is only handed out for a cycle that nothing under way is already breaking. If that move fails, the cycle waits for its retry, and no other item on it steps aside.
- A failed operation stays set aside even if edits make it needless and then needed again. Retrying one that isn't set aside does nothing.
- A report's digest is ignored, unless it's for a file's create or upload.
- A restore goes on from the highest number in what was saved, even if that's above the saved last number.

While room is short:
- Even an upload that would make its file smaller waits for the deletes.
- A file in a deleted folder still gets a delete of its own only to break a cycle. That goes first like any other, and files wait for it. It isn't needed where a temporary name is to break the cycle, so if cycles overlap it can follow one in the same ask.

Speed:
- Only the first ask after an edit, a restore or a change in whether room is short may go through the whole folder. Later ones may be slow only as README.md's limits say, and may stay so where that takes a reused id.
- Listing what's set aside, or retrying each failure with an ask after it, takes time in step with the number of items, even once their folder has been deleted or they have been renumbered.
