# Notes

## Open questions about the spec
- **When are two names the same?** Names are compared byte for byte, so `a.txt` and `A.txt` can share a folder. A remote that ignores case or normalizes Unicode may see a collision even if neither tree has one: renaming `B` to `c` and then `a` to `b` can be planned with `a` first. Every new list would stop there too. The alternative is to compare names by the remote's own rule.
- **Does the remote limit a path's length?** It's assumed not to. A temporary name, or a move ahead of a rename, can make a path longer than any in either tree, so two files that swap names right at the limit never sync. The alternative is a limit that the planner keeps to, with temporary names at the root.
- **Can a confirmation come twice, or out of order?** It's assumed not to. If v2 and then v3 are uploaded, v2 is confirmed last, and the file goes back to v2, it's shown as synced while the remote has v3. The alternative is to number the operations, and refuse a stale number.
- **Does the remote delete a folder that isn't empty?** It's assumed to, since one delete for a whole folder keeps the list short.
- **Can the remote change by itself?** The spec has only local edits, so it's assumed to change only by the operations that are confirmed. There are no downloads or conflicts.
- **Does the list have to be the shortest?** The spec says "short", so the planner doesn't search. Each temporary name breaks a real cycle, and an item gets at most one, but fewer might do. Move 1,000 files from `live` to a new folder, refill `live` from `spare`, delete `spare` and give its name to the new folder: that takes 3,002 operations, where moving `spare` aside would take 2,003. The alternative is to look for the item that's on the most cycles.

## Rules that must always hold
1. Running the list in order leaves the remote exactly like my folder.
2. No operation ever lands on a name that's taken, in a folder that isn't there, or puts a folder inside itself.
3. A file that I only moved or renamed is never uploaded again, even if I deleted the folder that it came from.
4. Confirming an older upload never marks my newer contents as synced.
5. A confirmation never undoes an edit of mine, and an edit never changes what's known of the remote.
6. Work that cancels out costs nothing: the list has only what's still needed, and a temporary name only to break a cycle.
7. An edit or a confirmation that's refused changes nothing.
8. My folder never gets stuck: there's a list for any two trees, and any state that was saved can be restored.

## Other rules
- The list depends only on the two trees, and not on the order of the edits or on a restart.
- A temporary name is `.pending-ID`, in the item's own folder. If either tree has that name there, it gets `-2`, `-3` and so on.
- Deletes come last, unless one frees a name or an id that another operation needs.
- A file whose digest is back to the confirmed one isn't uploaded.
- An id that comes back after a delete, as the same type, is the same item: it's moved and uploaded as needed, and not made again. That suits an item that's put back from the trash.
- An id that comes back as the other type is deleted and then created. If the old item is a file in a deleted folder, that can take a delete of its own.
- A file that's saved by replacing it with one of a new id is deleted and then created, so the remote is briefly without it. A client avoids that by keeping the id and calling `write`.
- A confirmation isn't matched against a list. Any operation that fits the confirmed tree is taken as what the remote did.
