# Notes

## Open questions
1. Is it a save if a tool removes a plan file, or renames it to a backup such as 12.bay~, and then makes a new one? It's taken not to be, since a renamed file leaves no plan behind. So the new file holds none until it's valid, and a dispute can end meanwhile. A status is NOT CLEAR.
2. What if Linux doesn't report that a file was removed or moved out, and a partial one is then found under its name? That looks just like a save by a rename, so it's taken for one and holds the plan. Rule 14 can't be kept there without ending disputes at every such save.
3. Does rule 13 cover the state folder's own files? It's taken to mean files in the FOLDERs that planners use. A lease on revisions.json still holds up the results, since rule 4 has each revision saved before it's printed.

## Rules that must always hold
1. A stack's reported weight is the sum of its containers' declared weights, however many there are.
2. I'm shown every stack that's over its bay's weight or height limit, and no other.
3. I never see a result from a file that doesn't end with its closing marker.
4. Once I've seen revision n of a bay, I never see an earlier one, even after a restart.
5. While the watcher runs, a bay whose files didn't change isn't checked again.
6. No finished plan is passed over in silence, however it was saved, within the limit that README.md gives: I get its result, or the log says why not.
7. While files dispute a bay, the last thing printed for it is the dispute, with every stack that's over in any of them.
8. I'm told CLEAR only if every listed bay is OK and nothing is unchecked, counting every change made before I asked.
9. A status never shows a result that the watcher hasn't printed, or a revision earlier than one it printed before I asked.
10. With `--resume`, every new bay and every higher revision is still printed, however the last run ended.
11. Without `--resume`, every bay is reported at the start.
12. I'm never told OK or CLEAR because a comment swallowed a container after a CR, or because part of my command line was ignored.
13. A leased file, or a FOLDER that can't be listed, doesn't keep me from the other bays' results or from a status.
14. I'm never shown a file with a plan that it never held, unless a save put it in the place of the file that did.

## Other rules
- The file format is the program's own.
- Revisions are remembered across restarts, by voyage and bay.
- `--resume` leaves a bay out only if the last thing printed for it, in any run on this STATE, was the ordinary result of the very plan that its files now agree on.
- So `--resume` prints a bay whose plan has changed without a new revision, and prints a dispute at every start. If one ended while the watcher was off, the bay's ordinary result is printed once.
- A run from before `--resume` existed doesn't count, since it kept no record of what it printed. Its bays are printed once more.
- Only the start leaves bays out. A bay whose newest plan turns up later, as when a partial file is finished, is printed even if an earlier run printed it.
- The files and copies of a plan that's left out get no log line of their own.
- One file that changes and keeps its revision is checked and printed, with a warning. With `--resume`, so is one that changed while the watcher was off.
- A file is finished once it ends in its marker. There's no checksum, and no waiting for it to be closed.
- A plan file has no size limit.
- A file holds the last valid plan read from it in this run, until it's gone. A rename takes that plan along, and leaves none behind. If a save renames a partial, invalid or unreadable file over it, that one holds it. A link or a pipe never does.
- A partial, invalid or unreadable file under a new name holds a plan only if it's surely the file that held it, as README.md describes.
- A file is gone if it's removed, leaves the FOLDERs, gets a name that isn't a plan's, or ends up behind a link. A disputing, partial or invalid file that may have moved is searched for, up to eight times or for about a second. If it keeps moving so fast that every search misses it, it counts as gone until it's found.
- A file that several paths lead to, through two FOLDERs or hard links, is one file. A dispute lists it once, by the first of those paths in byte order.
- A dispute escapes a path as the log does, such as `\x0a` for a line break, and sorts it in that form. It leaves off the quotes, and never cuts a path short.
- A result isn't printed if it would be for the same plan, or the same dispute, as the bay's last one, even if its files were gone in between.
- A stack that's exactly at a limit is within it.
- Every container line counts, even if its ID is repeated.
- A plan with one invalid line gives no result at all, and its revision doesn't count.
- A voyage's case and a number's leading zeros are ignored. So are CR LF line ends, a byte-order mark, and blank space after the marker.
- The case of `.bay` is ignored. Files and folders whose names begin with a dot are left out.
- Links below a FOLDER aren't followed. A link named like a plan is logged as unreadable, and any other as skipped.
- If a FOLDER's path stops leading to the folder that's watched, as when a folder above it is moved, or if the path can't be looked up, the watcher says so and exits within about 5 seconds. But if it's denied a path that goes through a FOLDER, as plans/aft does beside plans, that one only counts as a FOLDER that can't be listed.
- It exits in the same way if the state folder is removed, moved or replaced.
- A file that can't be read is logged once, and tried again every 5 seconds.
- Files that are leased get up to 2 seconds, all together, to be given back, and other results wait that long. One that's still leased is unreadable, and isn't waited for again until it has been read.
- While nothing changes, nothing is printed, no log line is repeated, and no readable plan is read again.
- A folder that can't be listed is logged once, and its plans are found once it can be. That goes for a FOLDER too, after the start. When a FOLDER can be listed again, the log says that its watch lost events.
- A partial file is logged once, and not at each write.
- Touching, moving or copying a plan, or saving it unchanged, prints nothing, unless it changes a dispute's list of files. Nor does removing one, unless that changes or ends a dispute. Its bay's newest revision is still remembered.
- If several revisions of a bay arrive together, or within about 50 ms, only the newest may be printed.
- A revision is saved just before it's printed. After a crash between the two, earlier ones are refused though it was never shown, and `--resume` prints it.
- A result is recorded as printed just after it's written to standard output, whether or not anyone reads it. If the record is lost or damaged, `--resume` prints it again.
- Asking for a status brings the next scan forward, and can delay a result by up to 200 ms while planners save without a pause. Apart from what that finds, it makes the watcher print, log and check nothing.
- If `--bays` is given more than once, all its lists count. Repeating `--resume` changes nothing.
- In a status, a link is a `link` even if it's named like a plan. A FOLDER that can't be listed is written with a slash at its end, as in the log. The plan files that were known in a folder that can't be entered are `unreadable` too.
- If something is found to have moved while a status is being made, it's made again. After a second of that, NOT CLEAR is given as it stands, and may leave out a moving file or call its bay MISSING. CLEAR waits for a scan after which nothing is found to have moved, so there may be no answer.
- Asking never creates STATE, or keeps a watcher from starting. One who stalls or is killed holds up nobody else.
- A watcher that can't make its socket logs that once, goes on watching, and tries again every 5 seconds. It makes the socket again within 5 seconds if it's removed.
