# Notes

## Rules that must always hold
1. A stack's reported weight is the sum of its containers' declared weights, however many there are.
2. I'm shown every stack that's over its bay's weight or height limit, and no other.
3. I never see a result from a file that doesn't end with its closing marker.
4. Once I've seen revision n of a bay, I never see an earlier one, even after a restart.
5. While the watcher runs, a bay whose files didn't change isn't checked again.
6. No finished plan is passed over in silence, however it was saved, within README.md's limits on changes that Linux doesn't report: I get its result, or the log says why not.
7. While files dispute a bay, the last thing printed for it is the dispute, with every stack that's over in any of them.
8. I'm told CLEAR only if every listed bay is OK and nothing is unchecked, counting every change made before I asked.
9. A status never shows a result that the watcher hasn't printed, or a revision earlier than one it printed before I asked.
10. With `--resume`, every new bay and every higher revision is still printed, however the last run ended.
11. Without `--resume`, every bay is reported at the start.
12. I'm never told OK or CLEAR because a comment swallowed a container after a CR, or because part of my command line was ignored.
13. A leased file in a FOLDER, or a FOLDER that can no longer be listed, doesn't keep me from the other bays' results or from a status. The state folder's own files aren't covered, since rule 4 has each revision saved before it's printed.
14. I'm never shown a file with a plan that it never held, unless a save renamed it over the file that did. Removing a file or renaming it to a backup, and then making a new one, isn't such a save. But it's taken for one if Linux doesn't report that the old file left, and that file isn't found under a new name.

## Other rules
Plans:
- A file is finished once it ends in its marker, even if it's still open. One that ends in another revision's marker is partial. A CR by itself doesn't end a line.
- A plan with one invalid line gives no result at all, and its revision doesn't count.
- A stack that's exactly at a limit is within it, and every container line counts, even if its ID is repeated.
- A voyage's case, a number's leading zeros, a byte-order mark and blank space after the marker are ignored.

Files and folders:
- The case of `.bay` is ignored. Files and folders whose names begin with a dot are left out.
- Links below a FOLDER aren't followed, and a link or a pipe never holds a plan. A link that's named like a plan is logged as unreadable, and any other as skipped.
- A file that several paths lead to, through two FOLDERs or hard links, is one file. A dispute lists it by the first of those paths in byte order.
- A rename takes a file's plan along, and leaves none behind. If a save renames a partial, invalid or unreadable file over one that holds a plan, it takes that plan over. Any other file that has never been valid holds none.
- A file is gone if it's removed, leaves the FOLDERs, gets a name that isn't a plan's, or ends up behind a link. A disputing, partial or invalid file that may have moved is searched for, up to eight times or for about a second, and otherwise counts as gone until it's found.
- A file that can't be read is tried again every 5 seconds, and the plans in a folder that can't be listed are found once it can be.
- Leased files share one wait of 2 seconds, and other results wait with them. One that's still leased isn't waited for again until it has been read.
- If the path of a FOLDER or the state folder stops leading to it, as when a folder above it is moved, the watcher exits within about 5 seconds. But if it's denied a path that goes through a FOLDER, as plans/aft does beside plans, that one only counts as a FOLDER that can't be listed.

What's printed and logged:
- A result isn't printed if it would be for the same plan, or the same dispute, as the bay's last one, even if its files were gone in between. So touching, moving, copying or removing a plan prints nothing, unless that changes or ends a dispute.
- A plan that changes and keeps its revision is printed, with a warning.
- If several revisions of a bay arrive together, or within about 50 ms, only the newest may be printed.
- A revision is saved just before it's printed, and is remembered even if its file is removed. After a crash between the two, earlier ones are refused though it was never shown.
- A dispute escapes a path as the log does, such as `\x0a` for a line break, and sorts it in that form. It leaves off the quotes, and never cuts a path short.
- A partial or unreadable file, a link and a folder that can't be listed are each logged once, each time that they appear. While nothing changes, no log line is repeated, and no readable plan is read again.
- When a FOLDER can be listed again, the log says that its watch lost events.

Resuming:
- `--resume` leaves a bay out only if the last thing printed for it, in any run on this state folder, was the ordinary result of the very plan that its files now agree on. If that receipt is lost or damaged, the bay is printed again.
- Only the start leaves bays out. A bay whose newest plan turns up later, as when a partial file is finished, is printed even if an earlier run printed it.
- The files and copies of a plan that's left out get no log line of their own.
- A bay whose newest revision no file holds isn't counted in `left_out`.
- Repeating `--resume` changes nothing, and `--status` doesn't take it.

Asking for a status:
- If `--bays` is given more than once, all its lists count.
- A bay's result or dispute is given as the watcher last printed it.
- Asking brings the next scan forward, and can delay a result by up to 200 ms while planners save without a pause. Apart from what that scan finds, it makes the watcher print, log and check nothing.
- Asking opens no network port, never creates the state folder, and never keeps a watcher from starting. One who stalls or is killed holds up nobody else.
- In a status, a link is a `link` even if it's named like a plan. A FOLDER that can't be listed is written with a slash at its end, as in the log. The plan files that were known in a folder that can't be entered are `unreadable` too.
- If something is found to have moved while a status is being made, it's made again. After a second of that, NOT CLEAR is given as it stands, and may leave out a moving file or call its bay MISSING. CLEAR waits for a scan after which nothing is found to have moved, so there may be no answer.
- A watcher that can't make its socket logs that once, and tries again every 5 seconds. It makes the socket again within 5 seconds if it's removed.
