# Notes

## Open questions
- **What do the planners' tools write?** SPEC.md gives no file format, so the program has its own, which README.md describes.
- **Does "ever" reach across restarts?** It's taken to, so the newest reported revision of each bay is saved. As every vessel has a bay 12, a plan also names its voyage, and each voyage's revisions are kept apart.
- **Should a restart check unchanged bays again?** It does: a run begins by reporting every bay once. Otherwise the officer would start with an empty screen, and a result that a crash cut off would never be shown.
- **What if a plan changes and keeps its revision number?** It's checked and printed, with a warning in the log. It isn't an earlier revision, and it may have a new overweight stack.
- **Does any tool write over a plan without emptying it first?** It's taken that none does, since SPEC.md calls a file finished once it ends in its marker. If one does, and pauses, a mix of two versions is checked. With an unchanged revision, an overweight bay can show as OK until the write ends. If the file is being reused for another voyage or bay, that bay can take on the old revision number, and its real plans are then refused as stale. The watcher could wait for the file to be closed, but that would hold up a tool that keeps it open. A checksum in the marker would settle it.
- **Can two files hold different plans for one revision of a bay?** SPEC.md has one file per bay, so the program just prints whichever it read last, with a warning. So a backup that's OK can be printed after the real plan that's EXCEEDED: at a restart, or when the backup or its folder is moved or copied. Removing the backup doesn't print the real plan again. The alternative is to call such a bay disputed until one file is left.

## Rules that must always hold
1. A stack's reported weight is the sum of its containers' declared weights, however many there are.
2. I'm shown every stack that's over its bay's weight or height limit, and no other.
3. I never see a result from a file that doesn't end with its closing marker.
4. Once I've seen revision n of a bay, I never see an earlier one, even after a restart.
5. While the watcher runs, a bay whose file didn't change isn't checked again.
6. No finished plan is passed over in silence, however it was saved, within the limit that README.md gives: I get its result, or the log says why not.

## Other rules
- A stack that's exactly at a limit is within it.
- Every container line counts, even if its ID is repeated.
- A plan with one invalid line gives no result at all, and its revision doesn't count.
- A voyage's case and a number's leading zeros are ignored. So are CR LF line ends, a byte-order mark, and blank space after the marker.
- The case of `.bay` is ignored. Files and folders whose names begin with a dot are left out.
- Links below a FOLDER aren't followed. A link named like a plan is logged as unreadable, and any other as skipped.
- If a FOLDER's path stops leading to the folder that's watched, as when a folder above it is moved, or if the path can't be looked up, the watcher says so and exits within about 5 seconds.
- It does the same if the state folder is removed, moved or replaced.
- A file that can't be read is logged once, and tried again every 5 seconds.
- While nothing changes, nothing is printed, no log line is repeated, and no readable plan is read again.
- A folder that can't be listed is logged once, and its plans are found once it can be. That goes for a FOLDER too, after the start.
- A partial file is logged once, and not at each write.
- Touching, moving or copying a plan, or saving it unchanged, prints nothing, unless another file disputes its revision (see above). Nor does removing one, and its bay's newest revision is still remembered.
- If several revisions of a bay arrive together, or within about 50 ms, only the newest may be printed.
- A revision is saved just before it's printed. After a crash between the two, earlier ones are refused though it was never shown.
