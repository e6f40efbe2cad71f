# Reviews

## 2027-01-07, at 626eb40
Two bugs, both seen in the built program. "Heavy 7" and "light 7" are TICKET.md's plans for voyage V's bay 12, and the command is `lashwatch --state state plans`.

### Bugs
**1. A new file that never had a closing marker is given a deleted file's result.**

Start with heavy 7 in plans/12.bay and light 7 in plans/old.bay, on ext4. The dispute is printed. Then run:

    mv plans/old.bay trash && rm trash && : > plans/20.bay

The right answer is that plans/20.bay is logged as partial, and that the dispute ends with bay 12's ordinary EXCEEDED. plans/old.bay is gone, and plans/20.bay is a new, empty file that has never held a plan (SPEC.md's rule about the marker, and rule 3 in NOTES.md). The program logs the partial file, but prints this, and gives it in a status too:

    V bay 12 revision 7: DISPUTED between 2 files
      plans/12.bay: EXCEEDED in 1 of 1 stack
        stack 1: weight 61000 kg (over 60000 kg), height 5182 mm
      plans/20.bay: OK, 1 stack within limits

Now remove plans/12.bay. No file has a plan for bay 12, so nothing should be printed, and a status should call it MISSING. The program prints `V bay 12 revision 7: OK, 1 stack within limits`, and a status counts the bay as OK. The verdict stays NOT CLEAR, since plans/20.bay is unchecked.

It happened whenever the new file got the deleted one's inode number, which was 5 of 6 tries. With heavy and light swapped, it also happened:
- With an invalid plan for another voyage as the new file (6 of 6).
- With a plain `rm`, 20 ms after plans/12.bay was saved with a comment added: `cp next plans/12.bay; sleep .02; rm plans/old.bay && : > plans/20.bay` (6 of 6). That `rm` with no save before it was handled rightly.
- With a plain removal that Linux doesn't report, and an invalid file made 200 ms later. This was at a path of 7,500 bytes, standing in for a network mount.

**2. The watcher exits when a FOLDER can't be listed for a while.**

Start with light 7 in plans/12.bay, and a second FOLDER too. Permissions have to apply to the watcher, so as root put `setpriv --bounding-set=-dac_override,-dac_read_search` before the command. Then run `chmod 311 plans`, which leaves the folder reachable but not listable. Later, run `chmod 755 plans`, and save heavy 8.

The right answer is one log line, `unchecked plans/: unreadable` in a status meanwhile, and then heavy 8's result. NOTES.md says that a folder that can't be listed is logged once and its plans are found once it can be, and "That goes for a FOLDER too, after the start." The program says `lashwatch: "plans": access is denied` and exits with 1, within 0.3 s of the first `chmod`. So heavy 8 is never printed, the other FOLDER is no longer watched, and `--status` finds no watcher. Modes 000 and 644 do the same. A folder below a FOLDER is handled rightly. The two simulated tests of "a FOLDER that can't be listed" expect the right answer, so they don't show what the built program does.

### For the owner to decide
README.md or NOTES.md allows each of these but the last. Each was tried, and could hurt.
1. **Results that nobody read are left out on resuming.** With 24 bays, one of them overweight, a run piped to `(sleep .5; head -1)` showed one OK. The next `--resume` printed nothing, with `left_out=24`.
2. **A tool that writes over the old text can get an overweight bay a CLEAR.** Partway through such a write to heavy 7, the watcher printed OK with a warning, and `--status` exited with 0. Reusing the file for bay 14's heavy 1 printed `bay 14 revision 7: OK`, and the real plan was then refused as stale.
3. **A write through a memory mapping can be missed.** A plan that was made overweight that way was still CLEAR 6 seconds later, with nothing logged.
4. **A restart can end a dispute with an OK.** If the heavy file is partial at the restart, the light one's OK is printed, with `--resume` too. The partial file is logged, and a status is NOT CLEAR.
5. **A dispute can end with an OK from a file that's now empty.** Empty the light file and remove the heavy one, and the light file's last valid plan is printed as OK. A status is NOT CLEAR.
6. **`--bays` drops a remembered bay that it doesn't name.** After overweight bay 12's file was removed, a plain status was NOT CLEAR, but `--bays 14` was CLEAR.
7. **The first `--resume` on a STATE from before that option prints every bay** (open question 3 in NOTES.md).
8. **A comment that ends in a lone CR hides the next line.** In a file whose other lines end in LF, `# deck`, a CR and container B's line made heavy 7 print OK, with nothing logged. Some editors show those as two lines. A file with only CRs is logged as partial.

### Tried, and found right
- About 2,900 random steps on real files in two FOLDERs, some given twice, against what was on the disk and what had been printed. They had saves, renames, copies, hard links, removals, moved folders and empty files, and restarts by SIGTERM, SIGINT and SIGKILL, with and without `--resume`.
- Four signals in the middle of printing 30,000 bays. Resuming lost none, and repeated at most one.
- Output that's full, closed or sent to a plan file in the FOLDER. State files that are cut short or removed. A state folder that's a link, is inside the FOLDER, or has a long or odd name.
- Names that aren't UTF-8, a pipe and a socket named like plans, and unreadable files and subfolders. Folders and links that come and go without a pause, and 300 stalled askers.
- Numbers at and beyond 2^63 − 1, a stack at its limit, voyages made of punctuation, UTF-16, two plans in one file, and a marker in mid-file.
- A million stacks that are over, and 5,000 revisions of one bay. Moving or removing 5,000 bays took under a second. The slowest case was 13 s, to remove 40,000 bays beside 40,000 partial files.

A real network mount and a real power failure weren't tried.
