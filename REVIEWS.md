# Reviews

## 2027-01-07, at 626eb40
Two bugs, both seen in the built program. "Heavy 7" and "light 7" are TICKET.md's plans for voyage V's bay 12, and the command is `lashwatch --state state plans`.

### Bugs
**1. A new file that never had a closing marker is given a deleted file's result.**

Start with heavy 7 in plans/12.bay and light 7 in plans/old.bay, on ext4. The dispute is printed. Then run:

    mv plans/old.bay trash && rm trash && : > plans/20.bay

The right answer is that plans/20.bay is logged as partial, and that the dispute ends with bay 12's ordinary EXCEEDED. plans/old.bay is gone, and plans/20.bay is a new, empty file that has never held a plan (SPEC.md's rule about the marker, and rule 3 in NOTES.md). The program logs the partial file, but prints this, and gives it in a status too:

    V bay 12 revision 7: DISPUTED between 2 files
      plans/12.bay: EXCEEDED in 1 of 1 stack
        stack 1: weight 61000 kg (over 60000 kg), height 5182 mm
      plans/20.bay: OK, 1 stack within limits

Now remove plans/12.bay. No file has a plan for bay 12, so nothing should be printed, and a status should call it MISSING. The program prints `V bay 12 revision 7: OK, 1 stack within limits`, and a status counts the bay as OK. The verdict stays NOT CLEAR, since plans/20.bay is unchecked.

It happened whenever the new file got the deleted one's inode number, which was 5 of 6 tries. With heavy and light swapped, it also happened:
- With an invalid plan for another voyage as the new file (6 of 6).
- With a plain `rm`, 20 ms after plans/12.bay was saved with a comment added: `cp next plans/12.bay; sleep .02; rm plans/old.bay && : > plans/20.bay` (6 of 6). That `rm` with no save before it was handled rightly.
- With a plain removal that Linux doesn't report, and an invalid file made 200 ms later. This was at a path of 7,500 bytes, standing in for a network mount.

**2. The watcher exits when a FOLDER can't be listed for a while.**

Start with light 7 in plans/12.bay, and a second FOLDER too. Permissions have to apply to the watcher, so as root put `setpriv --bounding-set=-dac_override,-dac_read_search` before the command. Then run `chmod 311 plans`, which leaves the folder reachable but not listable. Later, run `chmod 755 plans`, and save heavy 8.

The right answer is one log line, `unchecked plans/: unreadable` in a status meanwhile, and then heavy 8's result. NOTES.md says that a folder that can't be listed is logged once and its plans are found once it can be, and "That goes for a FOLDER too, after the start." The program says `lashwatch: "plans": access is denied` and exits with 1, within 0.3 s of the first `chmod`. So heavy 8 is never printed, the other FOLDER is no longer watched, and `--status` finds no watcher. Modes 000 and 644 do the same. A folder below a FOLDER is handled rightly. The two simulated tests of "a FOLDER that can't be listed" expect the right answer, so they don't show what the built program does.

### For the owner to decide
README.md or NOTES.md allows each of these but the last. Each was tried, and could hurt.
1. **Results that nobody read are left out on resuming.** With 24 bays, one of them overweight, a run piped to `(sleep .5; head -1)` showed one OK. The next `--resume` printed nothing, with `left_out=24`.
2. **A tool that writes over the old text can get an overweight bay a CLEAR.** Partway through such a write to heavy 7, the watcher printed OK with a warning, and `--status` exited with 0. Reusing the file for bay 14's heavy 1 printed `bay 14 revision 7: OK`, and the real plan was then refused as stale.
3. **A write through a memory mapping can be missed.** A plan that was made overweight that way was still CLEAR 6 seconds later, with nothing logged.
4. **A restart can end a dispute with an OK.** If the heavy file is partial at the restart, the light one's OK is printed, with `--resume` too. The partial file is logged, and a status is NOT CLEAR.
5. **A dispute can end with an OK from a file that's now empty.** Empty the light file and remove the heavy one, and the light file's last valid plan is printed as OK. A status is NOT CLEAR.
6. **`--bays` drops a remembered bay that it doesn't name.** After overweight bay 12's file was removed, a plain status was NOT CLEAR, but `--bays 14` was CLEAR.
7. **The first `--resume` on a STATE from before that option prints every bay** (open question 3 in NOTES.md).
8. **A comment that ends in a lone CR hides the next line.** In a file whose other lines end in LF, `# deck`, a CR and container B's line made heavy 7 print OK, with nothing logged. Some editors show those as two lines. A file with only CRs is logged as partial.

### Tried, and found right
- About 2,900 random steps on real files in two FOLDERs, some given twice, against what was on the disk and what had been printed. They had saves, renames, copies, hard links, removals, moved folders and empty files, and restarts by SIGTERM, SIGINT and SIGKILL, with and without `--resume`.
- Four signals in the middle of printing 30,000 bays. Resuming lost none, and repeated at most one.
- Output that's full, closed or sent to a plan file in the FOLDER. State files that are cut short or removed. A state folder that's a link, is inside the FOLDER, or has a long or odd name.
- Names that aren't UTF-8, a pipe and a socket named like plans, and unreadable files and subfolders. Folders and links that come and go without a pause, and 300 stalled askers.
- Numbers at and beyond 2^63 − 1, a stack at its limit, voyages made of punctuation, UTF-16, two plans in one file, and a marker in mid-file.
- A million stacks that are over, and 5,000 revisions of one bay. Moving or removing 5,000 bays took under a second. The slowest case was 13 s, to remove 40,000 bays beside 40,000 partial files.

A real network mount and a real power failure weren't tried.

## 2027-01-07, second review, at d1fcf4f
Three more bugs, all seen in the built program. The plans, the command and the use of setpriv are as above. The first review's findings weren't tried again, and no code has changed since.

### Bugs
**1. A lease on one plan file stops the whole watcher for 45 seconds, with nothing logged.**

A file server on the same machine, such as Samba with kernel oplocks, takes a Linux lease on a file that a planner has open. It can't give it up promptly if that planner's machine has gone quiet. Start on the FOLDERs plans and b, with light 7 in plans/12.bay and bay 14's light 1 in b/14.bay. This stands in for the server:

    python3 -c 'import fcntl, os, signal, time
    signal.signal(signal.SIGIO, signal.SIG_IGN)
    file = os.open("plans/12.bay", os.O_RDWR)
    fcntl.fcntl(file, fcntl.F_SETLEASE, fcntl.F_WRLCK)
    os.utime(file)
    time.sleep(60)' &

A second later, save bay 14's heavy 2 as b/14.bay, and ask V.

The right answer is bay 14's EXCEEDED at once, and an answer of NOT CLEAR. README.md gives every change 10 seconds, and none of its exceptions applies: the disk is local, Linux reports the save, and scans are quick. NOTES.md has a file that can't be read logged and tried again. The program printed the result after 44 seconds, when Linux broke the lease. It logged nothing, and `--status` gave up after 10 seconds and exited with 1. Writing to the leased file held it up too. No real Samba server was tried.

**2. A renamed file disputes a new, empty file at its old name, which then gets an OK.**

Start with light 7 in plans/12.bay. Run this, and a second later save heavy 7 as plans/draft.bay:

    mv plans/12.bay plans/draft.bay && : > plans/12.bay

The right answer is heavy 7's ordinary EXCEEDED, with a warning. Only one file has ever had a plan. NOTES.md says that a rename takes the plan along, and rule 3 forbids a result from a file with no marker. It does let a partial file hold the plan of one that it replaces, but this one wasn't replaced: it's still in the FOLDER, and the watcher logged it under its new name. The program prints:

    V bay 12 revision 7: DISPUTED between 2 files
      plans/12.bay: OK, 1 stack within limits
      plans/draft.bay: EXCEEDED in 1 of 1 stack
        stack 1: weight 61000 kg (over 60000 kg), height 5182 mm

Now remove plans/draft.bay. Nothing should be printed, and a status should call the bay MISSING. The program prints `V bay 12 revision 7: OK, 1 stack within limits`, and a status counts the bay as OK. The verdict stays NOT CLEAR, since plans/12.bay is unchecked.

The false dispute came in 15 of 15 tries with up to 40 ms between the two commands, and in none of 10 with 70 ms or more. Unlike the first review's bug 1, it needs no reused inode number: both files exist at once.

**3. A link that takes a plan file's place is given that file's result.**

Start with heavy 7 in plans/12.bay and light 7 in plans/old/12.bay. The dispute is printed. Settle it by pointing the backup at the real plan:

    ln -sf ../12.bay plans/old/12.bay

The right answer is that the link is logged, and that the dispute ends with heavy 7's ordinary EXCEEDED. The light file has been removed, and NOTES.md passes a plan on only to a replacement that's partial or invalid. That's what the program does for `rm`, 200 ms, and then `ln -s`. After `ln -sf` it logs the link and prints nothing. A status still has the dispute, with `plans/old/12.bay: OK, 1 stack within limits` for a link that leads to the overweight plan.

Now remove plans/12.bay, which leaves only a dangling link. Nothing should be printed, and the bay should be MISSING. The program prints `V bay 12 revision 7: OK, 1 stack within limits`, and a status counts the bay as OK. The verdict stays NOT CLEAR, since the link is unchecked.

### For the owner to decide
Each was tried, and could hurt.
1. **`--status V --status W` answers for W alone.** It exited with 0 while V had an overweight bay, and didn't mention V. Repeating `--bays` counts every list, so a script's author could expect the same here.
2. **If the log can't be written, plans are refused in silence.** With standard error on a full device, or on a pipe whose reader had gone, the watcher carried on. An invalid revision 8 left revision 7's OK as the last word. A status was NOT CLEAR.
3. **A dispute can end with an OK while the overweight file is only out of reach.** Move the heavy file into a subfolder that the watcher may not read, and the light file's OK is printed, with no new log line. A status is NOT CLEAR.
4. **A disputing file that keeps moving ends the dispute for a moment,** as NOTES.md allows. Renamed between two folders without a pause, the heavy file let an OK be printed 10 times in 15 seconds. With 5 ms between moves it never did. None of 41 statuses was CLEAR.
5. **A subfolder can lose its prompt results, even once it's readable.** Run `chmod 644 plans/v; sleep .5; mkdir plans/v/aft; sleep .5; chmod 755 plans/v`, with the `mkdir` done as root. Every later save in plans/v/aft waited for a scan, up to 5 seconds. A heavy 11 that stood there for 2 seconds before light 12 was neither printed nor logged. README.md doesn't list this among the changes that go unreported.
6. **One file that's too large for memory ends the watcher, and keeps it from starting again.** After `truncate -s 1T plans/x.bay`, it says only `stopped: Memory`, and exits with 102. It doesn't name the file, and a restart prints no bay. A 2 GB file took 2 GB, and was logged as partial.
7. **An asker can use up the watcher's memory.** Sending 1 GB with no line break took 1 GB, in about a second. Only someone who may write to the socket can do it.
8. **The FOLDERs can't be "any number".** The 1,025th stopped it at the start with `too many files are open`, on a machine whose fs.inotify.max_user_instances is 1,024. Linux's default for that is 128.

### Tried, and found right
- About 25,000 random steps on real files, in bursts with little or no pause. They had swaps of files and folders, hard and symbolic links, hidden folders, folders named like plans, and changes of permissions. After each burst, the links and partial files were removed and the permissions mended. The status and each bay's last result then always matched the disk. Only gap 5's delay turned up.
- A real overflow of Linux's event queue, with a partial, disputing file moved and a new folder made meanwhile.
- FOLDERs that are links, hidden, oddly spelled or not UTF-8, and 200 of them. Odd file names, file times from −2^62 to 2^63 − 1 seconds, and folders 1,500 deep.
- A paused terminal, and a slow reader of 15,000 log lines. No line was lost.
- Malformed questions and command lines. An asker whose output is closed or full, or that gets a signal, never exited with 0. With 1,500 stalled askers and 1,024 open files allowed, results were still printed, though another asker got no answer.
- Asking while another voyage is saved by renames 50 times a second. A status took about a second beside 400,000 other files, and removing 20,000 folders of plans took under 2.
- 16,000 saves and 1,600 askers, half of them killed. Memory and open files stayed level.

A real network mount and a real power failure still haven't been tried.
