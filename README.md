# Lashing Check Watcher
While a vessel loads, stowage planners keep editing its bay plans. A lashing officer leaves this program running on their folders. Whenever a bay's plan changes, it adds up that bay's stacks and prints those that exceed the bay's weight or height limit. It skips half-written files, and never goes back to an older revision of a bay. You can also ask it whether a vessel is clear to sail. It runs on Linux.

## Running it
These commands build it, write a plan and watch that plan's folder:

    stet release -o out/lashwatch
    mkdir -p plans
    cat > plans/12.bay <<'END'
    voyage AURORA-041E
    bay 12
    revision 7
    limits 60000kg 7800mm
    # On deck
    container MSKU1234565 stack 1 30480kg 2591mm
    container TGHU7654321 stack 1 30100kg 2896mm
    container CMAU2468024 stack 2 4100kg 2591mm
    end 7
    END
    out/lashwatch --state state plans

It reports each bay once at the start, and then each bay that changes, until you stop it:

    AURORA-041E bay 12 revision 7: EXCEEDED in 1 of 2 stacks
      stack 1: weight 60580 kg (over 60000 kg), height 5487 mm

A bay with no such stack gets one line that says OK. **Keep standard error in view too,** since that's where it logs partial files, stale revisions and plans that are invalid or unreadable.

`--state` names the folder in which it remembers each bay's newest revision. After that come the folders to watch, which this page calls the FOLDERs. Most changes are reported at once. The watcher also scans every 5 seconds, so one that Linux doesn't announce, as on a network mount, is dealt with within 10. Read [Limits](#limits) before you rely on it.

It exits with 2 for a wrong command line, such as one that repeats `--state` or `--status`. It exits with 1, and says why, in these cases:
- A FOLDER is missing or can't be listed at the start. If one can't be listed later, that's only logged, and it's caught up with within 10 seconds of being listable again.
- A FOLDER or the state folder goes away, is replaced or can't be reached.
- The output or the state can't be written, or the state is damaged or in use by another watcher.

## Plan files
A plan is a file whose name ends in `.bay`, at any depth below a FOLDER. It has the four header lines shown above, in that order, and then a line for each container. Its last line is the closing marker, which is `end`, one space and the revision again. The voyage and bay lines say which bay it's for, whatever its name or folder. **A planner's tool should empty a file before it writes, or save by a rename.**

The voyage is one word of ASCII, and numbers are whole, from 0 to 2^63 − 1. A line ends in LF or CR LF. Above the marker, blank lines are skipped, and so are comments, which begin with `#`. A comment in which anything but blank space follows a CR is invalid, since some editors show that as another line.

If a planner types revision 700 for 7, later revisions are refused as stale. Either carry on from 701, or stop the watcher and mend the number in the plan and in the state folder's revisions.json. There, revision 7 of voyage V's bay 12 is written `[{"voyage":"V","number":12},7]`.

## Disputes
A bay is disputed while two or more files hold different plans for its newest revision. In place of its result, you get each of those files with its own:

    V bay 12 revision 7: DISPUTED between 2 files
      plans/12.bay: EXCEEDED in 1 of 1 stack
        stack 1: weight 61000 kg (over 60000 kg), height 5182 mm
      plans/old/12.bay: OK, 1 stack within limits

It's printed again when those files or their plans change. Plans agree if they have the same limits, and the same stacks, weights and heights in the same order. Comments and container IDs don't count.

To end a dispute, remove or correct the wrong files, or save a higher revision. The ordinary result is then printed once, unless no file is left. A file that turns partial, invalid or unreadable keeps its last valid plan for the rest of the run, so that ends no dispute.

## Clear to sail
While the watcher runs, you can ask it about one voyage from another terminal or a script:

    out/lashwatch --state state --status AURORA-041E --bays 12,14

It scans the folders first, so the answer takes in the changes made before you asked:

    AURORA-041E bay 12 revision 7: EXCEEDED in 1 of 2 stacks
      stack 1: weight 60580 kg (over 60000 kg), height 5487 mm
    AURORA-041E bay 14: MISSING
    AURORA-041E: NOT CLEAR (bays OK: 0 of 2, unchecked: 0)

- **It lists the bays** that some file holds a plan for, and those in `--bays`. Without `--bays`, it also lists every bay that it remembers for the voyage. A bay is MISSING unless some file holds its newest revision, and the line gives that revision if there is one, as in `V bay 16 revision 2: MISSING`.
- **It lists anything that may hide a plan,** in a line such as `unchecked plans/20.bay: partial`. That's a plan file that's `partial` or `invalid`, a plan file or folder that's `unreadable`, or any `link`. These count against every voyage, since there's no sure telling whose they are.
- **The verdict is CLEAR** if there's at least one bay, every bay is OK and nothing is unchecked. A disputed bay isn't OK.

It exits with 0 for CLEAR and 3 for NOT CLEAR. If no watcher is running there, or no whole answer comes within 10 seconds, it says so on standard error, prints nothing and exits with 1. Questions go through the Unix socket status.sock in the state folder, so ask on the watcher's machine, as a user who may write to that socket.

## Resuming
To restart without repeating what you've already seen, add `--resume`:

    out/lashwatch --state state --resume plans

At the start, it leaves out each bay whose newest plan was printed by an earlier run on that state folder, whether as OK or as EXCEEDED. It logs how many, as in `info: resumed left_out=1`, and a status still includes them. You still get new bays, higher revisions, plans that changed without a new revision, every dispute, and the result of a dispute that has ended.

It goes by reported.jsonl in the state folder, to which every run adds a receipt just after it prints a result. To see everything again, start without `--resume`.

## Limits
### An OK can mislead
- If a tool writes over a plan's old text, the old marker stays until the end. Until the revision line changes, a mix of the two versions passes as finished, so an overweight bay can be OK, and its vessel CLEAR, until the write ends.
- If such a tool reuses the file for another voyage or bay, that one can be given the old revision number. Its real plans are then refused as stale, with that number in the log as `newest`. Let the tool finish, and mend it as you would a mistyped revision.
- A dispute can end in an OK if the overweight file is partial at a restart or moves into an unreadable folder. That OK can be the last valid plan of a file that's now empty. A status is NOT CLEAR. The same can happen during a save that first removes the file, or renames it to a backup.
- A disputing file that's renamed without a pause can escape every search, which ends the dispute for a moment. Something that keeps moving can be left out of a status in the same way.
- A partial, invalid or unreadable file keeps its plan through a rename only if the watcher is sure that it's the same file. That takes the same inode number and creation time. If the disk doesn't record that time, or the file couldn't be opened, it takes the size and modification time that the file was last seen with. Otherwise it holds no plan until it's valid again, which can end a dispute. On any disk, a file that's in no dispute can lose its plan if it's emptied and renamed within about 50 ms. Either way it's logged and unchecked.
- If Linux doesn't report that a file was removed or moved out, an unfinished file that's made under its name looks like a save, and is given its plan.
- A status shows a bay that nobody has planned only if `--bays` names it. With `--bays`, it drops a bay whose files are gone unless that's named too, even if it was overweight.

### A change can be late or missed
Linux doesn't report another machine's saves on a network mount, a save through a hard link from outside the FOLDERs, or one at a very long path. Only a scan finds those, and a scan doesn't read the files.
- Such a change is missed if it leaves the file's size, inode number, modification time and change time as they were. That can happen to a second save within one tick of the disk's clock (up to 2 seconds), or to a write through a memory mapping, and a status can then be a false CLEAR. Touch the file to have it read.
- A version that's overwritten or removed before the next scan is never seen.
- A change is late for as long as a network mount shows the old details. NFS keeps them for up to a minute, unless it's mounted with an option such as `actimeo=1`.
- Changes are late if a scan takes more than about 4 seconds, or if tens of thousands of files change beside as many partial ones. A mount that hangs holds up every folder.
- A folder that's made inside one that can't be entered is only scanned from then on, so its results come up to 5 seconds late.
- If the watcher may enter a FOLDER but neither list nor write it, the plans there count as unreadable too.
- If a file server holds a Linux lease on a plan, the watcher asks for it back and waits up to 2 seconds. The file then counts as unreadable, and is read within 10 seconds of being free. Don't let a file server share the state folder, since a lease on revisions.json holds up every result until Linux breaks it.

### Output can go unseen, or be repeated
- If the log can't be written, refusals go unseen.
- A result counts as printed once it's written to standard output, so `--resume` leaves it out even if nobody read it.
- After a kill, `--resume` can repeat the result that was being printed, and after a power failure the last batch. A state folder from before `--resume` existed has no receipts, so its bays are printed once more.

### The machine sets some limits
- A plan file has no size limit, but it's read whole into memory, and stays there once it's finished. One that's too large for memory stops the watcher with exit code 102, without naming the file.
- Each FOLDER takes one of the user's inotify instances, and the watcher won't start if there are too few. Linux's default for fs.inotify.max_user_instances is 128.
- Someone who may write to the socket can use up the watcher's memory with an endless question. Enough stalled askers can use up its open files, so that others get no answer.
- The socket can't be made on some disks, or if the state folder's path begins with `..` and is over 91 bytes long. The watcher then logs that and goes on watching, but can't be asked. For a long path, give the absolute one.

## What's proved
The compiler proves each group of rules below for one step of the work. That the steps are joined up rightly is only tested.

Checking a plan:
- A file is accepted exactly if it follows the format above and ends with the marker of its own revision. The plan has that file's voyage, bay, revision, limits and containers.
- Every plan that's checked comes from one whole read of a file that was accepted.
- A reported stack's weight and height are the exact sums of its containers', and adding them up can't overflow.
- A result lists every stack that's over a limit, once and in order, and no other. Results and disputes are printed in the forms shown above.

Revisions:
- In a run, once a revision of a bay has been printed, no earlier one is.
- A run starts from the saved revisions, and starts afresh only if their file is missing. Each revision is saved to that file before it's printed, and a save forgets none.
- A bay's newest revision is always one that was loaded, or that one of its plans had.

Reading files, given what Linux reports and what a scan finds:
- A plan file is read afresh if Linux reports a change to it, or if a scan shows that it has come, gone or changed. Otherwise it's read again only if its folder changed, events were lost, it was unreadable, or a look at it can't show that it's unchanged.
- A valid plan counts as changed exactly if its file differs from when it was last finished.
- A file that gives no plan is gone, partial, invalid or unreadable, and a read never calls it gone for being one of the others. It's logged when it becomes partial or unreadable, and so is a folder that Linux reports as unreadable.
- A path goes on holding a plan until its file is taken to have left, or another file is found there.

Results, given which plan each file holds:
- An ordinary result is printed only if every file with the bay's newest revision holds that plan. A dispute is printed only if two of those files differ, and it lists each of them with its own result.
- A bay whose files are known to have changed is printed, once, exactly if some file holds its newest revision, and the plan or the dispute differs from the bay's last one. Otherwise a line is logged, if any of its files is new or changed. A failure to save or print cuts this short.

Resuming, given the receipts and which plan each file holds:
- A bay is left out only with `--resume`, and only if some file holds its remembered revision, none holds a higher one, and those that hold it agree on the plan whose fingerprint is on its receipt. It then counts as printed with that plan.
- A receipt is added only for a plan whose result has just been printed.

A status, given which plan each file holds and what's known to be wrong in each folder:
- It lists just the bays described above, once each and in order, in the form shown above.
- Each result in it is one that this run printed or left out, for the bay's newest revision, which some file still holds. No revision in it is earlier than one that was printed.
- It says CLEAR exactly if it has a bay, each bay has an ordinary result with no stack over, and nothing is known to be unchecked. A file that a read finds partial, invalid or unreadable becomes unchecked.
- `--status` prints the watcher's answer and nothing else, and exits with 0 only if that answer is marked CLEAR.

The watcher also checks as it runs that each FOLDER's path, and the state folder's, still leads to the same folder, and that no other watcher has that state. It's proved that no batch of reports and scans is accepted without the check of the FOLDERs, except for a path that's denied on its way through a FOLDER.

## What's only tested
The tests run the whole watcher on a simulated machine, and compare it with a simple model on generated saves, renames, removals and restarts. Scripts also run it on a real disk. Network mounts, file servers and power failures are only simulated.

**Which plan each file holds is only tested.** That includes telling a renamed file from a new one or a save, counting a file once, and finding which bays have changed. So it isn't proved that a result belongs to the file that it's shown for, or that every file is counted.

These rules are only tested too:
- The watch and the scans find every change to a plan in time, and the watcher outlasts a lease or a FOLDER that can't be listed.
- The main loop passes every change on to be checked. The watcher exits on a failure, or if another has its state.
- The state survives a kill or a power failure, and the next run finds it.
- Receipts are written, withdrawn and read back when they should be, and a fingerprint covers the whole plan. `--resume` leaves out every bay that it can, and only at the start.
- A status is up to date, even while files move, and trouble stays unchecked until it's over.
- Each link, unlistable folder and new version of an invalid plan is logged once. The log and the unchecked lines have the right words, and paths are in order and safe to print.
- The command line is read rightly, and the socket carries each question and its answer.

The largest tests have 5,000 bays, a dispute between 5,000 files, and a bay of a million containers.

## Working on it
`stet prove --thorough` proves the claims, and `stet test --thorough --scripts` runs the tests. Start reading at src/watcher.stet, which joins the parts. The tests of the whole program are in src/scenes, with a file for each group of rules, and the scripts are in test/. NOTES.md has the rules that must always hold, and the finer ones that this page leaves out.
