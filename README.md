# Lashing Check Watcher
Watches the planners' folders while a vessel loads. When a bay's plan changes, it adds up that bay's stacks and prints those that exceed the bay's weight or height limit. You can also ask it whether a vessel is clear to sail. It runs on Linux.

Build it with `stet release -o out/lashwatch`, and give it a folder for its state and any number to watch:

    mkdir -p plans
    cat > plans/12.bay <<'END'
    voyage AURORA-041E
    bay 12
    revision 7
    limits 60000kg 7800mm
    # On deck
    container MSKU1234565 stack 1 30480kg 2591mm
    container TGHU7654321 stack 1 30100kg 2896mm
    container CMAU2468024 stack 2 4100kg 2591mm
    end 7
    END
    out/lashwatch --state state plans

It reports each bay once at the start, and then each bay that changes, until you stop it:

    AURORA-041E bay 12 revision 7: EXCEEDED in 1 of 2 stacks
      stack 1: weight 60580 kg (over 60000 kg), height 5487 mm

A bay with no such stack gets one line that says OK. **Keep standard error in view too:** partial files, stale revisions and plans that are invalid or unreadable are logged there.

It exits with 2 for a wrong command line, such as one that repeats `--state` or `--status`. It exits with 1 if a FOLDER is missing, if a FOLDER or the state folder goes away, is replaced or can't be reached, if its output or state can't be written, or if the state is damaged or in use by another watcher. A FOLDER that can't be listed stops it only at the start. Later, it's logged once and counts as unchecked, and is caught up with within 10 seconds of being listable again.

## Resuming
To restart without repeating what you've already seen, add `--resume`:

    out/lashwatch --state state --resume plans

At the start, it leaves out each bay whose newest plan has already been reported, as OK or as EXCEEDED. Any earlier run on that state folder counts, with or without `--resume`, however it was stopped. It prints the other bays as usual, and then logs how many it left out:

    info: resumed left_out=478

A bay whose newest revision no file holds isn't counted. From then on it works as usual, and a bay that was left out counts as printed. `--status` gives the same answer as after a plain start, and doesn't take `--resume` itself.

Besides new bays and higher revisions, you still get:
- A plan that has changed without a new revision, with a warning.
- Every dispute, and the ordinary result of a bay whose dispute has ended.
- A result that the last run didn't get as far as printing.

Just after it prints a result, the watcher adds a receipt for that plan to reported.jsonl in the state folder. Only a plan with a receipt is left out. So a kill can make it repeat the one result that was being printed, and a power failure the last batch. **A state folder from before `--resume` existed has no receipts, so its bays are printed once more.** A result counts as printed once it's written to standard output, even if nobody read it. To see everything again, start without `--resume`.

## Clear to sail
Ask the watcher that's running on a state folder about one voyage, by hand or from a script:

    out/lashwatch --state state --status V --bays 12,14,16,18

    V bay 12 revision 7: EXCEEDED in 1 of 1 stack
      stack 1: weight 61000 kg (over 60000 kg), height 5182 mm
    V bay 14 revision 3: OK, 1 stack within limits
    V bay 16 revision 2: MISSING
    V bay 18: MISSING
    unchecked plans/20.bay: partial
    V: NOT CLEAR (bays OK: 1 of 4, unchecked: 1)

- **The bays** are those that some file holds a plan for, and those in `--bays`. Without `--bays`, every bay that's remembered for the voyage is listed too. **A bay that nobody has planned shows only if you name it.** If a file holds a bay's newest revision, you get its result or dispute as the watcher last printed it. Otherwise it's MISSING.
- **What's unchecked** is anything in the FOLDERs that may hide a plan: a plan file that's `partial` or `invalid`, a plan file or folder that's `unreadable`, and any `link`. **These count against every voyage,** since there's no sure telling whose they are. Such a file still holds its last valid plan.
- **The verdict** is CLEAR if there's at least one bay, every bay is OK and nothing is unchecked. A disputed bay isn't OK.

It exits with 0 for CLEAR, 3 for NOT CLEAR, and 2 for a wrong command line. If no watcher is running there, or no whole answer comes within 10 seconds, it prints nothing, says so on standard error, and exits with 1.

The watcher scans the folders before it answers, and prints and logs what it finds as usual. So the answer takes in every change made before you asked, within the limit under "Which changes are seen". If it finds that something has moved meanwhile, it scans again before it says CLEAR. Only something that keeps moving, so that one scan after another misses it, can be left out.

Questions go through the Unix socket status.sock in the state folder, so ask on the watcher's machine, as a user who may write to that socket. No network port is opened. If the watcher can't make the socket, it logs that and goes on watching, but can't be asked. That happens on a disk that can't hold sockets, or if the state folder's path begins with `..` and is over 91 bytes long. For that, give its absolute path.

## Disputes
A bay is disputed while two or more files, in any FOLDERs, hold different plans for its newest revision. In place of its result, you get each of those files with its own:

    V bay 12 revision 7: DISPUTED between 2 files
      plans/12.bay: EXCEEDED in 1 of 1 stack
        stack 1: weight 61000 kg (over 60000 kg), height 5182 mm
      plans/old/12.bay: OK, 1 stack within limits

It's printed again when those files or their plans change. Plans agree if they have the same limits, and the same stacks, weights and heights in the same order. Comments and container IDs don't count.

To end a dispute, remove or correct the wrong files, or save a higher revision. The ordinary result is then printed once, unless no file is left. A file that turns partial, invalid or unreadable keeps its last valid plan for the rest of the run, so that ends no dispute.

**A rename takes a file's plan along, within a limit.** A partial, invalid or unreadable file under a new name holds a plan only if the watcher is sure that it's the file that held it. It needs the same inode number, and the same creation time. If the disk doesn't record that time, or the file couldn't be opened, it needs the size and modification time that it was last seen with. So there, a file that's written and renamed before the watcher looks holds no plan until it's valid again, which can end a dispute. On any disk, that can happen to a file that's in no dispute, if it's emptied and renamed within about 50 ms. Such a file is still logged and unchecked.

A new file that has never been finished holds no plan, unless a save renamed it over the file that did. One that's made after the old file was renamed or removed holds none. But if Linux didn't report that, and the old file isn't found under a new name, the watcher can't tell it from such a save.

## Plan files
A plan is a file whose name ends in `.bay`, at any depth below a FOLDER. It has the four header lines above, in that order, then a line for each container, and last the closing marker: `end`, one space and the revision again. Since the marker repeats the revision, a file that's half overwritten by the same bay's next revision doesn't pass as finished.

**A planner's tool should empty a file before it writes, or save by a rename.** If it writes over the old text, the old marker stays until the end. So until the revision line changes, a mix of the two versions passes as finished, and is checked. That can do two kinds of harm:
- **A false OK that passes.** An overweight bay can show as OK until the write ends.
- **A wrong revision that stays.** If the file is being reused for another voyage or bay, that one can be given the old revision number. Its real plans are then refused as stale, with the number in the log as `newest`. To recover, let the tool finish, stop the watcher, set that voyage and bay's number in revisions.json to its real revision, and start the watcher again. Or have the planner carry on from a number above `newest`.

A plan file has no size limit. Each is read whole into memory, and stays there once it's finished.

A line ends in LF or CR LF. **A CR by itself doesn't end a line,** though some editors show it as if it did. Above the marker, blank lines are skipped, and so are comments, which are lines that begin with `#`. But a comment in which anything but blank space follows a CR is an invalid line, since it may hide a container.

Numbers are whole, from 0 to 2^63 − 1. The voyage is one word of ASCII that names the vessel's call. The voyage and bay lines say which bay a file is for, whatever its name or folder.

The newest revision of each bay is kept in revisions.json in the state folder, in entries such as `[{"voyage":"V","number":12},7]` for revision 7 of bay 12. If a planner types 700 for 7, either carry on from 701, or stop the watcher and mend the number in that file and in the plan.

## Which changes are seen
Linux reports most changes at once. It doesn't report another machine's saves on a network mount, a save through a hard link from outside the folders, or one at a very long path. So the watcher also scans the folders every 5 seconds, without reading the files. A plan file that appears, goes, is replaced, or changes its size or modification time is dealt with within 10 seconds.

**That's the limit.** If Linux doesn't report a change:
- It's missed if it leaves the file's size, inode number, modification time and change time all as they were. That can happen to a second save of the same size within one tick of the disk's clock (up to 2 seconds on some disks), or to a write through a memory mapping. Touch the file to have it read.
- A version that's overwritten or removed before the next scan is never seen.
- It's late for as long as a network mount shows this machine the old details. NFS keeps them for up to a minute, unless it's mounted with an option such as `actimeo=1`.
- It's late if scanning all the folders takes more than about 4 seconds. A mount that hangs holds up every folder.

A file server may take a Linux lease on a plan that a planner has open. The watcher asks for it back, and waits up to 2 seconds. After that the file is unreadable like any other: it's logged once, is unchecked and keeps its last valid plan. It's read within 10 seconds of being free. **Don't let a file server share the state folder:** a lease on revisions.json holds up its save, and so every result, until Linux breaks it.

## What's proved
Each group of rules is proved for one step of the work. That the steps are joined up rightly is only tested, as is the rest of the next section. "Printed" means written to standard output.

Checking a plan:
- A file is accepted exactly if it follows the format above, including the rule about a CR in a comment, and ends with the closing marker of its own revision. The plan has that file's voyage, bay, revision and limits, and one container for each container line, with that line's numbers.
- Every plan that's checked comes from one whole read of a file that was accepted. That read can still be a mix of two versions, as described above, and the file may have turned partial since.
- A reported stack's weight and height are the exact sums of its containers', and adding them up can't overflow.
- A result lists every stack that's over a limit, once and in order, and no other. Results and disputes are printed in the forms shown above.

Revisions:
- In a run, once a revision of a bay has been printed, no earlier one is.
- Each revision is saved before it's printed, to the file that the run loaded, and a save forgets none.
- A run starts from the revisions in that file, and starts afresh only if it's missing. That the file survives a crash, and that the next run looks in the same place, is only tested.
- A bay's newest revision is always one that was loaded, or that one of its plans had.

Reading files, given what Linux reports and what a scan finds:
- A plan file is read afresh if Linux reports a change to it, or if a scan shows that it has come or gone, or has a new size, time or inode number. One that can't be looked up counts as gone or unreadable.
- Otherwise a file is read again only if Linux reports a change to its folder, events were lost, it was unreadable, or a look at it can't show that it's unchanged.
- A valid plan counts as changed exactly if its file's contents differ from when it was last finished.
- A file that gives no plan is gone, partial, invalid or unreadable. It's logged when it becomes partial or unreadable, and so is a folder that Linux reports as unreadable.
- A path that has held a plan goes on holding one until its file is taken to be gone, or another file is found there. A read never calls a file gone for being partial, invalid or unreadable. Telling when a file has left its name to a new one is only tested.

**Which plan each file holds is only tested, and the three groups below take it as given.** So it isn't proved that a result belongs to the file that it's shown for, or that every file with a plan for the bay is counted.

Results:
- An ordinary result is printed only if every file with the bay's newest revision holds that plan.
- A dispute is printed only if two of those files differ. It lists every one of them, with the result of the plan that it holds.
- A bay whose files are known to have changed is checked and printed, once, exactly if some file holds its newest revision, and the plan or the dispute differs from the bay's last one. Otherwise a line is logged, if any of its files is new or changed. A failure to save or print cuts this short.

Resuming, given the receipts:
- A bay is left out only if some file holds its remembered revision, none holds a higher one, and those that hold it agree on a plan whose fingerprint is on the bay's receipt. That every such bay is left out is only tested.
- A bay that's left out counts as printed with that plan, and a status gives that plan's result. The other bays are dealt with as under "Results".
- A receipt is added only for a plan whose result has just been printed.
- Without `--resume`, no bay is left out.

A status, given what's known to be wrong in each folder:
- It lists just the bays described above, once each and in order.
- Each result in it is one that this run printed for that bay, or left out on resuming. It's for the bay's newest revision, which some file still holds. No revision in a status is earlier than one that was printed.
- It says CLEAR exactly if it has a bay, each bay has an ordinary result with no stack over, and nothing is known to be unchecked. A file that a read finds partial, invalid or unreadable becomes unchecked.
- Its text has the form shown above. `--status` prints the watcher's answer and nothing else, and exits with 0 only if that answer is marked CLEAR.

## What's only tested
- That the watch reports each change, and which names count as plans.
- That a scan finds every file, that one runs every 5 seconds, and that it logs each link and each folder that can't be listed just once. That the watcher outlasts a FOLDER that can't be listed, and catches up. Network mounts are only simulated.
- That leased files hold up nothing for long, and are read once they're free. A script stands in for the file server.
- Keeping track of a bay's files: which bays have changed, which plan each file holds, telling a renamed file from a new one and a new one from a save, counting a file once, the order of the paths, and that they're safe to print.
- That each new version of an invalid plan is logged, and so is a link that's skipped.
- The loop that joins the proved parts: that it keeps waiting and reading, passes on every report and scan, hands every plan to the checker, and exits on a failure. The whole watcher is compared with a simple model, on generated saves, renames, removals and restarts, with any of the saves and removals hidden from the watch.
- That a restart picks up the saved revisions, even after a crash or a power failure.
- That receipts are written and read back, survive a kill or a power failure, and are withdrawn before a dispute or another plan of their revision is printed. That a fingerprint covers the whole plan, that only the start leaves bays out, and the count in `left_out`. Resuming is compared with the same model.
- What the log's lines say, and which problem a refused file is said to have.
- That a status is up to date: that a scan, the watch's reports and the printing come before it, that the last printed result is still that of the bay's files, and that it's made again if something moved. Statuses are compared with the same model, straight after each step.
- The unchecked lines: their words, their order and listing each thing once, and that trouble stays recorded until it's over.
- Reading `--resume`, `--status` and `--bays`, refusing a repeated option, carrying the question and the answer, the 10 seconds, and askers that stall or are killed.
- Size: 5,000 bays, with ten asking at once or resumed, a dispute between 5,000 files, and a bay of a million containers.

## What's checked as it runs
- That each FOLDER's path still leads to the folder that's watched. It's proved that no batch of reports and scans is accepted without this check, unless the watcher is denied a path that goes through a FOLDER. That one is treated as a FOLDER that can't be listed, which is only tested.
- That no other watcher is using the state folder, and that its path still leads to it. This is only tested.
