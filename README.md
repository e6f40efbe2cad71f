# Lashing Check Watcher
Watches the planners' folders while a vessel loads. When a bay's plan changes, it adds up that bay's stacks and prints those that exceed the bay's weight or height limit. It runs on Linux, on the machine that holds the folders.

Build it with `stet release -o out/lashwatch`, and give it a folder for its state and any number to watch:

    mkdir -p plans
    cat > plans/12.bay <<'END'
    voyage AURORA-041E
    bay 12
    revision 7
    limits 60000kg 7800mm
    # On deck
    container MSKU1234565 stack 1 30480kg 2591mm
    container TGHU7654321 stack 1 30100kg 2896mm
    container CMAU2468024 stack 2 4100kg 2591mm
    end 7
    END
    out/lashwatch --state state plans

It reports each bay once at the start, and then each bay that changes, until you stop it:

    AURORA-041E bay 12 revision 7: EXCEEDED in 1 of 2 stacks
      stack 1: weight 60580 kg (over 60000 kg), height 5487 mm

A bay with no such stack gets one line that says OK. **Keep standard error in view too:** partial files, stale revisions and plans that are invalid or unreadable are logged there.

It exits with 2 for a wrong command line. It exits with 1 if a FOLDER is missing, goes away or is replaced, if its output or state can't be written, or if the state is damaged or in use by another watcher.

## Plan files
A plan is a file whose name ends in `.bay`, at any depth below a FOLDER. It has the four header lines above, in that order, then a line for each container, and last the closing marker: `end`, one space and the revision again. Since the marker repeats the revision, a file that's half overwritten by the next revision doesn't pass as finished.

Numbers are whole, from 0 to 2^63 − 1. Above the marker, blank lines and lines that begin with `#` are skipped. The voyage is one word of ASCII that names the vessel's call. The voyage and bay lines say which bay a file is for, whatever its name or folder.

The newest revision of each bay is kept in revisions.json in the state folder. If a planner types 700 for 7, either carry on from 701, or stop the watcher and mend the number in that file and in the plan.

## What's proved
- A reported stack's weight and height are the exact sums of its containers', and adding them up can't overflow.
- A plan's report has every stack that's over a limit, and no other.
- A file is accepted as a plan only if it ends with the closing marker of its own revision.
- In a run, once a revision of a bay has been printed, no earlier one is. Each revision is saved before it's printed.
- A plan that has been read is checked and printed if it has its bay's newest revision and differs from the plan last checked for that bay, and otherwise it isn't. A failure to save or print ends the run instead.

## What's only tested
- That a valid file is accepted and its numbers are read rightly, and the text that a report is printed as.
- Noticing which files changed and passing on just those, also after the watch loses events.
- That a restart picks up the saved revisions, even after a crash or a power failure.
- That skipped and refused files are logged.
- Size: 5,000 bays, and a bay of a million containers.
