# Notes

## Open questions
- **What do the planners' tools write?** SPEC.md gives no file format, so the program has its own, which README.md describes.
- **Does "ever" reach across restarts?** It's taken to, so the newest reported revision of each bay is saved. As every vessel has a bay 12, a plan also names its voyage, and each voyage's revisions are kept apart.
- **Should a restart check unchanged bays again?** It does: a run begins by reporting every bay once. Otherwise the officer would start with an empty screen, and a result that a crash cut off would never be shown.
- **What if a plan changes and keeps its revision number?** It's checked and printed, with a warning in the log. It isn't an earlier revision, and it may have a new overweight stack.
- **Are the shared folders on this machine?** They're taken to be. Linux doesn't report what another machine writes to an NFS or SMB mount.

## Rules that must always hold
1. A stack's reported weight is the sum of its containers' declared weights, however many there are.
2. I'm shown every stack that's over its bay's weight or height limit, and no other.
3. I never see a result from a file that doesn't end with its closing marker.
4. Once I've seen revision n of a bay, I never see an earlier one, even after a restart.
5. While the watcher runs, a bay whose file didn't change isn't checked again.
6. No finished plan is passed over in silence: I get its result, or the log says why not.
