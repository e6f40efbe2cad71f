// What a PlanFolder tells the holdings about each file that it reads.
import ./identities { Identity }
import ./plan_files { PlanFile }

// `exit` says how the path's last file left it, if it has. `reading` is of whatever is there now.
pub data Finding { path: Text, exit: Exit?, reading: Reading }

// A file may only have moved, unless it was seen to be removed.
pub type Exit = removed | maybe_moved

pub type Reading =
  // A valid plan has changed if the file differs from when it was last finished.
  | changed(PlanFile, Identity)
  | unchanged(PlanFile, Identity)
  | no_plan(Identity)  // It's partial, invalid or unreadable.
  | out_of_reach       // It can't even be looked up.
  | absent
