// Reads the plan files in one FOLDER, remembers how it found each, and logs those that it skips.
import io
import logging
import system
import ./findings { Reading }
import ./identities { Identity, Stamp }
import ./leases
import ./pinned_folders { PinnedFolder }
import ./plan_files { PlanFile }
import ./plan_format { spells }
import ./plans { Plan }
import ./scans { Scan }

// They go by their names below the FOLDER, which is given to each method as `top`.
pub type SeenFiles { pub readonly by_name: Map<Text, SeenFile> = Map() }

pub data SeenFile {
  // From just before it was last read, so a write during that read shows at the next scan.
  stamp: Stamp? = none,
  // A partial file leaves this alone, so saving the same plan again doesn't count as a change.
  finished_contents: List<u8>? = none,
  // What's wrong with the file now. It's logged once, and not at each write.
  trouble: Trouble? = none,
}

pub type Trouble = unreadable(system.FsError) | refused(plans.Problem)

pub fn SeenFiles.new() -> SeenFiles { SeenFiles {} }

pub fn SeenFiles.trouble_at(self, name: Str) -> Trouble? { @by_name.get(name)?.trouble }

pub spec fn is_unreadable(file: SeenFile?) -> Bool {
  file is some(seen) and seen.trouble is some(:unreadable(_))
}

spec fn last_finished(file: SeenFile?) -> List<u8>? { (try file).finished_contents }

pub spec fn has_same_contents(now: SeenFiles, earlier: SeenFiles) -> Bool {
  every name: Text {
    last_finished(now.by_name.get(name)) == last_finished(earlier.by_name.get(name))
  }
}

spec fn last_stamp(file: SeenFile?) -> Stamp? { (try file).stamp }

pub spec fn has_current_stamp(name: Str, file: SeenFile?) -> Bool {
  any scans.stamp_of(_, looked_up) returned stamp {
    looked_up == name and last_stamp(file) == stamp
  }
}

// Whether the scan found the file just as it was when it was last read, or agrees that there's
// none.
pub spec fn agrees_with(scan: Scan, name: Str, file: SeenFile?) -> Bool {
  match scan.plans.get(name) {
    some(:found(stamp)) => last_stamp(file) == stamp
    some(:failed(_)) => false
    none => file is none
  }
}

pub fn SeenFiles.differences_from(self, scan: Scan) -> List<Text> {
  claim every name: Text {
    result.has(name) == not agrees_with(scan, name, @by_name.get(name))
  }

  var names = @by_name.keys().filter(name => not scan.plans.has(name))
  for name, lookup in scan.plans {
    if not (lookup is :found(stamp) and @by_name.get(name)?.stamp == stamp) { names.push(name) }
  }

  names
}

pub fn SeenFiles.is_unchanged(self, top: PinnedFolder, name: Str) -> Bool {
  claim result == has_current_stamp(name, @by_name.get(name))

  last = @by_name.get(name)?.stamp else return false
  now = scans.stamp_of(io.Folder.open_to_read(top.path), name) catch _ { return false }
  now == last
}

// This doesn't leave the logging to the read, which would pass over a folder with a plan's name.
pub fn SeenFiles.note_failed_lookups(edit self, top: PinnedFolder, scan: Scan) {
  claim has_same_contents(self, old self)

  for name, lookup in scan.plans {
    :failed(reason) = lookup else continue
    if reason is not :missing and @trouble_at(name) is not some(:unreadable(_)) {
      @note_trouble(top, name, :unreadable(reason))
    }
  }
}

pub fn SeenFiles.unreadable_files(self) -> List<Text> {
  claim every name in result { is_unreadable(@by_name.get(name)) }
  claim every name, file in @by_name { not is_unreadable(file) or result.has(name) }

  @by_name.filter_map((name, file) => if file.trouble is some(:unreadable(_)) {
    copy name
  } else {
    none
  })
}

// Only the opening is hurried, so a large file or a slow disk takes as long as it needs.
fn read_at_once(folder: io.Folder, name: Str, edit identity: Identity) -> List<u8> {
  claim io.Folder.open(_, name) called and io.Folder.open.calls.size == 1
  claim if succeeds {
    any io.File.read_all(_, _) returned contents { result == contents }
  }

  file = leases.open_at_once(folder, name)
  identity.update_from(file)
  file.read_all()
}

spec fn was_last_finished_as(file: SeenFile?, contents: [u8]) -> Bool {
  last_finished(file) is some(last) and last == contents
}

spec fn trouble_of(file: SeenFile?) -> Trouble? { (try file).trouble }

spec fn was_found_gone() -> Bool {
  read_at_once failed io.Error { reason: :missing | :not_folder | :is_folder, .. }
    or scans.identify failed io.Error { reason: :missing | :not_folder | :is_folder, .. }
    or io.Folder.open_to_read failed io.Error { reason: :missing | :not_folder | :is_folder, .. }
}

pub fn SeenFiles.read(edit self, top: PinnedFolder, name: Str) -> Reading {
  // The file is read afresh, whatever was wrong with it before.
  claim if succeeds {
    read_at_once(_, name, _) called or io.Folder.open_to_read failed _ or scans.identify failed _
  }

  // A plan is made from all that was read, and from nothing else.
  claim if succeeds and result is :changed(file, _) | :unchanged(file, _) {
    any read_at_once(_, from, _) returned contents { from == name and file.contents == contents }
  }

  // A valid plan is passed on, as changed exactly if it has, and it's remembered for next time.
  spec earlier = (old @by_name).get(name)
  claim if succeeds {
    every read_at_once(_, _, _) returned contents {
      every plan: Plan {
        if spells(contents, plan) {
          result is :changed(_, _) | :unchanged(_, _)
            and (result is :unchanged(_, _)) == was_last_finished_as(earlier, contents)
            and was_last_finished_as(@by_name.get(name), contents)
        }
      }
    }
  }

  // A partial or unreadable file keeps its last finished contents, and so do all the others.
  claim last_finished(@by_name.get(name)) == last_finished(earlier)
    or was_found_gone()
    or PlanFile.parse returned _
    or PlanFile.parse failed :invalid(_, _)
  claim every other: Text {
    other == name or @by_name.get(other) == (old @by_name).get(other)
  }

  // A file is skipped only if it's gone, unchanged or in trouble, and new trouble is logged.
  claim if succeeds and result is not :changed(_, _) {
    was_found_gone()
      or trouble_of(@by_name.get(name)) is not none
      or any read_at_once(_, from, _) returned contents {
        from == name and was_last_finished_as(earlier, contents)
      }
  }

  // A file is said to be absent exactly if it is, so being partial, invalid or unreadable ends no
  // dispute.
  claim if succeeds { (result is :absent) == was_found_gone() }

  // Its trouble is what this read found. Trouble that's over would keep the next out of the log.
  claim if PlanFile.parse returned _ { trouble_of(@by_name.get(name)) is none }
  claim if PlanFile.parse failed :no_marker | :marker_of_other_revision {
    trouble_of(@by_name.get(name)) is some(:refused(:no_marker | :marker_of_other_revision))
  }

  claim if PlanFile.parse failed :invalid(_, _) {
    trouble_of(@by_name.get(name)) is some(:refused(:invalid(_, _)))
  }

  claim if succeeds and not read_at_once returned _ {
    was_found_gone() or is_unreadable(@by_name.get(name))
  }

  // An invalid plan that's saved unchanged has been logged already.
  claim if trouble_of(@by_name.get(name)) is some(trouble) and trouble_of(earlier) != trouble {
    log_trouble(_, trouble) called
      or (trouble is :refused(:invalid(_, _))
        and any read_at_once(_, _, _) returned contents { was_last_finished_as(earlier, contents) })
  }

  // The stamp that's kept is never newer than the contents, or a scan could miss a change.
  claim before scans.stamp_of(_, _) { not read_at_once called }
  claim not read_at_once returned _ or has_current_stamp(name, @by_name.get(name))

  // A Folder follows no link, which matters because a change to a link's target isn't reported.
  folder = io.Folder.open_to_read(top.path) catch e { return @note_failure(top, name, e, none) }
  var identity = scans.identify(folder, name) catch e { return @note_failure(top, name, e, none) }
  @by_name.get_or_insert(name, SeenFile {}).stamp = identity.stamp
  contents = read_at_once(folder, name, edit identity) catch e {
    return @note_failure(top, name, e, identity)
  }

  file = PlanFile.parse(top.path_of(name), contents) catch problem {
    trouble = Trouble.refused(problem)
    if problem is :invalid(_, _) {
      // Each attempt to mend an invalid plan gets an answer, even if that's the same answer.
      is_changed = @note_finished(name, contents, trouble)
      if is_changed { log_trouble(top.path_of(name), trouble) }
    } else {
      @note_trouble(top, name, trouble)
    }

    return :no_plan(identity)
  }

  is_changed = @note_finished(name, contents, trouble: none)
  if is_changed { :changed(file, identity) } else { :unchanged(file, identity) }
}

// There's an identity if the file was looked up before the failure.
fn SeenFiles.note_failure(
  edit self,
  top: PinnedFolder,
  name: Str,
  failure: io.Error,
  identity: Identity?,
) -> Reading {
  match failure.reason {
    :missing | :not_folder | :is_folder => {
      @by_name.swap_remove(name)
      :absent
    }
    :canceled => fail failure
    else => {
      @note_trouble(top, name, :unreadable(failure.reason))
      if identity is some(known) { :no_plan(known) } else { :out_of_reach }
    }
  }
}

// Returns whether the file has changed since it was last finished.
fn SeenFiles.note_finished(
  edit self,
  name: Str,
  take contents: List<u8>,
  trouble: Trouble?,
) -> Bool {
  edit file = @by_name.get_or_insert(name, SeenFile {})
  file.trouble = trouble
  if file.finished_contents == contents { return false }
  file.finished_contents = contents
  true
}

fn SeenFiles.note_trouble(edit self, top: PinnedFolder, name: Str, trouble: Trouble) {
  edit file = @by_name.get_or_insert(name, SeenFile {})
  if file.trouble == trouble { return }
  file.trouble = trouble
  log_trouble(top.path_of(name), trouble)
}

fn log_trouble(path: Str, trouble: Trouble) {
  claim logging.warn called or logging.error called

  file: (LogLine, LogLine) = ("file", "{path}")
  match trouble {
    :unreadable(reason) => logging.error("can't read a plan", [file, ("reason", "{reason}")])
    :refused(:no_marker) => logging.warn("skipped a partial file: no closing marker", [file])
    :refused(:marker_of_other_revision) =>
      logging.warn("skipped a partial file: its marker is another revision's", [file])
    :refused(:invalid(line_number, expected)) => logging.error("can't check an invalid plan", [
      file,
      ("line", "{line_number}"),
      ("expected", "{expected.form}"),
    ])
  }
}
