// Clears a drive of what a load doesn't keep. Everything here runs under a watchdog.
import io
import ./admission
import ./listing { Listing }
import ./own_files { part_file, ready_mark }
import ./pattern { Pattern }
import ./survey { Survey }
import ./tally { Tally }
import ./watchdog

// This has to come before any other change to the drive. The mark goes first and for good, so that
// a power cut can't leave a false one.
pub fn remove_own_files(top: io.Folder, listing: Listing, patterns: [Pattern]) {
  watchdog.begin("removing {ready_mark}")
  own_files.check_removable(top, ready_mark, listing, patterns)
  top.remove(ready_mark)

  watchdog.begin("removing {part_file}")
  own_files.check_removable(top, part_file, listing, patterns)
  top.remove(part_file, durable: false)
}

// Makes room for the edition, and makes its folders. A drive that's refused keeps all its maps.
pub fn prepare(top: io.Folder, listing: Listing, patterns: [Pattern], may_delete: Bool) -> Survey {
  claim if not may_delete { remove_extras never called }
  claim before io.Folder.remove(_, _, _) {
    any admission.measure_fit returned fit { fit is not :short(_) }
  }

  // Until the inner marks have gone for good, nothing else is changed.
  claim before io.Folder.remove(_, name, _) {
    any admission.take_survey returned survey {
      survey.is_inner_mark(name) or has_lost_inner_marks(top, survey)
    }
  }

  claim before io.Folder.make_folders(_, _, _, _) {
    any admission.take_survey returned survey { has_lost_inner_marks(top, survey) }
  }

  claim if succeeds { has_lost_inner_marks(top, result) }

  survey = admission.take_survey(top, listing, patterns)
  fit = admission.admit(top, listing, survey, may_delete, own_space: 0)
  if may_delete { remove_extras(top, survey) }
  if fit is :tight { remove_outdated(top, listing, survey, from: 0) }

  for folder in survey.missing_folders {
    watchdog.begin("making {folder}")
    top.make_folders(folder, durable: false)
  }

  survey
}

spec fn has_lost_inner_marks(top: io.Folder, survey: Survey) -> Bool {
  every path in survey.extras {
    not survey.is_inner_mark(path) or any io.Folder.remove(folder, removed, durable) returned _ {
      folder.name == top.name and removed == path and durable
    }
  }
}

fn remove_extras(top: io.Folder, survey: Survey) {
  claim before io.Folder.remove(_, path, _) { survey.extras.has(path) }
  claim if succeeds {
    every path in survey.extras { was_removed(path) }
  }

  // A mark has to be gone for good before anything in its folder changes, even a deeper mark.
  for path in survey.extras {
    if survey.is_inner_mark(path) { remove_extra(top, path, durable: true) }
  }

  for at, path in reverse survey.extras {
    invariant every i in 0..survey.extras.size {
      if i >= at or survey.is_inner_mark(survey.extras[i]) { was_removed(survey.extras[i]) }
    }

    if not survey.is_inner_mark(path) { remove_extra(top, path, durable: survey.linked.has(path)) }
  }
}

spec fn was_removed(path: Str) -> Bool {
  any io.Folder.remove(_, removed, _) returned _ { removed == path }
}

fn remove_extra(top: io.Folder, path: Str, durable: Bool) {
  watchdog.begin("removing {path}")
  top.remove(path, durable: durable)
  Tally.count_removed()
}

// Removes the old maps of the wrong size, from this position in the listing on.
pub fn remove_outdated(top: io.Folder, listing: Listing, survey: Survey, from: Size) {
  claim before io.Folder.remove(_, path, _) {
    any i in from..listing.files.size {
      listing.files[i].path == path and survey.held.get(i) is some(:other_size(_))
    }
  }

  for position, file in listing.files {
    if position < from or survey.held[position] is not :other_size(_) { continue }
    watchdog.begin("removing {file.path}")
    top.remove(file.path, durable: survey.linked.has(file.path))
  }
}
