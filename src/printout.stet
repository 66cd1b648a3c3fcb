// What a run prints: the final table, and a dry run's list.
import printf
import system
import unicode
import ./load { DriveResult, Run }
import ./tally { Counts }

pub fn render(run: Run) -> Text {
  // Below the heading, each drive has its own row.
  claim before unicode.format_table(rows, _) {
    rows.size == run.drives.size + 1
      and every i in 0..run.drives.size { is_row_for(rows[i + 1], run.drives[i]) }
  }

  var rows: List<List<Text>> = [["DRIVE", "STATE", "COPIED", "BYTES", "KEPT", "REMOVED", "NOTE"]]
  for drive in run.drives { rows.push(row(drive)) }
  table_text = unicode.format_table(rows, [:left, :left, :right, :right, :right, :right])

  edition = if run.edition_id is some(id) { "Edition {id}" } else { "Unfinished edition" }
  rereads = if run.reread_bytes > 0 {
    ", and {size(run.reread_bytes)} read again to catch up"
  } else {
    ""
  }

  successes = "{run.success_count()} of {run.drives.size}"
  summary = if run.is_dry_run {
    "Would load: {successes}. Nothing was changed."
  } else {
    "Ready to hand out: {successes}"
  }

  """
    {edition}: {run.files.with_noun("file", "files")}, {size(run.bytes)}{rereads}

    {list(run)}{table_text}
    {summary}

    """
}

// What the source lacks on each drive that would load, and a blank line if there's any.
fn list(run: Run) -> Text {
  var text = ""
  for drive in run.drives {
    :would_load(plan) = drive.verdict else continue
    var entries = plan.removed.map(path => ("remove", path[..]))
      + plan.protected.map(path => ("protect", path[..]))

    // A byte that isn't UTF-8 is held as an escape, which would sort elsewhere.
    entries.sort_by(((_, path)) => system.raw_name_bytes(path))
    for (action, path) in entries {
      text.add("{system.unquoted_line("{drive.name}: {action} {path}")}\n")
    }
  }

  if text.is_empty() { text } else { "{text}\n" }
}

pub spec fn is_row_for(cells: [Text], drive: DriveResult) -> Bool {
  cells.size >= 2
    and cells[0] == drive.name
    and cells[1] == match drive.verdict {
      :ready(_) => "READY"
      :would_load(_) => "WOULD LOAD"
      :set_aside(_) => "SET ASIDE"
    }
}

fn row(drive: DriveResult) -> List<Text> {
  claim is_row_for(result, drive)

  counts = drive.counts
  (state, note) = state_and_note(drive)
  [
    drive.name,
    state,
    "{counts.copied}",
    size(counts.copied_bytes),
    "{counts.kept}",
    "{counts.removed}",
    note,
  ]
}

pub fn state_and_note(drive: DriveResult) -> (Text, Text) {
  match drive.verdict {
    :ready(_) => ("READY", remarks(drive.counts))
    :would_load(_) => ("WOULD LOAD", remarks(drive.counts))
    :set_aside(reason) => ("SET ASIDE", reason)
  }
}

fn remarks(counts: Counts) -> Text {
  var notes = List<Text>()
  if counts.has_lagged { notes.push("fell behind, and caught up") }
  if counts.protected > 0 { notes.push("{counts.protected} protected") }
  notes.join("; ")
}

fn size(bytes: Int) -> Text { printf.format_size(bytes, :binary) }
