// The final table.
import printf
import unicode
import ./load { DriveResult, Run }

pub fn render(run: Run) -> Text {
  var rows: List<List<Text>> = [["DRIVE", "STATE", "COPIED", "BYTES", "KEPT", "REMOVED", "NOTE"]]
  for result in run.drives { rows.push(row(result)) }
  table_text = unicode.format_table(rows, [:left, :left, :right, :right, :right, :right])

  edition = if run.edition_id is some(id) { "Edition {id}" } else { "Unfinished edition" }
  rereads = if run.reread_bytes > 0 {
    ", and {size(run.reread_bytes)} read again to catch up"
  } else {
    ""
  }

  """
    {edition}: {run.files.with_noun("file", "files")}, {size(run.bytes)}{rereads}

    {table_text}
    Ready to hand out: {run.ready_count()} of {run.drives.size}

    """
}

fn row(result: DriveResult) -> List<Text> {
  counts = result.counts
  (state, note) = match result.verdict {
    :ready(_) => ("READY", if counts.has_lagged { "fell behind, and caught up" } else { "" })
    :set_aside(reason) => ("SET ASIDE", reason)
  }

  [
    result.name,
    state,
    "{counts.copied}",
    size(counts.copied_bytes),
    "{counts.kept}",
    "{counts.removed}",
    note,
  ]
}

fn size(bytes: Int) -> Text { printf.format_size(bytes, :binary) }
