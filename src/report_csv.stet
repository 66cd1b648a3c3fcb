// The text of the report, which is the file that --report saves.
import system
import ./load { DriveResult, Run }
import ./printout { is_row_for, state_and_note }

pub fn render(run: Run) -> Text {
  // Each drive has the row and the state that it has in the table.
  claim before format_csv(rows) {
    rows.size == run.drives.size + 1
      and every i in 0..run.drives.size { is_csv_row_for(rows[i + 1], run.drives[i]) }
  }

  var rows: List<List<Text>> = [
    ["drive", "state", "edition", "copied", "bytes", "kept", "removed", "note"],
  ]
  for drive in run.drives { rows.push(csv_row(drive)) }
  format_csv(rows)
}

spec fn is_csv_row_for(cells: [Text], drive: DriveResult) -> Bool {
  cells.size == 8 and is_row_for(cells, drive) and match drive.verdict {
    :ready(certificate) => cells[2] == certificate.edition_id
    else => cells[2] == ""
  }
}

fn csv_row(drive: DriveResult) -> List<Text> {
  claim is_csv_row_for(result, drive)

  counts = drive.counts
  (state, note) = state_and_note(drive)
  [
    drive.name,
    state,
    if drive.verdict is :ready(certificate) { certificate.edition_id } else { "" },
    "{counts.copied}",
    "{counts.copied_bytes}",
    "{counts.kept}",
    "{counts.removed}",
    note,
  ]
}

fn format_csv(rows: [List<Text>]) -> Text {
  rows.map(cells => "{cells.map(cell => csv_field(cell)).join(",")}\n").join("")
}

// The csv library would also quote a field that starts with a byte-order mark.
fn csv_field(cell: Str) -> Text {
  text = system.raw_name_bytes(cell).utf8_lossy()
  needs_quotes = text.bytes.any(byte => byte is ',' | '"' | '\n' | '\r')
  if needs_quotes { "\"{text.replace(`"`, `""`)}\"" } else { text }
}
