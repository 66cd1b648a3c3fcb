import csv

test csv_field {
  ""               => ""
  " truck 4; 'n' " => " truck 4; 'n' "
  "=1+1\t"         => "=1+1\t"
  "\u{feff}truck"  => "\u{feff}truck"
  "truck 4, north" => `"truck 4, north"`
  `4" to 6"`       => `"4"" to 6"""`
  "two\nlines"     => "\"two\nlines\""
  "two\rlines"     => "\"two\rlines\""
}

expect csv_field(system.decode_file_name(['a', 0xff])) == "a\u{fffd}"

table Piece       | text: Str {
  letter          | "é"
  space           | " "
  comma           | ","
  quote           | `"`
  line_feed       | "\n"
  carriage_return | "\r"
}

test "a CSV reader gets back every name and note" (drives: List<(List<Piece>, List<Piece>)>) {
  rows: List<List<Text>> = drives.map(((name, note)) => {
    [name, note].map(pieces => pieces.map(piece => piece.text).join(""))
  })

  expect csv.rows(format_csv(rows), ',') == rows
}
