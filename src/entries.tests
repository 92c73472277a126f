table Row  | text: Str {
  entry    | "A: はい"
  indented | "  ねえ"
  comment  | "# 第2話: 夜"
  blank    | ""
}

table RowEnd | text: Str {
  unix       | "\n"
  windows    | "\r\n"
  old_mac    | "\r"
}

// A row that begins a file of its own has a byte order mark.
data Saved { row: Row, begins_file: Bool }

test "the entries don't depend on how the files were saved or joined" (
  rows: List<Saved>,
  end: RowEnd,
) {
  var plain = "A: え\n", saved = "A: え{end.text}"
  for each in rows {
    plain.add("{each.row.text}\n")
    saved.add("{if each.begins_file { "\u{feff}" } else { "" }}{each.row.text}{end.text}")
  }

  expect split(saved) == split(plain)
}
