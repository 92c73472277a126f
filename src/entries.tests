table Row  | text: Str {
  entry    | "A: はい"
  indented | "  ねえ"
  comment  | "# 第2話: 夜"
  blank    | ""
}

table RowEnd | text: Str {
  unix       | "\n"
  windows    | "\r\n"
  old_mac    | "\r"
}

// A row that begins a file of its own has a byte order mark.
data Saved { row: Row, begins_file: Bool }

test "the entries don't depend on how the files were saved or joined" (
  rows: List<Saved>,
  end: RowEnd,
) {
  var plain = "A: え\n", saved = "A: え{end.text}"
  for each in rows {
    plain.add("{each.row.text}\n")
    saved.add("{if each.begins_file { "\u{feff}" } else { "" }}{each.row.text}{end.text}")
    expect outcome(saved) == outcome(plain)
  }
}

// The entries, or the row that's refused.
type Outcome = accepted(List<Entry>) | refused(row: Int)

fn outcome(file: Str) -> Outcome {
  entries = split(file) catch e { return :refused(e.row) }
  :accepted(entries)
}

test "no entry continues across a # row, and no indented row is dropped" (drawn: List<Row>) {
  rows = [Row.entry] + drawn
  stranded = List.filled_by(rows.size, at => at).first_where(at => {
    rows[at] == :indented and rows[..at].last_where(row => row != :blank) is some(:comment)
  })

  match outcome(rows.map(row => row.text).join("\n")) {
    :refused(row) => expect stranded == row - 1
    :accepted(entries) => {
      expect stranded is none
      expect entries.flat_map(entry => entry.text.lines())
        == rows.filter(row => row is :entry | :indented).map(row => row.text.trim())
    }
  }
}
