// Lays out tables and writes numbers, whatever they're about.
import unicode

// A heading, and the side that its cells line up on.
pub type Column = left(Text) | right(Text)

// Returns a table below its title.
pub fn section(title: Str, columns: [Column], take rows: List<List<Text>>) -> Text {
  // Every row goes into the table, below its headings.
  claim (old rows).is_empty() or any unicode.format_table(lines, _) returned table {
    lines.size > 0 and lines[1..] == old rows and result.ends_with(table)
  }

  if rows.is_empty() { return "{title}: none\n" }

  rows.insert(0, columns.map(column => match column {
    :left(name) | :right(name) => name
  }))

  alignments = columns.map(column => {
    if column is :left(_) { unicode.Align.left } else { unicode.Align.right }
  })

  "{title}\n{unicode.format_table(rows, alignments)}"
}

pub fn seconds(micros: i128) -> Text {
  "{micros / 1_000_000}.{Int(micros % 1_000_000).zero_pad(6)}"
}

// Rounds to the nearest tenth.
pub fn percent(part: i128, whole: i128) -> Text {
  if whole == 0 { return "-" }
  tenths = (part * 1000 + whole / 2) / whole
  "{tenths / 10}.{tenths % 10}"
}
