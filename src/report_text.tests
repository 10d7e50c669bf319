// Reads rows and numbers back from the text of a report.

// Returns the rows of one table, with single spaces, and without the columns after `width`.
pub fn rows(report: Str, title: Str, width: Size) -> List<Text> {
  (_, some(rest)) = report.cut_text("{title}\n") else return []
  (table, _) = rest.cut_text("\n\n")
  table.lines().list()[1..].map(row => row.words().list().first_items(width).join(" "))
}

// Returns the numbers in a report's last line.
pub fn counts(report: Str) -> List<Int> {
  last = report.trim().lines().last() else panic("a report ends with its counts")
  last.words().filter_map(word => word.to_int())
}

// Returns each vCPU's steal, running and halted time, and any uncounted time, in seconds.
pub fn totals(report: Str, writes_off: Bool = false) -> Map<Text, List<Int>> {
  Map.of(rows(report, "Seconds per vCPU", if writes_off { 7 } else { 6 }), row => {
    words = row.words().list()
    (words[..3].join(" "), words[3..].map(word => whole_seconds(word)))
  })
}

pub fn whole_seconds(cell: Str) -> Int {
  cell.trim_suffix(".000000").to_int() else panic("expected a whole number of seconds")
}
