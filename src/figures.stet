// The figures that say how time was spent. A table's headings and its cells come from one list.
import ./account { Account }
import ./formatting { Column, percent, seconds }
import ./timeline { Totals }

pub table Figure | heading: Str {
  steal          | "STEAL"
  running        | "RUNNING"
  halted         | "HALTED"
  uncounted      | "UNCOUNTED"
  steal_share    | "STEAL%"
}

pub const without_uncounted: [Figure] = [:steal, :running, :halted, :steal_share]

pub fn columns_for(figures: [Figure]) -> List<Column> {
  figures.map(figure => :right(figure.heading))
}

// These are i128s, since the sums for many vCPUs may not fit in an Int.
pub type Times { steal: i128 = 0, running: i128 = 0, halted: i128 = 0, uncounted: i128 = 0 }

pub fn Times.new(totals: Totals = Totals {}) -> Times {
  Times { steal: totals.steal, running: totals.running, halted: totals.halted }
}

pub fn Times.add(edit self, account: Account) {
  @steal += account.timeline.totals.steal
  @running += account.timeline.totals.running
  @halted += account.timeline.totals.halted
  @uncounted += account.uncounted()
}

pub fn Times.cells(self, figures: [Figure]) -> List<Text> {
  figures.map(figure => match figure {
    :steal => seconds(@steal)
    :running => seconds(@running)
    :halted => seconds(@halted)
    :uncounted => seconds(@uncounted)
    :steal_share => percent(@steal, @steal + @running + @halted)
  })
}
