// Divides one vCPU's time into windows, and adds up how it was spent in each.
import ./transition { Micros, State }

pub type WindowLength = Micros where it > 0

pub data Totals { steal: Micros = 0, running: Micros = 0, halted: Micros = 0 }

pub spec fn Totals.has_added(self, before: Totals, state: State, time: Int) -> Bool {
  @steal == before.steal + (if state == :runnable { time } else { 0 })
    and @running == before.running + (if state == :running { time } else { 0 })
    and @halted == before.halted + (if state == :halted { time } else { 0 })
}

fn Totals.add(edit self, state: State, time: Micros) {
  match state {
    :runnable => @steal += time
    :running => @running += time
    :halted => @halted += time
  }
}

pub type Window {
  pub readonly start: Micros,
  pub readonly end: Micros,
  pub readonly totals: Totals,
}
  claim @totals.steal + @totals.running + @totals.halted == @end - @start

fn Window.empty(at: Micros) -> Window { Window { start: at, end: at, totals: Totals {} } }

fn Window.extend(edit self, state: State, until: Micros) {
  require @end <= until

  @totals.add(state, until - @end)
  @end = until
}

// Windows begin and end at multiples of `window_length`, or where counting began or broke off.
pub type Timeline {
  window_length: WindowLength,
  pub readonly closed: List<Window> = [],
  pub readonly open: Window,  // It ends where the counting has got to.
  pub readonly totals: Totals = Totals {},
}
  // No two windows overlap, so no time is counted twice.
  claim every window in @closed { window.start < window.end <= @open.start }
  claim every i in 1..@closed.size { @closed[i - 1].end <= @closed[i].start }

  // The totals are those of the windows.
  claim @totals.steal == @closed.sum(window => window.totals.steal) + @open.totals.steal
  claim @totals.running == @closed.sum(window => window.totals.running) + @open.totals.running
  claim @totals.halted == @closed.sum(window => window.totals.halted) + @open.totals.halted

  // No more time is counted than has passed since the first window began.
  claim @totals.steal + @totals.running + @totals.halted
    <= @open.end - (if @closed.is_empty() { @open.start } else { @closed[0].start })

pub fn Timeline.new(window_length: WindowLength) -> Timeline {
  Timeline { window_length, open: Window.empty(0) }
}

pub fn Timeline.now(self) -> Micros { @open.end }

// Counts the time from now to `until` as spent in `state`.
pub fn Timeline.spend(edit self, state: State, until: Micros) {
  require @now() <= until
  claim @now() == until
  claim @totals.has_added(old @totals, state, until - old @now())

  next_boundary = @now() - @now() % @window_length + @window_length
  if next_boundary <= until {
    @count(state, next_boundary)
    @skip_to(next_boundary)

    // The whole windows that follow are kept as one, so that a long interval takes no more memory
    // than a short one.
    last_boundary = until - until % @window_length
    @count(state, last_boundary)
    @skip_to(last_boundary)
  }

  @count(state, until)
}

// Closes the open window, and opens one at `time`. The time between them isn't counted.
pub fn Timeline.skip_to(edit self, time: Micros) {
  require @now() <= time
  claim @now() == time and @totals == old @totals

  if @open.start < @open.end { @closed.push(@open) }
  @open = Window.empty(time)
}

fn Timeline.count(edit self, state: State, until: Micros) {
  require @now() <= until

  @totals.add(state, until - @now())
  @open.extend(state, until)
}
