// Divides one vCPU's time into windows, and adds up how it was spent in each.
import ./transition { Micros, State }

pub type WindowLength = Micros where it > 0

pub data Totals { steal: Micros = 0, running: Micros = 0, halted: Micros = 0 }

pub spec fn Totals.has_added(self, before: Totals, state: State, time: Int) -> Bool {
  @steal == before.steal + (if state == :runnable { time } else { 0 })
    and @running == before.running + (if state == :running { time } else { 0 })
    and @halted == before.halted + (if state == :halted { time } else { 0 })
}

pub spec fn Totals.covers(self, earlier: Totals) -> Bool {
  @steal >= earlier.steal and @running >= earlier.running and @halted >= earlier.halted
}

fn Totals.add(edit self, state: State, time: Micros) {
  match state {
    :runnable => @steal += time
    :running => @running += time
    :halted => @halted += time
  }
}

pub type Window {
  pub readonly start: Micros,
  pub readonly end: Micros,
  pub readonly totals: Totals,
}
  claim @totals.steal + @totals.running + @totals.halted == @end - @start

// True if no multiple of `length` lies strictly inside the window.
spec fn Window.is_within_one(self, length: WindowLength) -> Bool {
  @end <= @start - @start % length + length
}

// True if it stands for some whole windows, which were all spent in one state.
spec fn Window.is_uniform_run(self, length: WindowLength) -> Bool {
  @start % length == 0
    and @end % length == 0
    and max(@totals.steal, max(@totals.running, @totals.halted)) == @end - @start
}

// True if it's `open` or a later window, and all of its time since `open` ended was spent in
// `state`.
pub spec fn Window.continues(self, open: Window, state: State) -> Bool {
  if @start == open.start {
    open.end <= @end and @totals.has_added(open.totals, state, @end - open.end)
  } else {
    open.end <= @start and @totals.has_added(Totals {}, state, @end - @start)
  }
}

fn Window.empty(at: Micros) -> Window { Window { start: at, end: at, totals: Totals {} } }

fn Window.extend(edit self, state: State, until: Micros) {
  require @end <= until

  @totals.add(state, until - @end)
  @end = until
}

// Windows begin and end at multiples of `window_length`, or where counting began or broke off.
pub type Timeline {
  pub readonly window_length: WindowLength,
  pub readonly closed: List<Window> = [],
  pub readonly open: Window,  // It ends where the counting has got to.
  pub readonly totals: Totals = Totals {},
}
  // No two windows overlap, so no time is counted twice.
  claim every window in @closed { window.start < window.end <= @open.start }
  claim every i in 1..@closed.size { @closed[i - 1].end <= @closed[i].start }

  // A window closes as soon as the counting reaches a multiple of the length.
  claim @open.end < @open.start - @open.start % @window_length + @window_length
  claim every window in @closed {
    window.is_within_one(@window_length) or window.is_uniform_run(@window_length)
  }

  // The totals are those of the windows.
  claim @totals.steal == @closed.sum(window => window.totals.steal) + @open.totals.steal
  claim @totals.running == @closed.sum(window => window.totals.running) + @open.totals.running
  claim @totals.halted == @closed.sum(window => window.totals.halted) + @open.totals.halted

  // No more time is counted than has passed since the first window began.
  claim @totals.steal + @totals.running + @totals.halted
    <= @open.end - (if @closed.is_empty() { @open.start } else { @closed[0].start })

pub fn Timeline.new(window_length: WindowLength) -> Timeline {
  Timeline { window_length, open: Window.empty(0) }
}

pub fn Timeline.now(self) -> Micros { @open.end }

// Counts the time from now to `until` as spent in `state`.
pub fn Timeline.spend(edit self, state: State, until: Micros) {
  require @now() <= until
  claim @now() == until
  claim @totals.has_added(old @totals, state, until - old @now())
  claim @window_length == old @window_length

  // Windows that were closed stay as they were, and others close only at multiples of the length.
  claim (old @closed).is_prefix_of(@closed)
  claim every i in (old @closed).size..@closed.size {
    @closed[i].end % @window_length == 0
      and (@closed[i].start == old @open.start or @closed[i].start % @window_length == 0)
  }

  claim @open.start == old @open.start or @open.start % @window_length == 0

  // Each window gets the part of the time that lies within it.
  claim every i in (old @closed).size..@closed.size { @closed[i].continues(old @open, state) }
  claim @open.continues(old @open, state)

  next_boundary = @now() - @now() % @window_length + @window_length
  if next_boundary <= until {
    @close_at(state, next_boundary)

    // The whole windows that follow are kept as one, so that a long interval takes no more memory
    // than a short one.
    @close_at(state, until - until % @window_length)
  }

  @totals.add(state, until - @now())
  @open.extend(state, until)
}

// Closes the open window, and opens one at `time`. The time between them isn't counted.
pub fn Timeline.skip_to(edit self, time: Micros) {
  require @now() <= time
  claim @open.start == time and @now() == time and @totals == old @totals
  claim @window_length == old @window_length
  claim @closed
    == if old @open.start < old @open.end { old @closed + [old @open] } else { old @closed }

  if @open.start < @open.end { @closed.push(@open) }
  @open = Window.empty(time)
}

// Counts the time up to `boundary` in the open window, and closes it there.
fn Timeline.close_at(edit self, state: State, boundary: Micros) {
  proved require @now() <= boundary and boundary % @window_length == 0
  proved require boundary <= @now() + @window_length - @now() % @window_length
    or (@open.start == @now() and @now() % @window_length == 0)

  @totals.add(state, boundary - @now())
  @open.extend(state, boundary)
  if @open.start < @open.end { @closed.push(@open) }
  @open = Window.empty(boundary)
}
