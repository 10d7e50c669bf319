import ./traces { Traces }

pub fn traces_of(text: Str) -> Traces {
  var traces = Traces.new()
  for line in text.lines() { traces.add_line(line) }
  traces
}
