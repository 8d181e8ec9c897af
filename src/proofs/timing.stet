// Terms and lemmas for the proof that a gate's steps follow the water.
part of timing

spec fn Timings.begins(self, span: Span) -> Bool {
  is_count(@usual, span.start, span.usual)
    and is_count(@actual, span.start, span.actual)
    and is_count(@settled, span.start, span.settled)
    and span.water <= @levels[span.actual]
}

// The first `count` of `times` have come by this minute, and no others.
spec fn is_count(times: [Int], minute: Int, count: Int) -> Bool {
  0 <= count <= times.size and every i in 0..times.size { (times[i] <= minute) == (i < count) }
}

spec fn Timings.are_spans(self, spans: [Span]) -> Bool {
  (every span in spans { @begins(span) }) and every j in 0..spans.size {
    every i in 0..j { spans[i].start <= spans[j].start }
  }
}

spec fn has_start(spans: [Span], minute: Int) -> Bool {
  any span in spans { span.start == minute }
}

// In this minute, a gate that keeps to `times` takes as much of the water as it would by the actual
// ones. That isn't asked of it while its own adjustments have run ahead of those.
spec fn Timings.catches(self, times: [Int], water: Series, minute: Int) -> Bool {
  actual = made_by(@actual, minute)
  made_by(@settled, minute) > actual
    or (@levels.get(made_by(times, minute)) else 0)
      >= min(flow_in(water.steps, minute), @levels[actual])
}

// Wherever the two timings differ, the spans have the water, and one starts at each change in it.
spec fn Timings.has_water(self, span: Span, water: Series) -> Bool {
  span.usual == span.actual
    or span.water == min(flow_in(water.steps, span.start), @levels.get(span.actual) else 0)
}

spec fn Timings.marks_step(self, spans: [Span], at: Int) -> Bool {
  made_by(@usual, at) == made_by(@actual, at) or has_start(spans, at)
}

spec fn Timings.covers(self, spans: [Span], water: Series) -> Bool {
  @are_spans(spans)
    and (every i in 0..@usual.size { has_start(spans, @usual[i]) and has_start(spans, @actual[i]) })
    and (every span in spans { @has_water(span, water) })
    and every step in water.steps { @marks_step(spans, step.at) }
}

proof fn same_count(times: [Int], start: Int, minute: Int, count: Int) {
  require never_falls(times), is_count(times, start, count), start <= minute
  claim made_by(times, minute) >= count
  claim if count == times.size or minute < times[count] { made_by(times, minute) == count }
}

proof fn same_flow(steps: [Step], start: Int, minute: Int) {
  require start <= minute, every step in steps { not start < step.at <= minute }
  claim flow_in(steps, start) == flow_in(steps, minute)
}

// Nothing changes between the start of one span and the next.
proof fn within_span(timings: Timings, spans: [Span], water: Series, index: Int, minute: Int) {
  require timings.covers(spans, water), 0 <= index < spans.size, spans[index].start <= minute
  require index + 1 == spans.size or minute < spans[index + 1].start
  claim made_by(timings.actual, minute) == spans[index].actual
  claim made_by(timings.settled, minute) >= spans[index].settled
  claim spans[index].usual == spans[index].actual
    or spans[index].water == min(flow_in(water.steps, minute), timings.levels[spans[index].actual])

  span = spans[index]
  prove span.actual == timings.actual.size or minute < timings.actual[span.actual]
  prove span.usual == timings.usual.size or minute < timings.usual[span.usual]
  if span.usual != span.actual { same_flow(water.steps, span.start, minute) }
}

proof fn made_before(earlier: [Int], times: [Int], minute: Int) {
  require earlier.is_prefix_of(times), every i in earlier.size..times.size { times[i] > minute }
  claim made_by(times, minute) == made_by(earlier, minute)
}
