// Moves a gate's steps to where the water is. Every time is by the release clock.
part proofs/timing

import ./network { Flow }
import ./series { flow_in, in_order, is_strict, Minute, never_falls, Series, Step }

// When the step that was planned for one minute gets somewhere, or is expected to.
pub data Passing { planned: Minute, at: Minute }

// The steps are in the order that they were planned for, and none overtakes another.
pub spec fn in_turn(passings: [Passing]) -> Bool {
  every j in 0..passings.size {
    every i in 0..j {
      passings[i].planned < passings[j].planned and passings[i].at <= passings[j].at
    }
  }
}

pub fn passings(planned: Series, times: [Minute]) -> List<Passing> {
  proved require is_strict(planned.steps), times.size == planned.steps.size, never_falls(times)
  claim in_turn(result) and result.size == times.size
  claim every i in 0..result.size {
    result[i].planned == planned.steps[i].at and result[i].at == times[i]
  }

  claim result.map(passing => passing.at) == times

  List.filled_by(planned.steps.size, i => Passing { planned: planned.steps[i].at, at: times[i] })
}

// Returns when the step for `planned` passes. If `known` doesn't have it, that's as planned, moved
// as little as will keep it between the steps on either side.
pub fn passing_time(known: [Passing], planned: Minute) -> Minute {
  proved require in_turn(known)
  claim every other in known {
    (if other.planned <= planned { other.at <= result })
      and (if other.planned >= planned { other.at >= result })
  }

  claim result == planned or any other in known {
    other.at == result
      and (if result > planned { other.planned <= planned } else { other.planned >= planned })
  }

  position = known.partition_point(passing => passing.planned < planned)
  earliest = if position == 0 { planned } else { max(planned, known[position - 1].at) }
  next = known.get(position) else return earliest
  if next.planned == planned { next.at } else { min(earliest, next.at) }
}

// Steps that `known` doesn't have keep their turn too.
pub proof fn no_overtaking(known: [Passing], first: Minute, second: Minute) {
  require in_turn(known), first <= second
  claim passing_time(known, first) <= passing_time(known, second)
}

// Returns when each step passes. Most lists have just those steps, which saves searching.
fn times_for(planned: Series, known: [Passing]) -> List<Minute> {
  proved require in_turn(known)
  claim result.size == planned.steps.size and never_falls(result)
  claim every i in 0..result.size { result[i] == passing_time(known, planned.steps[i].at) }

  List.filled_by(planned.steps.size, index => {
    at = planned.steps[index].at
    if known.get(index) is some(same) and same.planned == at {
      same.at
    } else {
      passing_time(known, at)
    }
  })
}

// How many steps have been made by this minute.
spec fn made_by(times: [Int], minute: Int) -> Int {
  claim 0 <= result <= times.size
  claim if never_falls(times) { is_count(times, minute, result) }

  last = times.last() else return 0
  if last <= minute { times.size } else { made_by(times[..times.size - 1], minute) }
}

// How far a gate is open in a minute, if it makes its steps at these times.
pub spec fn open_to(planned: Series, times: [Int], minute: Int) -> Int {
  planned.steps.get(made_by(times, minute) - 1)?.flow else 0
}

// Returns a time for each of a gate's steps, between its `usual` one and its `actual` one.
//
// Keeping to the actual times would catch all of the water that the steps are for. But the gate is
// only opened sooner than usual, or kept open longer, as far as it takes to catch that `water`.
//
// `last` is the gate's last adjustment. The steps that it settles then hold up none of the others,
// and their own times mean nothing.
pub fn follow(
  planned: Series,
  usual: [Passing],
  actual: [Passing],
  water: Series,
  last: Passing? = none,
) -> List<Passing> {
  proved require is_strict(planned.steps), in_turn(usual), in_turn(actual)
  claim never panics
  claim in_turn(result) and result.size == planned.steps.size
  claim every i, step in planned.steps {
    (one, other) = (passing_time(usual, step.at), passing_time(actual, step.at))
    result[i].planned == step.at
      and ((last is some(made) and step.at <= made.planned)
        or min(one, other) <= result[i].at <= max(one, other))
  }

  claim if last is none {
    every minute: Minute {
      open_to(planned, result.map(passing => passing.at), minute)
        >= min(flow_in(water.steps, minute), open_to(planned, times_for(planned, actual), minute))
    }
  }

  (usual_times, actual_times) = (times_for(planned, usual), times_for(planned, actual))
  if usual_times == actual_times { return passings(planned, usual_times) }

  timings = Timings {
    levels: [0] + planned.steps.map(step => step.flow),
    usual: usual_times,
    actual: actual_times,
    settled: settled_times(planned, last),
  }

  passings(planned, timings.choose_times(water))
}

// The steps that an adjustment settles were all made at its time.
fn settled_times(planned: Series, last: Passing?) -> List<Minute> {
  claim result.size <= planned.steps.size and never_falls(result)
  claim every i in 0..result.size { last is some(made) and planned.steps[i].at <= made.planned }

  made = last else return []
  List.filled(planned.steps.partition_point(step => step.at <= made.planned), made.at)
}

// When a gate's steps are made: by each timing, and for certain. `levels` is its flow after each
// number of steps.
type Timings {
  levels: List<Flow>,
  usual: List<Minute>,
  actual: List<Minute>,
  settled: List<Minute>,
}
  claim @levels.size == @usual.size + 1 and @actual.size == @usual.size >= @settled.size
  claim never_falls(@usual) and never_falls(@actual) and never_falls(@settled)

// How many steps have been made from `start` until the next span, and the water to be caught then.
data Span { start: Minute, usual: Size, actual: Size, settled: Size, water: Flow = 0 }

// Splits time wherever a step is made, and wherever the water changes while that matters.
fn Timings.spans(self, water: Series) -> List<Span> {
  claim never panics
  claim every span in result { @has_water(span, water) }
  claim every step in water.steps { @marks_step(result, step.at) }
  claim @are_spans(result)
  claim every i in 0..@usual.size {
    has_start(result, @usual[i]) and has_start(result, @actual[i])
  }

  edges = in_order(@usual + @actual + @settled)
  prove every i in 0..@usual.size { edges.has(@usual[i]) and edges.has(@actual[i]) }
  prove every i in 0..@settled.size { edges.has(@settled[i]) }
  var spans = List<Span>()
  for index, start in edges {
    invariant @are_spans(spans)
    invariant index == edges.size or every span in spans { span.start <= edges[index] }
    invariant every i in 0..index { has_start(spans, edges[i]) }
    invariant every step in water.steps {
      if index == edges.size or step.at < edges[index] { @marks_step(spans, step.at) }
    }

    span = Span {
      start,
      usual: count_by(@usual, start),
      actual: count_by(@actual, start),
      settled: count_by(@settled, start),
    }

    prove every minute: Minute {
      if start <= minute and (index + 1 == edges.size or minute < edges[index + 1]) {
        made_by(@usual, minute) == span.usual and made_by(@actual, minute) == span.actual
      }
    } by {
      same_count(@usual, start, minute, span.usual)
      same_count(@actual, start, minute, span.actual)
    }

    // The water makes no difference while the two timings agree.
    if span.usual == span.actual {
      spans.push(span)
    } else {
      starts = [start] + water.times_between(start, edges[index + 1])
      prove every at in starts {
        is_count(@usual, at, span.usual)
          and is_count(@actual, at, span.actual)
          and is_count(@settled, at, span.settled)
      }

      spans.append(starts.map(at => Span {
        ..span,
        start: at,
        water: min(water.flow_at(at), @levels[span.actual]),
      }))
    }
  }

  spans
}

// Goes through the spans, and decides how many steps have been made in each.
fn Timings.choose_times(self, water: Series) -> List<Minute> {
  claim never panics
  claim result.size == @usual.size and never_falls(result)
  claim every i in @settled.size..result.size {
    min(@usual[i], @actual[i]) <= result[i] <= max(@usual[i], @actual[i])
  }

  claim every minute: Minute { @catches(result, water, minute) }

  spans = @spans(water)
  limits = @limits(spans)
  var times = List<Minute>(), count = 0
  for index, limit in limits {
    invariant index == spans.size or count <= max(limits[index], spans[index].settled)
    invariant every minute: Minute {
      if index == spans.size or minute < spans[index].start { @catches(times, water, minute) }
    }

    invariant count == times.size <= @usual.size and never_falls(times)
    invariant every k in index..spans.size {
      every at in times { at <= spans[k].start }
    }

    invariant every k in 0..index { count >= min(spans[k].usual, spans[k].actual) }

    span = spans[index]
    prove index + 1 == spans.size
      or (span.settled <= spans[index + 1].settled and limit <= limits[index + 1])

    count = max(max(count, span.settled), min(span.usual, span.actual))

    // The gate waits, unless it can close further or has to open for the water.
    best = least_open(@levels, count, max(count, limit), span.water)
    if @levels[best] != @levels[count] { count = best }

    // Steps that leave the flow as it is keep their actual times, for the sake of the gates below.
    if count < span.actual and @levels[count] == @levels[span.actual] { count = span.actual }

    spec earlier = times
    times.grow_to(count, span.start)
    prove every minute: Minute {
      if minute < span.start { @catches(times, water, minute) }
    } by {
      made_before(earlier, times, minute)
    }

    prove every minute: Minute {
      if span.start <= minute and (index + 1 == spans.size or minute < spans[index + 1].start) {
        @catches(times, water, minute)
      }
    } by {
      within_span(self, spans, water, index, minute)
    }
  }

  times
}

fn count_by(times: [Minute], minute: Minute) -> Size {
  proved require never_falls(times)
  claim is_count(times, minute, result)

  times.partition_point(at => at <= minute)
}

// Returns the most steps that can have been made in each span. They can't be taken back, so the
// water in one span also limits those before it.
fn Timings.limits(self, spans: [Span]) -> List<Size> {
  proved require @are_spans(spans)
  claim never panics
  claim result.size == spans.size and never_falls(result)
  claim every i, span in spans {
    span.actual <= result[i] <= max(span.usual, span.actual) and @levels[result[i]] >= span.water
  }

  var found = List<Size>.filled(spans.size, 0), count = @levels.size - 1
  for index, span in reverse spans {
    invariant every j in index..spans.size {
      count <= found[j] and every i in index..j { found[i] <= found[j] }
    }

    count = min(count, max(span.usual, span.actual))
    while @levels[count] < span.water {
      // It stops there at the latest, since a span has no more water than that level takes.
      invariant count >= span.actual

      count -= 1
    }

    found[index] = count
  }

  found
}

// Returns the count from `standing` to `limit` whose level is the lowest that catches `water`. If
// none does, it's `limit`.
fn least_open(levels: [Flow], standing: Size, limit: Size, water: Flow) -> Size {
  proved require standing <= limit < levels.size
  claim never panics
  claim standing <= result <= limit
  claim if levels[limit] >= water {
    levels[result] >= water and every count in standing..=limit {
      levels[count] < water or levels[count] >= levels[result]
    }
  }

  if levels[standing] == water { return standing }
  var best = limit
  for count in reverse standing..limit {
    if levels[best] == water { break }
    if water <= levels[count] < levels[best] { best = count }
  }

  best
}
