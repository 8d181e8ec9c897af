// Moves a gate's steps to where the water is. Every time is by the release clock.
import ./network { Flow }
import ./series { in_order, Minute, Series }

// When the step that was planned for one minute gets somewhere, or is expected to. A list of these
// is in order of both times.
pub data Passing { planned: Minute, at: Minute }

// `times` has one for each step.
pub fn passings(planned: Series, times: [Minute]) -> List<Passing> {
  List.filled_by(planned.steps.size, i => Passing { planned: planned.steps[i].at, at: times[i] })
}

// Returns when the step for `planned` passes. If `known` doesn't have it, that's as planned, moved
// as little as will keep it between the steps on either side.
pub fn passing_time(known: [Passing], planned: Minute) -> Minute {
  position = known.partition_point(passing => passing.planned < planned)
  earliest = if position == 0 { planned } else { max(planned, known[position - 1].at) }
  next = known.get(position) else return earliest
  if next.planned == planned { next.at } else { min(earliest, next.at) }
}

// Returns when each step passes. Most lists have just those steps, which saves searching.
fn times_for(planned: Series, known: [Passing]) -> List<Minute> {
  List.filled_by(planned.steps.size, index => {
    at = planned.steps[index].at
    if known.get(index) is some(same) and same.planned == at {
      same.at
    } else {
      passing_time(known, at)
    }
  })
}

// How many steps have been made from `start` until the next span: by each timing, and for certain.
data Span { start: Minute, usual: Size, actual: Size, settled: Size, water: Flow = 0 }

// Returns a time for each of a gate's steps, between its `usual` one and its `actual` one.
//
// Keeping to the actual times would catch all of the water that the steps are for. But the gate is
// only opened sooner than usual, or kept open longer, as far as it takes to catch that `water`.
//
// `last` is the gate's last adjustment. The steps that it settles then hold up none of the others,
// and their own times mean nothing.
pub fn follow(
  planned: Series,
  usual: [Passing],
  actual: [Passing],
  water: Series,
  last: Passing? = none,
) -> List<Passing> {
  (usual_times, actual_times) = (times_for(planned, usual), times_for(planned, actual))
  if usual_times == actual_times { return passings(planned, usual_times) }

  settled_times = planned.steps.filter_map(step => {
    if last is some(made) and step.at <= made.planned { made.at } else { none }
  })

  levels = [0] + planned.steps.map(step => step.flow)  // after each number of steps
  edges = in_order(usual_times + actual_times + settled_times)
  var spans = List<Span>()
  for index, start in edges {
    span = Span {
      start,
      usual: count_by(usual_times, start),
      actual: count_by(actual_times, start),
      settled: count_by(settled_times, start),
    }

    // The water makes no difference while the two timings agree.
    if span.usual == span.actual {
      spans.push(span)
    } else {
      for at in [start] + water.times_between(start, edges[index + 1]) {
        spans.push(Span { ..span, start: at, water: min(water.flow_at(at), levels[span.actual]) })
      }
    }
  }

  var times = List<Minute>(), count = 0
  for index, limit in limits(levels, spans) {
    span = spans[index]
    count = max(max(count, span.settled), min(span.usual, span.actual))

    // The gate waits, unless it can close further or has to open for the water.
    best = least_open(levels, count, max(count, limit), span.water)
    if levels[best] != levels[count] { count = best }

    // Steps that leave the flow as it is keep their actual times, for the sake of the gates below.
    if count < span.actual and levels[count] == levels[span.actual] { count = span.actual }
    times.grow_to(count, span.start)
  }

  passings(planned, times)
}

fn count_by(times: [Minute], minute: Minute) -> Size { times.partition_point(at => at <= minute) }

// Returns the most steps that can have been made in each span. They can't be taken back, so the
// water in one span also limits those before it.
fn limits(levels: [Flow], spans: [Span]) -> List<Size> {
  var found = List<Size>(), count = levels.size - 1
  for span in reverse spans {
    count = min(count, max(span.usual, span.actual))
    while levels[count] < span.water { count -= 1 }

    found.push(count)
  }

  found.reversed()
}

// Returns the count from `standing` to `limit` whose level is the lowest that catches `water`. If
// none does, it's `limit`.
fn least_open(levels: [Flow], standing: Size, limit: Size, water: Flow) -> Size {
  if levels[standing] == water { return standing }
  var best = limit
  for count in reverse standing..limit {
    if levels[best] == water { break }
    if water <= levels[count] < levels[best] { best = count }
  }

  best
}
