// A flow that changes in steps over time.
//
// The core keeps time by the *release clock*: minute m at a gate is when the water that left the
// storage in minute m gets there. Travel times then drop out of everything but the times that
// people see, because the same minute at every gate is about the same water.
import ./network { Flow, max_flow }

pub type Minute = Int  // since the start of 1970, in UTC

const end_of_time = Int.max_value()

pub data Step { at: Minute, flow: Flow }

// The flow is 0 before the first step. A step may repeat the flow before it, as when one order ends
// just as another begins. If two are in the same minute, the later one counts.
pub data Series { steps: List<Step> = [] }
  where every i in 1..steps.size { steps[i - 1].at <= steps[i].at }

pub const unlimited = Series { steps: [Step { at: Int.min_value(), flow: max_flow }] }

// Returns a flow that runs from `start` until `end`, if that's later.
pub fn Series.between(start: Minute, end: Minute, flow: Flow) -> Series {
  if end <= start or flow == 0 { return Series {} }
  Series { steps: [Step { at: start, flow }, Step { at: end, flow: 0 }] }
}

// What a list of steps means: the flow in a minute is that of the last step that has begun.
pub spec fn flow_in(steps: [Step], minute: Int) -> Int {
  claim 0 <= result <= max_flow
  claim result == 0 or any step in steps { step.flow == result }

  last = steps.last() else return 0
  if last.at <= minute { last.flow } else { flow_in(steps[..steps.size - 1], minute) }
}

pub spec fn ascends(steps: [Step]) -> Bool {
  every j in 0..steps.size {
    every i in 0..j { steps[i].at <= steps[j].at }
  }
}

// No two steps are in the same minute. That's so of whatever the orders call for.
pub spec fn is_strict(steps: [Step]) -> Bool {
  every j in 0..steps.size {
    every i in 0..j { steps[i].at < steps[j].at }
  }
}

pub spec fn has_step(steps: [Step], minute: Int) -> Bool {
  any step in steps { step.at == minute }
}

pub spec fn ends_shut(steps: [Step]) -> Bool { (steps.last()?.flow else 0) == 0 }

// Once the last step has begun, the flow stays as it left it.
pub proof fn final_flow(series: Series, minute: Int) {
  require every step in series.steps { step.at <= minute }
  claim flow_in(series.steps, minute) == (series.steps.last()?.flow else 0)
}

pub proof fn steps_ascend(series: Series) { claim ascends(series.steps) }

// The flow is that of step `begun - 1`, if it has begun and none of the later ones has.
pub proof fn flow_after(steps: [Step], begun: Int, minute: Int) {
  require 0 <= begun <= steps.size, begun == 0 or steps[begun - 1].at <= minute
  require every i in begun..steps.size { steps[i].at > minute }
  claim flow_in(steps, minute) == if begun == 0 { 0 } else { steps[begun - 1].flow }
}

pub fn Series.flow_at(self, minute: Minute) -> Flow {
  claim result == flow_in(@steps, minute)

  begun = @steps.partition_point(step => step.at <= minute)
  proof flow_after(@steps, begun, minute)
  if begun == 0 { 0 } else { @steps[begun - 1].flow }
}

pub fn Series.has_step_at(self, minute: Minute) -> Bool {
  claim result == has_step(@steps, minute)

  @steps.get(@steps.partition_point(step => step.at < minute))?.at == minute
}

pub fn Series.times(self) -> List<Minute> { @steps.map(step => step.at) }

// Returns the times of the steps that come after `start` and before `end`.
pub fn Series.times_between(self, start: Minute, end: Minute) -> List<Minute> {
  claim never_falls(result) and every at in result { start < at < end }
  claim every step in @steps {
    if start < step.at < end { result.has(step.at) }
  }

  proof steps_ascend(self)
  later = @steps[@steps.partition_point(step => step.at <= start)..]
  later[..later.partition_point(step => step.at < end)].map(step => step.at)
}

pub spec fn is_gap(steps: [Step], start: Int, minutes: Int) -> Bool {
  every minute in start..start + minutes { flow_in(steps, minute) == 0 }
}

// Returns the first minute, from `earliest` on, that begins this many minutes with no flow. It's
// none if the flow never stops for that long.
pub fn Series.first_gap(self, earliest: Minute, minutes: Int) -> Minute? {
  claim if result is some(start) { start >= earliest and is_gap(@steps, start, minutes) }
  claim if result is some(start) and is_strict(@steps) and minutes > 0 {
    every sooner in earliest..start { not is_gap(@steps, sooner, minutes) }
  }

  proof steps_ascend(self)
  var start = earliest
  for index, step in @steps {
    invariant every minute: Minute {
      if start <= minute and (index == @steps.size or minute < @steps[index].at) {
        flow_in(@steps, minute) == 0
      }
    }

    // Every start that has been passed over meets some flow.
    invariant if is_strict(@steps) and minutes > 0 {
      every sooner in earliest..start { not is_gap(@steps, sooner, minutes) }
    }

    prove every minute: Minute {
      if step.at <= minute and (index + 1 == @steps.size or minute < @steps[index + 1].at) {
        flow_in(@steps, minute) == step.flow
      }
    } by {
      if step.at <= minute and (index + 1 == @steps.size or minute < @steps[index + 1].at) {
        flow_after(@steps, index + 1, minute)
      }
    }

    if step.at >= start + minutes { break }
    if step.flow == 0 { continue }
    next = try @steps.get(index + 1)

    // A run that starts before the next step would meet this one.
    prove every sooner in start..next.at {
      not is_strict(@steps) or minutes <= 0 or not is_gap(@steps, sooner, minutes)
    } by {
      if is_strict(@steps) { flow_after(@steps, index + 1, max(sooner, step.at)) }
    }

    start = max(start, next.at)
  }

  start
}

// Returns the same flow, with a step at each of `times` too.
pub fn Series.with_steps_at(self, times: [Minute]) -> Series {
  claim never panics
  claim if is_strict(@steps) { is_strict(result.steps) }
  claim if ends_shut(@steps) { ends_shut(result.steps) }
  claim every at in times { has_step(result.steps, at) }
  claim every step in @steps { has_step(result.steps, step.at) }
  claim if is_strict(@steps) {
    every step in result.steps { step.flow == flow_in(@steps, step.at) }
  }

  claim every step in result.steps {
    step.flow == 0 or any own in @steps { own.flow == step.flow }
  }

  prove every i in 0..@steps.size {
    not is_strict(@steps) or @steps[i].flow == flow_in(@steps, @steps[i].at)
  } by {
    if is_strict(@steps) { flow_after(@steps, i + 1, @steps[i].at) }
  }

  if times.all(at => @has_step_at(at)) { return self }
  all_times = in_order(@times() + times)
  prove every i in 0..@steps.size {
    (@times() + times)[i] == @steps[i].at and all_times.has(@steps[i].at)
  }

  proof if all_times.last() is some(latest) { final_flow(self, latest) }
  Series { steps: all_times.map(at => Step { at, flow: @flow_at(at) }) }
}

// Returns the flow that `mix` makes of this one and `other` at each minute, with a step wherever
// that changes.
pub fn Series.combine(self, other: Series, mix: fn(Flow, Flow) -> Flow) -> Series {
  claim never panics

  var steps = List<Step>(), mine = 0, theirs = 0, my_flow: Flow = 0, their_flow: Flow = 0
  while mine < @steps.size or theirs < other.steps.size {
    invariant 0 <= mine <= @steps.size and 0 <= theirs <= other.steps.size
    invariant if steps.last() is some(last) {
      (mine == @steps.size or last.at <= @steps[mine].at)
        and (theirs == other.steps.size or last.at <= other.steps[theirs].at)
    }

    at = min(@steps.get(mine)?.at else end_of_time, other.steps.get(theirs)?.at else end_of_time)
    while @steps.get(mine) is some(step) and step.at == at {
      my_flow = step.flow
      mine += 1
    }

    while other.steps.get(theirs) is some(step) and step.at == at {
      their_flow = step.flow
      theirs += 1
    }

    flow = mix(my_flow, their_flow)
    if flow != (steps.last()?.flow else 0) { steps.push(Step { at, flow }) }
  }

  Series { steps }
}

pub fn Series.at_most(self, other: Series) -> Series { @combine(other, (a, b) => min(a, b)) }

pub fn Series.at_least(self, other: Series) -> Series { @combine(other, (a, b) => max(a, b)) }

// Returns what's left of this flow once `other` has taken what it can.
pub fn Series.less(self, other: Series) -> Series { @combine(other, (a, b) => max(a - b, 0)) }

// Returns the highest of these flows in each minute. They're combined in pairs, to keep that quick.
pub fn highest(take flows: List<Series>) -> Series {
  while flows.size > 1 {
    flows = flows.chunks(2).map(pair => pair[0].at_least(pair[pair.size - 1]))
  }

  flows.pop() else Series {}
}

pub spec fn never_falls(times: [Int]) -> Bool {
  every j in 0..times.size {
    every i in 0..j { times[i] <= times[j] }
  }
}

pub spec fn rises(times: [Int]) -> Bool {
  every j in 0..times.size {
    every i in 0..j { times[i] < times[j] }
  }
}

// Returns the times in order, with each of them once.
pub fn in_order(take times: List<Minute>) -> List<Minute> {
  claim rises(result)
  claim every minute in result { (old times).has(minute) }
  claim every minute in old times { result.has(minute) }

  times.sort_by_int(minute => minute)
  times.dedup()
  times
}

test "a flow holds from its step until the next" {
  series = Series { steps: [Step { at: 5, flow: 7 }, Step { at: 9, flow: 2 }] }
  expect [4, 5, 8, 9, 99].map(minute => series.flow_at(minute)) == [0, 7, 7, 2, 2]
  expect [4, 5, 8, 9, 99].filter(minute => series.has_step_at(minute)) == [5, 9]
  expect series.times_between(4, 9) == [5] and series.times_between(5, 10) == [9]
}

test "two flows combine minute by minute" {
  one = Series { steps: [Step { at: 5, flow: 7 }, Step { at: 9, flow: 2 }] }
  other = Series { steps: [Step { at: 6, flow: 2 }, Step { at: 12, flow: 0 }] }
  expect one.combine(other, (a, b) => min(a, b)) == other
}

test "if a flow has two steps in one minute, only the later counts when it's combined" {
  one = Series { steps: [Step { at: 5, flow: 7 }, Step { at: 5, flow: 2 }] }
  expect one.combine(Series {}, (a, b) => a + b).steps == [Step { at: 5, flow: 2 }]
  expect Series {}.combine(one, (a, b) => a + b).steps == [Step { at: 5, flow: 2 }]
}
