// Decides when each gate is to be adjusted, and to what. Every time is by the release clock.
//
// The orders call for a sequence of steps at each gate. A step that's made late or early travels
// down the channels that way, as far as it changes the water that gets through, and the gates below
// make it when it gets to them. Steps never overtake each other, so a delay can't bring together
// two flows that only fit a channel in turn.
//
// The exception is an Overrun, whose steps go down the channels on time.
import ./demand { fits }
import ./network { Channel, Flow, max_flow, Network }
import ./series {
  ends_shut, flow_in, has_step, in_order, is_strict, Minute, never_falls, rises, Series, Step,
}
import ./sharing
import ./timing { in_turn, Passing, passing_time }

// An adjustment that's still to be made, for the step that the orders call for at `planned`.
pub data Slot { planned: Minute, due: Minute, setting: Flow, detour: Detour = Detour {} }

// How a slot strays from the plan that's made here, once holds.stet has revised that.
pub data Detour {
  skipped: List<Mark> = [],  // the usual slots before it that the gate is held open through
  is_extra: Bool = false,    // No usual slot is due with it.
  next_due: Minute? = none,  // when the next usual slot is due, if it's extra
  usual: Flow? = none,       // the setting of the usual slot that's due with it, if that's lower
}

pub fn Slot.as_done(self) -> Mark { Mark { planned: @planned, at: @due, setting: @setting } }

// An adjustment that has been made. It settles the gate's steps up to `planned`.
pub data Mark {
  planned: Minute,
  at: Minute,
  setting: Flow,

  // Its setting has become part of the plan, so it isn't too low. If the plan asks for more, that's
  // for a job that was due in the same minute.
  is_pinned: Bool = false,
}

// A gate let `flow` through from `start` until `end`, though it was to be lowered, and an order
// below it needed some of that water. So the gates below keep to their orders, as far as the water
// goes, and catching.stet shares out what that leaves. `step` is when the lowering was planned for.
pub data Overrun { step: Minute, start: Minute, end: Minute, flow: Flow }

// Returns the first of a gate's overruns that hasn't ended by this minute.
fn first_after(overruns: [Overrun], minute: Minute) -> Overrun? {
  overruns.get(overruns.partition_point(over => over.end <= minute))
}

// What has happened at one gate. Its jobs are reported in turn, so both lists are in order, and the
// claimed jobs come after the marks.
pub data Progress {
  marks: List<Mark> = [],
  claimed: List<Minute> = [],    // when each of its claimed jobs was planned for
  overruns: List<Overrun> = [],  // in the order that they ended

  // Its claimed jobs for the last mark's step are only for late water, so they don't raise it.
  stands: Bool = false,

  // How it was really set up to its last adjustment, if it may have been held open past its marks.
  as_set: Series = Series {},
}
  where (every i in 1..marks.size {
    marks[i - 1].planned <= marks[i].planned and marks[i - 1].at <= marks[i].at
  })
    and (every i in 1..claimed.size { claimed[i - 1] <= claimed[i] })
    and (marks.is_empty() or claimed.is_empty() or marks[marks.size - 1].planned <= claimed[0])

// Returns what a job asks for, if its step allows this flow.
fn Progress.setting_for(self, planned: Minute, flow: Flow) -> Flow {
  last = @marks.last() else return flow
  if @stands and planned == last.planned and not last.is_pinned {
    min(flow, last.setting)
  } else {
    flow
  }
}

spec fn in_sequence(marks: [Mark]) -> Bool {
  every j in 0..marks.size {
    every i in 0..j {
      marks[i].planned <= marks[j].planned and marks[i].at <= marks[j].at
    }
  }
}

pub proof fn progress_is_in_order(progress: Progress) {
  claim in_sequence(progress.marks)
  claim never_falls(progress.claimed)
}

// The slots are in the order that they were planned for, each is due later than the one before, and
// none is due before the gate's last adjustment.
pub spec fn keep_their_turn(slots: [Slot], last: Mark?) -> Bool {
  every j in 0..slots.size {
    (every i in 0..j {
      slots[i].planned <= slots[j].planned and slots[i].due < slots[j].due
    }) and if last is some(mark) { mark.planned <= slots[j].planned and mark.at <= slots[j].due }
  }
}

// How a gate is left once its slots are done.
pub spec fn final_setting(slots: [Slot], last: Mark?) -> Int {
  slots.last()?.setting else last?.setting else 0
}

// Each claimed job has a slot to take, which is its own or one that its step has run into.
pub spec fn serve_claims(slots: [Slot], claimed: [Int]) -> Bool {
  every planned in claimed { slots.last() is some(slot) and planned <= slot.planned }
}

pub spec fn are_workable(slots: [Slot], progress: Progress, channel: Channel) -> Bool {
  keep_their_turn(slots, progress.marks.last())
    and final_setting(slots, progress.marks.last()) == 0
    and serve_claims(slots, progress.claimed)
    and every slot in slots { slot.setting <= channel.capacity }
}

// What's true of whatever the orders need at a gate, and so of its allowance.
pub spec fn is_sound(flows: Series, channel: Channel) -> Bool {
  is_strict(flows.steps) and ends_shut(flows.steps) and fits(flows, channel)
}

// What comes down a channel to the gates at its end.
type Feed {
  water: Series,  // what really comes, less what the gates that have had their turn take
  passings: List<Passing> = [],  // when each step comes with that water

  // The extremes of when each step was planned, and when the gates above are set for it.
  earliest: List<Passing> = [],
  latest: List<Passing> = [],
}
  claim in_turn(@passings) and in_turn(@earliest) and in_turn(@latest)

const storage = Feed { water: series.unlimited }

// A gate's flow at each of its steps.
pub data Flows {
  allowance: Series,  // what it needs, or less if a gate above it was set too low
  inflow: Series,     // how much of that it lets through
}

// What each gate needs, how it has been set, and what gets through it.
pub data Course { needs: List<Series>, gates: List<Progress>, flows: List<Flows> }

// Returns the inflow that the gates below go by. In an overrun, that's what the gate's standing
// setting let through of its allowance, whatever it was set to afterward.
fn Flows.onward(self, overruns: [Overrun]) -> Series {
  claim never panics
  claim if is_strict(@inflow.steps) { is_strict(result.steps) }

  if overruns.is_empty() { return @inflow }
  edges = overruns.flat_map(over => [max(over.step, over.start), over.end])
  steps = @inflow.with_steps_at(edges).steps.map(step => {
    over = first_after(overruns, step.at) else return step
    if step.at < max(over.step, over.start) { return step }
    Step { ..step, flow: min(@allowance.flow_at(step.at), over.flow) }
  })

  Series { steps }
}

spec fn are_flows_for(flows: Flows, progress: Progress, channel: Channel) -> Bool {
  is_sound(flows.allowance, channel)
    and is_within(flows.inflow, flows.allowance)
    and (every mark in progress.marks { has_step(flows.allowance.steps, mark.planned) })
    and every planned in progress.claimed { has_step(flows.allowance.steps, planned) }
}

pub fn flows_by_gate(network: Network, needs: [Series], gates: [Progress]) -> List<Flows> {
  proved require needs.size == network.channels.size and gates.size == needs.size
  proved require every gate, need in needs { is_sound(need, network.channels[gate]) }
  claim never panics
  claim result.size == gates.size
  claim every gate, flows in result { are_flows_for(flows, gates[gate], network.channels[gate]) }

  var found = List<Flows>(), allowances = copy needs
  for gate, channel in network.channels {
    invariant every i in 0..needs.size { is_sound(allowances[i], network.channels[i]) }

    Progress { marks, claimed, overruns, .. } = gates[gate]
    allowance = allowances[gate].with_steps_at(marks.map(mark => mark.planned) + claimed)
    inflow = expected_inflow(allowance, marks)

    branches = network.branches(gate)
    wanted = branches.map(branch => needs[branch])
    flows = Flows { allowance, inflow }
    shares =
      sharing.allowances(supply(channel, flows.onward(overruns), needs[gate], wanted), wanted)
    for index, share in shares { allowances[branches[index]] = share }

    found.push(flows)
  }

  found
}

// Returns each gate's slots, in order.
pub fn plan(network: Network, needs: [Series], gates: [Progress]) -> List<List<Slot>> {
  proved require needs.size == network.channels.size and gates.size == needs.size
  proved require every gate, need in needs { is_sound(need, network.channels[gate]) }
  claim never panics
  claim result.size == gates.size
  claim every gate, slots in result { are_workable(slots, gates[gate], network.channels[gate]) }

  flows = flows_by_gate(network, needs, gates)
  var slots = List<List<Slot>>()
  var feeds: List<Feed> = [storage]  // and then each channel's
  for gate, channel in network.channels {
    invariant slots.size == gate and feeds.size == gate + 1

    edit feed = feeds[channel.parent.map(parent => parent + 1) else 0]
    allowance = flows[gate].allowance
    marks = gates[gate].marks
    slots.push(slots_for(allowance, feed.arrivals(allowance, marks.last()), gates[gate]))

    // The gates that come after this one go by its open jobs being done when due.
    visits = marks + slots[gate].map(slot => slot.as_done())
    below =
      feed.branch_off(channel, flows[gate], feed.arrivals(allowance, none), visits, gates[gate])
    feeds.push(below)
  }

  slots
}

// Returns when each of a gate's steps reaches it. It opens as late as any gate above it and closes
// as early, except to catch the water that comes. The steps up to `last` hold up no others.
fn Feed.arrivals(self, allowance: Series, last: Mark?) -> List<Passing> {
  proved require is_strict(allowance.steps)
  claim never panics
  claim in_turn(result)

  opened_late = timing.follow(allowance, @latest, @passings, @water)
  made = last.map(mark => Passing { planned: mark.planned, at: mark.at })
  timing.follow(allowance, @earliest, opened_late, @water, made)
}

// Takes a gate's water from this feed, and returns the feed at the end of its channel. A step
// passes when it arrives, or nearer to when the gate is set for it, as the water that's taken
// shows.
fn Feed.branch_off(
  edit self,
  channel: Channel,
  flows: Flows,
  arrivals: [Passing],
  visits: [Mark],
  progress: Progress,
) -> Feed {
  proved require is_strict(flows.inflow.steps) and ends_shut(flows.inflow.steps), in_turn(arrivals)
  proved require in_sequence(visits) and end_with(visits, flows.inflow)
  claim never panics

  room = Series {
    steps: visits.map(visit => Step { at: visit.at, flow: min(visit.setting, channel.capacity) }),
  }

  taken = @water.at_most(room)
  Progress { overruns, as_set, .. } = progress
  @water = if as_set.steps.is_empty() {
    @water.less(room)
  } else {
    @water.less(room.at_least(as_set))
  }

  inflow = flows.onward(overruns)
  var made = setting_times(flows.inflow, arrivals, visits)
  if not overruns.is_empty() { made = without_waiting(inflow, arrivals, made, overruns) }
  Feed {
    water: outflow(channel, taken),
    passings: timing.follow(inflow, arrivals, made, taken),
    earliest: made.map(it => Passing { ..it, at: min(it.at, passing_time(@earliest, it.planned)) }),
    latest: made.map(it => Passing { ..it, at: max(it.at, passing_time(@latest, it.planned)) }),
  }
}

// Returns what there is to share among a channel's branches. They're only held to its outflow while
// its gate lets through less than it needs, since pinned needs may not add up.
fn supply(channel: Channel, inflow: Series, need: Series, branches: [Series]) -> Series {
  claim never panics
  claim if is_strict(inflow.steps) { is_strict(result.steps) }
  claim every branch in branches {
    every step in branch.steps { has_step(result.steps, step.at) }
  }

  steps = inflow.with_steps_at(branches.flat_map(branch => branch.times())).steps.map(step => {
    is_short = step.flow < need.flow_at(step.at)
    Step { ..step, flow: if is_short { channel.outflow_from(step.flow) } else { max_flow } }
  })

  Series { steps }
}

pub fn outflow(channel: Channel, inflow: Series) -> Series {
  claim never panics
  claim is_within(result, inflow)

  // allow(slow-guard): checking the order takes less than building the steps does.
  Series { steps: inflow.steps.map(step => Step { ..step, flow: channel.outflow_from(step.flow) }) }
}

// Steps that are due in the same minute share a slot. A claimed job always gets a slot, even if the
// gate could stay as it is, since its operator may have been there already and has to report that.
fn slots_for(allowance: Series, arrivals: [Passing], progress: Progress) -> List<Slot> {
  proved require in_turn(arrivals), ends_shut(allowance.steps)
  proved require every mark in progress.marks { has_step(allowance.steps, mark.planned) }
  proved require every planned in progress.claimed { has_step(allowance.steps, planned) }
  claim never panics
  claim keep_their_turn(result, progress.marks.last())
  claim final_setting(result, progress.marks.last()) == 0
  claim serve_claims(result, progress.claimed)

  // A job asks for just the flow that its step allows. The one exception is a low gate's claimed
  // job for late water, which leaves the gate as it stands.
  claim every slot in result {
    allowed = flow_in(allowance.steps, slot.planned)
    has_step(allowance.steps, slot.planned)
      and if progress.stands
          and progress.claimed.has(slot.planned)
          and progress.marks.last() is some(mark)
          and mark.planned == slot.planned
          and mark.setting < allowed
          and not mark.is_pinned {
            slot.setting == mark.setting
          } else {
            slot.setting == allowed
          }
  }

  last = progress.marks.last()
  points = open_points(allowance, progress)
  var slots = List<Slot>(), current = last?.setting else 0, claims_served = 0
  for index, planned in points {
    invariant keep_their_turn(slots, last) and current == final_setting(slots, last)
    invariant index == points.size or every slot in slots {
      slot.planned < points[index] and slot.due < due_time(points[index], arrivals, last)
    }

    invariant claims_served == 0
      or (slots.last() is some(slot) and progress.claimed[claims_served - 1] <= slot.planned)
    invariant if 0 < index == points.size {
      current == 0 and claims_served == progress.claimed.size
    }

    due = due_time(planned, arrivals, last)
    if points.get(index + 1) is some(next) and due_time(next, arrivals, last) == due { continue }
    setting = progress.setting_for(planned, allowance.flow_at(planned))
    claims_reached = progress.claimed.partition_point(claimed => claimed <= planned)
    if setting != current or claims_reached > claims_served {
      slots.push(Slot { planned, due, setting })
    }

    current = setting
    claims_served = claims_reached
  }

  slots
}

// Returns the planned times that a gate may still need a job for, in order.
fn open_points(allowance: Series, progress: Progress) -> List<Minute> {
  proved require ends_shut(allowance.steps)
  proved require every mark in progress.marks { has_step(allowance.steps, mark.planned) }
  proved require every planned in progress.claimed { has_step(allowance.steps, planned) }
  claim never panics
  claim rises(result) and every planned in progress.claimed { result.has(planned) }
  claim every planned in result {
    has_step(allowance.steps, planned)
      and if progress.marks.last() is some(last) { last.planned <= planned }
  }

  // If the gate is open, or may yet be opened, the last of these shuts it.
  claim if result.last() is some(planned) {
    flow_in(allowance.steps, planned) == 0
  } else {
    (progress.marks.last()?.setting else 0) == 0
  }

  proof progress_is_in_order(progress)
  var points = allowance.times()
  if progress.marks.last() is some(last) {
    points.retain(planned => planned > last.planned)

    // A gate that was left too far open would waste water, so that step has to be made again. So
    // may one that's pinned.
    if last.is_pinned or last.setting > allowance.flow_at(last.planned) {
      points.push(last.planned)
    }
  }

  found = in_order(points + progress.claimed)
  proof if found.last() is some(planned) { series.final_flow(allowance, planned) }
  found
}

// A step is due when it reaches the gate, but not before the gate's last adjustment. One that has
// to be made again is due at once.
fn due_time(planned: Minute, arrivals: [Passing], last: Mark?) -> Minute {
  proved require in_turn(arrivals)

  arrival = passing_time(arrivals, planned)
  mark = last else return arrival
  if planned <= mark.planned { mark.at } else { max(arrival, mark.at) }
}

// It has the same steps as `whole`, with no more flow in any.
spec fn is_within(part: Series, whole: Series) -> Bool {
  part.steps.size == whole.steps.size and every i in 0..part.steps.size {
    part.steps[i].at == whole.steps[i].at and part.steps[i].flow <= whole.steps[i].flow
  }
}

// The last visit shuts the gate, and isn't for a time after the last step.
spec fn end_with(visits: [Mark], inflow: Series) -> Bool {
  if visits.last() is some(visit) {
    visit.setting == 0 and inflow.steps.last() is some(step) and visit.planned <= step.at
  }
}

// Returns how much of its allowance a gate lets through at each step. A setting that was too low
// stands until the gate's next step.
fn expected_inflow(allowance: Series, marks: [Mark]) -> Series {
  proved require in_sequence(marks)
  claim never panics
  claim is_within(result, allowance)

  settings = highest_settings(marks)
  steps = allowance.steps.map(step => {
    is_low = marks.get(marks.partition_point(mark => mark.planned < step.at)) is some(mark)
      and not mark.is_pinned
      and settings.flow_at(mark.planned) < allowance.flow_at(mark.planned)
    if is_low {
      Step { ..step, flow: min(step.flow, settings.flow_at(step.at)) }
    } else {
      step
    }
  })

  Series { steps }
}

// Returns the most that a gate was set to for each step, from the first visit that changed it. The
// water that passed then still needs its jobs below, however low a correcting job left the gate.
fn highest_settings(marks: [Mark]) -> Series {
  proved require in_sequence(marks)
  claim never panics

  var steps = List<Step>(), standing = 0, has_changed = false
  for mark in marks {
    var flow = mark.setting
    if has_changed and steps.last() is some(step) and step.at == mark.planned {
      flow = max(flow, step.flow)
    } else {
      has_changed = mark.setting != standing
    }

    steps.push(Step { at: mark.planned, flow })
    standing = mark.setting
  }

  Series { steps }
}

// Whatever time the step for `planned` is given, it won't be before `at`.
spec fn is_no_later(at: Int, planned: Minute, arrivals: [Passing], visits: [Mark]) -> Bool {
  (every visit in visits { visit.planned < planned or at <= visit.at })
    and ((in_turn(arrivals) and at <= passing_time(arrivals, planned))
      or any visit in visits { visit.planned < planned and at <= visit.at })
}

// Returns when a gate is set for each of its steps. `visits` are its marks, and then its slots.
//
// A step waits for a later one if it shared that one's job, or if its own visits left the gate as
// it was. So a job that's put right on a second visit counts as done then.
fn setting_times(inflow: Series, arrivals: [Passing], visits: [Mark]) -> List<Passing> {
  proved require is_strict(inflow.steps) and ends_shut(inflow.steps), in_turn(arrivals)
  proved require in_sequence(visits) and end_with(visits, inflow)
  claim never panics
  claim in_turn(result) and result.size == inflow.steps.size

  var times = List<Minute>(), flow = 0
  for index, step in inflow.steps {
    invariant times.size <= index and never_falls(times)
    invariant index < inflow.steps.size or times.size == index
    invariant index == inflow.steps.size
      or every at in times { is_no_later(at, inflow.steps[index].at, arrivals, visits) }

    position = visits.partition_point(visit => visit.planned < step.at)
    own = visits[position..visits.partition_point(visit => visit.planned <= step.at)]
    (before, next) = (visits[..position].last(), visits.get(position))
    (standing, due) = (before?.setting else 0, due_time(step.at, arrivals, before))
    is_shared =
      own.is_empty() and next is some(later) and due_time(later.planned, arrivals, before) == due

    // A step that needs no change passes as it arrives, unless it's behind one that's waiting.
    can_stay = if times.size == index {
      step.flow == standing or step.flow == flow
    } else {
      step.flow == standing and not is_shared
    }

    if can_stay {
      times.grow_to(index + 1, min(due, next?.at else due))
    } else if own.first_where(visit => visit.setting != standing) is some(change) {
      times.grow_to(index + 1, change.at)
    }

    flow = step.flow
  }

  timing.passings(inflow, times)
}

// Returns when a gate counts as set for each step, if none waits for the end of an overrun.
fn without_waiting(
  inflow: Series,
  arrivals: [Passing],
  made: [Passing],
  overruns: [Overrun],
) -> List<Passing> {
  proved require is_strict(inflow.steps), in_turn(arrivals), in_turn(made)
  claim never panics
  claim in_turn(result)

  var times = List<Minute>(), previous = Int.min_value()
  for index, step in inflow.steps {
    invariant times.size == index and never_falls(times) and every at in times { at <= previous }

    (ready, at) = (max(previous, passing_time(arrivals, step.at)), passing_time(made, step.at))
    previous = if first_after(overruns, ready) is some(over) and over.end <= at {
      max(ready, over.start)
    } else {
      max(previous, at)
    }

    times.push(previous)
  }

  timing.passings(inflow, times)
}
