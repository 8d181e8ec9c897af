// Decides when each gate is to be adjusted, and to what. Every time is by the release clock.
//
// The orders call for a sequence of steps at each gate. A step that's made late or early travels
// down the channels that way, as far as it changes the water that gets through, and the gates below
// make it when it gets to them. Steps never overtake each other, so a delay can't bring together
// two flows that only fit a channel in turn.
import ./network { Channel, Flow, max_flow, Network }
import ./series { in_order, Minute, Series, Step }
import ./sharing
import ./timing { Passing, passing_time }

// An adjustment that's still to be made, for the step that the orders call for at `planned`.
pub data Slot { planned: Minute, due: Minute, setting: Flow }

fn Slot.as_done(self) -> Mark { Mark { planned: @planned, at: @due, setting: @setting } }

// An adjustment that has been made. It settles the gate's steps up to `planned`.
pub data Mark { planned: Minute, at: Minute, setting: Flow }

// What has happened at one gate. Both lists are in order.
pub data Progress {
  marks: List<Mark> = [],
  claimed: List<Minute> = [],  // when each of its claimed jobs was planned for
}

// What comes down a channel to the gates at its end.
data Feed {
  water: Series,  // what really comes, less what the gates that have had their turn take
  passings: List<Passing> = [],  // when each step comes with that water

  // The extremes of when each step was planned, and when the gates above are set for it.
  earliest: List<Passing> = [],
  latest: List<Passing> = [],
}

const storage = Feed { water: Series { steps: [Step { at: Int.min_value(), flow: max_flow }] } }

// Returns each gate's slots, in order. A gate's allowance is what it needs, or less if a gate above
// it was set too low.
pub fn plan(network: Network, needs: [Series], gates: [Progress]) -> List<List<Slot>> {
  var slots = List<List<Slot>>(), allowances = copy needs
  var feeds: List<Feed> = [storage]  // and then each channel's
  for gate, channel in network.channels {
    edit feed = feeds[channel.parent.map(parent => parent + 1) else 0]
    Progress { marks, claimed } = gates[gate]
    allowance = allowances[gate].with_steps_at(marks.map(mark => mark.planned) + claimed)
    slots.push(slots_for(allowance, feed.arrivals(allowance, marks.last()), gates[gate]))

    // The gates that come after this one go by its open jobs being done when due.
    visits = marks + slots[gate].map(slot => slot.as_done())
    inflow = expected_inflow(allowance, marks)
    below = feed.branch_off(channel, inflow, feed.arrivals(allowance, none), visits)
    feeds.push(below)

    branches = network.branches(gate)
    shares = sharing.allowances(outflow(channel, inflow), branches.map(branch => needs[branch]))
    for index, share in shares { allowances[branches[index]] = share }
  }

  slots
}

// Returns when each of a gate's steps reaches it. It opens as late as any gate above it and closes
// as early, except to catch the water that comes. The steps up to `last` hold up no others.
fn Feed.arrivals(self, allowance: Series, last: Mark?) -> List<Passing> {
  opened_late = timing.follow(allowance, @latest, @passings, @water)
  made = last.map(mark => Passing { planned: mark.planned, at: mark.at })
  timing.follow(allowance, @earliest, opened_late, @water, made)
}

// Takes a gate's water from this feed, and returns the feed at the end of its channel. A step
// passes when it arrives, or nearer to when the gate is set for it, as the water that's taken
// shows.
fn Feed.branch_off(
  edit self,
  channel: Channel,
  inflow: Series,
  arrivals: [Passing],
  visits: [Mark],
) -> Feed {
  room = Series {
    steps: visits.map(visit => Step { at: visit.at, flow: min(visit.setting, channel.capacity) }),
  }

  taken = @water.combine(room, (flow, most) => min(flow, most))
  @water = @water.combine(room, (flow, most) => max(flow - most, 0))

  made = setting_times(inflow, arrivals, visits)
  Feed {
    water: outflow(channel, taken),
    passings: timing.follow(inflow, arrivals, made, taken),
    earliest: made.map(it => Passing { ..it, at: min(it.at, passing_time(@earliest, it.planned)) }),
    latest: made.map(it => Passing { ..it, at: max(it.at, passing_time(@latest, it.planned)) }),
  }
}

fn outflow(channel: Channel, inflow: Series) -> Series {
  Series { steps: inflow.steps.map(step => Step { ..step, flow: channel.outflow_from(step.flow) }) }
}

// Steps that are due in the same minute share a slot. A claimed job always gets a slot, even if the
// gate could stay as it is, since its operator may have been there already and has to report that.
fn slots_for(allowance: Series, arrivals: [Passing], progress: Progress) -> List<Slot> {
  last = progress.marks.last()
  points = open_points(allowance, progress)
  var slots = List<Slot>(), current = last?.setting else 0, claims_served = 0
  for index, planned in points {
    due = due_time(planned, arrivals, last)
    if points.get(index + 1) is some(next) and due_time(next, arrivals, last) == due { continue }
    setting = allowance.flow_at(planned)
    claims_reached = progress.claimed.partition_point(claimed => claimed <= planned)
    if setting != current or claims_reached > claims_served {
      slots.push(Slot { planned, due, setting })
    }

    current = setting
    claims_served = claims_reached
  }

  slots
}

// Returns the planned times that a gate may still need a job for, in order.
fn open_points(allowance: Series, progress: Progress) -> List<Minute> {
  var points = allowance.times()
  if progress.marks.last() is some(last) {
    points.retain(planned => planned > last.planned)

    // A gate that was left too far open would waste water, so that step has to be made again.
    if last.setting > allowance.flow_at(last.planned) { points.push(last.planned) }
  }

  in_order(points + progress.claimed)
}

// A step is due when it reaches the gate, but not before the gate's last adjustment. One that has
// to be made again is due at once.
fn due_time(planned: Minute, arrivals: [Passing], last: Mark?) -> Minute {
  arrival = passing_time(arrivals, planned)
  mark = last else return arrival
  if planned <= mark.planned { mark.at } else { max(arrival, mark.at) }
}

// Returns how much of its allowance a gate lets through at each step. A setting that was too low
// stands until the gate's next step.
fn expected_inflow(allowance: Series, marks: [Mark]) -> Series {
  settings = Series { steps: marks.map(mark => Step { at: mark.planned, flow: mark.setting }) }
  steps = allowance.steps.map(step => {
    is_low = marks.get(marks.partition_point(mark => mark.planned < step.at)) is some(mark)
      and settings.flow_at(mark.planned) < allowance.flow_at(mark.planned)
    if is_low {
      Step { ..step, flow: min(step.flow, settings.flow_at(step.at)) }
    } else {
      step
    }
  })

  Series { steps }
}

// Returns when a gate is set for each of its steps. `visits` are its marks, and then its slots.
//
// A step waits for a later one if it shared that one's job, or if its own visits left the gate as
// it was. So a job that's put right on a second visit counts as done then.
fn setting_times(inflow: Series, arrivals: [Passing], visits: [Mark]) -> List<Passing> {
  var times = List<Minute>(), flow = 0
  for index, step in inflow.steps {
    position = visits.partition_point(visit => visit.planned < step.at)
    own = visits[position..visits.partition_point(visit => visit.planned <= step.at)]
    (before, next) = (visits[..position].last(), visits.get(position))
    (standing, due) = (before?.setting else 0, due_time(step.at, arrivals, before))
    is_shared =
      own.is_empty() and next is some(later) and due_time(later.planned, arrivals, before) == due

    // A step that needs no change passes as it arrives, unless it's behind one that's waiting.
    can_stay = if times.size == index {
      step.flow == standing or step.flow == flow
    } else {
      step.flow == standing and not is_shared
    }

    if can_stay {
      times.grow_to(index + 1, min(due, next?.at else due))
    } else if own.first_where(visit => visit.setting != standing) is some(change) {
      times.grow_to(index + 1, change.at)
    }

    flow = step.flow
  }

  timing.passings(inflow, times)
}
