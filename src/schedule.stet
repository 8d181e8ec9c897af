// Decides when each gate is to be adjusted, and to what. Every time is by the release clock.
//
// The orders call for a sequence of steps at each gate. A step that's made late or early travels
// down the channels that way, so the gates below make it when it gets to them. Steps never overtake
// each other, so a delay can't bring together two flows that only fit a channel in turn.
import ./network { Flow, Network }
import ./series { in_order, Minute, Series, Step }
import ./sharing

// An adjustment that's still to be made, for the step that the orders call for at `planned`.
pub data Slot { planned: Minute, due: Minute, setting: Flow }

// An adjustment that has been made. It settles the gate's steps up to `planned`.
pub data Mark { planned: Minute, at: Minute, setting: Flow }

// What has happened at one gate. Both lists are in order.
pub data Progress {
  marks: List<Mark> = [],
  claimed: List<Minute> = [],  // when each of its claimed jobs was planned for
}

// When the step that was planned for one minute really passes a gate, or is expected to.
data Passing { planned: Minute, at: Minute }

// Returns each gate's slots, in order. A gate's allowance is what it needs, or less if a gate above
// it was set too low.
pub fn plan(network: Network, needs: [Series], gates: [Progress]) -> List<List<Slot>> {
  var slots = List<List<Slot>>(), passings = List<List<Passing>>(), allowances = copy needs
  for gate, channel in network.channels {
    arrivals: [Passing] = if channel.parent is some(parent) { passings[parent] } else { [] }
    slots.push(slots_for(allowances[gate], arrivals, gates[gate]))

    inflow = expected_inflow(allowances[gate], gates[gate].marks)
    passed = passings_at(inflow, arrivals, gates[gate].marks, channel.parent is none)
    passings.push(passed)

    outflow = Series {
      steps: inflow.steps.map(step => Step { ..step, flow: channel.outflow_from(step.flow) }),
    }

    branches = network.branches(gate)
    for index, allowance in sharing.allowances(outflow, branches.map(branch => needs[branch])) {
      allowances[branches[index]] = allowance
    }
  }

  slots
}

// Steps that are due in the same minute share a slot. A claimed job always gets a slot, even if the
// gate could stay as it is, since its operator may have been there already and has to report that.
fn slots_for(allowance: Series, arrivals: [Passing], progress: Progress) -> List<Slot> {
  last = progress.marks.last()
  points = open_points(allowance, progress)
  var slots = List<Slot>(), current = last?.setting else 0, claims_served = 0
  for index, planned in points {
    due = due_time(planned, arrivals, last)
    if points.get(index + 1) is some(next) and due_time(next, arrivals, last) == due { continue }
    setting = allowance.flow_at(planned)
    claims_reached = progress.claimed.partition_point(claimed => claimed <= planned)
    if setting != current or claims_reached > claims_served {
      slots.push(Slot { planned, due, setting })
    }

    current = setting
    claims_served = claims_reached
  }

  slots
}

// Returns the planned times that a gate may still need a job for, in order.
fn open_points(allowance: Series, progress: Progress) -> List<Minute> {
  var points = allowance.times()
  if progress.marks.last() is some(last) {
    points.retain(planned => planned > last.planned)

    // A gate that was left too far open would waste water, so that step has to be made again.
    if last.setting > allowance.flow_at(last.planned) { points.push(last.planned) }
  }

  in_order(points + progress.claimed)
}

// A step is due when it reaches the gate, but not before the gate's last adjustment. One that has
// to be made again is due at once.
fn due_time(planned: Minute, arrivals: [Passing], last: Mark?) -> Minute {
  arrival = passing_time(arrivals, planned, planned)
  mark = last else return arrival
  if planned <= mark.planned { mark.at } else { max(arrival, mark.at) }
}

// Returns how much of its allowance a gate lets through at each step, and at each adjustment that
// has been made. A setting that was too low stands until the gate's next step.
fn expected_inflow(allowance: Series, marks: [Mark]) -> Series {
  settings = Series { steps: marks.map(mark => Step { at: mark.planned, flow: mark.setting }) }
  points = in_order(allowance.times() + settings.times())
  steps = points.map(planned => {
    is_settled = marks.last() is some(last) and planned <= last.planned
    allowed = allowance.flow_at(planned)
    Step {
      at: planned,
      flow: if is_settled { min(allowed, settings.flow_at(planned)) } else { allowed },
    }
  })

  Series { steps }
}

// Returns when each of a gate's steps passes it, supposing that its open jobs are done when due.
fn passings_at(
  inflow: Series,
  arrivals: [Passing],
  marks: [Mark],
  is_at_storage: Bool,
) -> List<Passing> {
  made = made_passings(marks, arrivals, is_at_storage)
  last = marks.last()
  var passings = List<Passing>(), flow = 0
  for step in inflow.steps {
    var at = due_time(step.at, arrivals, last)
    if last is some(mark) and step.at <= mark.planned {
      // A step that had no job of its own passed as it arrived, if the gate could stay as it was.
      // Otherwise it shared a later step's job, and waited for that.
      otherwise = if step.flow == flow {
        passing_time(arrivals, step.at, step.at)
      } else {
        Int.max_value()
      }

      at = passing_time(made, step.at, otherwise)
    }

    passings.push(Passing { planned: step.at, at: max(at, passings.last()?.at else at) })
    flow = step.flow
  }

  passings
}

// More water passes a gate once it has been opened and the water has also come. Less passes as soon
// as it's closed or the water stops. The storage never runs out, so there only the gate counts.
fn made_passings(marks: [Mark], arrivals: [Passing], is_at_storage: Bool) -> List<Passing> {
  var passings = List<Passing>(), setting = 0
  for mark in marks {
    arrival = if is_at_storage {
      mark.at
    } else {
      passing_time(arrivals, mark.planned, mark.planned)
    }

    at = if mark.setting > setting { max(mark.at, arrival) } else { min(mark.at, arrival) }
    passings.push(Passing { planned: mark.planned, at: max(at, passings.last()?.at else at) })
    setting = mark.setting
  }

  passings
}

// Returns when the step for `planned` passes. If `known` doesn't have it, that's `otherwise`, moved
// as little as will keep it between the steps on either side.
fn passing_time(known: [Passing], planned: Minute, otherwise: Minute) -> Minute {
  position = known.partition_point(passing => passing.planned < planned)
  earliest = if position == 0 { otherwise } else { max(otherwise, known[position - 1].at) }
  next = known.get(position) else return earliest
  if next.planned == planned { next.at } else { min(earliest, next.at) }
}
