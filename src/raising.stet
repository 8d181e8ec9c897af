// Sends someone back to a gate that was set lower than its job asked.
//
// A low setting stands until the gate's next step, so raising it only takes another step. The plan
// counts a raise as a visit that left the gate as it was, and whose step is still to be made.
part of planning

// Returns the new job, which is due next minute.
pub fn raise_gate(edit state: State, edit tx: Tx, system_id: Str, gate: Size) -> SavedJob {
  network = network_of(state, system_id)
  due = next_minute(tx)
  latest = last_adjustments(state, system_id, network)
  low = latest[gate] else fail not_low()
  open = jobs_by_gate(state, system_id, network)[gate]
  if not low.is_low() or open.any(saved => saved.job.due <= due) { fail not_low() }

  ordered = ordered_flows(state, system_id, network)
  Course { gates, flows, .. } = course_of(state, system_id, network)
  raise = raise_at(due - network.minutes_to_gate(gate), gates[gate], flows[gate], open)
  save_raise(edit state, system_id, network, gates, latest, gate, raise)

  for (key, late) in state.late_water.all().under(system_id).to_list() {
    state.late_water.put(key, late.after_raising(gate, low.job.planned, network, ordered))
  }

  lift_pins(edit state, system_id, network, ordered, low.job, from: raise.planned)

  // The plan says what the gate should have. If that's no more than it has, none of this is saved.
  replan(edit state, edit tx, system_id)
  jobs = jobs_by_gate(state, system_id, network)
  jobs[gate].first_where(saved => saved.job.due == due and saved.job.setting > low.setting)
    else fail not_low()
}

fn not_low() -> error.Error {
  error.conflict("this gate isn't too low, or already has a job that's due", code: "not_low")
}

// A raise is planned for when it's due, unless steps have been moved across that minute. It has to
// come between the gate's last step and its next, and shares the last if there's no room.
fn raise_at(due: Minute, progress: Progress, flows: Flows, jobs: [SavedJob]) -> Raise {
  last = progress.marks.last()?.planned else panic("it has been set")
  steps = (flows.allowance.times() + jobs.map(saved => saved.job.planned)).filter(at => at > last)
  wanted = max(due, last + 1)
  latest = steps.min().map(next => max(next - 1, last))
  Raise { planned: min(wanted, latest else wanted), due }
}

// If a gate was set low and then higher for one step, as when claimed jobs have run together, the
// second visit was a raise. So it gets a step of its own, which the gates below can follow.
fn count_as_raise(edit state: State, key: Key, job: Job) {
  claim keeps_claims(old state, state)
  claim every other: Key {
    other.0 == key.0 or state.jobs.row(other) == old state.jobs.row(other)
  }

  (system_id, gate, network) = (key.0, job.gate, network_of(state, key.0))

  // If the gate is open for late water, the visit that counts is the first slot that its job
  // skipped.
  skips = job.detour?.skipped.size else 0
  marks = usual_marks_by_gate(state, system_id, network)[gate]
  low = marks.get(marks.size - skips - 2) else return
  own = marks[marks.size - skips - 1]
  if low.planned != own.planned or low.setting >= own.setting or low.is_pinned { return }
  Course { gates, flows, .. } = course_of(state, system_id, network)
  if low.setting >= flows[gate].allowance.flow_at(low.planned) { return }

  open = jobs_by_gate(state, system_id, network)[gate]
  raise = raise_at(own.at, gates[gate], flows[gate], open)
  latest = last_adjustments(state, system_id, network)
  save_raise(edit state, system_id, network, gates, latest, gate, raise)
  state.raises.remove((system_id, gate))
  state.settled_until.put(if skips > 0 { skipped_key(key, 0) } else { key }, raise.planned)
  keep_in_turn(edit state, system_id, network)
}

// A gate below that has already made the raise's step needs to make it again too.
fn save_raise(
  edit state: State,
  system_id: Str,
  network: Network,
  gates: [Progress],
  latest: [Adjustment?],
  gate: Size,
  raise: Raise,
) {
  state.raises.put((system_id, gate), raise)
  for below in network.gates_below(gate) {
    was_as_asked = latest[below] is some(made) and made.setting == made.job.setting
    if was_as_asked and gates[below].marks.last()?.planned == raise.planned {
      state.raises.put((system_id, below), raise)
    }
  }

  keep_in_turn(edit state, system_id, network)
}

// Pins keep a low setting in the plan, along with what it left for the gates below. This lifts them
// to what the orders need, until the gate's next job.
fn lift_pins(
  edit state: State,
  system_id: Str,
  network: Network,
  ordered: [Series],
  low: Job,
  from: Minute,
) {
  if state.pins.count_under(system_id) == 0 { return }
  next = jobs_by_gate(state, system_id, network)[low.gate].first()?.job.planned
  for gate, need in ordered {
    if not network.path_to(gate).has(low.gate) { continue }
    most = if gate == low.gate { low.setting } else { network.channels[gate].capacity }
    early = Series.between(from, low.planned, need.flow_at(low.planned))
    least = need.at_least(early).at_most(Series.between(from, next else Int.max_value(), most))
    for pin in pins.lifted(state.pins.all().under((system_id, gate)).values(), least) {
      state.pins.put((system_id, gate, pin.start), pin)
    }
  }
}

// Whether this job was only for late water, and leaves its gate's raise to a later one.
fn is_raise_to_come(state: State, system_id: Str, done: Job) -> Bool {
  raise = state.raises.get((system_id, done.gate)) else return false
  not makes_a_step(done) and state.jobs.all().under(system_id).values().any(job => {
    job.gate == done.gate
      and makes_a_step(job)
      and (job.detour?.skipped.first()?.planned else job.planned) == raise.planned
  })
}

fn add_raise(edit marks: List<Mark>, raise: Raise) {
  last = marks.last() else panic("only a gate that has been adjusted is raised")
  marks.push(Mark { planned: raise.planned, at: max(raise.due, last.at), setting: last.setting })
  for edit mark in marks {
    if mark.planned == raise.planned { mark.is_pinned = true }
  }
}

// Once the plan is pinned from `start` on, the pins have the raises that are due from then. Returns
// those, by gate.
fn forget_raises(edit state: State, system_id: Str, start: Minute) -> List<(Size, Raise)> {
  due = state.raises.all().under(system_id).to_list().filter(((_, raise)) => raise.due >= start)
  for (key, _) in due { state.raises.remove(key) }

  due.map(((key, raise)) => (Size(key.1), raise))
}
