// Sends someone back to a gate that was set lower than its job asked.
//
// A low setting stands until the gate's next step, so raising it only takes another step. The plan
// counts a raise as a visit that left the gate as it was, and whose step is still to be made.
part of planning

// Returns the new job, which is due next minute.
pub fn raise_gate(edit state: State, edit tx: Tx, system_id: Str, gate: Size) -> SavedJob {
  claim if succeeds { is_replanned(old state, state, system_id) }

  network = network_of(state, system_id)
  due = next_minute(tx)
  open = jobs_by_gate(state, system_id, network)[gate]
  if open.any(saved => saved.job.due <= due) { fail not_low() }

  // The plan says what the gate should have. If that's no more than it has, none of this is saved.
  if jobs_to_redo(state, system_id, network)[gate] is some(to_redo) {
    redo_job(edit state, system_id, network, to_redo, due)
    replan(edit state, edit tx, system_id)
    if raising_job(state, system_id, network, gate, due) is some(job) { return job }
  }

  spill = spill_for(state, system_id, network, gate, due) else fail not_low()
  state.late_water.put((system_id, tx.new_id()), spill)
  replan(edit state, edit tx, system_id)
  raising_job(state, system_id, network, gate, due) else fail not_low()
}

fn raising_job(
  state: State,
  system_id: Str,
  network: Network,
  gate: Size,
  due: Minute,
) -> SavedJob? {
  standing = last_adjustments(state, system_id, network)[gate]?.setting else 0
  jobs = jobs_by_gate(state, system_id, network)
  jobs[gate].first_where(saved => saved.job.due == due and saved.job.setting > standing)
}

// Adds a step for a gate to be set as this job asked.
fn redo_job(edit state: State, system_id: Str, network: Network, job: Job, due: Minute) {
  claim only_moves_jobs(old state, state, system_id)

  raise = plan_raise(edit state, system_id, network, job.gate, due)
  ordered = ordered_flows(state, system_id, network)
  for (key, late) in state.late_water.all().under(system_id).to_list() {
    state.late_water.put(key, late.after_raising(job.gate, job.planned, network, ordered))
  }

  lift_pins(edit state, system_id, network, job, from: raise.planned)
}

// Saves a manager's raise, which is `due` by the real clock.
fn plan_raise(
  edit state: State,
  system_id: Str,
  network: Network,
  gate: Size,
  due: Minute,
) -> Raise {
  claim only_moves_jobs(old state, state, system_id)

  open = jobs_by_gate(state, system_id, network)[gate]
  latest = last_adjustments(state, system_id, network)
  Course { gates, flows, .. } = course_of(state, system_id, network)
  passed = steps_passed(state, system_id, network, due)[gate]
  raise = raise_at(due - network.minutes_to_gate(gate), gates[gate], flows[gate], open, passed)
  save_raise(edit state, system_id, network, gates, latest, gate, raise)
  raise
}

// A low setting may leave a gate short while water spills beside it, as when a neighbor doesn't
// take its share. Returns that as late water, of which the gate and those below it may take what
// their orders need. `due` is by the real clock.
fn spill_for(
  state: State,
  system_id: Str,
  network: Network,
  gate: Size,
  due: Minute,
) -> LateWater? {
  parent = try network.channels[gate].parent
  start = due - network.minutes_to_gate(gate)
  ordered = ordered_flows(state, system_id, network)

  // A gate that's only waiting for a late opening above isn't low.
  Course { gates, flows, .. } = course_of(state, system_id, network)
  last = gates[gate].marks.last()?.planned else Int.min_value()
  standing = Series.between(min(last, start), max(last, start) + 1, max_flow)
  if ordered[gate].less(flows[gate].inflow).at_most(standing).steps.is_empty() { return none }
  if not forecast.spills_next(state, system_id, due - 1, parent) { return none }

  needs = still_needed(state, system_id, network, ordered, top: none, from: start)
  wanted = needs[gate].flow_at(start)
  end = (try needs[gate].steps.first_where(step => step.at > start and step.flow < wanted)).at
  shares = List.filled_by(needs.size, other => Share {
    most: if network.path_to(other).has(gate) { needs[other].flow_at(start) } else { 0 },
  })

  LateWater { step: start, start, end, reported: due, shares, is_for_orders: true }
}

// Returns what the orders need at each gate, less what has been cut off `from` this minute on. A
// gate on the way from `top` that was shut or lowered early stays so, until its own next job.
fn still_needed(
  state: State,
  system_id: Str,
  network: Network,
  ordered: [Series],
  top: Size?,
  from: Minute,
) -> List<Series> {
  latest = last_adjustments(state, system_id, network)
  jobs = jobs_by_gate(state, system_id, network)
  List.filled_by(ordered.size, gate => {
    var need = copy ordered[gate]
    for other in network.path_to(gate) {
      if other == top { break }
      made = latest[other] else continue
      (since, planned) = (max(from, made.at - network.minutes_to_gate(other)), made.job.planned)
      if planned <= since { continue }
      until = min(planned, step_after(from, jobs[other]))
      left = if made.job.setting == 0 { 0 } else { ordered[gate].flow_at(planned) }
      cut_off = Series.between(since, until, max_flow - left)
      need = need.at_most(series.unlimited.less(cut_off))
    }

    need
  })
}

// Returns the first step after this minute that one of a gate's jobs is for.
fn step_after(minute: Minute, jobs: [SavedJob]) -> Minute {
  jobs.first_where(saved => saved.job.planned > minute)?.job.planned else Int.max_value()
}

fn not_low() -> error.Error {
  error.conflict("this gate isn't too low, or already has a job that's due", code: "not_low")
}

// Returns the job that a manager may have done again at each gate. That's its latest if that was
// set low, and otherwise the one for its unmet step.
fn jobs_to_redo(state: State, system_id: Str, network: Network) -> List<Job?> {
  var found = unmet_steps(state, system_id, network)
  for gate, latest in last_adjustments(state, system_id, network) {
    if latest is some(made) and made.is_low() { found[gate] = made.job }
  }

  found
}

// Returns the job for each gate's last step, if the gate has been left with less than that asked.
// Both go by the usual plan, so a step stays unmet while its gate is opened for late water.
fn unmet_steps(state: State, system_id: Str, network: Network) -> List<Job?> {
  var found = List<Job?>.filled(network.channels.size, none)
  var left_at = List<Flow>.filled(network.channels.size, 0)
  for (key, made) in state.adjustments.all_by(it => it.number).under(system_id).to_list() {
    Adjustment { job, setting, .. } = state.corrected(key, made)
    asked = usual_setting(job) else continue

    // A claimed job may have been kept with nothing to do.
    if found[job.gate]?.planned == job.planned and asked == left_at[job.gate] { continue }
    found[job.gate] = Job { ..job, setting: asked }
    left_at[job.gate] = setting
  }

  for gate, marks in usual_marks_by_gate(state, system_id, network) {
    if (marks.last()?.setting else 0) >= (found[gate]?.setting else 0) { found[gate] = none }
  }

  found
}

// A raise is planned for when it's due, unless steps have been moved across that minute. It has to
// come between the gate's last step and the next that hasn't `passed`, and shares the last if
// there's no room.
fn raise_at(
  due: Minute,
  progress: Progress,
  flows: Flows,
  jobs: [SavedJob],
  passed: Minute? = none,
) -> Raise {
  last = progress.marks.last()?.planned else panic("it has been set")
  steps = flows.allowance.times().filter(at => at > (passed else last))
    + jobs.map(saved => saved.job.planned).filter(at => at > last)
  wanted = max(due, last + 1)
  latest = steps.min().map(next => max(next - 1, last))
  Raise { planned: min(wanted, latest else wanted), due }
}

// Returns the last step that passes each gate by `due`, by the real clock, with no job since its
// last adjustment. A low gate only has such steps if its setting has been pinned.
fn steps_passed(state: State, system_id: Str, network: Network, due: Minute) -> List<Minute?> {
  if state.pins.count_under(system_id) == 0 {
    return List<Minute?>.filled(network.channels.size, none)
  }

  needs = pinned_needs(state, system_id, network, ordered_flows(state, system_id, network))
  gates = progress_by_gate(state, system_id, network)

  // A claimed step always gets a slot, which says when it arrives.
  probes = List.filled_by(gates.size, gate => {
    last = gates[gate].marks.last() else return gates[gate]
    until = due + 1 - network.minutes_to_gate(gate)
    Progress { ..gates[gate], claimed: needs[gate].times_between(last.planned, until) }
  })

  plan = schedule.plan(network, needs, probes)
  List.filled_by(plan.size, gate => {
    (slots, standing) = (plan[gate], gates[gate].marks.last()?.setting)
    until = due + 1 - network.minutes_to_gate(gate)
    next =
      slots.find_where(slot => slot.setting != standing or max(slot.planned, slot.due) >= until)
    slots[..next else slots.size].last()?.planned
  })
}

// If a gate was set low and then higher for one step, as when claimed jobs have run together, the
// second visit was a raise. So it gets a step of its own, which the gates below can follow.
fn count_as_raise(edit state: State, key: Key, job: Job) {
  claim only_moves_jobs(old state, state, key.0)

  (system_id, gate, network) = (key.0, job.gate, network_of(state, key.0))

  // If the gate is open for late water, the visit that counts is the first slot that its job
  // skipped.
  skips = job.detour?.skipped.size else 0
  marks = usual_marks_by_gate(state, system_id, network)[gate]
  low = marks.get(marks.size - skips - 2) else return
  own = marks[marks.size - skips - 1]
  if low.planned != marks.last()?.planned or low.setting >= own.setting or low.is_pinned { return }
  Course { gates, flows, .. } = course_of(state, system_id, network)
  if low.setting >= flows[gate].allowance.flow_at(low.planned) { return }

  open = jobs_by_gate(state, system_id, network)[gate]
  raise = raise_at(own.at, gates[gate], flows[gate], open)
  latest = last_adjustments(state, system_id, network)
  save_raise(edit state, system_id, network, gates, latest, gate, raise)
  state.raises.remove((system_id, gate))
  state.settled_until.put(if skips > 0 { skipped_key(key, 0) } else { key }, raise.planned)
  keep_in_turn(edit state, system_id, network)
}

// A gate below that has already made the raise's step needs to make it again too.
fn save_raise(
  edit state: State,
  system_id: Str,
  network: Network,
  gates: [Progress],
  latest: [Adjustment?],
  gate: Size,
  raise: Raise,
) {
  claim only_moves_jobs(old state, state, system_id)

  state.raises.put((system_id, gate), raise)
  for below in network.gates_below(gate) {
    was_as_asked = latest[below] is some(made) and made.setting == made.job.setting
    if was_as_asked and gates[below].marks.last()?.planned == raise.planned {
      state.raises.put((system_id, below), as_follower(state, system_id, raise))
    }
  }

  keep_in_turn(edit state, system_id, network)
}

// Returns a raise for a gate at which nobody asked for it.
fn as_follower(state: State, system_id: Str, raise: Raise) -> Raise {
  Raise { ..raise, follows_after: state.adjustments.count_under(system_id) }
}

// Whether this job was only for late water, and leaves its gate's raise to a later one. It always
// leaves one that puts the gate back, which the next replan withdraws if there's no need for it.
fn is_raise_to_come(state: State, system_id: Str, done: Job) -> Bool {
  raise = state.raises.get((system_id, done.gate)) else return false
  if makes_a_step(done) { return false }
  raise.puts_back or state.jobs.all().under(system_id).values().any(job => {
    job.gate == done.gate
      and makes_a_step(job)
      and (job.detour?.skipped.first()?.planned else job.planned) == raise.planned
  })
}

fn add_raise(edit marks: List<Mark>, raise: Raise) {
  last = marks.last() else panic("only a gate that has been adjusted is raised")
  marks.push(Mark { planned: raise.planned, at: max(raise.due, last.at), setting: last.setting })
  for edit mark in marks {
    if mark.planned == raise.planned { mark.is_pinned = true }
  }
}

// Once the plan is pinned from `start` on, the pins have the raises that are due from then. Returns
// those, by gate.
fn forget_raises(
  edit state: State,
  system_id: Str,
  network: Network,
  start: Minute,
) -> List<(Size, Raise)> {
  claim only_moves_jobs(old state, state, system_id)

  due = state.raises.all().under(system_id).to_list().filter_map(((key, raise)) => {
    if raise.due >= start { some((Size(key.1), raise)) } else { none }
  })

  drop_raises(edit state, system_id, network, due)
  due
}

// A job for late water that had the step of one of these raises goes back to its gate's last.
fn drop_raises(edit state: State, system_id: Str, network: Network, raises: [(Size, Raise)]) {
  claim only_moves_jobs(old state, state, system_id)

  if raises.is_empty() { return }
  for (gate, _) in raises { state.raises.remove((system_id, gate)) }

  marks = usual_marks_by_gate(state, system_id, network)
  jobs = jobs_by_gate(state, system_id, network)
  for (gate, raise) in raises {
    last = marks[gate].last() else panic("only a gate that has been adjusted is raised")
    for SavedJob { id, job } in jobs[gate] {
      if makes_a_step(job) { break }
      if job.planned == raise.planned { set_planned(edit state, (system_id, id), last.planned) }
    }
  }
}
