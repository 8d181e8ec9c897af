// Lets a manager send someone back to a gate. That's to redo a job that got less than it asked, or
// else to take water that's spilling there.
part of planning

// Returns the new job, which is due next minute.
pub fn raise_gate(edit state: State, edit tx: Tx, system_id: Str, gate: Size) -> SavedJob {
  claim if succeeds { is_replanned(old state, state, system_id) }

  network = network_of(state, system_id)
  due = next_minute(tx)
  open = jobs_by_gate(state, system_id, network)[gate]
  if open.any(saved => saved.job.due <= due) { fail not_low() }

  // The plan says what the gate should have. If that's no more than it has, none of this is saved.
  if jobs_to_redo(state, system_id, network)[gate] is some(to_redo) {
    redo_job(edit state, system_id, network, to_redo, due)
    replan(edit state, edit tx, system_id)
    if raising_job(state, system_id, network, gate, due) is some(job) { return job }
  }

  spill = spill_for(state, system_id, network, gate, due) else fail not_low()
  state.late_water.put((system_id, tx.new_id()), spill)
  replan(edit state, edit tx, system_id)
  raising_job(state, system_id, network, gate, due) else fail not_low()
}

fn raising_job(
  state: State,
  system_id: Str,
  network: Network,
  gate: Size,
  due: Minute,
) -> SavedJob? {
  standing = last_adjustments(state, system_id, network)[gate]?.setting else 0
  jobs = jobs_by_gate(state, system_id, network)
  jobs[gate].first_where(saved => saved.job.due == due and saved.job.setting > standing)
}

// Adds a step for a gate to be set as this job asked.
fn redo_job(edit state: State, system_id: Str, network: Network, job: Job, due: Minute) {
  claim only_moves_jobs(old state, state, system_id)

  step = add_managers_raise(edit state, system_id, network, job.gate, due)
  ordered = ordered_flows(state, system_id, network)
  for (key, late) in state.late_water.all().under(system_id).to_list() {
    state.late_water.put(key, late.after_raising(job.gate, job.planned, network, ordered))
  }

  lift_pins(edit state, system_id, network, job, from: step)
}

// Saves a manager's raise, which is `due` by the real clock, and returns its step.
fn add_managers_raise(
  edit state: State,
  system_id: Str,
  network: Network,
  gate: Size,
  due: Minute,
) -> Minute {
  claim only_moves_jobs(old state, state, system_id)

  survey = Survey(state, system_id, network)
  passed = steps_passed(state, system_id, network, due)[gate]
  release = due - network.minutes_to_gate(gate)
  add_raise(edit state, system_id, survey, gate, release, passed, :manager)
}

// A low setting may leave a gate short while water spills beside it, as when a neighbor doesn't
// take its share. Returns that as late water, of which the gate and those below it may take what
// their orders need. `due` is by the real clock.
fn spill_for(
  state: State,
  system_id: Str,
  network: Network,
  gate: Size,
  due: Minute,
) -> LateWater? {
  parent = try network.channels[gate].parent
  start = due - network.minutes_to_gate(gate)
  ordered = ordered_flows(state, system_id, network)

  // A gate that's only waiting for a late opening above isn't low.
  Course { gates, flows, .. } = course_of(state, system_id, network)
  last = gates[gate].marks.last()?.planned else Int.min_value()
  standing = Series.between(min(last, start), max(last, start) + 1, max_flow)
  if ordered[gate].less(flows[gate].inflow).at_most(standing).steps.is_empty() { return none }
  if not forecast.spills_next(state, system_id, due - 1, parent) { return none }

  needs = still_needed(state, system_id, network, ordered, top: none, from: start)
  wanted = needs[gate].flow_at(start)
  end = (try needs[gate].steps.first_where(step => step.at > start and step.flow < wanted)).at
  shares = List.filled_by(needs.size, other => Share {
    most: if network.path_to(other).has(gate) { needs[other].flow_at(start) } else { 0 },
  })

  LateWater { step: start, start, end, reported: due, shares, is_spill: true }
}

// Returns what the orders need at each gate, less what has been cut off `from` this minute on. A
// gate on the way from `top` that was shut or lowered early stays so, until its own next job.
fn still_needed(
  state: State,
  system_id: Str,
  network: Network,
  ordered: [Series],
  top: Size?,
  from: Minute,
) -> List<Series> {
  latest = last_adjustments(state, system_id, network)
  jobs = jobs_by_gate(state, system_id, network)
  List.filled_by(ordered.size, gate => {
    var need = copy ordered[gate]
    for other in network.path_to(gate) {
      if other == top { break }
      made = latest[other] else continue
      (since, planned) = (max(from, made.at - network.minutes_to_gate(other)), made.job.planned)
      if planned <= since { continue }
      until = min(planned, step_after(from, jobs[other]))
      left = if made.job.setting == 0 { 0 } else { ordered[gate].flow_at(planned) }
      cut_off = Series.between(since, until, max_flow - left)
      need = need.at_most(series.unlimited.less(cut_off))
    }

    need
  })
}

// Returns the first step after this minute that one of a gate's jobs is for.
fn step_after(minute: Minute, jobs: [SavedJob]) -> Minute {
  jobs.first_where(saved => saved.job.planned > minute)?.job.planned else Int.max_value()
}

fn not_low() -> error.Error {
  error.conflict("this gate isn't too low, or already has a job that's due", code: "not_low")
}

// Returns the job that a manager may have done again at each gate. That's its latest if that was
// set low, and otherwise the one for its unmet step.
fn jobs_to_redo(state: State, system_id: Str, network: Network) -> List<Job?> {
  var found = unmet_steps(state, system_id, network)
  for gate, latest in last_adjustments(state, system_id, network) {
    if latest is some(made) and made.is_low() { found[gate] = made.job }
  }

  found
}

// Returns the job for each gate's last step, if the gate has been left with less than that asked.
// Both go by the usual plan, so a step stays unmet while its gate is opened for late water.
fn unmet_steps(state: State, system_id: Str, network: Network) -> List<Job?> {
  var found = List<Job?>.filled(network.channels.size, none)
  var left_at = List<Flow>.filled(network.channels.size, 0)
  for (key, made) in state.adjustments.all_by(it => it.number).under(system_id).to_list() {
    Adjustment { job, setting, .. } = state.corrected(key, made)
    asked = usual_setting(job) else continue

    // A claimed job may have been kept with nothing to do.
    if found[job.gate]?.planned == job.planned and asked == left_at[job.gate] { continue }
    found[job.gate] = Job { ..job, setting: asked }
    left_at[job.gate] = setting
  }

  for gate, marks in usual_marks_by_gate(state, system_id, network) {
    if (marks.last()?.setting else 0) >= (found[gate]?.setting else 0) { found[gate] = none }
  }

  found
}
