// Adds and withdraws the steps that raise gates.
//
// A low setting stands until the gate's next step, so raising it only takes another step. A `Raise`
// holds that step in the plan until a job for it is reported.
part of planning

// How a system's gates stand. Raises that are added together all go by one survey.
data Survey {
  network: Network,
  course: Course,
  latest: List<Adjustment?>,
  jobs: List<List<SavedJob>>,
}

fn Survey.new(state: State, system_id: Str, network: Network) -> Survey {
  Survey {
    network,
    course: course_of(state, system_id, network),
    latest: last_adjustments(state, system_id, network),
    jobs: jobs_by_gate(state, system_id, network),
  }
}

fn Survey.last_mark(self, gate: Size) -> Mark {
  @course.gates[gate].marks.last() else panic("only a gate that has been adjusted is raised")
}

// Returns the flow that the usual plan allows a gate at this step.
fn Survey.allowed(self, gate: Size, step: Minute) -> Flow {
  @course.flows[gate].allowance.flow_at(step)
}

// A raise is planned for when it's due, unless steps have been moved across that minute. It has to
// come between the gate's last step and the next that hasn't `passed`, and shares the last if
// there's no room.
fn Survey.raise_at(self, gate: Size, due: Minute, passed: Minute? = none) -> Raise {
  last = @last_mark(gate).planned
  steps = @course.flows[gate].allowance.times().filter(at => at > (passed else last))
    + @jobs[gate].map(saved => saved.job.planned).filter(at => at > last)
  wanted = max(due, last + 1)
  latest = steps.min().map(next => max(next - 1, last))
  Raise { planned: min(wanted, latest else wanted), due }
}

// Why a gate is raised.
type Cause = manager | put_back | correction

// Saves a raise that's `due` by the release clock, and returns its step. `passed` is the gate's
// `steps_passed` by then.
fn add_raise(
  edit state: State,
  system_id: Str,
  survey: Survey,
  gate: Size,
  due: Minute,
  passed: Minute?,
  cause: Cause,
) -> Minute {
  claim only_moves_jobs(old state, state, system_id)

  plain = survey.raise_at(gate, due, passed)
  raise = match cause {
    :manager => plain
    :put_back => Raise { ..plain, puts_back: true }
    :correction => as_follower(state, system_id, plain)
  }

  state.raises.put((system_id, gate), raise)
  add_followers(edit state, system_id, survey, gate, raise)
  keep_in_turn(edit state, system_id, survey.network)
  raise.planned
}

// A gate below that has already made a raise's step needs to make it again too.
fn add_followers(edit state: State, system_id: Str, survey: Survey, gate: Size, raise: Raise) {
  for below in survey.network.gates_below(gate) {
    was_as_asked = survey.latest[below] is some(made) and made.setting == made.job.setting
    if was_as_asked and survey.course.gates[below].marks.last()?.planned == raise.planned {
      state.raises.put((system_id, below), as_follower(state, system_id, raise))
    }
  }
}

// Returns a raise for a gate at which nobody asked for it.
fn as_follower(state: State, system_id: Str, raise: Raise) -> Raise {
  Raise { ..raise, follows_after: state.adjustments.count_under(system_id) }
}

// Returns the last step that passes each gate by `due`, by the real clock, with no job since its
// last adjustment. A low gate only has such steps if its setting has been pinned.
fn steps_passed(state: State, system_id: Str, network: Network, due: Minute) -> List<Minute?> {
  if state.pins.count_under(system_id) == 0 {
    return List<Minute?>.filled(network.channels.size, none)
  }

  needs = pinned_needs(state, system_id, network, ordered_flows(state, system_id, network))
  gates = progress_by_gate(state, system_id, network)

  // A claimed step always gets a slot, which says when it arrives.
  probes = List.filled_by(gates.size, gate => {
    last = gates[gate].marks.last() else return gates[gate]
    until = due + 1 - network.minutes_to_gate(gate)
    Progress { ..gates[gate], claimed: needs[gate].times_between(last.planned, until) }
  })

  plan = schedule.plan(network, needs, probes)
  List.filled_by(plan.size, gate => {
    (slots, standing) = (plan[gate], gates[gate].marks.last()?.setting)
    until = due + 1 - network.minutes_to_gate(gate)
    next =
      slots.find_where(slot => slot.setting != standing or max(slot.planned, slot.due) >= until)
    slots[..next else slots.size].last()?.planned
  })
}

// If a gate was set low and then higher for one step, as when claimed jobs have run together, the
// second visit was a raise. So it gets a step of its own, which the gates below can follow.
fn count_as_raise(edit state: State, key: Key, job: Job) {
  claim only_moves_jobs(old state, state, key.0)

  (system_id, gate, network) = (key.0, job.gate, network_of(state, key.0))

  // If the gate is open for late water, the visit that counts is the first slot that its job
  // skipped.
  skips = job.detour?.skipped.size else 0
  marks = usual_marks_by_gate(state, system_id, network)[gate]
  low = marks.get(marks.size - skips - 2) else return
  own = marks[marks.size - skips - 1]
  if low.planned != marks.last()?.planned or low.setting >= own.setting or low.is_pinned { return }
  survey = Survey(state, system_id, network)
  if low.setting >= survey.allowed(gate, low.planned) { return }

  // This gate's raise has been made already, so only the followers' are saved.
  raise = survey.raise_at(gate, own.at)
  add_followers(edit state, system_id, survey, gate, raise)
  move_visit(edit state, if skips > 0 { skipped_key(key, 0) } else { key }, raise.planned)
  keep_in_turn(edit state, system_id, network)
}

// Whether this job was only for late water, and leaves its gate's raise to a later one. It always
// leaves one that puts the gate back, which the next replan withdraws if there's no need for it.
fn is_raise_to_come(state: State, system_id: Str, done: Job) -> Bool {
  raise = state.raises.get((system_id, done.gate)) else return false
  if makes_a_step(done) { return false }
  raise.puts_back or state.jobs.all().under(system_id).values().any(job => {
    job.gate == done.gate
      and makes_a_step(job)
      and (job.detour?.skipped.first()?.planned else job.planned) == raise.planned
  })
}

// Withdraws the raises that are `chosen`, and returns them by gate. With `keeps_steps`, their steps
// are still to be made, so only their jobs for late water are handed back.
fn withdraw_raises(
  edit state: State,
  system_id: Str,
  network: Network,
  chosen: fn(Raise) -> Bool,
  keeps_steps: Bool = false,
) -> List<(Size, Raise)> {
  claim only_moves_jobs(old state, state, system_id)

  withdrawn = state.raises.all().under(system_id).to_list().filter_map(((key, raise)) => {
    if chosen(raise) { some((Size(key.1), raise)) } else { none }
  })

  for (gate, _) in withdrawn { state.raises.remove((system_id, gate)) }

  gone =
    withdrawn.map(((gate, raise)) => GoneSteps { gate, first: raise.planned, last: raise.planned })
  hand_back_jobs(edit state, system_id, network, gone, keeps_steps)
  withdrawn
}

// The steps from `first` to `last` are no longer in a gate's plan.
data GoneSteps { gate: Size, first: Minute, last: Minute }

// Makes the jobs for these steps into jobs for late water, which have their gate's last step. It
// stops at a job that still makes a step, since the later ones come after that instead.
fn hand_back_jobs(
  edit state: State,
  system_id: Str,
  network: Network,
  gone: [GoneSteps],
  keeps_steps: Bool = false,
) {
  claim only_moves_jobs(old state, state, system_id)

  if gone.is_empty() { return }
  marks = usual_marks_by_gate(state, system_id, network)
  jobs = jobs_by_gate(state, system_id, network)
  for GoneSteps { gate, first, last } in gone {
    made = marks[gate].last() else panic("only a gate that has been adjusted is raised")
    for SavedJob { id, job } in jobs[gate] {
      is_gone = first <= job.planned <= last
      if makes_a_step(job) and (keeps_steps or not is_gone) { break }
      if not is_gone { continue }
      _ = state.jobs.update((system_id, id), it => {
        it.planned = made.planned
        it.detour = Detour { is_extra: true }
      })
    }
  }
}
