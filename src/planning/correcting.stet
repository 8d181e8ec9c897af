// Puts a mistyped setting right. The adjustment stays as it was reported, and the right setting is
// saved beside it.
part of planning

// Returns the adjustment as it was reported.
pub fn correct_report(
  edit state: State,
  edit tx: Tx,
  system_id: Str,
  id: Str,
  setting: Flow,
) -> Adjustment {
  claim if succeeds {
    state.adjustments.row((system_id, id)) == result
      and state.setting_of((system_id, id), result) == setting
  }

  claim if succeeds {
    result.job.claimed_by == (old tx).user_id or (old tx).role >= manager_role
  }

  claim state.corrections.differs_only_at(old state.corrections, (system_id, id))
  claim if succeeds {
    is_replanned(old state, state, system_id) or every other: Key {
      state.jobs.row(other) == old state.jobs.row(other)
        and state.corrections.row(other) == old state.corrections.row(other)
    }
  }

  key: Key = (system_id, id)
  typed = error.found(state.adjustments.get(key))
  if typed.job.claimed_by != tx.user_id and tx.role < manager_role {
    fail error.forbidden("only its operator or a manager can put a report right", code: "not_yours")
  }

  network = network_of(state, system_id)
  if last_adjustments(state, system_id, network)[typed.job.gate]?.number != typed.number {
    fail error.conflict("this gate has been adjusted since", code: "not_latest")
  }

  mistaken = state.corrected(key, typed)
  if mistaken.setting == setting { return typed }
  before = course_of(state, system_id, network)
  state.corrections.put(key, setting)
  if undo_report(edit state, system_id, id, minutes.of(tx.now)) {
    plan_for_report(edit state, edit tx, system_id, id, typed)
  } else {
    correct_afterward(edit state, edit tx, key, network, typed, mistaken, before)
  }

  typed
}

// Puts a report right once time has passed, or other work has gone by its `mistaken` setting.
// `before` is the course that this gave.
fn correct_afterward(
  edit state: State,
  edit tx: Tx,
  key: Key,
  network: Network,
  typed: Adjustment,
  mistaken: Adjustment,
  before: Course,
) {
  claim if succeeds { is_replanned(old state, state, key.0) }

  system_id = key.0

  // The right setting may be one that its job asked for before the orders changed. But once its
  // step has moved, the plan has been built on the version that it had.
  version = if was_moved(state, key) { none } else { choose_version(edit state, key) }
  made = state.corrected(key, typed)

  to_redo = jobs_to_redo(state, system_id, network)[made.job.gate]
  revise_raise(edit state, key, network, made, to_redo)

  // The gate itself may have been misled too, by a report above it that has been put right since.
  var misled: List<Size> = if to_redo is none { [made.job.gate] } else { [] }
  misled += misled_gates(state, system_id, network, made)
  for gate in misled { state.raises.remove((system_id, gate)) }

  now = minutes.of(tx.now)
  repin(edit state, key, network, mistaken, made.setting, now + 1)
  correct_late_water(edit state, key, network, made, mistaken, before, now)
  if version is some(done) { pin_in_hindsight(edit state, edit tx, key, done) }
  count_as_raise(edit state, key, made.job)
  replan(edit state, edit tx, system_id)
  if raise_misled_gates(edit state, system_id, network, misled, now + 1) {
    replan(edit state, edit tx, system_id)
  }

  forget_late_water(edit state, system_id, now)
}

// Decides what becomes of the corrected gate's own raise. It stays if it's still needed, and still
// comes after the gate's last step. If only that step has moved, a manager's raise is added afresh.
fn revise_raise(edit state: State, key: Key, network: Network, made: Adjustment, to_redo: Job?) {
  claim only_moves_jobs(old state, state, key.0)

  (system_id, gate) = (key.0, made.job.gate)
  travel = network.minutes_to_gate(gate)
  raise = state.raises.get((system_id, gate))
  is_needed = raise is some(it) and is_raise_needed(it, made, to_redo)

  // A job for late water only counts as a step if it left its gate lower than the usual plan has
  // it. So putting it right may move the gate's last step, unless it shares the raise's.
  step = mark_for(state, key, made, travel).planned
  may_have_moved = made.job.is_extra() and not (is_needed and raise?.planned == step)
  stays = is_needed and not may_have_moved
  if not stays { state.raises.remove((system_id, gate)) }
  if may_have_moved {
    gone = GoneSteps { gate, first: Int.min_value(), last: max(step, raise?.planned else step) }
    hand_back_jobs(edit state, system_id, network, [gone])
  }

  if made.job.is_extra() { keep_in_turn(edit state, system_id, network) }

  // If the gate still has to be put back, the next replan sees to that.
  if is_needed and not stays and raise is some(asked) and asked.was_asked_for() {
    _ = add_managers_raise(edit state, system_id, network, gate, asked.due + travel)
  }
}

// A gate only needs its raise while it stands below its job `to_redo`. Nor does it need one that it
// only got because its opening for late water seemed to have been made.
fn is_raise_needed(raise: Raise, made: Adjustment, to_redo: Job?) -> Bool {
  went_by_report = raise.follows_after is some(reports) and reports > made.number
  made.setting < (to_redo?.setting else 0) and not (went_by_report and made.job.detour is not none)
}

// Returns the gates below an adjustment that may have been asked for too little because of its
// report. One that was set lower still may not open any further, one that a manager has raised
// keeps that job, and one that shares her raise of the gate above waits for that water.
fn misled_gates(state: State, system_id: Str, network: Network, made: Adjustment) -> List<Size> {
  latest = last_adjustments(state, system_id, network)
  raised_at = state.raises.get((system_id, made.job.gate))?.due
  to_redo = jobs_to_redo(state, system_id, network)
  network.gates_below(made.job.gate).filter(gate => {
    raise = state.raises.get((system_id, gate))
    if to_redo[gate] is not none and raise?.was_asked_for() == true { return false }
    latest[gate] is some(later)
      and later.number > made.number
      and not later.is_low()
      and (raised_at is none or raise?.due != raised_at)
  })
}

// Adds a raise for each of these gates that stands lower than its last step now calls for, unless
// it makes another step by the time that's `due`. Returns whether there were any.
fn raise_misled_gates(
  edit state: State,
  system_id: Str,
  network: Network,
  misled: [Size],
  due: Minute,
) -> Bool {
  claim only_moves_jobs(old state, state, system_id)
  claim result or every key: Key { state.jobs.row(key) == old state.jobs.row(key) }

  survey = Survey(state, system_id, network)
  passed = steps_passed(state, system_id, network, due)

  // The lower gates go first, so that one that shares a raise above it waits for that water.
  var has_raised = false
  for gate in reverse misled {
    last = survey.last_mark(gate)
    if last.setting >= survey.allowed(gate, last.planned) { continue }
    if survey.jobs[gate].any(saved => saved.job.due <= due and makes_a_step(saved.job)) { continue }
    release = due - network.minutes_to_gate(gate)
    _ = add_raise(edit state, system_id, survey, gate, release, passed[gate], :correction)
    has_raised = true
  }

  has_raised
}
