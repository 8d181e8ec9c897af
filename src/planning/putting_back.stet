// Puts a low gate back to the setting that it should have had, once it has caught some late water.
//
// Someone has to go there anyway, so that visit counts as a raise. Whether there is one, and when,
// depends on the late water. So each replan works it out afresh, from a plan that has no such
// raise.
part of planning

fn plan_put_backs(edit state: State, system_id: Str, network: Network, now: Minute) {
  claim only_moves_jobs(old state, state, system_id)

  _ = withdraw_raises(edit state, system_id, network, raise => raise.puts_back)
  has_late_water = state.late_water.count_under(system_id) > 0
  if not has_late_water and not is_any_held_open(state, system_id, network) { return }
  unmet = unmet_steps(state, system_id, network)
  if unmet.all(job => job is none) { return }

  // A claim would give a gate's last step a slot, as if that were to be made again.
  survey = Survey(state, system_id, network)
  unclaimed = survey.jobs.map(own => {
    own.map(saved => SavedJob { ..saved, job: Job { ..saved.job, claimed_by: none } })
  })

  for gate, slots in plan_for(state, system_id, network, unclaimed, now) {
    (some(job), some(made)) = (unmet[gate], survey.latest[gate]) else continue
    last = survey.last_mark(gate)
    asked = if last.is_pinned { job.setting } else { survey.allowed(gate, last.planned) }
    if last.setting >= asked or state.raises.has((system_id, gate)) { continue }

    due = put_back_time(slots, made.setting, asked) else continue
    passed = steps_passed(state, system_id, network, due + network.minutes_to_gate(gate))[gate]
    step = add_raise(edit state, system_id, survey, gate, due, passed, :put_back)
    lift_pins(edit state, system_id, network, job, from: step)
  }
}

// Whether a gate stands further open than its usual plan has it. One can once its late water has
// been forgotten, if its opening is put right then.
fn is_any_held_open(state: State, system_id: Str, network: Network) -> Bool {
  usual = usual_marks_by_gate(state, system_id, network)
  last_adjustments(state, system_id, network).any(latest => {
    latest is some(made) and made.setting > (usual[made.job.gate].last()?.setting else 0)
  })
}

// Returns when a job for late water would first lower a gate to less than it was `asked` for, if
// that's before its next step.
fn put_back_time(slots: [Slot], standing: Flow, asked: Flow) -> Minute? {
  for index, slot in slots {
    if not slot.detour.is_extra or not slot.detour.skipped.is_empty() { break }
    if slot.setting < min(slots.get(index - 1)?.setting else standing, asked) { return slot.due }
  }

  none
}
