// Puts a mistyped setting right. The adjustment stays as it was reported, and the right setting is
// saved beside it.
part of planning

// Returns the adjustment as it was reported.
pub fn correct_report(
  edit state: State,
  edit tx: Tx,
  system_id: Str,
  id: Str,
  setting: Flow,
) -> Adjustment {
  claim if succeeds {
    state.adjustments.row((system_id, id)) == result
      and state.setting_of((system_id, id), result) == setting
  }

  key: Key = (system_id, id)
  typed = error.found(state.adjustments.get(key))
  if typed.job.claimed_by != tx.user_id and tx.role < manager_role {
    fail error.forbidden("only its operator or a manager can put a report right", code: "not_yours")
  }

  network = network_of(state, system_id)
  if last_adjustments(state, system_id, network)[typed.job.gate]?.number != typed.number {
    fail error.conflict("this gate has been adjusted since", code: "not_latest")
  }

  if state.corrected(key, typed).setting == setting { return typed }
  state.corrections.put(key, setting)
  replan(edit state, edit tx, system_id)
  typed
}
