// Replans for a report, and takes that back if the report is put right at once.
//
// A plan depends on the one before it: a claimed job may have taken over another's step, an overdue
// one stays where it is, and a share of late water that was cut is gone. So only going back leaves
// no trace of the mistake.
part of planning

// Replans for an adjustment that has just been saved, in a way that `undo_report` can take back.
fn plan_for_report(edit state: State, edit tx: Tx, system_id: Str, id: Str, made: Adjustment) {
  claim if succeeds { is_replanned(old state, state, system_id) }

  (jobs, known, overruns) = (copy state.jobs, copy state.late_water, copy state.overruns)
  now = minutes.of(tx.now)
  track_late_water(edit state, system_id, id, made, now)
  replan(edit state, edit tx, system_id)
  forget_late_water(edit state, system_id, now)
  state.undos.put(system_id, Undo {
    id,
    reported: now,
    jobs: old_rows(jobs, state.jobs),
    late_water: old_rows(known, state.late_water),
    overruns: old_rows(overruns, state.overruns),
  })
}

// Returns the rows that differ, as they were.
fn old_rows<K: store.SavedKey, V: Copy + Owned + Equal, By: store.Indexes<K, V>>(
  before: store.Table<K, V, store.InMemory, By>,
  after: store.Table<K, V, store.InMemory, By>,
) -> List<(K, V?)> {
  var rows = List<(K, V?)>()
  _ = after.all_changes(before, (key, was, _) => {
    rows.push((key, was))
    true
  })

  rows
}

// Returns false, and does nothing, unless the report came in this minute and nothing has been
// replanned since. The system has to be replanned afterward.
fn undo_report(edit state: State, system_id: Str, id: Str, now: Minute) -> Bool {
  claim keeps_claims(old state, state)
  claim every key: Key {
    key.0 == system_id or state.jobs.row(key) == old state.jobs.row(key)
  }

  undo = state.undos.get(system_id) else return false
  if undo.id != id or undo.reported != now { return false }

  for ((_, job_id), was) in undo.jobs {
    // A job that has been claimed since stays with its operator.
    key: Key = (system_id, job_id)
    if holder_of(state.jobs.get(key)) != holder_of(was) { continue }
    if was is some(job) { state.jobs.put(key, job) } else { state.jobs.remove(key) }
  }

  for (key, was) in undo.late_water {
    if was is some(late) { state.late_water.put(key, late) } else { state.late_water.remove(key) }
  }

  for (key, was) in undo.overruns {
    if was is some(over) { state.overruns.put(key, over) } else { state.overruns.remove(key) }
  }

  true
}
