// Replans for a report, and takes that back if the report is put right at once.
//
// A plan depends on the one before it: a claimed job may have taken over another's step, an overdue
// one stays where it is, and a share of late water that was cut is gone. So only going back leaves
// no trace of the mistake.
part of planning

// Replans for an adjustment that has just been saved, in a way that `undo_report` can take back.
fn plan_for_report(edit state: State, edit tx: Tx, system_id: Str, id: Str, made: Adjustment) {
  claim if succeeds { is_replanned(old state, state, system_id) }

  key: Key = (system_id, id)
  (before, now) = (copy state, minutes.of(tx.now))
  version = choose_version(edit state, key)
  right = state.corrected(key, made)

  // A backdated report's late water goes by the plan as it was at the time of the work.
  news = if version is some(done) {
    late_water_news(rewound(state, key, done).0, key, right, now)
  } else {
    late_water_news(state, key, right, now)
  }

  save_late_water(edit state, system_id, made.job.gate, news)
  if version is some(done) { pin_in_hindsight(edit state, edit tx, key, done) }
  count_as_raise(edit state, key, made.job)
  replan(edit state, edit tx, system_id)
  forget_late_water(edit state, system_id, now)
  state.undos.put(system_id, Undo {
    id,
    reported: now,
    jobs: old_rows(before.jobs, state.jobs),
    late_water: old_rows(before.late_water, state.late_water),
    overruns: old_rows(before.overruns, state.overruns),
    moved_steps: old_rows(before.moved_steps, state.moved_steps),
    pins: old_rows(before.pins, state.pins),
    raises: old_rows(before.raises, state.raises),
    revisions: old_rows(before.revisions, state.revisions),
  })
}

// Returns the rows that differ, as they were.
fn old_rows<K: store.SavedKey, V: Copy + Owned + Equal, By: store.Indexes<K, V>>(
  before: store.Table<K, V, store.InMemory, By>,
  after: store.Table<K, V, store.InMemory, By>,
) -> List<(K, V?)> {
  var rows = List<(K, V?)>()
  _ = after.all_changes(before, (key, was, _) => {
    rows.push((key, was))
    true
  })

  rows
}

fn restore<K: store.SavedKey, V: Copy + Owned>(edit table: store.Table<K, V>, rows: [(K, V?)]) {
  for (key, was) in rows {
    if was is some(row) { table.put(key, row) } else { table.remove(key) }
  }
}

// Returns false, and does nothing, if there has been a replan since the report. So it does once the
// report's minute has passed, unless it was backdated and told of no late water. The system has to
// be replanned afterward.
fn undo_report(edit state: State, system_id: Str, id: Str, now: Minute) -> Bool {
  claim only_moves_jobs(old state, state, system_id)

  undo = state.undos.get(system_id) else return false
  is_timeless = undo.was_backdated() and undo.late_water.is_empty()
  if undo.id != id or (undo.reported != now and not is_timeless) { return false }

  // A job that has been claimed since may be for a step that only the report's pins have, or that
  // was only there to put its gate back.
  is_extra = state.adjustments.get((system_id, id))?.job.is_extra() == true
  if (undo.was_backdated() or is_extra)
      and undo.jobs.any(((key, was)) => holder_of(state.jobs.get(key)) != holder_of(was)) {
    return false
  }

  for ((_, job_id), was) in undo.jobs {
    // A job that has been claimed since stays with its operator.
    key: Key = (system_id, job_id)
    if holder_of(state.jobs.get(key)) != holder_of(was) { continue }
    if was is some(job) { state.jobs.put(key, job) } else { state.jobs.remove(key) }
  }

  restore(edit state.late_water, undo.late_water)
  restore(edit state.overruns, undo.overruns)
  restore(edit state.moved_steps, undo.moved_steps)
  restore(edit state.pins, undo.pins)
  restore(edit state.raises, undo.raises)
  restore(edit state.revisions, undo.revisions)
  true
}
