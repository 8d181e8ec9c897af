// Takes a report of work that was done before the orders changed, as if it had come in first.
//
// A change pins the plan for the water that an early job let through, but only if it knows of that
// job. So what it replaced is kept, for as long as a claimed job may turn out to have been done.
part of planning

// Replans for a change to the orders, which takes effect at `from`. `orders` are the rows that it
// changed, as they were. Of the pins from then on, only those that are `kept` stay.
fn plan_for_orders(
  edit state: State,
  edit tx: Tx,
  system_id: Str,
  from: Minute,
  take orders: List<(Text, Order?)>,
  kept: [(Size, Pin)] = [],
) {
  claim succeeds == (state.systems.row(system_id) is not none)
  claim if succeeds {
    state.orders_fit(system_id) and is_replanned(old state, state, system_id)
  }

  network = network_of(state, system_id)
  (id, before) = (tx.new_id(), copy state)
  replaced = pin_for_orders(edit state, system_id, from, kept)
  replan(edit state, edit tx, system_id)

  forget_revisions(edit state, system_id, network)
  asked = claims_affected(before, state, system_id, is_pinned: replaced.start < from)
  if asked.is_empty() and state.revisions.count_under(system_id) == 0 { return }
  revision = revision_now(state, tx, system_id, from, replaced)
  state.revisions.put((system_id, id), Revision { ..revision, orders, asked })
}

fn revision_now(
  state: State,
  tx: Tx,
  system_id: Str,
  from: Minute,
  take replaced: Replaced,
) -> Revision {
  reports = state.adjustments.count_under(system_id)
  Revision { at: minutes.of(tx.now), reports, from, replaced }
}

// Returns what each claimed job asked for `before` a change, if that affected any. It did if it
// pinned the plan, or altered a gate's jobs up to a claimed one.
fn claims_affected(
  before: State,
  after: State,
  system_id: Str,
  is_pinned: Bool,
) -> List<(Text, Flow)> {
  var asked = List<(Text, Flow)>(), last_due = Map<Size, Minute>()
  for row in before.jobs.all().under(system_id) {
    job = row.value()
    if job.claimed_by is none { continue }
    asked.push((row.key().1, job.setting))
    due = after.jobs.get(row.key())?.due else panic("replanning keeps a claimed job")
    last_due[job.gate] = max(due, last_due.get(job.gate) else due)
  }

  if is_pinned or asked.is_empty() { return asked }
  for row in after.jobs.all().under(system_id) {
    job = row.value()
    if job.due <= (last_due.get(job.gate) else continue)
        and before.jobs.get(row.key())?.setting != job.setting {
      return asked
    }
  }

  []
}

// Revisions are kept from the first whose job may still be reported, or put right.
fn forget_revisions(edit state: State, system_id: Str, network: Network) {
  if state.revisions.count_under(system_id) == 0 { return }
  latest = last_adjustments(state, system_id, network)
  for (key, revision) in state.revisions.all().under(system_id).to_list() {
    is_needed = revision.asked.any(((id, _)) => {
      made = state.adjustments.get((system_id, id))
        else return holder_of(state.jobs.get((system_id, id))) is not none
      latest[made.job.gate]?.number == made.number
    })

    if is_needed { return }
    state.revisions.remove(key)
  }
}

// A job as it was before the orders changed. It asked for `setting` until `revision`. That one and
// those after it change the plan from the minute `from` on.
data Version { setting: Flow, revision_id: Text, revision: Revision, from: Minute }

// Whether an open job is only there because of the changes that ended this version.
fn Version.predates(self, id: Str, job: Job) -> Bool {
  was_added_before(@revision_id, id) and job.planned >= @from
}

// Whether an adjustment was made after this version had been replaced. Within that minute, it was
// unless it had been reported already, or was just what its job had asked for.
fn Version.ended_before(self, id: Str, made: Adjustment) -> Bool {
  if made.at != @revision.at { return made.at > @revision.at }
  made.number >= @revision.reports and @revision.asked_by(id) != made.setting
}

// Returns the earlier version of its job that an adjustment goes by, and saves what that asked for.
fn choose_version(edit state: State, key: Key) -> Version? {
  typed = state.adjustments.get(key) else panic("it has been reported")
  right = Adjustment { ..typed, setting: state.corrected(key, typed).setting }
  var version = version_done(state, key, right)

  // A report that went ahead of newer jobs stays ahead of them, however it's put right.
  if version is none
      and state.asked.get(key) is some(setting)
      and not jobs_ahead(state, key.0, typed.job).is_empty() {
    version = version_done(state, key, Adjustment { ..typed, setting })
  }

  if version is some(done) { state.asked.put(key, done.setting) } else { state.asked.remove(key) }
  version
}

// Returns the version of its job that an adjustment carried out, if that has been revised since.
// It has to have been the job's turn, but any job that has been added ahead of it doesn't count.
fn version_done(state: State, key: Key, made: Adjustment) -> Version? {
  (system_id, id) = (key.0, key.1)
  rows = state.revisions.all().under(system_id).to_list().filter(((_, it)) => it.at >= made.at)
  if rows.is_empty() { return none }
  ahead = jobs_ahead(state, system_id, made.job)
  if ahead.is_empty() and goes_by_present_job(rows, id, made) { return none }

  since = rows[try end_of_version(rows, id, made)..]
  version = Version {
    setting: made.setting,
    revision_id: since[0].0.1,
    revision: since[0].1,
    from: first_revised(state, system_id, since.map(row => row.1)),
  }

  if ahead.all(saved => version.predates(saved.id, saved.job)) { version } else { none }
}

// Whether an adjustment can be planned by its job as it stands, despite the `revisions` since.
fn goes_by_present_job(revisions: [(Key, Revision)], id: Str, made: Adjustment) -> Bool {
  if made.setting != made.job.setting { return false }
  if made.at == made.job.due { return true }

  // Any pins since have taken it as done when due, so they're made again even if it's unchanged.
  if revisions.any(((_, it)) => it.has_pinned()) { return false }

  // A late job needs no pins. An early one does, unless it may have been done after the changes.
  made.at > made.job.due
    or not revisions.any(((_, it)) => it.at > made.at and it.asked_by(id) is not none)
}

// Returns the position of the first revision until which the job asked for the setting that was
// made. Every version that it had in the minute of the work counts, but no later one.
fn end_of_version(revisions: [(Key, Revision)], id: Str, made: Adjustment) -> Size? {
  for index, (_, revision) in revisions {
    asked = revision.asked_by(id) else continue
    if asked == made.setting { return index }
    if revision.at > made.at { break }
  }

  none
}

// Returns the first minute that these revisions would have changed, had every report been in.
fn first_revised(state: State, system_id: Str, revisions: [Revision]) -> Minute {
  (network, made) = (network_of(state, system_id), adjustments_of(state, system_id))
  var from = Int.max_value()
  for revision in revisions {
    from = min(from, revision.from)
    if from <= revision.at + 1 { continue }
    for (_, was) in revision.orders {
      canceled = was else continue
      if made.any(it => it.at <= revision.at and begins(it, canceled, network)) {
        from = revision.at + 1
      }
    }
  }

  from
}

// Pins the plan as it would have been if this adjustment had been known of when the orders changed.
fn pin_in_hindsight(edit state: State, edit tx: Tx, key: Key, version: Version) {
  claim only_moves_jobs(old state, state, key.0)

  (system_id, from) = (key.0, version.from)
  network = network_of(state, system_id)
  var (past, since) = rewound(state, key, version)

  // allow(lost-edit): only the plan that this gives is wanted.
  replan(edit past, edit tx, system_id)

  // A job that has been done late since keeps its step inside the pins.
  settled = visits_of(state, system_id, network).filter(visit => visit.planned < from)
  done = settled.filter_map(visit => visit.id).filter(id => state.adjustments.has((system_id, id)))
  inside = Set.of(done)
  var visits = visits_of(past, system_id, network)
  for edit visit in visits {
    if visit.planned < from or (visit.id is some(id) and inside.has(id)) {
      visit.at = min(visit.at, from - 1)
    }

    row: Key = (system_id, copy visit.id else continue)
    if past.jobs.has(row) and not state.jobs.has(row) { visit.id = none }
  }

  replaced = pin_backdated(edit state, system_id, network, visits, since, end: from)
  for (gate, raise) in replaced.raises {
    if not past.raises.has((system_id, gate)) { state.raises.put((system_id, gate), raise) }
  }

  keep_in_turn(edit state, system_id, network)
  revision = revision_now(state, tx, system_id, from, replaced)
  state.revisions.put((system_id, tx.new_id()), revision)
}

// Returns the state without the changes since this version, and the first minute that they pinned.
fn rewound(state: State, key: Key, version: Version) -> (State, Minute) {
  var past = copy state
  take_back_work(edit past, key, version)
  since = take_back_revisions(edit past, key.0, version)
  keep_in_turn(edit past, key.0, network_of(state, key.0))
  (past, since)
}

// Takes out the adjustments, raises and jobs that went by the revised orders.
fn take_back_work(edit past: State, own: Key, version: Version) {
  (system_id, from) = (own.0, version.from)
  network = network_of(past, system_id)

  // Any other work at the reported gate came first, even if that was in the minute of the change.
  own_gate = past.adjustments.get(own)?.job.gate
  var gone_on = Set<Size>()
  for (key, made) in past.adjustments.all().under(system_id).to_list() {
    planned = past.moved_steps.get(key) else made.job.planned
    due = made.job.due - network.minutes_to_gate(made.job.gate)
    if made.job.gate != own_gate
        and min(planned, due) >= from
        and version.ended_before(key.1, past.corrected(key, made)) {
      past.adjustments.remove(key)
      gone_on.add(made.job.gate)
    }
  }

  for (key, job) in past.jobs.all().under(system_id).to_list() {
    if version.predates(key.1, job) or gone_on.has(job.gate) { past.jobs.remove(key) }
  }

  for (row, raise) in past.raises.all().under(system_id).to_list() {
    if gone_on.has(row.1) or min(raise.planned, raise.due) >= from { past.raises.remove(row) }
  }
}

// Puts back the orders, and the pins. Returns the minute from which those are to be made again.
fn take_back_revisions(edit past: State, system_id: Str, version: Version) -> Minute {
  revisions = past.revisions.all().under(system_id).from((system_id, version.revision_id)).values()
  for revision in reverse revisions {
    restore(edit past.orders, revision.orders.map(((id, was)) => ((system_id, id), was)))
  }

  // If later work has been pinned too, the old orders don't account for its water. So that stays.
  has_pinned_later_work = revisions[1..].any(
    revision => revision.replaced.planned.any(((id, _)) => {
      key: Key = (system_id, id)
      past.adjustments.get(key) is some(made)
        and version.ended_before(id, past.corrected(key, made))
    })
  )

  only_from = if has_pinned_later_work { some(version.from) } else { none }
  take_back_pins(edit past, system_id, revisions, only_from)
  if has_pinned_later_work { return version.from }

  var since = version.from
  for Revision { replaced, .. } in reverse revisions {
    for (id, planned) in replaced.planned { move_visit(edit past, (system_id, id), planned) }

    since = min(since, replaced.start)
  }

  jobs = jobs_by_gate(past, system_id, network_of(past, system_id))
  for (gate, raise) in revisions.flat_map(revision => revision.replaced.raises) {
    is_open = jobs[gate].any(saved => saved.job.planned == raise.planned)
    if is_open { past.raises.put((system_id, gate), raise) }
  }

  since
}
