// Saves the late water that reports tell of, and forgets it once it has passed. late_water.stet
// has the sums.
part of planning

// The rows of late water that a report adds or revises, and the overrun at its gate if it was one.
data News { rows: List<(Key, LateWater)> = [], overrun: Overrun? = none }

// Returns the late water that an adjustment tells of, and what it changes about any other.
fn late_water_news(state: State, key: Key, made: Adjustment, now: Minute) -> News {
  Adjustment { job, at, setting, .. } = made
  if at == job.due and setting == job.setting { return News {} }
  system_id = key.0
  earlier = state.late_water.all().under(system_id).to_list()
  if at <= job.due and earlier.is_empty() { return News {} }

  network = network_of(state, system_id)
  report = report_of(state, system_id, network, made)
  Course { needs, gates, flows } = course_of(state, system_id, network)
  var rows = List<(Key, LateWater)>()
  for (other, late) in earlier {
    revised = late.after(report, network, flows)
    if revised != late { rows.push((other, revised)) }
  }

  known = earlier.map(row => row.1)
  (late, overrun) = late_water.of_report(network, needs, flows, gates, known, report, now)
    else return News { rows }
  rows.push((key, late))
  News { rows, overrun }
}

fn save_late_water(edit state: State, system_id: Str, gate: Size, news: News) {
  for (key, late) in news.rows { state.late_water.put(key, late) }

  if news.overrun is some(over) { state.overruns.put((system_id, gate, over.end), over) }
}

// `made` is its gate's latest adjustment.
fn report_of(state: State, system_id: Str, network: Network, made: Adjustment) -> ReportedJob {
  Adjustment { job, at, setting, .. } = made
  travel = network.minutes_to_gate(job.gate)
  own = marks_by_gate(state, system_id, network)[job.gate]
  standing = own.get(own.size - 2)?.setting else 0
  ReportedJob { gate: job.gate, job: slot_of(job, travel), at: at - travel, setting, standing }
}

// Late water is kept until it has passed every gate, and the jobs up to its end have been reported.
fn forget_late_water(edit state: State, system_id: Str, now: Minute) {
  known = state.late_water.all().under(system_id).to_list()
  if known.is_empty() { return }

  network = network_of(state, system_id)
  travel = network.minutes_to_gates()
  var settled = now - (travel.max() else 0)
  for row in state.jobs.all().under(system_id) {
    Job { gate, planned, due, detour, .. } = row.value()
    settled = min(settled, detour?.skipped.first()?.at else (due - travel[gate]))

    // The gate may be staying open for it, through a gap before some later water.
    if detour?.is_extra == true { settled = min(settled, planned) }
  }

  for (key, late) in known {
    if late.end < settled { state.late_water.remove(key) }
  }
}

// Returns what each gate may do about late water.
fn limits_by_gate(
  state: State,
  system_id: Str,
  network: Network,
  ordered: [Series],
  jobs: [List<SavedJob>],
  now: Minute,
) -> List<Limits> {
  claim result.size == jobs.size

  known = state.late_water.all().under(system_id).values()
  if known.is_empty() { return List.filled(jobs.size, Limits {}) }
  latest = last_adjustments(state, system_id, network)
  to_redo = jobs_to_redo(state, system_id, network)
  contested = late_water.contested(known, network, ordered)

  // Late water goes by the furthest step that a gate has made, though pins may have taken that
  // back.
  var furthest = List.filled(jobs.size, Int.min_value())
  for made in state.adjustments.all().under(system_id).values() {
    furthest[made.job.gate] = max(furthest[made.job.gate], made.job.planned)
  }

  List.filled_by(jobs.size, gate => {
    travel = network.minutes_to_gate(gate)
    raise = state.raises.get((system_id, gate))
    redone = if raise?.puts_back == false { to_redo[gate]?.setting } else { none }
    last = latest[gate].map(made => Mark {
      planned: furthest[gate],
      at: made.at - travel,
      setting: redone else made.setting,
    })

    // An opening that's overdue stays where it is, but a new one is never for a time that has gone.
    earliest = min(now, jobs[gate].first()?.job.due else now) - travel
    var limits = late_water.limits(known, network, gate, last, ordered[gate], contested, earliest)
    if latest[gate] is some(made) and made.setting <= made.job.setting {
      limits = limits.having_stood(Series.between(made.at - travel, earliest, made.setting))
    }

    (some(Raise { due, .. }), some(asked)) = (raise, redone) else return limits
    limits.raised_to(asked, due)
  })
}

// Brings the shares of late water into line with the right setting. `before` is the course that the
// `mistaken` one gave. The water itself wasn't let through by that setting, so none is taken back.
fn correct_late_water(
  edit state: State,
  key: Key,
  network: Network,
  made: Adjustment,
  mistaken: Adjustment,
  before: Course,
  now: Minute,
) {
  (system_id, gate) = (key.0, mistaken.job.gate)
  report = report_of(state, system_id, network, made)
  course = course_of(state, system_id, network)
  ordered = ordered_flows(state, system_id, network)

  var earlier = List<LateWater>()
  for (other, known) in state.late_water.all().under(system_id).to_list() {
    is_earlier = was_known_before(state, other, known, key, made)
    if known.is_spill and not is_earlier { continue }
    var late = known
    if is_earlier {
      if mistaken.is_low() { late = late.without_cuts_by(gate) }
      earlier.push(late)
      late = late.after(report, network, course.flows)
    } else if other != key {
      late = late.following(network.gates_below(source_of(state, other).job.gate), before, course)
    }

    if state.raises.get((system_id, gate))?.was_asked_for() == true {
      late = late.after_raising(gate, mistaken.job.planned, network, ordered)
    }

    state.late_water.put(other, late)
  }

  // Once its step has moved, the plan no longer shows that the job was late.
  if was_moved(state, key) { return }
  Course { needs, gates, flows } = course
  found = late_water.of_report(network, needs, flows, gates, earlier, report, now)?.0
  if late_water.corrected(state.late_water.get(key), found) is some(own) {
    state.late_water.put(key, own)
  }
}

// Whether some late water was known of before the report of `made`. A spill was if it's older than
// that adjustment's job, or than its work.
fn was_known_before(state: State, key: Key, late: LateWater, own: Key, made: Adjustment) -> Bool {
  if late.is_spill {
    return was_added_before(key.1, own.1) or late.reported <= made.at
  }

  source_of(state, key).number < made.number
}

fn source_of(state: State, late_water_key: Key) -> Adjustment {
  state.adjustments.get(late_water_key) else panic("only a spill has no adjustment")
}
