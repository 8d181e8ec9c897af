// Lists a system's adjustments and open jobs together, and moves them to other steps.
part of planning

// An adjustment, or an open job as if it's done when due, as the usual plan counts it. Both times
// are by the release clock. It has no id if it's a slot that an open job skips.
data Visit { id: Text?, gate: Size, planned: Minute, at: Minute, setting: Flow }

fn Visit.new(take id: Text?, gate: Size, mark: Mark) -> Visit {
  Visit { id, gate, planned: mark.planned, at: mark.at, setting: mark.setting }
}

// A slot that an adjustment's job skipped is a past visit too, and can be moved by itself. It has
// no row, so its key is the adjustment's and its position. No real id has a slash, and saved data
// has these keys, so their form has to stay.
fn skipped_key(key: Key, index: Int) -> Key { (key.0, "{key.1}/{index}") }

// Each gate's visits are in turn.
fn visits_of(state: State, system_id: Str, network: Network) -> List<Visit> {
  travel = network.minutes_to_gates()
  var visits = List<Visit>(), marks = List.filled(travel.size, List<Mark>())
  for (key, made) in state.adjustments.all_by(it => it.number).under(system_id).to_list() {
    (gate, skips) = (made.job.gate, made.job.detour?.skipped.size else 0)
    add_usual_marks(edit marks[gate], state, key, made, travel[gate])
    for index, mark in marks[gate].last_items(skips + 1) {
      visits.push(Visit(if index < skips { skipped_key(key, index).1 } else { key.1 }, gate, mark))
    }
  }

  for (key, job) in state.jobs.all_by(it => it.due).under(system_id).to_list() {
    (gate, slot) = (job.gate, slot_of(job, travel[job.gate]))
    for mark in slot.detour.skipped {
      visits.push(Visit(none, gate, mark))
      marks[gate].push(mark)
    }

    done = Mark { ..slot.as_done(), setting: slot.detour.usual else slot.setting }
    mark = holds.usual_mark(done, slot.detour, marks[gate].last())
    visits.push(Visit(key.1, gate, mark))
    marks[gate].push(mark)
  }

  visits
}

// Returns the latest minute, up to `limit`, that no visit has been moved across.
fn last_clear_minute(visits: [Visit], limit: Minute) -> Minute {
  var minute = limit
  for visit in reverse visits.sorted_by(visit => max(visit.planned, visit.at)) {
    if max(visit.planned, visit.at) >= minute { minute = min(minute, min(visit.planned, visit.at)) }
  }

  minute
}

// Has a visit count for another step. That happens when its hours are pinned, when it turns out to
// have been a raise, and when it has to keep its turn behind one that moved.
fn move_visit(edit state: State, key: Key, planned: Minute) {
  claim only_moves_jobs(old state, state, key.0)

  is_open = state.jobs.update(key, job => { job.planned = planned })
  if not is_open { state.moved_steps.put(key, planned) }
}

fn was_moved(state: State, adjustment_key: Key) -> Bool { state.moved_steps.has(adjustment_key) }

// Once some of a gate's visits have been planned afresh, moves up any that they have overtaken.
fn keep_in_turn(edit state: State, system_id: Str, network: Network) {
  claim only_moves_jobs(old state, state, system_id)

  var last = List.filled(network.channels.size, Int.min_value())
  for Visit { id, gate, planned, .. } in visits_of(state, system_id, network) {
    key: Key = (system_id, id else continue)
    if state.jobs.has(key) { break }
    if planned < last[gate] { move_visit(edit state, key, last[gate]) }
    last[gate] = max(last[gate], planned)
  }

  for ((_, gate), raise) in state.raises.all().under(system_id).to_list() {
    last[gate] = max(last[gate], raise.planned)
    state.raises.put((system_id, gate), Raise { ..raise, planned: last[gate] })
  }

  for ((_, id), job) in state.jobs.all().under(system_id).to_list() {
    if job.planned < last[job.gate] { move_visit(edit state, (system_id, id), last[job.gate]) }
  }
}
