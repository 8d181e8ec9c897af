// Reads a system's adjustments, as they really were and as the usual plan counts them.
part of planning

fn adjustments_of(state: State, system_id: Str) -> List<Adjustment> {
  state.adjustments.all()
    .under(system_id)
    .to_list()
    .map(((key, made)) => state.corrected(key, made))
}

fn last_adjustments(state: State, system_id: Str, network: Network) -> List<Adjustment?> {
  var found = List<Adjustment?>.filled(network.channels.size, none)
  for (key, made) in state.adjustments.all_by(it => it.number).under(system_id).to_list() {
    found[made.job.gate] = state.corrected(key, made)
  }

  found
}

// Each gate's marks are in the order that they were made.
pub fn marks_by_gate(state: State, system_id: Str, network: Network) -> List<List<Mark>> {
  claim result.size == network.channels.size
  claim every key: Key {
    if key.0 == system_id and state.adjustments.row(key) is some(made) {
      result.get(made.job.gate)?.last() is some(last)
        and (last.setting > 0 or state.was_shut_since(system_id, made))
    }
  }

  travel = network.minutes_to_gates()
  var found = List.filled(network.channels.size, List<Mark>())
  rows = state.adjustments.all_by(it => it.number).under(system_id).to_list()
  prove every j in 0..rows.size {
    every i in 0..j { rows[i].1.number <= rows[j].1.number }
  }

  for index, (key, made) in rows {
    invariant found.size == network.channels.size
    invariant every i in 0..index {
      found.get(rows[i].1.job.gate)?.last() is some(last)
        and (last.setting > 0 or state.was_shut_since(system_id, rows[i].1))
    }

    prove key.0 == system_id and state.adjustments.row(key) == made
    prove every i in 0..index { rows[i].1.number <= made.number }
    found[made.job.gate].push(mark_for(state, key, made, travel[made.job.gate]))
  }

  found
}

// Returns each gate's marks as the usual plan counts them, which is as if it had never been held.
fn usual_marks_by_gate(state: State, system_id: Str, network: Network) -> List<List<Mark>> {
  claim result.size == network.channels.size

  travel = network.minutes_to_gates()
  var found = List.filled(network.channels.size, List<Mark>())
  for (key, made) in state.adjustments.all_by(it => it.number).under(system_id).to_list() {
    add_usual_marks(edit found[made.job.gate], state, key, made, travel[made.job.gate])
  }

  for ((_, gate), raise) in state.raises.all().under(system_id).to_list() {
    add_raise_mark(edit found[gate], raise)
  }

  found
}

// Adds a mark for each slot that an adjustment's job skipped, and then its own.
fn add_usual_marks(edit marks: List<Mark>, state: State, key: Key, made: Adjustment, travel: Int) {
  (gate, own) = (made.job.gate, mark_for(state, key, made, travel))
  detour = made.job.detour else return marks.push(own)
  for index, mark in detour.skipped {
    marks.push(as_moved(state, skipped_key(key, index), gate, Mark {
      ..mark,
      at: min(mark.at, own.at),
    }))
  }

  marks.push(holds.usual_mark(own, detour, marks.last()))
}

// A raise counts as a visit that left the gate as it was, and whose step is still to be made.
fn add_raise_mark(edit marks: List<Mark>, raise: Raise) {
  last = marks.last() else panic("only a gate that has been adjusted is raised")
  marks.push(Mark { planned: raise.planned, at: max(raise.due, last.at), setting: last.setting })
  for edit mark in marks {
    if mark.planned == raise.planned { mark.is_pinned = true }
  }
}

fn mark_for(state: State, key: Key, made: Adjustment, travel: Int) -> Mark {
  // A replan can change what it settles, but never when or how the gate was set.
  claim result.setting == state.setting_of(key, made) and result.at + travel == made.at

  Adjustment { job, at, setting, .. } = state.corrected(key, made)
  as_moved(state, key, job.gate, Mark { planned: job.planned, at: at - travel, setting })
}

fn as_moved(state: State, key: Key, gate: Size, mark: Mark) -> Mark {
  planned = state.moved_steps.get(key) else return mark
  Mark { ..mark, planned, is_pinned: state.pins.has((key.0, gate, planned)) }
}
