// Everything that changes a system's pins, apart from undoing.stet putting old rows back.
//
// - A change of orders pins the hours that an early job has crossed: `pin_for_orders`.
// - A backdated report makes those pins again, as if it had come in first: `pin_backdated`, after
//   `take_back_pins` on a copy of the state.
// - A raise lifts the pins that kept its gate low: `lift_pins`.
// - A correction revises the pins that were made from the mistyped setting: `repin`.
part of planning

// Lets the plan change from the minute `from` on, even at a gate whose jobs were done ahead of it.
// Otherwise a gate that was shut a week early would get no jobs for that week. Of the pins from
// then on, only those that are `kept` stay.
fn pin_for_orders(
  edit state: State,
  system_id: Str,
  from: Minute,
  kept: [(Size, Pin)],
) -> Replaced {
  claim only_moves_jobs(old state, state, system_id)

  network = network_of(state, system_id)
  visits = visits_of(state, system_id, network)

  // A late visit is only after `from` if the clock has been set back.
  end = max(from, visits.filter(it => it.at > it.planned).map(it => it.at + 1).max() else from)
  replaced = pin_visits(edit state, system_id, network, visits, since: end, end: end)
  put_pins(edit state, system_id, kept)
  replaced
}

// Pins these visits afresh up to `end`, and leaves the later pins as they are.
fn pin_backdated(
  edit state: State,
  system_id: Str,
  network: Network,
  visits: [Visit],
  since: Minute,
  end: Minute,
) -> Replaced {
  claim only_moves_jobs(old state, state, system_id)

  later = pins_from(state, system_id, end)
  replaced = pin_visits(edit state, system_id, network, visits, since, end)
  put_pins(edit state, system_id, later)
  replaced
}

// Steps never overtake each other, so the visits that were moved ahead of `end` are planned afresh
// for when they really are, as are any that they passed. The plan for those minutes is pinned, so
// that its water keeps its jobs. The pins start no later than `since`.
fn pin_visits(
  edit state: State,
  system_id: Str,
  network: Network,
  visits: [Visit],
  since: Minute,
  end: Minute,
) -> Replaced {
  claim only_moves_jobs(old state, state, system_id)

  earlier = visits.filter(visit => visit.at < end)
  start = last_clear_minute(earlier, since)
  var replaced = Replaced { start, pins: pins_from(state, system_id, start) }
  unpin(edit state, system_id, from: start)
  if start == end { return replaced }

  // The pins have the steps of the raises that are due in their hours.
  replaced.raises =
    withdraw_raises(edit state, system_id, network, raise => raise.due >= start, keeps_steps: true)
  for gate in 0..network.channels.size {
    state.pins.put((system_id, gate, start), Pin { start, end, flow: 0 })
  }

  for Visit { id, gate, planned, at, setting } in earlier {
    pin = Pin { start: max(at, start), end, flow: setting }
    state.pins.put((system_id, gate, pin.start), pin)
    if at < start { continue }
    key: Key = (system_id, id else continue)
    move_visit(edit state, key, at)
    replaced.planned.push((key.1, planned))
  }

  replaced
}

// Puts back the pins that these revisions replaced. With `only_from`, those before that minute
// stay.
fn take_back_pins(edit past: State, system_id: Str, revisions: [Revision], only_from: Minute?) {
  present = copy past.pins
  for Revision { replaced, .. } in reverse revisions {
    replace_pins(edit past, system_id, replaced.start, replaced.pins)
  }

  from = only_from else return
  taken_back = pins_from(past, system_id, from)
  past.pins = present
  replace_pins(edit past, system_id, from, taken_back)
}

// Returns the pins that a new order leaves in place. While a raise is still to be made, the gates
// below it that were shut or lowered early keep their jobs, unless the order is for them.
fn pins_left_by_raises(
  state: State,
  system_id: Str,
  network: Network,
  order: Order,
) -> List<(Size, Pin)> {
  if state.raises.count_under(system_id) == 0 or state.pins.count_under(system_id) == 0 {
    return []
  }

  latest = last_adjustments(state, system_id, network)
  ordered = ordered_flows(state, system_id, network)
  pinned = pins_from(state, system_id, order.start)
  var kept = List<(Size, Pin)>(), is_left = List<Bool>()
  for gate, channel in network.channels {
    is_shut_early = latest[gate] is some(made)
      and made.job.planned > order.start
      and ordered[gate].flow_at(made.job.planned) < ordered[gate].flow_at(order.start)
    is_below_raise = network.path_to(gate)[1..].any(above => state.raises.has((system_id, above)))
    is_left.push(
      (channel.parent is some(parent) and is_left[parent])
        or (is_shut_early and is_below_raise and not network.path_to(order.channel).has(gate))
    )

    if not is_left[gate] { continue }
    own = pinned.filter_map(((other, pin)) => if other == gate { some(pin) } else { none })
    kept += pins.lowered(own, ordered[gate]).map(pin => (gate, pin))
  }

  kept
}

// Pins keep a low setting in the plan, along with what it left for the gates below. This lifts them
// to what the orders need, until the gate's next job.
fn lift_pins(edit state: State, system_id: Str, network: Network, redone: Job, from: Minute) {
  if state.pins.count_under(system_id) == 0 { return }
  next = step_after(from, jobs_by_gate(state, system_id, network)[redone.gate])

  // If the job was early, its water is for the orders that it was planned for.
  ordered = ordered_flows(state, system_id, network).map(need => {
    need.at_least(Series.between(from, redone.planned, need.flow_at(redone.planned)))
  })

  for gate, need in still_needed(state, system_id, network, ordered, redone.gate, from) {
    if not network.path_to(gate).has(redone.gate) { continue }
    most = if gate == redone.gate { redone.setting } else { network.channels[gate].capacity }
    least = need.at_most(Series.between(from, next, most))
    for pin in pins.lifted(state.pins.all().under((system_id, gate)).values(), least) {
      state.pins.put((system_id, gate, pin.start), pin)
    }
  }
}

// Revises the pins that were made from a `mistaken` setting. A pin keeps no record of why it has
// its flow, so the water that the gate really let through is shared out again among the gates below
// it. `next` is the next minute, by the real clock.
fn repin(
  edit state: State,
  key: Key,
  network: Network,
  mistaken: Adjustment,
  setting: Flow,
  next: Minute,
) {
  (system_id, top) = (key.0, mistaken.job.gate)

  // A setting that's too high was never pinned, since its correcting job is due at once.
  asked = mistaken.job.detour?.usual else mistaken.job.setting
  (was, right) = (min(mistaken.setting, asked), min(setting, asked))
  if was == right { return }
  mark = mark_for(state, key, mistaken, network.minutes_to_gate(top))
  (start, last) =
    pinned_at(was, state.pins.all().under((system_id, top)).values(), mark) else return

  // A low setting only stands until the orders' next step.
  ordered = ordered_flows(state, system_id, network)
  step = max(mark.planned, mistaken.job.planned)
  end = ordered[top].times_between(step, last).first() else last
  if end <= start { return }

  during = Series.between(start, end, max_flow)
  var wanted = pinned_needs(state, system_id, network, ordered)

  // The water is for the orders, and not for a gate that only stands open ahead of one.
  latest = last_adjustments(state, system_id, network)
  for gate, need in needs_served(state.orders_of(system_id), network, mistaken, start, next) {
    var room = copy wanted[gate]
    if right > was {
      from = lifted_from(start, latest[gate], mistaken, next - network.minutes_to_gate(gate))
      room = room.at_least(Series.between(from else end, end, max_flow))
    } else if gate == top {
      continue
    }

    wanted[gate] = wanted[gate].less(during).at_least(need.at_most(room).at_most(during))
  }

  shares = shared_below(network, top, wanted, Series.between(start, end, right), during)
  for gate in [top] + network.gates_below(top) {
    own = state.pins.all().under((system_id, gate)).values()
    revised = if right > was {
      pins.lifted(own, shares[gate].at_most(during))
    } else {
      short =
        wanted[gate].combine(shares[gate], (all, part) => if part < all { max_flow } else { 0 })
      pins.lowered(own, series.unlimited.less(short.at_most(during)).at_least(shares[gate]))
    }

    for pin in revised { state.pins.put((system_id, gate, pin.start), pin) }
  }
}

// Returns the start and the end of the pins that keep a gate at `flow` after its last mark.
fn pinned_at(flow: Flow, own: [Pin], mark: Mark) -> (Minute, Minute)? {
  later =
    own.filter(pin => pin.start > mark.planned or (mark.is_pinned and pin.start == mark.planned))
  start = (try later.first()).start
  var end = start
  for pin in later {
    if pin.start > end { break }
    end = if pin.flow == flow { pin.end } else { pin.start }
    if pin.flow != flow { break }
  }

  if start < end { (start, end) } else { none }
}

// Returns the part of each pin that's from this minute on, with its gate.
fn pins_from(state: State, system_id: Str, from: Minute) -> List<(Size, Pin)> {
  var found = List<(Size, Pin)>()
  for ((_, gate, _), pin) in state.pins.all().under(system_id).to_list() {
    if pin.start <= from and found.last()?.0 == gate { _ = found.pop() }
    if pin.end > from {
      found.push((gate, Pin { ..pin, start: max(pin.start, from) }))
    }
  }

  found
}

fn put_pins(edit state: State, system_id: Str, pinned: [(Size, Pin)]) {
  for (gate, pin) in pinned { state.pins.put((system_id, gate, pin.start), pin) }
}

fn replace_pins(edit state: State, system_id: Str, from: Minute, pinned: [(Size, Pin)]) {
  unpin(edit state, system_id, from)
  put_pins(edit state, system_id, pinned)
}

fn unpin(edit state: State, system_id: Str, from: Minute) {
  for (key, pin) in state.pins.all().under(system_id).to_list() {
    if pin.start >= from {
      state.pins.remove(key)
    } else if pin.end > from {
      state.pins.put(key, Pin { ..pin, end: from })
    }
  }
}
