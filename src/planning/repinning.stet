// Revises the pins that were made from a mistyped setting. Every time is by the release clock.
//
// A pin keeps no record of why it has its flow. So the water that the gate really let through is
// shared out again among the gates below it.
part of planning

// `next` is the next minute, by the real clock.
fn repin(
  edit state: State,
  key: Key,
  network: Network,
  mistaken: Adjustment,
  setting: Flow,
  next: Minute,
) {
  (system_id, top) = (key.0, mistaken.job.gate)

  // A setting that's too high was never pinned, since its correcting job is due at once.
  asked = mistaken.job.detour?.usual else mistaken.job.setting
  (was, right) = (min(mistaken.setting, asked), min(setting, asked))
  if was == right { return }
  mark = mark_for(state, key, mistaken, network.minutes_to_gate(top))
  (start, last) =
    pinned_at(was, state.pins.all().under((system_id, top)).values(), mark) else return

  // A low setting only stands until the orders' next step.
  ordered = ordered_flows(state, system_id, network)
  step = max(mark.planned, mistaken.job.planned)
  end = ordered[top].times_between(step, last).first() else last
  if end <= start { return }

  during = Series.between(start, end, max_flow)
  var wanted = pinned_needs(state, system_id, network, ordered)

  // The water is for the orders, and not for a gate that only stands open ahead of one.
  latest = last_adjustments(state, system_id, network)
  for gate, need in needs_served(state.orders_of(system_id), network, mistaken, start, next) {
    var room = copy wanted[gate]
    if right > was {
      from = lifted_from(start, latest[gate], mistaken, next - network.minutes_to_gate(gate))
      room = room.at_least(Series.between(from else end, end, max_flow))
    } else if gate == top {
      continue
    }

    wanted[gate] = wanted[gate].less(during).at_least(need.at_most(room).at_most(during))
  }

  shares = shared_below(network, top, wanted, Series.between(start, end, right), during)
  for gate in [top] + network.gates_below(top) {
    own = state.pins.all().under((system_id, gate)).values()
    revised = if right > was {
      pins.lifted(own, shares[gate].at_most(during))
    } else {
      short =
        wanted[gate].combine(shares[gate], (all, part) => if part < all { max_flow } else { 0 })
      pins.lowered(own, series.unlimited.less(short.at_most(during)).at_least(shares[gate]))
    }

    for pin in revised { state.pins.put((system_id, gate, pin.start), pin) }
  }
}

// Returns the start and the end of the pins that keep a gate at `flow` after its last mark.
fn pinned_at(flow: Flow, own: [Pin], mark: Mark) -> (Minute, Minute)? {
  later =
    own.filter(pin => pin.start > mark.planned or (mark.is_pinned and pin.start == mark.planned))
  start = (try later.first()).start
  var end = start
  for pin in later {
    if pin.start > end { break }
    end = if pin.flow == flow { pin.end } else { pin.start }
    if pin.flow != flow { break }
  }

  if start < end { (start, end) } else { none }
}

// Returns what each gate needs of the water that an adjustment let through from `start` on. Where
// that was early, it's what the orders that its job was for need, even if they've been canceled.
fn needs_served(
  orders: [Order],
  network: Network,
  made: Adjustment,
  start: Minute,
  next: Minute,
) -> List<Series> {
  Job { gate, planned, setting, .. } = made.job
  early = orders.filter_map(order => {
    was_running = order.start <= planned
      and (planned < order.end or (order.is_canceled and made.at < order.end))
    end = if order.is_canceled { min(planned, next) } else { planned }
    if not was_running or end <= start or not network.path_to(order.channel).has(gate) {
      return none
    }

    Order { ..order, start, end }
  })

  // Orders are listed as they were placed, so any beyond the job's setting came after it.
  count = List<Size>.filled_by(early.size, index => index).partition_point(index => {
    demand.can_carry(network, early[..index + 1])
      and needs_of(network, early[..index])[gate].flow_at(start) < setting
  })

  (before, after) = (needs_of(network, early[..count]), needs_of(network, orders))
  on_time = Series.between(planned, Int.max_value(), max_flow)
  List.filled_by(after.size, below => before[below].at_least(after[below].at_most(on_time)))
}

fn needs_of(network: Network, orders: [Order]) -> List<Series> {
  demand.needs(network, orders) catch _ { panic("these orders fit the channels") }
}

// Returns the minute from which a gate may get more of the water. One that has been set since the
// report has to be raised, and `due` is when. It's none if the gate was set low or has gone ahead.
fn lifted_from(start: Minute, latest: Adjustment?, mistaken: Adjustment, due: Minute) -> Minute? {
  own = latest else return start
  if own.job.planned > max(mistaken.job.planned, start) { return none }
  if own.number <= mistaken.number { return start }
  if own.is_low() { none } else { max(start, due) }
}

// Returns what each gate gets of what's `wanted`, if `top` lets no more than `most` through while
// `during` isn't 0.
fn shared_below(
  network: Network,
  top: Size,
  wanted: [Series],
  most: Series,
  during: Series,
) -> List<Series> {
  var shares = copy wanted
  shares[top] = wanted[top].at_most(most)
  for gate in [top] + network.gates_below(top) {
    branches = network.branches(gate)
    needs = branches.map(branch => wanted[branch])
    times = shares[gate].times() + during.times() + needs.flat_map(need => need.times())
    steps = series.in_order(times).map(at => Step {
      at,
      flow: if during.flow_at(at) == 0 {
        max_flow
      } else {
        network.channels[gate].outflow_from(shares[gate].flow_at(at))
      },
    })

    for index, share in sharing.allowances(Series { steps }, needs) {
      shares[branches[index]] = share
    }
  }

  shares
}
