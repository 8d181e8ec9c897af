// The sums that `repin` uses to share out again the water that a gate really let through. Nothing
// here reads or changes the state, and every time is by the release clock.
part of planning

// Returns what each gate needs of the water that an adjustment let through from `start` on. Where
// that was early, it's what the orders that its job was for need, even if they've been canceled.
fn needs_served(
  orders: [Order],
  network: Network,
  made: Adjustment,
  start: Minute,
  next: Minute,
) -> List<Series> {
  Job { gate, planned, setting, .. } = made.job
  early = orders.filter_map(order => {
    was_running = order.start <= planned
      and (planned < order.end or (order.is_canceled and made.at < order.end))
    end = if order.is_canceled { min(planned, next) } else { planned }
    if not was_running or end <= start or not network.path_to(order.channel).has(gate) {
      return none
    }

    Order { ..order, start, end }
  })

  // Orders are listed as they were placed, so any beyond the job's setting came after it.
  count = List<Size>.filled_by(early.size, index => index).partition_point(index => {
    demand.can_carry(network, early[..index + 1])
      and demand.needs_of_accepted(network, early[..index])[gate].flow_at(start) < setting
  })

  before = demand.needs_of_accepted(network, early[..count])
  after = demand.needs_of_accepted(network, orders)
  on_time = Series.between(planned, Int.max_value(), max_flow)
  List.filled_by(after.size, below => before[below].at_least(after[below].at_most(on_time)))
}

// Returns the minute from which a gate may get more of the water. One that has been set since the
// report has to be raised, and `due` is when. It's none if the gate was set low or has gone ahead.
fn lifted_from(start: Minute, latest: Adjustment?, mistaken: Adjustment, due: Minute) -> Minute? {
  own = latest else return start
  if own.job.planned > max(mistaken.job.planned, start) { return none }
  if own.number <= mistaken.number { return start }
  if own.is_low() { none } else { max(start, due) }
}

// Returns what each gate gets of what's `wanted`, if `top` lets no more than `most` through while
// `during` isn't 0.
fn shared_below(
  network: Network,
  top: Size,
  wanted: [Series],
  most: Series,
  during: Series,
) -> List<Series> {
  var shares = copy wanted
  shares[top] = wanted[top].at_most(most)
  for gate in [top] + network.gates_below(top) {
    branches = network.branches(gate)
    needs = branches.map(branch => wanted[branch])
    times = shares[gate].times() + during.times() + needs.flat_map(need => need.times())
    steps = series.in_order(times).map(at => Step {
      at,
      flow: if during.flow_at(at) == 0 {
        max_flow
      } else {
        network.channels[gate].outflow_from(shares[gate].flow_at(at))
      },
    })

    for index, share in sharing.allowances(Series { steps }, needs) {
      shares[branches[index]] = share
    }
  }

  shares
}
