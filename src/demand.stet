// Works backward from the wetlands, to the flow that each gate has to let through.
part proofs/demand

import ./network { Channel, Network, PositiveFlow }
import ./series { ends_shut, final_flow, flow_in, is_strict, Minute, Series, Step }

// A flow for the wetland at the end of `channel`, from `start` until `end` by the release clock.
// Canceling an order brings its end forward.
pub data Order {
  channel: Size,
  flow: PositiveFlow,
  start: Minute,
  end: Minute,
  is_canceled: Bool = false,
  makes_up: Text? = none,  // the id of the order whose shortfall it's for
} where start <= end

// Returns what's left of an order that's canceled from this minute on.
pub fn Order.canceled(self, from: Minute) -> Order {
  claim is_part_of(result, self)
  claim every minute: Minute {
    is_running(result, minute) == (is_running(self, minute) and minute < from)
  }

  Order { ..self, end: from.clamp(@start, @end), is_canceled: true }
}

pub spec fn is_running(order: Order, minute: Int) -> Bool { order.start <= minute < order.end }

pub spec fn is_part_of(part: Order, whole: Order) -> Bool {
  part.channel == whole.channel
    and part.flow == whole.flow
    and whole.start <= part.start
    and part.end <= whole.end
}

// `at` is the first minute, by the release clock, in which the channel would have to take `needed`.
pub data OverCapacity { channel: Size, at: Minute, needed: Int }

data Change { at: Minute, by: Int }

pub spec fn fits(series: Series, channel: Channel) -> Bool {
  every step in series.steps { step.flow <= channel.capacity }
}

// The flow that's ordered for the end of a channel in one minute.
pub spec fn ordered(orders: [Order], position: Int, minute: Int) -> Int {
  claim result >= 0

  orders.sum(order => {
    if order.channel == position and is_running(order, minute) { order.flow } else { 0 }
  })
}

// What has to enter a channel in one minute, for every order below it to be met: what's ordered at
// its end, what the channels that it feeds need, and its loss on top of those.
pub spec fn needed(network: Network, orders: [Order], position: Int, minute: Int) -> Int {
  decreases (network.channels.size - position, 0)

  channel = network.channels.get(position) else return 0
  below = fed_to(network, orders, position, position + 1, minute)
  with_loss(channel, ordered(orders, position, minute) + below)
}

// What a channel has to feed to its branches, counting those from position `first` on.
pub spec fn fed_to(network: Network, orders: [Order], parent: Int, first: Int, minute: Int) -> Int {
  decreases (network.channels.size - first, 1)

  channel = network.channels.get(first) else return 0
  rest = fed_to(network, orders, parent, first + 1, minute)
  if channel.parent is some(above) and above == parent {
    rest + needed(network, orders, first, minute)
  } else {
    rest
  }
}

pub spec fn with_loss(channel: Channel, outflow: Int) -> Int {
  (outflow * 10_000).ceil_div(10_000 - channel.loss_percent.units)
}

pub spec fn fits_channel(network: Network, orders: [Order], position: Int) -> Bool {
  every minute: Minute {
    network.channels.get(position) is some(channel)
      and needed(network, orders, position, minute) <= channel.capacity
  }
}

// No channel ever has to take more than it can carry.
pub spec fn fit(network: Network, orders: [Order]) -> Bool {
  every position in 0..network.channels.size { fits_channel(network, orders, position) }
}

// The refusal is true: that channel would have to take that flow in that minute, and can't.
pub spec fn is_overfilled(network: Network, orders: [Order], over: OverCapacity) -> Bool {
  over.channel < network.channels.size
    and over.needed == needed(network, orders, over.channel, over.at)
    and over.needed > network.channels[over.channel].capacity
}

// Returns what each gate has to let through. It has a step wherever an order below that gate starts
// or ends. If several channels would be overfilled, the failure names the last that was described.
pub fn needs(network: Network, orders: [Order]) -> List<Series> {
  claim succeeds == fit(network, orders)
  claim if succeeds {
    result.size == network.channels.size and every gate in 0..result.size {
      fits(result[gate], network.channels[gate]) and is_strict(result[gate].steps)
    }
  }

  claim if succeeds {
    every gate in 0..result.size {
      every minute: Minute {
        flow_in(result[gate].steps, minute) == needed(network, orders, gate, minute)
      }
    }
  }

  claim if succeeds {
    every need in result { ends_shut(need.steps) }
  }

  claim if fails OverCapacity(over) {
    is_overfilled(network, orders, over)
      and every later in over.channel + 1..network.channels.size {
        fits_channel(network, orders, later)
      }
  }

  var outflows = ordered_changes(network.channels.size, orders)
  var inflows = List.filled(network.channels.size, Series {})
  for position, channel in reverse network.channels {
    invariant every gate in 0..position {
      every minute: Minute {
        level(outflows[gate], minute)
          == ordered(orders, gate, minute) + fed_to(network, orders, gate, position, minute)
      }
    }

    invariant every gate in position..inflows.size {
      every minute: Minute {
        flow_in(inflows[gate].steps, minute) == needed(network, orders, gate, minute)
      }
    }

    outflows[position].sort_by_int(change => change.at)
    prove every minute: Minute {
      with_loss(channel, level(outflows[position], minute))
        == needed(network, orders, position, minute)
    }

    inflows[position] = inflow(channel, position, outflows[position])
    prove fits_channel(network, orders, position)
    if channel.parent is some(parent) { outflows[parent].append(changes_in(inflows[position])) }
  }

  prove every gate in 0..inflows.size { ends_shut(inflows[gate].steps) } by {
    all_orders_end(network, orders, gate)
  }

  inflows
}

// Returns `needs` for orders that are known to fit, as a system's saved orders do.
pub fn needs_of_accepted(network: Network, orders: [Order]) -> List<Series> {
  needs(network, orders) catch _ { panic("these orders fit the channels") }
}

pub fn can_carry(network: Network, orders: [Order]) -> Bool {
  claim result == fit(network, orders)

  _ = needs(network, orders) catch _ { return false }
  true
}

// A cancellation never overfills a channel, so it needs no check.
pub proof fn less_still_fits(network: Network, orders: [Order], fewer: [Order]) {
  require fit(network, orders), fewer.size == orders.size
  require every i in 0..orders.size { is_part_of(fewer[i], orders[i]) }
  claim fit(network, fewer)

  prove every position in 0..network.channels.size {
    every minute: Minute {
      needed(network, fewer, position, minute) <= needed(network, orders, position, minute)
    }
  } by {
    less_is_needed(network, orders, fewer, position, minute)
  }
}

// Returns the changes in the flow that's ordered at each channel's end.
fn ordered_changes(channel_count: Size, orders: [Order]) -> List<List<Change>> {
  claim result.size == channel_count
  claim every position in 0..channel_count {
    every minute: Minute {
      level(result[position], minute) == ordered(orders, position, minute)
    }
  }

  var outflows = List.filled(channel_count, List<Change>())
  for index, order in orders {
    invariant every position in 0..channel_count {
      every minute: Minute {
        level(outflows[position], minute) == ordered(orders[..index], position, minute)
      }
    }

    if order.start == order.end { continue }
    outflows[order.channel].push(Change { at: order.start, by: order.flow })
    outflows[order.channel].push(Change { at: order.end, by: -order.flow })
  }

  outflows
}

fn inflow(channel: Channel, position: Size, outflow: [Change]) -> Series {
  proved require outflow.sorted((a, b) => a.at < b.at)
  claim if succeeds { fits(result, channel) and is_strict(result.steps) }
  claim if succeeds {
    every minute: Minute {
      flow_in(result.steps, minute) == with_loss(channel, level(outflow, minute))
    }
  }

  claim if fails OverCapacity(over) {
    over.channel == position
      and over.needed > channel.capacity
      and over.needed == with_loss(channel, level(outflow, over.at))
  }

  var steps = List<Step>(), wanted = 0
  for index, change in outflow {
    invariant index == outflow.size or every step in steps { step.at < outflow[index].at }
    invariant every minute: Minute {
      if index == outflow.size or minute < outflow[index].at {
        flow_in(steps, minute) == with_loss(channel, level(outflow, minute))
      }
    }

    wanted += change.by
    if outflow.get(index + 1)?.at == change.at { continue }
    prove every minute: Minute {
      if change.at <= minute and (index + 1 == outflow.size or minute < outflow[index + 1].at) {
        level(outflow, minute) == wanted
      }
    } by {
      level_after(outflow, index + 1, minute)
    }

    flow = channel.inflow_for(wanted)
    if flow > channel.capacity {
      fail OverCapacity { channel: position, at: change.at, needed: flow }
    }

    steps.push(Step { at: change.at, flow })
  }

  Series { steps }
}

fn changes_in(series: Series) -> List<Change> {
  claim every minute: Minute { level(result, minute) == flow_in(series.steps, minute) }

  var changes = List<Change>(), previous = 0
  for index, step in series.steps {
    invariant previous == if index == 0 { 0 } else { series.steps[index - 1].flow }

    changes.push(Change { at: step.at, by: step.flow - previous })
    previous = step.flow
  }

  changes
}
