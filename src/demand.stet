// Works backward from the wetlands, to the flow that each gate has to let through.
import ./network { Channel, Network, PositiveFlow }
import ./series { Minute, Series, Step }

// A flow for the wetland at the end of `channel`, from `start` until `end` by the release clock.
// Canceling an order brings its end forward.
pub data Order {
  channel: Size,
  flow: PositiveFlow,
  start: Minute,
  end: Minute,
  is_canceled: Bool = false,
} where start <= end

// `at` is the first minute, by the release clock, in which the channel would have to take `needed`.
pub data OverCapacity { channel: Size, at: Minute, needed: Int }

data Change { at: Minute, by: Int }

spec fn fits(series: Series, channel: Channel) -> Bool {
  every step in series.steps { step.flow <= channel.capacity }
}

// Returns what each gate has to let through. It has a step wherever an order below that gate starts
// or ends. If several channels would be overfilled, the failure names the last that was described.
pub fn needs(network: Network, orders: [Order]) -> List<Series> {
  claim if succeeds {
    result.size == network.channels.size
      and every gate in 0..result.size { fits(result[gate], network.channels[gate]) }
  }

  claim if fails OverCapacity(over) { over.needed > network.channels[over.channel].capacity }

  var outflows = List.filled(network.channels.size, List<Change>())
  for order in orders {
    if order.start == order.end { continue }
    outflows[order.channel].push(Change { at: order.start, by: order.flow })
    outflows[order.channel].push(Change { at: order.end, by: -order.flow })
  }

  var inflows = List.filled(network.channels.size, Series {})
  for position, channel in reverse network.channels {
    outflows[position].sort_by_int(change => change.at)
    inflows[position] = inflow(channel, position, outflows[position])
    if channel.parent is some(parent) { outflows[parent].append(changes_in(inflows[position])) }
  }

  inflows
}

// `outflow` has to be in order of time.
fn inflow(channel: Channel, position: Size, outflow: [Change]) -> Series {
  claim if succeeds { fits(result, channel) }

  var steps = List<Step>(), wanted = 0
  for index, change in outflow {
    wanted += change.by
    if outflow.get(index + 1)?.at == change.at { continue }
    needed = channel.inflow_for(wanted)
    if needed > channel.capacity {
      fail OverCapacity { channel: position, at: change.at, needed }
    }

    steps.push(Step { at: change.at, flow: needed })
  }

  Series { steps }
}

fn changes_in(series: Series) -> List<Change> {
  var changes = List<Change>(), previous = 0
  for step in series.steps {
    changes.push(Change { at: step.at, by: step.flow - previous })
    previous = step.flow
  }

  changes
}
