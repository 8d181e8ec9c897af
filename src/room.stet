// Finds when the channels have room for another order. Every time is by the release clock.
import ./demand { Order }
import ./network { Network }
import ./schedule
import ./series { Series }

// Returns `wanted`, put off until the first minute from which all of it fits beside `orders`. It
// fails if the flow wouldn't fit even alone.
pub fn first_fit(network: Network, orders: [Order], wanted: Order) -> Order {
  // It's the same run, only later.
  claim if succeeds {
    result.start >= wanted.start
      and result.end - result.start == wanted.end - wanted.start
      and result == Order { ..wanted, start: result.start, end: result.end }
  }

  claim succeeds == demand.fit(network, [wanted])

  _ = demand.needs(network, [wanted])
  needs = demand.needs_of_accepted(network, orders)
  lacking = series.unlimited.combine(
    spare_flow(network, needs, wanted.channel),
    (_, spare) => max(wanted.flow - spare, 0),
  )

  length = wanted.end - wanted.start
  start = lacking.first_gap(wanted.start, length) else panic("it fits once the others have ended")
  Order { ..wanted, start, end: start + length }
}

// Returns how much more could be ordered at a channel's end. A loss is rounded on a channel's whole
// inflow, so this depends on what's needed already.
fn spare_flow(network: Network, needs: [Series], position: Size) -> Series {
  var spare = series.unlimited
  for gate in reverse network.path_to(position) {
    channel = network.channels[gate]
    most = spare.combine(needs[gate], (more, needed) => min(needed + more, channel.capacity))
    spare = schedule.outflow(channel, most).less(schedule.outflow(channel, needs[gate]))
  }

  spare
}
