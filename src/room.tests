import ./demand { OverCapacity }
import ./model { Wish }
import ./network { Channel }
import ./samples { forks, marshes, north, south }

const reeds = Order { channel: north, flow: 360, start: 0, end: 100 }

fn start_among(orders: [Order]) -> Int { first_fit(marshes(), orders, reeds).start }

test "a run waits for the first gap that's long enough" {
  gums = Order { channel: south, flow: 451, start: 100, end: 150 }
  expect start_among([]) == 0 and start_among([gums]) == 0
  expect start_among([Order { ..gums, start: 99 }]) == 150
  expect start_among([Order { ..gums, start: 99, flow: 450 }]) == 0
  expect start_among([reeds, Order { ..gums, start: 199, end: 210 }]) == 210
}

test "a flow that wouldn't fit alone is refused, with its channel" {
  expect first_fit(marshes(), [], Order { ..reeds, flow: 361 }) fails OverCapacity {
    channel: 1,
    at: 0,
    needed: 452,
  }
}

type Few = Int where 0 <= it <= 7
data Run { tip: Few, flow: Few, start: Few, length: Few }

fn Run.order(self) -> Order {
  Order { channel: 2 + @tip % 3, flow: 1 + @flow, start: @start * 2, end: @start * 2 + 1 + @length }
}

// Water takes no time in these channels, so the model's clock is the release clock.
fn is_carried(channels: [Channel], orders: [Order]) -> Bool {
  wishes =
    orders.map(it => Wish { channel: it.channel, flow: it.flow, start: it.start, end: it.end })
  for gate, channel in channels {
    for minute in 0..40 {
      if model.inflow_needed(channels, wishes, gate, minute) > channel.capacity { return false }
    }
  }

  true
}

test "a run starts in the first minute that the model has room for it" (
  losses: [Few; 5],
  others: [Run; 8],
  run: Run,
) {
  channels = List.filled_by(5, gate => Channel {
    ..forks().channels[gate],
    travel_minutes: 0,
    loss_percent: network.Percent.units(losses[gate] * 333),
  })

  var orders = List<Order>()
  for other in others {
    if is_carried(channels, orders + [other.order()]) { orders.push(other.order()) }
  }

  found = first_fit(Network { channels }, orders, run.order())
  for start in run.order().start..=found.start {
    moved = Order { ..found, start, end: start + 1 + run.length }
    expect is_carried(channels, orders + [moved]) == (start == found.start)
  }
}
