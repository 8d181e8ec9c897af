import ./demand { Order }
import ./samples { marshes, north, south, trunk }

const reeds = Order { channel: north, flow: 360, start: 0, end: 100 }
const gums = Order { channel: south, flow: 90, start: 50, end: 200 }

// Returns when each of each gate's slots is due, and its setting.
fn due(orders: [Order]) -> List<List<(Int, Int)>> {
  plan(demand.needs(marshes(), orders)).map(slots => slots.map(slot => (slot.due, slot.setting)))
}

test "a gate is adjusted whenever its flow has to change" {
  found = due([reeds, gums])
  expect found[trunk] == [(0, 500), (50, 600), (100, 100), (200, 0)]
  expect found[north] == [(0, 450), (100, 0)] and found[south] == [(50, 90), (200, 0)]
}

test "nobody is sent to a gate that can stay as it is" {
  found = due([reeds, Order { channel: south, flow: 450, start: 100, end: 200 }])
  expect found[trunk] == [(0, 500), (200, 0)]
}
