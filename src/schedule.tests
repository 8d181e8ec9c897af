import ./demand { Order }
import ./samples { marshes, north, south, trunk }

const reeds = Order { channel: north, flow: 360, start: 0, end: 100 }
const gums = Order { channel: south, flow: 90, start: 50, end: 200 }

// Returns when each of each gate's slots is due, and its setting.
fn due(
  orders: [Order],
  gates: [Progress] = [Progress {}, Progress {}, Progress {}],
) -> List<List<(Int, Int)>> {
  slots = plan(demand.needs(marshes(), orders), gates)
  slots.map(of_gate => of_gate.map(slot => (slot.due, slot.setting)))
}

test "a gate is adjusted whenever its flow has to change" {
  found = due([reeds, gums])
  expect found[trunk] == [(0, 500), (50, 600), (100, 100), (200, 0)]
  expect found[north] == [(0, 450), (100, 0)] and found[south] == [(50, 90), (200, 0)]
}

test "nobody is sent to a gate that can stay as it is" {
  found = due([reeds, Order { channel: south, flow: 450, start: 100, end: 200 }])
  expect found[trunk] == [(0, 500), (200, 0)]
}

test "a claimed job stays, even if it's no longer needed" {
  orders = [reeds, Order { channel: south, flow: 450, start: 100, end: 200 }]
  found = due(orders, [Progress { claimed: [100] }, Progress {}, Progress {}])
  expect found[trunk] == [(0, 500), (100, 500), (200, 0)]
}
