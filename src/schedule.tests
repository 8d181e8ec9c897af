import ./demand { Order }
import ./samples { chain, marshes, north, south, trunk }

const reeds = Order { channel: north, flow: 360, start: 0, end: 100 }
const gums = Order { channel: south, flow: 90, start: 50, end: 200 }

// Returns when each of each gate's slots is due, and its setting.
fn due(
  orders: [Order],
  gates: [Progress] = [Progress {}, Progress {}, Progress {}],
) -> List<List<(Int, Int)>> {
  slots = plan(marshes(), demand.needs(marshes(), orders), gates)
  slots.map(of_gate => of_gate.map(slot => (slot.due, slot.setting)))
}

test "a gate is adjusted whenever its flow has to change" {
  found = due([reeds, gums])
  expect found[trunk] == [(0, 500), (50, 600), (100, 100), (200, 0)]
  expect found[north] == [(0, 450), (100, 0)] and found[south] == [(50, 90), (200, 0)]
}

test "nobody is sent to a gate that can stay as it is" {
  found = due([reeds, Order { channel: south, flow: 450, start: 100, end: 200 }])
  expect found[trunk] == [(0, 500), (200, 0)]
}

test "a claimed job stays, even if it's no longer needed" {
  orders = [reeds, Order { channel: south, flow: 450, start: 100, end: 200 }]
  found = due(orders, [Progress { claimed: [100] }, Progress {}, Progress {}])
  expect found[trunk] == [(0, 500), (100, 500), (200, 0)]
}

// Takes the marks at the three gates of a chain, for an order of 10 from minute 0 until 100.
fn due_in_chain(marks: [List<(Int, Int, Flow)>]) -> List<List<(Int, Int)>> {
  needs = demand.needs(chain(), [Order { channel: 2, flow: 10, start: 0, end: 100 }])
  gates = marks.map(made => Progress {
    marks: made.map(((planned, at, setting)) => Mark { planned, at, setting }),
  })

  plan(chain(), needs, gates).map(slots => slots.map(slot => (slot.due, slot.setting)))
}

test "a late or early opening moves the openings below it, and no closing" {
  at = each(30, -5)
  expect due_in_chain([[(0, at, 10)], [], []])
    == [[(100, 0)], [(at, 10), (100, 0)], [(at, 10), (100, 0)]]
}

test "a late closing moves the closings below it" {
  expect due_in_chain([[(0, 0, 10), (100, 120, 0)], [], []])[2] == [(0, 10), (120, 0)]
}

test "a late job doesn't move the jobs above it" {
  expect due_in_chain([[], [(0, 30, 10)], []])
    == [[(0, 10), (100, 0)], [(100, 0)], [(30, 10), (100, 0)]]
}

test "a gate that was adjusted on time doesn't hide late water from the gates below" {
  expect due_in_chain([[(0, 30, 10)], [(0, 0, 10)], []])[2] == [(30, 10), (100, 0)]
}

test "closing a gate late doesn't make water that has stopped run on" {
  expect due_in_chain([[], [(0, 0, 10), (100, 120, 0)], []])[2] == [(0, 10), (100, 0)]
}

test "after an opening that missed the whole order, only the closing is left" {
  expect due_in_chain([[(0, 130, 10)], [], []]) == [[(130, 0)], [], []]
}

test "a gate that's left too far open is to be corrected at once" {
  expect due_in_chain([[(0, 5, 12)], [], []])[0] == [(5, 10), (100, 0)]
  expect due_in_chain([[(0, 0, 10), (100, 101, 1)], [], []])[0] == [(101, 0)]
  expect due_in_chain([[(0, 5, 12), (0, 20, 10)], [], []])[1] == [(5, 10), (100, 0)]
}

test "a low setting stands, and lowers the settings below it" {
  expect due_in_chain([[(0, 0, 7)], [], []]) == [[(100, 0)], [(0, 7), (100, 0)], [(0, 7), (100, 0)]]
  expect due_in_chain([[(0, 0, 0)], [], []]) == [[], [], []]
}

test "an order that wasn't released in full doesn't take a running order's water" {
  orders = [Order { ..gums, start: -50 }, reeds]
  marks = [Mark { planned: -50, at: -50, setting: 100 }, Mark { planned: 0, at: 0, setting: 300 }]
  found = due(orders, [Progress { marks }, Progress {}, Progress {}])
  expect found[south] == [(-50, 90), (200, 0)] and found[north] == [(0, 180), (100, 0)]
}

test "a closing that shared a later job doesn't shut the gates below before that job" {
  orders = [reeds, Order { ..reeds, flow: 72, start: 110, end: 200 }]
  marks = [Mark { planned: 0, at: 120, setting: 500 }, Mark { planned: 110, at: 150, setting: 100 }]
  found = due(orders, [Progress { marks }, Progress {}, Progress {}])
  expect found[north] == [(120, 450), (150, 90), (200, 0)]
}
