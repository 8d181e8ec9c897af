import sim
import tasks
import ./demand { Order }
import ./samples { chain, forks, marshes, north, south, trunk }

const reeds = Order { channel: north, flow: 360, start: 0, end: 100 }
const gums = Order { channel: south, flow: 90, start: 50, end: 200 }

// Returns when each of each gate's slots is due, and its setting.
fn due(
  orders: [Order],
  gates: [Progress] = [Progress {}, Progress {}, Progress {}],
) -> List<List<(Int, Int)>> {
  slots = plan(marshes(), demand.needs(marshes(), orders), gates)
  slots.map(of_gate => of_gate.map(slot => (slot.due, slot.setting)))
}

test "a gate is adjusted whenever its flow has to change" {
  found = due([reeds, gums])
  expect found[trunk] == [(0, 500), (50, 600), (100, 100), (200, 0)]
  expect found[north] == [(0, 450), (100, 0)] and found[south] == [(50, 90), (200, 0)]
}

test "nobody is sent to a gate that can stay as it is" {
  found = due([reeds, Order { channel: south, flow: 450, start: 100, end: 200 }])
  expect found[trunk] == [(0, 500), (200, 0)]
}

test "a claimed job stays, even if it's no longer needed" {
  orders = [reeds, Order { channel: south, flow: 450, start: 100, end: 200 }]
  found = due(orders, [Progress { claimed: [100] }, Progress {}, Progress {}])
  expect found[trunk] == [(0, 500), (100, 500), (200, 0)]
}

fn is_accepted(marks: [Mark], claimed: [Minute]) -> Bool {
  _ = tasks.isolated(() => Progress { marks, claimed }) catch _ { return false }
  true
}

// Takes the marks at the three gates of a chain, for an order of 10 from minute 0 until 100.
fn due_in_chain(marks: [List<(Int, Int, Flow)>]) -> List<List<(Int, Int)>> {
  needs = demand.needs(chain(), [Order { channel: 2, flow: 10, start: 0, end: 100 }])
  gates = marks.map(made => Progress {
    marks: made.map(((planned, at, setting)) => Mark { planned, at, setting }),
  })

  plan(chain(), needs, gates).map(slots => slots.map(slot => (slot.due, slot.setting)))
}

test "a late or early opening moves the openings below it, and no closing" {
  at = each(30, -5)
  expect due_in_chain([[(0, at, 10)], [], []])
    == [[(100, 0)], [(at, 10), (100, 0)], [(at, 10), (100, 0)]]
}

test "a late closing moves the closings below it" {
  expect due_in_chain([[(0, 0, 10), (100, 120, 0)], [], []])[2] == [(0, 10), (120, 0)]
}

test "a late job doesn't move the jobs above it" {
  expect due_in_chain([[], [(0, 30, 10)], []])
    == [[(0, 10), (100, 0)], [(100, 0)], [(30, 10), (100, 0)]]
}

test "a gate that was adjusted on time doesn't hide late water from the gates below" {
  expect due_in_chain([[(0, 30, 10)], [(0, 0, 10)], []])[2] == [(30, 10), (100, 0)]
}

test "closing a gate late doesn't make water that has stopped run on" {
  expect due_in_chain([[], [(0, 0, 10), (100, 120, 0)], []])[2] == [(0, 10), (100, 0)]
}

test "after an opening that missed the whole order, only the closing is left" {
  expect due_in_chain([[(0, 130, 10)], [], []]) == [[(130, 0)], [], []]
}

test "a gate that's left too far open is to be corrected at once" {
  expect due_in_chain([[(0, 5, 12)], [], []])[0] == [(5, 10), (100, 0)]
  expect due_in_chain([[(0, 0, 10), (100, 101, 1)], [], []])[0] == [(101, 0)]
  expect due_in_chain([[(0, 5, 12), (0, 20, 10)], [], []])[1] == [(5, 10), (100, 0)]
}

test "a plan isn't made from marks or claims that are out of turn" {
  sim.allow_panics(4)
  (first, second) = (Mark { planned: 0, at: 5, setting: 9 }, Mark { planned: 9, at: 9, setting: 0 })
  expect is_accepted([first, second], [9, 9, 20])
  expect not is_accepted([first, Mark { ..second, at: 4 }], [])
  expect not is_accepted([first, Mark { ..second, planned: -1 }], [])
  expect not is_accepted([], [20, 9]) and not is_accepted([first, second], [8])
}

test "a low setting stands, and lowers the settings below it" {
  expect due_in_chain([[(0, 0, 7)], [], []]) == [[(100, 0)], [(0, 7), (100, 0)], [(0, 7), (100, 0)]]
  expect due_in_chain([[(0, 0, 0)], [], []]) == [[], [], []]
}

test "a low correcting job lowers the settings below only if it's the first to change the gate" {
  orders = [(left, 4, 0, 200), (left, 6, 0, 100)]
  (first_setting, below) = each((10, 3), (5, 4))
  reports = [(upper, 0, 0, 10), (upper, 100, 120, first_setting), (upper, 100, 150, 3)]
  expect due_in_forks(orders, reports)[left].map(slot => slot.1) == [10, below, 0]
}

test "an order that wasn't released in full doesn't take a running order's water" {
  orders = [Order { ..gums, start: -50 }, reeds]
  marks = [Mark { planned: -50, at: -50, setting: 100 }, Mark { planned: 0, at: 0, setting: 300 }]
  found = due(orders, [Progress { marks }, Progress {}, Progress {}])
  expect found[south] == [(-50, 90), (200, 0)] and found[north] == [(0, 180), (100, 0)]
}

test "a closing that shared a later job doesn't shut the gates below before that job" {
  orders = [reeds, Order { ..reeds, flow: 72, start: 110, end: 200 }]
  marks = [Mark { planned: 0, at: 120, setting: 500 }, Mark { planned: 110, at: 150, setting: 100 }]
  found = due(orders, [Progress { marks }, Progress {}, Progress {}])
  expect found[north] == [(120, 450), (150, 90), (200, 0)]
}

const upper = 0
const middle = 1
const left = 2
const right = 3
const side = 4

// Each order is a channel, a flow, a start and an end. Each report is a gate, and then its mark.
fn due_in_forks(
  orders: [(Int, Int, Int, Int)],
  reports: [(Int, Int, Int, Int)],
) -> List<List<(Int, Int)>> {
  var gates = List.filled(forks().channels.size, Progress {})
  for (gate, planned, at, setting) in reports {
    gates[gate].marks.push(Mark { planned, at, setting })
  }

  placed = orders.map(((channel, flow, start, end)) => Order { channel, flow, start, end })
  slots = plan(forks(), demand.needs(forks(), placed), gates)
  slots.map(of_gate => of_gate.map(slot => (slot.due, slot.setting)))
}

test "a raising or a lowering follows the extra water, as an opening or a closing does" {
  orders = [(left, 4, 0, 200), (left, 6, 50, 100), (side, 3, 40, 110)]
  expect due_in_forks(orders, [(middle, 0, 0, 4), (middle, 50, 30, 10)])[left]
    == [(0, 4), (40, 10), (100, 4), (200, 0)]
  expect due_in_forks(orders, [
    (middle, 0, 0, 4),
    (middle, 50, 50, 10),
    (middle, 100, 120, 4),
  ])[left] == [(0, 4), (50, 10), (110, 4), (200, 0)]
}

test "a closing waits for the last of the extra water, though there's a gap in it" {
  orders = [(left, 10, 0, 100), (side, 3, 110, 120)]
  found = due_in_forks(orders, [(middle, 0, 0, 10), (middle, 100, 150, 0)])
  expect found[left] == [(0, 10), (120, 0)] and found[side] == [(110, 3), (120, 0)]
}

test "a branch that gets none of the extra water keeps its jobs" {
  orders = [(left, 5, 0, 100), (right, 5, 0, 100), (side, 3, 0, 200)]
  found = due_in_forks(orders, [(middle, 0, 0, 10), (middle, 100, 120, 0)])
  expect found[left] == [(0, 5), (120, 0)] and found[right] == [(0, 5), (100, 0)]
}

test "a branch still waits for a late release if the branch before it gets water sooner" {
  orders = [(left, 5, 50, 100), (right, 5, 50, 100), (side, 3, 0, 200)]
  found = due_in_forks(orders, [(upper, 0, 0, 3), (upper, 50, 70, 13), (middle, 50, 50, 10)])
  expect found[left] == [(50, 5), (100, 0)] and found[right] == [(70, 5), (100, 0)]
}

test "a late closing that passes the same water moves nothing, though the next order has begun" {
  orders = [(left, 10, 0, 100), (left, 4, 110, 200)]
  expect due_in_forks(orders, [(middle, 0, 0, 10), (middle, 100, each(105, 150), 0)])[left]
    == [(0, 10), (100, 0), (110, 4), (200, 0)]
}

test "an opening that moves up to the extra water takes the place of the closing before it" {
  orders = [(left, 1, 0, 100), (left, 5, 110, 120), (side, 1, 0, 200)]
  reports = [(middle, 0, 0, 1), (middle, 100, 100, 0), (middle, 110, 100, 5)]
  expect due_in_forks(orders, reports)[left] == [(0, 1), (100, 5), (120, 0)]
}

test "a closing that a late opening has overtaken isn't moved for water that never comes" {
  found = due_in_forks([(left, 10, 0, 100)], [(upper, 0, 130, 10), (middle, 0, 0, 10)])
  expect found[middle] == [(100, 0)] and found[left] == []
}

test "a closing goes by the last of the water, even if the next opening is held up" {
  orders = [(side, 1, 0, 100), (side, 1, 110, 200), (left, 1, 190, 220)]
  found = due_in_forks(orders, [(upper, 0, 0, 1), (upper, 100, 200, 0), (middle, 190, 190, 1)])
  expect found[side] == [(0, 1), (190, 0)]
}

test "a gate that was shut before a late closing above was reported opens again as planned" {
  orders = [(left, 10, 0, 100), (left, 10, 110, 200)]
  reports = [(upper, 0, 0, 10), (upper, 100, 150, 0), (middle, 0, 0, 10), (middle, 100, 100, 0)]
  expect due_in_forks(orders, reports)[middle] == [(110, 10), (200, 0)]
}

test "a handover that needed no job above stays put once the next job there is done" {
  orders = [(left, 10, 0, 50), (right, 10, 50, 100)]
  setting = each(10, 7)
  at_upper = [(upper, 0, 0, setting), (upper, 50, 50, setting)]
  found = due_in_forks(orders, at_upper + [(middle, 0, 0, 10), (middle, 100, 100, 0)])
  expect found[left] == [(0, setting), (50, 0)] and found[right] == [(50, setting), (100, 0)]
}

test "a second early job doesn't take back the early lowering that the gates below have followed" {
  orders = [(left, 2, 0, 100), (left, 1, 110, 120), (right, 1, 0, 120)]
  reports = [(middle, 0, 0, 3), (middle, 100, 80, 1), (middle, 110, 90, 2)]
  expect due_in_forks(orders, reports)[left] == [(0, 2), (80, 0), (90, 1), (120, 0)]
}

test "a closing that's put right later moves the closings below only if the gate was left as it was" {
  expect due_in_chain([[(0, 0, 10), (100, 100, 10), (100, 120, 0)], [], []])[2]
    == [(0, 10), (120, 0)]
  expect due_in_chain([[(0, 0, 10), (100, 100, each(4, 12)), (100, 120, 0)], [], []])[2]
    == [(0, 10), (100, 0)]
}

test "a correcting job that has taken in later steps moves the jobs below as one late report does" {
  orders = [(left, 2, 0, 30), (left, 1, 20, 30), (side, 1, 0, 10)]
  once = [(upper, 0, 0, 3), (upper, 10, 40, 2), (upper, 30, 40, 0)]
  twice = [(upper, 0, 0, 3), (upper, 10, 35, 3), (upper, 30, 40, 0)]
  expect due_in_forks(orders, twice) == due_in_forks(orders, once)
}
