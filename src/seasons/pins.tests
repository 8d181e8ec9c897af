// Orders that are placed or canceled between jobs that were done late or early.
import ../demand { Order }
import ../model
import ../samples
import ./events { apply, change_orders, Event, Round, visit }
import ./inputs { Busy, Few, network_of, Reach, Request }
import ./season { Season }

test "an order or a cancellation doesn't change the course of the water that has already left" (
  busy: Busy,
  rounds: [(Few?, Round); 8],
) {
  set_time_limit(120s)
  var season = busy.season()
  for (other_gate, round) in rounds {
    visit(edit season, (other_gate else 0) % busy.reaches.size, round)
    before = season.course_so_far()
    change_orders(edit season, round)
    expect season.course_so_far() == before
  }
}

test "a gate that was opened again early stays open for late water when the plan is pinned" {
  (upper, middle, side) = (0, 1, 4)
  var season = Season(samples.forks(), orders: [
    Order { channel: side, flow: 5, start: 10, end: 20 },
    Order { channel: 2, flow: 3, start: 40, end: 50 },
  ])
  season.do_next(upper, 10)
  for at in [20, 21] { season.do_next(side, at) }
  season.do_next(upper, 25)
  for gate in [side, middle] { season.do_next(gate, 25) }

  before = season.course_so_far()
  season.place(Order { channel: side, flow: 1, start: 30, end: 31 })
  expect season.course_so_far() == before
}

test "the late water that a gate stays open for doesn't become its own when the plan is pinned" {
  (upper, left, side) = (0, 2, 4)
  var season = Season(samples.forks(), orders: [
    Order { channel: left, flow: 10, start: 10, end: 20 },
    Order { channel: side, flow: 6, start: 20, end: 40 },
  ])
  for at in [10, 25, 26] { season.do_next(upper, at) }
  season.place(Order { channel: side, flow: 1, start: 30, end: 31 })
  expect season.jobs_at(left).map(saved => (saved.job.due, Int(saved.job.setting)))
    == [(30, 10), (40, 4), (45, 0)]
  expect season.state.pins.all().under(("s", left)).values().all(pin => pin.flow == 0)
}

test "however the orders change, none of the water that passes a late or early gate is spilled" (
  busy: Busy,
  other_gate: Few?,
  rounds: [Round; 8],
) {
  set_time_limit(120s)
  var season = busy.season()
  gate = (other_gate else 0) % busy.reaches.size
  for round in rounds {
    visit(edit season, gate, round)
    change_orders(edit season, round)
    expect season.spilled_below(gate, season.as_due(season.horizon())) == 0
  }
}

test "whichever jobs were done early, a new order is met in full" (
  busy: Busy,
  rounds: [(Few?, Round); 4],
  request: Request,
) {
  set_time_limit(120s)
  var season = busy.season()
  for (other_gate, round) in rounds {
    visit(edit season, (other_gate else 0) % busy.reaches.size, round)
    change_orders(edit season, round)
  }

  position = season.state.orders.size()
  season.order(request)
  wish = season.wishes().get(position) else return
  season.work_until(season.horizon())
  modeled = season.so_far()
  expect model.granted(modeled, season.wishes())[position] == wish.flow * (wish.end - wish.start)
}

test "after any muddle, an order that follows the others is met in full" (
  first: Reach,
  others: List<Reach>,
  requests: [Request; 3],
  events: List<Event>,
) {
  var season = Season(network_of([first] + others))
  for request in requests { season.order(request) }

  for event in events { _ = apply(edit season, event) }

  season.expect_next_order_to_be_met()
}
