// Making up a shortfall.
import ../demand { Order }
import ../forecast { outlooks }
import ./events { apply_and_check, Errand, Event }
import ./inputs { Busy, Few, network_of, reach }
import ./mishaps { after_blunder, after_lapse, Blunder, Lapse }
import ./season { Season, start_of_season }

fn Season.expect_to_make_up(take self, pick: Few, flow: Few?, is_caught_up: Bool) {
  without = copy self
  var season = self
  if not season.make_up(pick, flow) { return }
  wish = season.wishes()[without.state.orders.size()]
  expected = outlooks(season.state, "s", season.now)
  for id, before in outlooks(without.state, "s", season.now) {
    expect (expected.get(id)?.expected else 0) >= before.expected
  }

  granted = season.finish()
  expect granted.last() == wish.flow * (wish.end - wish.start)

  // An overdue job can't be done when it's due any more.
  if not is_caught_up { return }
  for position, least in without.finish() { expect granted[position] >= least }
}

test "after any muddle, a make-up is met in full and no other order gets less" (
  busy: Busy,
  lapse: Lapse?,
  blunder: (Few, Blunder),
  events: List<Event>,
  pick: Few,
  flow: Few?,
  is_caught_up: Bool,
) {
  set_time_limit(120s)
  fresh = busy.season()
  late = if lapse is some(it) { after_lapse(fresh, 0, it) else fresh } else { fresh }
  var season = after_blunder(late, blunder.0 % 3, blunder.1)?.0 else late
  for event in events.first_items(12) { apply_and_check(edit season, event) }

  if is_caught_up { season.work_until(season.now) }
  season.expect_to_make_up(pick, flow, is_caught_up)
}

test "a make-up that pins the plan doesn't stop a gate from waiting for late water" {
  network = network_of([
    reach(travel: 5),
    reach(parent: 0, travel: 1),
    reach(parent: 1, travel: 1),
    reach(parent: 0),
    reach(parent: 2),
    reach(parent: 0),
  ])

  fresh = Season(network, now: start_of_season, orders: [
    Order { channel: 4, flow: 1, start: 21, end: 34 },
    Order { channel: 3, flow: 1, start: 29, end: 40 },
    Order { channel: 3, flow: 1, start: 21, end: 22 },
    Order { channel: 3, flow: 1, start: 21, end: 22 },
    Order { channel: 3, flow: 1, start: 21, end: 22 },
    Order { channel: 3, flow: 1, start: 21, end: 22 },
  ])

  lapse = Lapse { earlier_lowerings: 1, lateness: 1, report_delay: none }
  var season = after_lapse(fresh, 0, lapse) else panic("the first gate has two lowerings")
  for (gate, minutes_ago, setting) in [(2, 1, none), (0, 0, none), (1, 1, Few.of(1))] {
    apply_and_check(edit season, :report(:olly, Errand { gate, minutes_ago, setting }))
  }

  season.work_until(season.now)
  season.expect_to_make_up(0, none, is_caught_up: true)
}
