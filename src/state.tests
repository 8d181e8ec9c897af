// These tests break each rule in `State.rules` on purpose. The routes never do, so nothing else
// would notice if a rule were weakened or removed.
import ./network { Channel }
import ./samples { marshes, trunk }

fn creek() -> System {
  channel = Channel {
    name: "Creek",
    parent: none,
    travel_minutes: 60,
    loss_percent: 0,
    capacity: 100,
    wetland: "Reeds",
  }

  System { name: "Creek", network: Network { channels: [channel] }, described_at: 0 }
}

const opening = Job { gate: 0, planned: 0, due: 0, setting: 100 }
const closing = Job { gate: 0, planned: 10, due: 10, setting: 0 }

const made = Adjustment {
  number: 0,
  job: Job { ..opening, claimed_by: "olly" },
  at: 5,
  setting: 90,
}

const order = Order { channel: 0, flow: 1, start: 0, end: 1 }

// Returns the rule that stops `user_id` from making this edit to a State that has the system "s".
// Meg is its manager, Olly has claimed the jobs "held" and "next", and has reported "done".
fn broken_rule(user_id: Str, make_edit: fn(edit State)) -> Text? {
  var before = State {}
  before.systems.insert("s", creek())
  before.orders.insert(("s", "placed"), order)
  before.jobs.insert(("s", "held"), Job { ..opening, claimed_by: "olly" })
  before.jobs.insert(("s", "next"), Job { ..opening, planned: 5, due: 5, claimed_by: "olly" })
  before.jobs.insert(("s", "closing"), closing)
  before.adjustments.insert(("s", "done"), made)
  role = if user_id == "meg" { manager_role } else { 0 }
  var after = copy before, tx = saved_state.fake_tx(user_id, Moment.epoch(), role)
  make_edit(edit after)
  saved_state.run_rules(before, after, edit tx)
  "{(try tx.broken_rule).text()}"
}

fn is_allowed(user_id: Str, make_edit: fn(edit State)) -> Bool {
  broken_rule(user_id, make_edit) is none
}

test "a system is never altered" {
  expect not is_allowed("meg", state => state.systems.remove("s"))
  expect not is_allowed("meg", state => state.systems.put("s", System { ..creek(), name: "Other" }))
}

test "there are at most 1,000 systems" {
  expect is_allowed("meg", state => for i in 1..1_000 { state.systems.insert("{i}", creek()) })
  expect not is_allowed("meg", state => for i in 0..1_000 { state.systems.insert("{i}", creek()) })
}

test "only a manager orders water" {
  expect is_allowed("meg", state => state.orders.insert(("s", "o"), order))
  expect not is_allowed("olly", state => state.orders.insert(("s", "o"), order))
}

test "an order is for one of its system's wetlands" {
  (system_id, channel) = each(("s", 1), ("nowhere", 0), ("marshes", trunk))
  expect broken_rule("meg", state => {
    state.systems.insert("marshes", System { ..creek(), network: marshes() })
    state.orders.insert((system_id, "o"), Order { ..order, channel, end: 0 })
  }) == "an order is for one of its system's wetlands"
}

test "a system's orders fit its channels" {
  rule = "a system's orders fit its channels"
  full = Order { ..order, flow: 100 }
  expect broken_rule("meg", state => state.orders.insert(("s", "o"), full)) == rule
  expect broken_rule("meg", state => state.orders.put(("s", "placed"), Order { ..full, flow: 101 }))
    == rule
  expect is_allowed("meg", state => state.orders.put(("s", "placed"), full))
  expect is_allowed("meg", state => state.orders.insert(("s", "o"), Order {
    ..full,
    start: 1,
    end: 2,
  }))

  expect is_allowed("meg", state => {
    state.systems.insert("other", creek())
    state.orders.insert(("other", "o"), full)
  })
}

test "no job asks for more than its channel can carry" {
  expect is_allowed("meg", state => state.jobs.insert(("s", "j"), opening))
  expect not is_allowed("meg", state => state.jobs.insert(("s", "j"), Job {
    ..opening,
    setting: 101,
  }))
}

test "nobody takes a job that's someone else's" {
  pats = Job { ..opening, claimed_by: "pat" }
  expect is_allowed("pat", state => state.jobs.insert(("s", "j"), pats))
  expect not is_allowed("olly", state => state.jobs.insert(("s", "j"), pats))
  expect not is_allowed("pat", state => state.jobs.put(("s", "held"), pats))
  expect not is_allowed("pat", state => state.jobs.remove(("s", "held")))
  expect not is_allowed("pat", state => state.jobs.put(("s", "held"), opening))
  expect is_allowed(each("olly", "meg"), state => state.jobs.put(("s", "held"), opening))
}

test "an adjustment that has been made is never altered" {
  expect not is_allowed("meg", state => state.adjustments.remove(("s", "done")))
  expect not is_allowed("meg", state => state.adjustments.put(("s", "done"), Adjustment {
    ..made,
    at: 6,
  }))
}

fn report_held(edit state: State) {
  state.jobs.remove(("s", "held"))
  state.adjustments.insert(("s", "held"), Adjustment { ..made, number: 1 })
}

test "a job is reported once, by the operator who claimed it" {
  expect is_allowed("olly", report_held) and not is_allowed("meg", report_held)
  expect not is_allowed("olly", state => state.adjustments.insert(("s", "held"), Adjustment {
    ..made,
    number: 1,
  }))
}

test "a report is put right by its operator or a manager" {
  expect is_allowed(each("olly", "meg"), state => state.corrections.put(("s", "done"), 9))
  expect not is_allowed("pat", state => state.corrections.put(("s", "done"), 9))
  expect not is_allowed("meg", state => state.corrections.put(("s", "held"), 9))
}

const claim_rule = "a claim lasts until its job is reported or released"

// Replanning could lose a claim by withdrawing its job, or by writing the job afresh.
fn drop_next(edit state: State, is_withdrawn: Bool) {
  if is_withdrawn {
    state.jobs.remove(("s", "next"))
  } else {
    _ = state.jobs.update(("s", "next"), job => { job.claimed_by = none })
  }
}

test "a job that's released may be withdrawn in the same change" {
  expect is_allowed(each("olly", "meg"), state => drop_next(edit state, is_withdrawn: true))
}

test "an order or a cancellation doesn't drop a claimed job" {
  (id, is_withdrawn) = (each("new", "placed"), each(true, false))
  expect broken_rule("meg", state => {
    state.orders.put(("s", id), Order { ..order, end: 0, is_canceled: true })
    drop_next(edit state, is_withdrawn)
  }) == claim_rule
}

test "reporting or releasing one job doesn't drop another, even the same operator's" {
  is_withdrawn = each(true, false)
  expect broken_rule("olly", state => {
    report_held(edit state)
    drop_next(edit state, is_withdrawn)
  }) == claim_rule

  expect broken_rule(each("olly", "meg"), state => {
    state.jobs.put(("s", "held"), opening)
    drop_next(edit state, is_withdrawn)
  }) == claim_rule
}
