// These tests put generated systems through generated seasons, and compare them with the model.
import server/saved_state
import ./demand { Order, OverCapacity }
import ./model { Setting, Wish }
import ./network { Channel, Network }
import ./state { manager_role, System }
import ./water { Fate }

// The numbers are small, so that orders overlap, tie and fill their channels.
type Few = Int where 0 <= it <= 7
data Reach { parent: Few, travel: Few, loss: Few, capacity: Few }
data Request { wetland: Few, flow: Few, notice: Few, length: Few }
data Report { gate: Few, minutes_ago: Few, setting: Few? }  // With none, it's set as asked.

type Event =
  | order(Request)
  | cancel(Few)
  | take_job(Few)
  | give_up(Few)
  | report(Report)
  | wait(Few)

type Season { state: State, network: Network, now: Minute = 0, changes: Int = 0 }

fn Season.new(first: Reach, others: [Reach]) -> Season {
  var channels = List<Channel>()
  for position, reach in [first] + others.first_items(5) {
    parent: Size? = if position == 0 { none } else { reach.parent % position }
    if parent is some(above) { channels[above].wetland = none }
    channels.push(Channel {
      name: "c{position}",
      parent,
      travel_minutes: reach.travel,
      loss_percent: network.Percent.units(reach.loss * 525),
      capacity: 40 + reach.capacity * 20,
      wetland: "w{position}",
    })
  }

  var season = Season { state: State {}, network: Network { channels } }
  season.state.systems.insert("s", System { name: "s", network: season.network, described_at: 0 })
  season
}

// Fake changes at the same moment make the same ids, so each gets a millisecond of its own.
fn Season.tx(edit self) -> saved_state.Tx {
  @changes += 1
  saved_state.fake_tx("meg", Moment.from_ms(@now * 60_000 + @changes), manager_role)
}

fn Season.wish(self, order: Order) -> Wish {
  var travel = 0, position: Size? = order.channel
  while position is some(here) {
    travel += @network.channels[here].travel_minutes
    position = @network.channels[here].parent
  }

  Wish {
    channel: order.channel,
    flow: order.flow,
    start: order.start + travel,
    end: order.end + travel,
  }
}

fn Season.wishes(self) -> List<Wish> { @state.orders.all().values().map(order => @wish(order)) }

// A time by which all of the water has arrived.
fn Season.horizon(self) -> Minute { @now + 120 }

// An order has to be refused just when the model finds a channel overfilled.
fn Season.order(edit self, request: Request) {
  channels = @network.channels
  tips = List.filled_by(channels.size, i => i).filter(i => channels[i].wetland is not none)
  start = @now + 1 + request.notice * 2
  order = Order {
    channel: tips[request.wetland % tips.size],
    flow: 1 + request.flow * 4,
    start,
    end: start + 1 + request.length * 2,
  }

  wishes = @wishes() + [@wish(order)]
  var tx = @tx()
  _ = planning.place_order(edit @state, edit tx, "s", order) catch OverCapacity(over) {
    at = over.at + @network.minutes_to_gate(over.channel)
    expect model.inflow_needed(channels, wishes, over.channel, at) == over.needed
    expect over.needed > channels[over.channel].capacity
    return
  }

  for position, channel in channels {
    for minute in @now..@now + 66 {
      expect model.inflow_needed(channels, wishes, position, minute) <= channel.capacity
    }
  }
}

fn Season.cancel(edit self, pick: Few) {
  orders = @state.orders.all()
    .to_list()
    .filter(((_, order)) => order.end > @now + 1 and not order.is_canceled)
  if orders.is_empty() { return }
  var tx = @tx()
  _ = planning.cancel_order(edit @state, edit tx, "s", orders[pick % orders.size].0.1)
}

fn Season.jobs_at(self, gate: Size) -> List<planning.SavedJob> {
  planning.jobs_by_gate(@state, "s", @network)[gate]
}

fn Season.last_adjusted(self, gate: Size) -> Minute {
  @state.adjustments.all().values().filter(made => made.job.gate == gate).map(made => made.at).max()
    else 0
}

fn Season.do_job(edit self, id: Str, at: Minute, setting: Int) {
  var tx = @tx()
  _ = planning.claim_job(edit @state, tx, "s", id)
  _ = planning.report_job(edit @state, edit tx, "s", id, at, setting)
}

// Does every job that's due by `until`, on time and as asked, or at once if it's overdue.
fn Season.work_until(edit self, until: Minute) {
  loop {
    next =
      @state.jobs.all().to_list().min_by(((_, job)) => (job.due, job.gate, job.planned)) else break
    ((_, id), job) = copy next
    if job.due > until { break }
    @now = max(@now, job.due)
    @do_job(id, @now, job.setting)
  }

  @now = until
}

// Returns the id of a job that was reported or given up.
fn Season.apply(edit self, event: Event) -> Text? {
  ids = @state.jobs.all().keys().map(key => key.1)
  var tx = @tx()
  match event {
    :order(request) => @order(request)
    :cancel(pick) => @cancel(pick)
    :wait(minutes) => @now += minutes
    :take_job(pick) => _ = planning.claim_job(edit @state, tx, "s", try ids.get(pick))
    :give_up(pick) => {
      planning.release_job(edit @state, edit tx, "s", try ids.get(pick))
      return ids[pick]
    }
    :report(report) => {
      gate = report.gate % @network.channels.size
      saved = copy try @jobs_at(gate).first()
      at = max(@now - report.minutes_ago, @last_adjusted(gate))
      @do_job(saved.id, at, report.setting.map(n => n * n * 4) else saved.job.setting)
      return saved.id
    }
  }

  none
}

// Every adjustment that has been made, and then every open job.
fn Season.settings(self) -> List<Setting> {
  made = @state.adjustments.all().values().sorted_by(each => each.number)
  open = @state.jobs.all().values().sorted_by(job => job.planned)
  made.map(each => Setting { gate: each.job.gate, at: each.at, flow: each.setting })
    + open.map(job => Setting { gate: job.gate, at: max(job.due, @now), flow: job.setting })
}

fn Season.expect_to_match_model(self) {
  for until in [@now / 2, @now, @now + 9, @horizon()] {
    modeled = model.run(@network.channels, @settings(), until)
    found = ledger(@state, "s", @now, until)
    expect found.released == modeled.released
    for i, fate in found.channels {
      expect fate == Fate {
        delivered: modeled.delivered[i].sum(),
        lost: modeled.lost[i],
        spilled: modeled.spilled[i],
        traveling: modeled.in_channels[i].sum(),
      }
    }
  }

  by_id = outlooks(@state, "s", @now)
  in_order = @state.orders.all().keys().map(key => by_id.get(key.1) else panic("it has an outlook"))
  so_far = model.run(@network.channels, @settings(), @now)
  in_the_end = model.run(@network.channels, @settings(), @horizon())
  expect in_order.map(outlook => Int(outlook.delivered)) == model.granted(so_far, @wishes())
  expect in_order.map(outlook => Int(outlook.expected)) == model.granted(in_the_end, @wishes())
}

fn Season.expect_workable_jobs(self) {
  for gate, channel in @network.channels {
    jobs = @jobs_at(gate).map(saved => saved.job)
    expect ([@last_adjusted(gate)] + jobs.map(job => job.due)).is_sorted()
    expect jobs.all(job => job.setting <= channel.capacity)

    // No gate is left open.
    expect (@settings().last_where(setting => setting.gate == gate)?.flow else 0) == 0
  }
}

test "whatever happens, the books match the model and the jobs make sense" (
  first: Reach,
  others: List<Reach>,
  requests: [Request; 3],
  events: List<Event>,
) {
  var season = Season(first, others)
  for request in requests { season.order(request) }

  for event in events {
    before = copy season.state
    finished = season.apply(event)
    for (key, made) in before.adjustments.all().to_list() {
      expect season.state.adjustments.get(key) == made
    }

    for (key, job) in before.jobs.all().to_list() {
      if job.claimed_by is not none and finished != key.1 {
        expect season.state.jobs.get(key)?.claimed_by == job.claimed_by
      }
    }

    season.expect_workable_jobs()
  }

  season.expect_to_match_model()
}

test "jobs that are done on time deliver exactly what was ordered" (
  first: Reach,
  others: List<Reach>,
  rounds: List<(Request, Few, Few?)>,
) {
  var season = Season(first, others)
  for (request, minutes, canceled) in rounds {
    season.order(request)
    season.work_until(season.now + minutes)
    if canceled is some(pick) { season.cancel(pick) }
  }

  season.work_until(season.horizon())
  modeled = model.run(season.network.channels, season.settings(), season.now)
  ordered = season.wishes().map(wish => wish.flow * (wish.end - wish.start))
  expect model.granted(modeled, season.wishes()) == ordered
  expect modeled.delivered.sum(flows => flows.sum()) == ordered.sum() and modeled.spilled.sum() == 0
  expect season.state.jobs.size() == 0
}

test "however late, early or low the releases are, the gates below catch all of the water" (
  first: Reach,
  others: List<Reach>,
  requests: [Request; 4],
  slips: [(Few, Few); 8],
) {
  var season = Season(first, others)
  for request in requests { season.order(request) }

  season.now = 200
  for (lateness, cut) in slips {
    saved = copy season.jobs_at(0).first() else break
    at = max(saved.job.due + lateness * 2 - 4, season.last_adjusted(0))
    season.do_job(saved.id, at, max(saved.job.setting - cut * cut, 0))
  }

  for gate in 1..season.network.channels.size {
    while season.jobs_at(gate).first() is some(saved) {
      season.do_job(saved.id, saved.job.due, saved.job.setting)
    }
  }

  expect model.run(season.network.channels, season.settings(), season.now).spilled.sum() == 0
}

test "after any muddle, an order that follows the others is met in full" (
  first: Reach,
  others: List<Reach>,
  requests: [Request; 3],
  events: List<Event>,
) {
  var season = Season(first, others)
  for request in requests { season.order(request) }

  for event in events { _ = season.apply(event) }

  for pick in 0..season.state.orders.size() { season.cancel(0) }
  season.now += 1
  season.order(Request { wetland: 0, flow: 0, notice: 0, length: 7 })
  season.work_until(season.horizon())
  modeled = model.run(season.network.channels, season.settings(), season.now)
  expect model.granted(modeled, season.wishes()).last() == 15
}
