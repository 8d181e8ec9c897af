// Gates that are opened again, or kept open, after a late closing or lowering above.
import ../demand { Order, OverCapacity }
import ../late_water { Share }
import ../model { Setting }
import ../planning { SavedJob }
import ./events { apply_and_check, change_orders, Event, Round, visit }
import ./inputs { Busy, Few, network_of, reach, Request }
import ./mishaps { after_lapse, Lapse, overlook, overlook_job }
import ./season { end_of_season, Season, start_of_season }

fn Season.expect_late_water_to_be_caught(self, lapse: Lapse) {
  for gate in 0..3 {
    var season = after_lapse(self, gate, lapse) else continue
    spilled = season.spilled_below(gate, season.so_far())
    season.work_until(season.horizon())
    expect season.spilled_below(gate, season.so_far()) == spilled and season.state.jobs.size() == 0
  }
}

// Returns this season as it would be if no gate were opened for late water, except for its orders.
fn Season.without_late_water(self) -> Season {
  var season = copy self
  for key in @state.late_water.all().keys() {
    _ = season.state.late_water.update(key, late => late.shares = late.shares.map(_ => Share {}))
  }

  // Releasing a job replans.
  if @state.jobs.all().keys().first() is some((_, id)) {
    season.take_job("olly", id)
    season.give_up("meg", id)
  }

  season
}

fn Season.expect_jobs_to_stay(self, lapse: Lapse) {
  for gate in 0..3 {
    var season = after_lapse(self, gate, Lapse { ..lapse, report_delay: none }) else continue
    planned = season.settings().sorted_by(it => (it.gate, it.at))
    season.work_until(season.horizon())
    expect season.settings().sorted_by(it => (it.gate, it.at)) == planned
  }
}

fn Season.expect_late_water_to_keep_course(
  self,
  late_gate: Size,
  lapse: Lapse,
  rounds: [(Few, Few, Round)],
) {
  var season = after_lapse(self, late_gate, lapse) else return
  for (minutes, gate, round) in rounds {
    season.work_until(season.now + minutes / 2)
    visit(edit season, gate % @network.channels.size, round)
    before = season.course_so_far()
    change_orders(edit season, round)
    expect season.course_so_far() == before
  }
}

// Orders water for each other wetland, to leave as one order's stops.
fn Season.hand_over(edit self, pick: Few, flow: Few) {
  orders = @state.orders.all().values()
  ending = orders.get(pick % max(orders.size, 1)) else return
  for channel in 0..@network.channels.size {
    if channel == ending.channel or @network.channels[channel].wetland is none { continue }
    order = Order { channel, flow: 1 + flow, start: ending.end, end: ending.end + 12 }
    @place(order) catch OverCapacity(_) {}
  }
}

test "once a late closing or lowering is reported, nothing more is spilled below it" (
  busy: Busy,
  lapse: Lapse,
) {
  set_time_limit(120s)
  busy.season().expect_late_water_to_be_caught(lapse)
}

test "a gate doesn't take one late job's water while it waits for the next one's" {
  network = network_of([
    reach(travel: 3),
    reach(parent: 0),
    reach(parent: 0),
    reach(parent: 1),
    reach(parent: 1),
    reach(parent: 0),
  ])

  season = Season(network, now: start_of_season, orders: [
    Order { channel: 3, flow: 1, start: 27, end: 38 },
    Order { channel: 2, flow: 1, start: 21, end: 26 },
    Order { channel: 2, flow: 1, start: 21, end: 26 },
    Order { channel: 4, flow: 1, start: 27, end: 28 },
    Order { channel: 2, flow: 5, start: 21, end: 28 },
    Order { channel: 2, flow: 1, start: 25, end: 26 },
  ])

  season.expect_late_water_to_be_caught(Lapse {
    earlier_lowerings: 0,
    lateness: 4,
    report_delay: 1,
  })
}

test "a gate that an overrun kept low is opened further for the next late job's water" {
  network = network_of([
    reach(),
    reach(parent: 0),
    reach(parent: 0),
    reach(parent: 0),
    reach(parent: 0),
    reach(parent: 0),
  ])

  var season = Season(network, now: start_of_season, orders: [
    Order { channel: 1, flow: 1, start: 25, end: 26 },
    Order { channel: 1, flow: 1, start: 25, end: 26 },
    Order { channel: 1, flow: 1, start: 25, end: 26 },
    Order { channel: 1, flow: 1, start: 25, end: 26 },
    Order { channel: 1, flow: 5, start: 35, end: 36 },
    Order { channel: 1, flow: 1, start: 27, end: 28 },
  ])

  season.now = end_of_season
  season.slip_jobs(0, [10, 1])
  season.slip_jobs(1, [0])
  season.slip_jobs(0, [1])
  expect season.spilled_below(0, season.as_due()) == 0
}

test "opening a gate again takes no water from any order, and goes no higher than it stood" (
  busy: Busy,
  lapse: Lapse,
) {
  set_time_limit(120s)
  for gate in 0..3 {
    var season = busy.season()
    (late, at) = overlook(edit season, gate, lapse) else continue
    season.do_job(late.id, at, late.job.setting)

    without = season.without_late_water()
    granted = model.granted(season.as_due(), season.wishes())
    for i, least in model.granted(without.as_due(), season.wishes()) { expect granted[i] >= least }

    for job in season.state.jobs.all().values() {
      before = late.job.planned - 1 + season.network.minutes_to_gate(job.gate)
      stood = model.inflow_needed(season.network.channels, season.wishes(), job.gate, before)
      usual =
        without.settings(earliest: 0).last_where(it => it.gate == job.gate and it.at <= job.due)
      expect job.setting <= max(stood, usual?.flow else 0)
    }
  }
}

test "the jobs for late water stay as they are while they're done on time" (
  busy: Busy,
  lapse: Lapse,
) {
  set_time_limit(120s)
  busy.season().expect_jobs_to_stay(lapse)
}

test "a gate isn't sent back for minutes that have gone, once its neighbor has been shut again" {
  network = network_of([
    reach(),
    reach(parent: 0, travel: 4),
    reach(parent: 0),
    reach(parent: 0),
    reach(parent: 1),
    reach(parent: 1, loss: 1),
  ])

  season = Season(network, now: start_of_season, orders: [
    Order { channel: 2, flow: 1, start: 33, end: 38 },
    Order { channel: 5, flow: 1, start: 21, end: 32 },
    Order { channel: 2, flow: 5, start: 35, end: 40 },
    Order { channel: 2, flow: 1, start: 35, end: 36 },
    Order { channel: 2, flow: 1, start: 21, end: 22 },
    Order { channel: 4, flow: 5, start: 31, end: 32 },
  ])

  season.expect_jobs_to_stay(Lapse { earlier_lowerings: 0, lateness: 2, report_delay: none })
}

test "an order or a cancellation doesn't change the course of late water" (
  busy: Busy,
  lapse: Lapse,
  pick: Few?,
  rounds: [(Few, Few, Round); 4],
) {
  set_time_limit(120s)
  busy.season().expect_late_water_to_keep_course((pick else 0) % 3, lapse, rounds)
}

test "late water isn't forgotten while a gate stays open after it, for some more" {
  network = network_of([
    reach(travel: 3),
    reach(parent: 0, travel: 6),
    reach(parent: 1, travel: 6),
    reach(parent: 1),
    reach(parent: 0),
    reach(parent: 2),
  ])

  season = Season(network, now: start_of_season, orders: [
    Order { channel: 3, flow: 1, start: 25, end: 26 },
    Order { channel: 3, flow: 1, start: 21, end: 26 },
    Order { channel: 3, flow: 1, start: 31, end: 36 },
    Order { channel: 3, flow: 1, start: 35, end: 40 },
    Order { channel: 5, flow: 1, start: 33, end: 42 },
    Order { channel: 3, flow: 1, start: 21, end: 26 },
  ])

  rounds: List<(Few, Few, Round)> = [(1, 3, 4, 3), (1, 2, 2, 0), (0, 3, 3, 0), (0, 3, 0, 0)].map(
    ((gate, jobs, notice, length)) => {
      request = Request { wetland: 0, flow: 0, notice, length }
      (Few(6), Few(gate), Round { jobs, minutes_apart: 1, request, canceled: none })
    }
  )

  lapse = Lapse { earlier_lowerings: 0, lateness: 0, report_delay: 5 }
  season.expect_late_water_to_keep_course(1, lapse, rounds)
}

test "whatever follows a late closing, the jobs make sense and a later order is met in full" (
  busy: Busy,
  lapse: Lapse,
  pick: Few?,
  events: List<Event>,
) {
  set_time_limit(120s)
  var season = after_lapse(busy.season(), (pick else 0) % 3, lapse) else return
  for event in events { apply_and_check(edit season, event) }

  season.expect_to_match_model()
  season.expect_next_order_to_be_met()
}

test "after a late, low setting, no gate is corrected below its share of the earlier water" (
  busy: Busy,
  lapse: Lapse,
  eighths: Few,
) {
  set_time_limit(120s)
  var fresh = busy.season()
  (channels, wishes) = (fresh.network.channels, fresh.wishes())
  for late in fresh.jobs_at(0).first_items(5) {
    var season = copy fresh
    at = overlook_job(edit season, late.job, lapse)
    season.do_job(late.id, at, min(season.standing(0), late.job.setting) * eighths / 8)

    // Only that job is late, so any that fell due before its report came in were done on time.
    while copy season.jobs_at(0).first() is some(next) and next.job.due < season.now {
      season.do_job(next.id, next.job.due, next.job.setting)
    }

    settings = season.settings()
    course = model.run(channels, settings, end_of_season)
    so_far = model.run(channels, settings, season.now)

    // Nothing more spills, except where a gate that stood too far open took more than its share.
    for gate, taken in course.taken {
      travel = season.network.minutes_to_gate(gate)
      share = model.inflow_needed(channels, wishes, gate, late.job.planned - 1 + travel)
      if taken[late.job.planned + travel..at + travel].all(flow => flow <= share) {
        expect course.spilled[gate] == so_far.spilled[gate]
      }
    }

    for gate in 1..channels.size {
      travel = season.network.minutes_to_gate(gate)
      if not late.job.planned <= season.now - travel < at { continue }

      // Leaving it at its share would get it no more of the water that's reaching it now.
      needs = [late.job.planned - 1 + travel, season.now].map(
        minute => model.inflow_needed(channels, wishes, gate, minute)
      )
      share = Setting {
        gate,
        at: season.now,
        flow: min(season.standing(gate), min(needs[0], needs[1])),
      }

      expect model.run(channels, settings + [share], season.now + 1).taken[gate][season.now]
        <= course.taken[gate][season.now]
    }
  }
}

test "late water adds no jobs while no gate below has got ahead of it, or has to be raised" (
  busy: Busy,
  visits: [(Few, Few?); 6],
) {
  var season = busy.season()
  for (lateness, cut) in visits {
    SavedJob { id, job } = copy season.jobs_at(0).first() else break
    season.now = max(season.now, job.due + lateness)
    season.do_job(id, season.now, max(job.setting - (cut else 0), 0))
    if season.state.late_water.all().values().any(late => late.overran is not none) { return }
    expect season.settings().sorted_by(it => it.gate)
      == season.without_late_water().settings().sorted_by(it => it.gate)
  }
}

test "an opening that's turned down isn't asked for again, and its water is forgotten in the end" (
  busy: Busy,
  lapse: Lapse,
) {
  set_time_limit(120s)
  var season = after_lapse(busy.season(), 0, lapse) else return
  for gate in 1..busy.reaches.size {
    SavedJob { id, job } = copy season.jobs_at(gate).first() else continue
    standing = season.standing(gate)
    if job.detour?.is_extra != true or job.setting < standing { continue }
    season.do_job(id, season.now, standing)
    expect not season.jobs_at(gate)
      .any(it => it.job.detour?.is_extra == true and it.job.setting > standing)
  }

  season.work_until(season.horizon())
  season.expect_next_order_to_be_met()
  expect season.state.late_water.size() == 0
}

test "if one lowering is late, but holds up no job at its gate, no order below it is short" (
  busy: Busy,
  handover: (Few, Few)?,
  lapse: Lapse,
) {
  set_time_limit(120s)
  for gate in 0..3 {
    var season = busy.season()
    if handover is some((pick, flow)) { season.hand_over(pick, flow) }
    jobs = season.jobs_at(gate).map(saved => saved.job)
    (late, at) = overlook(edit season, gate, lapse) else continue
    if jobs.any(job => late.job.due < job.due < at) { continue }
    season.do_job(late.id, at, late.job.setting)

    // The gate's next jobs were done on time too, if they fell due before the report came in.
    while copy season.jobs_at(gate).first() is some(next) and next.job.due < season.now {
      season.do_job(next.id, next.job.due, next.job.setting)
    }

    granted = season.finish()
    for position, wish in season.wishes() {
      if season.is_below(wish.channel, gate) {
        expect granted[position] == wish.flow * (wish.end - wish.start)
      }
    }
  }
}
