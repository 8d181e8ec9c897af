// Raising a gate that was left too low.
import ../model
import ../planning { SavedJob }
import ./events { apply, change_orders, Round, visit }
import ./inputs { Busy, Few, Request }
import ./mishaps { after_blunder, after_lapse, after_tangle, Blunder, Lapse, Tangle }
import ./season { Season }

// Asks for the gate to be raised, and expects the setting that it would have had. Returns whether
// that got it a job.
fn Season.raise_like(edit self, gate: Size, as_asked: Season) -> Bool {
  due = @now + 1
  wanted = as_asked.settings().last_where(it => it.gate == gate and it.at <= due)?.flow else 0
  is_low = wanted > @standing(gate) and @jobs_at(gate).all(saved => saved.job.due > due)
  raised = @raise(gate).map(job => (job.due, Int(job.setting)))

  // A gate that's held for late water may stand anywhere that takes the same water. Where that is
  // depends on the jobs that it would have had in between.
  had_more_jobs = as_asked.settings().count(it => it.gate == gate and it.at <= due)
    > @state.adjustments.all().values().count(made => made.job.gate == gate)
  if (is_low or raised is not none) and had_more_jobs and @state.late_water.size() > 0 {
    expect raised?.0 == due
    return true
  }

  expect raised == if is_low { some((due, wanted)) } else { none }
  is_low
}

// Raises the gate, and expects all to be from then on as if it had been set as asked.
fn Season.expect_to_recover(edit self, gate: Size, as_asked: Season) {
  if not @raise_like(gate, as_asked) { return }

  // Water that comes early goes to whichever branch is listed first, so it only mustn't spill.
  expect @still_to_spill(gate) <= as_asked.still_to_spill(gate)
  low = planning.marks_by_gate(@state, "s", @network)[gate].last() else panic("it was set low")
  release = max(@now + 1 - @network.minutes_to_gate(gate), low.planned)

  // The gates below have their jobs at once, and still have once the new one is reported.
  right = as_asked.as_due()
  for until in [@now, @horizon()] {
    @work_until(until)
    for below, taken in @as_due().taken {
      from = release + @network.minutes_to_gate(below)
      if @is_below(below, gate) { expect taken[from..] == right.taken[below][from..] }
    }
  }
}

// Raises the gate, and expects it to pass as much as if it had been set as asked, and none to
// spill. With other jobs out of time too, the branches below may share that differently.
fn Season.expect_same_water(edit self, gate: Size, as_asked: Season) {
  if not @raise_like(gate, as_asked) { return }
  (taken, wanted) = (@as_due().taken[gate], as_asked.as_due().taken[gate])
  expect taken[@now + 1..] == wanted[@now + 1..]
  expect @still_to_spill(gate) <= as_asked.still_to_spill(gate)
}

// Whether a gate stands too low for its orders next minute, while water spills there. That leaves
// out a gate whose orders are cut off by a job that was done early, or wait for one that's overdue.
fn Season.is_starved(self, gate: Size) -> Bool {
  (channels, next) = (@network.channels, @now + 1)
  parent = channels[gate].parent else return false
  if model.inflow_needed(channels, @wishes(), gate, next) <= @standing(gate) { return false }
  spilled = [next, next + 1].map(until => model.run(channels, @settings(), until).spilled[parent])
  release = next - @network.minutes_to_gate(gate)
  spilled[0] < spilled[1]
    and @state.jobs.all().values().all(job => job.due > @now)
    and @state.adjustments.all().values().all(made => {
      made.job.gate != gate or made.job.planned <= release or made.at >= made.job.due
    })
}

// Does every job on time. In between, any gate that's starved has to be one that can be raised.
fn Season.expect_none_stuck_low(take self) {
  for minutes in [0, 1, 2, 4, 8] {
    @work_until(@now + minutes)
    for gate in 1..@network.channels.size {
      if not @is_starved(gate) or @jobs_at(gate).any(it => it.job.due <= @now + 1) { continue }
      var raised = copy self
      expect raised.raise(gate) is not none
    }
  }
}

test "once a gate is raised, the water goes where it would have if it had been set as asked" (
  busy: Busy,
  blunder: Blunder,
) {
  set_time_limit(120s)
  for gate in 0..3 {
    (season, as_asked) = after_blunder(busy.season(), gate, blunder) else continue
    var raised = copy season
    raised.expect_to_recover(gate, as_asked)
  }
}

test "a gate that's set low after a late closing above is raised to what it would have had" (
  busy: Busy,
  lapse: Lapse,
  blunder: Blunder,
) {
  set_time_limit(120s)
  late = after_lapse(busy.season(), 0, lapse) else return
  for gate in 1..3 {
    (season, as_asked) = after_blunder(late, gate, Blunder { ..blunder, after: 0 }) else continue
    var raised = copy season

    // The gates below an early opening don't move up for late water that a gate above is held open
    // for.
    made = planning.marks_by_gate(season.state, "s", season.network)[gate]
    if made.any(mark => mark.planned > season.now + 1 - season.network.minutes_to_gate(gate)) {
      _ = raised.raise_like(gate, as_asked)
    } else {
      raised.expect_same_water(gate, as_asked)
    }
  }
}

test "a gate is raised just the same if an order has been placed ahead of an early job" (
  busy: Busy,
  blunder: Blunder,
  request: Request,
) {
  set_time_limit(120s)
  for gate in 0..3 {
    (season, as_asked) = after_blunder(busy.season(), gate, blunder) else continue
    var raised = copy season, right = copy as_asked
    raised.order(request)
    right.order(request)
    raised.expect_same_water(gate, right)
  }
}

test "however often a gate is set for one step, the gates below follow what it lets through" (
  busy: Busy,
  lateness: Few,
  visits: [(Few, Few); 4],
) {
  set_time_limit(120s)
  for gate in 0..3 {
    var season = busy.long_season()
    _ = apply(edit season, :take_gate(:pat, gate))

    // A late start runs the claimed jobs together. Each is then done as asked, or lower.
    due = (season.jobs_at(0).first() else return).job.due
    season.do_next(0, due + lateness * 2)
    for (minutes, cut) in visits {
      next = (season.jobs_at(gate).first() else break).job.due
      season.work_until(max(season.now + minutes, next), except: gate)
      SavedJob { id, job } = copy season.jobs_at(gate)[0]
      if job.setting < season.standing(gate) { break }
      season.do_job(id, season.now, max(job.setting - cut, season.standing(gate)))
      if season.jobs_at(gate).all(saved => saved.job.due > season.now) {
        expect season.still_to_spill(gate) == 0
      }
    }
  }
}

test "a raise adds no job in the past, and an order in the same minute is met in full" (
  busy: Busy,
  blunder: Blunder,
  rounds: [(Few, Few, Round); 2],
  request: Request,
) {
  set_time_limit(120s)
  for gate in 0..2 {
    var season = (after_blunder(busy.long_season(), gate, blunder) else continue).0
    for (pick, minutes, round) in rounds {
      visit(edit season, gate + 1 + pick % 4, round)
      change_orders(edit season, round)
      season.work_until(season.now + minutes, except: gate)
    }

    if season.raise(gate) is none { continue }
    expect season.state.jobs.all().values().all(job => job.due > season.now)

    position = season.state.orders.size()
    season.order(Request { ..request, notice: 0 })
    expect (season.finish().get(position) else continue)
      == season.wishes()[position].flow * (1 + request.length * 2)
  }
}

test "a gate that's too low for its orders can be raised, if their water is spilling there" (
  busy: Busy,
  tangle: Tangle,
  blunders: [(Few, Blunder); 3],
) {
  set_time_limit(120s)
  for gate in 1..3 {
    (after_tangle(busy.long_season(), gate, tangle) else continue).0.expect_none_stuck_low()
  }

  // A gate may also be left short by the low settings of those above it and beside it.
  var season = busy.long_season()
  for (gate, blunder) in blunders {
    on_time = Blunder { ..blunder, slip: 0 }
    season = (after_blunder(season, gate % 4, on_time) else continue).0
  }

  season.expect_none_stuck_low()
}
