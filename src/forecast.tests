// These tests put generated systems through generated seasons, and compare them with the model.
import ./demand { Order }
import ./model { Setting }
import ./network { max_flow }
import ./planning { SavedJob }
import ./state { Job }
import ./seasons/events { apply, apply_and_check, change_orders, Errand, Event, Round, visit }
import ./seasons/inputs { Busy, Few, Handiwork, network_of, reach, Reach, Request, Slip }
import ./seasons/mishaps { after_blunder, after_lapse, after_tangle, Blunder, Lapse, Tangle }
import ./seasons/season { end_of_season, Season, start_of_season }

test "whatever happens, the books match the model and the jobs make sense" (
  first: Reach,
  others: List<Reach>,
  requests: [Request; 3],
  events: List<Event>,
) {
  var season = Season(network_of([first] + others))
  for request in requests { season.order(request) }

  for event in events { apply_and_check(edit season, event) }

  season.expect_to_match_model()
}

test "jobs that are done on time deliver exactly what was ordered" (
  first: Reach,
  others: List<Reach>,
  rounds: List<(Request, Few, Few?)>,
) {
  set_time_limit(120s)
  var season = Season(network_of([first] + others))
  for (request, minutes, canceled) in rounds {
    season.order(request)
    season.work_until(season.now + minutes)
    if canceled is some(pick) { season.cancel(pick) }
  }

  season.work_until(season.horizon())
  modeled = season.so_far()
  ordered = season.wishes().map(wish => wish.flow * (wish.end - wish.start))
  expect model.granted(modeled, season.wishes()) == ordered
  expect modeled.delivered.sum(flows => flows.sum()) == ordered.sum() and modeled.spilled.sum() == 0
  expect season.state.jobs.size() == 0
}

// Asks for the gate to be raised, and expects the setting that it would have had. Returns whether
// that got it a job.
fn Season.raise_like(edit self, gate: Size, as_asked: Season) -> Bool {
  due = @now + 1
  wanted = as_asked.settings().last_where(it => it.gate == gate and it.at <= due)?.flow else 0
  is_low = wanted > @standing(gate) and @jobs_at(gate).all(saved => saved.job.due > due)
  raised = @raise(gate).map(job => (job.due, Int(job.setting)))

  // A gate that's held for late water may stand anywhere that takes the same water. Where that is
  // depends on the jobs that it would have had in between.
  had_more_jobs = as_asked.settings().count(it => it.gate == gate and it.at <= due)
    > @state.adjustments.all().values().count(made => made.job.gate == gate)
  if (is_low or raised is not none) and had_more_jobs and @state.late_water.size() > 0 {
    expect raised?.0 == due
    return true
  }

  expect raised == if is_low { some((due, wanted)) } else { none }
  is_low
}

// Raises the gate, and expects all to be from then on as if it had been set as asked.
fn Season.expect_to_recover(edit self, gate: Size, as_asked: Season) {
  if not @raise_like(gate, as_asked) { return }

  // Water that comes early goes to whichever branch is listed first, so it only mustn't spill.
  expect @still_to_spill(gate) <= as_asked.still_to_spill(gate)
  low = planning.marks_by_gate(@state, "s", @network)[gate].last() else panic("it was set low")
  release = max(@now + 1 - @network.minutes_to_gate(gate), low.planned)

  // The gates below have their jobs at once, and still have once the new one is reported.
  right = as_asked.as_due()
  for until in [@now, @horizon()] {
    @work_until(until)
    for below, taken in @as_due().taken {
      from = release + @network.minutes_to_gate(below)
      if @is_below(below, gate) { expect taken[from..] == right.taken[below][from..] }
    }
  }
}

test "once a gate is raised, the water goes where it would have if it had been set as asked" (
  busy: Busy,
  blunder: Blunder,
) {
  set_time_limit(120s)
  for gate in 0..3 {
    (season, as_asked) = after_blunder(busy.season(), gate, blunder) else continue
    var raised = copy season
    raised.expect_to_recover(gate, as_asked)
  }
}

test "a gate that's set low after a late closing above is raised to what it would have had" (
  busy: Busy,
  lapse: Lapse,
  blunder: Blunder,
) {
  set_time_limit(120s)
  late = after_lapse(busy.season(), 0, lapse) else return
  for gate in 1..3 {
    (season, as_asked) = after_blunder(late, gate, Blunder { ..blunder, after: 0 }) else continue
    var raised = copy season

    // The gates below an early opening don't move up for late water that a gate above is held open
    // for.
    made = planning.marks_by_gate(season.state, "s", season.network)[gate]
    if made.any(mark => mark.planned > season.now + 1 - season.network.minutes_to_gate(gate)) {
      _ = raised.raise_like(gate, as_asked)
    } else {
      raised.expect_same_water(gate, as_asked)
    }
  }
}

// Raises the gate, and expects it to pass as much as if it had been set as asked, and none to
// spill. With other jobs out of time too, the branches below may share that differently.
fn Season.expect_same_water(edit self, gate: Size, as_asked: Season) {
  if not @raise_like(gate, as_asked) { return }
  (taken, wanted) = (@as_due().taken[gate], as_asked.as_due().taken[gate])
  expect taken[@now + 1..] == wanted[@now + 1..]
  expect @still_to_spill(gate) <= as_asked.still_to_spill(gate)
}

test "a gate is raised just the same if an order has been placed ahead of an early job" (
  busy: Busy,
  blunder: Blunder,
  request: Request,
) {
  set_time_limit(120s)
  for gate in 0..3 {
    (season, as_asked) = after_blunder(busy.season(), gate, blunder) else continue
    var raised = copy season, right = copy as_asked
    raised.order(request)
    right.order(request)
    raised.expect_same_water(gate, right)
  }
}

test "after any muddle, a make-up is met in full and no other order gets less" (
  busy: Busy,
  lapse: Lapse?,
  blunder: (Few, Blunder),
  events: List<Event>,
  pick: Few,
  flow: Few?,
  is_caught_up: Bool,
) {
  set_time_limit(120s)
  fresh = busy.season()
  late = if lapse is some(it) { after_lapse(fresh, 0, it) else fresh } else { fresh }
  var season = after_blunder(late, blunder.0 % 3, blunder.1)?.0 else late
  for event in events.first_items(12) { apply_and_check(edit season, event) }

  if is_caught_up { season.work_until(season.now) }
  season.expect_to_make_up(pick, flow, is_caught_up)
}

test "a make-up that pins the plan doesn't stop a gate from waiting for late water" {
  network = network_of([
    reach(travel: 5),
    reach(parent: 0, travel: 1),
    reach(parent: 1, travel: 1),
    reach(parent: 0),
    reach(parent: 2),
    reach(parent: 0),
  ])

  fresh = Season(network, now: start_of_season, orders: [
    Order { channel: 4, flow: 1, start: 21, end: 34 },
    Order { channel: 3, flow: 1, start: 29, end: 40 },
    Order { channel: 3, flow: 1, start: 21, end: 22 },
    Order { channel: 3, flow: 1, start: 21, end: 22 },
    Order { channel: 3, flow: 1, start: 21, end: 22 },
    Order { channel: 3, flow: 1, start: 21, end: 22 },
  ])

  lapse = Lapse { earlier_lowerings: 1, lateness: 1, report_delay: none }
  var season = after_lapse(fresh, 0, lapse) else panic("the first gate has two lowerings")
  for (gate, minutes_ago, setting) in [(2, 1, none), (0, 0, none), (1, 1, Few.of(1))] {
    apply_and_check(edit season, :report(:olly, Errand { gate, minutes_ago, setting }))
  }

  season.work_until(season.now)
  season.expect_to_make_up(0, none, is_caught_up: true)
}

fn Season.expect_to_make_up(take self, pick: Few, flow: Few?, is_caught_up: Bool) {
  without = copy self
  var season = self
  if not season.make_up(pick, flow) { return }
  wish = season.wishes()[without.state.orders.size()]
  expected = outlooks(season.state, "s", season.now)
  for id, before in outlooks(without.state, "s", season.now) {
    expect (expected.get(id)?.expected else 0) >= before.expected
  }

  granted = season.finish()
  expect granted.last() == wish.flow * (wish.end - wish.start)

  // An overdue job can't be done when it's due any more.
  if not is_caught_up { return }
  for position, least in without.finish() { expect granted[position] >= least }
}

// A gate's next job is done a little late or early, and reported with the wrong setting.
data Typo { after: Few, slip: Slip, minutes_ago: Few, typed: Handiwork, right: Handiwork }

// Two seasons that differ in how the report `id` was typed. `setting` is the right one.
data Twins { mistyped: Season, right: Season, id: Text, setting: Int }

fn Season.mistype(take self, gate: Size, typo: Typo) -> Twins? {
  @work_until(@now + typo.after * 2)
  @work_until(max(@now, (try @jobs_at(gate).first()).job.due + typo.slip / 2), except: gate)
  SavedJob { id, job } = copy try @jobs_at(gate).first()
  at = max(@now - typo.minutes_ago / 2, @last_adjusted(gate))
  (typed, setting) =
    (typo.typed.setting(job, @standing(gate)), typo.right.setting(job, @standing(gate)))
  if typed == setting { return none }
  var right = copy self
  right.do_job(id, at, setting)
  @do_job(id, at, typed)
  Twins { mistyped: self, right, id, setting }
}

test "once a report is put right, no more is spilled below it than if it had been typed right" (
  busy: Busy,
  typo: Typo,
  minutes: Few,
  round: Round?,
) {
  set_time_limit(120s)
  busy.season().expect_correction_to_restore(typo, minutes, round)
}

test "a gate that's open for late water isn't put back to what a mistyped report left it" {
  network = network_of([
    reach(travel: 1),
    reach(parent: 0),
    reach(parent: 0),
    reach(parent: 0),
    reach(parent: 0),
    reach(parent: 0),
  ])

  season = Season(network, now: start_of_season, orders: [
    Order { channel: 1, flow: 1, start: 21, end: 22 },
    Order { channel: 2, flow: 1, start: 21, end: 24 },
    Order { channel: 2, flow: 1, start: 21, end: 28 },
    Order { channel: 1, flow: 1, start: 21, end: 22 },
    Order { channel: 1, flow: 1, start: 21, end: 22 },
    Order { channel: 1, flow: 1, start: 21, end: 22 },
  ])

  typo = Typo { after: 1, slip: 4, minutes_ago: 0, typed: :under(1), right: :as_asked }
  season.expect_correction_to_restore(typo, minutes: 0)
}

fn Season.expect_correction_to_restore(self, typo: Typo, minutes: Few, round: Round? = none) {
  for gate in 0..3 {
    var twins = (copy self).mistype(gate, typo) else continue
    if round is some(it) {
      change_orders(edit twins.right, it)
      change_orders(edit twins.mistyped, it)
    }

    until = twins.right.now + minutes
    if twins.right.jobs_at(gate).any(saved => saved.job.due <= until) { continue }
    twins.right.work_until(until, except: gate)
    twins.mistyped.work_until(until, except: gate)
    twins.mistyped.correct(twins.id, twins.setting)

    // If a gate was shut in between, the branches below it may share the water differently.
    Twins { mistyped, right, .. } = twins
    mistyped.expect_workable_jobs()
    (next, end) = (right.now + 1, end_of_season)
    expect mistyped.as_due(end).spilled[gate] - mistyped.as_due(next).spilled[gate]
      <= right.as_due(end).spilled[gate] - right.as_due(next).spilled[gate]
    expect mistyped.still_to_spill(gate) <= right.still_to_spill(gate)
  }
}

// Returns each gate's open jobs, without their ids.
fn Season.open_jobs(self) -> List<List<Job>> {
  planning.jobs_by_gate(@state, "s", @network).map(jobs => jobs.map(saved => saved.job))
}

fn Season.expect_to_be_like(self, other: Season) {
  expect @open_jobs() == other.open_jobs()
  expect outlooks(@state, "s", @now) == outlooks(other.state, "s", @now)
  for until in [@now, @horizon()] {
    (own, others) = (ledger(@state, "s", @now, until), ledger(other.state, "s", @now, until))
    expect own.released == others.released and own.channels == others.channels
  }
}

test "after any muddle, a report that's put right at once is as if it had been typed right" (
  busy: Busy,
  lapse: Lapse?,
  events: List<Event>,
  claimed: [Bool; 6],
  typo: Typo,
  second_slip: Few?,
) {
  set_time_limit(120s)
  fresh = busy.season()
  var season = if lapse is some(it) { after_lapse(fresh, 0, it) else fresh } else { fresh }
  for event in events.first_items(8) { _ = apply(edit season, event) }

  for gate, is_claimed in claimed {
    if is_claimed { _ = apply(edit season, :take_gate(:pat, Few(gate))) }
  }

  for gate in 0..3 {
    Twins { mistyped, right, id, setting } = (copy season).mistype(gate, typo) else continue
    var corrected = copy mistyped, typed_right = copy right
    if second_slip is some(few) { corrected.correct(id, few * few) }
    corrected.correct(id, setting)
    corrected.expect_to_be_like(typed_right)

    // Nothing is left of the mistake to show later.
    corrected.work_until(right.now + 5)
    typed_right.work_until(right.now + 5)
    corrected.expect_to_be_like(typed_right)
  }
}

// Claimed jobs are done as asked, whenever they're due. The orders then change once or twice, with
// some minutes after each change, before the reports come in.
data Backlog { after: Few, visits: [(Few?, Few); 3], changes: [(Round, Few); 2], size: Few }

// The smallest order there is, to start next minute.
const small_order = Round {
  jobs: 0,
  minutes_apart: 0,
  request: Request { wetland: 0, flow: 0, notice: 0, length: 0 },
  canceled: none,
}

// A job that has been done, but may not have been reported.
data Work { id: Text, at: Minute, setting: Int }

fn Season.asks_for(self, work: Work) -> Bool {
  @state.jobs.get(("s", work.id)) is some(job) and job.setting == work.setting
}

// Returns the work, which could have been reported as it was done.
fn Season.fall_behind(edit self, backlog: Backlog) -> List<Work> {
  @work_until(@now + backlog.after)
  for gate in 0..3 { _ = apply(edit self, :take_gate(:olly, gate)) }

  var prompt = copy self, done = List<Work>()
  for (gate, minutes) in backlog.visits.first_items(1 + backlog.size % 3) {
    SavedJob { id, job } = copy prompt.jobs_at((gate else 0) % 3).first() else continue

    // Until a report comes in, the other operators can't know how it changes their jobs.
    first = @jobs_at(job.gate).first_where(saved => done.all(work => work.id != saved.id))
    if first?.id != id or first?.job.setting != job.setting { continue }
    prompt.do_job(id, prompt.now, job.setting)
    done.push(Work { id, at: prompt.now, setting: job.setting })
    prompt.now += minutes % 3
  }

  @now = prompt.now
  done
}

test "water that has left takes one course, whether its reports come before or after the orders" (
  busy: Busy,
  backlog: Backlog,
) {
  set_time_limit(120s)
  busy.season().expect_one_course(backlog)
}

test "a gate's earlier job in the minute of a change stays ahead of one that's backdated" {
  network = network_of([
    reach(),
    reach(parent: 0),
    reach(parent: 0),
    reach(parent: 0),
    reach(parent: 0),
    reach(parent: 0),
  ])

  season = Season(network, now: start_of_season, orders: [
    Order { channel: 1, flow: 1, start: 21, end: 22 },
    Order { channel: 1, flow: 1, start: 21, end: 22 },
    Order { channel: 1, flow: 1, start: 21, end: 22 },
    Order { channel: 1, flow: 1, start: 21, end: 22 },
    Order { channel: 1, flow: 1, start: 23, end: 24 },
    Order { channel: 1, flow: 1, start: 21, end: 22 },
  ])

  round = Round { ..small_order, request: Request { ..small_order.request, notice: 1 } }
  changes: [(Round, Few); 2] = [(Round { ..round, canceled: 0 }, 0), (round, 0)]
  season.expect_one_course(Backlog { after: 1, visits: [(none, 0); 3], changes, size: 7 })
}

test "work in the minute of a change is taken as it was, a minute after its gate's last job" {
  network = network_of([
    reach(),
    reach(parent: 0),
    reach(parent: 0),
    reach(parent: 0),
    reach(parent: 0),
    reach(parent: 0),
  ])

  season = Season(network, now: start_of_season, orders: [
    Order { channel: 1, flow: 1, start: 21, end: 22 },
    Order { channel: 1, flow: 1, start: 21, end: 22 },
    Order { channel: 1, flow: 1, start: 21, end: 22 },
    Order { channel: 1, flow: 1, start: 21, end: 22 },
    Order { channel: 2, flow: 1, start: 25, end: 26 },
    Order { channel: 1, flow: 1, start: 21, end: 22 },
  ])

  visits: [(Few?, Few); 3] = [(2, 1), (2, 0), (none, 0)]
  season.expect_one_course(Backlog { after: 2, visits, changes: [(small_order, 0); 2], size: 2 })
}

test "work in the minute of a change is taken as it was, when another gate's is backdated" {
  network = network_of([
    reach(),
    reach(parent: 0),
    reach(parent: 0),
    reach(parent: 2),
    reach(parent: 0),
    reach(parent: 0),
  ])

  season = Season(network, now: start_of_season, orders: [
    Order { channel: 1, flow: 1, start: 21, end: 22 },
    Order { channel: 1, flow: 1, start: 21, end: 22 },
    Order { channel: 1, flow: 1, start: 21, end: 22 },
    Order { channel: 3, flow: 1, start: 23, end: 24 },
    Order { channel: 1, flow: 1, start: 21, end: 22 },
    Order { channel: 1, flow: 1, start: 21, end: 22 },
  ])

  visits: [(Few?, Few); 3] = [(2, 2), (1, 0), (none, 0)]
  season.expect_one_course(Backlog { after: 0, visits, changes: [(small_order, 0); 2], size: 1 })
}

test "work in the minute of a change is taken as it was, if it's two jobs at one gate" {
  network = network_of([
    reach(),
    reach(parent: 0),
    reach(parent: 1),
    reach(parent: 0),
    reach(parent: 0),
    reach(parent: 0),
  ])

  season = Season(network, now: start_of_season, orders: [
    Order { channel: 2, flow: 1, start: 21, end: 22 },
    Order { channel: 2, flow: 1, start: 21, end: 24 },
    Order { channel: 2, flow: 5, start: 23, end: 24 },
    Order { channel: 2, flow: 1, start: 21, end: 22 },
    Order { channel: 2, flow: 1, start: 21, end: 22 },
    Order { channel: 2, flow: 1, start: 21, end: 22 },
  ])

  visits: [(Few?, Few); 3] = [(1, 0), (1, 0), (none, 0)]
  season.expect_one_course(Backlog { after: 1, visits, changes: [(small_order, 0); 2], size: 1 })
}

test "a backdated report shares out its late water by the plan as it was before any pins" {
  network = network_of([
    reach(travel: 1),
    reach(parent: 0),
    reach(parent: 0),
    reach(parent: 0),
    reach(parent: 0),
    reach(parent: 0),
  ])

  season = Season(network, now: start_of_season, orders: [
    Order { channel: 1, flow: 1, start: 25, end: 30 },
    Order { channel: 2, flow: 1, start: 25, end: 28 },
    Order { channel: 1, flow: 1, start: 21, end: 22 },
    Order { channel: 1, flow: 1, start: 21, end: 22 },
    Order { channel: 1, flow: 1, start: 21, end: 22 },
    Order { channel: 1, flow: 1, start: 21, end: 22 },
  ])

  visits: [(Few?, Few); 3] = [(1, 2), (none, 0), (none, 0)]
  season.expect_one_course(Backlog { after: 7, visits, changes: [(small_order, 0); 2], size: 1 })
}

fn Season.expect_one_course(self, backlog: Backlog) {
  var season = copy self
  done = season.fall_behind(backlog)
  now = season.now
  var reported = copy season
  for Work { id, at, setting } in done { reported.do_job(id, at, setting) }

  for (round, minutes) in backlog.changes.first_items(1 + backlog.size % 2) {
    // If a job is changed back in the minute of its work, the report can't say which came first.
    var changed = copy season
    change_orders(edit changed, round)
    if done.any(it => it.at == season.now and changed.asks_for(it) and not season.asks_for(it)) {
      break
    }

    season = changed
    change_orders(edit reported, round)

    // Late water that passes before its report comes in is missed, whatever the orders do.
    if reported.state.late_water.size() == 0 { season.now += minutes / 2 }
    reported.now = season.now
  }

  for Work { id, at, setting } in done { season.do_job(id, at, setting) }

  season.expect_workable_jobs()
  expect Season { ..copy season, now }.course_so_far()
    == Season { ..copy reported, now }.course_so_far()
}

test "however often a gate is set for one step, the gates below follow what it lets through" (
  busy: Busy,
  lateness: Few,
  visits: [(Few, Few); 4],
) {
  set_time_limit(120s)
  for gate in 0..3 {
    var season = busy.long_season()
    _ = apply(edit season, :take_gate(:pat, gate))

    // A late start runs the claimed jobs together. Each is then done as asked, or lower.
    due = (season.jobs_at(0).first() else return).job.due
    season.do_next(0, due + lateness * 2)
    for (minutes, cut) in visits {
      next = (season.jobs_at(gate).first() else break).job.due
      season.work_until(max(season.now + minutes, next), except: gate)
      SavedJob { id, job } = copy season.jobs_at(gate)[0]
      if job.setting < season.standing(gate) { break }
      season.do_job(id, season.now, max(job.setting - cut, season.standing(gate)))
      if season.jobs_at(gate).all(saved => saved.job.due > season.now) {
        expect season.still_to_spill(gate) == 0
      }
    }
  }
}

fn Season.shortfalls(self) -> List<Int> {
  outlooks(@state, "s", @now).values().map(outlook => outlook.shortfall())
}

// Does every job as asked. One that's done when it's due may leave no order shorter than it was.
fn Season.expect_no_setback(take self) {
  while copy @state.jobs.all().to_list().min_by(((_, it)) => (it.due, it.gate, it.planned))
      is some(((_, id), job)) {
    @now = max(@now, job.due)
    before = @shortfalls()
    @do_job(id, @now, job.setting)
    if job.due < @now { continue }
    for position, shortfall in @shortfalls() { expect shortfall <= before[position] }
  }
}

test "a job that's done when it's due and as asked makes no shortfall larger" (
  busy: Busy,
  tangle: Tangle,
  is_put_right: Bool,
  events: List<Event>,
) {
  set_time_limit(120s)
  busy.long_season().expect_no_setback_after(tangle, is_put_right, events.first_items(4))
}

test "the late water that a gate has had isn't shared out again when its neighbor's job is done" {
  network = network_of([
    reach(travel: 4),
    reach(parent: 0, travel: 1),
    reach(parent: 1, travel: 2),
    reach(parent: 0),
    reach(parent: 1),
    reach(parent: 2),
  ])

  season = Season(network, now: start_of_season, orders: [
    Order { channel: 4, flow: 1, start: 21, end: 66 },
    Order { channel: 3, flow: 1, start: 21, end: 62 },
    Order { channel: 4, flow: 1, start: 21, end: 62 },
    Order { channel: 5, flow: 1, start: 21, end: 66 },
    Order { channel: 3, flow: 1, start: 21, end: 62 },
    Order { channel: 3, flow: 1, start: 21, end: 62 },
  ])

  tangle = Tangle { lowering: 7, eighths: 0, lateness: 2, report_delay: 6 }
  season.expect_no_setback_after(tangle, is_put_right: true)
}

test "claiming a low gate's jobs for late water doesn't add one for its last step" {
  network = network_of([
    reach(travel: 6),
    reach(parent: 0, travel: 1),
    reach(parent: 0),
    reach(parent: 1),
    reach(parent: 1),
    reach(parent: 3),
  ])

  season = Season(network, now: start_of_season, orders: [
    Order { channel: 5, flow: 1, start: 29, end: 80 },
    Order { channel: 2, flow: 1, start: 21, end: 62 },
    Order { channel: 2, flow: 1, start: 21, end: 62 },
    Order { channel: 2, flow: 1, start: 21, end: 62 },
    Order { channel: 4, flow: 5, start: 35, end: 88 },
    Order { channel: 2, flow: 1, start: 21, end: 62 },
  ])

  tangle = Tangle { lowering: 0, eighths: 2, lateness: 1, report_delay: 4 }
  season.expect_no_setback_after(tangle, is_put_right: false, events: [:take_gate(:meg, 1)])
}

fn Season.expect_no_setback_after(self, tangle: Tangle, is_put_right: Bool, events: [Event] = []) {
  for gate in 1..3 {
    (tangled, id) = after_tangle(self, gate, tangle) else continue
    var season = copy tangled
    if is_put_right and season.latest(gate) is some((latest, made)) and latest == id {
      season.correct(id, made.job.setting)
    }

    for event in events { _ = apply(edit season, event) }

    season.expect_no_setback()
  }
}

test "a raise adds no job in the past, and an order in the same minute is met in full" (
  busy: Busy,
  blunder: Blunder,
  rounds: [(Few, Few, Round); 2],
  request: Request,
) {
  set_time_limit(120s)
  for gate in 0..2 {
    var season = (after_blunder(busy.long_season(), gate, blunder) else continue).0
    for (pick, minutes, round) in rounds {
      visit(edit season, gate + 1 + pick % 4, round)
      change_orders(edit season, round)
      season.work_until(season.now + minutes, except: gate)
    }

    if season.raise(gate) is none { continue }
    expect season.state.jobs.all().values().all(job => job.due > season.now)

    position = season.state.orders.size()
    season.order(Request { ..request, notice: 0 })
    expect (season.finish().get(position) else continue)
      == season.wishes()[position].flow * (1 + request.length * 2)
  }
}

test "no job sends a low gate back to less than its orders need" (busy: Busy, tangle: Tangle) {
  set_time_limit(120s)
  for gate in 1..3 {
    (season, _) = after_tangle(busy.long_season(), gate, tangle) else continue
    for SavedJob { job, .. } in season.jobs_at(gate) {
      expect job.setting
        >= model.inflow_needed(season.network.channels, season.wishes(), gate, job.due)
    }
  }
}

// Whether a gate stands too low for its orders next minute, while water spills there. That leaves
// out a gate whose orders are cut off by a job that was done early, or wait for one that's overdue.
fn Season.is_starved(self, gate: Size) -> Bool {
  (channels, next) = (@network.channels, @now + 1)
  parent = channels[gate].parent else return false
  if model.inflow_needed(channels, @wishes(), gate, next) <= @standing(gate) { return false }
  spilled = [next, next + 1].map(until => model.run(channels, @settings(), until).spilled[parent])
  release = next - @network.minutes_to_gate(gate)
  spilled[0] < spilled[1]
    and @state.jobs.all().values().all(job => job.due > @now)
    and @state.adjustments.all().values().all(made => {
      made.job.gate != gate or made.job.planned <= release or made.at >= made.job.due
    })
}

// Does every job on time. In between, any gate that's starved has to be one that can be raised.
fn Season.expect_none_stuck_low(take self) {
  for minutes in [0, 1, 2, 4, 8] {
    @work_until(@now + minutes)
    for gate in 1..@network.channels.size {
      if not @is_starved(gate) or @jobs_at(gate).any(it => it.job.due <= @now + 1) { continue }
      var raised = copy self
      expect raised.raise(gate) is not none
    }
  }
}

test "a gate that's too low for its orders can be raised, if their water is spilling there" (
  busy: Busy,
  tangle: Tangle,
  blunders: [(Few, Blunder); 3],
) {
  set_time_limit(120s)
  for gate in 1..3 {
    (after_tangle(busy.long_season(), gate, tangle) else continue).0.expect_none_stuck_low()
  }

  // A gate may also be left short by the low settings of those above it and beside it.
  var season = busy.long_season()
  for (gate, blunder) in blunders {
    on_time = Blunder { ..blunder, slip: 0 }
    season = (after_blunder(season, gate % 4, on_time) else continue).0
  }

  season.expect_none_stuck_low()
}

// A low gate's next job is to open it for late water. `is_claimed` goes for its later jobs too.
data Opening { tangle: Tangle, stood: Few?, is_claimed: Bool }

// Returns the season as that job falls due.
fn Season.before_opening(self, gate: Size, opening: Opening) -> Season? {
  var season = (try after_tangle(self, gate, opening.tangle, opening.stood)).0
  season.work_until(max(season.now, (try season.jobs_at(gate).first()).job.due), except: gate)
  if opening.is_claimed { _ = apply(edit season, :take_gate(:pat, Few(gate))) }
  job = copy (try season.jobs_at(gate).first()).job
  if job.detour is none or job.setting <= season.standing(gate) { return none }
  season
}

// Puts right each gate's latest report, both at once and a minute later.
fn Season.expect_any_correction_to_work(self) {
  for gate in 0..@network.channels.size {
    (id, made) = @latest(gate) else continue
    for setting in [0, made.job.setting / 2, made.job.setting, max_flow] {
      for minutes in 0..2 {
        var season = Season { ..copy self, now: @now + minutes }
        season.correct(id, setting)
        season.expect_workable_jobs()
      }
    }
  }
}

test "a gate's latest report can be put right to any setting" (
  busy: Busy,
  opening: Opening,
  typed: Handiwork,
  events: List<Event>,
) {
  set_time_limit(120s)
  for gate in 1..3 {
    var season = busy.long_season().before_opening(gate, opening) else continue
    season.do_next(
      gate,
      season.now,
      typed.setting(season.jobs_at(gate)[0].job, season.standing(gate)),
    )
    for event in events.first_items(3) { _ = apply(edit season, event) }

    season.expect_any_correction_to_work()
  }
}

// Returns how a gate's jobs will set it from now on, leaving out any that change nothing.
fn Season.changes_ahead(self, gate: Size) -> List<Setting> {
  var changes = List<Setting>()
  for SavedJob { job, .. } in @jobs_at(gate) {
    at = max(job.due, @now)
    if changes.last()?.at == at { _ = changes.pop() }
    if job.setting != (changes.last()?.flow else @standing(gate)) {
      changes.push(Setting { gate, at, flow: job.setting })
    }
  }

  changes
}

// A report is put right to a setting that's still wrong, perhaps once its water has passed.
type Afterthought = own(Handiwork) | first_gate(Few) | much_later

// The right setting is some `eighths` of what was asked, or else how the gate stood.
data Mistake { typed: Handiwork, eighths: Few?, afterthoughts: List<Afterthought> = [] }

test "an opening that's put right to less than it asked counts as if it had been typed so" (
  busy: Busy,
  opening: Opening,
  mistake: Mistake,
) {
  set_time_limit(120s)
  for gate in 1..3 {
    (busy.long_season().before_opening(gate, opening) else continue).expect_to_stand(gate, mistake)
  }
}

test "a claimed closing doesn't open a low gate whose opening was turned down" {
  network = network_of([
    reach(),
    reach(parent: 0, travel: 3),
    reach(parent: 1),
    reach(parent: 0),
    reach(parent: 2),
    reach(parent: 0),
  ])

  fresh = Season(network, now: start_of_season, orders: [
    Order { channel: 4, flow: 1, start: 31, end: 80 },
    Order { channel: 4, flow: 1, start: 35, end: 90 },
    Order { channel: 3, flow: 1, start: 21, end: 62 },
    Order { channel: 3, flow: 1, start: 21, end: 62 },
    Order { channel: 3, flow: 1, start: 21, end: 62 },
    Order { channel: 3, flow: 1, start: 21, end: 62 },
  ])

  tangle = Tangle { lowering: 0, eighths: 0, lateness: 5, report_delay: 0 }
  season = fresh.before_opening(2, Opening { tangle, stood: none, is_claimed: true })
    else panic("the gate is to be opened")
  season.expect_to_stand(2, Mistake { typed: :as_asked, eighths: none })
}

test "an opening for a spill that's put right to less counts as if it had been typed so" (
  busy: Busy,
  eighths: [Few; 2],
  is_early: Bool,
  mistake: Mistake,
) {
  set_time_limit(120s)

  // Once every order is running, the first two gates turn out to be low.
  var low = busy.long_season()
  low.work_until(36)
  for gate, part in eighths {
    (id, made) = low.latest(gate) else return
    low.correct(id, made.setting * part / 8)
  }

  low.work_until(low.now + 20)
  for gate in 2..busy.reaches.size {
    var season = copy low
    if season.raise(gate) is none { continue }
    if not is_early { season.now += 1 }
    season.expect_to_stand(gate, mistake)
  }
}

// Reports a gate's next job by mistake, and puts that right to less than it asked.
fn Season.expect_to_stand(take self, gate: Size, mistake: Mistake) {
  SavedJob { id, job } = copy @jobs_at(gate)[0]
  standing = @standing(gate)
  known = @state.late_water.all().values()
  passed = known.map(late => late.end).min() else 0
  setting = mistake.eighths.map(it => job.setting * it / 8) else standing
  var right = copy self
  right.do_job(id, @now, setting)
  @do_job(id, @now, mistake.typed.setting(job, standing))
  for afterthought in mistake.afterthoughts.first_items(3) {
    @now += 1
    right.now = @now
    match afterthought {
      :own(handiwork) => @correct(id, handiwork.setting(job, standing))
      :first_gate(excess) => {
        (first, made) = @latest(0) else panic("it has been opened")
        @correct(first, made.setting + excess)
        right.correct(first, made.setting + excess)
      }
      :much_later => {
        @correct(id, standing)
        travel = @network.minutes_to_gates()
        until = max(@now, passed + (travel.max() else 0) + 1)
        @work_until(until, except: gate)
        right.work_until(until, except: gate)
        @correct(id, 0)
      }
    }
  }

  @now += 1
  right.now = @now
  @correct(id, setting)
  end = passed + @network.minutes_to_gate(gate)
  expect @jobs_at(gate)
    .all(it => it.job.due >= end or not it.job.is_extra() or it.job.setting <= setting)

  // A second late job's water has an opening of its own, which either report may leave out.
  if known.size > 1 { return }
  changes = @changes_ahead(gate)
  expect changes == right.changes_ahead(gate)

  // An order for long afterward has the system replanned, but changes none of that.
  @place(Order { channel: @network.channels.size - 1, flow: 1, start: 300, end: 301 })
  expect @changes_ahead(gate).filter(change => change.at < 300) == changes
}
