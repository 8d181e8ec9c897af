// A low gate that is opened for late water or a spill, and how it is put back.
import ../demand { Order }
import ../forecast { outlooks }
import ../model { Setting }
import ../network { max_flow }
import ../planning { SavedJob }
import ./events { apply, Event }
import ./inputs { Busy, Few, Handiwork, network_of, reach }
import ./mishaps { after_tangle, Tangle }
import ./season { Season, start_of_season }

fn Season.shortfalls(self) -> List<Int> {
  outlooks(@state, "s", @now).values().map(outlook => outlook.shortfall())
}

// Does every job as asked. One that's done when it's due may leave no order shorter than it was.
fn Season.expect_no_setback(take self) {
  while copy @state.jobs.all().to_list().min_by(((_, it)) => (it.due, it.gate, it.planned))
      is some(((_, id), job)) {
    @now = max(@now, job.due)
    before = @shortfalls()
    @do_job(id, @now, job.setting)
    if job.due < @now { continue }
    for position, shortfall in @shortfalls() { expect shortfall <= before[position] }
  }
}

fn Season.expect_no_setback_after(self, tangle: Tangle, is_put_right: Bool, events: [Event] = []) {
  for gate in 1..3 {
    (tangled, id) = after_tangle(self, gate, tangle) else continue
    var season = copy tangled
    if is_put_right and season.latest(gate) is some((latest, made)) and latest == id {
      season.correct(id, made.job.setting)
    }

    for event in events { _ = apply(edit season, event) }

    season.expect_no_setback()
  }
}

// A low gate's next job is to open it for late water. `is_claimed` goes for its later jobs too.
data Opening { tangle: Tangle, stood: Few?, is_claimed: Bool }

// Returns the season as that job falls due.
fn Season.before_opening(self, gate: Size, opening: Opening) -> Season? {
  var season = (try after_tangle(self, gate, opening.tangle, opening.stood)).0
  season.work_until(max(season.now, (try season.jobs_at(gate).first()).job.due), except: gate)
  if opening.is_claimed { _ = apply(edit season, :take_gate(:pat, Few(gate))) }
  job = copy (try season.jobs_at(gate).first()).job
  if job.detour is none or job.setting <= season.standing(gate) { return none }
  season
}

// Puts right each gate's latest report, both at once and a minute later.
fn Season.expect_any_correction_to_work(self) {
  for gate in 0..@network.channels.size {
    (id, made) = @latest(gate) else continue
    for setting in [0, made.job.setting / 2, made.job.setting, max_flow] {
      for minutes in 0..2 {
        var season = Season { ..copy self, now: @now + minutes }
        season.correct(id, setting)
        season.expect_workable_jobs()
      }
    }
  }
}

// Returns how a gate's jobs will set it from now on, leaving out any that change nothing.
fn Season.changes_ahead(self, gate: Size) -> List<Setting> {
  var changes = List<Setting>()
  for SavedJob { job, .. } in @jobs_at(gate) {
    at = max(job.due, @now)
    if changes.last()?.at == at { _ = changes.pop() }
    if job.setting != (changes.last()?.flow else @standing(gate)) {
      changes.push(Setting { gate, at, flow: job.setting })
    }
  }

  changes
}

// A report is put right to a setting that's still wrong, perhaps once its water has passed.
type Afterthought = own(Handiwork) | first_gate(Few) | much_later

// The right setting is some `eighths` of what was asked, or else how the gate stood.
data Mistake { typed: Handiwork, eighths: Few?, afterthoughts: List<Afterthought> = [] }

// Reports a gate's next job by mistake, and puts that right to less than it asked.
fn Season.expect_to_stand(take self, gate: Size, mistake: Mistake) {
  SavedJob { id, job } = copy @jobs_at(gate)[0]
  standing = @standing(gate)
  known = @state.late_water.all().values()
  passed = known.map(late => late.end).min() else 0
  setting = mistake.eighths.map(it => job.setting * it / 8) else standing
  var right = copy self
  right.do_job(id, @now, setting)
  @do_job(id, @now, mistake.typed.setting(job, standing))
  for afterthought in mistake.afterthoughts.first_items(3) {
    @now += 1
    right.now = @now
    match afterthought {
      :own(handiwork) => @correct(id, handiwork.setting(job, standing))
      :first_gate(excess) => {
        (first, made) = @latest(0) else panic("it has been opened")
        @correct(first, made.setting + excess)
        right.correct(first, made.setting + excess)
      }
      :much_later => {
        @correct(id, standing)
        travel = @network.minutes_to_gates()
        until = max(@now, passed + (travel.max() else 0) + 1)
        @work_until(until, except: gate)
        right.work_until(until, except: gate)
        @correct(id, 0)
      }
    }
  }

  @now += 1
  right.now = @now
  @correct(id, setting)
  end = passed + @network.minutes_to_gate(gate)
  expect @jobs_at(gate)
    .all(it => it.job.due >= end or not it.job.is_extra() or it.job.setting <= setting)

  // A second late job's water has an opening of its own, which either report may leave out.
  if known.size > 1 { return }
  changes = @changes_ahead(gate)
  expect changes == right.changes_ahead(gate)

  // An order for long afterward has the system replanned, but changes none of that.
  @place(Order { channel: @network.channels.size - 1, flow: 1, start: 300, end: 301 })
  expect @changes_ahead(gate).filter(change => change.at < 300) == changes
}

test "a job that's done when it's due and as asked makes no shortfall larger" (
  busy: Busy,
  tangle: Tangle,
  is_put_right: Bool,
  events: List<Event>,
) {
  set_time_limit(120s)
  busy.long_season().expect_no_setback_after(tangle, is_put_right, events.first_items(4))
}

test "the late water that a gate has had isn't shared out again when its neighbor's job is done" {
  network = network_of([
    reach(travel: 4),
    reach(parent: 0, travel: 1),
    reach(parent: 1, travel: 2),
    reach(parent: 0),
    reach(parent: 1),
    reach(parent: 2),
  ])

  season = Season(network, now: start_of_season, orders: [
    Order { channel: 4, flow: 1, start: 21, end: 66 },
    Order { channel: 3, flow: 1, start: 21, end: 62 },
    Order { channel: 4, flow: 1, start: 21, end: 62 },
    Order { channel: 5, flow: 1, start: 21, end: 66 },
    Order { channel: 3, flow: 1, start: 21, end: 62 },
    Order { channel: 3, flow: 1, start: 21, end: 62 },
  ])

  tangle = Tangle { lowering: 7, eighths: 0, lateness: 2, report_delay: 6 }
  season.expect_no_setback_after(tangle, is_put_right: true)
}

test "claiming a low gate's jobs for late water doesn't add one for its last step" {
  network = network_of([
    reach(travel: 6),
    reach(parent: 0, travel: 1),
    reach(parent: 0),
    reach(parent: 1),
    reach(parent: 1),
    reach(parent: 3),
  ])

  season = Season(network, now: start_of_season, orders: [
    Order { channel: 5, flow: 1, start: 29, end: 80 },
    Order { channel: 2, flow: 1, start: 21, end: 62 },
    Order { channel: 2, flow: 1, start: 21, end: 62 },
    Order { channel: 2, flow: 1, start: 21, end: 62 },
    Order { channel: 4, flow: 5, start: 35, end: 88 },
    Order { channel: 2, flow: 1, start: 21, end: 62 },
  ])

  tangle = Tangle { lowering: 0, eighths: 2, lateness: 1, report_delay: 4 }
  season.expect_no_setback_after(tangle, is_put_right: false, events: [:take_gate(:meg, 1)])
}

test "no job sends a low gate back to less than its orders need" (busy: Busy, tangle: Tangle) {
  set_time_limit(120s)
  for gate in 1..3 {
    (season, _) = after_tangle(busy.long_season(), gate, tangle) else continue
    for SavedJob { job, .. } in season.jobs_at(gate) {
      expect job.setting
        >= model.inflow_needed(season.network.channels, season.wishes(), gate, job.due)
    }
  }
}

test "a gate's latest report can be put right to any setting" (
  busy: Busy,
  opening: Opening,
  typed: Handiwork,
  events: List<Event>,
) {
  set_time_limit(120s)
  for gate in 1..3 {
    var season = busy.long_season().before_opening(gate, opening) else continue
    season.do_next(
      gate,
      season.now,
      typed.setting(season.jobs_at(gate)[0].job, season.standing(gate)),
    )
    for event in events.first_items(3) { _ = apply(edit season, event) }

    season.expect_any_correction_to_work()
  }
}

test "an opening that's put right to less than it asked counts as if it had been typed so" (
  busy: Busy,
  opening: Opening,
  mistake: Mistake,
) {
  set_time_limit(120s)
  for gate in 1..3 {
    (busy.long_season().before_opening(gate, opening) else continue).expect_to_stand(gate, mistake)
  }
}

test "a claimed closing doesn't open a low gate whose opening was turned down" {
  network = network_of([
    reach(),
    reach(parent: 0, travel: 3),
    reach(parent: 1),
    reach(parent: 0),
    reach(parent: 2),
    reach(parent: 0),
  ])

  fresh = Season(network, now: start_of_season, orders: [
    Order { channel: 4, flow: 1, start: 31, end: 80 },
    Order { channel: 4, flow: 1, start: 35, end: 90 },
    Order { channel: 3, flow: 1, start: 21, end: 62 },
    Order { channel: 3, flow: 1, start: 21, end: 62 },
    Order { channel: 3, flow: 1, start: 21, end: 62 },
    Order { channel: 3, flow: 1, start: 21, end: 62 },
  ])

  tangle = Tangle { lowering: 0, eighths: 0, lateness: 5, report_delay: 0 }
  season = fresh.before_opening(2, Opening { tangle, stood: none, is_claimed: true })
    else panic("the gate is to be opened")
  season.expect_to_stand(2, Mistake { typed: :as_asked, eighths: none })
}

test "an opening for a spill that's put right to less counts as if it had been typed so" (
  busy: Busy,
  eighths: [Few; 2],
  is_early: Bool,
  mistake: Mistake,
) {
  set_time_limit(120s)

  // Once every order is running, the first two gates turn out to be low.
  var low = busy.long_season()
  low.work_until(36)
  for gate, part in eighths {
    (id, made) = low.latest(gate) else return
    low.correct(id, made.setting * part / 8)
  }

  low.work_until(low.now + 20)
  for gate in 2..busy.reaches.size {
    var season = copy low
    if season.raise(gate) is none { continue }
    if not is_early { season.now += 1 }
    season.expect_to_stand(gate, mistake)
  }
}
