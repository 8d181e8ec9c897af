// Putting a mistyped setting right.
import ../demand { Order }
import ../forecast { ledger, outlooks }
import ../planning { SavedJob }
import ../state { Job }
import ./events { apply, change_orders, Event, Round }
import ./inputs { Busy, Few, Handiwork, network_of, reach, Slip }
import ./mishaps { after_lapse, Lapse }
import ./season { end_of_season, Season, start_of_season }

// A gate's next job is done a little late or early, and reported with the wrong setting.
data Typo { after: Few, slip: Slip, minutes_ago: Few, typed: Handiwork, right: Handiwork }

// Two seasons that differ in how the report `id` was typed. `setting` is the right one.
data Twins { mistyped: Season, right: Season, id: Text, setting: Int }

fn Season.mistype(take self, gate: Size, typo: Typo) -> Twins? {
  @work_until(@now + typo.after * 2)
  @work_until(max(@now, (try @jobs_at(gate).first()).job.due + typo.slip / 2), except: gate)
  SavedJob { id, job } = copy try @jobs_at(gate).first()
  at = max(@now - typo.minutes_ago / 2, @last_adjusted(gate))
  (typed, setting) =
    (typo.typed.setting(job, @standing(gate)), typo.right.setting(job, @standing(gate)))
  if typed == setting { return none }
  var right = copy self
  right.do_job(id, at, setting)
  @do_job(id, at, typed)
  Twins { mistyped: self, right, id, setting }
}

fn Season.expect_correction_to_restore(self, typo: Typo, minutes: Few, round: Round? = none) {
  for gate in 0..3 {
    var twins = (copy self).mistype(gate, typo) else continue
    if round is some(it) {
      change_orders(edit twins.right, it)
      change_orders(edit twins.mistyped, it)
    }

    until = twins.right.now + minutes
    if twins.right.jobs_at(gate).any(saved => saved.job.due <= until) { continue }
    twins.right.work_until(until, except: gate)
    twins.mistyped.work_until(until, except: gate)
    twins.mistyped.correct(twins.id, twins.setting)

    // If a gate was shut in between, the branches below it may share the water differently.
    Twins { mistyped, right, .. } = twins
    mistyped.expect_workable_jobs()
    (next, end) = (right.now + 1, end_of_season)
    expect mistyped.as_due(end).spilled[gate] - mistyped.as_due(next).spilled[gate]
      <= right.as_due(end).spilled[gate] - right.as_due(next).spilled[gate]
    expect mistyped.still_to_spill(gate) <= right.still_to_spill(gate)
  }
}

// Returns each gate's open jobs, without their ids.
fn Season.open_jobs(self) -> List<List<Job>> {
  planning.jobs_by_gate(@state, "s", @network).map(jobs => jobs.map(saved => saved.job))
}

fn Season.expect_to_be_like(self, other: Season) {
  expect @open_jobs() == other.open_jobs()
  expect outlooks(@state, "s", @now) == outlooks(other.state, "s", @now)
  for until in [@now, @horizon()] {
    (own, others) = (ledger(@state, "s", @now, until), ledger(other.state, "s", @now, until))
    expect own.released == others.released and own.channels == others.channels
  }
}

test "once a report is put right, no more is spilled below it than if it had been typed right" (
  busy: Busy,
  typo: Typo,
  minutes: Few,
  round: Round?,
) {
  set_time_limit(120s)
  busy.season().expect_correction_to_restore(typo, minutes, round)
}

test "a gate that's open for late water isn't put back to what a mistyped report left it" {
  network = network_of([
    reach(travel: 1),
    reach(parent: 0),
    reach(parent: 0),
    reach(parent: 0),
    reach(parent: 0),
    reach(parent: 0),
  ])

  season = Season(network, now: start_of_season, orders: [
    Order { channel: 1, flow: 1, start: 21, end: 22 },
    Order { channel: 2, flow: 1, start: 21, end: 24 },
    Order { channel: 2, flow: 1, start: 21, end: 28 },
    Order { channel: 1, flow: 1, start: 21, end: 22 },
    Order { channel: 1, flow: 1, start: 21, end: 22 },
    Order { channel: 1, flow: 1, start: 21, end: 22 },
  ])

  typo = Typo { after: 1, slip: 4, minutes_ago: 0, typed: :under(1), right: :as_asked }
  season.expect_correction_to_restore(typo, minutes: 0)
}

test "after any muddle, a report that's put right at once is as if it had been typed right" (
  busy: Busy,
  lapse: Lapse?,
  events: List<Event>,
  claimed: [Bool; 6],
  typo: Typo,
  second_slip: Few?,
) {
  set_time_limit(120s)
  fresh = busy.season()
  var season = if lapse is some(it) { after_lapse(fresh, 0, it) else fresh } else { fresh }
  for event in events.first_items(8) { _ = apply(edit season, event) }

  for gate, is_claimed in claimed {
    if is_claimed { _ = apply(edit season, :take_gate(:pat, Few(gate))) }
  }

  for gate in 0..3 {
    Twins { mistyped, right, id, setting } = (copy season).mistype(gate, typo) else continue
    var corrected = copy mistyped, typed_right = copy right
    if second_slip is some(few) { corrected.correct(id, few * few) }
    corrected.correct(id, setting)
    corrected.expect_to_be_like(typed_right)

    // Nothing is left of the mistake to show later.
    corrected.work_until(right.now + 5)
    typed_right.work_until(right.now + 5)
    corrected.expect_to_be_like(typed_right)
  }
}
