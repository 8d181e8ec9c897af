// Things that happen in a season in any order.
import ../planning { SavedJob }
import ./inputs { Few, Handiwork, Person, Request }
import ./season { Season }

pub data Errand { gate: Few, minutes_ago: Few, setting: Few? }  // With none, it's set as asked.

pub type Event =
  | order(Request)
  | cancel(Few)
  | take_job(Person, Few)
  | take_gate(Person, Few)  // all of its jobs that are free
  | give_up(Person, Few)
  | report(Person, Errand)
  | raise(Few)
  | correct(Few, Handiwork)  // a gate's latest adjustment
  | make_up(Few, Few?)       // an order that has water outstanding, and a flow
  | wait(Few)

// Returns the id of a job that was reported or given up.
pub fn apply(edit season: Season, event: Event) -> Text? {
  ids = season.state.jobs.all().keys().map(key => key.1)
  match event {
    :order(request) => season.order(request)
    :cancel(pick) => season.cancel(pick)
    :raise(pick) => _ = season.raise(pick % season.network.channels.size)
    :correct(pick, handiwork) => {
      (id, made) = try season.latest(pick % season.network.channels.size)
      season.correct(id, handiwork.setting(made.job, standing: made.setting))
    }
    :make_up(pick, flow) => _ = season.make_up(pick, flow)
    :wait(minutes) => season.now += minutes
    :take_job(person, pick) => season.take_job(person.name, try ids.get(pick))
    :take_gate(person, pick) => for saved in season.jobs_at(pick % season.network.channels.size) {
      season.take_job(person.name, saved.id)
    }
    :give_up(person, pick) => {
      season.give_up(person.name, try ids.get(pick))
      return ids[pick]
    }
    :report(person, report) => {
      gate = report.gate % season.network.channels.size
      saved = copy try season.jobs_at(gate).first()
      at = max(season.now - report.minutes_ago, season.last_adjusted(gate))
      season.do_job(saved.id, at, report.setting.map(n => n * n * 4) else saved.job.setting, person)
      return saved.id
    }
  }

  none
}

// No event alters an adjustment, or takes away a job that it isn't about.
pub fn apply_and_check(edit season: Season, event: Event) {
  before = copy season.state
  finished = apply(edit season, event)
  for (key, made) in before.adjustments.all().to_list() {
    expect season.state.adjustments.get(key) == made
  }

  for (key, job) in before.jobs.all().to_list() {
    if job.claimed_by is not none and finished != key.1 {
      expect season.state.jobs.get(key)?.claimed_by == job.claimed_by
    }
  }

  season.expect_workable_jobs()
}

// A few jobs are done, and then an order is placed or canceled.
pub data Round { jobs: Few, minutes_apart: Few, request: Request, canceled: Few? }

// Does a gate's next jobs as asked, but without regard to when they're due.
pub fn visit(edit season: Season, gate: Size, round: Round) {
  for _ in 0..round.jobs % 4 {
    SavedJob { id, job } = copy season.jobs_at(gate).first() else return
    season.do_job(id, season.now, job.setting)
    season.now += round.minutes_apart % 4
  }
}

pub fn change_orders(edit season: Season, round: Round) {
  if round.canceled is some(pick) { season.cancel(pick) } else { season.order(round.request) }
}
