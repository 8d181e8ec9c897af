// Reports of work that was done before the orders changed.
import ../demand { Order }
import ../planning { SavedJob }
import ../series { Minute }
import ./events { apply, change_orders, Round }
import ./inputs { Busy, Few, network_of, reach, Request }
import ./season { Season, start_of_season }

// Claimed jobs are done as asked, whenever they're due. The orders then change once or twice, with
// some minutes after each change, before the reports come in.
data Backlog { after: Few, visits: [(Few?, Few); 3], changes: [(Round, Few); 2], size: Few }

// The smallest order there is, to start next minute.
const small_order = Round {
  jobs: 0,
  minutes_apart: 0,
  request: Request { wetland: 0, flow: 0, notice: 0, length: 0 },
  canceled: none,
}

// A job that has been done, but may not have been reported.
data Work { id: Text, at: Minute, setting: Int }

fn Season.asks_for(self, work: Work) -> Bool {
  @state.jobs.get(("s", work.id)) is some(job) and job.setting == work.setting
}

// Returns the work, which could have been reported as it was done.
fn Season.fall_behind(edit self, backlog: Backlog) -> List<Work> {
  @work_until(@now + backlog.after)
  for gate in 0..3 { _ = apply(edit self, :take_gate(:olly, gate)) }

  var prompt = copy self, done = List<Work>()
  for (gate, minutes) in backlog.visits.first_items(1 + backlog.size % 3) {
    SavedJob { id, job } = copy prompt.jobs_at((gate else 0) % 3).first() else continue

    // Until a report comes in, the other operators can't know how it changes their jobs.
    first = @jobs_at(job.gate).first_where(saved => done.all(work => work.id != saved.id))
    if first?.id != id or first?.job.setting != job.setting { continue }
    prompt.do_job(id, prompt.now, job.setting)
    done.push(Work { id, at: prompt.now, setting: job.setting })
    prompt.now += minutes % 3
  }

  @now = prompt.now
  done
}

fn Season.expect_one_course(self, backlog: Backlog) {
  var season = copy self
  done = season.fall_behind(backlog)
  now = season.now
  var reported = copy season
  for Work { id, at, setting } in done { reported.do_job(id, at, setting) }

  for (round, minutes) in backlog.changes.first_items(1 + backlog.size % 2) {
    // If a job is changed back in the minute of its work, the report can't say which came first.
    var changed = copy season
    change_orders(edit changed, round)
    if done.any(it => it.at == season.now and changed.asks_for(it) and not season.asks_for(it)) {
      break
    }

    season = changed
    change_orders(edit reported, round)

    // Late water that passes before its report comes in is missed, whatever the orders do.
    if reported.state.late_water.size() == 0 { season.now += minutes / 2 }
    reported.now = season.now
  }

  for Work { id, at, setting } in done { season.do_job(id, at, setting) }

  season.expect_workable_jobs()
  expect Season { ..copy season, now }.course_so_far()
    == Season { ..copy reported, now }.course_so_far()
}

test "water that has left takes one course, whether its reports come before or after the orders" (
  busy: Busy,
  backlog: Backlog,
) {
  set_time_limit(120s)
  busy.season().expect_one_course(backlog)
}

test "a gate's earlier job in the minute of a change stays ahead of one that's backdated" {
  network = network_of([
    reach(),
    reach(parent: 0),
    reach(parent: 0),
    reach(parent: 0),
    reach(parent: 0),
    reach(parent: 0),
  ])

  season = Season(network, now: start_of_season, orders: [
    Order { channel: 1, flow: 1, start: 21, end: 22 },
    Order { channel: 1, flow: 1, start: 21, end: 22 },
    Order { channel: 1, flow: 1, start: 21, end: 22 },
    Order { channel: 1, flow: 1, start: 21, end: 22 },
    Order { channel: 1, flow: 1, start: 23, end: 24 },
    Order { channel: 1, flow: 1, start: 21, end: 22 },
  ])

  round = Round { ..small_order, request: Request { ..small_order.request, notice: 1 } }
  changes: [(Round, Few); 2] = [(Round { ..round, canceled: 0 }, 0), (round, 0)]
  season.expect_one_course(Backlog { after: 1, visits: [(none, 0); 3], changes, size: 7 })
}

test "work in the minute of a change is taken as it was, a minute after its gate's last job" {
  network = network_of([
    reach(),
    reach(parent: 0),
    reach(parent: 0),
    reach(parent: 0),
    reach(parent: 0),
    reach(parent: 0),
  ])

  season = Season(network, now: start_of_season, orders: [
    Order { channel: 1, flow: 1, start: 21, end: 22 },
    Order { channel: 1, flow: 1, start: 21, end: 22 },
    Order { channel: 1, flow: 1, start: 21, end: 22 },
    Order { channel: 1, flow: 1, start: 21, end: 22 },
    Order { channel: 2, flow: 1, start: 25, end: 26 },
    Order { channel: 1, flow: 1, start: 21, end: 22 },
  ])

  visits: [(Few?, Few); 3] = [(2, 1), (2, 0), (none, 0)]
  season.expect_one_course(Backlog { after: 2, visits, changes: [(small_order, 0); 2], size: 2 })
}

test "work in the minute of a change is taken as it was, when another gate's is backdated" {
  network = network_of([
    reach(),
    reach(parent: 0),
    reach(parent: 0),
    reach(parent: 2),
    reach(parent: 0),
    reach(parent: 0),
  ])

  season = Season(network, now: start_of_season, orders: [
    Order { channel: 1, flow: 1, start: 21, end: 22 },
    Order { channel: 1, flow: 1, start: 21, end: 22 },
    Order { channel: 1, flow: 1, start: 21, end: 22 },
    Order { channel: 3, flow: 1, start: 23, end: 24 },
    Order { channel: 1, flow: 1, start: 21, end: 22 },
    Order { channel: 1, flow: 1, start: 21, end: 22 },
  ])

  visits: [(Few?, Few); 3] = [(2, 2), (1, 0), (none, 0)]
  season.expect_one_course(Backlog { after: 0, visits, changes: [(small_order, 0); 2], size: 1 })
}

test "work in the minute of a change is taken as it was, if it's two jobs at one gate" {
  network = network_of([
    reach(),
    reach(parent: 0),
    reach(parent: 1),
    reach(parent: 0),
    reach(parent: 0),
    reach(parent: 0),
  ])

  season = Season(network, now: start_of_season, orders: [
    Order { channel: 2, flow: 1, start: 21, end: 22 },
    Order { channel: 2, flow: 1, start: 21, end: 24 },
    Order { channel: 2, flow: 5, start: 23, end: 24 },
    Order { channel: 2, flow: 1, start: 21, end: 22 },
    Order { channel: 2, flow: 1, start: 21, end: 22 },
    Order { channel: 2, flow: 1, start: 21, end: 22 },
  ])

  visits: [(Few?, Few); 3] = [(1, 0), (1, 0), (none, 0)]
  season.expect_one_course(Backlog { after: 1, visits, changes: [(small_order, 0); 2], size: 1 })
}

test "a backdated report shares out its late water by the plan as it was before any pins" {
  network = network_of([
    reach(travel: 1),
    reach(parent: 0),
    reach(parent: 0),
    reach(parent: 0),
    reach(parent: 0),
    reach(parent: 0),
  ])

  season = Season(network, now: start_of_season, orders: [
    Order { channel: 1, flow: 1, start: 25, end: 30 },
    Order { channel: 2, flow: 1, start: 25, end: 28 },
    Order { channel: 1, flow: 1, start: 21, end: 22 },
    Order { channel: 1, flow: 1, start: 21, end: 22 },
    Order { channel: 1, flow: 1, start: 21, end: 22 },
    Order { channel: 1, flow: 1, start: 21, end: 22 },
  ])

  visits: [(Few?, Few); 3] = [(1, 2), (none, 0), (none, 0)]
  season.expect_one_course(Backlog { after: 7, visits, changes: [(small_order, 0); 2], size: 1 })
}
