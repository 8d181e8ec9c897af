// Gives a gate these slots, which are all for one step. Returns its jobs' ids, soonest first.
fn revise(edit state: State, slots: [(Minute, Flow)], change: Int) -> List<Text> {
  var tx = saved_state.fake_tx("olly", Moment.from_ms(change), 0)
  jobs = state.jobs.all_by(it => it.due).to_list().map(((key, job)) => SavedJob { id: key.1, job })
  wanted = slots.map(((due, setting)) => Slot { planned: 0, due, setting })
  revise_jobs(edit state, edit tx, "s", 0, 5, jobs, wanted)
  state.jobs.all_by(it => it.due).to_list().map(((key, _)) => key.1)
}

test "the jobs for one step keep their ids as they move, and as others come and go" {
  var state = State {}
  ids = revise(edit state, [(10, 4), (20, 0)], change: 1)
  expect revise(edit state, [(30, 4), (40, 0)], change: 2) == ids
  expect revise(edit state, [(5, 0), (30, 4), (40, 0)], change: 3)[1..] == ids
  expect revise(edit state, [(40, 0)], change: 4).size == 1
}

test "the jobs for one step are reported in the order that they're due" {
  var state = State {}
  _ = revise(edit state, [(10, 4), (20, 0)], change: 1)
  made = state.jobs
    .all_by(it => it.due)
    .values()
    .map(job => Adjustment { number: 0, job, at: 30, setting: job.setting })
  check_turn(state, ("s", "first"), made[0])
  expect check_turn(state, ("s", "second"), made[1]) fails error.Error { status: 409, .. }
}
