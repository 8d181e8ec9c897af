// How the jobs below follow those that were done late or early.
import ../model
import ../planning { SavedJob }
import ../series { Minute }
import ../state { Job }
import ./inputs { Busy, Few, Handiwork, network_of, Reach, Request, Slip }
import ./season { Season }

// Reports the other gates' jobs that were due before `until`, by the release clock, as done then.
fn Season.backdate_others(edit self, gate: Size, until: Minute) {
  travel = @network.minutes_to_gates()
  @work(job => job.gate != gate and job.due - travel[job.gate] < until, is_backdated: true)
}

// Returns what the orders need at a job's gate in each minute, from when the job before it was
// planned for to when it was. That only changes at the end, unless other steps have run into it.
fn Season.needed_up_to(self, job: Job, since: Minute) -> List<Int> {
  start = since + @network.minutes_to_gate(job.gate)
  List.filled_by(job.planned - since + 1, minute => {
    model.inflow_needed(@network.channels, @wishes(), job.gate, start + minute)
  })
}

// Reports a gate's first job at `at`, and with it any others that are due by then.
fn Season.catch_up(edit self, gate: Size, at: Minute) {
  var is_first = true
  while copy @jobs_at(gate).first() is some(saved) and (is_first or saved.job.due <= at) {
    @do_job(saved.id, at, saved.job.setting)
    is_first = false
  }
}

test "however late, early or low the releases are, the gates below catch all of the water" (
  first: Reach,
  others: List<Reach>,
  requests: [Request; 4],
  slips: [(Few, Few); 8],
) {
  var season = Season(network_of([first] + others))
  for request in requests { season.order(request) }

  season.now = 200
  for (lateness, cut) in slips {
    saved = copy season.jobs_at(0).first() else break
    at = max(saved.job.due + lateness * 2 - 4, season.last_adjusted(0))
    season.do_job(saved.id, at, max(saved.job.setting - cut * cut, 0))
  }

  for gate in 1..season.network.channels.size {
    while season.jobs_at(gate).first() is some(saved) {
      season.do_job(saved.id, saved.job.due, saved.job.setting)
    }
  }

  expect season.so_far().spilled.sum() == 0
}

test "whichever gate is late or early, none of the water that passes it is spilled" (
  busy: Busy,
  slips: [Slip; 12],
  is_gradual: Bool,
) {
  set_time_limit(120s)
  for gate in 0..busy.reaches.size {
    var season = busy.past_season(), settled = 0
    for slip in slips {
      job = copy (season.jobs_at(gate).first() else break).job

      // The others may get on with their work, up to the first water that this job affects.
      at = season.slipped(job, slip) - season.network.minutes_to_gate(gate)
      if is_gradual { season.backdate_others(gate, min(at, settled + 1)) }
      season.slip_jobs(gate, [slip])
      settled = job.planned
    }

    season.backdate_others(gate, season.now)
    expect season.state.jobs.size() == 0
    expect season.spilled_below(gate, season.as_due()) == 0
  }
}

test "however a gate is set, nothing is spilled below it but what it passed over its jobs' settings" (
  busy: Busy,
  pick: Few,
  visits: [(Slip, Handiwork); 8],
) {
  for gate in [0, pick % busy.reaches.size] {
    var season = busy.past_season(), standing = 0, too_much = 0, excess = 0
    for (slip, handiwork) in visits {
      SavedJob { id, job } = copy season.jobs_at(gate).first() else break
      at = season.slipped(job, slip)
      excess += too_much * (at - season.last_adjusted(gate))
      setting = handiwork.setting(job, standing)

      // A visit that leaves the gate as it was only makes its job late.
      if setting != standing { too_much = max(setting - job.setting, 0) }
      standing = setting
      season.do_job(id, at, setting)
      expect season.spilled_below(gate, season.as_due()) <= excess
    }
  }
}

test "a gate is only opened sooner or kept open longer for water that it gets" (
  busy: Busy,
  reports: [(Few, List<Slip>); 3],
) {
  var season = busy.past_season()
  for (pick, slips) in reports {
    season.slip_jobs(pick % busy.reaches.size, slips)
    for gate, taken in season.as_due().taken {
      marks = planning.marks_by_gate(season.state, "s", season.network)[gate]
      var setting = marks.last()?.setting else 0, since = marks.last()?.planned else 0
      for SavedJob { job, .. } in season.jobs_at(gate) {
        // Otherwise it may only be waiting for its turn at this gate.
        if job.due > season.last_adjusted(gate) {
          planned = season.planned_time(job)
          if job.setting > setting and job.due < planned {
            needed = season.needed_up_to(job, since)
            by_then = needed.first_items(max(needed.size - (planned - job.due), 0))
            was_due = by_then.any(flow => flow > setting)

            // The gate may have had less than its orders need, if that was all the late water left.
            expect was_due or (needed + [setting]).any(flow => taken[job.due] > flow)
          }

          // A job may go only part of the way down, to the late water that the orders leave over.
          if job.setting < setting and job.due > planned {
            ordered = model.inflow_needed(season.network.channels, season.wishes(), gate, planned)
            expect taken[job.due - 1] > min(job.setting, ordered)
          }
        }

        setting = job.setting
        since = job.planned
      }
    }
  }
}

test "if a late or early gate passes the same water, the jobs below it stay where they are" (
  busy: Busy,
  on_time: Few,
  slip: Slip,
) {
  for gate in 0..busy.reaches.size {
    var before = busy.past_season()
    before.slip_jobs(gate, List.filled(on_time, 0))
    var after = copy before
    after.slip_jobs(gate, [slip])
    if after.as_due().taken[gate] != before.as_due().taken[gate] { continue }
    for below in 0..busy.reaches.size {
      if after.is_below(below, gate) { expect after.jobs_at(below) == before.jobs_at(below) }
    }
  }
}

test "visits that leave a gate as it was don't change how its job moves the jobs below" (
  busy: Busy,
  earlier: [Slip; 4],
  earlier_count: Few,
  visits: [Slip; 3],
) {
  for gate in 0..busy.reaches.size {
    var once = busy.past_season()
    once.slip_jobs(gate, earlier.first_items(earlier_count))
    job = copy (once.jobs_at(gate).first() else continue).job
    standing = planning.marks_by_gate(once.state, "s", once.network)[gate].last()?.setting else 0
    times = visits.sorted().map(slip => once.slipped(job, slip))

    var repeated = copy once, is_to_be_corrected = false
    for at in times[..2] {
      // Only a gate that's left too far open gets a correcting job, and that's due at once.
      saved = copy repeated.jobs_at(gate)[0]
      if saved.job.setting >= standing { break }
      repeated.do_job(saved.id, at, standing)
      is_to_be_corrected = repeated.jobs_at(gate).first()?.job.due == at
      if not is_to_be_corrected { break }
    }

    if not is_to_be_corrected { continue }
    once.catch_up(gate, times[2])
    repeated.catch_up(gate, times[2])
    for below in 0..busy.reaches.size {
      if once.is_below(below, gate) {
        expect repeated.jobs_at(below).map(saved => (saved.job.due, saved.job.setting))
          == once.jobs_at(below).map(saved => (saved.job.due, saved.job.setting))
      }
    }
  }
}
