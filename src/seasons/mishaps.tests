// The ways that a season goes wrong, which tests of several topics start from.
import ../planning { SavedJob }
import ../series { Minute }
import ../state { Job }
import ./inputs { Few, Slip }
import ./season { Season }

// A closing or a lowering that's done late, and may be reported later still.
pub data Lapse { earlier_lowerings: Few, lateness: Few, report_delay: Few? }

// Overlooks one of the jobs that lower this gate. Returns it, and when it was done.
pub fn overlook(edit season: Season, gate: Size, lapse: Lapse) -> (SavedJob, Minute)? {
  jobs = season.jobs_at(gate)
  var lowerings = List<SavedJob>(), setting = season.standing(gate)
  for saved in jobs {
    if saved.job.setting < setting and saved.job.due > season.now { lowerings.push(saved) }
    setting = saved.job.setting
  }

  if lowerings.is_empty() { return none }
  late = lowerings[lapse.earlier_lowerings % lowerings.size]
  (late, overlook_job(edit season, late.job, lapse))
}

// Works on time until this job's report comes in, but leaves its gate alone once it's due. Returns
// when it was done.
pub fn overlook_job(edit season: Season, late: Job, lapse: Lapse) -> Minute {
  season.work_until(late.due - 1)
  at = late.due + 1 + lapse.lateness * 3
  season.work_until(at + (lapse.report_delay else 0), except: late.gate)
  at
}

// Returns a season in which a late closing or lowering has just been reported at this gate.
pub fn after_lapse(start: Season, gate: Size, lapse: Lapse) -> Season? {
  var season = copy start
  (late, at) = try overlook(edit season, gate, lapse)
  season.do_job(late.id, at, late.job.setting)
  season
}

// A job is done too low, and perhaps late or early. The gate is then left for some minutes.
pub data Blunder { after: Few, slip: Slip, eighths: Few, wait: Few }

// Returns the season after a blunder at this gate, and as it would be had it been set as asked.
pub fn after_blunder(start: Season, gate: Size, blunder: Blunder) -> (Season, Season)? {
  var season = copy start
  season.work_until(season.now + blunder.after * 2)
  season.work_until(
    max(season.now, (try season.jobs_at(gate).first()).job.due + blunder.slip / 3),
    except: gate,
  )
  SavedJob { id, job } = copy try season.jobs_at(gate).first()
  var as_asked = copy season
  as_asked.do_job(id, season.now, job.setting)
  as_asked.work_until(season.now + blunder.wait)
  season.do_job(id, season.now, job.setting * blunder.eighths / 8)
  season.work_until(season.now + blunder.wait, except: gate)
  (season, as_asked)
}

// The first gate's lowering is overlooked, and meanwhile a gate below it is lowered too far.
pub data Tangle { lowering: Few, eighths: Few, lateness: Few, report_delay: Few }

// Returns the season once the late lowering has been reported, and the id of the low report. The
// gate may already have been low, at `stood` eighths of what it was asked.
pub fn after_tangle(
  start: Season,
  gate: Size,
  tangle: Tangle,
  stood: Few? = none,
) -> (Season, Text)? {
  var season = copy start
  ends = season.state.orders.all().values().map(order => order.end)
  step = try ends.get(tangle.lowering % max(ends.size, 1))
  late = copy try season.jobs_at(0).first_where(saved => saved.job.planned == step)
  low = copy try season.jobs_at(gate).first_where(saved => saved.job.planned == step)
  season.work_until(late.job.due - 1)
  season.work_until(low.job.due - 1, except: 0)
  if stood is some(eighths) and season.latest(gate) is some((id, made)) {
    season.correct(id, made.setting * eighths / 8)
    if season.jobs_at(gate).first()?.id != low.id { return none }
  }

  season.do_next(gate, low.job.due, low.job.setting * tangle.eighths / 8)

  at = late.job.due + 1 + tangle.lateness * 2
  season.work_until(max(season.now, at) + tangle.report_delay / 2, except: 0)
  season.do_job(late.id, at, late.job.setting)
  (season, low.id)
}
