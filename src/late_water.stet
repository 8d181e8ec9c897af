// Keeps track of the water that passed a gate because it was shut or lowered late, and of what the
// gates below may do about it. Times are by the release clock, unless they say otherwise.
import server/store
import ./catching { Limits }
import ./network { Flow, max_flow, Network }
import ./schedule { Course, Flows, Mark, Overrun, Progress, Slot }
import ./series { Minute, Series, Step }

// What one gate may take of some late water.
pub data Share {
  most: Flow = 0,  // of what would spill
  kept: Flow = 0,  // for its orders, even though a low setting above has cut its allowance
  cut: Cut? = none,
}

// A share's `most` before this gate was set low, which it gets back if the gate is raised.
pub data Cut { gate: Size, most: Flow }

fn Share.at_most(self, flow: Flow) -> Share {
  Share { most: min(@most, flow), kept: min(@kept, flow), cut: none }
}

fn Share.cut_by(self, gate: Size, flow: Flow) -> Share {
  if @most <= flow { return self }
  Share { ..@at_most(flow), cut: Cut { gate, most: @after_raising(gate).most } }
}

fn Share.after_raising(self, gate: Size) -> Share {
  if @cut is some(cut) and cut.gate == gate {
    Share { ..self, most: cut.most, cut: none }
  } else {
    self
  }
}

// Water that the usual plan would spill, and that gates may be opened for. It's usually from a late
// closing or lowering. A spill is kept as one too, since it's shared out and caught in the same
// way.
pub data LateWater {
  step: Minute,  // when the step that was to stop it was planned for
  start: Minute,
  end: Minute,
  reported: Minute,       // when its report came in, by the real clock
  shares: List<Share>,    // by gate
  overran: Size? = none,  // the gate that let it through, if that was an Overrun

  // A manager raised a gate for it, so it has no report. It's only taken while the orders need it.
  is_spill: Bool = false,
}

pub LateWater is store.Row { is_spill as "is_for_orders" }

// A job that has just been reported. `standing` is the setting that its gate had.
pub data ReportedJob { gate: Size, job: Slot, at: Minute, setting: Flow, standing: Flow }

// Returns the late water that a report tells of, if a gate below could take any, and its Overrun if
// an order needs some. The marks in `gates` end with the report's own. `now` is by the real clock.
pub fn of_report(
  network: Network,
  needs: [Series],
  flows: [Flows],
  gates: [Progress],
  earlier: [LateWater],
  report: ReportedJob,
  now: Minute,
) -> (LateWater, Overrun?)? {
  ReportedJob { gate, job, at, setting, standing } = report
  Progress { marks, overruns, .. } = gates[gate]
  if at <= job.due or standing == 0 { return none }
  lowering = next_lowering(flows[gate].inflow, marks)

  // If the gate was open for late water from above, there's now more of that.
  prolonged = earlier.filter(late => late.concerns(report) and job.due <= late.end)
  var step = try (prolonged.map(late => late.step).min() else lowering)

  // If an overrun held this job up, here or above, the gates below have gone ahead of it already.
  goes_on = (overruns.last() is some(over) and job.planned <= over.end == job.due)
    or (job.setting < standing and prolonged.any(late => late.overran is not none))
  if goes_on { step = min(step, job.due) }
  start = if prolonged.is_empty() and step > job.planned { max(step, job.due) } else { job.due }

  // An overrun may have kept the gates below lower than this gate has stood since.
  were_kept_low = overruns.any(over => over.end >= (lowering else at) and over.flow < standing)
  shares = List.filled_by(flows.size, below => {
    if below == gate or not network.path_to(below).has(gate) { return Share {} }
    made = gates[below].marks
    own = lowering.map(planned => {
      if were_kept_low { return needs[below].flow_at(planned - 1) }
      stood_before(planned, flows[below].inflow, made)
    }) else 0

    Share {
      most: max(own, prolonged.map(late => late.shares[below].most).max() else 0),
      kept: if setting < job.setting { min(own, made.last()?.setting else 0) } else { 0 },
    }
  })

  if at <= start { return none }
  late = LateWater { step, start, end: at, reported: now, shares }
  is_lowering = job.setting < standing
    or (lowering is some(planned)
      and planned <= job.planned
      and flows[gate].allowance.flow_at(planned) < standing)
  if not goes_on and not (is_lowering and late.is_needed(report, network, needs, flows)) {
    return if shares.all(share => share.most == 0) { none } else { (late, none) }
  }

  // An overrun takes in any earlier visits that left the gate as it was.
  since = if prolonged.is_empty() { marks[last_change(marks)].at } else { start }
  flow = flow_for_orders(report, step, network, flows, gates)
  overrun = Overrun { step, start: min(start, max(step, since)), end: at, flow }
  (LateWater { ..late, start: overrun.start, overran: gate }, overrun)
}

// The orders below an overrun share what the gate stood at. But once a gate below has been opened
// for more than that, nobody is sent to take it back.
fn flow_for_orders(
  report: ReportedJob,
  step: Minute,
  network: Network,
  flows: [Flows],
  gates: [Progress],
) -> Flow {
  ReportedJob { gate, standing, .. } = report
  short = flows[gate].allowance.steps.first_where(it => it.at >= step and it.flow > standing)
    else return standing
  made = network.gates_below(gate).filter_map(below => gates[below].marks.last()?.planned)
  if made.any(planned => planned >= short.at) { max_flow } else { standing }
}

// Whether an order could go short if the gates below just stayed as they stood until this had
// passed.
fn LateWater.is_needed(
  self,
  report: ReportedJob,
  network: Network,
  needs: [Series],
  flows: [Flows],
) -> Bool {
  until = max(@end, report.job.planned + 1)
  var open_wetlands = 0
  for gate in network.gates_below(report.gate) {
    share = @shares[gate]
    steps = flows[gate].allowance.times_between(@step - 1, until)
    if steps.any(at => needs[gate].flow_at(at) > share.most) { return true }
    if share.most > 0 and network.channels[gate].wetland is not none { open_wetlands += 1 }
  }

  // Only the first gate is sure to pass all that it stood open for. At any other, the gates that
  // are to be lowered could take a running order's part.
  report.gate > 0 and open_wetlands > 1 and needs[report.gate].flow_at(@step) > 0
}

// Returns the step that was to lower a gate from how it stood before its last mark. That may be one
// that had run into the mark's job, or one that the job held up.
fn next_lowering(inflow: Series, marks: [Mark]) -> Minute? {
  if marks.size < 2 { return none }
  changed = last_change(marks)

  // A job that took several visits goes by the first of them.
  var first = marks.size - 1
  while first > changed + 1 and marks[first].planned <= marks[first - 1].at { first -= 1 }

  change = marks[changed]
  flow = inflow.flow_at(change.planned)
  kept = inflow.steps.last_where(step => step.at < marks[first].planned and step.flow >= flow)
  since = max(change.planned, kept?.at else change.planned)
  inflow.steps.first_where(step => step.at > since and step.flow < flow)?.at
}

// Returns the position of the mark that set a gate as it stood before its last one.
fn last_change(marks: [Mark]) -> Size {
  earlier = marks[..marks.size - 1]
  earlier.find_last_where(mark => mark.setting != earlier.last()?.setting).map(i => i + 1) else 0
}

// Returns how far a gate stood open before a step, or is going to if it hasn't got that far.
fn stood_before(step: Minute, inflow: Series, marks: [Mark]) -> Flow {
  earlier = marks[..marks.partition_point(mark => mark.planned < step)]
  share = inflow.flow_at(step - 1)
  if earlier.size == marks.size { share } else { min(share, earlier.last()?.setting else 0) }
}

// Whether the reported gate has a share, and its job doesn't come before this water.
fn LateWater.concerns(self, report: ReportedJob) -> Bool {
  @shares[report.gate].most > 0 and (@step <= report.job.planned or @start <= report.job.due)
}

// Returns this water with the shares that a later report leaves. A gate that's set low, or that's
// lowered ahead of its job, isn't opened again for water that was known of by then.
pub fn LateWater.after(self, report: ReportedJob, network: Network, flows: [Flows]) -> LateWater {
  ReportedJob { gate, job, at, setting, standing } = report
  is_low = setting < job.setting
  var shares = copy @shares

  // A gate was low before any spill that it's opened for, so that job's step says nothing new.
  if is_low and job.planned < @step and not (@is_spill and job.detour.is_extra) {
    for other, edit share in shares {
      share = share.cut_by(gate, flows[other].inflow.flow_at(@step - 1))
    }
  }

  is_ahead = at < job.due and job.setting < standing
  was_known = @reported <= at + network.minutes_to_gate(gate) or (is_low and job.detour.is_extra)
  if was_known and @concerns(report) {
    if is_ahead { shares[gate] = shares[gate].at_most(job.setting) }
    if is_low { shares[gate] = shares[gate].cut_by(gate, setting) }
  }

  LateWater { ..self, shares }
}

// Returns this water with the shares that it would have if a gate's job for `planned` had been done
// as asked.
pub fn LateWater.after_raising(
  self,
  gate: Size,
  planned: Minute,
  network: Network,
  ordered: [Series],
) -> LateWater {
  var shares = @shares.map(share => share.after_raising(gate))

  // If it was low before this water was known of, it had a low share from the start.
  if planned < @step and @overran is some(source) and network.gates_below(source).has(gate) {
    for other in [gate] + network.gates_below(gate) {
      shares[other].most = max(shares[other].most, ordered[other].flow_at(@step - 1))
    }
  }

  LateWater { ..self, shares }
}

pub fn LateWater.without_cuts_by(self, gate: Size) -> LateWater {
  LateWater { ..self, shares: @shares.map(share => share.after_raising(gate)) }
}

// Returns this water once an earlier report has been put right. Those of the gates `below` it whose
// shares are how they stood in one course get how they stand in the other.
pub fn LateWater.following(self, below: [Size], mistaken: Course, right: Course) -> LateWater {
  var shares = copy @shares
  for gate in below {
    stood = stood_before(@step, mistaken.flows[gate].inflow, mistaken.gates[gate].marks)
    if shares[gate].most == stood and shares[gate].cut is none {
      shares[gate].most = stood_before(@step, right.flows[gate].inflow, right.gates[gate].marks)
    }
  }

  LateWater { ..self, shares }
}

// Returns a report's own late water once it has been put right. `found` is what it would tell of if
// it came in now. What was `known` may go by water that has been forgotten since, so that stays,
// unless a low setting has made more of it late. An overrun is never added afterward.
pub fn corrected(known: LateWater?, found: LateWater?) -> LateWater? {
  if found is some(late) and late.overran is none and known?.overran is none {
    if late.step < (known?.step else Int.max_value()) { return late }
  }

  var own = try known
  for gate, edit share in own.shares {
    share.kept = min(found?.shares[gate].kept else 0, share.most)
  }

  own
}

// Returns a flow for the minutes of an overrun in which a gate's orders need more than its share.
pub fn contested(known: [LateWater], network: Network, ordered: [Series]) -> Series {
  series.highest(known.flat_map(late => {
    below = late.overran.map(gate => network.gates_below(gate)) else []
    during = Series.between(late.start, late.end, max_flow)
    below.map(gate => {
      ordered[gate].at_most(during)
        .less(Series.between(late.start, late.end, late.shares[gate].most))
    })
  }))
}

// Returns what a gate may do about all of its system's late water. It isn't opened before
// `earliest`, or before the last report that concerns it came in.
//
// Below an overrun, the usual plan has stopped waiting for the water. So the gate's overdue jobs
// have to catch it, whenever the report came in.
pub fn limits(
  known: [LateWater],
  network: Network,
  gate: Size,
  last: Mark?,
  ordered: Series,
  contested: Series,
  earliest: Minute,
) -> Limits {
  travel = network.minutes_to_gate(gate)
  above = network.path_to(gate)[1..]
  overrun_ends = known.filter_map(late => if above.has(try late.overran) { late.end } else { none })
  gives_way = not overrun_ends.is_empty()
  feeds_overrun = known.any(late => late.overran is some(it) and network.path_to(it).has(gate))
  told = known
      .filter_map(late => {
        if late.shares[gate].most > 0 { late.reported - travel } else { none }
      })
      .max()
    else return Limits {}

  var ceilings = List<Series>(), floors = List<Series>()
  var opens_from = if gives_way { earliest } else { max(told, earliest) }
  for LateWater { step, start, end, reported, shares, overran: _, is_spill } in known {
    if end <= reported - travel and not gives_way { continue }
    Share { most, kept, cut: _ } = shares[gate]
    since = max(start, last?.at else start)
    ceilings.push(
      if is_spill {
        still_ordered(ordered, since, end, most)
      } else {
        Series.between(since, end, most)
      }
    )
    floors.push(still_ordered(ordered, since, end, min(kept, last?.setting else 0)))

    // A gate that made this step early can stay as it is until the water comes. But it can't in an
    // earlier overrun, whose water the gates below it may have no share of.
    if last is some(mark) and mark.planned >= step {
      from = max(mark.at, overrun_ends.filter(at => at <= start).max() else mark.at)
      ceilings.push(Series.between(from, start, min(most, mark.setting)))
    } else if gives_way and most > 0 {
      opens_from = min(opens_from, since)
    }
  }

  Limits {
    floor: series.highest(floors),
    ceiling: series.highest(ceilings),
    opens_from,
    told: if gives_way or feeds_overrun { none } else { told },
    contested: if gives_way { contested } else { Series {} },
  }
}

// Returns as much of a flow as the orders have needed all along, from `start` until `end`.
fn still_ordered(ordered: Series, start: Minute, end: Minute, most: Flow) -> Series {
  if end <= start or most == 0 { return Series {} }
  var steps = List<Step>(), flow = most
  for at in [start] + ordered.times_between(start, end) {
    flow = min(flow, ordered.flow_at(at))
    steps.push(Step { at, flow })
  }

  Series { steps: steps + [Step { at: end, flow: 0 }] }
}
