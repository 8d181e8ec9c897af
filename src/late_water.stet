// Keeps track of the water that passed a gate because it was shut or lowered late, and of what the
// gates below may do about it. Times are by the release clock, unless they say otherwise.
import ./catching { Limits }
import ./network { Flow, Network }
import ./schedule { Flows, Mark, Slot }
import ./series { Minute, Series, Step }

// What one gate may take of some late water.
pub data Share {
  most: Flow = 0,  // of what would spill
  kept: Flow = 0,  // for its orders, even though a low setting above has cut its allowance
  cut: Cut? = none,
}

// A share's `most` before this gate was set low, which it gets back if the gate is raised.
pub data Cut { gate: Size, most: Flow }

fn Share.at_most(self, flow: Flow) -> Share {
  Share { most: min(@most, flow), kept: min(@kept, flow), cut: none }
}

fn Share.cut_by(self, gate: Size, flow: Flow) -> Share {
  if @most <= flow { return self }
  Share { ..@at_most(flow), cut: Cut { gate, most: @after_raising(gate).most } }
}

fn Share.after_raising(self, gate: Size) -> Share {
  if @cut is some(cut) and cut.gate == gate {
    Share { ..self, most: cut.most, cut: none }
  } else {
    self
  }
}

pub data LateWater {
  step: Minute,  // when the step that was to stop it was planned for
  start: Minute,
  end: Minute,
  reported: Minute,     // when its report came in, by the real clock
  shares: List<Share>,  // by gate
}

// A job that has just been reported. `standing` is the setting that its gate had.
pub data Report { gate: Size, job: Slot, at: Minute, setting: Flow, standing: Flow }

// Returns the late water that a report tells of, if a gate below could take any. `marks` are the
// usual plan's, and end with the report's own. `now` is by the real clock.
pub fn of_report(
  network: Network,
  flows: [Flows],
  marks: [List<Mark>],
  earlier: [LateWater],
  report: Report,
  now: Minute,
) -> LateWater? {
  Report { gate, job, at, setting, standing } = report
  if at <= job.due or standing == 0 { return none }
  lowering = next_lowering(flows[gate].inflow, marks[gate])

  // If the gate was open for late water from above, there's now more of that.
  prolonged = earlier.filter(late => late.concerns(report) and job.due <= late.end)
  step = try (prolonged.map(late => late.step).min() else lowering)
  start = if prolonged.is_empty() and step > job.planned { max(step, job.due) } else { job.due }

  shares = List.filled_by(flows.size, below => {
    if below == gate or not network.path_to(below).has(gate) { return Share {} }
    own = lowering.map(planned => stood_before(planned, flows[below].inflow, marks[below])) else 0
    Share {
      most: max(own, prolonged.map(late => late.shares[below].most).max() else 0),
      kept: if setting < job.setting { min(own, marks[below].last()?.setting else 0) } else { 0 },
    }
  })

  if at <= start or shares.all(share => share.most == 0) { return none }
  LateWater { step, start, end: at, reported: now, shares }
}

// Returns the step that was to lower a gate from how it stood before its last mark. That may be one
// that had run into the mark's job, or one that the job held up.
fn next_lowering(inflow: Series, marks: [Mark]) -> Minute? {
  (earlier, last) = (marks[..marks.size - 1], marks[marks.size - 1])
  standing = (try earlier.last()).setting
  change = earlier[earlier.find_last_where(mark => mark.setting != standing).map(i => i + 1) else 0]
  flow = inflow.flow_at(change.planned)
  kept = inflow.steps.last_where(step => step.at < last.planned and step.flow >= flow)
  since = max(change.planned, kept?.at else change.planned)
  inflow.steps.first_where(step => step.at > since and step.flow < flow)?.at
}

// Returns how far a gate stood open before a step, or is going to if it hasn't got that far.
fn stood_before(step: Minute, inflow: Series, marks: [Mark]) -> Flow {
  earlier = marks[..marks.partition_point(mark => mark.planned < step)]
  share = inflow.flow_at(step - 1)
  if earlier.size == marks.size { share } else { min(share, earlier.last()?.setting else 0) }
}

// Whether the reported gate has a share, and its job doesn't come before this water.
fn LateWater.concerns(self, report: Report) -> Bool {
  @shares[report.gate].most > 0 and (@step <= report.job.planned or @start <= report.job.due)
}

// Returns this water with the shares that a later report leaves. A gate that's set low, or that's
// lowered ahead of its job, isn't opened again for water that was known of by then.
pub fn LateWater.after(self, report: Report, network: Network, flows: [Flows]) -> LateWater {
  Report { gate, job, at, setting, standing } = report
  is_low = setting < job.setting
  var shares = copy @shares
  if is_low and job.planned < @step {
    for other, edit share in shares {
      share = share.cut_by(gate, flows[other].inflow.flow_at(@step - 1))
    }
  }

  is_ahead = at < job.due and job.setting < standing
  was_known = @reported <= at + network.minutes_to_gate(gate) or (is_low and job.detour.is_extra)
  if was_known and @concerns(report) {
    if is_ahead { shares[gate] = shares[gate].at_most(job.setting) }
    if is_low { shares[gate] = shares[gate].cut_by(gate, setting) }
  }

  LateWater { ..self, shares }
}

// Returns this water with the shares that it would have if this gate had been set as asked.
pub fn LateWater.after_raising(self, gate: Size) -> LateWater {
  LateWater { ..self, shares: @shares.map(share => share.after_raising(gate)) }
}

// Returns what a gate may do about all of its system's late water. It isn't opened before
// `earliest`, or before the last report that concerns it came in.
pub fn limits(
  known: [LateWater],
  gate: Size,
  travel: Int,
  last: Mark?,
  ordered: Series,
  earliest: Minute,
) -> Limits {
  told = known
      .filter_map(late => {
        if late.shares[gate].most > 0 { late.reported - travel } else { none }
      })
      .max()
    else return Limits {}

  var ceilings = List<Series>(), floors = List<Series>()
  for LateWater { step, start, end, reported, shares } in known {
    if end <= reported - travel { continue }
    Share { most, kept, cut: _ } = shares[gate]
    since = max(start, last?.at else start)
    ceilings.push(Series.between(since, end, most))
    floors.push(still_ordered(ordered, since, end, min(kept, last?.setting else 0)))

    // A gate that made this step early can stay as it is until the water comes.
    if last is some(mark) and mark.planned >= step {
      ceilings.push(Series.between(mark.at, start, min(most, mark.setting)))
    }
  }

  Limits {
    floor: series.highest(floors),
    ceiling: series.highest(ceilings),
    opens_from: max(told, earliest),
    told,
  }
}

// Returns as much of a flow as the orders have needed all along, from `start` until `end`.
fn still_ordered(ordered: Series, start: Minute, end: Minute, most: Flow) -> Series {
  if end <= start or most == 0 { return Series {} }
  var steps = List<Step>(), flow = most
  for at in [start] + ordered.times_between(start, end) {
    flow = min(flow, ordered.flow_at(at))
    steps.push(Step { at, flow })
  }

  Series { steps: steps + [Step { at: end, flow: 0 }] }
}
