// The changes to a system's orders and jobs. Nothing here knows about requests or replies.
part planning/backdating, planning/correcting, planning/jobs, planning/marks, planning/putting_back
part planning/raising, planning/repinning, planning/undoing, proofs/planning

import error
import server/saved_state { Tx }
import server/store
import ./catching { Limits }
import ./demand { Order, OverCapacity }
import ./forecast
import ./holds
import ./late_water { LateWater, Report, Share }
import ./minutes
import ./network { Channel, Flow, max_flow, Network }
import ./pins { Pin }
import ./schedule { Course, Detour, Flows, Mark, Progress, Slot }
import ./series { Minute, Series, Step }
import ./sharing
import ./state {
  Adjustment, holder_of, Job, Key, manager_role, Raise, Replaced, Revision, State, Undo,
}

// Every change replans a whole system, so these keep that quick.
const max_orders = 5_000
const max_gate_passes = 25_000  // Each order counts once for every gate that its water passes.

// The water would have had to leave the storage before the next minute.
pub data TooSoon {}

// A change to the orders takes effect from this minute. The current one has begun, and gates may
// have been adjusted in it already.
pub fn next_minute(tx: Tx) -> Minute { minutes.of(tx.now) + 1 }

pub fn network_of(state: State, system_id: Str) -> Network {
  error.found(state.systems.get(system_id)).network
}

// Returns the new order's id.
pub fn place_order(edit state: State, edit tx: Tx, system_id: Str, order: Order) -> Text {
  spec orders_wanted = old state.orders_of(system_id) + [order]
  spec network_found = old state.systems.row(system_id)?.network
  claim if succeeds {
    network_found is some(found) and demand.fit(found, orders_wanted)
  }

  claim if succeeds { state.orders.row((system_id, result)) == order }
  claim if fails OverCapacity(over) {
    network_found is some(found) and demand.is_overfilled(found, orders_wanted, over)
  }

  claim keeps_rules(old state, state, system_id)
  claim if fails TooSoon(_) { order.start < next_minute(old tx) }
  claim if fails error.Error(_) and network_found is some(found) {
    not has_room_for(found, orders_wanted)
  }

  network = network_of(state, system_id)
  if order.start < next_minute(tx) { fail TooSoon {} }
  orders = state.orders_of(system_id) + [order]
  if not has_room_for(network, orders) {
    fail error.conflict("this system has no room for more orders", code: "too_many_orders")
  }

  _ = demand.needs(network, orders)  // This fails if a channel would be overfilled.
  id = tx.new_id()
  state.orders.insert((system_id, id), order)
  kept = pins_left_by_raises(state, system_id, network, order)
  plan_for_orders(edit state, edit tx, system_id, order.start, [(id, none)], kept)
  id
}

pub fn has_room_for(network: Network, orders: [Order]) -> Bool {
  orders.size <= max_orders
    and orders.sum(order => network.path_to(order.channel).size) <= max_gate_passes
}

// Ends an order, and its make-ups, with the water that is due to leave the storage before the next
// minute. Returns what's left of the order.
pub fn cancel_order(edit state: State, edit tx: Tx, system_id: Str, id: Str) -> Order {
  claim if succeeds {
    state.orders.row((system_id, id)) == result and result.is_canceled
  }

  claim if succeeds and old state.orders.row((system_id, id)) is some(was) and not was.is_canceled {
    result == was.canceled(from: next_minute(old tx))
  }

  claim if succeeds { keeps_rules(old state, state, system_id) }

  order = error.found(state.orders.get((system_id, id)))
  if order.is_canceled { return order }
  next = next_minute(tx)
  unfinished = state.orders.all().under(system_id).to_list().filter((((_, other_id), other)) => {
    (other_id == id or other.makes_up == id) and not other.is_canceled and other.end > next
  })

  // A gate that was opened early for one is to be shut now, and not when that was to start.
  (network, made) = (network_of(state, system_id), adjustments_of(state, system_id))
  from = unfinished
      .map(((_, other)) => if made.any(it => begins(it, other, network)) {
        next
      } else {
        max(next, other.start)
      })
      .min()
    else fail error.conflict("all of this order's water was due to leave already", code: "too_late")

  for ((_, other_id), other) in unfinished {
    invariant every key: Key {
      key.0 == system_id or state.orders.row(key) == old state.orders.row(key)
    }

    state.orders.put((system_id, other_id), other.canceled(from: next))
  }

  // If only its make-ups had water to leave, this keeps its hours.
  canceled = order.canceled(from: next)
  state.orders.put((system_id, id), canceled)
  before: List<(Text, Order?)> = unfinished.map(((key, other)) => (key.1, some(other)))
  plan_for_orders(edit state, edit tx, system_id, from, before)
  canceled
}

// Whether this opened a gate for the order, which may have been well before its start.
fn begins(made: Adjustment, order: Order, network: Network) -> Bool {
  order.start <= made.job.planned < order.end
    and made.setting > 0
    and network.path_to(order.channel).has(made.job.gate)
}

// Lets the plan change from the minute `from` on, even at a gate whose jobs were done ahead of it.
// Otherwise a gate that was shut a week early would get no jobs for that week.
fn unsettle(edit state: State, system_id: Str, from: Minute) -> Replaced {
  claim only_moves_jobs(old state, state, system_id)

  network = network_of(state, system_id)
  visits = visits_of(state, system_id, network)

  // A late visit is only after `from` if the clock has been set back.
  end = max(from, visits.filter(it => it.at > it.planned).map(it => it.at + 1).max() else from)
  pin_visits(edit state, system_id, network, visits, since: end, end: end)
}

// Steps never overtake each other, so the visits that were moved ahead of `end` are planned afresh
// for when they really are, as are any that they passed. The plan for those minutes is pinned, so
// that its water keeps its jobs. The pins start no later than `since`.
fn pin_visits(
  edit state: State,
  system_id: Str,
  network: Network,
  visits: [Visit],
  since: Minute,
  end: Minute,
) -> Replaced {
  claim only_moves_jobs(old state, state, system_id)

  earlier = visits.filter(visit => visit.at < end)
  start = last_clear_minute(earlier, since)
  var replaced = Replaced { start, pins: pins_from(state, system_id, start) }
  unpin(edit state, system_id, from: start)
  if start == end { return replaced }

  replaced.raises = forget_raises(edit state, system_id, network, start)
  for gate in 0..network.channels.size {
    state.pins.put((system_id, gate, start), Pin { start, end, flow: 0 })
  }

  for Visit { id, gate, planned, at, setting } in earlier {
    pin = Pin { start: max(at, start), end, flow: setting }
    state.pins.put((system_id, gate, pin.start), pin)
    if at < start { continue }
    key: Key = (system_id, id else continue)
    set_planned(edit state, key, at)
    replaced.planned.push((key.1, planned))
  }

  replaced
}

fn set_planned(edit state: State, key: Key, planned: Minute) {
  claim only_moves_jobs(old state, state, key.0)

  is_open = state.jobs.update(key, job => { job.planned = planned })
  if not is_open { state.settled_until.put(key, planned) }
}

// Once some of a gate's visits have been planned afresh, moves up any that they have overtaken.
fn keep_in_turn(edit state: State, system_id: Str, network: Network) {
  claim only_moves_jobs(old state, state, system_id)

  var last = List.filled(network.channels.size, Int.min_value())
  for Visit { id, gate, planned, .. } in visits_of(state, system_id, network) {
    key: Key = (system_id, id else continue)
    if state.jobs.has(key) { break }
    if planned < last[gate] { state.settled_until.put(key, last[gate]) }
    last[gate] = max(last[gate], planned)
  }

  for ((_, gate), raise) in state.raises.all().under(system_id).to_list() {
    last[gate] = max(last[gate], raise.planned)
    state.raises.put((system_id, gate), Raise { ..raise, planned: last[gate] })
  }

  for ((_, id), job) in state.jobs.all().under(system_id).to_list() {
    if job.planned < last[job.gate] { set_planned(edit state, (system_id, id), last[job.gate]) }
  }
}

fn unpin(edit state: State, system_id: Str, from: Minute) {
  for (key, pin) in state.pins.all().under(system_id).to_list() {
    if pin.start >= from {
      state.pins.remove(key)
    } else if pin.end > from {
      state.pins.put(key, Pin { ..pin, end: from })
    }
  }
}

// An adjustment, or an open job as if it's done when due, as the usual plan counts it. Both times
// are by the release clock. It has no id if it's a slot that an open job skips.
data Visit { id: Text?, gate: Size, planned: Minute, at: Minute, setting: Flow }

fn Visit.new(take id: Text?, gate: Size, mark: Mark) -> Visit {
  Visit { id, gate, planned: mark.planned, at: mark.at, setting: mark.setting }
}

// Each gate's visits are in turn.
fn visits_of(state: State, system_id: Str, network: Network) -> List<Visit> {
  travel = List.filled_by(network.channels.size, gate => network.minutes_to_gate(gate))
  var visits = List<Visit>(), marks = List.filled(travel.size, List<Mark>())
  for (key, made) in state.adjustments.all_by(it => it.number).under(system_id).to_list() {
    (gate, skips) = (made.job.gate, made.job.detour?.skipped.size else 0)
    add_usual_marks(edit marks[gate], state, key, made, travel[gate])
    for index, mark in marks[gate].last_items(skips + 1) {
      visits.push(Visit(if index < skips { skipped_key(key, index).1 } else { key.1 }, gate, mark))
    }
  }

  for (key, job) in state.jobs.all_by(it => it.due).under(system_id).to_list() {
    (gate, slot) = (job.gate, slot_of(job, travel[job.gate]))
    for mark in slot.detour.skipped {
      visits.push(Visit(none, gate, mark))
      marks[gate].push(mark)
    }

    done = Mark { ..slot.as_done(), setting: slot.detour.usual else slot.setting }
    mark = holds.usual_mark(done, slot.detour, marks[gate].last())
    visits.push(Visit(key.1, gate, mark))
    marks[gate].push(mark)
  }

  visits
}

// Returns the latest minute, up to `limit`, that no visit has been moved across.
fn last_clear_minute(visits: [Visit], limit: Minute) -> Minute {
  var minute = limit
  for visit in reverse visits.sorted_by(visit => max(visit.planned, visit.at)) {
    if max(visit.planned, visit.at) >= minute { minute = min(minute, min(visit.planned, visit.at)) }
  }

  minute
}

fn open_job(state: State, system_id: Str, id: Str) -> Job {
  if state.adjustments.has((system_id, id)) {
    fail error.conflict("this job has already been reported", code: "already_reported")
  }

  error.found(state.jobs.get((system_id, id)))
}

pub fn claim_job(edit state: State, tx: Tx, system_id: Str, id: Str) -> Job {
  claim if succeeds { holder_of(state.jobs.row((system_id, id))) == tx.user_id }

  var job = open_job(state, system_id, id)
  if job.claimed_by is some(holder) and holder != tx.user_id {
    fail error.conflict("someone else has claimed this job", code: "claimed")
  }

  job.claimed_by = tx.user_id
  state.jobs.put((system_id, id), job)
  job
}

// The job is withdrawn if it was only being kept for its operator.
pub fn release_job(edit state: State, edit tx: Tx, system_id: Str, id: Str) {
  job = open_job(state, system_id, id)
  holder = job.claimed_by else return
  if holder != tx.user_id and tx.role < manager_role {
    fail error.forbidden("only its operator or a manager can release a job", code: "not_yours")
  }

  state.jobs.put((system_id, id), Job { ..job, claimed_by: none })
  replan(edit state, edit tx, system_id)
}

// Records what really happened, so any setting is taken, even one that the channel can't carry.
pub fn report_job(
  edit state: State,
  edit tx: Tx,
  system_id: Str,
  id: Str,
  at: Minute,
  setting: Flow,
) -> Adjustment {
  claim if succeeds {
    state.adjustments.row((system_id, id)) == result
      and result.at == at
      and result.setting == setting
      and old state.jobs.row((system_id, id)) == result.job
  }

  // It was the caller's job, and that's the only claim that ends.
  claim if succeeds {
    old state.adjustments.row((system_id, id)) is none
      and state.adjustments.differs_only_at(old state.adjustments, (system_id, id))
      and result.job.claimed_by == (old tx).user_id
      and every key: Key {
        holder_of(state.jobs.row(key))
          == if key == (system_id, id) { none } else { holder_of(old state.jobs.row(key)) }
      }
  }

  claim if succeeds {
    every key: Key {
      if key.0 == system_id {
        state.is_workable(key)
      } else {
        state.jobs.row(key) == old state.jobs.row(key)
      }
    }
  }

  job = open_job(state, system_id, id)
  if job.claimed_by != tx.user_id {
    fail error.conflict("you have to claim a job before you report it", code: "not_claimed")
  }

  if not error.found(state.systems.get(system_id)).described_at <= at <= minutes.of(tx.now) {
    reason = error.bad_request("has to be between when the system was described and now")
    fail error.with_field(reason, "at")
  }

  adjustment = Adjustment { number: state.adjustments.count_under(system_id), job, at, setting }
  state.jobs.remove((system_id, id))
  state.adjustments.insert((system_id, id), adjustment)
  check_turn(state, (system_id, id), adjustment)  // If this fails, none of it is saved.
  if not is_raise_to_come(state, system_id, job) { state.raises.remove((system_id, job.gate)) }
  plan_for_report(edit state, edit tx, system_id, id, adjustment)
  adjustment
}

// Saves the late water that an adjustment tells of, and what it changes about any other.
fn track_late_water(edit state: State, system_id: Str, id: Str, made: Adjustment, now: Minute) {
  Adjustment { job, at, setting, .. } = made
  if at == job.due and setting == job.setting { return }
  earlier = state.late_water.all().under(system_id).to_list()
  if at <= job.due and earlier.is_empty() { return }

  network = network_of(state, system_id)
  report = report_of(state, system_id, network, made)
  Course { needs, gates, flows } = course_of(state, system_id, network)
  for (key, late) in earlier {
    revised = late.after(report, network, flows)
    if revised != late { state.late_water.put(key, revised) }
  }

  known = earlier.map(row => row.1)
  (late, overrun) =
    late_water.of_report(network, needs, flows, gates, known, report, now) else return
  state.late_water.put((system_id, id), late)
  if overrun is some(over) { state.overruns.put((system_id, job.gate, over.end), over) }
}

// `made` is its gate's latest adjustment.
fn report_of(state: State, system_id: Str, network: Network, made: Adjustment) -> Report {
  Adjustment { job, at, setting, .. } = made
  travel = network.minutes_to_gate(job.gate)
  own = marks_by_gate(state, system_id, network)[job.gate]
  standing = own.get(own.size - 2)?.setting else 0
  Report { gate: job.gate, job: slot_of(job, travel), at: at - travel, setting, standing }
}

fn course_of(state: State, system_id: Str, network: Network) -> Course {
  needs = pinned_needs(state, system_id, network, ordered_flows(state, system_id, network))
  gates = progress_by_gate(state, system_id, network)
  flows = schedule.flows_by_gate(network, needs, gates)
  Course { needs, gates, flows }
}

// Late water is kept until it has passed every gate, and the jobs up to its end have been reported.
fn forget_late_water(edit state: State, system_id: Str, now: Minute) {
  known = state.late_water.all().under(system_id).to_list()
  if known.is_empty() { return }

  network = network_of(state, system_id)
  travel = List.filled_by(network.channels.size, gate => network.minutes_to_gate(gate))
  var settled = now - (travel.max() else 0)
  for row in state.jobs.all().under(system_id) {
    Job { gate, planned, due, detour, .. } = row.value()
    settled = min(settled, detour?.skipped.first()?.at else (due - travel[gate]))

    // The gate may be staying open for it, through a gap before some later water.
    if detour?.is_extra == true { settled = min(settled, planned) }
  }

  for (key, late) in known {
    if late.end < settled { state.late_water.remove(key) }
  }
}

// A gate's jobs are reported in order, so that its last adjustment is always how it stands now.
// Work that was done before the orders changed doesn't wait for the jobs that they added.
fn check_turn(state: State, key: Key, made: Adjustment) {
  if not jobs_ahead(state, key.0, made.job).is_empty() and version_done(state, key, made) is none {
    fail error.conflict("an earlier job at this gate has to be reported first", code: "earlier_job")
  }

  for row in state.adjustments.all().under(key.0) {
    other = row.value()
    if other.job.gate == made.job.gate and other.at > made.at {
      fail error.conflict("this gate has been adjusted since that time", code: "adjusted_since")
    }
  }
}

// Brings a system's jobs into line with its orders, and with the adjustments that have been made.
fn replan(edit state: State, edit tx: Tx, system_id: Str) {
  claim succeeds == (state.systems.row(system_id) is not none)
  claim if succeeds { state.orders_fit(system_id) }
  claim keeps_claims(old state, state)
  claim every key: Key {
    if succeeds and key.0 == system_id {
      state.is_workable(key)
    } else {
      state.jobs.row(key) == old state.jobs.row(key)
    }
  }

  network = network_of(state, system_id)
  state.undos.remove(system_id)
  plan_put_backs(edit state, system_id, network, minutes.of(tx.now))
  jobs = jobs_by_gate(state, system_id, network)
  spec made = marks_by_gate(state, system_id, network)
  travel = List.filled_by(network.channels.size, gate => network.minutes_to_gate(gate))
  plan = plan_for(state, system_id, network, jobs, minutes.of(tx.now))
  for gate, slots in plan {
    // This system's jobs are all at its own gates, and no other system's are touched.
    invariant every key: Key {
      if key.0 == system_id {
        if state.jobs.row(key) is some(job) { job.gate < plan.size }
      } else {
        state.jobs.row(key) == old state.jobs.row(key)
      }
    }

    invariant every earlier in 0..gate {
      carries_out(state, system_id, earlier, travel[earlier], plan[earlier])
    }

    invariant every later in gate..plan.size { are_jobs_at(state, system_id, later, jobs[later]) }

    prove every saved in jobs[gate] {
      saved.job.claimed_by is none or claimed_steps(jobs[gate]).has(saved.job.planned)
    }

    revise_jobs(edit state, edit tx, system_id, gate, travel[gate], jobs[gate], slots)
  }

  prove every gate in 0..plan.size {
    are_workable_at(state, system_id, gate, made[gate].last(), network.channels[gate])
  } by {
    plan_is_saved(
      state,
      system_id,
      gate,
      travel[gate],
      plan[gate],
      made[gate].last(),
      claimed_steps(jobs[gate]),
      network.channels[gate],
    )
  }

  proof gates_are_workable(state, system_id, network, made)
}

// Returns each gate's slots.
fn plan_for(
  state: State,
  system_id: Str,
  network: Network,
  jobs: [List<SavedJob>],
  now: Minute,
) -> List<List<Slot>> {
  proved require jobs.size == network.channels.size
  claim demand.fit(network, state.orders_of(system_id)) and result.size == jobs.size
  claim every gate, slots in result {
    last = marks_by_gate(state, system_id, network)[gate].last()
    holds.can_follow(slots, last, claimed_steps(jobs[gate]), network.channels[gate])
  }

  ordered = ordered_flows(state, system_id, network)
  needs = pinned_needs(state, system_id, network, ordered)
  marks = usual_marks_by_gate(state, system_id, network)
  made = marks_by_gate(state, system_id, network)
  latest = last_adjustments(state, system_id, network)
  has_overrun =
    state.late_water.all().under(system_id).values().any(late => late.overran is not none)
  gates = List.filled_by(jobs.size, gate => Progress {
    marks: marks[gate],
    claimed: claimed_steps(jobs[gate]),
    overruns: state.overruns.all().under((system_id, gate)).values(),
    stands: is_left_standing(marks[gate].last(), made[gate].last(), latest[gate], jobs[gate]),
    as_set: if has_overrun { as_set(made[gate], network.channels[gate]) } else { Series {} },
  })

  limits = limits_by_gate(state, system_id, network, ordered, jobs, now)
  catching.revise(network, schedule.plan(network, needs, gates), gates, made, limits)
}

// Whether nobody has claimed a job to make a gate's last step again. `usual` is its last mark as
// the usual plan counts it, and `real` is how its `latest` adjustment really was.
fn is_left_standing(usual: Mark?, real: Mark?, latest: Adjustment?, jobs: [SavedJob]) -> Bool {
  has_strayed = usual != real or latest?.job.detour is not none
  jobs.all(saved => {
    Job { planned, claimed_by, detour, .. } = saved.job
    if claimed_by is none or planned != usual?.planned { return true }

    // A job for late water keeps a slot while it's claimed, though that leaves the gate as it was.
    setting = usual_setting(saved.job) else return true
    setting == usual?.setting and (detour is not none or has_strayed)
  })
}

fn as_set(made: [Mark], channel: Channel) -> Series {
  steps = made.map(mark => Step { at: mark.at, flow: min(mark.setting, channel.capacity) })
  Series { steps: steps + made.last_items(1).map(mark => Step { at: mark.at, flow: 0 }) }
}

// Returns what each gate may do about late water.
fn limits_by_gate(
  state: State,
  system_id: Str,
  network: Network,
  ordered: [Series],
  jobs: [List<SavedJob>],
  now: Minute,
) -> List<Limits> {
  claim result.size == jobs.size

  known = state.late_water.all().under(system_id).values()
  if known.is_empty() { return List.filled(jobs.size, Limits {}) }
  latest = last_adjustments(state, system_id, network)
  low = jobs_to_redo(state, system_id, network)
  contested = late_water.contested(known, network, ordered)

  // Late water goes by the furthest step that a gate has made, though pins may have taken that
  // back.
  var furthest = List.filled(jobs.size, Int.min_value())
  for made in state.adjustments.all().under(system_id).values() {
    furthest[made.job.gate] = max(furthest[made.job.gate], made.job.planned)
  }

  List.filled_by(jobs.size, gate => {
    travel = network.minutes_to_gate(gate)
    raise = state.raises.get((system_id, gate))
    redone = if raise?.puts_back == false { low[gate]?.setting } else { none }
    last = latest[gate].map(made => Mark {
      planned: furthest[gate],
      at: made.at - travel,
      setting: redone else made.setting,
    })

    // An opening that's overdue stays where it is, but a new one is never for a time that has gone.
    earliest = min(now, jobs[gate].first()?.job.due else now) - travel
    var limits = late_water.limits(known, network, gate, last, ordered[gate], contested, earliest)
    if latest[gate] is some(made) and made.setting <= made.job.setting {
      limits = limits.having_stood(Series.between(made.at - travel, earliest, made.setting))
    }

    (some(Raise { due, .. }), some(asked)) = (raise, redone) else return limits
    limits.raised_to(asked, due)
  })
}

fn ordered_flows(state: State, system_id: Str, network: Network) -> List<Series> {
  orders = state.orders_of(system_id)
  demand.needs(network, orders) catch _ { panic("the saved orders fit the channels") }
}

fn pinned_needs(state: State, system_id: Str, network: Network, ordered: [Series]) -> List<Series> {
  List.filled_by(ordered.size, gate => {
    pinned = state.pins.all().under((system_id, gate)).values()
    pins.apply(ordered[gate], pinned, network.channels[gate])
  })
}

// Leaves out the claims, which don't change any flow.
fn progress_by_gate(state: State, system_id: Str, network: Network) -> List<Progress> {
  claim result.size == network.channels.size

  marks = usual_marks_by_gate(state, system_id, network)
  List.filled_by(marks.size, gate => Progress {
    marks: marks[gate],
    overruns: state.overruns.all().under((system_id, gate)).values(),
  })
}
