// The commands that change a system's orders and jobs. Nothing here knows about requests or
// replies. GLOSSARY.md explains the words, and each part says at its top what it does.
part planning/backdating, planning/correcting, planning/jobs, planning/marks, planning/pinning
part planning/putting_back, planning/raises, planning/raising, planning/replanning
part planning/resharing, planning/tracking, planning/undoing, planning/visits, proofs/planning

import error
import server/saved_state { Tx }
import server/store
import ./catching { Limits }
import ./demand { Order, OverCapacity }
import ./forecast
import ./holds
import ./late_water { LateWater, ReportedJob, Share }
import ./minutes
import ./network { Channel, Flow, max_flow, Network }
import ./pins { Pin }
import ./schedule { Course, Detour, Flows, Mark, Overrun, Progress, Slot }
import ./series { Minute, Series, Step }
import ./sharing
import ./state {
  Adjustment, holder_of, Job, Key, manager_role, Raise, Replaced, Revision, State, Undo,
  was_added_before,
}

// Every change replans a whole system, so these keep that quick.
const max_orders = 5_000
const max_gate_passes = 25_000  // Each order counts once for every gate that its water passes.

// The water would have had to leave the storage before the next minute.
pub data TooSoon {}

// A change to the orders takes effect from this minute. The current one has begun, and gates may
// have been adjusted in it already.
pub fn next_minute(tx: Tx) -> Minute { minutes.of(tx.now) + 1 }

pub fn network_of(state: State, system_id: Str) -> Network {
  error.found(state.systems.get(system_id)).network
}

// Returns the new order's id.
pub fn place_order(edit state: State, edit tx: Tx, system_id: Str, order: Order) -> Text {
  spec orders_wanted = old state.orders_of(system_id) + [order]
  spec network_found = old state.systems.row(system_id)?.network
  claim if succeeds {
    network_found is some(found) and demand.fit(found, orders_wanted)
  }

  claim if succeeds { state.orders.row((system_id, result)) == order }
  claim if fails OverCapacity(over) {
    network_found is some(found) and demand.is_overfilled(found, orders_wanted, over)
  }

  claim keeps_rules(old state, state, system_id)
  claim if fails TooSoon(_) { order.start < next_minute(old tx) }
  claim if fails error.Error(_) and network_found is some(found) {
    not has_room_for(found, orders_wanted)
  }

  network = network_of(state, system_id)
  if order.start < next_minute(tx) { fail TooSoon {} }
  orders = state.orders_of(system_id) + [order]
  if not has_room_for(network, orders) {
    fail error.conflict("this system has no room for more orders", code: "too_many_orders")
  }

  _ = demand.needs(network, orders)  // This fails if a channel would be overfilled.
  id = tx.new_id()
  state.orders.insert((system_id, id), order)
  kept = pins_left_by_raises(state, system_id, network, order)
  plan_for_orders(edit state, edit tx, system_id, order.start, [(id, none)], kept)
  id
}

pub fn has_room_for(network: Network, orders: [Order]) -> Bool {
  orders.size <= max_orders
    and orders.sum(order => network.path_to(order.channel).size) <= max_gate_passes
}

// Ends an order, and its make-ups, with the water that is due to leave the storage before the next
// minute. Returns what's left of the order.
pub fn cancel_order(edit state: State, edit tx: Tx, system_id: Str, id: Str) -> Order {
  claim if succeeds {
    state.orders.row((system_id, id)) == result and result.is_canceled
  }

  claim if succeeds and old state.orders.row((system_id, id)) is some(was) and not was.is_canceled {
    result == was.canceled(from: next_minute(old tx))
  }

  claim if succeeds { keeps_rules(old state, state, system_id) }

  order = error.found(state.orders.get((system_id, id)))
  if order.is_canceled { return order }
  next = next_minute(tx)
  unfinished = state.orders.all().under(system_id).to_list().filter((((_, other_id), other)) => {
    (other_id == id or other.makes_up == id) and not other.is_canceled and other.end > next
  })

  // A gate that was opened early for one is to be shut now, and not when that was to start.
  (network, made) = (network_of(state, system_id), adjustments_of(state, system_id))
  from = unfinished
      .map(((_, other)) => if made.any(it => begins(it, other, network)) {
        next
      } else {
        max(next, other.start)
      })
      .min()
    else fail error.conflict("all of this order's water was due to leave already", code: "too_late")

  for ((_, other_id), other) in unfinished {
    invariant every key: Key {
      key.0 == system_id or state.orders.row(key) == old state.orders.row(key)
    }

    state.orders.put((system_id, other_id), other.canceled(from: next))
  }

  // If only its make-ups had water to leave, this keeps its hours.
  canceled = order.canceled(from: next)
  state.orders.put((system_id, id), canceled)
  before: List<(Text, Order?)> = unfinished.map(((key, other)) => (key.1, some(other)))
  plan_for_orders(edit state, edit tx, system_id, from, before)
  canceled
}

// Whether this opened a gate for the order, which may have been well before its start.
fn begins(made: Adjustment, order: Order, network: Network) -> Bool {
  order.start <= made.job.planned < order.end
    and made.setting > 0
    and network.path_to(order.channel).has(made.job.gate)
}

fn open_job(state: State, system_id: Str, id: Str) -> Job {
  if state.adjustments.has((system_id, id)) {
    fail error.conflict("this job has already been reported", code: "already_reported")
  }

  error.found(state.jobs.get((system_id, id)))
}

pub fn claim_job(edit state: State, tx: Tx, system_id: Str, id: Str) -> Job {
  claim if succeeds { holder_of(state.jobs.row((system_id, id))) == tx.user_id }

  var job = open_job(state, system_id, id)
  if job.claimed_by is some(holder) and holder != tx.user_id {
    fail error.conflict("someone else has claimed this job", code: "claimed")
  }

  job.claimed_by = tx.user_id
  state.jobs.put((system_id, id), job)
  job
}

// The job is withdrawn if it was only being kept for its operator.
pub fn release_job(edit state: State, edit tx: Tx, system_id: Str, id: Str) {
  job = open_job(state, system_id, id)
  holder = job.claimed_by else return
  if holder != tx.user_id and tx.role < manager_role {
    fail error.forbidden("only its operator or a manager can release a job", code: "not_yours")
  }

  state.jobs.put((system_id, id), Job { ..job, claimed_by: none })
  replan(edit state, edit tx, system_id)
}

// Records what really happened, so any setting is taken, even one that the channel can't carry.
pub fn report_job(
  edit state: State,
  edit tx: Tx,
  system_id: Str,
  id: Str,
  at: Minute,
  setting: Flow,
) -> Adjustment {
  claim if succeeds {
    state.adjustments.row((system_id, id)) == result
      and result.at == at
      and result.setting == setting
      and old state.jobs.row((system_id, id)) == result.job
  }

  // It was the caller's job, and that's the only claim that ends.
  claim if succeeds {
    old state.adjustments.row((system_id, id)) is none
      and state.adjustments.differs_only_at(old state.adjustments, (system_id, id))
      and result.job.claimed_by == (old tx).user_id
      and every key: Key {
        holder_of(state.jobs.row(key))
          == if key == (system_id, id) { none } else { holder_of(old state.jobs.row(key)) }
      }
  }

  claim if succeeds {
    every key: Key {
      if key.0 == system_id {
        state.is_workable(key)
      } else {
        state.jobs.row(key) == old state.jobs.row(key)
      }
    }
  }

  job = open_job(state, system_id, id)
  if job.claimed_by != tx.user_id {
    fail error.conflict("you have to claim a job before you report it", code: "not_claimed")
  }

  if not error.found(state.systems.get(system_id)).described_at <= at <= minutes.of(tx.now) {
    reason = error.bad_request("has to be between when the system was described and now")
    fail error.with_field(reason, "at")
  }

  adjustment = Adjustment { number: state.adjustments.count_under(system_id), job, at, setting }
  state.jobs.remove((system_id, id))
  state.adjustments.insert((system_id, id), adjustment)
  check_turn(state, (system_id, id), adjustment)  // If this fails, none of it is saved.
  if not is_raise_to_come(state, system_id, job) { state.raises.remove((system_id, job.gate)) }
  plan_for_report(edit state, edit tx, system_id, id, adjustment)
  adjustment
}

// A gate's jobs are reported in order, so that its last adjustment is always how it stands now.
// Work that was done before the orders changed doesn't wait for the jobs that they added.
fn check_turn(state: State, key: Key, made: Adjustment) {
  if not jobs_ahead(state, key.0, made.job).is_empty() and version_done(state, key, made) is none {
    fail error.conflict("an earlier job at this gate has to be reported first", code: "earlier_job")
  }

  for row in state.adjustments.all().under(key.0) {
    other = row.value()
    if other.job.gate == made.job.gate and other.at > made.at {
      fail error.conflict("this gate has been adjusted since that time", code: "adjusted_since")
    }
  }
}
