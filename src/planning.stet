// The changes to a system's orders and jobs. Nothing here knows about requests or replies.
import error
import server/saved_state { Tx }
import ./demand { Order }
import ./minutes
import ./network { Network }
import ./schedule { Progress, Slot }
import ./series { Minute }
import ./state { Job, manager_role, State }

// Every change replans a whole system, so these keep that quick.
const max_orders = 5_000
const max_gate_passes = 25_000  // Each order counts once for every gate that its water passes.

// The water would have had to leave the storage before `now`.
pub data TooSoon { now: Minute }

pub fn network_of(state: State, system_id: Str) -> Network {
  error.found(state.systems.get(system_id)).network
}

// Returns the new order's id.
pub fn place_order(edit state: State, edit tx: Tx, system_id: Str, order: Order) -> Text {
  network = network_of(state, system_id)
  now = minutes.of(tx.now)
  if order.start < now { fail TooSoon { now } }
  orders = state.orders.all().under(system_id).values() + [order]
  check_quota(network, orders)
  _ = demand.needs(network, orders)  // This fails if a channel would be overfilled.
  id = tx.new_id()
  state.orders.insert((system_id, id), order)
  replan(edit state, edit tx, system_id)
  id
}

fn check_quota(network: Network, orders: [Order]) {
  gate_passes = orders.sum(order => network.path_to(order.channel).size)
  if orders.size > max_orders or gate_passes > max_gate_passes {
    fail error.conflict("this system has no room for more orders", code: "too_many_orders")
  }
}

pub fn claim_job(edit state: State, tx: Tx, system_id: Str, id: Str) -> Job {
  var job = error.found(state.jobs.get((system_id, id)))
  if job.claimed_by is some(holder) and holder != tx.user_id {
    fail error.conflict("someone else has claimed this job", code: "claimed")
  }

  job.claimed_by = tx.user_id
  state.jobs.put((system_id, id), job)
  job
}

// The job is withdrawn if it was only being kept for its operator.
pub fn release_job(edit state: State, edit tx: Tx, system_id: Str, id: Str) {
  job = error.found(state.jobs.get((system_id, id)))
  holder = job.claimed_by else return
  if holder != tx.user_id and tx.role < manager_role {
    fail error.forbidden("only its operator or a manager can release a job", code: "not_yours")
  }

  state.jobs.put((system_id, id), Job { ..job, claimed_by: none })
  replan(edit state, edit tx, system_id)
}

// Brings a system's jobs into line with its orders.
fn replan(edit state: State, edit tx: Tx, system_id: Str) {
  network = network_of(state, system_id)
  needs = demand.needs(network, state.orders.all().under(system_id).values()) catch _ {
    panic("the saved orders fit the channels")
  }

  jobs = jobs_by_gate(state, system_id, network)
  gates = jobs.map(of_gate => Progress {
    claimed: of_gate.filter_map(saved => saved.job.claimed_by.map(_ => saved.job.planned)),
  })

  for gate, slots in schedule.plan(network, needs, gates) {
    revise_jobs(
      edit state,
      edit tx,
      system_id,
      gate,
      network.minutes_to_gate(gate),
      jobs[gate],
      slots,
    )
  }
}

data SavedJob { id: Text, job: Job }

// Each gate's jobs are in the order that they were planned for.
fn jobs_by_gate(state: State, system_id: Str, network: Network) -> List<List<SavedJob>> {
  var found = List.filled(network.channels.size, List<SavedJob>())
  for row in state.jobs.all().under(system_id) {
    job = row.value()
    found[job.gate].push(SavedJob { id: row.key().1, job })
  }

  for edit jobs in found { jobs.sort_by_int(saved => saved.job.planned) }

  found
}

// Gives each of a gate's slots a job. A job keeps its id for as long as its slot is needed.
fn revise_jobs(
  edit state: State,
  edit tx: Tx,
  system_id: Str,
  gate: Size,
  travel: Int,
  jobs: [SavedJob],
  slots: [Slot],
) {
  var rest = jobs
  for slot in slots {
    count = rest.partition_point(saved => saved.job.planned <= slot.planned)
    revised = Job { gate, planned: slot.planned, due: slot.due + travel, setting: slot.setting }
    var is_filled = false
    for saved in rest[..count] {
      if saved.job.planned == slot.planned {
        kept = Job { ..revised, claimed_by: saved.job.claimed_by }
        if kept != saved.job { state.jobs.put((system_id, saved.id), kept) }
        is_filled = true
      } else {
        state.jobs.remove((system_id, saved.id))
      }
    }

    if not is_filled { state.jobs.insert((system_id, tx.new_id()), revised) }
    rest = rest[count..]
  }

  for saved in rest { state.jobs.remove((system_id, saved.id)) }
}
