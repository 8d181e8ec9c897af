// The changes to a system's orders and jobs. Nothing here knows about requests or replies.
import error
import server/saved_state { Tx }
import ./demand { Order }
import ./minutes
import ./network { Network }
import ./series { Minute }
import ./state { State }

// Every change replans a whole system, so these keep that quick.
const max_orders = 5_000
const max_gate_passes = 25_000  // Each order counts once for every gate that its water passes.

// The water would have had to leave the storage before `now`.
pub data TooSoon { now: Minute }

pub fn network_of(state: State, system_id: Str) -> Network {
  error.found(state.systems.get(system_id)).network
}

// Returns the new order's id.
pub fn place_order(edit state: State, edit tx: Tx, system_id: Str, order: Order) -> Text {
  network = network_of(state, system_id)
  now = minutes.of(tx.now)
  if order.start < now { fail TooSoon { now } }
  orders = state.orders.all().under(system_id).values() + [order]
  check_quota(network, orders)
  _ = demand.needs(network, orders)
  id = tx.new_id()
  state.orders.insert((system_id, id), order)
  id
}

fn check_quota(network: Network, orders: [Order]) {
  gate_passes = orders.sum(order => network.path_to(order.channel).size)
  if orders.size > max_orders or gate_passes > max_gate_passes {
    fail error.conflict("this system has no room for more orders", code: "too_many_orders")
  }
}
