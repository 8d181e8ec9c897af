// Works out the order that would make up another's shortfall. Times are by the release clock.
import error
import ./demand { Order }
import ./forecast
import ./network { PositiveFlow }
import ./planning
import ./room
import ./series { Minute }
import ./state { State }

// Returns a make-up for what's outstanding on the order `id`. It has to be placed in the same
// change, or another request could order that water too.
pub fn order_for(state: State, system_id: Str, id: Str, flow: PositiveFlow?, now: Minute) -> Order {
  first = error.found(state.orders.get((system_id, id)))
  outlook = forecast.outlooks(state, system_id, now).get(id) else panic("every order has one")
  outstanding = outlook.outstanding(first)
  if outstanding == 0 {
    fail error.conflict("this order has no water to make up", code: "nothing_outstanding")
  }

  orders = state.orders_of(system_id)
  var start = max(now + 1, first.end)
  for other in orders {
    if other.makes_up == id and not other.is_canceled { start = max(start, other.end) }
  }

  wanted = run_of(outstanding, first.channel, flow else first.flow, start)
  room.first_fit(planning.network_of(state, system_id), orders, Order { ..wanted, makes_up: id })
}

fn run_of(volume: Size, channel: Size, flow: PositiveFlow, start: Minute) -> Order {
  // It's enough, and a minute less wouldn't be.
  claim volume <= result.flow * (result.end - result.start) < volume + result.flow

  Order { channel, flow, start, end: start + volume.ceil_div(flow) }
}
