// The routes for ordering water.
import error
import json { Json }
import time { Timestamp }
import server/http { Created, Reply, Request, Response, SignedIn, Staff }
import server/saved_state { Tx }
import server/verbs { Verbs }
import ./demand { Order, OverCapacity }
import ./forecast
import ./make_ups
import ./minutes
import ./network { Name, Network, PositiveFlow }
import ./outlook { Outlook }
import ./paging { Listing, PageSize }
import ./planning { TooSoon }
import ./series { Minute }
import ./state { database, State }

const ten_years = 3_653 * 24 * 60

pub fn add_routes(edit router: http.Router<Text>) {
  router.write("POST /systems/:system_id/orders", place)
  router.read("GET /systems/:system_id/orders", list)
  router.read("GET /systems/:system_id/orders/:id", show)
  router.write("POST /systems/:system_id/orders/:id/cancel", cancel)
  router.write("POST /systems/:system_id/orders/:id/make_up", make_up)
}

pub data OrderView {
  id: Text,
  wetland: Text,
  flow: Int,
  start: Timestamp,
  end: Timestamp,
  is_canceled: Bool,
  ordered: Int,
  delivered: Int,
  expected: Int,
  shortfall: Int,
  made_up: Int,
  outstanding: Int,
  makes_up: Text?,
}

pub OrderView is Json { writes_null = true }

pub fn view(network: Network, id: Str, order: Order, outlooks: Map<Text, Outlook>) -> OrderView {
  outlook = outlooks.get(id) else panic("every order has an outlook")
  travel = network.minutes_to_end(order.channel)
  OrderView {
    id,
    wetland: network.channels[order.channel].wetland else panic("an order is for a wetland"),
    flow: order.flow,
    start: minutes.timestamp(order.start + travel),
    end: minutes.timestamp(order.end + travel),
    is_canceled: order.is_canceled,
    ordered: outlook.ordered,
    delivered: outlook.delivered,
    expected: outlook.expected,
    shortfall: outlook.shortfall(),
    made_up: outlook.made_up,
    outstanding: outlook.outstanding(order),
    makes_up: order.makes_up,
  }
}

// `start` and `end` are when the water is wanted at the wetland.
data NewOrder is Json { wetland: Name, flow: PositiveFlow, start: Timestamp, end: Timestamp }

fn NewOrder.checked(self, network: Network, now: Minute) -> Order {
  channel = error.check_field("wetland", network.channel_to(@wetland), "isn't in this system")
  start = error.check_field("start", minutes.exactly(@start), "has to be a whole minute")
  end = error.check_field("end", minutes.exactly(@end), "has to be a whole minute")
  if end <= start {
    fail error.with_field(error.bad_request("has to be after the start"), "end")
  }

  if end > now + ten_years {
    fail error.with_field(error.bad_request("has to be within ten years"), "end")
  }

  travel = network.minutes_to_end(channel)
  Order { channel, flow: @flow, start: start - travel, end: end - travel }
}

fn place(manager: Staff<Text>, request: Request, system_id: Str, new: NewOrder) -> Response {
  database.write(request, manager, (state, tx) => {
    order = new.checked(planning.network_of(state, system_id), minutes.of(tx.now))
    answer_order(edit state, edit tx, system_id, order)
  })
}

// Places the order, or replies with why it can't be.
fn answer_order(edit state: State, edit tx: Tx, system_id: Str, order: Order) -> Response {
  // An order that's in time, and within the system's limits, is taken if it fits. Otherwise the
  // reply names a channel that it would overfill.
  spec orders_wanted = old state.orders_of(system_id) + [order]
  claim if old state.systems.row(system_id) is some(system)
      and order.start >= planning.next_minute(old tx)
      and planning.has_room_for(system.network, orders_wanted) {
    if demand.fit(system.network, orders_wanted) {
      succeeds and result.status == 201
    } else {
      succeeds and result.status == 409 and any over: OverCapacity {
        demand.is_overfilled(system.network, orders_wanted, over)
          and result.bytes() == json.encode(over_capacity_view(system.network, over)).bytes
      }
    }
  }

  claim if succeeds and result.status == 201 {
    any id: Text { state.orders.row((system_id, id)) == order }
  }

  claim if succeeds { planning.keeps_rules(old state, state, system_id) }

  network = planning.network_of(state, system_id)
  id = planning.place_order(edit state, edit tx, system_id, order) catch e {
    return match e {
      OverCapacity(over) => http.json(409, json.encode(over_capacity_view(network, over)))
      TooSoon(_) => too_soon(planning.next_minute(tx) + network.minutes_to_end(order.channel))
      error.Error(other) => fail other
    }
  }

  outlooks = forecast.outlooks(state, system_id, minutes.of(tx.now))
  Created(view(network, id, order, outlooks)).respond()
}

data OverCapacityView is Json {
  error: Text,
  message: Text,
  channel: Text,
  capacity: Int,
  needed: Int,
  at: Timestamp,
}

fn over_capacity_view(network: Network, over: OverCapacity) -> OverCapacityView {
  claim result.error == "over_capacity" and result.needed == over.needed
  claim result.channel == network.channels[over.channel].name
    and result.capacity == network.channels[over.channel].capacity

  channel = network.channels[over.channel]
  OverCapacityView {
    error: "over_capacity",
    message: "{channel.name} can carry {channel.capacity} a minute, and would need {over.needed}",
    channel: channel.name,
    capacity: channel.capacity,
    needed: over.needed,
    at: minutes.timestamp(over.at + network.minutes_to_gate(over.channel)),
  }
}

data TooSoonView is Json { error: Text, message: Text, earliest_start: Timestamp }

fn too_soon(earliest_start: Minute) -> Response {
  http.json(409, json.encode(TooSoonView {
    error: "too_soon",
    message: "water that's released now wouldn't reach the wetland by the start",
    earliest_start: minutes.timestamp(earliest_start),
  }))
}

// `by` is the latest that it may end at the wetland.
data MakeUp is Json { flow: PositiveFlow? = none, by: Timestamp? = none }

fn make_up(
  manager: Staff<Text>,
  request: Request,
  system_id: Str,
  id: Str,
  body: http.Body,
  given: http.Later<MakeUp>,
) -> Response {
  wanted = if body.bytes.is_empty() { MakeUp {} } else { given.read() }
  database.write(request, manager, (state, tx) => {
    network = planning.network_of(state, system_id)
    now = minutes.of(tx.now)
    order = make_ups.order_for(state, system_id, id, wanted.flow, now) catch OverCapacity(over) {
      return http.json(409, json.encode(over_capacity_view(network, over)))
    }

    end = order.end + network.minutes_to_end(order.channel)
    if end > now + ten_years or (wanted.by is some(by) and end > minutes.of(by.moment())) {
      return too_late(end)
    }

    answer_order(edit state, edit tx, system_id, order)
  })
}

data TooLateView { error: Text, message: Text, earliest_end: Timestamp? }
TooLateView is Json { writes_null = true }

// At a small enough flow, the end is too far off to be written as a time.
fn too_late(earliest_end: Minute) -> Response {
  http.json(409, json.encode(TooLateView {
    error: "too_late",
    message: "the channels have no room for this water to arrive in time",
    earliest_end: if earliest_end <= minutes.last { minutes.timestamp(earliest_end) } else { none },
  }))
}

data WantedOrders is http.Query {
  from: Text = "",
  limit: PageSize = 100,
  outstanding: Bool = false,
}

fn list(
  _: SignedIn<Text>,
  request: Request,
  system_id: Str,
  wanted: WantedOrders,
) -> Listing<OrderView> {
  now = minutes.of(Clock.now())
  database.read(request, state => {
    network = planning.network_of(state, system_id)
    outlooks = forecast.outlooks(state, system_id, now)
    rows = state.orders.all().under(system_id)
    page = rows.page(wanted.from, wanted.limit, ((_, id), order) => {
      shown = view(network, id, order, outlooks)
      if wanted.outstanding and shown.outstanding == 0 { none } else { some(shown) }
    })

    Listing { items: page.items, next: page.next }
  })
}

fn show(_: SignedIn<Text>, request: Request, system_id: Str, id: Str) -> OrderView {
  now = minutes.of(Clock.now())
  database.read(request, state => {
    order = error.found(state.orders.get((system_id, id)))
    view(planning.network_of(state, system_id), id, order, forecast.outlooks(state, system_id, now))
  })
}

fn cancel(manager: Staff<Text>, request: Request, system_id: Str, id: Str) -> Response {
  database.write(request, manager, (state, tx) => {
    order = planning.cancel_order(edit state, edit tx, system_id, id)
    outlooks = forecast.outlooks(state, system_id, minutes.of(tx.now))
    http.json_of(200, view(planning.network_of(state, system_id), id, order, outlooks))
  })
}
