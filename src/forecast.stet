// What has become of a system's water, and what will if its open jobs are done.
import ./outlook { Outlook }
import ./planning
import ./series { Minute, Series, Step }
import ./state { State }
import ./water { Ledger }

// Returns the ledger as the minute `until` begins.
pub fn ledger(state: State, system_id: Str, now: Minute, until: Minute) -> Ledger {
  water.ledger(planning.network_of(state, system_id), settings(state, system_id, now), until)
}

// Whether any water is to spill at a channel's end next minute.
pub fn spills_next(state: State, system_id: Str, now: Minute, channel: Size) -> Bool {
  spilled =
    [now + 1, now + 2].map(until => ledger(state, system_id, now, until).channels[channel].spilled)
  spilled[0] < spilled[1]
}

// Returns the outlook for each of a system's orders, by its id.
pub fn outlooks(state: State, system_id: Str, now: Minute) -> Map<Text, Outlook> {
  claim succeeds == (state.systems.row(system_id) is not none)

  network = planning.network_of(state, system_id)
  rows = state.orders.all().under(system_id).to_list()
  var found = Map<Text, Outlook>()
  for channel, delivery in water.deliveries(network, settings(state, system_id, now)) {
    here = rows.filter(((_, order)) => order.channel == channel)
    now_there = now - network.minutes_to_end(channel)
    for index, of_order in outlook.for_wetland(here.map(row => row.1), delivery, now_there) {
      found[here[index].0.1] = of_order
    }
  }

  for ((_, id), order) in rows {
    first_id = order.makes_up else continue
    expected = found.get(id)?.expected else panic("every order has an outlook")
    edit first = found.get(first_id) else panic("a make-up is for one of its system's orders")
    first.made_up += expected
  }

  found
}

// Returns how each gate has been set and is expected to be, by the release clock. An open job is
// expected when it's due, or now if it's overdue.
fn settings(state: State, system_id: Str, now: Minute) -> List<Series> {
  network = planning.network_of(state, system_id)
  marks = planning.marks_by_gate(state, system_id, network)
  jobs = planning.jobs_by_gate(state, system_id, network)
  List.filled_by(network.channels.size, gate => {
    travel = network.minutes_to_gate(gate)
    made = marks[gate].map(mark => Step { at: mark.at, flow: mark.setting })
    open = jobs[gate].map(saved => Step {
      at: max(saved.job.due, now) - travel,
      flow: saved.job.setting,
    })

    Series { steps: made + open }
  })
}
