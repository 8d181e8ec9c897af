// Works out where the water goes, from how the gates are set. Times are by the release clock.
//
// A channel stores nothing, so each minute's release can be followed through the system by itself.
import ./network { Flow, Network }
import ./series { in_order, Minute, Series, Step }

pub type Volume = Int where it >= 0

// What has become of some water.
pub data Fate {
  delivered: Volume = 0,
  lost: Volume = 0,
  spilled: Volume = 0,
  traveling: Volume = 0,
}

pub spec fn volume(fate: Fate) -> Int { fate.delivered + fate.lost + fate.spilled + fate.traveling }

fn Fate.add(edit self, other: Fate, times: Volume) {
  claim volume(self) == volume(old self) + volume(other) * times

  @delivered += other.delivered * times
  @lost += other.lost * times
  @spilled += other.spilled * times
  @traveling += other.traveling * times
}

// All the water that has left the storage, and its fate in each channel.
pub type Ledger { pub readonly released: Volume, pub readonly channels: List<Fate> }
  // Every unit that was released is delivered, lost, spilled or still traveling.
  claim @released == @channels.sum(fate => volume(fate))

pub fn Ledger.total(self) -> Fate {
  claim volume(result) == @released

  var total = Fate {}
  for index, fate in @channels {
    invariant volume(total) == @channels[..index].sum(each => volume(each))

    total.add(fate, 1)
  }

  total
}

// Returns the ledger as the minute `until` begins, by the real clock. `settings` has each gate's.
pub fn ledger(network: Network, settings: [Series], until: Minute) -> Ledger {
  // What was released before a channel's cutoff has had time to reach its end.
  cutoffs = List.filled_by(network.channels.size, gate => until - network.minutes_to_end(gate))
  times = in_order(settings.flat_map(series => series.times()) + cutoffs + [until])

  var released = 0, channels = List.filled(network.channels.size, Fate {})
  for index in 1..times.size {
    (start, end) = (times[index - 1], times[index])
    if start >= until { break }
    flows: List<Flow> = settings.map(series => series.flow_at(start))
    released += flows[0] * (end - start)
    add_each(
      edit channels,
      follow(network, flows, cutoffs.map(cutoff => start < cutoff)),
      end - start,
    )
  }

  Ledger { released, channels }
}

fn add_each(edit totals: List<Fate>, fates: [Fate], minutes: Volume) {
  require totals.size == fates.size
  claim totals.size == fates.size
  claim totals.sum(total => volume(total))
    == (old totals).sum(total => volume(total)) + fates.sum(fate => volume(fate)) * minutes

  for index, fate in fates { totals[index].add(fate, minutes) }
}

// Returns the flow that each channel delivers to its wetland.
pub fn deliveries(network: Network, settings: [Series]) -> List<Series> {
  everywhere = List.filled(network.channels.size, true)
  var found = List.filled(network.channels.size, List<Step>())
  for at in in_order(settings.flat_map(series => series.times())) {
    flows: List<Flow> = settings.map(series => series.flow_at(at))
    for position, fate in follow(network, flows, everywhere) {
      edit steps = found[position]
      if fate.delivered != (steps.last()?.flow else 0) {
        steps.push(Step { at, flow: fate.delivered })
      }
    }
  }

  found.map(steps => Series { steps })
}

// Follows one minute's release, given how it finds each gate set and whether it has had time to
// reach each channel's end. A gate takes up to its setting, as far as its channel has room and the
// gates listed before it have left any. What no gate takes is spilled.
fn follow(network: Network, settings: [Flow], has_reached_end: [Bool]) -> List<Fate> {
  claim result.size == network.channels.size
  claim result.sum(fate => volume(fate)) == settings[0]

  var fates = List<Fate>(), overflow = settings[0]
  for gate, channel in network.channels {
    var inflow = min(settings[gate], channel.capacity)
    if channel.parent is some(parent) {
      inflow = min(inflow, fates[parent].spilled)
      fates[parent].spilled -= inflow
    } else {
      overflow -= inflow
    }

    outflow = channel.outflow_from(inflow)
    fates.push(
      if not has_reached_end[gate] {
        Fate { traveling: inflow }
      } else if channel.wetland is not none {
        Fate { lost: inflow - outflow, delivered: outflow }
      } else {
        Fate { lost: inflow - outflow, spilled: outflow }  // until the gates below take it
      }
    )
  }

  fates[0].spilled += overflow
  fates
}
