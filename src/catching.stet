// Revises the usual plan, so that gates catch late water that it would spill. Every time is by the
// release clock.
import ./holds
import ./network { Channel, Flow, max_flow, Network }
import ./schedule { is_sound, Mark, Progress, Slot }
import ./series { Minute, Series, Step }

// What a gate may do about late water.
pub data Limits {
  floor: Series = Series {},    // how much it keeps of the water that reaches it
  ceiling: Series = Series {},  // how far it may be open for water that would spill
  opens_from: Minute = 0,       // Until then, it isn't opened any further than it stands.
  told: Minute? = none,         // when the last report of late water for it came in
  raised: Series = Series {},   // It has a step if a manager has asked for its last job again.

  // While this isn't 0, the gate goes down to what the orders leave, even if it could take no more.
  contested: Series = Series {},
}

pub fn Limits.raised_to(self, flow: Flow, at: Minute) -> Limits {
  Limits { ..self, opens_from: max(@opens_from, at), raised: Series { steps: [Step { at, flow }] } }
}

// A gate that has stood open for late water has had it, so that can't be shared out again.
pub fn Limits.having_stood(take self, open: Series) -> Limits {
  Limits { ..self, floor: @floor.at_least(open.at_most(@ceiling)) }
}

// Returns each gate's slots. The `usual` ones were planned from `gates`, and `made` has the
// adjustments as they really were.
pub fn revise(
  network: Network,
  usual: [List<Slot>],
  gates: [Progress],
  made: [List<Mark>],
  limits: [Limits],
) -> List<List<Slot>> {
  proved require network.channels.size == usual.size == gates.size == made.size == limits.size
  proved require every gate, slots in usual {
    schedule.are_workable(slots, gates[gate], network.channels[gate])
  }

  claim never panics except [holds.untouched]
  claim result.size == gates.size
  claim every gate, slots in result {
    holds.can_follow(slots, made[gate].last(), gates[gate].claimed, network.channels[gate])
  }

  held = if limits.all(it => it.ceiling.steps.is_empty()) {
    List.filled(usual.size, Series {})
  } else {
    settings = List.filled_by(usual.size, gate => {
      usual_settings(made[gate], gates[gate], usual[gate], network.channels[gate])
    })

    holds_by_gate(network, settings, made, limits)
  }

  List.filled_by(usual.size, gate => {
    holds.apply(held[gate], usual[gate], gates[gate], made[gate].last(), network.channels[gate])
  })
}

// Returns what a gate can take, as it has really been set and then as the usual plan has it.
fn usual_settings(made: [Mark], progress: Progress, slots: [Slot], channel: Channel) -> Series {
  claim never panics

  // The usual plan's last mark may be for a raise that's still to come.
  standing = made.last_items(1)
    .map(mark => Mark { ..mark, setting: progress.marks.last()?.setting else mark.setting })

  var steps = List<Step>()
  for mark in made + standing + slots.map(slot => slot.as_done()) {
    at = max(mark.at, steps.last()?.at else mark.at)
    steps.push(Step { at, flow: min(mark.setting, channel.capacity) })
  }

  Series { steps }
}

// The water at a channel's end, after the gates that have had their turn.
data Junction {
  water: Series,
  spare: Series,  // what the others would leave to spill
}

fn holds_by_gate(
  network: Network,
  settings: [Series],
  made: [List<Mark>],
  limits: [Limits],
) -> List<Series> {
  proved require settings.size == network.channels.size
    and made.size == limits.size == settings.size
  claim never panics
  claim result.size == network.channels.size
  claim every gate, held in result { is_sound(held, network.channels[gate]) }

  var found = List<Series>(), kept = copy settings
  var junctions: List<Junction> = [Junction { water: series.unlimited, spare: Series {} }]
  for gate, channel in network.channels {
    edit above = junctions[channel.parent.map(parent => parent + 1) else 0]
    (held, taken) =
      above.serve(channel, settings[gate], kept[gate], made[gate].last(), limits[gate])
    found.push(held)

    water = schedule.outflow(channel, taken)
    var spare = copy water
    for branch in network.branches(gate) {
      kept[branch] = settings[branch].at_least(limits[branch].floor.at_most(spare))
      spare = spare.less(kept[branch])
    }

    junctions.push(Junction { water, spare })
  }

  found
}

// Gives a gate its turn. `kept` is its `usual` setting, raised to its floor. Returns the setting
// that it's held at, and the water that it takes.
fn Junction.serve(
  edit self,
  channel: Channel,
  usual: Series,
  kept: Series,
  last: Mark?,
  limits: Limits,
) -> (Series, Series) {
  claim never panics
  claim is_sound(result.0, channel)

  standing = min(last?.setting else 0, channel.capacity)
  reachable = Series {
    steps: [
      Step { at: Int.min_value(), flow: standing },
      Step { at: limits.opens_from, flow: max_flow },
    ],
  }

  available = kept.combine(@spare, (own, spare) => min(own + spare, channel.capacity))
  least = limits.ceiling.at_most(reachable).at_most(available).at_least(kept)

  // While it takes all that reaches it anyway, standing further open harms nobody.
  passing = @water.less(least).at_least(least.less(usual).at_most(limits.contested))
  var most = limits.ceiling
    .combine(passing, (flow, passes) => if passes == 0 { flow } else { 0 })
    .at_least(least)

  // Nor is a gate that has had a job for this water sent back for minutes that have gone since.
  if last is some(mark) and (limits.told else mark.at) <= mark.at < limits.opens_from {
    gone = Series.between(mark.at + 1, limits.opens_from, standing)
    most = most.at_least(limits.ceiling.at_most(gone))
  }

  // A correcting job is due at once, but can't be done before the report that calls for it.
  meanwhile = if last is some(mark) and limits.told is some(until) {
    Series.between(mark.at, until, standing)
  } else {
    Series {}
  }

  taken = @water.at_most(least.at_least(meanwhile))
  @water = @water.less(taken)
  @spare = @spare.less(least.less(kept))
  (holds.choose(usual, least, most, last, channel, limits.raised), taken)
}
