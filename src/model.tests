// A slow, plain model of the channels, for the tests. It moves the water along a minute at a time
// by the real clock, and calls none of the program's code.
import ./network { Channel }

pub data Setting { gate: Int, at: Int, flow: Int }

pub data Water {
  released: Int = 0,
  taken: List<List<Int>>,      // by gate, and then by minute
  delivered: List<List<Int>>,  // by channel, and then by minute
  lost: List<Int>,
  spilled: List<Int>,
  in_channels: List<List<Int>>,  // each minute's inflow, with the oldest first
}

fn loss(channel: Channel, inflow: Int) -> Int {
  (inflow * channel.loss_percent.units + 9_999) / 10_000
}

// Runs from minute 0 until `until`. If a gate is set twice in a minute, the later in the list wins.
pub fn run(channels: [Channel], settings: [Setting], until: Int) -> Water {
  var gates = List.filled(channels.size, 0)
  var water = Water {
    taken: List.filled(channels.size, List<Int>()),
    delivered: List.filled(channels.size, List<Int>()),
    lost: List.filled(channels.size, 0),
    spilled: List.filled(channels.size, 0),
    in_channels: channels.map(channel => List.filled(channel.travel_minutes, 0)),
  }

  for minute in 0..until {
    for setting in settings {
      if setting.at == minute { gates[setting.gate] = setting.flow }
    }

    water.released += gates[0]
    water.spilled[0] += max(gates[0] - channels[0].capacity, 0)
    var at_end = List<Int>()
    for i, channel in channels {
      var inflow = min(gates[i], channel.capacity)
      if channel.parent is some(parent) {
        inflow = min(inflow, at_end[parent])
        at_end[parent] -= inflow
      }

      water.taken[i].push(inflow)
      water.in_channels[i].push(inflow)
      oldest = water.in_channels[i].remove(0)
      water.lost[i] += loss(channel, oldest)
      at_end.push(oldest - loss(channel, oldest))
    }

    for i, channel in channels {
      water.delivered[i].push(if channel.wetland is none { 0 } else { at_end[i] })
      if channel.wetland is none { water.spilled[i] += at_end[i] }
    }
  }

  water
}

// A flow that's wanted at a channel's end.
pub data Wish { channel: Int, flow: Int, start: Int, end: Int }

// Returns what has to enter a channel in one minute, for every wish below it to be met.
pub fn inflow_needed(channels: [Channel], wishes: [Wish], position: Int, minute: Int) -> Int {
  arrival = minute + channels[position].travel_minutes
  var outflow = wishes
    .filter(wish => wish.channel == position and wish.start <= arrival < wish.end)
    .sum(wish => wish.flow)
  for below, channel in channels {
    if channel.parent == position { outflow += inflow_needed(channels, wishes, below, arrival) }
  }

  var inflow = outflow
  while inflow - loss(channels[position], inflow) < outflow { inflow += 1 }

  inflow
}

// Returns how much each wish has got. Earlier wishes are served first.
pub fn granted(water: Water, wishes: [Wish]) -> List<Int> {
  var left = copy water.delivered, totals = List<Int>()
  for wish in wishes {
    var total = 0
    for minute in wish.start..min(wish.end, left[wish.channel].size) {
      got = min(wish.flow, left[wish.channel][minute])
      left[wish.channel][minute] -= got
      total += got
    }

    totals.push(total)
  }

  totals
}
