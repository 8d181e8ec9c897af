// A channel system: a tree of channels below one storage, each with a gate at its top.
import json { Json }

// Every flow is in whole units a minute, and every time is in whole minutes.
pub const max_flow = 100_000_000
pub const max_channels = 100
const minutes_in_a_year = 525_600

pub type Name = Text where not it.is_blank() and it.char_count() <= 80
pub type Flow = Int where 0 <= it <= max_flow
pub type PositiveFlow = Int where 1 <= it <= max_flow
pub type TravelMinutes = Int where 0 <= it <= minutes_in_a_year
pub type Percent = Decimal(2)
pub type LossPercent = Percent where 0 <= it < 100

pub data Channel {
  name: Name,
  parent: Size?,  // The position of the channel that feeds it, or none if the storage does.
  travel_minutes: TravelMinutes,
  loss_percent: LossPercent,
  capacity: PositiveFlow,
  wetland: Name?,
}

// The first channel leaves the storage, and each of the others comes after its parent. So a loop
// over the channels goes downstream. A gate is known by the position of its channel.
pub data Network { channels: List<Channel> }
  where 1 <= channels.size <= max_channels
    and channels[0].parent is none
    and every i in 1..channels.size { channels[i].parent is some(parent) and parent < i }

// A channel as the manager describes it.
pub data Description is Json {
  name: Name,
  from: Name? = none,
  travel_minutes: TravelMinutes,
  loss_percent: LossPercent,
  capacity: PositiveFlow,
  wetland: Name? = none,
}

pub type Descriptions = List<Description> where 1 <= it.size <= max_channels

pub type Flaw =
  | repeated_name
  | repeated_wetland
  | second_source
  | unknown_parent
  | below_wetland
  | dead_end

pub data BadChannel { position: Size, flaw: Flaw }

pub fn Network.from_descriptions(descriptions: Descriptions) -> Network {
  var channels = List<Channel>()
  for position, described in descriptions {
    Description { name, from, travel_minutes, loss_percent, capacity, wetland } = described
    if channels.any(earlier => earlier.name == name) {
      fail BadChannel { position, flaw: :repeated_name }
    }

    if wetland is not none and channels.any(earlier => earlier.wetland == wetland) {
      fail BadChannel { position, flaw: :repeated_wetland }
    }

    parent = find_parent(channels, from)
    channels.push(Channel { name, parent, travel_minutes, loss_percent, capacity, wetland })
  }

  network = Network { channels }
  for position, channel in network.channels {
    if channel.wetland is none and network.branches(position).is_empty() {
      fail BadChannel { position, flaw: :dead_end }
    }
  }

  network
}

// Returns the parent of the channel that's described after `earlier`.
fn find_parent(earlier: [Channel], from: Name?) -> Size? {
  position = earlier.size
  if from is none and earlier.is_empty() { return none }
  name = from else fail BadChannel { position, flaw: :second_source }
  parent = earlier.find_where(channel => channel.name == name)
    else fail BadChannel { position, flaw: :unknown_parent }
  if earlier[parent].wetland is not none { fail BadChannel { position, flaw: :below_wetland } }
  parent
}

pub fn Network.descriptions(self) -> List<Description> {
  @channels.map(channel => Description {
    name: channel.name,
    from: channel.parent.map(parent => @channels[parent].name),
    travel_minutes: channel.travel_minutes,
    loss_percent: channel.loss_percent,
    capacity: channel.capacity,
    wetland: channel.wetland,
  })
}

// Returns the channels that this one feeds, in the order that they were described.
pub fn Network.branches(self, position: Size) -> List<Size> {
  claim every branch in result { branch < @channels.size }
  claim every other, channel in @channels { result.has(other) == (channel.parent == position) }

  var found = List<Size>()
  for other, channel in @channels {
    if channel.parent == position { found.push(other) }
  }

  found
}

const whole = 10_000  // 100%, in a Percent's units

// Returns how much of a minute's inflow reaches the channel's end. The loss is rounded up, so that
// a plan never counts on water that may not be there.
pub fn Channel.outflow_from(self, inflow: Flow) -> Flow {
  claim result <= inflow
  claim inflow - result == (inflow * @loss_percent.units).ceil_div(10_000)

  inflow * (whole - @loss_percent.units) / whole
}

// Returns the inflow that it takes for `outflow` to reach the channel's end. That may be more than
// the channel can carry.
pub fn Channel.inflow_for(self, outflow: Size) -> Int {
  // It's exactly enough, and a unit less wouldn't be.
  claim result >= outflow
  claim if result <= max_flow { @outflow_from(result) == outflow }
  claim if 0 < result <= max_flow { @outflow_from(result - 1) < outflow }

  (outflow * whole).ceil_div(whole - @loss_percent.units)
}

pub fn Network.channel_to(self, wetland: Str) -> Size? {
  @channels.find_where(channel => channel.wetland is some(name) and name == wetland)
}

pub fn Network.gate_named(self, name: Str) -> Size? {
  @channels.find_where(channel => channel.name == name)
}

// Returns the channels that water takes to this one's end, from this one back up to the storage.
pub fn Network.path_to(self, position: Size) -> List<Size> {
  var path: List<Size> = [position], last = position
  while @channels[last].parent is some(parent) {
    path.push(parent)
    last = parent
  }

  path
}

// Returns the gates that this one's water can reach.
pub fn Network.gates_below(self, position: Size) -> List<Size> {
  List<Size>
    .filled_by(@channels.size, gate => gate)
    .filter(gate => @path_to(gate)[1..].has(position))
}

// Returns how long water takes from the storage to this channel's end.
pub fn Network.minutes_to_end(self, position: Size) -> Int {
  @path_to(position).sum(step => @channels[step].travel_minutes)
}

// Returns how long water takes from the storage to this channel's gate.
pub fn Network.minutes_to_gate(self, position: Size) -> Int {
  @minutes_to_end(position) - @channels[position].travel_minutes
}

// Returns `minutes_to_gate` for each gate.
pub fn Network.minutes_to_gates(self) -> List<Int> {
  claim result.size == @channels.size

  List.filled_by(@channels.size, gate => @minutes_to_gate(gate))
}
