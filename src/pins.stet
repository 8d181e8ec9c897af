// Flows that take the place of what the orders need at a gate. Every time is by the release clock.
//
// If the orders change ahead of a job that was done early, they no longer account for the water
// that it let through. So the settings that were planned for that water are pinned.
import ./network { Channel, Flow }
import ./schedule { is_sound }
import ./series { flow_in, has_step, is_strict, Minute, Series, Step }

// A gate is to have this flow from `start` until `end`, or until its next pin.
pub data Pin { start: Minute, end: Minute, flow: Flow }

// Returns a gate's needs with its pins in their place. The pins are in order of `start`.
pub fn apply(need: Series, pins: [Pin], channel: Channel) -> Series {
  claim if is_sound(need, channel) { is_sound(result, channel) }

  // Where nothing is pinned, it has the steps and the flows that the orders need.
  claim every step in need.steps { has_step(result.steps, step.at) }
  claim every pin in pins { has_step(result.steps, pin.end) }
  claim if is_strict(need.steps) {
    every step in result.steps {
      step.flow == flow_in(need.steps, step.at)
        or any pin in pins { pin.start <= step.at < pin.end }
    }
  }

  if pins.is_empty() { return need }
  steps = need.with_steps_at(pins.map(pin => pin.start) + pins.map(pin => pin.end)).steps
    .map(step => {
      begun = pins[..pins.partition_point(pin => pin.start <= step.at)]
      if begun.last() is some(pin) and step.at < pin.end {
        Step { ..step, flow: min(pin.flow, channel.capacity) }
      } else {
        step
      }
    })

  Series { steps }
}

// Returns the same pins, but split and raised so that none is below `least`.
pub fn lifted(pins: [Pin], least: Series) -> List<Pin> { mixed(pins, least, (a, b) => max(a, b)) }

// Returns the same pins, but split and lowered so that none is above `most`.
pub fn lowered(pins: [Pin], most: Series) -> List<Pin> { mixed(pins, most, (a, b) => min(a, b)) }

fn mixed(pins: [Pin], other: Series, mix: fn(Flow, Flow) -> Flow) -> List<Pin> {
  series.in_order(pins.map(pin => pin.start) + other.times()).filter_map(start => {
    pin = try pins[..pins.partition_point(pin => pin.start <= start)].last()
    if pin.end <= start { return none }
    Pin { start, end: pin.end, flow: mix(pin.flow, other.flow_at(start)) }
  })
}
