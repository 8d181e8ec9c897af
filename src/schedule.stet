// Decides when each gate is to be adjusted, and to what. Every time is by the release clock.
import ./network { Flow }
import ./series { Minute, Series }

// An adjustment that's still to be made, for the step that the orders call for at `planned`.
pub data Slot { planned: Minute, due: Minute, setting: Flow }

// What has happened at one gate.
pub data Progress {
  claimed: List<Minute> = [],  // When each of its claimed jobs was planned for, in order.
}

// Returns each gate's slots, in order.
pub fn plan(needs: [Series], gates: [Progress]) -> List<List<Slot>> {
  List.filled_by(needs.size, gate => slots_for(needs[gate], gates[gate]))
}

// A claimed job always gets a slot, even if the gate could stay as it is. Its operator may have
// been to the gate already, and has to be able to report that.
fn slots_for(need: Series, progress: Progress) -> List<Slot> {
  var points = need.steps.map(step => step.at) + progress.claimed
  points.sort()
  points.dedup()

  var slots = List<Slot>(), current = 0, claims_served = 0
  for planned in points {
    setting = need.flow_at(planned)
    claims_reached = progress.claimed.partition_point(claimed => claimed <= planned)
    if setting != current or claims_reached > claims_served {
      slots.push(Slot { planned, due: planned, setting })
    }

    current = setting
    claims_served = claims_reached
  }

  slots
}
