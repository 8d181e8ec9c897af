// Decides when each gate is to be adjusted, and to what. Every time is by the release clock.
import ./network { Flow }
import ./series { Minute, Series }

// An adjustment that's still to be made, for the step that the orders call for at `planned`.
pub data Slot { planned: Minute, due: Minute, setting: Flow }

// Returns each gate's slots, in order.
pub fn plan(needs: [Series]) -> List<List<Slot>> { needs.map(need => slots_for(need)) }

fn slots_for(need: Series) -> List<Slot> {
  var slots = List<Slot>(), current = 0
  for step in need.steps {
    if step.flow != current {
      slots.push(Slot { planned: step.at, due: step.at, setting: step.flow })
    }

    current = step.flow
  }

  slots
}
