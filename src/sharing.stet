// Shares out the water at a channel's end when a gate above was set too low for all of its
// branches.
import ./network { Flow }
import ./series { ends_shut, flow_in, is_strict, Series, Step }

// Returns each branch's allowance. `supply` has to have a step wherever one of `needs` does, and an
// allowance keeps those steps of its need.
pub fn allowances(supply: Series, needs: [Series]) -> List<Series> {
  proved require is_strict(supply.steps)
  claim never panics
  claim result.size == needs.size
  claim every branch, allowance in result {
    is_strict(allowance.steps)
      and (if supply.steps.last() is some(last) {
        (allowance.steps.last()?.flow else 0) <= flow_in(needs[branch].steps, last.at)
      } else {
        allowance.steps.is_empty()
      })
      and (if ends_shut(supply.steps) { ends_shut(allowance.steps) })
      and every step in allowance.steps { step.flow <= flow_in(needs[branch].steps, step.at) }
  }

  var found = List.filled(needs.size, List<Step>()), had = List<Flow>.filled(needs.size, 0)
  for index, step in supply.steps {
    invariant every branch in 0..needs.size {
      is_share(found[branch], needs[branch], had[branch])
        and (index == supply.steps.size
          or every own in found[branch] { own.at < supply.steps[index].at })
        and had[branch] <= (supply.steps.get(index - 1)?.flow else 0)
        and if index == 0 {
          found[branch].is_empty()
        } else {
          had[branch] <= flow_in(needs[branch].steps, supply.steps[index - 1].at)
        }
    }

    wanted: List<Flow> = needs.map(need => need.flow_at(step.at))
    shares = share(step.flow, wanted, had)
    for branch, flow in shares {
      if flow != had[branch] or needs[branch].has_step_at(step.at) {
        found[branch].push(Step { at: step.at, flow })
      }
    }

    had = shares
  }

  found.map(steps => Series { steps })
}

// `latest` is the flow that the steps end with.
spec fn is_share(steps: [Step], need: Series, latest: Int) -> Bool {
  is_strict(steps)
    and (steps.last()?.flow else 0) == latest
    and every step in steps { step.flow <= flow_in(need.steps, step.at) }
}

// Each branch first keeps what it had, so that a new order doesn't take a running one's water. The
// rest goes to the branches in order.
fn share(supply: Flow, wanted: [Flow], had: [Flow]) -> List<Flow> {
  proved require had.size == wanted.size
  claim never panics

  // No branch gets more than it wants, and no water is left while one of them is short.
  claim result.size == wanted.size
    and every branch in 0..wanted.size { result[branch] <= wanted[branch] }
  claim result.sum() == min(supply, wanted.sum())
  claim every flow in result { flow <= supply }

  var shares = List<Flow>(), left = supply
  for branch, flow in wanted {
    invariant shares.size == branch and shares.sum() + left == supply

    kept = min(min(flow, had[branch]), left)
    shares.push(kept)
    left -= kept
  }

  for branch, flow in wanted {
    invariant shares.size == wanted.size and shares.sum() + left == supply
    invariant every i in 0..wanted.size { shares[i] <= wanted[i] }
    invariant left == 0 or shares[..branch] == wanted[..branch]

    extra = min(flow - shares[branch], left)
    shares[branch] += extra
    left -= extra
  }

  shares
}

expect share(100, [30, 50], [0, 0]) == [30, 50]
expect share(60, [30, 50], [0, 0]) == [30, 30]
expect share(60, [30, 50], [0, 50]) == [10, 50]
expect share(40, [30, 50], [30, 50]) == [30, 10]
