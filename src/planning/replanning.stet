// Works out a system's plan from what's saved. Every command but a claim ends with `replan`.
part of planning

// Brings a system's jobs into line with its orders, and with the adjustments that have been made.
fn replan(edit state: State, edit tx: Tx, system_id: Str) {
  claim succeeds == (state.systems.row(system_id) is not none)
  claim if succeeds { state.orders_fit(system_id) }
  claim keeps_claims(old state, state)
  claim every key: Key {
    if succeeds and key.0 == system_id {
      state.is_workable(key)
    } else {
      state.jobs.row(key) == old state.jobs.row(key)
    }
  }

  network = network_of(state, system_id)
  state.undos.remove(system_id)
  plan_put_backs(edit state, system_id, network, minutes.of(tx.now))
  jobs = jobs_by_gate(state, system_id, network)
  spec made = marks_by_gate(state, system_id, network)
  travel = network.minutes_to_gates()
  plan = plan_for(state, system_id, network, jobs, minutes.of(tx.now))
  for gate, slots in plan {
    // This system's jobs are all at its own gates, and no other system's are touched.
    invariant every key: Key {
      if key.0 == system_id {
        if state.jobs.row(key) is some(job) { job.gate < plan.size }
      } else {
        state.jobs.row(key) == old state.jobs.row(key)
      }
    }

    invariant every earlier in 0..gate {
      carries_out(state, system_id, earlier, travel[earlier], plan[earlier])
    }

    invariant every later in gate..plan.size { are_jobs_at(state, system_id, later, jobs[later]) }

    prove every saved in jobs[gate] {
      saved.job.claimed_by is none or claimed_steps(jobs[gate]).has(saved.job.planned)
    }

    revise_jobs(edit state, edit tx, system_id, gate, travel[gate], jobs[gate], slots)
  }

  prove every gate in 0..plan.size {
    are_workable_at(state, system_id, gate, made[gate].last(), network.channels[gate])
  } by {
    plan_is_saved(
      state,
      system_id,
      gate,
      travel[gate],
      plan[gate],
      made[gate].last(),
      claimed_steps(jobs[gate]),
      network.channels[gate],
    )
  }

  proof gates_are_workable(state, system_id, network, made)
}

// Returns each gate's slots.
fn plan_for(
  state: State,
  system_id: Str,
  network: Network,
  jobs: [List<SavedJob>],
  now: Minute,
) -> List<List<Slot>> {
  proved require jobs.size == network.channels.size
  claim demand.fit(network, state.orders_of(system_id)) and result.size == jobs.size
  claim every gate, slots in result {
    last = marks_by_gate(state, system_id, network)[gate].last()
    holds.can_follow(slots, last, claimed_steps(jobs[gate]), network.channels[gate])
  }

  ordered = ordered_flows(state, system_id, network)
  needs = pinned_needs(state, system_id, network, ordered)
  usual = progress_by_gate(state, system_id, network)
  made = marks_by_gate(state, system_id, network)
  latest = last_adjustments(state, system_id, network)
  has_overrun =
    state.late_water.all().under(system_id).values().any(late => late.overran is not none)
  gates = List.filled_by(jobs.size, gate => Progress {
    ..usual[gate],
    claimed: claimed_steps(jobs[gate]),
    stands: is_left_standing(usual[gate].marks.last(), made[gate].last(), latest[gate], jobs[gate]),
    as_set: if has_overrun { as_set(made[gate], network.channels[gate]) } else { Series {} },
  })

  limits = limits_by_gate(state, system_id, network, ordered, jobs, now)
  catching.revise(network, schedule.plan(network, needs, gates), gates, made, limits)
}

// Whether nobody has claimed a job to make a gate's last step again. `usual` is its last mark as
// the usual plan counts it, and `real` is how its `latest` adjustment really was.
fn is_left_standing(usual: Mark?, real: Mark?, latest: Adjustment?, jobs: [SavedJob]) -> Bool {
  has_strayed = usual != real or latest?.job.detour is not none
  jobs.all(saved => {
    Job { planned, claimed_by, detour, .. } = saved.job
    if claimed_by is none or planned != usual?.planned { return true }

    // A job for late water keeps a slot while it's claimed, though that leaves the gate as it was.
    setting = usual_setting(saved.job) else return true
    setting == usual?.setting and (detour is not none or has_strayed)
  })
}

fn as_set(made: [Mark], channel: Channel) -> Series {
  steps = made.map(mark => Step { at: mark.at, flow: min(mark.setting, channel.capacity) })
  Series { steps: steps + made.last_items(1).map(mark => Step { at: mark.at, flow: 0 }) }
}

fn course_of(state: State, system_id: Str, network: Network) -> Course {
  needs = pinned_needs(state, system_id, network, ordered_flows(state, system_id, network))
  gates = progress_by_gate(state, system_id, network)
  flows = schedule.flows_by_gate(network, needs, gates)
  Course { needs, gates, flows }
}

fn ordered_flows(state: State, system_id: Str, network: Network) -> List<Series> {
  demand.needs_of_accepted(network, state.orders_of(system_id))
}

fn pinned_needs(state: State, system_id: Str, network: Network, ordered: [Series]) -> List<Series> {
  List.filled_by(ordered.size, gate => {
    pinned = state.pins.all().under((system_id, gate)).values()
    pins.apply(ordered[gate], pinned, network.channels[gate])
  })
}

// Leaves out the claims, which don't change any flow.
fn progress_by_gate(state: State, system_id: Str, network: Network) -> List<Progress> {
  claim result.size == network.channels.size

  marks = usual_marks_by_gate(state, system_id, network)
  List.filled_by(marks.size, gate => Progress {
    marks: marks[gate],
    overruns: state.overruns.all().under((system_id, gate)).values(),
  })
}
