// Terms for the proof that the saved jobs follow the plan.
part of planning

spec fn lists(jobs: [SavedJob], id: Text) -> Bool {
  any saved in jobs { saved.id == id }
}

// Each of `jobs` is saved just so, at this gate, and is listed once.
spec fn are_saved(state: State, system_id: Str, gate: Int, jobs: [SavedJob]) -> Bool {
  (every saved in jobs {
    saved.job.gate == gate and state.jobs.row((system_id, saved.id)) == saved.job
  }) and jobs.all_distinct(saved => saved.id)
}

// These are all of the gate's jobs, in the order that they were planned for.
spec fn are_jobs_at(state: State, system_id: Str, gate: Int, jobs: [SavedJob]) -> Bool {
  are_saved(state, system_id, gate, jobs)
    and jobs.sorted((a, b) => a.job.planned < b.job.planned)
    and every key: Key {
      if key.0 == system_id and state.jobs.row(key) is some(job) and job.gate == gate {
        lists(jobs, key.1)
      }
    }
}

// Everyone has just the jobs that they had.
spec fn keeps_claims(before: State, after: State) -> Bool {
  every key: Key {
    holder_of(after.jobs.row(key)) == holder_of(before.jobs.row(key))
  }
}

// No claim has changed, and nor has any other system's job.
spec fn only_moves_jobs(before: State, after: State, system_id: Str) -> Bool {
  keeps_claims(before, after) and every key: Key {
    key.0 == system_id or after.jobs.row(key) == before.jobs.row(key)
  }
}

// One system's jobs have been made to follow its plan, and no other's have changed.
spec fn is_replanned(before: State, after: State, system_id: Str) -> Bool {
  keeps_claims(before, after) and every key: Key {
    if key.0 == system_id {
      after.is_workable(key)
    } else {
      after.jobs.row(key) == before.jobs.row(key)
    }
  }
}

// What the store's rules ask of a change to one system's orders.
pub spec fn keeps_rules(before: State, after: State, system_id: Str) -> Bool {
  keeps_claims(before, after)
    and (every key: Key {
      after.orders.row(key) == before.orders.row(key)
        or (key.0 == system_id and after.orders_fit(system_id))
    })
    and (every key: Key {
      (key.0 == system_id and after.is_workable(key)) or after.jobs.row(key) == before.jobs.row(key)
    })
    and ((every key: Key { after.jobs.row(key) == before.jobs.row(key) })
      or every key: Key { key.0 != system_id or after.is_workable(key) })
}

// No job has changed but those at this gate.
spec fn only_revises(before: State, after: State, system_id: Str, gate: Int) -> Bool {
  every key: Key {
    (was, now) = (before.jobs.row(key), after.jobs.row(key))
    now == was
      or (key.0 == system_id
        and (if was is some(job) { job.gate == gate })
        and (if now is some(job) { job.gate == gate }))
  }
}

spec fn fills(job: Job, gate: Int, travel: Int, slot: Slot) -> Bool {
  job.gate == gate
    and job.planned == slot.planned
    and job.due == slot.due + travel
    and job.setting == slot.setting
}

// Every job at the gate fills one of the slots, and every slot has a job.
spec fn carries_out(state: State, system_id: Str, gate: Int, travel: Int, slots: [Slot]) -> Bool {
  (every key: Key {
    if key.0 == system_id and state.jobs.row(key) is some(job) and job.gate == gate {
      any slot in slots { fills(job, gate, travel, slot) }
    }
  })
    and every slot in slots {
      any key: Key {
        key.0 == system_id and state.jobs.row(key) is some(job) and fills(job, gate, travel, slot)
      }
    }
}

spec fn are_workable_at(
  state: State,
  system_id: Str,
  gate: Int,
  last: Mark?,
  channel: Channel,
) -> Bool {
  ((last?.setting else 0) == 0 or state.has_closing(system_id, gate)) and every key: Key {
    if key.0 == system_id and state.jobs.row(key) is some(job) and job.gate == gate {
      job.setting <= channel.capacity
        and state.keeps_turn(system_id, job)
        and (job.setting == 0 or state.has_closing_after(system_id, job))
    }
  }
}

// What's proved of a gate's slots is then true of its jobs.
proof fn plan_is_saved(
  state: State,
  system_id: Str,
  gate: Int,
  travel: Int,
  slots: [Slot],
  last: Mark?,
  claimed: [Int],
  channel: Channel,
) {
  require carries_out(state, system_id, gate, travel, slots),
    holds.can_follow(slots, last, claimed, channel)
  claim are_workable_at(state, system_id, gate, last, channel)
}

// What's true at each of a system's gates is true of each of its rows.
proof fn gates_are_workable(state: State, system_id: Str, network: Network, marks: [List<Mark>]) {
  require state.systems.row(system_id)?.network == network, marks.size == network.channels.size
  require every gate in 0..marks.size {
    are_workable_at(state, system_id, gate, marks[gate].last(), network.channels[gate])
  }

  require every key: Key {
    if key.0 == system_id and state.jobs.row(key) is some(job) { job.gate < marks.size }
  }

  require every key: Key {
    if key.0 == system_id and state.adjustments.row(key) is some(made) {
      marks.get(made.job.gate)?.last() is some(last)
        and (last.setting > 0 or state.was_shut_since(system_id, made))
    }
  }

  claim every key: Key {
    if key.0 == system_id { state.is_workable(key) }
  }
}
