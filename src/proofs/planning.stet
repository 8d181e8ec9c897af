// Terms for the proof that the saved jobs follow the plan.
part of planning

spec fn lists(jobs: [SavedJob], id: Text) -> Bool {
  any saved in jobs { saved.id == id }
}

// Each of `jobs` is saved just so, at this gate, and is listed once.
spec fn are_saved(state: State, system_id: Str, gate: Int, jobs: [SavedJob]) -> Bool {
  (every saved in jobs {
    saved.job.gate == gate and state.jobs.row((system_id, saved.id)) == saved.job
  }) and jobs.all_distinct(saved => saved.id)
}

// These are all of the gate's jobs, in the order that they were planned for.
spec fn are_jobs_at(state: State, system_id: Str, gate: Int, jobs: [SavedJob]) -> Bool {
  are_saved(state, system_id, gate, jobs)
    and jobs.sorted((a, b) => a.job.planned < b.job.planned)
    and every key: Key {
      if key.0 == system_id and state.jobs.row(key) is some(job) and job.gate == gate {
        lists(jobs, key.1)
      }
    }
}

// Everyone has just the jobs that they had.
spec fn keeps_claims(before: State, after: State) -> Bool {
  every key: Key {
    holder_of(after.jobs.row(key)) == holder_of(before.jobs.row(key))
  }
}

// No job has changed but those at this gate.
spec fn only_revises(before: State, after: State, system_id: Str, gate: Int) -> Bool {
  every key: Key {
    (was, now) = (before.jobs.row(key), after.jobs.row(key))
    now == was
      or (key.0 == system_id
        and (if was is some(job) { job.gate == gate })
        and (if now is some(job) { job.gate == gate }))
  }
}

spec fn fills(job: Job, gate: Int, travel: Int, slot: Slot) -> Bool {
  job.gate == gate
    and job.planned == slot.planned
    and job.due == slot.due + travel
    and job.setting == slot.setting
}

// Every job at the gate fills one of the slots, and every slot has a job.
spec fn carries_out(state: State, system_id: Str, gate: Int, travel: Int, slots: [Slot]) -> Bool {
  (every key: Key {
    if key.0 == system_id and state.jobs.row(key) is some(job) and job.gate == gate {
      any slot in slots { fills(job, gate, travel, slot) }
    }
  })
    and every slot in slots {
      any key: Key {
        key.0 == system_id and state.jobs.row(key) is some(job) and fills(job, gate, travel, slot)
      }
    }
}

spec fn are_workable_at(
  state: State,
  system_id: Str,
  gate: Int,
  progress: Progress,
  channel: Channel,
) -> Bool {
  ((progress.marks.last()?.setting else 0) == 0 or state.has_closing(system_id, gate))
    and every key: Key {
      if key.0 == system_id and state.jobs.row(key) is some(job) and job.gate == gate {
        job.setting <= channel.capacity
          and state.keeps_turn(system_id, job)
          and (job.setting == 0 or state.has_closing_after(system_id, job))
      }
    }
}

// What's proved of a gate's slots is then true of its jobs.
proof fn plan_is_saved(
  state: State,
  system_id: Str,
  gate: Int,
  travel: Int,
  slots: [Slot],
  progress: Progress,
  channel: Channel,
) {
  require carries_out(state, system_id, gate, travel, slots),
    schedule.are_workable(slots, progress, channel)
  claim are_workable_at(state, system_id, gate, progress, channel)
}
