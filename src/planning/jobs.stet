// Reads a system's open jobs, and rewrites them to fill the slots of a new plan.
part of planning

pub data SavedJob { id: Text, job: Job }

// Each gate's jobs are in the order that they were planned for, and then by when they're due.
pub fn jobs_by_gate(state: State, system_id: Str, network: Network) -> List<List<SavedJob>> {
  claim result.size == network.channels.size
  claim every gate, jobs in result { are_jobs_at(state, system_id, gate, jobs) }
  claim every key: Key {
    if key.0 == system_id and state.jobs.row(key) is some(job) { job.gate < result.size }
  }

  var found = List.filled(network.channels.size, List<SavedJob>())
  for row in state.jobs.all().under(system_id) {
    invariant found.size == network.channels.size
    invariant every jobs in found {
      every saved in jobs { not _rest.rows_left().has((system_id, saved.id)) }
    }

    invariant every gate, jobs in found { are_saved(state, system_id, gate, jobs) }
    invariant every key: Key {
      if key.0 == system_id and state.jobs.row(key) is some(job) {
        (job.gate < found.size and lists(found[job.gate], key.1)) or _rest.rows_left().has(key)
      }
    }

    job = row.value()
    found[job.gate].push(SavedJob { id: row.key().1, job })
  }

  for edit jobs in found {
    jobs.sort_by_int(saved => saved.job.due)
    jobs.sort_by_int(saved => saved.job.planned)
  }

  found
}

// Returns the open jobs that come before this one at its gate.
fn jobs_ahead(state: State, system_id: Str, job: Job) -> List<SavedJob> {
  var found = List<SavedJob>()
  for row in state.jobs.all().under(system_id) {
    other = row.value()
    if other.gate == job.gate and (other.planned, other.due) < (job.planned, job.due) {
      found.push(SavedJob { id: row.key().1, job: other })
    }
  }

  found
}

fn claimed_steps(jobs: [SavedJob]) -> List<Minute> {
  jobs.filter_map(saved => saved.job.claimed_by.map(_ => saved.job.planned))
}

// Returns the setting that the usual plan has after a job, or none if it's only for late water.
fn usual_setting(job: Job) -> Flow? {
  detour = job.detour else return job.setting
  if detour.is_extra { detour.skipped.last()?.setting } else { detour.usual else job.setting }
}

fn makes_a_step(job: Job) -> Bool { usual_setting(job) is not none }

fn slot_of(job: Job, travel: Int) -> Slot {
  Slot {
    planned: job.planned,
    due: job.due - travel,
    setting: job.setting,
    detour: job.detour else Detour {},
  }
}

// Gives each of a gate's slots a job. A job keeps its id for as long as its slot is needed. If
// steps have run together into one slot, the jobs that are claimed take it over.
fn revise_jobs(
  edit state: State,
  edit tx: Tx,
  system_id: Str,
  gate: Size,
  travel: Int,
  jobs: [SavedJob],
  slots: [Slot],
) {
  proved require are_jobs_at(state, system_id, gate, jobs)
  proved require every saved in jobs {
    saved.job.claimed_by is none
      or (slots.last() is some(slot) and saved.job.planned <= slot.planned)
  }

  claim keeps_claims(old state, state) and only_revises(old state, state, system_id, gate)
  claim carries_out(state, system_id, gate, travel, slots)

  var done = 0
  for index, slot in slots {
    invariant 0 <= done <= jobs.size and are_saved(state, system_id, gate, jobs[done..])
    invariant index == 0
      or index < slots.size
      or every saved in jobs[done..] { saved.job.planned > slots[index - 1].planned }
    invariant every key: Key {
      if key.0 == system_id and state.jobs.row(key) is some(job) and job.gate == gate {
        lists(jobs[done..], key.1) or any i in 0..index { fills(job, gate, travel, slots[i]) }
      }
    }

    invariant every i in 0..index {
      any key: Key {
        key.0 == system_id
          and state.jobs.row(key) is some(job)
          and fills(job, gate, travel, slots[i])
          and not lists(jobs[done..], key.1)
      }
    }

    count = count_for_first(jobs[done..], slots[index..], travel)
    fill_slot(edit state, edit tx, system_id, gate, travel, jobs[done..done + count], slot)
    done += count
  }

  withdraw(edit state, system_id, jobs[done..])
}

// Returns how many of `jobs` go to the first of `slots`. If its step has several slots, that step's
// jobs take one each, or go by when they're due if the numbers differ.
fn count_for_first(jobs: [SavedJob], slots: [Slot], travel: Int) -> Size {
  claim result <= jobs.size
  claim if slots.size == 1 and jobs.sorted((a, b) => a.job.planned < b.job.planned) {
    every saved in jobs[result..] { saved.job.planned > slots[0].planned }
  }

  Slot { planned, due, .. } = slots[0]
  reached = jobs.partition_point(saved => saved.job.planned <= planned)
  if slots.get(1)?.planned != planned { return reached }

  earlier = jobs[..reached].partition_point(saved => saved.job.planned < planned)
  own = jobs[earlier..reached]
  if own.size == 1 + slots[1..].partition_point(slot => slot.planned <= planned) {
    return earlier + 1
  }

  earlier + own.partition_point(saved => saved.job.due <= due + travel)
}

// Revises `jobs` to fill one slot, and withdraws those that it doesn't need. If none is left, it
// adds one.
fn fill_slot(
  edit state: State,
  edit tx: Tx,
  system_id: Str,
  gate: Size,
  travel: Int,
  jobs: [SavedJob],
  slot: Slot,
) {
  proved require are_saved(state, system_id, gate, jobs)
  claim keeps_claims(old state, state)
  claim every key: Key {
    if key.0 == system_id and (lists(jobs, key.1) or old state.jobs.row(key) is none) {
      if state.jobs.row(key) is some(job) { fills(job, gate, travel, slot) }
    } else {
      state.jobs.row(key) == old state.jobs.row(key)
    }
  }

  claim any key: Key {
    key.0 == system_id
      and (lists(jobs, key.1) or old state.jobs.row(key) is none)
      and state.jobs.row(key) is not none
  }

  revised = Job {
    gate,
    planned: slot.planned,
    due: slot.due + travel,
    setting: slot.setting,
    detour: if slot.detour == Detour {} { none } else { slot.detour },
  }

  var is_filled = jobs.any(saved => saved.job.claimed_by is not none)
  for index, saved in jobs {
    invariant every key: Key {
      if key.0 == system_id and lists(jobs[..index], key.1) {
        if state.jobs.row(key) is some(job) { fills(job, gate, travel, slot) }
      } else {
        state.jobs.row(key) == old state.jobs.row(key)
      }
    }

    invariant if is_filled {
      any i in 0..jobs.size {
        state.jobs.row((system_id, jobs[i].id)) is not none
          and (i < index or jobs[i].job.claimed_by is not none)
      }
    }

    if saved.job.claimed_by is not none or (not is_filled and saved.job.planned == slot.planned) {
      kept = Job { ..revised, claimed_by: saved.job.claimed_by }
      if kept != saved.job { state.jobs.put((system_id, saved.id), kept) }
      is_filled = true
    } else {
      state.jobs.remove((system_id, saved.id))
    }
  }

  if not is_filled { state.jobs.insert((system_id, tx.new_id()), revised) }
}

fn withdraw(edit state: State, system_id: Str, jobs: [SavedJob]) {
  claim every key: Key {
    state.jobs.row(key)
      == if key.0 == system_id and lists(jobs, key.1) { none } else { old state.jobs.row(key) }
  }

  for saved in jobs { state.jobs.remove((system_id, saved.id)) }
}
