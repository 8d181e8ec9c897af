// Holds a gate further open than its usual plan has it. Every time is by the release clock.
//
// The usual plan is made as if no gate were ever held, so that a hold can't move the jobs that an
// order depends on. Each job's Detour says what that plan is to count in its place.
import ./network { Channel, Flow }
import ./pins { Pin }
import ./schedule { Detour, is_sound, Mark, Progress, Slot }
import ./series { in_order, Minute, Series }

// Returns an adjustment as the usual plan counts it, which is straight after `previous`. An extra
// job changes nothing there, unless it left the gate too low or held up the next usual job.
pub fn usual_mark(made: Mark, detour: Detour, previous: Mark?) -> Mark {
  if not detour.is_extra { return made }
  before = previous else Mark { ..made, setting: 0 }
  is_in_the_way = detour.next_due is some(due) and made.at > due
  if made.setting < before.setting or is_in_the_way { return made }
  Mark { ..before, planned: made.planned }
}

// The settings that would do for a while.
data Leeway { least: Flow, most: Flow }

// Returns the setting that a gate is held at, or 0 while it isn't held. That keeps it between
// `least` and `most` with as few visits as it can, and leaves it as `usual` once it has no more to
// catch.
pub fn choose(usual: Series, least: Series, most: Series, last: Mark?, channel: Channel) -> Series {
  claim is_sound(result, channel)

  times = times_since(usual.times() + least.times() + most.times(), last)
  ahead = leeway_ahead(times, usual, least, most)
  var held = List<Pin>(), current = last?.setting else 0
  for index in 1..times.size {
    (start, end) = (times[index - 1], times[index])
    (as_usual, needed) = (usual.flow_at(start), least.flow_at(start))
    if ahead[index - 1] is some(leeway) and max(needed, current) > as_usual {
      // As after any job, a gate that was set further open than it need be is corrected at once.
      highest = if start == last?.at { leeway.least } else { leeway.most }
      if not needed <= current <= highest { current = leeway.least }
      held.push(Pin { start, end, flow: current })
    } else {
      current = as_usual
    }
  }

  pins.apply(Series {}, held, channel)
}

// Returns the settings that would do from each of `times` until the end of a hold, if there's one
// to stay open for.
fn leeway_ahead(times: [Minute], usual: Series, least: Series, most: Series) -> List<Leeway?> {
  var found = List<Leeway?>.filled(times.size, none), ahead: Leeway? = none
  for index, at in reverse times {
    here = Leeway { least: least.flow_at(at), most: most.flow_at(at) }
    is_catching = here.least > usual.flow_at(at)
    ahead = if ahead is some(later)
        and (is_catching or here.least < later.least)
        and max(here.least, later.least) <= min(here.most, later.most) {
      Leeway { least: max(here.least, later.least), most: min(here.most, later.most) }
    } else if is_catching {
      here
    } else {
      none
    }

    found[index] = ahead
  }

  found
}

// Returns the time of a gate's last adjustment, and then those of `times` that are later.
fn times_since(take times: List<Minute>, last: Mark?) -> List<Minute> {
  mark = last else return in_order(times)
  in_order(times.map(at => max(at, mark.at)) + [mark.at])
}

// Returns the slots that keep a gate as its `usual` ones would, but never below `held`. `progress`
// is what the usual ones were planned from, and `last` is how the gate really stands.
pub fn apply(held: Series, usual: [Slot], progress: Progress, last: Mark?) -> List<Slot> {
  if held.steps.is_empty() and last == progress.marks.last() { return usual }
  slots = changes(held, usual, progress, last)
  List.filled_by(slots.size, index => Slot {
    ..slots[index],
    detour: detour_for(slots[index].due, slots.get(index - 1)?.due, usual, last),
  })
}

// Each slot is for the step of the latest usual one that has fallen due.
fn changes(held: Series, usual: [Slot], progress: Progress, last: Mark?) -> List<Slot> {
  times = times_since(usual.map(slot => slot.due) + held.times(), last)
  start = times.first() else return []

  // If a gate's first job is extra, it mustn't settle the step of its first usual one.
  before = progress.marks.last()
    else Mark { planned: min(start, usual.first()?.planned else start) - 1, at: start, setting: 0 }

  var slots = List<Slot>(), current = last?.setting else 0, claims_served = 0, is_idle = false
  for due in times {
    begun = usual.partition_point(slot => slot.due <= due)
    step = if begun == 0 { before } else { usual[begun - 1].as_done() }
    setting = max(step.setting, held.flow_at(due))
    claims_reached = progress.claimed.partition_point(claimed => claimed <= step.planned)
    if setting == current and claims_reached <= claims_served { continue }

    // A claimed job that would have nothing to do waits for its step's next change.
    if is_idle and slots.last()?.planned == step.planned { _ = slots.pop() }
    slots.push(Slot { planned: step.planned, due, setting })
    is_idle = setting == current
    current = setting
    claims_served = claims_reached
  }

  slots
}

// `previous` is when the slot before this one is due.
fn detour_for(due: Minute, previous: Minute?, usual: [Slot], last: Mark?) -> Detour {
  begun = usual.partition_point(slot => slot.due <= due)
  passed = previous.map(at => usual[..begun].partition_point(slot => slot.due <= at)) else 0
  is_usual = begun > passed and (usual[begun - 1].due == due or last?.at == due)
  skipped = usual[passed..if is_usual { begun - 1 } else { begun }].map(slot => slot.as_done())
  if is_usual { return Detour { skipped } }
  Detour { skipped, is_extra: true, next_due: usual.get(begun)?.due }
}
