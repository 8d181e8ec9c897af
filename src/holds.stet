// Holds a gate further open than its usual plan has it. Every time is by the release clock.
//
// The usual plan is made as if no gate were ever held, so that a hold can't move the jobs that an
// order depends on. Each job's Detour says what that plan is to count in its place.
import ./network { Channel, Flow }
import ./schedule {
  are_workable, Detour, final_setting, is_sound, keep_their_turn, Mark, Progress, serve_claims,
  Slot,
}
import ./series { in_order, Minute, Series, Step }

// Returns an adjustment as the usual plan counts it, which is straight after `previous`. An extra
// job changes nothing there, unless it left the gate too low or held up the next usual job.
pub fn usual_mark(made: Mark, detour: Detour, previous: Mark?) -> Mark {
  if not detour.is_extra { return made }
  before = previous else Mark { ..made, setting: 0 }
  is_in_the_way = detour.next_due is some(due) and made.at > due
  if made.setting < before.setting or is_in_the_way { made } else { before }
}

// The settings that would do for a while.
data Leeway { least: Flow, most: Flow }

// Returns the setting that a gate is held at, or 0 while it isn't held. That keeps it between
// `least` and `most` with as few visits as it can, and leaves it as `usual` once it has no more to
// catch. From `raised` on, it goes on as if it had stood at that flow.
pub fn choose(
  usual: Series,
  least: Series,
  most: Series,
  last: Mark?,
  channel: Channel,
  raised: Series = Series {},
) -> Series {
  claim never panics
  claim is_sound(result, channel)

  times = times_since(usual.times() + least.times() + most.times() + raised.times(), last)
  ahead = leeway_ahead(times, usual, least, most)
  var steps = List<Step>(), current = last?.setting else 0, is_held = false
  for index in 1..times.size {
    invariant series.is_strict(steps) and (is_held or series.ends_shut(steps))
    invariant every step in steps { step.at < times[index - 1] and step.flow <= channel.capacity }

    at = times[index - 1]
    (as_usual, needed) = (usual.flow_at(at), least.flow_at(at))
    if raised.has_step_at(at) { current = raised.flow_at(at) }
    if ahead[index - 1] is some(leeway) and max(needed, current) > as_usual {
      // As after any job, a gate that was set further open than it need be is corrected at once.
      highest = if at == last?.at { leeway.least } else { leeway.most }
      if not needed <= current <= highest { current = leeway.least }
      steps.push(Step { at, flow: min(current, channel.capacity) })
      is_held = true
    } else {
      if is_held { steps.push(Step { at, flow: 0 }) }
      current = as_usual
      is_held = false
    }
  }

  if is_held { steps.push(Step { at: times[times.size - 1], flow: 0 }) }
  Series { steps }
}

// Returns the settings that would do from each of `times` until the end of a hold, if there's one
// to stay open for.
fn leeway_ahead(times: [Minute], usual: Series, least: Series, most: Series) -> List<Leeway?> {
  claim never panics
  claim result.size == times.size

  var found = List<Leeway?>.filled(times.size, none), ahead: Leeway? = none
  for index, at in reverse times {
    here = Leeway { least: least.flow_at(at), most: most.flow_at(at) }
    is_catching = here.least > usual.flow_at(at)
    ahead = if ahead is some(later)
        and (is_catching or here.least < later.least)
        and max(here.least, later.least) <= min(here.most, later.most) {
      Leeway { least: max(here.least, later.least), most: min(here.most, later.most) }
    } else if is_catching {
      here
    } else {
      none
    }

    found[index] = ahead
  }

  found
}

// Returns the time of a gate's last adjustment, and then those of `times` that are later.
fn times_since(take times: List<Minute>, last: Mark?) -> List<Minute> {
  claim series.rises(result)
  claim every at in old times { result.last() is some(latest) and at <= latest }
  claim if last is some(mark) {
    not result.is_empty() and every at in result { mark.at <= at }
  }

  mark = last else return in_order(times)
  in_order(times.map(at => max(at, mark.at)) + [mark.at])
}

// What schedule.are_workable says of the usual slots, but of a gate as it really stands.
pub spec fn can_follow(slots: [Slot], last: Mark?, claimed: [Int], channel: Channel) -> Bool {
  keep_their_turn(slots, none)
    and final_setting(slots, last) == 0
    and serve_claims(slots, claimed)
    and every slot in slots {
      slot.setting <= channel.capacity and if last is some(mark) { mark.at <= slot.due }
    }
}

// Returns the slots that keep a gate as its `usual` ones would, but never below `held`. `progress`
// is what the usual ones were planned from, and `last` is how the gate really stands.
pub fn apply(
  held: Series,
  usual: [Slot],
  progress: Progress,
  last: Mark?,
  channel: Channel,
) -> List<Slot> {
  proved require is_sound(held, channel), are_workable(usual, progress, channel)
  claim never panics except [untouched]
  claim can_follow(result, last, progress.claimed, channel)

  if held.steps.is_empty() and last == progress.marks.last() { return usual }
  slots = changes(held, usual, progress, last, channel)
  List.filled_by(slots.size, index => Slot {
    ..slots[index],
    detour: detour_for(slots[index], slots.get(index - 1)?.due, usual, last),
  })
}

// Each slot is for the step of the latest usual one that has fallen due.
fn changes(
  held: Series,
  usual: [Slot],
  progress: Progress,
  last: Mark?,
  channel: Channel,
) -> List<Slot> {
  proved require is_sound(held, channel), are_workable(usual, progress, channel)
  claim never panics except [untouched]
  claim can_follow(result, last, progress.claimed, channel)

  times = times_since(usual.map(slot => slot.due) + held.times(), last)
  start = times.first() else return []
  before = progress.marks.last() else untouched(start, usual)

  var slots = List<Slot>(), current = last?.setting else 0, claims_served = 0, is_idle = false
  for index, due in times {
    invariant keep_their_turn(slots, none) and current == final_setting(slots, last)
    invariant index == times.size or every slot in slots {
      slot.due < times[index] and slot.planned <= latest_by(times[index], usual, before).planned
    }

    invariant claims_served == 0
      or (slots.last() is some(slot) and progress.claimed[claims_served - 1] <= slot.planned)
    invariant if index == times.size { current == 0 and claims_served == progress.claimed.size }

    step = latest_by(due, usual, before)
    setting = max(min(step.setting, channel.capacity), held.flow_at(due))
    claims_reached = progress.claimed.partition_point(claimed => claimed <= step.planned)
    if setting == current and claims_reached <= claims_served { continue }

    // A claimed job that would have nothing to do waits for its step's next change.
    if is_idle and slots.last()?.planned == step.planned { _ = slots.pop() }
    slots.push(Slot { planned: step.planned, due, setting })
    is_idle = setting == current
    current = setting
    claims_served = claims_reached
  }

  slots
}

// Stands in for the last mark of a gate that has none. It's for an earlier step than any usual
// slot, so that an extra job that comes first doesn't settle one of those.
fn untouched(start: Minute, usual: [Slot]) -> Mark {
  Mark { planned: min(start, usual.first()?.planned else start) - 1, at: start, setting: 0 }
}

// Returns the last of the usual slots that's due by this minute, or else what came before them.
fn latest_by(minute: Minute, usual: [Slot], before: Mark) -> Mark {
  begun = usual.partition_point(slot => slot.due <= minute)
  if begun == 0 { before } else { usual[begun - 1].as_done() }
}

// `previous` is when the slot before this one is due.
fn detour_for(own: Slot, previous: Minute?, usual: [Slot], last: Mark?) -> Detour {
  due = own.due
  begun = usual.partition_point(slot => slot.due <= due)
  passed = previous.map(at => usual[..begun].partition_point(slot => slot.due <= at)) else 0
  is_usual = begun > passed and (usual[begun - 1].due == due or last?.at == due)
  skipped = usual[passed..if is_usual { begun - 1 } else { begun }].map(slot => slot.as_done())
  if is_usual {
    setting = usual[begun - 1].setting
    return Detour { skipped, usual: if setting < own.setting { setting } else { none } }
  }

  Detour { skipped, is_extra: true, next_due: usual.get(begun)?.due }
}
