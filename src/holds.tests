import ./samples { chain }
import ./series { Step }

fn flows(steps: [(Int, Int)]) -> Series {
  Series { steps: steps.map(((at, flow)) => Step { at, flow }) }
}

// The gate was opened to 10, and would usually be shut in minute 100.
const opened = Mark { planned: 0, at: 0, setting: 10 }
const shut = Mark { planned: 100, at: 100, setting: 0 }

fn slots_within(least: [(Int, Int)], most: [(Int, Int)], claimed: [Minute] = []) -> List<Slot> {
  held = choose(flows([(0, 10), (100, 0)]), flows(least), flows(most), opened, chain().channels[0])
  closing = Slot { planned: 100, due: 100, setting: 0 }
  apply(held, [closing], Progress { marks: [opened], claimed }, opened, chain().channels[0])
}

fn due_within(least: [(Int, Int)], most: [(Int, Int)]) -> List<(Int, Int)> {
  slots_within(least, most).map(slot => (slot.due, slot.setting))
}

const after_a_gap: List<(Int, Int)> = [(0, 10), (100, 0), (110, 4), (120, 6), (130, 0)]

test "a gate stays open through a gap in the water, and its closing waits even if it's claimed" {
  claimed: List<Minute> = if each(true, false) { [100] } else { [] }
  detour = Detour { skipped: [shut], is_extra: true }
  expect slots_within(after_a_gap, [(0, 10), (130, 0)], claimed)
    == [Slot { planned: 100, due: 130, setting: 0, detour }]
}

test "a gate that mustn't stay open is shut as usual, and opened again" {
  expect due_within(after_a_gap, [(0, 10), (100, 0), (110, 10), (130, 0)])
    == [(100, 0), (110, 6), (130, 0)]
  expect due_within(after_a_gap, after_a_gap) == after_a_gap[1..]
  expect slots_within(after_a_gap, after_a_gap).map(slot => slot.detour.is_extra)
    == [false, true, true, true]
}

test "a gate with nothing to catch isn't held" {
  expect due_within([(0, 10), (100, 0)], [(0, 10), (130, 0)]) == [(100, 0)]
}

test "the usual plan only counts an extra job that's too low or holds up the next" {
  previous = Mark { ..shut, setting: 4 }
  detour = Detour { is_extra: true, next_due: 150 }
  expect usual_mark(Mark { ..shut, at: 150, setting: each(4, 10) }, detour, previous) == previous
  for made in [Mark { ..shut, at: 150, setting: 3 }, Mark { ..shut, at: 151, setting: 4 }] {
    expect usual_mark(made, detour, previous) == made
  }
}

test "an extra job that's a gate's first comes before its first step" {
  usual = [Slot { planned: 35, due: 39, setting: 1 }, Slot { planned: 40, due: 40, setting: 0 }]
  expect apply(Series.between(37, 39, 1), usual, Progress {}, none, chain().channels[0])
      .map(slot => (slot.planned, slot.due, slot.setting))
    == [(34, 37, 1), (40, 40, 0)]
}
