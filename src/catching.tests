import ./samples { forks }

// Upper and Middle pass 10 until minute 100, and Left and Right may each be opened to 7 for that.
// Returns the slots of those two, given Right's usual ones.
fn due_below(usual_at_right: [(Int, Int)]) -> List<List<(Int, Int)>> {
  passing: List<Mark> = [
    Mark { planned: 0, at: 0, setting: 10 },
    Mark { planned: 1, at: 100, setting: 0 },
  ]
  made: List<List<Mark>> = [passing, passing, [], [], []]
  at_right = usual_at_right.map(((due, setting)) => Slot { planned: due, due, setting })
  open = Limits { ceiling: Series.between(20, 100, 7) }
  limits = [Limits {}, Limits {}, open, open, Limits {}]
  gates = made.map(marks => Progress { marks })
  revise(forks(), [[], [], [], at_right, []], gates, made, limits)[2..4]
    .map(slots => slots.map(slot => (slot.due, slot.setting)))
}

test "spare water goes to the gates in the order that they're listed" {
  expect due_below([]) == [[(20, 7), (100, 0)], [(20, 3), (100, 0)]]
}

test "a gate gives way while its neighbor needs the water" {
  expect due_below([(40, 6), (60, 0)])
    == [[(20, 7), (40, 4), (60, 7), (100, 0)], [(20, 3), (40, 6), (100, 0)]]
}
