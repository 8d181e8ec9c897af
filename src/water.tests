import ./samples { marshes, north, south, trunk }

// Each gate is open by this much from minute 0 until 100, by the release clock.
fn opened(flows: [Flow]) -> List<Series> {
  flows.map(flow => Series { steps: [Step { at: 0, flow }, Step { at: 100, flow: 0 }] })
}

test "water travels, and its loss is counted at each channel's end" {
  settings = opened([500, 450, 0])
  expect ledger(marshes(), settings, 0).released == 0
  expect ledger(marshes(), settings, 40).total() == Fate { traveling: 20_000 }

  partway = ledger(marshes(), settings, 1_450)
  expect partway.channels[trunk] == Fate { lost: 500, traveling: 45_000 }
  expect partway.channels[north] == Fate { traveling: 4_500 }

  expect ledger(marshes(), settings, 2_259).total().traveling == 450
  expect ledger(marshes(), settings, 2_260).total() == Fate { delivered: 36_000, lost: 14_000 }
}

test "gates take water in the order that they're listed, and the rest spills" {
  short = ledger(marshes(), opened([500, 400, 400]), 9_999)
  expect short.channels[north].delivered == 32_000 and short.channels[south].delivered == 5_000
  expect ledger(marshes(), opened([500, 0, 400]), 9_999).channels[trunk].spilled == 5_000
}

test "a channel takes no more than its capacity, however its gate is set" {
  flooded = ledger(marshes(), opened([1_200, 999, 0]), 9_999)
  expect flooded.released == 120_000 and flooded.channels[north].delivered == 36_000
  expect flooded.channels[trunk].spilled == 20_000 + 45_000
}
