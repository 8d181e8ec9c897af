import ./samples { marshes, north, south, trunk }

fn pairs(series: Series) -> List<(Int, Int)> { series.steps.map(step => (step.at, step.flow)) }

test "each gate lets through what's ordered below it, and what's lost on the way" {
  found = needs(marshes(), [
    Order { channel: north, flow: 360, start: 0, end: 100 },
    Order { channel: south, flow: 90, start: 50, end: 200 },
  ])
  expect pairs(found[north]) == [(0, 450), (100, 0)]
  expect pairs(found[south]) == [(50, 90), (200, 0)]
  expect pairs(found[trunk]) == [(0, 500), (50, 600), (100, 100), (200, 0)]
}

test "a channel that would be overfilled is named" {
  reeds = Order { channel: north, flow: 360, start: 0, end: 100 }
  expect needs(marshes(), [Order { ..reeds, flow: 361 }]) fails OverCapacity {
    channel: 1,
    at: 0,
    needed: 452,
  }

  // Each of these fits its own branch, but together they overfill the channel above.
  gums = Order { channel: south, flow: 451, start: 99, end: 200 }
  expect needs(marshes(), [reeds, gums]) fails OverCapacity { channel: 0, at: 99, needed: 1_002 }
  expect needs(marshes(), [reeds, Order { ..gums, flow: 450 }])[trunk].flow_at(99) == 1_000
}

test "an order may start in the minute that another ends" {
  first = Order { channel: north, flow: 360, start: 0, end: 100 }
  found = needs(marshes(), [Order { ..first, start: 100, end: 150 }, first])
  expect pairs(found[north]) == [(0, 450), (100, 450), (150, 0)]
}
