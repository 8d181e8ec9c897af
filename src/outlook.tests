import ./series { Step }

const order = Order { channel: 0, flow: 10, start: 0, end: 100 }

fn arriving(flow: Int, from: Minute, until: Minute) -> Series {
  Series { steps: [Step { at: from, flow }, Step { at: until, flow: 0 }] }
}

test "water outside an order's hours, or over its flow, doesn't make up a shortfall" {
  [late] = for_wetland([order], arriving(15, 30, 130), 50) else panic("there's one order")
  expect late == Outlook { ordered: 1_000, delivered: 200, expected: 700 }
    and late.shortfall() == 300
}

test "overlapping orders don't count the same water" {
  outlooks = for_wetland([order, Order { ..order, start: 50 }], arriving(14, 0, 100), 0)
  expect outlooks.map(outlook => outlook.expected) == [1_000, 200]
}
