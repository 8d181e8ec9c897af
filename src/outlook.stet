// Compares what reaches each wetland with what was ordered there. Times are by the release clock.
import ./demand { Order }
import ./series { in_order, Minute, Series }
import ./water { Volume }

// Only water that arrives in an order's hours, and within its flow, counts toward it.
pub data Outlook {
  ordered: Volume,
  delivered: Volume,  // so far
  expected: Volume,   // in the end
}

pub fn Outlook.shortfall(self) -> Int { @ordered - @expected }

// Returns an Outlook for each of one wetland's orders. Where they overlap, the earlier in the list
// gets the water first.
pub fn for_wetland(orders: [Order], delivery: Series, now: Minute) -> List<Outlook> {
  times = in_order(delivery.times() + orders.flat_map(order => [order.start, order.end]) + [now])
  var unclaimed: List<Int> = times.map(minute => delivery.flow_at(minute))
  var outlooks = List<Outlook>()
  for order in orders {
    var delivered = 0, expected = 0
    first = times.partition_point(minute => minute < order.start)
    for index in first..times.partition_point(minute => minute < order.end) {
      flow = min(unclaimed[index], order.flow)
      unclaimed[index] -= flow
      expected += flow * (times[index + 1] - times[index])
      if times[index] < now { delivered = expected }
    }

    outlooks.push(Outlook { ordered: order.flow * (order.end - order.start), delivered, expected })
  }

  outlooks
}
