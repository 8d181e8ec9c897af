// Compares what reaches each wetland with what was ordered there. Times are by the release clock.
import ./demand { Order }
import ./series { in_order, Minute, Series }
import ./water { Volume }

// Only water that arrives in an order's hours, and within its flow, counts toward it.
pub data Outlook {
  ordered: Volume,
  delivered: Volume,    // so far
  expected: Volume,     // in the end
  made_up: Volume = 0,  // what its make-ups expect
}

pub fn Outlook.shortfall(self) -> Int { @ordered - @expected }

// Returns how much of the shortfall may still be made up.
pub fn Outlook.outstanding(self, order: Order) -> Volume {
  if order.is_canceled or order.makes_up is not none { 0 } else { max(@shortfall() - @made_up, 0) }
}

pub spec fn is_within_order(outlook: Outlook, order: Order) -> Bool {
  outlook.delivered <= outlook.expected <= outlook.ordered == order.flow * (order.end - order.start)
}

// Returns an Outlook for each of one wetland's orders. Where they overlap, the earlier in the list
// gets the water first.
pub fn for_wetland(orders: [Order], delivery: Series, now: Minute) -> List<Outlook> {
  // So a shortfall is never negative, however much water comes.
  claim result.size == orders.size
  claim every i, order in orders { is_within_order(result[i], order) }

  times = in_order(delivery.times() + orders.flat_map(order => [order.start, order.end]) + [now])
  var unclaimed: List<Int> = times.map(minute => delivery.flow_at(minute))
  var outlooks = List<Outlook>()
  for position, order in orders {
    invariant outlooks.size == position
      and every i in 0..position { is_within_order(outlooks[i], orders[i]) }
    invariant every flow in unclaimed { flow >= 0 }

    prove times.has(order.start) and times.has(order.end)
    var delivered = 0, expected = 0
    first = times.partition_point(minute => minute < order.start)
    last = times.partition_point(minute => minute < order.end)
    for index in first..last {
      invariant delivered <= expected <= order.flow * (times[index] - order.start)

      flow = min(unclaimed[index], order.flow)
      unclaimed[index] -= flow
      expected += flow * (times[index + 1] - times[index])
      if times[index] < now { delivered = expected }
    }

    outlooks.push(Outlook { ordered: order.flow * (order.end - order.start), delivered, expected })
  }

  outlooks
}
