// Lemmas about the flows that the orders need.
part of demand

// The flow in a minute, once all of the changes up to then have been made.
spec fn level(changes: [Change], minute: Int) -> Int {
  changes.sum(change => if change.at <= minute { change.by } else { 0 })
}

proof fn level_after(changes: [Change], begun: Int, minute: Int) {
  require 0 <= begun <= changes.size
  require every i in 0..changes.size { (changes[i].at <= minute) == (i < begun) }
  claim level(changes, minute) == changes[..begun].sum(change => change.by)
}

proof fn less_is_lost(channel: Channel, less: Int, more: Int) {
  require less <= more
  claim with_loss(channel, less) <= with_loss(channel, more)
}

proof fn less_is_needed(
  network: Network,
  orders: [Order],
  fewer: [Order],
  position: Int,
  minute: Int,
) {
  require fewer.size == orders.size, every i in 0..orders.size { is_part_of(fewer[i], orders[i]) }
  decreases (network.channels.size - position, 0)
  claim needed(network, fewer, position, minute) <= needed(network, orders, position, minute)

  if network.channels.get(position) is some(channel) {
    less_is_fed(network, orders, fewer, position, position + 1, minute)
    less_is_lost(
      channel,
      ordered(fewer, position, minute) + fed_to(network, fewer, position, position + 1, minute),
      ordered(orders, position, minute) + fed_to(network, orders, position, position + 1, minute),
    )
  }
}

proof fn less_is_fed(
  network: Network,
  orders: [Order],
  fewer: [Order],
  parent: Int,
  first: Int,
  minute: Int,
) {
  require fewer.size == orders.size, every i in 0..orders.size { is_part_of(fewer[i], orders[i]) }
  decreases (network.channels.size - first, 1)
  claim fed_to(network, fewer, parent, first, minute)
    <= fed_to(network, orders, parent, first, minute)

  if 0 <= first < network.channels.size {
    less_is_needed(network, orders, fewer, first, minute)
    less_is_fed(network, orders, fewer, parent, first + 1, minute)
  }
}

// No order runs in the last minute of all, so nothing is needed then.
proof fn all_orders_end(network: Network, orders: [Order], position: Int) {
  decreases (network.channels.size - position, 0)
  claim needed(network, orders, position, Int.max_value()) == 0

  if 0 <= position < network.channels.size {
    all_branches_end(network, orders, position, position + 1)
  }
}

proof fn all_branches_end(network: Network, orders: [Order], parent: Int, first: Int) {
  decreases (network.channels.size - first, 1)
  claim fed_to(network, orders, parent, first, Int.max_value()) == 0

  if 0 <= first < network.channels.size { all_branches_end(network, orders, parent, first + 1) }
}
