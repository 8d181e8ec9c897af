import ./samples { marshes }

fn described(name: Name, from: Name?, wetland: Name?) -> Description {
  Description { name, from, travel_minutes: 60, loss_percent: 0, capacity: 100, wetland }
}

test "a description reads back as it was given" {
  given: Descriptions = [
    described("Main", none, none),
    described("North", "Main", "Reeds"),
    described("South", "Main", "Gums"),
  ]
  network = Network.from_descriptions(given)
  expect network.descriptions() == given
  expect network.branches(0) == [1, 2] and network.branches(1).is_empty()
}

test "a description that isn't a tree with a wetland at each tip is refused" {
  (trunk, north) = (described("Main", none, none), described("North", "Main", "Reeds"))
  (third, flaw) = each(
    (described("North", "Main", "Gums"), Flaw.repeated_name),
    (described("South", "Main", "Reeds"), Flaw.repeated_wetland),
    (described("South", none, "Gums"), Flaw.second_source),
    (described("South", "South", "Gums"), Flaw.unknown_parent),
    (described("South", "North", "Gums"), Flaw.below_wetland),
    (described("South", "Main", none), Flaw.dead_end),
  )
  expect Network.from_descriptions([trunk, north, third]) fails BadChannel(bad)
    and bad == BadChannel { position: 2, flaw }
}

test "the first channel has to leave the storage" {
  expect Network.from_descriptions([described("North", "Main", "Reeds")]) fails BadChannel {
    position: 0,
    flaw: :unknown_parent,
  }
}

test "a loss is rounded up" {
  channel = Channel { ..marshes().channels[0], loss_percent: 2.5 }
  expect channel.outflow_from(1_000) == 975 and channel.outflow_from(10) == 9
  expect channel.inflow_for(975) == 1_000 and channel.inflow_for(10) == 11
}

test "travel times add up along a path" {
  network = marshes()
  expect network.channel_to("Gums") == 2 and network.channel_to("South") is none
  expect network.path_to(2) == [2, 0]
  expect network.minutes_to_gate(2) == 1_440 and network.minutes_to_end(2) == 1_800
}
