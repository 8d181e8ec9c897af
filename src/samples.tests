// Channel systems for the tests.
import ./network { Channel, Network }

pub const trunk = 0
pub const north = 1
pub const south = 2

// Water takes 36 hours to reach Reeds, and 30 to reach Gums.
pub fn marshes() -> Network {
  Network {
    channels: [
      Channel {
        name: "Main",
        parent: none,
        travel_minutes: 1_440,
        loss_percent: 10,
        capacity: 1_000,
        wetland: none,
      },
      Channel {
        name: "North",
        parent: trunk,
        travel_minutes: 720,
        loss_percent: 20,
        capacity: 450,
        wetland: "Reeds",
      },
      Channel {
        name: "South",
        parent: trunk,
        travel_minutes: 360,
        loss_percent: 0,
        capacity: 600,
        wetland: "Gums",
      },
    ],
  }
}

// Three channels in a row, which lose nothing.
pub fn chain() -> Network {
  upper = Channel {
    name: "Upper",
    parent: none,
    travel_minutes: 10,
    loss_percent: 0,
    capacity: 20,
    wetland: none,
  }

  middle = Channel { ..upper, name: "Middle", parent: 0 }
  lower = Channel { ..upper, name: "Lower", parent: 1, wetland: "Reeds" }
  Network { channels: [upper, middle, lower] }
}

// Upper feeds Middle and then Side, and Middle feeds Left and then Right. They lose nothing.
pub fn forks() -> Network {
  [upper, middle, lower] = chain().channels else panic("a chain has three channels")
  Network {
    channels: [
      upper,
      middle,
      Channel { ..lower, name: "Left" },
      Channel { ..lower, name: "Right", wetland: "Rushes" },
      Channel { ..lower, name: "Side", parent: 0, wetland: "Gums" },
    ],
  }
}
