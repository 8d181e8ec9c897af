// The generated values that seasons are made from.
import ../demand { Order, OverCapacity }
import ../network { Channel, Network }
import ../state { Job }
import ./season { end_of_season, Season, start_of_season }

// The numbers are small, so that orders overlap, tie and fill their channels.
pub type Few = Int where 0 <= it <= 7
pub data Reach { parent: Few, travel: Few, loss: Few, capacity: Few }

// Each reach's parent is one of those before it. There are at most six.
pub fn network_of(reaches: [Reach]) -> Network {
  var channels = List<Channel>()
  for position, Reach { parent: pick, travel, loss, capacity } in reaches.first_items(6) {
    parent: Size? = if position == 0 { none } else { pick % position }
    if parent is some(above) { channels[above].wetland = none }
    channels.push(Channel {
      name: "c{position}",
      parent,
      travel_minutes: travel,
      loss_percent: network.Percent.units(loss * 525),
      capacity: 40 + capacity * 20,
      wetland: "w{position}",
    })
  }

  Network { channels }
}

// For a case that's written out. Each unit of `loss` is 5.25%, and the channel can carry 40.
pub fn reach(parent: Few = 0, travel: Few = 0, loss: Few = 0) -> Reach {
  Reach { parent, travel, loss, capacity: 0 }
}

pub data Request { wetland: Few, flow: Few, notice: Few, length: Few }
pub type Person = meg | olly | pat  // Meg is the manager.

// How many minutes after its planned time a job is done.
pub type Slip = Int where -20 <= it <= 20

pub type Handiwork = as_asked | as_it_was | shut | over(Few) | under(Few)

pub fn Handiwork.setting(self, job: Job, standing: Int) -> Int {
  match self {
    :as_asked => job.setting
    :as_it_was => standing
    :shut => 0
    :over(amount) => job.setting + amount
    :under(amount) => max(job.setting - amount, 0)
  }
}

// A gate partway down needs orders on both sides of it, so these seasons are always full.
pub data Busy { reaches: [Reach; 6], requests: [Request; 6] }

pub fn Busy.season(self) -> Season {
  var season = Season(network_of(@reaches), now: start_of_season)
  for request in @requests { season.order(request) }

  season
}

// Time has moved on past all of the jobs, so they can be reported for any minute.
pub fn Busy.past_season(self) -> Season { Season { ..@season(), now: end_of_season } }

// Returns a season whose orders all run for long enough to be recovered.
pub fn Busy.long_season(self) -> Season {
  var season = Season(network_of(@reaches), now: start_of_season)
  for order in @season().state.orders.all().values() {
    season.place(Order { ..order, end: order.end + 40 }) catch OverCapacity(_) {}
  }

  season
}
