// The route that says where the water is.
import json { Json }
import time { Timestamp }
import server/http { Request, SignedIn }
import server/verbs { Verbs }
import ./forecast
import ./minutes
import ./network { Network }
import ./planning
import ./series { Minute }
import ./state { database }
import ./water { Ledger }

pub fn add_routes(edit router: http.Router<Text>) {
  router.read("GET /systems/:system_id/water", show)
}

data ChannelView {
  name: Text,
  wetland: Text?,
  delivered: Int,
  lost: Int,
  spilled: Int,
  traveling: Int,
}

data WaterView is Json {
  at: Timestamp,
  released: Int,
  delivered: Int,
  lost: Int,
  spilled: Int,
  traveling: Int,
  channels: List<ChannelView>,
}

fn view(network: Network, ledger: Ledger, at: Minute) -> WaterView {
  claim result.released == result.delivered + result.lost + result.spilled + result.traveling
  claim result.released == ledger.released

  total = ledger.total()
  channels = List.filled_by(network.channels.size, position => {
    (channel, fate) = (network.channels[position], ledger.channels[position])
    ChannelView {
      name: channel.name,
      wetland: channel.wetland,
      delivered: fate.delivered,
      lost: fate.lost,
      spilled: fate.spilled,
      traveling: fate.traveling,
    }
  })

  WaterView {
    at: minutes.timestamp(at),
    released: ledger.released,
    delivered: total.delivered,
    lost: total.lost,
    spilled: total.spilled,
    traveling: total.traveling,
    channels,
  }
}

// A time that's still to come gives a forecast.
data When is http.Query { at: Timestamp? = none }

fn show(_: SignedIn<Text>, request: Request, system_id: Str, when: When) -> WaterView {
  now = minutes.of(Clock.now())
  at = when.at.map(time => minutes.of(time.moment())) else now
  database.read(request, state => {
    view(planning.network_of(state, system_id), forecast.ledger(state, system_id, now, at), at)
  })
}
