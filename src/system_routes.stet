// The routes that describe channel systems.
import error
import json { Json }
import server/http { Created, Reply, Request, Response, SignedIn, Staff }
import server/verbs { Verbs }
import ./minutes
import ./network { BadChannel, Description, Descriptions, Name, Network }
import ./paging { Listing, Wanted }
import ./state { database, System }

pub fn add_routes(edit router: http.Router<Text>) {
  router.write("POST /systems", create)
  router.read("GET /systems", list)
  router.read("GET /systems/:system_id", show)
}

data NewSystem is Json { name: Name, channels: Descriptions }
data SystemView is Json { id: Text, name: Text, channels: List<Description> }

fn view(id: Str, system: System) -> SystemView {
  SystemView { id, name: system.name, channels: system.network.descriptions() }
}

fn create(manager: Staff<Text>, request: Request, new: NewSystem) -> Response {
  network = Network.from_descriptions(new.channels) catch bad { fail refusal(bad) }
  database.write(request, manager, (state, tx) => {
    id = tx.new_id()
    system = System { name: new.name, network, described_at: minutes.of(tx.now) }
    state.systems.insert(id, system)
    Created(view(id, system)).respond()
  })
}

data SystemSummary is Json { id: Text, name: Text }

fn list(_: SignedIn<Text>, request: Request, wanted: Wanted) -> Listing<SystemSummary> {
  database.read(request, state => {
    page = state.systems.all()
      .page(wanted.from, wanted.limit, (id, system) => SystemSummary { id, name: system.name })
    Listing { items: page.items, next: page.next }
  })
}

fn show(_: SignedIn<Text>, system_id: Str) -> SystemView {
  view(system_id, error.found(database.state().systems.get(system_id)))
}

fn refusal(bad: BadChannel) -> error.Error {
  (field, reason): (Str, error.Sentence) = match bad.flaw {
    :repeated_name => ("name", "is the name of an earlier channel")
    :repeated_wetland => ("wetland", "is already at the end of another channel")
    :second_source => ("from", "is needed, since only the first channel leaves the storage")
    :unknown_parent => ("from", "has to name an earlier channel")
    :below_wetland => ("from", "names a channel that ends at a wetland")
    :dead_end => ("wetland", "is needed, since no other channel leaves this one")
  }

  error.with_field(error.bad_request(reason), "channels[{bad.position}].{field}")
}
