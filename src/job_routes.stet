// The routes for field operators.
import error
import json { Json }
import time { Timestamp }
import server/http { Request, SignedIn }
import server/verbs { Verbs }
import ./minutes
import ./network { Network }
import ./paging { Listing, Wanted }
import ./planning
import ./state { database, Job }

pub fn add_routes(edit router: http.Router<Text>) {
  router.read("GET /systems/:system_id/jobs", list)
  router.read("GET /systems/:system_id/jobs/:id", show)
}

// `planned` is when the job would be due if every job before it were done on time.
data JobView is Json { id: Text, gate: Text, setting: Int, due: Timestamp, planned: Timestamp }

fn view(network: Network, id: Str, job: Job) -> JobView {
  JobView {
    id,
    gate: network.channels[job.gate].name,
    setting: job.setting,
    due: minutes.timestamp(job.due),
    planned: minutes.timestamp(job.planned + network.minutes_to_gate(job.gate)),
  }
}

fn list(_: SignedIn<Text>, request: Request, system_id: Str, wanted: Wanted) -> Listing<JobView> {
  database.read(request, state => {
    network = planning.network_of(state, system_id)
    rows = state.jobs.all_by(it => it.due).under(system_id)
    page = rows.page(wanted.from, wanted.limit, ((_, id), job) => view(network, id, job))
    Listing { items: page.items, next: page.next }
  })
}

fn show(_: SignedIn<Text>, request: Request, system_id: Str, id: Str) -> JobView {
  database.read(request, state => {
    view(planning.network_of(state, system_id), id, error.found(state.jobs.get((system_id, id))))
  })
}
