// The routes for jobs, which are mostly for field operators.
import error
import json { Json }
import time { Timestamp }
import server/http { Created, Reply, Request, Response, SignedIn, Staff }
import server/verbs { Verbs }
import ./forecast
import ./minutes
import ./network { Flow, Name, Network }
import ./order_routes { OrderView }
import ./paging { Listing, PageSize, Wanted }
import ./planning
import ./series { Minute }
import ./state { Adjustment, database, Job, Key, State }

pub fn add_routes(edit router: http.Router<Text>) {
  router.read("GET /systems/:system_id/jobs", list)
  router.read("GET /systems/:system_id/jobs/:id", show)
  router.write("POST /systems/:system_id/jobs/:id/claim", claim_job)
  router.write("POST /systems/:system_id/jobs/:id/release", release)
  router.write("POST /systems/:system_id/jobs/:id/report", report)
  router.read("GET /systems/:system_id/adjustments", list_adjustments)
  router.write("POST /systems/:system_id/adjustments/:id/correct", correct)
  router.write("POST /systems/:system_id/raise", raise)
}

// `planned` is when the job would be due if every job before it were done on time.
data JobView {
  id: Text,
  gate: Text,
  setting: Int,
  due: Timestamp,
  planned: Timestamp,
  claimed_by: Text?,
}

JobView is Json { writes_null = true }

fn view(network: Network, id: Str, job: Job) -> JobView {
  JobView {
    id,
    gate: network.channels[job.gate].name,
    setting: job.setting,
    due: minutes.timestamp(job.due),
    planned: minutes.timestamp(job.planned + network.minutes_to_gate(job.gate)),
    claimed_by: job.claimed_by,
  }
}

data WantedJobs is http.Query { from: Text = "", limit: PageSize = 100, mine: Bool = false }

fn list(
  caller: SignedIn<Text>,
  request: Request,
  system_id: Str,
  wanted: WantedJobs,
) -> Listing<JobView> {
  database.read(request, state => {
    network = planning.network_of(state, system_id)
    rows = state.jobs.all_by(it => it.due).under(system_id)
    page = rows.page(wanted.from, wanted.limit, ((_, id), job) => {
      if wanted.mine and job.claimed_by != caller.id { return none }
      view(network, id, job)
    })

    Listing { items: page.items, next: page.next }
  })
}

fn show(_: SignedIn<Text>, request: Request, system_id: Str, id: Str) -> JobView {
  database.read(request, state => {
    view(planning.network_of(state, system_id), id, error.found(state.jobs.get((system_id, id))))
  })
}

fn claim_job(caller: SignedIn<Text>, request: Request, system_id: Str, id: Str) -> Response {
  database.write(request, caller, (state, tx) => {
    job = planning.claim_job(edit state, tx, system_id, id)
    http.json_of(200, view(planning.network_of(state, system_id), id, job))
  })
}

fn release(caller: SignedIn<Text>, request: Request, system_id: Str, id: Str) -> Response {
  database.write(request, caller, (state, tx) => {
    planning.release_job(edit state, edit tx, system_id, id)
    http.empty(204)
  })
}

data LowGate is Json { gate: Name }

fn raise(manager: Staff<Text>, request: Request, system_id: Str, low: LowGate) -> Response {
  database.write(request, manager, (state, tx) => {
    network = planning.network_of(state, system_id)
    gate = error.check_field("gate", network.gate_named(low.gate), "isn't in this system")
    saved = planning.raise_gate(edit state, edit tx, system_id, gate)
    Created(view(network, saved.id, saved.job)).respond()
  })
}

// `setting` is as it was reported. `corrected_to` is left out unless that has been put right.
data AdjustmentView is Json {
  job: JobView,
  at: Timestamp,
  setting: Int,
  corrected_to: Flow?,
  minutes_late: Int,
}

fn adjustment_view(
  state: State,
  network: Network,
  key: Key,
  adjustment: Adjustment,
) -> AdjustmentView {
  AdjustmentView {
    job: view(network, key.1, adjustment.job),
    at: minutes.timestamp(adjustment.at),
    setting: adjustment.setting,
    corrected_to: state.corrections.get(key),
    minutes_late: adjustment.at - adjustment.job.due,
  }
}

data Report is Json { at: Timestamp, setting: Flow }
data ReportView is Json { adjustment: AdjustmentView, orders: List<OrderView> }

fn report(
  caller: SignedIn<Text>,
  request: Request,
  system_id: Str,
  id: Str,
  done: Report,
) -> Response {
  database.write(request, caller, (state, tx) => {
    at = minutes.of(done.at.moment())
    adjustment = planning.report_job(edit state, edit tx, system_id, id, at, done.setting)
    http.json_of(200, report_view(state, system_id, id, adjustment, minutes.of(tx.now)))
  })
}

data Correction is Json { setting: Flow }

fn correct(
  caller: SignedIn<Text>,
  request: Request,
  system_id: Str,
  id: Str,
  right: Correction,
) -> Response {
  database.write(request, caller, (state, tx) => {
    adjustment = planning.correct_report(edit state, edit tx, system_id, id, right.setting)
    http.json_of(200, report_view(state, system_id, id, adjustment, minutes.of(tx.now)))
  })
}

fn report_view(state: State, system_id: Str, id: Str, made: Adjustment, now: Minute) -> ReportView {
  ReportView {
    adjustment: adjustment_view(
      state,
      planning.network_of(state, system_id),
      (system_id, id),
      made,
    ),
    orders: orders_served(state, system_id, made, now),
  }
}

// Returns the orders whose water was to pass the gate when the adjustment was planned for, when it
// was made, or in between.
fn orders_served(state: State, system_id: Str, made: Adjustment, now: Minute) -> List<OrderView> {
  network = planning.network_of(state, system_id)
  outlooks = forecast.outlooks(state, system_id, now)
  (planned, at) = (made.job.planned, made.at - network.minutes_to_gate(made.job.gate))
  state.orders.all().under(system_id).to_list().filter_map((((_, id), order)) => {
    if order.end < min(planned, at) or order.start > max(planned, at) { return none }
    if not network.path_to(order.channel).has(made.job.gate) { return none }
    order_routes.view(network, id, order, outlooks)
  })
}

fn list_adjustments(
  _: SignedIn<Text>,
  request: Request,
  system_id: Str,
  wanted: Wanted,
) -> Listing<AdjustmentView> {
  database.read(request, state => {
    network = planning.network_of(state, system_id)
    rows = state.adjustments.all_by(it => it.number).under(system_id)
    page = rows.page(
      wanted.from,
      wanted.limit,
      (key, made) => adjustment_view(state, network, key, made),
    )
    Listing { items: page.items, next: page.next }
  })
}
