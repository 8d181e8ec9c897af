// The requests that scenes make, and how they read the replies.
import json
import time
import server/scenarios { Reply, TestClient, anonymous, as_user, checkpoint, move_clock }

// A scene starts on 2027-03-01, just after 09:00. This takes the rest of a time, as in "03T12:00".
pub fn march(day_and_time: Str) -> Text { "2027-03-{day_and_time}:00Z" }

pub fn skip_to(day_and_time: Str) {
  moment = time.parse(march(day_and_time)) else panic("that's a time")
  move_clock(moment - Moment.from_ms(checkpoint().at))
}

pub fn send_login(name: Str) -> Reply {
  anonymous().post("/login", "name={name}&password={name}+password", :form)
}

pub fn log_in(name: Str) -> TestClient { as_user(name).with_login(send_login(name)) }

pub fn add_operator(manager: TestClient, name: Str) -> TestClient {
  body = json.object().put("name", name).put("password", "{name} password").finish()
  expect manager.post("/people", body).status() == 201
  log_in(name)
}

// Returns a field of someone in the list of people.
pub fn person(client: TestClient, name: Str, field: Str) -> Text {
  people = client.get("/people")
  for i in 0..people.int_at("items.size") {
    if people.text_at("items.{i}.name") == name { return people.text_at("items.{i}.{field}") }
  }

  panic("everyone is listed")
}

pub fn disable(client: TestClient, name: Str) -> Reply {
  client.post("/people/{person(client, name, "id")}/disable", "")
}

// Returns the system's path.
pub fn describe(manager: TestClient, description: Str) -> Text {
  "/systems/{manager.post("/systems", description).text_at("id")}"
}

pub fn order_body(wetland: Str, flow: Int, from: Str, until: Str) -> Text {
  json.object()
    .put("wetland", wetland)
    .put("flow", flow)
    .put("start", march(from))
    .put("end", march(until))
    .finish()
}

pub fn place(
  manager: TestClient,
  system: Str,
  wetland: Str,
  flow: Int,
  from: Str,
  until: Str,
) -> ignorable Reply {
  reply = manager.post("{system}/orders", order_body(wetland, flow, from, until))
  expect reply.status() == 201
  reply
}

pub fn order_path(client: TestClient, system: Str, position: Int) -> Text {
  "{system}/orders/{client.get("{system}/orders").text_at("items.{position}.id")}"
}

pub fn cancel_first_order(manager: TestClient, system: Str) -> Reply {
  manager.post("{system}/orders/{manager.get("{system}/orders").text_at("items.0.id")}/cancel", "")
}

// Makes up the first order.
pub fn make_up(client: TestClient, system: Str, body: Str = "") -> Reply {
  client.post("{order_path(client, system, 0)}/make_up", body)
}

// Returns the open jobs in the order that they're due, as in "Main 500 02T12:00".
pub fn job_list(client: TestClient, system: Str) -> List<Text> {
  reply = client.get("{system}/jobs")
  List.filled_by(reply.int_at("items.size"), i => {
    due = reply.text_at("items.{i}.due").trim_prefix("2027-03-").trim_suffix(":00Z")
    "{reply.text_at("items.{i}.gate")} {reply.int_at("items.{i}.setting")} {due}"
  })
}

// Returns the part of `job_list` that's at these gates.
pub fn jobs_at(client: TestClient, system: Str, gates: [Str]) -> List<Text> {
  job_list(client, system).filter(job => gates.has(job.cut(' ').0))
}

// Returns the path of the job at this position in the list.
pub fn job_path(client: TestClient, system: Str, position: Int) -> Text {
  "{system}/jobs/{client.get("{system}/jobs").text_at("items.{position}.id")}"
}

// Returns the path of a job, which is given as in `job_list`. A gate's name alone is its next job.
pub fn find_job(client: TestClient, system: Str, job: Str) -> Text {
  position = job_list(client, system).find_where(other => other == job or other.cut(' ').0 == job)
  job_path(client, system, position else panic("it's open"))
}

pub fn claim_path(operator: TestClient, path: Str) {
  expect operator.post("{path}/claim", "").status() == 200
}

// Claims the job that `find_job` finds, and returns its path.
pub fn claim_job(operator: TestClient, system: Str, job: Str) -> Text {
  path = find_job(operator, system, job)
  claim_path(operator, path)
  path
}

pub fn report_body(at: Str, setting: Int) -> Text {
  json.object().put("at", march(at)).put("setting", setting).finish()
}

// When a report comes in. Time moves on to the work, unless it's `now`. With `after_others`, the
// other jobs that are due by then are done first.
pub type Sent = at_once | after_others | now

// Claims the job that `find_job` finds, and reports it as done at the given time.
pub fn report(
  operator: TestClient,
  system: Str,
  job: Str,
  at: Str,
  setting: Int,
  sent: Sent = :at_once,
) -> ignorable Reply {
  match sent {
    :at_once => skip_to(at)
    :after_others => work_until(operator, system, at, except: job)
    :now => {}
  }

  reply = operator.post("{claim_job(operator, system, job)}/report", report_body(at, setting))
  expect reply.status() == 200
  reply
}

// Does the jobs that are due by the given time, on time and as asked.
pub fn work_until(operator: TestClient, system: Str, until: Str, except: Str? = none) {
  loop {
    jobs = job_list(operator, system)
    job = jobs.first_where(it => it != except and it.last_bytes(until.size) <= until) else break
    [_, asked, due] = job.words().list() else panic("a job has three words")
    report(operator, system, job, due, asked.to_int() else panic("that's a setting"))
  }

  skip_to(until)
}

pub fn raise(client: TestClient, system: Str, gate: Str) -> Reply {
  client.post("{system}/raise", json.object().put("gate", gate).finish())
}

pub fn correct_job(client: TestClient, system: Str, id: Str, setting: Int) -> Reply {
  client.post("{system}/adjustments/{id}/correct", json.object().put("setting", setting).finish())
}

// Puts right the adjustment at this position in the list.
pub fn correct(client: TestClient, system: Str, position: Int, setting: Int) -> Reply {
  id = client.get("{system}/adjustments").text_at("items.{position}.job.id")
  correct_job(client, system, id, setting)
}

pub fn is_refused(reply: Reply, code: Str) -> Bool {
  reply.status() == 409 and reply.text_at("error") == code
}

// Returns what's been released, and how much of it is delivered, lost, spilled and traveling.
pub fn totals(reply: Reply) -> List<Int> {
  ["released", "delivered", "lost", "spilled", "traveling"].map(field => reply.int_at(field))
}

// Returns what's released, delivered, lost and spilled in the end.
pub fn final_totals(client: TestClient, system: Str) -> List<Int> {
  var found = totals(client.get("{system}/water?at={march("30T00:00")}"))
  expect found.pop() == 0
  found
}

// Returns an order's volume, and how much of it is delivered, expected and short.
pub fn outlook_at(reply: Reply, path: Str) -> List<Int> {
  ["ordered", "delivered", "expected", "shortfall"].map(field => reply.int_at("{path}{field}"))
}

pub fn shortfalls_in(client: TestClient, system: Str) -> List<Int> {
  orders = client.get("{system}/orders")
  List.filled_by(orders.int_at("items.size"), i => orders.int_at("items.{i}.shortfall"))
}

// `water` is what's released, delivered and lost in the end. Nothing may be spilled.
pub fn expect_forecast(client: TestClient, system: Str, water: List<Int>, shortfalls: List<Int>) {
  expect final_totals(client, system) == water + [0]
  expect shortfalls_in(client, system) == shortfalls
}

// Returns a new order's flow and hours, as in "360 04T10:00 04T13:00".
pub fn run_in(reply: Reply) -> Text {
  expect reply.status() == 201
  hours = ["start", "end"].map(it => copy reply.text_at(it).trim_prefix("2027-03-").first_bytes(8))
  "{reply.int_at("flow")} {hours.join(" ")}"
}

// Returns an order's shortfall, what's made up and what's outstanding.
pub fn balance(client: TestClient, system: Str, position: Int) -> List<Int> {
  reply = client.get(order_path(client, system, position))
  ["shortfall", "made_up", "outstanding"].map(field => reply.int_at(field))
}
