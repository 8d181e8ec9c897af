// These tests run the real server on a simulated network, disk and clock.
import json
import server/access_test { Customer }
import server/request_search
import server/scenarios { TestClient, anonymous, as_user, kill, start }

fn with_server(scenario: fn()) {
  scenarios.run(main, settings: ["MANAGER_NAME=meg", "MANAGER_PASSWORD=meg password"], scenario)
}

fn log_in(name: Str) -> TestClient {
  as_user(name)
    .with_login(anonymous().post("/login", "name={name}&password={name}+password", :form))
}

fn add_operator(manager: TestClient, name: Str) -> TestClient {
  body = json.object().put("name", name).put("password", "{name} password").finish()
  expect manager.post("/people", body).status() == 201
  log_in(name)
}

// Water takes 36 hours to reach Reeds, and 30 to reach Gums.
const marshes = `
  {"name":"Marshes","channels":[
  {"name":"Main","travel_minutes":1440,"loss_percent":10,"capacity":1000},
  {"name":"North","from":"Main","travel_minutes":720,"loss_percent":20,"capacity":450,"wetland":"Reeds"},
  {"name":"South","from":"Main","travel_minutes":360,"loss_percent":0,"capacity":600,"wetland":"Gums"}]}
  `

test "the manager describes a system, and it survives a crash" with scenarios {
  with_server(() => {
    expect anonymous().post("/systems", marshes).status() == 401
    meg = log_in("meg").with_header("idempotency-key", "k")
    created = meg.post("/systems", marshes)
    expect created.status() == 201 and created.text_at("channels.1.from") == "Main"

    kill()
    start([])
    id = created.text_at("id")
    expect meg.post("/systems", marshes).text_at("id") == id
    expect meg.get("/systems/{id}").body == created.body
    expect meg.get("/systems").int_at("items.size") == 1
  })
}

test "a bad description is refused, with the field at fault" with scenarios {
  with_server(() => {
    meg = log_in("meg")
    for (good, bad, field) in [
      (
        `"from":"Main","travel_minutes":360`,
        `"from":"Mian","travel_minutes":360`,
        "channels[2].from",
      ),
      (`,"wetland":"Reeds"`, "", "channels[1].wetland"),
      (`"loss_percent":10`, `"loss_percent":100`, "channels[0].loss_percent"),
      (`"travel_minutes":720`, `"travel_minutes":-1`, "channels[1].travel_minutes"),
      (`"capacity":600`, `"capacity":0`, "channels[2].capacity"),
    ] {
      reply = meg.post("/systems", marshes.replace(good, bad))
      expect reply.status() == 400 and reply.text_at("field") == field
    }
  })
}

test "only the manager adds operators and describes systems" with scenarios {
  with_server(() => {
    olly = add_operator(log_in("meg"), "olly")
    expect olly.post("/people", `{"name":"pat","password":"pat password"}`).status() == 403
    expect olly.post("/systems", marshes).status() == 403
    expect olly.get("/systems").status() == 200 and anonymous().get("/systems").status() == 401
  })
}

test "an operator chooses a new password, and is shut out once disabled" with scenarios {
  with_server(() => {
    meg = log_in("meg")
    first = add_operator(meg, "olly")
    changed = first.post("/password", `{"password":"olly password","new_password":"only mine now"}`)
    olly = as_user("olly").with_login(changed)
    expect first.get("/people").status() == 401 and olly.get("/people").int_at("items.size") == 2

    path = "/people/{changed.text_at("id")}/disable"
    expect olly.post(path, "").status() == 403 and meg.post(path, "").status() == 204
    expect olly.get("/people").status() == 401
  })
}

// Everyone works for one authority, so a "customer" here is a crew that shares the others' data.
fn set_up_crew(name: Str) -> Customer {
  meg = log_in("meg")
  passwords = json.object().put("password", "{name} password").put("new_password", "{name} secret")
  operator = as_user(name).with_login(add_operator(meg, name).post("/password", passwords.finish()))
  _ = meg.post("/systems", marshes.replace("Marshes", name))
  Customer {
    people: [meg, operator],
    refused: [(operator, "POST /systems"), (operator, "POST /people/*")],
  }
}

// This sends every route as every kind of caller.
test "strangers see nothing, and operators can't do the manager's work" with scenarios {
  set_time_limit(5m)
  access_test.run(with_server, set_up_crew, [:shared("/*")])
}

// This sends thousands of generated requests, and fails if one breaks a rule in state.stet, causes
// a panic or gets a 500.
test "no sequence of requests breaks a rule" (seed: request_search.Seed) with scenarios {
  set_time_limit(5m)
  request_search.run(with_server, seed, set_up_crew)
}
