// These tests run the real server on a simulated network, disk and clock. Those in scenes/ do too,
// a topic to a file, and these two try every route.
import json
import time
import server/access_test { Customer }
import server/request_search
import server/scenarios { as_user, checkpoint }
import ./scenes/setups { marshes, order_long_for_reeds }
import ./scenes/steps {
  add_operator, claim_path, correct, describe, job_path, log_in, make_up, place, raise,
}

pub fn with_server(scenario: fn()) {
  scenarios.run(main, settings: ["MANAGER_NAME=meg", "MANAGER_PASSWORD=meg password"], scenario)
}

// Everyone works for one authority, so a "customer" here is a crew that shares the others' data.
fn set_up_crew(name: Str) -> Customer {
  meg = log_in("meg")
  passwords = json.object().put("password", "{name} password").put("new_password", "{name} secret")
  operator = as_user(name).with_login(add_operator(meg, name).post("/password", passwords.finish()))
  system = describe(meg, marshes.replace("Marshes", name))
  place(meg, system, "Reeds", 100, "02T21:30", "03T00:00")
  job = job_path(operator, system, 0)
  claim_path(operator, job)
  now = time.format(Moment.from_ms(checkpoint().at))
  _ = operator.post("{job}/report", json.object().put("at", now).put("setting", 139).finish())

  // This system's first gate is set low, then put right, made up for and raised.
  low = order_long_for_reeds(meg)
  opening = job_path(meg, low, 0)
  claim_path(meg, opening)
  _ = meg.post("{opening}/report", json.object().put("at", now).put("setting", 250).finish())
  expect correct(meg, low, 0, 200).status() == 200
  _ = make_up(meg, low, `{"flow":360,"by":"2027-04-01T00:00:00Z"}`)
  _ = raise(meg, low, "Main")
  Customer {
    people: [meg, operator],
    refused: [
      (operator, "POST /systems"),
      (operator, "POST /people/*"),
      (operator, "POST /systems/:system_id/orders/*"),
      (operator, "POST /systems/:system_id/raise"),
    ],
  }
}

// This sends every route as every kind of caller.
test "strangers see nothing, and operators can't do the manager's work" with scenarios {
  set_time_limit(5m)
  access_test.run(with_server, set_up_crew, [:shared("/*")])
}

// This sends thousands of generated requests, and fails if one breaks a rule in state.stet, causes
// a panic or gets a 500.
test "no sequence of requests breaks a rule" (seed: request_search.Seed) with scenarios {
  set_time_limit(5m)
  request_search.run(with_server, seed, set_up_crew)
}
