// Reports of work that was done before the orders changed.
import tasks
import server/scenarios { TestClient, kill, start }
import ../main { with_server }
import ./setups { order_long_for_reeds }
import ./steps {
  add_operator, cancel_first_order, claim_job, correct, expect_forecast, final_totals, is_refused,
  job_list, jobs_at, log_in, order_body, place, raise, report, report_body, shortfalls_in, skip_to,
}

// Main's opening is claimed, and then an order at 02T11:56 changes it from 500 to 800. Returns the
// paths of the system and the job.
fn change_claimed_opening(manager: TestClient) -> (Text, Text) {
  system = order_long_for_reeds(manager)
  opening = claim_job(manager, system, "Main 500 02T12:00")
  skip_to("02T11:56")
  place(manager, system, "Gums", 270, "03T18:00", "17T18:00")
  skip_to("02T11:58")
  (system, opening)
}

fn expect_both_orders_met(client: TestClient, system: Str) {
  expect job_list(client, system).sorted() == [
    "Main 0 16T12:00", "Main 800 02T12:00", "North 0 17T12:00", "North 450 03T11:55",
    "South 0 17T12:00", "South 270 03T12:00",
  ]
  expect_forecast(client, system, [16_130_500, 12_702_600, 3_427_900], [0, 0])
}

test "an early job was done as asked, though an order changes it before its report" with scenarios {
  with_server(() => {
    meg = log_in("meg")
    (system, opening) = change_claimed_opening(meg)
    if each(false, true) {
      kill()
      start([])
    }

    expect meg.post("{opening}/report", report_body("02T11:55", 500)).status() == 200
    expect_both_orders_met(meg, system)
  })
}

test "a job is low at its old setting, if an order changes it before the work" with scenarios {
  with_server(() => {
    meg = log_in("meg")
    (system, opening) = change_claimed_opening(meg)
    expect meg.post("{opening}/report", report_body("02T11:57", 500)).status() == 200
    expect shortfalls_in(meg, system) == [0, 5_443_200]
    expect raise(meg, system, "Main").int_at("setting") == 800
  })
}

test "an early job's water is caught, though a cancellation changes it before its report"
    with scenarios {
  with_server(() => {
    meg = log_in("meg")
    system = order_long_for_reeds(meg)
    opening = claim_job(meg, system, "Main 500 02T12:00")
    skip_to("02T11:00")
    expect cancel_first_order(meg, system).status() == 200
    expect meg.post("{opening}/report", report_body("02T06:00", 500)).status() == 200
    expect job_list(meg, system) == ["Main 0 02T11:01", "North 450 03T06:00", "North 0 03T11:01"]
    report(meg, system, "Main", "02T11:01", 0)
    expect job_list(meg, system) == ["North 450 03T06:00", "North 0 03T11:01"]
    expect final_totals(meg, system) == [150_500, 108_360, 42_140, 0]
  })
}

test "either setting counts if the work and the change of orders fall in one minute"
    with scenarios {
  with_server(() => {
    meg = log_in("meg")
    (system, opening) = change_claimed_opening(meg)
    (setting, south) = each((500, "South 270 03T12:00"), (800, "South 270 03T11:56"))
    expect meg.post("{opening}/report", report_body("02T11:56", setting)).status() == 200
    expect job_list(meg, system).has(south) and job_list(meg, system).has("North 450 03T11:56")
    expect shortfalls_in(meg, system) == [0, 0] and final_totals(meg, system)[3] == 0
    expect is_refused(raise(meg, system, "Main"), "not_low")
  })
}

test "a report goes by what its job asked at the time once it's put right, and not before"
    with scenarios {
  with_server(() => {
    meg = log_in("meg")
    (system, opening) = change_claimed_opening(meg)
    expect meg.post("{opening}/report", report_body("02T11:55", each(50, 800))).status() == 200
    skip_to(each("02T11:58", "02T11:59"))
    expect correct(meg, system, 0, 500).status() == 200
    expect_both_orders_met(meg, system)
  })
}

test "a report that only seemed to be for a job's old setting leaves no trace" with scenarios {
  with_server(() => {
    meg = log_in("meg")
    (system, opening) = change_claimed_opening(meg)
    expect meg.post("{opening}/report", report_body("02T11:55", 500)).status() == 200
    skip_to(each("02T11:58", "02T13:00"))
    expect correct(meg, system, 0, 800).status() == 200
    expect job_list(meg, system)[..3].sorted()
      == ["Main 0 16T12:00", "North 450 03T11:55", "South 270 03T11:55"]
  })
}

test "a report goes ahead of a job that was added after the work, unless that has been done"
    with scenarios {
  with_server(() => {
    meg = log_in("meg")
    system = order_long_for_reeds(meg)
    opening = claim_job(meg, system, "Main 500 02T12:00")
    skip_to("02T09:00")
    place(meg, system, "Gums", 270, "03T16:00", "17T18:00")
    is_done = each(false, true)
    if is_done { report(meg, system, "Main", "02T10:00", 300) }
    reply = meg.post("{opening}/report", report_body("02T08:00", 500))
    if is_done {
      expect is_refused(reply, "adjusted_since")
    } else {
      expect jobs_at(meg, system, ["North"])[..2] == ["North 450 03T08:00", "North 0 03T10:00"]
      expect shortfalls_in(meg, system) == [0, 0] and final_totals(meg, system)[3] == 0
    }
  })
}

test "whichever of an order and an early job's report wins their race, both orders are met"
    with scenarios {
  with_server(() => {
    meg = log_in("meg")
    olly = add_operator(meg, "olly")
    system = order_long_for_reeds(meg)
    opening = claim_job(olly, system, "Main 500 02T12:00")
    skip_to("02T11:56")
    statuses = simulate(only: [], () => tasks.map_index(2, i => {
      if i == 0 {
        return olly.post("{opening}/report", report_body("02T11:55", 500)).status()
      }

      meg.post("{system}/orders", order_body("Gums", 270, "03T18:00", "17T18:00")).status()
    }))

    expect statuses == [200, 201]
    expect_both_orders_met(meg, system)
  })
}
