// Gates that are opened again, or kept open, after a late closing or lowering above.
import tasks
import server/scenarios { TestClient, kill, start }
import ../main { with_server }
import ./setups {
  describe_marshes, order_for_reeds, order_through_cut, shut_main_late, shut_main_late_above_cut,
}
import ./steps {
  add_operator, claim_path, expect_forecast, final_totals, find_job, job_list, job_path, jobs_at,
  log_in, march, place, report, report_body, shortfalls_in, skip_to, work_until,
}

// This water is to leave the storage from when the water for Reeds stops.
fn order_for_reeds_then_gums(manager: TestClient) -> Text {
  system = order_for_reeds(manager)
  place(manager, system, "Gums", 270, "04T04:00", "06T04:00")
  system
}

test "a gate that was shut as planned is opened again for a late closing above" with scenarios {
  with_server(() => {
    meg = log_in("meg")
    system = shut_main_late(meg)
    expect job_list(meg, system) == ["North 450 04T01:00", "North 0 05T01:00"]
    expect final_totals(meg, system) == [1_110_000, 734_400, 294_600, 81_000]
    expect meg.get("{system}/orders").int_at("items.0.expected") == 216_000
    jobs = meg.get("{system}/jobs").body

    // Releasing a job replans, from what was saved.
    kill()
    start([])
    closing = job_path(meg, system, 1)
    skip_to("04T02:00")
    claim_path(meg, closing)
    expect meg.post("{closing}/report", report_body("04T02:00", 0)).text_at("error")
      == "earlier_job"
    expect meg.post("{closing}/release", "").status() == 204
    expect meg.get("{system}/jobs").body == jobs

    report(meg, system, "North 450 04T01:00", "04T01:00", 450, sent: :now)
    expect job_path(meg, system, 0) == closing
    report(meg, system, "North 0 05T01:00", "05T01:00", 0, sent: :after_others)
    expect job_list(meg, system).is_empty()
    expect final_totals(meg, system) == [1_110_000, 734_400, 294_600, 81_000]
  })
}

test "an opening that's turned down isn't asked for again" with scenarios {
  with_server(() => {
    meg = log_in("meg")
    system = shut_main_late(meg)
    report(meg, system, "North 450 04T01:00", each("04T01:00", "04T00:00"), 0, sent: :now)
    expect job_list(meg, system).is_empty() and final_totals(meg, system)[3] == 729_000

    place(meg, system, "Gums", 90, "09T00:00", "09T01:00")
    expect jobs_at(meg, system, ["North"]).is_empty()
  })
}

test "a gate is opened again from when the report comes in, if there's any water left"
    with scenarios {
  with_server(() => {
    meg = log_in("meg")
    system = order_for_reeds(meg)
    is_in_time = each(true, false)
    work_until(
      meg,
      system,
      if is_in_time { "03T23:00" } else { "04T01:00" },
      except: "Main 0 02T22:00",
    )
    report(meg, system, "Main 0 02T22:00", "03T01:00", 0, sent: :now)
    if is_in_time {
      expect job_list(meg, system) == ["North 450 03T23:00", "North 0 04T01:00"]
      expect final_totals(meg, system) == [390_000, 259_200, 103_800, 27_000]
    } else {
      expect job_list(meg, system).is_empty() and final_totals(meg, system)[3] == 81_000
    }
  })
}

test "a gate is opened again for a closing that's done on a second visit" with scenarios {
  with_server(() => {
    meg = log_in("meg")
    system = order_for_reeds(meg)
    first_visit = each("02T22:00", "03T23:00")
    report(meg, system, "Main 0 02T22:00", first_visit, 500, sent: :after_others)
    work_until(meg, system, "03T22:00", except: "Main 0 {first_visit}")
    report(meg, system, "Main 0 {first_visit}", "04T01:00", 0)
    expect job_list(meg, system) == ["North 450 04T01:00", "North 0 05T01:00"]
  })
}

test "a gate is only opened again for the water that its neighbor's order leaves" with scenarios {
  with_server(() => {
    meg = log_in("meg")
    system = order_for_reeds_then_gums(meg)
    report(meg, system, "Main 300 02T22:00", "04T01:00", 300, sent: :after_others)
    expect jobs_at(meg, system, ["North", "South"])
      == ["North 180 04T01:00", "North 0 05T01:00", "South 0 05T22:00"]
    expect final_totals(meg, system) == [1_488_000, 1_200_960, 254_640, 32_400]
    expect shortfalls_in(meg, system) == [0, 0]
  })
}

test "jobs that were done before a late report count the same if they're reported after it"
    with scenarios {
  with_server(() => {
    meg = log_in("meg")
    system = order_for_reeds_then_gums(meg)
    work_until(meg, system, "03T21:00", except: "Main 300 02T22:00")
    report(meg, system, "Main 300 02T22:00", "04T01:00", 300)
    report(meg, system, "North 180 03T22:00", "03T22:00", 0, sent: :now)
    report(meg, system, "South 270 03T22:00", "03T22:00", 270, sent: :now)
    expect job_list(meg, system).first() == "North 180 04T01:00"
    expect final_totals(meg, system) == [1_488_000, 1_200_960, 254_640, 32_400]
  })
}

test "whichever of three racing reports comes in first, the late water is caught" with scenarios {
  with_server(() => {
    meg = log_in("meg")
    system = order_for_reeds_then_gums(meg)
    work_until(meg, system, "03T21:00", except: "Main 300 02T22:00")
    crew = [meg, add_operator(meg, "olly"), add_operator(meg, "pat")]
    jobs = ["Main 300 02T22:00", "North 0 03T22:00", "South 270 03T22:00"].map(
      job => find_job(meg, system, job)
    )
    for i, operator in crew { claim_path(operator, jobs[i]) }

    skip_to("04T01:00")
    bodies = [
      report_body("04T01:00", 300),
      report_body("03T22:00", 0),
      report_body("03T22:00", 270),
    ]
    statuses = simulate(only: [], () => {
      tasks.map_index(3, i => crew[i].post("{jobs[i]}/report", bodies[i]).status())
    })

    expect statuses == [200, 200, 200]
    expect jobs_at(meg, system, ["North", "South"])
      == ["North 180 04T01:00", "North 0 05T01:00", "South 0 05T22:00"]
  })
}

test "a gate that's shut ahead of its job after a late report stays shut" with scenarios {
  with_server(() => {
    meg = log_in("meg")
    system = order_for_reeds(meg)
    (at, closing) = each(("03T01:00", "North 0 04T01:00"), ("03T23:00", "North 0 04T23:00"))
    report(meg, system, "Main 0 02T22:00", at, 0, sent: :after_others)
    report(meg, system, closing, "04T00:00", 0, sent: :after_others)
    expect job_list(meg, system).is_empty()
  })
}

test "every gate below a late closing is opened again as the water reaches it" with scenarios {
  with_server(() => {
    meg = log_in("meg")
    system = shut_main_late_above_cut(meg)
    expect job_list(meg, system)
      == ["North 450 04T11:00", "Cut 360 04T23:00", "North 0 05T11:00", "Cut 0 05T23:00"]
    expect final_totals(meg, system) == [1_410_000, 734_400, 324_600, 351_000]
  })
}

test "the gate below follows an opening that's late, low or turned down" with scenarios {
  with_server(() => {
    meg = log_in("meg")
    system = shut_main_late_above_cut(meg)
    (setting, below) = each((450, 360), (500, 360), (200, 160), (0, 0))
    report(meg, system, "North 450 04T11:00", "04T13:00", setting, sent: :after_others)
    wanted: List<Text> = if below == 0 { [] } else { ["Cut {below} 05T01:00", "Cut 0 05T23:00"] }
    expect jobs_at(meg, system, ["Cut"]) == wanted
    expect job_list(meg, system).has("North 450 04T13:00") == (setting > 450)
  })
}

test "a claimed job to open a gate again moves with the water, and stays if there's none"
    with scenarios {
  with_server(() => {
    meg = log_in("meg")
    system = shut_main_late_above_cut(meg)
    opening = find_job(meg, system, "Cut 360 04T23:00")
    claim_path(meg, opening)
    (setting, below) = each((450, 360), (0, 0))
    report(meg, system, "North 450 04T11:00", "04T13:00", setting, sent: :after_others)
    expect meg.get(opening).int_at("setting") == below
  })
}

test "a gate that's still open waits for the water from one that's opened again" with scenarios {
  with_server(() => {
    meg = log_in("meg")
    system = order_through_cut(meg, has_gums_order: false)
    closing = find_job(meg, system, "Cut 0 04T10:00")
    report(meg, system, "Main 0 02T22:00", "04T01:00", 0, sent: :after_others)
    expect jobs_at(meg, system, ["Cut"]) == ["Cut 0 05T13:00"]
    expect meg.get(closing).text_at("due") == march("05T13:00")
  })
}

test "a lowered gate goes on waiting for late water, whenever the next replan comes"
    with scenarios {
  with_server(() => {
    meg = log_in("meg")
    system = order_through_cut(meg, has_gums_order: false)
    place(meg, system, "Reeds", 36, "04T11:00", "04T13:00")
    report(meg, system, "Main 500 02T12:00", "02T12:00", 500, sent: :after_others)
    for (job, at, setting) in [
      ("North 450", "03T12:00", 450),
      ("North 45", "03T22:00", 45),
      ("North 0", "04T00:00", 0),
      ("Cut 360", "04T00:00", 360),
      ("Cut 36", "04T10:00", 36),
    ] {
      report(meg, system, "{job} {at}", at, setting)
    }

    report(meg, system, "Main 50 02T22:00", "04T11:00", 50)
    expect jobs_at(meg, system, ["Cut"]) == ["Cut 360 04T23:00", "Cut 0 05T23:00"]

    // By now, the closing that Cut skips would have been overdue.
    skip_to("04T15:00")
    report(meg, system, "Main 0 04T11:00", "04T11:00", 0, sent: :now)
    expect jobs_at(meg, system, ["Cut"]) == ["Cut 360 04T23:00", "Cut 0 05T23:00"]
  })
}

test "a late closing partway down opens the gate below only for water that passed it"
    with scenarios {
  with_server(() => {
    meg = log_in("meg")
    has_gums_order = each(true, false)
    system = order_through_cut(meg, has_gums_order)
    report(meg, system, "North 0 03T22:00", "04T11:00", 0, sent: :after_others)
    if has_gums_order {
      expect job_list(meg, system) == ["Cut 360 04T11:00", "Cut 0 04T18:00"]
      expect final_totals(meg, system) == [1_020_000, 799_200, 199_200, 21_600]
    } else {
      expect job_list(meg, system).is_empty()
    }
  })
}

test "no gate is opened again for what a half-done closing lets through" with scenarios {
  with_server(() => {
    meg = log_in("meg")
    system = order_for_reeds(meg)
    report(meg, system, "Main 0 02T22:00", "02T22:00", 200, sent: :after_others)
    report(meg, system, "Main 0 02T22:00", "03T22:00", 0, sent: :after_others)
    expect job_list(meg, system).is_empty() and final_totals(meg, system)[3] == 259_200
  })
}

test "a late lowering doesn't hold up the order that takes over its water" with scenarios {
  with_server(() => {
    meg = log_in("meg")
    system = order_for_reeds(meg)
    place(meg, system, "Gums", 270, "04T04:00", "04T14:00")
    opening = find_job(meg, system, "South 270 03T22:00")
    report(meg, system, "Main 300 02T22:00", "03T01:00", 300, sent: :after_others)
    expect jobs_at(meg, system, ["North"])
      == ["North 450 03T12:00", "North 180 03T22:00", "North 0 04T01:00"]
    expect jobs_at(meg, system, ["South"]) == ["South 270 03T22:00", "South 0 04T08:00"]
    expect find_job(meg, system, "South 270 03T22:00") == opening
    for until in ["03T01:00", "05T00:00"] {
      kill()
      start([])
      work_until(meg, system, until)
      expect_forecast(meg, system, [516_000, 403_920, 112_080], [0, 0])
    }
  })
}

test "every gate that takes late water goes down on time, whichever branch is listed first"
    with scenarios {
  with_server(() => {
    meg = log_in("meg")
    system = order_through_cut(meg, has_gums_order: false, south: each(:first, :last))
    place(meg, system, "Gums", 270, "04T04:00", "04T14:00")
    report(meg, system, "Main 300 02T22:00", "03T01:00", 300, sent: :after_others)
    expect jobs_at(meg, system, ["North"])[1..] == ["North 180 03T22:00", "North 0 04T01:00"]
    expect jobs_at(meg, system, ["Cut"])[1..] == ["Cut 144 04T10:00", "Cut 0 04T13:00"]
    expect_forecast(meg, system, [516_000, 403_920, 112_080], [0, 0])
  })
}

test "late water goes to an order whose own job at the late gate is held up" with scenarios {
  with_server(() => {
    meg = log_in("meg")
    system = order_for_reeds(meg)
    place(meg, system, "Gums", 270, "04T10:00", "06T04:00")
    work_until(meg, system, "02T22:00", except: "Main 0 02T22:00")
    skip_to("04T01:00")
    report(meg, system, "North 450 03T12:00", "03T12:00", 450, sent: :now)
    report(meg, system, "North 0 03T22:00", "03T22:00", 0, sent: :now)
    report(meg, system, "Main 0 02T22:00", "04T01:00", 0, sent: :now)
    expect jobs_at(meg, system, ["North", "South"]).sorted() == [
      "North 0 05T01:00", "North 180 04T04:00", "North 450 04T01:00", "South 0 05T22:00",
      "South 270 04T04:00",
    ]
    expect shortfalls_in(meg, system) == [0, 0]
  })
}

test "an order that needs more than the late water gets what the running orders leave"
    with scenarios {
  with_server(() => {
    meg = log_in("meg")
    system = describe_marshes(meg)
    place(meg, system, "Gums", 180, "03T18:00", "05T00:00")
    place(meg, system, "Gums", 270, "03T18:00", "04T04:00")
    place(meg, system, "Reeds", 360, "04T11:00", "04T20:00")

    // Main stays at 500, though it was to go to 200 and then to 700.
    report(meg, system, "Main", "02T12:00", 500)
    report(meg, system, "Main", "03T01:00", 200)
    expect jobs_at(meg, system, ["North"])
      == ["North 270 03T23:00", "North 450 04T01:00", "North 0 04T08:00"]
    expect shortfalls_in(meg, system) == [0, 0, 120 * 144] and final_totals(meg, system)[3] == 0
  })
}
