// Raising a gate that was left too low.
import tasks
import server/scenarios { TestClient, kill, start }
import ../main { with_server }
import ./setups {
  describe_cut, describe_marshes, open_main_as, order_for_reeds, order_long_for_reeds, raise_main,
  shut_main_late_above_cut,
}
import ./steps {
  add_operator, claim_job, claim_path, correct, expect_forecast, final_totals, is_refused, job_list,
  job_path, jobs_at, log_in, make_up, march, order_path, place, raise, report, report_body, run_in,
  shortfalls_in, skip_to, work_until,
}

// Main is set low, North is shut early, and a later order has North opened again. Main is then
// raised.
fn raise_main_above_shut_north(manager: TestClient) -> Text {
  system = describe_marshes(manager)
  place(manager, system, "Gums", 270, "03T18:00", "04T04:00")
  place(manager, system, "Reeds", 360, "04T00:00", "18T00:00")
  report(manager, system, "Main", "02T15:00", 800)
  report(manager, system, "Main", "02T22:00", 250)
  report(manager, system, "North 0 17T12:00", "05T00:00", 0, sent: :after_others)
  skip_to("05T06:00")
  place(manager, system, "Gums", 90, "10T00:00", "11T00:00")
  skip_to("05T12:00")
  expect raise(manager, system, "Main").status() == 201
  system
}

test "a gate that was set low is raised, and the gates below follow" with scenarios {
  with_server(() => {
    meg = log_in("meg")
    olly = add_operator(meg, "olly")
    system = raise_main(meg)
    expect job_list(meg, system) == [
      "Main 500 02T18:00", "North 225 03T12:00", "North 450 03T18:00", "Main 0 16T12:00",
      "North 0 17T12:00",
    ]
    jobs = meg.get("{system}/jobs").body

    // Releasing a job replans, from what was saved.
    kill()
    start([])
    job = job_path(olly, system, 0)
    claim_path(olly, job)
    expect olly.post("{job}/release", "").status() == 204
    expect meg.get("{system}/jobs").body == jobs
    expect_forecast(meg, system, [9_990_000, 7_192_800, 2_797_200], [64_800])

    for gate in ["Main", "North"] { expect is_refused(raise(meg, system, gate), "not_low") }
    expect raise(olly, system, "Main").status() == 403
    unknown = raise(meg, system, "Reeds")
    expect unknown.status() == 400 and unknown.text_at("field") == "gate"
    expect meg.get("{system}/jobs").body == jobs
  })
}

test "a gate that's reported low again stands, until it's raised again" with scenarios {
  with_server(() => {
    meg = log_in("meg")
    system = raise_main(meg)
    report(meg, system, "Main", "02T18:00", 400)
    expect job_list(meg, system)
      == ["North 225 03T12:00", "North 360 03T18:00", "Main 0 16T12:00", "North 0 17T12:00"]
    expect shortfalls_in(meg, system) == [1_490_400]

    expect raise(meg, system, "Main").int_at("setting") == 500
    expect job_list(meg, system).has("North 450 03T18:01")
    report(meg, system, "Main", "02T18:01", 500)
    expect is_refused(raise(meg, system, "Main"), "not_low")
  })
}

test "a gate partway down is raised for the water that it was spilling" with scenarios {
  with_server(() => {
    meg = log_in("meg")
    system = order_long_for_reeds(meg)
    report(meg, system, "North 450 03T12:00", "03T12:00", 225, sent: :after_others)
    skip_to("04T11:59")
    expect raise(meg, system, "North").status() == 201
    expect job_list(meg, system).first() == "North 450 04T12:00"
    expect shortfalls_in(meg, system) == [259_200]
    expect final_totals(meg, system) == [10_080_000, 6_998_400, 2_757_600, 324_000]
  })
}

test "a gate that was opened early and low is raised next minute" with scenarios {
  with_server(() => {
    meg = log_in("meg")
    system = order_for_reeds(meg)
    report(meg, system, "Main", "02T09:00", 250)
    expect raise(meg, system, "Main").status() == 201
    expect job_list(meg, system) == [
      "Main 500 02T09:01", "Main 0 02T22:00", "North 225 03T09:00", "North 450 03T09:01",
      "North 0 03T22:00",
    ]
  })
}

test "a raise lasts while the plan is pinned, whether it's asked for before or after"
    with scenarios {
  with_server(() => {
    meg = log_in("meg")
    system = order_for_reeds(meg)
    report(meg, system, "Main", "02T09:00", 250)
    is_raised_first = each(true, false)
    if is_raised_first { expect raise(meg, system, "Main").status() == 201 }

    // This water is to leave at 11:30, and Main was to be opened at 12:00.
    place(meg, system, "Gums", 90, "03T17:30", "03T20:00")
    if not is_raised_first { expect raise(meg, system, "Main").status() == 201 }
    expect job_list(meg, system)[..3]
      == ["Main 500 02T09:01", "Main 100 02T11:30", "Main 600 02T12:00"]
    expect job_list(meg, system).has("North 450 03T09:01")
    expect shortfalls_in(meg, system) == [0, 0] and final_totals(meg, system)[3] == 0
  })
}

test "a gate is raised through hours that were pinned for another gate's early job" with scenarios {
  with_server(() => {
    meg = log_in("meg")
    system = order_long_for_reeds(meg)
    report(meg, system, "North 450 03T12:00", "03T12:00", 225, sent: :after_others)
    report(meg, system, "Main 0 16T12:00", "03T12:00", 0, sent: :now)
    place(meg, system, "Gums", 90, "06T06:00", "06T07:00")
    expect raise(meg, system, "North").status() == 201
    expect jobs_at(meg, system, ["North"])
      == ["North 450 03T12:01", "North 0 04T12:00", "North 450 06T00:00", "North 0 17T12:00"]
  })
}

test "a gate isn't raised if its order is over, or the water isn't there" with scenarios {
  with_server(() => {
    meg = log_in("meg")
    unopened = order_for_reeds(meg)
    report(meg, unopened, "Main", "02T12:00", 0)
    skip_to("02T21:59")
    expect is_refused(raise(meg, unopened, "Main"), "not_low")

    // North is set lower than its job asked, but Main turns out to have been lower still.
    system = describe_marshes(meg)
    place(meg, system, "Reeds", 360, "06T00:00", "18T00:00")
    report(meg, system, "North 450 05T12:00", "05T12:00", 225)
    report(meg, system, "Main 500 04T12:00", "04T12:00", 250, sent: :now)
    expect is_refused(raise(meg, system, "North"), "not_low")
  })
}

test "a gate that was opened too little for late water, or not at all, is raised" with scenarios {
  with_server(() => {
    meg = log_in("meg")
    system = shut_main_late_above_cut(meg)
    report(meg, system, "North 450 04T11:00", "04T11:00", each(200, 0), sent: :now)
    skip_to("04T12:59")
    expect raise(meg, system, "North").status() == 201
    expect jobs_at(meg, system, ["North"]) == ["North 450 04T13:00", "North 0 05T11:00"]
    expect jobs_at(meg, system, ["Cut"]).has("Cut 0 05T23:00")

    spilled = meg.get("{system}/water?at={march("04T13:00")}").int_at("spilled")
    work_until(meg, system, "06T00:00")
    expect final_totals(meg, system)[3] == spilled
  })
}

test "a gate that's raised ahead of some late water takes all that the orders leave"
    with scenarios {
  with_server(() => {
    meg = log_in("meg")
    system = order_long_for_reeds(meg)
    place(meg, system, "Gums", 90, "17T18:00", "18T00:00")
    report(meg, system, "North 450 03T12:00", "03T12:00", 225, sent: :after_others)
    report(meg, system, "Main 100 16T12:00", "16T15:00", 100, sent: :after_others)
    expect raise(meg, system, "North").status() == 201
    expect jobs_at(meg, system, ["North"])
      == ["North 450 16T15:01", "North 360 17T12:00", "North 0 17T15:00"]
  })
}

test "of several requests to raise a gate, one sends someone" with scenarios {
  with_server(() => {
    meg = log_in("meg")
    system = order_for_reeds(meg)
    report(meg, system, "Main", "02T12:00", 250)
    statuses =
      simulate(only: [], () => tasks.map_index(3, _ => raise(meg, system, "Main").status()))
    expect statuses.sorted() == [201, 409, 409]
  })
}

test "the gate below follows the second of two claimed jobs that ran together" with scenarios {
  with_server(() => {
    meg = log_in("meg")
    (olly, pat) = (add_operator(meg, "olly"), add_operator(meg, "pat"))
    system = describe_cut(meg)
    for from in ["04T01:00", "04T02:00"] { place(meg, system, "Reeds", 180, from, "18T01:00") }
    opening = claim_job(olly, system, "North 225 03T12:00")
    raising = claim_job(pat, system, "North 450 03T13:00")
    for setting in [250, 500] { report(meg, system, "Main", "02T14:00", setting) }

    skip_to("03T14:00")
    expect olly.post("{opening}/report", report_body("03T14:00", 225)).status() == 200
    report(meg, system, "Cut 180 04T02:00", "04T02:00", 180)
    expect is_refused(raise(meg, system, "Cut"), "not_low")
    skip_to("04T08:00")
    expect pat.post("{raising}/report", report_body("04T08:00", 450)).status() == 200
    expect jobs_at(meg, system, ["Cut"]) == ["Cut 360 04T20:00", "Cut 0 18T00:00"]
    for until in ["04T08:00", "19T00:00"] {
      work_until(meg, system, until)
      expect shortfalls_in(meg, system) == [21_600, 205_200]
      expect final_totals(meg, system) == [10_020_000, 7_020_000, 2_757_000, 243_000]
    }
  })
}

test "a raise leaves alone a gate that was shut early, and a make-up beside it is met in full"
    with scenarios {
  with_server(() => {
    meg = log_in("meg")
    system = raise_main_above_shut_north(meg)
    expect jobs_at(meg, system, ["North"]) == ["North 450 09T18:00", "North 0 17T12:00"]
    made = make_up(meg, system)
    expect run_in(made) == "270 06T18:01 06T21:01" and made.int_at("shortfall") == 0
    expect jobs_at(meg, system, ["Main"])[..2] == ["Main 800 05T12:01", "Main 500 05T15:01"]
    expect jobs_at(meg, system, ["South"])[..2] == ["South 270 06T12:01", "South 0 06T15:01"]
    expect jobs_at(meg, system, ["North"]) == ["North 450 09T18:00", "North 0 17T12:00"]
  })
}

test "a raise leaves alone a gate that was shut early, though its next order starts as the last ends"
    with scenarios {
  with_server(() => {
    meg = log_in("meg")
    system = open_main_as(meg, 250)
    report(meg, system, "North 0 17T12:00", "05T00:00", 0, sent: :after_others)
    place(meg, system, "Reeds", 360, "18T00:00", "19T00:00")
    expect raise(meg, system, "Main").status() == 201
    expect jobs_at(meg, system, ["North"]) == ["North 450 17T12:00", "North 0 18T12:00"]
    expect is_refused(raise(meg, system, "North"), "not_low")
  })
}

test "once a raise has been made, an order for another branch opens a gate that was shut early"
    with scenarios {
  with_server(() => {
    meg = log_in("meg")
    system = open_main_as(meg, 250)
    report(meg, system, "North 225 03T12:00", "03T12:00", 225)
    report(meg, system, "North 0 17T12:00", "05T00:00", 0)
    skip_to("05T12:00")
    expect raise(meg, system, "Main").status() == 201
    report(meg, system, "Main 500 05T12:01", "05T12:01", 500)
    expect jobs_at(meg, system, ["North"]).is_empty()

    skip_to("06T00:00")
    place(meg, system, "Gums", 90, "10T00:00", "11T00:00")
    expect jobs_at(meg, system, ["North"]) == ["North 450 09T18:00", "North 0 17T12:00"]
    expect shortfalls_in(meg, system) == [2_851_200, 0]
    expect final_totals(meg, system) == [9_143_750, 4_536_000, 2_015_975, 2_591_775]
  })
}

test "a gate that a low setting above left short is raised for what its neighbor spills"
    with scenarios {
  with_server(() => {
    meg = log_in("meg")
    system = order_long_for_reeds(meg)
    place(meg, system, "Gums", 270, "03T18:00", "17T18:00")
    report(meg, system, "Main", "02T12:00", 500)
    expect is_refused(raise(meg, system, "South"), "not_low")

    // All 450 was to be North's.
    report(meg, system, "North", "03T12:00", 200)
    expect raise(meg, system, "South").status() == 201
    expect jobs_at(meg, system, ["South"]) == ["South 250 03T12:01", "South 0 17T12:00"]
    report(meg, system, "South", "03T12:01", 250)
    expect final_totals(meg, system)[3] == 250

    skip_to("05T12:00")
    expect correct(meg, system, 1, 190).status() == 200
    work_until(meg, system, "05T12:00")
    if each(false, true) {
      expect meg.post("{order_path(meg, system, 1)}/cancel", "").status() == 200
      expect jobs_at(meg, system, ["South"]).last() == "South 0 06T12:01"
      return
    }

    expect raise(meg, system, "North").int_at("setting") == 450
    expect jobs_at(meg, system, ["South"]).last() == "South 0 05T12:01"
  })
}
