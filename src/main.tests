// These tests run the real server on a simulated network, disk and clock, as do those in scenes/.
import json
import tasks
import time
import server/access_test { Customer }
import server/request_search
import server/scenarios { TestClient, as_user, checkpoint, kill, start }
import ./scenes/setups {
  describe_cut, describe_marshes, marshes, open_main_as, order_for_reeds, order_long_for_reeds,
  order_twice_for_reeds, raise_main, shut_main_late, shut_main_late_above_cut,
}
import ./scenes/steps {
  add_operator, balance, cancel_first_order, claim_job, claim_path, correct, correct_job, describe,
  expect_forecast, final_totals, find_job, is_refused, job_list, job_path, jobs_at, log_in, make_up,
  march, order_path, place, raise, report, report_body, run_in, shortfalls_in, skip_to, work_until,
}

pub fn with_server(scenario: fn()) {
  scenarios.run(main, settings: ["MANAGER_NAME=meg", "MANAGER_PASSWORD=meg password"], scenario)
}

fn expect_main_open_as_asked(client: TestClient, system: Str) {
  expect job_list(client, system) == ["North 450 03T12:00", "Main 0 16T12:00", "North 0 17T12:00"]
  expect_forecast(client, system, [10_080_000, 7_257_600, 2_822_400], [0])
  expect client.get("{system}/water?at={march("02T18:00")}").int_at("released") == 180_000
}

test "a setting that was typed too low is put right, and its report stays on record"
    with scenarios {
  with_server(() => {
    meg = log_in("meg")
    system = open_main_as(meg, 50)
    skip_to("02T18:00")
    expect shortfalls_in(meg, system) == [6_531_840]
    typed = meg.get("{system}/adjustments").json_at("items.0")
    reply = correct(meg, system, 0, 500)
    expect reply.status() == 200 and reply.int_at("orders.0.shortfall") == 0
    expect_main_open_as_asked(meg, system)
    jobs = meg.get("{system}/jobs").body

    kill()
    start([])
    expect_main_open_as_asked(meg, system)
    expect correct(meg, system, 0, 500).body == reply.body
    expect_main_open_as_asked(meg, system)
    expect meg.get("{system}/jobs").body == jobs
    expect meg.get("{system}/adjustments").json_at("items.0")
      == typed.replace(`"setting":50,`, `"setting":50,"corrected_to":500,`)
  })
}

test "a setting that was typed too high is put right, and nothing was spilled" with scenarios {
  with_server(() => {
    meg = log_in("meg")
    system = open_main_as(meg, 5_000)
    skip_to("02T18:00")
    expect final_totals(meg, system)[3] == 1_602_000
    expect correct(meg, system, 0, 500).status() == 200
    expect_main_open_as_asked(meg, system)
  })
}

test "a gate that turns out to be low can be raised" with scenarios {
  with_server(() => {
    meg = log_in("meg")
    system = open_main_as(meg, 500)
    skip_to("02T17:59")
    expect correct(meg, system, 0, 250).int_at("orders.0.shortfall") == 3_628_800
    expect job_list(meg, system).first() == "North 225 03T12:00"
    expect raise(meg, system, "Main").status() == 201
    expect job_list(meg, system).first() == "Main 500 02T18:00"
    expect_forecast(meg, system, [9_990_000, 7_192_800, 2_797_200], [64_800])
  })
}

test "a gate that turns out to be high gets a correcting job, until it's put right again"
    with scenarios {
  with_server(() => {
    meg = log_in("meg")
    system = open_main_as(meg, 500)
    skip_to("02T14:00")
    expect correct(meg, system, 0, 600).status() == 200
    expect job_list(meg, system).first() == "Main 500 02T12:00"
    expect final_totals(meg, system) == [10_092_000, 7_257_600, 2_823_600, 10_800]
    expect correct(meg, system, 0, 500).status() == 200
    expect_main_open_as_asked(meg, system)
  })
}

test "a make-up keeps its hours when the shortfall turns out to be a typing slip" with scenarios {
  with_server(() => {
    meg = log_in("meg")
    system = open_main_as(meg, 500)
    report(meg, system, "North", "03T12:00", 45)
    expect run_in(make_up(meg, system)) == "360 18T00:00 30T14:24"
    ordered = meg.get(order_path(meg, system, 1)).body
    expect correct(meg, system, 1, 450).status() == 200
    expect meg.get(order_path(meg, system, 1)).body == ordered
    expect balance(meg, system, 0) == [0, 6_531_840, 0]
  })
}

test "only its operator or a manager puts a report right, and only a gate's latest" with scenarios {
  with_server(() => {
    meg = log_in("meg")
    (olly, pat) = (add_operator(meg, "olly"), add_operator(meg, "pat"))
    system = order_long_for_reeds(meg)
    report(olly, system, "Main", "02T12:00", 50)
    for setting in [500, 50] { expect correct(pat, system, 0, setting).status() == 403 }
    for setting in [-1, 100_000_001] {
      refused = correct(olly, system, 0, setting)
      expect refused.status() == 400 and refused.text_at("field") == "setting"
    }

    for id in [meg.get("{system}/jobs").text_at("items.0.id"), "unknown"] {
      expect correct_job(olly, system, id, 500).status() == 404
    }

    opening = meg.get("{system}/adjustments").text_at("items.0.job.id")
    expect correct_job(meg, describe_marshes(meg), opening, 500).status() == 404
    timed = olly.post("{system}/adjustments/{opening}/correct", report_body("02T11:00", 500))
    expect timed.status() == 400 and shortfalls_in(meg, system) == [6_531_840]

    expect correct(meg, system, 0, 400).status() == 200
    expect correct(olly, system, 0, 500).status() == 200
    report(olly, system, "Main 0 16T12:00", "16T12:00", 0, sent: :after_others)
    for setting in [400, 500] {
      expect is_refused(correct(olly, system, 0, setting), "not_latest")
    }
  })
}

test "a gate that turns out not to be shut gets a job to shut it" with scenarios {
  with_server(() => {
    meg = log_in("meg")
    system = order_for_reeds(meg)
    work_until(meg, system, "05T00:00")
    expect correct(meg, system, 1, 50).status() == 200
    expect job_list(meg, system) == ["Main 0 02T22:00"]
  })
}

test "a gate that turns out to have been opened early is shut when its order is canceled"
    with scenarios {
  with_server(() => {
    meg = log_in("meg")
    system = order_for_reeds(meg)
    report(meg, system, "Main", "02T09:00", 0)
    expect correct(meg, system, 0, 500).status() == 200
    skip_to("02T09:59")
    expect cancel_first_order(meg, system).status() == 200
    expect job_list(meg, system) == ["Main 0 02T10:00", "North 450 03T09:00", "North 0 03T10:00"]
  })
}

// Main's opening is reported as 50, and North is set to this when its job asks for 45.
fn open_north_as(manager: TestClient, setting: Int) -> Text {
  system = open_main_as(manager, 50)
  report(manager, system, "North", "03T12:00", setting)
  skip_to("03T17:59")
  system
}

test "a gate that was set by a mistyped report gets a job to raise it" with scenarios {
  with_server(() => {
    meg = log_in("meg")
    system = open_north_as(meg, 45)
    expect correct(meg, system, 0, 500).int_at("orders.0.shortfall") == 116_640
    expect job_list(meg, system) == ["North 450 03T18:00", "Main 0 16T12:00", "North 0 17T12:00"]
    for until in ["03T17:59", "19T00:00"] {
      kill()
      start([])
      work_until(meg, system, until)
      expect final_totals(meg, system) == [10_080_000, 7_140_960, 2_793_240, 145_800]
      expect shortfalls_in(meg, system) == [116_640]
    }
  })
}

test "the job to raise a gate below goes by the last correction" with scenarios {
  with_server(() => {
    meg = log_in("meg")
    system = open_north_as(meg, 45)
    expect correct(meg, system, 0, 400).status() == 200

    // The operator of a claimed job may have been there already, so that stays where it is.
    (is_claimed, due) = each((false, "03T19:00"), (true, "03T18:00"))
    if is_claimed { claim_path(meg, job_path(meg, system, 0)) }
    skip_to("03T18:59")
    expect correct(meg, system, 0, 500).status() == 200
    expect jobs_at(meg, system, ["North"]) == ["North 450 {due}", "North 0 17T12:00"]

    expect meg.post("{job_path(meg, system, 0)}/release", "").status() == 204
    expect correct(meg, system, 0, 20).status() == 200
    expect jobs_at(meg, system, ["North"]) == ["North 18 03T12:00", "North 0 17T12:00"]
    expect correct(meg, system, 0, 50).status() == 200
    expect jobs_at(meg, system, ["North"]) == ["North 0 17T12:00"]
  })
}

test "a gate below that was set lower than it was asked is left for a manager to raise"
    with scenarios {
  with_server(() => {
    meg = log_in("meg")
    (setting, is_left) = each((40, true), (100, false))
    system = open_north_as(meg, setting)
    expect correct(meg, system, 0, 500).status() == 200
    expect (raise(meg, system, "North").status() == 201) == is_left
    expect jobs_at(meg, system, ["North"]) == ["North 450 03T18:00", "North 0 17T12:00"]
  })
}

test "a gate below is raised whichever of the two reports is put right first" with scenarios {
  with_server(() => {
    meg = log_in("meg")
    (typed, right) = each((45, 100), (450, 45), (40, 45))
    system = open_north_as(meg, typed)
    corrections = [(0, 500), (1, right)]
    for (position, setting) in each(copy corrections[..], corrections.reversed()) {
      expect correct(meg, system, position, setting).status() == 200
    }

    expect jobs_at(meg, system, ["North"]) == ["North 450 03T18:00", "North 0 17T12:00"]
  })
}

test "the gates below a raised one follow the extra water, set yet or not" with scenarios {
  with_server(() => {
    meg = log_in("meg")
    system = describe_cut(meg, south: :absent)
    place(meg, system, "Reeds", 360, "04T01:00", "18T01:00")
    report(meg, system, "Main", "02T12:00", 50)
    work_until(meg, system, "03T14:59")
    is_set = each(true, false)
    if is_set {
      report(meg, system, "Cut 36 04T00:00", "03T14:59", 36, sent: :now)
    }

    expect correct(meg, system, 0, 500).status() == 200
    expect jobs_at(meg, system, ["North"]) == ["North 450 03T15:00", "North 0 17T12:00"]
    expect jobs_at(meg, system, ["Cut"]).last_items(2) == ["Cut 360 04T03:00", "Cut 0 18T00:00"]
    expect jobs_at(meg, system, ["Cut"]).size == if is_set { 2 } else { 3 }
  })
}

test "a manager's raise is withdrawn if the gate wasn't low, and kept if it was" with scenarios {
  with_server(() => {
    meg = log_in("meg")
    system = raise_main(meg)
    expect correct(meg, system, 0, 400).status() == 200
    expect job_list(meg, system)[..3]
      == ["Main 500 02T18:00", "North 360 03T12:00", "North 450 03T18:00"]
    expect correct(meg, system, 0, 600).status() == 200
    expect job_list(meg, system)[..2] == ["Main 500 02T12:00", "North 450 03T12:00"]
    expect correct(meg, system, 0, 500).status() == 200
    expect_main_open_as_asked(meg, system)
  })
}

test "a late setting that turns out to be low leaves room for the water that passed before it"
    with scenarios {
  with_server(() => {
    meg = log_in("meg")
    system = describe_marshes(meg)
    order_twice_for_reeds(meg, system)
    report(meg, system, "Main 500 03T12:00", "04T13:00", each(500, 0), sent: :after_others)
    skip_to("04T14:00")
    expect correct(meg, system, 3, 100).status() == 200
    expect jobs_at(meg, system, ["North", "South"])
      == ["North 225 04T12:00", "North 90 05T13:00", "North 0 08T12:00"]
    expect correct(meg, system, 3, 500).status() == 200
    expect jobs_at(meg, system, ["North", "South"]) == ["North 0 08T12:00"]
  })
}

test "a late closing that's put right keeps the jobs for its late water" with scenarios {
  with_server(() => {
    meg = log_in("meg")
    system = order_for_reeds(meg)
    report(meg, system, "Main 0 02T22:00", "04T01:00", 10, sent: :after_others)
    skip_to("04T02:00")
    expect correct(meg, system, 3, 0).status() == 200
    expect job_list(meg, system) == ["North 450 04T01:00", "North 0 05T01:00"]
  })
}

test "an opening for late water is taken up or turned down by its right setting" with scenarios {
  with_server(() => {
    meg = log_in("meg")
    system = shut_main_late(meg)
    report(meg, system, "North 450 04T01:00", "04T01:00", 45, sent: :now)
    skip_to("04T02:00")
    for (setting, jobs) in [(450, "North 0 05T01:00"), (0, ""), (450, "North 0 05T01:00")] {
      expect correct(meg, system, 4, setting).status() == 200
      expect job_list(meg, system).join(", ") == jobs
    }

    expect final_totals(meg, system) == [1_110_000, 734_400, 294_600, 81_000]
  })
}

test "a gate's share of later late water goes by its right setting" with scenarios {
  with_server(() => {
    meg = log_in("meg")
    system = order_long_for_reeds(meg)
    place(meg, system, "Gums", 90, "17T18:00", "18T00:00")
    report(meg, system, "North 450 03T12:00", "03T12:00", 45, sent: :after_others)
    report(meg, system, "Main 100 16T12:00", "16T15:00", 100, sent: :after_others)
    expect correct(meg, system, 1, 450).status() == 200
    expect jobs_at(meg, system, ["North"]) == ["North 360 17T12:00", "North 0 17T15:00"]
    expect_forecast(meg, system, [10_188_000, 7_341_840, 2_846_160], [0, 0])
  })
}

test "a report that's put right at once gives back the jobs that it took, even after a restart"
    with scenarios {
  with_server(() => {
    meg = log_in("meg")
    system = shut_main_late_above_cut(meg)
    skip_to("05T00:00")
    jobs = jobs_at(meg, system, ["Cut"])
    ids = jobs.map(job => find_job(meg, system, job))
    report(meg, system, "North 450 04T11:00", "04T11:00", 0, sent: :now)
    expect jobs_at(meg, system, ["Cut"]).is_empty()

    kill()
    start([])
    last = meg.get("{system}/adjustments").int_at("items.size") - 1
    for setting in [45, 0, 450] { expect correct(meg, system, last, setting).status() == 200 }
    expect jobs_at(meg, system, ["Cut"]) == ["Cut 360 04T23:00", "Cut 0 05T23:00"]
    expect jobs.map(job => find_job(meg, system, job)) == ids
  })
}

test "a job that's claimed between a report and its correction stays with its operator"
    with scenarios {
  with_server(() => {
    meg = log_in("meg")
    olly = add_operator(meg, "olly")
    system = open_main_as(meg, 5_000)
    job = job_path(olly, system, 0)
    claim_path(olly, job)
    expect correct(meg, system, 0, 500).status() == 200
    expect olly.get("{system}/jobs?mine=true").json_at("items.0") == olly.get(job).body
    expect olly.post("{job}/release", "").status() == 204
    expect_main_open_as_asked(meg, system)
  })
}

test "an early opening is put right after an order has been placed ahead of it" with scenarios {
  with_server(() => {
    meg = log_in("meg")
    system = order_for_reeds(meg)
    (typed, right) = each((50, 500), (0, 500), (500, 250), (5_000, 250))
    report(meg, system, "Main", "02T09:00", typed)

    // This water is to leave at 11:30, and Main was to be opened at 12:00.
    place(meg, system, "Gums", 90, "03T17:30", "03T20:00")
    skip_to("02T10:00")
    expect correct(meg, system, 0, right).status() == 200
    expect jobs_at(meg, system, ["Main"])[..2] == ["Main 100 02T11:30", "Main 600 02T12:00"]
    expect jobs_at(meg, system, ["North"])[..2]
      == ["North {right * 9 / 10} 03T09:00", "North 0 03T11:30"]
    expect shortfalls_in(meg, system) == [0, 0] and final_totals(meg, system)[3] == 0
  })
}

test "an early opening is put right after its order has been canceled" with scenarios {
  with_server(() => {
    meg = log_in("meg")
    system = order_for_reeds(meg)
    report(meg, system, "Main", "02T09:00", each(50, 0))
    skip_to("02T09:59")
    expect cancel_first_order(meg, system).status() == 200
    expect correct(meg, system, 0, 500).status() == 200
    expect job_list(meg, system) == ["Main 0 02T10:00", "North 450 03T09:00", "North 0 03T10:00"]
  })
}

test "a gate below is raised through hours that were pinned by a mistyped report" with scenarios {
  with_server(() => {
    meg = log_in("meg")
    system = open_north_as(meg, 45)
    place(meg, system, "Gums", 90, "20T06:00", "20T07:00")
    report(meg, system, "South 90 20T00:00", "03T17:59", 90, sent: :now)
    place(meg, system, "Gums", 90, "19T06:00", "19T07:00")
    expect correct(meg, system, 0, 500).status() == 200
    expect jobs_at(meg, system, ["Main"]).first() == "Main 0 16T12:00"
    expect jobs_at(meg, system, ["North"]) == ["North 450 03T18:00", "North 0 17T12:00"]
    expect shortfalls_in(meg, system) == [116_640, 0, 0]
  })
}

test "a setting that turns out to be low isn't pinned through the next order's hours"
    with scenarios {
  with_server(() => {
    meg = log_in("meg")
    system = order_for_reeds(meg)
    place(meg, system, "Reeds", 360, "04T10:00", "04T20:00")
    report(meg, system, "Main", "02T12:00", 500)
    place(meg, system, "Gums", 90, "20T06:00", "20T07:00")
    report(meg, system, "South 90 20T00:00", "02T12:00", 90, sent: :now)
    place(meg, system, "Gums", 90, "19T06:00", "19T07:00")
    expect correct(meg, system, 0, 250).status() == 200
    expect job_list(meg, system).has("Main 500 02T22:00")
    expect shortfalls_in(meg, system) == [108_000, 0, 0, 0]
  })
}

test "whatever fails, racing corrections leave the jobs for the one that counts" with scenarios {
  with_server(() => {
    meg = log_in("meg")
    system = open_main_as(meg, 50)
    id = meg.get("{system}/adjustments").text_at("items.0.job.id")
    replies = simulate(() => tasks.map_index(2, i => correct_job(meg, system, id, 400 + 100 * i)))

    counts = meg.get("{system}/water?at={march("02T12:01")}").int_at("released")
    expect [400, 500].has(counts)
      or (counts == 50 and not replies.any(reply => reply.end is :status(200)))
    expect job_list(meg, system).first() == "North {counts * 9 / 10} 03T12:00"
  })
}

// North's 225 is typed as 22 and Cut is set to match. Main's lowering is then reported late.
fn mistype_north_in_late_water(manager: TestClient) -> Text {
  system = describe_cut(manager)
  for until in ["18T01:00", "05T01:00"] { place(manager, system, "Reeds", 180, "04T01:00", until) }
  report(manager, system, "Main 500 02T12:00", "02T12:00", 500)
  report(manager, system, "North 450 03T12:00", "03T12:00", 450)
  report(manager, system, "Cut 360 04T00:00", "04T00:00", 360)
  report(manager, system, "North 225 04T12:00", "04T12:00", 22)
  report(manager, system, "Cut 17 05T00:00", "05T00:00", 17)
  skip_to("05T01:00")
  report(manager, system, "Main 250 03T12:00", "04T03:00", 250, sent: :now)
  system
}

test "doing a job for late water as asked doesn't bring back a mistake that was put right"
    with scenarios {
  with_server(() => {
    meg = log_in("meg")
    system = mistype_north_in_late_water(meg)
    expect correct(meg, system, 3, 225).status() == 200
    for is_reported in [false, true] {
      if is_reported {
        report(meg, system, "Cut 360 05T01:00", "05T01:00", 360, sent: :now)
      }

      expect shortfalls_in(meg, system) == [9_780, 0]
      expect final_totals(meg, system) == [5_625_000, 3_899_820, 1_539_900, 185_280]
    }

    expect jobs_at(meg, system, ["Cut"]) == ["Cut 180 05T15:00", "Cut 0 18T00:00"]
  })
}

// North is set to 100 where 225 was asked, and then Main's lowering is reported three hours late.
// North had been opened to `stood`. With `has_cut`, Cut is opened below it.
fn set_north_low_in_late_water(
  manager: TestClient,
  stood: Int = 450,
  has_cut: Bool = false,
) -> Text {
  system = if has_cut { describe_cut(manager) } else { describe_marshes(manager) }
  hour = if has_cut { "01:00" } else { "00:00" }
  for day in ["18", "05"] {
    place(manager, system, "Reeds", 180, "04T{hour}", "{day}T{hour}")
  }

  report(manager, system, "Main 500 02T12:00", "02T12:00", 500)
  report(manager, system, "North 450 03T12:00", "03T12:00", stood)
  if has_cut { report(manager, system, "Cut 360 04T00:00", "04T00:00", 360) }

  report(manager, system, "North 225 04T12:00", "04T12:00", 100)
  skip_to("04T12:30")
  report(manager, system, "Main 250 03T12:00", "03T15:00", 250, sent: :now)
  system
}

test "a low gate is put back to what it should have had after late water" with scenarios {
  with_server(() => {
    meg = log_in("meg")
    system = set_north_low_in_late_water(meg)
    jobs: List<Text> = ["North 450 04T12:30", "North 225 04T15:00", "North 0 17T12:00"]
    expect jobs_at(meg, system, ["North"]) == jobs
    paths = jobs.map(job => find_job(meg, system, job))
    if each(false, true) {
      for job in jobs { _ = claim_job(meg, system, job) }
    }

    for done, until in ["04T12:30", "04T15:00", "04T15:00"] {
      expect jobs_at(meg, system, ["North"]) == jobs[done..]
      expect find_job(meg, system, jobs[done]) == paths[done]
      expect shortfalls_in(meg, system) == [3_000, 0]
      expect final_totals(meg, system) == [5_445_000, 3_912_000, 1_522_500, 10_500]
      kill()
      start([])
      work_until(meg, system, until)
    }
  })
}

test "a low gate that's put back low, or turns late water down, stands until it's raised"
    with scenarios {
  with_server(() => {
    meg = log_in("meg")
    system = set_north_low_in_late_water(meg)
    is_turned_down = each(false, true)
    report(meg, system, "North", "04T12:30", if is_turned_down { 100 } else { 450 })
    if not is_turned_down { report(meg, system, "North", "04T15:00", 100) }
    expect jobs_at(meg, system, ["North"]) == ["North 0 17T12:00"]

    skip_to("05T09:00")
    expect raise(meg, system, "North").status() == 201
    expect jobs_at(meg, system, ["North"]) == ["North 225 05T09:01", "North 0 17T12:00"]
    expect shortfalls_in(meg, system) == [if is_turned_down { 126_100 } else { 111_100 }, 0]
    if not is_turned_down {
      expect final_totals(meg, system) == [5_445_000, 3_803_900, 1_495_475, 145_625]
    }
  })
}

test "a claimed job to put a low gate back doesn't raise it once the opening is turned down"
    with scenarios {
  with_server(() => {
    meg = log_in("meg")
    system = set_north_low_in_late_water(meg)
    put_back = claim_job(meg, system, "North 225 04T15:00")
    report(meg, system, "North", "04T12:30", 100)
    for day in ["20", "21"] {
      expect meg.get(put_back).int_at("setting") == 100
      place(meg, system, "Gums", 90, "{day}T00:00", "{day}T01:00")
    }

    expect meg.post("{put_back}/report", report_body("04T12:30", 100)).status() == 200
    expect raise(meg, system, "North").status() == 201
  })
}

test "a claimed job to put a low gate back doesn't raise it after an opening that left it lower"
    with scenarios {
  with_server(() => {
    meg = log_in("meg")
    system = set_north_low_in_late_water(meg)
    put_back = claim_job(meg, system, "North 225 04T15:00")
    opening = type_opening(meg, system, each(450, 100, 50))
    skip_to("04T12:35")
    expect correct_job(meg, system, opening, 50).status() == 200
    for day in ["20", "21"] {
      expect meg.get(put_back).int_at("setting") == 50
      place(meg, system, "Gums", 90, "{day}T00:00", "{day}T01:00")
    }
  })
}

test "the gate below follows a low gate that's put back" with scenarios {
  with_server(() => {
    meg = log_in("meg")
    system = mistype_north_in_late_water(meg)
    expect jobs_at(meg, system, ["North"])[..2] == ["North 450 05T01:00", "North 225 05T03:00"]
    expect jobs_at(meg, system, ["Cut"])
      == ["Cut 360 05T13:00", "Cut 180 05T15:00", "Cut 0 18T00:00"]
    before = final_totals(meg, system)
    work_until(meg, system, "19T00:00")
    expect final_totals(meg, system) == before
  })
}

// Reports North's opening for that late water with this setting, and returns the job's id.
fn type_opening(operator: TestClient, system: Str, setting: Int) -> Text {
  report(operator, system, "North", "04T12:30", setting).text_at("adjustment.job.id")
}

test "a low gate's opening is put right to less than the gate stood at" with scenarios {
  with_server(() => {
    meg = log_in("meg")
    system = set_north_low_in_late_water(meg, stood: 200)
    expect jobs_at(meg, system, ["North"])[0] == "North 200 04T12:30"
    opening = type_opening(meg, system, 2_000)
    is_claimed = each(false, true)
    if is_claimed { _ = claim_job(meg, system, "North 225 04T12:30") }
    if each(false, true) { skip_to("04T12:35") }
    expect correct_job(meg, system, opening, 0).status() == 200
    expect jobs_at(meg, system, ["North"]).join("")
      == if is_claimed { "North 0 04T12:30" } else { "" }
    expect jobs_at(meg, system, ["Main"]) == ["Main 0 16T12:00"]
    expect shortfalls_in(meg, system) == [3_396_000, 259_200]
    expect final_totals(meg, system) == [5_445_000, 232_800, 602_700, 4_609_500]
  })
}

fn expect_opening_turned_down(client: TestClient, system: Str) {
  expect jobs_at(client, system, ["North"]) == ["North 0 17T12:00"]
  expect jobs_at(client, system, ["Main"]) == ["Main 0 16T12:00"]
  expect shortfalls_in(client, system) == [1_872_000, 0]
  expect final_totals(client, system) == [5_445_000, 2_016_000, 1_048_500, 2_380_500]
}

test "a low gate's opening that's put right to how it stood is turned down, until it's raised"
    with scenarios {
  with_server(() => {
    meg = log_in("meg")
    system = set_north_low_in_late_water(meg)
    opening = type_opening(meg, system, 450)
    if each(false, true) {
      kill()
      start([])
    }

    skip_to(each("04T12:35", "05T08:00"))
    expect correct_job(meg, system, opening, 100).status() == 200
    expect_opening_turned_down(meg, system)

    skip_to("05T09:00")
    expect raise(meg, system, "North").status() == 201
    expect jobs_at(meg, system, ["North"]) == ["North 225 05T09:01", "North 0 17T12:00"]
    expect shortfalls_in(meg, system) == [126_100, 0]
  })
}

test "a low gate's opening that's put right to less than it asked stands" with scenarios {
  with_server(() => {
    meg = log_in("meg")
    system = set_north_low_in_late_water(meg)
    opening = type_opening(meg, system, 450)
    skip_to("04T12:35")
    expect correct_job(meg, system, opening, 300).status() == 200
    expect jobs_at(meg, system, ["North"]) == ["North 225 04T15:00", "North 0 17T12:00"]
    expect shortfalls_in(meg, system) == [3_000, 0]
    expect final_totals(meg, system) == [5_445_000, 3_894_000, 1_518_000, 33_000]
  })
}

test "a low gate is put back if its opening is put right after the late water has passed"
    with scenarios {
  with_server(() => {
    meg = log_in("meg")
    system = set_north_low_in_late_water(meg)
    opening = type_opening(meg, system, 450)
    skip_to("05T09:00")
    for setting in [100, 300] {
      expect correct_job(meg, system, opening, setting).status() == 200
    }

    expect jobs_at(meg, system, ["North"]).map(job => job.first_bytes(9))
      == ["North 225", "North 0 1"]
    expect shortfalls_in(meg, system) == [3_000, 0]
  })
}

test "the gate below follows an opening that turns out to have been turned down" with scenarios {
  with_server(() => {
    meg = log_in("meg")
    system = set_north_low_in_late_water(meg, has_cut: true)
    opening = type_opening(meg, system, 4_500)
    skip_to("04T12:35")
    expect correct_job(meg, system, opening, 100).status() == 200
    expect_opening_turned_down(meg, system)
    expect jobs_at(meg, system, ["Cut"]) == ["Cut 80 05T00:00", "Cut 0 18T00:00"]
  })
}

test "a low gate is put back if its opening turns out to have been as asked" with scenarios {
  with_server(() => {
    meg = log_in("meg")
    system = set_north_low_in_late_water(meg)
    opening = type_opening(meg, system, 4_500)
    skip_to("04T12:35")
    expect correct_job(meg, system, opening, 450).status() == 200
    expect jobs_at(meg, system, ["North"]) == ["North 225 04T15:00", "North 0 17T12:00"]
    expect shortfalls_in(meg, system) == [3_000, 0]
    expect final_totals(meg, system) == [5_445_000, 3_912_000, 1_522_500, 10_500]
  })
}

test "a manager's raise stays when the opening is put right, while the gate is low" with scenarios {
  with_server(() => {
    meg = log_in("meg")
    system = set_north_low_in_late_water(meg)
    opening = type_opening(meg, system, 45)
    skip_to("04T12:34")
    expect raise(meg, system, "North").status() == 201
    if each(false, true) { skip_to("04T12:35") }
    expect correct_job(meg, system, opening, 100).status() == 200
    expect jobs_at(meg, system, ["North"])
      == ["North 450 04T12:35", "North 225 04T15:00", "North 0 17T12:00"]
    expect shortfalls_in(meg, system) == [3_500, 0]
    expect final_totals(meg, system) == [5_445_000, 3_910_600, 1_522_150, 12_250]
  })
}

test "an opening stays turned down, though an earlier correction had its gate raised"
    with scenarios {
  with_server(() => {
    meg = log_in("meg")
    system = set_north_low_in_late_water(meg)
    opening = type_opening(meg, system, 4_500)
    skip_to("04T12:32")
    expect correct_job(meg, system, opening, 450).status() == 200
    if each(false, true) {
      for setting in [260, 250] { expect correct(meg, system, 3, setting).status() == 200 }
    }

    skip_to("04T12:35")
    expect correct_job(meg, system, opening, 100).status() == 200
    expect_opening_turned_down(meg, system)
  })
}

test "a manager's raise stays while the gate is low, even if its opening was as asked"
    with scenarios {
  with_server(() => {
    meg = log_in("meg")
    system = set_north_low_in_late_water(meg, stood: 200)
    opening = type_opening(meg, system, 200)
    skip_to("04T12:34")
    expect raise(meg, system, "North").status() == 201
    skip_to("04T12:35")
    if each(false, true) {
      for setting in [260, 250] { expect correct(meg, system, 3, setting).status() == 200 }
    }

    for setting in [0, 200, 100] {
      expect correct_job(meg, system, opening, setting).status() == 200
      expect jobs_at(meg, system, ["North"]) == ["North 225 04T12:35", "North 0 17T12:00"]
    }
  })
}

test "an opening for a neighbor's spill stands once it's put right to less than it asked"
    with scenarios {
  with_server(() => {
    meg = log_in("meg")
    system = order_long_for_reeds(meg)
    place(meg, system, "Gums", 270, "03T18:00", "17T18:00")
    report(meg, system, "Main", "02T12:00", 500)
    report(meg, system, "North", "03T12:00", 200)
    expect raise(meg, system, "South").status() == 201
    report(meg, system, "South", "03T12:01", each(250, 100))
    expect jobs_at(meg, system, ["South"]) == ["South 0 17T12:00"]

    skip_to("03T12:05")
    for setting in [100, 250, 100] {
      expect correct(meg, system, 2, setting).status() == 200
      expect jobs_at(meg, system, ["South"]) == ["South 0 17T12:00"]
    }

    expect raise(meg, system, "South").int_at("setting") == 250
  })
}

// Everyone works for one authority, so a "customer" here is a crew that shares the others' data.
fn set_up_crew(name: Str) -> Customer {
  meg = log_in("meg")
  passwords = json.object().put("password", "{name} password").put("new_password", "{name} secret")
  operator = as_user(name).with_login(add_operator(meg, name).post("/password", passwords.finish()))
  system = describe(meg, marshes.replace("Marshes", name))
  place(meg, system, "Reeds", 100, "02T21:30", "03T00:00")
  job = job_path(operator, system, 0)
  claim_path(operator, job)
  now = time.format(Moment.from_ms(checkpoint().at))
  _ = operator.post("{job}/report", json.object().put("at", now).put("setting", 139).finish())

  // This system's first gate is set low, then put right, made up for and raised.
  low = order_long_for_reeds(meg)
  opening = job_path(meg, low, 0)
  claim_path(meg, opening)
  _ = meg.post("{opening}/report", json.object().put("at", now).put("setting", 250).finish())
  expect correct(meg, low, 0, 200).status() == 200
  _ = make_up(meg, low, `{"flow":360,"by":"2027-04-01T00:00:00Z"}`)
  _ = raise(meg, low, "Main")
  Customer {
    people: [meg, operator],
    refused: [
      (operator, "POST /systems"),
      (operator, "POST /people/*"),
      (operator, "POST /systems/:system_id/orders/*"),
      (operator, "POST /systems/:system_id/raise"),
    ],
  }
}

// This sends every route as every kind of caller.
test "strangers see nothing, and operators can't do the manager's work" with scenarios {
  set_time_limit(5m)
  access_test.run(with_server, set_up_crew, [:shared("/*")])
}

// This sends thousands of generated requests, and fails if one breaks a rule in state.stet, causes
// a panic or gets a 500.
test "no sequence of requests breaks a rule" (seed: request_search.Seed) with scenarios {
  set_time_limit(5m)
  request_search.run(with_server, seed, set_up_crew)
}
