// Putting a mistyped setting right.
import tasks
import server/scenarios { TestClient, kill, start }
import ../main { with_server }
import ./setups {
  describe_cut, describe_marshes, open_main_as, order_for_reeds, order_long_for_reeds,
  order_twice_for_reeds, raise_main, shut_main_late, shut_main_late_above_cut,
}
import ./steps {
  add_operator, balance, cancel_first_order, claim_path, correct, correct_job, expect_forecast,
  final_totals, find_job, is_refused, job_list, job_path, jobs_at, log_in, make_up, march,
  order_path, place, raise, report, report_body, run_in, shortfalls_in, skip_to, work_until,
}

fn expect_main_open_as_asked(client: TestClient, system: Str) {
  expect job_list(client, system) == ["North 450 03T12:00", "Main 0 16T12:00", "North 0 17T12:00"]
  expect_forecast(client, system, [10_080_000, 7_257_600, 2_822_400], [0])
  expect client.get("{system}/water?at={march("02T18:00")}").int_at("released") == 180_000
}

// Main's opening is reported as 50, and North is set to this when its job asks for 45.
fn open_north_as(manager: TestClient, setting: Int) -> Text {
  system = open_main_as(manager, 50)
  report(manager, system, "North", "03T12:00", setting)
  skip_to("03T17:59")
  system
}

test "only its operator or a manager puts a report right, and only a gate's latest" with scenarios {
  with_server(() => {
    meg = log_in("meg")
    (olly, pat) = (add_operator(meg, "olly"), add_operator(meg, "pat"))
    system = order_long_for_reeds(meg)
    report(olly, system, "Main", "02T12:00", 50)
    for setting in [500, 50] { expect correct(pat, system, 0, setting).status() == 403 }
    for setting in [-1, 100_000_001] {
      refused = correct(olly, system, 0, setting)
      expect refused.status() == 400 and refused.text_at("field") == "setting"
    }

    for id in [meg.get("{system}/jobs").text_at("items.0.id"), "unknown"] {
      expect correct_job(olly, system, id, 500).status() == 404
    }

    opening = meg.get("{system}/adjustments").text_at("items.0.job.id")
    expect correct_job(meg, describe_marshes(meg), opening, 500).status() == 404
    timed = olly.post("{system}/adjustments/{opening}/correct", report_body("02T11:00", 500))
    expect timed.status() == 400 and shortfalls_in(meg, system) == [6_531_840]

    expect correct(meg, system, 0, 400).status() == 200
    expect correct(olly, system, 0, 500).status() == 200
    report(olly, system, "Main 0 16T12:00", "16T12:00", 0, sent: :after_others)
    for setting in [400, 500] {
      expect is_refused(correct(olly, system, 0, setting), "not_latest")
    }
  })
}

test "a setting that was typed too low is put right, and its report stays on record"
    with scenarios {
  with_server(() => {
    meg = log_in("meg")
    system = open_main_as(meg, 50)
    skip_to("02T18:00")
    expect shortfalls_in(meg, system) == [6_531_840]
    typed = meg.get("{system}/adjustments").json_at("items.0")
    reply = correct(meg, system, 0, 500)
    expect reply.status() == 200 and reply.int_at("orders.0.shortfall") == 0
    expect_main_open_as_asked(meg, system)
    jobs = meg.get("{system}/jobs").body

    kill()
    start([])
    expect_main_open_as_asked(meg, system)
    expect correct(meg, system, 0, 500).body == reply.body
    expect_main_open_as_asked(meg, system)
    expect meg.get("{system}/jobs").body == jobs
    expect meg.get("{system}/adjustments").json_at("items.0")
      == typed.replace(`"setting":50,`, `"setting":50,"corrected_to":500,`)
  })
}

test "a setting that was typed too high is put right, and nothing was spilled" with scenarios {
  with_server(() => {
    meg = log_in("meg")
    system = open_main_as(meg, 5_000)
    skip_to("02T18:00")
    expect final_totals(meg, system)[3] == 1_602_000
    expect correct(meg, system, 0, 500).status() == 200
    expect_main_open_as_asked(meg, system)
  })
}

test "a gate that turns out to be low can be raised" with scenarios {
  with_server(() => {
    meg = log_in("meg")
    system = open_main_as(meg, 500)
    skip_to("02T17:59")
    expect correct(meg, system, 0, 250).int_at("orders.0.shortfall") == 3_628_800
    expect job_list(meg, system).first() == "North 225 03T12:00"
    expect raise(meg, system, "Main").status() == 201
    expect job_list(meg, system).first() == "Main 500 02T18:00"
    expect_forecast(meg, system, [9_990_000, 7_192_800, 2_797_200], [64_800])
  })
}

test "a gate that turns out to be high gets a correcting job, until it's put right again"
    with scenarios {
  with_server(() => {
    meg = log_in("meg")
    system = open_main_as(meg, 500)
    skip_to("02T14:00")
    expect correct(meg, system, 0, 600).status() == 200
    expect job_list(meg, system).first() == "Main 500 02T12:00"
    expect final_totals(meg, system) == [10_092_000, 7_257_600, 2_823_600, 10_800]
    expect correct(meg, system, 0, 500).status() == 200
    expect_main_open_as_asked(meg, system)
  })
}

test "a make-up keeps its hours when the shortfall turns out to be a typing slip" with scenarios {
  with_server(() => {
    meg = log_in("meg")
    system = open_main_as(meg, 500)
    report(meg, system, "North", "03T12:00", 45)
    expect run_in(make_up(meg, system)) == "360 18T00:00 30T14:24"
    ordered = meg.get(order_path(meg, system, 1)).body
    expect correct(meg, system, 1, 450).status() == 200
    expect meg.get(order_path(meg, system, 1)).body == ordered
    expect balance(meg, system, 0) == [0, 6_531_840, 0]
  })
}

test "a gate that turns out not to be shut gets a job to shut it" with scenarios {
  with_server(() => {
    meg = log_in("meg")
    system = order_for_reeds(meg)
    work_until(meg, system, "05T00:00")
    expect correct(meg, system, 1, 50).status() == 200
    expect job_list(meg, system) == ["Main 0 02T22:00"]
  })
}

test "a gate that turns out to have been opened early is shut when its order is canceled"
    with scenarios {
  with_server(() => {
    meg = log_in("meg")
    system = order_for_reeds(meg)
    report(meg, system, "Main", "02T09:00", 0)
    expect correct(meg, system, 0, 500).status() == 200
    skip_to("02T09:59")
    expect cancel_first_order(meg, system).status() == 200
    expect job_list(meg, system) == ["Main 0 02T10:00", "North 450 03T09:00", "North 0 03T10:00"]
  })
}

test "a gate that was set by a mistyped report gets a job to raise it" with scenarios {
  with_server(() => {
    meg = log_in("meg")
    system = open_north_as(meg, 45)
    expect correct(meg, system, 0, 500).int_at("orders.0.shortfall") == 116_640
    expect job_list(meg, system) == ["North 450 03T18:00", "Main 0 16T12:00", "North 0 17T12:00"]
    for until in ["03T17:59", "19T00:00"] {
      kill()
      start([])
      work_until(meg, system, until)
      expect final_totals(meg, system) == [10_080_000, 7_140_960, 2_793_240, 145_800]
      expect shortfalls_in(meg, system) == [116_640]
    }
  })
}

test "the job to raise a gate below goes by the last correction" with scenarios {
  with_server(() => {
    meg = log_in("meg")
    system = open_north_as(meg, 45)
    expect correct(meg, system, 0, 400).status() == 200

    // The operator of a claimed job may have been there already, so that stays where it is.
    (is_claimed, due) = each((false, "03T19:00"), (true, "03T18:00"))
    if is_claimed { claim_path(meg, job_path(meg, system, 0)) }
    skip_to("03T18:59")
    expect correct(meg, system, 0, 500).status() == 200
    expect jobs_at(meg, system, ["North"]) == ["North 450 {due}", "North 0 17T12:00"]

    expect meg.post("{job_path(meg, system, 0)}/release", "").status() == 204
    expect correct(meg, system, 0, 20).status() == 200
    expect jobs_at(meg, system, ["North"]) == ["North 18 03T12:00", "North 0 17T12:00"]
    expect correct(meg, system, 0, 50).status() == 200
    expect jobs_at(meg, system, ["North"]) == ["North 0 17T12:00"]
  })
}

test "a gate below that was set lower than it was asked is left for a manager to raise"
    with scenarios {
  with_server(() => {
    meg = log_in("meg")
    (setting, is_left) = each((40, true), (100, false))
    system = open_north_as(meg, setting)
    expect correct(meg, system, 0, 500).status() == 200
    expect (raise(meg, system, "North").status() == 201) == is_left
    expect jobs_at(meg, system, ["North"]) == ["North 450 03T18:00", "North 0 17T12:00"]
  })
}

test "a gate below is raised whichever of the two reports is put right first" with scenarios {
  with_server(() => {
    meg = log_in("meg")
    (typed, right) = each((45, 100), (450, 45), (40, 45))
    system = open_north_as(meg, typed)
    corrections = [(0, 500), (1, right)]
    for (position, setting) in each(copy corrections[..], corrections.reversed()) {
      expect correct(meg, system, position, setting).status() == 200
    }

    expect jobs_at(meg, system, ["North"]) == ["North 450 03T18:00", "North 0 17T12:00"]
  })
}

test "the gates below a raised one follow the extra water, set yet or not" with scenarios {
  with_server(() => {
    meg = log_in("meg")
    system = describe_cut(meg, south: :absent)
    place(meg, system, "Reeds", 360, "04T01:00", "18T01:00")
    report(meg, system, "Main", "02T12:00", 50)
    work_until(meg, system, "03T14:59")
    is_set = each(true, false)
    if is_set {
      report(meg, system, "Cut 36 04T00:00", "03T14:59", 36, sent: :now)
    }

    expect correct(meg, system, 0, 500).status() == 200
    expect jobs_at(meg, system, ["North"]) == ["North 450 03T15:00", "North 0 17T12:00"]
    expect jobs_at(meg, system, ["Cut"]).last_items(2) == ["Cut 360 04T03:00", "Cut 0 18T00:00"]
    expect jobs_at(meg, system, ["Cut"]).size == if is_set { 2 } else { 3 }
  })
}

test "a manager's raise is withdrawn if the gate wasn't low, and kept if it was" with scenarios {
  with_server(() => {
    meg = log_in("meg")
    system = raise_main(meg)
    expect correct(meg, system, 0, 400).status() == 200
    expect job_list(meg, system)[..3]
      == ["Main 500 02T18:00", "North 360 03T12:00", "North 450 03T18:00"]
    expect correct(meg, system, 0, 600).status() == 200
    expect job_list(meg, system)[..2] == ["Main 500 02T12:00", "North 450 03T12:00"]
    expect correct(meg, system, 0, 500).status() == 200
    expect_main_open_as_asked(meg, system)
  })
}

test "a late setting that turns out to be low leaves room for the water that passed before it"
    with scenarios {
  with_server(() => {
    meg = log_in("meg")
    system = describe_marshes(meg)
    order_twice_for_reeds(meg, system)
    report(meg, system, "Main 500 03T12:00", "04T13:00", each(500, 0), sent: :after_others)
    skip_to("04T14:00")
    expect correct(meg, system, 3, 100).status() == 200
    expect jobs_at(meg, system, ["North", "South"])
      == ["North 225 04T12:00", "North 90 05T13:00", "North 0 08T12:00"]
    expect correct(meg, system, 3, 500).status() == 200
    expect jobs_at(meg, system, ["North", "South"]) == ["North 0 08T12:00"]
  })
}

test "a late closing that's put right keeps the jobs for its late water" with scenarios {
  with_server(() => {
    meg = log_in("meg")
    system = order_for_reeds(meg)
    report(meg, system, "Main 0 02T22:00", "04T01:00", 10, sent: :after_others)
    skip_to("04T02:00")
    expect correct(meg, system, 3, 0).status() == 200
    expect job_list(meg, system) == ["North 450 04T01:00", "North 0 05T01:00"]
  })
}

test "an opening for late water is taken up or turned down by its right setting" with scenarios {
  with_server(() => {
    meg = log_in("meg")
    system = shut_main_late(meg)
    report(meg, system, "North 450 04T01:00", "04T01:00", 45, sent: :now)
    skip_to("04T02:00")
    for (setting, jobs) in [(450, "North 0 05T01:00"), (0, ""), (450, "North 0 05T01:00")] {
      expect correct(meg, system, 4, setting).status() == 200
      expect job_list(meg, system).join(", ") == jobs
    }

    expect final_totals(meg, system) == [1_110_000, 734_400, 294_600, 81_000]
  })
}

test "a gate's share of later late water goes by its right setting" with scenarios {
  with_server(() => {
    meg = log_in("meg")
    system = order_long_for_reeds(meg)
    place(meg, system, "Gums", 90, "17T18:00", "18T00:00")
    report(meg, system, "North 450 03T12:00", "03T12:00", 45, sent: :after_others)
    report(meg, system, "Main 100 16T12:00", "16T15:00", 100, sent: :after_others)
    expect correct(meg, system, 1, 450).status() == 200
    expect jobs_at(meg, system, ["North"]) == ["North 360 17T12:00", "North 0 17T15:00"]
    expect_forecast(meg, system, [10_188_000, 7_341_840, 2_846_160], [0, 0])
  })
}

test "a report that's put right at once gives back the jobs that it took, even after a restart"
    with scenarios {
  with_server(() => {
    meg = log_in("meg")
    system = shut_main_late_above_cut(meg)
    skip_to("05T00:00")
    jobs = jobs_at(meg, system, ["Cut"])
    ids = jobs.map(job => find_job(meg, system, job))
    report(meg, system, "North 450 04T11:00", "04T11:00", 0, sent: :now)
    expect jobs_at(meg, system, ["Cut"]).is_empty()

    kill()
    start([])
    last = meg.get("{system}/adjustments").int_at("items.size") - 1
    for setting in [45, 0, 450] { expect correct(meg, system, last, setting).status() == 200 }
    expect jobs_at(meg, system, ["Cut"]) == ["Cut 360 04T23:00", "Cut 0 05T23:00"]
    expect jobs.map(job => find_job(meg, system, job)) == ids
  })
}

test "a job that's claimed between a report and its correction stays with its operator"
    with scenarios {
  with_server(() => {
    meg = log_in("meg")
    olly = add_operator(meg, "olly")
    system = open_main_as(meg, 5_000)
    job = job_path(olly, system, 0)
    claim_path(olly, job)
    expect correct(meg, system, 0, 500).status() == 200
    expect olly.get("{system}/jobs?mine=true").json_at("items.0") == olly.get(job).body
    expect olly.post("{job}/release", "").status() == 204
    expect_main_open_as_asked(meg, system)
  })
}

test "an early opening is put right after an order has been placed ahead of it" with scenarios {
  with_server(() => {
    meg = log_in("meg")
    system = order_for_reeds(meg)
    (typed, right) = each((50, 500), (0, 500), (500, 250), (5_000, 250))
    report(meg, system, "Main", "02T09:00", typed)

    // This water is to leave at 11:30, and Main was to be opened at 12:00.
    place(meg, system, "Gums", 90, "03T17:30", "03T20:00")
    skip_to("02T10:00")
    expect correct(meg, system, 0, right).status() == 200
    expect jobs_at(meg, system, ["Main"])[..2] == ["Main 100 02T11:30", "Main 600 02T12:00"]
    expect jobs_at(meg, system, ["North"])[..2]
      == ["North {right * 9 / 10} 03T09:00", "North 0 03T11:30"]
    expect shortfalls_in(meg, system) == [0, 0] and final_totals(meg, system)[3] == 0
  })
}

test "an early opening is put right after its order has been canceled" with scenarios {
  with_server(() => {
    meg = log_in("meg")
    system = order_for_reeds(meg)
    report(meg, system, "Main", "02T09:00", each(50, 0))
    skip_to("02T09:59")
    expect cancel_first_order(meg, system).status() == 200
    expect correct(meg, system, 0, 500).status() == 200
    expect job_list(meg, system) == ["Main 0 02T10:00", "North 450 03T09:00", "North 0 03T10:00"]
  })
}

test "a gate below is raised through hours that were pinned by a mistyped report" with scenarios {
  with_server(() => {
    meg = log_in("meg")
    system = open_north_as(meg, 45)
    place(meg, system, "Gums", 90, "20T06:00", "20T07:00")
    report(meg, system, "South 90 20T00:00", "03T17:59", 90, sent: :now)
    place(meg, system, "Gums", 90, "19T06:00", "19T07:00")
    expect correct(meg, system, 0, 500).status() == 200
    expect jobs_at(meg, system, ["Main"]).first() == "Main 0 16T12:00"
    expect jobs_at(meg, system, ["North"]) == ["North 450 03T18:00", "North 0 17T12:00"]
    expect shortfalls_in(meg, system) == [116_640, 0, 0]
  })
}

test "a setting that turns out to be low isn't pinned through the next order's hours"
    with scenarios {
  with_server(() => {
    meg = log_in("meg")
    system = order_for_reeds(meg)
    place(meg, system, "Reeds", 360, "04T10:00", "04T20:00")
    report(meg, system, "Main", "02T12:00", 500)
    place(meg, system, "Gums", 90, "20T06:00", "20T07:00")
    report(meg, system, "South 90 20T00:00", "02T12:00", 90, sent: :now)
    place(meg, system, "Gums", 90, "19T06:00", "19T07:00")
    expect correct(meg, system, 0, 250).status() == 200
    expect job_list(meg, system).has("Main 500 02T22:00")
    expect shortfalls_in(meg, system) == [108_000, 0, 0, 0]
  })
}

test "whatever fails, racing corrections leave the jobs for the one that counts" with scenarios {
  with_server(() => {
    meg = log_in("meg")
    system = open_main_as(meg, 50)
    id = meg.get("{system}/adjustments").text_at("items.0.job.id")
    replies = simulate(() => tasks.map_index(2, i => correct_job(meg, system, id, 400 + 100 * i)))

    counts = meg.get("{system}/water?at={march("02T12:01")}").int_at("released")
    expect [400, 500].has(counts)
      or (counts == 50 and not replies.any(reply => reply.end is :status(200)))
    expect job_list(meg, system).first() == "North {counts * 9 / 10} 03T12:00"
  })
}
