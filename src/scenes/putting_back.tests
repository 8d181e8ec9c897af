// A low gate that is opened for late water or a spill, and how it is put back.
import server/scenarios { TestClient, kill, start }
import ../main { with_server }
import ./setups { describe_cut, describe_marshes, order_long_for_reeds }
import ./steps {
  claim_job, correct, correct_job, final_totals, find_job, jobs_at, log_in, place, raise, report,
  report_body, shortfalls_in, skip_to, work_until,
}

// North's 225 is typed as 22 and Cut is set to match. Main's lowering is then reported late.
fn mistype_north_in_late_water(manager: TestClient) -> Text {
  system = describe_cut(manager)
  for until in ["18T01:00", "05T01:00"] { place(manager, system, "Reeds", 180, "04T01:00", until) }
  report(manager, system, "Main 500 02T12:00", "02T12:00", 500)
  report(manager, system, "North 450 03T12:00", "03T12:00", 450)
  report(manager, system, "Cut 360 04T00:00", "04T00:00", 360)
  report(manager, system, "North 225 04T12:00", "04T12:00", 22)
  report(manager, system, "Cut 17 05T00:00", "05T00:00", 17)
  skip_to("05T01:00")
  report(manager, system, "Main 250 03T12:00", "04T03:00", 250, sent: :now)
  system
}

// North is set to 100 where 225 was asked, and then Main's lowering is reported three hours late.
// North had been opened to `stood`. With `has_cut`, Cut is opened below it.
fn set_north_low_in_late_water(
  manager: TestClient,
  stood: Int = 450,
  has_cut: Bool = false,
) -> Text {
  system = if has_cut { describe_cut(manager) } else { describe_marshes(manager) }
  hour = if has_cut { "01:00" } else { "00:00" }
  for day in ["18", "05"] {
    place(manager, system, "Reeds", 180, "04T{hour}", "{day}T{hour}")
  }

  report(manager, system, "Main 500 02T12:00", "02T12:00", 500)
  report(manager, system, "North 450 03T12:00", "03T12:00", stood)
  if has_cut { report(manager, system, "Cut 360 04T00:00", "04T00:00", 360) }

  report(manager, system, "North 225 04T12:00", "04T12:00", 100)
  skip_to("04T12:30")
  report(manager, system, "Main 250 03T12:00", "03T15:00", 250, sent: :now)
  system
}

// Reports North's opening for that late water with this setting, and returns the job's id.
fn type_opening(operator: TestClient, system: Str, setting: Int) -> Text {
  report(operator, system, "North", "04T12:30", setting).text_at("adjustment.job.id")
}

fn expect_opening_turned_down(client: TestClient, system: Str) {
  expect jobs_at(client, system, ["North"]) == ["North 0 17T12:00"]
  expect jobs_at(client, system, ["Main"]) == ["Main 0 16T12:00"]
  expect shortfalls_in(client, system) == [1_872_000, 0]
  expect final_totals(client, system) == [5_445_000, 2_016_000, 1_048_500, 2_380_500]
}

test "a low gate is put back to what it should have had after late water" with scenarios {
  with_server(() => {
    meg = log_in("meg")
    system = set_north_low_in_late_water(meg)
    jobs: List<Text> = ["North 450 04T12:30", "North 225 04T15:00", "North 0 17T12:00"]
    expect jobs_at(meg, system, ["North"]) == jobs
    paths = jobs.map(job => find_job(meg, system, job))
    if each(false, true) {
      for job in jobs { _ = claim_job(meg, system, job) }
    }

    for done, until in ["04T12:30", "04T15:00", "04T15:00"] {
      expect jobs_at(meg, system, ["North"]) == jobs[done..]
      expect find_job(meg, system, jobs[done]) == paths[done]
      expect shortfalls_in(meg, system) == [3_000, 0]
      expect final_totals(meg, system) == [5_445_000, 3_912_000, 1_522_500, 10_500]
      kill()
      start([])
      work_until(meg, system, until)
    }
  })
}

test "a low gate that's put back low, or turns late water down, stands until it's raised"
    with scenarios {
  with_server(() => {
    meg = log_in("meg")
    system = set_north_low_in_late_water(meg)
    is_turned_down = each(false, true)
    report(meg, system, "North", "04T12:30", if is_turned_down { 100 } else { 450 })
    if not is_turned_down { report(meg, system, "North", "04T15:00", 100) }
    expect jobs_at(meg, system, ["North"]) == ["North 0 17T12:00"]

    skip_to("05T09:00")
    expect raise(meg, system, "North").status() == 201
    expect jobs_at(meg, system, ["North"]) == ["North 225 05T09:01", "North 0 17T12:00"]
    expect shortfalls_in(meg, system) == [if is_turned_down { 126_100 } else { 111_100 }, 0]
    if not is_turned_down {
      expect final_totals(meg, system) == [5_445_000, 3_803_900, 1_495_475, 145_625]
    }
  })
}

test "a claimed job to put a low gate back doesn't raise it once the opening is turned down"
    with scenarios {
  with_server(() => {
    meg = log_in("meg")
    system = set_north_low_in_late_water(meg)
    put_back = claim_job(meg, system, "North 225 04T15:00")
    report(meg, system, "North", "04T12:30", 100)
    for day in ["20", "21"] {
      expect meg.get(put_back).int_at("setting") == 100
      place(meg, system, "Gums", 90, "{day}T00:00", "{day}T01:00")
    }

    expect meg.post("{put_back}/report", report_body("04T12:30", 100)).status() == 200
    expect raise(meg, system, "North").status() == 201
  })
}

test "a claimed job to put a low gate back doesn't raise it after an opening that left it lower"
    with scenarios {
  with_server(() => {
    meg = log_in("meg")
    system = set_north_low_in_late_water(meg)
    put_back = claim_job(meg, system, "North 225 04T15:00")
    opening = type_opening(meg, system, each(450, 100, 50))
    skip_to("04T12:35")
    expect correct_job(meg, system, opening, 50).status() == 200
    for day in ["20", "21"] {
      expect meg.get(put_back).int_at("setting") == 50
      place(meg, system, "Gums", 90, "{day}T00:00", "{day}T01:00")
    }
  })
}

test "the gate below follows a low gate that's put back" with scenarios {
  with_server(() => {
    meg = log_in("meg")
    system = mistype_north_in_late_water(meg)
    expect jobs_at(meg, system, ["North"])[..2] == ["North 450 05T01:00", "North 225 05T03:00"]
    expect jobs_at(meg, system, ["Cut"])
      == ["Cut 360 05T13:00", "Cut 180 05T15:00", "Cut 0 18T00:00"]
    before = final_totals(meg, system)
    work_until(meg, system, "19T00:00")
    expect final_totals(meg, system) == before
  })
}

test "doing a job for late water as asked doesn't bring back a mistake that was put right"
    with scenarios {
  with_server(() => {
    meg = log_in("meg")
    system = mistype_north_in_late_water(meg)
    expect correct(meg, system, 3, 225).status() == 200
    for is_reported in [false, true] {
      if is_reported {
        report(meg, system, "Cut 360 05T01:00", "05T01:00", 360, sent: :now)
      }

      expect shortfalls_in(meg, system) == [9_780, 0]
      expect final_totals(meg, system) == [5_625_000, 3_899_820, 1_539_900, 185_280]
    }

    expect jobs_at(meg, system, ["Cut"]) == ["Cut 180 05T15:00", "Cut 0 18T00:00"]
  })
}

test "a low gate's opening is put right to less than the gate stood at" with scenarios {
  with_server(() => {
    meg = log_in("meg")
    system = set_north_low_in_late_water(meg, stood: 200)
    expect jobs_at(meg, system, ["North"])[0] == "North 200 04T12:30"
    opening = type_opening(meg, system, 2_000)
    is_claimed = each(false, true)
    if is_claimed { _ = claim_job(meg, system, "North 225 04T12:30") }
    if each(false, true) { skip_to("04T12:35") }
    expect correct_job(meg, system, opening, 0).status() == 200
    expect jobs_at(meg, system, ["North"]).join("")
      == if is_claimed { "North 0 04T12:30" } else { "" }
    expect jobs_at(meg, system, ["Main"]) == ["Main 0 16T12:00"]
    expect shortfalls_in(meg, system) == [3_396_000, 259_200]
    expect final_totals(meg, system) == [5_445_000, 232_800, 602_700, 4_609_500]
  })
}

test "a low gate's opening that's put right to how it stood is turned down, until it's raised"
    with scenarios {
  with_server(() => {
    meg = log_in("meg")
    system = set_north_low_in_late_water(meg)
    opening = type_opening(meg, system, 450)
    if each(false, true) {
      kill()
      start([])
    }

    skip_to(each("04T12:35", "05T08:00"))
    expect correct_job(meg, system, opening, 100).status() == 200
    expect_opening_turned_down(meg, system)

    skip_to("05T09:00")
    expect raise(meg, system, "North").status() == 201
    expect jobs_at(meg, system, ["North"]) == ["North 225 05T09:01", "North 0 17T12:00"]
    expect shortfalls_in(meg, system) == [126_100, 0]
  })
}

test "a low gate's opening that's put right to less than it asked stands" with scenarios {
  with_server(() => {
    meg = log_in("meg")
    system = set_north_low_in_late_water(meg)
    opening = type_opening(meg, system, 450)
    skip_to("04T12:35")
    expect correct_job(meg, system, opening, 300).status() == 200
    expect jobs_at(meg, system, ["North"]) == ["North 225 04T15:00", "North 0 17T12:00"]
    expect shortfalls_in(meg, system) == [3_000, 0]
    expect final_totals(meg, system) == [5_445_000, 3_894_000, 1_518_000, 33_000]
  })
}

test "a low gate is put back if its opening is put right after the late water has passed"
    with scenarios {
  with_server(() => {
    meg = log_in("meg")
    system = set_north_low_in_late_water(meg)
    opening = type_opening(meg, system, 450)
    skip_to("05T09:00")
    for setting in [100, 300] {
      expect correct_job(meg, system, opening, setting).status() == 200
    }

    expect jobs_at(meg, system, ["North"]).map(job => job.first_bytes(9))
      == ["North 225", "North 0 1"]
    expect shortfalls_in(meg, system) == [3_000, 0]
  })
}

test "the gate below follows an opening that turns out to have been turned down" with scenarios {
  with_server(() => {
    meg = log_in("meg")
    system = set_north_low_in_late_water(meg, has_cut: true)
    opening = type_opening(meg, system, 4_500)
    skip_to("04T12:35")
    expect correct_job(meg, system, opening, 100).status() == 200
    expect_opening_turned_down(meg, system)
    expect jobs_at(meg, system, ["Cut"]) == ["Cut 80 05T00:00", "Cut 0 18T00:00"]
  })
}

test "a low gate is put back if its opening turns out to have been as asked" with scenarios {
  with_server(() => {
    meg = log_in("meg")
    system = set_north_low_in_late_water(meg)
    opening = type_opening(meg, system, 4_500)
    skip_to("04T12:35")
    expect correct_job(meg, system, opening, 450).status() == 200
    expect jobs_at(meg, system, ["North"]) == ["North 225 04T15:00", "North 0 17T12:00"]
    expect shortfalls_in(meg, system) == [3_000, 0]
    expect final_totals(meg, system) == [5_445_000, 3_912_000, 1_522_500, 10_500]
  })
}

test "a manager's raise stays when the opening is put right, while the gate is low" with scenarios {
  with_server(() => {
    meg = log_in("meg")
    system = set_north_low_in_late_water(meg)
    opening = type_opening(meg, system, 45)
    skip_to("04T12:34")
    expect raise(meg, system, "North").status() == 201
    if each(false, true) { skip_to("04T12:35") }
    expect correct_job(meg, system, opening, 100).status() == 200
    expect jobs_at(meg, system, ["North"])
      == ["North 450 04T12:35", "North 225 04T15:00", "North 0 17T12:00"]
    expect shortfalls_in(meg, system) == [3_500, 0]
    expect final_totals(meg, system) == [5_445_000, 3_910_600, 1_522_150, 12_250]
  })
}

test "an opening stays turned down, though an earlier correction had its gate raised"
    with scenarios {
  with_server(() => {
    meg = log_in("meg")
    system = set_north_low_in_late_water(meg)
    opening = type_opening(meg, system, 4_500)
    skip_to("04T12:32")
    expect correct_job(meg, system, opening, 450).status() == 200
    if each(false, true) {
      for setting in [260, 250] { expect correct(meg, system, 3, setting).status() == 200 }
    }

    skip_to("04T12:35")
    expect correct_job(meg, system, opening, 100).status() == 200
    expect_opening_turned_down(meg, system)
  })
}

test "a manager's raise stays while the gate is low, even if its opening was as asked"
    with scenarios {
  with_server(() => {
    meg = log_in("meg")
    system = set_north_low_in_late_water(meg, stood: 200)
    opening = type_opening(meg, system, 200)
    skip_to("04T12:34")
    expect raise(meg, system, "North").status() == 201
    skip_to("04T12:35")
    if each(false, true) {
      for setting in [260, 250] { expect correct(meg, system, 3, setting).status() == 200 }
    }

    for setting in [0, 200, 100] {
      expect correct_job(meg, system, opening, setting).status() == 200
      expect jobs_at(meg, system, ["North"]) == ["North 225 04T12:35", "North 0 17T12:00"]
    }
  })
}

test "an opening for a neighbor's spill stands once it's put right to less than it asked"
    with scenarios {
  with_server(() => {
    meg = log_in("meg")
    system = order_long_for_reeds(meg)
    place(meg, system, "Gums", 270, "03T18:00", "17T18:00")
    report(meg, system, "Main", "02T12:00", 500)
    report(meg, system, "North", "03T12:00", 200)
    expect raise(meg, system, "South").status() == 201
    report(meg, system, "South", "03T12:01", each(250, 100))
    expect jobs_at(meg, system, ["South"]) == ["South 0 17T12:00"]

    skip_to("03T12:05")
    for setting in [100, 250, 100] {
      expect correct(meg, system, 2, setting).status() == 200
      expect jobs_at(meg, system, ["South"]) == ["South 0 17T12:00"]
    }

    expect raise(meg, system, "South").int_at("setting") == 250
  })
}
