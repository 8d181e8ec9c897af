// The correcting jobs below a gate that was set both late and low.
import server/scenarios
import ../main { with_server }
import ./setups {
  describe_cut, describe_marshes, order_for_reeds, order_through_cut, order_twice_for_reeds,
}
import ./steps { final_totals, job_list, jobs_at, log_in, place, report, shortfalls_in, work_until }

test "a correcting job leaves room for the water that passed before a late, low setting above"
    with scenarios {
  with_server(() => {
    meg = log_in("meg")
    system = describe_marshes(meg)
    order_twice_for_reeds(meg, system)
    (setting, jobs) = each(
      (0, "North 225 04T12:00, North 0 05T13:00"),
      (100, "North 225 04T12:00, North 90 05T13:00, North 0 08T12:00"),
      (250, "North 225 04T12:00, North 0 08T12:00"),
      (400, "North 360 04T12:00, North 0 08T12:00"),
    )

    report(meg, system, "Main 500 03T12:00", "04T13:00", setting, sent: :after_others)
    expect jobs_at(meg, system, ["North", "South"]).join(", ") == jobs
    if setting == 0 {
      expect final_totals(meg, system) == [735_000, 529_200, 205_800, 0]
    }

    if setting == 100 {
      expect final_totals(meg, system) == [1_161_000, 835_920, 325_080, 0]
    }

    before = jobs_at(meg, system, ["North", "South"])
    report(meg, system, "North", "04T13:00", if setting == 400 { 360 } else { 225 })
    expect jobs_at(meg, system, ["North", "South"]) == before[1..]
  })
}

test "each branch keeps its share of the water that passed before a low setting" with scenarios {
  with_server(() => {
    meg = log_in("meg")
    system = describe_marshes(meg)
    order_twice_for_reeds(meg, system)
    place(meg, system, "Gums", 270, "03T18:00", "08T18:00")
    report(meg, system, "Main 800 03T12:00", "04T13:00", 0, sent: :after_others)
    expect job_list(meg, system).sorted()
      == ["North 0 05T13:00", "North 225 04T12:00", "South 0 05T13:00"]
    expect final_totals(meg, system) == [1_617_000, 1_320_300, 296_700, 0]
    expect shortfalls_in(meg, system)[2] == 1_163_700
  })
}

test "a correcting job goes all the way if the earlier water has passed" with scenarios {
  with_server(() => {
    meg = log_in("meg")
    system = describe_marshes(meg)
    order_twice_for_reeds(meg, system)
    work_until(meg, system, "04T13:00", except: "Main 500 03T12:00")
    report(meg, system, "Main 500 03T12:00", each("03T12:00", "03T13:00"), 0, sent: :now)
    expect job_list(meg, system) == ["North 0 04T12:00"]
  })
}

test "the gate below a correcting job stays open until the earlier water has passed it"
    with scenarios {
  with_server(() => {
    meg = log_in("meg")
    system = describe_cut(meg, south: :absent)
    order_twice_for_reeds(meg, system)
    work_until(meg, system, "04T13:00", except: "Main 500 03T11:00")

    // In the second case, the last of that water has just passed North.
    (at, closing) = each(("04T13:00", "Cut 0 06T01:00"), ("03T13:00", "Cut 0 05T01:00"))
    report(meg, system, "Main 500 03T11:00", at, 0, sent: :now)
    expect jobs_at(meg, system, ["Cut"]).join(", ") == closing
  })
}

test "a running order keeps its share after a low setting, though a neighbor has been opened since"
    with scenarios {
  with_server(() => {
    meg = log_in("meg")
    system = order_for_reeds(meg)
    place(meg, system, "Reeds", 180, "04T10:00", "09T00:00")
    place(meg, system, "Gums", 540, "04T05:00", "08T18:00")
    for (job, at, setting) in [
      ("Main 500", "02T12:00", 500),
      ("North 450", "03T12:00", 450),
      ("North 225", "03T22:00", 225),
      ("South 540", "03T23:00", 540),
    ] {
      report(meg, system, "{job} {at}", at, setting)
    }

    report(meg, system, "Main 250 02T22:00", "04T01:00", 0)
    expect jobs_at(meg, system, ["North"]) == ["North 0 08T12:00"]
    expect shortfalls_in(meg, system)[..2] == [0, 0]
  })
}

test "the shares of a late, low setting stay as they are once its late water has passed"
    with scenarios {
  with_server(() => {
    meg = log_in("meg")
    system = order_through_cut(meg, has_gums_order: false, south: :first)
    place(meg, system, "Reeds", 180, "04T11:00", "09T00:00")
    place(meg, system, "Gums", 180, "04T04:00", "09T00:00")
    report(meg, system, "Main 450 02T22:00", "03T01:00", 250, sent: :after_others)
    before = (final_totals(meg, system), shortfalls_in(meg, system))
    work_until(meg, system, "10T00:00")
    expect (final_totals(meg, system), shortfalls_in(meg, system)) == before and before.0[3] == 0
  })
}

test "what a gate took from its neighbor before its correcting job is spilled below it"
    with scenarios {
  with_server(() => {
    meg = log_in("meg")
    system = describe_cut(meg)
    order_twice_for_reeds(meg, system)
    place(meg, system, "Gums", 270, "03T17:00", "08T17:00")
    report(meg, system, "Main 800 03T11:00", "04T12:00", 0, sent: :after_others)
    expect jobs_at(meg, system, ["Cut"]) == ["Cut 0 06T00:00"]
      and final_totals(meg, system)[3] == 10_800
  })
}
