// How the jobs below follow one that was done late or early.
import server/scenarios
import ../main { with_server }
import ./setups { order_for_reeds, order_through_cut }
import ./steps { expect_forecast, job_list, jobs_at, log_in, march, report }

test "a late closing partway down moves the closing below to the last of the water" with scenarios {
  with_server(() => {
    meg = log_in("meg")
    system = order_through_cut(meg)
    report(meg, system, "North 0 03T22:00", "04T01:00", 0, sent: :after_others)
    expect jobs_at(meg, system, ["Cut"]) == ["Cut 0 04T13:00"]
    expect_forecast(meg, system, [1_020_000, 847_800, 172_200], [0, 81_000])
  })
}

test "the closing below waits only until the water stops, however late the gate" with scenarios {
  with_server(() => {
    meg = log_in("meg")
    system = order_through_cut(meg)
    report(meg, system, "North 0 03T22:00", "04T09:00", 0, sent: :after_others)
    expect jobs_at(meg, system, ["Cut"]) == ["Cut 0 04T18:00"]
    expect_forecast(meg, system, [1_020_000, 820_800, 199_200], [0, 216_000])
  })
}

test "a late closing moves nothing if its neighbor takes the water first" with scenarios {
  with_server(() => {
    meg = log_in("meg")
    system = order_through_cut(meg, south: :first)
    report(meg, system, "North 0 03T22:00", "04T01:00", 0, sent: :after_others)
    expect jobs_at(meg, system, ["Cut"]) == ["Cut 0 04T10:00"]
    expect_forecast(meg, system, [1_020_000, 864_000, 156_000], [0, 0])
  })
}

test "a late closing moves nothing if the water had stopped" with scenarios {
  with_server(() => {
    meg = log_in("meg")
    system = order_through_cut(meg, has_gums_order: false)
    report(meg, system, "North 0 03T22:00", "04T01:00", 0, sent: :after_others)
    expect jobs_at(meg, system, ["Cut"]) == ["Cut 0 04T10:00"]
    expect_forecast(meg, system, [300_000, 216_000, 84_000], [0])
  })
}

test "an early opening partway down moves the opening below to the first of the water"
    with scenarios {
  with_server(() => {
    meg = log_in("meg")
    system = order_through_cut(meg)
    report(meg, system, "North 450 03T12:00", "03T11:00", 450, sent: :after_others)
    expect jobs_at(meg, system, ["Cut"]) == ["Cut 360 03T23:00", "Cut 0 04T10:00"]
    expect_forecast(meg, system, [1_020_000, 858_600, 161_400], [0, 27_000])
  })
}

test "the opening below waits until the water starts, however early the gate" with scenarios {
  with_server(() => {
    meg = log_in("meg")
    system = order_through_cut(meg)
    report(meg, system, "North 450 03T12:00", "03T08:00", 450, sent: :after_others)
    expect jobs_at(meg, system, ["Cut"]) == ["Cut 360 03T22:00", "Cut 0 04T10:00"]
    expect_forecast(meg, system, [1_020_000, 853_200, 166_800], [0, 54_000])
  })
}

test "a closing that's done on the second visit moves the closings below it" with scenarios {
  with_server(() => {
    meg = log_in("meg")
    system = order_through_cut(meg, has_gums_order: false)
    report(meg, system, "Main 0 02T22:00", "02T22:00", 500, sent: :after_others)
    report(meg, system, "Main 0 02T22:00", "03T06:00", 0, sent: :after_others)
    expect job_list(meg, system)
      == ["North 450 03T12:00", "Cut 360 04T00:00", "North 0 04T06:00", "Cut 0 04T18:00"]
    expect_forecast(meg, system, [540_000, 388_800, 151_200], [0])
  })
}

test "shutting a gate by its correcting job keeps the jobs for the water that has passed"
    with scenarios {
  with_server(() => {
    meg = log_in("meg")
    system = order_for_reeds(meg)

    // Nobody goes back for the 10 too many until it's nearly time to shut the gate.
    report(meg, system, "Main", "02T12:00", 510)
    shut = report(meg, system, "Main", "02T21:55", 0)
    expect job_list(meg, system).first() == "North 450 03T12:00"
    expect shut.int_at("orders.0.shortfall") == 5 * 360
    expect meg.get("{system}/water?at={march("30T00:00")}").int_at("spilled") == 595 * 9
  })
}
