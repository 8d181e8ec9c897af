// Orders that are placed or canceled ahead of a job that was done early.
import server/scenarios { kill, start }
import ../main { with_server }
import ./setups { order_for_reeds }
import ./steps {
  cancel_first_order, claim_path, job_list, job_path, jobs_at, log_in, march, place, report,
  skip_to,
}

test "a gate that was shut early still gets jobs for a new order" with scenarios {
  with_server(() => {
    meg = log_in("meg")
    system = order_for_reeds(meg)
    report(meg, system, "Main", "02T12:00", 500)
    report(meg, system, "Main", "02T13:00", 0)
    expect job_list(meg, system) == ["North 450 03T12:00", "North 0 03T13:00"]
    made = meg.get("{system}/adjustments").body

    // The rest of the first order still stands, so it's released again too.
    placed = place(meg, system, "Gums", 90, "04T00:00", "04T01:00")
    expect placed.int_at("shortfall") == 0 and meg.get("{system}/adjustments").body == made
    expect jobs_at(meg, system, ["Main", "North"]) == [
      "Main 600 02T18:00", "Main 500 02T19:00", "Main 0 02T22:00",
      "North 450 03T12:00", "North 0 03T13:00", "North 450 03T18:00", "North 0 03T22:00",
    ]
  })
}

test "a new order keeps the jobs for water that was released early" with scenarios {
  with_server(() => {
    meg = log_in("meg")
    system = order_for_reeds(meg)
    opening = job_path(meg, system, 2)
    claim_path(meg, opening)
    report(meg, system, "Main", "02T09:00", 500)
    expect meg.get(opening).text_at("due") == march("03T09:00")

    // This water is to leave at 11:30, and Main was to be opened at 12:00.
    skip_to("02T11:00")
    placed = place(meg, system, "Gums", 90, "03T17:30", "03T20:00")
    expect placed.int_at("shortfall") == 0
    expect meg.get(opening).text_at("due") == march("03T09:00")
    expect meg.get(opening).int_at("setting") == 450
    expect meg.get("{system}/water?at={march("30T00:00")}").int_at("spilled") == 0
  })
}

test "canceling an order that was released early shuts its gate, and catches what has left"
    with scenarios {
  with_server(() => {
    meg = log_in("meg")
    system = order_for_reeds(meg)
    report(meg, system, "Main", "02T09:00", 500)
    skip_to("02T09:59")
    expect cancel_first_order(meg, system).status() == 200

    // The next replan goes by what was saved.
    kill()
    start([])
    expect job_list(meg, system) == ["Main 0 02T10:00", "North 450 03T09:00", "North 0 03T10:00"]
    report(meg, system, "Main", "02T10:30", 0)
    expect job_list(meg, system) == ["North 450 03T09:00", "North 0 03T10:30"]
  })
}

test "an order is taken after the clock has been set back behind some reports" with scenarios {
  with_server(() => {
    meg = log_in("meg")
    system = order_for_reeds(meg)
    report(meg, system, "Main", "02T09:00", 500)
    report(meg, system, "Main", "02T23:00", 0)
    skip_to("02T10:00")
    place(meg, system, "Gums", 90, "03T17:30", "05T00:00")
    expect jobs_at(meg, system, ["North"]) == ["North 450 03T09:00", "North 0 03T23:00"]
  })
}
