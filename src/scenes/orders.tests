// Placing and canceling orders.
import tasks
import server/scenarios
import ../main { with_server }
import ./setups { describe_marshes, order_for_reeds }
import ./steps {
  add_operator, cancel_first_order, claim_path, is_refused, job_list, job_path, jobs_at, log_in,
  march, order_body, outlook_at, place, report, skip_to,
}

test "an order that would overfill a channel is refused with its name, and isn't kept"
    with scenarios {
  with_server(() => {
    meg = log_in("meg")
    orders = "{describe_marshes(meg)}/orders"
    placed = meg.post(orders, order_body("Reeds", 360, "04T00:00", "04T10:00"))
    expect placed.status() == 201 and placed.text_at("start") == march("04T00:00")

    branch = meg.post(orders, order_body("Reeds", 1, "04T09:00", "04T12:00"))
    expect branch.status() == 409 and branch.text_at("error") == "over_capacity"
    expect branch.text_at("channel") == "North" and branch.text_at("at") == march("03T21:00")

    // These hours are over before Reeds' begin, but the two orders' water shares the main channel.
    trunk = meg.post(orders, order_body("Gums", 451, "03T18:00", "03T20:00"))
    expect trunk.status() == 409 and trunk.text_at("channel") == "Main"
    expect trunk.int_at("needed") == 1_002 and trunk.int_at("capacity") == 1_000
    expect meg.get(orders).int_at("items.size") == 1
  })
}

test "an order that would overfill several channels is refused with the last that was described"
    with scenarios {
  with_server(() => {
    meg = log_in("meg")
    refused =
      meg.post("{describe_marshes(meg)}/orders", order_body("Reeds", 800, "04T00:00", "04T10:00"))
    expect is_refused(refused, "over_capacity") and refused.text_at("channel") == "North"
    expect refused.int_at("capacity") == 450 and refused.int_at("needed") == 1_000
    expect refused.text_at("at") == march("03T12:00")
  })
}

test "of several orders that race for the same room, one gets it" with scenarios {
  with_server(() => {
    meg = log_in("meg")
    orders = "{describe_marshes(meg)}/orders"
    body = order_body("Reeds", 200, "04T00:00", "04T10:00")
    statuses = simulate(only: [], () => tasks.map_index(3, _ => meg.post(orders, body).status()))
    expect statuses.sorted() == [201, 409, 409]
  })
}

test "an order has to leave time for the water to travel" with scenarios {
  with_server(() => {
    meg = log_in("meg")
    orders = "{describe_marshes(meg)}/orders"
    refused = meg.post(orders, order_body("Reeds", 10, "02T21:00", "04T00:00"))
    expect refused.status() == 409 and refused.text_at("earliest_start") == march("02T21:01")
    expect meg.post(orders, order_body("Reeds", 10, "02T21:01", "04T00:00")).status() == 201
  })
}

test "a bad order is refused, with the field at fault" with scenarios {
  with_server(() => {
    meg = log_in("meg")
    orders = "{describe_marshes(meg)}/orders"
    body = order_body("Reeds", 10, "04T00:00", "05T00:00")
    for (good, bad, field) in [
      ("Reeds", "North", "wetland"),
      (":10", ":0", "flow"),
      ("04T00:00:00", "04T00:00:30", "start"),
      ("05T", "04T", "end"),
      ("2027-03-05", "9999-12-31", "end"),
    ] {
      reply = meg.post(orders, body.replace(good, bad))
      expect reply.status() == 400 and reply.text_at("field") == field
    }

    expect meg.post("/systems/nowhere/orders", body).status() == 404
  })
}

test "orders become jobs, worked backward from the wetlands" with scenarios {
  with_server(() => {
    meg = log_in("meg")
    system = order_for_reeds(meg)
    expect job_list(meg, system)
      == ["Main 500 02T12:00", "Main 0 02T22:00", "North 450 03T12:00", "North 0 03T22:00"]
    opening = meg.get("{system}/jobs").text_at("items.0.id")

    // This water leaves the storage at the same time, so the two share a job.
    place(meg, system, "Gums", 90, "03T18:00", "03T20:00")
    expect jobs_at(meg, system, ["Main", "South"]) == [
      "Main 600 02T12:00", "Main 500 02T14:00", "Main 0 02T22:00", "South 90 03T12:00",
      "South 0 03T14:00",
    ]
    expect meg.get("{system}/jobs/{opening}").int_at("setting") == 600

    first = meg.get("{system}/jobs?limit=2")
    expect meg.get("{system}/jobs?from={first.text_at("next")}").int_at("items.size") == 5
  })
}

test "canceling an order frees its room, and withdraws the jobs that nobody has claimed"
    with scenarios {
  with_server(() => {
    meg = log_in("meg")
    system = order_for_reeds(meg)
    claimed = job_path(meg, system, 0)
    claim_path(meg, claimed)
    for _ in 0..2 {
      expect outlook_at(cancel_first_order(meg, system), "") == [0, 0, 0, 0]
    }

    expect job_list(meg, system) == ["Main 0 02T12:00"]

    // Its operator had already opened the gate, so now it has to be shut.
    report(meg, system, "Main", "02T11:00", 500)
    expect job_list(meg, system) == ["Main 0 02T11:00"]
    place(meg, system, "Reeds", 360, "04T00:00", "04T10:00")
  })
}

test "jobs that are claimed while their order is canceled are kept, or were gone already"
    with scenarios {
  with_server(() => {
    meg = log_in("meg")
    crew = [add_operator(meg, "olly"), add_operator(meg, "pat")]
    system = order_for_reeds(meg)
    order = "{system}/orders/{meg.get("{system}/orders").text_at("items.0.id")}"
    jobs = [job_path(meg, system, 0), job_path(meg, system, 3)]
    statuses = simulate(only: [], () => tasks.map_index(3, i => {
      if i == 2 { return meg.post("{order}/cancel", "").status() }
      crew[i].post("{jobs[i]}/claim", "").status()
    }))

    expect statuses[2] == 200
    for i, operator in crew {
      is_held = operator.get("{system}/jobs?mine=true").int_at("items.size") == 1
      expect statuses[i] == (if is_held { 200 } else { 404 })
        and meg.get(jobs[i]).status() == statuses[i]
    }

    expect job_list(meg, system).all(job => job.contains(" 0 "))
  })
}

test "water that left before its order was canceled is still delivered" with scenarios {
  with_server(() => {
    meg = log_in("meg")
    (system, other) = (order_for_reeds(meg), order_for_reeds(meg))
    report(meg, system, "Main", "02T12:00", 500)
    skip_to("02T13:59")
    canceled = cancel_first_order(meg, system)
    expect canceled.text_at("end") == march("04T02:00")
    expect outlook_at(canceled, "") == [43_200, 0, 43_200, 0]
    expect job_list(meg, system) == ["Main 0 02T14:00", "North 450 03T12:00", "North 0 03T14:00"]

    skip_to("02T21:59")
    expect cancel_first_order(meg, other).text_at("error") == "too_late"
  })
}

test "canceling in the minute of an adjustment takes nothing from the minute before"
    with scenarios {
  with_server(() => {
    meg = log_in("meg")
    system = order_for_reeds(meg)
    place(meg, system, "Gums", 90, "03T18:00", "03T20:00")
    report(meg, system, "Main", "02T12:00", 600)
    report(meg, system, "Main", "02T14:00", 500)
    expect cancel_first_order(meg, system).int_at("shortfall") == 0
    expect meg.get("{system}/orders").int_at("items.1.shortfall") == 0
  })
}
