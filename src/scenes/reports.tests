// Reporting a job, and the totals and shortfalls that follow.
import tasks
import server/scenarios
import ../main { with_server }
import ./setups { describe_marshes, order_for_reeds }
import ./steps {
  add_operator, claim_job, claim_path, expect_forecast, job_list, job_path, jobs_at, log_in, march,
  outlook_at, place, report, report_body, skip_to, totals,
}

test "a late job moves the jobs below it, and stays as it was reported" with scenarios {
  with_server(() => {
    meg = log_in("meg")
    (olly, pat) = (add_operator(meg, "olly"), add_operator(meg, "pat"))
    system = order_for_reeds(meg)
    below = job_path(pat, system, 2)
    claim_path(pat, below)

    expect report(olly, system, "Main", "02T15:00", 500).int_at("adjustment.minutes_late") == 180
    expect job_list(meg, system) == ["Main 0 02T22:00", "North 450 03T15:00", "North 0 03T22:00"]
    expect pat.get("{system}/jobs?mine=true").text_at("items.0.due") == march("03T15:00")
    expect pat.get(below).text_at("planned") == march("03T12:00")

    made = meg.get("{system}/adjustments").json_at("items.0")
    place(meg, system, "Gums", 90, "03T22:00", "04T00:00")
    report(olly, system, "Main", "02T16:00", 600)
    expect meg.get("{system}/adjustments").json_at("items.0") == made
  })
}

test "a report has to be the holder's, in turn, and for a time that has come" with scenarios {
  with_server(() => {
    meg = log_in("meg")
    olly = add_operator(meg, "olly")
    system = order_for_reeds(meg)
    (opening, closing) = (job_path(meg, system, 0), job_path(meg, system, 1))
    skip_to("02T23:00")
    expect olly.post("{opening}/report", report_body("02T12:00", 500)).text_at("error")
      == "not_claimed"
    for job in [opening, closing] { claim_path(olly, job) }
    expect meg.post("{opening}/report", report_body("02T12:00", 500)).text_at("error")
      == "not_claimed"
    expect olly.post("{closing}/report", report_body("02T22:00", 0)).text_at("error")
      == "earlier_job"
    for at in ["02T23:01", "01T08:59"] {
      expect olly.post("{opening}/report", report_body(at, 500)).text_at("field") == "at"
    }

    expect olly.post("{opening}/report", report_body("02T12:00", 500)).status() == 200
    expect olly.post("{opening}/report", report_body("02T12:30", 500)).text_at("error")
      == "already_reported"
    expect olly.post("{closing}/report", report_body("02T11:59", 0)).text_at("error")
      == "adjusted_since"
  })
}

test "a report's time may have any offset, and is rounded down to the minute" with scenarios {
  with_server(() => {
    meg = log_in("meg")
    system = order_for_reeds(meg)
    opening = claim_job(meg, system, "Main 500 02T12:00")
    skip_to("02T13:00")
    reply = meg.post("{opening}/report", `{"at":"2027-03-02T23:00:45+10:30","setting":500}`)
    expect reply.text_at("adjustment.at") == march("02T12:30")
    expect reply.int_at("adjustment.minutes_late") == 30
    expect jobs_at(meg, system, ["North"]).first() == "North 450 03T12:30"
    expect_forecast(meg, system, [285_000, 205_200, 79_800], [10_800])
  })
}

test "a report's reply leaves out the neighbor that its gate took water from" with scenarios {
  with_server(() => {
    meg = log_in("meg")
    system = describe_marshes(meg)
    place(meg, system, "Reeds", 180, "04T00:00", "04T10:00")
    place(meg, system, "Gums", 270, "03T18:00", "04T04:00")
    report(meg, system, "Main 550 02T12:00", "02T12:00", 550)
    report(meg, system, "Main 0 02T22:00", "02T22:00", 0)
    report(meg, system, "South 270 03T12:00", "03T12:00", 270)
    opening = claim_job(meg, system, "North 225 03T12:00")
    skip_to("03T13:00")
    reply = meg.post("{opening}/report", report_body("03T12:00", 450))
    expect reply.int_at("orders.size") == 1 and reply.text_at("orders.0.wetland") == "Reeds"
    expect jobs_at(meg, system, ["North"]).first() == "North 225 03T12:00"
    expect_forecast(meg, system, [330_000, 267_300, 62_700], [0, 13_500])
  })
}

// This runs many times, each with a crash, a power loss or a disk fault at a different point.
test "whatever fails, a report and the jobs that it moves are saved together" with scenarios {
  with_server(() => {
    meg = log_in("meg")
    system = order_for_reeds(meg)
    job = job_path(meg, system, 0)
    claim_path(meg, job)
    skip_to("02T15:00")
    body = report_body("02T15:00", 500)
    replies = simulate(() => tasks.map_index(2, _ => meg.post("{job}/report", body)))

    saved = meg.get("{system}/adjustments").int_at("items.size")
    expect replies.count(reply => reply.end is :status(200)) <= saved <= 1
    expect job_list(meg, system)
      .has(if saved == 1 { "North 450 03T15:00" } else { "North 450 03T12:00" })
  })
}

test "the water is accounted for in the past, now and in a forecast" with scenarios {
  with_server(() => {
    meg = log_in("meg")
    system = order_for_reeds(meg)
    in_the_end = "{system}/water?at=9999-12-31T23:59:59Z"
    expect totals(meg.get(in_the_end)) == [300_000, 216_000, 84_000, 0, 0]

    // Nothing has been released while the first job is overdue.
    skip_to("02T13:00")
    expect totals(meg.get("{system}/water")) == [0, 0, 0, 0, 0]

    report(meg, system, "Main", "02T15:00", 500)
    report(meg, system, "Main", "02T22:00", 0)
    expect totals(meg.get("{system}/water")) == [210_000, 0, 0, 0, 210_000]

    // North's gate is opened an hour after the water gets there.
    report(meg, system, "North", "03T16:00", 450)
    expect totals(meg.get("{system}/water")) == [210_000, 0, 3_000, 27_000, 180_000]
    expect totals(meg.get("{system}/water?at={march("02T16:00")}")) == [30_000, 0, 0, 0, 30_000]
    expect totals(meg.get(in_the_end)) == [210_000, 129_600, 53_400, 27_000, 0]
    expect meg.get(in_the_end).int_at("channels.1.delivered") == 129_600
  })
}

test "a late job's report gives the expected delivery and the shortfall" with scenarios {
  with_server(() => {
    meg = log_in("meg")
    system = order_for_reeds(meg)
    later = place(meg, system, "Gums", 90, "09T00:00", "09T01:00")
    expect outlook_at(later, "") == [5_400, 0, 5_400, 0]

    // Three of the ten hours are missed.
    reported = report(meg, system, "Main", "02T15:00", 500)
    expect reported.int_at("orders.size") == 1
    expect outlook_at(reported, "orders.0.") == [216_000, 0, 151_200, 64_800]

    // The rest comes at half the flow.
    report(meg, system, "Main", "02T22:00", 0)
    reeds = "{system}/orders/{report(meg, system, "North", "03T15:00", 225).text_at("orders.0.id")}"
    report(meg, system, "North", "03T22:00", 0)
    skip_to("04T04:00")
    expect outlook_at(meg.get(reeds), "") == [216_000, 10_800, 75_600, 140_400]
    expect outlook_at(meg.get("{system}/orders"), "items.1.") == [5_400, 0, 5_400, 0]
  })
}

test "a shortfall grows while a job is overdue" with scenarios {
  with_server(() => {
    meg = log_in("meg")
    system = order_for_reeds(meg)
    for (now, shortfall) in [("02T12:00", 0), ("02T12:01", 360), ("09T00:00", 216_000)] {
      skip_to(now)
      expect meg.get("{system}/orders").int_at("items.0.shortfall") == shortfall
    }
  })
}
