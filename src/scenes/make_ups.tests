// Making up a shortfall.
import tasks
import server/scenarios { TestClient, kill, start }
import ../main { with_server }
import ./setups { marshes, order_for_reeds, order_long_for_reeds }
import ./steps {
  add_operator, balance, cancel_first_order, describe, expect_forecast, final_totals, is_refused,
  job_list, log_in, make_up, march, order_path, place, raise, report, run_in, skip_to, work_until,
}

// Main is opened three hours late for the short order.
fn open_main_late(manager: TestClient) -> Text {
  system = order_for_reeds(manager)
  report(manager, system, "Main", "02T15:00", 500)
  system
}

// Returns when an order ends, and whether it's canceled.
fn ending(client: TestClient, system: Str, position: Int) -> Text {
  reply = client.get(order_path(client, system, position))
  "{reply.text_at("end")} {reply.text_at("is_canceled")}"
}

test "a shortfall is made up straight after its order, and only once" with scenarios {
  with_server(() => {
    meg = log_in("meg")
    system = open_main_late(meg)
    listed = meg.get("{system}/orders?outstanding=true")
    expect listed.int_at("items.0.outstanding") == 64_800
    expect listed.json_at("items.0.makes_up") == "null"
    expect make_up(add_operator(meg, "olly"), system).status() == 403

    made = make_up(meg, system, each("", `{}`))
    expect run_in(made) == "360 04T10:00 04T13:00" and made.text_at("wetland") == "Reeds"
    expect made.text_at("makes_up") == listed.text_at("items.0.id")

    kill()
    start([])
    expect job_list(meg, system) == ["Main 0 03T01:00", "North 450 03T15:00", "North 0 04T01:00"]
    expect balance(meg, system, 0) == [64_800, 64_800, 0]
    expect meg.get("{system}/orders?outstanding=true").int_at("items.size") == 0
    expect final_totals(meg, system) == [300_000, 216_000, 84_000, 0]
    for position in 0..2 {
      again = meg.post("{order_path(meg, system, position)}/make_up", "")
      expect is_refused(again, "nothing_outstanding")
    }
  })
}

test "a make-up is rounded up to whole minutes" with scenarios {
  with_server(() => {
    meg = log_in("meg")
    system = open_main_late(meg)
    expect run_in(make_up(meg, system, `{"flow":250}`)) == "250 04T10:00 04T14:20"
    expect balance(meg, system, 0) == [64_800, 65_000, 0]
  })
}

test "a make-up waits for room in the channels, or is refused" with scenarios {
  with_server(() => {
    meg = log_in("meg")
    system = open_main_late(meg)
    place(meg, system, "Gums", 540, "04T06:00", "04T16:00")
    before = (meg.get("{system}/orders").body, meg.get("{system}/jobs").body)

    late = make_up(meg, system, `{"by":"2027-03-05T00:59:00Z"}`)
    expect is_refused(late, "too_late") and late.text_at("earliest_end") == march("05T01:00")
    over = make_up(meg, system, `{"flow":361}`)
    expect is_refused(over, "over_capacity") and over.text_at("channel") == "North"
    expect make_up(meg, system, `{"flow":0}`).text_at("field") == "flow"
    expect meg.post("{system}/orders/nothing/make_up", "").status() == 404
    expect (meg.get("{system}/orders").body, meg.get("{system}/jobs").body) == before

    (body, run) = each(
      ("", "360 04T22:00 05T01:00"),
      (`{"by":"2027-03-05T01:00:00Z"}`, "360 04T22:00 05T01:00"),
      (`{"flow":180}`, "180 04T10:00 04T16:00"),
    )

    expect run_in(make_up(meg, system, body)) == run
    expect_forecast(meg, system, [660_000, 540_000, 120_000], [64_800, 0, 0])
  })
}

test "a make-up has to end within ten years" with scenarios {
  with_server(() => {
    meg = log_in("meg")
    rivers = marshes.replace(":1000}", ":10000000}").replace(":600,", ":6000000,")
    system = describe(meg, rivers)
    place(meg, system, "Gums", 5_000_000, "04T00:00", "05T00:00")
    report(meg, system, "Main", "02T18:00", 0)

    // The first of these takes 13 years, and the second over 13,000.
    decade = make_up(meg, system, `{"flow":1000,"by":"2050-01-01T00:00:00Z"}`)
    expect is_refused(decade, "too_late") and decade.text_at("earliest_end").starts_with("2040-")
    endless = make_up(meg, system, `{"flow":1}`)
    expect is_refused(endless, "too_late") and endless.json_at("earliest_end") == "null"
  })
}

test "gates that stand low are raised for a make-up, which doesn't shrink later" with scenarios {
  with_server(() => {
    meg = log_in("meg")
    system = order_long_for_reeds(meg)
    report(meg, system, "Main", "02T12:00", 250)
    made = make_up(meg, system)
    expect run_in(made) == "360 18T00:00 25T00:00"
    expect job_list(meg, system) == [
      "North 225 03T12:00", "Main 500 16T12:00", "North 450 17T12:00", "Main 0 23T12:00",
      "North 0 24T12:00",
    ]
    expect final_totals(meg, system) == [10_080_000, 7_257_600, 2_822_400, 0]

    skip_to("02T17:59")
    expect raise(meg, system, "Main").status() == 201
    expect meg.get(order_path(meg, system, 1)).body == made.body
    expect balance(meg, system, 0) == [64_800, 3_628_800, 0]
  })
}

test "what a make-up misses is outstanding on the first order again" with scenarios {
  with_server(() => {
    meg = log_in("meg")
    system = open_main_late(meg)
    work_until(meg, system, "03T00:00")
    expect run_in(make_up(meg, system)) == "360 04T12:01 04T15:01"
    report(meg, system, "Main", "03T01:01", 500)
    expect balance(meg, system, 1) == [21_600, 0, 0]
    expect balance(meg, system, 0) == [64_800, 43_200, 21_600]
    expect run_in(make_up(meg, system)) == "360 04T15:01 04T16:01"
    expect final_totals(meg, system) == [300_000, 216_000, 84_000, 0]
  })
}

test "canceling an order cancels its make-up, even if only that has water to leave" with scenarios {
  with_server(() => {
    meg = log_in("meg")
    system = open_main_late(meg)
    expect make_up(meg, system).status() == 201
    skip_to("02T23:00")
    expect cancel_first_order(meg, system).status() == 200
    expect ending(meg, system, 0) == "{march("04T10:00")} true"
    expect ending(meg, system, 1) == "{march("04T11:01")} true"
    expect balance(meg, system, 0) == [64_800, 21_960, 0]
    expect job_list(meg, system) == ["Main 0 02T23:01", "North 450 03T15:00", "North 0 03T23:01"]
    expect final_totals(meg, system) == [240_500, 173_160, 67_340, 0]
    expect is_refused(make_up(meg, system), "nothing_outstanding")
  })
}

test "canceling a make-up leaves the rest outstanding, and its hours free" with scenarios {
  with_server(() => {
    meg = log_in("meg")
    system = open_main_late(meg)
    expect make_up(meg, system).status() == 201
    skip_to("02T23:00")
    expect meg.post("{order_path(meg, system, 1)}/cancel", "").status() == 200
    expect ending(meg, system, 0) == "{march("04T10:00")} false"
    expect balance(meg, system, 0) == [64_800, 21_960, 42_840]
    expect is_refused(cancel_first_order(meg, system), "too_late")
    expect run_in(make_up(meg, system)) == "360 04T11:01 04T13:00"
  })
}

test "canceling an order leaves a make-up whose water has all left" with scenarios {
  with_server(() => {
    meg = log_in("meg")
    system = open_main_late(meg)
    expect make_up(meg, system).status() == 201

    // Main is shut an hour early, and that hour is made up too.
    report(meg, system, "Main", "03T00:00", 0)
    expect run_in(make_up(meg, system)) == "360 04T13:00 04T14:00"
    skip_to("03T00:59")
    expect cancel_first_order(meg, system).status() == 200
    expect ending(meg, system, 1) == "{march("04T13:00")} false"
    expect ending(meg, system, 2) == "{march("04T13:00")} true"
    expect job_list(meg, system) == ["North 450 03T15:00", "North 0 04T00:00"]
  })
}

test "of several requests to make up one shortfall, one orders it" with scenarios {
  with_server(() => {
    meg = log_in("meg")
    system = open_main_late(meg)
    path = "{order_path(meg, system, 0)}/make_up"
    statuses = simulate(only: [], () => tasks.map_index(3, _ => meg.post(path, "").status()))
    expect statuses.sorted() == [201, 409, 409] and balance(meg, system, 0) == [64_800, 64_800, 0]
  })
}
