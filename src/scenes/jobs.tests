// Listing, claiming and releasing jobs.
import tasks
import server/scenarios
import ../main { with_server }
import ./setups { order_for_reeds }
import ./steps {
  add_operator, claim_job, claim_path, disable, is_refused, job_list, job_path, log_in, person,
  place, report, report_body, skip_to,
}

test "a page has from 1 to 500 jobs" with scenarios {
  with_server(() => {
    meg = log_in("meg")
    system = order_for_reeds(meg)
    for (limit, size) in [(1, 1), (500, 4)] {
      expect meg.get("{system}/jobs?limit={limit}").int_at("items.size") == size
    }

    for limit in [0, 501] {
      refused = meg.get("{system}/jobs?limit={limit}")
      expect refused.status() == 400 and refused.text_at("field") == "limit"
    }
  })
}

test "when operators race for a job, one gets it" with scenarios {
  with_server(() => {
    meg = log_in("meg")
    crew = [add_operator(meg, "olly"), add_operator(meg, "pat"), add_operator(meg, "quin")]
    system = order_for_reeds(meg)
    job = job_path(meg, system, 0)
    statuses =
      simulate(only: [], () => tasks.map_index(3, i => crew[i].post("{job}/claim", "").status()))
    expect statuses.sorted() == [200, 409, 409]
    for i, operator in crew {
      mine = operator.get("{system}/jobs?mine=true").int_at("items.size")
      expect mine == if statuses[i] == 200 { 1 } else { 0 }
    }
  })
}

test "a job is released by its operator or by the manager" with scenarios {
  with_server(() => {
    meg = log_in("meg")
    (olly, pat) = (add_operator(meg, "olly"), add_operator(meg, "pat"))
    job = job_path(meg, order_for_reeds(meg), 0)
    for _ in 0..2 { expect olly.post("{job}/claim", "").status() == 200 }
    expect pat.post("{job}/release", "").status() == 403
    expect olly.post("{job}/release", "").status() == 204
      and pat.post("{job}/claim", "").status() == 200
    expect meg.post("{job}/release", "").status() == 204
      and meg.get(job).json_at("claimed_by") == "null"
  })
}

test "a disabled operator keeps a job until the manager releases it" with scenarios {
  with_server(() => {
    meg = log_in("meg")
    olly = add_operator(meg, "olly")
    job = claim_job(olly, order_for_reeds(meg), "Main 500 02T12:00")
    expect disable(meg, "olly").status() == 204
    expect meg.get(job).text_at("claimed_by") == person(meg, "olly", "id")
    expect is_refused(meg.post("{job}/claim", ""), "claimed")
    expect meg.post("{job}/release", "").status() == 204
    expect meg.post("{job}/claim", "").status() == 200
  })
}

test "a claimed job outlasts a new plan, until it's released" with scenarios {
  with_server(() => {
    meg = log_in("meg")
    olly = add_operator(meg, "olly")
    system = order_for_reeds(meg)
    closing = job_path(meg, system, 1)
    claim_path(olly, closing)
    place(meg, system, "Reeds", 360, "04T10:00", "04T12:00")
    expect olly.get(closing).int_at("setting") == 500
    expect olly.post("{closing}/release", "").status() == 204 and olly.get(closing).status() == 404
  })
}

test "two operators whose jobs run together each keep theirs, and the gate is shut" with scenarios {
  with_server(() => {
    meg = log_in("meg")
    crew = [add_operator(meg, "olly"), add_operator(meg, "pat")]
    system = order_for_reeds(meg)
    jobs = [job_path(meg, system, 2), job_path(meg, system, 3)]
    for i, operator in crew { expect operator.post("{jobs[i]}/claim", "").status() == 200 }

    // Main is opened after it was to close, so North's opening has run into its closing.
    report(meg, system, "Main", "02T23:00", 500)
    expect job_list(meg, system) == ["Main 0 02T23:00", "North 0 03T23:00", "North 0 03T23:00"]

    // Pat shuts North, and then Olly opens it as he was first asked to.
    skip_to("03T23:00")
    expect crew[1].post("{jobs[1]}/report", report_body("03T23:00", 0)).status() == 200
    expect crew[0].post("{jobs[0]}/report", report_body("03T23:00", 450)).status() == 200
    expect job_list(meg, system) == ["Main 0 02T23:00", "North 0 03T23:00"]
  })
}
