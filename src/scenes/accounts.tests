// Who can sign in, and who can shut whom out.
import server/scenarios { anonymous, as_user, kill, move_clock, start }
import ../main { with_server }
import ./setups { marshes, order_for_reeds }
import ./steps { add_operator, cancel_first_order, disable, log_in, person, report, send_login }

fn restart_with_manager(name: Str) {
  kill()
  start(["MANAGER_NAME={name}", "MANAGER_PASSWORD={name} password"])
}

fn can_log_in(name: Str) -> Bool { send_login(name).status() == 200 }

test "only the manager adds operators and describes systems" with scenarios {
  with_server(() => {
    olly = add_operator(log_in("meg"), "olly")
    expect olly.post("/people", `{"name":"pat","password":"pat password"}`).status() == 403
    expect olly.post("/systems", marshes).status() == 403
    expect olly.get("/systems").status() == 200 and anonymous().get("/systems").status() == 401
  })
}

test "an operator chooses a new password, and is shut out once disabled" with scenarios {
  with_server(() => {
    meg = log_in("meg")
    first = add_operator(meg, "olly")
    changed = first.post("/password", `{"password":"olly password","new_password":"only mine now"}`)
    olly = as_user("olly").with_login(changed)
    expect first.get("/people").status() == 401 and olly.get("/people").int_at("items.size") == 2

    path = "/people/{changed.text_at("id")}/disable"
    expect olly.post(path, "").status() == 403 and meg.post(path, "").status() == 204
    expect olly.get("/people").status() == 401
  })
}

test "an operator's role is 0, and each manager's is one above the last" with scenarios {
  with_server(() => {
    _ = add_operator(log_in("meg"), "olly")
    restart_with_manager("nell")
    expect ["olly", "meg", "nell"].map(name => send_login(name).int_at("role")) == [0, 1, 2]
  })
}

test "a new manager shuts out the old one, whose adjustments stay on record" with scenarios {
  with_server(() => {
    meg = log_in("meg")
    system = order_for_reeds(meg)
    report(meg, system, "Main", "02T12:00", 500)
    made = meg.get("{system}/adjustments").body

    restart_with_manager("nell")
    nell = log_in("nell")
    for manager in [meg, nell] {
      expect manager.post("/systems", marshes).status() == 201
      refused = disable(manager, "nell")
      expect refused.status() == 403 and refused.text_at("error") == "outranked"
    }

    expect disable(nell, "meg").status() == 204
    for _ in 0..2 {
      expect meg.get("/people").status() == 401 and not can_log_in("meg")
      expect person(nell, "meg", "is_disabled") == "true"
      expect person(nell, "nell", "is_manager") == "true"
      expect nell.get("{system}/adjustments").body == made
      restart_with_manager("meg")
    }

    expect cancel_first_order(nell, system).status() == 200
  })
}

test "a manager can disable just those who were added before her, whatever the later starts"
    with scenarios {
  set_time_limit(120s)
  names = ["meg", "zoe", "ada"]
  (actor, target) = (each(0..3), each(0..3))
  with_server(() => {
    // Neither the clock nor being named again changes who came first.
    for name in ["zoe", "meg", "ada", "zoe"] {
      move_clock(-1h)
      restart_with_manager(name)
    }

    managers = names.map(name => log_in(name))
    expect disable(managers[actor], names[target]).status()
      == if target < actor { 204 } else { 403 }

    restart_with_manager(names[target])
    for i, manager in managers {
      is_shut_out = i == target and target < actor
      expect manager.post("/systems", marshes).status() == if is_shut_out { 401 } else { 201 }
      expect can_log_in(names[i]) != is_shut_out
    }
  })
}
