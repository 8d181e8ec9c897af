// These tests run the real server on a simulated network, disk and clock.
import server/scenarios { TestClient, anonymous, as_user, kill, start }

fn with_server(scenario: fn()) {
  scenarios.run(main, settings: ["MANAGER_NAME=meg", "MANAGER_PASSWORD=meg password"], scenario)
}

fn log_in(name: Str) -> TestClient {
  as_user(name)
    .with_login(anonymous().post("/login", "name={name}&password={name}+password", :form))
}

// Water takes 36 hours to reach Reeds, and 30 to reach Gums.
const marshes = `
  {"name":"Marshes","channels":[
  {"name":"Main","travel_minutes":1440,"loss_percent":10,"capacity":1000},
  {"name":"North","from":"Main","travel_minutes":720,"loss_percent":20,"capacity":450,"wetland":"Reeds"},
  {"name":"South","from":"Main","travel_minutes":360,"loss_percent":0,"capacity":600,"wetland":"Gums"}]}
  `

test "the manager describes a system, and it survives a crash" with scenarios {
  with_server(() => {
    expect anonymous().post("/systems", marshes).status() == 401
    meg = log_in("meg").with_header("idempotency-key", "k")
    created = meg.post("/systems", marshes)
    expect created.status() == 201 and created.text_at("channels.1.from") == "Main"

    kill()
    start([])
    expect meg.post("/systems", marshes).text_at("id") == created.text_at("id")
  })
}

test "a bad description is refused, with the field at fault" with scenarios {
  with_server(() => {
    meg = log_in("meg")
    for (good, bad, field) in [
      (
        `"from":"Main","travel_minutes":360`,
        `"from":"Mian","travel_minutes":360`,
        "channels[2].from",
      ),
      (`,"wetland":"Reeds"`, "", "channels[1].wetland"),
      (`"loss_percent":10`, `"loss_percent":100`, "channels[0].loss_percent"),
      (`"travel_minutes":720`, `"travel_minutes":-1`, "channels[1].travel_minutes"),
      (`"capacity":600`, `"capacity":0`, "channels[2].capacity"),
    ] {
      reply = meg.post("/systems", marshes.replace(good, bad))
      expect reply.status() == 400 and reply.text_at("field") == field
    }
  })
}
