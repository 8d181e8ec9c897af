// Describing a channel system.
import server/scenarios { anonymous, kill, start }
import ../main { with_server }
import ./setups { marshes }
import ./steps { log_in }

test "the manager describes a system, and it survives a crash" with scenarios {
  with_server(() => {
    expect anonymous().post("/systems", marshes).status() == 401
    meg = log_in("meg").with_header("idempotency-key", "k")
    created = meg.post("/systems", marshes)
    expect created.status() == 201 and created.text_at("channels.1.from") == "Main"

    kill()
    start([])
    id = created.text_at("id")
    expect meg.post("/systems", marshes).text_at("id") == id
    expect meg.get("/systems/{id}").body == created.body
    expect meg.get("/systems").int_at("items.size") == 1
  })
}

test "a bad description is refused, with the field at fault" with scenarios {
  with_server(() => {
    meg = log_in("meg")
    for (good, bad, field) in [
      (
        `"from":"Main","travel_minutes":360`,
        `"from":"Mian","travel_minutes":360`,
        "channels[2].from",
      ),
      (`,"wetland":"Reeds"`, "", "channels[1].wetland"),
      (`"loss_percent":10`, `"loss_percent":100`, "channels[0].loss_percent"),
      (`"travel_minutes":720`, `"travel_minutes":-1`, "channels[1].travel_minutes"),
      (`"capacity":600`, `"capacity":0`, "channels[2].capacity"),
    ] {
      reply = meg.post("/systems", marshes.replace(good, bad))
      expect reply.status() == 400 and reply.text_at("field") == field
    }
  })
}
