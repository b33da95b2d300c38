import server/scenarios { anonymous, kill, start }
import ./scene { add_service, sign_up, successor, with_server }

with scenarios

test "only the successor registers a service" {
  with_server(() => {
    expect add_service(anonymous(), "fax").status() == 401
    expect add_service(sign_up("ann"), "fax").status() == 403
    expect add_service(successor(), "fax").status() == 201
  })
}

test "a name is used once, even after a crash" {
  with_server(() => {
    sam = successor()
    expect add_service(sam, "fax").status() == 201
    kill()
    start([])
    expect add_service(sam, "fax").text_at("error") == "name_taken"
  })
}

test "a bad name or interval is refused" {
  with_server(() => {
    sam = successor()
    for name in ["", "Fax", "a/b", "..", "a".repeat(101)] {
      expect add_service(sam, name).status() == 400
    }

    expect sam.post("/services", `{"name":"fax","check_in_seconds":0}`).status() == 400
    expect sam.post("/services", `{"name":"fax","check_in_seconds":3601}`).status() == 400
  })
}
