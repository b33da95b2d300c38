import server/scenarios { anonymous }
import ./scene { add_service, sign_up, status_of, successor, with_server }

with scenarios

test "logging out ends a session, and leaves that colleague's objection" {
  with_server(() => {
    (sam, ann) = (successor(), sign_up("ann"))
    _ = add_service(sam, "fax")
    expect ann.post("/services/fax/objections", `{}`).status() == 201
    expect ann.post("/logout", "").status() == 204
    expect ann.get("/services").status() == 401
    expect status_of(sam, "fax") == "held"
  })
}

test "a stranger can't log in or join under a colleague's name" {
  with_server(() => {
    _ = sign_up("ann")
    guess = `{"name":"ann","password":"a wrong password"}`
    expect anonymous().post("/login", guess).status() == 401
    expect anonymous().post("/join", guess).status() == 409
  })
}
