// These tests run the real server on a simulated network, disk and clock.
import json
import server/scenarios { Reply, TestClient, anonymous, as_user, kill, start }

with scenarios

fn with_server(scene: fn()) {
  scenarios.run(main, settings: ["ADMIN_NAME=root", "ADMIN_PASSWORD=root password"], scene)
}

fn try_log_in(name: Str, password: Str) -> Reply {
  anonymous().post("/login", json.object().put("name", name).put("password", password).finish())
}

fn log_in(name: Str) -> TestClient {
  as_user(name).with_login(try_log_in(name, "{name} password"))
}

fn new_member(name: Str, role: Role) -> Text {
  json.object().put("name", name).put("password", "{name} password").put("role", role.name).finish()
}

fn member(name: Str, role: Role) -> TestClient {
  expect log_in("root").post("/members", new_member(name, role)).status() == 201
  log_in(name)
}

const probe = `{"name":"probe-1","upload_limit":2,"values":{"heater_on":5,"heater_off":10.5}}`

test "a spacecraft is declared once, and outlasts a kill" {
  with_server(() => {
    bea = member("bea", :board)
    expect anonymous().post("/spacecraft", probe).status() == 401
    declared = bea.post("/spacecraft", probe)
    expect declared.status() == 201 and declared.body == probe

    kill()
    start([])
    expect bea.post("/spacecraft", probe).status() == 409
  })
}

test "a value is refused if it's repeated, out of range or would be rounded" {
  with_server(() => {
    bea = member("bea", :board)
    for bad in [`1,"heater_on":2`, "9000000001", "0.0000000001", `"five"`, "null"] {
      expect bea.post("/spacecraft", probe.replace(":5,", ":{bad},")).status() == 400
    }

    // A client whose own numbers are floats can send exact digits in quotes.
    expect bea.post("/spacecraft", probe.replace(":5,", `:"5",`)).body == probe
  })
}

test "only an admin adds members, and only the board declares a spacecraft" {
  with_server(() => {
    (eve, bea) = (member("eve", :engineer), member("bea", :board))
    for client in [eve, bea] {
      expect client.post("/members", new_member("mal", :board)).status() == 403
    }

    expect eve.post("/spacecraft", probe).status() == 403
    expect eve.get("/members").text_at("members.2.role") == "board"
  })
}

test "a member who is demoted or disabled loses access at once" {
  with_server(() => {
    (root, bea) = (log_in("root"), member("bea", :board))
    path = "/members/{root.get("/members").text_at("members.1.id")}"
    expect bea.put(path, `{"role":"admin","disabled":false}`).status() == 403
    expect root.put(path, `{"role":"engineer","disabled":false}`).status() == 200
    expect bea.post("/spacecraft", probe).status() == 403
    expect root.put(path, `{"role":"board","disabled":true}`).status() == 200
    expect bea.post("/spacecraft", probe).status() == 401
    expect root.put(path, `{"role":"board","disabled":false}`).status() == 200
    expect log_in("bea").post("/spacecraft", probe).status() == 201
    expect root.put("/members/nobody", `{"role":"board","disabled":false}`).status() == 404
  })
}

test "a member can replace the password that the admin gave them" {
  with_server(() => {
    eve = member("eve", :engineer)
    change = `{"old_password":"eve password","password":"known only to her"}`
    expect eve.post("/password", change).status() == 200
    expect try_log_in("eve", "eve password").status() == 401
    expect try_log_in("eve", "known only to her").text_at("role") == "engineer"
  })
}
