// These tests run the real server on a simulated network, disk and clock.
import json
import tasks
import server/scenarios { Reply, TestClient, anonymous, as_user, kill, start }

with scenarios

fn with_server(scene: fn()) {
  scenarios.run(main, settings: ["ADMIN_NAME=root", "ADMIN_PASSWORD=root password"], scene)
}

fn try_log_in(name: Str, password: Str) -> Reply {
  anonymous().post("/login", json.object().put("name", name).put("password", password).finish())
}

fn log_in(name: Str) -> TestClient {
  as_user(name).with_login(try_log_in(name, "{name} password"))
}

fn new_member(name: Str, role: Role) -> Text {
  json.object().put("name", name).put("password", "{name} password").put("role", role.name).finish()
}

fn member(name: Str, role: Role) -> TestClient {
  expect log_in("root").post("/members", new_member(name, role)).status() == 201
  log_in(name)
}

const heater = `"upload_limit":2,"values":{"heater_on":5,"heater_off":10.5,"tx":1,"rx":1},`
  + `"rules":{"heater":"heater_on < heater_off","same-channel":"tx == rx"}`

const probe = `{"name":"probe-1",` + heater + "}"
const probe_as_shown = `{"name":"probe-1","revision":1,` + heater + "}"

test "a spacecraft is declared once, and outlasts a kill" {
  with_server(() => {
    bea = member("bea", :board)
    expect anonymous().post("/spacecraft", probe).status() == 401
    declared = bea.post("/spacecraft", probe)
    expect declared.status() == 201 and declared.body == probe_as_shown

    kill()
    start([])
    expect bea.post("/spacecraft", probe).status() == 409
    expect bea.get("/spacecraft/probe-1").body == probe_as_shown
    expect bea.get("/spacecraft").body == `{"spacecraft":["probe-1"]}`
    expect bea.get("/spacecraft/probe-2").status() == 404
  })
}

test "a value is refused if it's repeated, out of range or would be rounded" {
  with_server(() => {
    bea = member("bea", :board)
    for bad in [`1,"heater_on":2`, "9000000001", "0.0000000001", `"five"`, "null"] {
      expect bea.post("/spacecraft", probe.replace(":5,", ":{bad},")).status() == 400
    }

    // A client whose own numbers are floats can send exact digits in quotes.
    expect bea.post("/spacecraft", probe.replace(":5,", `:"5",`)).body == probe_as_shown
  })
}

test "only an admin adds members, and only the board declares a spacecraft" {
  with_server(() => {
    (eve, bea) = (member("eve", :engineer), member("bea", :board))
    for client in [eve, bea] {
      expect client.post("/members", new_member("mal", :board)).status() == 403
    }

    expect eve.post("/spacecraft", probe).status() == 403
    expect eve.get("/members").text_at("members.2.role") == "board"
  })
}

test "a member who is demoted or disabled loses access at once" {
  with_server(() => {
    (root, bea) = (log_in("root"), member("bea", :board))
    path = "/members/{root.get("/members").text_at("members.1.id")}"
    expect bea.put(path, `{"role":"admin","disabled":false}`).status() == 403
    expect root.put(path, `{"role":"engineer","disabled":false}`).status() == 200
    expect bea.post("/spacecraft", probe).status() == 403
    expect root.put(path, `{"role":"board","disabled":true}`).status() == 200
    expect bea.post("/spacecraft", probe).status() == 401
    expect root.put(path, `{"role":"board","disabled":false}`).status() == 200
    expect log_in("bea").post("/spacecraft", probe).status() == 201
    expect root.put("/members/nobody", `{"role":"board","disabled":false}`).status() == 404
  })
}

test "a member can replace the password that the admin gave them" {
  with_server(() => {
    eve = member("eve", :engineer)
    change = `{"old_password":"eve password","password":"known only to her"}`
    expect eve.post("/password", change).status() == 200
    expect try_log_in("eve", "eve password").status() == 401
    expect try_log_in("eve", "known only to her").text_at("role") == "engineer"
  })
}

test "a rule that's unreadable, repeated or already broken is refused" {
  with_server(() => {
    bea = member("bea", :board)
    mistakes: List<(Text, Text)> = [
      ("tx = rx", "rule same-channel: expected <, <=, ==, !=, >= or >, at byte 4"),
      ("tx == rz", "rule same-channel: there's no parameter rz"),
      ("tx > rx", "the values break these rules: same-channel"),
    ]

    for (rule, message) in mistakes {
      reply = bea.post("/spacecraft", probe.replace("tx == rx", rule))
      expect reply.status() == 422 and reply.text_at("message") == message
    }

    expect bea.post("/spacecraft", probe.replace("same-channel", "heater")).status() == 400
  })
}

fn revision_of_probe(revision: Int, upload_limit: Int) -> Text {
  "\{\"revision\":{revision},{heater.replace(":2,", ":{upload_limit},")}\}"
}

test "of two revisions that are made from the same one, only one is saved" {
  with_server(() => {
    bea = member("bea", :board)
    _ = bea.post("/spacecraft", probe)
    path = "/spacecraft/probe-1"
    expect member("eve", :engineer).put(path, revision_of_probe(1, 3)).status() == 403
    statuses = simulate(only: [], () => {
      tasks.map_index(2, i => bea.put(path, revision_of_probe(1, 3 + i)).status())
    })

    expect statuses.has(200) and statuses.has(409)
    expect bea.get(path).int_at("upload_limit") == if statuses[0] == 200 { 3 } else { 4 }
  })
}
