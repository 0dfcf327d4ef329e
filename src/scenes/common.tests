// What the scenes share. A scene is a test that runs the real server, with main's `with_server`.
import json
import server/scenarios { Reply, TestClient, anonymous, as_user, kill, start }
import /src/roles { Role }

// The members.

pub fn try_log_in(name: Str, password: Str) -> Reply {
  anonymous().post("/login", json.object().put("name", name).put("password", password).finish())
}

pub fn log_in(name: Str) -> TestClient {
  as_user(name).with_login(try_log_in(name, "{name} password"))
}

pub fn new_member(name: Str, role: Role) -> Text {
  json.object().put("name", name).put("password", "{name} password").put("role", role.name).finish()
}

pub fn member(name: Str, role: Role) -> TestClient {
  expect log_in("root").post("/members", new_member(name, role)).status() == 201
  log_in(name)
}

// Adds an engineer, eve, and a board member, bob.
pub fn team() -> (TestClient, TestClient) { (member("eve", :engineer), member("bob", :board)) }

pub fn id_of(name: Str) -> Text { try_log_in(name, "{name} password").text_at("id") }

pub fn set_access(client: TestClient, id: Str, role: Role, disabled: Bool) -> Int {
  body = json.object().put("role", role.name).put("disabled", disabled).finish()
  client.put("/members/{id}", body).status()
}

// Starts the server again, with settings that add this admin.
pub fn restart_with_admin(name: Str) {
  kill()
  start(["ADMIN_NAME={name}", "ADMIN_PASSWORD={name} password"])
}

pub fn with_key(client: TestClient, key: Str) -> TestClient {
  client.with_header("idempotency-key", key)
}

// The spacecraft, and batches for them. Most scenes use the probe, and its batch `warmer`.

pub const probe_fields =
  `"upload_limit":2,"values":{"heater_on":5,"heater_off":10.5,"tx":1,"rx":1},`
    + `"rules":{"heater":"heater_on < heater_off","same-channel":"tx == rx"}`

pub const probe = `{"name":"probe-1",` + probe_fields + "}"
pub const probe_as_shown = `{"name":"probe-1","revision":1,` + probe_fields + "}"

pub fn revision_of_probe(revision: Int, upload_limit: Int) -> Text {
  "\{\"revision\":{revision},{probe_fields.replace(":2,", ":{upload_limit},")}\}"
}

// As `team`, once bob has declared the probe.
pub fn team_with_probe() -> (TestClient, TestClient) {
  (eve, bob) = team()
  expect bob.post("/spacecraft", probe).status() == 201
  (eve, bob)
}

pub const warmer = `{"title":"Warmer","values":{"heater_on":15,"tx":2,"rx":2,"heater_off":20}}`

pub const at_stopping_point: List<Text> = [
  `{"heater_on":5,"heater_off":10.5,"tx":1,"rx":1}`,
  `{"heater_on":15,"heater_off":20,"tx":1,"rx":1}`,
  `{"heater_on":15,"heater_off":20,"tx":2,"rx":2}`,
]

pub fn on_board(client: TestClient) -> Text { client.get("/spacecraft/probe-1").json_at("values") }

pub const long_probe = `{"name":"probe-1","upload_limit":1,"rules":{"cap":"x <= 5"},"values":{`
  + `"freq":2250000000.123456789,"trim":-1000000.000000001,"fine":100000.000000001,`
  + `"edge":"2250000000.123450000","gain":0.000000001,"x":1}}`

// Returns the spacecraft's name.
pub fn declare(board: TestClient, name: Str, limit: Int, values: Str, rules: Str) -> Text {
  body = "\{\"name\":\"{name}\",\"upload_limit\":{limit},\"values\":{values},\"rules\":{rules}\}"
  expect board.post("/spacecraft", body).status() == 201
  name
}

pub fn declare_heater(board: TestClient, limit: Int = 1) -> Text {
  declare(board, "heater", limit, `{"on":5,"off":10}`, `{"order":"on < off"}`)
}

// As `team`, once bob has declared the heater.
pub fn team_with_heater() -> (TestClient, TestClient) {
  (eve, bob) = team()
  _ = declare_heater(bob)
  (eve, bob)
}

pub const warming = `{"values":{"on":15,"off":20}}`

// `field` is one more member of its JSON, such as `"budget":5`.
pub fn warming_with(field: Str) -> Text { "{warming.trim_suffix("}")},{field}\}" }

// A heater whose band is so narrow that the warming needs temporary values.
pub fn declare_band(board: TestClient) -> Text {
  declare(board, "heater", 1, `{"on":5,"off":10}`, `{"band":"2 <= off - on <= 8"}`)
}

pub fn with_via(values: Str, via: Str) -> Text { "\{\"values\":{values},\"via\":{via}\}" }

pub const higher_band = `{"on":15,"off":20}`
pub const walked_band = with_via(higher_band, `{"on":[11],"off":[18,99,13,13,20]}`)

// The steps of a batch's life. A batch is known by its path.

pub fn batches_of(craft: Str) -> Text { "/spacecraft/{craft}/batches" }

pub fn submit(client: TestClient, body: Str = warmer, to: Str = "probe-1") -> Reply {
  client.post(batches_of(to), body)
}

// The path of the batch that a reply shows.
pub fn path_of(shown: Reply) -> Text { "/batches/{shown.text_at("id")}" }

// Submits a batch, and returns its path.
pub fn new_batch(client: TestClient, body: Str = warmer, to: Str = "probe-1") -> Text {
  path_of(submit(client, body, to))
}

pub fn approve(client: TestClient, batch: Str) -> Reply { client.post("{batch}/approve", "") }

pub fn reject(client: TestClient, batch: Str, reason: Str) -> Reply {
  client.post("{batch}/reject", json.object().put("reason", reason).finish())
}

pub fn report(client: TestClient, batch: Str, from: Int, to: Int) -> Reply {
  client.post("{batch}/progress", json.object().put("from", from).put("to", to).finish())
}

pub fn way_back_in_parts(client: TestClient, batch: Str, point: Int, limit: Int) -> Reply {
  client.get("{batch}/way-back/{point}?upload_limit={limit}")
}

pub fn close(client: TestClient, batch: Str, point: Int, keep_temporary: Bool? = none) -> Reply {
  var body = json.object().put("stopping_point", point)
  if keep_temporary is some(keep) { body = body.put("keep_temporary", keep) }
  client.post("{batch}/close", body.finish())
}

// Submits a batch, has it approved and reports it at a stopping point. Returns its path.
pub fn stopped_at(eve: TestClient, bob: TestClient, craft: Str, body: Str, point: Int) -> Text {
  path = new_batch(eve, body, to: craft)
  expect approve(bob, path).status() == 200 and report(eve, path, 0, point).status() == 200
  path
}

// The path of an approved batch that sends tx and rx, then a and b, and then x and y.
pub fn approve_radio(eve: TestClient, bob: TestClient) -> Text {
  values = `{"tx":1,"rx":1,"a":1,"b":1,"x":0,"y":0}`
  craft = declare(bob, "radio", 2, values, `{"same":"tx == rx","gain":"a == b"}`)
  stopped_at(eve, bob, craft, `{"values":{"tx":2,"rx":2,"a":2,"b":2,"x":1,"y":1}}`, 0)
}

// A refusal's status and code, such as "409 stale".
pub fn refusal(reply: Reply) -> Text { "{reply.status()} {reply.text_at("error")}" }
