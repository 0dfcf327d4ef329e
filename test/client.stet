// What the scripts share: starting the built server, calling it, and the largest spacecraft.
import exec
import json { Json }
import settings
import tasks
import web

pub type Values = Map<Text, Int>

data Login is Json { name: Text, password: Text, role: Text? = none }
data Session is Json { token: Text }

pub data Spacecraft is Json {
  name: Text,
  upload_limit: Int,
  values: Values,
  rules: Map<Text, Text>,
}

pub data NewBatch is Json {
  values: Values,
  via: Map<Text, List<Int>>? = none,
  budget: Int = 250_000_000,
}

pub data Upload is Json { values: Values }
pub data WayBack is Json { uploads: List<Upload> }
pub data Obstruction is Json { reason: Text, rules: List<Text> }

pub data Listed is Json { id: Text }
pub data BatchList is Json { batches: List<Listed> }

pub data Batch is Json {
  id: Text,
  status: Text,
  uploads: List<Upload> = [],
  way_back: List<Upload> = [],
  obstruction: Obstruction? = none,
}

pub const count = 1_000
const password = "a long password"

pub fn check(holds: Bool, what: Str) {
  if not holds {
    Log.line("it isn't true that {what}")
    panic("a check failed")
  }
}

// Starts the server, and waits until it says that it's ready.
pub fn start(memory: Str, folder: Str = "data") -> exec.Child {
  program = settings.program("PROGRAM") else panic("PROGRAM isn't set")
  options = exec.Start {
    output: :pipe,
    error: :inherit,
    env: [
      exec.Variable { name: "ADMIN_NAME", value: "root" },
      exec.Variable { name: "ADMIN_PASSWORD", value: password },
      exec.Variable { name: "STET_MEMORY", value: memory },
      exec.Variable { name: "DATA", value: folder },
    ],
    overrides: exec.any_environment(),
  }

  :started(server) = exec.start(program, options) else panic("the server didn't start")
  if Exec.stream(server, :output)?.next() is none { panic("the server didn't start") }
  server
}

pub fn log_in(name: Str) -> web.Client {
  url = settings.url("URL") else panic("URL isn't set")
  var client = web.Client { site: web.site(url), timeout: 120s }
  session = client.post_json<Session>("/login", json.encode(Login { name, password }))
  client.auth = web.bearer_from_secret(copy session.token, url)
  client
}

pub fn add_member(name: Str, role: Str) -> web.Client {
  _ = log_in("root").post_json<json.RawJson>("/members", json.encode(Login {
    name,
    password,
    role,
  }))

  log_in(name)
}

// Each name is as long as it may be.
pub fn parameter(i: Int) -> Text { "p{i.zero_pad(63)}" }

pub fn values_by(value: fn(Int) -> Int) -> Values {
  Map.of_pairs(List.filled_by(count, i => (parameter(i), value(i))))
}

// The body that declares a spacecraft.
pub fn declaration(name: Str, upload_limit: Int, values: Values, texts: [Text]) -> Text {
  rules = Map.of_pairs(List.filled_by(texts.size, i => ("r{i}", copy texts[i])))
  json.encode(Spacecraft { name, upload_limit, values, rules })
}

pub fn declare(board: web.Client, name: Str, upload_limit: Int, values: Values, texts: [Text]) {
  _ = board.post_json<Upload>("/spacecraft", declaration(name, upload_limit, values, texts))
}

pub fn submit(
  engineer: web.Client,
  name: Str,
  values: Values,
  via: Map<Text, List<Int>>? = none,
) -> Batch {
  began = Clock.monotonic()
  batch =
    engineer.post_json<Batch>("/spacecraft/{name}/batches", json.encode(NewBatch { values, via }))
  Console.print("{name}: {batch.status} in {Clock.monotonic() - began}")
  batch
}

// Each of 1,000 thresholds stays below the next 25, which takes almost 50,000 terms. Only one order
// is safe for sending them one at a time.
pub fn ladder_rules() -> List<Text> {
  var rules = List<Text>()
  for i in 0..count {
    for j in i + 1..min(i + 26, count) { rules.push("{parameter(i)} < {parameter(j)}") }
  }

  rules
}

pub fn approve_ladder(
  engineer: web.Client,
  board: web.Client,
  name: Str,
  upload_limit: Int,
) -> Batch {
  declare(board, name, upload_limit, low_ladder(), ladder_rules())
  id = submit(engineer, name, high_ladder()).id
  board.post_json<Batch>("/batches/{id}/approve", "\{\}")
}

pub fn low_ladder() -> Values { values_by(i => i) }

pub fn high_ladder() -> Values { values_by(i => 8_000_000_000 + i) }

pub fn post(client: web.Client, path: Url, body: Str) -> Int? {
  client.send(path, web.Request { method: "POST", body: :json(body) }).status()
}

pub fn post_with_key(client: web.Client, path: Url, body: Str) -> Int? {
  headers = [("idempotency-key", "{Random.below(1 << 60)}"[..])]
  client.send(path, web.Request { method: "POST", headers, body: :json(body) }).status()
}

// A new server with the least memory that README.md allows for the largest spacecraft, and a batch
// that's open on one of those. `batch` is its id.
pub data Mission { server: exec.Child, bob: web.Client, eve: web.Client, batch: Text }

pub fn Mission.new(folder: Str, upload_limit: Int = 1) -> Mission {
  server = start("400M", folder)
  (bob, eve) = (add_member("bob", "board"), add_member("eve", "engineer"))
  batch = approve_ladder(eve, bob, "big", upload_limit).id
  Mission { server, bob, eve, batch }
}

pub fn report(engineer: web.Client, id: Str, from: Int, to: Int) {
  body = json.object().put("from", from).put("to", to).finish()
  check(post(engineer, "/batches/{id}/progress", body) == 200, "a report is taken")
}

pub fn close(board: web.Client, id: Str) {
  status = post(board, "/batches/{id}/close", `{"stopping_point":0}`)
  check(status == 200, "the first close is taken")
  check(board.get_json<Batch>("/batches/{id}").status == "closed", "the batch is then closed")
}

pub fn stop(server: exec.Child) {
  check(exec.stop(server, :term, 10s) is :exited(0), "the server stops cleanly")
}

// Declares `capped`, whose rules keep x to 5, or to 8 after the first 5,000. A batch is saved with
// the names of the rules that it breaks, which are as long as they may be.
pub fn declare_capped(board: web.Client, rule_count: Size) {
  rules = Map.of_pairs(
    List.filled_by(rule_count, i => (parameter(i), "x <= {if i < 5_000 { 5 } else { 8 }}"))
  )
  craft = Spacecraft { name: "capped", upload_limit: 1, values: Map.of_pairs([("x", 0)]), rules }
  _ = board.post_json<Upload>("/spacecraft", json.encode(craft))
}

pub fn submit_blocked(engineer: web.Client, x: Int = 9) -> Int? {
  body = json.encode(NewBatch { values: Map.of_pairs([("x", x)]) })
  post(engineer, "/spacecraft/capped/batches", body)
}

pub fn submit_until_full(engineer: web.Client) {
  var status = submit_blocked(engineer)
  while status == 201 { status = submit_blocked(engineer) }
  check(status == 507, "submissions end by being refused for want of room")
}

pub fn fill_with_batches(mission: Mission) {
  declare_capped(mission.bob, rule_count: 5_000)
  submit_until_full(mission.eve)
}

// Each client sends its request again as soon as it gets a reply, for this long. Returns the
// statuses.
pub fn flood<E: Copy + Owned>(
  clients: Size,
  span: Duration,
  send: concurrent fn() -> Int? fails E,
) -> List<Int?> {
  end = Clock.monotonic() + span
  tasks
    .map_index(clients, _ => {
      var statuses = List<Int?>()
      while Clock.monotonic() < end { statuses.push(send()) }
      statuses
    })
    .flatten()
}

// Reports from 0 to 1 and back, twenty times in all.
pub fn report_often(mission: Mission, pause: Duration) {
  for i in 0..20 {
    _ = tasks.sleep(pause)
    report(mission.eve, mission.batch, i % 2, 1 - i % 2)
  }
}

pub fn batches_on(client: web.Client, name: Str) -> List<Listed> {
  client.get_json<BatchList>("/spacecraft/{name}/batches?limit=200").batches
}
