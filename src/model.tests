// A plain model of one spacecraft and its batches, written from SPEC.md and NOTES.md. It uses none
// of the server's code, and its values are whole numbers.
import json { Json }
import random { Rng }
import runtime
import server/scenarios { Reply, TestClient }

type Settings = Map<Text, Int>

const parameters: List<Text> = ["on", "off", "tx", "rx"]

table Rule  | text: Str {
  heater    | "on < off"
  channel   | "tx == rx"
  power     | "off + tx <= 6"
  interlock | "if rx > 1 then on >= 1"
}

fn Rule.holds(self, settings: Settings) -> Bool {
  match self {
    :heater => settings["on"] < settings["off"]
    :channel => settings["tx"] == settings["rx"]
    :power => settings["off"] + settings["tx"] <= 6
    :interlock => settings["rx"] <= 1 or settings["on"] >= 1
  }
}

fn broken(rules: [Rule], settings: Settings) -> List<Text> {
  rules.filter(rule => not rule.holds(settings)).map(rule => copy rule.name)
}

fn with_upload(take settings: Settings, upload: Settings) -> Settings {
  for name, value in upload { settings[name] = value }
  settings
}

// Tries every upload that fits, and then every way on from there.
fn can_reach(rules: [Rule], limit: Int, from: Settings, to: Settings) -> Bool {
  left = parameters.filter(name => from[name] != to[name])
  if left.is_empty() { return true }
  for chosen in 1..1 << left.size {
    var upload: Settings = Map()
    for i, name in left {
      if ((chosen >> i) & 1) == 1 { upload[name] = to[name] }
    }

    next = with_upload(from, upload)
    if upload.size <= limit
        and broken(rules, next).is_empty()
        and can_reach(rules, limit, next, to) {
      return true
    }
  }

  false
}

// These often break a rule, but not so often that little else happens.
fn random_settings(edit rng: Rng) -> Settings {
  (on, tx) = (rng.below(3), rng.below(4))
  rx = if rng.below(8) == 0 { rng.below(4) } else { tx }
  Map.of_pairs([("on", on), ("off", 1 + rng.below(4)), ("tx", tx), ("rx", rx)])
}

// What's sent and received.
data Declaration is Json {
  name: Text?,
  revision: Int?,
  upload_limit: Int,
  values: Settings,
  rules: Map<Text, Text>,
}

data NewBatch is Json { values: Settings }
data Upload is Json { from: Int, to: Int, values: Settings }
data Obstruction is Json { reason: Text, rules: List<Text> }

data Shown is Json {
  uploads: List<Upload> = [],
  way_back: List<Upload>? = none,
  obstruction: Obstruction? = none,
}

fn read<T: Json + Owned>(reply: Reply) -> T {
  json.decode<T>(reply.body) catch _ { panic("a reply is readable") }
}

data Craft { upload_limit: Int, values: Settings, rules: List<Rule> }

fn Craft.declaration(self, name: Text?, revision: Int?) -> Declaration {
  rules = Map.of(@rules, rule => (copy rule.name, copy rule.text))
  Declaration { name, revision, upload_limit: @upload_limit, values: @values, rules }
}

// Sends the uploads to a spacecraft that has `start`, and returns its values at each stopping
// point.
fn Craft.follow(self, start: Settings, uploads: [Upload]) -> List<Settings> {
  var stops: List<Settings> = [start]
  for sent, upload in uploads {
    stops.push(with_upload(stops[sent], upload.values))
    expect 1 <= upload.values.size <= @upload_limit and broken(@rules, stops[sent + 1]).is_empty()
  }

  stops
}

type Status = blocked | proposed | stale | rejected | approved | closed

data Batch { path: Text, author: Size, status: Status, stops: List<Settings>, point: Int = 0 }

// `people[0]` is an engineer, and the others are on the board.
pub type Mission {
  people: List<TestClient>,
  rng: Rng,
  craft: Craft,
  revision: Int = 1,
  batches: List<Batch> = [],
}

const craft_path = "/spacecraft/probe"

pub fn Mission.new(take people: List<TestClient>, seed: Int) -> Mission {
  values: Settings = Map.of_pairs([("on", 1), ("off", 2), ("tx", 0), ("rx", 0)])
  craft = Craft { upload_limit: 2, values, rules: copy Rule.all }
  expect people[1].post("/spacecraft", json.encode(craft.declaration("probe", none))).status()
    == 201
  Mission { people, rng: random.new(seed), craft }
}

// Someone sends a request, which has to get the status that the model gives.
pub fn Mission.take_step(edit self) {
  (who, action) = (@rng.below(@people.size), @rng.below(12))
  if action == 0 { return @revise(who) }
  if action <= 3 or @batches.is_empty() { return @submit(who) }

  // It's usually about the batch that's likeliest to move on.
  likeliest = @open_batch() else @batches.find_last_where(batch => batch.status == :proposed)
  at = if likeliest is some(batch) and @rng.below(4) > 0 {
    batch
  } else {
    @rng.below(@batches.size)
  }

  match action {
    4 => if @rng.below(2) == 0 { @withdraw(who, at) } else { @reject(who, at) }
    5..=7 => @approve(who, at)
    8..=9 => @report(who, at)
    else => @close(who, at)
  }
}

fn Mission.open_batch(self) -> Size? { @batches.find_where(batch => batch.status == :approved) }

fn Mission.move_to(edit self, take craft: Craft) {
  @craft = craft
  @revision += 1
  for edit batch in @batches {
    if batch.status == :proposed { batch.status = :stale }
  }
}

// The rules are in any order, as the members of a JSON object may be.
fn Mission.random_craft(edit self) -> Craft {
  var craft = copy @craft
  if @rng.below(4) > 0 {
    craft.rules.clear()
    for rule in Rule.all {
      if @rng.below(4) > 0 { craft.rules.push(rule) }
    }

    if @rng.below(2) == 0 { craft.values = random_settings(edit @rng) }
    craft.upload_limit = 1 + @rng.below(2)
  }

  @rng.shuffle(edit craft.rules)
  craft
}

fn Mission.revise(edit self, who: Size) {
  craft = @random_craft()
  seen = if @rng.below(5) == 0 { @revision - 1 } else { @revision }
  status = @people[who].put(craft_path, json.encode(craft.declaration(none, seen))).status()
  if who == 0 {
    expect status == 403
  } else if not broken(craft.rules, craft.values).is_empty() {
    expect status == 422
  } else if @open_batch() is not none or seen != @revision {
    expect status == 409
  } else {
    expect status == 200
    if craft.declaration(none, none) != @craft.declaration(none, none) { @move_to(craft) }
  }
}

fn Mission.submit(edit self, who: Size) {
  var asked = random_settings(edit @rng)
  if @rng.below(3) == 0 { _ = asked.swap_remove(parameters[@rng.below(4)]) }
  reply = @people[who].post("{craft_path}/batches", json.encode(NewBatch { values: asked }))
  Craft { upload_limit, values, rules } = @craft
  end = with_upload(values, asked)
  expect reply.status()
    == if @open_batch() is not none { 409 } else if end == values { 422 } else { 201 }
  if reply.status() != 201 { return }

  shown = read<Shown>(reply)
  stops = @craft.follow(values, shown.uploads)
  is_possible = can_reach(rules, upload_limit, values, end)
  if is_possible {
    expect stops.last() == end
  } else if broken(rules, end).is_empty() {
    expect shown.obstruction is some(Obstruction { reason: "impossible", rules: named })
      and not can_reach(rules.filter(rule => named.has(rule.name)), upload_limit, values, end)
  } else {
    expect shown.obstruction == Obstruction { reason: "breaks_rules", rules: broken(rules, end) }
  }

  status: Status = if is_possible { :proposed } else { :blocked }
  @batches.push(Batch { path: "/batches/{reply.text_at("id")}", author: who, status, stops })
}

// Sends a request whose answer depends neither on whether the store is full, nor on a new key.
fn Mission.send_even_if_full(edit self, who: Size, method: Str, path: Str, body: Str = "") -> Int {
  var client = copy @people[who]
  if @rng.below(3) > 0 {
    client = client.with_header("idempotency-key", "{@rng.below(1 << 60)}")
  }

  runtime.simulate_memory_shortage(@rng.below(2) == 0)
  status = client.call(method, path, body).status()
  runtime.simulate_memory_shortage(false)
  status
}

fn Mission.withdraw(edit self, who: Size, at: Size) {
  batch = @batches[at]
  status = @send_even_if_full(who, "DELETE", batch.path)
  is_undecided = batch.status is :blocked | :proposed | :stale
  may_remove = who == batch.author or (who != 0 and batch.status == :blocked)
  expect status == if not may_remove { 403 } else if is_undecided { 204 } else { 409 }
  if status == 204 { _ = @batches.remove(at) }
}

fn Mission.reject(edit self, who: Size, at: Size) {
  batch = @batches[at]
  status = @people[who].post("{batch.path}/reject", `{"reason":"No"}`).status()
  expect status
    == if who == 0 { 403 } else if batch.status is :proposed | :stale { 200 } else { 409 }
  if status == 200 { @batches[at].status = :rejected }
}

fn Mission.approve(edit self, who: Size, at: Size) {
  batch = @batches[at]
  status = @people[who].post("{batch.path}/approve", "").status()
  if who == 0 or (who == batch.author and batch.status is :proposed | :stale) {
    expect status == 403
  } else {
    expect status == if batch.status == :proposed and @open_batch() is none { 200 } else { 409 }
  }

  if status == 200 { @batches[at].status = :approved }
}

// Where a caller believes that the spacecraft is, which is sometimes wrong.
fn Mission.believed_point(edit self, at: Size) -> Int {
  if @rng.below(5) == 0 { @rng.below(3) } else { @batches[at].point }
}

fn Mission.report(edit self, who: Size, at: Size) {
  (from, to) = (@believed_point(at), @rng.below(@batches[at].stops.size + 1))
  batch = @batches[at]
  body = json.object().put("from", from).put("to", to).finish()
  status = @send_even_if_full(who, "POST", "{batch.path}/progress", body)
  is_there = batch.status == :approved and from == batch.point
  expect status == if not is_there { 409 } else if to < batch.stops.size { 200 } else { 422 }
  if status == 200 { @batches[at].point = to }
}

fn Mission.close(edit self, who: Size, at: Size) {
  point = @believed_point(at)
  batch = @batches[at]
  body = json.object().put("stopping_point", point).finish()
  status = @send_even_if_full(who, "POST", "{batch.path}/close", body)
  is_there = batch.status == :approved and point == batch.point
  expect status == if who == 0 { 403 } else if is_there { 200 } else { 409 }
  if status != 200 { return }
  @move_to(Craft { ..@craft, values: batch.stops[point] })
  @batches[at].status = :closed
}

// The server shows what the model has, and every way back from the open batch works.
pub fn Mission.compare(self) {
  client = @people[0]
  listed = client.get("{craft_path}/batches?limit=200")
  expect listed.int_at("batches.size") == @batches.size
  for age, batch in @batches.reversed() {
    expect listed.text_at("batches.{age}.status") == batch.status.name
  }

  var expected = @craft.declaration("probe", @revision)
  if @open_batch() is some(at) {
    batch = @batches[at]
    expected.values = batch.stops[batch.point]
    whole_way = read<Shown>(client.get(batch.path)).way_back else []
    for point, stop in batch.stops {
      back = read<Shown>(client.get("{batch.path}/way-back/{point}")).uploads
      expect @craft.follow(stop, back).last() == @craft.values
      expect back == whole_way.filter(upload => upload.from <= point)
    }
  }

  expect read<Declaration>(client.get(craft_path)) == expected
}
