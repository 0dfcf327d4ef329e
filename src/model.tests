// A plain model of one spacecraft and its batches, written from SPEC.md and NOTES.md. It uses none
// of the server's code, and its values are whole numbers.
import json { Json }
import random { Rng }
import runtime
import server/scenarios { Reply, TestClient }

type Settings = Map<Text, Int>

const parameters: List<Text> = ["on", "off", "tx", "rx"]

table Rule  | text: Str {
  heater    | "on < off"
  channel   | "tx == rx"
  power     | "off + tx <= 6"
  interlock | "if rx > 1 then on >= 1"
  band      | "off - on <= 2"
}

fn Rule.holds(self, settings: Settings) -> Bool {
  match self {
    :heater => settings["on"] < settings["off"]
    :channel => settings["tx"] == settings["rx"]
    :power => settings["off"] + settings["tx"] <= 6
    :interlock => settings["rx"] <= 1 or settings["on"] >= 1
    :band => settings["off"] - settings["on"] <= 2
  }
}

fn broken(rules: [Rule], settings: Settings) -> List<Text> {
  rules.filter(rule => not rule.holds(settings)).map(rule => copy rule.name)
}

fn with_upload(take settings: Settings, upload: Settings) -> Settings {
  for name, value in upload { settings[name] = value }
  settings
}

// Each parameter that may take a detour, with its temporary values.
type Via = Map<Text, List<Int>>

fn temporary_in(settings: Settings, via: Via) -> Settings {
  settings.filter((name, value) => via.get(name) is some(temporary) and temporary.has(value))
}

// Tries every upload that fits, from every point that it reaches.
fn can_reach(rules: [Rule], limit: Int, from: Settings, to: Settings, via: Via) -> Bool {
  var reached: List<Settings> = [from], at = 0
  while at < reached.size {
    var uploads: List<Settings> = [Map()]
    for name in parameters {
      var choices: List<Int> = [to[name]]
      if via.get(name) is some(temporary) { choices += temporary + [from[name]] }
      uploads += uploads.filter(upload => upload.size < limit).flat_map(upload => {
        choices.map(value => with_upload(upload, Map.of_pairs([(copy name, value)])))
      })
    }

    for upload in uploads {
      next = with_upload(reached[at], upload)
      if broken(rules, next).is_empty() { reached.push_unique(next) }
    }

    at += 1
  }

  reached.has(to)
}

// These often break a rule, but not so often that little else happens.
fn random_settings(edit rng: Rng) -> Settings {
  (on, tx) = (rng.below(3), rng.below(4))
  rx = if rng.below(8) == 0 { rng.below(4) } else { tx }
  Map.of_pairs([("on", on), ("off", 1 + rng.below(4)), ("tx", tx), ("rx", rx)])
}

// What's sent and received.
data Declaration is Json {
  name: Text?,
  revision: Int?,
  upload_limit: Int,
  values: Settings,
  rules: Map<Text, Text>,
}

data Steps { step: Int }
type Offer = list(List<Int>) | steps(Steps)
Offer is Json { tag = :untagged }

data NewBatch is Json { values: Settings, via: Map<Text, Offer>? }

data Upload is Json {
  from: Int,
  to: Int,
  part: Int?,
  parts: Int?,
  values: Settings,
  temporary: List<Text>?,
}

data Obstruction is Json { reason: Text, rules: List<Text> }

data Shown is Json {
  uploads: List<Upload> = [],
  way_back: List<Upload>? = none,
  obstruction: Obstruction? = none,
  via: Via? = none,
  temporary_on_board: Settings? = none,
}

fn unless_empty<V: Copy + Owned>(take map: Map<Text, V>) -> Map<Text, V>? {
  if map.is_empty() { none } else { map }
}

fn read<T: Json + Owned>(reply: Reply) -> T {
  json.decode<T>(reply.body) catch _ { panic("a reply is readable") }
}

data Craft { upload_limit: Int, values: Settings, rules: List<Rule> }

fn Craft.declaration(self, name: Text?, revision: Int?) -> Declaration {
  rules = Map.of(@rules, rule => (copy rule.name, copy rule.text))
  Declaration { name, revision, upload_limit: @upload_limit, values: @values, rules }
}

// Sends the uploads to a spacecraft that has `start`, and returns its values at each stopping
// point.
fn Craft.follow(self, start: Settings, uploads: [Upload], via: Via) -> List<Settings> {
  var stops: List<Settings> = [start]
  for sent, upload in uploads {
    next = with_upload(stops[sent], upload.values)
    expect not stops.has(next) and upload.values.all((name, value) => stops[sent][name] != value)
    expect upload.temporary
      == unless_empty(temporary_in(upload.values, via)).map(it => it.keys().sorted())
    stops.push(next)
    expect 1 <= upload.values.size <= @upload_limit and broken(@rules, stops[sent + 1]).is_empty()
  }

  stops
}

type Status = blocked | proposed | stale | rejected | approved | closed

data Batch {
  path: Text,
  author: Size,
  status: Status,
  stops: List<Settings>,
  via: Via,
  point: Int = 0,
}

fn Batch.temporary_on_board(self) -> Settings? { unless_empty(temporary_in(@stops[@point], @via)) }

// `people[0]` is an engineer, and the others are on the board. A mission that `walks` has a narrow
// band for its heater, which its batches move a long way, mostly with `via`.
pub type Mission {
  walks: Bool,
  people: List<TestClient>,
  rng: Rng,
  craft: Craft,
  revision: Int = 1,
  batches: List<Batch> = [],
}

const craft_path = "/spacecraft/probe"

pub fn Mission.new(take people: List<TestClient>, seed: Int, walks: Bool) -> Mission {
  values: Settings = Map.of_pairs([("on", 1), ("off", 2), ("tx", 0), ("rx", 0)])
  craft = Craft { upload_limit: if walks { 1 } else { 2 }, values, rules: rules_of(walks) }
  expect people[1].post("/spacecraft", json.encode(craft.declaration("probe", none))).status()
    == 201
  Mission { walks, people, rng: random.new(seed), craft }
}

fn rules_of(walks: Bool) -> List<Rule> { Rule.all.filter(rule => walks or rule != :band) }

// Someone sends a request, which has to get the status that the model gives.
pub fn Mission.take_step(edit self) {
  (who, action) = (@rng.below(@people.size), @rng.below(12))
  if action == 0 { return @revise(who) }
  if action <= 3 or @batches.is_empty() { return @submit(who) }

  // It's usually about the batch that's likeliest to move on.
  likeliest = @open_batch() else @batches.find_last_where(batch => batch.status == :proposed)
  at = if likeliest is some(batch) and @rng.below(4) > 0 {
    batch
  } else {
    @rng.below(@batches.size)
  }

  match action {
    4 => if @rng.below(2) == 0 { @withdraw(who, at) } else { @reject(who, at) }
    5..=7 => @approve(who, at)
    8..=9 => @report(who, at)
    else => @close(who, at)
  }
}

fn Mission.open_batch(self) -> Size? { @batches.find_where(batch => batch.status == :approved) }

fn Mission.move_to(edit self, take craft: Craft) {
  @craft = craft
  @revision += 1
  for edit batch in @batches {
    if batch.status == :proposed { batch.status = :stale }
  }
}

// The rules are in any order, as the members of a JSON object may be.
fn Mission.random_craft(edit self) -> Craft {
  var craft = copy @craft
  if @rng.below(4) > 0 {
    craft.rules.clear()
    for rule in rules_of(@walks) {
      if @rng.below(4) > 0 { craft.rules.push(rule) }
    }

    if @rng.below(2) == 0 { craft.values = random_settings(edit @rng) }
    craft.upload_limit = 1 + @rng.below(2)
  }

  @rng.shuffle(edit craft.rules)
  craft
}

fn Mission.revise(edit self, who: Size) {
  craft = @random_craft()
  seen = if @rng.below(5) == 0 { @revision - 1 } else { @revision }
  status = @people[who].put(craft_path, json.encode(craft.declaration(none, seen))).status()
  if who == 0 {
    expect status == 403
  } else if not broken(craft.rules, craft.values).is_empty() {
    expect status == 422
  } else if @open_batch() is not none or seen != @revision {
    expect status == 409
  } else {
    expect status == 200
    if craft.declaration(none, none) != @craft.declaration(none, none) { @move_to(craft) }
  }
}

fn Mission.random_batch(edit self) -> NewBatch {
  var asked = random_settings(edit @rng)
  if @rng.below(3) == 0 { _ = asked.swap_remove(parameters[@rng.below(4)]) }
  if not @walks or @rng.below(5) == 0 { return NewBatch { values: asked, via: none } }

  on = @rng.below(5)
  var offers = Map<Text, Offer>()
  for name in parameters {
    is_heater = name is "on" | "off"
    if is_heater and @rng.below(2) == 0 {
      offers[name] = :steps(Steps { step: [1, 1, 1, 1, 2, 0][@rng.below(6)] })
    } else if is_heater or @rng.below(4) == 0 {
      offers[name] = :list(List.filled_by(@rng.below(12), _ => @rng.below(6)))
    }
  }

  NewBatch { values: Map.of_pairs([("on", on), ("off", on + 1 + @rng.below(2))]), via: offers }
}

// Returns none if the offers are refused.
fn temporary_values(offers: Map<Text, Offer>, start: Settings, end: Settings) -> Via? {
  var via: Via = Map()
  for name, offer in offers {
    (from, to) = (start[name], end[name])
    var offered = List<Int>()
    match offer {
      :list(listed) => if listed.is_empty() { return none } else { offered = listed }
      :steps(Steps { step }) => {
        if step <= 0 or from == to { return none }
        for gone in step..(to - from).abs() by step {
          offered.push(from + gone * (to - from).sign())
        }
      }
    }

    via[name] = Set.of(offered).keys().filter(value => value != from and value != to).sorted()
  }

  via
}

fn Mission.submit(edit self, who: Size) {
  new = @random_batch()
  reply = @people[who].post("{craft_path}/batches", json.encode(new))
  Craft { upload_limit, values, rules } = @craft
  end = with_upload(values, new.values)
  offered = temporary_values(new.via else Map(), values, end)
  expect reply.status()
    == if @open_batch() is not none {
      409
    } else if end == values or offered is none {
      422
    } else {
      201
    }

  if reply.status() != 201 { return }

  (shown, via) = (read<Shown>(reply), offered else panic("it was accepted"))
  expect shown.via == unless_empty(via)
  stops = @craft.follow(values, shown.uploads, via)
  is_possible = can_reach(rules, upload_limit, values, end, via)
  if is_possible {
    expect stops.last() == end
    @craft.check_detours(shown.uploads, end, via)
  } else if broken(rules, end).is_empty() {
    expect shown.obstruction is some(Obstruction { reason: "impossible", rules: named })
      and not can_reach(rules.filter(rule => named.has(rule.name)), upload_limit, values, end, via)
  } else {
    expect shown.obstruction == Obstruction { reason: "breaks_rules", rules: broken(rules, end) }
  }

  status: Status = if is_possible { :proposed } else { :blocked }
  @batches.push(Batch { path: "/batches/{reply.text_at("id")}", author: who, status, stops, via })
}

// The uploads only carry what was offered, and each of their detours is needed.
fn Craft.check_detours(self, uploads: [Upload], end: Settings, via: Via) {
  for upload in uploads {
    for name, value in upload.values {
      expect value == end[name]
        or (via.has(name) and (value == @values[name] or via[name].has(value)))
    }
  }

  taken = via.filter((name, _) => uploads.count(upload => upload.values.has(name)) > 1)
  for dropped, _ in taken {
    expect not can_reach(
      @rules,
      @upload_limit,
      @values,
      end,
      taken.filter((name, _) => name != dropped),
    )
  }
}

// Sends a request whose answer depends neither on whether the store is full, nor on a new key.
fn Mission.send_even_if_full(edit self, who: Size, method: Str, path: Str, body: Str = "") -> Int {
  var client = copy @people[who]
  if @rng.below(3) > 0 {
    client = client.with_header("idempotency-key", "{@rng.below(1 << 60)}")
  }

  runtime.simulate_memory_shortage(@rng.below(2) == 0)
  status = client.call(method, path, body).status()
  runtime.simulate_memory_shortage(false)
  status
}

fn Mission.withdraw(edit self, who: Size, at: Size) {
  batch = @batches[at]
  status = @send_even_if_full(who, "DELETE", batch.path)
  is_undecided = batch.status is :blocked | :proposed | :stale
  may_remove = who == batch.author or (who != 0 and batch.status == :blocked)
  expect status == if not may_remove { 403 } else if is_undecided { 204 } else { 409 }
  if status == 204 { _ = @batches.remove(at) }
}

fn Mission.reject(edit self, who: Size, at: Size) {
  batch = @batches[at]
  status = @people[who].post("{batch.path}/reject", `{"reason":"No"}`).status()
  expect status
    == if who == 0 { 403 } else if batch.status is :proposed | :stale { 200 } else { 409 }
  if status == 200 { @batches[at].status = :rejected }
}

fn Mission.approve(edit self, who: Size, at: Size) {
  batch = @batches[at]
  status = @people[who].post("{batch.path}/approve", "").status()
  if who == 0 or (who == batch.author and batch.status is :proposed | :stale) {
    expect status == 403
  } else {
    expect status == if batch.status == :proposed and @open_batch() is none { 200 } else { 409 }
  }

  if status == 200 { @batches[at].status = :approved }
}

// Where a caller believes that the spacecraft is, which is sometimes wrong.
fn Mission.believed_point(edit self, at: Size) -> Int {
  if @rng.below(5) == 0 { @rng.below(3) } else { @batches[at].point }
}

fn Mission.report(edit self, who: Size, at: Size) {
  (from, to) = (@believed_point(at), @rng.below(@batches[at].stops.size + 1))
  batch = @batches[at]
  body = json.object().put("from", from).put("to", to).finish()
  status = @send_even_if_full(who, "POST", "{batch.path}/progress", body)
  is_there = batch.status == :approved and from == batch.point
  expect status == if not is_there { 409 } else if to < batch.stops.size { 200 } else { 422 }
  if status == 200 { @batches[at].point = to }
}

fn Mission.close(edit self, who: Size, at: Size) {
  point = @believed_point(at)
  batch = @batches[at]
  keeps = @walks and @rng.below(3) == 0
  var closing = json.object().put("stopping_point", point)
  if keeps { closing = closing.put("keep_temporary", true) }
  body = closing.finish()
  status = @send_even_if_full(who, "POST", "{batch.path}/close", body)
  is_there = batch.status == :approved and point == batch.point
  may_close = is_there and (keeps or batch.temporary_on_board() is none)
  expect status == if who == 0 { 403 } else if may_close { 200 } else { 409 }
  if status != 200 { return }
  @move_to(Craft { ..@craft, values: batch.stops[point] })
  @batches[at].status = :closed
}

// `reply` is for the way back `whole`, at one value to an upload. It's refused just if that would
// break a rule, and then for the first upload that would.
fn Craft.check_parts(self, reply: Reply, whole: [Upload], batch: Batch) {
  stuck = whole.first_where(it => {
    not can_reach(@rules, 1, batch.stops[it.from], batch.stops[it.to], Map())
  })

  expect reply.status() == if stuck is none { 200 } else { 422 }
  if stuck is some(upload) {
    expect reply.text_at("message").contains("the upload from {upload.from} to {upload.to} ")
    return
  }

  shown = read<Shown>(reply).uploads
  var at = 0
  for upload in whole {
    count = upload.values.size
    parts = shown[at..at + count]
    at += count
    if count == 1 { expect parts[0] == upload }
    for i, part in parts {
      expect (part.from, part.to, part.values.size) == (upload.from, upload.to, 1)
      if count > 1 { expect part.part == i + 1 and part.parts == count }
    }

    expect @follow(batch.stops[upload.from], parts, batch.via).last() == batch.stops[upload.to]
  }

  expect at == shown.size
}

// The server shows what the model has, and every way back from the open batch works.
pub fn Mission.compare(self) {
  client = @people[0]
  listed = client.get("{craft_path}/batches?limit=200")
  expect listed.int_at("batches.size") == @batches.size
  for age, batch in @batches.reversed() {
    expect listed.text_at("batches.{age}.status") == batch.status.name
    if not batch.via.is_empty() {
      expect read<Shown>(client.get(batch.path)).temporary_on_board == batch.temporary_on_board()
    }
  }

  var expected = @craft.declaration("probe", @revision)
  if @open_batch() is some(at) {
    batch = @batches[at]
    expected.values = batch.stops[batch.point]
    whole_way = read<Shown>(client.get(batch.path)).way_back else []
    for point, stop in batch.stops {
      for to in 0..=point {
        path = "{batch.path}/way-back/{point}?{if to > 0 { "to={to}&" } else { "" }}"
        back = read<Shown>(client.get(path)).uploads
        expect @craft.follow(stop, back, batch.via).last() == batch.stops[to]
        expect back == whole_way.filter(upload => to < upload.from <= point)
        @craft.check_parts(client.get("{path}upload_limit=1"), back, batch)
      }
    }
  }

  shown = client.get(craft_path)
  expect read<Declaration>(shown) == expected
  expect read<Shown>(shown).temporary_on_board
    == if @open_batch() is some(at) { @batches[at].temporary_on_board() } else { none }
}
