// What the tests of several modules share.
import json
import random { Rng }
import ./configuration { Configuration }
import ./movables { Movable }
import ./rule_text
import ./values { Label, Number, Value, Values }
import ./via { Via }

// Reads text such as "a=1 b=-2.5".
pub fn values_of(text: Str) -> Values {
  members = text.words().map(word => "\"{word.replace("=", "\":")}")
  json.decode<Values>("\{{members.join(",")}\}") catch _ { panic("a test's values are readable") }
}

// Reads text such as "a=1,2 b=".
pub fn via_of(text: Str) -> Via {
  members = text.words().map(word => "\"{word.replace("=", "\":[")}]")
  json.decode<Via>("\{{members.join(",")}\}") catch _ { panic("a test's values are readable") }
}

// The rules are named r0, r1 and so on.
pub fn configured(upload_limit: Int, start: Values, rules: [Text]) -> Configuration {
  var texts = Map<Label, Text>()
  for i, text in rules { texts["r{i}"] = text }
  Configuration(upload_limit, start, texts)
}

// A small batch that's made up from a seed. Its rules hold before and after it, but seldom for
// every mix of old and new values. The parameters are p0, p1 and so on, and each of them changes.
pub data Puzzle {
  upload_limit: Int,
  start: Values,
  wanted: Values,
  rules: List<Text>,
  via: Via = Map(),
}

pub fn Puzzle.new(seed: Int) -> Puzzle {
  var rng = random.new(seed), start: Values = Map(), wanted: Values = Map(), rules = List<Text>()
  count = 3 + rng.below(5)
  one: Number = 1
  for i in 0..count {
    from = rng.below(5)
    start["p{i}"] = one * from
    wanted["p{i}"] = one * ((from + 1 + rng.below(4)) % 5)
  }

  for _ in 0..rng.below(160) {
    conclusion = random_condition(edit rng, count)
    text = if rng.below(3) == 0 {
      "if {random_condition(edit rng, count)} then {conclusion}"
    } else {
      conclusion
    }

    rule = rule_text.parse(text)
    if rule.holds(start) and rule.holds(wanted) { rules.push(text) }
  }

  Puzzle { upload_limit: 1 + rng.below(3), start, wanted, rules }
}

// The same, but some parameters are in `via`, and some of those don't change. Its rules mostly rule
// out single pairs of values, which makes a maze of them.
pub fn Puzzle.with_via(seed: Int) -> Puzzle {
  var rng = random.new(seed), start: Values = Map(), end: Values = Map(), via: Via = Map()
  count = 3 + rng.below(3)
  one: Number = 1
  for i in 0..count {
    var numbers: List<Value> = List.filled_by(5, n => one * n)
    rng.shuffle(edit numbers)
    start["p{i}"] = numbers[0]
    end["p{i}"] = numbers[1]
    if rng.below(3) == 0 { continue }
    via["p{i}"] = numbers[2..2 + rng.below(3)].sorted()
    if i > 1 and rng.below(3) == 0 { end["p{i}"] = numbers[0] }
  }

  var rules = List<Text>()
  for _ in 0..rng.below(30 * count) {
    (a, b) = (rng.below(count), rng.below(count))
    text = match rng.below(12) {
      0 => random_condition(edit rng, count)
      1 => "if {random_condition(edit rng, count)} then {random_condition(edit rng, count)}"
      2 => "p{a} != {end["p{a}"]} or p{b} != {start["p{b}"]}"
      else => if a == b { continue } else { "p{a} != {rng.below(5)} or p{b} != {rng.below(5)}" }
    }

    rule = rule_text.parse(text)
    if rule.holds(start) and rule.holds(end) { rules.push(text) }
  }

  wanted = end.filter((name, value) => start[name] != value)
  Puzzle { upload_limit: 1 + rng.below(5) / 3 + rng.below(9) / 8, start, wanted, rules, via }
}

// Each loop's gains can only change while its heater is off. The transmitters can only be swapped
// while the pump is off, but showing that means trying the heaters at every mix of their offered
// values, from 0 to `offered - 1`. With a dozen loops, that's more than a search may remember.
pub fn Puzzle.loops(count: Int, offered: Int) -> Puzzle {
  var start = "pump=1 tx_a=1 tx_b=0", wanted = "tx_a=0 tx_b=1", via = "pump=0"
  var rules = List<Text>(), load = ""
  for i in 1..=count {
    start += " h{i}=20 a{i}=1 b{i}=1"
    wanted += " a{i}=2 b{i}=2"
    via += " h{i}={List.filled_by(offered, value => "{value}").join(",")}"
    rules.push("if h{i} > 0 then a{i} == b{i}")
    load += "h{i} + "
  }

  rules.push("tx_a + tx_b >= 1")
  rules.push("{load}1000 * pump + 1000 * tx_a + 1000 * tx_b <= {2_000 + 20 * count}")
  Puzzle {
    upload_limit: 1,
    start: values_of(start),
    wanted: values_of(wanted),
    rules,
    via: via_of(via),
  }
}

fn random_condition(edit rng: Rng, count: Int) -> Text {
  var text = "p{rng.below(count)}"
  for _ in 0..1 + rng.below(2) { text += " + {rng.below(5) - 2}*p{rng.below(count)}" }
  text += " {["<", "<=", "==", "!=", ">=", ">"][rng.below(6)]} {rng.below(7) - 1}"
  if rng.below(4) > 0 { return text }
  "{text} {["and", "or"][rng.below(2)]} {random_condition(edit rng, count)}"
}

pub fn Puzzle.configuration(self) -> Configuration { configured(@upload_limit, @start, @rules) }

pub fn Puzzle.movables(self) -> List<Movable> { movables.list(@start, @wanted, @via) }

// The values once some changes have been sent, which are given as the bits of `sent`.
pub fn Puzzle.mix(self, sent: Int) -> Values {
  var mixed = @start
  for i in 0..@wanted.size {
    if ((sent >> i) & 1) == 1 { mixed["p{i}"] = @wanted["p{i}"] }
  }

  mixed
}

// A slow, plain model of the search: whether any sequence exists under just the named rules. It
// tries every upload from every mix, and shares nothing with the search.
pub fn Puzzle.is_possible(self, rule_names: [Text]) -> Bool {
  rules = @configuration().rules.filter(named => rule_names.has(named.name))
  var is_reached: List<Bool> = [true]
  for sent in 1..1 << @wanted.size {
    mixed = @mix(sent)
    has_way_in = any earlier in 0..sent {
      is_reached[earlier]
        and (earlier & sent) == earlier
        and u64(sent - earlier).count_ones() <= @upload_limit
    }

    is_reached.push(has_way_in and rules.all(named => named.rule.holds(mixed)))
  }

  is_reached[is_reached.size - 1]
}

// The same with detours. It lists every point at which the named rules hold, and tries every upload
// from each one that it reaches.
pub fn Puzzle.has_path(self, rule_names: [Text], via: Via) -> Bool {
  rules = @configuration().rules.filter(named => rule_names.has(named.name))
  var points: List<Values> = [@start], end = @start
  for name, _ in @start {
    var others: List<Value> = via.get(name) else []
    if @wanted.get(name) is some(wanted) {
      others.push(wanted)
      end[name] = wanted
    }

    points += points.flat_map(point => others.map(other => {
      var moved = point
      moved[name] = other
      moved
    }))
  }

  var unreached = points.filter(point => rules.all(named => named.rule.holds(point)))
  var reached: List<Values> = [@start]
  while reached.pop() is some(from) {
    if from == end { return true }
    unreached.retain(to => {
      sent = to.filter((name, value) => from[name] != value)
      may_send = sent.size <= @upload_limit
        and sent.all((name, value) => via.has(name) or @wanted.get(name) == value)
      if may_send { reached.push(to) }
      not may_send
    })
  }

  false
}

// What a client writes back, if it reads each number in this JSON as a 64-bit float, though with no
// exponents. The JSON has to be ASCII, with no escaped quotes.
pub fn through_floats(body: Str) -> Text {
  in_number = ascii_set("0123456789.-")
  var written = "", at = 0, is_quoted = false
  while at < body.size {
    end = if is_quoted { at } else { body.bytes.skip(at, in_number) }
    if end > at {
      shortest = "{body[at..end].to_float() else panic("it's a number")}"
      number = json.try_decode<Number>(shortest) else panic("a float's shortest form is readable")
      written += number.text().without_trailing_zeros()
      at = end
    } else {
      if body[at] == '"' { is_quoted = not is_quoted }
      written.push(body[at])
      at += 1
    }
  }

  written
}

expect through_floats(`{"a.1":[0.10,2250000000.123456789,"1.50"]}`)
  == `{"a.1":[0.1,2250000000.123457,"1.50"]}`

// A value that has this many significant digits, from 1 to 19, at any place where they fit.
pub fn random_value(edit rng: Rng, digit_count: Int) -> Value {
  var units = 0
  for i in 0..digit_count {
    is_at_an_end = i == 0 or i == digit_count - 1
    units = units * 10
      + if is_at_an_end {
        1 + rng.below(if i == 0 { 8 } else { 9 })
      } else {
        rng.below(10)
      }
  }

  Number.units(units * 10.pow(rng.below(20 - digit_count)) * [1, -1][rng.below(2)])
}
