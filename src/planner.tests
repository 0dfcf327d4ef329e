import random
import ./configuration { NamedRule }
import ./helpers { Puzzle, configured, values_of, via_of }

const ample = 10_000_000

// As in a submission, a value that's already set is left out.
fn plan_for(
  limit: Int,
  start: Str,
  asked: Str,
  rules: List<Text>,
  budget: Int = ample,
  via: Str = "",
) -> Plan {
  current = values_of(start)
  changes = values_of(asked).filter((name, value) => current[name] != value)
  plan(configured(limit, current, rules), changes, budget, via_of(via))
}

// Shows a plan as "a b | c", or as "impossible: r0 r1".
fn Plan.outline(self) -> Text {
  match self {
    :found(sequence) => sequence.uploads.map(upload => upload.keys().join(" ")).join(" | ")
    :blocked(obstruction) => "{obstruction.reason.name}: {obstruction.rules.join(" ")}"
  }
}

test "a heater's band is raised from the top, and lowered from the bottom" {
  expect plan_for(1, "on=5 off=10", "on=15 off=20", ["on < off"]).outline() == "off | on"
  expect plan_for(1, "on=15 off=20", "off=10 on=5", ["on < off"]).outline() == "on | off"
}

test "values that must change together share an upload, and others fill the gaps" {
  (start, changes) = ("x=0 a=0 y=0 b=0 c=0 d=0", "x=1 a=1 y=1 b=1 c=1 d=1")
  expect plan_for(3, start, changes, ["a == b", "c == d"]).outline() == "x a b | y c d"
  expect plan_for(1, start, changes, ["a == b", "x <= y", "c == d"]).outline()
    == "impossible: r0 r2"
}

test "two knots are both named, even if a harmless rule ties them together" {
  (start, changes) = ("a=0 b=0 c=0 d=0", "a=1 b=1 c=1 d=1")
  expect plan_for(1, start, changes, ["a == b", "c == d", "a <= c"]).outline()
    == "impossible: r0 r1"
}

test "new values that break rules are blocked, with every rule that they break" {
  rules: List<Text> = ["a < 5", "a > 0", "a < b"]
  expect plan_for(2, "a=1 b=2", "a=9", rules).outline() == "breaks_rules: r0 r2"
}

test "a batch is only called impossible once the search has finished" {
  rules: List<Text> = ["a == b", "b == c"]
  expect plan_for(2, "a=0 b=0 c=0", "a=1 b=1 c=1", rules).outline() == "impossible: r0 r1"
  expect plan_for(2, "a=0 b=0 c=0", "a=1 b=1 c=1", rules, 1).outline() == "out_of_budget: r0 r1"
}

// The budget is enough for the first search, which is the smaller, and not for the second.
test "a batch that's known to be impossible is called so, even if the budget then runs out" {
  (start, changes) = ("a=0 b=0 x=0 y=0 z=0", "a=1 b=1 x=1 y=1 z=1")
  rules: List<Text> = ["x + y + z != 1", "a == b"]
  expect plan_for(1, start, changes, rules).outline() == "impossible: r0 r1"
  expect plan_for(1, start, changes, rules, 1_500).outline() == "impossible: r1"
}

test "the search is exact for the largest sums and the smallest differences" {
  (low, high) = ("-9000000000", "9000000000")
  largest = "1000000*a" + " + 1000000*a".repeat(1_999)
  huge = "{largest} <= {largest.replace("a", "b")}"
  expect plan_for(1, "a={low} b={low}", "a={high} b={high}", [huge]).outline() == "b | a"
  tiny = "0.000000001 * a <= 0.000000001 * b"
  expect plan_for(1, "a=0 b=0", "a=0.000000001 b=0.000000001", [tiny]).outline() == "b | a"
}

test "a batch is blocked only if no sequence exists, and by rules that are all needed" {
  for seed in 2_000..3_000 {
    puzzle = Puzzle(seed)
    configuration = puzzle.configuration()
    match plan(configuration, puzzle.wanted, ample) {
      :found(_) => expect puzzle.is_possible(configuration.rules.map(named => copy named.name))
      :blocked(Obstruction { reason, rules }) => {
        expect reason == :impossible and not puzzle.is_possible(rules)
        named = configuration.rules.filter(it => rules.has(it.name))
        knots = constraints.clusters(named.map(it => Constraint(it, puzzle.start, puzzle.wanted)))
        for knot in knots {
          names = knot.map(it => copy it.name)
          expect not puzzle.is_possible(names)
          expect names.all(dropped => puzzle.is_possible(names.filter(name => name != dropped)))
        }
      }
    }
  }
}

fn parameters_in(rules: [NamedRule]) -> Set<Text> {
  Set.of(rules.flat_map(named => named.rule.terms()).filter_map(term => {
    :scaled(_, name) = term else return none
    copy name
  }))
}

test "an impossible batch isn't also blocked by rules that are independent of those named" {
  var blocked_count = 0
  for seed in 3_000..5_000 {
    puzzle = Puzzle(seed)
    configuration = puzzle.configuration()
    :blocked(obstruction) = plan(configuration, puzzle.wanted, ample) else continue
    blocked_count += 1
    tangled = parameters_in(configuration.rules.filter(it => obstruction.rules.has(it.name)))
    independent = configuration.rules.filter(it => not parameters_in([it]).has_any(tangled))
    expect (seed, puzzle.is_possible(independent.map(it => copy it.name))) == (seed, true)
  }

  expect blocked_count > 200
}

test "no budget gives a wrong answer" (seed: Int, budget: u16) {
  puzzle = Puzzle(seed)
  if plan(puzzle.configuration(), puzzle.wanted, budget / 8) is :blocked(obstruction) {
    expect obstruction.reason == :out_of_budget or not puzzle.is_possible(obstruction.rules)
  }
}

fn numbered(count: Int, value: fn(Int) -> Int) -> Text {
  List.filled_by(count, i => "p{i}={value(i)}").join(" ")
}

test "hundreds of thresholds that have only one safe order are put in it" {
  rules = List.filled_by(299, i => "p{i} < p{i + 1}")
  :found(sequence) = plan_for(4, numbered(300, i => i), numbered(300, i => i + 1_000), rules)
    else panic("it's possible")
  expect sequence.uploads.size == 75 and sequence.uploads[0].has("p299")
}

test "hundreds of loads are rebalanced inside a narrow power band" {
  var rng = random.new(each(0..5))
  before = List.filled_by(200, _ => rng.below(100))
  var after = copy before
  rng.shuffle(edit after)
  total = List.filled_by(200, i => "p{i}").join(" + ")
  band = "{before.sum() - 10} <= {total} <= {before.sum() + 10}"
  expect plan_for(3, numbered(200, i => before[i]), numbered(200, i => after[i]), [band])
    is :found(_)
}

// Shows a sequence as "a=1 b=2 | a=3".
fn Plan.in_full(self) -> Text {
  :found(sequence) = self else return @outline()
  sequence.uploads
    .map(upload => upload.map((name, value) => "{name}={value.text().without_trailing_zeros()}"))
    .map(sent => sent.join(" "))
    .join(" | ")
}

fn walk_heater(via: Str, budget: Int = ample) -> Text {
  plan_for(1, "on=5 off=10", "on=15 off=20", ["2 <= off - on <= 8"], budget, via).in_full()
}

test "a heater's band is walked upward, if enough is offered" {
  expect walk_heater(each("", "on=11 off=13")) == "impossible: r0"
  expect walk_heater("on=11 off=13,18,99") == "off=13 | on=11 | off=18 | on=15 | off=20"
}

test "a loop is switched off to change its gains, unless they fit in one upload" {
  (start, changes) = ("en=1 a=1 b=1 c=1", "a=2 b=2 c=2")
  rules: List<Text> = ["if en == 1 then a == b == c"]
  expect plan_for(1, start, changes, rules, via: "en=0").outline() == "en | a | b | c | en"
  expect plan_for(3, start, changes, rules, via: "en=0").outline() == "a b c"
}

test "a parameter in via with no temporary value may still go back and forth" {
  rules: List<Text> = ["if a != b then s == 1", "if c != d then s == 0", "c <= d <= a <= b"]
  (start, changes) = ("s=0 a=0 b=0 c=0 d=0", "s=1 a=1 b=1 c=1 d=1")
  expect plan_for(1, start, changes, rules, via: "s=").outline() == "s | b | a | s | d | c | s"
  expect plan_for(1, start, changes, rules, via: "").outline() == "impossible: r0 r1 r2"
}

test "a detour keeps the rules that no mix of old and new values could break" {
  (start, changes) = ("a=1 b=2 x=0 y=0", "a=2 b=1 x=1 y=1")
  rules: List<Text> = ["a != b", "a + y >= 1", "y <= x"]
  expect plan_for(1, start, changes, rules, via: "a=0").in_full() == "x=1 | y=1 | a=0 | b=1 | a=2"
  expect plan_for(1, start, changes, rules, via: "a=-1").outline() == "impossible: r0 r1"
}

test "changes that need no detour go up beside those that do" {
  (start, changes) = ("a=1 b=1 c=1 en=1 x=0 y=0 z=0", "a=2 b=2 c=2 x=1 y=1 z=1")
  rules: List<Text> = ["if en == 1 then a == b == c", "x <= y"]
  expect plan_for(2, start, changes, rules, via: "en=0 x=5 z=5").in_full()
    == "a=2 en=0 | b=2 z=1 | c=2 en=1 | x=1 y=1"
}

test "the search for detours has a budget of its own" {
  via = "on=11 off=13,18"
  expect walk_heater("", 1_000) == "out_of_budget: r0"
  expect walk_heater(via, 1_000) == walk_heater(via)
  expect walk_heater(via, 100) == "out_of_budget: r0"
}

fn Puzzle.rule_names(self) -> List<Text> { List.filled_by(@rules.size, i => "r{i}") }

test "with via, a batch is blocked only if no sequence exists, and by rules that are all needed" {
  set_time_limit(2m)
  for seed in 3_000..4_500 {
    puzzle = Puzzle.with_via(seed)
    (configuration, via) = (puzzle.configuration(), puzzle.via)
    planned = plan(configuration, puzzle.wanted, ample, via)
    if plan(configuration, puzzle.wanted, ample) is :found(direct) {
      expect planned == :found(direct)
    }

    :blocked(Obstruction { reason, rules }) = planned else continue
    expect reason == :impossible
    named = configuration.rules.filter(it => rules.has(it.name))
    for knot in constraints.clusters(named.map(it => Constraint(it, puzzle.start, puzzle.start))) {
      names = knot.map(it => copy it.name)
      expect not puzzle.has_path(names, via)
      expect names.all(dropped => puzzle.has_path(names.filter(name => name != dropped), via))
    }

    independent =
      configuration.rules.filter(it => not parameters_in([it]).has_any(parameters_in(named)))
    expect puzzle.has_path(independent.map(it => copy it.name), via)
  }
}

test "with via, no budget gives a wrong answer" (seed: Int, budget: u16) {
  puzzle = Puzzle.with_via(seed)
  planned = plan(puzzle.configuration(), puzzle.wanted, budget / 4, puzzle.via)
  if planned is :blocked(obstruction) {
    expect obstruction.reason == :out_of_budget
      or not puzzle.has_path(obstruction.rules, puzzle.via)
  }
}

// The names of the parameters that are sent more than once.
fn Plan.detours(self) -> List<Text> {
  :found(sequence) = self else panic("it has a sequence")
  names = sequence.uploads.flat_map(upload => upload.keys())
  names
    .group_by(name => copy name)
    .filter((_, sent) => sent.size > 1)
    .keys()
    .map(it => "{it}")
    .sorted()
}

test "two channels are swapped with one detour, though two are offered" {
  expect plan_for(1, "a=1 b=2", "a=2 b=1", ["a != b"], via: "a=0 b=3")
    .in_full() is "a=0 | b=1 | a=2" | "b=3 | a=2 | b=1"
}

test "no detour is needless, and no two stopping points are alike" {
  set_time_limit(2m)
  var detour_count = 0
  for seed in 5_000..9_000 {
    puzzle = Puzzle.with_via(seed)
    planned = plan(puzzle.configuration(), puzzle.wanted, ample, puzzle.via)
    :found(sequence) = planned else continue
    stops = List.filled_by(sequence.uploads.size + 1, at => sequence.values_at(puzzle.start, at))
    expect stops.all(stop => stops.count(other => other == stop) == 1)

    taken = planned.detours()
    detour_count += taken.size
    for dropped in taken {
      rest = puzzle.via.filter((name, _) => taken.has(name) and name != dropped)
      expect (seed, puzzle.has_path(puzzle.rule_names(), rest)) == (seed, false)
    }
  }

  expect detour_count > 400
}

// Joins what `text` gives for each number below `count`, which takes the place of each #.
fn repeated(count: Int, text: Str, separator: Str = " ") -> Text {
  List.filled_by(count, i => text.replace("#", "{i}")).join(separator)
}

fn rules_for_each(count: Int, text: Str) -> List<Text> {
  repeated(count, text, ";").split(';').map(rule => copy rule)
}

const default_budget = 50_000_000

// Sixty zones, each of whose four values rises by 15 and is offered in steps of 3.
fn raise_zones(limit: Int, more_rules: List<Text>) -> Plan {
  plan_for(
    limit,
    repeated(60, "lo#=0 on#=5 off#=9 hi#=15"),
    repeated(60, "lo#=15 on#=20 off#=24 hi#=30"),
    rules_for_each(60, "lo# + 2 <= on# and on# + 2 <= off# < hi#;off# - on# <= 10") + more_rules,
    default_budget,
    via: repeated(60, "lo#=3,6,9,12 on#=8,11,14,17 off#=12,15,18,21 hi#=18,21,24,27"),
  )
}

test "in sixty zones only the bands take detours, even if a rule on their total width ties them" {
  total = repeated(60, "off# - on#", " + ")
  tie: List<Text> = each([], ["{total} <= 300"], ["{total} <= 243"])
  expect raise_zones(1, tie).detours()
    == repeated(60, "on# off#").words().map(it => copy it).sorted()
}

// A hundred pairs change in order. They need a row of 48 switches to be all on and all off by
// turns, which takes 50 values for each pair.
fn flip_switches(more_changes: Str) -> Plan {
  var rules = List.filled_by(47, i => "s{i} >= s{i + 1}")
  for i in 0..100 {
    rules.push("if a{i} != b{i} then {if i % 2 == 0 { "s47 == 1" } else { "s0 == 0" }}")
    rules.push(if i == 0 { "a0 >= b0" } else { "b{i - 1} >= a{i} >= b{i}" })
  }

  plan_for(
    1,
    "{repeated(100, "a#=0 b#=0")} {repeated(48, "s#=0")} free=0",
    "{repeated(100, "a#=1 b#=1")} {more_changes}",
    rules,
    default_budget,
    via: repeated(48, "s#=1"),
  )
}

test "a sequence may carry 5,000 values, and a batch that needs more is out of budget" {
  expect flip_switches("") is :found(sequence) and sequence.uploads.size == 5_000
  expect flip_switches("free=1") is :blocked(Obstruction { reason: :out_of_budget, .. })
}

// A hundred thresholds stay 2 to 8 apart as they rise by 42, and all but one are offered in steps
// of 2.
fn raise_ladder(not_offered: Int?) -> Plan {
  offers = List.filled_by(100, i => {
    if i == not_offered { return "" }
    "p{i}={List.filled_by(20, step => "{5 * i + 2 * step + 2}").join(",")}"
  })

  rules = List.filled_by(99, i => "2 <= p{i + 1} - p{i} <= 8")
  (start, changes) = (numbered(100, i => 5 * i), numbered(100, i => 5 * i + 42))
  plan_for(1, start, changes, rules, default_budget, via: offers.join(" "))
}

test "a long ladder is walked upward, and is impossible if one rung can't be" {
  expect raise_ladder(none).detours().size == 100
  expect raise_ladder(50).outline() is "impossible: r49" | "impossible: r50"
}

fn Puzzle.plan(self, budget: Int) -> Plan { plan(@configuration(), @wanted, budget, @via) }

test "loops that outgrow the search's memory get their sequence at the largest budgets" {
  set_time_limit(2m)
  (count, offered) = each((12, 20), (20, 20), (45, 5))
  planned = Puzzle.loops(count, offered).plan(budget: each(200, 225, 250) * 1_000_000)
  expect planned is :found(sequence) and sequence.uploads.size == 4 * count + 4
}

type AllowedBudget = Int where 1 <= it <= 250_000_000

// The budget gives a plan, which is only blocked if there's no sequence or half of it finds none.
fn Puzzle.check_budget(self, budget: AllowedBudget, has_sequence: Bool) {
  :blocked(obstruction) = @plan(budget) else return
  if not has_sequence { return }
  expect obstruction.reason == :out_of_budget and @plan(budget.ceil_div(2)) is :blocked(_)
}

test "every allowed budget gives a small batch a plan" (seed: Int, budget: AllowedBudget) {
  puzzle = Puzzle.with_via(seed)
  puzzle.check_budget(budget, puzzle.has_path(puzzle.rule_names(), puzzle.via))
}

test "every allowed budget gives a plan, whether a search runs out of steps or of memory" {
  set_time_limit(3m)
  var rng = random.new(each(0..8))
  puzzle = Puzzle.loops(count: 2 + rng.below(44), offered: 1 + rng.below(20))
  puzzle.check_budget(250_000_000 - rng.below(15_811).pow(2), has_sequence: true)
}
