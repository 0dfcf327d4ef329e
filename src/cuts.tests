import random
import ./helpers { Puzzle, configured, values_of }

// Whether these parts may replace an upload that lowers a heater's band, and sets a to 0.
fn is_accepted(parts: List<Text>, limit: UploadLimit = 2) -> Bool {
  start = values_of("on=15 off=20 a=1 b=1")
  heater = configured(3, start, ["on < off"])
  passes_check(parts.map(it => values_of(it)), values_of("on=5 off=10 a=0"), heater, start, limit)
}

test "a cut is accepted if the rules hold between its parts" {
  expect is_accepted(["on=5", "off=10 a=0"]) and is_accepted(["on=5 off=10", "a=0"])
  expect not is_accepted(["off=10 a=0", "on=5"])
  expect not is_accepted(["a=0", "off=10", "on=5"])
}

test "a part that's over the limit is refused" {
  expect is_accepted(["on=5", "off=10", "a=0"], limit: 1)
  expect not is_accepted(["on=5", "off=10 a=0"], limit: 1)
}

test "a cut that misses a value, repeats one or adds one is refused" {
  expect not is_accepted(["on=5 off=10"])
  expect not is_accepted(["on=5 a=0", "off=10 a=0"])
  expect not is_accepted(["on=5 off=10", "a=0 b=1"])
  expect not is_accepted(["on=5 off=10", "a=2"])
}

// Shows the way back from the end of these uploads as "a | b c, d", where a comma ends an upload's
// last part. If it's refused, it shows why, as "from 2, impossible: r0 r1".
fn outline(
  start: Str,
  uploads: List<Text>,
  rules: List<Text>,
  limit: UploadLimit,
  budget: Int = search_budget,
  to: Size = 0,
) -> Text {
  configuration = configured(1_000, values_of(start), rules)
  sent = uploads.map(upload => values_of(upload))
  sequence = Sequence.checked(configuration, values_of(uploads.join(" ")), sent, Map())
    else panic("a test's sequence is safe")
  cuts = find(sequence, configuration, sent.size, to, limit, budget) catch uncut {
    Obstruction { reason, rules: names } = uncut.obstruction
    return "from {uncut.from}, {reason.name}: {names.join(" ")}"
  }

  cuts.map(cut => cut.map(part => part.keys().join(" ")).join(" | ")).join(", ")
}

test "an upload that fits is left whole, and uploads are never joined" {
  expect outline("a=0 b=0 c=0 d=0 e=0", ["a=1 b=1 c=1", "d=1", "e=1"], [], 2) == "e, d, a b | c"
}

test "parts are put in an order that keeps the rules" {
  expect outline("on=5 off=10", ["on=15 off=20"], ["on < off"], 1) == "on | off"
  expect outline("on=15 off=20", ["on=5 off=10"], ["on < off"], 1) == "off | on"
}

test "values that must change together share a part, even if that takes more parts" {
  (start, upload) = ("a=0 c=0 e=0 b=0 d=0 f=0", "a=1 c=1 e=1 b=1 d=1 f=1")
  rules: List<Text> = ["a == b", "c == d", "e == f"]
  expect outline(start, [upload], rules, each(2, 3)) == "a b | c d | e f"
}

test "an upload is cut for the values at its own stopping point" {
  rules: List<Text> = ["if en == 1 then a == b"]
  expect outline("en=1 a=0 b=0", ["en=0", "a=1 b=1"], rules, 1) == "a | b, en"
  expect outline("en=0 a=0 b=0", ["a=1 b=1", "en=1"], rules, 1) == "en, a | b"
  expect outline("en=0 a=0 b=0", ["en=1", "a=1 b=1"], rules, 1) == "from 2, impossible: r0"
}

test "a refusal names the first upload on the way that can't be cut, and says if the budget ran out" {
  (start, rules): (Text, List<Text>) = ("a=0 b=0 c=0 d=0 x=0", ["c == d", "a == b", "a < 9"])
  expect outline(start, ["x=1", "a=1 b=1", "c=1 d=1"], rules, 1) == "from 3, impossible: r0"
  expect outline(start, ["x=1", "a=1 b=1"], rules, 1, budget: 1) == "from 2, out_of_budget: r1"
}

test "uploads beyond the point that's asked for take none of the budget" {
  (start, rules): (Text, List<Text>) = ("a=0 b=0 c=0 d=0", ["a <= b", "c <= d"])
  uploads: List<Text> = ["a=1 b=1", "c=1 d=1"]
  expect outline(start, uploads, rules, 1, budget: 1_500) == "from 1, out_of_budget: r0"
  expect outline(start, uploads, rules, 1, budget: 1_500, to: 1) == "c | d"
}

test "a cut that's found is the same whatever budget was left" (seed: Int, budget: u16) {
  puzzle = if seed % 2 == 0 { Puzzle(seed) } else { tied_runs(seed) }
  hurried = cut_whole(puzzle, budget / 8) catch Uncut(_) { return }
  expect hurried == cut_whole(puzzle)
}

// Cuts the way back from a puzzle whose changes all went up in one upload.
fn cut_whole(puzzle: Puzzle, budget: Int = search_budget) -> Cut {
  configuration = configured(1_000, puzzle.start, puzzle.rules)
  sequence = Sequence.checked(configuration, puzzle.wanted, [puzzle.wanted], Map())
    else panic("a puzzle's rules hold at both ends")
  find(sequence, configuration, 1, 0, puzzle.upload_limit, budget)[0]
}

test "an upload is refused only if the rules that are named leave it no safe cut" {
  var refused = 0
  for seed in 0..1_000 {
    puzzle = Puzzle(seed)
    _ = cut_whole(puzzle) catch Uncut(uncut) {
      refused += 1
      expect uncut.obstruction.reason == :impossible
      expect not puzzle.is_possible(uncut.obstruction.rules)
    }
  }

  expect 200 < refused < 800
}

// The parameters all go from 0 to 1. They're in runs of these sizes, and each run stays equal.
fn equal_runs(sizes: [Int], upload_limit: Int) -> Puzzle {
  var start: Values = Map(), wanted: Values = Map(), rules = List<Text>()
  for size in sizes {
    names = List.filled_by(size, i => "p{start.size + i}")
    for name in names {
      start[name] = 0
      wanted[name] = 1
    }

    if size > 1 { rules.push(names.join(" == ")) }
  }

  Puzzle { upload_limit, start, wanted, rules }
}

// Runs of equal values, with a few more rules that tie some of them together.
fn tied_runs(seed: Int) -> Puzzle {
  var rng = random.new(seed), sizes = List<Int>()
  limit = 3 + rng.below(3)
  while sizes.sum() < 8 { sizes.push([1, 2, 2, 2, 3][rng.below(5)]) }
  var puzzle = equal_runs(sizes, limit)
  for _ in 0..rng.below(6) {
    [a, b, c, d] = List.filled_by(4, _ => "p{rng.below(puzzle.start.size)}")[..] else continue
    puzzle.rules.push(match rng.below(3) {
      0 => "{a} <= {b}"
      1 => "{a} + {b} == {c} + {d}"
      else => "if {a} != {b} then {c} == {d}"
    })
  }

  puzzle
}

// A slow, plain model: the fewest parts of any safe cut. It tries every part from every mix.
fn fewest_parts(puzzle: Puzzle) -> Int? {
  configuration = puzzle.configuration()
  var fewest: List<Int?> = [0]
  for sent in 1..1 << puzzle.wanted.size {
    var best: Int? = none
    for earlier in 0..sent {
      if (earlier & sent) != earlier or u64(sent - earlier).count_ones() > puzzle.upload_limit {
        continue
      }

      if fewest[earlier] is some(count) { best = min(best else count + 1, count + 1) }
    }

    fewest.push(if configuration.broken_rules(puzzle.mix(sent)).is_empty() { best } else { none })
  }

  fewest[fewest.size - 1]
}

test "an upload is cut into the fewest parts that are safe" {
  set_time_limit(2m)
  var over_count = 0
  for seed in 0..1_000 {
    for puzzle in [Puzzle(seed), tied_runs(seed)] {
      count: Int? = some(cut_whole(puzzle).size) catch Uncut(_) { none }
      expect (seed, count) == (seed, fewest_parts(puzzle))
      if count is some(parts) and parts > puzzle.wanted.size.ceil_div(puzzle.upload_limit) {
        over_count += 1
      }
    }
  }

  expect over_count > 50
}

test "values that can go one at a time fill every part" {
  rules: List<Text> = ["a <= b", "c <= d", "e <= f"]
  expect outline("a=0 b=0 c=0 d=0 e=0 f=0", ["a=1 b=1 c=1 d=1 e=1 f=1"], rules, 3)
    == "a b c | d e f"
}

fn runs_of(counts: [(Int, Int)]) -> List<Int> {
  counts.flat_map(((count, size)) => List.filled(count, size))
}

test "hundreds of values that go in twos and threes are packed as tightly as they can be" {
  expect cut_whole(equal_runs(runs_of([(280, 2), (140, 3)]), 7)).size == 140
  expect cut_whole(equal_runs(runs_of([(300, 1), (300, 2)]), 3)).size == 300
  expect cut_whole(equal_runs(runs_of([(500, 2)]), 3)).size == 500
  expect cut_whole(equal_runs(runs_of([(100, 2), (4, 3)]), 11)).size == 21
}

test "pairs and single values are packed tightly, even if one rule ties them all together" {
  var puzzle = equal_runs(runs_of([(40, 1), (40, 2)]), 3)
  puzzle.rules.push("{puzzle.start.keys()[1..].join(" + ")} <= 118 + p0")
  expect cut_whole(puzzle).size == 40
}
