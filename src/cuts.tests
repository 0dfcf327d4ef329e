import ./helpers { Puzzle, configured, values_of }

// Whether these parts may replace an upload that lowers a heater's band, and sets a to 0.
fn is_accepted(parts: List<Text>, limit: UploadLimit = 2) -> Bool {
  start = values_of("on=15 off=20 a=1 b=1")
  heater = configured(3, start, ["on < off"])
  passes_check(parts.map(it => values_of(it)), values_of("on=5 off=10 a=0"), heater, start, limit)
}

test "a cut is accepted if the rules hold between its parts" {
  expect is_accepted(["on=5", "off=10 a=0"]) and is_accepted(["on=5 off=10", "a=0"])
  expect not is_accepted(["off=10 a=0", "on=5"])
  expect not is_accepted(["a=0", "off=10", "on=5"])
}

test "a part that's over the limit is refused" {
  expect is_accepted(["on=5", "off=10", "a=0"], limit: 1)
  expect not is_accepted(["on=5", "off=10 a=0"], limit: 1)
}

test "a cut that misses a value, repeats one or adds one is refused" {
  expect not is_accepted(["on=5 off=10"])
  expect not is_accepted(["on=5 a=0", "off=10 a=0"])
  expect not is_accepted(["on=5 off=10", "a=0 b=1"])
  expect not is_accepted(["on=5 off=10", "a=2"])
}

// Shows the way back from the end of these uploads as "a | b c, d", where a comma ends an upload's
// last part. If it's refused, it shows why, as "from 2, impossible: r0 r1".
fn outline(
  start: Str,
  uploads: List<Text>,
  rules: List<Text>,
  limit: UploadLimit,
  budget: Int = search_budget,
) -> Text {
  configuration = configured(1_000, values_of(start), rules)
  sent = uploads.map(upload => values_of(upload))
  sequence = Sequence.checked(configuration, values_of(uploads.join(" ")), sent, Map())
    else panic("a test's sequence is safe")
  cuts = way_back(sequence, configuration, sent.size, limit, budget) catch uncut {
    Obstruction { reason, rules: names } = uncut.obstruction
    return "from {uncut.from}, {reason.name}: {names.join(" ")}"
  }

  cuts.map(cut => cut.map(part => part.keys().join(" ")).join(" | ")).join(", ")
}

test "an upload that fits is left whole, and uploads are never joined" {
  expect outline("a=0 b=0 c=0 d=0 e=0", ["a=1 b=1 c=1", "d=1", "e=1"], [], 2) == "e, d, a b | c"
}

test "parts are put in an order that keeps the rules" {
  expect outline("on=5 off=10", ["on=15 off=20"], ["on < off"], 1) == "on | off"
  expect outline("on=15 off=20", ["on=5 off=10"], ["on < off"], 1) == "off | on"
}

test "values that must change together share a part, even if that takes more parts" {
  (start, upload) = ("a=0 c=0 e=0 b=0 d=0 f=0", "a=1 c=1 e=1 b=1 d=1 f=1")
  rules: List<Text> = ["a == b", "c == d", "e == f"]
  expect outline(start, [upload], rules, each(2, 3)) == "a b | c d | e f"
}

test "an upload is cut for the values at its own stopping point" {
  rules: List<Text> = ["if en == 1 then a == b"]
  expect outline("en=1 a=0 b=0", ["en=0", "a=1 b=1"], rules, 1) == "a | b, en"
  expect outline("en=0 a=0 b=0", ["a=1 b=1", "en=1"], rules, 1) == "en, a | b"
  expect outline("en=0 a=0 b=0", ["en=1", "a=1 b=1"], rules, 1) == "from 2, impossible: r0"
}

test "a refusal names the earliest upload that can't be cut, and says if the budget ran out" {
  (start, rules): (Text, List<Text>) = ("a=0 b=0 c=0 d=0 x=0", ["c == d", "a == b", "a < 9"])
  expect outline(start, ["x=1", "a=1 b=1", "c=1 d=1"], rules, 1) == "from 2, impossible: r1"
  expect outline(start, ["x=1", "a=1 b=1"], rules, 1, budget: 1) == "from 2, out_of_budget: r1"
}

// Cuts the way back from a puzzle whose changes all went up in one upload.
fn cut_whole(puzzle: Puzzle) -> Cut {
  configuration = configured(1_000, puzzle.start, puzzle.rules)
  sequence = Sequence.checked(configuration, puzzle.wanted, [puzzle.wanted], Map())
    else panic("a puzzle's rules hold at both ends")
  way_back(sequence, configuration, 1, puzzle.upload_limit)[0]
}

test "an upload is refused only if the rules that are named leave it no safe cut" {
  var refused = 0
  for seed in 0..1_000 {
    puzzle = Puzzle(seed)
    _ = cut_whole(puzzle) catch Uncut(uncut) {
      refused += 1
      expect uncut.obstruction.reason == :impossible
      expect not puzzle.is_possible(uncut.obstruction.rules)
    }
  }

  expect 200 < refused < 800
}
