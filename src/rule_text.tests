import random { Rng }
import ./values { Values }

fn holds(text: Str, a: Value, b: Value = 0) -> Bool {
  var values: Values = Map()
  values["a"] = a
  values["b"] = b
  parse(text).holds(values)
}

test "each relation is exact at its edge" {
  table_of_answers: List<(Text, List<Bool>)> = [
    ("a < b", [true, false, false]),
    ("a <= b", [true, true, false]),
    ("a == b", [false, true, false]),
    ("a != b", [true, false, true]),
    ("a >= b", [false, true, true]),
    ("a > b", [false, false, true]),
  ]

  near: List<Value> = [0.999999999, 1, 1.000000001]
  for (text, answers) in table_of_answers { expect near.map(a => holds(text, a, 1)) == answers }
}

test "a rule means what the same expression means in code" {
  (a, b) = (each(-3..=3), each(-3..=3))
  cases: List<(Text, Bool)> = [
    ("a + 2 <= b", a + 2 <= b),
    ("-a - 2*b > 1 - -b", -a - 2 * b > 1 + b),
    ("a-b+-1==0", a - b - 1 == 0),
    ("0.5 * a + a >= b", 3 * a >= 2 * b),
    ("-1 < a <= b", -1 < a <= b),
    ("a == 1 or a > b and b > 0", a == 1 or (a > b and b > 0)),
    ("a > b and b > 0 or a == 1", a == 1 or (a > b and b > 0)),
    ("if a > 0 and b > 0 then a == b", not (a > 0 and b > 0) or a == b),
    ("if a == 2 or b == 2 then a < 0 or b < 0", not (a == 2 or b == 2) or a < 0 or b < 0),
    ("2e3 * a < 5e-1 * b", 4_000 * a < b),
    ("2E+1 * a+1 > 30 * b", 20 * a + 1 > 30 * b),
  ]

  one: Number = 1
  for (text, answer) in cases { expect holds(text, one * a, one * b) == answer }
}

// Writes a random rule, and works out as it goes what each part comes to, in tenths.
type Writer { rng: Rng, a: Int, b: Int, text: Text = "" }

fn Writer.symbol(edit self, symbol: Str) {
  for part in [" ".repeat(@rng.below(2)), copy symbol, " ".repeat(@rng.below(2))] { @text += part }
}

fn Writer.term(edit self) -> Int {
  sign = if @rng.below(4) == 0 { -1 } else { 1 }
  if sign < 0 { @symbol("-") }
  (tenths, is_a) = (5 * @rng.below(5), @rng.below(2) == 0)
  (name, value) = if is_a { ("a", @a) } else { ("b", @b) }
  number = if @rng.below(4) == 0 { "{tenths}e-1" } else { "{tenths / 10}.{tenths % 10}" }
  (text, amount) = match @rng.below(3) {
    0 => (number, tenths)
    1 => (copy name, 10 * value)
    else => ("{number}*{name}", tenths * value)
  }

  @text += text
  sign * amount
}

fn Writer.sum(edit self) -> Int {
  var total = @term()
  for _ in 0..@rng.below(3) {
    is_added = @rng.below(2) == 0
    @symbol(if is_added { "+" } else { "-" })
    amount = @term()
    total += if is_added { amount } else { -amount }
  }

  total
}

fn Writer.chain(edit self) -> Bool {
  var left = @sum(), is_true = true
  for _ in 0..1 + @rng.below(3) {
    relation = @rng.below(6)
    @symbol(["<", "<=", "==", "!=", ">=", ">"][relation])
    right = @sum()
    answers = [
      left < right,
      left <= right,
      left == right,
      left != right,
      left >= right,
      left > right,
    ]
    is_true = is_true and answers[relation]
    left = right
  }

  is_true
}

fn Writer.condition(edit self) -> Bool {
  var is_any_true = false
  for alternative in 0..1 + @rng.below(3) {
    if alternative > 0 { @text += " or " }
    var are_all_true = @chain()
    for _ in 0..@rng.below(3) {
      @text += " and "
      if not @chain() { are_all_true = false }
    }

    is_any_true = is_any_true or are_all_true
  }

  is_any_true
}

fn Writer.rule(edit self) -> Bool {
  if @rng.below(2) == 0 { return @condition() }
  @text += "if "
  premise = @condition()
  @text += " then "
  @condition() or not premise
}

test "a rule of any shape means what its writer meant" {
  var true_count = 0
  one: Number = 1
  for seed in 0..5_000 {
    (a, b) = (seed % 5 - 2, seed / 5 % 5 - 2)
    var writer = Writer { rng: random.new(seed), a, b }
    is_true = writer.rule()
    expect (writer.text, holds(writer.text, one * a, one * b)) == (writer.text, is_true)
    if is_true { true_count += 1 }
  }

  expect 1_000 < true_count < 4_000
}

test "nothing is rounded, and the largest sums don't overflow" {
  expect holds("a + b == 0.3", 0.1, 0.2)
  expect holds("0.000000001 * a > 0", 0.000000001)
  largest = "1000000*a" + " + 1000000*a".repeat(1_999)
  expect holds("{largest} > {largest.replace("a", "b")}", 9_000_000_000, -9_000_000_000)
  expect parse("{largest} + 1 > 0") fails scan.ParseError { .. }
}

test "a name may begin with a keyword" {
  expect parse("iffy < order and android < thence").conclusion.alternatives[0].size == 2
}

test "text that isn't a rule is refused, at the place where it goes wrong" {
  mistakes: List<(Text, Int)> = [
    ("", 1),
    ("a", 2),
    ("a = b", 3),
    ("a < b c", 7),
    ("a * b < 1", 3),
    ("2a < 1", 1),
    ("a < and", 5),
    ("(a < 1)", 1),
    ("if a < 1 b < 1", 10),
    ("a < 0.0000000001", 5),
    ("a < 9000000001", 5),
    ("1000001 * a < 1", 1),
    ("a < 1e-10", 5),
    ("a < 1e999999999999", 5),
    ("a < 1 then b < 1", 7),
    ("if a < 1 then if b < 1 then a < b", 15),
    ("a < 1 and", 10),
  ]

  for (text, column) in mistakes { expect wrong_column(text) == column }
}

fn wrong_column(text: Str) -> Int? {
  _ = parse(text) catch scan.ParseError(e) { return e.column }
  none
}

test "no text makes the parser panic" (words: List<Text>) { _ = wrong_column(words.join(" ")) }
