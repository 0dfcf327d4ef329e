import ./values { Values }

fn holds(text: Str, a: Value, b: Value = 0) -> Bool {
  var values: Values = Map()
  values["a"] = a
  values["b"] = b
  parse(text).holds(values)
}

test "each relation is exact at its edge" {
  table_of_answers: List<(Text, List<Bool>)> = [
    ("a < b", [true, false, false]),
    ("a <= b", [true, true, false]),
    ("a == b", [false, true, false]),
    ("a != b", [true, false, true]),
    ("a >= b", [false, true, true]),
    ("a > b", [false, false, true]),
  ]

  near: List<Value> = [0.999999999, 1, 1.000000001]
  for (text, answers) in table_of_answers { expect near.map(a => holds(text, a, 1)) == answers }
}

test "a rule means what the same expression means in code" {
  (a, b) = (each(-3..=3), each(-3..=3))
  cases: List<(Text, Bool)> = [
    ("a + 2 <= b", a + 2 <= b),
    ("-a - 2*b > 1 - -b", -a - 2 * b > 1 + b),
    ("a-b+-1==0", a - b - 1 == 0),
    ("0.5 * a + a >= b", 3 * a >= 2 * b),
    ("-1 < a <= b", -1 < a <= b),
    ("a == 1 or a > b and b > 0", a == 1 or (a > b and b > 0)),
    ("a > b and b > 0 or a == 1", a == 1 or (a > b and b > 0)),
    ("if a > 0 and b > 0 then a == b", not (a > 0 and b > 0) or a == b),
    ("if a == 2 or b == 2 then a < 0 or b < 0", not (a == 2 or b == 2) or a < 0 or b < 0),
    ("2e3 * a < 5e-1 * b", 4_000 * a < b),
  ]

  one: Number = 1
  for (text, answer) in cases { expect holds(text, one * a, one * b) == answer }
}

test "nothing is rounded, and the largest sums don't overflow" {
  expect holds("a + b == 0.3", 0.1, 0.2)
  expect holds("0.000000001 * a > 0", 0.000000001)
  largest = "1000000*a" + " + 1000000*a".repeat(1_999)
  expect holds("{largest} > {largest.replace("a", "b")}", 9_000_000_000, -9_000_000_000)
  expect parse("{largest} + 1 > 0") fails scan.ParseError { .. }
}

test "a name may begin with a keyword" {
  expect parse("iffy < order and android < thence").conclusion.alternatives[0].size == 2
}

test "text that isn't a rule is refused, at the place where it goes wrong" {
  mistakes: List<(Text, Int)> = [
    ("", 1),
    ("a", 2),
    ("a = b", 3),
    ("a < b c", 7),
    ("a * b < 1", 3),
    ("2a < 1", 1),
    ("a < and", 5),
    ("(a < 1)", 1),
    ("if a < 1 b < 1", 10),
    ("a < 0.0000000001", 5),
    ("a < 9000000001", 5),
    ("1000001 * a < 1", 1),
  ]

  for (text, column) in mistakes { expect wrong_column(text) == column }
}

fn wrong_column(text: Str) -> Int? {
  _ = parse(text) catch e { return e.column }
  none
}

test "no text makes the parser panic" (words: List<Text>) { _ = wrong_column(words.join(" ")) }
