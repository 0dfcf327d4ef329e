import ./helpers { configured, values_of }

fn with_rules(texts: List<Text>) -> Configuration { configured(2, values_of("a=1"), texts) }

test "a configuration is refused unless its values obey all of its rules" {
  expect with_rules(["a > 0", "a < 2"]).rules.size == 2
  expect with_rules(["a > 1", "a < 2", "a < 0"]) fails Invalid.broken_rules(["r0", "r2"])
}

test "a misspelled parameter is refused, even where the rule wouldn't read it yet" {
  expect with_rules(["if a == 0 then 0 < b"]) fails Invalid.unknown_parameter("r0", "b")
  expect with_rules(["if b == 0 then a > 0"]) fails Invalid.unknown_parameter("r0", "b")
}

test "the rules may have 50,000 terms in all" {
  texts = List.filled(50, "a" + "+a".repeat(998) + " > 0")
  expect with_rules(texts).rules.size == 50
  expect with_rules(texts + ["a > 0"]) fails Invalid.too_many_terms
}

// Each link adds two terms, since the middle of a chain is in two comparisons. What follows the
// 50,001st term is unreadable, which shows whether it was read.
test "a rule may use all of the terms, and isn't read past them, however it's joined" {
  link = each(" <= a", " and a <= a", " or a <= a")
  half = "a <= a" + link.repeat(12_499)
  longest = each("{half}{link.repeat(12_500)}", "if {half} then {half}")
  expect with_rules([longest]).rules.size == 1
  expect with_rules(["{longest}{link} and ?"]) fails Invalid.too_many_terms
}

test "a sum isn't read past its limit" {
  sum = "a" + "+a".repeat(2_000)
  expect with_rules(["{sum}+?"]) fails Invalid.unreadable_rule(
    "r0",
    "a sum has too many terms, at byte 4002",
  )
}

test "other values keep the rules and the limit, and are refused if they break a rule" {
  configuration = with_rules(["a > 0", "a < 3"])
  expect configuration.with_values(values_of("a=2"))
    == configured(2, values_of("a=2"), ["a > 0", "a < 3"])
  expect configuration.with_values(values_of("a=3")) is none
}

test "configurations are the same just if they only differ in the order of their rules" {
  texts: Map<Label, Text> = Map.of_pairs([("r1", "a < 3"), ("r0", "a > 0")])
  reordered = Configuration(2, values_of("a=1"), texts)
  expect reordered.is_same_as(with_rules(["a > 0", "a < 3"]))

  others = [
    with_rules(["a < 3", "a > 0"]),
    with_rules(["a > 0", "a < 4"]),
    with_rules(["a > 0"]),
    with_rules(["a > 0", "a < 3", "a < 3"]),
    configured(1, values_of("a=1"), ["a > 0", "a < 3"]),
    configured(2, values_of("a=2"), ["a > 0", "a < 3"]),
  ]

  for other in others {
    expect not reordered.is_same_as(other) and not other.is_same_as(reordered)
  }
}
