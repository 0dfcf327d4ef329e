// Reads a rule from text such as `if mode == 2 then heater_on + 1.5 <= heater_off`.
//
//     rule      = ["if" condition "then"] condition
//     condition = chains joined by "and" and "or", where "and" binds tighter
//     chain     = two or more sums, joined by <, <=, ==, !=, >= or >
//     sum       = terms joined by + and -, each of which may have a - of its own
//     term      = number | name | number "*" name
import scan { Scanner }
import ./rules { Coefficient, Comparison, Condition, Relation, Rule, Sum, Term }
import ./values { Name, Number, Value, name_characters }

const keywords: List<Text> = ["if", "then", "and", "or"]

// A parsed rule can be over a hundred times the size of its text, so reading stops at the limit.
pub data TooManyTerms {}

pub fn parse(text: Str) -> Rule {
  claim if succeeds { result.text == text }

  var input = scan.new(text), premise: Condition? = none, term_count = 0
  if input.eat_keyword("if", name_characters) {
    premise = parse_condition(edit input, edit term_count)
    if not input.eat_keyword("then", name_characters) { fail input.error("expected `then`") }
  }

  conclusion = parse_condition(edit input, edit term_count)
  input.expect_end()
  Rule { text, premise, conclusion }
}

fn parse_condition(edit input: Scanner, edit term_count: Int) -> Condition {
  var alternatives = List<List<Comparison>>()
  loop {
    var comparisons = parse_chain(edit input, edit term_count)
    while input.eat_keyword("and", name_characters) {
      comparisons += parse_chain(edit input, edit term_count)
    }

    alternatives.push(comparisons)
    if not input.eat_keyword("or", name_characters) { return Condition { alternatives } }
  }
}

// `a < b < c` means `a < b and b < c`.
fn parse_chain(edit input: Scanner, edit term_count: Int) -> List<Comparison> {
  var comparisons = List<Comparison>(), left = parse_sum(edit input)
  while parse_relation(edit input) is some(relation) {
    right = parse_sum(edit input)
    term_count += left.size + right.size
    if term_count > rules.max_terms { fail TooManyTerms {} }
    comparisons.push(Comparison { left, relation, right })
    left = right
  }

  if comparisons.is_empty() { fail input.error("expected <, <=, ==, !=, >= or >") }
  comparisons
}

fn parse_relation(edit input: Scanner) -> Relation? {
  if input.eat_token("<=") { return :at_most }
  if input.eat_token(">=") { return :at_least }
  if input.eat_token("==") { return :equal }
  if input.eat_token("!=") { return :unequal }
  if input.eat_token("<") { return :below }
  if input.eat_token(">") { return :above }
  none
}

fn parse_sum(edit input: Scanner) -> Sum {
  var terms: List<Term> = [parse_term(edit input, is_subtracted: false)]
  loop {
    is_subtracted = input.eat_token("-")
    if not is_subtracted and not input.eat_token("+") { break }
    terms.push(parse_term(edit input, is_subtracted))
    if terms.size > rules.max_terms_in_sum { fail input.error("a sum has too many terms") }
  }

  terms
}

fn parse_term(edit input: Scanner, is_subtracted: Bool) -> Term {
  is_negative = is_subtracted != input.eat_token("-")
  if not (input.skip_to_token() is some(first) and first.is_digit()) {
    return :scaled(if is_negative { -1 } else { 1 }, parse_name(edit input))
  }

  start = input.offset()
  magnitude = parse_number(edit input)
  number: Value = if is_negative { -magnitude } else { magnitude }
  if not input.eat_token("*") { return :constant(number) }
  coefficient =
    Coefficient.of(number) else fail input.error_at(start, "a coefficient can be at most 1000000")
  :scaled(coefficient, parse_name(edit input))
}

// This takes letters too, so that `2x` is refused as a whole, and `2e3` is read as a whole.
fn parse_number(edit input: Scanner) -> Value {
  start = input.offset()
  digits = input.eat_while(name_characters)
  if digits.lower_ascii().ends_with("e") and (input.eat("-") or input.eat("+")) {
    input.skip_while(name_characters)
  }

  if Number.read(input.text_since(start)) is some(number) and Value.of(number) is some(value) {
    return value
  }

  fail input.error_at(start, "expected a number of at most 9000000000, with at most 9 places")
}

fn parse_name(edit input: Scanner) -> Name {
  _ = input.skip_to_token()
  start = input.offset()
  word = input.eat_while(name_characters)
  if not keywords.has(word) and Name.of(word) is some(name) { return name }
  fail input.error_at(start, "expected a parameter")
}
