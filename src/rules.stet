// What a rule is, and when it holds. rule_text.stet reads one from its text.
import ./values { Name, Number, OnBoard, Value, Values }

// With these two limits, any sum fits in an i128.
pub type Coefficient = Number where -1_000_000 <= it <= 1_000_000
pub const max_terms_in_sum = 2_000

// Every rule is evaluated at each stopping point, so this bounds the work of checking a sequence.
// It's for all of a spacecraft's rules, and the middle of `a < b < c` counts twice.
pub const max_terms = 50_000

pub type Term = constant(Value) | scaled(Coefficient, Name)
pub type Sum = List<Term> where it.size <= max_terms_in_sum
pub type Relation = below | at_most | equal | unequal | at_least | above

pub data Comparison { left: Sum, relation: Relation, right: Sum }

// Comparisons that are joined by `and`, in alternatives that are joined by `or`.
pub data Condition { alternatives: List<List<Comparison>> }

// A rule holds if its conclusion is true, or if it has a premise that's false.
pub data Rule { text: Text, premise: Condition?, conclusion: Condition }

// The premise's comparisons, and then the conclusion's.
pub fn Rule.comparisons(self) -> List<Comparison> {
  alternatives = (@premise?.alternatives else []) + @conclusion.alternatives
  alternatives.flat_map(alternative => alternative)
}

pub fn Rule.terms(self) -> List<Term> { @comparisons().flat_map(it => it.left + it.right) }

// What a rule means, in arithmetic that can't overflow. Amounts are in units of 10^-18, so that
// nothing is rounded. A parameter with no value counts as 0 here, and panics in the code.

pub spec fn exact_term(term: Term, values: OnBoard) -> Int {
  match term {
    :constant(value) => value.units * 1_000_000_000
    :scaled(coefficient, name) => coefficient.units * (values.get(name)?.units else 0)
  }
}

pub spec fn exact_sum(terms: [Term], values: OnBoard) -> Int {
  terms.sum(term => exact_term(term, values))
}

pub spec fn is_true(comparison: Comparison, values: OnBoard) -> Bool {
  left = exact_sum(comparison.left, values)
  right = exact_sum(comparison.right, values)
  match comparison.relation {
    :below => left < right
    :at_most => left <= right
    :equal => left == right
    :unequal => left != right
    :at_least => left >= right
    :above => left > right
  }
}

pub spec fn is_met(condition: Condition, values: OnBoard) -> Bool {
  any alternative in condition.alternatives {
    every comparison in alternative { is_true(comparison, values) }
  }
}

pub spec fn is_obeyed(rule: Rule, values: OnBoard) -> Bool {
  is_met(rule.conclusion, values) or (rule.premise is some(premise) and not is_met(premise, values))
}

// The code that evaluates a rule.

pub fn Rule.holds(self, values: Values) -> Bool {
  claim result == is_obeyed(self, SpecMap.of(values))

  if @premise is some(premise) and not premise.holds(values) { return true }
  @conclusion.holds(values)
}

fn Condition.holds(self, values: Values) -> Bool {
  claim result == is_met(self, SpecMap.of(values))

  @alternatives.any(alternative => alternative.all(comparison => comparison.holds(values)))
}

fn Comparison.holds(self, values: Values) -> Bool {
  claim result == is_true(self, SpecMap.of(values))

  @relation.accepts(@excess(values))
}

// How far the left side is above the right.
pub fn Comparison.excess(self, values: Values) -> i128 {
  claim result == exact_sum(@left, SpecMap.of(values)) - exact_sum(@right, SpecMap.of(values))

  total(@left, values) - total(@right, values)
}

pub fn Relation.accepts(self, excess: i128) -> Bool {
  match self {
    :below => excess < 0
    :at_most => excess <= 0
    :equal => excess == 0
    :unequal => excess != 0
    :at_least => excess >= 0
    :above => excess > 0
  }
}

fn total(terms: Sum, values: Values) -> i128 {
  claim result == exact_sum(terms, SpecMap.of(values))

  terms.sum(term => term.amount(values))
}

pub fn Term.amount(self, values: Values) -> i128 {
  claim result == exact_term(self, SpecMap.of(values))

  match self {
    :constant(value) => i128(value.units) * 1_000_000_000
    :scaled(coefficient, name) => {
      value = values.get(name) else panic("a rule only names parameters that have values")
      i128(coefficient.units) * i128(value.units)
    }
  }
}
