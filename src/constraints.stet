// A rule as the searches see it. Without detours, each parameter has either its old value or its
// new one, so sending a change just shifts some comparisons by fixed amounts. With them, the
// amounts are for each unit that a parameter moves by.
import graph
import ./configuration { NamedRule }
import ./rules { Comparison, Condition, Relation }
import ./values { Values }

// A parameter is known by its position among those that the batch may send.
pub data Shift { parameter: Size, amount: i128 }

// A comparison. `excess` is how far its left side is above its right, at present.
pub data Test { relation: Relation, excess: i128, shifts: List<Shift> }

// The premise's tests are negated, so that a test that starts to pass can only help the constraint.
// `premise` and `conclusion` have the positions of each alternative's tests.
pub type Constraint {
  pub readonly name: Text,
  pub tests: List<Test>,
  premise: List<List<Size>>?,
  conclusion: List<List<Size>>,
}

pub fn Constraint.new(named: NamedRule, start: Values, changes: Values) -> Constraint {
  Constraint.per_unit(named, start, changes).scaled(parameter => {
    i128(changes.value_at(parameter).units) - start[changes.key_at(parameter)].units
  })
}

// Each shift is for a rise of one unit in one of the parameters of `changes`, whatever its value.
pub fn Constraint.per_unit(named: NamedRule, start: Values, changes: Values) -> Constraint {
  var tests = List<Test>()
  premise = named.rule.premise.map(condition => add_tests(edit tests, condition, start, changes))
  for edit test in tests { test.relation = opposite(test.relation) }
  conclusion = add_tests(edit tests, named.rule.conclusion, start, changes)
  Constraint { name: named.name, tests, premise, conclusion }
}

// Multiplies each shift by the number of units that its parameter moves by.
pub fn Constraint.scaled(take self, units: fn(Size) -> i128) -> Constraint {
  for edit test in @tests {
    for edit shift in test.shifts { shift.amount *= units(shift.parameter) }
    test.shifts.retain(shift => shift.amount != 0)
  }

  self
}

fn add_tests(
  edit tests: List<Test>,
  condition: Condition,
  start: Values,
  changes: Values,
) -> List<List<Size>> {
  condition.alternatives.map(alternative => alternative.map(comparison => {
    position: Size = tests.size
    tests.push(test_for(comparison, start, changes))
    position
  }))
}

fn test_for(comparison: Comparison, start: Values, changes: Values) -> Test {
  var amounts = Map<Size, i128>()
  for (side, sign) in [(comparison.left, 1), (comparison.right, -1)] {
    for term in side {
      if term is :scaled(coefficient, name) and changes.position(name) is some(parameter) {
        amounts.get_or_insert(parameter, 0) += coefficient.units * sign
      }
    }
  }

  shifts =
    amounts.map((parameter, amount) => Shift { parameter, amount }).filter(it => it.amount != 0)
  Test { relation: comparison.relation, excess: comparison.excess(start), shifts }
}

table opposite(relation: Relation) -> Relation {
  :below    => :at_least
  :at_most  => :above
  :equal    => :unequal
  :unequal  => :equal
  :at_least => :below
  :above    => :at_most
}

pub fn Constraint.holds(self) -> Bool { @holds_if(test => test.passes()) }

// False if the rule is sure to hold for any mix of old and new values.
pub fn Constraint.may_break(self) -> Bool { @may_break_within(_ => (0, 1)) }

// The same, if each change's shifts may be multiplied by anything between two bounds.
pub fn Constraint.may_break_within(self, bounds: fn(Size) -> (i128, i128)) -> Bool {
  not @holds_if(test => test.always_passes(bounds))
}

fn Constraint.holds_if(self, passes: fn(Test) -> Bool) -> Bool {
  if @conclusion.any(alternative => alternative.all(at => passes(@tests[at]))) { return true }
  @premise is some(premise)
    and premise.all(alternative => alternative.any(at => passes(@tests[at])))
}

// The parameters that affect the constraint, in order.
pub fn Constraint.parameters(self) -> List<Size> {
  var parameters = @tests.flat_map(test => test.shifts.map(shift => shift.parameter)).sorted()
  parameters.dedup()
  parameters
}

pub fn Test.passes(self) -> Bool { @relation.accepts(@excess) }

fn Test.always_passes(self, bounds: fn(Size) -> (i128, i128)) -> Bool {
  var lowest = @excess, highest = @excess
  for shift in @shifts {
    (low, high) = bounds(shift.parameter)
    lowest += min(shift.amount * low, shift.amount * high)
    highest += max(shift.amount * low, shift.amount * high)
  }

  @relation.accepts(lowest)
    and @relation.accepts(highest)
    and (@relation.accepts(0) or not lowest < 0 < highest)
}

// Whether a shift moves a test that's failing toward passing.
pub fn Test.is_helped_by(self, shift: Shift) -> Bool {
  match @relation {
    :below | :at_most => shift.amount < 0
    :above | :at_least => shift.amount > 0
    :equal => (shift.amount > 0) == (@excess < 0)
    :unequal => true
  }
}

// Divides constraints into clusters that share no parameter, and so can be searched one at a time.
// Each constraint has to depend on some parameter.
pub fn clusters(take constraints: List<Constraint>) -> List<List<Constraint>> {
  var linked = graph.UnionFind.new()
  for constraint in constraints {
    parameters = constraint.parameters()
    for parameter in parameters { _ = linked.union(parameters[0], parameter) }
  }

  constraints.group_by(constraint => linked.find(constraint.parameters()[0])).values()
}
