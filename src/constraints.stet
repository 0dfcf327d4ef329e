// A rule as the searches see it. Its comparisons are linear, so each unit that a parameter moves by
// just shifts some of them by fixed amounts.
import graph
import ./configuration { NamedRule }
import ./rules { Comparison, Condition, Relation }
import ./values { Values }

// How much a test's excess rises as a parameter does. A parameter is known by its position among
// those that the batch may send.
pub data Shift { parameter: Size, per_unit: i128 }

// A comparison. `excess` is how far its left side is above its right, at present.
pub data Test { relation: Relation, excess: i128, shifts: List<Shift> }

// The premise's tests are negated, so that a test that starts to pass can only help the constraint.
// `premise` and `conclusion` have the positions of each alternative's tests.
pub type Constraint {
  pub readonly name: Text,
  pub tests: List<Test>,
  premise: List<List<Size>>?,
  conclusion: List<List<Size>>,
}

// The parameters are those of `movable`, whatever its values are. The others stay as in `start`.
pub fn Constraint.new(named: NamedRule, start: Values, movable: Values) -> Constraint {
  var tests = List<Test>()
  premise = named.rule.premise.map(condition => add_tests(edit tests, condition, start, movable))
  for edit test in tests { test.relation = opposite(test.relation) }
  conclusion = add_tests(edit tests, named.rule.conclusion, start, movable)
  Constraint { name: named.name, tests, premise, conclusion }
}

// The same constraint, if only some of its parameters will move.
pub fn Constraint.limited_to(take self, will_move: fn(Size) -> Bool) -> Constraint {
  for edit test in @tests { test.shifts.retain(shift => will_move(shift.parameter)) }
  self
}

fn add_tests(
  edit tests: List<Test>,
  condition: Condition,
  start: Values,
  movable: Values,
) -> List<List<Size>> {
  condition.alternatives.map(alternative => alternative.map(comparison => {
    position: Size = tests.size
    tests.push(test_for(comparison, start, movable))
    position
  }))
}

fn test_for(comparison: Comparison, start: Values, movable: Values) -> Test {
  var amounts = Map<Size, i128>()
  for (side, sign) in [(comparison.left, 1), (comparison.right, -1)] {
    for term in side {
      if term is :scaled(coefficient, name) and movable.position(name) is some(parameter) {
        amounts.get_or_insert(parameter, 0) += coefficient.units * sign
      }
    }
  }

  shifts = amounts
    .map((parameter, per_unit) => Shift { parameter, per_unit })
    .filter(it => it.per_unit != 0)
  Test { relation: comparison.relation, excess: comparison.excess(start), shifts }
}

table opposite(relation: Relation) -> Relation {
  :below    => :at_least
  :at_most  => :above
  :equal    => :unequal
  :unequal  => :equal
  :at_least => :below
  :above    => :at_most
}

pub fn Constraint.holds(self) -> Bool {
  if @tests is [only] { return only.passes() }  // for speed, as most rules are one comparison
  @holds_if(test => test.passes())
}

// False if the rule is sure to hold while each parameter stays between two bounds, which are in
// units from its starting value.
pub fn Constraint.may_break(self, bounds: fn(Size) -> (i128, i128)) -> Bool {
  not @holds_if(test => test.always_passes(bounds))
}

fn Constraint.holds_if(self, passes: fn(Test) -> Bool) -> Bool {
  if @conclusion.any(alternative => alternative.all(at => passes(@tests[at]))) { return true }
  @premise is some(premise)
    and premise.all(alternative => alternative.any(at => passes(@tests[at])))
}

// The parameters that affect the constraint, in order.
pub fn Constraint.parameters(self) -> List<Size> {
  var parameters = @tests.flat_map(test => test.shifts.map(shift => shift.parameter)).sorted()
  parameters.dedup()
  parameters
}

pub fn Test.passes(self) -> Bool { @relation.accepts(@excess) }

fn Test.always_passes(self, bounds: fn(Size) -> (i128, i128)) -> Bool {
  var lowest = @excess, highest = @excess
  for shift in @shifts {
    (low, high) = bounds(shift.parameter)
    lowest += min(shift.per_unit * low, shift.per_unit * high)
    highest += max(shift.per_unit * low, shift.per_unit * high)
  }

  @relation.accepts(lowest)
    and @relation.accepts(highest)
    and (@relation.accepts(0) or not lowest < 0 < highest)
}

// Which way a test's excess has to go, if it's failing.
pub type Need = rise | fall | either

pub fn Test.need(self) -> Need {
  match @relation {
    :below | :at_most => :fall
    :above | :at_least => :rise
    :equal => if @excess < 0 { :rise } else { :fall }
    :unequal => :either
  }
}

// Whether moving the parameter up, or else down, takes the excess that way.
pub fn Shift.helps(self, need: Need, moves_up: Bool) -> Bool {
  excess_rises = (@per_unit > 0) == moves_up
  need == :either or excess_rises == (need == :rise)
}

// Divides constraints into clusters that share no parameter, and so can be searched one at a time.
// Each constraint has to depend on some parameter.
pub fn clusters(take constraints: List<Constraint>) -> List<List<Constraint>> {
  var linked = graph.UnionFind.new()
  for constraint in constraints {
    parameters = constraint.parameters()
    for parameter in parameters { _ = linked.union(parameters[0], parameter) }
  }

  constraints.group_by(constraint => linked.find(constraint.parameters()[0])).values()
}
