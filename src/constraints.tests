import ./helpers { Puzzle, configured, values_of }
import ./movables { Movable }

const one: i128 = 1_000_000_000  // in units

fn Constraint.after_sending(self, sent: Int, listed: [Movable]) -> Constraint {
  var moved = self
  for edit test in moved.tests {
    test.excess += test.shifts
      .filter(it => ((sent >> it.parameter) & 1) == 1)
      .sum(it => it.per_unit * listed[it.parameter].span())
  }

  moved
}

test "a constraint agrees with its rule on every mix of old and new values" {
  puzzle = Puzzle(each(0..200))
  listed = puzzle.movables()
  for named in puzzle.configuration().rules {
    constraint = Constraint(named, puzzle.start, puzzle.wanted)
    for sent in 0..1 << puzzle.wanted.size {
      holds = named.rule.holds(puzzle.mix(sent))
      expect constraint.after_sending(sent, listed).holds() == holds
      expect holds or movables.binding([constraint], listed).size == 1
    }
  }
}

fn constraints_for(texts: List<Text>) -> List<Constraint> {
  (start, changes) = (values_of("a=0 b=0 c=0 d=0 fixed=0"), values_of("a=1 b=1 c=1 d=1"))
  configured(1, start, texts).rules.map(named => Constraint(named, start, changes))
}

test "a rule that no mix can break needs no search" {
  texts: List<Text> = [
    "a + b <= 2",
    "fixed == 0",
    "if fixed > 0 then a == b",
    "a - a == 0",
    "a <= b",
  ]
  expect constraints_for(texts).map(it => it.may_break(_ => (0, one)))
    == [false, false, false, false, true]
}

test "constraints are clustered by the parameters that they share" {
  found = clusters(constraints_for(["a <= b + fixed", "d >= fixed", "b <= c"]))
  expect found.map(cluster => cluster.map(it => it.name).join(" ")) == ["r0 r2", "r1"]
}

test "a rule that only a detour can break needs a search just if the detour goes that far" {
  (start, changes) = (values_of("a=5 b=0"), values_of("a=6"))
  named = configured(1, start, ["b <= 2 * a <= 14"]).rules[0]
  constraint = Constraint(named, start, changes)
  expect not constraint.may_break(_ => (-5 * one, 2 * one))
  expect constraint.may_break(_ => (-5 * one - 1, 2 * one))
  expect constraint.may_break(_ => (-5 * one, 2 * one + 1))
}
