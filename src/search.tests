import ./helpers { Puzzle, configured, values_of }

const ample = 10_000_000

test "the search agrees with trying every sequence, and what it blames is enough" {
  var found = 0, impossible = 0
  for seed in 0..1_500 {
    puzzle = Puzzle(seed)
    configuration = puzzle.configuration()
    constraints = configuration.rules.map(named => Constraint(named, puzzle.start, puzzle.wanted))
    var budget = Budget(ample)
    match run(constraints, puzzle.movables(), puzzle.upload_limit, edit budget) {
      :found(groups) => {
        found += 1
        var sent = 0
        for group in groups {
          sent += group.sum(setting => 1 << setting.parameter)
          expect group.size <= puzzle.upload_limit
          expect configuration.broken_rules(puzzle.mix(sent)).is_empty()
        }

        expect constraints.all(
          it => it.parameters().all(parameter => ((sent >> parameter) & 1) == 1)
        )
      }
      :impossible(blame) => {
        impossible += 1
        expect not puzzle.is_possible(blame.map(at => constraints[at].name))
      }
      :out_of_budget(_) => panic("a puzzle is small")
    }
  }

  expect found > 200 and impossible > 200
}

// The count decides what a batch gets at a given budget, so a change to it is one that users see.
test "the search takes a fixed number of steps" {
  var budget = Budget(ample)
  for seed in 0..300 {
    puzzle = Puzzle(seed)
    constraints =
      puzzle.configuration().rules.map(it => Constraint(it, puzzle.start, puzzle.wanted))
    _ = run(constraints, puzzle.movables(), puzzle.upload_limit, edit budget)
  }

  expect ample - budget.left == 1_907_723
}

// x, y and z, and then 60 others, all go from 0 to 1. The last rule ties them all together.
fn with_bystanders(rules: List<Text>, upload_limit: UploadLimit, steps: Int) -> Outcome {
  var budget = Budget(steps)
  others = List.filled_by(60, i => "o{i}")
  names = ["x", "y", "z"] + others
  start = values_of(names.map(name => "{name}=0").join(" "))
  changes = values_of(names.map(name => "{name}=1").join(" "))
  configuration = configured(upload_limit, start, rules + ["{others.join("+")} <= 59 + x"])
  listed = movables.list(start, changes, Map())
  run(movables.constraints_of(configuration, listed), listed, upload_limit, edit budget)
}

test "an early mistake is undone without trying every order of what came after it" {
  expect with_bystanders(["if x == 1 then y == z"], 1, 100_000) is :found(_)
}

test "a knot is blamed without trying every order of what's around it" {
  expect with_bystanders(["y == z", "y >= 0"], 1, 100_000) == :impossible([0])
}

test "a search that runs out of budget names what was in its way" {
  expect with_bystanders(["y == z", "y >= 0"], 1, 0) == :out_of_budget([0, 1, 2])
  expect with_bystanders(["y == z", "y >= 0"], 1, 2_000) == :out_of_budget([0])
}
