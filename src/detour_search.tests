import ./helpers { Puzzle, configured, values_of, via_of }
import ./configuration { Configuration }
import ./sequence { Sequence }
import ./values { Values }
import ./via { Via }

const ample = 10_000_000

// Searches all of the rules together, with a detour allowed for every parameter in `via`.
fn searched(
  configuration: Configuration,
  changes: Values,
  via: Via,
  edit budget: Budget,
) -> Outcome {
  listed = movables.list(configuration.values, changes, via)
  constraints = movables.constraints_of(configuration, listed)
  may_detour = movables.in_via(listed)
  run(constraints, listed, may_detour, configuration.upload_limit, edit budget)
}

test "the search agrees with trying every sequence, and what it blames is enough" {
  set_time_limit(2m)
  var found = 0, impossible = 0
  for seed in 0..3_000 {
    puzzle = Puzzle.with_via(seed)
    configuration = puzzle.configuration()
    var budget = Budget(ample)
    match searched(configuration, puzzle.wanted, puzzle.via, edit budget) {
      :found(groups) => {
        listed = puzzle.movables()
        uploads = groups.map(group => movables.upload(group, listed))
        if uploads.sum(it => it.size) > puzzle.wanted.size { found += 1 }

        // A change that no rule mentions isn't the search's to send.
        wanted = puzzle.wanted.filter((name, _) => uploads.any(upload => upload.has(name)))
        expect Sequence.checked(configuration, wanted, uploads, puzzle.via) is not none
        expect puzzle.has_path(configuration.rules.map(it => copy it.name), puzzle.via)
      }
      :impossible(blame) => {
        impossible += 1
        expect not puzzle.has_path(blame.map(at => configuration.rules[at].name), puzzle.via)
      }
      :out_of_budget(_) => panic("a puzzle is small")
    }
  }

  expect found > 200 and impossible > 200
}

// The count decides what a batch gets at a given budget, so a change to it is one that users see.
test "the search takes a fixed number of steps" {
  var budget = Budget(ample)
  for seed in 0..300 {
    puzzle = Puzzle.with_via(seed)
    _ = searched(puzzle.configuration(), puzzle.wanted, puzzle.via, edit budget)
  }

  expect ample - budget.left == 1_812_197
}

// x, y, z and `en`, and then 60 others that may go back and forth. The last rule ties them
// together.
fn with_bystanders(rules: List<Text>, steps: Int = 100_000) -> Outcome {
  var budget = Budget(steps)
  others = List.filled_by(60, i => "o{i}")
  names = ["x", "y", "z"] + others
  start = values_of(names.map(name => "{name}=0").join(" ") + " en=1")
  changes = values_of(names.map(name => "{name}=1").join(" "))
  via = via_of(others.map(name => "{name}=-1,2").join(" ") + " en=0")
  configuration = configured(1, start, rules + ["{others.join("+")} <= 59 + x + z"])
  searched(configuration, changes, via, edit budget)
}

test "an early mistake is undone without trying every point that came after it" {
  expect with_bystanders(["if x == 1 then y == z", "if en == 1 then y == z"]) is :found(_)
}

test "a knot is blamed without trying every point around it" {
  expect with_bystanders(["if en >= 0 then y == z", "y >= 0"]) == :impossible([0])
}

test "a search that runs out of budget names what was in its way, or else all of its rules" {
  rules: List<Text> = ["if en >= 0 then x == y", "y >= 0"]
  expect with_bystanders(rules, 0) == :out_of_budget([0, 1, 2])
  expect with_bystanders(rules, 400) == :out_of_budget([0])
}
