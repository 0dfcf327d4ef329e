// The bookkeeping that the searches share. As a search moves parameters, its tracker knows which
// constraints are broken, and charges the budget for finding out.
import ./budget { Budget, OutOfBudget }
import ./constraints { Constraint }
import ./movables { Movable }
import ./orders { Outcome }
import ./values { max_parameters }

// A constraint is known by its position. What a search has yet to do is its distance, which each
// search measures in its own way.
pub type Tracker {
  pub readonly constraints: List<Constraint>,
  pub readonly broken: Set<Size> = Set(),
  pub budget: Budget,
  reach: List<Reach>,              // by parameter
  moves_up: List<Bool>,            // whether each span is positive, kept apart for speed
  nearest: Int = Int.max_value(),  // the least distance at which a move was refused
  in_the_way: Set<Size> = Set(),   // what refused moves there
}

// What moving one parameter affects. `span` is the units from its starting value to its final one.
data Reach { span: i128 = 0, effects: List<Effect> = [], constraints: List<Size> = [] }

data Effect { constraint: Size, test: Size, per_unit: i128 }

// Setting up a search is charged too, since explaining an obstruction may take many of them. A
// test's copy has to be allocated, which takes far longer than a look at it.
const steps_to_copy_test = 50

// The constraints have to hold, and their parameters have to be below `parameter_count`.
pub fn Tracker.new(
  take constraints: List<Constraint>,
  parameter_count: Size,
  take budget: Budget,
  span_of: fn(Size) -> i128,
) -> Tracker {
  var reach = List.filled_by(parameter_count, _ => Reach {})
  var moves_up = List.filled(parameter_count, false)
  for at, constraint in constraints {
    for position, test in constraint.tests {
      budget.charge(steps_to_copy_test + test.shifts.size)
      for shift in test.shifts {
        edit reached = reach[shift.parameter]
        if reached.effects.is_empty() {
          reached.span = span_of(shift.parameter)
          moves_up[shift.parameter] = reached.span > 0
        }

        reached.effects.push(Effect { constraint: at, test: position, per_unit: shift.per_unit })
        if reached.constraints.last() != at { reached.constraints.push(at) }
      }
    }
  }

  Tracker { constraints, budget, moves_up, reach }
}

// A search without detours keeps lists with a place for every parameter, and pays a step for each.
pub fn Tracker.without_detours(
  constraints: [Constraint],
  listed: [Movable],
  take budget: Budget,
) -> Tracker {
  budget.charge(max_parameters)
  Tracker(copy constraints, listed.size, budget, parameter => listed[parameter].span())
}

// The parameters that affect some constraint. Those with large shifts go first, while there are
// still small ones to balance them with.
pub fn Tracker.largest_first(self) -> List<Size> {
  var sized = List<(i128, Size)>()
  for parameter, reach in @reach {
    largest = reach.effects.max_by(effect => effect.per_unit.abs()) else continue
    sized.push((-(largest.per_unit * reach.span).abs(), parameter))
  }

  sized.sorted().map(((_, parameter)) => parameter)
}

pub fn Tracker.affects_any(self, parameter: Size, constraints: Set<Size>) -> Bool {
  @reach[parameter].constraints.any(at => constraints.has(at))
}

// Moves a parameter from its starting value to its final one.
pub fn Tracker.send(edit self, parameter: Size) fails OutOfBudget {
  @move_by(parameter, @reach[parameter].span)
}

pub fn Tracker.take_back(edit self, parameter: Size) fails OutOfBudget {
  @move_by(parameter, -@reach[parameter].span)
}

pub fn Tracker.move_by(edit self, parameter: Size, units: i128) fails OutOfBudget {
  var steps = @reach[parameter].effects.size
  for effect in @reach[parameter].effects {
    @constraints[effect.constraint].tests[effect.test].excess += effect.per_unit * units
  }

  for at in @reach[parameter].constraints {
    steps += @constraints[at].tests.size
    if @constraints[at].holds() { @broken.swap_remove(at) } else { @broken.add(at) }
  }

  @budget.spend(steps)
}

// The broken constraint that has the fewest helpers, which are the free parameters whose final
// values could mend it. The choice mustn't depend on the order of `broken`, since search.stet
// relies on each size of group retracing the smaller ones.
pub fn Tracker.hardest_to_mend(edit self, is_free: [Bool]) -> (Size, List<Size>) fails OutOfBudget {
  var hardest: (Size, List<Size>)? = none
  for at in @broken.keys().sorted() {
    helpers = @helpers(at, is_free)
    if hardest is some((_, fewest)) and fewest.size <= helpers.size { continue }
    hardest = (at, helpers)
  }

  hardest else panic("a constraint is broken")
}

fn Tracker.helpers(edit self, constraint: Size, is_free: [Bool]) -> List<Size> fails OutOfBudget {
  moves_up = @moves_up[..]
  var helpers = List<Size>(), steps = 0
  for test in @constraints[constraint].tests {
    steps += 1
    if test.passes() { continue }
    steps += test.shifts.size
    need = test.need()
    for shift in test.shifts {
      if is_free[shift.parameter] and shift.helps(need, moves_up[shift.parameter]) {
        helpers.push(shift.parameter)
      }
    }
  }

  @budget.spend(steps)
  if @constraints[constraint].tests.size == 1 { helpers } else { Set.of(helpers).into_list() }
}

// Notes that a constraint refused a move.
pub fn Tracker.note_refusal(edit self, constraint: Size, distance: Int) {
  if @advance_to(distance) { @in_the_way.add(constraint) }
}

// The same for every constraint that's broken, at a step each.
pub fn Tracker.note_refusals(edit self, distance: Int) {
  if not @advance_to(distance) { return }
  @in_the_way.add_all(@broken)
  @budget.charge(@broken.size)
}

// Only the refusals that are nearest to the end are kept. Returns false if there are nearer ones.
fn Tracker.advance_to(edit self, distance: Int) -> Bool {
  if distance < @nearest {
    @nearest = distance
    @in_the_way.clear()
  }

  distance == @nearest
}

// Names what was in the way where the search got furthest, or else every constraint.
pub fn Tracker.out_of_budget(self) -> Outcome {
  if @in_the_way.is_empty() {
    return :out_of_budget(List.filled_by(@constraints.size, at => at))
  }

  :out_of_budget(@in_the_way.keys().sorted())
}
