// Searches for an order in which to send the changes that some constraints tie together.
//
// It's a depth-first search over which changes have been sent. A move is a group of changes after
// which every constraint holds, and smaller groups are tried first. A group only grows by a change
// that helps a constraint which the group has broken. That misses no sequence, since any upload
// can be divided into such groups.
//
// Each dead end comes with its blame: constraints that would make it a dead end by themselves. The
// search backs up past every move that didn't affect those, and the blame for the starting point is
// the reason that no order exists.
import ./budget { Budget, OutOfBudget }
import ./constraints { Constraint }
import ./orders { Outcome, with_final_values }
import ./values { UploadLimit, max_parameters }

// The constraints have to hold before any change is sent, and after all of them are.
pub fn run(constraints: [Constraint], upload_limit: UploadLimit, edit budget: Budget) -> Outcome {
  var search = Search(constraints, upload_limit, budget)
  outcome = search.outcome()
  budget = search.budget
  outcome
}

type Blame = Set<Size>

pub data Effect { constraint: Size, test: Size, amount: i128 }

// What sending one change does.
pub data Reach { effects: List<Effect> = [], constraints: List<Size> = [] }

pub type Search {
  constraints: List<Constraint>,
  reach: List<Reach>,  // by parameter
  upload_limit: UploadLimit,
  pub budget: Budget,
  pub readonly broken: Set<Size> = Set(),     // by the group that's being built
  groups: List<List<Size>> = [],              // the moves that led here
  dead_ends: Map<List<Size>, Blame> = Map(),  // by the parameters that were still to be sent
  dead_end_bytes: Int = 0,
  fewest_pending: Int = Int.max_value(),  // the furthest point at which a group was refused
  in_the_way: Blame = Set(),              // what refused groups there
}

// The search for one move. `size` is the size of group that's being tried, and it's 1 at first.
type Move {
  pending: List<Size>,
  is_free: List<Bool>,  // by parameter: pending, and neither in the group nor already tried in it
  group: List<Size> = [],
  size: Int = 0,
  needs_larger_group: Bool = true,
  blame: Blame = Set(),
}

// `dead_end` means that no other group need be tried either.
type Try = solved | failed | dead_end

// Setting up a search is charged too, since explaining an obstruction may take many of them.
pub const steps_to_copy_test = 50

// Past this, dead ends are forgotten, which only costs time.
const max_dead_end_bytes = 32 << 20

pub fn Search.new(constraints: [Constraint], upload_limit: UploadLimit, budget: Budget) -> Search {
  var reach = List.filled(max_parameters, Reach {}), steps = max_parameters
  for at, constraint in constraints {
    for parameter in constraint.parameters() { reach[parameter].constraints.push(at) }
    for position, test in constraint.tests {
      steps += steps_to_copy_test + test.shifts.size
      for shift in test.shifts {
        effect = Effect { constraint: at, test: position, amount: shift.amount }
        reach[shift.parameter].effects.push(effect)
      }
    }
  }

  Search { constraints: copy constraints, reach, upload_limit, budget: Budget(budget.left - steps) }
}

fn Search.outcome(edit self) -> Outcome {
  var pending = List<Size>()
  for parameter, reach in @reach {
    if not reach.effects.is_empty() { pending.push(parameter) }
  }

  // Large shifts go first, while there are still small ones to balance them with.
  pending.sort_by(parameter => -(@reach[parameter].effects.map(it => it.amount.abs()).max() else 0))
  blame = @explore(pending) catch OutOfBudget {} {
    if @in_the_way.is_empty() {
      return :out_of_budget(List.filled_by(@constraints.size, at => at))
    }

    return :out_of_budget(@in_the_way.keys().sorted())
  }

  if blame is some(constraints) {
    :impossible(constraints.keys().sorted())
  } else {
    :found(@groups.map(group => with_final_values(group)))
  }
}

// Returns none once `groups` has sent everything. Otherwise it leaves the search where it was.
// allow(may-not-terminate): each level of the recursion sends one more of at most 1,000 changes
fn Search.explore(edit self, take pending: List<Size>) -> Blame? fails OutOfBudget {
  if pending.size <= @upload_limit {
    @groups.push(pending)
    return none
  }

  @budget.spend(pending.size)
  if @dead_ends.get(pending) is some(blame) {
    @budget.charge(blame.size)
    return blame
  }

  var move = Move { pending, is_free: List.filled(max_parameters, false) }
  for parameter in pending { move.is_free[parameter] = true }
  while move.needs_larger_group and move.size < @upload_limit {
    move.size += 1
    move.needs_larger_group = false
    match @grow(edit move, pending) {
      :solved => return none
      :dead_end => break
      :failed => {}
    }
  }

  @remember_dead_end(pending, move.blame)
  move.blame
}

// Tries the group with each candidate added. Once one has been tried, the later tries leave it out,
// so that no group is built twice.
fn Search.grow(edit self, edit move: Move, candidates: [Size]) -> Try fails OutOfBudget {
  for parameter in candidates {
    move.is_free[parameter] = false
    move.group.push(parameter)
    @shift(parameter, 1)
    outcome = if @broken.is_empty() { @try_group(edit move) } else { @mend_group(edit move) }
    if outcome is :solved { return outcome }
    @shift(parameter, -1)
    _ = move.group.pop()
    if outcome is :dead_end { return outcome }
  }

  for parameter in candidates { move.is_free[parameter] = true }
  :failed
}

// Goes on from a group that breaks nothing.
fn Search.try_group(edit self, edit move: Move) -> Try fails OutOfBudget {
  if move.group.size < move.size { return :failed }  // It was tried when groups were smaller.

  @groups.push(move.group)
  sent = Set.of(move.group)
  blame = @explore(move.pending.filter(parameter => not sent.has(parameter))) else return :solved
  _ = @groups.pop()
  if move.group.any(parameter => @reach[parameter].constraints.any(at => blame.has(at))) {
    move.blame.add_all(blame)
    return :failed
  }

  move.blame = blame
  :dead_end
}

// Grows a group that breaks something, by each change that could mend one broken constraint.
fn Search.mend_group(edit self, edit move: Move) -> Try fails OutOfBudget {
  @note_refusal(move.pending.size)
  if move.group.size == move.size and move.size < @upload_limit {
    move.needs_larger_group = true
    return :failed
  }

  (constraint, helpers) = @hardest_to_mend(move.is_free)
  move.blame.add(constraint)
  if move.group.size == move.size { :failed } else { @grow(edit move, helpers) }
}

// The broken constraint that has the fewest helpers. The choice mustn't depend on the order of
// `broken`, since `try_group` relies on each size of group retracing the smaller ones.
pub fn Search.hardest_to_mend(edit self, is_free: [Bool]) -> (Size, List<Size>) fails OutOfBudget {
  var hardest: (Size, List<Size>)? = none
  for at in @broken.keys().sorted() {
    helpers = @helpers(at, is_free)
    if hardest is some((_, fewest)) and fewest.size <= helpers.size { continue }
    hardest = (at, helpers)
  }

  hardest else panic("a constraint is broken")
}

fn Search.helpers(edit self, constraint: Size, is_free: [Bool]) -> List<Size> fails OutOfBudget {
  var helpers = List<Size>(), steps = 0
  for test in @constraints[constraint].tests {
    steps += 1
    if test.passes() { continue }
    steps += test.shifts.size
    for shift in test.shifts {
      if is_free[shift.parameter] and test.is_helped_by(shift) { helpers.push(shift.parameter) }
    }
  }

  @budget.spend(steps)
  if @constraints[constraint].tests.size == 1 { helpers } else { Set.of(helpers).into_list() }
}

// Sends a change if `direction` is 1, and takes it back if it's -1.
pub fn Search.shift(edit self, parameter: Size, direction: i128) fails OutOfBudget {
  var steps = @reach[parameter].effects.size
  for effect in @reach[parameter].effects {
    @constraints[effect.constraint].tests[effect.test].excess += effect.amount * direction
  }

  for at in @reach[parameter].constraints {
    steps += @constraints[at].tests.size
    if @constraints[at].holds() { @broken.swap_remove(at) } else { @broken.add(at) }
  }

  @budget.spend(steps)
}

fn Search.note_refusal(edit self, pending_count: Int) {
  if pending_count > @fewest_pending { return }
  if pending_count < @fewest_pending { @in_the_way.clear() }
  @fewest_pending = pending_count
  @in_the_way.add_all(@broken)
  @budget.charge(@broken.size)
}

fn Search.remember_dead_end(edit self, pending: List<Size>, blame: Blame) {
  @budget.charge(blame.size)
  @dead_end_bytes += 200 + 8 * pending.size + 32 * blame.size
  if @dead_end_bytes > max_dead_end_bytes {
    @dead_ends.clear()
    @dead_end_bytes = 0
  }

  @dead_ends[pending] = blame
}
