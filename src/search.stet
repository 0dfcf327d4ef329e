// Searches for an order in which to send the changes that some constraints tie together.
//
// It's a depth-first search over which changes have been sent. A move is a group of changes after
// which every constraint holds, and smaller groups are tried first. A group only grows by a change
// that helps a constraint which the group has broken. That misses no sequence, since any upload
// can be divided into such groups.
//
// Each dead end comes with its blame: constraints that would make it a dead end by themselves. The
// search backs up past every move that didn't affect those, and the blame for the starting point is
// the reason that no order exists.
import ./budget { Budget, OutOfBudget, bytes_to_remember }
import ./constraints { Constraint }
import ./movables { Movable }
import ./orders { Outcome, with_final_values }
import ./tracker { Tracker }
import ./values { UploadLimit, max_parameters }

// The constraints have to hold before any change is sent, and after all of them are. Each of their
// parameters has to change.
pub fn run(
  constraints: [Constraint],
  listed: [Movable],
  upload_limit: UploadLimit,
  edit budget: Budget,
) -> Outcome {
  var search = Search {
    tracker: Tracker.without_detours(constraints, listed, budget),
    upload_limit,
  }

  outcome = search.finish() catch OutOfBudget {} { search.tracker.out_of_budget() }
  budget = search.tracker.budget
  outcome
}

type Blame = Set<Size>

type Search {
  tracker: Tracker,  // stands after `groups`, and the group that's being built
  upload_limit: UploadLimit,
  groups: List<List<Size>> = [],              // those that led here
  dead_ends: Map<List<Size>, Blame> = Map(),  // by the parameters that were still to be sent
  dead_end_bytes: Int = 0,
}

// The search for the next group. `size` is the size of group that's being tried, and it's 1 at
// first.
type Choice {
  pending: List<Size>,
  is_free: List<Bool>,  // by parameter: pending, and neither in the group nor already tried in it
  group: List<Size> = [],
  size: Int = 0,
  needs_larger_group: Bool = true,
  blame: Blame = Set(),
}

// `dead_end` means that no other group need be tried either.
type Try = solved | failed | dead_end

// Past this, dead ends are forgotten, which only costs time.
const max_dead_end_bytes = 32 << 20

// A set's member also has a hash, a slot and spare room.
const bytes_per_blamed = 32

fn Search.finish(edit self) -> Outcome fails OutOfBudget {
  if @explore(@tracker.largest_first()) is some(blame) { return :impossible(blame.keys().sorted()) }

  :found(@groups.map(group => with_final_values(group)))
}

// Returns none once `groups` has sent everything. Otherwise it leaves the search where it was.
// allow(may-not-terminate): each level of the recursion sends one more of at most 1,000 changes
fn Search.explore(edit self, take pending: List<Size>) -> Blame? fails OutOfBudget {
  if pending.size <= @upload_limit {
    @groups.push(pending)
    return none
  }

  @tracker.budget.spend(pending.size)
  if @dead_ends.get(pending) is some(blame) {
    @tracker.budget.charge(blame.size)
    return blame
  }

  var choice = Choice { pending, is_free: List.filled(max_parameters, false) }
  for parameter in pending { choice.is_free[parameter] = true }
  while choice.needs_larger_group and choice.size < @upload_limit {
    choice.size += 1
    choice.needs_larger_group = false
    match @grow(edit choice, pending) {
      :solved => return none
      :dead_end => break
      :failed => {}
    }
  }

  @remember_dead_end(pending, choice.blame)
  choice.blame
}

// Tries the group with each candidate added. Once one has been tried, the later tries leave it out,
// so that no group is built twice.
fn Search.grow(edit self, edit choice: Choice, candidates: [Size]) -> Try fails OutOfBudget {
  for parameter in candidates {
    choice.is_free[parameter] = false
    choice.group.push(parameter)
    @tracker.send(parameter)
    outcome = if @tracker.broken.is_empty() {
      @try_group(edit choice)
    } else {
      @mend_group(edit choice)
    }

    if outcome is :solved { return outcome }
    @tracker.take_back(parameter)
    _ = choice.group.pop()
    if outcome is :dead_end { return outcome }
  }

  for parameter in candidates { choice.is_free[parameter] = true }
  :failed
}

// Goes on from a group that breaks nothing.
fn Search.try_group(edit self, edit choice: Choice) -> Try fails OutOfBudget {
  if choice.group.size < choice.size { return :failed }  // It was tried when groups were smaller.

  @groups.push(choice.group)
  sent = Set.of(choice.group)
  blame = @explore(choice.pending.filter(parameter => not sent.has(parameter))) else return :solved
  _ = @groups.pop()
  if choice.group.any(parameter => @tracker.affects_any(parameter, blame)) {
    choice.blame.add_all(blame)
    return :failed
  }

  choice.blame = blame
  :dead_end
}

// Grows a group that breaks something, by each change that could mend one broken constraint.
fn Search.mend_group(edit self, edit choice: Choice) -> Try fails OutOfBudget {
  @tracker.note_refusals(choice.pending.size)
  if choice.group.size == choice.size and choice.size < @upload_limit {
    choice.needs_larger_group = true
    return :failed
  }

  (constraint, helpers) = @tracker.hardest_to_mend(choice.is_free)
  choice.blame.add(constraint)
  if choice.group.size == choice.size { :failed } else { @grow(edit choice, helpers) }
}

fn Search.remember_dead_end(edit self, pending: List<Size>, blame: Blame) {
  @tracker.budget.charge(blame.size)
  @dead_end_bytes += bytes_to_remember(pending) + bytes_per_blamed * blame.size
  if @dead_end_bytes > max_dead_end_bytes {
    @dead_ends.clear()
    @dead_end_bytes = 0
  }

  @dead_ends[pending] = blame
}
