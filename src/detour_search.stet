// Searches for a path through some constraints, where some parameters may take detours.
//
// The path grows by legs, each of which ends nearer to the final values than it began. The search
// for a leg starts with one unfinished parameter, and only takes in another when that could mend a
// constraint that has refused a move. So the parameters that aren't in the way cost it nothing.
// Groups are built as in search.stet.
//
// If there's no leg, the constraints that refused moves make the point a dead end by themselves. A
// move of a parameter that may take a detour can always be undone, so the search backs up to the
// last time that it sent one of their other parameters. If it never did, no path exists.
import ./budget { Budget, OutOfBudget, bytes_per_position }
import ./constraints { Constraint }
import ./movables { Movable }
import ./orders { Group, Outcome, Setting }
import ./tracker { Tracker }
import ./values { UploadLimit }

// The constraints have to hold at the start and at the end. A parameter that isn't in `may_detour`
// is only sent with its final value.
pub fn run(
  constraints: [Constraint],
  listed: [Movable],
  may_detour: Set<Size>,
  upload_limit: UploadLimit,
  edit budget: Budget,
) -> Outcome {
  var search = Search(constraints, listed, may_detour, upload_limit, budget)
  outcome = search.explore() catch OutOfBudget {} { search.tracker.out_of_budget() }
  budget = search.tracker.budget
  outcome
}

// A parameter of the constraints. Within the search, it's known by its position among those.
data Dial { parameter: Size, offsets: List<i128>, start_rank: Size, may_detour: Bool }

// Every value beyond the starting one counts the same, since none is a likelier way round.
fn Dial.distance(self, rank: Size) -> Int { min(rank, @start_rank + 1) }

// The ranks that it may be sent with are those below this, but for the one that it has.
fn Dial.rank_count(self) -> Size {
  if @may_detour { @offsets.size } else { 1 }
}

// The rank of each dial's value.
type Point = List<u8>

data Move { dial: Size, rank: Size }

type Search {
  tracker: Tracker,  // knows each parameter by its dial
  dials: List<Dial>,
  upload_limit: UploadLimit,
  path: List<Point>,
  at: Point,                            // where the tracker stands
  distance: Int,                        // from there to the final values
  dead_ends: Map<Point, Size> = Map(),  // each with the position of its blame
  blames: List<List<Size>> = [],
  blame_bytes: Int = 0,
}

// The search for one leg. A point is known by its position in `seen`, where the first is the leg's
// start.
type Leg {
  distance: Int,                   // at its start
  dials: Set<Size>,                // those that it has taken in, in order
  barred: List<u32>,               // by dial: a bit for each rank that the group can't be given
  seen: Map<Point, Size> = Map(),  // each with the point that it was reached from
  waiting: Heap<Turn> = Heap.of([], is_sooner),
  turn: Turn = Turn { point: 0, size: 1, cost: 0 },
  needs_larger_group: Bool = false,
  blame: Set<Size> = Set(),
  dead_end_blames: Set<Size> = Set(),  // those that it has taken over
}

// A point from which to try the groups of up to some size.
data Turn { point: Size, size: Int, cost: Int }

fn is_sooner(a: Turn, b: Turn) -> Bool { (a.cost, a.point) < (b.cost, b.point) }

// A search whose points take more than this is given up, as one that's out of budget. It's what the
// plain search may take, so that a submission needs no more memory for having `via`.
const max_bytes = 32 << 20

// Besides a byte for each dial, a point takes about this much for its list, its entry in a map and
// its turn in the heap.
const bytes_per_point = 150

// Work on a whole point is charged in rough proportion to its time. Looking a point up or copying
// it has a fixed cost. A rank is only a byte, so one step covers several dials, and most when
// they're just hashed.
table PointWork | fixed_steps: Int | dials_per_step: Int {
  start_leg     | 0                | 2
  look_up       | 10               | 8
  go_to         | 10               | 4
  make_stop     | 10               | 2
}

fn PointWork.steps(self, point: Point) -> Int { @fixed_steps + point.size / @dials_per_step }

fn Search.new(
  given: [Constraint],
  listed: [Movable],
  may_detour: Set<Size>,
  upload_limit: UploadLimit,
  budget: Budget,
) -> Search {
  // Dials are numbered as they come up. That order breaks ties, so it decides answers.
  var constraints = copy given, parameters = Set<Size>()
  for edit constraint in constraints {
    parameters.extend(constraint.parameters())
    for edit test in constraint.tests {
      for edit shift in test.shifts {
        shift.parameter = parameters.position(shift.parameter) else panic("it was just added")
      }
    }
  }

  dials = parameters.map(parameter => {
    movable = listed[parameter]
    offsets = List.filled_by(movable.values.size, rank => movable.offset(rank))
    Dial {
      parameter,
      offsets,
      start_rank: movable.start_rank,
      may_detour: may_detour.has(parameter),
    }
  })

  tracker = Tracker(constraints, dials.size, budget, dial => dials[dial].offsets[0])
  at = dials.map(dial => u8(dial.start_rank))
  distance = dials.sum(dial => dial.start_rank)
  Search { tracker, dials, upload_limit, path: [at], at, distance }
}

// Goes on until the path reaches the final values, or its start turns out to be a dead end.
fn Search.explore(edit self) -> Outcome fails OutOfBudget {
  // A parameter that ends as it began goes last, and stays out of the way for as long as it can.
  goals = @tracker.largest_first()
  loop {
    @go_to(@path[@path.size - 1])
    @tracker.budget.spend(PointWork.start_leg.steps(@at))
    if @at.count(rank => rank > 0) <= @upload_limit {
      @path.push(List.filled(@at.size, 0))
      return :found(@groups())
    }

    goal = goals.first_where(dial => @at[dial] > 0) else panic("some are unfinished")
    var leg = Leg { distance: @distance, dials: Set.of([goal]), barred: List.filled(@at.size, 0) }
    if @try_short_leg(edit leg) or @try_any_leg(edit leg) {
      @follow(leg)
    } else {
      @back_up(leg)
      if @path.is_empty() { return :impossible(leg.blame.keys().sorted()) }
    }
  }
}

// Most legs are a single move. This prefers a final value, and then a step by the dial that was
// taken in last, which the others are waiting for. That way few needless detours begin.
fn Search.try_short_leg(edit self, edit leg: Leg) -> Bool fails OutOfBudget {
  leg.seen[@at] = 0
  var next = 0
  while next < leg.dials.size {
    if @grow(edit leg, [Move { dial: leg.dials.key_at(next), rank: 0 }], 1) { return true }
    next += 1
  }

  for dial in leg.dials.keys().reversed() {
    rank = @at[dial]
    if @dials[dial].may_detour and @step(dial) {
      if @arrive(edit leg) { return true }
      @set(Move { dial, rank })
    }
  }

  false
}

// Moves a dial as near to its final value as the constraints allow, or returns false if that's no
// nearer.
fn Search.step(edit self, dial: Size) -> Bool fails OutOfBudget {
  from = @at[dial]
  for rank in 0..from {
    @set(Move { dial, rank })
    if @tracker.broken.is_empty() { return true }
  }

  @set(Move { dial, rank: from })
  false
}

// Tries every point that the leg's dials can reach, nearest first. If a dial is taken in on the
// way, the earlier points haven't been tried with it, so this starts again.
fn Search.try_any_leg(edit self, edit leg: Leg) -> Bool fails OutOfBudget {
  loop {
    leg.waiting.clear()
    leg.seen.clear()
    leg.seen[@path[@path.size - 1]] = 0
    if @take_turn(edit leg, Turn { point: 0, size: 1, cost: leg.distance }) { return true }
    dial_count = leg.dials.size
    while leg.waiting.pop(is_sooner) is some(turn) {
      if @take_turn(edit leg, turn) { return true }
    }

    if leg.dials.size == dial_count { return false }
  }
}

// This and the functions below it return true once they've found the leg's end.
fn Search.take_turn(edit self, edit leg: Leg, turn: Turn) -> Bool fails OutOfBudget {
  @go_to(leg.seen.key_at(turn.point))
  leg.turn = turn
  leg.needs_larger_group = false
  var next = 0
  while next < leg.dials.size {
    dial = leg.dials.key_at(next)
    for rank in 0..@dials[dial].rank_count() {
      if @try_move(edit leg, Move { dial, rank }, 1) { return true }
    }

    next += 1
  }

  for dial in leg.dials { leg.barred[dial] = 0 }
  if leg.needs_larger_group and turn.size < @upload_limit {
    leg.waiting.push(Turn { ..turn, size: turn.size + 1, cost: turn.cost + 1 }, is_sooner)
  }

  false
}

// Tries the group with each candidate added, which brings it to `size`.
// allow(may-not-terminate): each level of the recursion adds one of at most 1,000 dials to the group
fn Search.grow(edit self, edit leg: Leg, candidates: [Move], size: Int) -> Bool fails OutOfBudget {
  for move in candidates {
    if @try_move(edit leg, move, size) { return true }
  }

  for move in candidates { leg.barred[move.dial] &= ~bit(move.rank) }
  false
}

fn bit(rank: Size) -> u32 { 1 << rank }

// It leaves the move barred, so that no group is built twice.
fn Search.try_move(edit self, edit leg: Leg, move: Move, size: Int) -> Bool fails OutOfBudget {
  @tracker.budget.spend(1)
  if not @is_free(leg, move) { return false }
  (rank, barred) = (@at[move.dial], leg.barred[move.dial])
  leg.barred[move.dial] = u32.max_value()
  @set(move)
  is_found = if @tracker.broken.is_empty() { @arrive(edit leg) } else { @mend(edit leg, size) }
  if is_found { return true }
  @set(Move { ..move, rank })
  leg.barred[move.dial] = barred | bit(move.rank)
  false
}

fn Search.is_free(self, leg: Leg, move: Move) -> Bool {
  move.rank != @at[move.dial] and (leg.barred[move.dial] & bit(move.rank)) == 0
}

// Notes the point after a group that breaks nothing.
fn Search.arrive(edit self, edit leg: Leg) -> Bool fails OutOfBudget {
  @tracker.budget.spend(PointWork.look_up.steps(@at))
  if @dead_ends.get(@at) is some(blame) {
    if leg.dead_end_blames.add(blame) {
      leg.blame.extend(@blames[blame])
      leg.dials.extend(@dials_of(@blames[blame]))
    }

    return false
  }

  if leg.seen.has(@at) { return false }
  point = leg.seen.size
  leg.seen[@at] = leg.turn.point
  if @distance < leg.distance { return true }
  leg.waiting.push(Turn { point, size: 1, cost: @distance }, is_sooner)
  if @bytes_remembered(leg) > max_bytes { fail OutOfBudget {} }
  false
}

// This is estimated and not measured, so that it's the same on any machine.
fn Search.bytes_remembered(self, leg: Leg) -> Int {
  point_count = leg.seen.size + @dead_ends.size + @path.size
  point_count * (bytes_per_point + @at.size) + @blame_bytes
}

// Grows a group that breaks something, by each move that could mend the broken constraint that has
// the fewest such moves.
fn Search.mend(edit self, edit leg: Leg, size: Int) -> Bool fails OutOfBudget {
  var hardest: (Size, List<Move>)? = none
  for constraint in @tracker.broken.keys() {
    @tracker.note_refusal(constraint, leg.distance)
    helpers = @helpers(leg, constraint)
    if hardest is some((_, fewest)) and fewest.size <= helpers.size { continue }
    hardest = (constraint, helpers)
  }

  (constraint, helpers) = hardest else panic("a constraint is broken")
  leg.blame.add(constraint)
  for move in helpers { leg.dials.add(move.dial) }
  if size < leg.turn.size { return @grow(edit leg, helpers, size + 1) }
  if not helpers.is_empty() { leg.needs_larger_group = true }
  false
}

fn Search.helpers(edit self, leg: Leg, constraint: Size) -> List<Move> fails OutOfBudget {
  var helpers = List<Move>(), steps = 0
  for test in @tracker.constraints[constraint].tests {
    steps += 1
    if test.passes() { continue }
    need = test.need()
    for shift in test.shifts {
      dial = @dials[shift.parameter]
      steps += dial.rank_count()
      for rank in 0..dial.rank_count() {
        move = Move { dial: shift.parameter, rank }
        moves_up = dial.offsets[rank] > dial.offsets[@at[move.dial]]
        if @is_free(leg, move) and shift.helps(need, moves_up) { helpers.push(move) }
      }
    }
  }

  @tracker.budget.spend(steps)
  helpers
}

fn Search.dials_of(edit self, constraints: [Size]) -> List<Size> fails OutOfBudget {
  dials = constraints.flat_map(at => @tracker.constraints[at].parameters())
  @tracker.budget.spend(dials.size + constraints.sum(at => @tracker.constraints[at].tests.size))
  dials
}

// Adds a leg that has been found to the path. Then each of its dials that's partway to a new value
// goes on if it can, so that a long ladder doesn't take a search for each step of each rung.
fn Search.follow(edit self, leg: Leg) fails OutOfBudget {
  var points = List<Point>(), point = leg.seen.size - 1
  while point > 0 {
    points.push(leg.seen.key_at(point))
    point = leg.seen.value_at(point)
  }

  @path.append(points.reversed())
  for dial in leg.dials.keys().reversed() {
    if 0 < @at[dial] < @dials[dial].start_rank and @step(dial) { @path.push(@at) }
  }
}

// Takes a dead end off the path, with each point before it that differs only in ways that can be
// undone, or that don't matter to its blame.
fn Search.back_up(edit self, leg: Leg) fails OutOfBudget {
  blame = leg.blame.keys()
  one_way = Set.of(@dials_of(blame)).filter(dial => not @dials[dial].may_detour)
  for point, _ in leg.seen { @dead_ends[point] = @blames.size }
  while @path.last() is some(point)
      and one_way.all(dial => point[dial] == leg.seen.key_at(0)[dial]) {
    @tracker.budget.charge(PointWork.look_up.fixed_steps + one_way.size)
    @dead_ends[point] = @blames.size
    _ = @path.pop()
  }

  @blame_bytes += bytes_per_position * blame.size
  @blames.push(blame)
}

fn Search.go_to(edit self, point: Point) fails OutOfBudget {
  @tracker.budget.spend(PointWork.go_to.steps(point))
  for dial, rank in point {
    if @at[dial] != rank { @set(Move { dial, rank }) }
  }
}

fn Search.set(edit self, move: Move) fails OutOfBudget {
  (dial, from) = (move.dial, @at[move.dial])
  units = @dials[dial].offsets[move.rank] - @dials[dial].offsets[from]
  @distance += @dials[dial].distance(move.rank) - @dials[dial].distance(from)
  @at[dial] = u8(move.rank)
  @tracker.move_by(dial, units)
}

// The moves along the path, once its loops are cut out, and each point is skipped whose neighbors
// are within one upload of each other. So no two groups in a row would fit in one upload.
fn Search.groups(edit self) -> List<Group> {
  var stops = Set<Point>()
  for point in @path {
    @tracker.budget.charge(PointWork.make_stop.steps(point))
    while stops.has(point)
        or (stops.size >= 2 and @group(stops.key_at(stops.size - 2), point).size <= @upload_limit) {
      stops.swap_remove(copy stops.key_at(stops.size - 1))
    }

    stops.add(point)
  }

  List.filled_by(stops.size - 1, at => @group(stops.key_at(at), stops.key_at(at + 1)))
}

fn Search.group(self, from: Point, to: Point) -> Group {
  var group: Group = []
  for dial, rank in to {
    if from[dial] != rank {
      group.push(Setting { parameter: @dials[dial].parameter, rank })
    }
  }

  group
}
