// Packs an upload's changes into the fewest parts that keep its constraints, while a budget lasts.
//
// Most changes can go one at a time, and those just fill the gaps that the others leave. The others
// are first packed in the groups that were found for them. If that takes more parts than their
// number needs, a depth-first search tries other parts, the fullest first, for one part fewer.
import ./budget { Budget, OutOfBudget, bytes_to_remember }
import ./constraints { Constraint }
import ./movables { Movable }
import ./orders { Group, Order, Outcome, pack, value_count, with_final_values }
import ./search
import ./tracker { Tracker }
import ./values { UploadLimit, max_parameters }

// `orders` have every change, each in groups that fit. The result is never longer than their own
// packing.
pub fn fewest(orders: [Order], listed: [Movable], limit: UploadLimit, steps: Int) -> List<Group> {
  first = pack(orders, limit)
  least = value_count(orders).ceil_div(limit)
  if first.size == least { return first }

  var budget = Budget(steps), singles = Order { groups: [] }, tied = List<Order>()
  for order in orders {
    if one_at_a_time(order, listed, edit budget) is some(groups) {
      singles.groups += groups
    } else {
      tied.push(order)
    }
  }

  tied.sort_by_int(order => -(order.groups.map(group => group.size).max() else 0))
  var best = pack(tied, limit)
  if best.size > least {
    var packer = Packer(tied, listed, limit, edit budget)
    while best.size > least { best = packer.into_at_most(best.size - 1) else break }
  }

  packed = pack([Order { groups: best }, singles], limit)
  if packed.size < first.size { packed } else { first }
}

fn one_at_a_time(order: Order, listed: [Movable], edit budget: Budget) -> List<Group>? {
  if order.groups.all(group => group.size == 1) { return order.groups }
  :found(groups) = search_again(order, listed, 1, edit budget) else return none
  groups
}

// Whether the order's changes all have to go in one part.
fn is_block(order: Order, listed: [Movable], edit budget: Budget) -> Bool {
  order.groups is [group]
    and search_again(order, listed, group.size - 1, edit budget) is :impossible(_)
}

// This only gets half of the budget, so that a hard cluster leaves some for the rest.
fn search_again(
  order: Order,
  listed: [Movable],
  limit: UploadLimit,
  edit budget: Budget,
) -> Outcome {
  budget.lend(budget.left / 2, share => search.run(order.constraints, listed, limit, edit share))
}

// It packs items. An item is a single change, or a block of them that have to go together and that
// nothing else depends on. It's known by its first parameter.
type Packer {
  tracker: Tracker,
  limit: UploadLimit,
  items: List<Size>,                      // those from the largest groups first
  changes_of: List<Group>,                // by item
  too_few: Map<List<Size>, Int> = Map(),  // the most parts that these items are known not to fit in
}

// A part that's being built, which is the first of the `count` that `pending` has to fit in.
type Part {
  pending: List<Size>,
  count: Int,
  is_free: List<Bool>,  // by item: pending, and neither in the part nor already tried in it
  items: List<Size> = [],
}

fn Packer.new(
  orders: [Order],
  listed: [Movable],
  limit: UploadLimit,
  edit budget: Budget,
) -> Packer {
  var changes_of = List.filled_by(max_parameters, parameter => with_final_values([parameter]))
  var sized = List<(Size, Int)>(), constraints = List<Constraint>()
  for order in orders {
    if is_block(order, listed, edit budget) {
      block = order.groups[0]
      changes_of[block[0].parameter] = block
      sized.push((block[0].parameter, block.size))
    } else {
      constraints += order.constraints
      sized += order.groups.flat_map(group => group.map(it => (it.parameter, group.size)))
    }
  }

  items = sized.sorted_by(((_, size)) => -size).map(((item, _)) => item)
  Packer { tracker: Tracker.without_detours(constraints, listed, budget), limit, items, changes_of }
}

// Returns none if there's no such packing, or the budget runs out.
fn Packer.into_at_most(edit self, count: Int) -> List<Group>? {
  backward = @pack(@items, count) catch OutOfBudget {} { return none }
  backward.map(parts => parts.reversed())
}

// Returns the parts from last to first. Like `fill`, it leaves the tracker where it was.
// allow(may-not-terminate): each level of the recursion sends one more of at most 1,000 items
fn Packer.pack(edit self, take pending: List<Size>, count: Int) -> List<Group>? fails OutOfBudget {
  @tracker.budget.spend(pending.size)
  total = pending.sum(item => @changes_of[item].size)
  if total <= @limit { return [@changes_in(pending)] }
  if @too_few.get(pending) is some(known) and count <= known { return none }

  var part = Part { pending, count, is_free: List.filled(max_parameters, false) }
  for item in pending { part.is_free[item] = true }
  for size in reverse max(total - (count - 1) * @limit, 1)..=@limit {
    if @fill(edit part, room: size) is some(parts) { return parts }
  }

  // Two steps for each byte that's kept, so that the budget bounds memory too.
  @tracker.budget.spend(2 * bytes_to_remember(pending))
  @too_few[pending] = count
  none
}

// Tries each way to add exactly `room` more changes to the part. Once an item has been tried, the
// later tries leave it out, so that no part is built twice.
fn Packer.fill(edit self, edit part: Part, room: Int) -> List<Group>? fails OutOfBudget {
  if room == 0 {
    return if @tracker.broken.is_empty() { @go_on_from(part) } else { none }
  }

  candidates = @candidates(part)
  var found: List<Group>? = none, last_block_size = 0
  for item in candidates {
    part.is_free[item] = false
    size = @changes_of[item].size

    // Blocks of one size can stand in for each other, so only the first is tried.
    if size > room or size == last_block_size { continue }
    if size > 1 { last_block_size = size }

    part.items.push(item)
    @tracker.send(item)
    found = @fill(edit part, room - size)
    @tracker.take_back(item)
    _ = part.items.pop()
    if found is not none { break }
  }

  for item in candidates { part.is_free[item] = true }
  found
}

// A part that breaks a constraint has to take some change that could mend it.
fn Packer.candidates(edit self, part: Part) -> List<Size> fails OutOfBudget {
  if not @tracker.broken.is_empty() { return @tracker.hardest_to_mend(part.is_free).1 }
  @tracker.budget.spend(part.pending.size)
  part.pending.filter(item => part.is_free[item])
}

fn Packer.go_on_from(edit self, part: Part) -> List<Group>? fails OutOfBudget {
  sent = Set.of(part.items)
  var parts = try @pack(part.pending.filter(item => not sent.has(item)), part.count - 1)
  parts.push(@changes_in(part.items))
  parts
}

fn Packer.changes_in(self, items: [Size]) -> Group { items.flat_map(item => @changes_of[item]) }
