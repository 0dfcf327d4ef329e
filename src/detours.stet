// Searches with detours where some are allowed, and then does without the needless ones.
import ./budget { Budget }
import ./constraints { Constraint }
import ./detour_search
import ./movables { Movable }
import ./orders { Order, Outcome, value_count }
import ./search
import ./sequence { max_values }
import ./values { UploadLimit }

// A rule on more parameters than this isn't counted among each one's own. A total, say, would
// bring in most of the cluster, and a search of the own rules is only of use if it's small.
const max_own_width = 8

// As `detour_search.run`. To show that there's no path, that has to try every point of whatever is
// tied to the obstruction. So a quarter of the budget may first go on searching each suspect's own
// rules by themselves, where a knot is found quickly.
pub fn run(
  constraints: [Constraint],
  suspects: Set<Size>,
  listed: [Movable],
  may_detour: Set<Size>,
  limit: UploadLimit,
  edit budget: Budget,
) -> Outcome {
  var own_rules = Map<Size, List<Size>>()
  for at, constraint in constraints {
    parameters = constraint.parameters()
    budget.charge(constraint.tests.size + parameters.size)
    if parameters.size > max_own_width { continue }
    for parameter in parameters {
      if suspects.has(parameter) { own_rules.get_or_insert(parameter, []).push(at) }
    }
  }

  allowance = budget.left / 4 / max(own_rules.size, 1)
  for _, positions in own_rules {
    if positions.size == constraints.size or budget.is_spent() { continue }
    own = positions.map(at => constraints[at])
    outcome = budget.lend(allowance, share => run_whole(own, listed, may_detour, limit, edit share))
    if outcome is :impossible(blame) { return :impossible(blame.map(at => positions[at])) }
  }

  run_whole(constraints, listed, may_detour, limit, edit budget)
}

// If none of the parameters may take a detour, the plain search is the better one.
fn run_whole(
  constraints: [Constraint],
  listed: [Movable],
  may_detour: Set<Size>,
  limit: UploadLimit,
  edit budget: Budget,
) -> Outcome {
  if constraints.any(it => it.parameters().any(parameter => may_detour.has(parameter))) {
    return detour_search.run(constraints, listed, may_detour, limit, edit budget)
  }

  direct = constraints.map(it => it.limited_to(parameter => listed[parameter].is_changed()))
  search.run(direct, listed, limit, edit budget)
}

// The parameters that an order sends more than once.
fn detours_in(order: Order) -> Set<Size> {
  var sent = Set<Size>(), again = Set<Size>()
  for parameter in order.sent() {
    if not sent.add(parameter) { again.add(parameter) }
  }

  again
}

// Searches again without each detour in turn, while the budget lasts. One that's needed stays so
// once others have gone. Showing that it's needed can take far longer than finding a way without
// it, so each search gets a small allowance at first, and a larger one after the rest have had
// theirs.
// `orders` has to have all of the batch's, since a detour is also needed if it keeps them short
// enough.
pub fn drop_needless(
  edit orders: List<Order>,
  listed: [Movable],
  limit: UploadLimit,
  edit budget: Budget,
) {
  var in_doubt = List<(Size, Size)>(), factor = 2
  for at, order in orders {
    for parameter in detours_in(order) { in_doubt.push((at, parameter)) }
  }

  in_doubt.sort_by_int(((at, _)) => orders[at].steps)
  while not in_doubt.is_empty() and not budget.is_spent() {
    in_doubt.retain(((at, parameter)) => {
      var others = detours_in(orders[at])
      if budget.is_spent() or not others.swap_remove(parameter) { return false }
      outcome = budget.lend(min(budget.left, factor * orders[at].steps), share => {
        run(orders[at].constraints, Set.of([parameter]), listed, others, limit, edit share)
      })

      if outcome is :found(groups) {
        growth = groups.sum(it => it.size) - value_count(orders[at..at + 1])
        if growth <= 0 or value_count(orders) + growth <= max_values { orders[at].groups = groups }
      }

      outcome is :out_of_budget(_)
    })

    // A search that runs out of memory leaves most of its allowance, so there may be many rounds.
    // A larger factor would allow no more, since no allowance is over the budget.
    factor = min(4 * factor, budget.left)
  }
}
