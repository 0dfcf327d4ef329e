// Turns a batch of new values into a checked sequence of uploads, or says what's in the way.
part proofs/planner

import json { Json }
import ./budget { Budget }
import ./configuration { Configuration, names_of_broken, same_values_are_judged_alike }
import ./constraints { Constraint }
import ./detours
import ./movables { Movable }
import ./orders { Order, Outcome, pack, value_count, with_final_values }
import ./search
import ./sequence {
  Sequence, after, applied, apply, delivers, is_safe, max_values, sends_only_news,
}
import ./values { OnBoard, UploadLimit, Values }
import ./via { Via }

pub type Plan = found(Sequence) | blocked(Obstruction)

pub type Reason =
  | breaks_rules   // The new values themselves break the rules.
  | impossible     // No uploads within the size limit keep the rules, even with what was offered.
  | out_of_budget  // The search stopped early, and the rules were in its way when it got furthest.

pub data Obstruction is Json { reason: Reason, rules: List<Text> } where not rules.is_empty()

// A sequence is safe, delivers the changes and can be undone. A batch is blocked as `breaks_rules`
// just when its new values break some, and then just those are named.
pub spec fn Plan.is_right_for(
  self,
  configuration: Configuration,
  changes: Values,
  via: Via,
) -> Bool {
  opaque
  start = SpecMap.of(configuration.values)
  end = applied(start, changes)
  match self {
    :found(sequence) => is_safe(configuration, start, sequence.uploads)
      and delivers(start, sequence.uploads, changes, via)
      and sends_only_news(start, sequence.uploads)
      and sequence.uploads.sum(upload => upload.size) <= 5_000
      and sequence.is_reversible(start)
    :blocked(Obstruction { reason: :breaks_rules, rules }) =>
      rules == names_of_broken(configuration.rules, end)
    :blocked(_) => configuration.allows(end)
  }
}

// Every parameter in `changes` has to be one of the configuration's, with another value. So does
// every one in `via`.
pub fn plan(configuration: Configuration, changes: Values, budget: Int, via: Via = Map()) -> Plan {
  spec start = SpecMap.of(configuration.values)
  claim result.is_right_for(configuration, changes, via)

  var end = configuration.values
  apply(edit end, changes)
  proof same_values_are_judged_alike(configuration, SpecMap.of(end), applied(start, changes))
  broken = configuration.broken_rules(end)
  if not broken.is_empty() {
    return :blocked(Obstruction { reason: :breaks_rules, rules: broken })
  }

  uploads = propose(configuration, changes, via, budget) catch obstruction {
    return :blocked(obstruction)
  }

  sequence =
    Sequence.checked(configuration, changes, uploads, via) else panic("the search's order is safe")
  :found(sequence)
}

fn propose(configuration: Configuration, changes: Values, via: Via, budget: Int) -> List<Values> {
  limit = configuration.upload_limit
  changed = movables.list(configuration.values, changes, Map())
  binding = movables.binding(movables.constraints_of(configuration, changed), changed)

  var left = Budget(budget)
  direct = Searcher { listed: changed, limit, tries_detours: false }
  survey = search_clusters(binding, direct, edit left)
  if via.is_empty() or survey.is_complete() {
    return uploads_for(with_unbound(conclude(survey, direct, edit left), changed), changed, limit)
  }

  // The changed parameters have the same positions in both lists, so the orders so far still apply.
  listed = movables.list(configuration.values, changes, via)
  unordered = parameters_of(binding).difference(sent_in(survey.orders))
  orders = order_with_detours(configuration, listed, survey.orders, unordered, budget)
  uploads_for(orders, listed, limit)
}

fn uploads_for(orders: [Order], listed: [Movable], limit: UploadLimit) -> List<Values> {
  pack(orders, limit).map(group => movables.upload(group, listed))
}

// Returns orders that send every change with no detours, or fails with what's in the way.
pub fn direct_orders(
  binding: [Constraint],
  listed: [Movable],
  limit: UploadLimit,
  edit budget: Budget,
) -> List<Order> {
  direct = Searcher { listed, limit, tries_detours: false }
  with_unbound(conclude(search_clusters(binding, direct, edit budget), direct, edit budget), listed)
}

// A change that no rule binds can go in any upload.
fn with_unbound(take orders: List<Order>, listed: [Movable]) -> List<Order> {
  bound = sent_in(orders)
  for parameter, movable in listed {
    if movable.is_changed() and not bound.has(parameter) {
      orders.push(Order { groups: [with_final_values([parameter])] })
    }
  }

  orders
}

fn parameters_of(binding: [Constraint]) -> Set<Size> {
  Set.of(binding.flat_map(constraint => constraint.parameters()))
}

fn sent_in(orders: [Order]) -> Set<Size> { Set.of(orders.flat_map(order => order.sent())) }

// Searches again where the parameters are `unordered`, and keeps the `direct` orders elsewhere. A
// detour may break rules that no mix of old and new values does, so these clusters can be larger.
fn order_with_detours(
  configuration: Configuration,
  listed: [Movable],
  direct: [Order],
  unordered: Set<Size>,
  steps: Int,
) -> List<Order> {
  everywhere = movables.binding(movables.constraints_of(configuration, listed), listed)
  binding = constraints.clusters(everywhere)
    .filter(cluster => parameters_of(cluster).has_any(unordered))
    .flat_map(cluster => cluster)

  var budget = Budget(steps)
  searcher = Searcher { listed, limit: configuration.upload_limit, tries_detours: true }
  found = conclude(search_clusters(binding, searcher, edit budget), searcher, edit budget)
  searched = parameters_of(binding)
  kept = direct.filter(order => not sent_in([order]).has_any(searched))
  var orders = with_unbound(found + kept, listed)
  detours.drop_needless(edit orders, listed, searcher.limit, edit budget)
  if value_count(orders) > max_values { fail obstruction(:out_of_budget, binding) }
  orders
}

data Searcher { listed: [Movable], limit: UploadLimit, tries_detours: Bool }

fn Searcher.run(self, constraints: [Constraint], edit budget: Budget) -> Outcome {
  if not @tries_detours { return search.run(constraints, @listed, @limit, edit budget) }
  may_detour = movables.in_via(@listed)
  detours.run(constraints, parameters_of(constraints), @listed, may_detour, @limit, edit budget)
}

// Returns an order for each cluster, or fails with what's in the way.
fn conclude(take survey: Survey, searcher: Searcher, edit budget: Budget) -> List<Order> {
  if not survey.knots.is_empty() {
    fail obstruction(:impossible, all_knots(survey, searcher, edit budget))
  }

  if survey.suspects is some(suspects) { fail obstruction(:out_of_budget, suspects) }
  survey.orders
}

// What came of searching each cluster. A knot is a set of constraints that leaves no order.
data Survey {
  orders: List<Order> = [],
  knots: List<List<Constraint>> = [],  // one from each cluster that has no order
  stuck: List<Constraint> = [],        // all of those clusters' constraints
  suspects: List<Constraint>? = none,  // what was in the way, if the budget ran out
}

fn Survey.is_complete(self) -> Bool { @knots.is_empty() and @suspects is none }

// Small clusters go first, since a large one may use up the budget.
fn search_clusters(binding: [Constraint], searcher: Searcher, edit budget: Budget) -> Survey {
  var survey = Survey {}, clusters = constraints.clusters(copy binding)
  clusters.sort_by_int(cluster => cluster.sum(constraint => constraint.parameters().size))
  for cluster in take clusters {
    before = budget.left
    match searcher.run(cluster, edit budget) {
      :found(groups) =>
        survey.orders.push(Order { groups, constraints: cluster, steps: before - budget.left })
      :impossible(blame) => {
        survey.knots.push(pick(cluster, blame))
        survey.stuck += cluster
      }
      :out_of_budget(suspects) => {
        survey.suspects = pick(cluster, suspects)
        break
      }
    }
  }

  survey
}

// The constraints of every knot, while the budget lasts. A search stops at a cluster's first knot,
// so the constraints that share no parameter with that one are searched again.
fn all_knots(take survey: Survey, searcher: Searcher, edit budget: Budget) -> List<Constraint> {
  var named = List<Constraint>()
  while not survey.knots.is_empty() {
    trimmed = survey.knots.flat_map(knot => trim(knot, searcher, edit budget))
    tangled = parameters_of(trimmed)
    named += trimmed
    rest = survey.stuck.filter(it => not it.parameters().any(parameter => tangled.has(parameter)))
    survey = search_clusters(rest, searcher, edit budget)
  }

  named
}

// Drops each constraint that the knot is still impossible without, while the budget lasts.
fn trim(take knot: List<Constraint>, searcher: Searcher, edit budget: Budget) -> List<Constraint> {
  for name in knot.map(constraint => copy constraint.name) {
    if budget.is_spent() { break }
    others = knot.filter(constraint => constraint.name != name)
    if others.size < knot.size and searcher.run(others, edit budget) is :impossible(blame) {
      knot = pick(others, blame)
    }
  }

  knot
}

fn pick(constraints: [Constraint], positions: [Size]) -> List<Constraint> {
  positions.map(at => constraints[at])
}

fn obstruction(reason: Reason, constraints: [Constraint]) -> Obstruction {
  Obstruction { reason, rules: constraints.map(constraint => copy constraint.name).sorted() }
}
