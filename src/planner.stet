// Turns a batch of new values into a checked sequence of uploads, or says what's in the way.
part proofs/planner

import json { Json }
import ./configuration { Configuration, names_of_broken, same_values_are_judged_alike }
import ./constraints { Constraint }
import ./movables
import ./search { Group }
import ./sequence { Sequence, after, applied, apply, delivers, is_safe, sends_only_news }
import ./values { Name, OnBoard, UploadLimit, Values }

pub type Plan = found(Sequence) | blocked(Obstruction)

pub type Reason =
  | breaks_rules   // The new values themselves break the rules.
  | impossible     // No order of uploads within the size limit keeps the rules.
  | out_of_budget  // The search stopped early, and the rules were in its way when it got furthest.

pub data Obstruction is Json { reason: Reason, rules: List<Text> } where not rules.is_empty()

// A sequence is safe, delivers the changes and can be undone. A batch is blocked as `breaks_rules`
// just when its new values break some, and then just those are named.
pub spec fn Plan.is_right_for(self, configuration: Configuration, changes: Values) -> Bool {
  opaque
  start = SpecMap.of(configuration.values)
  end = applied(start, changes)
  match self {
    :found(sequence) => is_safe(configuration, start, sequence.uploads)
      and delivers(start, sequence.uploads, changes, Map())
      and sends_only_news(start, sequence.uploads)
      and sequence.is_reversible(start)
    :blocked(Obstruction { reason: :breaks_rules, rules }) =>
      rules == names_of_broken(configuration.rules, end)
    :blocked(_) => configuration.allows(end)
  }
}

// Every parameter in `changes` has to be one of the configuration's, with another value.
pub fn plan(configuration: Configuration, changes: Values, budget: Int) -> Plan {
  spec start = SpecMap.of(configuration.values)
  claim result.is_right_for(configuration, changes)

  var end = configuration.values
  apply(edit end, changes)
  proof same_values_are_judged_alike(configuration, SpecMap.of(end), applied(start, changes))
  broken = configuration.broken_rules(end)
  if not broken.is_empty() {
    return :blocked(Obstruction { reason: :breaks_rules, rules: broken })
  }

  uploads = propose(configuration, changes, budget) catch obstruction {
    return :blocked(obstruction)
  }

  sequence = Sequence.checked(configuration, changes, uploads, Map())
    else panic("the search's order is safe")
  :found(sequence)
}

fn propose(configuration: Configuration, changes: Values, budget: Int) -> List<Values> {
  limit = configuration.upload_limit
  binding = configuration.rules
    .map(named => Constraint(named, configuration.values, changes))
    .filter(constraint => constraint.may_break())

  // A change that no rule binds can go in any upload.
  var orders = order_clusters(binding, limit, budget)
  bound = changes_in(binding)
  for change in 0..changes.size {
    if not bound.has(change) { orders.push([[change]]) }
  }

  listed = movables.list(configuration.values, changes, Map())
  pack(orders, limit).map(group => movables.upload(group, listed))
}

fn changes_in(binding: [Constraint]) -> Set<Size> {
  Set.of(binding.flat_map(constraint => constraint.changes()))
}

// Returns an order for each cluster of the constraints.
fn order_clusters(
  binding: [Constraint],
  limit: UploadLimit,
  take budget: Int,
) -> List<List<Group>> {
  survey = search_clusters(binding, limit, edit budget)
  if not survey.knots.is_empty() {
    fail obstruction(:impossible, all_knots(survey, limit, edit budget))
  }

  if survey.suspects is some(suspects) { fail obstruction(:out_of_budget, suspects) }
  survey.orders
}

// What came of searching each cluster. A knot is a set of constraints that leaves no order.
data Survey {
  orders: List<List<Group>> = [],
  knots: List<List<Constraint>> = [],  // one from each cluster that has no order
  stuck: List<Constraint> = [],        // all of those clusters' constraints
  suspects: List<Constraint>? = none,  // what was in the way, if the budget ran out
}

// Small clusters go first, since a large one may use up the budget.
fn search_clusters(binding: [Constraint], limit: UploadLimit, edit budget: Int) -> Survey {
  var survey = Survey {}, clusters = constraints.clusters(copy binding)
  clusters.sort_by_int(cluster => cluster.sum(constraint => constraint.changes().size))
  for cluster in take clusters {
    match search.run(cluster, limit, edit budget) {
      :found(groups) => survey.orders.push(groups)
      :impossible(blame) => {
        survey.knots.push(pick(cluster, blame))
        survey.stuck += cluster
      }
      :out_of_budget(suspects) => {
        survey.suspects = pick(cluster, suspects)
        break
      }
    }
  }

  survey
}

// The constraints of every knot, while the budget lasts. A search stops at a cluster's first knot,
// so the constraints that share no change with that one are searched again.
fn all_knots(take survey: Survey, limit: UploadLimit, edit budget: Int) -> List<Constraint> {
  var named = List<Constraint>()
  while not survey.knots.is_empty() {
    trimmed = survey.knots.flat_map(knot => trim(knot, limit, edit budget))
    tangled = changes_in(trimmed)
    named += trimmed
    rest = survey.stuck.filter(it => not it.changes().any(change => tangled.has(change)))
    survey = search_clusters(rest, limit, edit budget)
  }

  named
}

// Drops each constraint that the knot is still impossible without, while the budget lasts.
fn trim(take knot: List<Constraint>, limit: UploadLimit, edit budget: Int) -> List<Constraint> {
  for name in knot.map(constraint => copy constraint.name) {
    if budget <= 0 { break }
    others = knot.filter(constraint => constraint.name != name)
    if others.size < knot.size and search.run(others, limit, edit budget) is :impossible(blame) {
      knot = pick(others, blame)
    }
  }

  knot
}

fn pick(constraints: [Constraint], positions: [Size]) -> List<Constraint> {
  positions.map(at => constraints[at])
}

fn obstruction(reason: Reason, constraints: [Constraint]) -> Obstruction {
  Obstruction { reason, rules: constraints.map(constraint => copy constraint.name).sorted() }
}

// Puts each group in the first upload that has room, and isn't before the group ahead of it. Groups
// that share an upload just skip a stopping point, and the orders don't affect each other.
fn pack(orders: [List<Group>], limit: UploadLimit) -> List<Group> {
  var uploads = List<Group>()
  for order in orders {
    var at = 0
    for group in order {
      while at < uploads.size and uploads[at].size + group.size > limit { at += 1 }
      if at == uploads.size { uploads.push([]) }
      uploads[at].extend(group)
    }
  }

  uploads
}
