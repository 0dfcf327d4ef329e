// Cuts the uploads of a way back into smaller parts. Contact can end after any part, so every rule
// has to hold there, as it does at a stopping point.
part proofs/cuts

import ./budget { Budget }
import ./configuration { Configuration, same_values_are_judged_alike }
import ./constraints { Constraint }
import ./movables
import ./packing
import ./planner { Obstruction }
import ./sequence { Sequence, after, applied, apply }
import ./values { Name, OnBoard, UploadLimit, Values }

// The parts that replace one upload, in the order to send them.
pub type Cut = List<Values>

// The parts fit, and carry each of the upload's values once and nothing else. Sent from `start`,
// they end where it does, and every rule holds between one and the next.
pub spec fn is_cut(
  parts: [Values],
  upload: Values,
  configuration: Configuration,
  start: OnBoard,
  limit: Int,
) -> Bool {
  opaque
  (every part in parts { part.size <= limit })
    and (every part in parts {
      every name, value in part { upload.get(name) == value }
    })
    and (every name, _ in upload { parts.count(part => part.has(name)) == 1 })
    and after(start, parts) == applied(start, upload)
    and every sent in 1..parts.size { configuration.allows(after(start, parts[..sent])) }
}

// `back` has a cut for each upload of the way back from `point` to `to`, in the order to send them.
pub spec fn are_cuts(
  back: [Cut],
  sequence: Sequence,
  configuration: Configuration,
  point: Int,
  to: Int,
  limit: Int,
) -> Bool {
  start = SpecMap.of(configuration.values)
  back.size == point - to and 0 <= to and point <= sequence.uploads.size and every k in to..point {
    stop = after(start, sequence.uploads[..k + 1])
    is_cut(back[point - 1 - k], sequence.undos[k], configuration, stop, limit)
  }
}

// No safe cut was found for the upload that leads back from this stopping point.
pub data Uncut { from: Size, obstruction: Obstruction }

// In steps of the search, for all of a way back. It's the most that a submission may ask for.
const search_budget = 250_000_000

// For doing with fewer parts, once a safe cut is known. The uploads share it by their sizes.
const packing_budget = 50_000_000

// A cut for each upload of `sequence.undos_between(point, to)`, or a failure for the first that has
// none. No other upload is searched. The budget that's left only decides whether a cut is found,
// and never which, so an upload is cut the same way whatever `point` and `to` are.
pub fn find(
  sequence: Sequence,
  configuration: Configuration,
  point: Size,
  to: Size,
  limit: UploadLimit,
  budget: Int = search_budget,
) -> List<Cut> {
  spec start = SpecMap.of(configuration.values)
  require to <= point <= sequence.uploads.size
  claim if succeeds { are_cuts(result, sequence, configuration, point, to, limit) }

  // An upload that fits is left whole.
  claim if succeeds {
    every k in to..point {
      if sequence.undos[k].size <= limit { result[point - 1 - k] == [sequence.undos[k]] }
    }
  }

  // It's only ever refused for an upload that's on the way, and doesn't fit.
  claim if fails Uncut { from, .. } {
    to < from <= point and sequence.undos[from - 1].size > limit
  } else {
    succeeds
  }

  rules_on = rules_by_parameter(configuration)
  value_count = sequence.undos.sum(undo => undo.size)
  var cuts = List<Cut>(), left = Budget(budget)
  for done in 0..point - to {
    from = point - done
    undo = sequence.undos[from - 1]
    spec stop = after(start, sequence.uploads[..from])
    if undo.size <= limit {
      proof whole_upload_is_cut(undo, configuration, stop, limit)
      cuts.push([undo])
      continue
    }

    values = sequence.values_at(configuration.values, from)
    constraints = constraints_on(undo, values, configuration, rules_on)
    share = packing_budget * undo.size / value_count
    parts = propose(undo, values, constraints, limit, edit left, share) catch obstruction {
      fail Uncut { from, obstruction }
    }

    if not passes_check(parts, undo, configuration, values, limit) {
      panic("the search's cut is safe")
    }

    proof cut_suits_equal_start(parts, undo, configuration, SpecMap.of(values), stop, limit)
    cuts.push(parts)
  }

  cuts
}

// The positions of the rules that name each parameter.
type RulesOn = Map<Name, List<Size>>

fn rules_by_parameter(configuration: Configuration) -> RulesOn {
  var rules_on: RulesOn = Map()
  for at, named in configuration.rules {
    for term in named.rule.terms() {
      :scaled(_, name) = term else continue
      edit positions = rules_on.get_or_insert(name, [])
      if positions.last() != at { positions.push(at) }
    }
  }

  rules_on
}

// The rules that name any of an upload's parameters.
fn constraints_on(
  upload: Values,
  start: Values,
  configuration: Configuration,
  rules_on: RulesOn,
) -> List<Constraint> {
  var positions = upload.keys().flat_map(name => rules_on.get(name) else []).sorted()
  positions.dedup()
  positions.map(at => Constraint(configuration.rules[at], start, upload))
}

// An upload is planned as a batch of its own would be, under the smaller limit.
fn propose(
  upload: Values,
  start: Values,
  take constraints: List<Constraint>,
  limit: UploadLimit,
  edit budget: Budget,
  packing_share: Int,
) -> Cut {
  listed = movables.list(start, upload, Map())
  orders = planner.direct_orders(movables.binding(constraints, listed), listed, limit, edit budget)
  packing.fewest(orders, listed, limit, packing_share).map(group => movables.upload(group, listed))
}

fn passes_check(
  parts: [Values],
  upload: Values,
  configuration: Configuration,
  start: Values,
  limit: UploadLimit,
) -> Bool {
  claim if result {
    is_cut(parts, upload, configuration, SpecMap.of(start), limit)
  }

  if parts.any(part => part.size > limit) { return false }
  if not parts.all(part => part.all((name, value) => upload.get(name) == value)) { return false }
  if not upload.all((name, _) => parts.count(part => part.has(name)) == 1) { return false }

  var values = copy start, end = copy start
  for sent, part in parts {
    invariant SpecMap.of(values) == after(SpecMap.of(start), parts[..sent])
    invariant every k in 1..sent { configuration.allows(after(SpecMap.of(start), parts[..k])) }

    proof same_values_are_judged_alike(
      configuration,
      SpecMap.of(values),
      after(SpecMap.of(start), parts[..sent]),
    )
    if sent > 0 and not configuration.broken_rules(values).is_empty() { return false }
    apply(edit values, part)
  }

  apply(edit end, upload)
  values == end
}
