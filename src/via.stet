// The temporary values that an engineer offers, for a sequence to pass through.
import json { Json }
import ./values { Name, Number, Value, Values }

// What's sent for one parameter: `[1, 2]`, or `{"step": 3}`.
pub type Offer = list(List<Value>) | steps(Steps)
pub data Steps { step: Value }
pub Offer is Json { tag = :untagged }

pub type Offers = Map<Name, Offer>

// The parameters that may take a detour, each with its temporary values in ascending order. Those
// are the offered ones but for its starting and final values, so there may be none.
pub type Via = Map<Name, List<Value>>

pub const max_temporary_each = 20
const max_temporary_in_all = 2_000

pub type BadVia =
  | empty_list(Text)
  | step_too_low(Text)
  | step_without_change(Text)
  | too_many(Text)
  | too_many_in_all

// A step offers each value that's a whole number of steps from the start, and short of the end.
spec fn Offer.has(self, value: Value, start: Value, end: Value) -> Bool {
  match self {
    :list(listed) => listed.has(value)
    :steps(Steps { step }) => (start < value < end or end < value < start)
      and step > 0
      and (value.units - start.units) % step.units == 0
  }
}

// Only parameters that were offered may take a detour, and only through values that were offered.
pub spec fn is_offered(via: Via, offers: Offers, current: Values, changes: Values) -> Bool {
  every name, temporary in via {
    offers.get(name) is some(offer)
      and current.get(name) is some(start)
      and every value in temporary { offer.has(value, start, changes.get(name) else start) }
  }
}

// A parameter that isn't in `current` is left out.
pub fn resolve(offers: Offers, current: Values, changes: Values) -> Via {
  claim if succeeds { is_offered(result, offers, current, changes) }

  var via: Via = Map(), count = 0
  for name, offer in offers {
    start = current.get(name) else continue
    temporary = temporary_values(name, offer, start, changes.get(name) else start)
    count += temporary.size
    if count > max_temporary_in_all { fail BadVia.too_many_in_all }
    via[name] = temporary
  }

  via
}

fn temporary_values(name: Str, offer: Offer, start: Value, end: Value) -> List<Value> {
  claim if succeeds {
    every value in result { offer.has(value, start, end) }
  }

  offered = match offer {
    :list(listed) => if listed.is_empty() { fail BadVia.empty_list(name) } else { listed }
    :steps(Steps { step }) => values_between(name, start, end, step)
  }

  var temporary = offered.filter(value => value != start and value != end).sorted()
  temporary.dedup()
  if temporary.size > max_temporary_each { fail BadVia.too_many(name) }
  temporary
}

fn values_between(name: Str, start: Value, end: Value, step: Value) -> List<Value> {
  claim if succeeds {
    every value in result { Offer.steps(Steps { step }).has(value, start, end) }
  }

  if step <= 0 { fail BadVia.step_too_low(name) }
  if start == end { fail BadVia.step_without_change(name) }

  // The distance may be twice the largest value, and a small step may make too many to list.
  distance = i128(end.units) - start.units
  count = (distance.abs() - 1) / step.units
  if count > max_temporary_each { fail BadVia.too_many(name) }
  stride = i128(if start < end { step.units } else { -step.units })
  List.filled_by(Int(count), i => Number.units(Int(stride * (i + 1) + start.units)))
}

// Those of the values that are temporary.
pub fn temporary_among(values: Values, via: Via) -> Values {
  claim every name: Name {
    result.get(name)
      == if values.get(name) is some(value) and is_temporary(via, name, value) {
        value
      } else {
        none
      }
  }

  values.filter((name, value) => is_temporary(via, name, value))
}

pub fn is_temporary(via: Via, name: Name, value: Value) -> Bool {
  via.get(name) is some(temporary) and temporary.has(value)
}
