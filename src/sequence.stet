// A sequence of uploads that has been checked, and its ways back. The search only proposes uploads,
// and nothing that it does is trusted: `Sequence.checked` is the only way to make a Sequence.
//
// Stopping point k is where the spacecraft is after the first k uploads.
part proofs/sequence

import server/store
import ./configuration { Configuration, same_values_are_judged_alike }
import ./values { Name, OnBoard, Value, Values }
import ./via { Via, is_temporary }

// `undos[i]` has the values that `uploads[i]` overwrites.
pub type Sequence { pub readonly uploads: List<Values>, pub readonly undos: List<Values> }
  claim @undos.size == @uploads.size

pub Sequence is store.Row, Equal

// How many values a sequence may carry in all.
pub const max_values = 5_000

// What the spacecraft does with an upload: each value in it replaces the one on board.
pub spec fn applied(values: OnBoard, upload: Values) -> OnBoard { values.union(SpecMap.of(upload)) }

// What it holds once it has been sent all of these, in order.
pub spec fn after(start: OnBoard, uploads: [Values]) -> OnBoard {
  last = uploads.last() else return start
  applied(after(start, uploads[..uploads.size - 1]), last)
}

// Every rule holds wherever contact ends, and every upload fits.
pub spec fn is_safe(configuration: Configuration, start: OnBoard, uploads: [Values]) -> Bool {
  (every k in 0..=uploads.size { configuration.allows(after(start, uploads[..k])) })
    and (every upload in uploads { upload.size <= configuration.upload_limit })
}

// The uploads end at the wanted values, with every other as it began, and carry nothing unoffered.
pub spec fn delivers(start: OnBoard, uploads: [Values], wanted: Values, via: Via) -> Bool {
  after(start, uploads) == applied(start, wanted) and every upload in uploads {
    every name, value in upload { may_send(name, value, start, wanted, via) }
  }
}

// It's a wanted value, or the starting value or a temporary one of a parameter in `via`.
pub spec fn may_send(name: Name, value: Value, start: OnBoard, wanted: Values, via: Via) -> Bool {
  wanted.get(name) == value
    or (via.get(name) is some(temporary) and (start.get(name) == value or temporary.has(value)))
}

// No upload carries a value that's already on board.
pub spec fn sends_only_news(start: OnBoard, uploads: [Values]) -> Bool {
  every k in 0..uploads.size {
    every name, value in uploads[k] { after(start, uploads[..k]).get(name) != value }
  }
}

// Each undo is no larger than its upload, and takes the spacecraft back by one stopping point.
pub spec fn Sequence.is_reversible(self, start: OnBoard) -> Bool {
  every k in 0..@uploads.size {
    @undos[k].size <= @uploads[k].size
      and applied(after(start, @uploads[..k + 1]), @undos[k]) == after(start, @uploads[..k])
  }
}

// Returns none unless the uploads are a safe way to the wanted values.
pub fn Sequence.checked(
  configuration: Configuration,
  wanted: Values,
  uploads: [Values],
  via: Via,
) -> Sequence? {
  spec start = SpecMap.of(configuration.values)
  claim if result is some(sequence) { identical(sequence.uploads, uploads) }
  claim if result is not none { is_safe(configuration, start, uploads) }
  claim if result is not none { delivers(start, uploads, wanted, via) }
  claim if result is not none { sends_only_news(start, uploads) }
  claim if result is not none { uploads.sum(upload => upload.size) <= 5_000 }
  claim if result is some(sequence) { sequence.is_reversible(start) }

  if uploads.sum(upload => upload.size) > max_values { return none }
  var values = configuration.values, undos = List<Values>()
  if not configuration.broken_rules(values).is_empty() { return none }
  for done, upload in uploads {
    invariant SpecMap.of(values) == after(start, uploads[..done]) and undos.size == done
    invariant every k in 0..=done { configuration.allows(after(start, uploads[..k])) }
    invariant every k in 0..done { uploads[k].size <= configuration.upload_limit }
    invariant every k in 0..done {
      every name, value in uploads[k] { may_send(name, value, start, wanted, via) }
    }

    invariant every k in 0..done {
      every name, value in uploads[k] { after(start, uploads[..k]).get(name) != value }
    }

    invariant every k in 0..done {
      undos[k].size <= uploads[k].size
        and applied(after(start, uploads[..k + 1]), undos[k]) == after(start, uploads[..k])
    }

    if upload.size > configuration.upload_limit { return none }
    if upload.any((name, value) => not values.has(name) or values.get(name) == value) {
      return none
    }

    is_offered = upload.all((name, value) => {
      wanted.get(name) == value
        or is_temporary(via, name, value)
        or (via.has(name) and configuration.values.get(name) == value)
    })

    if not is_offered { return none }

    undos.push(overwritten(values, upload))
    apply(edit values, upload)
    if not configuration.broken_rules(values).is_empty() { return none }
    proof same_values_are_judged_alike(
      configuration,
      SpecMap.of(values),
      after(start, uploads[..done + 1]),
    )
  }

  var end = configuration.values
  apply(edit end, wanted)
  if values != end { return none }
  Sequence { uploads: copy uploads, undos }
}

fn overwritten(values: Values, upload: Values) -> Values {
  claim result.size <= upload.size
  claim every name: Name {
    result.get(name) == if upload.has(name) { values.get(name) } else { none }
  }

  var undo: Values = Map()
  for name, _ in upload {
    if values.get(name) is some(value) { undo[name] = value }
  }

  undo
}

pub fn apply(edit values: Values, upload: Values) {
  claim SpecMap.of(values) == applied(SpecMap.of(old values), upload)

  for name, value in upload {
    invariant every key: Name {
      values.get(key)
        == if upload.has(key) and not _rest.has(key) {
          upload.get(key)
        } else {
          (old values).get(key)
        }
    }

    values[name] = value
  }
}

// What's on board at a stopping point.
pub fn Sequence.values_at(self, start: Values, point: Size) -> Values {
  require point <= @uploads.size
  claim SpecMap.of(result) == after(SpecMap.of(start), @uploads[..point])

  var values = copy start
  for done in 0..point {
    invariant SpecMap.of(values) == after(SpecMap.of(start), @uploads[..done])

    apply(edit values, @uploads[done])
  }

  values
}

// The uploads that lead from a stopping point back to an earlier one, in the order to send them.
pub fn Sequence.undos_between(self, point: Size, to: Size) -> List<Values> {
  require to <= point <= @uploads.size
  claim result.size == point - to
  claim every i in 0..point - to { identical(result[i], @undos[point - 1 - i]) }

  @undos[to..point].reversed()
}

// The way back from any stopping point restores the values at `to`, which are the starting ones if
// that's 0, and is as safe as the way out.
pub proof fn way_back_is_safe(
  sequence: Sequence,
  configuration: Configuration,
  point: Size,
  to: Size,
) {
  spec start = SpecMap.of(configuration.values)
  spec stop = after(start, sequence.uploads[..point])

  require to <= point <= sequence.uploads.size
  require is_safe(configuration, start, sequence.uploads), sequence.is_reversible(start)

  claim after(stop, sequence.undos_between(point, to)) == after(start, sequence.uploads[..to])
  claim is_safe(configuration, stop, sequence.undos_between(point, to))

  back = sequence.undos_between(point, to)
  prove every sent in 0..=point - to {
    after(stop, back[..sent]) == after(start, sequence.uploads[..point - sent])
      and configuration.allows(after(stop, back[..sent]))
  } by {
    retraces(sequence, start, point, back, sent)
    same_values_are_judged_alike(
      configuration,
      after(stop, back[..sent]),
      after(start, sequence.uploads[..point - sent]),
    )
  }
}

// If nobody knows whether an upload arrived, it's safe to act as if it did, since its undo changes
// nothing on a spacecraft that never got it.
pub proof fn needless_undo_is_harmless(sequence: Sequence, start: OnBoard, point: Size) {
  spec stop = after(start, sequence.uploads[..point])

  require point < sequence.uploads.size, sequence.is_reversible(start)

  claim applied(stop, sequence.undos[point]) == stop
}
