// What's always true of the stored data. A new server starts out valid, and `State.rules` proves
// that every change keeps it so.
import ./batch { Batch, Submission }
import ./configuration { Configuration }
import ./cuts { Cut, are_cuts }
import ./sequence { after, applied, is_safe, way_back_is_safe }
import ./state { Spacecraft, State }
import ./values { Name, Values }

pub spec fn is_valid(state: State) -> Bool { values_keep_rules(state) and batches_fit(state) }

pub proof fn new_state_is_valid() { claim is_valid(State {}) }

spec fn values_keep_rules(state: State) -> Bool {
  every name: Text {
    if state.spacecraft.row(name) is some(craft) {
      craft.configuration.allows(SpecMap.of(craft.configuration.values))
    }
  }
}

spec fn batches_fit(state: State) -> Bool {
  every id: Text {
    if state.batches.row(id) is some(batch) {
      state.spacecraft.row(batch.submission.spacecraft) is some(craft) and fits(batch, craft)
    }
  }
}

// A batch is right for its own spacecraft until it goes stale, and an open batch never does.
spec fn fits(batch: Batch, craft: Spacecraft) -> Bool {
  submission = batch.submission
  if batch.status is :approved(release) {
    :found(sequence) = submission.plan else return false
    if submission.revision != craft.revision or release.stopping_point > sequence.uploads.size {
      return false
    }
  }

  submission.revision < craft.revision
    or (submission.revision == craft.revision and is_made_for(submission, craft.configuration))
}

spec fn is_made_for(submission: Submission, configuration: Configuration) -> Bool {
  submission.plan.is_right_for(configuration, submission.changes, submission.via)
    and every name: Name {
      submission.starting_values.get(name)
        == if submission.changes.has(name) or submission.via.has(name) {
          configuration.values.get(name)
        } else {
          none
        }
    }
}

// Wherever contact ends in an approved sequence, all of its spacecraft's rules hold. Every upload
// is within that spacecraft's limit, and they end with the batch's changes made and nothing else.
pub proof fn approved_sequence_is_safe(state: State, id: Text) {
  require is_valid(state)

  claim if state.batches.row(id) is some(Batch { submission, status: :approved(_), .. }) {
    state.spacecraft.row(submission.spacecraft) is some(Spacecraft { configuration, .. })
      and submission.plan is :found(sequence)
      and is_safe(configuration, SpecMap.of(configuration.values), sequence.uploads)
      and after(SpecMap.of(configuration.values), sequence.uploads)
        == applied(SpecMap.of(configuration.values), submission.changes)
  }
}

// From `point`, `back` restores exactly the values that the batch's spacecraft had at `to`, which
// at 0 are those that it started with. It keeps that spacecraft's rules after each upload, and its
// limit.
pub spec fn is_way_back(back: [Values], state: State, batch: Batch, point: Int, to: Int) -> Bool {
  opaque
  craft = state.spacecraft.row(batch.submission.spacecraft) else return false
  :found(sequence) = batch.submission.plan else return false
  if not 0 <= to <= point <= sequence.uploads.size { return false }
  start = SpecMap.of(craft.configuration.values)
  stop = after(start, sequence.uploads[..point])
  back.size == point - to
    and after(stop, back) == after(start, sequence.uploads[..to])
    and is_safe(craft.configuration, stop, back)
}

pub spec fn is_open(state: State, id: Str, batch: Batch) -> Bool {
  identical(state.batches.row(id), some(batch)) and batch.status is :approved(_)
}

pub proof fn open_batch_has_way_back(state: State, id: Str, batch: Batch, point: Size, to: Size) {
  require is_valid(state), is_open(state, id, batch)
  claim if batch.submission.plan is :found(sequence) and to <= point <= sequence.uploads.size {
    is_way_back(sequence.undos_between(point, to), state, batch, point, to)
  }

  if state.spacecraft.row(batch.submission.spacecraft) is some(craft)
      and batch.submission.plan is :found(sequence)
      and to <= point <= sequence.uploads.size {
    way_back_is_safe(sequence, craft.configuration, point, to)
  }
}

// The same in parts. Each cut leads from one stopping point exactly to the one before it, and the
// last of those is `to`. Every part is within the limit, and keeps the spacecraft's rules.
pub spec fn is_way_back_in_parts(
  back: [Cut],
  state: State,
  batch: Batch,
  point: Int,
  to: Int,
  limit: Int,
) -> Bool {
  opaque
  craft = state.spacecraft.row(batch.submission.spacecraft) else return false
  :found(sequence) = batch.submission.plan else return false
  start = SpecMap.of(craft.configuration.values)
  are_cuts(back, sequence, craft.configuration, point, to, limit) and every k in to..point {
    parts = back[point - 1 - k]
    stop = after(start, sequence.uploads[..k + 1])
    after(stop, parts) == after(start, sequence.uploads[..k])
      and (every part in parts { part.size <= limit })
      and every sent in 0..=parts.size { craft.configuration.allows(after(stop, parts[..sent])) }
  }
}

pub proof fn cuts_are_way_back(
  back: [Cut],
  state: State,
  id: Str,
  batch: Batch,
  point: Size,
  to: Size,
  limit: Int,
) {
  require is_valid(state), is_open(state, id, batch)
  require state.spacecraft.row(batch.submission.spacecraft) is some(craft)
    and batch.submission.plan is :found(sequence)
    and are_cuts(back, sequence, craft.configuration, point, to, limit)
  claim is_way_back_in_parts(back, state, batch, point, to, limit)

  if state.spacecraft.row(batch.submission.spacecraft) is some(craft)
      and batch.submission.plan is :found(sequence) {
    start = SpecMap.of(craft.configuration.values)
    prove is_safe(craft.configuration, start, sequence.uploads) and sequence.is_reversible(start)
    prove every k in to..point {
      parts = back[point - 1 - k]
      stop = after(start, sequence.uploads[..k + 1])
      after(stop, parts) == after(start, sequence.uploads[..k])
        and (every part in parts { part.size <= limit })
        and every sent in 0..=parts.size { craft.configuration.allows(after(stop, parts[..sent])) }
    } by {
      cuts.cut_is_safe(
        back[point - 1 - k],
        sequence.undos[k],
        craft.configuration,
        after(start, sequence.uploads[..k + 1]),
        after(start, sequence.uploads[..k]),
        limit,
      )
    }
  }
}
