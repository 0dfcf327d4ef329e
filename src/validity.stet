// What's always true of the stored data. A new server starts out valid, and `State.rules` proves
// that every change keeps it so.
import ./batch { Batch, Submission }
import ./configuration { Configuration }
import ./sequence { after, applied, is_safe }
import ./state { Spacecraft, State }
import ./values { Name }

pub spec fn is_valid(state: State) -> Bool { values_keep_rules(state) and batches_fit(state) }

pub proof fn new_state_is_valid() { claim is_valid(State {}) }

spec fn values_keep_rules(state: State) -> Bool {
  every name: Text {
    if state.spacecraft.row(name) is some(craft) {
      craft.configuration.allows(SpecMap.of(craft.configuration.values))
    }
  }
}

spec fn batches_fit(state: State) -> Bool {
  every id: Text {
    if state.batches.row(id) is some(batch) {
      state.spacecraft.row(batch.submission.spacecraft) is some(craft) and fits(batch, craft)
    }
  }
}

// A batch is right for its own spacecraft until it goes stale, and an open batch never does.
spec fn fits(batch: Batch, craft: Spacecraft) -> Bool {
  submission = batch.submission
  if batch.status is :approved(release) {
    :found(sequence) = submission.plan else return false
    if submission.revision != craft.revision or release.stopping_point > sequence.uploads.size {
      return false
    }
  }

  submission.revision < craft.revision
    or (submission.revision == craft.revision and is_made_for(submission, craft.configuration))
}

spec fn is_made_for(submission: Submission, configuration: Configuration) -> Bool {
  submission.plan.is_right_for(configuration, submission.changes) and every name: Name {
    submission.starting_values.get(name)
      == if submission.changes.has(name) { configuration.values.get(name) } else { none }
  }
}

// Wherever contact ends in an approved sequence, all of its spacecraft's rules hold. Every upload
// is within that spacecraft's limit, and they end with the batch's changes made and nothing else.
pub proof fn approved_sequence_is_safe(state: State, id: Text) {
  require is_valid(state)

  claim if state.batches.row(id) is some(Batch { submission, status: :approved(_) }) {
    state.spacecraft.row(submission.spacecraft) is some(Spacecraft { configuration, .. })
      and submission.plan is :found(sequence)
      and is_safe(configuration, SpecMap.of(configuration.values), sequence.uploads)
      and after(SpecMap.of(configuration.values), sequence.uploads)
        == applied(SpecMap.of(configuration.values), submission.changes)
  }
}
