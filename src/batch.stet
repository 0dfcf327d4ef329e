// A batch of new values, and what has become of it.
import json
import ./planner { Plan }
import ./sequence { Sequence }
import ./values { Values }
import ./via { Via, temporary_among }

// Who did something, by their member's id, and when.
pub data Signature is json.Json { by: Text, at: Moment }

// What the board reviews, which never changes.
pub data Submission {
  spacecraft: Text,
  revision: Int,  // the one that `plan` was made for
  title: Text,
  submitted: Signature,
  changes: Values,
  via: Via = Map(),
  starting_values: Values,  // of the parameters in `changes` or `via`
  budget: Int,
  plan: Plan,
}

pub data Rejection { rejected: Signature, reason: Text }

// `stopping_point` is where the spacecraft was last reported to be.
pub data Release { approved: Signature, stopping_point: Size }

// An approved batch is open: it has the spacecraft to itself, until it's closed.
pub type Status = undecided | rejected(Rejection) | approved(Release) | closed(Release, Signature)

pub data Batch {
  submission: Submission,
  status: Status = :undecided,
  keep_temporary: Bool = false,  // what the board said as it closed the batch
}

pub fn Batch.is_blocked(self) -> Bool { @submission.plan is :blocked(_) }

pub fn Batch.sequence(self) -> read Sequence {
  :found(sequence) = @submission.plan else panic("a blocked batch is never approved")
  sequence
}

pub fn Batch.last_point(self) -> Size { @sequence().uploads.size }

// The temporary values that are on board at a stopping point.
pub fn Batch.temporary_at(self, point: Size) -> Values {
  if @submission.via.is_empty() { return Map() }
  temporary_among(@sequence().values_at(@submission.starting_values, point), @submission.via)
}
