// A batch of new values, and what has become of it.
import json
import ./planner { Plan }
import ./values { Values }

// Who did something, by their member's id, and when.
pub data Signature is json.Json { by: Text, at: Moment }

// What the board reviews, which never changes.
pub data Submission {
  spacecraft: Text,
  revision: Int,  // the one that `plan` was made for
  title: Text,
  submitted: Signature,
  changes: Values,
  starting_values: Values,  // of the parameters in `changes`
  budget: Int,
  plan: Plan,
}

pub data Batch { submission: Submission }
