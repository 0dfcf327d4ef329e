// How a batch is shown.
import json { Json }
import ./batch { Batch, Signature }
import ./planner { Obstruction }
import ./state { State }
import ./values { ShownValues, Values }

// `stale` means that the spacecraft has changed since the sequence was planned.
pub type Standing = blocked | proposed | stale

fn standing(batch: Batch, current_revision: Int) -> Standing {
  if batch.submission.plan is :blocked(_) { return :blocked }
  if batch.submission.revision == current_revision { :proposed } else { :stale }
}

pub data Summary is Json { id: Text, title: Text, status: Standing, submitted: Signature }

pub fn summary(id: Str, batch: Batch, current_revision: Int) -> Summary {
  submission = batch.submission
  status = standing(batch, current_revision)
  Summary { id, title: submission.title, status, submitted: submission.submitted }
}

// An upload, which takes the spacecraft from one stopping point to another.
data UploadView { from: Int, to: Int, values: ShownValues }

pub data BatchView is Json {
  id: Text,
  title: Text,
  status: Standing,
  submitted: Signature,
  spacecraft: Text,
  revision: Int,
  budget: Int,
  starting_values: ShownValues,
  values: ShownValues,
  obstruction: Obstruction? = none,
  uploads: List<UploadView>? = none,
}

pub fn view(state: State, id: Str, batch: Batch) -> BatchView {
  submission = batch.submission
  var shown = BatchView {
    id,
    title: submission.title,
    status: standing(batch, state.spacecraft_of(batch).revision),
    submitted: submission.submitted,
    spacecraft: submission.spacecraft,
    revision: submission.revision,
    budget: submission.budget,
    starting_values: values.show(submission.starting_values),
    values: values.show(submission.changes),
  }

  match submission.plan {
    :blocked(obstruction) => shown.obstruction = obstruction
    :found(sequence) => shown.uploads = numbered(sequence.uploads, from: 0, step: 1)
  }

  shown
}

fn numbered(uploads: [Values], from: Int, step: Int) -> List<UploadView> {
  List.filled_by(uploads.size, i => {
    UploadView { from: from + i * step, to: from + (i + 1) * step, values: values.show(uploads[i]) }
  })
}
