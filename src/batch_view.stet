// How a batch is shown.
import json { Json }
import ./batch { Batch, Signature }
import ./planner { Obstruction }
import ./sequence { Sequence }
import ./state { State }
import ./values { ShownValues, Values }

// `stale` means that the spacecraft has changed since the sequence was planned.
pub type Standing = blocked | proposed | stale | rejected | approved | closed

fn standing(batch: Batch, current_revision: Int) -> Standing {
  match batch.status {
    :undecided if batch.is_blocked() => :blocked
    :undecided => if batch.submission.revision == current_revision { :proposed } else { :stale }
    :rejected(_) => :rejected
    :approved(_) => :approved
    :closed(_, _) => :closed
  }
}

pub data Summary is Json { id: Text, title: Text, status: Standing, submitted: Signature }

pub fn summary(id: Str, batch: Batch, current_revision: Int) -> Summary {
  submission = batch.submission
  status = standing(batch, current_revision)
  Summary { id, title: submission.title, status, submitted: submission.submitted }
}

// An upload, which takes the spacecraft from one stopping point to another.
pub data UploadView { from: Int, to: Int, values: ShownValues }

pub data BatchView is Json {
  id: Text,
  title: Text,
  status: Standing,
  submitted: Signature,
  spacecraft: Text,
  revision: Int,
  budget: Int,
  starting_values: ShownValues,
  values: ShownValues,
  obstruction: Obstruction? = none,
  uploads: List<UploadView>? = none,
  rejected: Signature? = none,
  reason: Text? = none,
  approved: Signature? = none,
  stopping_point: Int? = none,
  way_back: List<UploadView>? = none,  // from the end, so it includes the way from every point
  closed: Signature? = none,
}

pub fn view(state: State, id: Str, batch: Batch) -> BatchView {
  submission = batch.submission
  var shown = BatchView {
    id,
    title: submission.title,
    status: standing(batch, state.spacecraft_of(batch).revision),
    submitted: submission.submitted,
    spacecraft: submission.spacecraft,
    revision: submission.revision,
    budget: submission.budget,
    starting_values: values.show(submission.starting_values),
    values: values.show(submission.changes),
  }

  match submission.plan {
    :blocked(obstruction) => shown.obstruction = obstruction
    :found(sequence) => shown.uploads = numbered(sequence.uploads, from: 0, step: 1)
  }

  match batch.status {
    :undecided => {}
    :rejected(rejection) => {
      shown.rejected = rejection.rejected
      shown.reason = rejection.reason
    }
    :approved(release) => {
      shown.approved = release.approved
      shown.stopping_point = release.stopping_point
      shown.way_back = way_back(batch.sequence(), batch.last_point())
    }
    // Its way back isn't shown, since that's only safe while nothing else can change the values.
    :closed(release, closed) => {
      shown.approved = release.approved
      shown.stopping_point = release.stopping_point
      shown.closed = closed
    }
  }

  shown
}

pub fn way_back(sequence: Sequence, point: Size) -> List<UploadView> {
  numbered(sequence.way_back(point), from: point, step: -1)
}

fn numbered(uploads: [Values], from: Int, step: Int) -> List<UploadView> {
  List.filled_by(uploads.size, i => {
    UploadView { from: from + i * step, to: from + (i + 1) * step, values: values.show(uploads[i]) }
  })
}
