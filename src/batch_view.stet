// How a batch is shown.
import json { Json, RawJson }
import ./batch { Batch, Signature }
import ./cuts { Cut }
import ./planner { Obstruction }
import ./state { State }
import ./validity { is_open, is_valid, is_way_back, is_way_back_in_parts }
import ./values { ShownValues, Values, shows }
import ./via { Via, temporary_among }

// `stale` means that the spacecraft has changed since the sequence was planned.
pub type Standing = blocked | proposed | stale | rejected | approved | closed

fn standing(batch: Batch, current_revision: Int) -> Standing {
  match batch.status {
    :undecided if batch.is_blocked() => :blocked
    :undecided => if batch.submission.revision == current_revision { :proposed } else { :stale }
    :rejected(_) => :rejected
    :approved(_) => :approved
    :closed(_, _) => :closed
  }
}

pub data Summary is Json { id: Text, title: Text, status: Standing, submitted: Signature }

pub fn summary(id: Str, batch: Batch, current_revision: Int) -> Summary {
  submission = batch.submission
  status = standing(batch, current_revision)
  Summary { id, title: submission.title, status, submitted: submission.submitted }
}

// An upload, which takes the spacecraft from one stopping point to another, or a part of one.
pub data UploadView {
  from: Int,
  to: Int,
  part: Int? = none,  // counted from 1
  parts: Int? = none,
  values: ShownValues,
  temporary: List<Text>?,
}

pub data BatchView is Json {
  id: Text,
  title: Text,
  status: Standing,
  submitted: Signature,
  spacecraft: Text,
  revision: Int,
  budget: Int,
  starting_values: ShownValues,
  values: ShownValues,
  via: Map<Text, List<RawJson>>?,
  obstruction: Obstruction? = none,
  uploads: List<UploadView>? = none,
  rejected: Signature? = none,
  reason: Text? = none,
  approved: Signature? = none,
  stopping_point: Int? = none,
  temporary_on_board: ShownValues? = none,
  way_back: List<UploadView>? = none,  // from the end, so it includes the way from every point
  closed: Signature? = none,
}

pub fn view(state: State, id: Str, batch: Batch) -> BatchView {
  proved require identical(state.batches.row(id), some(batch))
  claim shows(result.values, batch.submission.changes)
  claim shows(result.starting_values, batch.submission.starting_values)
  claim match batch.submission.plan {
    :found(sequence) =>
      result.uploads is some(shown) and shows_uploads(shown, sequence.uploads, 0, 1)
    :blocked(obstruction) => result.uploads is none and result.obstruction == obstruction
  }

  // A way back is shown just while the batch is open.
  claim (result.way_back is not none) == (batch.status is :approved(_))
  claim if is_valid(state) and result.way_back is some(shown) {
    result.uploads is some(out) and shows_way_back(shown, state, batch, out.size, 0)
  }

  submission = batch.submission
  var shown = BatchView {
    id,
    title: submission.title,
    status: standing(batch, state.spacecraft_of(batch).revision),
    submitted: submission.submitted,
    spacecraft: submission.spacecraft,
    revision: submission.revision,
    budget: submission.budget,
    starting_values: values.show(submission.starting_values),
    values: values.show(submission.changes),
    via: show_via(submission.via),
  }

  match submission.plan {
    :blocked(obstruction) => shown.obstruction = obstruction
    :found(sequence) =>
      shown.uploads = show_uploads(sequence.uploads, submission.via, from: 0, step: 1)
  }

  match batch.status {
    :undecided => {}
    :rejected(rejection) => {
      shown.rejected = rejection.rejected
      shown.reason = rejection.reason
    }
    :approved(release) | :closed(release, _) => {
      shown.approved = release.approved
      shown.stopping_point = release.stopping_point
      shown.temporary_on_board =
        values.show_unless_empty(batch.temporary_at(release.stopping_point))
    }
  }

  if batch.status is :closed(_, closed) { shown.closed = closed }

  // A way back is only safe while nothing else can change the values.
  if batch.status is :approved(_) {
    shown.way_back = show_way_back(state, id, batch, batch.last_point(), to: 0)
  }

  shown
}

fn show_via(via: Via) -> Map<Text, List<RawJson>>? {
  if via.is_empty() { return none }
  Map.of_pairs(via.map((name, temporary) => (copy name, temporary.map(values.show_value))))
}

// Each of these uploads, in order, with the stopping points that it leads from and to.
pub spec fn shows_uploads(shown: [UploadView], uploads: [Values], from: Int, step: Int) -> Bool {
  shown.size == uploads.size and every i, upload in shown {
    upload.from == from + i * step
      and upload.to == upload.from + step
      and shows(upload.values, uploads[i])
  }
}

pub spec fn shows_way_back(
  shown: [UploadView],
  state: State,
  batch: Batch,
  point: Int,
  to: Int,
) -> Bool {
  any back: List<Values> {
    shows_uploads(shown, back, point, -1) and is_way_back(back, state, batch, point, to)
  }
}

pub fn show_way_back(
  state: State,
  id: Str,
  batch: Batch,
  point: Size,
  to: Size,
) -> List<UploadView> {
  proved require is_open(state, id, batch)
  claim if is_valid(state) { shows_way_back(result, state, batch, point, to) }

  back = batch.sequence().undos_between(point, to)
  prove if is_valid(state) { is_way_back(back, state, batch, point, to) } by {
    validity.open_batch_has_way_back(state, id, batch, point, to)
  }

  show_uploads(back, batch.submission.via, from: point, step: -1)
}

// Each of these parts, in order, as leading back from one stopping point. A lone one is a whole
// upload, which isn't numbered.
spec fn shows_cut(shown: [UploadView], cut: [Values], from: Int) -> Bool {
  shown.size == cut.size and every i, upload in shown {
    upload.from == from
      and upload.to == from - 1
      and shows(upload.values, cut[i])
      and if cut.size == 1 {
        upload.part is none and upload.parts is none
      } else {
        upload.part == i + 1 and upload.parts == cut.size
      }
  }
}

// The parts of one cut after another, and nothing else.
spec fn shows_cuts(shown: [UploadView], back: [Cut], point: Int) -> Bool {
  last = back.last() else return shown.size == 0
  before = shown.size - last.size
  before >= 0
    and shows_cuts(shown[..before], back[..back.size - 1], point)
    and shows_cut(shown[before..], last, point - (back.size - 1))
}

pub spec fn shows_way_back_in_parts(
  shown: [UploadView],
  state: State,
  batch: Batch,
  point: Int,
  to: Int,
  limit: Int,
) -> Bool {
  any back: List<Cut> {
    shows_cuts(shown, back, point) and is_way_back_in_parts(back, state, batch, point, to, limit)
  }
}

pub fn show_cuts(back: [Cut], via: Via, point: Size) -> List<UploadView> {
  claim shows_cuts(result, back, point)

  var shown = List<UploadView>()
  for i, cut in back { shown += show_cut(cut, via, from: point - i) }

  shown
}

fn show_cut(cut: Cut, via: Via, from: Int) -> List<UploadView> {
  claim shows_cut(result, cut, from)

  List.filled_by(cut.size, i => {
    shown = show_upload(cut[i], via, from, to: from - 1)
    if cut.size == 1 { shown } else { UploadView { ..shown, part: i + 1, parts: cut.size } }
  })
}

fn show_uploads(uploads: [Values], via: Via, from: Int, step: Int) -> List<UploadView> {
  claim shows_uploads(result, uploads, from, step)

  List.filled_by(uploads.size, i => {
    show_upload(uploads[i], via, from: from + i * step, to: from + (i + 1) * step)
  })
}

fn show_upload(upload: Values, via: Via, from: Int, to: Int) -> UploadView {
  claim result.from == from and result.to == to and shows(result.values, upload)
  claim result.part is none and result.parts is none

  names: List<Text> = temporary_among(upload, via).map((name, _) => copy name)
  temporary = if names.is_empty() { none } else { some(names.sorted()) }
  UploadView { from, to, values: values.show(upload), temporary }
}
