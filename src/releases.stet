// The routes by which the board decides on a batch, and by which an approved one is followed.
import error
import json { Json }
import server/http { Request, Response }
import server/saved_state { Tx }
import server/verbs { Verbs }
import ./batch { Batch, Rejection, Release, Signature }
import ./batch_view { UploadView, shows_way_back, shows_way_back_in_parts }
import ./cuts { Uncut }
import ./refusals { limit_query_to, unprocessable }
import ./roles { BoardMember, Engineer }
import ./room { write_even_if_full, write_if_room }
import ./state { database, Spacecraft, State }
import ./validity { is_valid }
import ./values { UploadLimit }
import ./via { temporary_among }

pub fn add_routes(edit router: http.Router<Text>) {
  router.write("POST /batches/:id/approve", approve)
  router.write("POST /batches/:id/reject", reject)
  router.write("POST /batches/:id/progress", report_progress)
  router.write("POST /batches/:id/close", close)

  router.with(room.taking_turns, group => {
    group.read("GET /batches/:id/way-back/:point", show_way_back)
  })
}

fn approve(by: BoardMember, request: Request, id: Str) -> Response {
  limit_query_to(request, [])
  write_if_room(request, by.caller, :to_a_row, (state, tx) => {
    var batch = awaiting_decision(state, id)
    if batch.submission.submitted.by == tx.user_id {
      fail error.forbidden("someone else has to approve your batch", code: "own_batch")
    }

    state.refuse_if_open(batch.submission.spacecraft)
    if state.spacecraft_of(batch).revision != batch.submission.revision {
      fail error.conflict("the spacecraft has changed, so submit the batch again", code: "stale")
    }

    batch.status = :approved(Release { approved: board_signature(tx), stopping_point: 0 })
    save(edit state, id, batch)
  })
}

type Reason = Text where 1 <= it.size <= 4_000
data NewRejection is Json { reason: Reason }

fn reject(by: BoardMember, request: Request, id: Str, new: NewRejection) -> Response {
  limit_query_to(request, [])
  write_if_room(request, by.caller, :to_a_row, (state, tx) => {
    var batch = awaiting_decision(state, id)
    batch.status = :rejected(Rejection { rejected: board_signature(tx), reason: new.reason })
    save(edit state, id, batch)
  })
}

data WayBack is Json { uploads: List<UploadView> }

// An empty field is refused, and not taken for one that's left out.
data Wanted { to: Size = 0, upload_limit: UploadLimit? }
Wanted is http.Query { null_is_none = false }

fn show_way_back(_: Engineer, request: Request, id: Str, point: Size, wanted: Wanted) -> WayBack {
  claim if succeeds {
    any way_back(_, batch_id, from, to, limit) returned shown {
      batch_id == id
        and from == point
        and to == wanted.to
        and limit == wanted.upload_limit
        and identical(result, shown)
    }
  }

  limit_query_to(request, ["to", "upload_limit"])
  if wanted.upload_limit is none { return read_way_back(request, id, point, wanted) }
  room.in_turn(:cut, () => read_way_back(request, id, point, wanted))
}

fn read_way_back(request: Request, id: Str, point: Size, wanted: Wanted) -> WayBack {
  database.read(request, state => way_back(state, id, point, wanted.to, wanted.upload_limit))
}

// Each stopping point of an open batch has a way back to each earlier one, and nothing else does.
// One in smaller uploads may still be refused, since no cut of them need be safe.
fn way_back(state: State, id: Str, point: Size, to: Size, upload_limit: UploadLimit?) -> WayBack {
  spec has_way = state.batches.row(id) is some(Batch { submission, status: :approved(_), .. })
    and submission.plan is :found(sequence)
    and to <= point <= sequence.uploads.size
  claim if upload_limit is none { succeeds == has_way } else { has_way or fails }
  claim if succeeds and is_valid(state) {
    state.batches.row(id) is some(batch) and match upload_limit {
      none => shows_way_back(result.uploads, state, batch, point, to)
      some(limit) => shows_way_back_in_parts(result.uploads, state, batch, point, to, limit)
    }
  }

  if to > point {
    fail error.with_field(error.bad_request("must be 0 to {point}"), "to")
  }

  (batch, _) = open_batch(state, id)
  if point > batch.last_point() { fail error.not_found("there's no such stopping point") }
  limit = upload_limit
    else return WayBack { uploads: batch_view.way_back(state, id, batch, point, to) }
  uploads = batch_view.way_back_in_parts(state, id, batch, point, to, limit) catch uncut {
    fail refusal(uncut)
  }

  WayBack { uploads }
}

fn refusal(uncut: Uncut) -> error.Error {
  upload = "the upload from {uncut.from} to {uncut.from - 1}"
  rules = uncut.obstruction.rules.join(", ")
  if uncut.obstruction.reason is :out_of_budget {
    unprocessable("out_of_budget", "no cut of {upload} was found that keeps these rules: {rules}")
  } else {
    unprocessable("impossible", "no cut of {upload} to that limit keeps these rules: {rules}")
  }
}

// `from` is where the caller believes that the spacecraft was, so a late report is refused unless
// the spacecraft is there again. `to` is lower than that on the way back.
data Progress is Json { from: Size, to: Size }

fn report_progress(caller: Engineer, request: Request, id: Str, progress: Progress) -> Response {
  limit_query_to(request, [])
  write_even_if_full(request, caller, (state, _) => {
    var (batch, release) = open_batch(state, id)
    expect_at(release, progress.from)
    if progress.to > batch.last_point() {
      fail error.new(422, "the last stopping point is {batch.last_point()}", code: "no_such_point")
    }

    batch.status = :approved(Release { ..release, stopping_point: progress.to })
    save(edit state, id, batch)
  })
}

data Closing is Json { stopping_point: Size, keep_temporary: Bool = false }

// The values at the stopping point become the spacecraft's next revision. That's a new one even if
// they're the starting values, since it may have been shown with others in the meantime.
fn close(by: BoardMember, request: Request, id: Str, closing: Closing) -> Response {
  limit_query_to(request, [])
  write_even_if_full(request, by.caller, (state, tx) => {
    claim before save(_, _, saved) { saved.keep_temporary == closing.keep_temporary }

    var (batch, release) = open_batch(state, id)
    expect_at(release, closing.stopping_point)
    name = batch.submission.spacecraft
    craft = state.spacecraft_of(batch)
    configuration = craft.configuration.with_values(state.values_on_board(name, craft))
      else panic("every rule holds at a stopping point")
    temporary = temporary_among(configuration.values, batch.submission.via)
    if not temporary.is_empty() and not closing.keep_temporary {
      fail error.conflict(
        "temporary values are on board, so go on, go back or keep them",
        code: "temporary_values",
      )
    }

    state.spacecraft.put(name, Spacecraft { revision: craft.revision + 1, configuration })
    batch.status = :closed(release, board_signature(tx))
    batch.keep_temporary = closing.keep_temporary
    save(edit state, id, batch)
  })
}

fn expect_at(release: Release, point: Size) {
  if release.stopping_point != point {
    fail error.conflict("it was last reported at {release.stopping_point}", code: "moved")
  }
}

fn awaiting_decision(state: State, id: Str) -> Batch {
  batch = error.found(state.batches.get(id))
  if batch.is_blocked() {
    fail error.conflict("the batch has no sequence", code: "blocked")
  }

  if batch.status is not :undecided {
    fail error.conflict("the board has already decided on the batch", code: "decided")
  }

  batch
}

fn open_batch(state: State, id: Str) -> (Batch, Release) {
  batch = error.found(state.batches.get(id))
  :approved(release) = batch.status
    else fail error.conflict("the batch isn't approved, or has been closed", code: "not_open")
  (batch, release)
}

fn board_signature(tx: Tx) -> Signature {
  roles.refuse_unless_board(tx)
  Signature { by: tx.user_id, at: tx.now }
}

fn save(edit state: State, id: Str, batch: Batch) -> Response {
  state.batches.put(id, batch)
  http.json_of(200, batch_view.view(state, id, batch))
}
