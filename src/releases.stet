// The routes by which the board decides on a batch, and by which an approved one is followed.
import error
import json { Json }
import server/http { Request, Response }
import server/saved_state { Tx }
import server/verbs { Verbs }
import ./batch { Batch, Rejection, Release, Signature }
import ./batch_view
import ./refusals { limit_query_to }
import ./roles { BoardMember, Engineer }
import ./room { write_even_if_full, write_if_room }
import ./state { Spacecraft, State }
import ./via { temporary_among }

pub fn add_routes(edit router: http.Router<Text>) {
  router.write("POST /batches/:id/approve", approve)
  router.write("POST /batches/:id/reject", reject)
  router.write("POST /batches/:id/progress", report_progress)
  router.write("POST /batches/:id/close", close)
}

fn approve(by: BoardMember, request: Request, id: Str) -> Response {
  limit_query_to(request, [])
  write_if_room(request, by.caller, :to_a_row, (state, tx) => {
    var batch = awaiting_decision(state, id)
    if batch.submission.submitted.by == tx.user_id {
      fail error.forbidden("someone else has to approve your batch", code: "own_batch")
    }

    state.refuse_if_open(batch.submission.spacecraft)
    if state.spacecraft_of(batch).revision != batch.submission.revision {
      fail error.conflict("the spacecraft has changed, so submit the batch again", code: "stale")
    }

    batch.status = :approved(Release { approved: board_signature(tx), stopping_point: 0 })
    save(edit state, id, batch)
  })
}

type Reason = Text where 1 <= it.size <= 4_000
data NewRejection is Json { reason: Reason }

fn reject(by: BoardMember, request: Request, id: Str, new: NewRejection) -> Response {
  limit_query_to(request, [])
  write_if_room(request, by.caller, :to_a_row, (state, tx) => {
    var batch = awaiting_decision(state, id)
    batch.status = :rejected(Rejection { rejected: board_signature(tx), reason: new.reason })
    save(edit state, id, batch)
  })
}

// `from` is where the caller believes that the spacecraft was, so a late report is refused unless
// the spacecraft is there again. `to` is lower than that on the way back.
data Progress is Json { from: Size, to: Size }

fn report_progress(caller: Engineer, request: Request, id: Str, progress: Progress) -> Response {
  limit_query_to(request, [])
  write_even_if_full(request, caller, (state, _) => {
    var (batch, release) = state.open_batch_by_id(id)
    expect_at(release, progress.from)
    if progress.to > batch.last_point() {
      fail error.new(422, "the last stopping point is {batch.last_point()}", code: "no_such_point")
    }

    batch.status = :approved(Release { ..release, stopping_point: progress.to })
    save(edit state, id, batch)
  })
}

data Closing is Json { stopping_point: Size, keep_temporary: Bool = false }

// The values at the stopping point become the spacecraft's next revision. That's a new one even if
// they're the starting values, since it may have been shown with others in the meantime.
fn close(by: BoardMember, request: Request, id: Str, closing: Closing) -> Response {
  limit_query_to(request, [])
  write_even_if_full(request, by.caller, (state, tx) => {
    claim before save(_, _, saved) { saved.keep_temporary == closing.keep_temporary }

    var (batch, release) = state.open_batch_by_id(id)
    expect_at(release, closing.stopping_point)
    name = batch.submission.spacecraft
    craft = state.spacecraft_of(batch)
    configuration = craft.configuration.with_values(state.values_on_board(name, craft))
      else panic("every rule holds at a stopping point")
    temporary = temporary_among(configuration.values, batch.submission.via)
    if not temporary.is_empty() and not closing.keep_temporary {
      fail error.conflict(
        "temporary values are on board, so go on, go back or keep them",
        code: "temporary_values",
      )
    }

    state.spacecraft.put(name, Spacecraft { revision: craft.revision + 1, configuration })
    batch.status = :closed(release, board_signature(tx))
    batch.keep_temporary = closing.keep_temporary
    save(edit state, id, batch)
  })
}

fn expect_at(release: Release, point: Size) {
  if release.stopping_point != point {
    fail error.conflict("it was last reported at {release.stopping_point}", code: "moved")
  }
}

fn awaiting_decision(state: State, id: Str) -> Batch {
  batch = error.found(state.batches.get(id))
  if batch.is_blocked() {
    fail error.conflict("the batch has no sequence", code: "blocked")
  }

  if batch.status is not :undecided {
    fail error.conflict("the board has already decided on the batch", code: "decided")
  }

  batch
}

fn board_signature(tx: Tx) -> Signature {
  roles.refuse_unless_board(tx)
  Signature { by: tx.user_id, at: tx.now }
}

fn save(edit state: State, id: Str, batch: Batch) -> Response {
  state.batches.put(id, batch)
  http.json_of(200, batch_view.view(state, id, batch))
}
