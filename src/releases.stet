// The routes by which the board decides on a batch, and by which an approved one is followed.
import error
import json { Json }
import server/http { Request, Response }
import server/saved_state { Tx }
import server/verbs { Verbs }
import ./batch { Batch, Rejection, Release, Signature }
import ./batch_view { UploadView }
import ./roles { BoardMember, Engineer }
import ./state { database, State }

pub fn add_routes(edit router: http.Router<Text>) {
  router.write("POST /batches/:id/approve", approve)
  router.write("POST /batches/:id/reject", reject)
  router.read("GET /batches/:id/way-back/:point", show_way_back)
}

fn approve(by: BoardMember, request: Request, id: Str) -> Response {
  database.write(request, by.caller, (state, tx) => {
    var batch = awaiting_decision(state, id)
    if batch.submission.submitted.by == tx.user_id {
      fail error.forbidden("someone else has to approve your batch", code: "own_batch")
    }

    state.refuse_if_open(batch.submission.spacecraft)
    if state.spacecraft_of(batch).revision != batch.submission.revision {
      fail error.conflict("the spacecraft has changed, so submit the batch again", code: "stale")
    }

    batch.status = :approved(Release { approved: signature(tx), stopping_point: 0 })
    save(edit state, id, batch)
  })
}

type Reason = Text where 1 <= it.size <= 4_000
data NewRejection is Json { reason: Reason }

fn reject(by: BoardMember, request: Request, id: Str, new: NewRejection) -> Response {
  database.write(request, by.caller, (state, tx) => {
    var batch = awaiting_decision(state, id)
    batch.status = :rejected(Rejection { rejected: signature(tx), reason: new.reason })
    save(edit state, id, batch)
  })
}

data WayBack is Json { uploads: List<UploadView> }

fn show_way_back(_: Engineer, request: Request, id: Str, point: Size) -> WayBack {
  database.read(request, state => {
    (batch, _) = open_batch(state, id)
    if point > batch.last_point() { fail error.not_found("there's no such stopping point") }
    WayBack { uploads: batch_view.way_back(batch.sequence(), point) }
  })
}

fn awaiting_decision(state: State, id: Str) -> Batch {
  batch = error.found(state.batches.get(id))
  if batch.is_blocked() {
    fail error.conflict("the batch has no sequence", code: "blocked")
  }

  if batch.status is not :undecided {
    fail error.conflict("the board has already decided on the batch", code: "decided")
  }

  batch
}

fn open_batch(state: State, id: Str) -> (Batch, Release) {
  batch = error.found(state.batches.get(id))
  :approved(release) = batch.status
    else fail error.conflict("the batch isn't approved, or has been closed", code: "not_open")
  (batch, release)
}

fn signature(tx: Tx) -> Signature { Signature { by: tx.user_id, at: tx.now } }

fn save(edit state: State, id: Str, batch: Batch) -> Response {
  state.batches.put(id, batch)
  http.json_of(200, batch_view.view(state, id, batch))
}
