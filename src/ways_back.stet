// The route for an open batch's way back, and its refusals. The uploads are the sequence's undos,
// src/cuts.stet finds smaller parts for them, and src/batch_view.stet shows them.
import error
import json { Json }
import server/http { Request }
import server/verbs { Verbs }
import ./batch { Batch }
import ./batch_view {
  UploadView, show_cuts, show_way_back, shows_way_back, shows_way_back_in_parts,
}
import ./cuts { Cut, Uncut }
import ./refusals { limit_query_to, unprocessable }
import ./roles { Engineer }
import ./room
import ./state { State, database }
import ./validity { is_open, is_valid, is_way_back_in_parts }
import ./values { UploadLimit }

pub fn add_routes(edit router: http.Router<Text>) {
  router.with(room.taking_turns, group => {
    group.read("GET /batches/:id/way-back/:point", handle)
  })
}

data WayBack is Json { uploads: List<UploadView> }

// An empty field is refused, and not taken for one that's left out.
data Wanted { to: Size = 0, upload_limit: UploadLimit? }
Wanted is http.Query { null_is_none = false }

fn handle(_: Engineer, request: Request, id: Str, point: Size, wanted: Wanted) -> WayBack {
  claim if succeeds {
    any show_or_refuse(_, batch_id, from, to, limit) returned shown {
      batch_id == id
        and from == point
        and to == wanted.to
        and limit == wanted.upload_limit
        and identical(result, shown)
    }
  }

  limit_query_to(request, ["to", "upload_limit"])
  if wanted.upload_limit is none { return answer_from_store(request, id, point, wanted) }
  room.in_turn(:cut, () => answer_from_store(request, id, point, wanted))
}

fn answer_from_store(request: Request, id: Str, point: Size, wanted: Wanted) -> WayBack {
  database.read(request, state => show_or_refuse(state, id, point, wanted.to, wanted.upload_limit))
}

// Each stopping point of an open batch has a way back to each earlier one, and nothing else does.
// One in smaller uploads may still be refused, since no cut of them need be safe.
fn show_or_refuse(
  state: State,
  id: Str,
  point: Size,
  to: Size,
  upload_limit: UploadLimit?,
) -> WayBack {
  spec has_way = state.batches.row(id) is some(Batch { submission, status: :approved(_), .. })
    and submission.plan is :found(sequence)
    and to <= point <= sequence.uploads.size
  claim if upload_limit is none { succeeds == has_way } else { has_way or fails }
  claim if succeeds and is_valid(state) {
    state.batches.row(id) is some(batch) and match upload_limit {
      none => shows_way_back(result.uploads, state, batch, point, to)
      some(limit) => shows_way_back_in_parts(result.uploads, state, batch, point, to, limit)
    }
  }

  if to > point {
    fail error.with_field(error.bad_request("must be 0 to {point}"), "to")
  }

  (batch, _) = state.open_batch_by_id(id)
  if point > batch.last_point() { fail error.not_found("there's no such stopping point") }
  limit = upload_limit else return WayBack { uploads: show_way_back(state, id, batch, point, to) }
  back = find_parts(state, id, batch, point, to, limit) catch uncut { fail refusal(uncut) }
  WayBack { uploads: show_cuts(back, batch.submission.via, point) }
}

// A cut for each upload of the way back. One that's within the limit is left whole.
fn find_parts(
  state: State,
  id: Str,
  batch: Batch,
  point: Size,
  to: Size,
  limit: UploadLimit,
) -> List<Cut> {
  proved require is_open(state, id, batch)
  claim if succeeds and is_valid(state) {
    is_way_back_in_parts(result, state, batch, point, to, limit)
  }

  back = cuts.find(batch.sequence(), state.spacecraft_of(batch).configuration, point, to, limit)
  prove if is_valid(state) { is_way_back_in_parts(back, state, batch, point, to, limit) } by {
    validity.cuts_are_way_back(back, state, id, batch, point, to, limit)
  }

  back
}

fn refusal(uncut: Uncut) -> error.Error {
  upload = "the upload from {uncut.from} to {uncut.from - 1}"
  rules = uncut.obstruction.rules.join(", ")
  if uncut.obstruction.reason is :out_of_budget {
    unprocessable("out_of_budget", "no cut of {upload} was found that keeps these rules: {rules}")
  } else {
    unprocessable("impossible", "no cut of {upload} to that limit keeps these rules: {rules}")
  }
}
