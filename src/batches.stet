// The routes by which engineers submit batches and look them up.
part proofs/batches

import error
import json { Json }
import server/http { Created, Later, Reply, Request, Response }
import server/saved_state { Tx }
import server/verbs { Verbs }
import ./batch { Batch, Signature, Submission }
import ./batch_view { BatchView, Summary }
import ./planner { Plan }
import ./refusals { limit_query_to, unprocessable }
import ./roles { Engineer, Role }
import ./room { write_even_if_full, write_if_room }
import ./sequence { applied }
import ./state { database, Spacecraft, State }
import ./values { Name, SentValues, Values }
import ./via { BadVia, Offers, Via, is_offered, resolve }

pub fn add_routes(edit router: http.Router<Text>) {
  router.read("GET /spacecraft/:name/batches", list)
  router.read("GET /batches/:id", show)
  router.write("DELETE /batches/:id", withdraw)
  router.with(http.Options { ..room.taking_turns, max_body: 256 << 10 }, group => {
    group.write("POST /spacecraft/:name/batches", submit_in_turn)
  })
}

// In steps of the search, so that a batch gets the same answer on any machine. The largest takes a
// few seconds.
type AllowedBudget = Int where 1 <= it <= 250_000_000
type Title = Text where it.size <= 1_000

data NewBatch is Json {
  title: Title = "",
  values: SentValues,
  via: Offers = Map(),
  budget: AllowedBudget = 50_000_000,
}

fn submit_in_turn(
  caller: Engineer,
  request: Request,
  name: Str,
  body: Later<NewBatch>,
) -> Response {
  limit_query_to(request, [])
  room.in_turn(:submission, () => submit(caller, request, name, body.read()))
}

// The search is too slow for a change, so it runs first. It refuses nothing: that's left to
// `accept`, in the change.
fn submit(caller: Engineer, request: Request, name: Str, new: NewBatch) -> Response {
  // A batch is only shown once it's stored, so this is about the one that's saved.
  claim before batch_view.view(state, _, batch) {
    batch.submission.spacecraft == name
      and state.spacecraft.row(name) is some(current)
      and asks_for(batch.submission, current, new.values)
      and is_offered(
        batch.submission.via, new.via, current.configuration.values, batch.submission.changes,
      )
  }

  craft = database.read(request, state => error.found(state.spacecraft.get(name)))
  proposal = if room.has_room_for(:new_row) {
    some(request.compute(() => propose(craft, new)))
  } else {
    none
  }

  write_if_room(request, caller, :new_row, (state, tx) => {
    batch = Batch { submission: accept(state, tx, name, new, proposal) }
    id = tx.new_id()
    state.batches.insert(id, batch)
    Created(batch_view.view(state, id, batch)).respond()
  })
}

// Returns what to save, or fails with the first refusal that applies. Only a request that can't be
// read, or whose spacecraft doesn't exist, is refused before these. They're all made in the change,
// so that a repeated request gets its first response whatever has happened since.
fn accept(state: State, tx: Tx, name: Str, new: NewBatch, proposal: Proposal?) -> Submission {
  // A full store comes first, since nothing else has then been worked out.
  Proposal { craft: planned_for, changes, planning } = proposal else fail room.shortage()

  // The spacecraft comes next, since the values were judged against it as it was.
  state.refuse_if_open(name)
  craft = error.found(state.spacecraft.get(name))
  if craft != planned_for {
    fail error.conflict("the spacecraft changed during the search", code: "stale")
  }

  // Then the values, and last the offers, which may only be bad because of a mistake in those.
  current = craft.configuration.values
  named = new.values.keys() + new.via.keys()
  if named.first_where(key => not current.has(key)) is some(unknown) {
    fail unprocessable("unknown_parameter", "there's no parameter {unknown}")
  }

  if changes.is_empty() {
    fail unprocessable("no_change", "it already has those values")
  }

  (via, plan) = match planning {
    :bad_via(bad) => fail unprocessable("bad_via", explain(bad))
    :planned(via, plan) => (via, plan)
  }

  proof planner.suits_equal_configuration(
    plan, changes, via, planned_for.configuration, craft.configuration,
  )
  submission = Submission {
    spacecraft: name,
    revision: craft.revision,
    title: new.title,
    submitted: Signature { by: tx.user_id, at: tx.now },
    changes,
    via,
    starting_values: starting_values(current, changes, via),
    budget: new.budget,
    plan,
  }

  proof changes_are_enough(submission, craft, planned_for.configuration.values, new.values)
  submission
}

// It's for this revision, sets the values that were asked for, and leaves every other as it is.
spec fn asks_for(submission: Submission, craft: Spacecraft, asked: Values) -> Bool {
  opaque
  start = SpecMap.of(craft.configuration.values)
  submission.revision == craft.revision
    and applied(start, submission.changes) == applied(start, asked)
}

// What was worked out ahead of the change, and the spacecraft that it was for. The proof of a
// change only knows what its inputs' types say, so pass this to the change whole.
type Proposal { craft: Spacecraft, changes: Values, planning: Planning }
  claim if @planning is :planned(via, plan) {
    plan.is_right_for(@craft.configuration, @changes, via)
  }

type Planning = planned(Via, Plan) | bad_via(BadVia)

// The changes are just the asked values that differ from a current one.
spec fn are_changes(changes: Values, current: Values, asked: Values) -> Bool {
  opaque
  every name: Name {
    changes.get(name)
      == if current.has(name) and current.get(name) != asked.get(name) {
        asked.get(name)
      } else {
        none
      }
  }
}

fn propose(craft: Spacecraft, new: NewBatch) -> Proposal {
  claim are_changes(result.changes, result.craft.configuration.values, new.values)
  claim if result.planning is :planned(via, _) {
    is_offered(via, new.via, result.craft.configuration.values, result.changes)
  }

  current = craft.configuration.values
  changes = new.values.filter((key, value) => current.has(key) and current[key] != value)
  via = resolve(new.via, current, changes) catch bad {
    return Proposal { craft, changes, planning: :bad_via(bad) }
  }

  plan = planner.plan(craft.configuration, changes, new.budget, via)
  Proposal { craft, changes, planning: :planned(via, plan) }
}

fn explain(bad: BadVia) -> Text {
  match bad {
    :empty_list(name) => "the list for {name} is empty"
    :step_too_low(name) => "the step for {name} isn't above zero"
    :step_without_change(name) => "{name} has a step, but doesn't change"
    :too_many(name) => "{name} has over 20 temporary values"
    :too_many_in_all => "there are over 2,000 temporary values in all"
  }
}

fn starting_values(current: Values, changes: Values, via: Via) -> Values {
  claim every name: Name {
    result.get(name) == if changes.has(name) or via.has(name) { current.get(name) } else { none }
  }

  current.filter((key, _) => changes.has(key) or via.has(key))
}

// The board may remove anyone's blocked batch, so that one member's can't keep the store full.
fn withdraw(caller: Engineer, request: Request, id: Str) -> Response {
  limit_query_to(request, [])
  write_even_if_full(request, caller, (state, tx) => {
    batch = error.found(state.batches.get(id))
    may_clear = batch.is_blocked() and tx.role >= Role.board.level
    if batch.submission.submitted.by != tx.user_id and not may_clear {
      fail error.forbidden("only its author can withdraw a batch", code: "not_author")
    }

    if batch.status is not :undecided {
      fail error.conflict("the board has already decided on the batch", code: "decided")
    }

    state.batches.remove(id)
    http.empty(204)
  })
}

fn show(_: Engineer, request: Request, id: Str) -> BatchView {
  limit_query_to(request, [])
  database.read(request, state => batch_view.view(state, id, error.found(state.batches.get(id))))
}

type PageSize = Int where 1 <= it <= 200
data Wanted is http.Query { from: Text = "", limit: PageSize = 50 }

data BatchList { batches: List<Summary>, next: Text? }
BatchList is Json { writes_null = true }

// Newest first.
fn list(_: Engineer, request: Request, name: Str, wanted: Wanted) -> BatchList {
  limit_query_to(request, ["from", "limit"])
  database.read(request, state => {
    revision = error.found(state.spacecraft.get(name)).revision
    rows = state.batches.all_with_key(it => it.spacecraft, name).reversed()
    page =
      rows.page(wanted.from, wanted.limit, (id, batch) => batch_view.summary(id, batch, revision))
    BatchList { batches: page.items, next: page.next }
  })
}
