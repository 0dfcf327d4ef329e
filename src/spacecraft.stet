// The routes that declare a spacecraft, show it and revise it.
import error
import json { Json }
import server/http { Created, Later, Reply, Request, Response }
import server/saved_state { Tx }
import server/verbs { Verbs }
import ./configuration { Configuration, Invalid }
import ./refusals { limit_query_to, unprocessable }
import ./roles { BoardMember, Engineer }
import ./room { write_if_room }
import ./state { database, Spacecraft, State }
import ./validity { is_valid }
import ./values { Label, SentValues, ShownValues, UploadLimit, Values, shows }
import ./via { temporary_among }

pub fn add_routes(edit router: http.Router<Text>) {
  router.read("GET /spacecraft", list)
  router.read("GET /spacecraft/:name", show)
  router.with(http.Options { ..room.taking_turns, max_body: 4 << 20 }, group => {
    group.write("POST /spacecraft", declare_in_turn)
    group.write("PUT /spacecraft/:name", revise_in_turn)
  })
}

data SpacecraftView is Json {
  name: Text,
  revision: Int,
  upload_limit: Int,
  values: ShownValues,
  rules: Map<Text, Text>,
  open_batch: Text?,
  temporary_on_board: ShownValues?,
}

fn view(state: State, name: Str, craft: Spacecraft) -> SpacecraftView {
  proved require identical(state.spacecraft.row(name), some(craft))
  claim if is_valid(state) {
    any on_board: Values {
      shows(result.values, on_board) and craft.configuration.allows(SpecMap.of(on_board))
    }
  }

  (present, open) = (state.values_on_board(name, craft), state.open_batch(name))
  temporary = open.map(((_, batch)) => temporary_among(present, batch.submission.via)) else Map()
  SpacecraftView {
    name,
    revision: craft.revision,
    upload_limit: craft.configuration.upload_limit,
    values: values.show(present),
    rules: Map.of(craft.configuration.rules, named => (copy named.name, copy named.rule.text)),
    open_batch: open?.0,
    temporary_on_board: values.show_unless_empty(temporary),
  }
}

data SpacecraftList is Json { spacecraft: List<Text> }

fn list(_: Engineer, request: Request) -> SpacecraftList {
  limit_query_to(request, [])
  database.read(request, state => SpacecraftList { spacecraft: state.spacecraft.all().keys() })
}

fn show(_: Engineer, request: Request, name: Str) -> SpacecraftView {
  limit_query_to(request, [])
  database.read(request, state => view(state, name, error.found(state.spacecraft.get(name))))
}

data NewSpacecraft is Json {
  name: Label,
  upload_limit: UploadLimit,
  values: SentValues,
  rules: Map<Label, Text>,
}

fn declare_in_turn(by: BoardMember, request: Request, body: Later<NewSpacecraft>) -> Response {
  limit_query_to(request, [])
  room.in_turn(:declaration, () => declare(by, request, body.read()))
}

// What's saved is what was sent, with no rule left out.
fn declare(by: BoardMember, request: Request, new: NewSpacecraft) -> Response {
  claim before save(_, name, craft) {
    name == new.name and craft.configuration.is_declared_by(new.upload_limit, new.values, new.rules)
  }

  checked = configure(request, new.upload_limit, new.values, new.rules)
  write_if_room(request, by.caller, :new_row, (state, tx) => add(edit state, tx, new.name, checked))
}

fn add(edit state: State, tx: Tx, name: Str, checked: Checked) -> Response {
  roles.refuse_unless_board(tx)
  if state.spacecraft.has(name) {
    fail error.conflict("a spacecraft already has that name", code: "taken")
  }

  craft = Spacecraft { revision: 1, configuration: checked.configuration }
  Created(save(edit state, name, craft)).respond()
}

// `revision` is the one that the caller read, so that they can't undo a change that they never saw.
data Revised is Json {
  revision: Int,
  upload_limit: UploadLimit,
  values: SentValues,
  rules: Map<Label, Text>,
}

fn revise_in_turn(by: BoardMember, request: Request, name: Str, body: Later<Revised>) -> Response {
  limit_query_to(request, [])
  room.in_turn(:declaration, () => revise(by, request, name, body.read()))
}

fn revise(by: BoardMember, request: Request, name: Str, new: Revised) -> Response {
  claim before save(_, saved_name, craft) {
    saved_name == name
      and craft.configuration.is_declared_by(new.upload_limit, new.values, new.rules)
  }

  checked = configure(request, new.upload_limit, new.values, new.rules)
  write_if_room(request, by.caller, :to_a_row, (state, tx) => {
    update(edit state, tx, name, new.revision, checked)
  })
}

fn update(edit state: State, tx: Tx, name: Str, revision: Int, checked: Checked) -> Response {
  roles.refuse_unless_board(tx)
  var craft = error.found(state.spacecraft.get(name))
  state.refuse_if_open(name)
  if craft.revision != revision {
    fail error.conflict("the spacecraft is now at revision {craft.revision}", code: "stale")
  }

  craft.revise(checked.configuration)
  http.json_of(200, save(edit state, name, craft))
}

fn save(edit state: State, name: Str, craft: Spacecraft) -> SpacecraftView {
  claim identical(state.spacecraft.row(name), some(craft))

  state.spacecraft.put(name, craft)
  view(state, name, craft)
}

// The proof of a change only knows what its inputs' types say, so pass this to the change whole.
type Checked { configuration: Configuration }
  claim @configuration.allows(SpecMap.of(@configuration.values))

fn configure(
  request: Request,
  limit: UploadLimit,
  sent: SentValues,
  rules: Map<Label, Text>,
) -> Checked {
  claim if succeeds { result.configuration.is_declared_by(limit, sent, rules) }

  request.compute(() => {
    configuration = Configuration(limit, sent, rules) catch e { fail refusal(e) }
    Checked { configuration }
  })
}

fn refusal(invalid: Invalid) -> error.Error {
  match invalid {
    :unreadable_rule(rule, reason) => unprocessable("unreadable_rule", "rule {rule}: {reason}")
    :unknown_parameter(rule, parameter) =>
      unprocessable("unknown_parameter", "rule {rule}: there's no parameter {parameter}")
    :too_many_terms => unprocessable("too_many_terms", "the rules have over 50,000 terms in all")
    :broken_rules(rules) =>
      unprocessable("broken_rules", "the values break these rules: {rules.join(", ")}")
  }
}
