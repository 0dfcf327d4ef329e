// These break each rule in `State.rules` on purpose. The routes never do, so nothing else would
// notice if a rule were weakened.
import ./batch { Rejection, Signature, Status, Submission }
import ./helpers { configured, values_of, via_of }
import ./planner
import ./roles { Role }

fn is_allowed(before: State, user_id: Str, role: Role, change: fn(edit State)) -> Bool {
  var after = copy before, tx = saved_state.fake_tx(user_id, Moment.epoch(), role: role.level)
  change(edit after)
  saved_state.run_rules(before, after, edit tx)
  tx.broken_rule is none
}

fn heater(start: Str) -> Configuration { configured(1, values_of(start), ["on < off"]) }

// Eve's batch, planned for the probe's first revision.
fn batch_for(wanted: Str) -> Batch {
  (start, changes) = ("on=1 off=2", values_of(wanted))
  submission = Submission {
    spacecraft: "probe",
    revision: 1,
    title: "",
    submitted: signed("eve"),
    changes,
    starting_values: values_of(start),
    budget: 10_000,
    plan: planner.plan(heater(start), changes, 10_000),
  }

  Batch { submission }
}

fn with_probe() -> State {
  var state = State {}
  state.spacecraft.insert("probe", Spacecraft { revision: 1, configuration: heater("on=1 off=2") })
  state
}

fn State.edit_probe(edit self, change: fn(edit Spacecraft)) {
  expect @spacecraft.update("probe", change)
}

test "only the board declares or revises a spacecraft" {
  role = each(Role.all)
  without_rules = configured(1, values_of("on=1 off=2"), [])
  declared = is_allowed(State {}, "mal", role, state => {
    state.spacecraft.insert("probe", Spacecraft { revision: 1, configuration: without_rules })
  })

  revised =
    is_allowed(with_probe(), "mal", role, state => state.edit_probe(it => it.revise(without_rules)))
  expect declared == (role != :engineer) and revised == (role != :engineer)
}

test "a configuration never changes without a new revision" {
  new = heater("on=1 off=3")
  expect is_allowed(with_probe(), "bob", :board, state => state.edit_probe(it => it.revise(new)))
  expect not is_allowed(with_probe(), "bob", :board, state => {
    state.edit_probe(it => it.configuration = new)
  })

  expect not is_allowed(with_probe(), "bob", :board, state => state.spacecraft.remove("probe"))
}

test "there are at most 1,000 spacecraft" {
  (count, craft) =
    (each(1_000, 1_001), Spacecraft { revision: 1, configuration: heater("on=1 off=2") })
  allowed = is_allowed(State {}, "bob", :board, state => {
    for i in 0..count { state.spacecraft.insert("s{i}", craft) }
  })

  expect allowed == (count == 1_000)
}

fn with_batch(wanted: Str = "on=3 off=4") -> State {
  var state = with_probe()
  state.batches.insert("b", batch_for(wanted))
  state
}

test "a batch's values and sequence never change" {
  other = batch_for("on=5 off=6")
  expect is_allowed(with_batch(), "eve", :engineer, state => state.batches.insert("c", other))
  expect not is_allowed(with_batch(), "eve", :admin, state => state.batches.put("b", other))
}

test "a member has at most 1,000 undecided batches" {
  (count, batch) = (each(1_000, 1_001), batch_for("on=3 off=4"))
  allowed = is_allowed(with_probe(), "eve", :engineer, state => {
    for i in 0..count { state.batches.insert("b{i}", batch) }
  })

  expect allowed == (count == 1_000)
}

fn signed(by: Str) -> Signature { Signature { by, at: Moment.epoch() } }

const release = Release { approved: signed("bob"), stopping_point: 0 }

fn State.set_status(edit self, status: Status) {
  expect @batches.update("b", it => it.status = status)
}

fn State.approve(edit self, by: Str = "bob") {
  @set_status(:approved(Release { ..release, approved: signed(by) }))
}

fn with_open_batch() -> State {
  var state = with_batch()
  state.approve()
  state
}

test "only the board approves, and never its own batch or a blocked one" {
  expect is_allowed(with_batch(), "bob", :board, state => state.approve())
  expect not is_allowed(with_batch(), "bob", :engineer, state => state.approve())
  expect not is_allowed(with_batch(), "eve", :board, state => state.approve(by: "eve"))
  expect not is_allowed(with_batch("on=9"), "bob", :board, state => state.approve())
}

test "only the board rejects, and never a blocked batch" {
  reject = Status.rejected(Rejection { rejected: signed("bob"), reason: "Too warm" })
  expect is_allowed(with_batch(), "bob", :board, state => state.set_status(reject))
  expect not is_allowed(with_batch(), "bob", :engineer, state => state.set_status(reject))
  expect not is_allowed(with_batch("on=9"), "bob", :board, state => state.set_status(reject))
}

test "nobody submits or decides in another's name" {
  reject = Status.rejected(Rejection { rejected: signed("bob"), reason: "Too warm" })
  expect not is_allowed(with_probe(), "mal", :admin, state => {
    state.batches.insert("b", batch_for("on=3 off=4"))
  })

  expect not is_allowed(with_batch(), "mal", :admin, state => state.approve())
  expect not is_allowed(with_batch(), "mal", :admin, state => state.set_status(reject))
  expect not is_allowed(
    with_open_batch(),
    "mal",
    :admin,
    state => state.close(heater("on=1 off=2")),
  )
}

test "an approved sequence begins at its first stopping point" {
  expect not is_allowed(with_batch(), "bob", :board, state => {
    state.set_status(:approved(Release { ..release, stopping_point: 1 }))
  })
}

test "an undecided batch is removed by its author, or by the board if it's blocked" {
  (who, role, is_blocked) = (each("eve", "bob"), each(Role.all), each(false, true))
  before = if is_blocked { with_batch("on=9") } else { with_batch() }
  expect is_allowed(before, who, role, state => state.batches.remove("b"))
    == (who == "eve" or (is_blocked and role != :engineer))
}

test "nobody removes a batch that the board has decided on" {
  var decided = with_batch()
  decided.set_status(
    each(
      Status.approved(release),
      Status.closed(release, signed("bob")),
      Status.rejected(Rejection { rejected: signed("bob"), reason: "Too warm" }),
    )
  )
  expect not is_allowed(
    decided,
    each("eve", "bob"),
    each(Role.all),
    state => state.batches.remove("b"),
  )
}

test "a batch that was planned for another revision isn't approved" {
  var revised = with_batch()
  revised.edit_probe(it => it.revise(heater("on=1 off=3")))
  expect not is_allowed(revised, "bob", :board, state => state.approve())
}

test "a spacecraft doesn't change while it has an open batch" {
  expect not is_allowed(with_open_batch(), "bob", :board, state => {
    state.edit_probe(it => it.revise(heater("on=1 off=3")))
  })
}

// Closes the batch where it was last reported, and saves the spacecraft's next revision.
fn State.close(edit self, configuration: Configuration, revision: Int = 2) {
  :approved(last) = (@batches.get("b") else panic("it's there")).status else panic("it's open")
  @set_status(:closed(last, signed("bob")))
  @spacecraft.put("probe", Spacecraft { revision, configuration })
}

test "only the board closes a batch, and a closed one never opens again" {
  start = heater("on=1 off=2")
  expect is_allowed(with_open_batch(), "bob", :board, state => state.close(start))
  expect not is_allowed(with_open_batch(), "bob", :engineer, state => state.close(start))

  var closed = with_batch()
  closed.set_status(:closed(release, signed("bob")))
  expect not is_allowed(closed, "bob", :board, state => state.approve())
}

fn stopped_at(point: Size) -> State {
  var state = with_batch()
  state.set_status(:approved(Release { ..release, stopping_point: point }))
  state
}

test "closing a batch saves the values at its stopping point, and no others" {
  (point, saved) = (each(0..=2), each(0..=2))
  values = ["on=1 off=2", "on=1 off=4", "on=3 off=4"][saved]
  expect is_allowed(stopped_at(point), "bob", :board, state => state.close(heater(values)))
    == (saved == point)
}

test "closing a batch keeps the rules and the limit, and always makes a new revision" {
  start = values_of("on=1 off=2")
  for other in [
    configured(2, start, ["on < off"]),
    configured(1, start, []),
    configured(1, start, ["on <= off"]),
  ] {
    expect not is_allowed(with_open_batch(), "bob", :board, state => state.close(other))
  }

  expect not is_allowed(with_open_batch(), "bob", :board, state => {
    state.close(heater("on=1 off=2"), revision: 1)
  })
}

test "closing a batch saves no temporary value, unless the board says to keep it" {
  (point, keep_temporary) = (each(0..=3), each(false, true))
  (start, changes, via) = (values_of("on=1 off=2"), values_of("on=2 off=1"), via_of("on=0"))
  configuration = configured(1, start, ["on != off"])
  plan = planner.plan(configuration, changes, 10_000, via)
  batch = Batch {
    submission: Submission { ..batch_for("on=0").submission, changes, via, plan },
    status: :approved(Release { ..release, stopping_point: point }),
  }

  var before = State {}
  before.spacecraft.insert("probe", Spacecraft { revision: 1, configuration })
  before.batches.insert("b", batch)
  saved = values_of(["on=1 off=2", "on=0 off=2", "on=0 off=1", "on=2 off=1"][point])
  allowed = is_allowed(before, "bob", :board, state => {
    state.close(configured(1, saved, ["on != off"]))
    expect state.batches.update("b", it => it.keep_temporary = keep_temporary)
  })

  expect allowed == (keep_temporary or point is 0 | 3)
}
