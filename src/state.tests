// These break each rule in `State.rules` on purpose. The routes never do, so nothing else would
// notice if a rule were weakened.
import ./helpers { configured, values_of }
import ./roles { Role }

fn is_allowed(before: State, user_id: Str, role: Role, change: fn(edit State)) -> Bool {
  var after = copy before, tx = saved_state.fake_tx(user_id, Moment.epoch(), role: role.level)
  change(edit after)
  saved_state.run_rules(before, after, edit tx)
  tx.broken_rule is none
}

fn heater(start: Str) -> Configuration { configured(1, values_of(start), ["on < off"]) }

fn with_probe() -> State {
  var state = State {}
  state.spacecraft.insert("probe", Spacecraft { revision: 1, configuration: heater("on=1 off=2") })
  state
}

fn State.edit_probe(edit self, change: fn(edit Spacecraft)) {
  expect @spacecraft.update("probe", change)
}

test "a configuration never changes without a new revision" {
  new = heater("on=1 off=3")
  expect is_allowed(with_probe(), "bea", :board, state => state.edit_probe(it => it.revise(new)))
  expect not is_allowed(with_probe(), "bea", :board, state => {
    state.edit_probe(it => it.configuration = new)
  })

  expect not is_allowed(with_probe(), "bea", :board, state => state.spacecraft.remove("probe"))
}

test "there are at most 1,000 spacecraft" {
  (count, craft) =
    (each(1_000, 1_001), Spacecraft { revision: 1, configuration: heater("on=1 off=2") })
  allowed = is_allowed(State {}, "bea", :board, state => {
    for i in 0..count { state.spacecraft.insert("s{i}", craft) }
  })

  expect allowed == (count == 1_000)
}
