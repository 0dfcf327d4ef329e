// Scenes of batches that offer temporary values in `via`.
import tasks
import server/scenarios { TestClient, kill, start }
import /src/main { with_server }
import ./common {
  close, declare, declare_band, higher_band, member, refusal, report, stopped_at, submit, team,
  team_with_heater, walked_band, warming, with_via,
}

with scenarios

fn declare_loop(board: TestClient, name: Str, limit: Int) -> Text {
  rule = `{"gains":"if en == 1 then a == b == c"}`
  declare(board, name, limit, `{"en":1,"a":1,"b":1,"c":1}`, rule)
}

const new_gains = with_via(`{"a":2,"b":2,"c":2}`, `{"en":[0]}`)

test "a heater's band is walked upward through the values that are offered" {
  with_server(() => {
    (eve, bob) = team()
    craft = declare_band(bob)
    for body in [warming, with_via(higher_band, `{"on":[11],"off":[13]}`)] {
      expect submit(eve, body, to: craft).json_at("obstruction")
        == `{"reason":"impossible","rules":["band"]}`
    }

    shown = submit(eve, walked_band, to: craft)
    expect shown.json_at("via") == `{"on":[11],"off":[13,18,99]}`
    expect shown.json_at("uploads")
      == `[{"from":0,"to":1,"values":{"off":13},"temporary":["off"]},`
        + `{"from":1,"to":2,"values":{"on":11},"temporary":["on"]},`
        + `{"from":2,"to":3,"values":{"off":18},"temporary":["off"]},`
        + `{"from":3,"to":4,"values":{"on":15}},{"from":4,"to":5,"values":{"off":20}}]`
  })
}

test "a loop is switched off and on again, but only if its gains don't fit in one upload" {
  with_server(() => {
    (eve, bob) = team()
    shown = submit(eve, new_gains, to: declare_loop(bob, "loop", 1))
    expect shown.int_at("uploads.size") == 5
    expect shown.json_at("uploads.0") == `{"from":0,"to":1,"values":{"en":0},"temporary":["en"]}`
    expect shown.json_at("uploads.4") == `{"from":4,"to":5,"values":{"en":1}}`
    expect shown.json_at("starting_values") == `{"en":1,"a":1,"b":1,"c":1}`
    expect shown.json_at("values") == `{"a":2,"b":2,"c":2}`

    expect submit(eve, new_gains, to: declare_loop(bob, "roomy", 3)).json_at("uploads")
      == `[{"from":0,"to":1,"values":{"a":2,"b":2,"c":2}}]`
  })
}

test "two channels are swapped through one spare, and a long temporary value is in quotes" {
  with_server(() => {
    (eve, bob) = team()
    craft = declare(bob, "radio", 1, `{"a":1,"b":2}`, `{"apart":"a != b"}`)
    shown = submit(eve, with_via(`{"a":2,"b":1}`, `{"a":[0],"b":[3]}`), to: craft)
    sent = List.filled_by(shown.int_at("uploads.size"), i => shown.json_at("uploads.{i}.values"))
    expect sent.join("") is `{"a":0}{"b":1}{"a":2}` | `{"b":3}{"a":2}{"b":1}`

    long = submit(eve, with_via(`{"a":2,"b":1}`, `{"a":["2250000000.123456789"]}`), to: craft)
    expect long.json_at("via") == `{"a":["2250000000.123456789"]}`
    expect long.json_at("uploads.0.values") == `{"a":"2250000000.123456789"}`
  })
}

test "an upload's temporary values are named in order" {
  with_server(() => {
    bob = member("bob", :board)
    rule = `{"gains":"if z == 1 then a == b == c","pair":"y == z"}`
    craft = declare(bob, "loop", 2, `{"z":1,"y":1,"a":1,"b":1,"c":1}`, rule)
    shown = submit(bob, with_via(`{"a":2,"b":2,"c":2}`, `{"z":[0],"y":[0]}`), to: craft)
    expect shown.json_at("uploads.0.temporary") == `["y","z"]`
  })
}

test "a bad via is refused, after an unknown parameter and a batch that changes nothing" {
  with_server(() => {
    (eve, bob) = team()
    craft = declare_band(bob)
    refusals: List<(Text, Text, Text)> = [
      (higher_band, `{"on":[]}`, "bad_via"),
      (higher_band, `{"on":{"step":0}}`, "bad_via"),
      (higher_band, `{"on":{"step":0.4}}`, "bad_via"),
      (higher_band, `{"fan":[1]}`, "unknown_parameter"),
      (higher_band, `{"on":[],"fan":[]}`, "unknown_parameter"),
      (`{"on":6}`, `{"off":{"step":1}}`, "bad_via"),
      (`{"on":6,"off":10}`, `{"off":{"step":1}}`, "bad_via"),
      (`{"on":5}`, `{"off":[12]}`, "no_change"),
      (`{"on":5}`, `{"off":[]}`, "no_change"),
    ]

    for (values, via, code) in refusals {
      reply = submit(eve, with_via(values, via), to: craft)
      expect reply.status() == 422 and reply.text_at("error") == code
    }

    for offer in ["3", "null", `{}`, `{"step":1,"to":9}`, `["five"]`, "[9000000001]"] {
      expect submit(eve, with_via(higher_band, "\{\"on\":{offer}\}"), to: craft).status() == 400
    }

    expect submit(eve, with_via(higher_band, `{"on":{"step":0.5}}`), to: craft)
        .int_at("via.on.size")
      == 19
    expect submit(eve, with_via(`{"on":15}`, `{"off":[20]}`), to: craft).json_at("obstruction")
      == `{"reason":"breaks_rules","rules":["band"]}`
    expect submit(eve, with_via(`{"on":6}`, `{"on":[5]}`), to: craft).json_at("via") == `{"on":[]}`
    expect not submit(eve, with_via(`{"on":6}`, `{}`), to: craft).body.contains("via")
  })
}

test "a bad via's message says what's wrong with it" {
  with_server(() => {
    (eve, _) = team_with_heater()
    mistakes: List<(Text, Text, Text)> = [
      (higher_band, `{"on":[]}`, "the list for on is empty"),
      (higher_band, `{"on":{"step":0}}`, "the step for on isn't above zero"),
      (higher_band, `{"on":{"step":0.4}}`, "on has over 20 temporary values"),
      (`{"on":6}`, `{"off":{"step":1}}`, "off has a step, but doesn't change"),
    ]

    for (values, via, message) in mistakes {
      reply = submit(eve, with_via(values, via), to: "heater")
      expect refusal(reply) == "422 bad_via" and reply.text_at("message") == message
    }
  })
}

test "a batch and its spacecraft show the temporary values on board, and the way back from them" {
  with_server(() => {
    (eve, bob) = team()
    path = stopped_at(eve, bob, declare_band(bob), walked_band, 3)
    for _ in 0..2 {
      expect eve.get("/spacecraft/heater").json_at("values") == `{"on":11,"off":18}`
      for shown in [eve.get("/spacecraft/heater"), eve.get(path)] {
        expect shown.json_at("temporary_on_board") == `{"on":11,"off":18}`
      }

      expect eve.get("{path}/way-back/3").json_at("uploads")
        == `[{"from":3,"to":2,"values":{"off":13},"temporary":["off"]},`
          + `{"from":2,"to":1,"values":{"on":5}},{"from":1,"to":0,"values":{"off":10}}]`
      kill()
      start([])
    }

    expect not report(eve, path, 3, 5).contains("temporary_on_board")
    expect not eve.get("/spacecraft/heater").contains("temporary_on_board")
  })
}

test "a batch isn't closed with a temporary value on board, and its other refusals come first" {
  with_server(() => {
    (eve, bob) = team()
    path = stopped_at(eve, bob, declare_band(bob), walked_band, 3)
    for refused in [close(bob, path, 3), close(bob, path, 3, keep_temporary: false)] {
      expect refusal(refused) == "409 temporary_values"
    }

    expect close(eve, path, 3, keep_temporary: true).status() == 403
    expect close(bob, path, 2).text_at("error") == "moved"
    expect report(eve, path, 3, 5).status() == 200
    closed = close(bob, path, 5)
    expect closed.status() == 200 and not closed.contains("temporary_on_board")
  })
}

test "the board may keep a temporary value, which is then an ordinary one" {
  with_server(() => {
    (eve, bob) = team()
    path = stopped_at(eve, bob, declare_loop(bob, "loop", 1), new_gains, 4)
    expect close(bob, path, 4).text_at("error") == "temporary_values"
    expect close(bob, path, 4, keep_temporary: true).status() == 200

    craft = eve.get("/spacecraft/loop")
    expect craft.int_at("revision") == 2 and not craft.contains("temporary_on_board")
    expect craft.json_at("values") == `{"en":0,"a":2,"b":2,"c":2}`
    expect eve.get(path).json_at("temporary_on_board") == `{"en":0}`
    expect close(bob, path, 4).text_at("error") == "not_open"
  })
}

test "a temporary value isn't saved by a close that races a report, or by sending back what was shown" {
  with_server(() => {
    (eve, bob) = team()
    path = stopped_at(eve, bob, declare_loop(bob, "loop", 1), new_gains, 0)
    statuses = simulate(only: [], () => tasks.map_index(3, i => {
      if i < 2 { close(bob, path, i).status() } else { report(eve, path, 0, 1).status() }
    }))

    expect statuses == [200, 409, 409] or statuses == [409, 409, 200]
    if statuses[2] == 200 {
      expect report(eve, path, 1, 0).status() == 200 and close(bob, path, 0).status() == 200
    }

    shown_at_1 = `{"revision":1,"upload_limit":1,"values":{"en":0,"a":1,"b":1,"c":1},"rules":{}}`
    expect bob.put("/spacecraft/loop", shown_at_1).text_at("error") == "stale"
    expect eve.get("/spacecraft/loop").int_at("values.en") == 1
  })
}
