// Scenes of the way back, whole and in smaller uploads.
import server/scenarios { TestClient, anonymous, kill, start }
import /src/main { with_server }
import ./common {
  approve, approve_radio, close, declare, declare_heater, new_batch, refusal, stopped_at, team,
  team_with_heater, team_with_probe, warmer, warming, way_back_in_parts, with_via,
}

with scenarios

const undo_channels = `{"from":2,"to":1,"values":{"tx":1,"rx":1}}`
const undo_heater = `{"from":1,"to":0,"values":{"heater_on":5,"heater_off":10.5}}`

test "the board approves a sequence, and gets a way back from every stopping point" {
  with_server(() => {
    (eve, bob) = team_with_probe()
    path = new_batch(eve)
    expect approve(eve, path).status() == 403
    expect eve.get("{path}/way-back/1").text_at("error") == "not_open"

    approved = approve(bob, path)
    expect approved.text_at("status") == "approved"
    expect approved.json_at("way_back") == "[{undo_channels},{undo_heater}]"
    expect eve.get("{path}/way-back/2").json_at("uploads") == "[{undo_channels},{undo_heater}]"
    expect eve.get("{path}/way-back/1").json_at("uploads") == "[{undo_heater}]"
    expect eve.get("{path}/way-back/0").json_at("uploads") == "[]"
    for point in ["3", "-1"] { expect eve.get("{path}/way-back/{point}").status() == 404 }
  })
}

test "the way back stops at the point that's asked for, which can't be past its start" {
  with_server(() => {
    (eve, bob) = team()
    from = "{approve_radio(eve, bob)}/way-back"
    expect eve.get("{from}/3?to=1").json_at("uploads")
      == `[{"from":3,"to":2,"values":{"x":0,"y":0}},{"from":2,"to":1,"values":{"a":1,"b":1}}]`
    for asked in ["3?to=3", "3?to=3&upload_limit=1"] {
      expect eve.get("{from}/{asked}").json_at("uploads") == "[]"
    }

    expect eve.get("{from}/3?to=0").body == eve.get("{from}/3").body
    for bad in ["3", "-1", "1.5", "one", "", "1&to=2", "99999999999999999999"] {
      reply = eve.get("{from}/2?to={bad}")
      expect (bad, reply.status()) == (bad, 400) and reply.text_at("error") == "bad_request"
      expect reply.text_at("field") == "to"
    }

    expect eve.get("{from}/4?to=1").status() == 404
  })
}

test "a `to` that's past the start is refused ahead of a point or a batch that doesn't exist" {
  with_server(() => {
    (eve, bob) = team_with_heater()
    for path in [stopped_at(eve, bob, "heater", warming, 0), "/batches/none"] {
      past = eve.get("{path}/way-back/7?to=8")
      expect refusal(past) == "400 bad_request" and past.text_at("field") == "to"
      expect eve.get("{path}/way-back/7?to=7").status() == 404
    }
  })
}

// Declares a probe with seven values and no rules, and returns the path of an approved batch that
// sets them all, in an upload of five and one of two.
fn approve_seven(eve: TestClient, bob: TestClient) -> Text {
  zeros = `{"a":0,"b":0,"c":0,"d":0,"e":0,"f":0,"g":0}`
  craft = declare(bob, "probe", 5, zeros, `{}`)
  stopped_at(eve, bob, craft, "\{\"values\":{zeros.replace("0", "1")}\}", 0)
}

test "the way back is given in smaller uploads, and one that fits is shown whole" {
  with_server(() => {
    (eve, bob) = team()
    path = approve_seven(eve, bob)
    expect way_back_in_parts(eve, path, 2, limit: 2).json_at("uploads")
      == `[{"from":2,"to":1,"values":{"f":0,"g":0}},`
        + `{"from":1,"to":0,"part":1,"parts":3,"values":{"a":0,"b":0}},`
        + `{"from":1,"to":0,"part":2,"parts":3,"values":{"c":0,"d":0}},`
        + `{"from":1,"to":0,"part":3,"parts":3,"values":{"e":0}}]`

    (from_two, from_one) =
      (way_back_in_parts(eve, path, 2, limit: 1), way_back_in_parts(eve, path, 1, limit: 1))
    expect from_two.int_at("uploads.size") == 7 and from_one.int_at("uploads.size") == 5
    expect List.filled_by(7, i => from_two.int_at("uploads.{i}.parts")) == [2, 2, 5, 5, 5, 5, 5]
    for i in 0..5 {
      expect from_one.json_at("uploads.{i}") == from_two.json_at("uploads.{i + 2}")
    }

    expect way_back_in_parts(eve, path, 0, limit: 1).json_at("uploads") == "[]"
    for limit in [5, 1_000] {
      expect way_back_in_parts(eve, path, 2, limit).body == eve.get("{path}/way-back/2").body
    }
  })
}

test "asking for smaller uploads stores nothing, and gets the same reply after a restart" {
  with_server(() => {
    (eve, bob) = team()
    path = approve_seven(eve, bob)
    others: List<Text> = [path, "{path}/way-back/2", "/spacecraft/probe"]
    before = others.map(other => eve.get(other).body)
    first = way_back_in_parts(eve, path, 2, limit: 2).body
    for limit in [1, 5, 1_000] {
      expect way_back_in_parts(eve, path, 2, limit).status() == 200
    }

    expect others.map(other => eve.get(other).body) == before

    kill()
    start([])
    expect way_back_in_parts(eve, path, 2, limit: 2).body == first
  })
}

// The path of an approved batch on a heater that has room for both of its values in one upload.
fn approve_heater(eve: TestClient, bob: TestClient, body: Str) -> Text {
  stopped_at(eve, bob, declare_heater(bob, limit: 2), body, 0)
}

test "a heater's values go back one at a time, in an order that keeps its rule" {
  with_server(() => {
    (eve, bob) = team()
    (values, first, second) = each(
      (`{"on":6,"off":11}`, `{"on":5}`, `{"off":10}`),
      (`{"off":20,"on":15}`, `{"on":5}`, `{"off":10}`),
      (`{"on":1,"off":2}`, `{"off":10}`, `{"on":5}`),
    )

    path = approve_heater(eve, bob, "\{\"values\":{values}\}")
    expect way_back_in_parts(eve, path, 1, limit: 1).json_at("uploads")
      == `[{"from":1,"to":0,"part":1,"parts":2,"values":`
        + first
        + `},`
        + `{"from":1,"to":0,"part":2,"parts":2,"values":`
        + second
        + `}]`
  })
}

test "a part names just its own temporary values" {
  with_server(() => {
    (eve, bob) = team()
    rule = `{"gains":"if en1 == 1 or en2 == 1 then a == b == c == d"}`
    craft = declare(bob, "loop", 2, `{"en1":1,"en2":1,"a":1,"b":1,"c":1,"d":1}`, rule)
    body = with_via(`{"a":2,"b":2,"c":2,"d":2}`, `{"en1":[0],"en2":[0]}`)
    path = stopped_at(eve, bob, craft, body, 0)
    expect eve.get(path).json_at("uploads.4") == `{"from":4,"to":5,"values":{"en1":1,"en2":1}}`
    back = way_back_in_parts(eve, path, 5, limit: 1)
    expect back.json_at("uploads.0")
      == `{"from":5,"to":4,"part":1,"parts":2,"values":{"en1":0},"temporary":["en1"]}`
    expect back.json_at("uploads.1")
      == `{"from":5,"to":4,"part":2,"parts":2,"values":{"en2":0},"temporary":["en2"]}`
    expect back.body.count("temporary") == 2
  })
}

test "an upload limit is refused unless it's a whole number from 1 to 1,000" {
  with_server(() => {
    (eve, bob) = team()
    path = approve_seven(eve, bob)
    for bad in ["0", "1001", "1.5", "two", "-1", "", "1&upload_limit=2", "99999999999999999999"] {
      reply = eve.get("{path}/way-back/2?upload_limit={bad}")
      expect (bad, reply.status()) == (bad, 400) and reply.text_at("error") == "bad_request"
    }
  })
}

test "smaller uploads are only given to a member, from a stopping point of an open batch" {
  with_server(() => {
    (eve, bob) = team()
    path = approve_seven(eve, bob)
    expect way_back_in_parts(eve, path, 3, limit: 2).status() == 404
    expect way_back_in_parts(eve, "/batches/none", 1, limit: 2).status() == 404
    expect way_back_in_parts(anonymous(), path, 1, limit: 2).status() == 401
    expect close(bob, path, 0).status() == 200
    closed = way_back_in_parts(eve, path, 1, limit: 2)
    expect refusal(closed) == "409 not_open"
  })
}

test "a way back is refused if its parts would break a rule, but not from before that upload" {
  with_server(() => {
    (eve, bob) = team_with_probe()
    path = stopped_at(eve, bob, "probe-1", warmer, 2)
    refused = way_back_in_parts(eve, path, 2, limit: 1)
    expect refusal(refused) == "422 impossible"
    expect refused.text_at("message")
      == "no cut of the upload from 2 to 1 to that limit keeps these rules: same-channel"
    expect way_back_in_parts(eve, path, 1, limit: 1).int_at("uploads.size") == 2
  })
}

test "the latest uploads can be undone in parts, though an earlier one has no safe cut" {
  with_server(() => {
    (eve, bob) = team()
    path = approve_radio(eve, bob)
    refusals: List<(Text, Text, Text)> = [
      ("3?upload_limit=1", "from 2 to 1", "gain"),
      ("3?upload_limit=1&to=1", "from 2 to 1", "gain"),
      ("1?upload_limit=1", "from 1 to 0", "same"),
    ]

    for (asked, upload, rule) in refusals {
      refused = eve.get("{path}/way-back/{asked}")
      expect refusal(refused) == "422 impossible"
      expect refused.text_at("message")
        == "no cut of the upload {upload} to that limit keeps these rules: {rule}"
    }

    expect eve.get("{path}/way-back/3?upload_limit=1&to=2").json_at("uploads")
      == `[{"from":3,"to":2,"part":1,"parts":2,"values":{"x":0}},`
        + `{"from":3,"to":2,"part":2,"parts":2,"values":{"y":0}}]`
  })
}
