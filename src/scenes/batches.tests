// Scenes of submitting, listing and withdrawing batches.
import json
import tasks
import server/scenarios
import /src/helpers { Puzzle }
import /src/main { with_server }
import ./common {
  approve, batches_of, declare, long_probe, member, new_batch, path_of, refusal, reject,
  revision_of_probe, submit, team, team_with_heater, team_with_probe, warming, warming_with,
  with_key,
}

with scenarios

test "a batch is divided into uploads, and goes stale when the spacecraft changes" {
  with_server(() => {
    (eve, bob) = team_with_probe()
    path = new_batch(eve)
    shown = bob.get(path)
    expect shown.text_at("status") == "proposed"
    expect shown.json_at("starting_values") == `{"heater_on":5,"heater_off":10.5,"tx":1,"rx":1}`
    expect shown.json_at("uploads")
      == `[{"from":0,"to":1,"values":{"heater_on":15,"heater_off":20}},`
        + `{"from":1,"to":2,"values":{"tx":2,"rx":2}}]`

    expect bob.put("/spacecraft/probe-1", revision_of_probe(1, 1)).status() == 200
    expect bob.get(path).text_at("status") == "stale"
  })
}

test "a batch that has no sequence is kept as blocked, with the rules in its way" {
  with_server(() => {
    (eve, bob) = team_with_probe()
    broken = submit(eve, `{"values":{"heater_on":10.5}}`)
    expect broken.status() == 201 and broken.text_at("status") == "blocked"
    expect broken.json_at("obstruction") == `{"reason":"breaks_rules","rules":["heater"]}`

    _ = bob.put("/spacecraft/probe-1", revision_of_probe(1, 1))
    expect eve.get(new_batch(eve)).json_at("obstruction")
      == `{"reason":"impossible","rules":["same-channel"]}`
    hurried = new_batch(eve, `{"values":{"heater_on":15,"heater_off":20},"budget":1}`)
    expect eve.get(hurried).json_at("obstruction")
      == `{"reason":"out_of_budget","rules":["heater"]}`
  })
}

test "a value that's already set isn't uploaded, and an unknown parameter is refused" {
  with_server(() => {
    (eve, _) = team_with_probe()
    reply = submit(eve, `{"values":{"tx":1,"heater_on":6}}`)
    expect reply.json_at("uploads") == `[{"from":0,"to":1,"values":{"heater_on":6}}]`
    expect submit(eve, `{"values":{"tx":1.0}}`).text_at("error") == "no_change"
    expect submit(eve, `{"values":{"heater_on":6,"ty":1}}`).text_at("message")
      == "there's no parameter ty"
    expect submit(eve, to: "probe-2").status() == 404
  })
}

test "a budget, a title, a reason or a page's size that's out of range is refused" {
  with_server(() => {
    (eve, bob) = team_with_heater()
    title = "t".repeat(1_000)
    for field in [`"budget":0`, `"budget":250000001`, "\"title\":\"{title}t\""] {
      expect submit(eve, warming_with(field), to: "heater").status() == 400
    }

    longest = submit(eve, warming_with("\"title\":\"{title}\""), to: "heater")
    expect longest.status() == 201
    expect reject(bob, path_of(longest), reason: "").status() == 400
    for (limit, status) in [(0, 400), (200, 200), (201, 400)] {
      expect eve.get("{batches_of("heater")}?limit={limit}").status() == status
    }
  })
}

test "a repeat gets its first response ahead of an open batch, which comes ahead of a bad via" {
  with_server(() => {
    (eve, bob) = team_with_heater()
    first = submit(with_key(eve, "warming"), warming, to: "heater")
    expect approve(bob, path_of(first)).status() == 200

    repeat = submit(with_key(eve, "warming"), warming, to: "heater")
    expect repeat.status() == 201 and repeat.text_at("status") == "proposed"
    expect repeat.body == first.body
    expect refusal(submit(eve, warming_with(`"via":{"on":[]}`), to: "heater")) == "409 batch_open"
  })
}

// The revision lowers the limit, so a sequence that was found before it has uploads that are too
// large.
test "a batch that's submitted during a revision is never proposed with the old limit" {
  with_server(() => {
    (eve, bob) = team_with_probe()
    replies = simulate(only: [], () => tasks.map_index(2, i => {
      if i == 0 { return submit(eve) }
      bob.put("/spacecraft/probe-1", revision_of_probe(1, 1))
    }))

    expect replies[1].status() == 200
    if replies[0].status() == 201 {
      saved = eve.get(path_of(replies[0]))
      expect saved.text_at("status")
        == if saved.int_at("revision") == 1 { "stale" } else { "blocked" }
    } else {
      expect refusal(replies[0]) == "409 stale"
      expect eve.get(batches_of("probe-1")).int_at("batches.size") == 0
    }
  })
}

// A scene counts this search as over 10 s of computing, which is all that a request gets by
// default.
test "a long search isn't stopped for the time that it computes" {
  set_time_limit(2m)
  puzzle = Puzzle.loops(12, offered: 20)
  rules = Map.of_pairs(List.filled_by(puzzle.rules.size, i => ("r{i}", copy puzzle.rules[i])))
  body = json.object().put("values", puzzle.wanted).put("via", puzzle.via)
  with_server(() => {
    bob = member("bob", :board)
    craft = declare(bob, "loops", 1, json.encode(puzzle.start), json.encode(rules))
    submitted = submit(bob, body.finish(), to: craft)
    expect submitted.status() == 201 and submitted.text_at("status") == "proposed"
    expect submitted.int_at("uploads.size") == 52
  })
}

test "batches are listed newest first, and only its author can withdraw a proposed one" {
  with_server(() => {
    (eve, bob) = team_with_probe()
    (first, second) = (new_batch(eve), new_batch(eve))
    page = bob.get("{batches_of("probe-1")}?limit=1")
    expect second.ends_with(page.text_at("batches.0.id"))
    rest = bob.get("{batches_of("probe-1")}?from={page.text_at("next")}")
    expect first.ends_with(rest.text_at("batches.0.id")) and rest.json_at("next") == "null"

    expect bob.delete(first).status() == 403
    expect eve.delete(first).status() == 204
    expect eve.get(first).status() == 404
  })
}

test "the board removes anyone's blocked batch, but not a proposed one" {
  with_server(() => {
    ((eve, bob), ed) = (team(), member("ed", :engineer))
    _ = bob.post("/spacecraft", long_probe)
    blocked = new_batch(eve, `{"values":{"x":9}}`)
    proposed = new_batch(eve, `{"values":{"freq":2250000000.5}}`)
    for refused in [ed.delete(blocked), bob.delete(proposed)] {
      expect refusal(refused) == "403 not_author"
    }

    expect bob.delete(blocked).status() == 204
    expect eve.get(blocked).status() == 404
  })
}
