// Scenes of declaring and revising a spacecraft.
import tasks
import server/scenarios { anonymous, kill, start }
import /src/main { with_server }
import ./common { member, new_batch, probe, probe_as_shown, revision_of_probe, team_with_probe }

with scenarios

test "a spacecraft is declared once, and outlasts a kill" {
  with_server(() => {
    bob = member("bob", :board)
    expect anonymous().post("/spacecraft", probe).status() == 401
    declared = bob.post("/spacecraft", probe)
    expect declared.status() == 201 and declared.body == probe_as_shown

    kill()
    start([])
    expect bob.post("/spacecraft", probe).status() == 409
    expect bob.get("/spacecraft/probe-1").body == probe_as_shown
    expect bob.get("/spacecraft").body == `{"spacecraft":["probe-1"]}`
    expect bob.get("/spacecraft/probe-2").status() == 404
  })
}

test "a value is refused if it's repeated, out of range or would be rounded" {
  with_server(() => {
    bob = member("bob", :board)
    for bad in [`1,"heater_on":2`, "9000000001", "0.0000000001", `"five"`, "null"] {
      expect bob.post("/spacecraft", probe.replace(":5,", ":{bad},")).status() == 400
    }

    // A client whose own numbers are floats can send exact digits in quotes.
    expect bob.post("/spacecraft", probe.replace(":5,", `:"5",`)).body == probe_as_shown
  })
}

test "a rule that's unreadable, too long, repeated or already broken is refused" {
  with_server(() => {
    bob = member("bob", :board)
    mistakes: List<(Text, Text)> = [
      ("tx = rx", "rule same-channel: expected <, <=, ==, !=, >= or >, at byte 4"),
      ("tx == rz", "rule same-channel: there's no parameter rz"),
      ("tx > rx", "the values break these rules: same-channel"),
    ]

    for (rule, message) in mistakes {
      reply = bob.post("/spacecraft", probe.replace("tx == rx", rule))
      expect reply.status() == 422 and reply.text_at("message") == message
    }

    too_long = "tx == rx" + " and tx == rx".repeat(25_000)
    expect bob.post("/spacecraft", probe.replace("tx == rx", too_long)).text_at("error")
      == "too_many_terms"
    expect bob.post("/spacecraft", probe.replace("same-channel", "heater")).status() == 400
  })
}

test "of two revisions that are made from the same one, only one is saved" {
  with_server(() => {
    (eve, bob) = team_with_probe()
    path = "/spacecraft/probe-1"
    expect eve.put(path, revision_of_probe(1, 3)).status() == 403
    statuses = simulate(only: [], () => {
      tasks.map_index(2, i => bob.put(path, revision_of_probe(1, 3 + i)).status())
    })

    expect statuses.has(200) and statuses.has(409)
    expect bob.get(path).int_at("upload_limit") == if statuses[0] == 200 { 3 } else { 4 }
  })
}

test "a spacecraft that's sent back with its rules in another order keeps its revision" {
  with_server(() => {
    (eve, bob) = team_with_probe()
    path = new_batch(eve)
    reordered = `{"revision":1,"upload_limit":2,`
      + `"values":{"heater_off":10.5,"heater_on":5,"rx":1,"tx":1},`
      + `"rules":{"same-channel":"tx == rx","heater":"heater_on < heater_off"}}`
    expect bob.put("/spacecraft/probe-1", reordered).int_at("revision") == 1
    expect eve.get(path).text_at("status") == "proposed"
  })
}
