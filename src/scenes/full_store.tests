// Scenes of a store that is full. The scripts in test/ fill a real one.
import runtime
import server/scenarios { power_loss, start }
import /src/main { with_server }
import ./common {
  approve, at_stopping_point, batches_of, close, member, new_batch, on_board, path_of, probe,
  refusal, reject, report, revision_of_probe, stopped_at, submit, team_with_heater, team_with_probe,
  warming, with_key,
}

with scenarios

test "a full store takes a report, a close and the removal of a blocked batch, each with a key" {
  with_server(() => {
    ((eve, bob), ed) = (team_with_probe(), member("ed", :engineer))
    _ = bob.post("/spacecraft", probe.replace("probe-1", "probe-2"))
    (path, bad) = (new_batch(eve), `{"values":{"tx":2}}`)
    _ = approve(bob, path)
    blocked = new_batch(eve, bad, to: "probe-2")

    runtime.simulate_memory_shortage(true)
    expect submit(eve, bad, to: "probe-2").status() == 507
    expect report(with_key(ed, "report"), path, 0, 1).status() == 200
    expect close(with_key(bob, "close"), path, 1).status() == 200
    expect with_key(bob, "remove").delete(blocked).status() == 204

    runtime.simulate_memory_shortage(false)
    power_loss()
    start([])
    expect on_board(eve) == at_stopping_point[1] and eve.get(path).text_at("status") == "closed"
    expect eve.get(blocked).status() == 404
    expect submit(eve, bad, to: "probe-2").status() == 201
  })
}

test "a full store honors the keys that it has, and takes a report as if it had no new one" {
  with_server(() => {
    (eve, bob) = team_with_probe()
    path = new_batch(eve)
    _ = approve(bob, path)
    first = report(with_key(eve, "kept"), path, 0, 1)

    runtime.simulate_memory_shortage(true)
    expect report(with_key(eve, "not-kept"), path, 1, 0).status() == 200
    expect report(with_key(eve, "not-kept"), path, 1, 0).text_at("error") == "moved"
    expect report(with_key(eve, "kept"), path, 0, 1).body == first.body
    expect on_board(eve) == at_stopping_point[0]
  })
}

test "a full store is a submission's first refusal after 404, and any other write's last" {
  with_server(() => {
    (eve, bob) = team_with_heater()
    path = stopped_at(eve, bob, "heater", warming, 0)

    runtime.simulate_memory_shortage(true)
    expect refusal(submit(eve, warming, to: "heater")) == "507 memory"
    expect submit(eve, warming, to: "cooler").status() == 404
    expect refusal(bob.post("/spacecraft", probe.replace("probe-1", "heater"))) == "409 taken"
    expect refusal(approve(bob, path)) == "409 decided"
  })
}

test "a full store refuses every other write, but still gives a repeat its first response" {
  with_server(() => {
    (eve, bob) = team_with_probe()
    first = submit(with_key(eve, "kept"))
    path = path_of(first)

    runtime.simulate_memory_shortage(true)
    refused = [
      bob.post("/spacecraft", probe.replace("probe-1", "probe-2")),
      bob.put("/spacecraft/probe-1", revision_of_probe(1, 3)),
      submit(eve),
      approve(bob, path),
      reject(bob, path, "No"),
    ]

    for reply in refused { expect refusal(reply) == "507 memory" }

    expect submit(with_key(eve, "kept")).body == first.body
    expect eve.get(batches_of("probe-1")).int_at("batches.size") == 1
      and eve.get(path).body == first.body
  })
}
