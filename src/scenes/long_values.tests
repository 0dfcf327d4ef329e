// Scenes of values that have more digits than a 64-bit float keeps.
import json
import random
import server/scenarios
import /src/helpers { random_value, through_floats }
import /src/main { with_server }
import ./common { approve, close, long_probe, member, new_batch, path_of, report, submit, team }

with scenarios

const long_values = `{"freq":"2250000000.123456789","trim":"-1000000.000000001",`
  + `"fine":100000.000000001,"edge":2250000000.12345,"gain":0.000000001,"x":1}`

test "a long value is shown in quotes, so a client with floats sends it back unchanged" {
  with_server(() => {
    bob = member("bob", :board)
    expect bob.post("/spacecraft", long_probe).json_at("values") == long_values

    // Python writes a small float with an exponent.
    read = through_floats(bob.get("/spacecraft/probe-1").body).replace(":0.000000001", ":1e-09")
    revised = bob.put("/spacecraft/probe-1", read.replace(`"name":"probe-1",`, ""))
    expect revised.int_at("revision") == 1 and revised.json_at("values") == long_values
  })
}

test "a batch's starting values and its way back show a long value in quotes" {
  with_server(() => {
    (eve, bob) = team()
    _ = bob.post("/spacecraft", long_probe)
    path = new_batch(eve, `{"values":{"freq":2250000000.5}}`)
    approved = approve(member("ann", :admin), path)
    expect approved.json_at("uploads.0.values") == `{"freq":2250000000.5}`
    before = `{"freq":"2250000000.123456789"}`
    expect approved.json_at("starting_values") == before
    expect approved.json_at("way_back.0.values") == before
    expect eve.get("{path}/way-back/1").json_at("uploads.0.values") == before
  })
}

// A value of every length, each named after its count of digits.
fn values_of_every_length(edit rng: random.Rng) -> Text {
  var values = json.object()
  for count in 1..=19 {
    values = values.put("p{count}", random_value(edit rng, count))
  }

  values.finish()
}

test "no reply in a batch's life has a number that a float would change" (seed: Int) {
  var rng = random.new(seed)
  (first, second) = (values_of_every_length(edit rng), values_of_every_length(edit rng))
  with_server(() => {
    (eve, bob) = team()
    craft = "\"upload_limit\":10,\"rules\":\{\},\"values\":{first}\}"
    declared = bob.post("/spacecraft", `{"name":"probe-1",` + craft)
    submitted = submit(eve, `{"values":` + second + "}")
    path = path_of(submitted)
    replies = [
      declared,
      submitted,
      approve(bob, path),
      report(eve, path, 0, 1),
      eve.get(path),
      eve.get("{path}/way-back/2"),
      eve.get("/spacecraft/probe-1"),
      close(bob, path, 1),
      bob.put("/spacecraft/probe-1", `{"revision":2,` + craft),
    ]

    for reply in replies {
      expect reply.status() < 300 and through_floats(reply.body) == reply.body
    }
  })
}
