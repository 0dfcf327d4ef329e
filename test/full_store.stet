// Fills the built server's store in each way that members can, and then reports on an open batch
// and closes it.
import json
import tasks
import web
import ./client {
  Batch, Mission, Values, count, declare, check, close, declaration, ladder_rules, low_ladder, post,
  report, start, stop,
}

// Makes one write after another, until one is refused.
fn fill(taken: Int, write: fn(Int) -> Int?) {
  var done = 0, status = write(0)
  while status == taken {
    done += 1
    status = write(done)
  }

  check(done >= 150 and status == 507, "150 writes are taken, and then one is refused for room")
}

fn declare_until_full(mission: Mission) {
  (values, rules) = (low_ladder(), ladder_rules())
  fill(201, i => post(mission.bob, "/spacecraft", declaration("s{i}", 1, values, rules[..1_500])))
}

fn finish(mission: Mission) {
  report(mission.eve, mission.batch, 0, 1)
  report(mission.eve, mission.batch, 1, 0)
  close(mission.bob, mission.batch)
  stop(mission.server)
}

fn fill_with_spacecraft(folder: Str, restarts: Bool) {
  var mission = Mission(folder)
  declare_until_full(mission)
  if restarts {
    stop(mission.server)
    mission.server = start("400M", folder)
  }

  finish(mission)
}

fn fill_with_revisions() {
  mission = Mission("revised", upload_limit: count)
  (values, rules) = (low_ladder(), ladder_rules())
  for i in 0..400 { declare(mission.bob, "s{i}", 1, one_value(0), []) }
  fill(200, i => {
    body = declaration("", 1, values, rules[..1_500]).replace(`"name":""`, `"revision":1`)
    mission.bob.send("/spacecraft/s{i}", web.Request { method: "PUT", body: :json(body) }).status()
  })

  finish(mission)
}

fn one_value(x: Int) -> Values { Map.of_pairs([("x", x)]) }

// A report's key is kept with its response, which a long title makes as large as it may be.
fn fill_with_keys() {
  mission = Mission("keyed", upload_limit: count)
  declare(mission.bob, "tiny", 1, one_value(0), [])
  body = json.object().put("title", "t".repeat(1_000)).put("values", one_value(1)).finish()
  id = mission.eve.post_json<Batch>("/spacecraft/tiny/batches", body).id
  _ = mission.bob.post_json<Batch>("/batches/{id}/approve", "\{\}")
  declare_until_full(mission)

  // The second report is only refused if the first one's key was kept.
  _ = tasks.map_index(
    8,
    _ => loop {
      key = "{Random.below(1 << 60)}"
      statuses = [`{"from":0,"to":0}`, `{"to":0,"from":0}`].map(sent => {
        request = web.Request {
          method: "POST",
          headers: [("idempotency-key", key)],
          body: :json(sent),
        }

        mission.bob.send("/batches/{id}/progress", request).status()
      })

      check(statuses[0] == 200, "a report is taken, with or without its key")
      if statuses[1] == 200 { break }
    },
  )

  finish(mission)
}

fn main() {
  fill_with_spacecraft("declared", restarts: false)
  fill_with_spacecraft("restarted", restarts: true)
  fill_with_revisions()
  fill_with_keys()
}
