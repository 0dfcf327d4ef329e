// Sends the built server every kind of request that takes much memory, all at once, while its store
// is just short of full. That's when they have the least room, and aren't yet refused.
import json
import tasks
import web
import ./client {
  Mission, NewBatch, add_member, approve_ladder, batches_on, check, close, count, declaration,
  declare, fill_with_batches, flood, high_ladder, ladder_rules, low_ladder, post, report_often,
  stop,
}

// It's done, or else turned away for want of memory.
fn check_sure(statuses: [Int?], done: Int, what: Str) {
  check(statuses.all(it => it == done or it is some(503 | 507)), "no {what} fails in another way")
}

fn main() {
  mission = Mission("data", upload_limit: count)
  (bob, eve, ed) = (mission.bob, mission.eve, add_member("ed", "engineer"))
  others = List.filled_by(3, i => approve_ladder(eve, bob, "open{i}", count).id)
  other = declaration("other", 1, low_ladder(), ladder_rules())
  declare(bob, "other", 1, low_ladder(), ladder_rules())
  fill_with_batches(mission)
  for batch in batches_on(bob, "capped")[..20] {
    _ = bob.request("/batches/{batch.id}", web.Request { method: "DELETE" })
  }

  raise = json.encode(NewBatch { values: high_ladder() })
  revision = other.replace(`"name":"other"`, `"revision":1`)
  cut: Url = "/batches/{mission.batch}/way-back/1?upload_limit=1"
  statuses = tasks.map_index(5, role => match role {
    0 => flood(3, 10s, () => post(ed, "/spacecraft/other/batches", raise))
    1 => flood(3, 10s, () => ed.send(cut, web.Request { method: "GET" }).status())
    2 => flood(3, 10s, () => post(bob, "/spacecraft", other))
    3 => flood(3, 10s, () => {
      bob.send("/spacecraft/other", web.Request { method: "PUT", body: :json(revision) }).status()
    })
    else => {
      report_often(mission, pause: 100ms)
      for id in others {
        close(bob, id)
        _ = tasks.sleep(1s)
      }

      []
    }
  })

  check_sure(statuses[0], 201, "submission")
  check_sure(statuses[1], 200, "way back")
  check_sure(statuses[2], 409, "repeated declaration")
  check_sure(statuses[3], 200, "revision")
  check(statuses[1].has(200), "a way back is cut meanwhile")
  check(
    batches_on(ed, "other").size == statuses[0].count(it => it == 201),
    "just the 201s are stored",
  )
  stop(mission.server)
}
