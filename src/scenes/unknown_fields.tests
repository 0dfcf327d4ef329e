// Scenes of fields that a route doesn't take.
import server/scenarios { Reply, anonymous }
import /src/main { with_server }
import ./common {
  approve_radio, batches_of, declare_band, new_batch, probe, probe_fields, stopped_at, submit, team,
  team_with_heater, walked_band, warmer, warming, warming_with,
}

with scenarios

fn unknown_name(reply: Reply) -> Text? {
  if reply.status() != 400 or reply.text_at("error") != "unknown_name" { return none }
  reply.text_at("field")
}

test "a misspelt field in a body is refused, and nothing is done" {
  with_server(() => {
    (eve, bob) = team_with_heater()
    expect unknown_name(submit(eve, warming_with(`"budjet":5`), to: "heater")) == "budjet"
    expect eve.get(batches_of("heater")).int_at("batches.size") == 0

    path = stopped_at(eve, bob, "heater", warming, 0)
    closed = bob.post("{path}/close", `{"stopping_point":0,"keep_temporay":true}`)
    expect unknown_name(closed) == "keep_temporay"
    expect eve.get(path).text_at("status") == "approved"
  })
}

test "a misspelt query field is refused, and nothing is done" {
  with_server(() => {
    (eve, bob) = team()
    path = approve_radio(eve, bob)
    mistakes: List<(Text, Text)> = [
      ("/way-back/3?limit=1", "limit"),
      ("/way-back/3?upload-limit=1", "upload-limit"),
      ("/way-back/3?upload_limit=2&too=1", "too"),
      ("/way-back/3?uploadLimit", "uploadLimit"),
      ("/way-back/3?upload+limit=1", "upload limit"),
      ("?upload_limit=1", "upload_limit"),
    ]

    for (rest, field) in mistakes {
      expect unknown_name(eve.get("{path}{rest}")) == field
      expect anonymous().get("{path}{rest}").status() == 401
    }

    expect unknown_name(eve.post("{path}/progress?dry_run=1", `{"from":0,"to":1}`)) == "dry_run"
    expect eve.get(path).int_at("stopping_point") == 0
    expect eve.post("{path}/close?dry_run=1", `{"stopping_point":0}`).status() == 403

    expect eve.get("/spacecraft/radio/batches?limit=1").status() == 200
    expect eve.get("{path}/way-back/3?").status() == 200
    expect eve.get("{path}/way-back/3?upload%5Flimit=1").text_at("error") == "impossible"
  })
}

// A body that the route can read.
table body_for(method: Str, pattern: Str) -> Text {
  "POST" | "/spacecraft"               => probe
  "PUT"  | "/spacecraft/:name"         => `{"revision":1,` + probe_fields + "}"
  "POST" | "/spacecraft/:name/batches" => warmer
  "POST" | "/batches/:id/reject"       => `{"reason":"No"}`
  "POST" | "/batches/:id/progress"     => `{"from":0,"to":1}`
  "POST" | "/batches/:id/close"        => `{"stopping_point":0}`
  _      | _                           => ""
}

// The query fields that README.md gives a route.
table query_fields(method: Str, pattern: Str) -> List<Text> {
  "GET" | "/spacecraft/:name/batches"    => ["limit", "from"]
  "GET" | "/batches/:id/way-back/:point" => ["upload_limit", "to"]
  _     | _                              => []
}

// It asks the server for its routes, so it covers any that's added later.
test "no route for spacecraft or batches ignores a query field" {
  with_server(() => {
    (eve, bob) = team()
    craft = declare_band(bob)
    paths = [approve_radio(eve, bob), new_batch(eve, walked_band, to: craft)]
    ids = paths.map(path => copy path.trim_prefix("/batches/"))
    routes = scenarios.served_routes().filter(
      ((_, pattern)) => pattern.starts_with("/spacecraft") or pattern.starts_with("/batches")
    )
    expect routes.size >= 13

    before = scenarios.stored_rows("spacecraft") + scenarios.stored_rows("batches")
    for (method, pattern) in routes {
      for field in ["limit", "from", "upload_limit", "to", "id", "title"] {
        if query_fields(method, pattern).has(field) { continue }
        for id in ids {
          path = pattern.replace(":name", "heater").replace(":id", id).replace(":point", "1")
          (target, body) = ("{path}?{field}=1", body_for(method, pattern))
          expect (method, target, unknown_name(bob.call(method, target, body)))
            == (method, target, field)
          expect anonymous().call(method, target, body).status() == 401
        }
      }
    }

    expect scenarios.stored_rows("spacecraft") + scenarios.stored_rows("batches") == before
  })
}

test "a route for accounts ignores a query, and one that takes no body ignores a body" {
  with_server(() => {
    (eve, bob) = team_with_heater()
    listed = eve.get("/members?limit=1")
    expect listed.status() == 200 and listed.body == eve.get("/members").body

    approved = bob.post("{new_batch(eve, warming, to: "heater")}/approve", `{"note":"ok"}`)
    expect approved.status() == 200 and approved.text_at("status") == "approved"
  })
}
