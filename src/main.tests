// Tests of the server as a whole: on data that earlier builds saved, against a model, under faults
// and with generated requests. src/scenes/ has those of each feature.
import server/access_test { Customer }
import server/request_search
import server/scenarios { TestClient, kill, start }
import ./model { Mission }
import ./scenes/common {
  approve, at_stopping_point, batches_of, close, id_of, log_in, member, new_batch, on_board,
  path_of, probe, reject, report, restart_with_admin, revision_of_probe, set_access, submit, team,
  team_with_probe, way_back_in_parts, with_key,
}

with scenarios

// Runs the real server on a simulated network, disk and clock.
pub fn with_server(scene: fn()) {
  scenarios.run(main, settings: ["ADMIN_NAME=root", "ADMIN_PASSWORD=root password"], scene)
}

// Before there were first admins, the settings added an admin at level 2.
fn main_on_earlier_data() -> u8 {
  {
    with saved_state.Store = database.open() {
      members.add_admin_from_env("EARLIER_NAME", "EARLIER_PASSWORD", database, 2)
      database.close()
    }
  } catch _ {
    panic("the earlier admin is saved")
  }

  main()
}

test "admins in earlier data stay ordinary, and a new name in the settings adds a first admin" {
  earlier = ["EARLIER_NAME=root", "EARLIER_PASSWORD=root password"]
  scenarios.run(main_on_earlier_data, settings: earlier, () => {
    _ = member("ann", :admin)
    for name in ["root", "chief"] {
      restart_with_admin(name)
      expect set_access(log_in("root"), id_of("ann"), :admin, disabled: true) == 403
    }

    for name in ["ann", "root"] {
      expect set_access(log_in("chief"), id_of(name), :admin, disabled: true) == 200
    }
  })
}

// The store's files, as the build before `via` left them, and what that build showed for their
// batch.
const earlier_files = embed "before_via/"
const earlier_path = "/batches/06647cf54cd3580683c21986eb07209c"

const earlier_batch = `{"id":"06647cf54cd3580683c21986eb07209c","title":"","status":"approved",`
  + `"submitted":{"by":"m06647cf54c65f8f1dab4caaa24e078f7","at":"2027-01-07T16:01:54.439Z"},`
  + `"spacecraft":"heater","revision":1,"budget":50000000,`
  + `"starting_values":{"on":5,"off":10},"values":{"on":15,"off":20},`
  + `"uploads":[{"from":0,"to":1,"values":{"off":20}},{"from":1,"to":2,"values":{"on":15}}],`
  + `"approved":{"by":"m06647cf54b3d18ef5f14e4177071faac","at":"2027-01-07T16:01:54.445Z"},`
  + `"stopping_point":2,`
  + `"way_back":[{"from":2,"to":1,"values":{"on":5}},{"from":1,"to":0,"values":{"off":10}}]}`

test "an open batch that an earlier build saved is shown the same, and can be closed partway" {
  paths = earlier_files.map(((name, _)) => "data/{name}")
  files = List.filled_by(paths.size, i => (paths[i][..], earlier_files[i].1[..]))
  scenarios.run(
    main,
    settings: ["ADMIN_NAME=chief", "ADMIN_PASSWORD=chief password"],
    files: files,
    () => {
      chief = log_in("chief")
      expect chief.get(earlier_path).body == earlier_batch
      expect report(chief, earlier_path, 2, 1).status() == 200
      expect close(chief, earlier_path, 1).status() == 200
      expect chief.get("/spacecraft/heater").json_at("values") == `{"on":5,"off":20}`
    },
  )
}

fn compare_with_model(seed: Int, walks: Bool) {
  with_server(() => {
    (eve, bob) = team()
    var model = Mission([eve, bob, log_in("root")], seed, walks)
    for step in 0..40 {
      model.take_step()
      if step == 20 {
        kill()
        start([])
      }

      model.compare()
    }
  })
}

test "the server agrees with a plain model, and accepts all that the model does" (seed: Int) {
  set_time_limit(2m)
  compare_with_model(seed, walks: false)
}

test "the server agrees with the model on batches that take detours" (seed: Int) {
  set_time_limit(2m)
  compare_with_model(seed, walks: true)
}

// Sends every step of a batch's life, each under its own key, and stops at one that doesn't
// succeed.
fn fly(eve: TestClient, bob: TestClient) -> Int {
  submitted = submit(with_key(eve, "submit"))
  if submitted.end is not :status(201) { return 0 }
  path = path_of(submitted)
  if approve(with_key(bob, "approve"), path).end is not :status(200) { return 1 }
  if report(with_key(eve, "report"), path, 0, 1).end is not :status(200) { return 2 }
  if close(with_key(bob, "close"), path, 1).end is not :status(200) { return 3 }
  4
}

// This runs many times, with a crash, a power loss or a failing disk at each write in turn.
test "whatever fails, what was acknowledged is kept, and a retry does nothing twice" {
  set_time_limit(5m)
  with_server(() => {
    (eve, bob) = team_with_probe()
    acknowledged = simulate(() => fly(eve, bob))
    if acknowledged >= 1 {
      status = eve.get(batches_of("probe-1")).text_at("batches.0.status")
      if acknowledged >= 2 { expect status != "proposed" }
      if acknowledged >= 3 { expect on_board(eve) == at_stopping_point[1] }
      if acknowledged == 4 { expect status == "closed" }
    }

    expect fly(eve, bob) == 4
    expect eve.get(batches_of("probe-1")).int_at("batches.size") == 1
    expect on_board(eve) == at_stopping_point[1]
    expect eve.get("/spacecraft/probe-1").int_at("revision") == 2
  })
}

// Takes a team's spacecraft through every route, and leaves a batch in each status.
fn set_up_team(name: Str) -> Customer {
  root = log_in("root")
  (eve, bob) = (member("{name}-eve", :engineer), member("{name}-bob", :board))
  _ = set_access(root, id_of("{name}-eve"), :engineer, disabled: false)
  for craft in ["{name}-1", "{name}-2"] {
    _ = bob.post("/spacecraft", probe.replace("probe-1", craft))
    _ = bob.put("/spacecraft/{craft}", revision_of_probe(1, 3))
  }

  _ = submit(eve, `{"values":{"tx":2}}`, to: "{name}-1")
  paths = ["1", "1", "1", "1", "2"].map(craft => new_batch(eve, to: "{name}-{craft}"))
  _ = eve.delete(paths[0])
  _ = reject(bob, paths[1], "Too warm")
  for path in paths[3..] {
    _ = approve(bob, path)
    _ = report(eve, path, 0, 1)
    _ = eve.get("{path}/way-back/1")
    _ = way_back_in_parts(eve, path, 1, limit: 1)
  }

  _ = close(bob, paths[3], 1)
  _ = submit(eve, to: "{name}-1")
  Customer {
    people: [root, bob, eve],
    refused: [
      (eve, "POST PUT /spacecraft /spacecraft/:name /members /members/:id"),
      (eve, "POST /batches/:id/approve /batches/:id/reject /batches/:id/close"),
      (bob, "POST PUT /members /members/:id"),
    ],
  }
}

test "no route is open to a stranger, or to a role that's too low" {
  set_time_limit(5m)
  access_test.run(with_server, set_up_team, [:shared("/*")])
}

// This sends thousands of generated requests, and fails if one breaks a rule in state.stet, causes
// a panic or gets a 500.
test "no sequence of requests breaks a rule" (seed: request_search.Seed) {
  set_time_limit(5m)
  request_search.run(with_server, seed, set_up_team)
}
