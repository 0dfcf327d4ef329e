// These tests run the real server on a simulated network, disk and clock.
import server/scenarios { TestClient, anonymous, as_user, kill, start }

with scenarios

fn with_server(scene: fn()) { scenarios.run(main, scene) }

fn sign_up(name: Str) -> TestClient {
  as_user(name).with_login(anonymous().post("/join", "name={name}&password={name}+password", :form))
}

const probe = `{"name":"probe-1","upload_limit":2,"values":{"heater_on":5,"heater_off":10.5}}`

test "a spacecraft is declared once, and outlasts a kill" {
  with_server(() => {
    bea = sign_up("bea")
    expect anonymous().post("/spacecraft", probe).status() == 401
    declared = bea.post("/spacecraft", probe)
    expect declared.status() == 201 and declared.body == probe

    kill()
    start([])
    expect bea.post("/spacecraft", probe).status() == 409
  })
}

test "a value is refused if it's repeated, out of range or would be rounded" {
  with_server(() => {
    bea = sign_up("bea")
    for bad in [`1,"heater_on":2`, "9000000001", "0.0000000001", `"five"`, "null"] {
      expect bea.post("/spacecraft", probe.replace(":5,", ":{bad},")).status() == 400
    }

    // A client whose own numbers are floats can send exact digits in quotes.
    expect bea.post("/spacecraft", probe.replace(":5,", `:"5",`)).body == probe
  })
}
