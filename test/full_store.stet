// Fills the built server's store, and then reports on an open batch and closes it.
import ./client {
  Mission, check, close, declaration, ladder_rules, low_ladder, post, report, start, stop,
}

// Makes one write after another, until one is refused.
fn fill(taken: Int, write: fn(Int) -> Int?) {
  var done = 0, status = write(0)
  while status == taken {
    done += 1
    status = write(done)
  }

  check(done >= 150 and status == 507, "150 writes are taken, and then one is refused for room")
}

fn declare_until_full(mission: Mission) {
  (values, rules) = (low_ladder(), ladder_rules())
  fill(201, i => post(mission.bob, "/spacecraft", declaration("s{i}", 1, values, rules[..1_500])))
}

fn finish(mission: Mission) {
  report(mission.eve, mission.batch, 0, 1)
  report(mission.eve, mission.batch, 1, 0)
  close(mission.bob, mission.batch)
  stop(mission.server)
}

fn fill_with_spacecraft(folder: Str, restarts: Bool) {
  var mission = Mission(folder)
  declare_until_full(mission)
  if restarts {
    stop(mission.server)
    mission.server = start("400M", folder)
  }

  finish(mission)
}

fn main() {
  fill_with_spacecraft("declared", restarts: false)
  fill_with_spacecraft("restarted", restarts: true)
}
