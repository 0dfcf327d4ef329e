// Scenes of approving or rejecting a batch, reporting on it and closing it.
import tasks
import server/scenarios
import /src/main { with_server }
import ./common {
  approve, at_stopping_point, close, id_of, log_in, new_batch, on_board, reject, report,
  revision_of_probe, submit, team_with_probe,
}

with scenarios

test "a batch that's blocked, rejected, stale or the approver's own isn't approved" {
  with_server(() => {
    (eve, bob) = team_with_probe()
    expect approve(bob, new_batch(eve, `{"values":{"tx":2}}`)).text_at("error") == "blocked"
    expect approve(bob, new_batch(bob)).text_at("error") == "own_batch"

    rejected = new_batch(eve)
    expect reject(eve, rejected, "Too warm").status() == 403
    expect reject(bob, rejected, "Too warm").text_at("reason") == "Too warm"
    expect approve(bob, rejected).text_at("error") == "decided"
    expect eve.delete(rejected).text_at("error") == "decided"

    stale = new_batch(eve)
    _ = bob.put("/spacecraft/probe-1", revision_of_probe(1, 1))
    expect approve(bob, stale).text_at("error") == "stale"
  })
}

test "an open batch has its spacecraft to itself" {
  with_server(() => {
    (eve, bob) = team_with_probe()
    (first, second) = (new_batch(eve), new_batch(eve))
    _ = approve(bob, first)
    expect approve(bob, second).text_at("error") == "batch_open"
    expect submit(eve).text_at("error") == "batch_open"
    expect bob.put("/spacecraft/probe-1", revision_of_probe(1, 3)).text_at("error") == "batch_open"
  })
}

// Each batch is safe alone, and together they would put the heater's on above its off.
test "of two approvals and a revision that arrive together, only one goes through" {
  with_server(() => {
    (eve, bob) = team_with_probe()
    paths = [
      new_batch(eve, `{"values":{"heater_on":9}}`),
      new_batch(eve, `{"values":{"heater_off":6}}`),
    ]
    statuses = simulate(only: [], () => tasks.map_index(3, i => {
      if i < 2 { return approve(bob, paths[i]).status() }
      bob.put("/spacecraft/probe-1", revision_of_probe(1, 3)).status()
    }))

    expect statuses.sorted() == [200, 409, 409]
  })
}

test "the values follow the reports, and the next batch starts from where the last was closed" {
  end = each(0..=2)
  with_server(() => {
    (eve, bob) = team_with_probe()
    (path, rival) = (new_batch(eve), new_batch(eve))
    expect report(eve, path, 0, 1).text_at("error") == "not_open"
    _ = approve(bob, path)
    expect path.ends_with(eve.get("/spacecraft/probe-1").text_at("open_batch"))
    for (from, to) in [(0, 1), (1, 2), (2, end)] {
      expect report(eve, path, from, to).int_at("stopping_point") == to
      expect on_board(eve) == at_stopping_point[to]
    }

    expect close(eve, path, end).status() == 403
    closed = close(bob, path, end)
    expect closed.text_at("status") == "closed" and not closed.contains("way_back")
    expect on_board(eve) == at_stopping_point[end]
    expect eve.get("{path}/way-back/0").text_at("error") == "not_open"
    expect report(eve, path, end, 0).text_at("error") == "not_open"
    expect approve(bob, rival).text_at("error") == "stale"

    next = new_batch(eve, `{"values":{"heater_on":0,"heater_off":1,"tx":7,"rx":7}}`)
    expect approve(bob, next).json_at("starting_values") == at_stopping_point[end]
  })
}

test "a report or a close from someone who is out of date is refused" {
  with_server(() => {
    (eve, bob) = team_with_probe()
    path = new_batch(eve)
    _ = approve(bob, path)
    expect report(eve, path, 0, 3).text_at("error") == "no_such_point"
    statuses = simulate(only: [], () => tasks.map_index(3, i => {
      if i == 0 { close(bob, path, 0).status() } else { report(eve, path, 0, i).status() }
    }))

    expect statuses.sorted() == [200, 409, 409]
    expect on_board(eve) == at_stopping_point[statuses.find(200) else panic("one succeeded")]
  })
}

test "a batch shows who submitted, approved, closed or rejected it" {
  with_server(() => {
    (eve, bob) = team_with_probe()
    (path, rival) = (new_batch(eve), new_batch(eve))
    _ = approve(bob, path)
    _ = close(log_in("root"), path, 0)
    _ = reject(bob, rival, "Too late")

    closed = eve.get(path)
    expect closed.text_at("title") == "Warmer" and closed.text_at("submitted.by") == id_of("eve")
    expect closed.text_at("approved.by") == id_of("bob")
    expect closed.text_at("closed.by") == id_of("root")
    expect eve.get(rival).text_at("rejected.by") == id_of("bob")
  })
}
