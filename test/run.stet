// Runs the built server, with real sockets and files, on the largest spacecraft and batches that it
// accepts. It follows the uploads on a model of its own, in which a value is a whole number.
import exec
import json
import tasks
import web
import ./client {
  Batch, Spacecraft, Upload, Values, WayBack, add_member, approve_ladder, batches_on, check, count,
  declare, declare_capped, high_ladder, log_in, low_ladder, parameter, post, post_with_key, start,
  stop, submit, submit_blocked, submit_until_full, values_by,
}

fn approve_longest_sequence(engineer: web.Client, board: web.Client) -> Batch {
  batch = approve_ladder(engineer, board, "ladder", 1)
  check(follow(low_ladder(), batch.uploads) == high_ladder(), "the uploads reach the new values")
  check(follow(high_ladder(), batch.way_back) == low_ladder(), "the way back restores the old ones")
  batch
}

// The batch raised the whole ladder in one upload.
fn cut_largest_upload(engineer: web.Client, id: Str) {
  parts = engineer.get_json<WayBack>("/batches/{id}/way-back/1?upload_limit=1").uploads
  check(parts.size == count, "the largest upload is cut into a part for each value")
  check(follow(high_ladder(), parts) == low_ladder(), "the parts restore the old values")
}

// The sum below can go up in one upload, but the search never shows that it can't be cut.
fn exhaust_budget_for_cuts(engineer: web.Client, board: web.Client) {
  declare_sum(board, "whole-sum", count)
  id = submit(engineer, "whole-sum", moved_sum()).id
  _ = board.post_json<Batch>("/batches/{id}/approve", "\{\}")
  reply = engineer.send("/batches/{id}/way-back/1?upload_limit=999", web.Request { method: "GET" })
  check(reply.status() == 422, "a way back is refused once the budget for cuts has run out")
}

fn follow(take values: Values, uploads: [Upload]) -> Values {
  for upload in uploads {
    check(upload.values.size == 1, "each upload fits")
    for name, value in upload.values { values[name] = value }
    in_order = values.values()
    check(every i in 1..count { in_order[i - 1] < in_order[i] }, "the rules hold after each upload")
  }

  values
}

// A hundred pairs change in order, and need a row of 48 switches to be all on and all off by turns.
// That takes the 5,000 values that a sequence may carry, and other rules bring the terms to almost
// 50,000.
fn approve_longest_detour(engineer: web.Client, board: web.Client) -> Batch {
  var rules = List.filled_by(47, i => "{parameter(i)} >= {parameter(i + 1)}")
  for pair in 0..100 {
    (a, b) = (parameter(48 + 2 * pair), parameter(49 + 2 * pair))
    switches = if pair % 2 == 0 { "{parameter(47)} == 1" } else { "{parameter(0)} == 0" }
    rules.push("if {a} != {b} then {switches}")
    rules.push(if pair == 0 { "{a} >= {b}" } else { "{parameter(47 + 2 * pair)} >= {a} >= {b}" })
  }

  for i in 248..count {
    for j in i + 1..min(i + 34, count) { rules.push("{parameter(i)} <= {parameter(j)}") }
  }

  declare(board, "switches", 1, values_by(_ => 0), rules)
  on: List<Int> = [1]
  via = Map.of_pairs(List.filled_by(48, i => (parameter(i), on)))
  id = submit(engineer, "switches", values_by(i => if 48 <= i < 248 { 1 } else { 0 }), via).id
  batch = board.post_json<Batch>("/batches/{id}/approve", "\{\}")
  check(batch.uploads.size == 5_000 and batch.way_back.size == 5_000, "it takes 5,000 uploads")
  batch
}

// Each of 1,000 thresholds stays 1 or 2 above the last, and needs both of its temporary values.
fn walk_largest_via(engineer: web.Client, board: web.Client) {
  first = values_by(i => 8_000_000_000 + i)
  rules = List.filled_by(count - 1, i => "1 <= {parameter(i + 1)} - {parameter(i)} <= 2")
  declare(board, "walk", 1, first, rules)
  via: Map<Text, List<Int>> =
    Map.of_pairs(first.map((name, value) => (copy name, List.filled_by(2, i => value + i + 1))))
  last = values_by(i => 8_000_000_003 + i)
  batch = submit(engineer, "walk", last, via)
  check(batch.uploads.size == 3_000, "each threshold is sent three times")
  check(follow(first, batch.uploads) == last, "the walk reaches the new values")
}

// Showing that the pump's detour is needed outgrows the search's memory, time after time, until the
// largest budget has gone.
fn outgrow_search_memory(engineer: web.Client, board: web.Client) {
  var values: Values = Map.of_pairs([("pump", 1), ("tx_a", 1), ("tx_b", 0)])
  var wanted: Values = Map.of_pairs([("tx_a", 0), ("tx_b", 1)])
  var via = Map<Text, List<Int>>(), rules = List<Text>(), load = ""
  via["pump"] = [0]
  for i in 1..=12 {
    values["h{i}"] = 20
    via["h{i}"] = List.filled_by(20, offered => offered)
    for gain in ["a{i}", "b{i}"] {
      values[gain] = 1
      wanted[gain] = 2
    }

    rules.push("if h{i} > 0 then a{i} == b{i}")
    load += "h{i} + "
  }

  rules.push("tx_a + tx_b >= 1")
  rules.push("{load}1000 * pump + 1000 * tx_a + 1000 * tx_b <= 2240")
  declare(board, "loops", 1, values, rules)
  check(submit(engineer, "loops", wanted, via).uploads.size == 52, "the loops take 52 uploads")
}

// The sum has to stay the same while one value rises by 999 and the rest fall by 1.
fn declare_sum(board: web.Client, name: Str, upload_limit: Int) {
  declare(board, name, upload_limit, values_by(_ => 0), [
    List.filled_by(count, i => parameter(i)).join("+") + " == 0",
  ])
}

fn moved_sum() -> Values {
  values_by(i => if i == 0 { 999 } else { -1 })
}

// The search tries group after group, and none of them is large enough.
fn exhaust_largest_budget(engineer: web.Client, board: web.Client) {
  declare_sum(board, "sum", 4)
  batch = submit(engineer, "sum", moved_sum())
  check(batch.obstruction?.rules == ["r0"], "the sum is named as the obstruction")
  detours: List<Int> = [-7_777, 5_555]
  via = Map.of_pairs(List.filled_by(count, i => (parameter(i), detours)))
  offered = submit(engineer, "sum", moved_sum(), via)
  check(offered.obstruction?.rules == ["r0"], "the sum is named once both budgets have run out")
}

// The rule has two million terms, which would take more memory than a request may have.
fn refuse_longest_rule(board: web.Client) {
  rules: Map<Text, Text> = Map.of_pairs([("long", "a" + "<a".repeat(2_000_000))])
  craft = Spacecraft { name: "long", upload_limit: 1, values: Map.of_pairs([("a", 0)]), rules }
  status = post(board, "/spacecraft", json.encode(craft))
  check(status == 422, "a rule that fills the largest body is refused as too long")
}

// The largest batches come one at a time, and then many smaller ones arrive together.
fn fill_store(engineer: web.Client, board: web.Client) {
  declare_capped(board, rule_count: 25_000)
  for _ in 0..50 {
    check(submit_blocked(engineer) == 201, "half of memory takes 50 of the largest")
  }

  _ = tasks.map_index(200, _ => {
    while submit_blocked(engineer, x: 6) == 201 {}
  })

  submit_until_full(engineer)
}

fn make_room(engineer: web.Client, board: web.Client) {
  for batch in batches_on(board, "capped") {
    _ = board.request("/batches/{batch.id}", web.Request { method: "DELETE" })
  }

  check(submit_blocked(engineer) == 201, "there's room once the board has removed blocked batches")
}

fn main() {
  var server = start(memory: "2G")
  board = log_in("root")
  engineer = add_member("eve", "engineer")
  refuse_longest_rule(board)
  exhaust_largest_budget(engineer, board)
  exhaust_budget_for_cuts(engineer, board)
  walk_largest_via(engineer, board)
  outgrow_search_memory(engineer, board)
  whole = approve_ladder(engineer, board, "whole-ladder", count).id
  _ = tasks.map_index(3, _ => cut_largest_upload(engineer, whole))
  detour = approve_longest_detour(engineer, board).id
  approved = approve_longest_sequence(engineer, board)
  _ = engineer.post_json<Batch>("/batches/{approved.id}/progress", `{"from":0,"to":300}`)

  _ = exec.stop(server, :kill, 0s)
  server = start(memory: "400M")
  check(engineer.get_json<Batch>("/batches/{approved.id}") == approved, "the approval is on disk")
  fill_store(engineer, board)
  cut_largest_upload(engineer, whole)
  reported = post_with_key(engineer, "/batches/{approved.id}/progress", `{"from":300,"to":400}`)
  check(reported == 200, "a full store takes a report on the longest sequence")
  closed = post_with_key(board, "/batches/{approved.id}/close", `{"stopping_point":400}`)
  check(closed == 200, "a full store takes a close on the largest spacecraft")
  partway = values_by(i => if i < 600 { i } else { 8_000_000_000 + i })
  check(board.get_json<Upload>("/spacecraft/ladder").values == partway, "400 values have changed")
  moved = post_with_key(engineer, "/batches/{detour}/progress", `{"from":0,"to":4990}`)
  check(moved == 200, "a full store takes a report on the longest detour")
  refused = post_with_key(board, "/batches/{detour}/close", `{"stopping_point":4990}`)
  kept =
    post_with_key(board, "/batches/{detour}/close", `{"stopping_point":4990,"keep_temporary":true}`)
  check(refused == 409 and kept == 200, "it takes a close there, if the board keeps the values")
  make_room(engineer, board)
  stop(server)
}
