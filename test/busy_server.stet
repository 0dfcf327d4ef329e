// Reports on an open batch and closes it, while others send the built server their largest batches.
import json
import tasks
import ./client {
  Mission, NewBatch, add_member, batches_on, check, close, declare, fill_with_batches, flood,
  high_ladder, ladder_rules, low_ladder, post, report_often, stop, submit,
}

fn submit_to_a_full_store() {
  mission = Mission("full")
  declare(mission.bob, "other", 1, low_ladder(), ladder_rules())
  fill_with_batches(mission)
  (ed, raise) = (add_member("ed", "engineer"), json.encode(NewBatch { values: high_ladder() }))
  (statuses, _) = tasks.all(
    () => flood(8, 20s, () => post(ed, "/spacecraft/other/batches", raise)),
    () => {
      report_often(mission, pause: 500ms)
      close(mission.bob, mission.batch)
    },
  )

  check(statuses.all(it => it is some(201 | 503 | 507)), "no submission's fate is unsure")
  check(batches_on(ed, "other").size == statuses.count(it => it == 201), "just the 201s are stored")
  stop(mission.server)
}

fn submit_together() {
  mission = Mission("roomy")
  declare(mission.bob, "other", 1, low_ladder(), ladder_rules())
  ed = add_member("ed", "engineer")
  (batches, _) = tasks.all(
    () => tasks.map_index(4, _ => submit(ed, "other", high_ladder())),
    () => report_often(mission, pause: 200ms),
  )

  check(batches.all(batch => batch.status == "proposed"), "all four batches are proposed")
  stop(mission.server)
}

fn main() {
  submit_to_a_full_store()
  submit_together()
}
