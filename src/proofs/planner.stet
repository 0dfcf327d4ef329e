part of planner

// Equal configurations may list their values in different orders, which makes no difference.
pub proof fn suits_equal_configuration(
  plan: Plan,
  changes: Values,
  via: Via,
  a: Configuration,
  b: Configuration,
) {
  require a == b, plan.is_right_for(a, changes, via)
  claim plan.is_right_for(b, changes, via)

  from_a = SpecMap.of(a.values)
  from_b = SpecMap.of(b.values)
  prove identical(a.rules, b.rules)
  same_values_are_judged_alike(a, applied(from_a, changes), applied(from_b, changes))
  if plan is :found(sequence) {
    uploads = sequence.uploads
    prove every k in 0..=uploads.size {
      after(from_a, uploads[..k]) == after(from_b, uploads[..k])
        and b.allows(after(from_b, uploads[..k]))
    } by {
      same_start_same_end(from_a, from_b, uploads[..k])
      same_values_are_judged_alike(a, after(from_a, uploads[..k]), after(from_b, uploads[..k]))
    }

    same_start_same_end(from_a, from_b, uploads)
  }
}

pub proof fn same_start_same_end(a: OnBoard, b: OnBoard, uploads: [Values]) {
  require a == b
  claim after(a, uploads) == after(b, uploads)
}
