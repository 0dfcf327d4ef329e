part of batches

// A value that's already set can be left out of a batch.
proof fn changes_are_enough(
  submission: Submission,
  craft: Spacecraft,
  seen: Values,
  asked: Values,
) {
  require seen == craft.configuration.values, submission.revision == craft.revision
  require every name, _ in asked { craft.configuration.values.has(name) }
  claim if are_changes(submission.changes, seen, asked) { asks_for(submission, craft, asked) }

  prove every name: Name { seen.get(name) == craft.configuration.values.get(name) }
}
