part of sequence

// Maps that are equal may have their entries in different orders, which no rule can tell.
proof fn same_values_are_allowed_alike(configuration: Configuration, a: OnBoard, b: OnBoard) {
  require a == b
  claim configuration.allows(a) == configuration.allows(b)

  prove every comparison: rules.Comparison {
    rules.is_true(comparison, a) == rules.is_true(comparison, b)
  }
}

// The way back visits the stopping points of the way out, in reverse.
proof fn retraces(sequence: Sequence, start: OnBoard, point: Int, back: [Values], sent: Int) {
  require 0 <= sent <= point <= sequence.uploads.size, back.size == point
  require every i in 0..point { identical(back[i], sequence.undos[point - 1 - i]) }
  require sequence.is_reversible(start)
  decreases sent
  claim after(after(start, sequence.uploads[..point]), back[..sent])
    == after(start, sequence.uploads[..point - sent])

  if sent > 0 { retraces(sequence, start, point, back, sent - 1) }
}
