part of sequence

// The way back visits the stopping points of the way out, in reverse.
proof fn retraces(sequence: Sequence, start: OnBoard, point: Int, back: [Values], sent: Int) {
  require 0 <= sent <= back.size <= point <= sequence.uploads.size
  require every i in 0..back.size { identical(back[i], sequence.undos[point - 1 - i]) }
  require sequence.is_reversible(start)
  decreases sent
  claim after(after(start, sequence.uploads[..point]), back[..sent])
    == after(start, sequence.uploads[..point - sent])

  if sent > 0 { retraces(sequence, start, point, back, sent - 1) }
}
