part of cuts

proof fn whole_upload_is_cut(
  upload: Values,
  configuration: Configuration,
  start: OnBoard,
  limit: Int,
) {
  require upload.size <= limit
  claim is_cut([upload], upload, configuration, start, limit)
}

// Equal values may be listed in different orders, which makes no difference.
proof fn cut_suits_equal_start(
  parts: [Values],
  upload: Values,
  configuration: Configuration,
  a: OnBoard,
  b: OnBoard,
  limit: Int,
) {
  require a == b, is_cut(parts, upload, configuration, a, limit)
  claim is_cut(parts, upload, configuration, b, limit)

  planner.same_start_same_end(a, b, parts)
  prove every sent in 1..parts.size { configuration.allows(after(b, parts[..sent])) } by {
    same_values_are_judged_alike(configuration, after(a, parts[..sent]), after(b, parts[..sent]))
  }
}

// A cut of an upload between two safe points is safe all the way.
pub proof fn cut_is_safe(
  parts: [Values],
  upload: Values,
  configuration: Configuration,
  from: OnBoard,
  to: OnBoard,
  limit: Int,
) {
  require is_cut(parts, upload, configuration, from, limit), applied(from, upload) == to
  require configuration.allows(from), configuration.allows(to)
  claim after(from, parts) == to and every part in parts { part.size <= limit }
  claim every sent in 0..=parts.size { configuration.allows(after(from, parts[..sent])) }

  same_values_are_judged_alike(configuration, after(from, parts), to)
}
