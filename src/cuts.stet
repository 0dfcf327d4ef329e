// Cuts the uploads of a way back into smaller parts. Contact can end after any part, so every rule
// has to hold there, as it does at a stopping point.
import ./configuration { Configuration }
import ./sequence { after, applied, apply }
import ./values { OnBoard, UploadLimit, Values }

// The parts that replace one upload, in the order to send them.
pub type Cut = List<Values>

// The parts fit, and carry each of the upload's values once and nothing else. Sent from `start`,
// they end where it does, and every rule holds between one and the next.
pub spec fn is_cut(
  parts: [Values],
  upload: Values,
  configuration: Configuration,
  start: OnBoard,
  limit: Int,
) -> Bool {
  (every part in parts { part.size <= limit })
    and (every part in parts {
      every name, value in part { upload.get(name) == value }
    })
    and (every name, _ in upload { parts.count(part => part.has(name)) == 1 })
    and after(start, parts) == applied(start, upload)
    and every sent in 1..parts.size { configuration.allows(after(start, parts[..sent])) }
}

pub fn passes_check(
  parts: [Values],
  upload: Values,
  configuration: Configuration,
  start: Values,
  limit: UploadLimit,
) -> Bool {
  claim if result {
    is_cut(parts, upload, configuration, SpecMap.of(start), limit)
  }

  if parts.any(part => part.size > limit) { return false }
  if not parts.all(part => part.all((name, value) => upload.get(name) == value)) { return false }
  if not upload.all((name, _) => parts.count(part => part.has(name)) == 1) { return false }

  var values = copy start, end = copy start
  for sent, part in parts {
    if sent > 0 and not configuration.broken_rules(values).is_empty() { return false }
    apply(edit values, part)
  }

  apply(edit end, upload)
  values == end
}
