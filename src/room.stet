// Keeps what's stored from taking the memory that's needed to close an open batch.
import error
import semaphore { Semaphore }
import serving
import tasks
import server/http { Response }

pub locked port Turns = Semaphore

// Submissions that are saved together all see the same room, so only this many may be.
pub fn new_turns() -> Semaphore { Semaphore.new(8) }

// Waits for a turn to save a batch.
pub fn with_turn(save: fn() -> Response fails error.Error) -> Response {
  semaphore.with_permit(Turns, save) catch tasks.CancelReason(_) {
    fail error.new(503, "too many batches are waiting to be saved")
  }
}

// What a write adds. The store takes data until 75% of memory is in use, but from there the runtime
// stops any request that needs much. So writes stop `spare_mib` short of that. Under a small limit
// they stop at `least_percent`, since the responses that are kept for idempotency keys may take up
// to half. New rows stop first, so that the board can still decide on those that there are.
pub table Addition | spare_mib: Int | least_percent: Int {
  new_row          | 96             | 55
  to_a_row         | 88             | 57
}

pub fn has_room_for(addition: Addition) -> Bool {
  not serving.lasts_past(75, (addition.spare_mib << 20) / 4_096)
    or not serving.lasts_past(addition.least_percent, 0)
}

pub fn shortage() -> error.Error {
  error.new(507, "the rest of memory is for open batches", code: "memory")
}
