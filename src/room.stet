// Keeps new batches from taking the memory that's needed to close an open one.
import error
import semaphore { Semaphore }
import serving
import tasks
import server/http { Response }

pub locked port Turns = Semaphore

// Submissions that are saved together all see the same room, so only this many may be.
pub fn new_turns() -> Semaphore { Semaphore.new(8) }

// Closing a batch on the largest spacecraft takes about 45 MB while it runs, and eight of the
// largest batches take about 25 MB.
const spare_pages = (96 << 20) / 4_096

// Waits for a turn to save a batch, and tells `save` whether there's room for one.
pub fn with_turn(save: fn(Bool) -> Response fails error.Error) -> Response {
  semaphore.with_permit(Turns, () => save(has_room())) catch tasks.CancelReason(_) {
    fail error.new(503, "too many batches are waiting to be saved")
  }
}

// The store takes data until 75% of memory is in use, but from there the runtime stops any request
// that needs much. So batches stop short of that. Under a small limit they stop at 55%, since the
// responses that are kept for idempotency keys may take up to half.
fn has_room() -> Bool {
  not serving.lasts_past(75, spare_pages) or not serving.lasts_past(55, 0)
}
