// Keeps what's stored, and the work in progress, from taking the memory that's needed to report on
// an open batch or to close it. Once 75% of memory is in use, the runtime stops any request that
// needs much, so all of it has to fit below that.
import backoff
import error { Error }
import runtime
import serving
import tasks { StopReport }
import server/http { Options, Request, Response }
import server/saved_state
import server/slots
import ./roles { Engineer }
import ./state { State, database }

// What a write adds. It's refused `spare_mib` short of 75%, or under a small limit at
// `least_percent`, since the responses that are kept for idempotency keys may take up to half. New
// rows stop first, so that the board can still decide on those that there are.
pub table Addition | spare_mib: Int | least_percent: Int {
  new_row          | 96             | 55
  to_a_row         | 88             | 57
}

pub fn has_room_for(addition: Addition) -> Bool {
  not serving.lasts_past(75, (addition.spare_mib << 20) / 4_096)
    or not serving.lasts_past(addition.least_percent, 0)
}

pub fn shortage() -> Error {
  error.new(507, "the rest of memory is for open batches", code: "memory")
}

// Like `database.write`, but a change that would go through gets 507 if there's no room for it. A
// repeated request still gets its first response.
pub inline fn write_if_room(
  request: Request,
  caller: Engineer,
  addition: Addition,
  change: saved_state.Edit<State, Response>,
) -> Response {
  has_room = has_room_for(addition)
  database.write(request, caller, (state, tx) => {
    response = change(edit state, edit tx)
    if not has_room { fail shortage() }
    response
  })
}

// The same, for a change that has to work when the store is full. If there's no room
// for the change and its idempotency key, it's made as if there were no key. So only the change
// draws on the store's reserve, which keys would soon use up.
pub inline fn write_even_if_full(
  request: Request,
  caller: Engineer,
  change: saved_state.Edit<State, Response>,
) -> Response {
  contained(
    () => write_if_room(request, caller, :to_a_row, change)
  ) catch Error { status: 507, .. } {
    insist(() => database.change(caller, (state, tx) => {
      tx.allow_when_full()
      change(edit state, edit tx)
    }))
  }
}

// Work that may take much memory, and so takes turns. Each kind waits in a line of its own, so that
// a flood of one kind can't shut out the others.
pub type Work = declaration | submission | cut

// For the routes that take turns. Work in a turn is stopped after 40 times `cpu`, even though it
// shares its core, so that has to outlast the time limit.
pub const taking_turns = Options { time_limit: 120s, cpu: 4s }

// Waits for a turn, and then does the work. Read the request's body in there, since it takes far
// less memory unread.
pub fn in_turn<R: Copy + Owned>(kind: Work, work: concurrent fn() -> R fails Error) -> R {
  places = slots.Limit { name: "places in line", max_per_key: max_in_line() }
  slots.try_run(places, kind.name, () => {
    wait_in(kind.name, () => wait_in(front_line, () => contained(work)))
  }) else fail busy()
}

// Does the work at once. If there's no memory for it, it takes a turn from the front, and tries
// again while whatever else holds memory lets go of it.
fn insist<R: Copy + Owned>(work: concurrent fn() -> R fails Error) -> R {
  contained(work) catch failure {
    if not is_shortage(failure) { fail failure }
    wait_in(front_line, () => {
      backoff.retry(() => contained(work), is_shortage, max_attempts: 20, max_delay: 1s)
    })
  }
}

// Fails with a shortage if the work runs out of memory before it has saved anything. Otherwise the
// whole request would be stopped, and get 500.
fn contained<R: Copy + Owned>(work: concurrent fn() -> R fails Error) -> R {
  tasks.isolated(work) catch StopReport(stop) {
    if stop.had_side_effect or stop.reason is :panic {
      fail error.new(500, "it was stopped: {stop.reason}").as_partly_done()
    }

    if stop.reason is :memory { fail shortage() }
    fail error.unavailable("it was stopped: {stop.reason}")
  }
}

fn is_shortage(failure: Error) -> Bool {
  failure.status == 507 and failure.client_code() == "memory"
}

// The other lines lead to this one, whose slots are the turns. They let only a few at a time in, so
// it's always short.
const front_line = "front"

fn wait_in<R: Copy + Owned>(line: Str, work: fn() -> R fails Error) -> R {
  slots.run_when_free(line, () => turn_count(), 90s, work) else fail busy()
}

fn busy() -> Error {
  error.unavailable("too much work is waiting for memory", code: "busy")
}

// Reading the largest spacecraft takes about 70 MB. So does a search of its rules, which may also
// remember 32 MiB. A close takes about 45 MB.
const turn_bytes = 112 << 20

// As many as fit above what's stored, and always one.
fn turn_count() -> Int {
  stored = runtime.read(:memory_long_lived) else 0
  max((serving.Split.large.of(memory_limit()) - stored) / turn_bytes, 1)
}

// A request that's waiting holds about 30 KB and its body. Under the library's own limits, those
// could take over half of memory.
fn max_in_line() -> Int { max(memory_limit() / (4 << 20), 32) }

pub fn max_body_memory() -> Size { max(memory_limit() / 32, 8 << 20) }

fn memory_limit() -> Int { runtime.read(:memory_limit) else Size.max_items() }
