// The stored data, and the rules that every change to it follows.
import error
import server/saved_state { Tx }
import server/store
import ./batch { Batch, Release }
import ./configuration { Configuration, same_values_are_judged_alike }
import ./roles { Role }
import ./sequence { Sequence }
import ./validity { is_valid }
import ./values { Values }

// A revision stands for one configuration, and is never used for another. While a batch is open,
// the configuration keeps that batch's starting values, and `values_on_board` has the present ones.
pub data Spacecraft { revision: Int, configuration: Configuration }

pub fn Spacecraft.revise(edit self, take configuration: Configuration) {
  if @configuration.is_same_as(configuration) { return }
  @configuration = configuration
  @revision += 1
}

pub data BatchIndexes {
  spacecraft: store.Index<Text>,
  undecided_by: store.Index<Text>,
  open_on: store.Index<Text>,
}

pub BatchIndexes is store.Indexes<Text, Batch> {
  fn add_keys(edit self, _id: Text, batch: Batch) {
    @spacecraft.add(batch.submission.spacecraft)
    if batch.status is :undecided { @undecided_by.add(batch.submission.submitted.by) }
    if batch.status is :approved(_) { @open_on.add_unique(batch.submission.spacecraft) }
  }
}

pub type State {
  pub spacecraft: store.Table<Text, Spacecraft> = store.Table(),  // by name
  pub batches: store.Table<Text, Batch, store.InMemory, BatchIndexes> = store.Table(),
}

pub State is store.Tables

pub fn State.spacecraft_of(self, batch: Batch) -> Spacecraft {
  @spacecraft.get(batch.submission.spacecraft) else panic("a spacecraft is never removed")
}

// The spacecraft's open batch, with its id.
pub fn State.open_batch(self, spacecraft: Str) -> (Text, Batch)? {
  @batches.find(it => it.open_on, spacecraft)
}

// Fails with 404 or 409 unless the batch is open.
pub fn State.open_batch_by_id(self, id: Str) -> (Batch, Release) {
  batch = error.found(@batches.get(id))
  :approved(release) = batch.status
    else fail error.conflict("the batch isn't approved, or has been closed", code: "not_open")
  (batch, release)
}

pub fn State.values_on_board(self, name: Str, craft: Spacecraft) -> Values {
  proved require identical(@spacecraft.row(name), some(craft))
  claim if is_valid(self) { craft.configuration.allows(SpecMap.of(result)) }

  start = craft.configuration.values
  (_, batch) = @open_batch(name) else return start
  :approved(release) = batch.status else panic("an open batch is approved")
  values = batch.sequence().values_at(start, release.stopping_point)
  proof same_values_are_judged_alike(
    craft.configuration,
    SpecMap.of(values),
    sequence.after(SpecMap.of(start), batch.sequence().uploads[..release.stopping_point]),
  )
  values
}

pub fn State.refuse_if_open(self, spacecraft: Str) {
  if @batches.count_by(it => it.open_on, spacecraft) > 0 {
    fail error.conflict("the spacecraft has an open batch, so close that first", code: "batch_open")
  }
}

pub const database = saved_state.Database<State>.new()

pub State is saved_state.Stored {
  keeps_members = true

  fn rules(before: State, after: State, edit tx: Tx) {
    // A new table won't compile until it's listed here.
    State { spacecraft: _, batches: _ } = after

    only_board_changes_spacecraft(before, after, edit tx)
    changes_make_new_revisions(before, after, edit tx)
    submissions_never_change(before, after, edit tx)
    statuses_move_in_order(before, after, edit tx)
    removals_spare_sequences_and_decisions(before, after, edit tx)
    approvals_are_never_stale(before, after, edit tx)
    open_batches_freeze_spacecraft(before, after, edit tx)
    closes_save_stopping_point(before, after, edit tx)
    closes_save_no_temporary(before, after, edit tx)
    quotas_are_kept(before, after, edit tx)

    // Unlike the rules above, this one is only proved, and costs nothing as the server runs.
    if not tx.skips_proof {
      proved require if is_valid(before) { is_valid(after) }
    }
  }
}

// Each rule is tested at every write. It's `inline` so that its `proved require` is left to each
// change that the server can make.

// Whoever can revise a spacecraft can remove its rules.
inline fn only_board_changes_spacecraft(before: State, after: State, edit tx: Tx) {
  holds = after.spacecraft.all_changes(before.spacecraft, (_, _, _) => tx.role >= Role.board.level)
  kept = tx.keeps_rule("only the board declares or changes a spacecraft", holds)
  proved require kept
}

inline fn changes_make_new_revisions(before: State, after: State, edit tx: Tx) {
  holds = after.spacecraft.all_changes(before.spacecraft, (_, was, now) => {
    old_craft = was else return true
    craft = now else return false
    craft.revision > old_craft.revision
      or (craft.revision == old_craft.revision and craft.configuration == old_craft.configuration)
  })

  kept = tx.keeps_rule("a configuration never changes without a new revision", holds)
  proved require kept
}

inline fn submissions_never_change(before: State, after: State, edit tx: Tx) {
  holds = after.batches.all_changes(before.batches, (_, was, now) => match (was, now) {
    (some(old_batch), some(batch)) => batch.submission == old_batch.submission
    else => true
  })

  kept = tx.keeps_rule("a batch's values and sequence never change", holds)
  proved require kept
}

inline fn statuses_move_in_order(before: State, after: State, edit tx: Tx) {
  holds = after.batches.all_changes(before.batches, (_, was, now) => may_change(was, now, tx))
  kept = tx.keeps_rule("a batch only moves on in order, and by those who may move it", holds)
  proved require kept
}

// `may_change` implies this today. It's stated apart on purpose, as the harm that must never
// happen, so that loosening that function can't let a batch be lost.
inline fn removals_spare_sequences_and_decisions(before: State, after: State, edit tx: Tx) {
  holds = after.batches.all_changes(before.batches, (_, was, now) => match (was, now) {
    (some(Batch { submission, status, .. }), none) => status is :undecided
      and (submission.plan is :blocked(_) or submission.submitted.by == tx.user_id)
    else => true
  })

  kept = tx.keeps_rule(
    "a decided batch is never removed, and one with a sequence only by its author",
    holds,
  )
  proved require kept
}

inline fn approvals_are_never_stale(before: State, after: State, edit tx: Tx) {
  holds = after.batches.all_changes(before.batches, (_, was, now) => match now {
    some(Batch { submission, status: :approved(_), .. }) if was?.status is not some(:approved(_)) =>
      after.spacecraft.get(submission.spacecraft)?.revision == submission.revision
    else => true
  })

  kept = tx.keeps_rule("a batch is only approved for the revision that it was planned for", holds)
  proved require kept
}

inline fn open_batches_freeze_spacecraft(before: State, after: State, edit tx: Tx) {
  holds = after.spacecraft.all_changes(before.spacecraft, (name, was, now) => {
    was is none or was == now or after.batches.count_by(it => it.open_on, name) == 0
  })

  kept = tx.keeps_rule("a spacecraft doesn't change while it has an open batch", holds)
  proved require kept
}

inline fn closes_save_stopping_point(before: State, after: State, edit tx: Tx) {
  holds = after.batches.all_changes(before.batches, (_, was, now) => match now {
    some(Batch { submission, status: :closed(release, _), .. })
        if was?.status is some(:approved(_)) => {
      old_craft = before.spacecraft.get(submission.spacecraft) else return false
      craft = after.spacecraft.get(submission.spacecraft) else return false
      :found(sequence) = submission.plan else return false
      craft.is_left_by(old_craft, sequence, release.stopping_point)
    }
    else => true
  })

  kept = tx.keeps_rule(
    "closing a batch saves the values at its stopping point, and keeps the rules and the limit",
    holds,
  )
  proved require kept
}

inline fn closes_save_no_temporary(before: State, after: State, edit tx: Tx) {
  holds = after.batches.all_changes(before.batches, (_, was, now) => match now {
    some(Batch { submission, status: :closed(_, _), keep_temporary: false })
        if was?.status is some(:approved(_)) => {
      craft = after.spacecraft.get(submission.spacecraft) else return false
      submission.via.all((name, temporary) => {
        not (craft.configuration.values.get(name) is some(value) and temporary.has(value))
      })
    }
    else => true
  })

  kept = tx.keeps_rule("closing a batch saves no temporary value, unless the board says to", holds)
  proved require kept
}

// No route tests these, so they aren't proved. A write that breaks one gets 409 with its message.
fn quotas_are_kept(before: State, after: State, edit tx: Tx) {
  undecided = after.batches.count_by(it => it.undecided_by, tx.user_id)
  tx.guard_rule(
    "a member has at most 1,000 undecided batches",
    undecided <= 1_000,
    message: "You have too many undecided batches. Withdraw some.",
  )

  within_quota =
    after.spacecraft.size() <= 1_000 or after.spacecraft.size() <= before.spacecraft.size()
  tx.guard_rule(
    "there are at most 1,000 spacecraft",
    within_quota,
    message: "There are too many spacecraft.",
  )
}

// Whether the change's member may take a batch from one status to another. None is no batch. Each
// decision has to be signed by the member who makes it.
fn may_change(was: Batch?, now: Batch?, tx: Tx) -> Bool {
  batch = (now else was) else return true
  is_author = batch.submission.submitted.by == tx.user_id
  is_board = tx.role >= Role.board.level
  may_decide = is_board and not batch.is_blocked()
  match (was?.status, now?.status) {
    (none, some(:undecided)) => is_author
    (some(:undecided), none) => is_author or (is_board and batch.is_blocked())
    (some(:undecided), some(:rejected(rejection))) =>
      may_decide and rejection.rejected.by == tx.user_id
    (some(:undecided), some(:approved(release))) => may_decide
      and not is_author
      and release.approved.by == tx.user_id
      and release.stopping_point == 0
    (some(:approved(earlier)), some(:approved(release))) => release.approved == earlier.approved
    (some(:approved(earlier)), some(:closed(release, closed))) =>
      may_decide and closed.by == tx.user_id and release == earlier
    (old_status, new_status) => old_status == new_status
  }
}

// Whether this is the revision that follows `start`, once a sequence has stopped at `point`.
fn Spacecraft.is_left_by(self, start: Spacecraft, sequence: Sequence, point: Size) -> Bool {
  @revision > start.revision
    and @configuration.upload_limit == start.configuration.upload_limit
    and @configuration.rules == start.configuration.rules
    and point <= sequence.uploads.size
    and @configuration.values == sequence.values_at(start.configuration.values, point)
}
