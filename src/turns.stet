// Who waits for whom. This has each limit on what a copy runs at once, and each advisory lock.
//
// Three other waits are for locks on rows:
// - A withdrawal and whatever saves a verdict on its version wait for each other. An import or a
//   recheck calls `references.hold`, and a submission's foreign key does the same.
// - A change to a project's members waits for any other, as the library admits its `Curator`.
// - Ending a sign-in waits for each of that person's transactions that may write and has begun. The
//   library sees to that too.
import error
import server/db { Tx }
import server/row
import server/slots

// ## On one copy
// A copy has 16 connections, unless SQL_POOL says otherwise, and whatever waits for a lock holds
// one as it does. So work that can be slow is rationed, and waits for its turn without one.
//
//     2  are kept by the library, for statements outside a transaction.
//     4  may be held by imports.
//     4  may be held by batches of rechecks.
//     6  are left for other requests. Changes of members hold at most one for each project.

const imports_at_once = 4
pub const recheck_batches_at_once = 4
const member_changes_at_once = 1

// A request that has waited this long for its turn gets 503.
const longest_wait = 5m

pub fn run_import<R>(work: fn() -> R fails error.Error) -> R {
  slots.run_when_free("imports", () => imports_at_once, longest_wait, work)
    else fail error.unavailable("too many imports are waiting")
}

pub fn run_member_change<R>(project: Str, work: fn() -> R fails error.Error) -> R {
  slots.run_when_free("members of {project}", () => member_changes_at_once, longest_wait, work)
    else fail error.unavailable("too many changes to these members are waiting")
}

// ## Across all copies
// Each of these locks is held until its transaction ends.
//
// Never change a key's value, even to hash them all alike. An old copy and a new one may share the
// database, and wouldn't wait for each other.
//
// A key is also seen by any other installation that has a schema in this database. That may well
// have a chr1 too, so a reference's key has the schema. The others don't need it, since accounts'
// and projects' ids are random.

fn seat_key(project: Str, who: Str) -> Text { "{who} in {project}" }

// Whatever saves a member's models shares their seat, and a change to their membership takes it
// alone. Advisory locks are granted in order, so whoever keeps saving can't hold off a change.
pub fn share_seat(edit tx: Tx, project: Str, who: Str) {
  tx.execute("select pg_advisory_xact_lock_shared(hashtextextended({seat_key(project, who)}, 0))")
}

pub fn take_seat(edit tx: Tx, project: Str, who: Str) {
  tx.execute("select pg_advisory_xact_lock(hashtextextended({seat_key(project, who)}, 0))")
}

// One person's imports take turns to save, so each sees what those before it saved. This returns
// false in place of waiting, since ending their sign-in would have to wait for the whole queue.
pub fn try_import_turn(edit tx: Tx, who: Str) -> Bool {
  row.required(tx.execute_one<Bool>("select pg_try_advisory_xact_lock(hashtextextended({who}, 0))"))
}

// A reference's uploads take turns to compare their versions and commit.
pub fn take_upload_turn(edit tx: Tx, reference: Str) {
  _ = tx.execute_one<Text>(
    "select pg_advisory_xact_lock(hashtext(current_schema() || {reference}))::text"
  )
}
