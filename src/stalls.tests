// Holding the server up, so that something can happen partway through a request or a job. A stall
// is a transaction of the test's own, which stays open with a lock that the server needs.
import sql
import tasks
import server/db
import server/scenarios { Reply, TestClient, wait }
import ./calls { send_file }
import ./samples { three_models }

// What is held up.
pub type Stall =
  | inserting_model  // It has its verdict by then.
  | inserting_t2     // An import of `three_models` has inserted t1 by then.
  | inserting_version_three
  | committing_version_three
  | reading_references  // No model can be checked.
  | saving_rechecks     // A batch can still be checked.
  | losing_rechecks     // The same, but a save that waited is sent again, so a dead copy's is lost.
  | withdrawing_chr1    // The withdrawal fails in the end.

// Nothing can lock a row that isn't there yet. So an insert is held up by a trigger, which waits
// for advisory lock 0. The server has no use of its own for that lock. This adds the trigger, and
// returns the statement that takes the lock.
fn by_trigger(create_trigger: sql.Statement) -> sql.Statement {
  _ = db.execute("""
    create function stall() returns trigger language plpgsql
    as 'begin perform pg_advisory_xact_lock(0); return new; end'
    """)
  _ = db.execute(create_trigger)
  "select pg_advisory_xact_lock(0)"
}

// Returns the statement that takes this stall's lock.
fn Stall.prepare(self) -> sql.Statement {
  match self {
    :inserting_model => by_trigger(
      "create trigger stall before insert on model for each row execute function stall()"
    )
    :inserting_t2 => by_trigger("""
      create trigger stall before insert on model
      for each row when (new.transcript = 't2') execute function stall()
      """)
    :inserting_version_three => by_trigger("""
      create trigger stall before insert on reference
      for each row when (new.version = 3) execute function stall()
      """)
    :committing_version_three => by_trigger("""
      create constraint trigger stall after insert on reference initially deferred
      for each row when (new.version = 3) execute function stall()
      """)
    :reading_references => "lock table reference"
    :saving_rechecks => "select id from model for update"
    // Unlike a plain lock, this would lose a conflict with a submission that's made meanwhile.
    :losing_rechecks => "update model set recheck = recheck"
    :withdrawing_chr1 => "delete from reference where name = 'chr1'"
  }
}

// Returns once the time is up, which has to be whole seconds.
pub fn hold_up(stall: Stall, time: Duration) {
  take_lock = stall.prepare()
  db.transaction_no_retry(tx => {
    _ = tx.execute_and_count(take_lock)
    for _ in 0..time.seconds() {
      wait(1s)
      _ = tx.one<Int>("select 1")  // An idle transaction would be ended.
    }

    if stall is :withdrawing_chr1 { tx.rollback() }
  })
}

// Sends a request once the stall has begun, and runs `meanwhile` once the request has come to it.
pub fn send_stalled(
  stall: Stall,
  time: Duration,
  send: concurrent fn() -> Reply,
  meanwhile: fn(),
) -> Reply {
  (_, reply, _) = tasks.all(
    () => {
      wait(1s)
      meanwhile()
    },
    () => {
      wait(500ms)
      send()
    },
    () => hold_up(stall, time),
  )

  reply
}

// Returns the reply to an import of `three_models` that's held up partway, while `meanwhile` runs.
pub fn stalled_import(member: TestClient, project: Str, meanwhile: fn()) -> Reply {
  send_stalled(:inserting_t2, 5s, () => send_file(member, project, three_models()), meanwhile)
}
