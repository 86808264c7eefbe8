// Holding the server up, so that something can happen partway through a request or a job.
import tasks
import server/db { Tx }
import server/scenarios { Reply, TestClient, wait }
import ./calls { send_file }
import ./samples { three_models }

with scenarios

pub fn stay_open(edit tx: Tx, time: Duration) {
  for _ in 0..time.seconds() {
    wait(1s)
    _ = tx.one<Int>("select 1")  // An idle transaction would be ended.
  }
}

// For this long, a submission waits when it has its verdict and comes to insert its row.
pub fn stall_submissions(time: Duration) {
  _ = db.execute("""
    create function stall() returns trigger language plpgsql
    as 'begin perform pg_advisory_xact_lock(0); return new; end'
    """)
  _ = db.execute(
    "create trigger stall before insert on model for each row execute function stall()"
  )
  db.transaction_no_retry(tx => {
    _ = tx.execute_one<Text>("select pg_advisory_xact_lock(0)::text")
    wait(time)
  })
}

// For this long, an import waits when it has inserted t1 and comes to t2.
fn stall_second_model(time: Duration) {
  _ = db.execute("""
    create function stall() returns trigger language plpgsql
    as 'begin perform pg_advisory_xact_lock(0); return new; end'
    """)
  _ = db.execute("""
    create trigger stall before insert on model
    for each row when (new.transcript = 't2') execute function stall()
    """)
  db.transaction_no_retry(tx => {
    _ = tx.execute_one<Text>("select pg_advisory_xact_lock(0)::text")
    stay_open(edit tx, time)
  })
}

// Returns the reply to an import of `three_models` that's held up partway, while `meanwhile` runs.
pub fn stalled_import(member: TestClient, project: Str, meanwhile: concurrent fn()) -> Reply {
  (_, reply, _) = tasks.all(
    () => stall_second_model(5s),
    () => {
      wait(500ms)
      send_file(member, project, three_models())
    },
    () => {
      wait(1s)
      meanwhile()
    },
  )

  reply
}
