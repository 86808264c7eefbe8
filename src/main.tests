// Scenes run the real server beside an empty database, on a simulated network and clock. Each
// module's tests have the scenes for its routes.
import tasks
import server/db { Schema }
import server/scenarios { kill, start, wait }
import server/test_db
import ./sessions { is_signed_in, signed_in }

// The clock starts on 2027-03-01 at 09:00 UTC. That's 01:00 in this zone, an hour before the
// night's rechecks, so a scene needn't wait long for them.
pub const environment: [Str] = ["ADMIN_NAME=admin", "ADMIN_PASSWORD=password of admin", "TZ=PST8"]

pub fn with_server(scene: fn()) {
  test_db.run(main, database.Migrations.steps, settings: environment, scene)
}

// Holds up whoever looks for the admin, and then cuts their connection.
fn cut_off_search_for_admin() {
  with db.Pool = db.new_pool(), Db = test_db.of_scene() {
    db.transaction_no_retry(tx => {
      _ = tx.execute_and_count("lock table st_added_admin")
      wait(2s)
      expect tx.execute_all<Bool>("""
        select pg_terminate_backend(pid) from pg_locks
        where relation = 'st_added_admin'::regclass and not granted
          and database = (select oid from pg_database where datname = current_database())
        """)
        == [true]
    })
  }
}

test "the server starts, even if it loses a connection as it looks for its admin" with scenarios {
  with_server(() => {
    kill()
    _ = tasks.all(cut_off_search_for_admin, () => {
      wait(500ms)
      start([])
    })

    expect is_signed_in(signed_in("admin"))
  })
}
