import tasks
import server/db
import server/scenarios { kill, start, wait }
import server/test_db
import ./calls { is_signed_in, signed_in }
import ./scenes { with_server }

with scenarios, db.Db = test_db.of_scene()

// Holds up whoever looks for the admin, and then cuts their connection.
fn cut_off_search_for_admin() {
  db.transaction_no_retry(tx => {
    _ = tx.execute_and_count("lock table st_added_admin")
    wait(2s)
    expect tx.execute_all<Bool>("""
      select pg_terminate_backend(pid) from pg_locks
      where relation = 'st_added_admin'::regclass and not granted
        and database = (select oid from pg_database where datname = current_database())
      """)
      == [true]
  })
}

test "the server starts, even if it loses a connection as it looks for its admin" {
  with_server(() => {
    kill()
    _ = tasks.all(cut_off_search_for_admin, () => {
      wait(500ms)
      start([])
    })

    expect is_signed_in(signed_in("admin"))
  })
}
