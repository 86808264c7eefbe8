import server/scenarios
import server/test_db
import ./scenes { with_server }

with scenarios, db.Db = test_db.of_scene()

fn held_keys(edit tx: Tx) -> List<Int> {
  tx.all<Int>("""
    select (classid::bigint << 32) | objid::bigint from pg_locks
    where locktype = 'advisory' and pid = pg_backend_pid()
    """)
}

// If this fails, a copy of this build wouldn't wait for a copy of an earlier one.
test "each lock's key has the value that it has always had" {
  with_server(() => {
    expected = db.all<Int>("""
      values (hashtextextended('cy in p', 0)), (hashtextextended('di in p', 0)),
        (hashtextextended('cy', 0)), (hashtext('publicchr1'))
      """)
    held = db.read_committed(tx => {
      share_seat(edit tx, "p", "cy")
      take_seat(edit tx, "p", "di")
      _ = try_import_turn(edit tx, "cy")
      take_upload_turn(edit tx, "chr1")
      held_keys(edit tx)
    })

    expect held.sorted() == expected.sorted()
  })
}
