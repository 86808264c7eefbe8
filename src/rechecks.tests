import tasks
import server/scenarios { TestClient, becomes_true, day, kill, start, wait }
import server/test_db
import ./calls {
  genes_found, listed, new_project, publish, send_model, send_withdrawal, signed_in, unpublish,
  upload,
}
import ./samples { broken, exons_on, intact }
import ./scenes { skip, start_second_copy, with_project }
import ./stalls { hold_up }

with scenarios, db.Db = test_db.of_scene()

fn count_behind(version: Int) -> Int {
  test_db.rows("select checked_version from model").count(found => found[0] != some("{version}"))
}

fn expect_rechecked(version: Int) { expect becomes_true(5m, () => count_behind(version) == 0) }

test "an update is rechecked at two at night, and no model's own status changes" {
  with_project((ann, project) => {
    publish("chr2", 1, broken)
    path = "/models/{send_model(ann, project, gene: "spoiled").int_at("id")}"
    _ = send_model(ann, new_project(ann, "Oats"), gene: "mended", reference: "chr2")
    publish("chr1", 2, broken)
    publish("chr2", 2, intact)

    skip(58m)
    wait(1m)
    expect count_behind(2) == 2
    expect_rechecked(2)

    spoiled = ann.get(path)
    expect spoiled.text_at("status") == "accepted" and spoiled.int_at("version") == 1
    expect spoiled.int_at("recheck.version") == 2 and spoiled.int_at("recheck.rejection.exon") == 2
    expect genes_found(ann, "status=accepted&recheck_error=early_stop") == ["spoiled"]
    expect genes_found(ann, "status=rejected&recheck_status=accepted") == ["mended"]
  })
}

test "a repeated submission's reply has nothing that was saved after the first" {
  with_project((ann, project) => {
    keyed = ann.with_header("idempotency-key", "k")
    first = send_model(keyed, project)
    publish("chr1", 2, broken)
    skip(1h)
    expect_rechecked(2)
    expect send_model(keyed, project).body == first.body
  })
}

test "a recheck uses the highest version, and leaves other models alone" {
  with_project((ann, project) => {
    publish("chr1", 3, "ggATGC")
    publish("chr1", 2, intact, "?older=true")
    publish("chr2", 3, intact)
    _ = send_model(ann, project, gene: "old")
    _ = send_model(ann, project, gene: "current", version: 3)
    _ = send_model(ann, project, gene: "elsewhere", reference: "chr2", version: 3)
    skip(1h)
    expect_rechecked(3)
    expect genes_found(ann, "recheck_error=outside_reference") == ["old"]
    expect test_db.rows("select id from model where recheck is not null").size == 1

    publish("chr1", 4, intact)
    publish("chr2", 4, intact)
    skip(day * 3)  // The server is down for some nights, and catches up when it starts.
    expect_rechecked(4)
    expect genes_found(ann, "recheck_status=accepted") == ["elsewhere", "current", "old"]
  })
}

test "an update below a mistyped version is refused, and one above it is rechecked" {
  with_project((ann, project) => {
    (admin, with_stop) = (signed_in("admin"), "ATGTAACCCTAA")
    for version in [1, 20] {
      expect upload(admin, "r", version, "ATGAAACCCTAA").status() == 201
    }

    sent = send_model(ann, project, exons_on(:forward, [(1, 12, 0)]), reference: "r")
    expect sent.text_at("status") == "accepted"
    path = "/models/{sent.int_at("id")}"

    refused = upload(admin, "r", 3, with_stop)
    expect refused.status() == 409
    expect refused.text_at("code") == "not_newest" and refused.text_at("error").contains("20")
    expect listed(ann) == [("chr1", 1), ("r", 1), ("r", 20)]

    expect upload(admin, "r", 3, with_stop, "?older=true").status() == 201
    again = ["", "?older=true"].map(query => upload(admin, "r", 3, with_stop, query))
    expect again.all(reply => reply.status() == 409 and reply.text_at("code") == "version_exists")
    skip(1h)
    expect_rechecked(20)
    expect ann.get(path).int_at("recheck.version") == 20
    expect ann.get(path).text_at("recheck.status") == "accepted"

    expect upload(admin, "r", 21, with_stop).status() == 201
    skip(day)
    expect_rechecked(21)
    spoiled = ann.get(path)
    expect spoiled.text_at("status") == "accepted" and spoiled.int_at("recheck.version") == 21
    expect spoiled.text_at("recheck.status") == "rejected"
    expect spoiled.text_at("recheck.rejection.kind") == "early_stop"
    expect spoiled.int_at("recheck.rejection.exon") == 1
  })
}

test "no model is missed, when many arrive during an update" {
  with_project((ann, project) => {
    _ = tasks.map_index(5, client => {
      if client == 0 { return publish("chr1", 2, broken) }
      for _ in 0..batch_size / 2 + 1 { expect send_model(ann, project).status() == 201 }
    })

    expect count_behind(2) > 2 * batch_size
    skip(1h)
    expect_rechecked(2)
  })
}

test "a recheck outlasts crashes and lost replies" {
  set_time_limit(5m)
  with_project((ann, project) => {
    _ = send_model(ann, project)
    publish("chr1", 2, broken)
    skip(59m + 50s)
    simulate(() => wait(30s))
    expect_rechecked(2)
    expect genes_found(ann, "status=accepted&recheck_status=rejected") == ["Ppd1"]
  })
}

test "an update isn't missed while an earlier batch is still being saved" {
  with_project((ann, project) => {
    _ = send_model(ann, project)
    publish("chr1", 2, broken)
    kill()
    wait(day + 59m + 50s)

    // The server catches up on last night just before this one begins.
    _ = tasks.all(
      () => hold_up(:losing_rechecks, 15s),
      () => {
        start([])
        wait(1s)
        publish("chr1", 3, intact)
      },
    )

    expect_rechecked(3)
  })
}

test "two copies recheck on the same night, and each model gets its own verdict" {
  with_project((ann, project) => {
    publish("chr2", 1, broken)
    for _ in 0..batch_size + 1 {
      expect send_model(ann, project).status() == 201
      expect send_model(ann, project, reference: "chr2").status() == 201
    }

    publish("chr1", 2, broken)
    publish("chr2", 2, intact)
    skip(59m + 50s)
    _ = start_second_copy()
    simulate(only: [], () => wait(20s))

    expect_rechecked(2)
    expect test_db.rows("""
      select distinct reference || ' ' || status || ' ' || (recheck ->> 'status') from model order by 1
      """)
      == [[some("chr1 accepted rejected")], [some("chr2 rejected accepted")]]
    expect test_db.rows("select id from st_jobs").is_empty()
  })
}

test "a copy finishes the batch that another died with" {
  with_project((ann, project) => {
    _ = send_model(ann, project)
    publish("chr1", 2, broken)
    kill()
    wait(1h)

    _ = tasks.all(
      () => hold_up(:losing_rechecks, 3s),
      () => {
        doomed = start_second_copy()
        wait(1s)
        expect test_db.rows("select status from st_jobs") == [[some("running")]]
        start([])
        doomed.signal(:kill)
      },
    )

    expect count_behind(2) == 1
    expect_rechecked(2)
  })
}

// Gives each of `count` new references a model, and then a newer version.
fn update_references(curator: TestClient, project: Str, count: Int) {
  for number in 0..count {
    name = "scaffold{number}"
    publish(name, 1, intact)
    expect send_model(curator, project, reference: name).status() == 201
    publish(name, 2, broken)
  }
}

test "nobody waits for slow rechecks, however many references were updated" {
  with_project((ann, project) => {
    update_references(ann, project, each(1, 20, 60))
    skip(59m + 50s)
    _ = tasks.all(
      () => hold_up(:saving_rechecks, 30s),
      () => {
        wait(22s)
        expect not test_db.rows("select id from st_jobs where status = 'running'").is_empty()

        began_at = Clock.now()
        sent = send_model(ann, project, gene: "late", reference: "scaffold0", version: 2)
        expect ann.get("/models/{sent.int_at("id")}").status() == 200
        expect genes_found(ann, "gene=late") == ["late"]
        expect signed_in("ann").delete("/sessions/others").status() == 204
        publish("chr2", 1, intact)
        expect Clock.now() - began_at < 1s
      },
    )

    expect_rechecked(2)
  })
}

test "a slow copy's verdict doesn't replace one on a newer version" {
  with_project((ann, project) => {
    _ = send_model(ann, project)
    publish("chr1", 2, broken)
    slow = db.snapshot(tx => check_batch(edit tx, "chr1"))
    publish("chr1", 3, intact)
    quick = db.snapshot(tx => check_batch(edit tx, "chr1"))
    for batch in [quick, slow] { db.transaction(tx => save_batch("chr1", edit tx, "", batch)) }

    expect count_behind(3) == 0 and genes_found(ann, "recheck_status=accepted") == ["Ppd1"]
  })
}

// ## Withdrawn versions

test "a withdrawal removes its version's rechecks, and the next night uses the correction" {
  with_project((ann, project) => {
    publish("chr2", 1, intact)
    sent = send_model(ann, project)
    _ = send_model(ann, project, gene: "elsewhere", reference: "chr2")
    for name in ["chr1", "chr2"] { publish(name, 20, intact) }
    skip(1h)
    expect_rechecked(20)

    unpublish("chr1", 20)
    path = "/models/{sent.int_at("id")}"
    expect ann.get(path).body == sent.body
    expect genes_found(ann, "recheck_status=accepted") == ["elsewhere"]

    correction = each(2, 20)
    publish("chr1", correction, broken)
    skip(day)
    expect becomes_true(5m, () => genes_found(ann, "recheck_error=early_stop") == ["Ppd1"])
    expect ann.get(path).int_at("recheck.version") == correction
  })
}

test "rechecks stay if another version is withdrawn, or their own is refused" {
  with_project((ann, project) => {
    path = "/models/{send_model(ann, project).int_at("id")}"
    for version in [2, 3] { publish("chr1", version, broken) }
    _ = send_model(ann, project, version: 3)
    skip(1h)
    expect_rechecked(3)
    rechecked = ann.get(path).body

    publish("chr1", 4, intact)
    for version in [2, 4] { unpublish("chr1", version) }
    expect send_withdrawal(signed_in("admin"), "chr1", 3).status() == 409
    expect ann.get(path).body == rechecked
  })
}

test "whatever fails, a version and its rechecks are withdrawn together or not at all" {
  set_time_limit(5m)
  with_project((ann, project) => {
    _ = send_model(ann, project)
    publish("chr1", 2, broken)
    batch = db.snapshot(tx => check_batch(edit tx, "chr1"))
    db.transaction(tx => save_batch("chr1", edit tx, "", batch))

    admin = signed_in("admin")
    reply = simulate(() => send_withdrawal(admin, "chr1", 2))
    is_stored = listed(ann).has(("chr1", 2))
    expect genes_found(ann, "recheck_status=rejected").size == if is_stored { 1 } else { 0 }
    if reply.end is :status(204) { expect not is_stored }
    expect genes_found(ann, "status=accepted") == ["Ppd1"]
  })
}

test "a batch is checked again if its version is withdrawn or replaced before it's saved" {
  with_project((ann, project) => {
    path = "/models/{send_model(ann, project).int_at("id")}"
    publish("chr1", 2, broken)
    publish("chr1", 20, intact)
    newest = each(2, 20)
    stale = db.snapshot(tx => check_batch(edit tx, "chr1"))
    unpublish("chr1", 20)
    if newest == 20 { publish("chr1", 20, broken) }
    db.transaction(tx => save_batch("chr1", edit tx, "", stale))

    expect_rechecked(newest)  // The night is still an hour away.
    expect ann.get(path).text_at("recheck.status") == "rejected"
  })
}

test "a withdrawal waits for a batch that's being saved, and removes its rechecks too" {
  with_project((ann, project) => {
    sent = send_model(ann, project)
    publish("chr1", 20, broken)
    skip(59m + 50s)
    _ = tasks.all(
      () => hold_up(:saving_rechecks, 30s),
      () => {
        wait(22s)
        expect test_db.rows("select status from st_jobs") == [[some("running")]]
        began_at = Clock.now()
        unpublish("chr1", 20)
        expect Clock.now() - began_at > 5s
      },
    )

    expect becomes_true(5m, () => test_db.rows("select id from st_jobs").is_empty())
    expect ann.get("/models/{sent.int_at("id")}").body == sent.body
  })
}
