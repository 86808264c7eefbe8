// Taking access away while imports are running. The database is far away, so that a small file
// takes as long as a large one would on a nearer database.
import tasks
import server/scenarios { Reply, TestClient, set_peer, wait }
import ./gff3 { file_of }
import ./imports { count_saved, send_file, stalled_import, with_references }
import ./models { send_model }
import ./people { joined }
import ./projects { give_role, member_names, new_project, recruited }
import ./sessions { is_signed_in, signed_in }

with scenarios

const models_per_file = 80

fn long_file(name: Str) -> Text {
  file_of(List.filled_by(models_per_file, i => "chr1 . CDS 3 5 . + 0 ID={name}.{i};Name={name}"))
}

fn move_database_away() { set_peer("sql", :slow(100ms)) }

// By then a lone import has been checked, which takes a round trip for each model, and is saving.
const when_saving = 9500ms

fn answered_within(limit: Duration, send: fn() -> Reply) -> Int {
  began_at = Clock.now()
  reply = send()
  expect Clock.now() - began_at < limit
  reply.status()
}

test "a sign-in that's importing is ended within 10 s" {
  with_references((ann, project) => {
    (cy, lab) = (recruited(ann, project, "cy", :annotator), signed_in("cy"))
    move_database_away()
    (late, saved) = tasks.all(
      () => send_file(lab, project, long_file("a")),
      () => {
        wait(each(1s, when_saving))
        expect answered_within(10s, () => cy.delete("/sessions/others")) == 204
        count_saved()
      },
    )

    expect late.status() == if saved == 0 { 401 } else { 200 }
    expect count_saved() == saved and not is_signed_in(lab) and is_signed_in(cy)
  })
}

test "a member is removed within 10 s, whoever is importing" {
  with_references((ann, project) => {
    (cy, _) = (recruited(ann, project, "cy", :annotator), recruited(ann, project, "bo", :annotator))
    leaver = each("cy", "bo")
    move_database_away()
    (late, saved) = tasks.all(
      () => send_file(cy, project, long_file("a")),
      () => {
        wait(each(1s, when_saving))
        expect answered_within(10s, () => ann.delete("{project}/members/{leaver}")) == 204
        count_saved()
      },
    )

    is_refused = leaver == "cy" and saved == 0
    expect (late.status(), count_saved())
      == if is_refused { (404, 0) } else { (200, models_per_file) }
  })
}

test "an import goes on if its sender's role is changed" {
  with_references((ann, project) => {
    cy = recruited(ann, project, "cy", :annotator)
    move_database_away()
    (late, _) = tasks.all(
      () => send_file(cy, project, long_file("a")),
      () => {
        wait(each(1s, when_saving))
        expect answered_within(10s, () => give_role(ann, project, "cy", :curator)) == 204
      },
    )

    expect late.status() == 200 and count_saved() == models_per_file
  })
}

// Someone with a project of their own searches and submits, and each takes under a second.
fn expect_served(outsider: TestClient, own_project: Str) {
  expect answered_within(1s, () => outsider.get("/models")) == 200
  expect answered_within(1s, () => send_model(outsider, own_project)) == 201
}

test "an outsider doesn't wait while 20 people are added during an import" {
  with_references((ann, project) => {
    (cy, di) = (recruited(ann, project, "cy", :annotator), joined("di"))
    own_project = new_project(di, "Oats")
    for i in 0..20 { _ = joined("student{i}") }
    set_peer("sql", :slow(4ms))

    reply = stalled_import(cy, project, () => {
      _ = tasks.all(
        () => tasks.map_index(20, i => {
          expect give_role(ann, project, "student{i}", :annotator).status() == 204
        }),
        () => {
          wait(200ms)
          expect_served(di, own_project)
        },
      )
    })

    expect reply.status() == 200 and member_names(ann, project).size == 22
  })
}
