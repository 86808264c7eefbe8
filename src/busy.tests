// Taking access away while imports are running. The database is far away, so that a small file
// takes as long as a large one would on a nearer database.
import tasks
import server/db
import server/scenarios { Reply, TestClient, set_peer, wait }
import server/test_db
import ./access { Role }
import ./calls {
  give_role, is_signed_in, joined, member_names, new_project, recruited, send_file, send_model,
  signed_in,
}
import ./samples { file_of }
import ./scenes { count_saved, on_second, start_second_copy, with_references }
import ./stalls { send_stalled, stalled_import }

with scenarios, db.Db = test_db.of_scene()

const models_per_file = 80

fn long_file(name: Str) -> Text {
  file_of(List.filled_by(models_per_file, i => "chr1 . CDS 3 5 . + 0 ID={name}.{i};Name={name}"))
}

fn move_database_away() { set_peer("sql", :slow(100ms)) }

// By then a lone import has been checked, which takes a round trip for each model, and is saving.
const when_saving = 9500ms

fn answered_within(limit: Duration, send: fn() -> Reply) -> Int {
  began_at = Clock.now()
  reply = send()
  expect Clock.now() - began_at < limit
  reply.status()
}

test "a sign-in that's importing is ended within 10 s" {
  with_references((ann, project) => {
    (cy, lab) = (recruited(ann, project, "cy", :annotator), signed_in("cy"))
    move_database_away()
    (late, saved) = tasks.all(
      () => send_file(lab, project, long_file("a")),
      () => {
        wait(each(1s, when_saving))
        expect answered_within(10s, () => cy.delete("/sessions/others")) == 204
        count_saved()
      },
    )

    expect late.status() == if saved == 0 { 401 } else { 200 }
    expect count_saved() == saved and not is_signed_in(lab) and is_signed_in(cy)
  })
}

test "a member is removed within 10 s, whoever is importing" {
  with_references((ann, project) => {
    (cy, _) = (recruited(ann, project, "cy", :annotator), recruited(ann, project, "bo", :annotator))
    leaver = each("cy", "bo")
    move_database_away()
    (late, saved) = tasks.all(
      () => send_file(cy, project, long_file("a")),
      () => {
        wait(each(1s, when_saving))
        expect answered_within(10s, () => ann.delete("{project}/members/{leaver}")) == 204
        count_saved()
      },
    )

    is_refused = leaver == "cy" and saved == 0
    expect (late.status(), count_saved())
      == if is_refused { (404, 0) } else { (200, models_per_file) }
  })
}

test "an import goes on if its sender's role is changed" {
  with_references((ann, project) => {
    cy = recruited(ann, project, "cy", :annotator)
    move_database_away()
    (late, _) = tasks.all(
      () => send_file(cy, project, long_file("a")),
      () => {
        wait(each(1s, when_saving))
        expect answered_within(10s, () => give_role(ann, project, "cy", :curator)) == 204
      },
    )

    expect late.status() == 200 and count_saved() == models_per_file
  })
}

// Someone with a project of their own searches and submits, and each takes under a second.
fn expect_served(outsider: TestClient, own_project: Str) {
  expect answered_within(1s, () => outsider.get("/models")) == 200
  expect answered_within(1s, () => send_model(outsider, own_project)) == 201
}

test "an outsider doesn't wait while 20 people are added during an import" {
  with_references((ann, project) => {
    (cy, di) = (recruited(ann, project, "cy", :annotator), joined("di"))
    own_project = new_project(di, "Oats")
    for i in 0..20 { _ = joined("student{i}") }
    set_peer("sql", :slow(4ms))

    reply = stalled_import(cy, project, () => {
      _ = tasks.all(
        () => tasks.map_index(20, i => {
          expect give_role(ann, project, "student{i}", :annotator).status() == 204
        }),
        () => {
          wait(200ms)
          expect_served(di, own_project)
        },
      )
    })

    expect reply.status() == 200 and member_names(ann, project).size == 22
  })
}

// ## Any imports, and any way of taking access away

// cy has two sign-ins, of which `lab` is the one that she has left.
type Sender = lab | cy | bo
data Import { sender: Sender, is_on_second: Bool, is_to_oats: Bool }
type Imports = List<Import> where 1 <= it.size <= 8

// The last two are about cy's membership of the first project.
type Change = end_others | sign_out | new_password | remove | promote
type Tenths = Int where 0 <= it <= 140

// Returns the status that an import gets if the change cuts it off, or none if it has to succeed.
fn Import.refusal(self, change: Change) -> Int? {
  match change {
    :end_others | :sign_out => if @sender is :lab { 401 } else { none }
    :new_password => if @sender is not :bo { 401 } else { none }
    :remove => if @sender is not :bo and not @is_to_oats { 404 } else { none }
    :promote => none
  }
}

fn count_saved_from(number: Int) -> Int {
  test_db.rows("select gene from model").count(found => found[0] == some("file{number}"))
}

test "no import holds off a change of access, and one that's cut off saves nothing after it" (
  imports: Imports,
  change: Change,
  delay: Tenths,
) {
  set_time_limit(5m)
  with_references((ann, wheat) => {
    (oats, _) = (new_project(ann, "Oats"), start_second_copy())
    (cy, bo) = (recruited(ann, wheat, "cy", :annotator), recruited(ann, wheat, "bo", :annotator))
    for name in ["cy", "bo"] {
      expect give_role(ann, oats, name, :annotator).status() == 204
    }

    senders = [signed_in("cy"), cy, bo].map(client => client.with_timeout(10m))
    move_database_away()

    (statuses, saved_by_then) = tasks.all(
      () => tasks.map_index(imports.size, i => {
        sender = senders[Int(imports[i].sender)]
        client = if imports[i].is_on_second { on_second(sender) } else { sender }
        send_file(client, if imports[i].is_to_oats { oats } else { wheat }, long_file("file{i}"))
          .status()
      }),
      () => {
        wait(100ms * delay)
        status = answered_within(10s, () => match change {
          :end_others => cy.delete("/sessions/others")
          :sign_out => senders[0].delete("/sessions/current")
          :new_password =>
            cy.put("/password", `{"old_password":"password of cy","password":"a better secret"}`)
          :remove => ann.delete("{wheat}/members/cy")
          :promote => give_role(ann, wheat, "cy", :curator)
        })

        expect status == if change is :new_password { 200 } else { 204 }
        List.filled_by(imports.size, count_saved_from)
      },
    )

    for i, sent in imports {
      expected = match sent.refusal(change) {
        some(status) if saved_by_then[i] == 0 => (status, 0)
        else => (200, models_per_file)
      }

      expect (statuses[i], count_saved_from(i)) == expected
    }
  })
}

test "an import that's waiting for a withdrawal holds off nothing" {
  with_references((ann, project) => {
    (cy, lab) = (recruited(ann, project, "cy", :annotator), signed_in("cy"))
    late = send_stalled(
      :withdrawing_chr1,
      5s,
      () => send_file(cy, project),
      () => {
        expect answered_within(1s, () => lab.delete("/sessions/current")) == 204
        expect answered_within(1s, () => give_role(ann, project, "cy", :curator)) == 204
      },
    )

    expect late.status() == 200 and count_saved() == 2
  })
}

test "an outsider doesn't wait, however many changes to members are sent, and to whose" {
  with_references((ann, project) => {
    (cy, di) = (recruited(ann, project, "cy", :annotator), joined("di"))
    curators = [ann, recruited(ann, project, "bo", :curator)]
    own_project = new_project(di, "Oats")
    set_peer("sql", :slow(4ms))

    reply = stalled_import(cy, project, () => {
      _ = tasks.all(
        () => tasks.map_index(100, i => {
          expect give_role(curators[i % 2], project, "cy", Role.all[i % 2]).status() == 204
        }),
        () => for _ in 0..6 {
          expect_served(di, own_project)
          wait(1s)
        },
      )
    })

    expect reply.status() == 200 and count_saved() == 9
  })
}

test "a submission that's under way isn't saved after its sender is removed" {
  with_references((ann, project) => {
    cy = recruited(ann, project, "cy", :annotator)
    late = send_stalled(
      :inserting_model,
      2s,
      () => send_model(cy, project),
      () => {
        expect answered_within(500ms, () => ann.delete("{project}/members/cy")) == 204
      },
    )

    expect late.status() == 404 and count_saved() == 0
  })
}
