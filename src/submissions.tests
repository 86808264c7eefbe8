import server/row
import server/scenarios
import server/test_db
import ./calls { joined, new_project, publish, recruited, send_model }
import ./samples { broken, exons_on, two_exons }
import ./scenes { with_project }
import ./transcript { Strand }

with scenarios, db.Db = test_db.of_scene()

test "a sound model is accepted, and reads back in order along its strand" {
  with_project((ann, project) => {
    sent = send_model(ann, project, two_exons().reversed())
    expect sent.status() == 201 and sent.text_at("status") == "accepted"
    expect sent.text_at("annotator") == "ann"
    expect sent.json_at("exons")
      == `[{"start":3,"end":6,"strand":"+","phase":0},{"start":11,"end":15,"strand":"+","phase":1}]`
    expect ann.get("/models/{sent.int_at("id")}").body == sent.body
  })
}

test "a rejected model is kept, and names its exon" {
  with_project((ann, project) => {
    kept = ann.get("/models/{send_model(ann, project, two_exons(2)).int_at("id")}")
    expect kept.text_at("status") == "rejected" and kept.text_at("rejection.kind") == "wrong_phase"
    expect kept.int_at("rejection.exon") == 2 and kept.int_at("rejection.start") == 11
  })
}

test "a model is checked against the version that it names, and not the newest" {
  with_project((ann, project) => {
    publish("chr1", 2, broken)
    publish("chr2", 1, broken)
    expect send_model(ann, project, version: 1).text_at("status") == "accepted"
    expect send_model(ann, project, version: 2).text_at("rejection.kind") == "early_stop"
    expect send_model(ann, project, reference: "chr2").text_at("status") == "rejected"
    expect send_model(ann, project, version: 3).text_at("code") == "no_reference"
  })
}

test "a model may reach its reference's last base, and no further" {
  with_project((ann, project) => {
    strand = each(Strand.all)
    expect send_model(ann, project, exons_on(strand, [(15, 17, 0)])).text_at("status") == "accepted"
    for start in [16, 1_999_999_998] {
      outside = send_model(ann, project, exons_on(strand, [(start, start + 2, 0)]))
      expect outside.text_at("rejection.kind") == "outside_reference"
    }
  })
}

test "exons that don't make one coding sequence are refused, and nothing is saved" {
  with_project((ann, project) => {
    expect send_model(ann, project, []).status() == 400
    expect send_model(ann, project, two_exons() + exons_on(:reverse, [(1, 1, 0)])).status() == 400
    expect send_model(ann, project, two_exons() + two_exons()).contains("overlap at position 3")
    expect send_model(ann, project, exons_on(:forward, [(1, 1_000_001, 0)])).status() == 400
    expect test_db.rows("select id from model").is_empty()
  })
}

test "a model is shown only to its annotator and its curators, while they're in its project" {
  with_project((ann, project) => {
    cy = recruited(ann, project, "cy", :annotator)
    (bo, outsider) = (recruited(ann, project, "bo", :annotator), joined("out"))
    _ = new_project(outsider)
    expect send_model(outsider, project).status() == 404

    path = "/models/{send_model(cy, project).int_at("id")}"
    expect [cy, ann, bo, outsider].map(client => client.get(path).status()) == [200, 200, 404, 404]
    expect ann.delete("{project}/members/cy").status() == 204
    expect [cy, ann].map(client => client.get(path).status()) == [404, 200]
    expect send_model(cy, project).status() == 404
  })
}

test "a retry doesn't submit twice, even if a reply is lost" {
  with_project((ann, project) => {
    keyed = ann.with_header("idempotency-key", "k")
    _ = simulate(only: [:lost_reply], () => send_model(keyed, project))
    expect send_model(keyed, project).status() == 201
    expect test_db.rows("select id from model").size == 1
  })
}

fn owner_named(name: Str) -> auth.Owner {
  test_db.owner(row.required(db.one<Text>("select id from {access.names()} where name = {name}")))
}

test "a model that a faulty query found for the wrong person isn't shown" {
  with_project((ann, project) => {
    cy = recruited(ann, project, "cy", :annotator)
    _ = recruited(ann, project, "bo", :annotator)
    _ = new_project(joined("out"))
    id = send_model(cy, project).int_at("id")

    author = owner_named("cy")
    found = row.required(db.snapshot(tx => find(edit tx, author, id)))
    for (name, may_look) in [("cy", true), ("ann", true), ("bo", false), ("out", false)] {
      me = owner_named(name)
      if may_look {
        expect db.snapshot(tx => confirm_visible(edit tx, me, [found.summary.value])) succeeds
      } else {
        expect db.snapshot(tx => confirm_visible(edit tx, me, [
          found.summary.value,
        ])) fails error.Error { status: 500, .. }
      }
    }
  })
}
