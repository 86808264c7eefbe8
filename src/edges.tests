// Exact answers at the edges of the API, which a change could easily shift without meaning to.
import json
import server/scenarios { TestClient, anonymous, start }
import ./calls {
  genes_found, is_signed_in, joined, listed, names_in, new_project, publish, recruited, send_file,
  send_model, send_withdrawal, signed_in, try_password, upload,
}
import ./samples { exons_on, file_of }
import ./scenes { with_server }

with scenarios

const short_gene: Str = "ATGAAACCCTAA"

// Runs a scene in which ann curates a project, and cy is its annotator.
fn with_team(scene: fn(TestClient, TestClient, Str)) {
  with_server(() => {
    publish("chr1", 1, short_gene.repeat(10))
    ann = joined("ann")
    project = new_project(ann)
    scene(ann, recruited(ann, project, "cy", :annotator), project)
  })
}

test "overlapping exons have a code when they're imported, and none when they're submitted" {
  with_team((_, cy, project) => {
    submitted = send_model(cy, project, exons_on(:forward, [(1, 6, 0), (6, 11, 0)]))
    expect submitted.status() == 400
    expect submitted.text_at("error") == "Two exons overlap at position 6."
    expect not submitted.body.contains(`"code"`)

    file = file_of(["chr1 . CDS 1 6 . + 0 ID=t", "chr1 . CDS 6 11 . + 0 ID=t"])
    imported = send_file(cy, project, file)
    expect imported.status() == 400 and imported.text_at("code") == "bad_gff3"
    expect imported.text_at("error") == "Line 1: Two exons overlap at position 6."
  })
}

test "a change of members is refused for its caller, its size, its role or its method" {
  with_team((ann, cy, project) => {
    (path, body) = ("{project}/members/cy", `{"role":"annotator"}`)
    senders = [anonymous(), joined("di"), cy]
    expect senders.map(sender => sender.put(path, body).status()) == [401, 404, 403]
    expect [65_536, 65_537].map(size => ann.put(path, body.pad_end(size)).status()) == [204, 413]

    unknown = ann.put(path, `{"role":"owner"}`)
    expect unknown.status() == 400 and unknown.text_at("field") == "role"
    expect ann.get(path).status() == 405
  })
}

test "a submission, an upload and a withdrawal ignore dry_run, and act" {
  with_team((ann, cy, project) => {
    model = json.object().put("gene", "Ppd1").put("reference", "chr1").put("version", 1)
    body = model.put("exons", exons_on(:forward, [(1, 12, 0)])).finish()
    expect cy.post("{project}/models?dry_run=true", body).status() == 201
    expect genes_found(ann) == ["Ppd1"]

    admin = signed_in("admin")
    expect upload(admin, "chr1", 2, short_gene, "?dry_run=true").status() == 201
    expect listed(admin) == [("chr1", 1), ("chr1", 2)]
    expect admin.delete("/references/chr1/2?dry_run=true").status() == 204
    expect listed(admin) == [("chr1", 1)]
  })
}

test "a resumed upload is the whole sequence, and a repeated withdrawal takes its correction" {
  with_team((_, _, _) => {
    admin = signed_in("admin")
    tail = upload(admin.with_header("content-range", "bytes 7-11/12"), "chr1", 2, "CCTAA")
    expect tail.status() == 201 and tail.int_at("length") == 5

    keyed = admin.with_header("idempotency-key", "k")
    expect send_withdrawal(keyed, "chr1", 2).status() == 204
    publish("chr1", 2, short_gene)
    expect send_withdrawal(keyed, "chr1", 2).status() == 204
    expect listed(admin) == [("chr1", 1)]
  })
}

test "a line of type SO:0000316 isn't read as a CDS" {
  with_team((_, cy, project) => {
    lines: List<Text> = ["chr1 . CDS 1 6 . + 0 ID=t", "chr1 . SO:0000316 13 24 . + 0 ID=t"]
    both = send_file(cy, project, file_of(lines))
    expect both.status() == 200 and both.int_at("models.size") == 1
    expect both.int_at("accepted") == 1 and both.text_at("models.0.transcript") == "t"
    expect cy.get("/models/{both.int_at("models.0.id")}").json_at("exons")
      == `[{"start":1,"end":6,"strand":"+","phase":0}]`

    alone = send_file(cy, project, file_of(lines[1..]))
    expect alone.status() == 400 and alone.text_at("code") == "bad_gff3"
    expect alone.text_at("error") == "The file has no CDS."
  })
}

// Expects a list to come in just these two pages, with a limit of two.
fn expect_pages(client: TestClient, path: Str, first: [Text], second: [Text]) {
  page = client.get("{path}?limit=2")
  expect names_in(page) == first

  last = client.get("{path}?limit=2&after={page.text_at("next")}")
  expect names_in(last) == second and not last.body.contains(`"next"`)
}

test "members and projects come in pages, in order of their names" {
  with_team((ann, cy, project) => {
    _ = recruited(ann, project, "di", :annotator)
    expect_pages(cy, "{project}/members", ["ann", "cy"], ["di"])

    bo = joined("bo")
    for name in ["Wheat", "Oats", "Rice"] { _ = new_project(bo, name) }
    expect_pages(bo, "/projects", ["Oats", "Rice"], ["Wheat"])
  })
}

test "someone's 21st sign-in ends their first" {
  with_server(() => {
    first = joined("di")
    later = List.filled_by(20, _ => signed_in("di"))
    expect later[19].get("/sessions").int_at("items.size") == 20
    expect not is_signed_in(first) and later.all(is_signed_in)
  })
}

test "a new ADMIN_PASSWORD is ignored, and a new ADMIN_NAME adds an admin" {
  with_server(() => {
    start(["ADMIN_PASSWORD=password of boss"])
    expect try_password("admin", "password of boss").status() == 401
    expect try_password("admin", "password of admin").status() == 200

    start(["ADMIN_NAME=boss"])
    for (name, version) in [("boss", 1), ("admin", 2)] {
      expect upload(signed_in(name), "chr1", version, short_gene).status() == 201
    }
  })
}
