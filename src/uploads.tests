import tasks
import server/scenarios { Reply, TestClient, anonymous, becomes_true, day, wait }
import server/test_db
import ./calls {
  genes_found, joined, listed, new_project, publish, send_file, send_model, send_withdrawal,
  signed_in, unpublish, upload,
}
import ./samples { broken, exons_on, file_of, intact, two_exons }
import ./scenes { on_second, skip, start_second_copy, with_project, with_server }
import ./stalls { Stall, send_stalled }

with scenarios, db.Db = test_db.of_scene()

test "the admin adds versions, which anyone who is signed in can list" {
  with_server(() => {
    ann = joined("ann")
    expect upload(ann, "chr1", 1, "ACGT").status() == 403
    publish("chr1", 2, "ac\ngt")
    publish("chr1", 1, "ACG", "?older=true")
    expect anonymous().get("/references").status() == 401
    expect ann.get("/references").json_at("items.1")
      == `{"name":"chr1","version":2,"length":4,"md5":"f1f8f4bf413b16ad135722aa4591043e"}`
  })
}

test "a bad sequence is refused, with its line" {
  with_server(() => {
    admin = signed_in("admin")
    refused = upload(admin, "chr1", 1, ">chr1\nACGT\nAC-T")
    expect refused.status() == 400 and refused.contains("Line 3")
    expect admin.get("/references").int_at("items.size") == 0
  })
}

type LineWidth = Int where it >= 50

test "the longest sequence fits in an upload, however it's laid out" (width: LineWidth) {
  (header, ending) = (1_000, each("\n", "\r\n"))
  size = header + max_bases + max_bases.ceil_div(width) * ending.size
  expect upload_limits.max_body is some(limit) and size <= limit
}

test "a version never changes" {
  with_server(() => {
    publish("chr1", 1, "ACGT")
    expect upload(signed_in("admin"), "chr1", 1, "TTTTT").status() == 409
    expect db.execute("update reference set bases = 'TTTTT'") fails error.Error { status: 500, .. }

    expect signed_in("admin").get("/references").int_at("items.0.length") == 4
  })
}

table Older | query: Str {
  left_out  | ""
  refused   | "?older=false"
  inexact   | "?older=1"
  allowed   | "?older=true"
}

type Chromosome = chr1 | chr2
type FewVersions = Int where 1 <= it <= 12
type Uploads = List<(Chromosome, FewVersions, Older)> where 10 <= it.size <= 30

test "an upload is stored just when it's the newest, or is new and meant to be older" (
  uploads: Uploads,
) {
  with_server(() => {
    admin = signed_in("admin")
    var stored = List<(Text, Int)>()
    for (chromosome, version, older) in uploads {
      versions = stored.filter(held => held.0 == chromosome.name).map(held => held.1)
      reply = upload(admin, chromosome.name, version, "ACGT", older.query)
      if versions.has(version) {
        expect reply.status() == 409 and reply.text_at("code") == "version_exists"
      } else if versions.max() is some(highest) and highest > version and older is not :allowed {
        expect reply.status() == 409 and reply.text_at("code") == "not_newest"
        expect reply.text_at("error").contains(" {highest}")
      } else {
        expect reply.status() == 201
        stored.push((chromosome.name, version))
      }

      expect listed(admin) == stored.sorted()
    }
  })
}

// Returns what's stored once version 20 is.
fn overtake(admin: TestClient, older: Older) -> List<(Text, Int)> {
  expect upload(admin, "chr1", 20, "ACGT", older.query).status() == 201
  listed(admin)
}

test "of uploads that race on two copies, the lower is stored first or not at all" {
  with_server(() => {
    _ = start_second_copy()
    (admin, older) = (signed_in("admin"), each(Older.left_out, Older.allowed))
    (lower, seen) = simulate(only: [], () => {
      tasks.all(() => upload(admin, "chr1", 3, "ACGT"), () => overtake(on_second(admin), older))
    })

    expect lower.status() == if seen.has(("chr1", 3)) { 201 } else { 409 }
    expect listed(admin) == seen
  })
}

test "a slow upload is never stored after a higher version" {
  with_server(() => {
    admin = signed_in("admin")
    stall = each(Stall.inserting_version_three, Stall.committing_version_three)
    older = each(Older.left_out, Older.allowed)
    var seen = List<(Text, Int)>()
    lower = send_stalled(
      stall,
      2s,
      () => upload(admin, "chr1", 3, "ACGT"),
      () => { seen = overtake(admin, older) },
    )

    expect listed(admin) == seen
    if stall is :inserting_version_three {
      expect seen == [("chr1", 20)]
      expect lower.status() == 409 and lower.text_at("code") == "not_newest"
    } else {
      expect seen == [("chr1", 3), ("chr1", 20)] and lower.status() == 201
    }
  })
}

// ## Withdrawing

fn expect_not_newest(reply: Reply, highest: Int) {
  expect reply.status() == 409 and reply.text_at("code") == "not_newest"
  expect reply.text_at("error").contains(" {highest}.")
}

test "the admin corrects a mistyped version, and a wrong file" {
  with_server(() => {
    (admin, ann) = (signed_in("admin"), joined("ann"))
    (project, exon) = (new_project(ann), exons_on(:forward, [(1, 12, 0)]))
    (sound, with_stop) = ("ATGAAACCCTAA", "ATGTAACCCTAA")
    for name in ["chr1", "chr2"] { publish(name, 1, sound) }
    publish("chr1", 20, with_stop)
    on_chr1 = send_model(ann, project, exon)
    expect on_chr1.text_at("status") == "accepted"
    expect_not_newest(upload(admin, "chr1", 2, with_stop), 20)

    expect send_withdrawal(anonymous(), "chr1", 20).status() == 401
    for version in [20, 7] { expect send_withdrawal(ann, "chr1", version).status() == 403 }
    for path in ["chr1/7", "chr1/0", "chr1/x", "CHR1/20"] {
      expect admin.delete("/references/{path}").status() == 404
    }

    expect listed(ann) == [("chr1", 1), ("chr1", 20), ("chr2", 1)]

    unpublish("chr1", 20)
    expect send_withdrawal(admin, "chr1", 20).status() == 404
    expect listed(ann) == [("chr1", 1), ("chr2", 1)]
    file = file_of(["chr1 . CDS 1 12 . + 0 ID=t1"])
    for late in [
      send_model(ann, project, exon, version: 20),
      send_file(ann, project, file, "version=20"),
    ] {
      expect late.status() == 400 and late.text_at("code") == "no_reference"
    }

    expect genes_found(ann) == ["Ppd1"] and genes_found(ann, "status=accepted") == ["Ppd1"]

    publish("chr1", 2, with_stop)
    for version in [3, 4] { publish("chr1", version, sound) }
    unpublish("chr1", 3)
    expect listed(ann) == [("chr1", 1), ("chr1", 2), ("chr1", 4), ("chr2", 1)]
    expect_not_newest(upload(admin, "chr1", 3, sound), 4)
    unpublish("chr1", 4)

    publish("chr3", 1, with_stop)
    unpublish("chr3", 1)
    expect listed(ann) == [("chr1", 1), ("chr1", 2), ("chr2", 1)]
    corrected = upload(admin, "chr3", 1, sound)
    expect corrected.status() == 201
    expect corrected.text_at("md5") == "f634d8743b57b8e704a6ff1e55e01b30"
    on_chr3 = send_model(ann, project, exon, reference: "chr3")
    expect on_chr3.text_at("status") == "accepted"

    skip(1h)
    path = "/models/{on_chr1.int_at("id")}"
    expect becomes_true(5m, () => ann.get(path).contains("recheck"))
    spoiled = ann.get(path)
    expect spoiled.text_at("status") == "accepted" and spoiled.int_at("recheck.version") == 2
    expect spoiled.text_at("recheck.status") == "rejected"
    expect spoiled.text_at("recheck.rejection.kind") == "early_stop"
    expect spoiled.int_at("recheck.rejection.exon") == 1
    expect not ann.get("/models/{on_chr3.int_at("id")}").contains("recheck")
  })
}

test "who is asking comes before whether a withdrawal's path names a version" {
  with_server(() => {
    publish("chr1", 1, "ACGT")
    senders = [anonymous(), joined("ann"), signed_in("admin")]
    versions = ["0", "-1", "x", "1.0", "1%20", "4294967297", "18446744073709551617"]
    names = ["Chr1", "chr1%20", "chr_", "%25", "c".repeat(201)]
    for path in versions.map(bad => "chr1/{bad}") + names.map(bad => "{bad}/1") {
      expect senders.map(sender => sender.delete("/references/{path}").status()) == [401, 403, 404]
    }

    // The server refuses a control byte in any path, before it looks for a route.
    expect senders.all(sender => sender.delete("/references/chr1%00/1").status() == 400)
    expect listed(senders[1]) == [("chr1", 1)]
  })
}

test "a version that a model names stays, whatever the model's verdict" {
  with_project((ann, project) => {
    admin = signed_in("admin")
    sent = send_model(ann, project, two_exons(each(1, 2)))
    stored = ann.get("/references").body

    refused = send_withdrawal(admin, "chr1", 1)
    expect refused.status() == 409 and refused.text_at("code") == "version_in_use"
    expect upload(admin, "chr1", 1, broken).text_at("code") == "version_exists"
    expect ann.get("/references").body == stored
    expect ann.get("/models/{sent.int_at("id")}").body == sent.body
  })
}

test "of withdrawals that race on two copies, one succeeds, and neither copy has the version" {
  with_project((ann, project) => {
    _ = start_second_copy()
    publish("chr1", 2, intact)
    expect listed(on_second(ann)).size == 2
    admins = [signed_in("admin"), on_second(signed_in("admin"))]
    statuses = simulate(only: [], () => {
      tasks.map_index(2, i => send_withdrawal(admins[i], "chr1", 2).status())
    })

    expect statuses.sorted() == [204, 404]
    for client in [ann, on_second(ann)] {
      expect listed(client) == [("chr1", 1)]
      expect send_model(client, project, version: 2).text_at("code") == "no_reference"
    }
  })
}

test "a slow submission never keeps its verdict on a file that's been withdrawn" {
  with_project((ann, project) => {
    is_replaced = each(false, true)
    late = send_stalled(
      :inserting_model,
      2s,
      () => send_model(ann, project),
      () => {
        unpublish("chr1", 1)
        if is_replaced { publish("chr1", 1, broken) }
      },
    )

    if is_replaced {
      expect late.status() == 201 and late.text_at("status") == "rejected"
    } else {
      expect late.status() == 400 and late.text_at("code") == "no_reference"
      expect genes_found(ann).is_empty()
    }
  })
}

// Returns whether `broken` took the place of chr1's first version.
fn replace_first_version(admin: TestClient) -> Bool {
  reply = send_withdrawal(admin, "chr1", 1)
  if reply.status() == 204 {
    expect upload(admin, "chr1", 1, broken).status() == 201
    return true
  }

  expect reply.status() == 409 and reply.text_at("code") == "version_in_use"
  false
}

test "whoever wins a race with a correction, each verdict is on the file that's left" {
  set_time_limit(5m)
  with_project((ann, project) => {
    _ = start_second_copy()
    admin = on_second(signed_in("admin"))
    file = file_of(["chr1 . CDS 3 6 . + 0 ID=t1", "chr1 . CDS 11 15 . + 2 ID=t1"])
    is_import = each(false, true)
    (reply, is_replaced) = simulate(
      only: [],
      () => tasks.all(
        () => if is_import { send_file(ann, project, file) } else { send_model(ann, project) },
        () => replace_first_version(admin),
      ),
    )

    statuses = test_db.rows("select status from model")
    if reply.status() == 400 {
      expect reply.text_at("code") == "no_reference" and is_replaced and statuses.is_empty()
    } else {
      expect reply.status() == if is_import { 200 } else { 201 }
      expect statuses == [[some(if is_replaced { "rejected" } else { "accepted" })]]
    }
  })
}

// ## Against a plain list

table File  | bases: Str | status: Str {
  sound     | intact     | "accepted"
  with_stop | broken     | "rejected"
}

type Number = Int where 1 <= it <= 3
type Action = add(File) | withdraw | submit | night
data Step { action: Action, chromosome: Chromosome, version: Number }
type Steps = List<Step> where 15 <= it.size <= 25  // A sign-in lasts for 30 nights.

// A run starts with a model that's been rechecked, so that there's a recheck to withdraw.
const opening: List<Step> = [
  Step { action: :add(:sound), chromosome: :chr1, version: 1 },
  Step { action: :submit, chromosome: :chr1, version: 1 },
  Step { action: :add(:with_stop), chromosome: :chr1, version: 3 },
  Step { action: :add(:sound), chromosome: :chr2, version: 3 },
  Step { action: :night, chromosome: :chr1, version: 1 },
]

// `recheck` has a version, and the file that it was that night.
data Saved { id: Int, name: Text, version: Int, recheck: (Int, File)? = none }

type Plain { files: Map<(Text, Int), File> = Map(), models: List<Saved> = [] }

// Returns the status that a withdrawal should get.
fn Plain.withdraw(edit self, name: Text, version: Int) -> Int {
  if @models.any(model => model.name == name and model.version == version) { return 409 }
  if @files.swap_remove((name, version)) is none { return 404 }
  for edit model in @models {
    if model.name == name and model.recheck?.0 == version { model.recheck = none }
  }

  204
}

fn Plain.pass_night(edit self) {
  for edit model in @models {
    for (name, version), file in @files {
      if name == model.name and version > (model.recheck?.0 else model.version) {
        model.recheck = (version, file)
      }
    }
  }
}

fn Plain.expect_shown(self, client: TestClient) {
  expect listed(client) == @files.keys().sorted()
  for model in @models {
    shown = client.get("/models/{model.id}")
    expect some(shown.text_at("status")) == @files.get((model.name, model.version))?.status
    expect shown.contains("recheck") == (model.recheck is not none)
    if model.recheck is some((version, file)) {
      expect shown.int_at("recheck.version") == version
      expect shown.text_at("recheck.status") == file.status
    }
  }
}

test "through uploads, withdrawals and nights, each verdict is on a file that's stored" (
  steps: Steps,
) {
  set_time_limit(5m)
  with_server(() => {
    admin = signed_in("admin")
    project = new_project(admin)
    var plain = Plain {}

    for step in opening + steps {
      (name, version) = (step.chromosome.name, step.version)
      exists = plain.files.has((name, version))
      match step.action {
        :add(file) => {
          status = upload(admin, name, version, file.bases, "?older=true").status()
          expect status == if exists { 409 } else { 201 }
          if not exists { plain.files[(name, version)] = file }
        }
        :withdraw =>
          expect send_withdrawal(admin, name, version).status() == plain.withdraw(name, version)
        :submit => {
          reply = send_model(admin, project, reference: name, version: version)
          expect reply.status() == if exists { 201 } else { 400 }
          if exists {
            plain.models.push(Saved { id: reply.int_at("id"), name, version })
          }
        }
        :night => {
          skip(day)
          wait(5s)
          plain.pass_night()
        }
      }

      plain.expect_shown(admin)
    }
  })
}
