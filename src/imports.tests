import tasks
import server/db
import server/scenarios { Reply, becomes_true, kill, start, wait }
import server/test_db
import ./calls {
  accepted, genes_found, joined, new_project, publish, recruited, send_file, send_model,
  send_withdrawal, signed_in, unpublish,
}
import ./samples { broken, file_a, file_of, intact, lines_of_a, three_models }
import ./scenes {
  count_saved, on_second, skip, start_second_copy, with_old_project, with_references,
}
import ./stalls { send_stalled, stalled_import }

with scenarios, db.Db = test_db.of_scene()

const dry_run: Str = "version=1&dry_run=true"

fn each_model(reply: Reply, field: Str) -> List<Text> {
  List.filled_by(reply.int_at("models.size"), i => reply.text_at("models.{i}.{field}"))
}

fn ids(reply: Reply) -> List<Int> {
  List.filled_by(reply.int_at("models.size"), i => reply.int_at("models.{i}.id"))
}

fn counts(reply: Reply) -> (Int, Int, Int) {
  (reply.int_at("accepted"), reply.int_at("rejected"), reply.int_at("unchanged"))
}

test "a file's models are saved in order, and are shown like any other" {
  with_references((ann, project) => {
    reply = send_file(ann, project)
    expect reply.status() == 200 and counts(reply) == (2, 0, 0)
    expect each_model(reply, "transcript") == ["t1", "t2"]
    expect each_model(reply, "gene") == ["Ppd1", "g,2"]
    expect reply.int_at("models.0.id") < reply.int_at("models.1.id")

    t2 = ann.get("/models/{reply.int_at("models.1.id")}")
    expect t2.text_at("annotator") == "ann" and t2.text_at("transcript") == "t2"
    expect t2.text_at("reference") == "chr2" and t2.int_at("version") == 1
    expect t2.json_at("exons")
      == `[{"start":12,"end":16,"strand":"-","phase":0},{"start":1,"end":7,"strand":"-","phase":2}]`
    expect ann.get("/models").text_at("items.0.transcript") == "t2"
    expect not send_model(ann, project).contains("transcript")
  })
}

test "a rejected model is saved, and has the line of the exon that its rejection names" {
  with_references((ann, project) => {
    reply = send_file(ann, project, file_of([
      "chr1 . CDS 3 6 . + 0 Parent=b,a",
      "chr1 . CDS 11 15 . + 2 Parent=a",
      "chr1 . CDS 3 5 . + 0 ID=c;Name=dnaA",
      "##FASTA",
      ">chr1",
    ]))

    expect each_model(reply, "transcript") == ["b", "a", "c"]
    expect each_model(reply, "gene") == ["b", "a", "dnaA"]
    expect each_model(reply, "status") == ["rejected", "accepted", "accepted"]
    expect reply.text_at("models.0.rejection.kind") == "partial_codon"
    expect reply.int_at("models.0.rejection.exon") == 1 and reply.int_at("models.0.line") == 1
    expect not reply.json_at("models.1").contains("line") and count_saved() == 3

    mid_codon = send_file(ann, project, file_a([(5, "+ 0", "+ 1"), (8, "- 0", "- 2")]))
    expect each_model(mid_codon, "rejection.kind") == ["wrong_phase", "wrong_phase"]
    expect [0, 1].map(i => mid_codon.int_at("models.{i}.line")) == [5, 8]
  })
}

fn expect_refused(reply: Reply, start: Str, code: Str = "bad_gff3") {
  expect reply.status() == 400 and reply.text_at("code") == code
  expect reply.text_at("error").starts_with(start)
  expect count_saved() == 0
}

test "an unreadable line is refused first, and then a model, and nothing is saved" {
  with_references((ann, project) => {
    publish("chr1", 2, broken)
    option = each("", "&dry_run=true")
    two_strands = (8, "- 0", "+ 0")
    refused: List<(Text, Text)> = [
      (file_a([two_strands]), "Line 6:"),
      (file_a([two_strands, (7, "+ 2", "+ .")]), "Line 7:"),
      (file_a([(2, "Ppd1", "Ppd1;Parent=t1")]), "Line 5:"),
      (file_of(lines_of_a[..4]), "The file has no CDS."),
      ("", "The file has no CDS."),
    ]

    for (file, start) in refused {
      expect_refused(send_file(ann, project, file, "version=1{option}"), start)
    }

    expect_refused(send_file(ann, project, query: "version=2{option}"), "Line 6:", "no_reference")
  })
}

// Each is what to replace in one of a model's lines, and the code that it's then refused with.
const refusable: List<(Text, Text, Text)> = [
  ("chr1 . CDS 11", "chr2 . CDS 11", "bad_gff3"),
  ("11 15", "6 15", "bad_gff3"),
  ("11 15", "11 1000007", "bad_gff3"),
  ("ID=", "Name=%00;ID=", "bad_gff3"),
  ("0 ID=t", "0 ID=t\nchr1 . mRNA 3 15 . + . ID=t\nchr1 . mRNA 3 15 . + . ID=t", "bad_gff3"),
  ("chr1", "chr9", "no_reference"),
]

test "the first model that's refused is named, whatever is wrong with the next" {
  with_references((ann, project) => {
    sound = "chr1 . CDS 11 15 . + 2 ID=t\nchr1 . CDS 3 6 . + 0 ID=t"
    for (from, to, code) in refusable {
      for (next_from, next_to, _) in refusable {
        next = sound.replace(next_from, next_to).replace("=t", "=u")
        file = file_of(["chr1 . CDS 3 5 . + 0 ID=fine", sound.replace(from, to), next])
        expect_refused(send_file(ann, project, file), "Line 2:", code)
      }
    }
  })
}

// Two runs of a gene finder, each with its own g1.t1.
const joined_runs: List<Text> = [
  "chr1 . gene 1 6 . + . ID=g1;Name=Ppd1",
  "chr1 . mRNA 1 6 . + . ID=g1.t1;Parent=g1",
  "chr1 . CDS 1 6 . + 0 Parent=g1.t1",
  "chr1 . gene 13 24 . + . ID=g1;Name=Vrn1",
  "chr1 . mRNA 13 24 . + . ID=g1.t1;Parent=g1",
  "chr1 . CDS 13 24 . + 0 Parent=g1.t1",
]

test "two transcripts with one ID are refused, and are two models once their IDs differ" {
  with_references((ann, project) => {
    publish("chr1", 2, "ATGAAACCCTAA".repeat(10))
    (first, second) = (file_of(joined_runs[..3]), file_of(joined_runs[3..]))
    for file in [first + second, first + second.replace("Vrn1", "Ppd1")] {
      for query in ["version=2", "version=2&dry_run=true"] {
        reply = send_file(ann, project, file, query)
        expect_refused(reply, "Line 3: Its transcript's ID is used more than once.")
      }
    }

    renamed = send_file(ann, project, first + second.replace("g1", "g2"), "version=2")
    expect counts(renamed) == (2, 0, 0) and each_model(renamed, "gene") == ["Ppd1", "Vrn1"]
  })
}

test "CDS lines may share an ID, and so may genes" {
  with_references((ann, project) => {
    publish("chr1", 2, "ATGAAACCCTAA".repeat(10))
    file = file_of([
      "chr1 . CDS 1 6 . + 0 ID=c;Name=dnaA",
      "chr1 . CDS 13 24 . + 0 ID=c;Name=dnaA",
      "chr1 . gene 25 36 . + . ID=g;Name=Rht1",
      "chr1 . gene 49 60 . + . ID=g;Name=Other",
      "chr1 . mRNA 25 36 . + . ID=t;Parent=g",
      "chr1 . CDS 25 36 . + 0 Parent=t",
    ])

    reply = send_file(ann, project, file, "version=2")
    expect counts(reply) == (2, 0, 0) and each_model(reply, "transcript") == ["c", "t"]
    expect each_model(reply, "gene") == ["dnaA", "Rht1"]
    expect ids(reply).map(id => ann.get("/models/{id}").int_at("exons.size")) == [2, 1]
  })
}

test "a file with too many coding bases gets 413" {
  with_references((ann, project) => {
    lines = List.filled_by(21, i => "chr1 . CDS 1 1000000 . + 0 ID=t{i}")
    expect send_file(ann, project, file_of(lines)).status() == 413 and count_saved() == 0
    expect send_file(ann, project, file_of(lines[1..])).int_at("rejected") == 20
  })
}

const bad_queries: List<(Text, Text)> = [
  ("", "version"),
  ("version=", "version"),
  ("version=0", "version"),
  ("version=1.0", "version"),
  ("version=1&version=1", "version"),
  ("version=1&dryrun=true", "dryrun"),
  ("version=x&Version=", "Version"),
  ("dry_run=true", "version"),
  ("version=1&dry_run", "dry_run"),
  ("version=1&dry_run=", "dry_run"),
  ("version=1&dry_run=1", "dry_run"),
  ("version=1&dry_run=True", "dry_run"),
  ("version=1&dry_run=true&dry_run=false", "dry_run"),
]

test "a bad or unknown parameter is refused by its name" {
  with_references((ann, project) => {
    for (query, field) in bad_queries {
      reply = send_file(ann, project, query: query)
      expect reply.status() == 400 and reply.text_at("field") == field
    }

    expect count_saved() == 0
  })
}

// ## Sending a model again

test "a model is unchanged if it's the same as the latest, however the file is laid out" {
  with_references((ann, project) => {
    first = ids(send_file(ann, project))
    var swapped = copy lines_of_a
    swapped.swap(4, 6)
    again = send_file(ann, project, file_of(swapped).replace("\n", "\r\n"))
    expect ids(again) == first and counts(again) == (2, 0, 2)
    expect genes_found(ann).size == 2

    shifted = file_a([(6, "- 1", "- 2")])
    revised = send_file(ann, project, shifted)
    expect counts(revised) == (1, 1, 1)
      and ids(revised)[0] == first[0]
      and ids(revised)[1] > first[1]
    expect [0, 1].map(i => revised.json_at("models.{i}.unchanged")) == ["true", "false"]
    expect revised.text_at("models.1.rejection.kind") == "wrong_phase"
    expect revised.int_at("models.1.rejection.exon") == 2 and revised.int_at("models.1.line") == 6

    moved_down = send_file(ann, project, "\n{shifted}")
    expect counts(moved_down) == (1, 1, 2) and moved_down.int_at("models.1.line") == 7

    restored = send_file(ann, project)
    expect counts(restored) == (2, 0, 1) and ids(restored)[1] > ids(revised)[1]
    expect genes_found(ann, "transcript=t2").size == 3
    expect genes_found(ann, "transcript=T2").is_empty()
  })
}

test "only the caller's own models in the same project count, and only a member imports" {
  with_references((ann, project) => {
    (cy, di) = (recruited(ann, project, "cy", :annotator), joined("di"))
    for (member, path) in [(ann, project), (cy, project), (ann, new_project(ann, "Oats"))] {
      expect counts(send_file(member, path)) == (2, 0, 0)
    }

    expect counts(send_file(cy, project, file_a([(2, "Ppd1", "Vrn1")]))) == (2, 0, 1)
    expect counts(send_file(ann, project)) == (2, 0, 2)
    expect send_file(di, project).status() == 404
    expect send_file(di, project, query: dry_run).status() == 404 and count_saved() == 7
  })
}

test "an imported model is rechecked, and is still unchanged afterward" {
  with_references((ann, project) => {
    t1 = ids(send_file(ann, project))[0]
    publish("chr1", 2, broken)
    skip(1h)
    expect becomes_true(5m, () => ann.get("/models/{t1}").contains("recheck"))

    model = ann.get("/models/{t1}")
    expect model.text_at("status") == "accepted" and model.int_at("recheck.version") == 2
    expect model.text_at("recheck.status") == "rejected"
    expect model.text_at("recheck.rejection.kind") == "early_stop"
    expect model.int_at("recheck.rejection.exon") == 2
    expect counts(send_file(ann, project)) == (2, 0, 2)
  })
}

type Either = Int where 1 <= it <= 2
data Sent { reference: Either, transcript: Either, gene: Either, version: Either, start: Either }
type History = List<Sent> where 10 <= it.size <= 25

test "a model is saved just when it differs from the latest of its reference and transcript" (
  history: History,
) {
  with_references((ann, project) => {
    for reference in ["chr1", "chr2"] { publish(reference, 2, broken) }
    var saved = List<(Sent, Int)>()
    for sent in history {
      line =
        "chr{sent.reference} . CDS {sent.start} 9 . + 0 ID=t{sent.transcript};Name=g{sent.gene}"
      reply = send_file(ann, project, file_of([line]), "version={sent.version}")
      latest = saved.last_where(
        ((model, _)) => model.reference == sent.reference and model.transcript == sent.transcript
      )
      if latest is some((model, id)) and model == sent {
        expect ids(reply) == [id] and reply.int_at("unchanged") == 1
      } else {
        expect reply.int_at("unchanged") == 0
        saved.push((sent, ids(reply)[0]))
      }

      expect count_saved() == saved.size
    }
  })
}

test "a file that's sent several times at once, on two copies, is saved once" {
  with_references((ann, project) => {
    _ = start_second_copy()
    senders = [ann, on_second(ann), ann]
    replies = simulate(only: [], () => tasks.map_index(3, i => send_file(senders[i], project)))
    expect replies.all(reply => ids(reply) == ids(replies[0]))
    expect replies.map(reply => reply.int_at("unchanged")).sorted() == [0, 2, 2]
    expect count_saved() == 2
  })
}

const steps_before_transcripts = 16
const older_model: Sql = """
  insert into st_member (id, name, login_name, stamp) values ('m1', 'di', 'di', '');
  insert into st_seat (tenant, who, role) values ('tenant:old', 'm1', 'curator');
  insert into project values ('tenant:old', 'Wheat');
  insert into reference (name, version, bases) values ('chr1', 1, 'GGATG');
  insert into model (project, annotator_id, gene, reference, version, exons, status)
  values ('tenant:old', 'm1', 'c', 'chr1', 1, '[\{"start":3,"end":5,"strand":"+","phase":0}]', 'accepted')
  """

test "a model from before imports still opens, and has no transcript" {
  with_old_project(steps_before_transcripts, older_model, (ann, project) => {
    older = ann.get("/models/1")
    expect older.text_at("gene") == "c" and not older.contains("transcript")
    reply = send_file(ann, project, file_of(["chr1 . CDS 3 5 . + 0 ID=c"]))
    expect ids(reply) == [2] and genes_found(ann) == ["c", "c"]
  })
}

// ## Looking first

test "a dry run saves nothing, and gives the same reply but for the new models' ids" {
  with_references((ann, project) => {
    for (file, saved_before) in [(file_a(), 0), (file_a([(6, "- 1", "- 2")]), 2)] {
      looked = send_file(ann, project, file, dry_run)
      expect looked.status() == 200 and genes_found(ann).size == saved_before

      real = send_file(ann, project, file, "version=1&dry_run=false")
      var without_new_ids = copy real.body
      for i, id in ids(real) {
        if real.json_at("models.{i}.unchanged") == "true" { continue }
        without_new_ids = without_new_ids.replace("\"id\":{id},", "")
      }

      expect looked.body == without_new_ids and looked.body != real.body
      expect send_file(ann, project, file, dry_run).body == send_file(ann, project, file).body
    }
  })
}

// ## Failures and delays

test "whatever fails, an import saves all of its models or none, and is safe to send again" {
  set_time_limit(5m)
  with_references((ann, project) => {
    reply = simulate(() => send_file(ann, project))
    expect count_saved() is 0 | 2
    if reply.end is :status(200) { expect count_saved() == 2 }
    expect send_file(ann, project).status() == 200 and count_saved() == 2
  })
}

test "an import that's killed between two models saves none" {
  with_references((ann, project) => {
    expect stalled_import(ann, project, kill).end is not :status(200)
    start([])
    expect count_saved() == 0
    expect counts(send_file(ann, project, three_models())) == (3, 0, 0)
  })
}

test "a file that's sent while it's being saved is unchanged, and nobody sees half of it" {
  with_references((ann, project) => {
    first = stalled_import(ann, project, () => {
      expect genes_found(ann).is_empty()
      expect counts(send_file(ann, project, three_models())) == (3, 0, 3)
    })

    expect counts(first) == (3, 0, 0) and count_saved() == 3
  })
}

test "someone who is removed while their file is being checked saves nothing" {
  with_references((ann, project) => {
    (cy, query) = (recruited(ann, project, "cy", :annotator), each("version=1", dry_run))
    late = send_stalled(
      :reading_references,
      3s,
      () => send_file(cy, project, query: query),
      () => { expect ann.delete("{project}/members/cy").status() == 204 },
    )

    expect late.status() == 404 and count_saved() == 0
  })
}

test "other requests don't wait for imports, however many there are" {
  with_references((ann, project) => {
    _ = stalled_import(ann, project, () => {
      _ = tasks.map_index(21, i => {
        if i > 0 {
          expect counts(send_file(ann, project)) == (2, 0, 2)
          return
        }

        wait(1s)
        began_at = Clock.now()
        expect send_model(ann, project).status() == 201 and genes_found(ann) == ["Ppd1"]
        expect Clock.now() - began_at < 1s
      })
    })
  })
}

// ## Withdrawn versions

test "a file is checked again if a reference is withdrawn or replaced before it's saved" {
  with_references((ann, project) => {
    publish("chr1", 2, intact)
    publish("chr2", 2, "TTAGGGTctacTTCAT")
    is_replaced = each(false, true)

    // The second import has been checked, and waits for the first to be saved.
    _ = stalled_import(ann, project, () => {
      (late, _) = tasks.all(
        () => send_file(ann, project, query: "version=2"),
        () => {
          wait(1s)
          unpublish("chr1", 2)
          if is_replaced { publish("chr1", 2, broken) }
        },
      )

      if is_replaced {
        expect each_model(late, "status") == ["rejected", "accepted"] and count_saved() == 5
        expect ann.get("/models/{ids(late)[0]}").text_at("rejection.kind") == "early_stop"
      } else {
        expect late.status() == 400 and late.text_at("code") == "no_reference"
        expect late.text_at("error").starts_with("Line 5:") and count_saved() == 3
      }
    })
  })
}

test "a withdrawal waits for an import that's being saved, and is then refused" {
  with_references((ann, project) => {
    // No model on chr2 has been inserted yet.
    reply = stalled_import(ann, project, () => {
      expect send_withdrawal(signed_in("admin"), "chr2", 1).text_at("code") == "version_in_use"
    })

    expect counts(reply) == (3, 0, 0) and count_saved() == 3
  })
}
