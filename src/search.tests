import tasks
import server/scenarios { TestClient }
import server/two_worlds
import ./calls {
  genes_found, give_role, joined, member_names, new_project, publish, recruited, send_file,
  send_model, signed_in, try_password,
}
import ./samples { exons_on, file_of, intact, two_exons }
import ./scenes { with_project, with_references, with_server }

with scenarios

test "a curator searches by gene, annotator, status and kind of error, newest first" {
  with_project((ann, project) => {
    cy = recruited(ann, project, "cy", :annotator)
    _ = send_model(cy, project, gene: "sound")
    _ = send_model(cy, project, two_exons(0), gene: "shifted")
    _ = send_model(ann, project, exons_on(:forward, [(3, 6, 0)]), gene: "short")

    expect genes_found(ann) == ["short", "shifted", "sound"]
    expect genes_found(ann, "gene=sound") == ["sound"]
    expect genes_found(ann, "annotator=cy") == ["shifted", "sound"]
    expect genes_found(ann, "status=accepted") == ["sound"]
    expect genes_found(ann, "error=partial_codon") == ["short"]
    expect genes_found(ann, "annotator=cy&status=rejected") == ["shifted"]
    expect genes_found(ann, "gene=s%25").is_empty()
      and genes_found(ann, "gene='or'1'='1").is_empty()
    expect ann.get("/models?error=wrong_phase").int_at("items.0.rejection.exon") == 2
    expect ann.get("/models?status=fine").status() == 400

    next = ann.get("/models?limit=2").text_at("next")
    expect genes_found(ann, "limit=2&after={next}") == ["sound"]
  })
}

test "a transcript is matched exactly, among the models that the caller may see" {
  with_references((ann, project) => {
    cy = recruited(ann, project, "cy", :annotator)
    for member in [ann, cy] { expect send_file(member, project).status() == 200 }
    _ = send_model(ann, project, gene: "t1")

    expect genes_found(ann, "transcript=t1") == ["Ppd1", "Ppd1"]
    expect genes_found(cy, "transcript=t1") == ["Ppd1"]
    expect genes_found(ann, "transcript=t2&annotator=cy") == ["g,2"]
    for near in ["T2", "t", "t_", "t2%20"] {
      expect genes_found(ann, "transcript={near}").is_empty()
    }
  })
}

test "a misspelled filter is refused, and an empty one isn't given" {
  with_project((ann, project) => {
    _ = send_model(ann, project)
    misspelled = ann.get("/models?stauts=rejected")
    expect misspelled.status() == 400
    expect misspelled.text_at("field") == "stauts"

    two_unknown = ann.get("/models?gene=Ppd1&reference=&Status=accepted")
    expect two_unknown.status() == 400 and two_unknown.text_at("field") == "reference"
    expect genes_found(ann, "gene=&status=accepted&limit=1") == ["Ppd1"]
  })
}

// Each value leaves out the model that `send_model` sends by default.
const unmet_filters: List<(Text, Text)> = [
  ("project", "other"),
  ("gene", "Vrn1"),
  ("transcript", "Ppd1"),
  ("annotator", "admin"),
  ("status", "rejected"),
  ("error", "early_stop"),
  ("recheck_status", "accepted"),
  ("recheck_error", "early_stop"),
]

test "each filter narrows a search just when it has a value, however its name is escaped" {
  with_project((ann, project) => {
    _ = send_model(ann, project)
    for (name, value) in unmet_filters {
      for sent in [name, "%{Int(name[0]).hex(2)}{name[1..]}"] {
        expect genes_found(ann, "{sent}={value}").is_empty()
        expect genes_found(ann, "{sent}=") == ["Ppd1"]
        expect ann.get("/models?{sent}=&{name}={value}").status() == 400
      }
    }
  })
}

fn known_names() -> List<Text> { unmet_filters.map(filter => filter.0) + ["after", "limit"] }

fn expect_refused(client: TestClient, name: Str) {
  sent = name.percent_encode()
  for query in [sent, "gene=a&{sent}=&other=1", "status=fine&limit=0&{sent}=x"] {
    reply = client.get("/models?{query}")
    expect reply.status() == 400 and reply.text_at("field") == name
  }
}

test "a parameter that's nearly a filter is refused by its name, whatever is around it" {
  with_server(() => {
    admin = signed_in("admin")
    near = known_names().flat_map(name => [name.upper_ascii(), "{name} ", "{name}[]", name[1..]])
    for name in near + ["id", "reference", "version", "annotator_id", "recheck"] {
      expect_refused(admin, name)
    }

    expect admin.get("/models?=rejected").status() == 400
  })
}

type OtherName = Text where it != "" and not known_names().has(it)
type OtherNames = List<OtherName> where it.size <= 10

test "any other parameter is refused by its name" (names: OtherNames) {
  with_server(() => {
    admin = signed_in("admin")
    for name in names { expect_refused(admin, name) }
  })
}

test "a person's name is found in any case, and a gene's only in its own" {
  with_server(() => {
    publish("chr1", 1, intact)
    (ann, cy) = (joined("ann"), joined("cy"))
    project = new_project(ann)
    _ = recruited(ann, project, "di", :curator)
    _ = send_model(ann, project)

    expect give_role(ann, project, "CY", :annotator).status() == 204
    expect member_names(ann, project) == ["ann", "cy", "di"]
    id = send_model(cy, project).int_at("id")
    found = ann.get("/models?annotator=CY")
    expect found.int_at("items.size") == 1 and found.int_at("items.0.id") == id
    expect found.text_at("items.0.annotator") == "cy"
    expect genes_found(ann, "gene=ppd1").is_empty()

    expect ann.delete("{project}/members/Cy").status() == 204
    expect genes_found(cy).is_empty()
  })
}

test "an accent counts in a person's name, and its case doesn't" {
  with_project((ann, project) => {
    _ = send_model(ann, project)
    _ = send_model(recruited(ann, project, "Éa", :annotator), project, gene: "hers")
    expect try_password("éA", "password of Éa").text_at("name") == "Éa"
    expect try_password("Ea", "password of Éa").status() == 401
    expect genes_found(ann, "annotator={"éA".percent_encode()}") == ["hers"]
    expect ann.get("/models?annotator=Ea").status() == 200
    expect genes_found(ann, "annotator=Ea").is_empty()
  })
}

test "more callers than there are connections can look a name up at once" {
  with_project((ann, project) => {
    _ = send_model(recruited(ann, project, "cy", :annotator), project)
    began_at = Clock.now()
    _ = tasks.map_index(40, i => {
      if i % 2 == 0 {
        expect genes_found(ann, "annotator=CY") == ["Ppd1"]
      } else {
        expect give_role(ann, project, "CY", :annotator).status() == 204
      }
    })

    expect Clock.now() - began_at < 5s
  })
}

test "a search covers the projects that the caller is in now, by their role in each" {
  with_project((ann, wheat) => {
    di = joined("di")
    (rice, oats) = (new_project(di, "Rice"), new_project(ann, "Oats"))
    _ = send_model(ann, wheat, gene: "wheat")
    _ = send_model(ann, oats, gene: "oats")
    _ = send_model(di, rice, gene: "rice")
    in_rice = "project={rice.trim_prefix("/projects/")}"

    expect genes_found(ann) == ["oats", "wheat"]
    for query in [in_rice, "gene=rice", "annotator=di"] {
      expect genes_found(ann, query).is_empty()
    }

    _ = give_role(di, rice, "ann", :annotator)
    _ = send_model(ann, rice, gene: "own")
    expect genes_found(ann, in_rice) == ["own"]

    _ = give_role(di, rice, "ann", :curator)
    expect genes_found(ann, in_rice) == ["own", "rice"]
    next = ann.get("/models?limit=1").text_at("next")

    _ = di.delete("{rice}/members/ann")
    expect genes_found(ann) == ["oats", "wheat"]
    expect genes_found(ann, "after={next}") == ["oats", "wheat"]
  })
}

// Ids count every project's submissions, so both worlds have one, and the secret is what and where.
test "no reply depends on a model that the caller may not see" {
  set_time_limit(5m)
  two_worlds.run(with_server, worlds => {
    publish("chr1", 1, intact)
    di = joined("di")
    (rice, oats) = (new_project(di, "Rice"), new_project(di, "Oats"))
    colleague = recruited(di, rice, "ann", :annotator)
    former_curator = recruited(di, rice, "cy", :curator)
    expect di.delete("{rice}/members/cy").status() == 204
    _ = send_model(former_curator, new_project(former_curator), two_exons(0))

    _ = worlds.secretly_either(
      owner: di,
      outsiders: [former_curator, colleague],
      () => send_model(di, rice, two_exons(0)),
      () => send_model(di, oats, gene: "Vrn1"),
    )
    _ = send_file(colleague, rice, file_of(["chr1 . CDS 3 5 . + 0 ID=t1"]))
    worlds.also_get(["/models?error=wrong_phase&limit=1", "/models?status=accepted"])
  })
}
