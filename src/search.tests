import server/scenarios { TestClient }
import server/two_worlds
import ./main { with_server }
import ./models { exons_on, intact, send_model, two_exons, with_project }
import ./people { joined }
import ./projects { give_role, new_project, recruited }
import ./references { publish }

with scenarios

// Returns the genes of the models that a search finds.
pub fn genes_found(client: TestClient, query: Str = "") -> List<Text> {
  reply = client.get("/models?{query}")
  List.filled_by(reply.int_at("items.size"), i => reply.text_at("items.{i}.gene"))
}

test "a curator searches by gene, annotator, status and kind of error, newest first" {
  with_project((cy, project) => {
    ann = recruited(cy, project, "ann", :annotator)
    _ = send_model(ann, project, gene: "sound")
    _ = send_model(ann, project, two_exons(0), gene: "shifted")
    _ = send_model(cy, project, exons_on(:forward, [(3, 6, 0)]), gene: "short")

    expect genes_found(cy) == ["short", "shifted", "sound"]
    expect genes_found(cy, "gene=sound") == ["sound"]
    expect genes_found(cy, "annotator=ann") == ["shifted", "sound"]
    expect genes_found(cy, "status=accepted") == ["sound"]
    expect genes_found(cy, "error=partial_codon") == ["short"]
    expect genes_found(cy, "annotator=ann&status=rejected") == ["shifted"]
    expect genes_found(cy, "gene=s%25").is_empty() and genes_found(cy, "gene='or'1'='1").is_empty()
    expect cy.get("/models?error=wrong_phase").int_at("items.0.rejection.exon") == 2
    expect cy.get("/models?status=fine").status() == 400

    next = cy.get("/models?limit=2").text_at("next")
    expect genes_found(cy, "limit=2&after={next}") == ["sound"]
  })
}

test "a search covers the projects that the caller is in now, by their role in each" {
  with_project((cy, wheat) => {
    di = joined("di")
    (rice, oats) = (new_project(di, "Rice"), new_project(cy, "Oats"))
    _ = send_model(cy, wheat, gene: "wheat")
    _ = send_model(cy, oats, gene: "oats")
    _ = send_model(di, rice, gene: "rice")
    in_rice = "project={rice.trim_prefix("/projects/")}"

    expect genes_found(cy) == ["oats", "wheat"]
    for query in [in_rice, "gene=rice", "annotator=di"] { expect genes_found(cy, query).is_empty() }

    _ = give_role(di, rice, "cy", :annotator)
    _ = send_model(cy, rice, gene: "own")
    expect genes_found(cy, in_rice) == ["own"]

    _ = give_role(di, rice, "cy", :curator)
    expect genes_found(cy, in_rice) == ["own", "rice"]
    next = cy.get("/models?limit=1").text_at("next")

    _ = di.delete("{rice}/members/cy")
    expect genes_found(cy) == ["oats", "wheat"]
    expect genes_found(cy, "after={next}") == ["oats", "wheat"]
  })
}

// Ids count every project's submissions, so both worlds have one, and the secret is what and where.
test "no reply depends on a model that the caller may not see" {
  set_time_limit(5m)
  two_worlds.run(with_server, worlds => {
    publish("chr1", 1, intact)
    di = joined("di")
    (rice, oats) = (new_project(di, "Rice"), new_project(di, "Oats"))
    colleague = recruited(di, rice, "ann", :annotator)
    former_curator = recruited(di, rice, "cy", :curator)
    expect di.delete("{rice}/members/cy").status() == 204
    _ = send_model(former_curator, new_project(former_curator), two_exons(0))

    _ = worlds.secretly_either(
      owner: di,
      outsiders: [former_curator, colleague],
      () => send_model(di, rice, two_exons(0)),
      () => send_model(di, oats, gene: "Vrn1"),
    )
    worlds.also_get(["/models?error=wrong_phase&limit=1", "/models?status=accepted"])
  })
}
