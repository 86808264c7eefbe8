import server/access_test { Customer }
import server/scenarios
import ./calls { joined, new_project, publish, recruited, send_file, send_model, signed_in }
import ./samples { file_of, intact, two_exons }
import ./scenes { with_server }

with scenarios

fn with_reference(scene: fn()) {
  with_server(() => {
    publish("chr1", 1, intact)
    scene()
  })
}

fn set_up_team(name: Str) -> Customer {
  curator = joined(name)
  project = new_project(curator, name)
  annotator = recruited(curator, project, "{name}-annotator", :annotator)
  spare = recruited(curator, project, "{name}-spare", :curator)
  _ = send_model(annotator, project, gene: "{name}-sound")
  _ = send_model(curator, project, two_exons(0), gene: "{name}-shifted")
  file = file_of(["chr1 . CDS 3 5 . + 0 ID={name}-imported"])
  for option in ["false", "true"] {
    expect send_file(annotator, project, file, "version=1&dry_run={option}").status() == 200
  }

  _ = curator.get("/models?after={curator.get("/models?limit=1").text_at("next")}")

  Customer {
    people: [curator, annotator],
    staff: [signed_in("admin")],
    staff_only: ["DELETE /references/:name/:version"],
    refused: [(annotator, "PUT DELETE /projects/:project/members/*")],
    leavers: [(spare, curator.new_request("DELETE", "{project}/members/{name}-spare", ""))],
  }
}

// This finds each route by itself, including any that's added later, and fails if one team can see
// or change another's data.
test "each route keeps projects apart" {
  set_time_limit(5m)
  access_test.run(with_reference, set_up_team, [
    :shared("/references"),
    // A curator may add anyone to their own project.
    :shared_input("PUT /projects/:project/members/:name", "name"),
    // These belong to no project, and have scenes of their own.
    :untested("POST /invitations/accept"),
    :untested("PUT /references/:name/:version"),
  ])
}
