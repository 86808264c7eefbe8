// Two copies of the server share the database. Each client uses a copy before something is taken
// away on the other, so a copy that went by what it remembered would fail.
import server/scenarios { as_user }
import ./access { Role }
import ./calls {
  genes_found, give_role, is_signed_in, joined, new_project, recruited, send_model, signed_in,
}
import ./scenes { on_second, start_second_copy, with_project }

with scenarios

type Ending = end_others | sign_out | new_password

test "a sign-in that's ended on one copy is refused at once on the other" {
  with_project((laptop, project) => {
    _ = start_second_copy()
    bench = signed_in("ann")
    expect is_signed_in(on_second(bench)) and send_model(on_second(bench), project).status() == 201

    still_in = match each(Ending.all) {
      :end_others => {
        expect laptop.delete("/sessions/others").status() == 204
        laptop
      }
      :sign_out => {
        expect bench.delete("/sessions/current").status() == 204
        laptop
      }
      :new_password => {
        body = `{"old_password":"password of ann","password":"a better secret"}`
        as_user("ann").with_login(laptop.put("/password", body))
      }
    }

    expect on_second(bench).get("/models").status() == 401
    expect send_model(on_second(bench), project).status() == 401
    expect on_second(bench).delete("/sessions/others").status() == 401
    expect genes_found(on_second(still_in)) == ["Ppd1"]
  })
}

test "a curator who is removed on one copy has nothing left on the other" {
  with_project((ann, project) => {
    _ = start_second_copy()
    di = on_second(recruited(ann, project, "di", :curator))
    retrying = di.with_header("idempotency-key", "k")
    path = "/models/{send_model(ann, project).int_at("id")}"
    expect send_model(retrying, project, gene: "own").status() == 201
    expect genes_found(di) == ["own", "Ppd1"] and di.get(path).status() == 200
    next = di.get("/models?limit=1").text_at("next")

    expect ann.delete("{project}/members/di").status() == 204
    expect genes_found(di).is_empty() and genes_found(di, "after={next}").is_empty()
    expect di.get(path).status() == 404
    expect send_model(retrying, project, gene: "own").status() == 404
    expect give_role(di, project, "di", :curator).status() == 404
  })
}

// ## Against a plain list

type Person = cy | bo
type Project = wheat | rice
type Change = give(Role) | remove | submit
data Step { person: Person, project: Project, change: Change, is_on_second: Bool }
type Steps = List<Step> where it.size <= 10

data Submitted { gene: Text, project: Project, by: Person? }

test "on either copy, a search finds just what the caller's roles now allow" (steps: Steps) {
  set_time_limit(5m)
  with_project((ann, wheat) => {
    _ = start_second_copy()
    (people, paths) = ([joined("cy"), joined("bo")], [wheat, new_project(ann, "Rice")])
    var roles = Map<(Person, Project), Role>(), submitted = List<Submitted>()
    for project in Project.all {
      expect send_model(ann, paths[Int(project)], gene: project.name).status() == 201
      submitted.push(Submitted { gene: project.name, project, by: none })
    }

    for number, step in steps {
      seat = (step.person, step.project)
      path = paths[Int(step.project)]
      actor = if step.change is :submit { people[Int(step.person)] } else { ann }
      client = if step.is_on_second { on_second(actor) } else { actor }
      match step.change {
        :give(role) => {
          expect give_role(client, path, step.person.name, role).status() == 204
          roles[seat] = role
        }
        :remove => {
          status = client.delete("{path}/members/{step.person.name}").status()
          expect status == if roles.swap_remove(seat) is none { 404 } else { 204 }
        }
        :submit => {
          gene = "gene{number}"
          expect send_model(client, path, gene: gene).status()
            == if roles.has(seat) { 201 } else { 404 }
          if roles.has(seat) {
            submitted.push(Submitted { gene, project: step.project, by: step.person })
          }
        }
      }

      for person in Person.all {
        allowed = submitted.filter(model => match roles.get((person, model.project)) {
          some(:curator) => true
          some(:annotator) => model.by == person
          none => false
        })

        genes = allowed.reversed().map(model => model.gene)
        expect genes_found(people[Int(person)]) == genes
        expect genes_found(on_second(people[Int(person)])) == genes
      }
    }
  })
}
