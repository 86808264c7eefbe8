import tasks
import server/db
import server/scenarios
import server/test_db
import ./calls { accepted, give_role, invited, joined, member_names, new_project, recruited }
import ./scenes { with_old_project, with_server }

with scenarios, db.Db = test_db.of_scene()

test "whoever starts a project curates it, and adds and removes its members" {
  with_server(() => {
    cy = joined("cy")
    project = new_project(cy)
    ann = recruited(cy, project, "ann", :annotator)
    expect ann.get("{project}/members").json_at("items")
      == `[{"name":"ann","role":"annotator"},{"name":"cy","role":"curator"}]`
    expect ann.get("/projects").text_at("items.0.role") == "annotator"
    expect give_role(cy, project, "nobody", :annotator).status() == 404

    expect cy.delete("{project}/members/ann").status() == 204
    expect ann.get("{project}/members").status() == 404
    expect ann.get("/projects").int_at("items.size") == 0
  })
}

test "someone is given a role only once they've accepted their invitation" {
  with_server(() => {
    ann = joined("ann")
    project = new_project(ann)
    code = invited("di")
    refused = give_role(ann, project, "di", :curator)
    expect refused.status() == 409
    expect refused.text_at("code") == "not_accepted" and member_names(ann, project) == ["ann"]

    _ = accepted("di", code)
    expect give_role(ann, project, "di", :curator).status() == 204
    expect give_role(ann, project, "nobody", :curator).status() == 404
  })
}

test "neither an annotator nor an outsider changes a project's members" {
  with_server(() => {
    (cy, outsider) = (joined("cy"), joined("out"))
    project = new_project(cy)
    ann = recruited(cy, project, "ann", :annotator)
    expect give_role(ann, project, "ann", :curator).status() == 403
    expect ann.delete("{project}/members/cy").status() == 403
    expect give_role(outsider, project, "out", :curator).status() == 404
  })
}

test "a project keeps a curator, even if two leave at once" {
  with_server(() => {
    cy = joined("cy")
    project = new_project(cy)
    expect give_role(cy, project, "cy", :annotator).status() == 409

    curators = [cy, recruited(cy, project, "di", :curator)]
    statuses = simulate(only: [], () => {
      tasks.map_index(2, i => curators[i].delete("{project}/members/{curators[i].name}").status())
    })

    expect statuses.sorted() == [204, 409]
  })
}

test "no statement gives a role to an invitee" {
  with_server(() => {
    ann = joined("ann")
    _ = recruited(ann, new_project(ann), "bo", :annotator)
    _ = invited("di")
    expect db.execute("""
      insert into st_seat (tenant, who, role)
      select project.id, st_member.id, 'curator' from project, st_member where st_member.name = 'di'
      """) fails error.Error { status: 500, .. }
    expect db.execute("""
      update st_seat set who = (select id from st_member where name = 'di') where role = 'annotator'
      """) fails error.Error { status: 500, .. }
  })
}

// The migrations that came before those two rules allowed this.
const steps_before_rules = 14
const invitee_as_curator: Sql = """
  insert into st_member (id, name, login_name, stamp, login) values ('m1', 'di', 'di', '', 'invited');
  insert into st_seat (tenant, who, role) values ('tenant:old', 'm1', 'curator');
  insert into project values ('tenant:old', 'Wheat')
  """

test "an invitee's old membership stays as it is, and can be removed" {
  with_old_project(steps_before_rules, invitee_as_curator, (ann, project) => {
    _ = recruited(ann, project, "bo", :annotator)
    for role in Role.all {
      expect give_role(ann, project, "DI", role).text_at("code") == "not_accepted"
    }

    expect ann.get("{project}/members").json_at("items.2") == `{"name":"di","role":"curator"}`
    expect ann.delete("{project}/members/DI").status() == 204
    expect member_names(ann, project) == ["ann", "bo"]
  })
}
