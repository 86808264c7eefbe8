// Projects, and who belongs to each.
import error
import json { Json }
import sql { Row }
import server/db { Page, Tx }
import server/http { CallKey, Created, Request, SignedIn }
import server/members
import server/members_sql
import server/owned
import server/row
import server/row_ids { Id }
import server/verbs { Verbs }
import ./access { Curator, Member, Projects, Role }
import ./sessions
import ./turns

pub fn add_routes(edit router: http.Router<Text>) {
  router.change("POST /projects", add_project)
  router.read("GET /projects", list_projects)
  router.read("GET /projects/:project/members", list_members)
  add_member_changes(edit router)
}

const member_path: Str = "/projects/:project/members/:name"

fn add_member_changes(edit router: http.Router<Text>) {
  // `MemberChangesInTurn` knows these by their path, and a route can't be written with a constant.
  claim before http.Router.adds(_, route, _) { route.text.ends_with(" {member_path}") }

  // With a time limit, those that are waiting their turn don't take other requests' places.
  router.with(http.Options { time_limit: 10m }, group => {
    // The library finds an account outside a transaction. None is ever renamed or removed.
    group.change_after("PUT /projects/:project/members/:name", find_appointee, set_member)
    group.change_after("DELETE /projects/:project/members/:name", find_leaver, remove_member)
  })
}

// Has each change to a project's members wait for its turn. A handler can't see to that, since a
// `Curator` takes a connection and the project's lock before the handler runs.
pub data MemberChangesInTurn { max_body: Size }

pub MemberChangesInTurn is http.Order<Text> {
  fn answer(self, edit arrived: http.Arrived<Text>, steps: http.OrderSteps<Text>) -> http.Response {
    arrived.require_path()
    route = arrived.require_route()
    if arrived.pattern(route) != member_path { return arrived.run(steps, route) }

    // Neither a stranger nor a slow body may hold the turn.
    arrived.require_caller()
    arrived.read_body(steps, @max_body)

    project = project_in(arrived.values(route))
    turns.run_member_change(project, () => arrived.run(steps, route))
  }
}

fn project_in(path_values: [(Str, Str)]) -> Text {
  (_, project) = path_values.first_where(((name, _)) => name == "project")
    else panic("member_path has a :project")
  project
}

type ProjectName = Text where 1 <= it.char_count() <= 200
data NewProject is Json { name: ProjectName }
data Project is Json, Row { id: Id<Projects>, name: Text, role: Role }

fn add_project(caller: SignedIn<Text>, edit tx: Tx, new: NewProject) -> Created<Project> {
  projects = access.found_project(edit tx, caller)
  id = tx.execute_one<Id<Projects>>(
    "insert into {projects} (name) values ({new.name}) returning id"
  )
  Created(Project { id: row.required(id), name: new.name, role: :curator })
}

fn list_projects(
  caller: SignedIn<Text>,
  request: Request,
  paging: owned.Wanted<100>,
) -> Page<Project> {
  rows: sql.Rows<Project> = """
    select project.id, project.name, seat.role
    from {access.own_projects(caller)} project
    join {access.own_seats(caller)} seat on seat.tenant = project.id
    """
  sessions.snapshot(caller, request, tx => tx.page<Project>(rows, "name, id", paging.page()))
}

data Colleague is Json, Row { name: Text, role: Role }

fn list_members(member: Member, request: Request, paging: owned.Wanted<100>) -> Page<Colleague> {
  sessions.snapshot(member.caller, request, tx => {
    seats = access.seats(access.admit_again(edit tx, member))
    rows: sql.Rows<Colleague> = """
      select account.name, seat.role
      from {seats} seat join {access.names()} account on account.id = seat.who
      """
    tx.page<Colleague>(rows, "name", paging.page())
  })
}

fn find_account(curator: Curator, request: Request, name: Str) -> members.Member {
  sessions.while_signed_in(curator.caller, request, () => members_sql.by_name(name))
    else fail error.not_found("nobody has that name")
}

data NewRole is Json { role: Role }
data Appointment { who: Text, role: Role }

fn find_appointee(
  curator: Curator,
  take _key: CallKey,
  request: Request,
  name: Str,
  new: NewRole,
) -> Appointment {
  account = find_account(curator, request, name)
  if account.invited {
    fail error.conflict("They haven't accepted their invitation yet.", code: "not_accepted")
  }

  Appointment { who: account.id, role: new.role }
}

// Here and below, the database refuses to leave a project without a curator.
fn set_member(curator: Curator, edit tx: Tx, new: Appointment) {
  seat = access.editable_seat(edit tx, curator, new.who)
  tx.execute("""
    insert into {seat} (who, role) values ({new.who}, {new.role})
    on conflict (tenant, who) do update set role = excluded.role
    """)
}

fn find_leaver(curator: Curator, take _key: CallKey, request: Request, name: Str) -> Text {
  find_account(curator, request, name).id
}

fn remove_member(curator: Curator, edit tx: Tx, who: Text) {
  seat = access.editable_seat(edit tx, curator, who)
  tx.must_change("delete from {seat} where who = {who}")
}
