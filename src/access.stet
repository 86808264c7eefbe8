// Who is calling, and which rows they may reach. A statement takes each table from one of these
// functions, and the library adds the project's condition, so a handler can't forget it.

import error
import json { Json }
import sql { Row }
import server/auth
import server/db { Tx }
import server/http { SignedIn, Staff }
import server/members_sql { MemberName }
import server/owned
import server/row_ids
import server/tables { Admits, OfTenant }
import server/verbs
import ./turns

// ## Callers
// A role is held in one project. Whoever isn't in the path's project gets 404.

pub type Role = annotator | curator
pub Role is Json
pub Role is Row

pub data Seat is Row { role: Role }
pub type Seats = tables.Seats<Seat>

data InProject { project: Text }

pub check Member { project: owned.Tenant, me: auth.Owner, pub readonly caller: SignedIn<Text> }

pub Member is verbs.Caller<Text> {
  checks = ["member"]
  fn admit(take by: SignedIn<Text>, given: InProject, edit tx: Tx) -> Member {
    (project, _) = Seats.admit_in(edit tx, by.owner(), given.project)
    Member { project, me: by.owner(), caller: by }
  }
}

// Returns them with the role that they have now, or fails if they've left. A statement fails if its
// `Member` has had a change of role, so call this in each transaction of a long request.
pub fn admit_again(edit tx: Tx, member: Member) -> Member {
  (project, _) = Seats.admit_in(edit tx, member.me, member.project.id, lock: false)
  Member { project, me: member.me, caller: member.caller }
}

// Like `admit_again`, and a change to their membership then waits for the commit.
pub fn hold_seat(edit tx: Tx, member: Member) -> Member {
  turns.share_seat(edit tx, member.project.id, member.me.id)
  held = admit_again(edit tx, member)

  // A serializable transaction reads the seat as it once was. If that has changed, this reruns it.
  tx.execute("select from {Seats.writable(held.project)} where who = {held.me.id} for share")
  held
}

pub check Curator { project: owned.Tenant, pub readonly caller: SignedIn<Text> }

pub Curator is verbs.Caller<Text> {
  checks = ["member", "curator"]
  fn admit(take by: SignedIn<Text>, given: InProject, edit tx: Tx) -> Curator {
    // Without the lock, curators couldn't change their own membership.
    (project, seat) = Seats.admit_in(edit tx, by.owner(), given.project, lock: true)
    if seat.role is not :curator { fail error.forbidden() }
    Curator { project, caller: by }
  }
}

// ## Projects and their members

pub type Projects {}

Projects is OfTenant {
  name = "project"
  tenant_column = "id"
}

pub Projects is row_ids.Table {
  fn column() -> row_ids.Column { Projects.whole().ids_in("id") }
}

// Returns the place for the row of a new project, whose first curator is the caller.
pub fn found_project(edit tx: Tx, caller: SignedIn<Text>) -> sql.Writable<Projects> {
  Projects.writable(owned.create_tenant(edit tx, caller.owner(), Role.curator.name))
}

pub fn own_projects(caller: SignedIn<Text>) -> sql.Rows<Projects> {
  Projects.readable_in(Seats.tenants_of(caller.owner()))
}

pub fn own_seats(caller: SignedIn<Text>) -> sql.Rows<Seats> { Seats.rows_naming(caller.owner()) }

pub data Membership is Row { project: Text, who: Text, role: Role }

pub fn memberships_among(edit tx: Tx, me: auth.Owner, projects: [Text]) -> List<Membership> {
  tx.all<Membership>(
    "select tenant as project, who, role from {Seats.rows_naming(me)} where tenant = any({projects})"
  )
}

pub fn seats(member: Member) -> sql.Rows<Seats> { Seats.readable(member.project) }

// Waits for any transaction that holds this person's seat, and returns it to be changed or added.
pub fn editable_seat(edit tx: Tx, curator: Curator, who: Str) -> sql.Writable<Seats> {
  turns.take_seat(edit tx, curator.project.id, who)
  Seats.writable(curator.project).restrict_to("who = {who}")
}

// Every account's name. They aren't secret among colleagues, since a curator adds people by name.
pub fn names() -> sql.Rows<MemberName> { members_sql.member_names() }

// ## References
// Anyone who is signed in may read them, and only the admin adds or withdraws one.

pub type References {}
References is tables.Shared { name = "reference" }

pub fn references() -> sql.Rows<References> { References.rows().read_only() }

pub fn editable_references(_: Staff<Text>) -> sql.Writable<References, sql.Everyone> {
  References.rows()
}

// A lock needs rows that could be written. main.stet lets only `references.hold` have these.
pub fn lockable_references() -> sql.Writable<References, sql.Everyone> { References.rows() }

// ## Models

pub type Models {}

// No statement may change what was submitted, or its verdict on the version that it names.
Models is OfTenant {
  name = "model"
  tenant_column = "project"
  fixed = [
    "annotator_id", "gene", "transcript", "reference", "version", "exons", "status", "rejection",
  ]
}

pub fn own_models(member: Member) -> sql.Writable<Models> {
  Models.writable(member.project).restrict_to("annotator_id = {member.me.id}")
}

// The project is in a subquery so that Postgres doesn't plan for that one. If its statistics were
// older than the project, it would take it for empty, and read all of it for each transcript.
pub fn own_earlier_models(member: Member) -> sql.Rows<Models> {
  Models.readable_in(Seats.tenants_of(member.me))
    .where("project = (select {member.project.id}::text) and annotator_id = {member.me.id}")
}

pub fn Member.account(self) -> auth.Owner { @me }

// In the projects that someone belongs to now, they see their own models, and everyone's where
// they're a curator. Every route that shows a saved model reads it through this.
pub fn visible_models(me: auth.Owner) -> sql.Rows<Models> {
  curated = Seats.rows_naming(me).where("role = {Role.curator}")
  Models.readable_in(Seats.tenants_of(me))
    .where("annotator_id = {me.id} or project in (select tenant from {curated})")
}

// Every project's, with no caller. package.stet lets only rechecks.stet call this.
pub fn models_for_recheck() -> sql.Writable<Models, sql.Everyone> { Models.whole().shared() }
