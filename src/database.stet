// The tables, and how accounts are kept in them.
import server/db
import server/db_rules
import server/idempotency_sql
import server/jobs_sql
import server/members
import server/members_sql
import server/owned
import server/session_sql

pub const accounts: members_sql.Accounts = members_sql.Accounts {
  options: members.Options { record_devices: true },
}

const has_accepted: Literal =
  "exists (select 1 from st_member where id = new.who and login <> 'invited')"

pub type Migrations {}

// At startup the server runs any of these that it hasn't run before. To change a table, add a step
// at the end, and never edit one that has run.
pub Migrations is db.Schema {
  steps = [
    db.app_id("8494689077a8e9c1"),
    idempotency_sql.create_table,
    jobs_sql.create_calls_table,
    members_sql.create_table,
    session_sql.create_table,
    members_sql.create_reset_table,
    owned.create_memberships_table,
    db.step("create_project", "create table project (id text primary key, name text not null)"),
    db_rules.always(
      "project_has_curator",
      "project",
      "exists (select 1 from st_seat where tenant = project.id and role = 'curator')",
      message: "A project needs a curator.",
    ),
    // External storage is uncompressed, so Postgres reads an exon without the rest of its sequence.
    db.step(
      "create_reference",
      """
        create table reference (
          name text not null,
          version bigint not null,
          bases bytea not null,
          length bigint not null generated always as (length(bases)) stored,
          md5 text not null generated always as (md5(bases)) stored,
          primary key (name, version));
        alter table reference alter column bases set storage external
        """,
    ),
    db_rules.on_update("reference_is_final", "reference", "false"),
    db.step(
      "create_model",
      """
        create table model (
          id bigserial primary key,
          project text not null references project,
          annotator_id text not null,
          submitted_at timestamptz not null default now(),
          gene text not null,
          reference text not null,
          version bigint not null,
          exons jsonb not null,
          status text not null,
          rejection jsonb,
          foreign key (reference, version) references reference,
          constraint accepted_without_error check ((status = 'accepted') = (rejection is null)));
        create index model_by_project on model (project, id)
        """,
    ),
    db.step("index_model_by_gene", "create index model_by_gene on model (gene, id)"),
    // `recheck` is the latest verdict on a version that's newer than the one the model names.
    db.step(
      "add_model_recheck",
      """
        alter table model add column recheck jsonb;
        alter table model add column checked_version bigint not null
          generated always as (coalesce((recheck ->> 'version')::bigint, version)) stored;
        create index model_by_checked_version on model (reference, checked_version)
        """,
    ),
    // These are about writes, since a membership from before them may be an invitee's.
    db_rules.on_insert("new_member_has_accepted", "st_seat", has_accepted),
    db_rules.on_update("changed_member_has_accepted", "st_seat", has_accepted),
    // Only an imported model has one.
    db.step("add_model_transcript", "alter table model add column transcript text"),
    db.step(
      "index_model_by_transcript",
      """
        create index concurrently if not exists model_by_transcript
        on model (transcript, project, annotator_id, reference, id) where transcript is not null
        """,
    ),
  ]
}
