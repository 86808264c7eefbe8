// A service that checks the reading frames of gene models. Any number of copies can share the
// database. NOTES.md lists the rules that must always hold, and README.md says what checks each.

import backoff
import cores
import error
import settings
import system
import zone { Zone }
import server/config
import server/db { Db }
import server/http
import server/members
import server/members_sql
import server/session { Sessions }
import server/session_sql
import ./access
import ./database { accounts }
import ./imports
import ./people
import ./projects
import ./rechecks
import ./references
import ./saving
import ./search
import ./sessions
import ./submissions
import ./uploads

// The library knows a role by its number. Everyone else has 0.
const admin_role = 1

// Nothing else changes which versions there are.
claim never uses access.editable_references except [uploads.add_version, uploads.withdraw]
claim never uses access.lockable_references except [references.hold]

// No route can add a model without the claims on `models.check` and on one of these two.
claim never uses access.own_models except [saving.save, saving.save_all]

// An import learns only which of the caller's own models its file repeats.
claim never uses access.own_earlier_models except [imports.find_unchanged]

// A new route that shows models has to be listed here. Have it call `visibility.confirm_visible`,
// as these do, apart from the last, which shows the caller what they've just submitted.
claim never uses access.visible_models except [
  search.search_models,
  submissions.show,
  submissions.show_submitted,
]

fn add_routes(edit router: http.Router<Text>, local: Zone) {
  people.add_routes(edit router)
  sessions.add_routes(edit router)
  projects.add_routes(edit router)
  uploads.add_routes(edit router)
  submissions.add_routes(edit router)
  imports.add_routes(edit router)
  search.add_routes(edit router)
  router.background(() => rechecks.start_each_night(local))
  router.background(rechecks.run_batches)
  router.health("/healthz", () => true)
}

fn main() {
  system.private_file_modes()
  host = settings.host("HOST") else "127.0.0.1"
  port = settings.port("PORT") else 8080
  local = zone.local(system.time_zone())
  http_config = http.Config { max_body: 65_536, staff_role: admin_role }

  // Check the settings first, since a migration can't be undone.
  http_config.validate(host)

  // Transactions behave as if they ran one at a time, so what a handler has checked is still true
  // when it commits.
  var opened = db.open_from_settings(db.all_serializable())
  opened.migrate<database.Migrations>()
  with Db = opened {
    // It's safe to repeat even if it may have been saved, since each name is only used once.
    backoff.retry(
      () => members.add_admin_from_env("ADMIN_NAME", "ADMIN_PASSWORD", accounts, admin_role),
      should_retry: e => error.is_unavailable(e.status, e.cause),
    )
  }

  cores.each(config.core_count(port), _ => {
    with Db = opened, Sessions = session_sql.in_db() {
      http.serve(
        host,
        port,
        http_config,
        request => members_sql.identify_caller(request, accounts),
        http.json_errors,
        router => add_routes(edit router, local),
        order: projects.MemberChangesInTurn { max_body: http_config.max_body },
      )
    }
  })
}
