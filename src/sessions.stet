// Signing in and out.
import json { Json }
import server/db
import server/http { Anyone, NoLimit, Request, Response, SignedIn }
import server/members { SessionInfo }
import server/members_sql
import server/rules
import server/verbs { Verbs }
import ./database { accounts }

pub fn add_routes(edit router: http.Router<Text>) {
  router.with(members.slow, group => group.write("POST /sessions", sign_in))
  router.read("GET /sessions", list)
  router.write("DELETE /sessions/current", sign_out)
  router.write("DELETE /sessions/others", end_others)
}

// The library slows down whoever guesses passwords, so the route needs no limit of its own.
fn sign_in(_: Anyone<NoLimit>, request: Request) -> Response {
  members.log_in_by_name(request, accounts)
}

data Sessions is Json { items: List<SessionInfo> }

fn list(caller: SignedIn<Text>, request: Request) -> Sessions {
  Sessions { items: members_sql.list_sessions(request, rules.caller(caller), accounts) }
}

fn sign_out(caller: SignedIn<Text>, request: Request) -> Response {
  members.log_out(request, caller, accounts)
}

// `session_sql.end_others` is for a change of password, and needs that password.
fn end_others(caller: SignedIn<Text>, request: Request) {
  others = list(caller, request).items.filter(session => not session.is_current)
  db.transaction(tx => {
    for session in others {
      members.end_session(edit tx, caller.id, session.id, accounts)
    }
  })
}
