// Signing in and out, and showing nothing to a sign-in that has ended.
import error
import json { Json }
import server/db { Tx }
import server/http { Anyone, NoLimit, Request, Response, SignedIn }
import server/marks
import server/members { SessionInfo }
import server/members_sql
import server/rules
import server/verbs { Verbs }
import ./database { accounts }

pub fn add_routes(edit router: http.Router<Text>) {
  router.with(members.slow, group => group.write("POST /sessions", sign_in))
  router.read("GET /sessions", list)
  router.write("DELETE /sessions/current", sign_out)
  router.write("DELETE /sessions/others", end_others)
}

// The library slows down whoever guesses passwords, so the route needs no limit of its own.
fn sign_in(_: Anyone<NoLimit>, request: Request) -> Response {
  members.log_in_by_name(request, accounts)
}

data Sessions is Json { items: List<SessionInfo> }

fn list(caller: SignedIn<Text>, request: Request) -> Sessions {
  Sessions { items: members_sql.list_sessions(request, rules.caller(caller), accounts) }
}

fn sign_out(caller: SignedIn<Text>, request: Request) -> Response {
  members.log_out(request, caller, accounts)
}

// `session_sql.end_others` is for a change of password, and needs that password.
fn end_others(caller: SignedIn<Text>, request: Request) {
  others = list(caller, request).items.filter(session => not session.is_current)
  db.transaction(tx => {
    for session in others {
      members.end_session(edit tx, caller.id, session.id, accounts)
    }
  })
}

// ## Reading for a caller
// The library checks a sign-in as its request arrives, and again in a transaction that writes. But
// a request may read long after it arrived. One that's still signed in once it has read can only
// have seen what was saved before it ended.

fn confirm(caller: SignedIn<Text>, request: Request) {
  if not list(caller, request).items.any(session => session.is_current) {
    fail error.new(401, code: "session_ended")
  }
}

// Fails with 401 if their sign-in has ended by the time that `look` has. That replaces a refusal
// too, since one can say what's been saved.
pub fn while_signed_in<R>(
  caller: SignedIn<Text>,
  request: Request,
  look: fn() -> R fails error.Error,
) -> R {
  found = look() catch e {
    confirm(caller, request)
    fail e
  }

  confirm(caller, request)
  found
}

// A route reads through this, in place of `db.snapshot`.
pub fn snapshot<R>(caller: SignedIn<Text>, request: Request, look: marks.Snapshot<Tx, R>) -> R {
  while_signed_in(caller, request, () => db.snapshot(look))
}
