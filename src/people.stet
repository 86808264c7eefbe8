// The admin invites people, and each chooses their own password.
import json { Json }
import server/account { Password }
import server/auth
import server/db { Tx }
import server/http { Anyone, NoLimit, Request, Response, SignedIn, Staff }
import server/members
import server/password_reset
import server/verbs { Verbs }
import ./database { accounts }

pub fn add_routes(edit router: http.Router<Text>) {
  // A code is never stored, so a retry can't be sent the same one. It gets a new one.
  router.change("POST /invitations", invite, key: :ignored)

  router.with(members.slow, group => {
    group.write("POST /invitations/accept", accept)
    group.write("PUT /password", change_password)
  })
}

data Invitee is Json { name: Text }

fn invite(admin: Staff<Text>, edit tx: Tx, invitee: Invitee) -> Response {
  code = auth.new_token()
  _ = password_reset.invite_by_hand(edit tx, invitee.name, code, members.as_staff(admin), accounts)
  http.json_with_token(201, "code", code)
}

data Acceptance is Json { code: Text, password: Password }

fn accept(_: Anyone<NoLimit>, request: Request, given: Acceptance) -> Response {
  password_reset.finish(request, given.code, given.password, accounts, (_, _) => http.empty(204))
}

data NewPassword is Json { old_password: Password, password: Password }

// This ends all of the caller's sign-ins, and the reply has a new one's token.
fn change_password(caller: SignedIn<Text>, request: Request, given: NewPassword) -> Response {
  members.new_password(
    request,
    caller,
    given.old_password,
    given.password,
    accounts,
    (_, member) => { member.to_response() },
  )
}
