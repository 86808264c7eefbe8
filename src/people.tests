import server/scenarios { Reply, TestClient, anonymous, day, kill, start, wait }
import ./main { with_server }
import ./sessions { signed_in, try_password }

with scenarios

fn send_invitation(sender: TestClient, name: Str) -> Reply {
  sender.post("/invitations", json.object().put("name", name).finish())
}

fn use_code(code: Str, password: Str) -> Reply {
  body = json.object().put("code", code).put("password", password).finish()
  anonymous().post("/invitations/accept", body)
}

// Returns someone who has a new account, and is signed in.
pub fn joined(name: Str) -> TestClient {
  code = send_invitation(signed_in("admin"), name).text_at("code")
  expect use_code(code, "password of {name}").status() == 204
  signed_in(name)
}

test "only the admin invites, and never over an account that's in use" {
  with_server(() => {
    expect send_invitation(anonymous(), "bo").status() == 401
    expect send_invitation(joined("ann"), "bo").status() == 403
    expect send_invitation(signed_in("admin"), "Ann").status() == 409
  })
}

test "an invitation works once, within a week" {
  with_server(() => {
    admin = signed_in("admin")
    code = send_invitation(admin, "ann").text_at("code")
    expect use_code(code, "short").status() == 400
    expect use_code(code, "password of ann").status() == 204
    expect use_code(code, "a thief's password").status() == 403

    late = send_invitation(admin, "bo").text_at("code")
    kill()
    wait(day * 8)
    start([])
    expect use_code(late, "password of bo").status() == 403
  })
}

test "a new password takes the old one" {
  with_server(() => {
    ann = joined("ann")
    guessed = `{"old_password":"a wrong guess","password":"a better secret"}`
    expect ann.put("/password", guessed).status() == 403

    known = `{"old_password":"password of ann","password":"a better secret"}`
    expect ann.put("/password", known).status() == 200
    expect try_password("ann", "password of ann").status() == 401
    expect try_password("ann", "a better secret").status() == 200
  })
}
