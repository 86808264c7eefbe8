import json
import server/scenarios { Reply, TestClient, anonymous, as_user }
import ./main { with_server }

with scenarios

pub fn try_password(name: Str, password: Str) -> Reply {
  anonymous().post("/sessions", json.object().put("name", name).put("password", password).finish())
}

pub fn signed_in(name: Str) -> TestClient {
  as_user(name).with_login(try_password(name, "password of {name}"))
}

test "only the right password signs someone in" {
  with_server(() => {
    expect try_password("admin", "a wrong guess").status() == 401
    expect try_password("nobody", "password of admin").status() == 401
    expect not try_password("admin", "password of admin").text_at("token").is_empty()
  })
}
