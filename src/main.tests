// These tests run the real server beside an empty database, on a simulated network and clock.
import json
import keys { FakeKeys }
import server/db { Schema }
import server/scenarios { Reply, anonymous }
import server/test_db

with scenarios

// The test database accepts any client, so its password is empty.
with Keys, KeyChecks = FakeKeys.with_keys([("DATABASE_URL", "".bytes)])

fn with_server(scene: fn()) {
  settings = ["ADMIN_NAME=admin", "ADMIN_PASSWORD=password of admin"]
  test_db.run(main, database.Migrations.steps, settings: settings, scene)
}

fn try_password(name: Str, password: Str) -> Reply {
  anonymous().post("/sessions", json.object().put("name", name).put("password", password).finish())
}

test "only the right password signs someone in" {
  with_server(() => {
    expect try_password("admin", "a wrong guess").status() == 401
    expect try_password("nobody", "password of admin").status() == 401
    expect not try_password("admin", "password of admin").text_at("token").is_empty()
  })
}
