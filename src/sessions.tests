import tasks
import server/scenarios { Reply, TestClient, anonymous, as_user, kill, start }
import ./main { with_server }
import ./people { joined }

with scenarios

pub fn try_password(name: Str, password: Str) -> Reply {
  anonymous().post("/sessions", json.object().put("name", name).put("password", password).finish())
}

pub fn signed_in(name: Str) -> TestClient {
  as_user(name).with_login(try_password(name, "password of {name}"))
}

test "only the right password signs someone in" {
  with_server(() => {
    expect try_password("admin", "a wrong guess").status() == 401
    expect try_password("nobody", "password of admin").status() == 401
    expect not try_password("admin", "password of admin").text_at("token").is_empty()
  })
}

pub fn is_signed_in(client: TestClient) -> Bool {
  status = client.get("/sessions").status()
  expect status is 200 | 401
  status == 200
}

test "ending the other sign-ins keeps this one, and everyone else's" {
  with_server(() => {
    (bench, office, laptop, bo) = (joined("ann"), signed_in("ann"), signed_in("ann"), joined("bo"))
    expect laptop.get("/sessions").int_at("items.size") == 3
    expect laptop.delete("/sessions/others").status() == 204
    expect not is_signed_in(bench) and not is_signed_in(office)

    kill()
    start([])
    expect not is_signed_in(bench) and not is_signed_in(office)
    expect bench.delete("/sessions/others").status() == 401
    expect laptop.get("/sessions").int_at("items.size") == 1
    expect is_signed_in(bo)
  })
}

test "signing out ends only this sign-in" {
  with_server(() => {
    (bench, laptop) = (joined("ann"), signed_in("ann"))
    expect bench.delete("/sessions/current").status() == 204
    expect not is_signed_in(bench) and is_signed_in(laptop)
  })
}

test "when two sign-ins end each other at once, just one is left" {
  with_server(() => {
    clients = [joined("ann"), signed_in("ann")]
    statuses = simulate(only: [], () => {
      tasks.map_index(2, i => clients[i].delete("/sessions/others").status())
    })

    expect statuses.sorted() == [204, 401]
    for i, client in clients { expect is_signed_in(client) == (statuses[i] == 204) }
  })
}
