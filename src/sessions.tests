import tasks
import server/scenarios { Call, Reply, TestClient, anonymous, as_user, kill, start, wait }
import ./imports { file_a, send_file, stalled_import, with_references }
import ./main { with_server }
import ./people { joined }
import ./projects { new_project }

with scenarios

pub fn try_password(name: Str, password: Str) -> Reply {
  anonymous().post("/sessions", json.object().put("name", name).put("password", password).finish())
}

pub fn signed_in(name: Str) -> TestClient {
  as_user(name).with_login(try_password(name, "password of {name}"))
}

test "only the right password signs someone in" {
  with_server(() => {
    expect try_password("admin", "a wrong guess").status() == 401
    expect try_password("nobody", "password of admin").status() == 401
    expect not try_password("admin", "password of admin").text_at("token").is_empty()
  })
}

pub fn is_signed_in(client: TestClient) -> Bool {
  status = client.get("/sessions").status()
  expect status is 200 | 401
  status == 200
}

test "ending the other sign-ins keeps this one, and everyone else's" {
  with_server(() => {
    (bench, office, laptop, bo) = (joined("ann"), signed_in("ann"), signed_in("ann"), joined("bo"))
    expect laptop.get("/sessions").int_at("items.size") == 3
    expect laptop.delete("/sessions/others").status() == 204
    expect not is_signed_in(bench) and not is_signed_in(office)

    kill()
    start([])
    expect not is_signed_in(bench) and not is_signed_in(office)
    expect bench.delete("/sessions/others").status() == 401
    expect laptop.get("/sessions").int_at("items.size") == 1
    expect is_signed_in(bo)
  })
}

test "signing out ends only this sign-in" {
  with_server(() => {
    (bench, laptop) = (joined("ann"), signed_in("ann"))
    expect bench.delete("/sessions/current").status() == 204
    expect not is_signed_in(bench) and is_signed_in(laptop)
  })
}

test "when two sign-ins end each other at once, just one is left" {
  with_server(() => {
    clients = [joined("ann"), signed_in("ann")]
    statuses = simulate(only: [], () => {
      tasks.map_index(2, i => clients[i].delete("/sessions/others").status())
    })

    expect statuses.sorted() == [204, 401]
    for i, client in clients { expect is_signed_in(client) == (statuses[i] == 204) }
  })
}

// ## Requests that began before their sign-in ended

// Returns the reply to a call whose body is still arriving when `meanwhile` has run.
fn held_back(call: Call, meanwhile: concurrent fn()) -> Reply {
  (reply, _) = tasks.all(
    () => Call { ..call, send_duration: 2s }.send(),
    () => {
      wait(200ms)
      meanwhile()
    },
  )

  reply
}

test "a search or a dry run that holds back its body is refused once its sign-in has ended" {
  with_references((ann, project) => {
    lab = signed_in("ann")
    search = lab.new_request("GET", "/models", "\{}")
    dry_run = lab.new_request("POST", "{project}/imports?version=1&dry_run=true", file_a(), :text)
    reply = held_back(each(search, dry_run), () => {
      expect ann.delete("/sessions/others").status() == 204
      expect send_file(ann, project).status() == 200
    })

    expect reply.status() == 401
  })
}

test "a dry run that's waiting its turn is refused once its sign-in has ended" {
  with_references((ann, project) => {
    (lab, di) = (signed_in("ann"), joined("di"))
    own_project = new_project(di, "Oats")
    _ = stalled_import(di, own_project, () => {
      _ = tasks.all(
        () => tasks.map_index(11, _ => { expect send_file(di, own_project).status() == 200 }),
        () => {
          wait(500ms)
          expect send_file(lab, project, query: "version=1&dry_run=true").status() == 401
        },
        () => {
          wait(1s)
          expect ann.delete("/sessions/others").status() == 204
          expect send_file(ann, project).status() == 200
        },
      )
    })
  })
}
