import tasks
import server/scenarios { Call, Reply, kill, served_routes, start, wait }
import server/test_db
import ./calls { give_role, is_signed_in, joined, new_project, send_file, signed_in, try_password }
import ./samples { file_a }
import ./scenes { with_references, with_server }
import ./stalls { stalled_import }

with scenarios, db.Db = test_db.of_scene()

test "only the right password signs someone in" {
  with_server(() => {
    expect try_password("admin", "a wrong guess").status() == 401
    expect try_password("nobody", "password of admin").status() == 401
    expect not try_password("admin", "password of admin").text_at("token").is_empty()
  })
}

test "ending the other sign-ins keeps this one, and everyone else's" {
  with_server(() => {
    (bench, office, laptop, bo) = (joined("ann"), signed_in("ann"), signed_in("ann"), joined("bo"))
    expect laptop.get("/sessions").int_at("items.size") == 3
    expect laptop.delete("/sessions/others").status() == 204
    expect not is_signed_in(bench) and not is_signed_in(office)

    kill()
    start([])
    expect not is_signed_in(bench) and not is_signed_in(office)
    expect bench.delete("/sessions/others").status() == 401
    expect laptop.get("/sessions").int_at("items.size") == 1
    expect is_signed_in(bo)
  })
}

test "signing out ends only this sign-in" {
  with_server(() => {
    (bench, laptop) = (joined("ann"), signed_in("ann"))
    expect bench.delete("/sessions/current").status() == 204
    expect not is_signed_in(bench) and is_signed_in(laptop)
  })
}

test "when two sign-ins end each other at once, just one is left" {
  with_server(() => {
    clients = [joined("ann"), signed_in("ann")]
    statuses = simulate(only: [], () => {
      tasks.map_index(2, i => clients[i].delete("/sessions/others").status())
    })

    expect statuses.sorted() == [204, 401]
    for i, client in clients { expect is_signed_in(client) == (statuses[i] == 204) }
  })
}

// ## Requests that began before their sign-in ended

// Returns the reply to a call whose body is still arriving when `meanwhile` has run.
fn held_back(call: Call, meanwhile: concurrent fn()) -> Reply {
  (reply, _) = tasks.all(
    () => Call { ..call, send_duration: 2s }.send(),
    () => {
      wait(200ms)
      meanwhile()
    },
  )

  reply
}

test "a search or a dry run that holds back its body is refused once its sign-in has ended" {
  with_references((ann, project) => {
    lab = signed_in("ann")
    search = lab.new_request("GET", "/models", "\{}")
    dry_run = lab.new_request("POST", "{project}/imports?version=1&dry_run=true", file_a(), :text)
    reply = held_back(each(search, dry_run), () => {
      expect ann.delete("/sessions/others").status() == 204
      expect send_file(ann, project).status() == 200
    })

    expect reply.status() == 401
  })
}

test "a dry run that's waiting its turn is refused once its sign-in has ended" {
  with_references((ann, project) => {
    (lab, di) = (signed_in("ann"), joined("di"))
    own_project = new_project(di, "Oats")
    _ = stalled_import(di, own_project, () => {
      _ = tasks.all(
        () => tasks.map_index(11, _ => { expect send_file(di, own_project).status() == 200 }),
        () => {
          wait(500ms)
          expect send_file(lab, project, query: "version=1&dry_run=true").status() == 401
        },
        () => {
          wait(1s)
          expect ann.delete("/sessions/others").status() == 204
          expect send_file(ann, project).status() == 200
        },
      )
    })
  })
}

// These need no sign-in, apart from the last, whose reply is always the same.
const routes_that_show_nothing: List<Text> = [
  "GET /healthz",
  "POST /sessions",
  "POST /invitations/accept",
  "DELETE /sessions/current",
]

// Returns a body that the route would take.
table body_for(route: Str) -> Str {
  "PUT /password"                         => `{"old_password":"password of admin","password":"a better secret"}`
  "PUT /references/:name/:version"        => "ACGT"
  "PUT /projects/:project/members/:name"  => `{"role":"curator"}`
  "POST /projects/:project/imports"       => "chr1\t.\tCDS\t3\t5\t.\t+\t0\tID=c"
  "POST /projects/:project/models"        => `{"gene":"g","reference":"chr1","version":1,"exons":[]}`
  "POST /projects" or "POST /invitations" => `{"name":"new"}`
  else                                    => `{}`
}

// It finds each route by itself, including any that's added later. A refusal can show something
// too, such as whether a model or a version is there yet, so it also asks for what isn't.
test "every route refuses a request that began before its sign-in ended" {
  with_references((ann, project) => {
    expect give_role(ann, project, "admin", :curator).status() == 204
    expect send_file(ann, project).status() == 200
    (lab, laptop) = (signed_in("admin"), signed_in("admin"))
    (number, name) = each(("1", "ann"), ("9", "nobody"))

    var calls = List<Call>()
    for (method, pattern) in served_routes() {
      route = "{method} {pattern}"
      if routes_that_show_nothing.has(route) { continue }

      path = pattern
        .replace("/projects/:project", project)
        .replace(":name", name)
        .replace(":id", number)
        .replace(":version", number)
      queries: List<Text> = if path.ends_with("/imports") {
        ["?version={number}", "?version={number}&dry_run=true"]
      } else {
        [""]
      }

      for query in queries {
        calls.push(lab.new_request(method, path + query, body_for(route)))
      }
    }

    (replies, _) = tasks.all(
      () => tasks.map_index(calls.size, i => held_back(calls[i], () => {})),
      () => {
        wait(200ms)
        expect laptop.delete("/sessions/others").status() == 204
      },
    )

    var answered = List<Text>()
    for i, call in calls {
      if replies[i].status() != 401 { answered.push("{call.method} {call.path}") }
    }

    expect calls.size >= 17 and answered == []
  })
}
