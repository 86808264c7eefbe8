// Scenes run the real server beside an empty database, on a simulated network and clock. Each
// module's tests have the scenes for its routes, and what they share is in four files:
// - This one starts a scene, and reaches its servers and its database.
// - calls.tests calls the routes.
// - samples.tests has sequences, exons and files.
// - stalls.tests holds the server up, so that something can happen partway through a request.
//
// A file has `with db.Db = test_db.of_scene()` if its tests call `db` themselves, or through a
// stall or `with_old_project`.
import sql
import server/db { Schema }
import server/scenarios {
  HostProcess, TestClient, anonymous, becomes_true, kill, start, start_command, wait,
}
import server/test_db
import ./calls { joined, new_project, publish }
import ./database { Migrations }
import ./main
import ./samples { intact }

with scenarios

// ## Starting a scene

// The clock starts on 2027-03-01 at 09:00 UTC. That's 01:00 in this zone, an hour before the
// night's rechecks, so a scene needn't wait long for them.
const environment: [Str] = ["ADMIN_NAME=admin", "ADMIN_PASSWORD=password of admin", "TZ=PST8"]

pub fn with_server(scene: fn()) {
  test_db.run(main.main, Migrations.steps, settings: environment, scene)
}

// Runs a scene in which chr1's first version is `intact`, and ann curates a project.
pub fn with_project(scene: fn(TestClient, Str)) {
  with_server(() => {
    publish("chr1", 1, intact)
    ann = joined("ann")
    scene(ann, new_project(ann))
  })
}

// Like `with_project`, and chr2 is there too, which `file_a` needs.
pub fn with_references(scene: fn(TestClient, Str)) {
  with_project((ann, project) => {
    publish("chr2", 1, "TTAGGGTctacTTCAT")
    scene(ann, project)
  })
}

// Runs a scene on a database that had only its first `step_count` migrations when it got `rows`.
// Those have to make the project 'tenant:old', which ann then curates too.
pub fn with_old_project(step_count: Int, rows: Sql, scene: fn(TestClient, Str)) {
  steps = Migrations.steps[..step_count]
  test_db.run(main.main, steps, settings: environment, inserts: [rows], () => {
    ann = joined("ann")
    _ = db.execute("""
      insert into st_seat (tenant, who, role)
      select 'tenant:old', id, 'curator' from st_member where name = 'ann'
      """)

    scene(ann, "/projects/tenant:old")
  })
}

// ## Its servers

// Time passes quickest while the server is off.
pub fn skip(time: Duration) {
  kill()
  wait(time)
  start([])
}

pub fn on_second(client: TestClient) -> TestClient { client.with_port(9000) }

pub fn start_second_copy() -> HostProcess {
  process = start_command("PORT=9000")
  expect becomes_true(10s, () => on_second(anonymous()).get("/healthz").end is :status(200))
  process
}

// ## Its database

pub fn count_saved() -> Int { test_db.rows("select id from model").size }
