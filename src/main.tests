// Scenes run the real server beside an empty database, on a simulated network and clock. Each
// module's tests have the scenes for its routes.
import server/db { Schema }
import server/test_db

// The clock starts on 2027-03-01 at 09:00 UTC. That's 01:00 in this zone, an hour before the
// night's rechecks, so a scene needn't wait long for them.
pub const environment: [Str] = ["ADMIN_NAME=admin", "ADMIN_PASSWORD=password of admin", "TZ=PST8"]

pub fn with_server(scene: fn()) {
  test_db.run(main, database.Migrations.steps, settings: environment, scene)
}
