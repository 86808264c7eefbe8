// Scenes run the real server beside an empty database, on a simulated network and clock. Each
// module's tests have the scenes for its routes.
import server/db { Schema }
import server/test_db

pub fn with_server(scene: fn()) {
  settings = ["ADMIN_NAME=admin", "ADMIN_PASSWORD=password of admin"]
  test_db.run(main, database.Migrations.steps, settings: settings, scene)
}
