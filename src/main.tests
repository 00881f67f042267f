// A scene runs the real server beside an empty database, on a simulated network and clock.
import server/db { Schema }
import server/test_db

pub fn with_server(scene: fn()) { test_db.run(main, database.Migrations.steps, scene) }
