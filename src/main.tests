// A scene runs the real server beside an empty database, on a simulated network and clock.
import sql
import server/db { Schema }
import server/test_db

pub fn with_server(scene: fn()) { test_db.run(main, database.Migrations.steps, scene) }

// The server finds these rows in the tables as they were before clients had details.
pub fn with_rows_before_details(inserts: [Sql], scene: fn()) {
  test_db.run(main, database.Migrations.steps[..20], inserts: inserts, scene)
}

// The server finds these rows in the tables of its first release, and migrates them.
pub fn with_old_rows(inserts: [Sql], scene: fn()) {
  test_db.run(main, database.Migrations.steps[..17], inserts: inserts, scene)
}
