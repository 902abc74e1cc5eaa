// Starts the real server for the tests in tests/. It runs beside a database of its own, on a
// simulated network and clock, which starts on 2027-03-01.
import sql
import server/db { Schema }
import server/test_db

pub fn with_server(scene: fn()) { with_server_on(database.Migrations.steps, [], scene) }

// The database starts with these migrations and rows, and the server runs any later migrations.
pub fn with_server_on(migrations: [db.Step], rows: [Sql], scene: fn()) {
  test_db.run(main, migrations, inserts: rows, scene)
}
