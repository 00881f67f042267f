// These tests run the real server beside an empty database, on a simulated network and clock.
import server/db { Schema }
import server/scenarios { anonymous }
import server/test_db
import ./firm { admin }

with scenarios
with Keys, KeyChecks = firm.test_keys()

fn with_server(scene: fn()) { test_db.run(main, database.Migrations.steps, scene) }

// ## Staff

test "the admin adds staff, and a stranger can't" {
  with_server(() => {
    ann = `{"name": "Ann Lee", "role": "consultant"}`
    expect anonymous().post("/staff", ann).status() == 401
    expect admin().post("/staff", ann).text_at("name") == "Ann Lee"
    expect admin().post("/staff", `{"name": "", "role": "consultant"}`).status() == 400
  })
}
