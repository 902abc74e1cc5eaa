// These tests run the real server beside an empty database, on a simulated network and clock,
// which starts on 2027-03-01.
import server/db { Schema }
import server/scenarios { anonymous }
import server/test_db
import ./scenes { admin, hire }

with scenarios
with Keys, KeyChecks = scenes.server_keys()

fn with_server(scene: fn()) { test_db.run(main, database.Migrations.steps, scene) }

// ## Accounts

test "only the admin hands out tokens, and a replaced or revoked one stops working" {
  with_server(() => {
    (clerk, reviewer) = (hire("clerk"), hire("reviewer"))
    expect admin().get("/accounts").text_at("items.1.role") == "reviewer"
    expect anonymous().get("/accounts").status() == 401
    expect clerk.post("/accounts/2/token", "").status() == 403
    expect reviewer.get("/accounts").status() == 403
    expect admin().post("/accounts", `{"name":"Al","role":"admin"}`).status() == 400

    expect admin().post("/accounts/1/token", "").status() == 201
    expect clerk.get("/accounts").status() == 401
    expect admin().delete("/accounts/2/token").status() == 204
    expect reviewer.get("/accounts").status() == 401
  })
}
