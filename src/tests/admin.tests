// The admin's accounts, centers and cities.
import keys { KeyChecks }
import server/scenarios { anonymous }
import ../main { with_server }
import ./scenes { add_places, admin, hire, put_city }

with scenarios
with Keys, KeyChecks = scenes.server_keys()

test "only the admin hands out tokens, and a replaced or revoked one stops working" {
  with_server(() => {
    (clerk, reviewer) = (hire("clerk"), hire("reviewer"))
    expect admin().get("/accounts").text_at("items.1.role") == "reviewer"
    expect anonymous().get("/accounts").status() == 401
    expect clerk.post("/accounts/2/token", "").status() == 403
    expect reviewer.get("/accounts").status() == 403
    expect admin().post("/accounts", `{"name":"Al","role":"admin"}`).status() == 400

    expect admin().post("/accounts/1/token", "").status() == 201
    expect clerk.get("/accounts").status() == 401
    expect admin().delete("/accounts/2/token").status() == 204
    expect reviewer.get("/accounts").status() == 401
  })
}

test "the admin sets a city's requirements, and others read them" {
  with_server(() => {
    add_places()
    clerk = hire("clerk")
    expect clerk.get("/centers").int_at("items.size") == 2
    expect clerk.get("/cities").text_at("items.0.requirements.2.vehicles.1") == "van"
    expect clerk.get("/checks").json_at("4") == `{"check":"phone","relies_on":["phone"]}`
    expect clerk.put("/cities/porto", `{"name":"Porto","requirements":[]}`).status() == 403

    expect put_city("porto", [`{"name":"Reachable","any_of":["phone"]}`]).status() == 204
    expect put_city("porto", [`{"name":"Impossible","any_of":[]}`]).status() == 400
    expect put_city("porto", [`{"name":"Unknown","any_of":["horoscope"]}`]).status() == 400
    expect clerk.get("/cities").text_at("items.1.requirements.0.name") == "Reachable"
  })
}
