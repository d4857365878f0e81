// These tests run the real server on a simulated network, disk and clock.
import json
import server/scenarios { Reply, TestClient, anonymous, as_user }
import ./samples { fan, ring }

fn with_server(scenario: fn()) {
  scenarios.run(main, settings: ["ADMIN_NAME=boss", "ADMIN_PASSWORD=boss password"], scenario)
}

fn try_login(name: Str, password: Str) -> Reply {
  anonymous().post("/login", json.object().put("name", name).put("password", password).finish())
}

fn log_in(name: Str) -> TestClient { as_user(name).with_login(try_login(name, "{name} password")) }

fn add_person(by: TestClient, name: Str, role: Str) -> Reply {
  body = json.object().put("name", name).put("password", "{name} password").put("role", role)
  by.post("/people", body.finish())
}

fn hire(name: Str, role: Str = "engineer") -> TestClient {
  expect add_person(log_in("boss"), name, role).status() == 201
  log_in(name)
}

fn kiln_fan() -> Text { json.encode(fan([ring(8, 60)])) }

test "a profile is checked as it comes in" with scenarios {
  with_server(() => {
    ann = hire("ann")
    expect anonymous().post("/machines", kiln_fan()).status() == 401
    expect ann.post("/machines", kiln_fan()).int_at("profile.planes.0.holes.size") == 8
    for (good, bad) in [("45.00", "360"), ("60.00", "-1"), ("1480", "0"), ("1.000", "0")] {
      expect ann.post("/machines", kiln_fan().replace(good, bad)).status() == 400
    }
  })
}

test "only a supervisor adds people, and never above their own role" with scenarios {
  with_server(() => {
    (ann, sue) = (hire("ann"), hire("sue", "supervisor"))
    expect add_person(ann, "bob", "engineer").status() == 403
    expect add_person(sue, "bob", "admin").status() == 403
    expect add_person(sue, "bob", "engineer").status() == 201
    expect add_person(sue, "bob", "engineer").status() == 409
    expect ann.get("/people").text_at("items.2.role") == "supervisor"
  })
}

test "someone who is disabled is shut out at once" with scenarios {
  with_server(() => {
    (ann, sue) = (hire("ann"), hire("sue", "supervisor"))
    people = ann.get("/people")
    expect ann.delete("/people/{people.text_at("items.2.id")}").status() == 403
    expect sue.delete("/people/{people.text_at("items.0.id")}").status() == 403
    expect sue.delete("/people/{people.text_at("items.1.id")}").status() == 204
    expect ann.get("/people").status() == 401
    expect try_login("ann", "ann password").status() == 403
  })
}

test "people can replace the password that they were given" with scenarios {
  with_server(() => {
    change = `{"old_password":"ann password","password":"only Ann knows"}`
    expect hire("ann").post("/password", change).status() == 200
    expect try_login("ann", "ann password").status() == 401
    expect try_login("ann", "only Ann knows").status() == 200
  })
}

test "a supervisor approves the revision that they read" with scenarios {
  with_server(() => {
    (ann, sue) = (hire("ann"), hire("sue", "supervisor"))
    machine = "/machines/{ann.post("/machines", kiln_fan()).text_at("id")}"
    expect ann.post("{machine}/approval", `{"revision":1}`).status() == 403
    expect ann.put(machine, kiln_fan().replace("60.00", "600")).int_at("revision") == 2
    expect sue.post("{machine}/approval", `{"revision":1}`).text_at("error") == "wrong_revision"
    expect sue.post("{machine}/approval", `{"revision":2}`).status() == 200
    expect ann.get("/machines").json_at("items.0.approved") == "true"

    expect ann.put(machine, kiln_fan()).status() == 403
    expect sue.put(machine, kiln_fan()).status() == 200
    expect ann.get(machine).json_at("approval") == "null"
  })
}
