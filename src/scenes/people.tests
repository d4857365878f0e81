// Accounts, roles and signing in.
import server/scenarios
import ../main { with_server }
import ./client { add_person, hire, log_in, try_login }

test "only a supervisor adds people, and never above their own role" with scenarios {
  with_server(() => {
    (ann, sue) = (hire("ann"), hire("sue", "supervisor"))
    expect add_person(ann, "bob", "engineer").status() == 403
    expect add_person(sue, "bob", "admin").status() == 403
    expect add_person(sue, "bob", "engineer").status() == 201
    expect add_person(sue, "bob", "engineer").status() == 409
    expect ann.get("/people").text_at("items.2.role") == "supervisor"
  })
}

test "someone who is disabled is shut out at once" with scenarios {
  with_server(() => {
    (ann, sue) = (hire("ann"), hire("sue", "supervisor"))
    people = ann.get("/people")
    expect ann.delete("/people/{people.text_at("items.2.id")}").status() == 403
    expect sue.delete("/people/{people.text_at("items.0.id")}").status() == 403
    expect sue.delete("/people/{people.text_at("items.1.id")}").status() == 204
    expect ann.get("/people").status() == 401
    expect try_login("ann", "ann password").status() == 403
  })
}

test "people can replace the password that they were given" with scenarios {
  with_server(() => {
    change = `{"old_password":"ann password","password":"only Ann knows"}`
    expect hire("ann").post("/password", change).status() == 200
    expect try_login("ann", "ann password").status() == 401
    expect try_login("ann", "only Ann knows").status() == 200
  })
}

test "logging out ends that session, and no other" with scenarios {
  with_server(() => {
    (first, second) = (hire("ann"), log_in("ann"))
    expect first.post("/logout", "").status() == 204
    expect first.get("/machines").status() == 401 and second.get("/machines").status() == 200
  })
}
