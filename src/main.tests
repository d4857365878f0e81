// These tests run the real server on a simulated network, disk and clock.
import json
import server/scenarios { TestClient, anonymous, as_user }
import ./samples { fan, ring }

fn with_server(scenario: fn()) { scenarios.run(main, scenario) }

fn sign_up(name: Str) -> TestClient {
  as_user(name).with_login(anonymous().post("/join", "name={name}&password={name}+password", :form))
}

fn kiln_fan() -> Text { json.encode(fan([ring(8, 60)])) }

test "a profile is checked as it comes in" with scenarios {
  with_server(() => {
    ann = sign_up("ann")
    expect anonymous().post("/machines", kiln_fan()).status() == 401
    expect ann.post("/machines", kiln_fan()).int_at("profile.planes.0.holes.size") == 8
    for (good, bad) in [("45.00", "360"), ("60.00", "-1"), ("1480", "0"), ("1.000", "0")] {
      expect ann.post("/machines", kiln_fan().replace(good, bad)).status() == 400
    }
  })
}
