// What the scenes share: requests, ways to read their replies, and visits that are under way.
import json { Json }
import server/scenarios { Reply, TestClient, anonymous, as_user }
import ../profile { Profile }
import ../reading { Reading }
import ../samples { Rotor, ample_kit, fan, ring, roomy_fan, usual_kit, weight }
import ../weights { Kit, Place, Weight }

pub fn try_login(name: Str, password: Str) -> Reply {
  anonymous().post("/login", json.object().put("name", name).put("password", password).finish())
}

pub fn log_in(name: Str) -> TestClient {
  as_user(name).with_login(try_login(name, "{name} password"))
}

pub fn add_person(by: TestClient, name: Str, role: Str) -> Reply {
  body = json.object().put("name", name).put("password", "{name} password").put("role", role)
  by.post("/people", body.finish())
}

pub fn hire(name: Str, role: Str = "engineer") -> TestClient {
  expect add_person(log_in("boss"), name, role).status() == 201
  log_in(name)
}

pub fn id_of(reader: TestClient, name: Str) -> Text {
  people = reader.get("/people")
  for at in 0..people.int_at("items.size") {
    if people.text_at("items.{at}.name") == name { return people.text_at("items.{at}.id") }
  }

  panic("nobody has that name")
}

pub fn kiln_fan() -> Text { json.encode(fan([ring(8, 60)])) }

// Returns the path of a new machine, which the admin has approved.
pub fn approved_machine(profile: Profile) -> Text {
  boss = log_in("boss")
  machine = "/machines/{boss.post("/machines", json.encode(profile)).text_at("id")}"
  expect boss.post("{machine}/approval", `{"revision":1}`).status() == 200
  machine
}

// The admin makes this the machine's next revision, and approves it.
pub fn revise(machine: Str, profile: Profile) {
  boss = log_in("boss")
  revision = boss.get(machine).int_at("revision") + 1
  expect boss.put(machine, json.encode(profile)).status() == 200
  expect boss.post("{machine}/approval", "\{\"revision\":{revision}\}").status() == 200
}

pub fn save_response(by: TestClient, machine: Str, shown: Reply) -> Reply {
  by.put("{machine}/response", json.object().put("visit", shown.text_at("id")).finish())
}

data NewVisit is Json { kit: Kit, found: List<Weight>?, blocked: List<Place>?, fresh_trials: Bool? }

// A field that's none is left out of the request.
pub fn start_visit(
  engineer: TestClient,
  machine: Str,
  kit: Kit = usual_kit(),
  found: List<Weight>? = none,
  blocked: List<Place>? = none,
  fresh_trials: Bool? = none,
) -> Reply {
  engineer.post("{machine}/visits", json.encode(NewVisit { kit, found, blocked, fresh_trials }))
}

data Answer is Json {
  step: Int,
  reading: Reading?,
  kit: Kit?,
  lost: Kit?,
  blocked: List<Place>?,
  fitted: List<Weight>?,
}

// Answers the step that `shown` is at. A field that's none is left out of the request.
pub fn answer(
  engineer: TestClient,
  shown: Reply,
  action: Str,
  reading: Reading? = none,
  kit: Kit? = none,
  lost: Kit? = none,
  blocked: List<Place>? = none,
  fitted: List<Weight>? = none,
) -> Reply {
  body = Answer { step: shown.int_at("step"), reading, kit, lost, blocked, fitted }
  engineer.post("/visits/{shown.text_at("id")}/{action}", json.encode(body))
}

// A reading of one vibration.
pub fn typed(amplitude: F64, degrees: F64 = 180) -> Reading { [samples.shown(amplitude, degrees)] }

pub fn send(engineer: TestClient, shown: Reply, reading: Reading) -> Reply {
  answer(engineer, shown, "readings", reading)
}

pub fn amend(
  engineer: TestClient,
  shown: Reply,
  reading: Reading,
  fitted: List<Weight>? = none,
) -> Reply {
  answer(engineer, shown, "amend", reading, fitted: fitted)
}

// Does as it's told, and sends each of these amplitudes at 180°.
pub fn send_all(engineer: TestClient, first: Reply, amplitudes: [F64]) -> Reply {
  var last = copy first
  for amplitude in amplitudes {
    if last.text_at("status") == "fit" { last = answer(engineer, last, "confirm") }
    last = send(engineer, last, typed(amplitude))
  }

  last
}

// Follows the replies' instructions until the visit passes or is stuck, and returns the last reply.
pub fn work(
  engineer: TestClient,
  first: Reply,
  rotor: Rotor,
  edit on_rotor: List<Weight>,
) -> Reply {
  var shown = copy first
  while shown.text_at("status") is "measure" | "fit" {
    if shown.text_at("status") == "fit" {
      for removed in weights_at(shown, "instruction.remove") {
        _ = on_rotor.remove(on_rotor.find(removed) else panic("that weight isn't on the rotor"))
      }

      on_rotor += weights_at(shown, "instruction.fit")
      shown = answer(engineer, shown, "confirm")
    }

    shown = send(engineer, shown, rotor.read(on_rotor))
  }

  shown
}

pub fn report_of(reader: TestClient, shown: Reply) -> Reply {
  reader.get("/visits/{shown.text_at("id")}/report")
}

pub fn weights_at(reply: Reply, path: Str) -> List<Weight> {
  json.try_decode<List<Weight>>(reply.json_at(path)) else panic("those aren't weights")
}

pub fn machine_of(shown: Reply) -> Text { "/machines/{shown.text_at("machine")}" }

pub fn is_told(shown: Reply, purpose: Str, remove: [Weight], fit: [Weight]) -> Bool {
  (shown.text_at("status"), shown.text_at("purpose")) == ("fit", purpose)
    and weights_at(shown, "instruction.remove") == remove
    and weights_at(shown, "instruction.fit") == fit
}

pub fn is_stuck(shown: Reply, dead_end: Str) -> Bool {
  shown.text_at("status") == "stuck" and shown.text_at("dead_end") == dead_end
}

pub fn is_refused(reply: Reply, status: Int, code: Str) -> Bool {
  reply.status() == status and reply.text_at("error") == code
}

pub fn is_warned(reply: Reply, code: Str) -> Bool {
  is_refused(reply, 409, code) and reply.text_at("message").starts_with("Do not run the machine")
}

pub fn is_unchanged(reader: TestClient, shown: Reply) -> Bool {
  reader.get("/visits/{shown.text_at("id")}").body == shown.body
}

// A visit to a new `roomy_fan`, with `ample_kit`.
pub fn new_visit(engineer: TestClient) -> Reply {
  start_visit(engineer, approved_machine(roomy_fan()), kit: ample_kit())
}

// A visit to a new fan that reads 8 at 180°, which has been told to fit 20 g in hole 1.
pub fn told_a_trial(engineer: TestClient) -> Reply {
  trial = send(engineer, new_visit(engineer), typed(8))
  expect weights_at(trial, "instruction.fit") == [weight(1, 1, 20)]
  trial
}

// The same visit, once that trial has read 4 at 180°.
pub fn told_a_correction(engineer: TestClient) -> Reply {
  send_all(engineer, told_a_trial(engineer), [4])
}

// A visit whose correction, of `correction_weights`, was sent as 9 at 180°.
pub fn told_to_undo(engineer: TestClient) -> Reply {
  undo = send_all(engineer, told_a_correction(engineer), [9])
  expect undo.text_at("runs.2.verdict") == "unexpected"
  expect is_told(undo, "undo", correction_weights(), [])
  undo
}

pub fn correction_weights() -> List<Weight> { [weight(1, 1, 50), weight(1, 5, 10)] }

// A visit that waits to run its second correction, which leaves eight weights with a net 407 g.
pub fn far_from_bare(engineer: TestClient) -> Reply {
  first = send_all(engineer, new_visit(engineer), [8.4, 8, 7.4, 6.4, 5.4])
  second = send(engineer, answer(engineer, first, "confirm"), typed(4.34, 178))
  running = answer(engineer, second, "confirm")
  expect running.text_at("purpose") == "correction" and running.int_at("fitted.size") == 8
  running
}
