// Profiles, their approval, and saved responses.
import json
import server/scenarios { TestClient, anonymous }
import ../main { with_server }
import ../samples { Rotor, fan, narrow_rotor, roomy_fan, wide_rotor }
import ../weights { Weight }
import ./client {
  answer, approved_machine, hire, id_of, is_refused, kiln_fan, log_in, machine_of, new_visit,
  save_response, send, send_all, start_visit, work,
}

// Returns the purpose of the first instruction of a new visit, and stops it.
fn first_purpose(engineer: TestClient, machine: Str, fresh_trials: Bool? = none) -> Text {
  first = start_visit(engineer, machine, found: [], fresh_trials: fresh_trials)
  told = send(engineer, first, wide_rotor().read([]))
  expect answer(engineer, told, "stop", fitted: []).status() == 200
  told.text_at("purpose")
}

test "a profile is checked as it comes in" with scenarios {
  with_server(() => {
    ann = hire("ann")
    expect anonymous().post("/machines", kiln_fan()).status() == 401
    expect ann.post("/machines", kiln_fan()).int_at("profile.planes.0.holes.size") == 8
    for (good, bad) in [("45.00", "360"), ("60.00", "-1"), ("1480", "0"), ("1.000", "0")] {
      expect ann.post("/machines", kiln_fan().replace(good, bad)).status() == 400
    }
  })
}

test "a supervisor approves the revision that they read" with scenarios {
  with_server(() => {
    (ann, sue) = (hire("ann"), hire("sue", "supervisor"))
    machine = "/machines/{ann.post("/machines", kiln_fan()).text_at("id")}"
    expect ann.post("{machine}/approval", `{"revision":1}`).status() == 403
    expect ann.put(machine, kiln_fan().replace("60.00", "600")).int_at("revision") == 2
    expect sue.post("{machine}/approval", `{"revision":1}`).text_at("error") == "wrong_revision"
    expect sue.post("{machine}/approval", `{"revision":2}`).status() == 200
    expect ann.get("/machines").json_at("items.0.approved") == "true"

    expect ann.put(machine, kiln_fan()).status() == 403
    expect sue.put(machine, kiln_fan()).status() == 200
    expect ann.get(machine).json_at("approval") == "null"
  })
}

test "an approval and a saved response name the supervisor who gave them" with scenarios {
  with_server(() => {
    (ann, sue) = (hire("ann"), hire("sue", "supervisor"))
    machine = approved_machine(fan(narrow_rotor().planes))
    expect sue.post("{machine}/approval", `{"revision":1}`).status() == 200

    var on_rotor = List<Weight>()
    passed = work(ann, start_visit(ann, machine), narrow_rotor(), edit on_rotor)
    saved = save_response(sue, machine, passed)
    expect saved.text_at("approval.by") == id_of(ann, "boss")
    expect saved.text_at("response.approval.by") == id_of(ann, "sue")
  })
}

test "a response spares later trials only while a supervisor has it saved" with scenarios {
  with_server(() => {
    (ann, sue) = (hire("ann"), hire("sue", "supervisor"))
    machine = approved_machine(fan(wide_rotor().planes))
    var on_rotor = List<Weight>()
    passed = work(ann, start_visit(ann, machine), wide_rotor(), edit on_rotor)
    expect save_response(ann, machine, passed).status() == 403
    expect save_response(sue, machine, passed).json_at("response.planes") == "[1,2]"

    worn = Rotor { ..wide_rotor(), heavy: [(60, 190), (25, 300)] }
    later = work(ann, start_visit(ann, machine), worn, edit on_rotor)
    expect later.text_at("status") == "passed" and later.int_at("runs.size") == 2
    expect save_response(sue, machine, later).text_at("error") == "no_trials"
    expect first_purpose(ann, machine) == "correction"
    expect first_purpose(ann, machine, fresh_trials: true) == "trial"

    expect ann.delete("{machine}/response").status() == 403
    expect sue.delete("{machine}/response").status() == 204
    expect first_purpose(ann, machine) == "trial"
  })
}

test "a response comes from a passed visit to the same revision of the same machine"
    with scenarios {
  with_server(() => {
    (boss, profile) = (log_in("boss"), fan(wide_rotor().planes))
    machine = approved_machine(profile)
    first = start_visit(boss, machine)
    expect save_response(boss, machine, first).text_at("error") == "not_passed"

    var on_rotor = List<Weight>()
    passed = work(boss, first, wide_rotor(), edit on_rotor)
    expect save_response(boss, approved_machine(profile), passed).text_at("error")
      == "wrong_revision"
    expect save_response(boss, machine, passed).status() == 200

    expect boss.put(machine, kiln_fan()).json_at("response") == "null"
    expect boss.post("{machine}/approval", `{"revision":2}`).status() == 200
    expect save_response(boss, machine, passed).text_at("error") == "wrong_revision"

    on_rotor.clear()
    again = work(boss, start_visit(boss, machine, found: []), narrow_rotor(), edit on_rotor)
    expect save_response(boss, machine, again).json_at("response.planes") == "[1]"
  })
}

test "a profile that's sent again unchanged is a new draft, and loses its response" with scenarios {
  with_server(() => {
    (ann, sue) = (hire("ann"), hire("sue", "supervisor"))
    passed = send_all(ann, new_visit(ann), [8, 4, 0])
    machine = machine_of(passed)
    expect save_response(sue, machine, passed).status() == 200

    draft = sue.put(machine, json.encode(roomy_fan()))
    expect draft.int_at("revision") == 2
    expect draft.json_at("approval") == "null" and draft.json_at("response") == "null"
    expect sue.post("{machine}/approval", `{"revision":2}`).status() == 200
    expect is_refused(save_response(sue, machine, passed), 409, "wrong_revision")
  })
}
