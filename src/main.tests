// These tests run the real server on a simulated network, disk and clock. The ones here are about
// races, crashes and access, and scenes/ has a file for each feature.
import json
import tasks
import server/access_test { Customer }
import server/request_search
import server/scenarios { kill, start }
import ./profile { Profile }
import ./samples { fan, holes, narrow_rotor, ring, usual_kit, wide_rotor }
import ./weights { Weight }
import ./scenes/client {
  amend, answer, approved_machine, hire, log_in, save_response, send, start_visit, told_a_trial,
  typed, weights_at, work,
}

pub fn with_server(scenario: fn()) {
  scenarios.run(main, settings: ["ADMIN_NAME=boss", "ADMIN_PASSWORD=boss password"], scenario)
}

// Sends each route a request that works, for the last two tests to vary. All the staff are one
// company, so these "customers" share everything.
fn set_up_staff(name: Str) -> Customer {
  (supervisor, engineer) = (hire(name, "supervisor"), hire("{name}-engineer"))
  (rotor, profile) =
    (narrow_rotor(), Profile { ..fan(narrow_rotor().planes), name: "{name}'s fan" })
  machine = "/machines/{engineer.post("/machines", json.encode(profile)).text_at("id")}"
  expect engineer.put(machine, json.encode(profile)).status() == 200
  expect supervisor.post("{machine}/approval", `{"revision":2}`).status() == 200
  var on_rotor = List<Weight>()
  first = answer(engineer, start_visit(engineer, machine), "kit", kit: usual_kit())
  passed =
    work(engineer, answer(engineer, first, "holes", blocked: holes([5])), rotor, edit on_rotor)
  expect save_response(supervisor, machine, passed).status() == 200
  expect answer(engineer, start_visit(engineer, machine), "stop").status() == 200

  // This visit stays open, so the profile can't be revised, and the response can still be saved.
  told = send(engineer, start_visit(engineer, machine), rotor.read([]))
  expect amend(engineer, told, typed(9), weights_at(told, "fitted")).status() == 200
  expect supervisor.delete("{machine}/response").status() == 204
  expect save_response(supervisor, machine, passed).status() == 200

  change =
    json.object().put("old_password", "{name}-spare password").put("password", "another password")
  expect hire("{name}-spare", "admin").post("/password", change.finish()).status() == 200
  Customer {
    people: [supervisor, engineer],
    refused: [
      (engineer, "POST DELETE /people/*"),
      (engineer, "POST /machines/:id/approval"),
      (engineer, "PUT DELETE /machines/:id/response"),
    ],
  }
}

test "of two engineers who start on a machine at once, one is refused" with scenarios {
  with_server(() => {
    (engineers, machine) = ([hire("ann"), hire("bob")], approved_machine(fan([ring(8, 60)])))
    statuses =
      simulate(only: [], () => tasks.map_index(2, i => start_visit(engineers[i], machine).status()))
    expect statuses.sorted() == [201, 409]
  })
}

test "when an amendment races with the next reading, just one counts" with scenarios {
  with_server(() => {
    ann = hire("ann")
    running = answer(ann, told_a_trial(ann), "confirm")
    statuses = simulate(only: [], () => tasks.map_index(2, i => {
      (if i == 0 { amend(ann, running, typed(9)) } else { send(ann, running, typed(4)) }).status()
    }))

    expect statuses.sorted() == [200, 409]
    shown = ann.get("/visits/{running.text_at("id")}")
    expect (shown.int_at("runs.size"), shown.json_at("runs.0.reading"))
      == if statuses[0] == 200 { (1, json.encode(typed(9))) } else { (2, json.encode(typed(8))) }
  })
}

test "when blocking a hole races with the confirmation that fills it, just one counts"
    with scenarios {
  with_server(() => {
    ann = hire("ann")
    trial = told_a_trial(ann)
    statuses = simulate(only: [], () => tasks.map_index(2, i => {
      if i == 0 {
        answer(ann, trial, "holes", blocked: holes([1]), fitted: []).status()
      } else {
        answer(ann, trial, "confirm").status()
      }
    }))

    expect statuses.sorted() == [200, 409]
    shown = ann.get("/visits/{trial.text_at("id")}")
    expect (shown.int_at("blocked.size"), shown.int_at("fitted.size"))
      == if statuses[0] == 200 { (1, 0) } else { (0, 1) }
  })
}

test "when a confirmation races with its repeat and a stop, just one counts" with scenarios {
  with_server(() => {
    (ann, boss, rotor) = (hire("ann"), log_in("boss"), narrow_rotor())
    trial = send(ann, start_visit(ann, approved_machine(fan(rotor.planes))), rotor.read([]))
    statuses = simulate(only: [], () => tasks.map_index(3, i => {
      if i == 0 {
        answer(boss, trial, "stop", fitted: []).status()
      } else {
        answer(ann, trial, "confirm").status()
      }
    }))

    expect statuses.sorted() == [200, 409, 409]
    expect ann.get("/visits/{trial.text_at("id")}").int_at("fitted.size")
      == if statuses[0] == 200 { 0 } else { 1 }
  })
}

// Each run has a different fault inside `simulate`: a crash, a power loss, a full disk or a failed
// sync.
test "whatever fails, an acknowledged weight is kept, and a retry doesn't fit it twice"
    with scenarios {
  with_server(() => {
    (ann, rotor) = (hire("ann"), narrow_rotor())
    trial = send(ann, start_visit(ann, approved_machine(fan(rotor.planes))), rotor.read([]))
    (visit, retrying) = ("/visits/{trial.text_at("id")}", ann.with_header("idempotency-key", "k"))
    reply = simulate(() => answer(retrying, trial, "confirm"))
    if reply.end is :status(200) { expect ann.get(visit).body == reply.body }

    expect answer(retrying, trial, "confirm").status() == 200
    expect ann.get(visit).json_at("fitted") == trial.json_at("instruction.fit")
  })
}

test "a visit goes on from where it was after a crash" with scenarios {
  with_server(() => {
    (ann, rotor) = (hire("ann"), wide_rotor())
    trial = send(ann, start_visit(ann, approved_machine(fan(rotor.planes))), rotor.read([]))
    var on_rotor = weights_at(trial, "instruction.fit")
    second = send(ann, answer(ann, trial, "confirm"), rotor.read(on_rotor))

    kill()
    start([])
    expect ann.get("/visits/{trial.text_at("id")}").body == second.body
    expect work(ann, second, rotor, edit on_rotor).int_at("runs.size") == 4
  })
}

test "strangers get nothing, and engineers don't get a supervisor's routes" with scenarios {
  set_time_limit(5m)
  access_test.run(with_server, set_up_staff, [:shared("/*")])
}

// This sends thousands of generated requests, and fails if one breaks a rule in state.stet, causes
// a panic or gets a 500.
test "no sequence of requests breaks a rule" (seed: request_search.Seed) with scenarios {
  set_time_limit(120s)
  request_search.run(with_server, seed, set_up_staff)
}
