// These tests run the real server on a simulated network, disk and clock.
import json
import tasks
import server/access_test { Customer }
import server/request_search
import server/scenarios { Reply, kill, move_clock, start }
import ./profile { Profile }
import ./samples {
  Rotor, ample_kit, fan, holes, hundreds, narrow_rotor, ring, roomy_fan, roomy_rotor, usual_kit,
  weight, wide_rotor,
}
import ./weights { Grams, Weight }
import ./scenes/client {
  amend, answer, approved_machine, correction_weights, far_from_bare, hire, id_of, is_refused,
  is_warned, kiln_fan, log_in, machine_of, new_visit, report_of, revise, save_response, send,
  start_visit, told_a_trial, told_to_undo, typed, weights_at, work,
}

pub fn with_server(scenario: fn()) {
  scenarios.run(main, settings: ["ADMIN_NAME=boss", "ADMIN_PASSWORD=boss password"], scenario)
}

test "of two engineers who start on a machine at once, one is refused" with scenarios {
  with_server(() => {
    (engineers, machine) = ([hire("ann"), hire("bob")], approved_machine(fan([ring(8, 60)])))
    statuses =
      simulate(only: [], () => tasks.map_index(2, i => start_visit(engineers[i], machine).status()))
    expect statuses.sorted() == [201, 409]
  })
}

test "the report lists the weights that are on, and the next visit starts with them"
    with scenarios {
  with_server(() => {
    (ann, machine) = (hire("ann"), approved_machine(fan(wide_rotor().planes)))
    var on_rotor = List<Weight>(), reports = List<(Reply, Text)>()
    for rotor in [
      wide_rotor(),
      Rotor { ..wide_rotor(), heavy: [(60, 190), (25, 300)] },
      wide_rotor(),
    ] {
      first = start_visit(ann, machine)
      expect weights_at(first, "fitted").sorted() == on_rotor.sorted()
      expect report_of(ann, first).status() == 409

      report = report_of(ann, work(ann, first, rotor, edit on_rotor))
      expect report.json_at("passed") == "true"
        and weights_at(report, "fitted") == on_rotor.sorted()
      expect report.json_at("final_reading") == json.encode(rotor.read(on_rotor))
      expect report.json_at("unsafe") == "false"
      reports.push((first, report.body))
    }

    expect log_in("boss").put(machine, kiln_fan()).status() == 200
    for (visit, body) in reports { expect report_of(ann, visit).body == body }
  })
}

test "the report says who worked on which revision, and how the machine shook before and after"
    with scenarios {
  with_server(() => {
    (ann, boss, rotor) = (hire("ann"), log_in("boss"), narrow_rotor())
    machine = approved_machine(fan([ring(4, 60)]))
    revise(machine, fan([ring(8, 60)]))

    trial = send(ann, start_visit(ann, machine), rotor.read([]))
    on_rotor = weights_at(trial, "instruction.fit")
    told = send(ann, answer(ann, trial, "confirm"), rotor.read(on_rotor))
    report = report_of(ann, answer(boss, told, "stop", fitted: on_rotor))
    expect machine_of(report) == machine and report.int_at("revision") == 2
    expect report.json_at("profile") == kiln_fan()
    expect report.text_at("started.by") == id_of(ann, "ann")
    expect report.text_at("ended.by") == id_of(ann, "boss")
    expect report.json_at("passed") == "false" and report.int_at("runs") == 2
    expect report.json_at("first_reading") == json.encode(rotor.read([]))
    expect report.json_at("final_reading") == json.encode(rotor.read(on_rotor))
  })
}

test "a stopped visit's report has the trial weight that was left on" with scenarios {
  with_server(() => {
    (ann, rotor) = (hire("ann"), narrow_rotor())
    trial = send(ann, start_visit(ann, approved_machine(fan(rotor.planes))), rotor.read([]))
    expect answer(ann, trial, "stop").text_at("error") == "weights_unknown"

    report = report_of(ann, answer(ann, answer(ann, trial, "confirm"), "stop"))
    expect report.json_at("fitted") == trial.json_at("instruction.fit")
    expect report.json_at("passed") == "false" and report.json_at("final_reading") == "null"
  })
}

test "a stop records an overloaded hole, and no visit starts until it's put right" with scenarios {
  with_server(() => {
    (ann, sue, rotor) = (hire("ann"), hire("sue", "supervisor"), roomy_rotor(40))
    machine = approved_machine(fan(rotor.planes))
    trial = send(ann, start_visit(ann, machine, kit: ample_kit()), rotor.read([]))
    opposed = List.filled(6, weight(1, 3, 100)) + List.filled(5, weight(1, 7, 100))
    on_rotor: List<Weight> = [weight(1, 2, 25)] + opposed
    stopped = answer(sue, trial, "stop", fitted: on_rotor)
    expect stopped.status() == 200
    expect stopped.text_at("say").contains("hole 3") and not stopped.contains("hole 2")

    for _ in 0..2 {
      report = report_of(ann, stopped)
      expect weights_at(report, "fitted") == on_rotor and report.json_at("final_reading") == "null"
      expect report.json_at("overloaded") == `[{"plane":1,"hole":3}]`
      kill()
      start([])
    }

    unlisted = start_visit(ann, machine)
    expect unlisted.status() == 409 and unlisted.text_at("error") == "weights_unknown"
    overloaded = start_visit(ann, machine, found: on_rotor)
    expect overloaded.status() == 400 and overloaded.text_at("error") == "over_limit"
    expect start_visit(ann, machine, found: opposed[1..]).status() == 201
  })
}

test "a stop records weights from outside the kit, and the next visit starts with them"
    with scenarios {
  with_server(() => {
    (boss, rotor) = (log_in("boss"), roomy_rotor(40))
    machine = approved_machine(fan(rotor.planes))
    trial = send(boss, start_visit(boss, machine, kit: ample_kit()), rotor.read([]))
    for bad in [List.filled(1, weight(1, 9, 25)), List.filled(65, weight(1, 2, 1))] {
      expect answer(boss, trial, "stop", fitted: bad).status() == 400
      expect boss.get("/visits/{trial.text_at("id")}").body == trial.body
    }

    on_rotor: List<Weight> =
      [weight(1, 2, 25)] + List.filled(4, weight(1, 3, 125)) + List.filled(4, weight(1, 7, 125))
    stopped = answer(boss, trial, "stop", fitted: on_rotor)
    expect stopped.status() == 200
    expect report_of(boss, stopped).json_at("overloaded") == "[]"
    expect weights_at(start_visit(boss, machine), "fitted") == on_rotor
  })
}

test "each machine's weights carry over, through restarts and a clock that's set back"
    with scenarios {
  with_server(() => {
    boss = log_in("boss")
    machines = [approved_machine(fan([ring(8, 60)])), approved_machine(fan([ring(8, 60)]))]
    var on_rotors = List.filled(2, List<Weight>())
    for turn in 1..=8 {
      first = start_visit(boss, machines[turn % 2])
      expect weights_at(first, "fitted") == on_rotors[turn % 2]
      expect first.json_at("kit") == json.encode(usual_kit())

      on_rotors[turn % 2] = [Weight { plane: 1, hole: turn, grams: 5 }]
      expect answer(boss, first, "stop", fitted: on_rotors[turn % 2]).status() == 200
      move_clock(-2h)
      if turn % 3 == 0 {
        kill()
        start([])
      }
    }
  })
}

test "once the holes are revised, the engineer has to say where the old weights are"
    with scenarios {
  with_server(() => {
    (boss, machine) = (log_in("boss"), approved_machine(fan([ring(4, 60)])))
    first = start_visit(boss, machine, found: [weight(1, 2, 5)])
    expect answer(boss, first, "stop").status() == 200
    revise(machine, fan([ring(8, 60)]))

    expect start_visit(boss, machine).text_at("error") == "weights_unknown"
    expect start_visit(boss, machine, found: [weight(1, 3, 5)]).status() == 201
  })
}

test "blocked holes carry over to the next visit, until the planes are revised" with scenarios {
  with_server(() => {
    (boss, rotor) = (log_in("boss"), roomy_rotor(40))
    machine = approved_machine(fan(rotor.planes))
    for (plane, hole) in [(1, 9), (2, 1), (1, 73), (3, 1), (1, 0)] {
      // Some of these can't be a Place, so the request is written out.
      body = "\{\"kit\":[],\"blocked\":[\{\"plane\":{plane},\"hole\":{hole}\}]\}"
      refused = boss.post("{machine}/visits", body)
      expect refused.status() == 400 and refused.text_at("error") == "no_such_hole"
    }

    first = start_visit(boss, machine, blocked: holes([5, 1, 5]))
    expect first.json_at("blocked") == `[{"plane":1,"hole":1},{"plane":1,"hole":5}]`
    expect report_of(boss, answer(boss, first, "stop")).json_at("blocked")
      == first.json_at("blocked")

    for planes in [rotor.planes, [ring(6, 500)]] {
      revise(machine, Profile { ..fan(planes), rpm: 990 })
      next = start_visit(boss, machine, found: [])
      expect next.json_at("blocked")
        == if planes == rotor.planes { first.json_at("blocked") } else { "[]" }
      expect answer(boss, next, "stop").status() == 200
    }
  })
}

test "after a stop with unsafe weights, no visit starts until safe ones are listed" with scenarios {
  with_server(() => {
    (ann, fitted) = (hire("ann"), hundreds(5))
    stopped =
      answer(ann, answer(ann, told_a_trial(ann), "confirm", fitted: fitted), "stop", fitted: fitted)
    kill()
    start([])

    machine = machine_of(stopped)
    expect is_warned(start_visit(ann, machine), "weights_unknown")
    for count in [5, 3] {
      found = hundreds(count)
      expect is_warned(start_visit(ann, machine, found: found), "unsafe_weights")
      misplaced = start_visit(ann, machine, found: found, blocked: holes([9]))
      expect is_refused(misplaced, 400, "no_such_hole")
    }

    expect is_refused(start_visit(ann, machine, found: hundreds(6)), 400, "over_limit")
    nowhere: List<Weight> = [weight(1, 9, 500)]
    expect is_refused(start_visit(ann, machine, found: nowhere), 400, "no_such_hole")
    expect start_visit(ann, machine, found: hundreds(2)).status() == 201

    expect stopped.text_at("say")
      .starts_with("The visit was stopped before it passed. Do not run the machine")
    report = report_of(ann, stopped)
    expect weights_at(report, "fitted") == hundreds(5) and report.json_at("unsafe") == "true"
  })
}

test "a stop is judged by its net change and by each weight, even before any run" with scenarios {
  with_server(() => {
    ann = hire("ann")
    for (on_rotor, is_unsafe) in [
      (hundreds(2), false),
      (hundreds(2) + [weight(1, 1, 10)], true),
      (hundreds(0) + [weight(1, 1, 250), weight(1, 5, 250)], true),
    ] {
      for open in [told_a_trial(ann), new_visit(ann)] {
        stopped = answer(ann, open, "stop", fitted: on_rotor)
        expect (stopped.text_at("say") != "The visit was stopped before it passed.") == is_unsafe
        expect report_of(ann, stopped).json_at("unsafe") == "{is_unsafe}"

        next = start_visit(ann, machine_of(stopped))
        expect if is_unsafe {
          is_warned(next, "weights_unknown")
        } else {
          weights_at(next, "fitted") == on_rotor
        }
      }
    }
  })
}

test "a stop with the weights of an earlier run is safe, however far back that is" with scenarios {
  with_server(() => {
    ann = hire("ann")
    told = send(ann, far_from_bare(ann), typed(1.5))
    stopped = answer(ann, told, "stop", fitted: [])
    expect report_of(ann, stopped).json_at("unsafe") == "false"
    expect start_visit(ann, machine_of(stopped)).status() == 201
  })
}

test "after an unsafe stop, `found` is only trusted once the planes have been revised"
    with scenarios {
  with_server(() => {
    (boss, planes) = (log_in("boss"), roomy_rotor(40).planes)
    machine = approved_machine(fan(planes))
    first = start_visit(boss, machine, found: hundreds(3))
    expect answer(boss, first, "stop", fitted: []).status() == 200

    for revised in [Profile { ..fan(planes), rpm: 100 }, fan([ring(6, 500)])] {
      revise(machine, revised)
      expect is_warned(start_visit(boss, machine), "weights_unknown")
      next = start_visit(boss, machine, found: [])
      expect if revised.planes == planes {
        is_warned(next, "unsafe_weights")
      } else {
        next.status() == 201
      }
    }
  })
}

test "a stop doesn't deny that there was a passing reading" with scenarios {
  with_server(() => {
    ann = hire("ann")
    undo = amend(ann, told_to_undo(ann), typed(0.9), fitted: [])
    stopped = answer(ann, undo, "stop", fitted: correction_weights())
    expect report_of(ann, stopped).json_at("final_reading") == json.encode(typed(0.9))
    expect stopped.text_at("say") == "The visit was stopped before it passed."
  })
}

// Revises the machine's only plane to be called "Wheel", and approves that.
fn rename_plane(machine: Str, take profile: Profile) {
  profile.planes[0].name = "Wheel"
  revise(machine, profile)
}

test "renaming a plane frees its blocked holes" with scenarios {
  with_server(() => {
    (ann, profile) = (hire("ann"), roomy_fan())
    machine = approved_machine(profile)
    first = start_visit(ann, machine, ample_kit(), blocked: holes([1]))
    expect answer(ann, first, "stop").status() == 200
    rename_plane(machine, profile)

    next = start_visit(ann, machine, kit: ample_kit())
    expect next.json_at("blocked") == "[]"
    expect send(ann, next, typed(8)).text_at("say").contains("Fit 20 g in Wheel hole 1")
  })
}

test "`found` is asked for because of unsafe weights, or else new planes, or else an overload"
    with scenarios {
  with_server(() => {
    (grams, at_first, once_renamed) = each<(Grams, Str, Str)>(
      (60, "The last visit left a hole overloaded", "The planes have been revised"),
      (300, "Do not run the machine", "Do not run the machine"),
    )

    (ann, profile) = (hire("ann"), fan([ring(8, 50)]))
    (machine, left) = (approved_machine(profile), [weight(1, 1, grams)])
    first = start_visit(ann, machine, kit: ample_kit())
    expect answer(ann, first, "stop", fitted: left).status() == 200
    seized = start_visit(ann, machine, ample_kit(), found: left, blocked: holes([1]))
    expect is_refused(seized, 400, "over_limit")

    before = start_visit(ann, machine, kit: ample_kit())
    rename_plane(machine, profile)
    after = start_visit(ann, machine, kit: ample_kit())
    for (refused, reason) in [(before, at_first), (after, once_renamed)] {
      expect is_refused(refused, 409, "weights_unknown")
      expect refused.text_at("message").starts_with(reason)
    }
  })
}

test "when an amendment races with the next reading, just one counts" with scenarios {
  with_server(() => {
    ann = hire("ann")
    running = answer(ann, told_a_trial(ann), "confirm")
    statuses = simulate(only: [], () => tasks.map_index(2, i => {
      (if i == 0 { amend(ann, running, typed(9)) } else { send(ann, running, typed(4)) }).status()
    }))

    expect statuses.sorted() == [200, 409]
    shown = ann.get("/visits/{running.text_at("id")}")
    expect (shown.int_at("runs.size"), shown.json_at("runs.0.reading"))
      == if statuses[0] == 200 { (1, json.encode(typed(9))) } else { (2, json.encode(typed(8))) }
  })
}

test "when blocking a hole races with the confirmation that fills it, just one counts"
    with scenarios {
  with_server(() => {
    ann = hire("ann")
    trial = told_a_trial(ann)
    statuses = simulate(only: [], () => tasks.map_index(2, i => {
      if i == 0 {
        answer(ann, trial, "holes", blocked: holes([1]), fitted: []).status()
      } else {
        answer(ann, trial, "confirm").status()
      }
    }))

    expect statuses.sorted() == [200, 409]
    shown = ann.get("/visits/{trial.text_at("id")}")
    expect (shown.int_at("blocked.size"), shown.int_at("fitted.size"))
      == if statuses[0] == 200 { (1, 0) } else { (0, 1) }
  })
}

test "when a confirmation races with its repeat and a stop, just one counts" with scenarios {
  with_server(() => {
    (ann, boss, rotor) = (hire("ann"), log_in("boss"), narrow_rotor())
    trial = send(ann, start_visit(ann, approved_machine(fan(rotor.planes))), rotor.read([]))
    statuses = simulate(only: [], () => tasks.map_index(3, i => {
      if i == 0 {
        answer(boss, trial, "stop", fitted: []).status()
      } else {
        answer(ann, trial, "confirm").status()
      }
    }))

    expect statuses.sorted() == [200, 409, 409]
    expect ann.get("/visits/{trial.text_at("id")}").int_at("fitted.size")
      == if statuses[0] == 200 { 0 } else { 1 }
  })
}

// Each run has a different fault inside `simulate`: a crash, a power loss, a full disk or a failed
// sync.
test "whatever fails, an acknowledged weight is kept, and a retry doesn't fit it twice"
    with scenarios {
  with_server(() => {
    (ann, rotor) = (hire("ann"), narrow_rotor())
    trial = send(ann, start_visit(ann, approved_machine(fan(rotor.planes))), rotor.read([]))
    (visit, retrying) = ("/visits/{trial.text_at("id")}", ann.with_header("idempotency-key", "k"))
    reply = simulate(() => answer(retrying, trial, "confirm"))
    if reply.end is :status(200) { expect ann.get(visit).body == reply.body }

    expect answer(retrying, trial, "confirm").status() == 200
    expect ann.get(visit).json_at("fitted") == trial.json_at("instruction.fit")
  })
}

test "a visit goes on from where it was after a crash" with scenarios {
  with_server(() => {
    (ann, rotor) = (hire("ann"), wide_rotor())
    trial = send(ann, start_visit(ann, approved_machine(fan(rotor.planes))), rotor.read([]))
    var on_rotor = weights_at(trial, "instruction.fit")
    second = send(ann, answer(ann, trial, "confirm"), rotor.read(on_rotor))

    kill()
    start([])
    expect ann.get("/visits/{trial.text_at("id")}").body == second.body
    expect work(ann, second, rotor, edit on_rotor).int_at("runs.size") == 4
  })
}

// Sends each route a request that works, for the next two tests to vary. All the staff are one
// company, so these "customers" share everything.
fn set_up_staff(name: Str) -> Customer {
  (supervisor, engineer) = (hire(name, "supervisor"), hire("{name}-engineer"))
  (rotor, profile) =
    (narrow_rotor(), Profile { ..fan(narrow_rotor().planes), name: "{name}'s fan" })
  machine = "/machines/{engineer.post("/machines", json.encode(profile)).text_at("id")}"
  expect engineer.put(machine, json.encode(profile)).status() == 200
  expect supervisor.post("{machine}/approval", `{"revision":2}`).status() == 200
  var on_rotor = List<Weight>()
  first = answer(engineer, start_visit(engineer, machine), "kit", kit: usual_kit())
  passed =
    work(engineer, answer(engineer, first, "holes", blocked: holes([5])), rotor, edit on_rotor)
  expect save_response(supervisor, machine, passed).status() == 200
  expect answer(engineer, start_visit(engineer, machine), "stop").status() == 200

  // This visit stays open, so the profile can't be revised, and the response can still be saved.
  told = send(engineer, start_visit(engineer, machine), rotor.read([]))
  expect amend(engineer, told, typed(9), weights_at(told, "fitted")).status() == 200
  expect supervisor.delete("{machine}/response").status() == 204
  expect save_response(supervisor, machine, passed).status() == 200

  change =
    json.object().put("old_password", "{name}-spare password").put("password", "another password")
  expect hire("{name}-spare", "admin").post("/password", change.finish()).status() == 200
  Customer {
    people: [supervisor, engineer],
    refused: [
      (engineer, "POST DELETE /people/*"),
      (engineer, "POST /machines/:id/approval"),
      (engineer, "PUT DELETE /machines/:id/response"),
    ],
  }
}

test "strangers get nothing, and engineers don't get a supervisor's routes" with scenarios {
  set_time_limit(5m)
  access_test.run(with_server, set_up_staff, [:shared("/*")])
}

// This sends thousands of generated requests, and fails if one breaks a rule in state.stet, causes
// a panic or gets a 500.
test "no sequence of requests breaks a rule" (seed: request_search.Seed) with scenarios {
  set_time_limit(120s)
  request_search.run(with_server, seed, set_up_staff)
}
