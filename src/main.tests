// These tests run the real server on a simulated network, disk and clock.
import json
import tasks
import server/access_test { Customer }
import server/request_search
import server/scenarios { Reply, kill, move_clock, start }
import ./profile { Profile }
import ./samples {
  Rotor, ample_kit, fan, holes, hundreds, kit_of, narrow_rotor, ring, roomy_fan, roomy_rotor,
  usual_kit, weight, wide_rotor,
}
import ./weights { Grams, Kit, Weight }
import ./scenes/client {
  amend, answer, approved_machine, correction_weights, far_from_bare, hire, id_of, is_refused,
  is_stuck, is_told, is_unchanged, is_warned, kiln_fan, log_in, machine_of, new_visit, report_of,
  revise, save_response, send, send_all, start_visit, told_a_correction, told_a_trial, told_to_undo,
  typed, weights_at, work,
}

pub fn with_server(scenario: fn()) {
  scenarios.run(main, settings: ["ADMIN_NAME=boss", "ADMIN_PASSWORD=boss password"], scenario)
}

test "of two engineers who start on a machine at once, one is refused" with scenarios {
  with_server(() => {
    (engineers, machine) = ([hire("ann"), hire("bob")], approved_machine(fan([ring(8, 60)])))
    statuses =
      simulate(only: [], () => tasks.map_index(2, i => start_visit(engineers[i], machine).status()))
    expect statuses.sorted() == [201, 409]
  })
}

test "the report lists the weights that are on, and the next visit starts with them"
    with scenarios {
  with_server(() => {
    (ann, machine) = (hire("ann"), approved_machine(fan(wide_rotor().planes)))
    var on_rotor = List<Weight>(), reports = List<(Reply, Text)>()
    for rotor in [
      wide_rotor(),
      Rotor { ..wide_rotor(), heavy: [(60, 190), (25, 300)] },
      wide_rotor(),
    ] {
      first = start_visit(ann, machine)
      expect weights_at(first, "fitted").sorted() == on_rotor.sorted()
      expect report_of(ann, first).status() == 409

      report = report_of(ann, work(ann, first, rotor, edit on_rotor))
      expect report.json_at("passed") == "true"
        and weights_at(report, "fitted") == on_rotor.sorted()
      expect report.json_at("final_reading") == json.encode(rotor.read(on_rotor))
      expect report.json_at("unsafe") == "false"
      reports.push((first, report.body))
    }

    expect log_in("boss").put(machine, kiln_fan()).status() == 200
    for (visit, body) in reports { expect report_of(ann, visit).body == body }
  })
}

test "the report says who worked on which revision, and how the machine shook before and after"
    with scenarios {
  with_server(() => {
    (ann, boss, rotor) = (hire("ann"), log_in("boss"), narrow_rotor())
    machine = approved_machine(fan([ring(4, 60)]))
    revise(machine, fan([ring(8, 60)]))

    trial = send(ann, start_visit(ann, machine), rotor.read([]))
    on_rotor = weights_at(trial, "instruction.fit")
    told = send(ann, answer(ann, trial, "confirm"), rotor.read(on_rotor))
    report = report_of(ann, answer(boss, told, "stop", fitted: on_rotor))
    expect machine_of(report) == machine and report.int_at("revision") == 2
    expect report.json_at("profile") == kiln_fan()
    expect report.text_at("started.by") == id_of(ann, "ann")
    expect report.text_at("ended.by") == id_of(ann, "boss")
    expect report.json_at("passed") == "false" and report.int_at("runs") == 2
    expect report.json_at("first_reading") == json.encode(rotor.read([]))
    expect report.json_at("final_reading") == json.encode(rotor.read(on_rotor))
  })
}

test "a stopped visit's report has the trial weight that was left on" with scenarios {
  with_server(() => {
    (ann, rotor) = (hire("ann"), narrow_rotor())
    trial = send(ann, start_visit(ann, approved_machine(fan(rotor.planes))), rotor.read([]))
    expect answer(ann, trial, "stop").text_at("error") == "weights_unknown"

    report = report_of(ann, answer(ann, answer(ann, trial, "confirm"), "stop"))
    expect report.json_at("fitted") == trial.json_at("instruction.fit")
    expect report.json_at("passed") == "false" and report.json_at("final_reading") == "null"
  })
}

test "a stop records an overloaded hole, and no visit starts until it's put right" with scenarios {
  with_server(() => {
    (ann, sue, rotor) = (hire("ann"), hire("sue", "supervisor"), roomy_rotor(40))
    machine = approved_machine(fan(rotor.planes))
    trial = send(ann, start_visit(ann, machine, kit: ample_kit()), rotor.read([]))
    opposed = List.filled(6, weight(1, 3, 100)) + List.filled(5, weight(1, 7, 100))
    on_rotor: List<Weight> = [weight(1, 2, 25)] + opposed
    stopped = answer(sue, trial, "stop", fitted: on_rotor)
    expect stopped.status() == 200
    expect stopped.text_at("say").contains("hole 3") and not stopped.contains("hole 2")

    for _ in 0..2 {
      report = report_of(ann, stopped)
      expect weights_at(report, "fitted") == on_rotor and report.json_at("final_reading") == "null"
      expect report.json_at("overloaded") == `[{"plane":1,"hole":3}]`
      kill()
      start([])
    }

    unlisted = start_visit(ann, machine)
    expect unlisted.status() == 409 and unlisted.text_at("error") == "weights_unknown"
    overloaded = start_visit(ann, machine, found: on_rotor)
    expect overloaded.status() == 400 and overloaded.text_at("error") == "over_limit"
    expect start_visit(ann, machine, found: opposed[1..]).status() == 201
  })
}

test "a stop records weights from outside the kit, and the next visit starts with them"
    with scenarios {
  with_server(() => {
    (boss, rotor) = (log_in("boss"), roomy_rotor(40))
    machine = approved_machine(fan(rotor.planes))
    trial = send(boss, start_visit(boss, machine, kit: ample_kit()), rotor.read([]))
    for bad in [List.filled(1, weight(1, 9, 25)), List.filled(65, weight(1, 2, 1))] {
      expect answer(boss, trial, "stop", fitted: bad).status() == 400
      expect boss.get("/visits/{trial.text_at("id")}").body == trial.body
    }

    on_rotor: List<Weight> =
      [weight(1, 2, 25)] + List.filled(4, weight(1, 3, 125)) + List.filled(4, weight(1, 7, 125))
    stopped = answer(boss, trial, "stop", fitted: on_rotor)
    expect stopped.status() == 200
    expect report_of(boss, stopped).json_at("overloaded") == "[]"
    expect weights_at(start_visit(boss, machine), "fitted") == on_rotor
  })
}

test "each machine's weights carry over, through restarts and a clock that's set back"
    with scenarios {
  with_server(() => {
    boss = log_in("boss")
    machines = [approved_machine(fan([ring(8, 60)])), approved_machine(fan([ring(8, 60)]))]
    var on_rotors = List.filled(2, List<Weight>())
    for turn in 1..=8 {
      first = start_visit(boss, machines[turn % 2])
      expect weights_at(first, "fitted") == on_rotors[turn % 2]
      expect first.json_at("kit") == json.encode(usual_kit())

      on_rotors[turn % 2] = [Weight { plane: 1, hole: turn, grams: 5 }]
      expect answer(boss, first, "stop", fitted: on_rotors[turn % 2]).status() == 200
      move_clock(-2h)
      if turn % 3 == 0 {
        kill()
        start([])
      }
    }
  })
}

test "once the holes are revised, the engineer has to say where the old weights are"
    with scenarios {
  with_server(() => {
    (boss, machine) = (log_in("boss"), approved_machine(fan([ring(4, 60)])))
    first = start_visit(boss, machine, found: [weight(1, 2, 5)])
    expect answer(boss, first, "stop").status() == 200
    revise(machine, fan([ring(8, 60)]))

    expect start_visit(boss, machine).text_at("error") == "weights_unknown"
    expect start_visit(boss, machine, found: [weight(1, 3, 5)]).status() == 201
  })
}

test "a visit that's stuck goes on when the engineer fetches more weights" with scenarios {
  with_server(() => {
    (ann, rotor) = (hire("ann"), narrow_rotor())
    first = start_visit(ann, approved_machine(fan(rotor.planes)), kit_of(1, [20]))
    var on_rotor = List<Weight>()
    stuck = work(ann, first, rotor, edit on_rotor)
    expect stuck.text_at("dead_end") == "no_better_weights"

    resumed = answer(ann, stuck, "kit", kit: usual_kit())
    expect resumed.text_at("purpose") == "correction"
    expect work(ann, resumed, rotor, edit on_rotor).text_at("status") == "passed"
  })
}

test "a kit of huge weights gives no trial, until small ones are added" with scenarios {
  with_server(() => {
    (boss, machine) = (log_in("boss"), approved_machine(fan([ring(72, 1000)])))
    stuck = send(boss, start_visit(boss, machine, kit: kit_of(4, [1000])), typed(8))
    expect stuck.text_at("status") == "stuck" and stuck.text_at("dead_end") == "no_usable_trial"

    trial = answer(boss, stuck, "kit", kit: kit_of(4, [1000, 20]))
    expect trial.text_at("purpose") == "trial"
    expect weights_at(trial, "instruction.fit") == [Weight { plane: 1, hole: 1, grams: 20 }]
  })
}

test "a weight that was fitted just before a change of kit isn't forgotten" with scenarios {
  with_server(() => {
    (ann, machine) = (hire("ann"), approved_machine(fan([ring(8, 20)])))
    first = start_visit(ann, machine, kit_of(2, [10]))
    trial = send(ann, first, narrow_rotor().read([]))
    ten = Weight { plane: 1, hole: 2, grams: 10 }
    expect weights_at(trial, "instruction.fit") == [ten, ten]

    // Ann fits one, and can't find the other. The hole has no room for her 20 g as well.
    kit = kit_of(1, [10, 20])
    expect answer(ann, trial, "kit", kit: kit).status() == 409
    replaced = answer(ann, trial, "kit", kit: kit, fitted: [ten])
    expect weights_at(replaced, "instruction.remove") == [ten]
    expect weights_at(replaced, "instruction.fit") == [Weight { ..ten, grams: 20 }]
  })
}

test "blocked holes carry over to the next visit, until the planes are revised" with scenarios {
  with_server(() => {
    (boss, rotor) = (log_in("boss"), roomy_rotor(40))
    machine = approved_machine(fan(rotor.planes))
    for (plane, hole) in [(1, 9), (2, 1), (1, 73), (3, 1), (1, 0)] {
      // Some of these can't be a Place, so the request is written out.
      body = "\{\"kit\":[],\"blocked\":[\{\"plane\":{plane},\"hole\":{hole}\}]\}"
      refused = boss.post("{machine}/visits", body)
      expect refused.status() == 400 and refused.text_at("error") == "no_such_hole"
    }

    first = start_visit(boss, machine, blocked: holes([5, 1, 5]))
    expect first.json_at("blocked") == `[{"plane":1,"hole":1},{"plane":1,"hole":5}]`
    expect report_of(boss, answer(boss, first, "stop")).json_at("blocked")
      == first.json_at("blocked")

    for planes in [rotor.planes, [ring(6, 500)]] {
      revise(machine, Profile { ..fan(planes), rpm: 990 })
      next = start_visit(boss, machine, found: [])
      expect next.json_at("blocked")
        == if planes == rotor.planes { first.json_at("blocked") } else { "[]" }
      expect answer(boss, next, "stop").status() == 200
    }
  })
}

test "a trial whose hole is blocked goes elsewhere, and the visit passes without that hole"
    with scenarios {
  with_server(() => {
    ann = hire("ann")
    trial = told_a_trial(ann)
    expect trial.json_at("blocked") == "[]"
    expect is_refused(answer(ann, trial, "holes", blocked: holes([1])), 409, "weights_unknown")

    moved = answer(ann, trial, "holes", blocked: holes([1]), fitted: [])
    expect moved.text_at("purpose") == "trial"
    var on_rotor = List<Weight>()
    last = work(ann, moved, roomy_rotor(40), edit on_rotor)
    expect last.text_at("status") == "passed"
    for at in 0..last.int_at("runs.size") {
      expect weights_at(last, "runs.{at}.fitted").all(each => each.hole != 1)
    }

    expect report_of(ann, last).json_at("blocked") == `[{"plane":1,"hole":1}]`
    expect is_refused(answer(ann, last, "holes", blocked: []), 409, "wrong_step")
  })
}

test "a trial weight that seizes stays on, and costs one run but no trial" with scenarios {
  with_server(() => {
    (ann, sue, rotor) = (hire("ann"), hire("sue", "supervisor"), roomy_rotor(40))
    seized = weight(1, 1, 20)
    baseline = answer(ann, told_a_correction(ann), "holes", blocked: holes([1]), fitted: [seized])
    expect baseline.text_at("status") == "measure" and baseline.text_at("purpose") == "baseline"

    told = send(ann, baseline, rotor.read([seized]))
    expect told.text_at("purpose") == "correction"
    expect (weights_at(told, "instruction.remove") + weights_at(told, "instruction.fit")).all(
      each => each.hole != 1
    )
    expect is_refused(answer(ann, told, "confirm", fitted: []), 409, "hole_blocked")
    expect is_refused(answer(ann, told, "kit", kit: ample_kit(), fitted: []), 409, "hole_blocked")

    var on_rotor: List<Weight> = [seized]
    passed = work(ann, told, rotor, edit on_rotor)
    expect passed.text_at("status") == "passed"
    expect List.filled_by(passed.int_at("runs.size"), at => passed.text_at("runs.{at}.purpose"))
      == ["baseline", "trial", "baseline", "correction"]
    expect weights_at(report_of(ann, passed), "fitted").filter(each => each.hole == 1) == [seized]

    machine = machine_of(passed)
    expect save_response(sue, machine, passed).status() == 200
    kill()
    start([])
    expect ann.get(machine).int_at("revision") == 1
      and ann.get(machine).json_at("approval") != "null"

    next = start_visit(ann, machine)
    expect next.json_at("blocked") == `[{"plane":1,"hole":1}]`
    expect answer(ann, next, "stop", fitted: []).status() == 200
    expect start_visit(ann, machine, blocked: []).json_at("blocked") == "[]"
  })
}

test "with every hole blocked a visit is stuck, until its engineer frees them" with scenarios {
  with_server(() => {
    (ann, sue, rotor) = (hire("ann"), hire("sue", "supervisor"), roomy_rotor(40))
    machine = approved_machine(fan(rotor.planes))
    first = start_visit(ann, machine, ample_kit(), blocked: holes([8, 7, 6, 5, 4, 3, 3, 2, 1]))
    expect first.json_at("blocked") == json.encode(holes([1, 2, 3, 4, 5, 6, 7, 8]))

    stuck = send(ann, first, rotor.read([]))
    expect stuck.text_at("status") == "stuck" and stuck.text_at("dead_end") == "no_usable_trial"
    expect stuck.text_at("say").contains("blocked: wheel hole 1 (0°), ")
    expect is_refused(answer(ann, stuck, "holes", blocked: holes([9])), 400, "no_such_hole")
    expect answer(sue, stuck, "holes", blocked: []).status() == 403
    expect weights_at(answer(ann, stuck, "holes", blocked: []), "instruction.fit")
      == [weight(1, 1, 20)]
  })
}

test "a hole can't be blocked with unsafe weights in it, but the visit can be stopped"
    with scenarios {
  with_server(() => {
    ann = hire("ann")
    (trial, fitted) = (told_a_trial(ann), hundreds(3))
    refused = answer(ann, trial, "holes", blocked: holes([1]), fitted: fitted)
    expect is_refused(refused, 409, "unsafe_weights") and is_unchanged(ann, trial)
    expect refused.text_at("message").starts_with("Do not run the machine")
    expect answer(ann, trial, "stop", fitted: fitted).status() == 200
  })
}

test "a trial that went in another hole is recorded and calculated from as it was fitted"
    with scenarios {
  with_server(() => {
    (ann, rotor) = (hire("ann"), roomy_rotor(40))
    var on_rotor: List<Weight> = [weight(1, 3, 20)]
    running = answer(ann, told_a_trial(ann), "confirm", fitted: on_rotor)
    told = send(ann, running, rotor.read(on_rotor))
    expect weights_at(told, "runs.1.fitted") == on_rotor
    expect told.json_at("runs.1.reading") == `[{"amplitude":8.944,"degrees":153.43}]`
    expect told.text_at("runs.1.verdict") == "trial_accepted"

    last = work(ann, told, rotor, edit on_rotor)
    expect last.text_at("status") == "passed" and last.int_at("runs.size") == 3
  })
}

test "another trial is only run if it's from the kit, safe and heavy enough" with scenarios {
  with_server(() => {
    ann = hire("ann")
    half = answer(ann, told_a_trial(ann), "confirm", fitted: [weight(1, 1, 10)])
    expect half.text_at("status") == "measure" and half.text_at("purpose") == "trial"

    opposed: List<Weight> = [weight(1, 1, 20), weight(1, 5, 20)]
    for on_rotor in [opposed, hundreds(3)] {
      trial = told_a_trial(ann)
      held = answer(ann, trial, "confirm", fitted: on_rotor)
      expect weights_at(held, "fitted") == on_rotor and held.text_at("status") == "fit"
      expect held.int_at("step") == trial.int_at("step") + 1
      expect held.text_at("say").starts_with("Do not run the machine as it is")

      kill()
      start([])
      expect is_unchanged(ann, held)
      expect is_refused(send(ann, held, typed(8)), 409, "wrong_step")
      expect weights_at(answer(ann, held, "confirm"), "fitted") == [weight(1, 1, 20)]
    }

    trial = told_a_trial(ann)
    strange = answer(ann, trial, "confirm", fitted: [weight(1, 1, 25)])
    expect is_refused(strange, 400, "not_available") and is_unchanged(ann, trial)
  })
}

test "another correction is only run if it promises a gain" with scenarios {
  with_server(() => {
    (ann, pair) = (hire("ann"), List.filled(2, weight(1, 1, 20)))
    running = answer(ann, told_a_correction(ann), "confirm", fitted: pair)
    expect running.text_at("status") == "measure" and running.text_at("purpose") == "correction"
    report = report_of(ann, send(ann, running, roomy_rotor(40).read(pair)))
    expect report.json_at("passed") == "true" and weights_at(report, "fitted") == pair

    held = answer(ann, told_a_correction(ann), "confirm", fitted: [weight(1, 5, 50)])
    expect held.text_at("status") == "fit" and held.int_at("runs.size") == 2
    expect held.text_at("say").contains("Take 50 g out of wheel hole 5 (180°).")
  })
}

test "a first reading that's amended is the one that the visit and its report go by"
    with scenarios {
  with_server(() => {
    ann = hire("ann")
    mistyped = send(ann, new_visit(ann), typed(80))
    expect not mistyped.contains("first_sent")
    expect is_refused(amend(ann, mistyped, typed(8)), 409, "weights_unknown")

    trial = amend(ann, mistyped, typed(8), fitted: [])
    expect trial.int_at("step") == mistyped.int_at("step") + 1 and trial.int_at("runs.size") == 1
    expect trial.json_at("runs.0.reading") == json.encode(typed(8))
    expect trial.json_at("runs.0.first_sent") == json.encode(typed(80))
    expect is_told(trial, "trial", [], [weight(1, 1, 20)])

    told = send_all(ann, trial, [4])
    expect is_told(told, "correction", [weight(1, 1, 20)], [weight(1, 1, 50), weight(1, 5, 10)])
    passed = send_all(ann, told, [0])
    report = report_of(ann, passed)
    expect report.json_at("passed") == "true" and report.int_at("runs") == 3
    expect report.json_at("first_reading") == json.encode(typed(8))
    expect is_refused(amend(ann, passed, typed(8)), 409, "wrong_step")
  })
}

test "a trial can be amended twice, after a change of holes and a restart" with scenarios {
  with_server(() => {
    ann = hire("ann")
    fitted: List<Weight> = [weight(1, 1, 20)]
    mistyped = send(ann, answer(ann, told_a_trial(ann), "confirm"), typed(4, 280))
    blocked = answer(ann, mistyped, "holes", blocked: holes([5]), fitted: fitted)
    kill()
    start([])

    told = amend(ann, amend(ann, blocked, typed(4, 108), fitted), typed(4), fitted)
    expect told.int_at("runs.size") == 2 and not told.json_at("runs.0").contains("first_sent")
    expect told.json_at("runs.1.first_sent") == json.encode(typed(4, 280))
    expect told.json_at("blocked") == json.encode(holes([5]))
    expect is_told(told, "correction", [], [weight(1, 1, 20)])
  })
}

test "a trial can be amended after the next one has been confirmed" with scenarios {
  with_server(() => {
    ann = hire("ann")
    mistyped = send_all(ann, told_a_trial(ann), [8])
    expect mistyped.text_at("runs.1.verdict") == "trial_too_small"
    running = answer(ann, mistyped, "confirm")
    expect weights_at(running, "fitted") == [weight(1, 1, 50)]

    told = amend(ann, running, typed(4))
    expect weights_at(told, "runs.1.fitted") == [weight(1, 1, 20)]
    expect told.text_at("runs.1.verdict") == "trial_accepted"
    expect is_told(told, "correction", [], [weight(1, 5, 10)])
  })
}

test "a correction that's amended to an improvement needs no undo and no new trial" with scenarios {
  with_server(() => {
    ann = hire("ann")
    told = amend(ann, told_to_undo(ann), typed(2), fitted: correction_weights())
    expect told.text_at("runs.2.verdict") == "improved"
    expect is_told(told, "correction", [weight(1, 5, 10)], [])
  })
}

test "a correction that's amended to a pass ends the visit" with scenarios {
  with_server(() => {
    ann = hire("ann")
    fitted = each(correction_weights(), correction_weights().reversed())
    passed = amend(ann, told_to_undo(ann), typed(0.9), fitted)
    expect passed.text_at("status") == "passed"

    report = report_of(ann, passed)
    expect report.int_at("runs") == 3 and weights_at(report, "fitted") == correction_weights()
    expect report.json_at("final_reading") == json.encode(typed(0.9))
  })
}

test "an amendment that's early, late, malformed or someone else's changes nothing" with scenarios {
  with_server(() => {
    (ann, sue) = (hire("ann"), hire("sue", "supervisor"))
    first = new_visit(ann)
    expect is_refused(amend(ann, first, typed(8)), 409, "wrong_step") and is_unchanged(ann, first)

    trial = send(ann, first, typed(8))
    expect is_refused(amend(ann, first, typed(4), fitted: []), 409, "wrong_step")
    two = wide_rotor().read([])
    expect is_refused(amend(ann, trial, two, fitted: []), 400, "wrong_sensors")
    expect amend(sue, trial, typed(4), fitted: []).status() == 403
    expect is_unchanged(ann, trial)
  })
}

test "after a stop with unsafe weights, no visit starts until safe ones are listed" with scenarios {
  with_server(() => {
    (ann, fitted) = (hire("ann"), hundreds(5))
    stopped =
      answer(ann, answer(ann, told_a_trial(ann), "confirm", fitted: fitted), "stop", fitted: fitted)
    kill()
    start([])

    machine = machine_of(stopped)
    expect is_warned(start_visit(ann, machine), "weights_unknown")
    for count in [5, 3] {
      found = hundreds(count)
      expect is_warned(start_visit(ann, machine, found: found), "unsafe_weights")
      misplaced = start_visit(ann, machine, found: found, blocked: holes([9]))
      expect is_refused(misplaced, 400, "no_such_hole")
    }

    expect is_refused(start_visit(ann, machine, found: hundreds(6)), 400, "over_limit")
    nowhere: List<Weight> = [weight(1, 9, 500)]
    expect is_refused(start_visit(ann, machine, found: nowhere), 400, "no_such_hole")
    expect start_visit(ann, machine, found: hundreds(2)).status() == 201

    expect stopped.text_at("say")
      .starts_with("The visit was stopped before it passed. Do not run the machine")
    report = report_of(ann, stopped)
    expect weights_at(report, "fitted") == hundreds(5) and report.json_at("unsafe") == "true"
  })
}

test "a stop is judged by its net change and by each weight, even before any run" with scenarios {
  with_server(() => {
    ann = hire("ann")
    for (on_rotor, is_unsafe) in [
      (hundreds(2), false),
      (hundreds(2) + [weight(1, 1, 10)], true),
      (hundreds(0) + [weight(1, 1, 250), weight(1, 5, 250)], true),
    ] {
      for open in [told_a_trial(ann), new_visit(ann)] {
        stopped = answer(ann, open, "stop", fitted: on_rotor)
        expect (stopped.text_at("say") != "The visit was stopped before it passed.") == is_unsafe
        expect report_of(ann, stopped).json_at("unsafe") == "{is_unsafe}"

        next = start_visit(ann, machine_of(stopped))
        expect if is_unsafe {
          is_warned(next, "weights_unknown")
        } else {
          weights_at(next, "fitted") == on_rotor
        }
      }
    }
  })
}

test "a stop with the weights of an earlier run is safe, however far back that is" with scenarios {
  with_server(() => {
    ann = hire("ann")
    told = send(ann, far_from_bare(ann), typed(1.5))
    stopped = answer(ann, told, "stop", fitted: [])
    expect report_of(ann, stopped).json_at("unsafe") == "false"
    expect start_visit(ann, machine_of(stopped)).status() == 201
  })
}

test "after an unsafe stop, `found` is only trusted once the planes have been revised"
    with scenarios {
  with_server(() => {
    (boss, planes) = (log_in("boss"), roomy_rotor(40).planes)
    machine = approved_machine(fan(planes))
    first = start_visit(boss, machine, found: hundreds(3))
    expect answer(boss, first, "stop", fitted: []).status() == 200

    for revised in [Profile { ..fan(planes), rpm: 100 }, fan([ring(6, 500)])] {
      revise(machine, revised)
      expect is_warned(start_visit(boss, machine), "weights_unknown")
      next = start_visit(boss, machine, found: [])
      expect if revised.planes == planes {
        is_warned(next, "unsafe_weights")
      } else {
        next.status() == 201
      }
    }
  })
}

test "a stop doesn't deny that there was a passing reading" with scenarios {
  with_server(() => {
    ann = hire("ann")
    undo = amend(ann, told_to_undo(ann), typed(0.9), fitted: [])
    stopped = answer(ann, undo, "stop", fitted: correction_weights())
    expect report_of(ann, stopped).json_at("final_reading") == json.encode(typed(0.9))
    expect stopped.text_at("say") == "The visit was stopped before it passed."
  })
}

test "an amendment that makes the weights unsafe is kept, and the visit says not to run them"
    with scenarios {
  with_server(() => {
    ann = hire("ann")
    running = answer(ann, far_from_bare(ann), "holes", blocked: holes([1]))
    stuck = amend(ann, running, typed(12))
    expect stuck.status() == 200 and is_stuck(stuck, "unsafe_weights")
    expect stuck.text_at("say").starts_with("Do not run the machine")
    expect stuck.json_at("runs.5.reading") == json.encode(typed(12))
    expect stuck.json_at("runs.5.first_sent") == json.encode(typed(4.34, 178))

    kill()
    start([])
    expect is_refused(send(ann, stuck, typed(1)), 409, "wrong_step")
    expect is_warned(answer(ann, stuck, "holes", blocked: holes([1, 5])), "unsafe_weights")
    expect is_unchanged(ann, stuck)
    match each("free", "amend", "stop") {
      "free" => {
        undo = answer(ann, stuck, "holes", blocked: [])
        expect is_told(undo, "undo", weights_at(running, "fitted").sorted(), [])
      }
      "amend" => {
        expect amend(ann, stuck, typed(4.34, 178)).text_at("purpose") == "baseline"
      }
      else => {
        expect report_of(ann, answer(ann, stuck, "stop")).json_at("unsafe") == "true"
      }
    }
  })
}

test "a found weight that's listed as lost is never asked for" with scenarios {
  with_server(() => {
    (ann, machine) = (hire("ann"), approved_machine(roomy_fan()))
    first = start_visit(ann, machine, kit: [], found: [weight(1, 3, 20)])
    trial = send(ann, first, typed(8))
    baseline = answer(ann, trial, "kit", kit: [], lost: kit_of(1, [20]), fitted: [])
    expect baseline.text_at("status") == "measure" and baseline.text_at("purpose") == "baseline"
    expect first.json_at("lost") == "[]"
      and baseline.json_at("lost") == json.encode(kit_of(1, [20]))

    kill()
    start([])
    stuck = answer(ann, send(ann, baseline, typed(8)), "kit", kit: [])
    expect is_stuck(stuck, "no_usable_trial") and stuck.json_at("lost") == baseline.json_at("lost")
    turned_up = answer(ann, stuck, "kit", kit: [], lost: [])
    expect is_told(turned_up, "trial", [], [weight(1, 1, 20)])
  })
}

test "only a weight that was found, and is off, can be lost" with scenarios {
  with_server(() => {
    (ann, machine) = (hire("ann"), approved_machine(roomy_fan()))
    found: List<Weight> = [weight(1, 3, 20)]
    trial = send(ann, start_visit(ann, machine, kit: [], found: found), typed(8))
    (kit, lost, fitted) = each<(Kit, Kit, List<Weight>)>(
      ([], kit_of(2, [20]), []),
      (ample_kit(), kit_of(1, [20, 20]), []),
      (ample_kit(), kit_of(1, [10]), []),
      ([], kit_of(1, [20]), found),
    )

    refused = answer(ann, trial, "kit", kit: kit, lost: lost, fitted: fitted)
    expect is_refused(refused, 400, "not_available")
    expect is_unchanged(ann, trial)
  })
}

test "a kit weight that's dropped can leave the kit, and is never asked for" with scenarios {
  with_server(() => {
    (ann, machine) = (hire("ann"), approved_machine(roomy_fan()))
    told = send_all(ann, start_visit(ann, machine, kit: kit_of(1, [10, 20, 50])), [8, 4, 2])
    expect is_told(told, "correction", [weight(1, 5, 10)], [])

    var shown = answer(ann, told, "kit", kit: kit_of(1, [20, 50]), fitted: [weight(1, 1, 50)])
    expect shown.status() == 200
    expect shown.text_at("status") == "measure" and shown.text_at("purpose") == "baseline"
    while shown.text_at("status") != "stuck" {
      shown = send(ann, shown, typed(3, 0))
      if shown.text_at("status") != "fit" { continue }
      expect weights_at(shown, "instruction.fit").all(each => each.grams != 10)
      shown = answer(ann, shown, "confirm")
    }
  })
}

test "the same weights in another order cost no run before a dead end" with scenarios {
  with_server(() => {
    (ann, machine) = (hire("ann"), approved_machine(roomy_fan()))
    found: List<Weight> = [weight(1, 1, 10), weight(1, 2, 10)]
    trial = send(ann, start_visit(ann, machine, ample_kit(), found: found), typed(8))
    fitted = each(found, found.reversed())
    stuck = answer(ann, trial, "holes", blocked: holes([1, 2, 3, 4, 5, 6, 7, 8]), fitted: fitted)
    expect is_stuck(stuck, "no_usable_trial")
  })
}

test "after a wrong confirmation, only a stop takes the weights that are really on" with scenarios {
  with_server(() => {
    ann = hire("ann")
    fitted: List<Weight> = [weight(1, 2, 20)]
    running = answer(ann, told_a_trial(ann), "confirm")
    for refused in [
      answer(ann, running, "confirm", fitted: fitted),
      answer(ann, running, "kit", kit: ample_kit(), fitted: fitted),
      answer(ann, running, "holes", blocked: [], fitted: fitted),
      amend(ann, running, typed(8), fitted),
    ] {
      expect is_refused(refused, 409, "wrong_step")
    }

    report = report_of(ann, answer(ann, running, "stop", fitted: fitted))
    expect weights_at(report, "fitted") == fitted
  })
}

test "once a reading is amended, a new baseline isn't blamed on a blocked hole alone"
    with scenarios {
  with_server(() => {
    (ann, seized) = (hire("ann"), weight(1, 1, 20))
    baseline = answer(ann, told_a_correction(ann), "holes", blocked: holes([1]), fitted: [seized])
    expect baseline.text_at("say").starts_with("A blocked hole holds something other")

    amended = amend(ann, baseline, typed(4))
    expect amended.text_at("status") == "measure" and amended.text_at("purpose") == "baseline"
    expect amended.text_at("say").starts_with("With these holes and this kit")
  })
}

// Revises the machine's only plane to be called "Wheel", and approves that.
fn rename_plane(machine: Str, take profile: Profile) {
  profile.planes[0].name = "Wheel"
  revise(machine, profile)
}

test "renaming a plane frees its blocked holes" with scenarios {
  with_server(() => {
    (ann, profile) = (hire("ann"), roomy_fan())
    machine = approved_machine(profile)
    first = start_visit(ann, machine, ample_kit(), blocked: holes([1]))
    expect answer(ann, first, "stop").status() == 200
    rename_plane(machine, profile)

    next = start_visit(ann, machine, kit: ample_kit())
    expect next.json_at("blocked") == "[]"
    expect send(ann, next, typed(8)).text_at("say").contains("Fit 20 g in Wheel hole 1")
  })
}

test "`found` is asked for because of unsafe weights, or else new planes, or else an overload"
    with scenarios {
  with_server(() => {
    (grams, at_first, once_renamed) = each<(Grams, Str, Str)>(
      (60, "The last visit left a hole overloaded", "The planes have been revised"),
      (300, "Do not run the machine", "Do not run the machine"),
    )

    (ann, profile) = (hire("ann"), fan([ring(8, 50)]))
    (machine, left) = (approved_machine(profile), [weight(1, 1, grams)])
    first = start_visit(ann, machine, kit: ample_kit())
    expect answer(ann, first, "stop", fitted: left).status() == 200
    seized = start_visit(ann, machine, ample_kit(), found: left, blocked: holes([1]))
    expect is_refused(seized, 400, "over_limit")

    before = start_visit(ann, machine, kit: ample_kit())
    rename_plane(machine, profile)
    after = start_visit(ann, machine, kit: ample_kit())
    for (refused, reason) in [(before, at_first), (after, once_renamed)] {
      expect is_refused(refused, 409, "weights_unknown")
      expect refused.text_at("message").starts_with(reason)
    }
  })
}

test "when an amendment races with the next reading, just one counts" with scenarios {
  with_server(() => {
    ann = hire("ann")
    running = answer(ann, told_a_trial(ann), "confirm")
    statuses = simulate(only: [], () => tasks.map_index(2, i => {
      (if i == 0 { amend(ann, running, typed(9)) } else { send(ann, running, typed(4)) }).status()
    }))

    expect statuses.sorted() == [200, 409]
    shown = ann.get("/visits/{running.text_at("id")}")
    expect (shown.int_at("runs.size"), shown.json_at("runs.0.reading"))
      == if statuses[0] == 200 { (1, json.encode(typed(9))) } else { (2, json.encode(typed(8))) }
  })
}

test "when blocking a hole races with the confirmation that fills it, just one counts"
    with scenarios {
  with_server(() => {
    ann = hire("ann")
    trial = told_a_trial(ann)
    statuses = simulate(only: [], () => tasks.map_index(2, i => {
      if i == 0 {
        answer(ann, trial, "holes", blocked: holes([1]), fitted: []).status()
      } else {
        answer(ann, trial, "confirm").status()
      }
    }))

    expect statuses.sorted() == [200, 409]
    shown = ann.get("/visits/{trial.text_at("id")}")
    expect (shown.int_at("blocked.size"), shown.int_at("fitted.size"))
      == if statuses[0] == 200 { (1, 0) } else { (0, 1) }
  })
}

test "when a confirmation races with its repeat and a stop, just one counts" with scenarios {
  with_server(() => {
    (ann, boss, rotor) = (hire("ann"), log_in("boss"), narrow_rotor())
    trial = send(ann, start_visit(ann, approved_machine(fan(rotor.planes))), rotor.read([]))
    statuses = simulate(only: [], () => tasks.map_index(3, i => {
      if i == 0 {
        answer(boss, trial, "stop", fitted: []).status()
      } else {
        answer(ann, trial, "confirm").status()
      }
    }))

    expect statuses.sorted() == [200, 409, 409]
    expect ann.get("/visits/{trial.text_at("id")}").int_at("fitted.size")
      == if statuses[0] == 200 { 0 } else { 1 }
  })
}

// Each run has a different fault inside `simulate`: a crash, a power loss, a full disk or a failed
// sync.
test "whatever fails, an acknowledged weight is kept, and a retry doesn't fit it twice"
    with scenarios {
  with_server(() => {
    (ann, rotor) = (hire("ann"), narrow_rotor())
    trial = send(ann, start_visit(ann, approved_machine(fan(rotor.planes))), rotor.read([]))
    (visit, retrying) = ("/visits/{trial.text_at("id")}", ann.with_header("idempotency-key", "k"))
    reply = simulate(() => answer(retrying, trial, "confirm"))
    if reply.end is :status(200) { expect ann.get(visit).body == reply.body }

    expect answer(retrying, trial, "confirm").status() == 200
    expect ann.get(visit).json_at("fitted") == trial.json_at("instruction.fit")
  })
}

test "a visit goes on from where it was after a crash" with scenarios {
  with_server(() => {
    (ann, rotor) = (hire("ann"), wide_rotor())
    trial = send(ann, start_visit(ann, approved_machine(fan(rotor.planes))), rotor.read([]))
    var on_rotor = weights_at(trial, "instruction.fit")
    second = send(ann, answer(ann, trial, "confirm"), rotor.read(on_rotor))

    kill()
    start([])
    expect ann.get("/visits/{trial.text_at("id")}").body == second.body
    expect work(ann, second, rotor, edit on_rotor).int_at("runs.size") == 4
  })
}

// Sends each route a request that works, for the next two tests to vary. All the staff are one
// company, so these "customers" share everything.
fn set_up_staff(name: Str) -> Customer {
  (supervisor, engineer) = (hire(name, "supervisor"), hire("{name}-engineer"))
  (rotor, profile) =
    (narrow_rotor(), Profile { ..fan(narrow_rotor().planes), name: "{name}'s fan" })
  machine = "/machines/{engineer.post("/machines", json.encode(profile)).text_at("id")}"
  expect engineer.put(machine, json.encode(profile)).status() == 200
  expect supervisor.post("{machine}/approval", `{"revision":2}`).status() == 200
  var on_rotor = List<Weight>()
  first = answer(engineer, start_visit(engineer, machine), "kit", kit: usual_kit())
  passed =
    work(engineer, answer(engineer, first, "holes", blocked: holes([5])), rotor, edit on_rotor)
  expect save_response(supervisor, machine, passed).status() == 200
  expect answer(engineer, start_visit(engineer, machine), "stop").status() == 200

  // This visit stays open, so the profile can't be revised, and the response can still be saved.
  told = send(engineer, start_visit(engineer, machine), rotor.read([]))
  expect amend(engineer, told, typed(9), weights_at(told, "fitted")).status() == 200
  expect supervisor.delete("{machine}/response").status() == 204
  expect save_response(supervisor, machine, passed).status() == 200

  change =
    json.object().put("old_password", "{name}-spare password").put("password", "another password")
  expect hire("{name}-spare", "admin").post("/password", change.finish()).status() == 200
  Customer {
    people: [supervisor, engineer],
    refused: [
      (engineer, "POST DELETE /people/*"),
      (engineer, "POST /machines/:id/approval"),
      (engineer, "PUT DELETE /machines/:id/response"),
    ],
  }
}

test "strangers get nothing, and engineers don't get a supervisor's routes" with scenarios {
  set_time_limit(5m)
  access_test.run(with_server, set_up_staff, [:shared("/*")])
}

// This sends thousands of generated requests, and fails if one breaks a rule in state.stet, causes
// a panic or gets a 500.
test "no sequence of requests breaks a rule" (seed: request_search.Seed) with scenarios {
  set_time_limit(120s)
  request_search.run(with_server, seed, set_up_staff)
}
