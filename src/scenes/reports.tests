// Stopping a visit, and its final report.
import json
import server/scenarios { Reply, kill, start }
import ../main { with_server }
import ../samples {
  Rotor, ample_kit, fan, hundreds, narrow_rotor, ring, roomy_rotor, weight, wide_rotor,
}
import ../weights { Weight }
import ./client {
  amend, answer, approved_machine, correction_weights, far_from_bare, hire, id_of, is_warned,
  kiln_fan, log_in, machine_of, new_visit, report_of, revise, send, start_visit, told_a_trial,
  told_to_undo, typed, weights_at, work,
}

test "the report lists the weights that are on, and the next visit starts with them"
    with scenarios {
  with_server(() => {
    (ann, machine) = (hire("ann"), approved_machine(fan(wide_rotor().planes)))
    var on_rotor = List<Weight>(), reports = List<(Reply, Text)>()
    for rotor in [
      wide_rotor(),
      Rotor { ..wide_rotor(), heavy: [(60, 190), (25, 300)] },
      wide_rotor(),
    ] {
      first = start_visit(ann, machine)
      expect weights_at(first, "fitted").sorted() == on_rotor.sorted()
      expect report_of(ann, first).status() == 409

      report = report_of(ann, work(ann, first, rotor, edit on_rotor))
      expect report.json_at("passed") == "true"
        and weights_at(report, "fitted") == on_rotor.sorted()
      expect report.json_at("final_reading") == json.encode(rotor.read(on_rotor))
      expect report.json_at("unsafe") == "false"
      reports.push((first, report.body))
    }

    expect log_in("boss").put(machine, kiln_fan()).status() == 200
    for (visit, body) in reports { expect report_of(ann, visit).body == body }
  })
}

test "the report says who worked on which revision, and how the machine shook before and after"
    with scenarios {
  with_server(() => {
    (ann, boss, rotor) = (hire("ann"), log_in("boss"), narrow_rotor())
    machine = approved_machine(fan([ring(4, 60)]))
    revise(machine, fan([ring(8, 60)]))

    trial = send(ann, start_visit(ann, machine), rotor.read([]))
    on_rotor = weights_at(trial, "instruction.fit")
    told = send(ann, answer(ann, trial, "confirm"), rotor.read(on_rotor))
    report = report_of(ann, answer(boss, told, "stop", fitted: on_rotor))
    expect machine_of(report) == machine and report.int_at("revision") == 2
    expect report.json_at("profile") == kiln_fan()
    expect report.text_at("started.by") == id_of(ann, "ann")
    expect report.text_at("ended.by") == id_of(ann, "boss")
    expect report.json_at("passed") == "false" and report.int_at("runs") == 2
    expect report.json_at("first_reading") == json.encode(rotor.read([]))
    expect report.json_at("final_reading") == json.encode(rotor.read(on_rotor))
  })
}

test "a stopped visit's report has the trial weight that was left on" with scenarios {
  with_server(() => {
    (ann, rotor) = (hire("ann"), narrow_rotor())
    trial = send(ann, start_visit(ann, approved_machine(fan(rotor.planes))), rotor.read([]))
    expect answer(ann, trial, "stop").text_at("error") == "weights_unknown"

    report = report_of(ann, answer(ann, answer(ann, trial, "confirm"), "stop"))
    expect report.json_at("fitted") == trial.json_at("instruction.fit")
    expect report.json_at("passed") == "false" and report.json_at("final_reading") == "null"
  })
}

test "a stop doesn't deny that there was a passing reading" with scenarios {
  with_server(() => {
    ann = hire("ann")
    undo = amend(ann, told_to_undo(ann), typed(0.9), fitted: [])
    stopped = answer(ann, undo, "stop", fitted: correction_weights())
    expect report_of(ann, stopped).json_at("final_reading") == json.encode(typed(0.9))
    expect stopped.text_at("say") == "The visit was stopped before it passed."
  })
}

test "a stop records weights from outside the kit, and the next visit starts with them"
    with scenarios {
  with_server(() => {
    (boss, rotor) = (log_in("boss"), roomy_rotor(40))
    machine = approved_machine(fan(rotor.planes))
    trial = send(boss, start_visit(boss, machine, kit: ample_kit()), rotor.read([]))
    for bad in [List.filled(1, weight(1, 9, 25)), List.filled(65, weight(1, 2, 1))] {
      expect answer(boss, trial, "stop", fitted: bad).status() == 400
      expect boss.get("/visits/{trial.text_at("id")}").body == trial.body
    }

    on_rotor: List<Weight> =
      [weight(1, 2, 25)] + List.filled(4, weight(1, 3, 125)) + List.filled(4, weight(1, 7, 125))
    stopped = answer(boss, trial, "stop", fitted: on_rotor)
    expect stopped.status() == 200
    expect report_of(boss, stopped).json_at("overloaded") == "[]"
    expect weights_at(start_visit(boss, machine), "fitted") == on_rotor
  })
}

test "a stop records an overloaded hole, and no visit starts until it's put right" with scenarios {
  with_server(() => {
    (ann, sue, rotor) = (hire("ann"), hire("sue", "supervisor"), roomy_rotor(40))
    machine = approved_machine(fan(rotor.planes))
    trial = send(ann, start_visit(ann, machine, kit: ample_kit()), rotor.read([]))
    opposed = List.filled(6, weight(1, 3, 100)) + List.filled(5, weight(1, 7, 100))
    on_rotor: List<Weight> = [weight(1, 2, 25)] + opposed
    stopped = answer(sue, trial, "stop", fitted: on_rotor)
    expect stopped.status() == 200
    expect stopped.text_at("say").contains("hole 3") and not stopped.contains("hole 2")

    for _ in 0..2 {
      report = report_of(ann, stopped)
      expect weights_at(report, "fitted") == on_rotor and report.json_at("final_reading") == "null"
      expect report.json_at("overloaded") == `[{"plane":1,"hole":3}]`
      kill()
      start([])
    }

    unlisted = start_visit(ann, machine)
    expect unlisted.status() == 409 and unlisted.text_at("error") == "weights_unknown"
    overloaded = start_visit(ann, machine, found: on_rotor)
    expect overloaded.status() == 400 and overloaded.text_at("error") == "over_limit"
    expect start_visit(ann, machine, found: opposed[1..]).status() == 201
  })
}

test "a stop is judged by its net change and by each weight, even before any run" with scenarios {
  with_server(() => {
    ann = hire("ann")
    for (on_rotor, is_unsafe) in [
      (hundreds(2), false),
      (hundreds(2) + [weight(1, 1, 10)], true),
      (hundreds(0) + [weight(1, 1, 250), weight(1, 5, 250)], true),
    ] {
      for open in [told_a_trial(ann), new_visit(ann)] {
        stopped = answer(ann, open, "stop", fitted: on_rotor)
        expect (stopped.text_at("say") != "The visit was stopped before it passed.") == is_unsafe
        expect report_of(ann, stopped).json_at("unsafe") == "{is_unsafe}"

        next = start_visit(ann, machine_of(stopped))
        expect if is_unsafe {
          is_warned(next, "weights_unknown")
        } else {
          weights_at(next, "fitted") == on_rotor
        }
      }
    }
  })
}

test "a stop with the weights of an earlier run is safe, however far back that is" with scenarios {
  with_server(() => {
    ann = hire("ann")
    told = send(ann, far_from_bare(ann), typed(1.5))
    stopped = answer(ann, told, "stop", fitted: [])
    expect report_of(ann, stopped).json_at("unsafe") == "false"
    expect start_visit(ann, machine_of(stopped)).status() == 201
  })
}
