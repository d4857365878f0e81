// What one visit leaves to the next.
import json
import server/scenarios { kill, move_clock, start }
import ../main { with_server }
import ../profile { Profile }
import ../samples {
  ample_kit, fan, holes, hundreds, ring, roomy_fan, roomy_rotor, usual_kit, weight,
}
import ../weights { Grams, Weight }
import ./client {
  answer, approved_machine, hire, is_refused, is_warned, log_in, machine_of, report_of, revise,
  send, start_visit, told_a_trial, typed, weights_at,
}

// Revises the machine's only plane to be called "Wheel", and approves that.
fn rename_plane(machine: Str, take profile: Profile) {
  profile.planes[0].name = "Wheel"
  revise(machine, profile)
}

test "each machine's weights carry over, through restarts and a clock that's set back"
    with scenarios {
  with_server(() => {
    boss = log_in("boss")
    machines = [approved_machine(fan([ring(8, 60)])), approved_machine(fan([ring(8, 60)]))]
    var on_rotors = List.filled(2, List<Weight>())
    for turn in 1..=8 {
      first = start_visit(boss, machines[turn % 2])
      expect weights_at(first, "fitted") == on_rotors[turn % 2]
      expect first.json_at("kit") == json.encode(usual_kit())

      on_rotors[turn % 2] = [Weight { plane: 1, hole: turn, grams: 5 }]
      expect answer(boss, first, "stop", fitted: on_rotors[turn % 2]).status() == 200
      move_clock(-2h)
      if turn % 3 == 0 {
        kill()
        start([])
      }
    }
  })
}

test "once the holes are revised, the engineer has to say where the old weights are"
    with scenarios {
  with_server(() => {
    (boss, machine) = (log_in("boss"), approved_machine(fan([ring(4, 60)])))
    first = start_visit(boss, machine, found: [weight(1, 2, 5)])
    expect answer(boss, first, "stop").status() == 200
    revise(machine, fan([ring(8, 60)]))

    expect start_visit(boss, machine).text_at("error") == "weights_unknown"
    expect start_visit(boss, machine, found: [weight(1, 3, 5)]).status() == 201
  })
}

test "blocked holes carry over to the next visit, until the planes are revised" with scenarios {
  with_server(() => {
    (boss, rotor) = (log_in("boss"), roomy_rotor(40))
    machine = approved_machine(fan(rotor.planes))
    for (plane, hole) in [(1, 9), (2, 1), (1, 73), (3, 1), (1, 0)] {
      // Some of these can't be a Place, so the request is written out.
      body = "\{\"kit\":[],\"blocked\":[\{\"plane\":{plane},\"hole\":{hole}\}]\}"
      refused = boss.post("{machine}/visits", body)
      expect refused.status() == 400 and refused.text_at("error") == "no_such_hole"
    }

    first = start_visit(boss, machine, blocked: holes([5, 1, 5]))
    expect first.json_at("blocked") == `[{"plane":1,"hole":1},{"plane":1,"hole":5}]`
    expect report_of(boss, answer(boss, first, "stop")).json_at("blocked")
      == first.json_at("blocked")

    for planes in [rotor.planes, [ring(6, 500)]] {
      revise(machine, Profile { ..fan(planes), rpm: 990 })
      next = start_visit(boss, machine, found: [])
      expect next.json_at("blocked")
        == if planes == rotor.planes { first.json_at("blocked") } else { "[]" }
      expect answer(boss, next, "stop").status() == 200
    }
  })
}

test "renaming a plane frees its blocked holes" with scenarios {
  with_server(() => {
    (ann, profile) = (hire("ann"), roomy_fan())
    machine = approved_machine(profile)
    first = start_visit(ann, machine, ample_kit(), blocked: holes([1]))
    expect answer(ann, first, "stop").status() == 200
    rename_plane(machine, profile)

    next = start_visit(ann, machine, kit: ample_kit())
    expect next.json_at("blocked") == "[]"
    expect send(ann, next, typed(8)).text_at("say").contains("Fit 20 g in Wheel hole 1")
  })
}

test "after a stop with unsafe weights, no visit starts until safe ones are listed" with scenarios {
  with_server(() => {
    (ann, fitted) = (hire("ann"), hundreds(5))
    stopped =
      answer(ann, answer(ann, told_a_trial(ann), "confirm", fitted: fitted), "stop", fitted: fitted)
    kill()
    start([])

    machine = machine_of(stopped)
    expect is_warned(start_visit(ann, machine), "weights_unknown")
    for count in [5, 3] {
      found = hundreds(count)
      expect is_warned(start_visit(ann, machine, found: found), "unsafe_weights")
      misplaced = start_visit(ann, machine, found: found, blocked: holes([9]))
      expect is_refused(misplaced, 400, "no_such_hole")
    }

    expect is_refused(start_visit(ann, machine, found: hundreds(6)), 400, "over_limit")
    nowhere: List<Weight> = [weight(1, 9, 500)]
    expect is_refused(start_visit(ann, machine, found: nowhere), 400, "no_such_hole")
    expect start_visit(ann, machine, found: hundreds(2)).status() == 201

    expect stopped.text_at("say")
      .starts_with("The visit was stopped before it passed. Do not run the machine")
    report = report_of(ann, stopped)
    expect weights_at(report, "fitted") == hundreds(5) and report.json_at("unsafe") == "true"
  })
}

test "after an unsafe stop, `found` is only trusted once the planes have been revised"
    with scenarios {
  with_server(() => {
    (boss, planes) = (log_in("boss"), roomy_rotor(40).planes)
    machine = approved_machine(fan(planes))
    first = start_visit(boss, machine, found: hundreds(3))
    expect answer(boss, first, "stop", fitted: []).status() == 200

    for revised in [Profile { ..fan(planes), rpm: 100 }, fan([ring(6, 500)])] {
      revise(machine, revised)
      expect is_warned(start_visit(boss, machine), "weights_unknown")
      next = start_visit(boss, machine, found: [])
      expect if revised.planes == planes {
        is_warned(next, "unsafe_weights")
      } else {
        next.status() == 201
      }
    }
  })
}

test "`found` is asked for because of unsafe weights, or else new planes, or else an overload"
    with scenarios {
  with_server(() => {
    (grams, at_first, once_renamed) = each<(Grams, Str, Str)>(
      (60, "The last visit left a hole overloaded", "The planes have been revised"),
      (300, "Do not run the machine", "Do not run the machine"),
    )

    (ann, profile) = (hire("ann"), fan([ring(8, 50)]))
    (machine, left) = (approved_machine(profile), [weight(1, 1, grams)])
    first = start_visit(ann, machine, kit: ample_kit())
    expect answer(ann, first, "stop", fitted: left).status() == 200
    seized = start_visit(ann, machine, ample_kit(), found: left, blocked: holes([1]))
    expect is_refused(seized, 400, "over_limit")

    before = start_visit(ann, machine, kit: ample_kit())
    rename_plane(machine, profile)
    after = start_visit(ann, machine, kit: ample_kit())
    for (refused, reason) in [(before, at_first), (after, once_renamed)] {
      expect is_refused(refused, 409, "weights_unknown")
      expect refused.text_at("message").starts_with(reason)
    }
  })
}
