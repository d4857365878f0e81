// Trials, corrections and dead ends, for an engineer who does as they're told.
import json
import server/scenarios { Reply, TestClient, kill, start }
import ../main { with_server }
import ../profile { Profile }
import ../samples {
  Rotor, ample_kit, fan, holes, kit_of, narrow_rotor, pull, ring, roomy_fan, roomy_rotor, usual_kit,
  weight, wide_rotor,
}
import ../weights { Weight }
import ./client {
  answer, approved_machine, hire, is_told, log_in, new_visit, report_of, save_response, send,
  send_all, start_visit, typed, weights_at, work,
}

// The hardest that any of a visit's corrections pulled on a plane, as a share of what's safe.
fn hardest_correction(shown: Reply, profile: Profile) -> F64 {
  var base = List<Weight>(), hardest = 0.0
  for at in 0..shown.int_at("runs.size") {
    (purpose, fitted) = (shown.text_at("runs.{at}.purpose"), weights_at(shown, "runs.{at}.fitted"))
    if purpose == "correction" {
      for plane in 1..=profile.planes.size {
        hardest = max(hardest, pull(profile, plane, base, fitted))
      }
    }

    if purpose != "trial" { base = fitted }
  }

  hardest
}

// Its next run is its third correction, and the first two made things worse.
fn twice_failed(boss: TestClient) -> Reply {
  send_all(boss, new_visit(boss), [8, 4, 12, 8, 4, 12, 8, 4])
}

test "an engineer who follows the instructions balances both ends" with scenarios {
  with_server(() => {
    (ann, rotor) = (hire("ann"), wide_rotor())
    var on_rotor = List<Weight>()
    last = work(ann, start_visit(ann, approved_machine(fan(rotor.planes))), rotor, edit on_rotor)
    expect last.text_at("status") == "passed" and last.int_at("runs.size") == 4
    expect weights_at(last, "fitted").sorted() == on_rotor.sorted()
    expect answer(ann, last, "stop").text_at("error") == "wrong_step"
  })
}

test "a trial that barely shows is said to be unused, and replaced" with scenarios {
  with_server(() => {
    (ann, rotor) = (hire("ann"), narrow_rotor())
    trial = send(ann, start_visit(ann, approved_machine(fan(rotor.planes))), rotor.read([]))
    expect trial.text_at("say")
      == "Stop and isolate the machine for a trial. Fit 20 g in wheel hole 2 (45°). "
        + "Check that the rotor has 1 weight in all, and confirm."

    again = send(ann, answer(ann, trial, "confirm"), rotor.read([]))
    expect again.text_at("runs.1.verdict") == "trial_too_small"
      and again.text_at("purpose") == "trial"
    expect again.text_at("say").starts_with("That trial barely changed the reading")
  })
}

test "if every weight in the kit is too heavy, the trial takes a found one off" with scenarios {
  with_server(() => {
    (ann, machine) = (hire("ann"), approved_machine(Profile { ..fan([ring(3, 500)]), rpm: 2960 }))
    first = start_visit(ann, machine, kit_of(9, [100]), found: [weight(1, 1, 50)])
    trial = send(ann, first, typed(8, 0))
    expect is_told(trial, "trial", [weight(1, 1, 50)], [])

    report = report_of(ann, send_all(ann, trial, [0]))
    expect report.json_at("passed") == "true" and report.json_at("fitted") == "[]"
  })
}

test "if every free hole is full, the trial takes a found weight off" with scenarios {
  with_server(() => {
    (ann, machine) = (hire("ann"), approved_machine(fan([ring(8, 100)])))
    found = List.filled_by(3, i => weight(1, i + 1, 100))
    first = start_visit(ann, machine, ample_kit(), found: found, blocked: holes([4, 5, 6, 7, 8]))
    expect is_told(send(ann, first, typed(8, 0)), "trial", [weight(1, 1, 100)], [])
  })
}

test "a reading ten times as large gets a safe correction, and more of them if it's real"
    with scenarios {
  with_server(() => {
    (boss, profile) = (log_in("boss"), roomy_fan())
    machine = approved_machine(profile)
    var on_rotor = List<Weight>()
    passed =
      work(boss, start_visit(boss, machine, kit: ample_kit()), roomy_rotor(40), edit on_rotor)
    expect passed.json_at("runs.1.fitted") == json.encode([Weight { plane: 1, hole: 1, grams: 20 }])
    expect passed.int_at("runs.size") == 3 and save_response(boss, machine, passed).status() == 200

    on_rotor.clear()
    told = send(boss, start_visit(boss, machine, ample_kit(), found: []), roomy_rotor(400).read([]))
    expect told.text_at("purpose") == "correction"
    expect pull(profile, 1, [], weights_at(told, "instruction.fit")) <= 1

    last = work(boss, told, roomy_rotor(400), edit on_rotor)
    expect last.text_at("status") == "passed" and last.int_at("runs.size") == 3
    expect hardest_correction(last, profile) <= 1
  })
}

test "two planes that are far out are corrected in safe steps" with scenarios {
  with_server(() => {
    rotor = Rotor {
      planes: [ring(8, 500), ring(8, 500)],
      heavy: [(250, 180), (150, 90)],
      gains: [[(0.2, 0), (0.05, 0)], [(0.05, 0), (0.2, 0)]],
    }

    (boss, profile) = (log_in("boss"), fan(rotor.planes))
    var on_rotor = List<Weight>()
    first = start_visit(boss, approved_machine(profile), kit: ample_kit())
    last = work(boss, first, rotor, edit on_rotor)
    expect last.text_at("status") == "passed"
    expect hardest_correction(last, profile) <= 1
  })
}

test "after three corrections have failed, the last is undone and the visit is stuck for good"
    with scenarios {
  with_server(() => {
    boss = log_in("boss")
    undo = send_all(boss, twice_failed(boss), [12])
    expect undo.text_at("purpose") == "undo"

    stuck = send_all(boss, undo, [8])
    expect stuck.text_at("status") == "stuck" and stuck.text_at("dead_end") == "corrections_failed"
    expect stuck.int_at("runs.size") == 10 and stuck.json_at("fitted") == "[]"
    for advice in ["direction", "angles", "sensors", "phase mark", "loose parts"] {
      expect stuck.text_at("say").contains(advice)
    }

    kill()
    start([])
    changed = answer(boss, stuck, "kit", kit: usual_kit())
    expect changed.text_at("dead_end") == "corrections_failed"
  })
}

test "a third correction may still pass, and so may the run that undoes it" with scenarios {
  with_server(() => {
    boss = log_in("boss")
    passed = send_all(boss, twice_failed(boss), [0.5])
    expect passed.text_at("status") == "passed" and passed.int_at("runs.size") == 9
    expect send_all(boss, twice_failed(boss), [12, 0.5]).text_at("status") == "passed"
  })
}
