// Changes of kit, and lost weights.
import json
import server/scenarios { kill, start }
import ../main { with_server }
import ../samples { ample_kit, fan, kit_of, narrow_rotor, ring, roomy_fan, usual_kit, weight }
import ../weights { Kit, Weight }
import ./client {
  answer, approved_machine, hire, is_refused, is_stuck, is_told, is_unchanged, log_in, send,
  send_all, start_visit, typed, weights_at, work,
}

test "a visit that's stuck goes on when the engineer fetches more weights" with scenarios {
  with_server(() => {
    (ann, rotor) = (hire("ann"), narrow_rotor())
    first = start_visit(ann, approved_machine(fan(rotor.planes)), kit_of(1, [20]))
    var on_rotor = List<Weight>()
    stuck = work(ann, first, rotor, edit on_rotor)
    expect stuck.text_at("dead_end") == "no_better_weights"

    resumed = answer(ann, stuck, "kit", kit: usual_kit())
    expect resumed.text_at("purpose") == "correction"
    expect work(ann, resumed, rotor, edit on_rotor).text_at("status") == "passed"
  })
}

test "a kit of huge weights gives no trial, until small ones are added" with scenarios {
  with_server(() => {
    (boss, machine) = (log_in("boss"), approved_machine(fan([ring(72, 1000)])))
    stuck = send(boss, start_visit(boss, machine, kit: kit_of(4, [1000])), typed(8))
    expect stuck.text_at("status") == "stuck" and stuck.text_at("dead_end") == "no_usable_trial"

    trial = answer(boss, stuck, "kit", kit: kit_of(4, [1000, 20]))
    expect trial.text_at("purpose") == "trial"
    expect weights_at(trial, "instruction.fit") == [Weight { plane: 1, hole: 1, grams: 20 }]
  })
}

test "a weight that was fitted just before a change of kit isn't forgotten" with scenarios {
  with_server(() => {
    (ann, machine) = (hire("ann"), approved_machine(fan([ring(8, 20)])))
    first = start_visit(ann, machine, kit_of(2, [10]))
    trial = send(ann, first, narrow_rotor().read([]))
    ten = Weight { plane: 1, hole: 2, grams: 10 }
    expect weights_at(trial, "instruction.fit") == [ten, ten]

    // Ann fits one, and can't find the other. The hole has no room for her 20 g as well.
    kit = kit_of(1, [10, 20])
    expect answer(ann, trial, "kit", kit: kit).status() == 409
    replaced = answer(ann, trial, "kit", kit: kit, fitted: [ten])
    expect weights_at(replaced, "instruction.remove") == [ten]
    expect weights_at(replaced, "instruction.fit") == [Weight { ..ten, grams: 20 }]
  })
}

test "a kit weight that's dropped can leave the kit, and is never asked for" with scenarios {
  with_server(() => {
    (ann, machine) = (hire("ann"), approved_machine(roomy_fan()))
    told = send_all(ann, start_visit(ann, machine, kit: kit_of(1, [10, 20, 50])), [8, 4, 2])
    expect is_told(told, "correction", [weight(1, 5, 10)], [])

    var shown = answer(ann, told, "kit", kit: kit_of(1, [20, 50]), fitted: [weight(1, 1, 50)])
    expect shown.status() == 200
    expect shown.text_at("status") == "measure" and shown.text_at("purpose") == "baseline"
    while shown.text_at("status") != "stuck" {
      shown = send(ann, shown, typed(3, 0))
      if shown.text_at("status") != "fit" { continue }
      expect weights_at(shown, "instruction.fit").all(each => each.grams != 10)
      shown = answer(ann, shown, "confirm")
    }
  })
}

test "a found weight that's listed as lost is never asked for" with scenarios {
  with_server(() => {
    (ann, machine) = (hire("ann"), approved_machine(roomy_fan()))
    first = start_visit(ann, machine, kit: [], found: [weight(1, 3, 20)])
    trial = send(ann, first, typed(8))
    baseline = answer(ann, trial, "kit", kit: [], lost: kit_of(1, [20]), fitted: [])
    expect baseline.text_at("status") == "measure" and baseline.text_at("purpose") == "baseline"
    expect first.json_at("lost") == "[]"
      and baseline.json_at("lost") == json.encode(kit_of(1, [20]))

    kill()
    start([])
    stuck = answer(ann, send(ann, baseline, typed(8)), "kit", kit: [])
    expect is_stuck(stuck, "no_usable_trial") and stuck.json_at("lost") == baseline.json_at("lost")
    turned_up = answer(ann, stuck, "kit", kit: [], lost: [])
    expect is_told(turned_up, "trial", [], [weight(1, 1, 20)])
  })
}

test "only a weight that was found, and is off, can be lost" with scenarios {
  with_server(() => {
    (ann, machine) = (hire("ann"), approved_machine(roomy_fan()))
    found: List<Weight> = [weight(1, 3, 20)]
    trial = send(ann, start_visit(ann, machine, kit: [], found: found), typed(8))
    (kit, lost, fitted) = each<(Kit, Kit, List<Weight>)>(
      ([], kit_of(2, [20]), []),
      (ample_kit(), kit_of(1, [20, 20]), []),
      (ample_kit(), kit_of(1, [10]), []),
      ([], kit_of(1, [20]), found),
    )

    refused = answer(ann, trial, "kit", kit: kit, lost: lost, fitted: fitted)
    expect is_refused(refused, 400, "not_available")
    expect is_unchanged(ann, trial)
  })
}
