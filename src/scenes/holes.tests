// Blocked holes.
import json
import server/scenarios { kill, start }
import ../main { with_server }
import ../samples { ample_kit, fan, holes, hundreds, roomy_fan, roomy_rotor, weight }
import ../weights { Weight }
import ./client {
  answer, approved_machine, hire, is_refused, is_stuck, is_unchanged, machine_of, report_of,
  save_response, send, start_visit, told_a_correction, told_a_trial, typed, weights_at, work,
}

test "a trial whose hole is blocked goes elsewhere, and the visit passes without that hole"
    with scenarios {
  with_server(() => {
    ann = hire("ann")
    trial = told_a_trial(ann)
    expect trial.json_at("blocked") == "[]"
    expect is_refused(answer(ann, trial, "holes", blocked: holes([1])), 409, "weights_unknown")

    moved = answer(ann, trial, "holes", blocked: holes([1]), fitted: [])
    expect moved.text_at("purpose") == "trial"
    var on_rotor = List<Weight>()
    last = work(ann, moved, roomy_rotor(40), edit on_rotor)
    expect last.text_at("status") == "passed"
    for at in 0..last.int_at("runs.size") {
      expect weights_at(last, "runs.{at}.fitted").all(each => each.hole != 1)
    }

    expect report_of(ann, last).json_at("blocked") == `[{"plane":1,"hole":1}]`
    expect is_refused(answer(ann, last, "holes", blocked: []), 409, "wrong_step")
  })
}

test "a trial weight that seizes stays on, and costs one run but no trial" with scenarios {
  with_server(() => {
    (ann, sue, rotor) = (hire("ann"), hire("sue", "supervisor"), roomy_rotor(40))
    seized = weight(1, 1, 20)
    baseline = answer(ann, told_a_correction(ann), "holes", blocked: holes([1]), fitted: [seized])
    expect baseline.text_at("status") == "measure" and baseline.text_at("purpose") == "baseline"

    told = send(ann, baseline, rotor.read([seized]))
    expect told.text_at("purpose") == "correction"
    expect (weights_at(told, "instruction.remove") + weights_at(told, "instruction.fit")).all(
      each => each.hole != 1
    )
    expect is_refused(answer(ann, told, "confirm", fitted: []), 409, "hole_blocked")
    expect is_refused(answer(ann, told, "kit", kit: ample_kit(), fitted: []), 409, "hole_blocked")

    var on_rotor: List<Weight> = [seized]
    passed = work(ann, told, rotor, edit on_rotor)
    expect passed.text_at("status") == "passed"
    expect List.filled_by(passed.int_at("runs.size"), at => passed.text_at("runs.{at}.purpose"))
      == ["baseline", "trial", "baseline", "correction"]
    expect weights_at(report_of(ann, passed), "fitted").filter(each => each.hole == 1) == [seized]

    machine = machine_of(passed)
    expect save_response(sue, machine, passed).status() == 200
    kill()
    start([])
    expect ann.get(machine).int_at("revision") == 1
      and ann.get(machine).json_at("approval") != "null"

    next = start_visit(ann, machine)
    expect next.json_at("blocked") == `[{"plane":1,"hole":1}]`
    expect answer(ann, next, "stop", fitted: []).status() == 200
    expect start_visit(ann, machine, blocked: []).json_at("blocked") == "[]"
  })
}

test "with every hole blocked a visit is stuck, until its engineer frees them" with scenarios {
  with_server(() => {
    (ann, sue, rotor) = (hire("ann"), hire("sue", "supervisor"), roomy_rotor(40))
    machine = approved_machine(fan(rotor.planes))
    first = start_visit(ann, machine, ample_kit(), blocked: holes([8, 7, 6, 5, 4, 3, 3, 2, 1]))
    expect first.json_at("blocked") == json.encode(holes([1, 2, 3, 4, 5, 6, 7, 8]))

    stuck = send(ann, first, rotor.read([]))
    expect stuck.text_at("status") == "stuck" and stuck.text_at("dead_end") == "no_usable_trial"
    expect stuck.text_at("say").contains("blocked: wheel hole 1 (0°), ")
    expect is_refused(answer(ann, stuck, "holes", blocked: holes([9])), 400, "no_such_hole")
    expect answer(sue, stuck, "holes", blocked: []).status() == 403
    expect weights_at(answer(ann, stuck, "holes", blocked: []), "instruction.fit")
      == [weight(1, 1, 20)]
  })
}

test "the same weights in another order cost no run before a dead end" with scenarios {
  with_server(() => {
    (ann, machine) = (hire("ann"), approved_machine(roomy_fan()))
    found: List<Weight> = [weight(1, 1, 10), weight(1, 2, 10)]
    trial = send(ann, start_visit(ann, machine, ample_kit(), found: found), typed(8))
    fitted = each(found, found.reversed())
    stuck = answer(ann, trial, "holes", blocked: holes([1, 2, 3, 4, 5, 6, 7, 8]), fitted: fitted)
    expect is_stuck(stuck, "no_usable_trial")
  })
}

test "a hole can't be blocked with unsafe weights in it, but the visit can be stopped"
    with scenarios {
  with_server(() => {
    ann = hire("ann")
    (trial, fitted) = (told_a_trial(ann), hundreds(3))
    refused = answer(ann, trial, "holes", blocked: holes([1]), fitted: fitted)
    expect is_refused(refused, 409, "unsafe_weights") and is_unchanged(ann, trial)
    expect refused.text_at("message").starts_with("Do not run the machine")
    expect answer(ann, trial, "stop", fitted: fitted).status() == 200
  })
}
