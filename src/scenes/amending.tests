// Amending a reading.
import json
import server/scenarios { kill, start }
import ../main { with_server }
import ../samples { holes, weight, wide_rotor }
import ../weights { Weight }
import ./client {
  amend, answer, correction_weights, far_from_bare, hire, is_refused, is_stuck, is_told,
  is_unchanged, is_warned, new_visit, report_of, send, send_all, told_a_correction, told_a_trial,
  told_to_undo, typed, weights_at,
}

test "a first reading that's amended is the one that the visit and its report go by"
    with scenarios {
  with_server(() => {
    ann = hire("ann")
    mistyped = send(ann, new_visit(ann), typed(80))
    expect not mistyped.contains("first_sent")
    expect is_refused(amend(ann, mistyped, typed(8)), 409, "weights_unknown")

    trial = amend(ann, mistyped, typed(8), fitted: [])
    expect trial.int_at("step") == mistyped.int_at("step") + 1 and trial.int_at("runs.size") == 1
    expect trial.json_at("runs.0.reading") == json.encode(typed(8))
    expect trial.json_at("runs.0.first_sent") == json.encode(typed(80))
    expect is_told(trial, "trial", [], [weight(1, 1, 20)])

    told = send_all(ann, trial, [4])
    expect is_told(told, "correction", [weight(1, 1, 20)], [weight(1, 1, 50), weight(1, 5, 10)])
    passed = send_all(ann, told, [0])
    report = report_of(ann, passed)
    expect report.json_at("passed") == "true" and report.int_at("runs") == 3
    expect report.json_at("first_reading") == json.encode(typed(8))
    expect is_refused(amend(ann, passed, typed(8)), 409, "wrong_step")
  })
}

test "a trial can be amended twice, after a change of holes and a restart" with scenarios {
  with_server(() => {
    ann = hire("ann")
    fitted: List<Weight> = [weight(1, 1, 20)]
    mistyped = send(ann, answer(ann, told_a_trial(ann), "confirm"), typed(4, 280))
    blocked = answer(ann, mistyped, "holes", blocked: holes([5]), fitted: fitted)
    kill()
    start([])

    told = amend(ann, amend(ann, blocked, typed(4, 108), fitted), typed(4), fitted)
    expect told.int_at("runs.size") == 2 and not told.json_at("runs.0").contains("first_sent")
    expect told.json_at("runs.1.first_sent") == json.encode(typed(4, 280))
    expect told.json_at("blocked") == json.encode(holes([5]))
    expect is_told(told, "correction", [], [weight(1, 1, 20)])
  })
}

test "a trial can be amended after the next one has been confirmed" with scenarios {
  with_server(() => {
    ann = hire("ann")
    mistyped = send_all(ann, told_a_trial(ann), [8])
    expect mistyped.text_at("runs.1.verdict") == "trial_too_small"
    running = answer(ann, mistyped, "confirm")
    expect weights_at(running, "fitted") == [weight(1, 1, 50)]

    told = amend(ann, running, typed(4))
    expect weights_at(told, "runs.1.fitted") == [weight(1, 1, 20)]
    expect told.text_at("runs.1.verdict") == "trial_accepted"
    expect is_told(told, "correction", [], [weight(1, 5, 10)])
  })
}

test "a correction that's amended to an improvement needs no undo and no new trial" with scenarios {
  with_server(() => {
    ann = hire("ann")
    told = amend(ann, told_to_undo(ann), typed(2), fitted: correction_weights())
    expect told.text_at("runs.2.verdict") == "improved"
    expect is_told(told, "correction", [weight(1, 5, 10)], [])
  })
}

test "a correction that's amended to a pass ends the visit" with scenarios {
  with_server(() => {
    ann = hire("ann")
    fitted = each(correction_weights(), correction_weights().reversed())
    passed = amend(ann, told_to_undo(ann), typed(0.9), fitted)
    expect passed.text_at("status") == "passed"

    report = report_of(ann, passed)
    expect report.int_at("runs") == 3 and weights_at(report, "fitted") == correction_weights()
    expect report.json_at("final_reading") == json.encode(typed(0.9))
  })
}

test "once a reading is amended, a new baseline isn't blamed on a blocked hole alone"
    with scenarios {
  with_server(() => {
    (ann, seized) = (hire("ann"), weight(1, 1, 20))
    baseline = answer(ann, told_a_correction(ann), "holes", blocked: holes([1]), fitted: [seized])
    expect baseline.text_at("say").starts_with("A blocked hole holds something other")

    amended = amend(ann, baseline, typed(4))
    expect amended.text_at("status") == "measure" and amended.text_at("purpose") == "baseline"
    expect amended.text_at("say").starts_with("With these holes and this kit")
  })
}

test "an amendment that makes the weights unsafe is kept, and the visit says not to run them"
    with scenarios {
  with_server(() => {
    ann = hire("ann")
    running = answer(ann, far_from_bare(ann), "holes", blocked: holes([1]))
    stuck = amend(ann, running, typed(12))
    expect stuck.status() == 200 and is_stuck(stuck, "unsafe_weights")
    expect stuck.text_at("say").starts_with("Do not run the machine")
    expect stuck.json_at("runs.5.reading") == json.encode(typed(12))
    expect stuck.json_at("runs.5.first_sent") == json.encode(typed(4.34, 178))

    kill()
    start([])
    expect is_refused(send(ann, stuck, typed(1)), 409, "wrong_step")
    expect is_warned(answer(ann, stuck, "holes", blocked: holes([1, 5])), "unsafe_weights")
    expect is_unchanged(ann, stuck)
    match each("free", "amend", "stop") {
      "free" => {
        undo = answer(ann, stuck, "holes", blocked: [])
        expect is_told(undo, "undo", weights_at(running, "fitted").sorted(), [])
      }
      "amend" => {
        expect amend(ann, stuck, typed(4.34, 178)).text_at("purpose") == "baseline"
      }
      else => {
        expect report_of(ann, answer(ann, stuck, "stop")).json_at("unsafe") == "true"
      }
    }
  })
}

test "an amendment that's early, late, malformed or someone else's changes nothing" with scenarios {
  with_server(() => {
    (ann, sue) = (hire("ann"), hire("sue", "supervisor"))
    first = new_visit(ann)
    expect is_refused(amend(ann, first, typed(8)), 409, "wrong_step") and is_unchanged(ann, first)

    trial = send(ann, first, typed(8))
    expect is_refused(amend(ann, first, typed(4), fitted: []), 409, "wrong_step")
    two = wide_rotor().read([])
    expect is_refused(amend(ann, trial, two, fitted: []), 400, "wrong_sensors")
    expect amend(sue, trial, typed(4), fitted: []).status() == 403
    expect is_unchanged(ann, trial)
  })
}
