// Confirming weights other than the ones that were asked for.
import server/scenarios { kill, start }
import ../main { with_server }
import ../samples { ample_kit, hundreds, roomy_rotor, weight }
import ../weights { Weight }
import ./client {
  amend, answer, hire, is_refused, is_unchanged, report_of, send, told_a_correction, told_a_trial,
  typed, weights_at, work,
}

test "a trial that went in another hole is recorded and calculated from as it was fitted"
    with scenarios {
  with_server(() => {
    (ann, rotor) = (hire("ann"), roomy_rotor(40))
    var on_rotor: List<Weight> = [weight(1, 3, 20)]
    running = answer(ann, told_a_trial(ann), "confirm", fitted: on_rotor)
    told = send(ann, running, rotor.read(on_rotor))
    expect weights_at(told, "runs.1.fitted") == on_rotor
    expect told.json_at("runs.1.reading") == `[{"amplitude":8.944,"degrees":153.43}]`
    expect told.text_at("runs.1.verdict") == "trial_accepted"

    last = work(ann, told, rotor, edit on_rotor)
    expect last.text_at("status") == "passed" and last.int_at("runs.size") == 3
  })
}

test "another trial is only run if it's from the kit, safe and heavy enough" with scenarios {
  with_server(() => {
    ann = hire("ann")
    half = answer(ann, told_a_trial(ann), "confirm", fitted: [weight(1, 1, 10)])
    expect half.text_at("status") == "measure" and half.text_at("purpose") == "trial"

    opposed: List<Weight> = [weight(1, 1, 20), weight(1, 5, 20)]
    for on_rotor in [opposed, hundreds(3)] {
      trial = told_a_trial(ann)
      held = answer(ann, trial, "confirm", fitted: on_rotor)
      expect weights_at(held, "fitted") == on_rotor and held.text_at("status") == "fit"
      expect held.int_at("step") == trial.int_at("step") + 1
      expect held.text_at("say").starts_with("Do not run the machine as it is")

      kill()
      start([])
      expect is_unchanged(ann, held)
      expect is_refused(send(ann, held, typed(8)), 409, "wrong_step")
      expect weights_at(answer(ann, held, "confirm"), "fitted") == [weight(1, 1, 20)]
    }

    trial = told_a_trial(ann)
    strange = answer(ann, trial, "confirm", fitted: [weight(1, 1, 25)])
    expect is_refused(strange, 400, "not_available") and is_unchanged(ann, trial)
  })
}

test "another correction is only run if it promises a gain" with scenarios {
  with_server(() => {
    (ann, pair) = (hire("ann"), List.filled(2, weight(1, 1, 20)))
    running = answer(ann, told_a_correction(ann), "confirm", fitted: pair)
    expect running.text_at("status") == "measure" and running.text_at("purpose") == "correction"
    report = report_of(ann, send(ann, running, roomy_rotor(40).read(pair)))
    expect report.json_at("passed") == "true" and weights_at(report, "fitted") == pair

    held = answer(ann, told_a_correction(ann), "confirm", fitted: [weight(1, 5, 50)])
    expect held.text_at("status") == "fit" and held.int_at("runs.size") == 2
    expect held.text_at("say").contains("Take 50 g out of wheel hole 5 (180°).")
  })
}

test "after a wrong confirmation, only a stop takes the weights that are really on" with scenarios {
  with_server(() => {
    ann = hire("ann")
    fitted: List<Weight> = [weight(1, 2, 20)]
    running = answer(ann, told_a_trial(ann), "confirm")
    for refused in [
      answer(ann, running, "confirm", fitted: fitted),
      answer(ann, running, "kit", kit: ample_kit(), fitted: fitted),
      answer(ann, running, "holes", blocked: [], fitted: fitted),
      amend(ann, running, typed(8), fitted),
    ] {
      expect is_refused(refused, 409, "wrong_step")
    }

    report = report_of(ann, answer(ann, running, "stop", fitted: fitted))
    expect weights_at(report, "fitted") == fitted
  })
}
