import ./reading { passes }
import ./samples { Polar, Rotor, fan, kit_of, narrow_rotor, ring, usual_kit, wide_rotor }
import ./weights { Kit }

// `story` has each run's purpose and verdict, and then the dead end if there was one.
data Outcome { story: List<Text>, fitted: Layout, trials: List<Trial> }

// Does as the guide says, on a bare rotor that fails its first run.
fn follow(rotor: Rotor, kit: Kit = usual_kit(), saved: List<Trial> = []) -> Outcome {
  (profile, bench) = (fan(rotor.planes), Bench { planes: rotor.planes, kit, found: [] })
  var findings = Findings { base: Sample { fitted: [], reading: rotor.read([]) }, trials: saved }
  var story = List<Text>(), fitted: Layout = []
  loop {
    failure_count = story.count(run => run == "correction: unexpected")
    match findings.advise(profile, bench, fitted, story.size + 1, failure_count) {
      :stuck(why) => {
        story.push("stuck: {why.name}")
        break
      }
      :run(purpose, layout) => {
        fitted = layout
        reading = rotor.read(fitted)
        if passes(reading, profile.tolerance) {
          story.push("{purpose}: passed")
          break
        }

        story.push(
          "{purpose}: {findings.learn(rotor.planes, purpose, Sample { fitted, reading }).name}"
        )
      }
    }
  }

  Outcome { story, fitted, trials: findings.trials }
}

test "each end gets a trial, and then both are corrected" {
  expect follow(wide_rotor()).story
    == ["trial(1): trial_accepted", "trial(2): trial_accepted", "correction: passed"]
}

test "a trial that barely shows is repeated with more weight" {
  rotor = Rotor { ..narrow_rotor(), heavy: [(110, 200)] }
  expect follow(rotor).story
    == ["trial(1): trial_too_small", "trial(1): trial_accepted", "correction: passed"]
}

test "if no trial shows, nothing is calculated, and the trial weights come off" {
  outcome = follow(Rotor { ..narrow_rotor(), heavy: [(5000, 200)] })
  expect outcome.story[..outcome.story.size - 2].all(run => run == "trial(1): trial_too_small")
  expect outcome.story.last_items(2) == ["undo: measured", "stuck: no_usable_trial"]
  expect outcome.fitted.is_empty() and outcome.trials.is_empty()
}

test "if only one end responds, that one is corrected" {
  rotor = Rotor { ..wide_rotor(), gains: [[(0.3, 35), (0.001, 0)], [(0.12, 80), (0.001, 0)]] }
  outcome = follow(rotor)
  expect outcome.story.last() == "correction: passed"
  expect outcome.fitted.all(weight => weight.plane == 1)
}

test "a saved response spares the trials" {
  later = Rotor { ..wide_rotor(), heavy: [(25, 10), (35, 250)] }
  expect follow(later, saved: follow(wide_rotor()).trials).story == ["correction: passed"]
}

test "a saved response that makes things worse is undone and measured again" {
  rebuilt = Rotor { ..narrow_rotor(), gains: [[(0.2, 190)]] }
  expect follow(rebuilt, saved: follow(narrow_rotor()).trials).story == [
    "correction: unexpected",
    "undo: measured",
    "trial(1): trial_accepted",
    "correction: passed",
  ]
}

test "a saved response that's a little off takes one more correction" {
  worn = Rotor { ..narrow_rotor(), gains: [[(0.2, 50)]] }
  expect follow(worn, saved: follow(narrow_rotor()).trials).story
    == ["correction: improved", "correction: passed"]
}

test "a kit that's too small gets as far as it can" {
  outcome = follow(narrow_rotor(), kit: kit_of(1, [20]))
  expect outcome.story.last_items(2) == ["correction: improved", "stuck: no_better_weights"]
  expect outcome.fitted.size == 1
}

test "ends that can't be told apart are measured twice before the guide gives up" {
  gains: List<List<Polar>> = [[(0.5, 0), (0.5, 0)], [(0.5, 0), (0.5, 5)]]
  outcome =
    follow(Rotor { planes: [ring(8, 200), ring(8, 200)], heavy: [(80, 0), (80, 182.5)], gains })
  expect outcome.story.count(run => run == "trial(2): trial_accepted") == 2
  expect outcome.story.last() == "stuck: planes_alike"
}

test "a stale response for one end is measured again, even if the other end gives no trial" {
  planes: Planes = [ring(8, 60), ring(8, 0)]
  rotor = Rotor { ..wide_rotor(), planes, heavy: [(25, 180), (0, 0)] }
  lively = Rotor { ..rotor, gains: [[(30, 35), (0, 0)], [(12, 80), (0, 0)]] }
  saved = follow(lively).trials
  expect saved.size == 1
  expect follow(rotor, kit_of(1, [15, 25]), saved).story
    == ["undo: measured", "trial(1): trial_accepted", "correction: passed"]
}

test "failed corrections come before every other dead end" {
  rotor = narrow_rotor()
  bench = Bench { planes: rotor.planes, kit: [], found: [] }
  var findings = Findings { base: Sample { fitted: [], reading: rotor.read([]) }, trials: [] }
  expect findings.advise(fan(rotor.planes), bench, [], each(10, 100), 3)
    is :stuck(:corrections_failed)
}
