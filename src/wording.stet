// The guide's next step, in words that an engineer can follow.
import ./guide { DeadEnd, Purpose, Verdict }
import ./profile { Planes }
import ./visit { Visit }
import ./weights { Place, Weight, agree_in }

pub fn say(visit: Visit) -> Text {
  match visit.step {
    :fit(purpose, layout) => say_instruction(visit, purpose, layout.size)
    :measure(_) if visit.is_unsafe_to_run() => "Do not run the machine: the last change of weights is past the safe maximum. Undo it, and stop the visit with the weights that are then on."
    :measure(:baseline) if not visit.runs.is_empty() => say_new_baseline(visit)
    :measure(_) => say_run(visit)
    :stuck(why) => say_stuck(visit, why)
    :passed => "The reading passes. Leave the weights as they are."
    :stopped => say_stopped(visit)
  }
}

fn say_run(visit: Visit) -> Text {
  "Run the machine at {visit.profile.rpm} rpm, and send each sensor's amplitude in {visit.profile.unit} and its phase."
}

// A blocked hole is only named as the reason if the last run has no `first_sent`. An amendment may
// have changed which run is the base, and then it's the cause as much as any hole. So an amended
// run gets the reason that's true either way.
fn say_new_baseline(visit: Visit) -> Text {
  var sentences = List<Text>()
  if visit.runs.last() is some(run) and remark(run.verdict) is some(text) { sentences.push(text) }
  reason = if visit.can_go_back() {
    "The rotor couldn't go back to the run that the guide calculates from"
  } else if visit.runs.last()?.first_sent is none
      and not agree_in(visit.blocked, visit.fitted, visit.base_weights()) {
    "A blocked hole holds something other than it did in the run that the guide calculates from"
  } else {
    "With these holes and this kit, the rotor can't go back to the run that the guide calculates from"
  }

  sentences.push("{reason}, so a new baseline is needed.")
  sentences.push("Leave the weights as they are.")
  sentences.push(say_run(visit))
  sentences.join(" ")
}

fn say_stuck(visit: Visit, why: DeadEnd) -> Text {
  holes = visit.blocked.map(hole => place(visit.profile.planes, hole))
  if holes.is_empty() { return explain(why) }
  "{explain(why)} These holes are blocked: {holes.join(", ")}."
}

fn say_stopped(visit: Visit) -> Text {
  var sentences: List<Text> = ["The visit was stopped before it passed."]
  if visit.was_left_unsafe() {
    sentences.push("Do not run the machine: its weights are an unsafe change.")
  }

  holes = visit.overloaded().map(hole => place(visit.profile.planes, hole))
  if not holes.is_empty() {
    sentences.push("Over the load limit: {holes.join(", ")}.")
    sentences.push("Do not run the machine until that's put right.")
  }

  sentences.join(" ")
}

fn say_instruction(visit: Visit, purpose: Purpose, total: Size) -> Text {
  instruction = visit.instruction() else panic("a fit step has an instruction")
  planes = visit.profile.planes
  var sentences = List<Text>()
  if visit.is_held_back {
    sentences.push(
      "Do not run the machine as it is: the weights that you confirmed are unsafe, or don't serve the run's purpose."
    )
  }

  if visit.runs.last() is some(run) and remark(run.verdict) is some(text) { sentences.push(text) }
  sentences.push("Stop and isolate the machine {aim(purpose)}.")
  for weight in instruction.remove {
    sentences.push("Take {grams(weight)} out of {place(planes, weight.place())}.")
  }

  for weight in instruction.fit {
    sentences.push("Fit {grams(weight)} in {place(planes, weight.place())}.")
  }

  sentences.push(
    "Check that the rotor has {total.with_noun("weight", "weights")} in all, and confirm."
  )
  sentences.join(" ")
}

fn grams(weight: Weight) -> Text { "{weight.grams.text().without_trailing_zeros()} g" }

// Two planes may have the same name, so only their numbers are sure to tell them apart.
fn place(planes: Planes, at: Place) -> Text {
  plane = planes[at.plane - 1]
  name = if planes.size == 1 { plane.name } else { "{plane.name} (plane {at.plane})" }
  degrees = plane.holes[at.hole - 1].degrees.text().without_trailing_zeros()
  "{name} hole {at.hole} ({degrees}°)"
}

table aim(purpose: Purpose) -> Str {
  :trial(_)          => "for a trial"
  :correction        => "for a correction"
  :baseline or :undo => "to go back to the earlier weights"
}

table remark(verdict: Verdict) -> Str? {
  :passed          => "That reading passes, but the weights have been changed since it was taken."
  :trial_too_small => "That trial barely changed the reading, so it won't be used."
  :unexpected      => "That correction didn't work as predicted. Check the weights, the sensors and for loose parts."
  _                => none
}

fn explain(why: DeadEnd) -> Str {
  match why {
    :no_usable_trial =>
      "No safe trial from this kit changes the reading enough. Check the sensors and the kit."
    :no_better_weights => "No better weights were found in this kit, within the holes' limits."
    :planes_alike =>
      "The two planes have nearly the same effect, so what's left can't be corrected."
    :too_many_runs => "The readings aren't settling, so the cause may not be unbalance."
    :corrections_failed => "Three corrections didn't work as predicted. Check the direction of the holes' angles, the sensors and the phase mark, and for loose parts."
    :unsafe_weights => "Do not run the machine: its weights are an unsafe change, which these holes and this kit can't undo. Change the holes or the kit, amend the last reading if it's wrong, or stop the visit."
  }
}
