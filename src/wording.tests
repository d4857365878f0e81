import ./samples { fan, usual_kit, wide_rotor }

test "the words tell apart two planes that have the same name" {
  rotor = wide_rotor()
  expect rotor.planes[0].name == rotor.planes[1].name
  var visit = Visit.start(fan(rotor.planes), usual_kit(), [], [])
  visit.record(rotor.read(visit.fitted))
  visit.confirm()
  visit.record(rotor.read(visit.fitted))
  expect say(visit)
    == "Stop and isolate the machine for a trial. "
      + "Take 10 g out of wheel (plane 1) hole 2 (45°). Fit 10 g in wheel (plane 2) hole 12 (330°). "
      + "Check that the rotor has 1 weight in all, and confirm."
}
