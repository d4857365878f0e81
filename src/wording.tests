import ./samples {
  fan, holes, kit_of, ring, roomy_fan, shown, usual_kit, weight, wide_rotor, with_readings,
}

test "a weight's size is given in full, and a plane by its name" {
  var profile = fan([ring(7, 100)])
  profile.planes[0].name = "drive end"
  expect grams(weight(1, 1, 100)) == "100 g" and grams(weight(1, 1, 0.05)) == "0.05 g"
  expect place(profile.planes, weight(1, 2, 5).place()) == "drive end hole 2 (51.42°)"
}

test "each turn of a visit that goes badly is put in words" {
  var visit = Visit.start(fan([ring(4, 60)]), kit_of(1, [20]), [], [])
  expect say(visit)
    == "Run the machine at 1480 rpm, and send each sensor's amplitude in mm/s and its phase."

  visit.record([shown(8, 0)])
  visit.confirm()
  visit.record([shown(12, 0)])
  expect say(visit)
    == "Stop and isolate the machine for a correction. "
      + "Take 20 g out of wheel hole 3 (180°). Fit 20 g in wheel hole 1 (0°). "
      + "Check that the rotor has 1 weight in all, and confirm."

  visit.confirm()
  visit.record([shown(9, 0)])
  expect say(visit)
    == "That correction didn't work as predicted. "
      + "Check the weights, the sensors and for loose parts. "
      + "Stop and isolate the machine to go back to the earlier weights. "
      + "Take 20 g out of wheel hole 1 (0°). Check that the rotor has 0 weights in all, and confirm."

  visit.confirm()
  visit.change_kit([], none)
  visit.record([shown(8, 0)])
  expect say(visit).starts_with("No safe trial from this kit")

  visit.stop(none)
  expect say(visit) == "The visit was stopped before it passed."
}

test "a pass is put in words" {
  var visit = Visit.start(fan([ring(4, 60)]), [], [], [])
  visit.record([shown(1, 0)])
  expect say(visit) == "The reading passes. Leave the weights as they are."
}

test "the words tell apart two planes that have the same name" {
  rotor = wide_rotor()
  expect rotor.planes[0].name == rotor.planes[1].name
  var visit = Visit.start(fan(rotor.planes), usual_kit(), [], [])
  visit.record(rotor.read(visit.fitted))
  visit.confirm()
  visit.record(rotor.read(visit.fitted))
  expect say(visit)
    == "Stop and isolate the machine for a trial. "
      + "Take 10 g out of wheel (plane 1) hole 2 (45°). Fit 10 g in wheel (plane 2) hole 12 (330°). "
      + "Check that the rotor has 1 weight in all, and confirm."
}

test "a stop names each overloaded hole, and says not to run the machine" {
  var visit = Visit.start(fan([ring(4, 60), ring(4, 0)]), [], [], [])
  visit.stop([weight(2, 1, 0.01), weight(1, 2, 60), weight(1, 4, 61)])
  expect say(visit)
    == "The visit was stopped before it passed. "
      + "Over the load limit: wheel (plane 1) hole 4 (270°), wheel (plane 2) hole 1 (0°). "
      + "Do not run the machine until that's put right."
}

test "a stop that's both unsafe and overloaded gives both warnings" {
  var visit = Visit.start(fan([ring(4, 60)]), [], [], [])
  visit.stop([weight(1, 1, 300)])
  expect say(visit)
    == "The visit was stopped before it passed. "
      + "Do not run the machine: its weights are an unsafe change. "
      + "Over the load limit: wheel hole 1 (0°). Do not run the machine until that's put right."
}

test "a dead end names each blocked hole" {
  blocked = holes([4]) + holes([1], plane: 2)
  var visit = Visit.start(fan([ring(4, 60), ring(4, 60)]), [], [], [], blocked)
  visit.record([shown(8, 0), shown(8, 0)])
  expect say(visit)
    == "No safe trial from this kit changes the reading enough. Check the sensors and the kit. "
      + "These holes are blocked: wheel (plane 1) hole 4 (270°), wheel (plane 2) hole 1 (0°)."
}

test "a new baseline is explained" {
  var visit = Visit.start(fan([ring(4, 60)]), kit_of(1, [20]), [], [])
  visit.record([shown(8, 0)])
  visit.confirm()
  visit.change_holes(holes([3]), none)
  visit.record([shown(8, 0)])
  expect say(visit)
    == "That trial barely changed the reading, so it won't be used. "
      + "A blocked hole holds something other than it did in the run that the guide calculates from, "
      + "so a new baseline is needed. Leave the weights as they are. "
      + "Run the machine at 1480 rpm, and send each sensor's amplitude in mm/s and its phase."
}

test "a new baseline that the kit called for isn't blamed on a blocked hole" {
  var visit = with_readings(Visit.start(roomy_fan(), kit_of(1, [10, 20, 50]), [], []), [8, 4, 2])
  visit.change_kit(kit_of(1, [20, 50]), [weight(1, 1, 50)])
  expect say(visit).starts_with("With these holes and this kit, the rotor can't go back")
  visit.change_kit(kit_of(1, [10, 20, 50]), none)
  expect say(visit).starts_with("The rotor couldn't go back")
}
