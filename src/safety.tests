import ./profile { Plane }
import ./samples { fan, ring }

// At 1,480 rpm and 300 mm, a weight pulls with 734.8 times its own weight.
test "the safe maximum pulls as hard as the rotor weighs" {
  expect safe_maximum(fan([ring(8, 60)]), 1).to_fixed(0) == "204"
  expect safe_maximum(fan([ring(8, 60), ring(8, 60)]), 2).to_fixed(0) == "102"
}

test "each plane's safe maximum goes by its own radius" {
  profile = fan([ring(8, 60), Plane { ..ring(8, 60), radius_mm: 600 }])
  expect safe_maximum(profile, 1).to_fixed(0) == "102"
  expect safe_maximum(profile, 2).to_fixed(0) == "51"
}
