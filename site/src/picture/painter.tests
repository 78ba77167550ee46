import ./camera { Camera, spot }

test "every magpie is in the cast of every frame, from the first act to the last" {
  var crossing = Crossing()
  lens = Camera { pitch: each(0.5, -0.5) }.lens(spot(900.0, 600.0))
  crossing.send_to_rest(12)
  for second in 0..50 {
    if second == 44 { crossing.part() }
    facets = cast(lens, crossing, 3).facets
    for place in crossing.flock.places { expect facets.any(facet => facet.a == place) }
    crossing.run(1.0)
  }

  expect crossing.meetings == 1 and crossing.act == :walking
}
