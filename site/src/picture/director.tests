test "a ridden magpie stays in the middle of the picture at work, at rest and at the festival" {
  var crossing = Crossing(), director = Director()
  bird: Bird = each(0, 13, 20)
  size = spot(each(350.0, 900.0), 550.0)
  crossing.send_to_rest(each(0, 18))
  director.ride_with(bird, crossing)
  for _ in 0..1500 {
    crossing.run(0.033)
    director.glide(size, 0.033, crossing)
    seen = director.lens().see(crossing.flock.places[bird]) else panic("it's behind the eye")
    expect (seen.at - size / 2.0).length() < 80.0
  }

  expect crossing.act == :festival
}

test "until the lovers meet, the view that the page opens with takes in every magpie" {
  var crossing = Crossing(), director = Director()
  size = each(spot(920.0, 640.0), spot(1000.0, 470.0), spot(355.0, 440.0))
  crossing.send_to_rest(each(0, 18))
  while crossing.are_apart() {
    director.glide(size, 0.1, crossing)
    for place in crossing.flock.places {
      at = director.lens().see(place)?.at else panic("it's behind the eye")
      expect 0.0 < at.x < size.x and 0.0 < at.y < size.y
    }

    crossing.run(0.1)
  }
}
