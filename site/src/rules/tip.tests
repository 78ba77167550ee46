import ./geometry { distance, origin, point }

fn followed(lure: Lure, paces: Int) -> Tip {
  var tip = Tip { at: origin, bearing: 0.0 }
  for _ in 0..paces * 25 { tip.follow(lure, 0.04) }
  tip
}

test "the end of a bridge settles into a circle round its lure, even one that's behind it" {
  lure = Lure { at: point(each(-9.0, 0.0, 9.0), 2.0, each(0.0, 5.0)), radius: 4.0 }
  tip = followed(lure, each(40, 47))
  expect distance(tip.at, lure.at).is_near(4.0, 0.1)
  expect tip.at.y.is_near(2.0, 0.05)
}

test "a lure overhead is reached by a spiral" {
  tip = followed(Lure { at: point(0.0, 10.0, 2.6) }, 20)
  expect tip.bearing > 2.0 * pi
  expect 7.0 < tip.at.y < 8.2
}
