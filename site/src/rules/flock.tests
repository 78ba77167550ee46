// Bird n is n paces along the x axis.
fn in_a_row() -> Flock {
  Flock(
    List.filled_by(flock_size, n => point(F64(n), 0.0, 0.0)),
    point(-1.0, 0.0, 0.0),
    point(13.0, 0.0, 0.0),
  )
}

test "a walker treads on each plank in turn, and stops before the bridge runs out" {
  var flock = in_a_row(), footfalls = List<F64>()
  while flock.step(:weaver) { footfalls.push(flock.feet[0].planted.x) }
  expect footfalls == [0.0, 1.0, 2.0, 3.0, 4.0, 5.0]
  expect flock.next_bird(:weaver) == 6
  expect not flock.feet[1].has_left_bank

  flock.land(:weaver)
  expect flock.step(:weaver)
}

test "a bird in the air heads for its mark at a limited speed, and a plank ignores it" {
  var flock = in_a_row()
  flock.fly(List.filled(flock_size, point(7.25, 50.0, 0.0)), 0.02)
  expect flock.places[6] == point(6.0, 0.0, 0.0)
  expect flock.places[7] == point(7.25, 0.6, 0.0)
}

test "a mark that's nowhere moves nobody" {
  var flock = in_a_row()
  flock.fly(List.filled(flock_size, point(each(F64.nan(), F64.infinity()), 0.0, 0.0)), 0.02)
  expect flock.places == in_a_row().places
}
