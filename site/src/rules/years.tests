// Crossings for the almanac's tests to enter and retrace, at 60 frames a second.
import ./crossing { Crossing }
import ./running { lead_at, meet_from, run_until }

// She climbs a spiral to ten paces.
pub fn spiral() -> Crossing {
  var crossing = Crossing()
  for seconds in [4.0, 10.0, 16.0] { lead_at(edit crossing, seconds, :weaver, -6.0, 10.0, 3.0) }
  meet_from(edit crossing, 24.0)
  crossing
}

// The routes start side by side in mid-air.
pub fn after_spiral() -> Crossing {
  var crossing = spiral()
  run_until(edit crossing, 45.0)
  crossing.part()
  lead_at(edit crossing, 50.0, :cowherd, 8.0, 2.0, 8.0)
  meet_from(edit crossing, 58.0)
  crossing
}

// She circles until the routes have forgotten their beginnings.
pub fn longest() -> Crossing {
  var crossing = Crossing()
  for seconds in 4..800 by 6 {
    lead_at(edit crossing, F64(seconds), :weaver, -6.0, 10.0, 3.0)
  }

  meet_from(edit crossing, 800.0)
  crossing
}

// They pass each other, and turn back.
pub fn crossed() -> Crossing {
  var crossing = Crossing()
  for seconds in [4.0, 10.0] {
    lead_at(edit crossing, seconds, :weaver, 10.0, 0.0, 6.0)
    lead_at(edit crossing, seconds, :cowherd, -10.0, 0.0, 6.0)
  }

  meet_from(edit crossing, 18.0)
  crossing
}

// An almanac just as the page saved it. Year 2 was made by pressing "Walk it again" twice, and
// its routes each have two tight loops at the bank.
pub const saved_with_loops: Str = embed "samples/two_loops.json"
