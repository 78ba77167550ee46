// The proof that a bird's hops, one in each tick, add up to a short way in a whole frame.
import ./flock { Flock, Tick, is_within }

pub spec fn are_within(reach: F64, before: Flock, after: Flock) -> Bool {
  every bird in 0..28 { is_within(reach, before.places[bird], after.places[bird]) }
}

// A tick allows 0.6 paces at most, and the other hundredth is for rounding.
pub proof fn hops_add_up(done: Int, tick: Tick, start: Flock, before: Flock, after: Flock) {
  spec applies = 0 <= done < 50
    and are_within(0.61 * F64(done), start, before)
    and are_within(30.0 * tick, before, after)
  claim if applies { are_within(0.61 * F64(done + 1), start, after) }

  if not applies { return }
  prove every bird in 0..28 {
    is_within(0.61 * F64(done + 1), start.places[bird], after.places[bird])
  } by {
    hop_adds_up(done, tick, start.places[bird].x, before.places[bird].x, after.places[bird].x)
    hop_adds_up(done, tick, start.places[bird].y, before.places[bird].y, after.places[bird].y)
    hop_adds_up(done, tick, start.places[bird].z, before.places[bird].z, after.places[bird].z)
  }
}

proof fn hop_adds_up(done: Int, tick: Tick, start: F64, before: F64, after: F64) {
  require 0 <= done < 50, -100.0 <= start <= 100.0, -100.0 <= before <= 100.0
  require start - 0.61 * F64(done) <= before <= start + 0.61 * F64(done)
  require before - 30.0 * tick <= after <= before + 30.0 * tick
  claim start - 0.61 * F64(done + 1) <= after <= start + 0.61 * F64(done + 1)
}
