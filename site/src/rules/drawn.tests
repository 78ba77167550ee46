// Numbers for a test to draw at random, and what they stand for.
import ./geometry { point }
import ./sky { Lure }

// This reaches past where a walker may be led, on every side.
pub type Paces = Int where -20 <= it <= 20

pub type Resting = Int where 0 <= it <= 18

pub fn lure_near(x: Int, y: Int, z: Int) -> Lure {
  Lure { at: sky.within_bounds(point(F64(x), F64(y), F64(z))) }
}
