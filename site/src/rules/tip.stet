// The growing end of a bridge. It glides along, and a bird lands on it after each pace.
import math { pi }
import ./geometry { Point, bearing_of, level, turn_between, up }
import ./sky { Lure }

// These are in radians, and the first two are for each pace. They keep the bridge walkable.
const sharpest_turn = 0.55
const sharpest_bend = 0.2
const steepest_slope = 0.42

pub data Tip { at: Point, bearing: F64, slope: F64 = 0.0 }

pub fn Tip.forward(self) -> Point { level(@bearing) * @slope.cos() + up * @slope.sin() }

// Heads for the lure's circle, and then follows it. A lure that's too high to reach on the way is
// reached while circling, which makes a spiral.
pub fn Tip.follow(edit self, lure: Lure, paces: F64) {
  offset = lure.at - @at
  range = offset.x.hypot(offset.z)
  direct = turn_between(@bearing, bearing_of(offset))
  wide = if range > lure.radius {
    (lure.radius / range).asin()
  } else {
    pi / 2.0 + 1.0 - range / lure.radius
  }

  @glide(direct - wide.copysign(direct), offset, sharpest_turn, paces)
}

// Heads for the other bridge's tip. If that's too far above or below, the two wind round each other
// until they're level. They turn more sharply as they close, or they could circle for ever.
pub fn Tip.meet(edit self, other: Point, paces: F64) {
  offset = other - @at
  range = offset.x.hypot(offset.z)
  if offset.y.abs() > 0.4 + 0.6 * range {
    // Two that only followed each other could drift off the chart together.
    @follow(Lure { at: sky.within_bounds(other), radius: 4.0 }, paces)
  } else {
    turn = turn_between(@bearing, bearing_of(offset))
    @glide(turn, offset + up * offset.y, sharpest_turn + 2.0 / max(range, 1.5), paces)
  }
}

fn Tip.glide(edit self, turn: F64, offset: Point, agility: F64, paces: F64) {
  slope = offset.y.atan2(max(offset.x.hypot(offset.z), 1.0)).clamp(-steepest_slope, steepest_slope)
  @slope += (slope - @slope).clamp(-sharpest_bend, sharpest_bend) * paces
  @bearing += (turn * 3.0).clamp(-agility, agility) * paces
  @at = @at + @forward() * paces
}
