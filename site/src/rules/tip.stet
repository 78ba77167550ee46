// The growing end of a bridge. It glides along, and a bird lands on it after each pace.
import math { pi }
import ./geometry { Point, bearing_of, level, turn_between, up }
import ./sky { Lure }

// These are in radians, and the first two are for each pace. They keep the bridge walkable.
const sharpest_turn = 0.55
const sharpest_bend = 0.2
const steepest_slope = 0.42

// To get out of the other's way, a bridge turns by this much for each pace.
const swerving_turn = 1.2

// An old route may have turned and climbed as hard as a bridge can, so it takes a little more than
// that to join one, or to get back to it.
const tracking_turn = 1.8
const tracking_bend = 0.6
const tracking_slope = 0.48

pub type Aim = follow(Lure) | reach(Point) | meet
pub type Swerve = as_aimed | left | right

pub data Tip { at: Point, bearing: F64, slope: F64 = 0.0 }

// A tip has just moved on by this many `paces`, making this `swerve`. It's now `at` a place that's
// `laying` paces past its last plank.
pub data Headway { at: Point, paces: F64, laying: F64, swerve: Swerve }

pub fn Tip.forward(self) -> Point { level(@bearing) * @slope.cos() + up * @slope.sin() }

// A swerve takes the place of the aim, and levels out unless it has an old route's climb to keep up
// with.
pub fn Tip.steer(edit self, aim: Aim, swerve: Swerve, other: Point, paces: F64) {
  match (swerve, aim) {
    (:as_aimed, :follow(lure)) => @follow(lure, paces)
    (:as_aimed, :meet) => @meet(other, paces)
    (:as_aimed, :reach(goal)) => @reach(goal, paces)
    (:left, :reach(goal)) => @track(-swerving_turn, goal - @at, paces)
    (:right, :reach(goal)) => @track(swerving_turn, goal - @at, paces)
    (:left, _) => @glide(-pi, level(@bearing), swerving_turn, paces)
    (:right, _) => @glide(pi, level(@bearing), swerving_turn, paces)
  }
}

// Heads for the lure's circle, and then follows it. A lure that's too high to reach on the way is
// reached while circling, which makes a spiral.
fn Tip.follow(edit self, lure: Lure, paces: F64) {
  offset = lure.at - @at
  range = offset.x.hypot(offset.z)
  direct = turn_between(@bearing, bearing_of(offset))
  wide = if range > lure.radius {
    (lure.radius / range).asin()
  } else {
    pi / 2.0 + 1.0 - range / lure.radius
  }

  @glide(direct - wide.copysign(direct), offset, sharpest_turn, paces)
}

// Heads for the other bridge's tip. If that's too far above or below, the two wind round each other
// until they're level. They turn more sharply as they close, or they could circle for ever.
fn Tip.meet(edit self, other: Point, paces: F64) {
  offset = other - @at
  range = offset.x.hypot(offset.z)
  if offset.y.abs() > 0.4 + 0.6 * range {
    // Two that only followed each other could drift off the chart together.
    @follow(Lure { at: sky.within_bounds(other), radius: 4.0 }, paces)
  } else {
    turn = turn_between(@bearing, bearing_of(offset))
    @glide(turn, offset + up * offset.y, sharpest_turn + 2.0 / max(range, 1.5), paces)
  }
}

// Goes right through the goal. If that's too far above or below, it spirals round it first.
fn Tip.reach(edit self, goal: Point, paces: F64) {
  offset = goal - @at
  if offset.y.abs() > 0.7 + 0.5 * offset.xz().length() { return @follow(Lure { at: goal }, paces) }
  turn = turn_between(@bearing, bearing_of(offset))
  @track((turn * 3.0).clamp(-tracking_turn, tracking_turn), offset, paces)
}

fn Tip.track(edit self, turn_a_pace: F64, offset: Point, paces: F64) {
  slope = offset.y.atan2(max(offset.xz().length(), 0.5)).clamp(-tracking_slope, tracking_slope)
  @slope += ((slope - @slope) * 3.0).clamp(-tracking_bend, tracking_bend) * paces
  @bearing += turn_a_pace * paces
  @at = @at + @forward() * paces
}

fn Tip.glide(edit self, turn: F64, offset: Point, agility: F64, paces: F64) {
  slope = offset.y.atan2(max(offset.x.hypot(offset.z), 1.0)).clamp(-steepest_slope, steepest_slope)
  @slope += (slope - @slope).clamp(-sharpest_bend, sharpest_bend) * paces
  @bearing += (turn * 3.0).clamp(-agility, agility) * paces
  @at = @at + @forward() * paces
}
