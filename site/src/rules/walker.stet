// The timing of one lover's walk. There are two rhythms: the walker's strides take birds off the
// near end of the bridge, and the tip lays them at the far end. Either will wait for the other.
import math { pi }
import ./flock { Flock, Tick }
import ./geometry { Point, bearing_of, catch_up, distance, eased, turn_between, up }
import ./roster { Bird, Crew, Lover, smallest_crew }
import ./sky
import ./tip { Aim, Headway, Swerve, Tip }

pub const stride_seconds = 0.5

// One foot is in the air for this much of a stride, and both are down for the rest.
const touchdown = 0.85

// The oldest footfalls are forgotten, so that a walk can go on for ever.
pub const longest_route = 1500

pub type Walker {
  pub readonly lover: Lover,
  pub readonly tip: Tip,
  pub readonly facing: F64,
  // This goes from 0 to 1 as the lovers take each other's hands.
  pub readonly reach: F64 = 0.0,
  // These two go from 0 to 1, when a foot or a bird is due to land.
  pub readonly stride: F64 = 0.0,
  pub readonly laying: F64 = 0.0,
  // How far the tip moved in the latest tick.
  pub readonly advance: F64 = 0.0,
  pub readonly steps: Int = 0,
  pub readonly route: List<Point>,
}
  claim 1 <= @route.size <= 1500

pub fn Walker.new(lover: Lover, flock: Flock) -> Walker {
  start = sky.bank(lover)
  end = flock.last_plank(lover)
  facing = bearing_of(end - start)
  Walker { lover, tip: Tip { at: end, bearing: facing }, facing, route: [start] }
}

// This counts a foot that's down, even if the walker is waiting to put their weight on it.
pub fn Walker.footfalls(self) -> Int {
  if @stride >= 1.0 { @steps + 1 } else { @steps }
}

// The point on the bridge that's under the walker's weight.
pub fn Walker.place(self, flock: Flock) -> Point { @place_at(flock, @stride) }

// Where that would be after another tick of walking.
pub fn Walker.place_after(self, flock: Flock, tick: Tick) -> Point {
  stride = @stride_after(tick)
  if stride < 1.0 { return @place_at(flock, stride) }
  var after = copy flock
  has_stepped = after.step(@lover)
  @place_at(after, if has_stepped { stride - 1.0 } else { stride })
}

fn Walker.stride_after(self, tick: Tick) -> F64 {
  if @stride < 1.0 { @stride + tick / stride_seconds } else { @stride }
}

fn Walker.place_at(self, flock: Flock, stride: F64) -> Point {
  feet = flock.feet[Int(@lover)]
  stance(feet.behind, feet.planted, flock.places[flock.next_bird(@lover)], stride)
}

// The weight is between the planted foot and the other, which is swinging from `behind` to `ahead`.
pub fn stance(behind: Point, planted: Point, ahead: Point, stride: F64) -> Point {
  planted.mix(behind.mix(ahead, min(stride, 1.0)), 0.5)
}

fn Walker.swing(self) -> F64 { eased(@stride / touchdown) }

// How high the swinging foot is raised.
pub fn Walker.lift(self) -> F64 { 0.4 * (pi * @swing()).sin() }

// Where the left foot and the right foot are.
pub fn Walker.soles(self, flock: Flock) -> (Point, Point) {
  // The feet take turns. From the first step on, the one that's standing is on a bird, and the
  // other is on the next bird for the last 15% of its stride.
  spec standing = if @steps % 2 == 0 { result.0 } else { result.1 }
  spec stepping = if @steps % 2 == 0 { result.1 } else { result.0 }
  spec planks = flock.roster.crews[Int(@lover)].birds
  spec has_left_bank = flock.feet[Int(@lover)].has_left_bank
  claim if has_left_bank { standing == flock.places[planks[0]] }
  claim if @stride >= 0.85 {
    stepping == flock.places[planks[if has_left_bank { 1 } else { 0 }]]
  }

  feet = flock.feet[Int(@lover)]
  landing = flock.places[flock.next_bird(@lover)]

  // Rounding would leave the end of the arc a hair off the bird.
  swinging = if @stride >= touchdown {
    landing
  } else {
    feet.behind.mix(landing, @swing()) + up * @lift()
  }

  if @steps % 2 == 0 { (feet.planted, swinging) } else { (swinging, feet.planted) }
}

pub fn Walker.turn_toward(edit self, direction: Point, tick: Tick) {
  @facing += turn_between(@facing, bearing_of(direction)) * catch_up(5.0, tick)
}

pub fn Walker.hold_out_hands(edit self, is_reaching: Bool, tick: Tick) {
  @reach += ((if is_reaching { 1.0 } else { 0.0 }) - @reach) * catch_up(5.0, tick)
}

// `other` is the tip of the other bridge.
pub fn Walker.extend(
  edit self,
  aim: Aim,
  swerve: Swerve,
  other: Point,
  crew: Crew,
  tick: Tick,
) -> Headway {
  @keep_time(crew, tick)
  @tip.steer(aim, swerve, other, @advance)
  Headway { at: @tip.at, paces: @advance, laying: @laying, swerve }
}

// Takes the tip back to the last plank, to set out along this bearing.
pub fn Walker.restart_tip(edit self, flock: Flock, bearing: F64) {
  @tip = Tip { at: flock.last_plank(@lover), bearing }
  @laying = 0.0
}

// Whether the walker has a foot on each of the bridge's last two birds.
pub fn Walker.is_at_end(self, flock: Flock) -> Bool {
  @stride >= 1.0 and flock.roster.crew(@lover).landed == 2
}

// Starts a new route, off to one side, so that two who are face to face go opposite ways.
pub fn Walker.set_off_again(edit self, flock: Flock) {
  @restart_tip(flock, @facing + pi / 2.0)
  @route = [flock.feet[Int(@lover)].planted]
}

// The tip hurries when too many birds are in the air, and dawdles when there are too few. That
// makes the bridge about half as long as its crew, whatever size that is.
pub fn haste(in_air: F64, crew_size: Int) -> F64 {
  usual = 2.0 + F64(crew_size - smallest_crew) * 0.55
  (in_air / usual).clamp(0.4, 1.5)
}

fn Walker.keep_time(edit self, crew: Crew, tick: Tick) {
  in_air = F64(crew.flying()) - @laying + @stride
  is_waiting = @laying >= 1.0 or crew.flying() == 0
  @advance = if is_waiting { 0.0 } else { haste(in_air, crew.birds.size) * tick / stride_seconds }
  @laying += @advance
}

// Makes the next bird a plank, once it's due and has arrived.
pub fn Walker.lay_plank(edit self, edit flock: Flock) {
  claim identical(flock.places, old flock.places)

  crew = flock.roster.crew(@lover)
  bird = crew.birds.get(crew.landed) else return
  if @laying < 1.0 or distance(flock.places[bird], @tip.at) > 0.01 { return }
  flock.land(@lover)
  @laying -= 1.0
}

// Returns the bird that a foot came down on, if one did.
pub fn Walker.walk(edit self, edit flock: Flock, tick: Tick) -> Bird? {
  claim identical(flock.places, old flock.places)
  claim @steps == old @steps + (if result is none { 0 } else { 1 })
  claim if result is some(bird) { flock.feet[Int(@lover)].planted == flock.places[bird] }

  // The walker gets to just the place that was foreseen, and the other isn't moved.
  spec other = (old @lover).partner()
  claim identical(@place(flock), (old self).place_after(old flock, tick))
  claim identical(flock.feet[Int(other)], (old flock).feet[Int(other)])
  claim flock.next_bird(other) == (old flock).next_bird(other)

  // The route gains each footfall, and loses only what's older than the last 1,500.
  claim if result is none { identical(@route, old @route) }
  claim if result is some(bird) {
    identical(@route, (old @route)[max(old @route.size - 1499, 0)..] + [flock.places[bird]])
  }

  @stride = @stride_after(tick)
  next = flock.next_bird(@lover)
  if @stride < 1.0 or not flock.step(@lover) { return none }
  @stride -= 1.0
  @steps += 1
  @route.push(flock.places[next])
  if @route.size > longest_route { @route.remove_range(0, 1) }
  next
}
