// Where the magpies and the lovers' feet are. Other files decide where they'd like them to go, but
// only this one can move them, so its claims hold whatever the choreography asks for.
import ./geometry { Point, point }
import ./roster { Bird, Lover, Roster, flock_size }

// This is in paces a second, along each axis.
pub const top_speed = 30.0
pub const longest_tick = 0.02

// No bird goes further than this from the middle of the sky, along any axis.
const edge = 100.0

// A short stretch of time, in seconds.
pub type Tick = F64 where 0.0 <= it <= longest_tick

// One foot is `planted`, and the other is swinging forward from `behind`.
pub data Feet { behind: Point, planted: Point, has_left_bank: Bool = false }

pub type Flock {
  pub readonly roster: Roster,
  pub readonly places: List<Point>,
  pub readonly feet: [Feet; 2],
}
  claim @places.size == flock_size
  claim every place in @places { is_in_sky(place) }
  // From the first step on, a walker's planted foot is exactly where a plank of their bridge is.
  claim every side in 0..2 {
    if @feet[side].has_left_bank { @feet[side].planted == @places[@roster.crews[side].birds[0]] }
  }

fn is_in_sky(place: Point) -> Bool {
  -edge <= place.x <= edge and -edge <= place.y <= edge and -edge <= place.z <= edge
}

pub spec fn is_within(reach: F64, from: Point, to: Point) -> Bool {
  from.x - reach <= to.x <= from.x + reach
    and from.y - reach <= to.y <= from.y + reach
    and from.z - reach <= to.z <= from.z + reach
}

// Each lover starts with both feet on their own bank.
pub fn Flock.new(take places: List<Point>, her_bank: Point, his_bank: Point) -> Flock {
  require places.size == flock_size and places.all(is_in_sky)

  feet = [
    Feet { behind: her_bank, planted: her_bank },
    Feet { behind: his_bank, planted: his_bank },
  ]
  Flock { roster: Roster(), places, feet }
}

// The bird that the swinging foot is about to land on.
pub fn Flock.next_bird(self, lover: Lover) -> Bird {
  claim @roster.is_plank(result)

  @roster.crew(lover).birds[if @feet[Int(lover)].has_left_bank { 1 } else { 0 }]
}

pub fn Flock.last_plank(self, lover: Lover) -> Point {
  crew = @roster.crew(lover)
  @places[crew.birds[crew.landed - 1]]
}

// Where a walker would stand, with a foot on each of their bridge's last two planks.
pub fn Flock.last_stance(self, lover: Lover) -> Point {
  crew = @roster.crew(lover)
  @places[crew.birds[crew.landed - 2]].mix(@last_plank(lover), 0.5)
}

// The way that a bridge runs at one of its planks.
pub fn Flock.along_bridge(self, lover: Lover, place: Int) -> Point {
  birds = @roster.crew(lover).birds
  ahead = max(place, 1)
  @places[birds[ahead]] - @places[birds[ahead - 1]]
}

// Puts the walker's weight on the next bird, and lets the one behind go. It refuses if the foot
// that this would lift has no bird to go to.
pub fn Flock.step(edit self, lover: Lover) -> Bool {
  claim result == (old @roster.crew(lover).landed > 2 or not old @feet[Int(lover)].has_left_bank)
  claim if result { @feet[Int(lover)].planted == @places[old @next_bird(lover)] }
  claim if result { @feet[Int(lover)].has_left_bank } else { identical(self, old self) }
  claim identical(@places, old @places)

  footing = @places[@next_bird(lover)]
  Feet { planted, has_left_bank, .. } = @feet[Int(lover)]
  if has_left_bank {
    if @roster.crew(lover).landed <= 2 { return false }
    @roster.release(lover)
  }

  @feet[Int(lover)] = Feet { behind: planted, planted: footing, has_left_bank: true }
  true
}

// Moves each bird as near to its mark as it can get in the time. Planks hold still.
pub fn Flock.fly(edit self, marks: [Point], tick: Tick) {
  require marks.size == flock_size
  claim every bird in 0..flock_size {
    is_within(top_speed * tick, old @places[bird], @places[bird])
  }

  claim every crew in @roster.crews {
    every bird in crew.birds[..crew.landed] { identical(@places[bird], (old @places)[bird]) }
  }

  @places = List.filled_by(flock_size, bird => {
    place = @places[bird]
    if @roster.is_plank(bird) { place } else { hop(place, marks[bird], top_speed * tick) }
  })
}

fn hop(from: Point, to: Point, reach: F64) -> Point {
  proved require is_in_sky(from) and 0.0 <= reach <= 1.0
  claim is_in_sky(result) and is_within(reach, from, result)

  if not is_in_sky(to) { return from }
  point(nudge(from.x, to.x, reach), nudge(from.y, to.y, reach), nudge(from.z, to.z, reach))
}

fn nudge(from: F64, to: F64, reach: F64) -> F64 {
  proved require -edge <= from <= edge and -edge <= to <= edge and 0.0 <= reach <= 1.0
  claim -edge <= result <= edge and from - reach <= result <= from + reach

  to.clamp(from - reach, from + reach)
}

pub fn Flock.land(edit self, lover: Lover) { @roster.land(lover) }
pub fn Flock.rest_one(edit self) -> Bool { @roster.rest_one() }
pub fn Flock.rest(edit self, bird: Bird) -> Bool { @roster.rest(bird) }
pub fn Flock.recall_one(edit self) -> Bool { @roster.recall_one() }
pub fn Flock.recall_earliest(edit self) { @roster.recall_earliest() }
pub fn Flock.borrow_for(edit self, lover: Lover) -> Bird? { @roster.borrow_for(lover) }
