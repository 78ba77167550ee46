// Which magpie has which job. Nothing here knows where anything is.

// There's one magpie for each of the lunar mansions.
pub const flock_size = 28

// A walker needs a bird under each foot, one to step on next, and two on their way round.
pub const smallest_crew = 5
pub const most_resting = flock_size - 2 * smallest_crew

pub type Bird = Int where 0 <= it < flock_size

pub table Lover | title: Str {
  weaver        | "Weaver Girl"
  cowherd       | "Cowherd"
}

pub fn Lover.partner(self) -> Lover {
  if self == :weaver { :cowherd } else { :weaver }
}

// A `place` counts from 0, which is the plank nearest the walker or the next bird to land, or
// the bird that has rested longest.
pub type Duty =
  | plank(lover: Lover, place: Int)
  | flying(lover: Lover, place: Int)
  | resting(place: Int)

// The birds that carry one walker, in the order in which they'll be trodden on. The first `landed`
// of them are the planks of the bridge, and the others are in the air.
pub data Crew { birds: List<Bird>, landed: Int }

pub fn Crew.flying(self) -> Int { @birds.size - @landed }

pub type Roster { pub readonly crews: [Crew; 2], pub readonly resting: List<Bird> }
  // Each walker always has enough birds at work, and two of them are in place for the feet.
  claim every crew in @crews { crew.birds.size >= 5 and 2 <= crew.landed <= crew.birds.size }
  // Every magpie has exactly one job.
  claim every bird in 0..flock_size {
    times_in(@crews[0].birds, bird) + times_in(@crews[1].birds, bird) + times_in(@resting, bird)
      == 1
  }
  claim @crews[0].birds.size + @crews[1].birds.size + @resting.size == 28

spec fn times_in(birds: [Bird], bird: Int) -> Int { birds.count(other => other == bird) }

pub spec fn have_same_planks(before: Roster, after: Roster) -> Bool {
  every side, crew in before.crews {
    after.crews[side].birds[..after.crews[side].landed] == crew.birds[..crew.landed]
  }
}

pub fn Roster.new() -> Roster {
  hers = Crew { birds: [0, 1, 2, 3, 4, 5, 6, 7, 8, 9, 10, 11, 12, 13], landed: 7 }
  his = Crew { birds: [14, 15, 16, 17, 18, 19, 20, 21, 22, 23, 24, 25, 26, 27], landed: 7 }
  Roster { crews: [hers, his], resting: [] }
}

pub fn Roster.crew(self, lover: Lover) -> read Crew { @crews[Int(lover)] }

pub fn Roster.at_work(self) -> Int {
  claim result == flock_size - @resting.size and result >= 10

  @crews[0].birds.size + @crews[1].birds.size
}

pub fn Roster.is_plank(self, bird: Bird) -> Bool {
  @crews.any(crew => crew.birds[..crew.landed].has(bird))
}

pub fn Roster.duty(self, bird: Bird) -> Duty {
  claim match result {
    :plank(lover, place) =>
      0 <= place < @crews[Int(lover)].landed and @crews[Int(lover)].birds[place] == bird
    :flying(lover, place) =>
      place >= 0 and @crews[Int(lover)].birds.get(@crews[Int(lover)].landed + place) == bird
    :resting(place) => @resting.get(place) == bird
  }

  for lover in Lover.all {
    crew = @crew(lover)
    place = crew.birds.find(bird) else continue
    return if place < crew.landed {
      :plank(lover, place)
    } else {
      :flying(lover, place - crew.landed)
    }
  }

  :resting(@resting.find(bird) else panic("every magpie has a job"))
}

// The first bird in the air becomes the far end of the bridge.
pub fn Roster.land(edit self, lover: Lover) {
  require @crew(lover).flying() > 0

  @crews[Int(lover)].landed += 1
}

// The bird at the near end of the bridge drops away, and queues behind the others in the air.
pub fn Roster.release(edit self, lover: Lover) {
  require @crew(lover).landed > 2
  claim @crew(lover).birds == (old @crew(lover).birds)[1..] + [old @crew(lover).birds[0]]

  edit crew = @crews[Int(lover)]
  trodden = crew.birds.remove(0)
  crew.birds.push(trodden)
  crew.landed -= 1
}

// Sends off the last bird of the larger crew, unless that would leave fewer than two in the air.
pub fn Roster.rest_one(edit self) -> Bool {
  claim if result { @resting.size == old @resting.size + 1 } else { identical(self, old self) }
  claim if old @crews.all(crew => crew.birds.size - crew.landed > 2) {
    result == (old @resting.size < 18)
  }

  claim have_same_planks(old self, self)

  edit crew = @crews[if @crews[0].birds.size >= @crews[1].birds.size { 0 } else { 1 }]
  if crew.birds.size <= smallest_crew or crew.flying() <= 2 { return false }
  @resting.push(crew.birds.remove(crew.birds.size - 1))
  true
}

// Sends off just this bird, if it's in the air and its crew can spare it.
pub fn Roster.rest(edit self, bird: Bird) -> Bool {
  claim if result { @resting == old @resting + [bird] } else { identical(self, old self) }
  claim have_same_planks(old self, self)

  for edit crew in @crews {
    place = crew.birds.find(bird) else continue
    if place < crew.landed or crew.birds.size <= smallest_crew { return false }
    @resting.push(crew.birds.remove(place))
    return true
  }

  false
}

// Calls the latest bird to rest back to the smaller crew.
pub fn Roster.recall_one(edit self) -> Bool {
  claim result == (old @resting.size > 0)
  claim @resting.size == max(old @resting.size - 1, 0)

  bird = @resting.pop() else return false
  @crews[Int(lover_with_fewer(@crews))].birds.push(bird)
  true
}

// Calls back the bird that has rested longest, to make room for another.
pub fn Roster.recall_earliest(edit self) {
  require not @resting.is_empty()
  claim @resting == (old @resting)[1..]
  claim have_same_planks(old self, self)

  bird = @resting.remove(0)
  @crews[Int(lover_with_fewer(@crews))].birds.push(bird)
}

fn lover_with_fewer(crews: [Crew; 2]) -> Lover {
  if crews[0].birds.size <= crews[1].birds.size { :weaver } else { :cowherd }
}

// Moves the last bird of the other crew to this lover's, which never grows past half the flock.
pub fn Roster.borrow_for(edit self, lover: Lover) -> Bird? {
  claim if result is none { identical(self, old self) } else { @resting == old @resting }
  claim have_same_planks(old self, self)

  if @crew(lover).birds.size >= flock_size / 2 { return none }
  edit lender = @crews[Int(lover.partner())]
  if lender.birds.size <= smallest_crew or lender.flying() <= 1 { return none }
  bird = lender.birds.remove(lender.birds.size - 1)
  @crews[Int(lover)].birds.push(bird)
  bird
}
