// Each bird's part in a tick: the mark that it makes for, and how it holds itself on the way.
part of crossing

fn Crossing.fly(edit self, tick: Tick) {
  claim have_planks_held(old @flock, @flock)
  claim every bird in 0..28 {
    is_within(30.0 * tick, old @flock.places[bird], @flock.places[bird])
  }

  before = copy @flock.places
  var marks = List<Point>()
  for bird in 0..flock_size { marks.push(@choose_mark(bird, tick)) }
  @flock.fly(marks, tick)
  for bird in 0..flock_size {
    @pose(bird, (@flock.places[bird] - before[bird]) / tick, tick)
  }
}

fn Crossing.choose_mark(edit self, bird: Bird, tick: Tick) -> Point {
  at = @flock.places[bird]
  match @flock.roster.duty(bird) {
    :plank(_, _) => at
    :resting(place) => @magpies[bird].seek(at, @rota.perch(place), 1.6, tick)
    :flying(lover, queued) if @act != :walking => {
      goal = @festival_goal(bird, lover, queued)
      @magpies[bird].seek(at, goal, 4.5, tick)
    }
    :flying(lover, queued) => {
      heel = @place_of(lover)
      @magpies[bird].race(at, @walkers[Int(lover)], heel, queued)
    }
  }
}

fn Crossing.festival_goal(self, bird: Bird, lover: Lover, queued: Int) -> Point {
  parade = @parade else return festival.wheel(@meeting_place(), bird, @seconds)
  if @act_seconds < festival.burst_seconds { return festival.burst(@meeting_place(), bird) }
  parade.goal(lover, queued, @act_seconds)
}

fn Crossing.pose(edit self, bird: Bird, velocity: Point, tick: Tick) {
  edit magpie = @magpies[bird]
  magpie.leave_wake(@flock.places[bird], tick)
  match @flock.roster.duty(bird) {
    :plank(lover, place) => magpie.hold_still(@flock.along_bridge(lover, place), tick)
    :resting(place) if distance(@flock.places[bird], @rota.perch(place)) < 0.4 =>
      magpie.perch(velocity, tick)
    else => magpie.fly(velocity, tick)
  }
}
