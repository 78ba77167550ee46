// Runs a crossing on for a test, and checks on the way that the lovers keep their distance.
import ./crossing { Act, Crossing }
import ./flock { longest_tick }
import ./geometry { point }
import ./roster { Lover }
import ./sky { Lure }

pub const usual_frame = 1.0 / 60.0

// This is the tests' own statement of the rule, so it shares nothing with the code or its claim.
pub fn check_distance(crossing: Crossing) {
  between = crossing.place_of(:weaver) - crossing.place_of(:cowherd)
  if between.y.abs() < 4.0 { expect between.xz().length() >= 0.8 }
}

pub fn run_while(
  edit crossing: Crossing,
  condition: fn(Crossing) -> Bool,
  frame: F64 = usual_frame,
) {
  while condition(crossing) {
    crossing.run(frame)
    check_distance(crossing)
  }
}

pub fn run_until(edit crossing: Crossing, seconds: F64) {
  run_while(edit crossing, now => now.seconds < seconds - 0.001)
}

pub fn run_for(edit crossing: Crossing, seconds: F64) {
  run_until(edit crossing, crossing.seconds + seconds)
}

pub fn run_to_act(edit crossing: Crossing, act: Act, frame: F64 = usual_frame) {
  run_while(edit crossing, now => now.act != act, frame: frame)
}

// This goes by the longest ticks, which are the coarsest that the rules have to work with.
pub fn meets_within(edit crossing: Crossing, seconds: F64) -> Bool {
  deadline = crossing.seconds + seconds
  run_while(
    edit crossing,
    now => now.act != :festival and now.seconds < deadline,
    frame: longest_tick,
  )
  crossing.act == :festival
}

pub fn lead_at(edit crossing: Crossing, seconds: F64, lover: Lover, x: F64, y: F64, z: F64) {
  run_until(edit crossing, seconds)
  crossing.lead(lover, Lure { at: point(x, y, z) })
}

// Presses "Let them meet" at this time, and runs on until they do.
pub fn meet_from(edit crossing: Crossing, seconds: F64) {
  run_until(edit crossing, seconds)
  crossing.bring_together()
  run_to_act(edit crossing, :festival)
}

// How many frames each lover has been standing for, and their stride in the latest one.
pub type Waits { frames_a_second: Int, frames: [Int; 2] = [0, 0], strides: [F64; 2] }

pub fn Waits.new(crossing: Crossing, frames_a_second: Int) -> Waits {
  Waits { frames_a_second, strides: [crossing.walkers[0].stride, crossing.walkers[1].stride] }
}

// Nobody is left standing on the way for over a second, whether for a bird or for the other. This
// has to be called after every frame.
pub fn Waits.check(edit self, crossing: Crossing) {
  for lover in Lover.all {
    walker = crossing.walker(lover)
    is_on_the_way = crossing.act == :walking
      or (crossing.act == :closing and not walker.is_at_end(crossing.flock))
    is_standing = walker.stride >= 1.0 or walker.stride == @strides[Int(lover)]
    @strides[Int(lover)] = walker.stride
    @frames[Int(lover)] = if is_on_the_way and is_standing { @frames[Int(lover)] + 1 } else { 0 }
    expect @frames[Int(lover)] <= @frames_a_second
  }
}
