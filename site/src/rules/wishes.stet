// Where the two bridges want to go, and when they may join. The crossing and its forecast both
// steer by this, so that what's foreseen is what happens.
import ./geometry { Point }
import ./retracing { Retracing }
import ./roster { Lover }
import ./sky { Lure }
import ./tip { Aim, Headway }

// To take each other's hands, they have to stand at least this many paces apart.
const elbow_room = 1.0

pub type Plan =
  | roam(lures: [Lure; 2], are_seeking: Bool)  // Each follows a lure, unless they're to meet.
  | retrace(Retracing)

// The bridges can't join for another `clear_in` seconds, and don't make for each other until then.
pub data Wishes { plan: Plan, clear_in: F64 }

pub fn Wishes.aim(self, lover: Lover, tip: Point) -> Aim {
  may_meet = @clear_in <= 0.0
  match @plan {
    :roam(_, are_seeking) if may_meet and are_seeking => :meet
    :roam(lures, _) => :follow(lures[Int(lover)])
    :retrace(retracing) if may_meet and retracing.is_finished() => :meet
    :retrace(retracing) => retracing.aim(lover, tip)
  }
}

// Whose swerve it is, where one is enough.
pub fn Wishes.first_to_swerve(self) -> Lover {
  match @plan {
    :roam(_, _) => :cowherd
    :retrace(retracing) => retracing.first_to_swerve()
  }
}

// A lure stays where it is, but a route is used up as it's followed.
pub fn Wishes.keep_up(edit self, lover: Lover, headway: Headway) {
  if edit @plan is :retrace(retracing) { retracing.keep_up(lover, headway) }
}

pub type Contact = apart | joined | overlapping

// A bridge's last plank, and where a walker would stand who had got to it.
pub data End { plank: Point, stance: Point }

// If one bridge has come down on top of the other, stopping would leave the lovers standing in the
// same place. A join counts only if it has `doubt` paces to spare.
fn contact(hers: End, his: End, doubt: F64) -> Contact {
  gap = hers.plank - his.plank
  slack = min(1.7 - gap.length(), 0.7 - gap.y.abs())
  if slack < -doubt { return :apart }
  room = (hers.stance - his.stance).xz().length()
  if room < elbow_room + 2.0 * doubt { return :overlapping }
  if slack >= doubt { :joined } else { :apart }
}

// Lovers who are retracing pass each other by until both have finished, and then go round again if
// they've strayed from where they met before.
pub fn Wishes.contact(self, hers: End, his: End, doubt: F64 = 0.0) -> Contact {
  touch = contact(hers, his, doubt)
  :retrace(retracing) = @plan else return touch
  if touch == :apart or not retracing.is_finished() { return :apart }
  if retracing.is_near_old_meeting(hers.plank.mix(his.plank, 0.5)) { touch } else { :overlapping }
}
