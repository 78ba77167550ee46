// The sizes of sky that the tests use, and ways of looking at one.
import ../rules/crossing { Crossing }
import ../rules/geometry { Point }
import ../rules/roster { Lover }
import ./camera { Lens, Seen, Spot, spot }
import ./director { Director }
import ./facets { Patch }
import ./pointing { Grip }

// The page has the `phone` and `laptop` sizes in windows of 390 and 1,280 by 800 pixels. The
// `plain` one is for figures that are worked out by hand.
pub table Screen | size: Spot {
  small_phone    | spot(290.0, 380.0)
  phone          | spot(359.0, 468.0)
  phone_on_side  | spot(700.0, 260.0)
  square         | spot(630.0, 640.0)
  plain          | spot(900.0, 600.0)
  laptop         | spot(922.0, 599.0)
  letterbox      | spot(1000.0, 470.0)
  desktop        | spot(1500.0, 830.0)
}

pub fn seen_through(lens: Lens, place: Point) -> Seen {
  lens.see(place) else panic("the place is behind the eye")
}

pub fn is_on_patch(at: Spot, patch: Patch) -> Bool {
  sides = [(patch.a, patch.b), (patch.b, patch.c), (patch.c, patch.a)].map(
    ((from, to)) => (to - from).cross(at - from)
  )
  sides.all(side => side > 0.0) or sides.all(side => side < 0.0)
}

// The figure as the page runs it, a frame at a time.
pub data Showing { size: Spot, crossing: Crossing = Crossing(), director: Director = Director() }

pub fn Showing.new(screen: Screen, resting: Int = 0) -> Showing {
  var showing = Showing { size: screen.size }
  showing.director.glide(screen.size, 0.0, showing.crossing)
  showing.crossing.want_resting(resting)
  showing
}

pub fn Showing.next_frame(edit self, seconds: F64 = 0.05) {
  @crossing.run(seconds)
  @director.glide(@size, seconds, @crossing)
}

pub fn Showing.spot_of(self, place: Point) -> Spot { seen_through(@director.lens(), place).at }

// Takes a lover's ring to this spot.
pub fn Showing.grip(self, lover: Lover, at: Spot) -> Grip {
  Grip(lover, @director.lens(), @crossing).moved_to(at, @director.lens(), @crossing)
}

pub fn Showing.pull(edit self, grip: Grip) {
  @crossing.lead(grip.lover, grip.lure(@director.lens(), @crossing))
}
