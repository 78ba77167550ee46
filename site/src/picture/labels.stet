// The labels were set for a figure that would keep still. They hang on springs, as do their leader
// lines, and so are always a little late.
import math { tau }
import ../rules/crossing { Crossing }
import ../rules/geometry { Point, point, up }
import ../rules/roster { Lover }
import ../rules/sky { Cluster }
import ./camera { Lens, Spot, spot }
import ./scenery

// A label that's walked on sags by this many pixels, and tips by up to this many radians.
const sag = 12.0
const steepest_tilt = 0.35

// A label hangs at its `home` in the sky, so that it turns with everything else.
pub table Subject | words: Str                | home: Point {
  weaver          | "a. Weaver Girl (Vega)"   | point(-17.5, 8.0, 0.0)
  cowherd         | "b. Cowherd (Altair)"     | point(17.5, 8.5, 3.0)
  plank           | "c. magpie, in use"       | point(-13.5, -1.5, 13.0)
  racer           | "d. magpie, in a hurry"   | point(9.5, -1.0, 16.0)
  shortfall       | "e. the shortfall"        | point(2.0, 4.5, 0.0)
  river           | "the Milky Way"           | point(-2.5, -2.5, 19.0)
  sisters         | Cluster.sisters.title     | point(-12.0, 9.0, -7.0)
  shuttle         | Cluster.shuttle.title     | point(9.0, 0.0, 12.0)
  beehive         | Cluster.beehive.title     | point(13.5, 10.0, -7.0)
  dipper          | "the Dipper (staff only)" | point(3.8, 10.0, -16.0)
}

fn Subject.place(self, crossing: Crossing) -> Point {
  flock = crossing.flock
  match self {
    :weaver => crossing.place_of(:weaver) + up * 4.6
    :cowherd => crossing.place_of(:cowherd) + up * 4.6
    :plank => flock.places[flock.roster.crew(:weaver).birds[0]]
    :racer => {
      crew = flock.roster.crew(:cowherd)
      flock.places[crew.birds[crew.birds.size - 1 - crew.flying() / 2]]
    }
    :shortfall => crossing.meeting_place()
    :river => point(-5.0, -5.0, 8.0)
    :sisters => Cluster.sisters.center + up * 2.0
    :shuttle => Cluster.shuttle.center + point(2.0, 0.0, 0.0)
    :beehive => Cluster.beehive.center + up * 2.0
    :dipper => sky.dipper[2] + up * 0.7
  }
}

pub data Spring { at: Spot, velocity: Spot = spot(0.0, 0.0) }

// With less `damping` than 1, it overshoots.
fn Spring.chase(edit self, goal: Spot, rate: F64, damping: F64, seconds: F64) {
  pull = (goal - @at) * (rate * rate) - @velocity * (2.0 * damping * rate)
  @velocity = @velocity + pull * seconds
  @at = @at + @velocity * seconds
}

pub data Label {
  subject: Subject,
  center: Spring,
  elbow: Spring,
  end: Spring,
  // Where a walker is standing on it, from -1 at its left end to 1 at its right.
  footing: F64? = none,
  tilt: F64 = 0.0,
  is_shown: Bool = true,
  // A label for something that no longer exists is struck out, and has no line.
  is_struck_out: Bool = false,
}

pub fn type_size(lens: Lens) -> F64 { (lens.size.x / 60.0).clamp(11.5, 18.0) }

// This is half the label's width and height, which is judged from the number of its letters.
pub fn Subject.extent(self, lens: Lens) -> Spot {
  spot(F64(@words.size) * 0.22, 0.7) * type_size(lens)
}

// A small figure would be buried under all ten labels.
fn Subject.has_room(self, lens: Lens) -> Bool {
  lens.size.x > 500.0 or self is not :sisters | :shuttle | :beehive
}

fn Subject.hook(self, lens: Lens) -> Spot {
  framed(lens.see(@home)?.at else lens.size, @extent(lens), lens)
}

fn framed(at: Spot, extent: Spot, lens: Lens) -> Spot {
  margin = extent + spot(8.0, 8.0)
  at.min(lens.size - margin).max(margin)
}

pub type Labels { pub readonly all: List<Label> = [] }

pub fn Labels.new() -> Labels { Labels {} }

pub fn Labels.keep_up(edit self, lens: Lens, crossing: Crossing, seconds: F64) {
  if @all.is_empty() {
    @all = Subject.all.map(subject => Label(subject, lens, crossing))
  }

  feet = Lover.all.filter_map(lover => lens.see(crossing.place_of(lover))?.at)
  stars = star_discs(lens)
  var taken = List<(Spot, Spot)>()
  for edit label in @all {
    target = lens.see(label.subject.place(crossing))?.at
    extent = label.subject.extent(lens)
    hook = out_from_under(
      stars,
      taken,
      clear_of(taken, label.subject.hook(lens), extent, lens),
      extent,
      lens,
    )
    label.is_shown = label.subject.has_room(lens)
      and target is some(at)
      and at == at.max(spot(0.0, 0.0)).min(lens.size)
    if label.is_shown { taken.push((hook, extent)) }
    label.is_struck_out = label.subject == :shortfall and not crossing.are_apart()

    // A label doesn't give way if that would tip its words under a star.
    label.footing = feet
      .filter_map(foot => footing(foot - hook, extent))
      .first_where(
        along => not is_under(stars, hook + spot(0.0, sag), extent, along * steepest_tilt)
      )
    label.swing(hook, target else hook, seconds)
  }
}

pub fn Labels.walked_on_by(self, lens: Lens, crossing: Crossing) -> List<Lover> {
  Lover.all.filter(lover => {
    foot = lens.see(crossing.place_of(lover))?.at else return false
    @all.any(
      label => label.is_shown
        and footing(foot - label.center.at, label.subject.extent(lens)) is not none
    )
  })
}

fn Label.new(subject: Subject, lens: Lens, crossing: Crossing) -> Label {
  hook = subject.hook(lens)
  end = lens.see(subject.place(crossing))?.at else hook
  Label {
    subject,
    center: Spring { at: hook },
    elbow: Spring { at: hook.mix(end, 0.6) },
    end: Spring { at: end },
  }
}

// Moves a label up or down until it's off those that have already been placed.
fn clear_of(taken: [(Spot, Spot)], hook: Spot, extent: Spot, lens: Lens) -> Spot {
  var at = hook
  while is_on(taken, at, extent) {
    at.y += if hook.y < lens.size.y / 2.0 { 3.0 } else { -3.0 }
  }

  at
}

fn is_on(taken: [(Spot, Spot)], at: Spot, extent: Spot) -> Bool {
  taken.any(((other, reach)) => is_inside(at - other, extent + reach))
}

data Disc { center: Spot, radius: F64 }

// A ball looks largest at its near side, and is drawn out toward the edge of the picture.
fn star_discs(lens: Lens) -> List<Disc> {
  scenery.starry_places.filter_map(((place, radius)) => {
    center = (try lens.see(place)).at
    stretch = ((center - lens.size / 2.0).length() / lens.focal).hypot(1.0)
    scale = lens.focal / lens.depth_of(place - lens.forward * radius)
    Disc { center, radius: radius * scale * stretch + 2.0 }
  })
}

fn is_under(stars: [Disc], at: Spot, extent: Spot, tilt: F64) -> Bool {
  untilt = spot(tilt.cos(), -tilt.sin())
  stars.any(star => {
    gap = ((star.center - at).rotate(untilt).abs() - extent).max(spot(0.0, 0.0))
    gap.length_squared() < star.radius * star.radius
  })
}

// The nearest spot that's clear of the stars and of other labels. A close view may have none.
fn out_from_under(
  stars: [Disc],
  taken: [(Spot, Spot)],
  hook: Spot,
  extent: Spot,
  lens: Lens,
) -> Spot {
  if not is_under(stars, hook, extent, 0.0) { return hook }
  for pixels in 4..lens.size.length().to_int_clamped() by 4 {
    for way in 0..12 {
      angle = F64(way) * tau / 12.0
      at = framed(hook + spot(angle.sin(), -angle.cos()) * F64(pixels), extent, lens)
      if not is_under(stars, at, extent, 0.0) and not is_on(taken, at, extent) { return at }
    }
  }

  hook
}

fn is_inside(offset: Spot, extent: Spot) -> Bool {
  offset.x.abs() < extent.x and offset.y.abs() < extent.y
}

fn footing(offset: Spot, extent: Spot) -> F64? {
  if is_inside(offset, spot(extent.x, extent.y * 2.5)) { offset.x / extent.x } else { none }
}

// A label that's walked on sags, and tips like a seesaw.
fn Label.swing(edit self, hook: Spot, target: Spot, seconds: F64) {
  rest = hook + spot(0.0, if @footing is none { 0.0 } else { sag })

  // A spring flies apart if it's moved on by too long a time at once.
  steps = (seconds / 0.01).ceil()
  for _ in 0..steps.to_int_clamped() {
    time = seconds / steps
    @center.chase(rest, 12.0, 0.5, time)
    @end.chase(target, 8.0, 0.28, time)
    @elbow.chase(@center.at.mix(@end.at, 0.6), 4.0, 0.45, time)
    @tilt += ((@footing else 0.0) * steepest_tilt - @tilt) * 8.0 * time
  }
}
