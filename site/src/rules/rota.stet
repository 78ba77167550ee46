// Who rests. The reader asks for a number of birds with the slider, and may send some by name. The
// rota then takes birds off work and calls them back, one at a time, until that's met.
import ./flock { Flock }
import ./geometry { Point, distance }
import ./magpie { Magpie, cruising_speed }
import ./roster { Bird, Lover, Roster, have_same_planks, most_resting, smallest_crew }
import ./sky
import ./walker { Walker, stride_seconds }

// The slider's birds leave work or come back to it this many seconds apart.
const shift_gap = 0.15

// A bird that's still in the bridge is reckoned to have this many paces to fly to its far end.
const short_lap = 6.0

pub type Rota {
  // This is where the slider stands.
  pub readonly wanted: Int = 0,
  // The birds that the reader has sent to rest, but which are still at work, with the latest last.
  // They count toward `wanted`.
  pub readonly sent: List<Bird> = [],
  next_shift_at: F64 = 0.0,
  // This moves on when the earliest bird to rest is called back, so the others keep their seats.
  first_perch: Int = 0,
}

pub fn Rota.new() -> Rota { Rota {} }

// Where the bird sits that has this `place` among the resting ones.
pub fn Rota.perch(self, place: Int) -> Point { sky.perch(@first_perch + place) }

pub fn Rota.want(edit self, count: Int) {
  @wanted = count.clamp(0, most_resting)
  @sent.truncate(@wanted)
}

pub fn Rota.can_send(self, bird: Bird, roster: Roster) -> Bool {
  not roster.resting.has(bird) and not @sent.has(bird) and @sent.size < most_resting
}

pub fn Rota.send(edit self, bird: Bird) {
  claim identical(self, Rota { ..old self, sent: @sent, wanted: @wanted })

  @sent.push(bird)
  @wanted = min(@wanted + 1, most_resting)
}

// Changes one bird's job at most. `now` is the crossing's time, in seconds.
pub fn Rota.change_shifts(
  edit self,
  edit flock: Flock,
  edit magpies: [Magpie],
  walkers: [Walker; 2],
  now: F64,
) {
  claim identical(flock.places, old flock.places)
  claim have_same_planks(old flock.roster, flock.roster)
  claim if old @sent.is_empty() {
    identical((self, flock), after_slider_alone(old self, old flock, now))
      and identical(magpies, old magpies)
  }

  claim every bird in old @sent { @sent.has(bird) or flock.roster.resting.has(bird) }

  // No other bird gets a rest that was meant for a sent one.
  claim if old flock.roster.resting.size + old @sent.size >= old @wanted {
    every bird in flock.roster.resting { old flock.roster.resting.has(bird) or old @sent.has(bird) }
  }

  has_changed = @make_most_urgent_change(edit flock, edit magpies, walkers, now >= @next_shift_at)
  if has_changed { @next_shift_at = now + shift_gap }
}

// The changes are tried in order of urgency. Only the slider's own wait until they're due.
fn Rota.make_most_urgent_change(
  edit self,
  edit flock: Flock,
  edit magpies: [Magpie],
  walkers: [Walker; 2],
  is_due: Bool,
) -> Bool {
  promised = flock.roster.resting.size + @sent.size

  // 1. A sent bird needs a seat on a full Dipper.
  if promised > most_resting {
    flock.recall_earliest()
    @first_perch += 1
    return true
  }

  // 2. The slider has been lowered. If this came later, it would call back the very bird that had
  // just been sent. It's hurried for that bird's sake, since one that misses its chance has to go
  // round again.
  if promised > @wanted {
    if not is_due and @sent.is_empty() { return false }
    return flock.recall_one()
  }

  // 3. A sent bird can be spared.
  if @rest_sent_bird(edit flock, walkers) { return true }

  // 4. A sent bird can't be spared until another has come to take its place.
  if @borrow_stand_in(edit flock) is some(stand_in) {
    magpies[stand_in].break_off_flight()
    return true
  }

  // 5. The slider has been raised.
  if is_due and promised < @wanted { return flock.rest_one() }
  false
}

// What the slider does for a reader who sends no birds.
spec fn after_slider_alone(rota: Rota, flock: Flock, now: F64) -> (Rota, Flock) {
  var after = flock
  resting = flock.roster.resting.size
  if resting == rota.wanted or not (now >= rota.next_shift_at) { return (rota, after) }
  if resting < rota.wanted {
    has_gone = after.rest_one()
    if not has_gone { return (rota, after) }
  } else {
    has_come = after.recall_one()
    if not has_come { return (rota, after) }
  }

  (Rota { ..rota, next_shift_at: now + 0.15 }, after)
}

fn Rota.rest_sent_bird(edit self, edit flock: Flock, walkers: [Walker; 2]) -> Bool {
  claim identical(flock.places, old flock.places)
  claim have_same_planks(old flock.roster, flock.roster)
  claim if not result { identical(self, old self) and identical(flock, old flock) }
  claim if result {
    any n, bird in old @sent {
      flock.roster.resting == old flock.roster.resting + [bird]
        and @sent == (old @sent)[..n] + (old @sent)[n + 1..]
    }
  }

  for n in 0..@sent.size {
    if has_to_land(@sent[n], flock, walkers) { continue }
    if flock.rest(@sent[n]) {
      @sent.remove_range(n, n + 1)
      return true
    }
  }

  false
}

// A bird keeps its turn if the next couldn't get there in time, as when that's coming from afar.
fn has_to_land(bird: Bird, flock: Flock, walkers: [Walker; 2]) -> Bool {
  :flying(lover, queued) = flock.roster.duty(bird) else return false
  (crew, walker) = (flock.roster.crew(lover), walkers[Int(lover)])
  next = crew.birds.get(crew.landed + queued + 1)
  paces = next.map(other => distance(flock.places[other], walker.tip.at)) else short_lap
  paces > cruising_speed * stride_seconds * (F64(queued + 1) - walker.laying)
}

// A crew that its sent birds would leave short borrows from the other.
fn Rota.borrow_stand_in(self, edit flock: Flock) -> Bird? {
  claim identical(flock.places, old flock.places)
  claim have_same_planks(old flock.roster, flock.roster)
  claim flock.roster.resting == old flock.roster.resting
  claim if result is none { identical(flock, old flock) } else { not @sent.is_empty() }

  for lover in Lover.all {
    staying = flock.roster.crew(lover).birds.count(bird => not @sent.has(bird))
    if staying >= smallest_crew { continue }
    if flock.borrow_for(lover) is some(stand_in) { return stand_in }
  }

  none
}
