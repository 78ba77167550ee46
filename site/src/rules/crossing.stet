// The whole story, a tick at a time. rota.stet decides who rests, and flying.stet where each bird
// makes for.
import ./festival { Parade }
import ./flock { Flock, Tick, is_within, longest_tick }
import ./forecast { Forecast, are_clear, clearing_seconds }
import ./geometry { Point, bearing_of, distance }
import ./hops { are_within, hops_add_up }
import ./magpie { Magpie }
import ./retracing { Retracing }
import ./roster { Bird, Lover, flock_size }
import ./rota { Rota }
import ./sky { Lure }
import ./walker { Walker, stride_seconds }
import ./wishes { End, Plan, Wishes }

part flying

const printed_seconds = 2.5
const parting_seconds = 2.5

// Left alone, the lovers stroll for this long before they make for each other.
const stroll_seconds = 24.0

// A lure goes on drawing a walker for this long after it's let go.
const lure_seconds = 8.0

pub type Act =
  | printed  // The figure is still only a figure.
  | walking
  | closing  // The two bridges have touched, and the lovers are walking to the join.
  | festival
  | parting  // The birds are coming back to work.

data Lead { lure: Lure, until: F64 }

pub type Crossing {
  pub readonly flock: Flock,
  pub readonly magpies: List<Magpie>,
  pub readonly walkers: [Walker; 2],
  pub readonly act: Act = :printed,
  pub readonly seconds: F64 = 0.0,
  pub readonly act_seconds: F64 = 0.0,
  pub readonly rota: Rota = Rota(),
  pub readonly meetings: Int = 0,
  pub readonly steps_at_meeting: Int = 0,
  // Whether the reader has led either lover since they last set off.
  pub readonly was_led: Bool = false,
  steps_at_setting_off: Int = 0,
  leads: [Lead?; 2] = [none, none],
  retracing: Retracing? = none,
  parade: Parade? = none,
  clear_at: F64 = 0.0,
  strolls_until: F64 = printed_seconds + stroll_seconds,
}
  claim @magpies.size == 28
  // Each walker walks on their own bridge, and is on it from the first step that they count.
  claim every side in 0..2 {
    Int(@walkers[side].lover) == side
      and @walkers[side].steps >= 0
      and (@walkers[side].steps > 0) == @flock.feet[side].has_left_bank
  }
  // The lovers never pass through each other.
  claim keep_their_distance(@walkers[0].place(@flock), @walkers[1].place(@flock))
  // Nobody has a lure during a retracing, and the bridges don't join until both have finished it.
  claim if @retracing is some(retracing) {
    @leads[0] is none and @leads[1] is none and (@act != :closing or retracing.is_finished())
  }

spec fn keep_their_distance(hers: Point, his: Point) -> Bool {
  if (hers - his).y.abs() < 4.0 { (hers - his).xz().length() >= 0.8 }
}

// The figure starts with the birds laid end to end from both banks, and a gap in the middle.
pub fn Crossing.new() -> Crossing {
  var places = List<Point>(), magpies = List<Magpie>()
  for lover in Lover.all {
    outward = sky.bank(lover.partner()).normalize_or_zero()
    for pace in 1..=flock_size / 2 {
      places.push(sky.bank(lover) + outward * F64(pace))
      magpies.push(Magpie(magpies.size, bearing_of(outward)))
    }
  }

  flock = Flock(places, sky.bank(:weaver), sky.bank(:cowherd))
  Crossing { flock, magpies, walkers: [Walker(:weaver, flock), Walker(:cowherd, flock)] }
}

pub fn Crossing.walker(self, lover: Lover) -> read Walker { @walkers[Int(lover)] }
pub fn Crossing.place_of(self, lover: Lover) -> Point { @walker(lover).place(@flock) }
pub fn Crossing.steps(self) -> Int { @walkers.sum(walker => walker.footfalls()) }
pub fn Crossing.steps_since_setting_off(self) -> Int { @steps() - @steps_at_setting_off }

// Where a lover's left foot and right foot are to be drawn.
pub fn Crossing.soles(self, lover: Lover) -> (Point, Point) {
  // Nobody walks on air. A lover who has set out always has a foot on a bird, and has both on birds
  // whenever a stride is ending, or they're waiting to take another.
  spec walker = @walkers[Int(lover)]
  spec is_left_borne = is_on_bridge(@flock, lover, result.0)
  spec is_right_borne = is_on_bridge(@flock, lover, result.1)
  claim if walker.steps > 0 { is_left_borne or is_right_borne }
  claim if walker.steps > 0 and walker.stride >= 0.85 { is_left_borne and is_right_borne }

  @walker(lover).soles(@flock)
}

spec fn is_on_bridge(flock: Flock, lover: Lover, sole: Point) -> Bool {
  crew = flock.roster.crews[Int(lover)]
  any plank in 0..crew.landed { flock.places[crew.birds[plank]] == sole }
}

pub fn Crossing.meeting_place(self) -> Point {
  @flock.last_plank(:weaver).mix(@flock.last_plank(:cowherd), 0.5)
}

pub fn Crossing.are_apart(self) -> Bool { @act is :printed | :walking }
pub fn Crossing.is_strolling(self) -> Bool { @are_apart() and @seconds < @strolls_until }

// The average time between one treading of a working bird and the next.
pub fn Crossing.lap_seconds(self) -> F64 { F64(@flock.roster.at_work()) / 2.0 * stride_seconds }

pub fn Crossing.want_resting(edit self, count: Int) {
  claim identical(@flock, old @flock)
  claim @rota.sent == (old @rota.sent)[..count.clamp(0, 18).clamp(0, old @rota.sent.size)]

  @rota.want(count)
}

pub fn Crossing.can_send(self, bird: Bird) -> Bool {
  @are_apart() and @rota.can_send(bird, @flock.roster)
}

pub fn Crossing.send_bird(edit self, bird: Bird) {
  spec is_allowed = old @act is :printed | :walking
    and not old @flock.roster.resting.has(bird)
    and not old @rota.sent.has(bird)
    and old @rota.sent.size < 18
  claim if is_allowed {
    @rota.sent == old @rota.sent + [bird] and @rota.wanted == min(old @rota.wanted + 1, 18)
  } else {
    identical(self, old self)
  }

  // It moves no bird, isn't leading, and doesn't end a retracing.
  claim identical(self, Crossing { ..old self, rota: @rota })

  if @can_send(bird) { @rota.send(bird) }
}

// While one is being led the other strolls, so that the game isn't cut short by a chase.
pub fn Crossing.lead(edit self, lover: Lover, lure: Lure) {
  claim identical(@flock, old @flock)
  claim if old @are_apart() { @was_led and @retracing is none }

  if not @are_apart() { return }
  @was_led = true
  @retracing = none
  @leads[Int(lover)] = Lead { lure, until: @seconds + lure_seconds }
  @strolls_until = max(@strolls_until, @seconds + 2.0 * lure_seconds)
}

pub fn Crossing.lure(self, lover: Lover) -> Lure? {
  lead = try @leads[Int(lover)]
  if @seconds < lead.until and @are_apart() { lead.lure } else { none }
}

pub fn Crossing.bring_together(edit self) {
  claim identical(@flock, old @flock)

  @leads = [none, none]
  @retracing = none
  @strolls_until = 0.0
}

pub fn Crossing.can_retrace(self) -> Bool { @act is not :closing | :parting }
pub fn Crossing.retraced_year(self) -> Int? { @retracing?.year }

pub fn Crossing.retrace(edit self, take retracing: Retracing) {
  claim identical(@flock, old @flock)
  claim @was_led == old @was_led

  if not @can_retrace() { return }
  @part()
  @leads = [none, none]
  @retracing = retracing
}

pub fn Crossing.stop_retracing(edit self) {
  claim identical(@flock, old @flock)

  @retracing = none
}

pub fn Crossing.part(edit self) {
  claim identical(@flock, old @flock)

  if @act != :festival { return }
  @parade = none
  @begin(:parting)
}

pub fn Crossing.run(edit self, seconds: F64) {
  // In a frame of up to a second, no bird gets further than 0.61 paces for each 50th of a second.
  spec fiftieths = (seconds / 0.02).ceil().to_int_clamped()
  claim if 0 <= fiftieths <= 50 { are_within(0.61 * F64(fiftieths), old @flock, @flock) }

  spec start = @flock
  ticks = (seconds / longest_tick).ceil()
  for done in 0..ticks.to_int_clamped() {
    invariant if done <= 50 { are_within(0.61 * F64(done), start, @flock) }

    spec before = @flock
    tick: Tick = min(seconds / ticks, longest_tick)
    @advance(tick)
    proof hops_add_up(done, tick, start, before, @flock)
  }
}

pub fn Crossing.advance(edit self, tick: Tick) {
  // No magpie ever skips a part of its journey.
  claim every bird in 0..28 {
    is_within(30.0 * tick, old @flock.places[bird], @flock.places[bird])
  }

  // A bird that's in a bridge holds still.
  claim have_planks_held(old @flock, @flock)

  // Time alone never counts as leading.
  claim if @was_led { old @was_led }

  // Nor does it send a bird, and only the meeting lets a sent one be forgotten.
  claim if old @rota.sent.is_empty() { @rota.sent.is_empty() }
  claim every bird in old @rota.sent {
    @rota.sent.has(bird) or @flock.roster.resting.has(bird) or @act == :festival
  }

  @seconds += tick
  @act_seconds += tick
  if @act != :printed and tick > 0.0 {
    @rota.change_shifts(edit @flock, edit @magpies, @walkers, @seconds)
    @steer(tick)
    @fly(tick)
    for lover in Lover.all { @walk(lover, tick) }
  }

  @move_story_on()
}

spec fn have_planks_held(before: Flock, after: Flock) -> Bool {
  every crew in before.roster.crews {
    every bird in crew.birds[..crew.landed] { identical(after.places[bird], before.places[bird]) }
  }
}

fn Crossing.move_story_on(edit self) {
  match @act {
    :printed if @act_seconds >= printed_seconds => @begin(:walking)
    :closing if @walkers.all(walker => walker.is_at_end(@flock)) => @celebrate()
    :parting if @act_seconds >= parting_seconds => @set_off_again()
    else => return
  }
}

// No bird would sleep through this, so the resting ones are called back.
fn Crossing.celebrate(edit self) {
  @meetings += 1
  @steps_at_meeting = @steps()
  @want_resting(0)
  @retracing = none
  @parade = Parade(@walker(:weaver).route, @walker(:cowherd).route)
  @begin(:festival)
}

fn Crossing.set_off_again(edit self) {
  for edit walker in @walkers { walker.set_off_again(@flock) }
  @leads = [none, none]
  @was_led = false
  @steps_at_setting_off = @steps()
  @strolls_until = @seconds + stroll_seconds
  @clear_at = @seconds + clearing_seconds
  @begin(:walking)
}

fn Crossing.are_getting_clear(self) -> Bool { @seconds < @clear_at }

fn Crossing.end_of_bridge(self, lover: Lover) -> End {
  End { plank: @flock.last_plank(lover), stance: @flock.last_stance(lover) }
}

// If the lovers would have no room to stand, or would bump on their way there, they go round again.
fn Crossing.join_bridges(edit self) {
  claim if @act != old @act and @retracing is some(retracing) {
    retracing.is_near_old_meeting(@meeting_place())
  }

  touch = @wishes().contact(@end_of_bridge(:weaver), @end_of_bridge(:cowherd))
  if touch == :apart or @are_getting_clear() { return }
  if touch == :joined and Forecast(@walkers, @flock, @wishes()).is_safe_to_join() {
    @begin(:closing)
  } else {
    @clear_at = @seconds + clearing_seconds
  }
}

fn Crossing.begin(edit self, act: Act) {
  proved require act != :closing or (@retracing?.is_finished() else true)

  @act = act
  @act_seconds = 0.0
}

fn Crossing.steer(edit self, tick: Tick) {
  if @act != :walking { return }
  wishes = @wishes()
  dodge = Forecast(@walkers, @flock, wishes).dodge()
  for lover in Lover.all {
    other = @walker(lover.partner()).tip.at
    edit walker = @walkers[Int(lover)]
    if dodge.turns is some(turns) {
      walker.restart_tip(@flock, walker.tip.bearing + turns[Int(lover)])
    }

    (aim, swerve) = (wishes.aim(lover, walker.tip.at), dodge.swerves[Int(lover)])
    headway = walker.extend(aim, swerve, other, @flock.roster.crew(lover), tick)
    if edit @retracing is some(retracing) { retracing.keep_up(lover, headway) }
  }
}

fn Crossing.wishes(self) -> Wishes { Wishes { plan: @plan(), clear_in: @clear_at - @seconds } }

fn Crossing.plan(self) -> Plan {
  if @retracing is some(retracing) { return :retrace(retracing) }
  are_seeking = not @is_strolling() or Lover.all.any(lover => @is_led_to_partner(lover))
  :roam([@lure_or_stroll(:weaver), @lure_or_stroll(:cowherd)], are_seeking)
}

fn Crossing.lure_or_stroll(self, lover: Lover) -> Lure {
  @lure(lover) else sky.stroll(lover, @act_seconds)
}

// Once a reader has brought one end up to the other, the birds do the fine work.
fn Crossing.is_led_to_partner(self, lover: Lover) -> Bool {
  lure = @lure(lover) else return false
  other = @walker(lover.partner()).tip.at
  distance(lure.at, other) < 3.0 and distance(@walker(lover).tip.at, other) < 10.0
}

fn Crossing.walk(edit self, lover: Lover, tick: Tick) {
  if @act == :walking {
    @walkers[Int(lover)].lay_plank(edit @flock)
    @join_bridges()
  }

  (gaze, partner) = (@gaze(lover), @place_of(lover.partner()))
  edit walker = @walkers[Int(lover)]
  walker.turn_toward(gaze, tick)
  walker.hold_out_hands(@act == :festival, tick)

  // The bridges are laid so that the way is clear. If it ever isn't, the lover stands and waits.
  ahead = walker.place_after(@flock, tick)
  (hers, his) = if lover == :weaver { (ahead, partner) } else { (partner, ahead) }
  if not are_clear(hers, his) { return }

  hindmost = @flock.roster.crew(lover).birds[0]
  (next, footfalls) = (@flock.next_bird(lover), walker.footfalls())
  has_moved_on = walker.walk(edit @flock, tick) is not none
  prove identical(@walkers[0].place(@flock), hers)
  prove identical(@walkers[1].place(@flock), his)
  if @walker(lover).footfalls() > footfalls { @magpies[next].bear_foot() }
  if has_moved_on and hindmost != next { @magpies[hindmost].drop_away(@flock.places[hindmost]) }
}

fn Crossing.gaze(self, lover: Lover) -> Point {
  if @are_apart() or not @walker(lover).is_at_end(@flock) { return @flock.along_bridge(lover, 0) }
  @place_of(lover.partner()) - @place_of(lover)
}
