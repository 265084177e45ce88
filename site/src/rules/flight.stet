// One flight, from the leap to its ending. Other files can't write a Flight's fields, so the only
// way to get one that has landed is to fly it there, a tick at a time.
import ./air { Controls, Glider, leap_speed, perch_height }
import ./energy { gravity, total }
import ./line { Line, Pass, Species }
import ./referee { ends_with, is_clear }
import ./squirrel { Squirrel }
import ./wood { Tree, Wood, half_width }

// A squirrel can only hold on to a trunk at this speed or less, in millimeters a second.
pub const landing_speed = 7000

const leap_energy = 2 * gravity * perch_height + leap_speed * leap_speed

// A trunk is clipped if it's hit once the squirrel has come level with it, which is too late to
// grab.
pub type Ending =
  | landed(Species)
  | too_fast(Species)
  | clipped(Species)
  | hit_bough(Species)
  | grounded
  | in_thicket

pub type Flight {
  pub readonly wood: Wood,
  pub readonly squirrel: Squirrel,
  pub readonly glider: Glider,
  // This has the glider as it was before each tick.
  pub readonly trail: List<Glider> = [],
  pub readonly passes: List<Pass> = [],
  pub readonly ending: Ending? = none,
}
  // Nobody ever has more energy than the leap gave, or as much as at any earlier moment.
  claim total(@glider.energy) <= leap_energy
  claim every earlier in @trail { total(@glider.energy) < total(earlier.energy) }

  // Nobody lands without slowing down.
  claim if @ending is some(:landed(_)) { @glider.energy.speed <= landing_speed }

  // A flight ends as its last move shows, and doesn't go on once it has met something.
  claim if @ending is some(ending) {
    @trail.last() is some(before) and ends_with(@wood, before, @glider, ending)
  }

  claim if @ending is none { is_clear(@wood, @glider) }
  claim every earlier in @trail { is_clear(@wood, earlier) }

pub fn Flight.new(wood: Wood, squirrel: Squirrel, aim: F64) -> Flight {
  Flight { wood, squirrel, glider: Glider.leap(aim) }
}

// However it's flown, no flight gets even two meters above the perch.
pub proof fn stays_low(flight: Flight) { claim flight.glider.energy.height < perch_height + 2000 }

pub fn Flight.is_over(self) -> Bool { @ending is not none }

// The line that was flown, if the flight was completed.
pub fn Flight.line(self) -> Line? {
  :landed(landing) = try @ending else return none
  Line { passes: @passes, landing }
}

pub fn Flight.advance(edit self, controls: Controls) {
  claim if old @is_over() { identical(self, old self) }
  claim @wood == old @wood and @squirrel == old @squirrel

  // Whoever is flying, the air alone moves them.
  claim if not old @is_over() {
    identical(@glider, glided(old @glider, controls, @squirrel.grams))
  }

  if @is_over() { return }
  after = glided(@glider, controls, @squirrel.grams)
  (pass, ending) = meet_wood(@wood, @glider, after)
  @trail.push(@glider)
  @glider = after
  if pass is some(made) { @passes.push(made) }
  @ending = ending
}

fn glided(take glider: Glider, controls: Controls, grams: Int) -> Glider {
  glider.glide(controls, grams)
  glider
}

// What one tick's move comes to. Trees stand too far apart for a move to meet two of them.
pub fn meet_wood(wood: Wood, before: Glider, after: Glider) -> (Pass?, Ending?) {
  claim if result.1 is some(:landed(_)) { after.energy.speed <= landing_speed }
  claim if result.1 is some(ending) { ends_with(wood, before, after, ending) }
  claim if result.1 is none { is_clear(wood, after) }

  place = after.position()
  if after.energy.height <= 0 { return (none, :grounded) }
  if not (place.x.abs() <= half_width) { return (none, :in_thicket) }
  for tree in wood.trees() {
    if meet_trunk(tree, after) is some(ending) { return (none, ending) }
  }

  tree = wood.trees().first_where(it => before.z < it.z <= after.z) else return (none, none)
  if tree.is_bough_hit(place) { return (none, :hit_bough(tree.species)) }
  (tree.way_past(place).map(way => Pass { way, tree: tree.species }), none)
}

fn meet_trunk(tree: Tree, glider: Glider) -> Ending? {
  place = glider.position()
  if glider.energy.speed <= landing_speed and tree.is_within_grab(place) {
    return :landed(tree.species)
  }

  if not tree.is_hit(place) { return none }
  if place.z < tree.z { :too_fast(tree.species) } else { :clipped(tree.species) }
}
