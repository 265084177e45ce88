// One flight, from the leap to its ending. Other files can't write a Flight's fields, so the only
// way to get one that has landed is to fly it there, a tick at a time.
import ./air { Controls, Glider, leap_speed, perch_height }
import ./energy { gravity, total }
import ./line { Line, Pass, Species, Way }
import ./referee {
  comes_level, depth_of, ends_with, goes, is_clear, is_fair_path, is_in_order, is_true_list,
  makes_pass, touches_bough,
}
import ./squirrel { Squirrel }
import ./wood { Tree, Wood, half_width }

// A squirrel can only hold on to a trunk at this speed or less, in millimeters a second.
pub const landing_speed = 7000

const leap_energy = 2 * gravity * perch_height + leap_speed * leap_speed

// A trunk is clipped if it's hit once the squirrel has come level with it, which is too late to
// grab. A flight is interrupted if it was given up, or the page was closed or reloaded, in midair.
pub type Ending =
  | landed(Species)
  | too_fast(Species)
  | clipped(Species)
  | hit_bough(Species)
  | grounded
  | in_thicket
  | interrupted

pub type Flight {
  pub readonly wood: Wood,
  pub readonly squirrel: Squirrel,
  pub readonly glider: Glider,
  // This has the glider as it was before each tick.
  pub readonly trail: List<Glider> = [],
  // This has the controls that each tick was flown with.
  pub readonly steering: List<Controls> = [],
  pub readonly passes: List<Pass> = [],
  pub readonly ending: Ending? = none,
}
  // Nobody ever has more energy than the leap gave, or as much as at any earlier moment.
  claim total(@glider.energy) <= leap_energy
  claim every earlier in @trail { total(@glider.energy) < total(earlier.energy) }

  // It starts on the perch, and covers just the distance that its speed allows.
  claim is_fair_path(@trail + [@glider])

  // Nobody lands without slowing down.
  claim if @ending is some(:landed(_)) { @glider.energy.speed <= landing_speed }

  // A flight ends as its last place shows, and doesn't go on once it has met something.
  claim if @ending is some(ending) { ends_with(@wood, @glider, ending) }
  claim if @ending is none { is_clear(@wood, @glider) }
  claim every earlier in @trail { is_clear(@wood, earlier) }

  // No move ever ends a flight as interrupted.
  claim if @ending == some(:interrupted) { @trail.is_empty() }

  // It lists just the passes that its path shows, in order.
  claim is_true_list(@wood, in_the_air(@trail, @glider, @ending), @passes)
  claim is_in_order(@wood, @passes)
  claim every pass in @passes { 0.0 < depth_of(@wood, pass.tree) <= @glider.z }

// The move that ends a flight makes no pass.
spec fn in_the_air(trail: [Glider], glider: Glider, ending: Ending?) -> [Glider] {
  if ending is none { trail + [glider] } else { trail }
}

// No line passes a tree and then lands on it.
pub proof fn never_lands_on_a_passed_tree(flight: Flight) {
  claim every pass in flight.passes { flight.ending != some(:landed(pass.tree)) }
}

pub fn Flight.new(wood: Wood, squirrel: Squirrel, aim: F64) -> Flight {
  Flight { wood, squirrel, glider: Glider.leap(aim) }
}

// This stands in for a flight that was left in the air, or lost with the page.
pub fn Flight.interrupted(wood: Wood, squirrel: Squirrel) -> Flight {
  Flight { wood, squirrel, glider: Glider.leap(0.0), ending: :interrupted }
}

// However it's flown, no flight gets even two meters above the perch.
pub proof fn stays_low(flight: Flight) { claim flight.glider.energy.height < perch_height + 2000 }

pub fn Flight.is_over(self) -> Bool { @ending is not none }

// The line that was flown, if the flight was completed.
pub fn Flight.line(self) -> Line? {
  :landed(landing) = try @ending else return none
  Line { passes: @passes, landing }
}

pub fn Flight.advance(edit self, controls: Controls) {
  claim if old @is_over() { identical(self, old self) }
  claim @wood == old @wood and @squirrel == old @squirrel

  // Whoever is flying, their steering is rounded alike, and the air alone moves them.
  claim if not old @is_over() {
    identical(@glider, glided(old @glider, controls.rounded(), @squirrel.grams))
      and identical(@trail, old @trail + [old @glider])
  }

  @advance_exactly(controls.rounded())
}

// This is for recordings, since one may be older than the rounding.
pub fn Flight.advance_exactly(edit self, controls: Controls) {
  claim if old @is_over() { identical(self, old self) }
  claim @wood == old @wood and @squirrel == old @squirrel
  claim if not old @is_over() {
    identical(@glider, glided(old @glider, controls, @squirrel.grams))
      and identical(@trail, old @trail + [old @glider])
  }

  if @is_over() { return }
  after = glided(@glider, controls, @squirrel.grams)
  (pass, ending) = meet_wood(@wood, @glider, after)
  @trail.push(@glider)
  @steering.push(controls)
  @glider = after
  if pass is some(made) { @passes.push(made) }
  @ending = ending
}

fn glided(take glider: Glider, controls: Controls, grams: Int) -> Glider {
  glider.glide(controls, grams)
  glider
}

// What one tick's move comes to. Trees stand too far apart for a move to meet two of them.
fn meet_wood(wood: Wood, before: Glider, after: Glider) -> (Pass?, Ending?) {
  claim if result.1 is some(:landed(_)) { after.energy.speed <= landing_speed }
  claim if result.1 is some(ending) { ending != :interrupted and ends_with(wood, after, ending) }
  claim if result.1 is none { is_clear(wood, after) }
  claim if result.0 is some(pass) {
    result.1 is none and before.z < depth_of(wood, pass.tree) <= after.z
  }

  claim if result.1 is none and is_short(before, after) {
    every pass: Pass { makes_pass(wood, before, after, pass) == (result.0 == pass) }
  }

  if after.energy.height <= 0 { return (none, :grounded) }
  if not (after.x.abs() <= half_width) { return (none, :in_thicket) }
  for tree in wood.trees() {
    if meet_tree(tree, after) is some(ending) { return (none, ending) }
  }

  tree = tree_reached(wood, before, after) else return (none, none)
  (way_by(tree, before, after).map(way => Pass { way, tree: tree.species }), none)
}

fn meet_tree(tree: Tree, glider: Glider) -> Ending? {
  proof bough_agrees(tree, glider)
  place = glider.position()
  if glider.energy.speed <= landing_speed and tree.is_within_grab(place) {
    return :landed(tree.species)
  }

  if tree.is_hit(place) {
    return if place.z < tree.z { :too_fast(tree.species) } else { :clipped(tree.species) }
  }

  if tree.is_bough_hit(place) { :hit_bough(tree.species) } else { none }
}

fn way_by(tree: Tree, before: Glider, after: Glider) -> Way? {
  claim every way: Way { goes(way, tree, before, after) == (result == way) }

  tree.way_past(tree.crossing(before.position(), after.position()))
}

// The tree that a move comes level with.
fn tree_reached(wood: Wood, before: Glider, after: Glider) -> Tree? {
  claim if result is some(tree) {
    (any it in wood.trees() { identical(it, tree) })
      and comes_level(tree, before, after)
      and before.z < depth_of(wood, tree.species) <= after.z
  }

  claim if is_short(before, after) {
    every tree in wood.trees() {
      if comes_level(tree, before, after) { identical(result, some(tree)) }
    }
  }

  wood.trees().first_where(tree => before.z < tree.z <= after.z)
}

proof fn bough_agrees(tree: Tree, glider: Glider) {
  claim touches_bough(tree, glider) == tree.is_bough_hit(glider.position())
}

// Beyond the last tree, it doesn't matter how long a move is.
spec fn is_short(before: Glider, after: Glider) -> Bool {
  after.z <= before.z + 1.0 or before.z > 1000.0
}
