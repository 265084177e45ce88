// The three woods, and what it means to pass a tree or to hit one.
import json { Json }
import ./line { Species, Way }
import ./space { Point, mix, point }

// A squirrel passes a tree if it goes by within this many meters of the middle of its trunk.
pub const pass_reach = 5.0

// On a bough's side, it passes over or under, as far out as the bough goes.
pub const bough_length = 7.0
pub const bough_radius = 0.25

// Beyond this, to either side, is a thicket that nobody can fly through.
pub const half_width = 27.0

const body_radius = 0.2
const paw_reach = 1.1

// A bough grows level, straight out to the left or the right, at this height.
pub type Bough = bare | to_left(F64) | to_right(F64)

pub data Tree { species: Species, x: F64, z: F64, radius: F64, bough: Bough = :bare }

pub type Wood = bluebell_ride | amber_hollow | moth_wood
pub Wood is Json

// The trees are in order, from the nearest to the farthest.
pub fn Wood.trees(self) -> [Tree] {
  claim is_well_planted(result)

  match self {
    :bluebell_ride => bluebell_trees
    :amber_hollow => amber_trees
    :moth_wood => moth_trees
  }
}

// A species names just one tree, and the trees stand too far apart for one move to meet two.
pub spec fn is_well_planted(trees: [Tree]) -> Bool {
  every i, tree in trees {
    tree.x.abs() <= 20.0
      and 10.0 <= tree.z <= 100.0
      and 0.1 <= tree.radius <= 1.2
      and every j in 0..i {
        trees[j].species != tree.species and trees[j].z + 3.0 <= tree.z
      }
  }
}

pub fn Wood.tree(self, species: Species) -> Tree {
  @trees().first_where(tree => tree.species == species) else panic("no such tree in this wood")
}

// Returns the bough's side, which is -1 for the left and 1 for the right, and then its height.
pub fn Tree.limb(self) -> (F64, F64)? {
  match @bough {
    :bare => none
    :to_left(height) => (-1.0, height)
    :to_right(height) => (1.0, height)
  }
}

pub fn Tree.at_height(self, height: F64) -> Point { point(@x, height, @z) }

// How far a place is from the bark.
pub fn Tree.gap(self, place: Point) -> F64 {
  (across, along) = (place.x - @x, place.z - @z)
  (across * across + along * along).sqrt() - @radius
}

pub fn Tree.is_hit(self, place: Point) -> Bool { @gap(place) <= body_radius }

// A squirrel can grab a trunk that's ahead of it, but not one that it has gone by.
pub fn Tree.is_within_grab(self, place: Point) -> Bool { place.z < @z and @gap(place) <= paw_reach }

// The height of the bough, if this place is straight above or below it.
fn Tree.bough_across(self, x: F64) -> F64? {
  (side, height) = try @limb()
  across = x - @x
  is_on_its_side = if side < 0.0 { across < 0.0 } else { across > 0.0 }
  if is_on_its_side and across.abs() <= bough_length { height } else { none }
}

pub fn Tree.is_bough_hit(self, place: Point) -> Bool {
  height = @bough_across(place.x) else return false
  (up, along) = (place.y - height, place.z - @z)
  (up * up + along * along).sqrt() <= bough_radius + body_radius
}

// Where a straight move comes level with the tree.
pub fn Tree.crossing(self, from: Point, to: Point) -> Point {
  share = (@z - from.z) / (to.z - from.z)
  point(mix(from.x, to.x, share), mix(from.y, to.y, share), @z)
}

// This is about a place where a squirrel comes level with the tree.
pub fn Tree.way_past(self, place: Point) -> Way? {
  if @bough_across(place.x) is some(height) {
    return if place.y > height { :over } else { :under }
  }

  if not ((place.x - @x).abs() <= pass_reach) { return none }
  if place.x < @x { :left } else { :right }
}

// The x at which a pass's opening ends. It begins at the trunk.
pub fn Tree.outer_edge(self, way: Way) -> F64 {
  match way {
    :left => @x - pass_reach
    :right => @x + pass_reach
    :over | :under => @x + bough_length * (@limb()?.0 else panic("this tree has no bough"))
  }
}

// Straight ahead is the first line that anyone flies: left of the birch, under the beech bough and
// onto the oak.
const bluebell_trees: List<Tree> = [
  Tree { species: :birch, x: 2.8, z: 23.0, radius: 0.45 },
  Tree { species: :rowan, x: -8.5, z: 28.0, radius: 0.5 },
  Tree { species: :cherry, x: 12.5, z: 35.0, radius: 0.55, bough: :to_left(15.2) },
  Tree { species: :beech, x: -3.8, z: 41.0, radius: 0.8, bough: :to_right(17.8) },
  Tree { species: :pine, x: -15.0, z: 47.0, radius: 0.65 },
  Tree { species: :aspen, x: 8.5, z: 52.0, radius: 0.45 },
  Tree { species: :oak, x: 0.0, z: 60.0, radius: 1.15 },
  Tree { species: :maple, x: 17.5, z: 64.0, radius: 0.75 },
  Tree { species: :elm, x: -10.5, z: 68.0, radius: 0.85, bough: :to_right(10.6) },
  Tree { species: :larch, x: 7.0, z: 77.0, radius: 0.7 },
  Tree { species: :willow, x: -5.0, z: 86.0, radius: 0.95 },
]

const amber_trees: List<Tree> = [
  Tree { species: :aspen, x: -3.0, z: 20.0, radius: 0.45 },
  Tree { species: :maple, x: 6.5, z: 26.0, radius: 0.7, bough: :to_left(21.0) },
  Tree { species: :birch, x: -11.0, z: 32.0, radius: 0.45 },
  Tree { species: :rowan, x: -0.5, z: 37.0, radius: 0.5 },
  Tree { species: :lime, x: 13.0, z: 42.0, radius: 0.7 },
  Tree { species: :beech, x: -10.5, z: 48.0, radius: 0.85, bough: :to_right(12.2) },
  Tree { species: :cherry, x: 4.5, z: 53.0, radius: 0.55, bough: :to_right(11.2) },
  Tree { species: :pine, x: -18.0, z: 59.0, radius: 0.65 },
  Tree { species: :ash, x: -3.5, z: 64.0, radius: 0.7 },
  Tree { species: :larch, x: 15.5, z: 68.0, radius: 0.65 },
  Tree { species: :elm, x: 6.0, z: 74.0, radius: 0.8, bough: :to_left(8.8) },
  Tree { species: :oak, x: -10.5, z: 80.0, radius: 1.15 },
  Tree { species: :willow, x: 1.0, z: 89.0, radius: 0.95 },
]

const moth_trees: List<Tree> = [
  Tree { species: :spruce, x: 0.8, z: 19.0, radius: 0.55 },
  Tree { species: :birch, x: -7.5, z: 25.0, radius: 0.45, bough: :to_right(20.6) },
  Tree { species: :alder, x: 9.0, z: 29.0, radius: 0.55, bough: :to_left(17.4) },
  Tree { species: :aspen, x: -1.0, z: 35.0, radius: 0.45 },
  Tree { species: :pine, x: -12.5, z: 40.0, radius: 0.65 },
  Tree { species: :rowan, x: 12.5, z: 44.0, radius: 0.5 },
  Tree { species: :cedar, x: 3.5, z: 48.0, radius: 0.9, bough: :to_left(13.2) },
  Tree { species: :ash, x: -8.0, z: 54.0, radius: 0.65, bough: :to_left(13.0) },
  Tree { species: :cherry, x: 9.0, z: 59.0, radius: 0.55, bough: :to_right(11.6) },
  Tree { species: :lime, x: -0.5, z: 64.0, radius: 0.65 },
  Tree { species: :larch, x: -16.0, z: 69.0, radius: 0.65 },
  Tree { species: :beech, x: -7.0, z: 74.0, radius: 0.8, bough: :to_right(6.2) },
  Tree { species: :maple, x: 14.0, z: 77.0, radius: 0.7 },
  Tree { species: :elm, x: 5.0, z: 82.0, radius: 0.8 },
  Tree { species: :oak, x: -3.0, z: 90.0, radius: 1.15 },
]
