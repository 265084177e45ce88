// What a referee would say of a squirrel's path, for the claims to hold a flight against. This is
// written from the README's rules, and shares none of the geometry in wood.stet.
import ./air { Glider }
import ./flight { Ending }
import ./wood { Tree, Wood }

// How far a squirrel is from a tree's bark, in meters.
spec fn from_bark(tree: Tree, glider: Glider) -> F64 {
  (across, along) = (glider.x - tree.x, glider.z - tree.z)
  (across * across + along * along).sqrt() - tree.radius
}

spec fn touches(tree: Tree, glider: Glider) -> Bool { from_bark(tree, glider) <= 0.2 }

// The trunk is ahead and within a paw's reach, and the squirrel is slow and above the ground.
spec fn can_land_on(tree: Tree, glider: Glider) -> Bool {
  glider.z < tree.z
    and from_bark(tree, glider) <= 1.1
    and glider.energy.speed <= 7000
    and glider.energy.height > 0
}

// The height of a tree's bough, if the squirrel is in line with it.
spec fn bough_in_line(tree: Tree, glider: Glider) -> F64? {
  across = glider.x - tree.x
  match tree.bough {
    :to_left(height) if -7.0 <= across < 0.0 => height
    :to_right(height) if 0.0 < across <= 7.0 => height
    else => none
  }
}

spec fn comes_level(tree: Tree, before: Glider, after: Glider) -> Bool {
  before.z < tree.z <= after.z
}

spec fn hits_bough(tree: Tree, before: Glider, after: Glider) -> Bool {
  comes_level(tree, before, after)
    and bough_in_line(tree, after) is some(height)
    and (after.height() - height).abs() <= 0.45
}

// A squirrel here is in the air, with no trunk to hit or to land on.
pub spec fn is_clear(wood: Wood, glider: Glider) -> Bool {
  glider.energy.height > 0
    and glider.x.abs() <= 27.0
    and every tree in wood.trees() { not touches(tree, glider) and not can_land_on(tree, glider) }
}

// Whether this move really ends a flight in the way that's named.
pub spec fn ends_with(wood: Wood, before: Glider, after: Glider, ending: Ending) -> Bool {
  trees = wood.trees()
  match ending {
    :grounded => after.energy.height <= 0
    :in_thicket => not (after.x.abs() <= 27.0)
    :landed(name) => any tree in trees { tree.species == name and can_land_on(tree, after) }
    :too_fast(name) => any tree in trees {
      tree.species == name and touches(tree, after) and after.energy.speed > 7000
    }
    :clipped(name) => any tree in trees {
      tree.species == name and touches(tree, after) and after.z >= tree.z
    }
    :hit_bough(name) => any tree in trees {
      tree.species == name and hits_bough(tree, before, after)
    }
  }
}
