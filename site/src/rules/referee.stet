// What a referee would say of a squirrel's path, for the claims to hold a flight against. This is
// written from the README's rules, and shares none of the geometry in wood.stet.
import ./air { Glider, is_fair_move }
import ./flight { Ending }
import ./line { Pass, Species, Way }
import ./wood { Tree, Wood }

// How far a squirrel is from a tree's bark, in meters.
spec fn from_bark(tree: Tree, glider: Glider) -> F64 {
  (across, along) = (glider.x - tree.x, glider.z - tree.z)
  (across * across + along * along).sqrt() - tree.radius
}

spec fn touches(tree: Tree, glider: Glider) -> Bool { from_bark(tree, glider) <= 0.2 }

// The trunk is ahead and within a paw's reach, and the squirrel is slow and above the ground.
spec fn can_land_on(tree: Tree, glider: Glider) -> Bool {
  glider.z < tree.z
    and from_bark(tree, glider) <= 1.1
    and glider.energy.speed <= 7000
    and glider.energy.height > 0
}

// The height of a tree's bough, if a squirrel at this x is in line with it.
spec fn bough_in_line(tree: Tree, x: F64) -> F64? {
  across = x - tree.x
  match tree.bough {
    :to_left(height) if -7.0 <= across < 0.0 => height
    :to_right(height) if 0.0 < across <= 7.0 => height
    else => none
  }
}

pub spec fn comes_level(tree: Tree, before: Glider, after: Glider) -> Bool {
  before.z < tree.z <= after.z
}

// A bough is as solid from above, from below and from behind as it is from in front.
pub spec fn touches_bough(tree: Tree, glider: Glider) -> Bool {
  opaque
  height = bough_in_line(tree, glider.x) else return false
  (up, along) = (glider.height() - height, glider.z - tree.z)
  (up * up + along * along).sqrt() <= 0.45
}

// A squirrel here is in the air, with nothing to hit or to land on.
pub spec fn is_clear(wood: Wood, glider: Glider) -> Bool {
  glider.energy.height > 0 and glider.x.abs() <= 27.0 and every tree in wood.trees() {
    not touches(tree, glider) and not touches_bough(tree, glider) and not can_land_on(tree, glider)
  }
}

// Whether a flight that has got here really ends in the way that's named.
pub spec fn ends_with(wood: Wood, glider: Glider, ending: Ending) -> Bool {
  trees = wood.trees()
  match ending {
    :grounded => glider.energy.height <= 0
    :in_thicket => not (glider.x.abs() <= 27.0)
    :interrupted => is_clear(wood, glider)
    :landed(name) => any tree in trees { tree.species == name and can_land_on(tree, glider) }
    :too_fast(name) => any tree in trees {
      tree.species == name and touches(tree, glider) and glider.energy.speed > 7000
    }
    :clipped(name) => any tree in trees {
      tree.species == name and touches(tree, glider) and glider.z >= tree.z
    }
    :hit_bough(name) => any tree in trees { tree.species == name and touches_bough(tree, glider) }
  }
}

// Whether a move that comes level with a tree goes by it this way. What counts is where the move
// crosses the tree's curtain, and not where it happens to end.
pub spec fn goes(way: Way, tree: Tree, before: Glider, after: Glider) -> Bool {
  opaque
  share = (tree.z - before.z) / (after.z - before.z)
  x = before.x + (after.x - before.x) * share
  y = before.height() + (after.height() - before.height()) * share
  if bough_in_line(tree, x) is some(height) {
    return way == (if y > height { Way.over } else { Way.under })
  }

  (x - tree.x).abs() <= 5.0 and way == (if x < tree.x { Way.left } else { Way.right })
}

pub spec fn makes_pass(wood: Wood, before: Glider, after: Glider, pass: Pass) -> Bool {
  any tree in wood.trees() {
    tree.species == pass.tree
      and comes_level(tree, before, after)
      and goes(pass.way, tree, before, after)
  }
}

spec fn shows_pass(wood: Wood, path: [Glider], pass: Pass) -> Bool {
  any i in 1..path.size { makes_pass(wood, path[i - 1], path[i], pass) }
}

pub spec fn is_true_list(wood: Wood, path: [Glider], passes: [Pass]) -> Bool {
  every pass: Pass { passes.has(pass) == shows_pass(wood, path, pass) }
}

// How far down the wood a tree stands, or -1 if this wood hasn't got one.
pub spec fn depth_of(wood: Wood, name: Species) -> F64 {
  wood.trees().first_where(tree => tree.species == name)?.z else -1.0
}

// The passes are of different trees, from the nearest to the farthest.
pub spec fn is_in_order(wood: Wood, passes: [Pass]) -> Bool {
  every later in 0..passes.size {
    every earlier in 0..later {
      depth_of(wood, passes[earlier].tree) < depth_of(wood, passes[later].tree)
    }
  }
}

// The path starts on the perch, never goes back, and has no move that's too long or too short.
pub spec fn is_fair_path(path: [Glider]) -> Bool {
  path.first() is some(start)
    and (start.x == 0.0 and start.z == 0.0 and start.energy.height == 28_000)
    and every i in 1..path.size {
      path[i - 1].z <= path[i].z and (path[i - 1].z > 1000.0 or is_fair_move(path[i - 1], path[i]))
    }
}
