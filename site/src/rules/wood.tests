const beech = Tree { species: :beech, x: 10.0, z: 40.0, radius: 0.8, bough: :to_right(15.0) }

fn level_with_beech(x: F64, y: F64) -> Point { point(x, y, 40.0) }

test "a tree is passed on its bare side, or over or under its bough, but not from far off" {
  expect beech.way_past(level_with_beech(5.1, 15.0)) == :left
  expect beech.way_past(level_with_beech(4.9, 15.0)) is none
  expect beech.way_past(level_with_beech(16.9, 16.0)) == :over
  expect beech.way_past(level_with_beech(11.5, 1.0)) == :under
  expect beech.way_past(level_with_beech(17.1, 16.0)) is none
}

test "a bough is only in the way where it grows" {
  expect beech.is_bough_hit(level_with_beech(13.0, 15.4))
  expect not beech.is_bough_hit(level_with_beech(13.0, 15.5))
  expect not beech.is_bough_hit(level_with_beech(7.0, 15.0))
  expect not beech.is_bough_hit(level_with_beech(17.1, 15.0))
  expect beech.is_bough_hit(point(13.0, 15.0, 40.4))
  expect not beech.is_bough_hit(point(13.0, 15.0, 39.5))
}

test "a trunk can be grabbed from in front, but not from behind" {
  expect beech.is_within_grab(point(10.0, 9.0, 38.2))
  expect not beech.is_within_grab(point(10.0, 9.0, 38.0))
  expect not beech.is_within_grab(point(10.0, 9.0, 41.8))

  // These two are touching the bark.
  expect not beech.is_within_grab(point(10.9, 9.0, 40.0))
  expect not beech.is_within_grab(point(10.0, 9.0, 40.9))
}

test "a pass counts right up to the edge that's drawn for it, and no further" {
  for wood in Wood.all {
    for tree in wood.trees() {
      for side in [-1.0, 1.0] {
        way = tree.way_past(point(tree.x + side, 0.5, tree.z)) else panic("no pass by the trunk")
        edge = tree.outer_edge(way)
        expect tree.way_past(point(edge - side * 0.01, 0.5, tree.z)) == way
        expect tree.way_past(point(edge + side * 0.01, 0.5, tree.z)) is none
      }
    }
  }
}

test "each wood's trees are in order, well apart, and of different species" {
  for wood in Wood.all {
    trees = wood.trees()
    expect Set.of(trees.map(tree => tree.species)).size == trees.size
    for i in 1..trees.size { expect trees[i].z >= trees[i - 1].z + 3.0 }
  }
}
