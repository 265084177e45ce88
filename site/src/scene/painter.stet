// Paints one frame, from the farthest thing to the nearest.
import browser
import ../play/turn { Turn }
import ../rules/wood { Tree }
import ./backdrop
import ./bough { draw_bough }
import ./camera { Lens }
import ./figure { draw_squirrel }
import ./scenery { Scenery }
import ./stance { Stance, stance_in }

type Item = prop(Int) | bough(Tree) | flyer(Stance)

pub fn paint(
  pen: CanvasRenderingContext2D,
  lens: Lens,
  scenery: Scenery,
  turn: Turn,
  seconds: F64,
) {
  theme = scenery.theme
  backdrop.draw_sky(pen, lens, theme)
  backdrop.draw_ground(pen, lens, scenery)
  for (_, item) in far_to_near(lens, scenery, turn) {
    match item {
      :prop(index) => scenery.props[index].draw(pen, lens, theme)
      :bough(tree) => draw_bough(pen, lens, theme, tree)
      :flyer(stance) => draw_squirrel(pen, lens, turn.flight.squirrel, stance, seconds)
    }
  }

  backdrop.draw_sunbeams(pen, lens, theme)
  backdrop.draw_motes(pen, lens, theme, seconds)
}

fn far_to_near(lens: Lens, scenery: Scenery, turn: Turn) -> List<(F64, Item)> {
  var items = List<(F64, Item)>()
  for index, prop in scenery.props { items.push((lens.depth(prop.foot), :prop(index))) }
  for tree in scenery.wood.trees() {
    items.push((lens.depth(tree.at_height(0.0)) + 0.01, :bough(tree)))
  }

  // The squirrel counts as a little nearer than it is, so that it shows on a trunk that it's
  // holding.
  stance = stance_in(turn)
  items.push((lens.depth(stance.place) - 0.3, :flyer(stance)))

  items.sort_by(((depth, _)) => -depth)
  items
}
