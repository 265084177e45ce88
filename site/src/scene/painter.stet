// Paints one frame, from the farthest thing to the nearest.
import browser
import ../rules/wood { Tree }
import ./backdrop
import ./bough { draw_bough }
import ./camera { Lens }
import ./scenery { Scenery }

type Item = prop(Int) | bough(Tree)

pub fn paint(pen: CanvasRenderingContext2D, lens: Lens, scenery: Scenery, seconds: F64) {
  theme = scenery.theme
  backdrop.draw_sky(pen, lens, theme)
  backdrop.draw_ground(pen, lens, scenery)
  for (_, item) in far_to_near(lens, scenery) {
    match item {
      :prop(index) => scenery.props[index].draw(pen, lens, theme)
      :bough(tree) => draw_bough(pen, lens, theme, tree)
    }
  }

  backdrop.draw_sunbeams(pen, lens, theme)
  backdrop.draw_motes(pen, lens, theme, seconds)
}

fn far_to_near(lens: Lens, scenery: Scenery) -> List<(F64, Item)> {
  var items = List<(F64, Item)>()
  for index, prop in scenery.props { items.push((lens.depth(prop.foot), :prop(index))) }
  for tree in scenery.wood.trees() {
    items.push((lens.depth(tree.at_height(0.0)) + 0.01, :bough(tree)))
  }

  items.sort_by(((depth, _)) => -depth)
  items
}
