// A bough is drawn in true perspective, at the length and height that the rules give it.
import browser
import math { tau }
import ../rules/space { point }
import ../rules/wood { Tree, bough_length, bough_radius }
import ./camera { Lens, Spot }
import ./color { white }
import ./scenery { solidity }
import ./theme { Theme, look_of }

pub fn draw_bough(pen: CanvasRenderingContext2D, lens: Lens, theme: Theme, tree: Tree) {
  (side, height) = tree.limb() else return
  root = point(tree.x + side * tree.radius * 0.6, height, tree.z)
  tip = point(tree.x + side * bough_length, height, tree.z)
  (from, to) = lens.span(root, tip) else return
  depth = (from.depth + to.depth) / 2.0
  look = look_of(tree.species)

  pen.save()
  pen.global_alpha = solidity(depth)
  pen.fill_style = theme.at_depth(look.leaves(theme), depth).css()
  for i in 0..14 {
    spot = lens.spot(root.mix(tip, 0.3 + F64(i) * 0.053)) else continue
    draw_leaf(pen, spot, if i % 2 == 0 { -side } else { side }, side)
  }

  bark = look.trunk(theme)
  pen.fill_style = theme.at_depth(bark * 0.76, depth).css()
  fill_strip(pen, from, to, -1.0, 1.0)
  pen.fill_style = theme.at_depth(bark.toward(white, 0.1), depth).css()
  fill_strip(pen, from, to, -1.0, -0.1)
  pen.restore()
}

// The top and the bottom are shares of the bough's radius, which narrows toward its tip.
fn fill_strip(pen: CanvasRenderingContext2D, root: Spot, tip: Spot, top: F64, bottom: F64) {
  (thick, thin) = (1.35 * bough_radius * root.scale, 0.5 * bough_radius * tip.scale)
  pen.begin_path()
  pen.move_to(root.x, root.y + top * thick)
  pen.line_to(tip.x, tip.y + top * thin)
  pen.line_to(tip.x, tip.y + bottom * thin)
  pen.line_to(root.x, root.y + bottom * thick)
  pen.fill()
}

fn draw_leaf(pen: CanvasRenderingContext2D, spot: Spot, lean: F64, side: F64) {
  (x, y) = (spot.x + side * 0.2 * spot.scale, spot.y + lean * side * 0.3 * spot.scale)
  pen.begin_path()
  pen.ellipse(x, y, 0.36 * spot.scale, 0.14 * spot.scale, lean * 0.8, 0, tau)
  pen.fill()
}
