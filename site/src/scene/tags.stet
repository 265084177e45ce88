// Few people know an aspen from an alder, so each nearby tree wears its name.
import browser
import ../play/turn { Turn }
import ../rules/line { Species }
import ../rules/wood { Tree }
import ./area { Area }
import ./camera { Lens, Spot }
import ./color { hex }
import ./markers { ink, write }

// The spot is the middle of the tag, and the size is that of its letters.
pub data Tag { tree: Species, spot: Spot, size: F64, area: Area }

// The tags to show. The covers are whatever lies over the canvas.
pub fn tags_for(lens: Lens, turn: Turn, covers: [Area]) -> List<Tag> {
  // No tag is cut by the window's edge, by a cover or by another tag.
  claim every tag in result {
    0.0 <= tag.area.left and tag.area.right <= lens.width and 0.0 <= tag.area.top and tag.area.bottom <= lens.height
  }

  claim every tag in result { every cover in covers { tag.area.is_clear_of(cover) } }
  claim every later in 0..result.size {
    every earlier in 0..later { result[later].area.is_clear_of(result[earlier].area) }
  }

  turn.flight.wood.trees()
    .filter(tree => turn.challenge?.line.mentions(tree.species) else true)
    .filter_map(tree => tag_on(tree, lens))
}

fn tag_on(tree: Tree, lens: Lens) -> Tag? {
  spot = try lens.spot(tree.at_height(lens.camera.eye.y))
  if not (3.0 < spot.depth < 56.0) { return none }
  size = (0.5 * spot.scale).clamp(11.0, 17.0)
  width = size * (1.2 + 0.56 * F64(tree.species.name.size))

  // A farther tag hangs lower, so that the tags of trees in a row don't cover each other.
  y = spot.y + lens.focal_length * (spot.depth * 0.003 - 0.02)
  area = Area.at(spot.x - width / 2.0, y - size * 0.8, width, size * 1.6)
  Tag { tree: tree.species, spot: Spot { ..spot, y }, size, area }
}

pub fn Tag.draw(self, pen: CanvasRenderingContext2D) {
  pen.save()
  pen.global_alpha = min((56.0 - @spot.depth) / 8.0, (@spot.depth - 3.0) / 2.0).clamp(0.0, 1.0)
  pen.fill_style = ink.css(opacity: 0.72)
  pen.begin_path()
  pen.round_rect(@area.left, @area.top, @area.right - @area.left, @area.bottom - @area.top, @size)
  pen.fill()
  write(pen, @tree.name, @spot.x, @spot.y, @size, hex(0xfff6e3))
  pen.restore()
}
