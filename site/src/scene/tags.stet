// Few people know an aspen from an alder, so each nearby tree wears its name.
import browser
import ../play/turn { Turn }
import ../rules/line { Species }
import ../rules/wood { Tree }
import ./area { Area }
import ./badges { badges_for }
import ./camera { Lens, Spot }
import ./color { hex }
import ./lettering { write }
import ./palette { ink }

// These are in meters from the camera. Any nearer, and a trunk has all but faded away.
const nearest_tag = 3.0
const farthest_tag = 56.0

// The spot is the middle of the tag, and the size is that of its letters.
pub data Tag { tree: Species, spot: Spot, size: F64, area: Area }

// The tags that can show whole. The covers are whatever lies over the canvas.
pub fn tags_for(lens: Lens, turn: Turn, covers: [Area]) -> List<Tag> {
  // No tag is cut by the window's edge, by a cover or by another tag.
  claim every tag in result {
    0.0 <= tag.area.left
      and tag.area.right <= lens.width
      and 0.0 <= tag.area.top
      and tag.area.bottom <= lens.height
  }

  claim every tag in result {
    every cover in covers { tag.area.is_clear_of(cover) }
  }

  claim every later in 0..result.size {
    every earlier in 0..later { result[later].area.is_clear_of(result[earlier].area) }
  }

  window = Area { left: 0.0, top: 0.0, right: lens.width, bottom: lens.height }
  numbers = turn.challenge.map(it => badges_for(lens, it, turn.flight)) else []
  var shown = List<Tag>()
  for tag in nearest_first(lens, turn) {
    has_room = tag.area.is_inside(window)
      and covers.all(cover => tag.area.is_clear_of(cover))
      and numbers.all(badge => tag.area.is_clear_of(badge.area()))
      and shown.all(nearer => tag.area.is_clear_of(nearer.area))
    if has_room { shown.push(tag) }
  }

  shown
}

// While there's a line to match, only its trees are named.
fn nearest_first(lens: Lens, turn: Turn) -> List<Tag> {
  trees = turn.flight.wood.trees()
  trees
    .filter(tree => turn.challenge?.line.mentions(tree.species) else true)
    .filter_map(tree => tag_on(tree, lens))
    .filter(tag => not trees.any(tree => hides(tree, tag, lens)))
    .sorted_by(tag => tag.spot.depth)
}

// The tag of a tree that's behind a trunk would seem to name that trunk.
fn hides(tree: Tree, tag: Tag, lens: Lens) -> Bool {
  trunk = lens.spot(tree.at_height(lens.camera.eye.y)) else return false
  nearest_tag < trunk.depth < tag.spot.depth
    and (trunk.x - tag.spot.x).abs() < tree.radius * trunk.scale
}

fn tag_on(tree: Tree, lens: Lens) -> Tag? {
  spot = try lens.spot(tree.at_height(lens.camera.eye.y))
  if not (nearest_tag < spot.depth < farthest_tag) { return none }
  size = (0.5 * spot.scale).clamp(11.0, 17.0)
  width = size * (1.2 + 0.56 * F64(tree.species.name.size))

  // A farther tag hangs lower, so that there's more often room for those of trees in a row.
  y = spot.y + lens.focal_length * (spot.depth * 0.003 - 0.02)
  area = Area.at(spot.x - width / 2.0, y - size * 0.8, width, size * 1.6)
  Tag { tree: tree.species, spot: Spot { ..spot, y }, size, area }
}

pub fn Tag.draw(self, pen: CanvasRenderingContext2D) {
  pen.fill_style = ink.css(opacity: 0.72)
  pen.begin_path()
  pen.round_rect(@area.left, @area.top, @area.right - @area.left, @area.bottom - @area.top, @size)
  pen.fill()
  write(pen, @tree.name, @spot.x, @spot.y, @size, hex(0xfff6e3))
}
