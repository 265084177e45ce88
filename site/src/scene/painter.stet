// Paints one frame, from the farthest thing to the nearest.
import browser
import ../play/turn { Turn }
import ../rules/challenge { Challenge }
import ../rules/flight { Flight }
import ../rules/space { Point }
import ../rules/wood { Tree }
import ./area { Area }
import ./backdrop
import ./badges { draw_numbers }
import ./bough { draw_bough }
import ./burst { draw_burst }
import ./camera { Lens }
import ./coat { coat_of }
import ./color { Color }
import ./curtain { Curtain, next_pass }
import ./figure { draw_squirrel }
import ./guide { Guide }
import ./scenery { Scenery }
import ./stance { Stance, stance_in }
import ./tags { tags_for }
import ./thread { draw_thread }

type Item =
  | prop(Int)
  | bough(Tree)
  | directions
  | flyer(Stance)
  | curtain(Curtain)
  | next_curtain(Curtain)
  | thread(Point, Point, Color)

data Placed { depth: F64, item: Item }

pub fn paint(
  pen: CanvasRenderingContext2D,
  lens: Lens,
  scenery: Scenery,
  turn: Turn,
  guide: Guide?,
  covers: [Area],
  seconds: F64,
) {
  theme = scenery.theme
  backdrop.draw_sky(pen, lens, theme)
  backdrop.draw_ground(pen, lens, scenery)
  for placed in far_to_near(lens, scenery, turn) {
    match placed.item {
      :prop(index) => scenery.props[index].draw(pen, lens, theme)
      :bough(tree) => draw_bough(pen, lens, theme, tree)
      :directions => {
        if turn.challenge is some(challenge) { draw_numbers(pen, lens, challenge, turn.flight) }

        if guide is some(dots) { dots.draw(pen, lens) }
      }
      :flyer(stance) => draw_squirrel(pen, lens, turn.flight.squirrel, stance, seconds)
      :curtain(curtain) => curtain.draw(pen, lens)
      :next_curtain(curtain) => curtain.draw_as_next(pen, lens)
      :thread(from, to, color) => draw_thread(pen, lens, from, to, color)
    }
  }

  if turn.phase == :down {
    draw_burst(pen, lens, theme, turn.flight, turn.seconds_in_phase)
  }

  backdrop.draw_sunbeams(pen, lens, theme)
  backdrop.draw_motes(pen, lens, theme, seconds)

  // The tags go last, so that nothing is painted over one.
  for tag in tags_for(lens, turn, covers) { tag.draw(pen) }
}

fn far_to_near(lens: Lens, scenery: Scenery, turn: Turn) -> List<Placed> {
  var items = List<Placed>()
  for index, prop in scenery.props {
    items.push(Placed { depth: lens.depth(prop.foot), item: :prop(index) })
  }

  for tree in scenery.wood.trees() {
    depth = lens.depth(tree.at_height(0.0))
    items.push(Placed { depth: depth + 0.01, item: :bough(tree) })
  }

  // The squirrel counts as a little nearer than it is, so that it shows on a trunk that it holds.
  stance = stance_in(turn)
  items.push(Placed { depth: lens.depth(stance.place) - 0.2, item: :directions })
  items.push(Placed { depth: lens.depth(stance.place) - 0.3, item: :flyer(stance) })

  if turn.challenge is some(challenge) {
    items.append(place_challenge(lens, challenge, turn.flight, lens.depth(stance.place)))
  }

  items.sort_by(placed => -placed.depth)
  items
}

fn place_challenge(
  lens: Lens,
  challenge: Challenge,
  attempt: Flight,
  flyer_depth: F64,
) -> List<Placed> {
  var items = List<Placed>()
  for pass in challenge.line.passes {
    curtain = Curtain.of(pass, challenge, attempt)
    depth = lens.depth(curtain.inner) + 0.02
    if pass == next_pass(challenge, attempt) {
      // It counts as just beyond the squirrel, so that no tree can hide it.
      items.push(Placed { depth: min(depth, flyer_depth + 1.0), item: :next_curtain(curtain) })
    } else {
      items.push(Placed { depth, item: :curtain(curtain) })
    }
  }

  trail = challenge.flight.trail
  color = coat_of(challenge.flight.squirrel).scarf
  for tick in 5..trail.size by 8 {
    (from, to) = (trail[tick - 5].position(), trail[tick].position())
    items.push(Placed { depth: lens.depth(from), item: :thread(from, to, color) })
  }

  items
}
