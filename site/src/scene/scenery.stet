// Everything in a wood that stands still, made once and then drawn on each frame.
import browser
import random
import ../rules/air { perch_height }
import ../rules/line { Species }
import ../rules/space { Point, point }
import ../rules/wood { Wood, half_width }
import ./camera { Lens }
import ./color { Color }
import ./cutouts { Layer, between }
import ./theme { Theme, look_of }

pub data Shape { outline: Path2D, color: Color, range: F64 }

// A cutout that stands at a place, and reaches this far to each side.
pub data Prop { foot: Point, reach: F64, layers: List<Shape>, is_see_through: Bool = true }

// A pool of light or shade on the ground.
pub data Patch { middle: Point, radius: F64, color: Color }

pub data Scenery { wood: Wood, theme: Theme, props: List<Prop>, patches: List<Patch> }

pub fn Scenery.grow(wood: Wood) -> Scenery {
  var rng = random.new(Int(wood) + 11)
  theme = Theme.of(wood)
  var scenery = Scenery { wood, theme, props: [], patches: [] }
  snag = cutouts.snag(F64(perch_height) / 1000.0 - 0.2, look_of(:oak), theme, edit rng)
  scenery.props.push(Prop { ..prop(0.0, 0.05, 2.0, snag), is_see_through: false })
  scenery.plant_floor(edit rng)
  scenery.plant_thicket(edit rng)
  for tree in wood.trees() {
    layers = cutouts.landmark(look_of(tree.species), tree.radius, theme, edit rng)
    scenery.props.push(prop(tree.x, tree.z, 6.0, layers))
    shade = Patch {
      middle: point(tree.x - 0.8, 0.0, tree.z),
      radius: 3.4,
      color: theme.ground * 0.68,
    }

    scenery.patches.push(shade)
  }

  scenery
}

fn Scenery.plant_floor(edit self, edit rng: random.Rng) {
  for i in 0..330 {
    (x, z) = (between(-36.0, 36.0, edit rng), between(25.0, 125.0, edit rng))
    match i % 3 {
      0 => @props.push(prop(x, z, 2.5, cutouts.fern(@theme, edit rng)))
      1 => @props.push(prop(x, z, 3.0, cutouts.flowers(@theme, edit rng)))
      else => {
        tint = rng.choice([@theme.flowers, @theme.sun, @theme.undergrowth, @theme.undergrowth])
          else @theme.sun
        color = @theme.ground.toward(tint.lit_by(@theme.light), between(0.12, 0.32, edit rng))
        @patches.push(Patch {
          middle: point(x, 0.0, z),
          radius: between(1.5, 5.0, edit rng),
          color,
        })
      }
    }
  }
}

// The thicket lines both sides, and closes the far end beyond anyone's range.
fn Scenery.plant_thicket(edit self, edit rng: random.Rng) {
  for i in 0..104 {
    side = if i % 2 == 0 { -1.0 } else { 1.0 }
    (x, z) = if i < 68 {
      (side * (half_width + 3.0 + 22.0 * rng.float().powi(2)), 6.0 + F64(i) * 1.7)
    } else {
      (between(-60.0, 60.0, edit rng), between(118.0, 165.0, edit rng))
    }

    look = look_of(rng.choice(Species.all) else :oak)
    @props.push(prop(x, z, 8.0, cutouts.thicket_tree(look, @theme, edit rng)))
  }
}

fn prop(x: F64, z: F64, reach: F64, layers: [Layer]) -> Prop {
  Prop {
    foot: point(x, 0.0, z),
    reach,
    layers: layers.map(layer => Shape {
      outline: Path2D(layer.outline),
      color: layer.color,
      range: layer.range,
    }),
  }
}

pub fn Prop.draw(self, pen: CanvasRenderingContext2D, lens: Lens, theme: Theme) {
  spot = lens.spot(@foot) else return
  if not lens.shows(spot, @reach) { return }

  pen.save()
  if @is_see_through { pen.global_alpha = solidity(spot.depth) }
  pen.transform(spot.scale, 0, 0, -spot.scale, spot.x, spot.y)
  for shape in @layers {
    if spot.depth >= shape.range { continue }
    opacity = min((shape.range - spot.depth) / 15.0, 1.0)
    pen.fill_style = theme.at_depth(shape.color, spot.depth).css(opacity: opacity)
    pen.fill(shape.outline, :nonzero)
  }

  pen.restore()
}

// Whatever comes between the camera and the squirrel fades away.
pub fn solidity(depth: F64) -> F64 { ((depth - 1.8) / 2.2).clamp(0.0, 1.0) }
