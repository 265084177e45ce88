// Trees and undergrowth as flat cutouts. Outlines are SVG paths in meters, with y up from the
// ground.
import random
import ./color { Color, white }
import ./theme { Bark, Form, Look, Theme }

// Fine detail is left out beyond its range, in meters, since it's slow to paint and hard to see.
pub data Layer { outline: Text, color: Color, range: F64 = 400.0 }

const trunk_height = 41.0

// A tree that squirrels fly among. Its sprays of leaves are kept short, so that none is mistaken
// for a bough.
pub fn landmark(look: Look, radius: F64, theme: Theme, edit rng: random.Rng) -> List<Layer> {
  var twigs = "", leaves = Foliage {}
  for i in 0..7 {
    side = if i % 2 == 0 { -1.0 } else { 1.0 }
    (x, y) = (side * (radius + between(0.7, 1.2, edit rng)), 8.0 + F64(i) * 3.4 + rng.float() * 2.0)
    twigs += polygon([(0.0, y - 1.3), (x, y), (0.0, y - 1.0)])
    leaves.add_spray(look.form, x, y, 0.55 + 0.1 * F64(i), edit rng)
  }

  var crown = Foliage {}
  crown.add_crown(look.form, 33.0, 4.5, 30, edit rng)
  bark = look.trunk(theme)
  [Layer { outline: twigs, color: bark * 0.6, range: 45.0 }]
    + leaves.layers(look.leaves(theme), 45.0, 75.0)
    + trunk(radius, trunk_height, bark)
    + [
      Layer {
        range: 42.0,
        outline: markings(look.bark, radius, trunk_height, edit rng),
        color: bark * marking_shade(look.bark),
      },
    ]
    + crown.layers(look.leaves(theme), 75.0, 400.0)
}

// A tree of the thicket. These come in all heights, so that together they make a wall of leaves.
pub fn thicket_tree(look: Look, theme: Theme, edit rng: random.Rng) -> List<Layer> {
  base = between(6.0, 30.0, edit rng)
  var crown = Foliage {}
  crown.add_crown(look.form, base, between(4.0, 6.0, edit rng), 11, edit rng)
  stem = Layer { outline: taper(-1.0, 1.0, 0.55, base + 6.0), color: look.trunk(theme) * 0.7 }
  [stem] + crown.layers(
    look.leaves(theme).toward(theme.undergrowth.lit_by(theme.light), 0.25),
    75.0,
    400.0,
  )
}

// The broken trunk that everyone leaps from.
pub fn snag(height: F64, look: Look, theme: Theme, edit rng: random.Rng) -> List<Layer> {
  bark = look.trunk(theme)
  heartwood = bark.toward(theme.light, 0.45)
  trunk(0.48, height, bark) + [
    Layer { outline: markings(:furrowed, 0.42, height, edit rng), color: bark * 0.7 },
    Layer { outline: oval(0.0, height, 0.425, 0.17), color: bark * 0.75 },
    Layer { outline: oval(0.0, height, 0.37, 0.14), color: heartwood },
    Layer { outline: oval(0.0, height, 0.26, 0.1), color: heartwood * 0.88 },
    Layer { outline: oval(0.0, height, 0.21, 0.08), color: heartwood },
  ]
}

pub fn fern(theme: Theme, edit rng: random.Rng) -> List<Layer> {
  size = between(0.9, 1.9, edit rng)
  var fronds = ""
  for i in -3..=3 {
    lean = F64(i) * 0.42 + between(-0.1, 0.1, edit rng)
    fronds += blade(0.0, 0.0, lean.sin() * size * 1.2, lean.cos() * size, 0.16)
  }

  [
    Layer {
      range: 80.0,
      outline: fronds,
      color: theme.undergrowth.lit_by(theme.light) * between(0.85, 1.3, edit rng),
    },
  ]
}

pub fn flowers(theme: Theme, edit rng: random.Rng) -> List<Layer> {
  var petals = ""
  for _ in 0..12 {
    petals += oval(rng.normal() * 1.1, between(0.0, 0.7, edit rng), 0.09, 0.12)
  }

  [Layer { outline: petals, color: theme.flowers, range: 70.0 }]
}

// The lit leaves lie over the shaded ones.
data Foliage { shaded: Text = "", lit: Text = "" }

fn Foliage.layers(self, color: Color, lit_range: F64, range: F64) -> List<Layer> {
  [
    Layer { outline: @shaded, color: color * 0.72, range },
    Layer { outline: @lit, color, range: lit_range },
  ]
}

fn Foliage.add_spray(edit self, form: Form, x: F64, y: F64, size: F64, edit rng: random.Rng) {
  for i in 0..11 {
    turn = match form {
      :round => F64(i) * 0.57 + rng.float() * 0.4
      :conifer => x.sign() * (1.1 + F64(i) * 0.13)
      :weeping => 2.75 + F64(i) * 0.075
    }

    length = size * between(0.7, 1.2, edit rng) * (if form == :weeping { 1.9 } else { 1.0 })
    from = x + rng.normal() * size * 0.2 - (if form == :conifer { x * 0.4 } else { 0.0 })
    leaf = blade(
      from,
      y,
      from + turn.sin() * length,
      y + turn.cos() * length,
      if form == :round { 0.36 } else { 0.13 },
    )
    if i % 2 == 0 { @shaded += leaf } else { @lit += leaf }
  }
}

fn Foliage.add_crown(
  edit self,
  form: Form,
  base: F64,
  reach: F64,
  clumps: Int,
  edit rng: random.Rng,
) {
  if form == :conifer {
    for tier in 0..6 {
      (y, half) = (base - 1.0 + F64(tier) * 2.4, reach * (1.0 - F64(tier) * 0.14))
      @shaded += polygon([(-half, y), (0.0, y + 0.7), (half, y), (0.0, y + 5.0)])
      @lit += polygon([(half * 0.15, y + 0.8), (half, y), (0.0, y + 5.0)])
    }

    return
  }

  stretch = if form == :weeping { 1.35 } else { 0.8 }
  for i in 0..clumps {
    // The golden angle spreads the clumps evenly.
    (turn, out) = (F64(i) * 2.4, (F64(i) / F64(clumps - 1)).sqrt() * reach * 0.8)
    (x, y) = (turn.cos() * out, base + reach * 1.2 + turn.sin() * out * 1.25)
    size = reach * between(1.1, 1.6, edit rng) / F64(clumps).sqrt()
    @shaded += oval(x, y, size, size * stretch)
    if i % 3 != 2 {
      @lit += oval(x + size * 0.2, y + size * 0.3, size * 0.72, size * stretch * 0.62)
    }
  }
}

// The light comes from the right.
fn trunk(radius: F64, height: F64, bark: Color) -> List<Layer> {
  [
    Layer { outline: taper(-1.0, 1.0, radius, height), color: bark },
    Layer { outline: taper(-1.0, -0.35, radius, height), color: bark * 0.76 },
    Layer { outline: taper(0.72, 1.0, radius, height), color: bark.toward(white, 0.16) },
  ]
}

// A strip of a trunk, from one share of its radius to another. It spreads at the roots.
fn taper(from: F64, to: F64, radius: F64, height: F64) -> Text {
  profile = [(1.9, -0.1), (1.35, 0.5), (1.12, 1.6), (1.04, 4.0), (0.88, height)]
  left = profile.map(((girth, y)) => (from * radius * girth, y))
  polygon(left + profile.reversed().map(((girth, y)) => (to * radius * girth, y)))
}

fn markings(bark: Bark, radius: F64, height: F64, edit rng: random.Rng) -> Text {
  var outline = ""
  for i in 0..50 {
    (x, y) = (between(-0.6, 0.6, edit rng) * radius, (F64(i) + rng.float()) / 50.0 * (height - 2.0))
    size = between(0.5, 1.0, edit rng)
    outline += match bark {
      :banded => blade(x - radius * 0.33 * size, y, x + radius * 0.33 * size, y + 0.02, 0.28)
      :furrowed => blade(x * 1.25, y, x * 1.25, y + 2.0 * size, 0.035)
      :smooth => oval(x, y, 0.12 * size, 0.06 * size)
    }
  }

  outline
}

fn marking_shade(bark: Bark) -> F64 {
  if bark == :banded { 0.3 } else { 0.64 }
}

// A leaf's shape, pointed at both ends. Every outline here runs the same way round, so that shapes
// which overlap don't cut holes in each other.
fn blade(x: F64, y: F64, tip_x: F64, tip_y: F64, girth: F64) -> Text {
  (middle_x, middle_y) = ((x + tip_x) / 2.0, (y + tip_y) / 2.0)
  (out_x, out_y) = ((tip_y - y) * girth, (x - tip_x) * girth)
  "M{pair(x, y)}Q{pair(middle_x + out_x, middle_y + out_y)} {pair(tip_x, tip_y)}"
    + "Q{pair(middle_x - out_x, middle_y - out_y)} {pair(x, y)}Z"
}

fn oval(x: F64, y: F64, half_width: F64, half_height: F64) -> Text {
  half = "A{pair(half_width, half_height)} 0 0 1 "
  "M{pair(x - half_width, y)}{half}{pair(x + half_width, y)}{half}{pair(x - half_width, y)}Z"
}

fn polygon(corners: [(F64, F64)]) -> Text { "M{corners.map(((x, y)) => pair(x, y)).join("L")}Z" }

fn pair(x: F64, y: F64) -> Text { "{x.to_fixed(3)} {y.to_fixed(3)}" }

pub fn between(low: F64, high: F64, edit rng: random.Rng) -> F64 {
  low + (high - low) * rng.float()
}
