// The colors of each wood, and of each species of tree.
import ../rules/line { Species }
import ../rules/wood { Wood }
import ./color { Color, hex }

pub data Theme {
  sky: Color,
  haze: Color,
  sun: Color,
  light: Color,
  ground: Color,
  undergrowth: Color,
  flowers: Color,
  is_autumn: Bool = false,
}

pub fn Theme.of(wood: Wood) -> Theme {
  match wood {
    :bluebell_ride => Theme {
      sky: hex(0x8ccbd0),
      haze: hex(0xdcecc8),
      sun: hex(0xfffbe0),
      light: hex(0xfffdf2),
      ground: hex(0x2f6b45),
      undergrowth: hex(0x3f8a52),
      flowers: hex(0x7f7fee),
    }
    :amber_hollow => Theme {
      sky: hex(0xe0826b),
      haze: hex(0xf8cd92),
      sun: hex(0xfff3c8),
      light: hex(0xffe2c4),
      ground: hex(0x6b3524),
      undergrowth: hex(0xb5592b),
      flowers: hex(0xf5b93c),
      is_autumn: true,
    }
    :moth_wood => Theme {
      sky: hex(0x0b1232),
      haze: hex(0x3d5c8c),
      sun: hex(0xdfe9ff),
      light: hex(0x7389c4),
      ground: hex(0x0d2230),
      undergrowth: hex(0x2f7a6a),
      flowers: hex(0x86f0dc),
    }
  }
}

// Far things fade into the haze.
pub fn Theme.at_depth(self, color: Color, depth: F64) -> Color {
  color.toward(@haze, 1.0 - (-(depth / 105.0).pow(1.5)).exp())
}

pub type Bark = banded | furrowed | smooth
pub type Form = round | conifer | weeping

pub data Look { bark: Bark, wood: Int, form: Form, summer: Int, autumn: Int }

pub fn Look.leaves(self, theme: Theme) -> Color {
  hex(if theme.is_autumn { @autumn } else { @summer }).lit_by(theme.light)
}

pub fn Look.trunk(self, theme: Theme) -> Color { hex(@wood).lit_by(theme.light) }

fn look(bark: Bark, wood: Int, form: Form, summer: Int, autumn: Int) -> Look {
  Look { bark, wood, form, summer, autumn }
}

pub table look_of(species: Species) -> Look {
  :alder  => look(:furrowed, 0x6a5a52, :round, 0x3f7f4a, 0x8c8a34)
  :ash    => look(:furrowed, 0x9a9380, :round, 0x5c9c4c, 0xcdb23e)
  :aspen  => look(:banded, 0xcdd3b4, :round, 0x9cc45a, 0xf7c531)
  :beech  => look(:smooth, 0x8f9190, :round, 0x69ad45, 0xd9772b)
  :birch  => look(:banded, 0xf4f0e4, :weeping, 0x8fc455, 0xf2cf4a)
  :cedar  => look(:furrowed, 0x8a5340, :conifer, 0x3a7a6c, 0x3a6a58)
  :cherry => look(:banded, 0x7d4038, :round, 0xf5b5c8, 0xdb4f3a)
  :elm    => look(:furrowed, 0x74604a, :round, 0x4c9443, 0xe0a232)
  :larch  => look(:furrowed, 0x93684a, :conifer, 0x7fb85a, 0xe6a83a)
  :lime   => look(:smooth, 0x7c7260, :round, 0x86bf4e, 0xe8c84a)
  :maple  => look(:smooth, 0x7e6250, :round, 0xb5523f, 0xd6342a)
  :oak    => look(:furrowed, 0x624730, :round, 0x45863a, 0xb8692a)
  :pine   => look(:furrowed, 0xa85f3a, :conifer, 0x2f6e4c, 0x38603e)
  :rowan  => look(:smooth, 0x8d8072, :round, 0x5fa34e, 0xe2572d)
  :spruce => look(:furrowed, 0x5e4a40, :conifer, 0x2a6652, 0x2f5a44)
  :willow => look(:furrowed, 0x7a7052, :weeping, 0xa3c672, 0xd8c35a)
}
