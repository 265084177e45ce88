// The colors of whatever guides the player, which are the same in every wood.
import ./color { hex }

// This marks what's still ahead. No wood has any of it, even in autumn.
pub const beacon = hex(0x8df3ff)

pub const good = hex(0x7dffa8)
pub const bad = hex(0xff6b5e)
pub const ink = hex(0x16211c)
