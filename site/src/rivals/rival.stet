// The rivals' skills. None of these changes how the air treats a squirrel, only how well it steers.
import ../rules/squirrel { Squirrel }

// The first three columns are typical errors, in meters: from side to side, in height at a bough,
// and in where the flare begins. Daring is how hard a line the rival likes to set.
pub table Rival | squirrel: Squirrel | wobble: F64 | misjudgment: F64 | mistiming: F64
    | daring: F64 {
  pip     | :pip     | 2.5 | 1.8 | 1.3 | 2.5
  bramble | :bramble | 1.5 | 1.8 | 2.8 | 2.0
  tansy   | :tansy   | 1.2 | 2.2 | 1.0 | 4.0
  conker  | :conker  | 1.1 | 1.0 | 1.3 | 3.5
  wisp    | :wisp    | 1.0 | 1.0 | 0.7 | 6.0
  sorrel  | :sorrel  | 0.8 | 0.8 | 0.8 | 5.5
}

pub fn Rival.of(squirrel: Squirrel) -> Rival? {
  Rival.all.first_where(rival => rival.squirrel == squirrel)
}

pub table reputation(rival: Rival) -> Str {
  :pip     => "Turns on a leaf, but can’t hold a straight line."
  :bramble => "Steady and heavy. Swings wide, and flares late."
  :tansy   => "Quick between trunks, but misjudges boughs."
  :conker  => "Fast and sure, until the turns get tight."
  :wisp    => "Light as a moth, and sets wicked slaloms."
  :sorrel  => "Has flown every line in this wood. Twice."
}
