// The lines that have been set in a contest, none of which can be set again.
import json { Json }
import ./line { Line }
import ./squirrel { Squirrel }

pub data UsedLine is Json { line: Line, setter: Squirrel }

// This is none for a line that's new. Unlike a match, a repeat has to have just the same passes.
pub fn setter_of(used: [UsedLine], line: Line) -> Squirrel? {
  claim (result is none) == every it in used {
    it.line.passes != line.passes or it.line.landing != line.landing
  }

  claim if result is some(setter) { used.has(UsedLine { line, setter }) }

  used.first_where(it => it.line == line)?.setter
}

pub fn has_repeat(used: [UsedLine]) -> Bool {
  claim result == any later in 0..used.size {
    any earlier in 0..later { used[earlier].line == used[later].line }
  }

  for i, it in used {
    if setter_of(used[..i], it.line) is not none { return true }
  }

  false
}
