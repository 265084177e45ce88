import ./line { Pass }

test "a line is only used if it has just the same passes, in order, and the same landing" {
  (birch, beech) = (Pass { way: :left, tree: :birch }, Pass { way: :under, tree: :beech })
  line = Line { passes: [birch, beech], landing: :oak }
  used = [
    UsedLine { line: Line { passes: [], landing: :birch }, setter: :you },
    UsedLine { line, setter: :bramble },
  ]

  expect setter_of(used, line) == :bramble and setter_of([], line) is none
  for other in [
    Line { ..line, passes: [birch] },
    Line { ..line, passes: [birch, beech, Pass { way: :left, tree: :aspen }] },
    Line { ..line, passes: [birch, Pass { way: :over, tree: :beech }] },
    Line { ..line, passes: [beech, birch] },
    Line { ..line, landing: :elm },
  ] {
    expect setter_of(used, other) is none
  }
}
