const birch = Pass { way: :left, tree: :birch }
const bough = Pass { way: :under, tree: :beech }
const pine = Pass { way: :right, tree: :pine }
const wanted = Line { passes: [birch, bough], landing: :oak }

fn onto_oak(passes: List<Pass>) -> Line { Line { passes, landing: :oak } }

expect wanted.words() == "left of the birch, under the beech bough and onto the oak"
expect onto_oak([pine]).words() == "right of the pine and onto the oak"
expect onto_oak([]).words() == "straight onto the oak"

test "extra passes do no harm, wherever they come" {
  expect wanted.is_matched_by(onto_oak([pine, birch, bough]))
  expect wanted.is_matched_by(onto_oak([birch, pine, bough]))
  expect wanted.is_matched_by(onto_oak([birch, bough, pine]))
  expect onto_oak([]).is_matched_by(wanted)
}

test "a pass that's left out, out of order or on the wrong side doesn't match" {
  expect not wanted.is_matched_by(onto_oak([birch]))
  expect not wanted.is_matched_by(onto_oak([bough, birch]))
  expect not wanted.is_matched_by(onto_oak([birch, Pass { way: :over, tree: :beech }]))
}

test "the right passes onto the wrong tree don't match" {
  expect not wanted.is_matched_by(Line { ..wanted, landing: :elm })
}
