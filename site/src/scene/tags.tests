import ../rules/air { Controls }
import ../rules/challenge { Challenge }
import ../support/flying { fly_to }
import ./stance { camera_for }

fn after_leap(seconds: F64, challenge: Challenge? = none) -> (Lens, Turn) {
  var turn = Turn(:bluebell_ride, :you, challenge, 0)
  turn.leap()
  turn.run(seconds, Controls {})
  (Lens(camera_for(turn), 1280.0, 800.0), turn)
}

fn names(tags: [Tag]) -> List<Species> { tags.map(tag => tag.tree) }

test "each nearby tree is named, unless it's behind another trunk or its tag is under a panel" {
  // The aspen is behind the birch, and the middle of the pine is just clear of the rowan.
  (lens, turn) = after_leap(2.0)
  expect names(tags_for(lens, turn, [])) == [:birch, :rowan, :cherry, :beech, :pine, :oak]
  expect names(tags_for(lens, turn, [Area.at(940.0, 0.0, 340.0, 800.0)]))
    == [:birch, :rowan, :beech, :pine, :oak]
}

test "with a line to match, just its trees are named" {
  (lens, turn) = after_leap(2.0, challenge: Challenge.from(fly_to(:oak, :you)))
  expect names(tags_for(lens, turn, [])) == [:birch, :beech, :oak]
}
