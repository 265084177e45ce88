// The state of the game, and everything that changes it.
import ../rules/air { Controls }
import ./turn { Turn }

pub var turn = demonstration()

fn demonstration() -> Turn { Turn(:bluebell_ride, :pip, none, Random.below(1_000_000)) }

pub fn pass_time(seconds: F64) {
  @turn.run(seconds, Controls {})
  if @turn.phase == :down and @turn.seconds_in_phase > 2.0 { @turn = demonstration() }
}
