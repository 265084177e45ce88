// A landing that the player flew, which is the only thing that a line is ticked for.
import ../rules/challenge { Challenge }
import ./feat { Feat }
import ./turn { Turn }

// Whoever makes a Landing has to prove that there was such a turn.
pub type Landing { pub readonly feat: Feat, turn: ProofOnly<Turn> }
  claim @turn.is_players() and identical(@feat.challenge.flight, @turn.flight)
  claim @feat.challenge.flight.squirrel == :you and not @feat.is_friends

pub fn Landing.from(turn: Turn) -> Landing? {
  claim (result is not none) == (turn.is_players() and turn.flight.ending is some(:landed(_)))
  claim if result is some(landing) { identical(landing.feat.challenge.flight, turn.flight) }

  if not turn.is_players() { return none }
  Landing { feat: try Feat.from(try Challenge.from(turn.flight)), turn: proof_only(turn) }
}
