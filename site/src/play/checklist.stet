// The line as the page lists it: the challenge being ticked off, or a new line as it's flown.
import ../rules/challenge { Mark, mark_landing, mark_pass }
import ./turn { Turn }

pub data Step { words: Text, mark: Mark }

pub fn checklist(turn: Turn) -> List<Step> {
  flight = turn.flight
  if turn.challenge is some(challenge) {
    line = challenge.line
    passes = line.passes.map(pass => Step { words: pass.words(), mark: mark_pass(pass, flight) })
    return passes
      + [Step { words: "onto the {line.landing.name}", mark: mark_landing(line, flight) }]
  }

  var steps = flight.passes.map(pass => Step { words: pass.words(), mark: :made })
  if flight.line() is some(line) {
    steps.push(Step { words: "onto the {line.landing.name}", mark: :made })
  } else if flight.is_over() {
    steps.push(Step { words: "no landing", mark: :missed })
  }

  steps
}
