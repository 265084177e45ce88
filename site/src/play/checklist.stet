// The line as the page lists it: the challenge being ticked off, or a new line as it's flown.
import ../rules/challenge { Challenge, Mark, is_met_by_every_pass, mark_landing, mark_pass }
import ../rules/line { Line }
import ../rules/used { setter_of }
import ./turn { Turn }

pub data Step { words: Text, mark: Mark }

pub fn checklist(turn: Turn) -> List<Step> {
  // A challenge is listed item for item, and is all ticked just when the flight meets it.
  claim if turn.challenge is some(challenge) { lists(result, challenge.line) }
  claim if turn.challenge is some(challenge) {
    (every step in result { step.mark == :made }) == challenge.is_met_by(turn.flight)
  }

  // A new line that has landed is listed as the challenge that it will become.
  claim if turn.challenge is none and Challenge.from(turn.flight) is some(new) {
    lists(result, new.line)
  }

  flight = turn.flight
  if turn.challenge is some(challenge) {
    proof is_met_by_every_pass(challenge, flight)
    line = challenge.line
    passes = line.passes.map(pass => Step { words: pass.words(), mark: mark_pass(pass, flight) })
    return passes
      + [Step { words: "onto the {line.landing.name}", mark: mark_landing(line, flight) }]
  }

  var steps = flight.passes.map(pass => Step { words: pass.words(), mark: :made })
  if flight.line() is some(line) {
    mark: Mark = if setter_of(turn.used, line) is none { :made } else { :missed }
    steps.push(Step { words: "onto the {line.landing.name}", mark })
  } else if flight.is_over() {
    steps.push(Step { words: "no landing", mark: :missed })
  }

  steps
}

spec fn lists(steps: [Step], line: Line) -> Bool {
  steps.size == line.passes.size + 1
    and steps[line.passes.size].words == "onto the {line.landing.name}"
    and every i, pass in line.passes { steps[i].words == pass.words() }
}
