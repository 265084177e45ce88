// What the page says before and after a flight.
import ../rules/flight { Flight, landing_speed }
import ../rules/challenge { Challenge }
import ../rules/squirrel { Squirrel }
import ./turn { Turn }

pub data Remark { headline: Text, detail: Text }

// A speed is rounded up, so that one that's too fast to land never reads the same as the limit.
pub fn speed_words(millimeters: Int) -> Text {
  "{(F64(millimeters.ceil_div(100)) / 10.0).to_fixed(1)} m/s"
}

expect speed_words(7000) == "7.0 m/s" and speed_words(7001) == "7.1 m/s"

pub fn capitalized(text: Str) -> Text { "{text[..1].upper_ascii()}{text[1..]}" }

pub fn ending_words(flight: Flight) -> Text {
  speed = speed_words(flight.glider.energy.speed)
  ending = flight.ending else return ""
  match ending {
    :landed(_) => "{capitalized(flight.line()?.words() else panic("a landing has a line"))}."
    :too_fast(tree) if flight.squirrel == :you => {
      "Hit the {tree.name} at {speed}. Flare sooner, to get down to {speed_words(landing_speed)}."
    }
    :too_fast(tree) => "Hit the {tree.name} at {speed}."
    :hit_bough(tree) => "Flew into the {tree.name} bough."
    :grounded => "Ran out of height, and came down in the ferns."
    :in_thicket => "Strayed into the thicket."
  }
}

// Names the first thing that went wrong.
pub fn miss_words(challenge: Challenge, attempt: Flight) -> Text {
  for pass in challenge.line.passes {
    tree = attempt.wood.tree(pass.tree)
    if attempt.passes.has(pass) or attempt.glider.z <= tree.z + 0.5 { continue }
    other = attempt.passes.first_where(made => made.tree == pass.tree)
      else return "Went too wide to pass {pass.words()}."
    return "Went {other.words()}, and not {pass.words()}."
  }

  flown = attempt.line() else return ending_words(attempt)
  "Landed on the {flown.landing.name}, and not the {challenge.line.landing.name}."
}

fn whose(squirrel: Squirrel) -> Text {
  if squirrel == :you { "your" } else { "{squirrel.title}’s" }
}

pub fn line_title(turn: Turn) -> Text {
  setter = turn.challenge?.flight.squirrel else turn.flight.squirrel
  "{capitalized(whose(setter))} {if turn.challenge is none { "new " } else { "" }}line"
}

pub fn before_practice(turn: Turn) -> Remark {
  if turn.challenge is none {
    Remark { headline: "Practice", detail: "Fly to any trunk, and flare to land on it." }
  } else {
    Remark {
      headline: "Match your own line",
      detail: "Go through the gold curtains, and land on the marked trunk.",
    }
  }
}

pub fn after_practice(turn: Turn) -> Remark {
  flight = turn.flight
  challenge = turn.challenge else {
    headline = if flight.line() is none { "Thud!" } else { "Landed!" }
    return Remark { headline, detail: ending_words(flight) }
  }

  if challenge.is_met_by(flight) {
    Remark { headline: "Matched!", detail: "Every pass, and the landing." }
  } else {
    Remark { headline: "Missed!", detail: miss_words(challenge, flight) }
  }
}
