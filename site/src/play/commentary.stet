// What the page says before and after a flight.
import ../rules/flight { Flight, landing_speed }
import ../rules/challenge { Challenge }
import ../rules/contest { Contest, Verdict, letters_to_lose, penalty_word }
import ../rules/squirrel { Squirrel }
import ../rules/used { setter_of }
import ./feat { Feat }
import ./mode { Mode }
import ./turn { Turn }

pub data Remark { headline: Text, detail: Text }

// A speed is rounded up, so that one that's too fast to land never reads the same as the limit.
pub fn speed_words(millimeters: Int) -> Text {
  "{(F64(millimeters.ceil_div(100)) / 10.0).to_fixed(1)} m/s"
}

expect speed_words(7000) == "7.0 m/s" and speed_words(7001) == "7.1 m/s"

pub fn capitalized(text: Str) -> Text { "{text[..1].upper_ascii()}{text[1..]}" }

pub fn ending_words(flight: Flight) -> Text {
  speed = speed_words(flight.glider.energy.speed)
  ending = flight.ending else return ""
  match ending {
    :landed(_) => "{capitalized(flight.line()?.words() else panic("a landing has a line"))}."
    :too_fast(tree) if flight.squirrel == :you => {
      "Hit the {tree.name} at {speed}. Flare sooner, to get down to {speed_words(landing_speed)}."
    }
    :too_fast(tree) => "Hit the {tree.name} at {speed}."
    :clipped(tree) => "Clipped the {tree.name} while going by it."
    :hit_bough(tree) => "Flew into the {tree.name} bough."
    :grounded => "Ran out of height, and came down in the ferns."
    :in_thicket => "Strayed into the thicket."
    :interrupted => "The page was reloaded or closed in midair, so that flight didn’t land."
  }
}

// Names the first thing that went wrong.
pub fn miss_words(challenge: Challenge, attempt: Flight) -> Text {
  landing = attempt.line()?.landing
  if challenge.line.passes.first_where(pass => not attempt.passes.has(pass)) is some(pass) {
    if attempt.passes.first_where(made => made.tree == pass.tree) is some(other) {
      return "Went {other.words()}, and not {pass.words()}."
    }

    tree = attempt.wood.tree(pass.tree)
    if attempt.glider.z > tree.z + tree.radius {
      return "Passed too far from the {tree.species.name}."
    }

    if landing == challenge.line.landing { return "Landed without going {pass.words()}." }
  }

  elsewhere = landing else return ending_words(attempt)
  "Landed on the {elsewhere.name}, and not the {challenge.line.landing.name}."
}

fn whose(squirrel: Squirrel) -> Text {
  if squirrel == :you { "your" } else { "{squirrel.title}’s" }
}

fn whose_line(feat: Feat) -> Text {
  "{if feat.is_friends { "a friend’s" } else { whose(feat.challenge.flight.squirrel) }} line"
}

pub fn feat_title(feat: Feat) -> Text { capitalized(whose_line(feat)) }

pub fn before_study(feat: Feat) -> Remark {
  Remark {
    headline: "Match {whose_line(feat)}",
    detail: "Go through the blue curtains, and land on the {feat.line().landing.name}.",
  }
}

pub fn during_replay(feat: Feat) -> Text { "Watching {whose_line(feat)}" }

pub fn after_replay(feat: Feat, flight: Flight) -> Remark {
  Remark { headline: "That was {whose_line(feat)}", detail: ending_words(flight) }
}

pub fn line_title(mode: Mode, turn: Turn) -> Text {
  if mode is :watch(feat, _) | :fly(feat, _) { return feat_title(feat) }
  setter = turn.challenge?.flight.squirrel else turn.flight.squirrel
  "{capitalized(whose(setter))} {if turn.challenge is none { "new " } else { "" }}line"
}

pub fn before_practice(turn: Turn) -> Remark {
  if turn.challenge is none {
    Remark { headline: "Practice", detail: "Fly to any trunk, and flare to land on it." }
  } else {
    Remark {
      headline: "Match your own line",
      detail: "Go through the blue curtains, and land on the marked trunk.",
    }
  }
}

pub fn after_practice(turn: Turn) -> Remark {
  flight = turn.flight
  challenge = turn.challenge else {
    headline = if flight.line() is none { "Thud!" } else { "Landed!" }
    return Remark { headline, detail: ending_words(flight) }
  }

  if challenge.is_met_by(flight) {
    Remark { headline: "Matched!", detail: "Every pass, and the landing." }
  } else {
    Remark { headline: "Missed!", detail: miss_words(challenge, flight) }
  }
}

// This is said to the player, on the perch.
pub fn before_turn(turn: Turn, contest: Contest) -> Remark {
  if turn.challenge is some(challenge) {
    is_last_chance = contest.entrants[0].letters == letters_to_lose - 1
    stake = if is_last_chance { "Miss, and you’re out." } else { "A miss costs a letter." }
    return Remark {
      headline: "Match {whose(challenge.flight.squirrel)} line",
      detail: "Go through the blue curtains, and land on the {challenge.line.landing.name}. {stake}",
    }
  }

  Remark {
    headline: if contest.is_second_try { "One more try to set a line" } else { "Set a line" },
    detail: "Weave close to some trees, then flare onto a trunk. Your rivals have to do the same.",
  }
}

pub fn during_rival_turn(turn: Turn) -> Text {
  name = turn.flight.squirrel.title
  challenge = turn.challenge else return "{name} is setting a line"
  "{name} is attempting {whose(challenge.flight.squirrel)} line"
}

// The contest here is as it stands after the verdict.
pub fn after_turn(turn: Turn, verdict: Verdict, contest: Contest) -> Remark {
  flight = turn.flight
  name = flight.squirrel.title
  match verdict {
    :line_set => Remark { headline: "{name} set a line", detail: ending_words(flight) }
    :try_again => Remark {
      headline: "{if flight.line() is none { "No landing" } else { "Not new" }}, so one more try",
      detail: failed_try_words(flight, contest),
    }
    :turn_lost => Remark {
      headline: "{name} lost the turn",
      detail: failed_try_words(flight, contest),
    }
    :matched => Remark { headline: "{name} matched it!", detail: "Every pass, and the landing." }
    :missed => {
      challenge = turn.challenge else panic("only a challenge can be missed")
      Remark {
        headline: penalty_words(flight.squirrel, contest),
        detail: miss_words(challenge, flight),
      }
    }
  }
}

fn failed_try_words(flight: Flight, contest: Contest) -> Text {
  line = flight.line() else return ending_words(flight)
  setter = setter_of(contest.used, line) else panic("a new line is never refused")
  who = if setter == :you { "You’ve" } else { "{setter.title} has" }
  "{who} set that line already: {line.words()}."
}

fn penalty_words(squirrel: Squirrel, contest: Contest) -> Text {
  entrant = contest.entrants.first_where(it => it.squirrel == squirrel) else panic("not entered")
  if entrant.is_in() {
    return "{squirrel.title} missed, and took the {penalty_word[entrant.letters - 1..entrant.letters]}"
  }

  "{penalty_word}! {if squirrel == :you { "You’re" } else { "{squirrel.title} is" }} out"
}

// The words on the button that ends a turn.
pub fn next_words(contest: Contest) -> Text {
  if contest.is_over() { return "See the standings" }
  "{capitalized(whose(contest.up_next()))} turn"
}

// The words on a button that leaves play.
pub fn leaving_words(mode: Mode) -> Text {
  match mode {
    :contest(_) => "Give up the contest"
    :watch(_, :book) | :fly(_, :book) => "Back to the book"
    :watch(_, :link) | :fly(_, :link) => "Back to the link"
    else => "Leave practice"
  }
}
