// What the page says before and after a flight.
import ../rules/flight { Flight, landing_speed }

pub data Remark { headline: Text, detail: Text }

// A speed is rounded up, so that one that's too fast to land never reads the same as the limit.
pub fn speed_words(millimeters: Int) -> Text {
  "{(F64(millimeters.ceil_div(100)) / 10.0).to_fixed(1)} m/s"
}

expect speed_words(7000) == "7.0 m/s" and speed_words(7001) == "7.1 m/s"

pub fn capitalized(text: Str) -> Text { "{text[..1].upper_ascii()}{text[1..]}" }

pub fn ending_words(flight: Flight) -> Text {
  speed = speed_words(flight.glider.energy.speed)
  ending = flight.ending else return ""
  match ending {
    :landed(_) => "{capitalized(flight.line()?.words() else panic("a landing has a line"))}."
    :too_fast(tree) if flight.squirrel == :you => {
      "Hit the {tree.name} at {speed}. Flare sooner, to get down to {speed_words(landing_speed)}."
    }
    :too_fast(tree) => "Hit the {tree.name} at {speed}."
    :hit_bough(tree) => "Flew into the {tree.name} bough."
    :grounded => "Ran out of height, and came down in the ferns."
    :in_thicket => "Strayed into the thicket."
  }
}

pub fn after_practice(flight: Flight) -> Remark {
  headline = if flight.line() is none { "Thud!" } else { "Landed!" }
  Remark { headline, detail: ending_words(flight) }
}
