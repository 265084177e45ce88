import random
import ../rules/air { Glider }
import ../rules/flight { Flight }
import ../support/sample_lines { bad_texts, feat_of, pips_line, straight_line, too_high_for_you }
import ../support/turns { play_out }

// This leaves 500 of a link's 4,000 characters for the page's own address.
const longest_text = 3500

fn expect_to_travel(feat: Feat) {
  expect feat.write().size <= longest_text
  expect Feat.read(feat.write(), false) == feat
}

test "a line that's sent is a friend's, unless a rival set it" {
  expect pips_line().write().starts_with("bluebell_ride.left-birch-right-aspen-maple.pip.")
  expect Feat.read(pips_line().write(), true) == pips_line()
  expect Feat.read(straight_line(:you).write(), true)
    == Feat { challenge: straight_line(:you).challenge, is_friends: true }
}

test "every line from ten contests in each wood reads back as the very same flight" {
  set_time_limit(5m)
  wood = each(Wood.bluebell_ride, :amber_hollow, :moth_wood)
  var rng = random.new(2), lines = 0
  for _ in 0..10 {
    (_, turns) = play_out(wood, :conker, edit rng)
    for turn in turns {
      if turn.verdict != :line_set { continue }
      expect_to_travel(feat_of(turn.flight))
      lines += 1
    }
  }

  expect lines >= 60
}

// Hangs near the stall, and weaves all the way to the oak. No two ticks are steered alike.
fn dawdle(seed: Int) -> Flight {
  var rng = random.new(seed), flight = Flight(:bluebell_ride, :you, 0.0)
  oak = Wood.bluebell_ride.tree(:oak)
  while not flight.is_over() {
    (glider, gap) = (flight.glider, oak.gap(flight.glider.position()))
    weave = if gap > 14.0 { (F64(flight.trail.size) / 50.0).sin() } else { 0.0 }
    heading = (oak.x - glider.x).atan2(oak.z - glider.z) + weave
    flight.advance(Controls {
      bank: 2.0 * (heading - glider.heading) + rng.float() * 0.2 - 0.1,
      pitch: 0.5 + rng.float() * 0.2,
    })
  }

  flight
}

test "a slow flight whose steering never rests reads back as the very same flight" {
  flights = List.filled_by(20, seed => dawdle(seed)).filter(flight => flight.line() is not none)
  expect flights.any(flight => flight.trail.size > 750)
  for flight in flights { expect_to_travel(feat_of(flight)) }
}

// With no trees in the way, and each pitch held for a sixth of a second in turn.
fn ticks_aloft(grams: Int, pitches: [F64]) -> Int {
  var glider = Glider.leap(0.0), ticks = 0
  while glider.energy.height > 0 {
    glider.glide(Controls { pitch: pitches[ticks / 10 % pitches.size] }, grams)
    ticks += 1
  }

  ticks
}

test "a search finds no way for the lightest squirrel to stay up too long for a link" {
  set_time_limit(120s)
  grams = Squirrel.all.map(squirrel => squirrel.grams).min() else panic("somebody flies")
  var rng = random.new(3), pitches = List.filled(130, 0.5), longest = 0
  for _ in 0..3000 {
    var trial = copy pitches
    (start, change) = (rng.below(130), rng.normal() * 0.15)
    for i in start..min(start + 1 + rng.below(20), 130) { trial[i] += change }
    ticks = ticks_aloft(grams, trial)
    if ticks >= longest { (pitches, longest) = (trial, ticks) }
  }

  // Even a line that passed all of Moth Wood's trees would have under 250 characters besides.
  expect 1000 < longest and 250 + (2 * longest * 4).ceil_div(3) <= longest_text
}

test "a text is refused if it's cut, names another landing, crashes, or is out of reach" {
  expect too_high_for_you().line()?.words()
    == "left of the birch, over the beech bough and onto the oak"
  for i, text in bad_texts() { expect (i, Feat.read(text, true) is none) == (i, true) }
}

test "a text with any one character changed or left out is refused" {
  set_time_limit(120s)
  text = pips_line().write()
  for at in 0..text.size {
    for other in ["", if text[at] == 'a' { "b" } else { "a" }] {
      expect Feat.read("{text[..at]}{other}{text[at + 1..]}", true) is none
    }
  }
}

test "no bytes in place of a flight are read as one" (bytes: List<u8>, noise: Text) {
  expect Feat.read("bluebell_ride.oak.you.{codec.base64_url(bytes)}.00000000", true) is none
  expect Feat.read(noise, true) is none
}
