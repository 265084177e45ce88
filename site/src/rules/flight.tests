import ../support/flying { coast, curl_left, fly_to, hold_from }
import ./energy

type Stick = Int where -2 <= it <= 2

fn fly_wildly(wood: Wood, squirrel: Squirrel, moves: [(Stick, Stick)]) -> Flight {
  var flight = Flight(wood, squirrel, 0.0)
  for tick in 0..3600 {
    (bank, pitch) = moves.get(tick / 25) else (0, 0)
    flight.advance(Controls { bank: F64(bank) / 2.0, pitch: F64(pitch) / 2.0 })
  }

  flight
}

test "straight ahead with a flare is the line from the brief" {
  expect fly_to(:oak, :you).line()?.words()
    == "left of the birch, under the beech bough and onto the oak"
}

test "nobody can land without a flare" {
  for squirrel in Squirrel.all {
    flight = coast(squirrel)
    expect flight.ending == some(:too_fast(:oak))
    expect flight.line() is none
  }
}

test "a flare that's too late is a thud, and one that's far too early falls short" {
  expect fly_to(:oak, :you, flare_gap: 1.5).ending == some(:too_fast(:oak))
  expect fly_to(:oak, :you, flare_gap: 50.0).ending == some(:grounded)
}

test "the flare that stops a light squirrel is too late for a heavy one" {
  expect fly_to(:oak, :pip, flare_gap: 3.0).ending == some(:landed(:oak))
  expect fly_to(:oak, :bramble, flare_gap: 3.0).ending == some(:too_fast(:oak))
}

test "a flight can end on a bough, on the ground or in the thicket" {
  expect coast(:you, aim: 0.5).ending == some(:in_thicket)
  expect coast(:you, aim: 0.2).ending == some(:grounded)
  expect any gap in 20..50 {
    fly_to(:oak, :you, flare_gap: F64(gap)).ending == some(:hit_bough(:beech))
  }
}

test "a bough is in the way from above and from its tip, and not just from in front" {
  sinking = hold_from(:moth_wood, -0.3, 155, Controls { bank: 1.0, pitch: 1.0 })
  expect sinking.ending == some(:hit_bough(:birch))

  curling = hold_from(:bluebell_ride, 0.4, 215, Controls { bank: -1.0, pitch: 1.0 })
  expect curling.ending == some(:hit_bough(:cherry))
}

test "a flight that goes through the edge of a curtain on its way out has made that pass" {
  // This comes level with the birch 4.93 m from its middle, and ends that tick 5.05 m from it.
  flight = hold_from(:bluebell_ride, -0.5, 75, Controls { bank: 1.0 })
  expect flight.passes.has(Pass { way: :right, tree: :birch })
}

test "curling round a trunk that has been passed clips it, however slowly" {
  flight = curl_left(140, 175)
  expect flight.passes == [Pass { way: :left, tree: :birch }, Pass { way: :right, tree: :rowan }]
  expect flight.glider.energy.speed < landing_speed
  expect flight.ending == some(:clipped(:rowan))
}

// The claim about a move excuses a glider that has spent its speed, or has left the wood far
// behind. This excuses nothing.
fn expect_fair_moves(flight: Flight) {
  path = flight.trail + [flight.glider]
  for i in 1..path.size {
    moved = (path[i].position() - path[i - 1].position()).length()
    expect moved <= path[i - 1].speed() / 60.0 + 0.002 and path[i].z < 1000.0
  }
}

test "no move is longer than its speed allows" (
  wood: Wood,
  squirrel: Squirrel,
  moves: List<(Stick, Stick)>,
) {
  expect_fair_moves(fly_wildly(wood, squirrel, moves))
}

test "a swoop that spends all of its speed doesn't drop faster than that allows" {
  var spent = 0
  for squirrel in Squirrel.all {
    for dive in 0..8 {
      moves = List.filled_by(100, i => (Stick(0), Stick(if i < dive { -2 } else { 2 })))
      flight = fly_wildly(:amber_hollow, squirrel, moves)
      expect_fair_moves(flight)
      if flight.trail.any(it => it.energy.speed < energy.spent_speed) { spent += 1 }
    }
  }

  expect spent > 0
}

// No flight slips through a bough between one tick and the next.
fn way_by_bough(above: F64) -> Text {
  expect above.abs() > 0.25
  if above > 0.0 { "over" } else { "under" }
}

test "every flight ends, and lists just the passes that its trail shows" (
  wood: Wood,
  squirrel: Squirrel,
  moves: List<(Stick, Stick)>,
) {
  flight = fly_wildly(wood, squirrel, moves)
  expect flight.is_over()

  var seen = List<Pass>()
  for tree in wood.trees() {
    tick = flight.trail.find_where(glider => glider.z >= tree.z) else break
    (from, to) = (flight.trail[tick - 1].position(), flight.trail[tick].position())
    level = to.mix(from, (to.z - tree.z) / (to.z - from.z))
    across = level.x - tree.x
    way = match tree.bough {
      :to_left(height) if -7.0 <= across < 0.0 => way_by_bough(level.y - height)
      :to_right(height) if 0.0 < across <= 7.0 => way_by_bough(level.y - height)
      _ if across.abs() > 5.0 => continue
      else => if across < 0.0 { "left" } else { "right" }
    }

    seen.push(Pass { way: line.Way.from_name(way) else panic("no such way"), tree: tree.species })
  }

  expect flight.passes == seen
}
