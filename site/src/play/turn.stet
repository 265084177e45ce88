// One squirrel's turn as it plays out in time: on the perch, in the air, and down.
import ../rivals/pilot { Pilot }
import ../rivals/plan { pilot_for }
import ../rivals/rival { Rival }
import ../rules/air { Controls, tick_seconds, widest_aim }
import ../rules/challenge { Challenge }
import ../rules/flight { Flight }
import ../rules/recording { Recording }
import ../rules/squirrel { Squirrel }
import ../rules/used { UsedLine }
import ../rules/wood { Wood }

// Flights are shown a little slower than life, to give the player time to think.
const pace = 0.85
const rival_pause = 1.2
const aiming_rate = 0.7

pub type Phase = perched | flying | down

// Who steers.
type Hands = player | rival(Pilot) | replay(Recording)

pub type Turn {
  pub readonly flight: Flight,
  pub readonly challenge: Challenge?,
  // The lines that had been set when this turn began.
  pub readonly used: List<UsedLine>,
  // With the squirrel, the wood and the lines, this decides how a rival flies.
  pub readonly seed: Int,
  hands: Hands,
  pub readonly phase: Phase = :perched,
  pub readonly seconds_in_phase: F64 = 0.0,
  pub readonly aim: F64 = 0.0,
  // The share of a tick that has passed and not yet been flown.
  pub readonly part_tick: F64 = 0.0,
}
  claim if @challenge is some(set) { set.flight.wood == @flight.wood }
  claim (@hands is :player) == (@flight.squirrel == :you and @hands is not :replay(_))
  claim (@phase == :down) == @flight.is_over()
  claim if @phase == :perched { @flight.trail.is_empty() and @part_tick == 0.0 }

// A turn keeps its squirrel, its wood, its lines and its seed, and what has been flown stays flown.
// A replay stays a replay. Nothing but a reload interrupts it.
pub spec fn follows(after: Turn, before: Turn) -> Bool {
  after.flight.squirrel == before.flight.squirrel
    and after.flight.wood == before.flight.wood
    and identical(after.challenge, before.challenge)
    and after.used == before.used
    and after.seed == before.seed
    and after.is_replay() == before.is_replay()
    and after.flight.trail.size >= before.flight.trail.size
    and (every i, glider in before.flight.trail { identical(after.flight.trail[i], glider) })
    and (before.phase != :down or identical(after.flight, before.flight))
    and (after.flight.ending != some(:interrupted) or before.flight.ending == some(:interrupted))
}

pub fn Turn.new(
  wood: Wood,
  squirrel: Squirrel,
  challenge: Challenge?,
  seed: Int,
  used: [UsedLine] = [],
) -> Turn {
  require if challenge is some(set) { set.flight.wood == wood }
  claim result.flight.wood == wood and result.flight.squirrel == squirrel
  claim identical(result.challenge, challenge) and result.used == used
  claim result.seed == seed and result.phase == :perched and not result.is_replay()

  hands: Hands = match Rival.of(squirrel) {
    some(rival) => :rival(pilot_for(rival, wood, challenge, seed, used: used))
    none => :player
  }

  Turn { flight: Flight(wood, squirrel, 0.0), challenge, used, seed, hands }
}

// The setter flies a challenge again, just as it was set. That's never the player's own turn.
pub fn Turn.replay_of(challenge: Challenge) -> Turn {
  claim result.is_replay() and not result.is_players()
  claim result.flight.squirrel == challenge.flight.squirrel

  first = challenge.flight
  hands = Hands.replay(Recording.of(first))
  Turn { flight: Flight(first.wood, first.squirrel, 0.0), challenge, used: [], seed: 0, hands }
}

pub fn Turn.is_players(self) -> Bool { @hands is :player }

pub fn Turn.is_replay(self) -> Bool { @hands is :replay(_) }

// Points the squirrel before it leaps.
pub fn Turn.aim_at(edit self, aim: F64) {
  proved require @phase == :perched

  @aim = aim
}

// The player has none, and aims by hand.
fn Turn.planned_aim(self) -> F64? {
  match @hands {
    :player => none
    :rival(pilot) => pilot.aim()
    :replay(recording) => recording.aim
  }
}

pub fn Turn.leap(edit self) {
  claim follows(self, old self)
  claim if old @phase == :perched { @phase == :flying } else { identical(self, old self) }

  // Every leap is the same but for its aim, which for the player is where they were pointing.
  claim if old @phase == :perched {
    identical(@flight, Flight(@flight.wood, @flight.squirrel, @aim)) and @part_tick == 0.0
  }

  claim if @is_players() { identical(@aim, old @aim) }

  if @phase != :perched { return }
  if @planned_aim() is some(planned) { @aim = planned }
  @flight = Flight(@flight.wood, @flight.squirrel, @aim)
  @phase = :flying
  @seconds_in_phase = 0.0
}

// Ends the turn with a flight that didn't land, in place of one that was lost with the page.
pub fn Turn.interrupt(edit self) {
  proved require @phase == :perched

  @flight = Flight.interrupted(@flight.wood, @flight.squirrel)
  @phase = :down
  @seconds_in_phase = 0.0
}

// Lets time pass. A rival or a replay takes no notice of the player's controls.
pub fn Turn.run(edit self, seconds: F64, controls: Controls) {
  claim follows(self, old self)

  // The player is never pushed off the perch.
  claim if @is_players() and old @phase == :perched { @phase == :perched }

  // The aim stays as it was at the leap.
  claim if old @phase != :perched { identical(@aim, old @aim) }

  @seconds_in_phase += seconds
  match @phase {
    :perched => @take_aim(seconds, controls)
    :flying => {
      @part_tick += seconds * pace / tick_seconds
      while @part_tick >= 1.0 and @phase == :flying {
        @part_tick -= 1.0
        @fly_tick(controls)
      }
    }
    :down => return
  }
}

// Flies the rest of a rival's turn, or a replay, at once. It ends just as if it were watched.
pub fn Turn.skip(edit self) {
  claim follows(self, old self)
  claim if @is_players() { identical(self, old self) } else { @phase == :down }

  if @is_players() { return }
  @leap()
  while @phase == :flying { @fly_tick(Controls {}) }
}

fn Turn.take_aim(edit self, seconds: F64, controls: Controls) {
  if @planned_aim() is some(planned) {
    @aim = planned * min(@seconds_in_phase / rival_pause, 1.0)
    if @seconds_in_phase >= rival_pause { @leap() }
  } else {
    @aim = (@aim + controls.bank * aiming_rate * seconds).clamp(-widest_aim, widest_aim)
  }
}

fn Turn.fly_tick(edit self, controls: Controls) {
  proved require @phase == :flying

  chosen = match @hands {
    :player => controls
    :rival(pilot) => pilot.steer(@flight)
    :replay(recording) => recording.steering[@flight.trail.size]
  }

  @flight.advance(chosen)
  if not @flight.is_over() { return }
  @phase = :down
  @seconds_in_phase = 0.0
  @part_tick = 0.0
}
