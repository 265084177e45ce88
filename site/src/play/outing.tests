import ../rivals/course { Course, Waypoint }
import ../rivals/pilot { Pilot }
import ../rivals/plan { pilot_for }
import ../rules/line { Pass }
import ../rules/used { setter_of }
import ../support/flying { fly_to }
import ../support/resuming { facing_pips_line }
import ../support/sample_lines { feat_of }
import ../support/turns { fly_straight }

fn Outing.letters(self) -> List<Int> {
  @contest()?.entrants.map(entrant => entrant.letters) else []
}

test "a line that's set is the one that the next rival is shown and judged by" (seed: u8) {
  var outing = Outing.contest_in(:bluebell_ride, 0)
  fly_straight(edit outing, true)
  expect outing.verdict == :line_set and outing.turn.challenge is none

  outing.next_turn(seed)
  expect outing.turn.flight.squirrel == :pip and outing.verdict is none
  expect outing.turn.challenge?.line.words()
    == "left of the birch, under the beech bough and onto the oak"

  // However long the result stays on the screen, it costs one letter at most.
  outing.hurry()
  for _ in 0..10 { _ = outing.run(1.0, Controls {}) }
  is_match = outing.turn.flight.line()?.landing == :oak
    and outing.turn.flight.passes.has(Pass { way: :left, tree: :birch })
    and outing.turn.flight.passes.has(Pass { way: :under, tree: :beech })
  expect outing.letters() == [0, if is_match { 0 } else { 1 }, 0]
}

test "a flight can't be left behind in the air, or before it has been judged" {
  var outing = Outing.contest_in(:bluebell_ride, 0)
  outing.hurry()
  _ = outing.run(1.0, Controls {})
  outing.next_turn(0)
  expect outing.turn.phase == :flying

  fly_straight(edit outing, true)
  outing.next_turn(0)
  outing.hurry()
  outing.next_turn(0)
  expect outing.turn.phase == :down and outing.turn.flight.squirrel == :pip
}

test "practice is never judged" {
  var outing = Outing.practice(:bluebell_ride, Challenge.from(fly_to(:oak, :you)), 0)
  fly_straight(edit outing, false)
  expect outing.verdict is none and outing.contest() is none
}

// A line may be too high or too tight for a heavy rival, whatever the seed.
fn suits_every_rival(set: Challenge) -> Bool {
  (wood, follower) = (set.flight.wood, Pilot { course: Course.watched(set) })
  rivals_in(wood).all(rival => set.is_met_by(follower.fly(wood, rival)))
}

// Steers the player straight for a far tree, by a new line that each rival could match.
fn steady_pilot(contest: Contest) -> Pilot {
  wood = contest.wood
  for tree in wood.trees().filter(tree => tree.z > 45.0) {
    pilot = Pilot {
      course: Course { waypoints: [Waypoint { x: tree.x, z: tree.z }], landing: tree.species },
    }

    set = Challenge.from(pilot.fly(wood, :you)) else continue
    if suits_every_rival(set) and setter_of(contest.used, set.line) is none { return pilot }
  }

  panic("nowhere to land")
}

// Plays a turn until its result has been shown for a while, and returns each wood that was won.
fn Outing.play_turn(edit self, steer: fn(Flight) -> Controls) -> List<Wood> {
  var won = List<Wood>()
  @hurry()
  while @turn.phase != :down or @turn.seconds_in_phase < 1.0 {
    if @run(0.02, steer(@turn.flight)).win is some(win) { won.push(win.wood) }
  }

  won
}

// Starts the next turn. For a rival, this finds a seed that lands its own line, or gives its
// attempt this verdict.
fn Outing.rig_next_turn(edit self, verdict: Verdict) {
  for seed in 0..5000 {
    var trial = copy self
    trial.next_turn(seed)
    if not trial.turn.is_players() {
      _ = trial.play_turn(_ => Controls {})
      if trial.verdict != (if trial.turn.challenge is none { :line_set } else { verdict }) {
        continue
      }

      is_hard = trial.contest()?.challenge is some(set) and not suits_every_rival(set)
      if is_hard and verdict == :matched { continue }
    }

    return @next_turn(seed)
  }

  panic("no seed gives that verdict")
}

// The player lands each line of their own, and dives into the ground at everyone else's.
fn play_contest(wood: Wood, rivals_attempts: Verdict) -> (Outing, List<Wood>) {
  var outing = Outing.contest_in(wood, 0), won = List<Wood>()
  loop {
    is_setting = outing.turn.challenge is none
    pilot = steady_pilot(outing.contest() else panic("it's a contest"))
    won += outing.play_turn(flight => if is_setting {
      pilot.steer(flight)
    } else {
      Controls { pitch: -1.0 }
    })

    if outing.contest()?.is_over() == true { return (outing, won) }
    expect won.is_empty()
    outing.rig_next_turn(rivals_attempts)
  }
}

test "if the rivals miss every line, the player wins that wood, once" {
  set_time_limit(120s)
  wood = each(Wood.bluebell_ride, :amber_hollow, :moth_wood)
  (outing, won) = play_contest(wood, :missed)
  expect won == [wood]
  expect outing.letters() == [3] + List.filled(rivals_in(wood).size, 4)
}

test "if the rivals match every line, the player loses, and wins nothing" {
  set_time_limit(120s)
  (outing, won) = play_contest(each(Wood.bluebell_ride, :amber_hollow, :moth_wood), :matched)
  expect won.is_empty()
  expect outing.letters()[0] == 4 and outing.letters().sum() == 4
}

fn Outing.reloaded(self, seed: Int) -> Outing {
  kept = @to_keep() else panic("there's nothing to keep")
  Outing.carry_on(Kept.read(kept.write()) else panic("it didn't read back"), seed)
}

test "a reload in midair uses up a setter's try, and costs no letter" {
  var outing = Outing.contest_in(:bluebell_ride, 0)
  for verdict in [Verdict.try_again, :turn_lost] {
    outing.hurry()

    // However often the page is reloaded, that one flight is judged once.
    outing = outing.reloaded(1).reloaded(2)
    _ = outing.run(0.0, Controls {})
    expect outing.verdict == verdict and outing.letters() == [0, 0, 0]
    outing = outing.reloaded(3)
    expect outing.turn.phase == :perched
  }

  expect outing.turn.flight.squirrel == :pip
}

type When = never_reloads | on_the_perch | in_the_air | before_the_verdict | on_the_card

// The player steers like Conker, except that a reload in midair is flown as a dive in the contest
// that has no reloads. The two contests then have to agree on every flight and every verdict.
test "a contest comes out the same wherever it's reloaded" (
  wood: Wood,
  luck: u8,
  moments: List<When>,
) {
  set_time_limit(120s)
  var plain = Outing.contest_in(wood, luck)
  var reloading = copy plain
  for i, moment in moments {
    turn = copy plain.turn
    pilot = pilot_for(:conker, wood, turn.challenge, i)
    is_lost = turn.is_players() and moment is :in_the_air | :before_the_verdict
    _ = plain.play_turn(flight => if is_lost {
      Controls { pitch: -1.0 }
    } else {
      pilot.steer(flight)
    })

    if moment == :before_the_verdict or is_lost { reloading.hurry() }
    if moment == :in_the_air { _ = reloading.run(1.3, Controls {}) }
    if moment is :on_the_perch | :in_the_air | :before_the_verdict {
      reloading = reloading.reloaded(-1)
    }

    _ = reloading.play_turn(flight => pilot.steer(flight))
    expect reloading.verdict == plain.verdict and reloading.contest() == plain.contest()
    expect is_lost or reloading.turn.flight == plain.turn.flight
    if plain.contest()?.is_over() == true {
      expect reloading.to_keep() is none
      return
    }

    seed = Int(luck) * 1000 + i
    plain.next_turn(seed)
    if moment == :on_the_card {
      reloading = reloading.reloaded(seed)
    } else {
      reloading.next_turn(seed)
    }
  }
}

fn Outing.aim_and_leap(edit self, bank: F64) {
  _ = @run(0.5, Controls { bank })
  @hurry()
}

test "after going back from any flight, the next is the one that a first leap would be" (
  wood: Wood,
  aim: i8,
  steering: List<(i8, i8, u8)>,
) {
  set_time_limit(120s)
  var first = Outing.practice(wood, none, 0)
  first.aim_and_leap(F64(aim) / 128.0)
  var again = copy first
  for (bank, pitch, frames) in steering {
    _ = again.run(F64(frames) / 144.0, Controls {
      bank: F64(bank) / 128.0,
      pitch: F64(pitch) / 128.0,
    })
  }

  again.go_back()
  expect again.turn.phase == :perched
  again.hurry()
  expect again.turn == first.turn
}

test "going back does nothing on the perch, in a rival's turn or in a replay" {
  var contest = Outing.contest_in(:bluebell_ride, 0)
  fly_straight(edit contest, true)
  contest.next_turn(0)
  var outing = each(
    Outing.practice(:bluebell_ride, none, 0),
    Outing.demonstration(:bluebell_ride, :pip, 0),
    Outing.watching(feat_of(fly_to(:oak, :you)), :book),
    contest,
  )

  for _ in 0..20 {
    _ = outing.run(1.0, Controls {})
    outing.expect_no_way_back()
  }
}

fn Outing.expect_no_way_back(self) {
  var after = copy self
  after.go_back()
  expect not @can_go_back() and after.turn == @turn
  expect after.contest() == @contest() and after.verdict == @verdict
}

test "going back from a setter's first try leaves just the second, which has to be flown out" {
  var outing = Outing.contest_in(:bluebell_ride, 0)
  outing.aim_and_leap(1.0)
  _ = outing.run(each(1.0, 30.0), Controls {})
  outing.go_back()
  expect outing.turn.phase == :perched and outing.turn.aim == 0.35 and outing.verdict is none
  expect outing.contest()?.is_second_try == true and outing.letters() == [0, 0, 0]

  outing.hurry()
  outing.expect_no_way_back()
  _ = outing.run(30.0, Controls {})
  expect outing.verdict == :turn_lost
  outing.expect_no_way_back()
}

test "a line that's been set can't be taken back, and nor can an attempt" {
  var setting = Outing.contest_in(:bluebell_ride, 0)
  fly_straight(edit setting, true)
  expect setting.verdict == :line_set
  setting.expect_no_way_back()

  var attempt = Outing.carry_on(Kept(facing_pips_line(1), :not_begun), 0)
  attempt.hurry()
  attempt.expect_no_way_back()
  fly_straight(edit attempt, each(false, true))
  attempt.expect_no_way_back()
}
