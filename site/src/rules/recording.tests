import ../rivals/plan { pilot_for }
import ../rivals/rival { Rival }
import ../support/flying { fly_to }

test "a recording that has been through JSON replays as the very same flight" (
  wood: Wood,
  rival: Rival,
  seed: u8,
) {
  set_time_limit(120s)
  flight = pilot_for(rival, wood, none, seed).fly(wood, rival.squirrel)
  saved = json.decode<Recording>(json.encode(Recording.of(flight)))
  expect saved.replay(wood, rival.squirrel) == flight
}

test "a recording that's cut short doesn't land, and one that's too long is refused" {
  var recording = Recording.of(fly_to(:oak, :you, aim: 9.0))
  expect recording.replay(:bluebell_ride, :you)?.line()?.landing == :oak
  recording.steering.push(Controls {})
  expect recording.replay(:bluebell_ride, :you) is none
  recording.steering.truncate(recording.steering.size - 2)
  expect recording.replay(:bluebell_ride, :you)?.is_over() == false
}
