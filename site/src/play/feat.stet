// A line that's fit for the book or a link, and the text that it's written as in both.
import codec
import crc { crc32 }
import ../rivals/plan { match_at_players_weight }
import ../rules/air { Controls, Notch }
import ../rules/challenge { Challenge }
import ../rules/line { Line }
import ../rules/recording { Recording }
import ../rules/squirrel { Squirrel }
import ../rules/wood { Wood }

// A friend flew as the player of their own game, and so has the player's weight.
pub type Feat { pub readonly challenge: Challenge, pub readonly is_friends: Bool }
  claim @challenge.flight.squirrel == :you or match_at_players_weight(@challenge) is not none
  claim if @is_friends { @challenge.flight.squirrel == :you }

// This is none for a rival's line that a contest would rule beyond the player's reach.
pub fn Feat.from(take challenge: Challenge, is_sent: Bool = false) -> Feat? {
  claim (result is none)
    == (challenge.flight.squirrel != :you and match_at_players_weight(challenge) is none)
  claim if result is some(feat) {
    identical(feat.challenge, challenge)
      and feat.is_friends == (is_sent and challenge.flight.squirrel == :you)
  }

  is_players = challenge.flight.squirrel == :you
  if not is_players and match_at_players_weight(challenge) is none { return none }
  Feat { challenge, is_friends: is_sent and is_players }
}

// Whoever set it, some flight of the player's weight in its wood meets it.
pub proof fn is_within_reach(feat: Feat) {
  spec set = feat.challenge
  spec evidence = if set.flight.squirrel == :you {
    some(set.flight)
  } else {
    match_at_players_weight(set)
  }

  claim evidence is some(flight)
    and flight.squirrel == :you
    and flight.wood == feat.wood()
    and set.is_met_by(flight)
}

pub fn Feat.wood(self) -> Wood { @challenge.flight.wood }

pub fn Feat.line(self) -> read Line { @challenge.line }

// This is the same for two feats just when they have the same wood and line.
pub fn Feat.name(self) -> Text {
  passes = @line().passes.map(pass => "{pass.way.name}-{pass.tree.name}-")
  "{@wood().name}.{passes.join("")}{@line().landing.name}"
}

// As in "bluebell_ride.left-birch-right-aspen-maple.pip.P7mZ….9c1f03aa", where the last two parts
// are the recording and a checksum.
pub fn Feat.write(self) -> Text {
  flight = @challenge.flight
  body = "{@name()}.{flight.squirrel.name}.{codec.base64_url(packed(Recording.of(flight)))}"
  "{body}.{Int(crc32(0, body)).hex(8)}"
}

// Nothing in the text is taken on trust. Its flight is flown again, and has to give that same text,
// which tests the line that it names and the checksum at once.
pub fn Feat.read(text: Str, is_sent: Bool) -> Feat? {
  claim if result is some(feat) {
    feat.write() == text and feat.is_friends == (is_sent and feat.challenge.flight.squirrel == :you)
  }

  [wood, _, squirrel, steering, _] = text.split('.').list() else return none
  recording = try unpacked(try codec.from_base64_exact(steering, codec.base64_url_safe))
  flight = try recording.replay(try Wood.from_name(wood), try Squirrel.from_name(squirrel))
  feat = try Feat.from(try Challenge.from(flight), is_sent: is_sent)
  if feat.write() == text { feat } else { none }
}

// The aim takes eight bytes, and each tick takes two.
fn packed(recording: Recording) -> List<u8> {
  var bytes = List<u8>()
  bytes.put_be64(recording.aim.bits())
  for controls in recording.steering {
    (bank, pitch) = controls.notches()
    bytes.extend([u8(bank + 100), u8(pitch + 100)])
  }

  bytes
}

fn unpacked(bytes: [u8]) -> Recording? {
  var recording = Recording { aim: F64.from_bits(try bytes.be64(0)), steering: [] }
  for tick in bytes[8..].chunks(2) {
    [bank, pitch] = tick else return none
    recording.steering.push(
      Controls.at(try Notch.of(Int(bank) - 100), try Notch.of(Int(pitch) - 100))
    )
  }

  recording
}
