// An unfinished contest as the browser keeps it, and the text that it's kept as.
import json { Json }
import ../rules/challenge { Challenge }
import ../rules/contest { Contest, Scorecard }
import ../rules/recording { Recording }
import ../rules/squirrel { Squirrel }
import ./meet { rivals_in }

// How far the contest's next turn had got. A seed is all that it takes to fly a rival's turn again.
pub type Progress = not_begun | begun(seed: Int) | player_leapt
pub Progress is Json

pub type Kept { pub readonly contest: Contest, pub readonly progress: Progress }
  claim not @contest.is_over() and @contest.has_rivals(rivals_in(@contest.wood))
  claim if @progress == :player_leapt { @contest.up_next() == :you }

pub fn Kept.new(take contest: Contest, progress: Progress) -> Kept {
  proved require not contest.is_over(), contest.has_rivals(rivals_in(contest.wood))
  proved require if progress == :player_leapt { contest.up_next() == :you }

  Kept { contest, progress }
}

// The recording is of the flight that set the line to match, which is the scorecard's last line.
data Written { scorecard: Scorecard, recording: Recording?, progress: Progress }
Written is Json { is_saved = true }

pub fn Kept.write(self) -> Text {
  recording = @contest.challenge.map(set => Recording.of(set.flight))
  json.encode(Written { scorecard: @contest.scorecard(), recording, progress: @progress })
}

// This is none if the text is damaged, or its flight doesn't fly the line that it claims to.
pub fn Kept.read(text: Str) -> Kept? {
  Written { scorecard, recording, progress } = try json.try_decode<Written>(text)
  if not fits_its_wood(scorecard) { return none }

  var challenge: Challenge? = none
  if recording is some(flown) {
    setter = (try scorecard.used.last()).setter
    challenge = try Challenge.from(try flown.replay(scorecard.wood, setter))
  }

  contest = try Contest.restore(scorecard, challenge)
  if contest.is_over() or (progress == :player_leapt and contest.up_next() != :you) { return none }
  Kept { contest, progress }
}

// It has the wood's own squirrels and trees, and nobody has matched more lines than were set.
fn fits_its_wood(card: Scorecard) -> Bool {
  squirrels = card.entrants.map(entrant => entrant.squirrel)
  trees = card.wood.trees().map(tree => tree.species)
  squirrels == [Squirrel.you] + rivals_in(card.wood)
    and card.entrants.all(entrant => 0 <= entrant.lines_matched <= card.used.size)
    and card.used.all(it => {
      squirrels.has(it.setter)
        and trees.has(it.line.landing)
        and it.line.passes.all(pass => trees.has(pass.tree))
    })
}
