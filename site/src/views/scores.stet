// Who has which letters, during a contest and at its end.
import ../play/game
import ../play/meet { meet_in }
import ../play/screens
import ../rules/contest { Contest, Entrant, letters_to_lose, penalty_word }
import ./modal { AlertModal }
import ./portrait { Portrait }

pub view Scoreboard(contest: Contest) {
  <ul class="scores" aria-label="Scores">
    for entrant in contest.entrants {
      <li
        class="panel"
        class.out={not entrant.is_in()}
        aria-current={entrant.squirrel == game.turn.flight.squirrel}
      >
        <Portrait squirrel={entrant.squirrel}/>
        <div><b>{entrant.squirrel.title}</b><Letters count={entrant.letters}/></div>
      </li>
    }
  </ul>
}

view Letters(count: Int) {
  <span class="letters" role="img" aria-label="{count} of {letters_to_lose} letters">
    for i in 0..letters_to_lose {
      <span class.taken={i < count}>{penalty_word[i..i + 1]}</span>
    }
  </span>
}

pub view Standings(contest: Contest) {
  <AlertModal aria-label="Standings" on.close={screens.open_menu_in(contest.wood)}>
    <div class="standings stack">
      <h2>
        if contest.is_won() {
          "You won {meet_in(contest.wood).title}!"
        } else {
          "Outflown, this time"
        }
      </h2>
      <ul>
        for entrant in ranked(contest.entrants) {
          <li>
            <Portrait squirrel={entrant.squirrel}/>
            <div>
              <b>{entrant.squirrel.title}</b>
              <small>"matched {entrant.lines_matched.with_noun("line", "lines")}"</small>
            </div>
            <Letters count={entrant.letters}/>
          </li>
        }
      </ul>
      <div class="row">
        <button class="primary" autofocus on.click={screens.start_contest()}>"Play again"</button>
        <button on.click={screens.open_menu_in(contest.wood)}>"Choose a wood"</button>
      </div>
    </div>
  </AlertModal>
}

fn ranked(entrants: [Entrant]) -> List<Entrant> {
  entrants.sorted_by(entrant => (entrant.letters, -entrant.lines_matched))
}
