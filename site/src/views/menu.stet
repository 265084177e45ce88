// The first screen, where the player picks a wood and meets its rivals.
import icons { Icon }
import ../play/game
import ../play/meet { meet_in }
import ../play/saved
import ../play/screens
import ../rivals/rival { reputation }
import ../rules/contest { penalty_word }
import ../rules/squirrel { Squirrel }
import ../rules/wood { Wood }
import ./portrait { Portrait }

pub view Menu() {
  <section class="menu panel">
    <h1>"Match " <em>"My"</em> " Glide"</h1>
    <p>
      "Leap, weave through the trees and land. Your rivals must fly the same line, and then you must fly theirs. "
      "Each miss costs a letter of " <b>{penalty_word}</b> ", and the last squirrel in wins."
    </p>
    <div class="woods" role="group" aria-label="Wood">
      for wood in Wood.all { <WoodButton wood={wood}/> }
    </div>
    <h2>"Your rivals " <small>"You weigh {Squirrel.you.grams} g"</small></h2>
    <ul>
      for rival in meet_in(game.wood).rivals {
        <li>
          <Portrait squirrel={rival.squirrel}/>
          <div>
            <span class="who"><b>{rival.squirrel.title}</b> " {rival.squirrel.grams} g"</span>
            <small>{reputation(rival)}</small>
          </div>
        </li>
      }
    </ul>
    <div class="start">
      if saved.kept is some(kept) {
        <button
          class="primary carry-on"
          aria-label="Carry on the contest"
          aria-describedby="kept-wood"
          autofocus
          on.click={screens.carry_on_contest()}
        >
          "Carry on the contest"
          <small id="kept-wood">"in {meet_in(kept.contest.wood).title}"</small>
        </button>
        <button on.click={screens.start_contest()}>"Start the contest"</button>
      } else {
        <button class="primary" autofocus on.click={screens.start_contest()}>
          "Start the contest"
        </button>
      }
      <button on.click={screens.start_practice()}>"Practice"</button>
      <button on.click={screens.open_book()}>"Line book"</button>
    </div>
  </section>
}

view WoodButton(wood: Wood) {
  <button
    class="plain wood wood-{wood.name}"
    aria-label="{meet_in(wood).title}{if saved.has_won(wood) { ", won" } else { "" }}"
    aria-pressed={wood == game.wood}
    on.click={if wood != game.wood { screens.open_menu_in(wood) }}
  >
    if saved.has_won(wood) {
      <span class="trophy"><Icon name={icons.trophy}/>"Won"</span>
    }
    <b>{meet_in(wood).title}</b>
    <small>{meet_in(wood).level}</small>
  </button>
}
