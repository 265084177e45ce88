// The card at the foot of the screen, which says what has happened and offers what comes next.
import icons { Icon }
import ../play/commentary { Remark }
import ../play/game
import ../play/landing { Landing }
import ../play/screens
import ../play/shelf
import ./gauges { Gauges }
import ./help { Help }

live before = match game.mode {
  :contest(contest) => commentary.before_turn(game.turn, contest)
  :fly(feat, _) => commentary.before_study(feat)
  else => commentary.before_practice(game.turn)
}

live during = match game.mode {
  :watch(feat, _) => commentary.during_replay(feat)
  else => commentary.during_rival_turn(game.turn)
}

live after = match game.mode {
  :contest(contest) if game.verdict is some(verdict) => {
    commentary.after_turn(game.turn, verdict, contest)
  }
  :watch(feat, _) => commentary.after_replay(feat, game.turn.flight)
  else => commentary.after_practice(game.turn)
}

live next = match game.mode {
  :contest(contest) => commentary.next_words(contest)
  :watch(_, _) => commentary.leaving_words(game.mode)
  else => "Fly again"
}

pub view Prompt() {
  <footer>
    if game.is_settled {
      <Card remark={@after} next={@next}/>
    } else if not game.turn.is_players() {
      <Watching/>
    } else if game.turn.phase == :perched {
      <Card remark={@before} next="Leap"/>
    } else {
      <Gauges/>
    }
  </footer>
}

view Card(remark: Remark, next: Str) {
  <section class="prompt panel">
    <div id="remark">
      <h2>{remark.headline}</h2>
      <p>{remark.detail}</p>
    </div>
    <div class="choices">
      if game.landing_to_keep is some(landing) { <Keep landing={landing}/> }
      if game.line_to_rehearse is not none {
        <Choice on.press={game.rehearse()}>"Match this line"</Choice>
      }
      if game.mode is :watch(feat, origin) {
        <Choice on.press={screens.watch(feat, origin)}>"Watch again"</Choice>
      } else if game.mode is :fly(_, _) {
        <Choice on.press={screens.leave_play()}>{commentary.leaving_words(game.mode)}</Choice>
      }
      <button class="primary" aria-describedby="remark" autofocus on.click={screens.go_on()}>
        {next}
      </button>
    </div>
    if game.turn.phase == :perched { <div class="keys"><Help/></div> }
  </section>
}

// Any button on the card but the main one.
view Choice(on.press, children: view()) {
  <button
    on.click={on.press()}
    on.keydown.space.prevent={
      // The page would take this press for the main button, which drops the line.
      event.stop_propagation()
      on.press()
    }
  >
    children()
  </button>
}

view Keep(landing: Landing) {
  var is_kept = false

  <Choice on.press={@is_kept = await shelf.add_and_star(landing)}>
    if @is_kept { <Icon name={icons.star}/>"Kept" } else { "Keep this line" }
  </Choice>
}

view Watching() {
  <section class="watching panel">
    <p id="remark">{@during}</p>
    <button aria-describedby="remark" autofocus on.click={screens.go_on()}>"Skip"</button>
  </section>
}
