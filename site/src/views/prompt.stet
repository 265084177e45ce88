// The card at the foot of the screen, which says what has happened and offers what comes next.
import ../play/commentary { Remark, after_practice, before_practice }
import ../play/game
import ./gauges { Gauges }
import ./help { Help }

pub view Prompt() {
  <footer>
    if game.is_settled {
      <Card remark={after_practice(game.turn)} next="Fly again"/>
    } else if game.turn.phase == :perched {
      <Card remark={before_practice(game.turn)} next="Leap"/>
    } else {
      <Gauges/>
    }
  </footer>
}

view Card(remark: Remark, next: Str) {
  <section class="prompt panel">
    <div role="status">
      <h2>{remark.headline}</h2>
      <p>{remark.detail}</p>
    </div>
    <div class="choices">
      if game.line_to_rehearse is not none {
        <button on.click={game.rehearse()}>"Match this line"</button>
      }
      <button class="primary" autofocus on.click={game.go_on()}>{next}</button>
    </div>
    if game.turn.phase == :perched and game.turn.is_players() { <div class="keys"><Help/></div> }
  </section>
}
