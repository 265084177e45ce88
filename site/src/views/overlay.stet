// Everything that lies over the wood during play.
import icons { Icon }
import widgets/dialog
import ../play/game
import ./gauges { Coach, FlareButton, Stick }
import ./help { Help }
import ./line_list { LineList }
import ./prompt { Prompt }

pub view Overlay() {
  <div class="overlay">
    <div class="tools">
      <button class="icon panel" aria-label="Pause" on.click={game.pause()}>
        <Icon name={icons.pause}/>
      </button>
    </div>
    <LineList/>
    <Prompt/>
    if game.is_player_flying {
      <Coach/>
      <FlareButton/>
    }
    if game.turn.is_players() { <Stick/> }
  </div>
  if game.is_paused { <Paused/> }
}

view Paused() {
  <dialog.Dialog aria-label="Paused" on.close={game.resume()}>
    <div class="stack">
      <h2>"Paused"</h2>
      <Help/>
      <div class="row">
        <button class="primary" autofocus on.click={game.resume()}>"Carry on"</button>
      </div>
    </div>
  </dialog.Dialog>
}
