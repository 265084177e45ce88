// Everything that lies over the wood during play.
import icons { Icon }
import ../play/commentary { leaving_words }
import ../play/game
import ../play/screens
import ./gauges { Coach, FlareButton, Stick }
import ./help { Help }
import ./line_list { LineList }
import ./modal { Modal }
import ./prompt { Prompt }
import ./scores { Scoreboard, Standings }
import ./sound_switch { SoundSwitch }
import ./used_lines { UsedLines }
import ./wood_map { WoodMap }

pub view Overlay() {
  <div class="overlay">
    if game.mode is :contest(contest) { <Scoreboard contest={contest}/> }
    <div class="tools">
      // It goes first, so that the others don't move under a finger as it comes and goes.
      if screens.current == :playing and game.can_go_back_to_perch { <BackToThePerch/> }
      <button class="icon panel" aria-label="Pause" on.click={screens.pause()}>
        <Icon name={icons.pause}/>
      </button>
      <SoundSwitch/>
    </div>
    <LineList/>
    <WoodMap/>
    if screens.current != :standings { <Prompt/> }
    if game.is_player_flying {
      <Coach/>
      <FlareButton/>
    }
    if game.turn.is_players() { <Stick/> }
  </div>
  if screens.current == :paused { <Paused/> }
  if screens.current == :standings and game.mode is :contest(contest) {
    <Standings contest={contest}/>
  }
}

view BackToThePerch() {
  <button
    class="icon panel"
    aria-label="Back to the perch"
    title="Back to the perch (R)"
    on.click={game.go_back_to_perch()}
  >
    <Icon name={icons.rotate_ccw}/>
  </button>
}

view Paused() {
  <Modal aria-label="Paused" on.close={screens.resume()}>
    <div class="stack">
      <h2>"Paused"</h2>
      <Help/>
      <div class="row">
        <button class="primary" autofocus on.click={screens.resume()}>"Carry on"</button>
        <button on.click={screens.leave_play()}>{leaving_words(game.mode)}</button>
      </div>
      if game.mode is :contest(contest) { <UsedLines used={contest.used}/> }
    </div>
  </Modal>
}
