// Plays the flight that's on the screen: its wind, its passes and its ending. It draws nothing.
import ../play/checklist { checklist }
import ../play/game
import ../play/saved
import ../play/screens
import ../play/sound

pub view FlightSounds() {
  live steps = checklist(game.turn)
  live made = @steps.count(step => step.mark == :made)
  live missed = @steps.count(step => step.mark == :missed)
  live is_in_air = game.turn.phase == :flying
  live is_down = game.turn.phase == :down

  task wind {
    run while @is_in_air and screens.current == :playing and saved.has_sound

    loop {
      if Window.is_visible() { sound.blow(game.turn.flight.glider.speed()) }
      await sleep(100ms)
    }
  }

  task pass_made {
    restart on @made

    if saved.has_sound and @is_in_air and @made > 0 { sound.chime(@made - 1) }
  }

  task pass_missed {
    restart on @missed

    if saved.has_sound and @is_in_air and @missed > 0 { sound.groan() }
  }

  task ending {
    restart on @is_down

    if not saved.has_sound or not @is_down { return }
    if game.turn.flight.line() is none {
      sound.thud()
    } else if @missed > 0 {
      sound.groan()
    } else {
      sound.fanfare()
    }
  }
}
