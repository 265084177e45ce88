// What the player needs to know in the air.
import ../play/commentary { speed_words }
import ../play/game
import ../play/input
import ../rules/flight { landing_speed }

const top_speed = 14_000

pub view Gauges() {
  live glider = game.turn.flight.glider
  live speed = @glider.energy.speed

  <dl class="gauges panel">
    <div><dt>"Height"</dt><dd>"{max(@glider.height(), 0.0).to_fixed(0)} m"</dd></div>
    <div class="speed" class.slow={@speed <= landing_speed}>
      <dt>
        if @speed <= landing_speed { "Slow enough to land" } else { "Speed" }
      </dt>
      <dd>
        {speed_words(@speed)}
        <span class="dial">
          <span class="fill" style.width="{min(@speed * 100 / top_speed, 100)}%"></span>
          <span class="limit" style.left="{landing_speed * 100 / top_speed}%"></span>
        </span>
      </dd>
    </div>
  </dl>
}

pub view Coach() {
  if game.cue is some(cue) {
    <p class="cue" class.welcome={cue is :flare(_)}>{cue.words()}</p>
  }
}

// On a touch screen, one thumb steers and the other holds this.
pub view FlareButton() {
  // The button goes with the flight, and so may never hear the finger lift.
  task let_go_when_gone {
    on_exit(() => input.press_flare(false))
    await until false
  }

  <button
    class="flare"
    aria-pressed={input.is_flare_pressed}
    on.pointerdown={input.press_flare(true)}
    // Having this handler makes the button follow a pointer that slides off, and hear it lift.
    on.pointermove={}
    on.pointerup={input.press_flare(false)}
    on.pointercancel={input.press_flare(false)}
    // A thumb mustn't open a menu or move the focus. Stray clicks are left to play/taps.stet.
    on.contextmenu.prevent={}
    on.touchstart.prevent={}
  >
    "Flare"
  </button>
}

pub view Stick() {
  if input.drag is some(drag) {
    <div class="stick" style.left="{drag.start_x}px" style.top="{drag.start_y}px">
      <span
        style.left="{50.0 + input.controls.bank * 50.0}%"
        style.top="{50.0 - input.controls.pitch * 50.0}%"
      ></span>
    </div>
  }
}
