// Match My Glide. This file lays out the page.
import widgets/dialog
import widgets/toasts
import ./play/copier { BrowsersClipboard, Copier }
import ./play/keys
import ./play/luck { Dice, Luck }
import ./play/saved
import ./play/screens
import ./play/taps
import ./rules/flight { Flight }
import ./rules/recording { Recording }
import ./views/flight_sounds { FlightSounds }
import ./views/line_book { LineBook }
import ./views/menu { Menu }
import ./views/overlay { Overlay }
import ./views/sent_line { SentLine }
import ./views/stage { Stage }

with Luck = Dice {}, Copier = BrowsersClipboard {}

// The line books are kept among the browser's files. Nothing else is ever saved, so there's no
// other way to a trophy, and the books can't take its room or the contest's.
claim never uses Storage.set except [
  saved.award_trophy,
  saved.set_sound,
  saved.keep_contest,
  saved.forget_contest,
  Storage.set_file,
]

// Nobody steers more finely than anyone else.
claim never uses Flight.advance_exactly except [Flight.advance, Recording.replay]

view Page() {
  <main
    class="dark"
    tabindex="-1"
    on.mount={
      keys.listen()
      taps.listen()
    }
    on.keydown={keys.press(event)}
    on.keyup={keys.release(event)}
  >
    if screens.current == :stale {
      <p class="empty">"The game is reloading. If it doesn’t, reload the page to play on."</p>
    } else {
      <Game/>
    }
  </main>
}

view Game() {
  <Stage/>
  if screens.has_menu {
    <Menu/>
  } else {
    <Overlay/>
    <FlightSounds/>
  }
  if screens.current == :book { <LineBook/> }
  if screens.current is :link(feat) { <SentLine feat={feat}/> }
  <dialog.ConfirmDialog/>
  <toasts.ToastList/>
}
