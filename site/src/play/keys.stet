// What each key does. A steering key works for as long as it's held, and a command once for each
// press.
import browser
import ./game
import ./input
import ./screens

type Command = go_on | pause | go_back_to_perch

fn command_of(code: Str, key: Str) -> Command? {
  match (code, letter_of(code, key)) {
    ("Space", _) => :go_on
    _ if input.steering_of(code) is not none => none
    ("Escape", _) | (_, "P") => :pause
    (_, "R") => :go_back_to_perch
    else => none
  }
}

// What a key types, as a capital. In another alphabet, it's QWERTY's letter in the same place.
fn letter_of(code: Str, key: Str) -> Text {
  for typed in key.chars {
    if is_of_another_alphabet(typed) { return code.strip_prefix("Key") else "" }
  }

  key.upper_ascii()
}

// Unicode's other alphabets start with Greek. The gaps are more Latin letters, and punctuation.
fn is_of_another_alphabet(typed: Char) -> Bool {
  typed >= '\u{370}' and typed is not '\u{1e00}'..='\u{1eff}' | '\u{2000}'..='\u{2bff}'
}

expect is_of_another_alphabet('к') and is_of_another_alphabet('ㄱ')
expect not ['r', ';', 'ı', 'ẞ', '’'].any(is_of_another_alphabet)

// This hears a key before the page, a button or a dialog does.
pub fn listen() {
  document.on_keydown(event => drop_repeated_command(event), capture: true)
}

// A held key counts once. Otherwise a press that began as a leap would become a flare, and one that
// opened a dialog would go on to close it. The menu is left out, where Space may be scrolling.
fn drop_repeated_command(event: KeyboardEvent) {
  if event.repeat and screens.current != :menu and command_of(event.code, event.key) is not none {
    event.prevent_default()
    event.stop_propagation()
  }
}

pub fn press(event: KeyEvent) {
  if event.ctrl or event.meta or event.alt or screens.current != :playing { return }
  match command_of(event.code, event.key) {
    // In the air, Space flares instead.
    some(:go_on) if not game.is_player_flying => screens.go_on()
    some(:pause) => screens.pause()
    some(:go_back_to_perch) => game.go_back_to_perch()
    _ if input.steering_of(event.code) is not none => input.hold_key(event)
    else => return
  }

  event.prevent_default()
}

pub fn release(event: KeyEvent) {
  input.release_key(event.code)

  // Some browsers click the focused button when the space bar comes up.
  if event.code == "Space" and screens.current == :playing { event.prevent_default() }
}
