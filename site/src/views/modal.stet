// The frames of the game's dialogs. The tabindex has a dialog take the focus when a notice is
// dismissed, in place of a button that the next Space would press.
import widgets/dialog { AlertDialog, Dialog }

pub view Modal(on.close, children: view(), ...dialog) {
  <Dialog tabindex="-1" on.close={on.close()} ...>children()</Dialog>
}

// A click outside doesn't close this one.
pub view AlertModal(on.close, children: view(), ...dialog) {
  <AlertDialog tabindex="-1" on.close={on.close()} ...>children()</AlertDialog>
}
