// What each of the game's dialogs is drawn in.
import widgets/dialog
import ../double_click

// A click in a dialog may close it, and leave the map or another button under the pointer.
pub view Modal(label: Str, on.close, children: view()) {
  <dialog.Dialog
    aria-label={label}
    on.close={on.close()}
    on.pointerdown={double_click.note_press(event)}
    on.click={double_click.begin(event)}
  >
    children()
  </dialog.Dialog>
}
