// What each of the game's dialogs is drawn in.
import widgets/dialog
import ../double_click

// A click in a dialog may close it, and leave the map or another button under the pointer. A
// dialog keeps its presses from the page round it, so it has to note them itself, as the page does.
pub view Modal(label: Str, on.close, children: view()) {
  <dialog.Dialog
    aria-label={label}
    on.close={on.close()}
    on.pointerdown={double_click.note_press_for_buttons(event)}
    on.click={double_click.guard_against_second_half(event)}
  >
    children()
  </dialog.Dialog>
}
