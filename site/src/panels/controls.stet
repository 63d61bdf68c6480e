// The bar under the map, which says what's going on and ends the turn.
import icons { Icon }
import ../double_click
import ../playback
import ../session
import ./advice { advice, commentary, describe_forecast }

// The second half of a double click may skip a run, but never starts one.
fn click_run(event: PointerEvent) {
  if playback.is_playing or not double_click.button_should_ignore(event) { session.run_or_skip() }
  double_click.guard_against_second_half(event)
}

pub view Controls(on.read_report) {
  <div class="controls">
    <p class="advice" role="status" class.problem={session.refusal is not none}>
      if playback.step is some(step) {
        {commentary(step.job)}
      } else if session.refusal is some(refusal) {
        <span>{refusal.message}</span>
        // An order may have been carried out in part, which changes the run.
        if not session.game.is_over() {
          " " <span class="forecast">{describe_forecast(session.game, session.todays_run)}</span>
        }
      } else {
        {advice(session.game, session.todays_run)}
      }
    </p>
    <button
      disabled={not session.can_undo}
      on.click={if not double_click.button_should_ignore(event) { session.take_back() }}
    >
      <Icon name={icons.undo_2}/>"Undo"
    </button>
    if session.shown.is_over() {
      <button class="primary run" on.click={on.read_report()}>"Read the report"</button>
    } else {
      <button class="primary run" on.click={click_run(event)}>
        if playback.is_playing {
          <Icon name={icons.fast_forward}/>"Skip to morning"
        } else {
          <Icon name={icons.play}/>"Run the engine"
        }
      </button>
    }
  </div>
}
