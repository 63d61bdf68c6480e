// The bar under the map, which says what's going on and ends the turn.
import icons { Icon }
import ../playback
import ../session
import ./advice { advice, commentary }

pub view Controls() {
  <div class="controls">
    <p class="advice" role="status" class.problem={session.refusal is not none}>
      if playback.step is some(step) {
        {commentary(step.job)}
      } else if session.refusal is some(refusal) {
        {refusal.message}
      } else {
        {advice(session.game)}
      }
    </p>
    <button disabled={not session.can_undo} on.click={session.take_back()}>
      <Icon name={icons.undo_2}/>"Undo"
    </button>
    <button
      class="primary run"
      disabled={session.game.is_over() and not playback.is_playing}
      on.click={session.run_or_skip()}
    >
      if playback.is_playing {
        <Icon name={icons.fast_forward}/>"Skip to morning"
      } else {
        <Icon name={icons.play}/>"Run the engine"
      }
    </button>
  </div>
}
