// Shows the engine's day, a step at a time. The day has already happened, so stopping the show
// early loses nothing.
import ./rules/game { Game, Job, Step }

pub var step: Step? = none

// The game from which the latest run set out.
pub var start: Game? = none

// How far through that step the show is, from 0 to 1.
pub var progress = 0.0

pub live is_playing = @step is not none

table milliseconds_for(job: Job) -> F64 {
  :loading(_)   => 380.0
  :unloading(_) => 800.0
  else          => 250.0
}

pub action play(morning: Game, steps: List<Step>) {
  restart if running

  if Window.matches_media("(prefers-reduced-motion: reduce)") { return }
  @start = morning
  @progress = 0.0
  @step = steps.first()
  var last_frame = await Window.next_frame()
  for next in steps {
    @step = next
    while @progress < 1.0 {
      now = await Window.next_frame()

      // A hidden tab gets no frames, so a long gap counts as a short one.
      @progress += min(now - last_frame, 100.0) / milliseconds_for(next.job)
      last_frame = now
    }

    @progress -= 1.0
  }

  @step = none
}

pub fn stop() {
  play.stop()
  @step = none
}
