// The controls that move through the years.
import icons { Icon }

import ../river/era { first_year, last_year }
import ../state/session { Pace }

// Whether the slider is being dragged.
pub var is_held = false

pub view Timeline() {
  <section class="timeline" aria-label="Time">
    <div class="row">
      <p class="year">"Spring of "<b>{session.survey.year}</b></p>
      <button class="primary end" on.click={session.play_or_pause()}>
        if session.is_playing {
          <Icon name={icons.pause}/>"Pause"
        } else if session.survey.is_finished() {
          <Icon name={icons.rotate_ccw}/>"Replay"
        } else {
          <Icon name={icons.play}/>"Play"
        }
      </button>
    </div>
    <input
      type="range"
      aria-label="Year"
      min={first_year}
      max={last_year}
      value={session.survey.year}
      on.pointerdown={@is_held = true}
      on.pointerup={@is_held = false}
      on.pointercancel={@is_held = false}
      on.blur={@is_held = false}
      on.input={session.wind_to(value)}
    />
    <div class="segmented" role="group" aria-label="Pace">
      for pace in Pace.all {
        <button aria-pressed={pace == session.pace} on.click={session.set_pace(pace)}>
          {pace.label}
        </button>
      }
    </div>
  </section>
}
