// What the page says and shows about the remembered map.
import widgets/toasts

import ../state/session
import ./recall
import ./slot

const warning = "This browser can't remember your map. Its storage is full or switched off."

// Whether the map on the page is only standing in for the remembered one, and so is faded.
pub live is_standing_in = recall.standing == :coming and not session.has_work

task warn {
  run while slot.trouble is not none

  toasts.show(warning, kind: :warning, duration: 10s)
}

pub view Warning() {
  if slot.trouble is not none { <p class="unremembered">{warning}</p> }
}

pub view Holdup() {
  if recall.standing == :held_up {
    <div class="holdup" role="alert">
      <p>
        "Your last map couldn't be opened. Check your connection, and try again. The browser will "
        "remember no other map unless you cancel."
      </p>
      <div class="row">
        <button class="primary" on.click={recall.attempt()}>"Try again"</button>
        <button on.click={recall.cancel()}>"Cancel"</button>
      </div>
    </div>
  }
}
