// The controls that change the map.
import icons { Icon }

import ./commands
import ./session

pub view Toolbox() {
  <section aria-label="Tools">
    <p class="hint">"Drag across the map. The river will flow the way that you draw."</p>
    <div class="row">
      <button on.click={commands.run(:surprise)}><Icon name={icons.dices}/>"Surprise me"</button>
      <button
        class="icon ghost end"
        aria-label="Undo"
        data-tip="Undo"
        disabled={not session.history.can_undo()}
        on.click={commands.run(:undo)}
      >
        <Icon name={icons.undo_2}/>
      </button>
      <button
        class="icon ghost"
        aria-label="Redo"
        data-tip="Redo"
        disabled={not session.history.can_redo()}
        on.click={commands.run(:redo)}
      >
        <Icon name={icons.redo_2}/>
      </button>
    </div>
  </section>
}
