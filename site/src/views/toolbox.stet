// The controls that change the map.
import icons { Icon }

import ../river/rock { smallest_brush }
import ../state/commands
import ../state/hand { Tool }
import ../state/session

pub view Toolbox() {
  <section aria-label="Tools">
    <div class="segmented tools" role="group" aria-label="Tool">
      for tool in Tool.all {
        <button aria-pressed={tool == hand.tool} on.click={hand.pick(tool)}>
          match tool {
            :border => <Icon name={icons.pen_line}/>
            :rock => <Icon name={icons.mountain}/>
            :look => <Icon name={icons.hand}/>
            :eraser => <Icon name={icons.eraser}/>
          }
          {tool.label}
        </button>
      }
    </div>
    <p class="hint">
      if hand.tool.is_brush() and session.survey.is_finished() {
        "The survey is over. Slide back to an earlier year, where rock can change the river."
      } else {
        {hand.tool.hint}
      }
    </p>
    <div class="row">
      if hand.tool.is_brush() {
        <label class="brush-size">
          "Brush"
          <input
            type="range"
            min={smallest_brush}
            max="6000"
            step="500"
            value={hand.brush_radius}
            on.input={hand.set_brush_radius(value)}
          />
        </label>
      } else {
        <button on.click={commands.run(:surprise)}><Icon name={icons.dices}/>"Surprise me"</button>
      }
      <button
        class="icon ghost end"
        aria-label="Undo"
        data-tip="Undo"
        disabled={not session.history.can_undo()}
        on.click={commands.run(:undo)}
      >
        <Icon name={icons.undo_2}/>
      </button>
      <button
        class="icon ghost"
        aria-label="Redo"
        data-tip="Redo"
        disabled={not session.history.can_redo()}
        on.click={commands.run(:redo)}
      >
        <Icon name={icons.redo_2}/>
      </button>
    </div>
  </section>
}
