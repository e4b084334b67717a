import widgets/shortcuts
import widgets/toasts
import widgets/tooltips

import ./commands
import ./dressing { Dressing }
import ./findings
import ./map
import ./timeline { Timeline }
import ./toolbox { Toolbox }

view Page() {
  var keys = shortcuts.Listener()

  <main
    class="light"
    on.keydown={if @keys.press(event, commands.all) is some(action) { commands.run(action) }}
  >
    <header>
      <h1>"Let the Line Meander"</h1>
      <p>
        "Draw a border between two countries. It becomes a river, and the river won't stay put."
      </p>
    </header>
    <div class="desk"><map.Map/></div>
    <div class="controls">
      <Toolbox/>
      <Timeline/>
      <findings.Stranded/>
      <findings.Lakes/>
      <Dressing/>
    </div>
    <toasts.ToastList/>
    <tooltips.Tooltips/>
  </main>
}
