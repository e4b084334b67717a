import ./map
import ./timeline { Timeline }

view Page() {
  <main class="light">
    <header>
      <h1>"Let the Line Meander"</h1>
      <p>
        "Draw a border between two countries. It becomes a river, and the river won't stay put."
      </p>
    </header>
    <div class="desk"><map.Map/></div>
    <div class="controls">
      <Timeline/>
    </div>
  </main>
}
