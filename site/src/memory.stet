// The one map that the browser remembers, which is the last that was changed in any tab.
import router
import storage
import widgets/toasts

import ./files/map_file
import ./files/opening
import ./files/saving { as_file }
import ./shelf/shelf
import ./state/session { Version }

// The file that's stored here is named for the moment at which its map was changed.
const key = "current"

// A map that keeps changing is stored this often.
const interval = 500ms

pub const warning = "This browser can't remember your map. Its storage is full or switched off."

// What this tab knows of the map that was remembered before it. That becomes replaceable once it
// has arrived, or is missing or unreadable, or Cancel has been pressed.
type Standing = unknown | awaited | replaceable

var standing = Standing.unknown

data Snapshot { version: Version, file: List<u8> }

// This tab's map, as it was when there was last no need to store it.
var settled: Snapshot? = none
var changed_at = Clock.now()

// What the browser remembers, from whichever tab.
var stored: List<u8>? = none
pub var has_failed = false

live is_behind = session.has_work and @settled?.version != session.version
live other_tabs = storage.watch(key, on.outside_change: look_again())

// Whether the map on the page is only standing in for the remembered one.
pub live is_coming_back = @standing == :awaited and recall.running and not session.has_work
live is_held_up = @standing == :awaited and not recall.running

task begin { recall() }

// Storage that couldn't be read may hold a map all the same.
task keep_looking {
  run while @standing == :unknown and @has_failed

  loop {
    await sleep(2s)
    recall()
  }
}

// If this ends in any way that says nothing against the map itself, the map is still awaited.
pub action recall() {
  skip if running

  answer = await Storage.get_file(key)
  @has_failed = answer is :failed(_)
  if answer is :missing { @standing = :replaceable }
  :found(file) = answer else return
  @standing = :awaited
  contents = await Files.read_bytes(file) else return
  saved = map_file.read(contents) catch refusal { return write_off(opening.fault_in(refusal)) }
  await opening.bring_back(saved, is_remembered: true) catch failure {
    if failure == :would_differ { write_off(opening.cause_of(failure)) }
    return
  }

  // Coming back to a map doesn't change it, so it mustn't replace what another tab has stored
  // since.
  @settled = snapshot()
  @standing = :replaceable
  look_again()
}

fn write_off(reason: Str) {
  @standing = :replaceable
  toasts.show("Your last map couldn't be opened. {reason}", kind: :error, duration: 10s)
}

pub fn cancel_recall() {
  recall.stop()
  @standing = :replaceable
}

fn snapshot() -> Snapshot {
  Snapshot { version: session.version, file: saving.map_bytes() }
}

task follow_changes {
  run while session.has_work
  restart on session.version

  @changed_at = Clock.now()
  catch_up()
}

action catch_up() {
  skip if running

  await until @standing == :replaceable
  while @is_behind {
    latest = snapshot()
    @has_failed = not await store(latest.file, @changed_at)
    if not @has_failed { @settled = latest }
    look_again()
    await sleep(interval)
  }
}

// Leaves a map that was changed later in another tab. One from the future doesn't count, since the
// clock must have been put back. Returns false if the browser refuses.
fn store(file: [u8], changed: Moment) -> Bool {
  claim before Storage.set_file(place, _) { not place.starts_with(shelf.prefix) }

  if await Storage.get_file(key) is :found(other)
      and Files.name(other).to_int() is some(other_changed)
      and changed.ms() < other_changed <= Clock.now().ms() {
    return true
  }

  await Storage.set_file(key, as_file("{changed.ms()}", file))
}

action look_again() {
  restart if running

  @stored = if await Storage.get_file(key) is :found(file) {
    await Files.read_bytes(file)
  } else {
    none
  }
}

task guard_work {
  run while @is_behind or (session.has_work and @settled?.file != @stored)

  await router.ask_before_leaving("Leave, and lose this map?")
}

task warn {
  run while @has_failed

  toasts.show(warning, kind: :warning, duration: 10s)
}

pub view Holdup() {
  if @is_held_up {
    <div class="holdup" role="alert">
      <p>
        "Your last map couldn't be opened. Check your connection, and try again. The browser will "
        "remember no other map unless you cancel."
      </p>
      <div class="row">
        <button class="primary" on.click={recall()}>"Try again"</button>
        <button on.click={cancel_recall()}>"Cancel"</button>
      </div>
    </div>
  }
}
