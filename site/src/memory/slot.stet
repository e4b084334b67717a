// The browser's one place for a remembered map, which all its tabs share, and whether this tab's
// map is the one that's there.
import storage

import ../files/saving { Snapshot, as_file }
import ../shelf/shelf
import ../state/session

// The file that's stored here is named for the moment at which its map was changed.
const key = "current"

pub type Trouble = read_failed | write_failed

// What went wrong the last time that this tab fetched or stored a map.
pub var trouble: Trouble? = none

// What the browser remembers, from whichever tab.
var contents: List<u8>? = none
live other_tabs = storage.watch(key, on.outside_change: look_again())

// This tab's map, as it was when there was last no need to store it.
var settled: Snapshot? = none

// Whether this tab has a change that's still to be stored.
pub live is_behind = session.has_work and @settled?.version != session.version

// Whether this tab has a map that the browser doesn't remember, which may be because another tab
// has replaced it.
pub live lacks_this_map = @is_behind or (session.has_work and @settled?.file != @contents)

pub type Fetched = found(File) | missing | failed

pub fn fetch() -> Fetched {
  answer = await Storage.get_file(key)
  @trouble = if answer is :failed(_) { :read_failed } else { none }
  match answer {
    :found(file) => :found(file)
    :missing => :missing
    :failed(_) => :failed
  }
}

pub fn store(take map: Snapshot, changed: Moment) {
  is_stored = await write(map.file, changed)
  @trouble = if is_stored { none } else { :write_failed }
  if is_stored { settle(map) } else { look_again() }
}

// Notes that a map needn't be stored.
pub fn settle(take map: Snapshot) {
  @settled = map
  look_again()
}

// Leaves a map that was changed later in another tab. One from the future doesn't count, since the
// clock must have been put back. Returns false if the browser refuses.
fn write(file: [u8], changed: Moment) -> Bool {
  claim before Storage.set_file(place, _) { not place.starts_with(shelf.prefix) }

  if await Storage.get_file(key) is :found(other)
      and Files.name(other).to_int() is some(other_changed)
      and changed.ms() < other_changed <= Clock.now().ms() {
    return true
  }

  await Storage.set_file(key, as_file("{changed.ms()}", file))
}

action look_again() {
  restart if running

  @contents = if await Storage.get_file(key) is :found(file) {
    await Files.read_bytes(file)
  } else {
    none
  }
}
