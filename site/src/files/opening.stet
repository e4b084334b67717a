// Opens a file that's chosen, dropped or taken from the shelf, and offers Cancel if a map is slow.
import widgets/toasts

import ../memory/recall
import ./loading { cause_of, fault_in }
import ./map_file { Refusal }
import ./record { Record }

const patience = 1s

pub fn open_first(files: [File]) {
  if files.first() is some(file) { open(file) }
}

// A file that's plainly no map doesn't stop one that's being opened.
pub action open(file: File) {
  restart if running

  saved = await read(file) catch refusal { return refuse(fault_in(refusal)) }
  open_in_turn(saved)
}

fn read(file: File) -> Record {
  // What's dropped may be a whole film.
  start = await Files.read_bytes(Files.slice(file, 0, map_file.heading.size))
  if start != map_file.heading.bytes { fail Refusal.not_a_map }
  map_file.read(await Files.read_bytes(file) else fail Refusal.damaged)
}

// The remembered map goes first, so that Undo returns to it.
action open_in_turn(saved: Record) {
  restart if running

  await until not recall.is_under_way
  map = await loading.load(saved) catch failure { return refuse(cause_of(failure)) }
  loading.show(map, is_new_step: true)
}

task offer_cancel {
  run while open.running or open_in_turn.running or recall.is_under_way

  // The offer comes back if it's dismissed, since there's no other way to cancel.
  loop {
    await sleep(patience)
    if await toasts.show_with_button("Opening the map…", "Cancel", duration: 0s) { break }
  }

  open.stop()
  open_in_turn.stop()
  if recall.is_under_way { recall.cancel() }
}

fn refuse(reason: Str) {
  toasts.show("That couldn't be opened. {reason}", kind: :error, duration: 10s)
}
