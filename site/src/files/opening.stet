// Opens a map's file, while the page goes on answering.
import widgets/toasts

import ../memory
import ../poster/lettering { Lettering }
import ../state/hand
import ../state/session
import ../state/shown_names
import ./map_file { Refusal }
import ./record { Record }
import ./replay { Failure }

const patience = 1s

pub fn open_first(files: [File]) {
  if files.first() is some(file) { open(file) }
}

// A file that's plainly no map doesn't stop one that's being opened.
pub action open(file: File) {
  restart if running

  saved = await read(file) catch refusal { return refuse(fault_in(refusal)) }
  open_in_turn(saved)
}

fn read(file: File) -> Record {
  // What's dropped may be a whole film.
  start = await Files.read_bytes(Files.slice(file, 0, map_file.heading.size))
  if start != map_file.heading.bytes { fail Refusal.not_a_map }
  map_file.read(await Files.read_bytes(file) else fail Refusal.damaged)
}

// The remembered map goes first, so that Undo returns to it.
action open_in_turn(saved: Record) {
  restart if running

  await until not memory.recall.running
  await bring_back(saved) catch failure { refuse(cause_of(failure)) }
}

// Plays a map's years again, and puts it on the page.
pub fn bring_back(saved: Record, is_remembered: Bool = false) {
  // The names' places follow from every year, so they're worked out as the years come in.
  var lettering = Lettering()
  survey = await replay.bring_back(saved, so_far => {
    _ = lettering.places(so_far, saved.look, () => true)
  })

  hand.abandon()

  // Anything that was made while the remembered map was on its way is left for Undo to bring back.
  session.open(survey, saved.look, is_new_step: session.has_work or not is_remembered)
  shown_names.take_over(lettering)
}

task offer_cancel {
  run while open.running or open_in_turn.running or memory.recall.running

  // The offer comes back if it's dismissed, since there's no other way to cancel.
  loop {
    await sleep(patience)
    if await toasts.show_with_button("Opening the map…", "Cancel", duration: 0s) { break }
  }

  open.stop()
  open_in_turn.stop()
  if memory.recall.running { memory.cancel_recall() }
}

fn refuse(reason: Str) {
  toasts.show("That couldn't be opened. {reason}", kind: :error, duration: 10s)
}

pub table fault_in(refusal: Refusal) -> Str {
  :not_a_map => "It isn't a map's file."
  :damaged   => "The map is damaged, or part of it is missing."
}

pub table cause_of(failure: Failure) -> Str {
  :would_differ => "The map wouldn't come back exactly as it was saved."
  :no_worker    => "Part of this page didn't load. Check your connection, and try again."
}
