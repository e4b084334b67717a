// Opens a map's file, while the page goes on answering.
import browser
import widgets/toasts

import ./hand
import ./map
import ./map_file { Refusal }
import ./memory
import ./poster/lettering { Lettering }
import ./poster/sheet
import ./record { Record }
import ./replay { Failure }
import ./session

const patience = 1s

var is_recalling = false

// Whether the map on the page is only standing in for the remembered one.
pub live is_coming_back = bring_back.running and @is_recalling and not session.has_work

pub fn open_first(files: [File]) {
  if files.first() is some(file) { open(file) }
}

// A file that's plainly no map doesn't stop one that's being opened.
pub action open(file: File, is_remembered: Bool = false) {
  restart if running

  saved = await read(file) catch refusal { return refuse(fault_in(refusal), is_remembered) }
  bring_back(saved, is_remembered)
}

fn read(file: File) -> Record {
  // What's dropped may be a whole film.
  start = await Files.read_bytes(Files.slice(file, 0, map_file.heading.size))
  if start != map_file.heading.bytes { fail Refusal.not_a_map }
  map_file.read(await Files.read_bytes(file) else fail Refusal.damaged)
}

action bring_back(saved: Record, is_remembered: Bool) {
  restart if running

  @is_recalling = is_remembered

  // The names' places follow from every year, so they're worked out as the years come in.
  var lettering = Lettering()
  pen = sheet.pen_for(document.create_element("canvas"), 1.0)
  survey = await replay.bring_back(saved, so_far => {
    _ = lettering.places(pen, so_far, saved.look)
  }) catch failure {
    return refuse(cause_of(failure), is_remembered)
  }

  // Anything that was made while the remembered map was on its way is left for Undo to bring back.
  is_first = @is_coming_back
  hand.abandon()
  map.hand_over(lettering)
  session.open(survey, saved.look, is_new_step: not is_first)
  if is_first { memory.note_recalled() }
}

task offer_cancel {
  run while open.running or bring_back.running

  // The offer comes back if it's dismissed, since there's no other way to cancel.
  loop {
    await sleep(patience)
    if await toasts.show_with_button("Opening the map…", "Cancel", duration: 0s) { break }
  }

  open.stop()
  bring_back.stop()
}

fn refuse(reason: Str, is_remembered: Bool) {
  subject = if is_remembered { "Your last map" } else { "That" }
  toasts.show("{subject} couldn't be opened. {reason}", kind: :error, duration: 10s)
}

table fault_in(refusal: Refusal) -> Str {
  :not_a_map => "It isn't a map's file."
  :damaged   => "The map is damaged, or part of it is missing."
}

table cause_of(failure: Failure) -> Str {
  :would_differ => "The map wouldn't come back exactly as it was saved."
  :no_worker    => "Part of this page didn't load. Check your connection, and try again."
}
