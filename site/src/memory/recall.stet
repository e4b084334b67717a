// Brings back the map that was remembered when this tab loaded, and says where that map stands.
import widgets/toasts

import ../files/loading
import ../files/map_file
import ../files/saving
import ../state/session
import ./slot

pub type Standing =
  // Storage is being asked whether there's such a map.
  | sought
  // Storage couldn't be read, and may hold a map all the same.
  | out_of_reach
  // There is one, and it's being loaded.
  | coming
  // There is one, and something kept it from loading. It waits for Try again or Cancel.
  | held_up
  // It has arrived, or is missing or unreadable, or Cancel has been pressed. Only now may this tab
  // store a map in its place, and the standing never changes again.
  | replaceable

pub var standing = Standing.sought
pub live is_under_way = @standing is :sought | :coming

task keep_looking {
  while @standing is :sought | :out_of_reach {
    attempt()
    await sleep(2s)
  }
}

pub action attempt() {
  skip if running

  @standing = if @standing == :held_up { :coming } else { :sought }

  // If this ends in any way that says nothing against the map, even a panic, it isn't given up.
  on_exit(() => @standing = once_stopped(@standing))
  match await slot.fetch() {
    :found(file) => {
      @standing = :coming
      await bring_back(file)
    }
    :missing => @standing = :replaceable
    :failed => {}
  }
}

table once_stopped(standing: Standing) -> Standing {
  :sought or :out_of_reach => :out_of_reach
  :coming or :held_up      => :held_up
  :replaceable             => :replaceable
}

fn bring_back(file: File) {
  contents = await Files.read_bytes(file) else return
  saved = map_file.read(contents) catch refusal { return write_off(loading.fault_in(refusal)) }
  map = await loading.load(saved) catch failure {
    if failure == :would_differ { write_off(loading.cause_of(failure)) }
    return
  }

  // Anything that was made while the map was on its way is left for Undo to bring back.
  loading.show(map, is_new_step: session.has_work)

  // Coming back to a map doesn't change it, so it mustn't replace what another tab has stored
  // since.
  slot.settle(saving.snapshot())
  @standing = :replaceable
}

fn write_off(reason: Str) {
  @standing = :replaceable
  toasts.show("Your last map couldn't be opened. {reason}", kind: :error, duration: 10s)
}

pub fn cancel() {
  attempt.stop()
  @standing = :replaceable
}
