// Long work is done in turns, so that the page goes on answering.

const length = 50ms

pub type Turn { began: MonotonicTime }

pub fn Turn.new() -> Turn { Turn { began: Clock.monotonic() } }

pub fn Turn.has_time(self) -> Bool { Clock.monotonic() - @began < length }

// Lets the browser take input and show what there is.
pub fn give_way() { await sleep(1ms) }
