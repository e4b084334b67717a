// Long work is done in turns, so that the page goes on answering.
//
// Each piece of such work has a `catch_up`, which is given a turn. It works while that has time,
// and returns whether it's done. The next call goes on from there.

const length = 50ms

pub type Turn { began: MonotonicTime? }

// For work that's known to be short, or that holds up no page.
pub fn Turn.endless() -> Turn { Turn { began: none } }

pub spec fn Turn.is_endless(self) -> Bool { @began is none }

pub fn Turn.has_time(self) -> Bool {
  began = @began else return true
  Clock.monotonic() - began < length
}

// Between two turns, the browser takes input and shows what there is.
pub fn take_turns(catch_up: fn(Turn) -> Bool) {
  while not catch_up(Turn { began: Clock.monotonic() }) { await sleep(1ms) }
}
