// A proposal appears by itself, so keys that were meant for the search could answer it unseen. They
// only count after a delay, which is measured by a clock that only runs while the program is idle.
import screen_io { ScreenIo }

// How long a proposal is on the screen, with no key waiting, before Enter and Esc answer it.
const time_to_see = 200ms

pub type AnswerDelay { idle_at_start: Duration }

pub fn AnswerDelay.start() -> AnswerDelay { AnswerDelay { idle_at_start: Idle.time() } }

pub fn AnswerDelay.is_over(self) -> Bool { Idle.time() - @idle_at_start >= time_to_see }

// How long the interface has waited for keys, in all. It only does that once the terminal has taken
// the last frame and no key is left to read, so keys that were typed ahead add nothing.
pub data IdleClock { waited: Duration = 0s }

pub shared port Idle = IdleClock { add, time }

fn IdleClock.add(edit self, wait: Duration) { @waited += wait }

fn IdleClock.time(self) -> Duration { @waited }

// Wraps the screen, and adds each wait for keys to the idle clock.
pub data TimedReads {}

pub TimedReads is ScreenIo {
  forward size, palette, is_full_screen, hold, release, draw, write, wait_for_resize, suspend

  fn read(self, max_bytes: Size) -> ScreenIo.read {
    started = Clock.monotonic()
    answer = ScreenIo.read(max_bytes)
    Idle.add(Clock.monotonic() - started)
    answer
  }
}
