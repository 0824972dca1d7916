// Stands between the interface and a terminal that may stop taking output, as a frozen window does.
// An ordinary write would then hold up the whole program, even after a signal.
import screen_io { ScreenIo }
import system { Stdout }
import tasks
import unix { InputMode, Terminal }

// Output that the terminal hasn't taken yet.
pub data Backlog { bytes: List<u8> = [] }

pub shared port Unsent = Backlog { add, take_all }

fn Backlog.add(edit self, data: [u8]) { @bytes.extend(data) }

fn Backlog.take_all(edit self) -> List<u8> { replace(edit @bytes, []) }

// A frozen terminal holds up the whole program here, so any work has to be safe first.
pub fn write_backlog() {
  Stdout.write(Unsent.take_all())
  _ = Stdout.flush()
}

// Only waits for the terminal where a signal can interrupt it, and keeps the rest in the backlog.
pub data Output {}

pub Output is Stdout {
  fn write(self, data: [u8]) { Unsent.add(data) }

  fn flush(self) -> Stdout.flush { :done }

  fn write_unbuffered(self, data: [u8], _more_ms: Int) -> Stdout.write_unbuffered {
    bytes = concat([Unsent.take_all(), data])
    match Stdout.write_unbuffered(bytes, 0) {
      :done => {}
      :failed(reason) => return :failed(reason)
      :torn(count) => Unsent.add(bytes[count..])
      :canceled | :timed_out | :malformed => Unsent.add(bytes)
    }

    :done
  }
}

// At Ctrl-Z the shell's screen has to be back before the program stops.
pub data Modes {}

pub Modes is Terminal {
  forward is_terminal, size, set_exit_sequence, redirect_output, restore_output

  fn set_input_mode(self, mode: InputMode) -> Terminal.set_input_mode {
    if mode is :stopped { write_backlog() }
    Terminal.set_input_mode(mode)
  }
}

// How long the interface has waited for keys, in all. It only does that once the terminal has taken
// the last frame and no key is left to read, so keys that were typed ahead add nothing.
pub data IdleClock { waited: Duration = 0s }

pub shared port Idle = IdleClock { add, time }

fn IdleClock.add(edit self, wait: Duration) { @waited += wait }

pub fn IdleClock.time(self) -> Duration { @waited }

pub data Display {}

pub Display is ScreenIo {
  forward size, palette, is_full_screen, hold, release, draw, write, wait_for_resize

  fn read(self, max_bytes: Size) -> ScreenIo.read {
    started = Clock.monotonic()
    answer = ScreenIo.read(max_bytes)
    Idle.add(Clock.monotonic() - started)
    answer
  }

  // Stopping can't be interrupted, so it first waits for the terminal to take some output.
  fn suspend(self) -> ScreenIo.suspend {
    _ = Stdout.write_unbuffered("", 0)
    if tasks.is_canceled() { :canceled } else { ScreenIo.suspend() }
  }
}
