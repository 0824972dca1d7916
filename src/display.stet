// Stands between the interface and a terminal that may stop taking output, as a frozen window does.
// An ordinary write would then hold up the whole program, even after a signal.
import screen_io { ScreenIo }
import system { Stdout }
import tasks
import unix { InputMode, Terminal }

// Output that the terminal hasn't taken yet.
pub data Backlog { bytes: List<u8> = [] }

pub shared port Unsent = Backlog { add, take_all }

fn Backlog.add(edit self, data: [u8]) { @bytes.extend(data) }

fn Backlog.take_all(edit self) -> List<u8> { replace(edit @bytes, []) }

// A frozen terminal holds up the whole program here, so any work has to be safe first.
pub fn write_backlog() {
  Stdout.write(Unsent.take_all())
  _ = Stdout.flush()
}

// Only waits for the terminal where a signal can interrupt it, and keeps the rest in the backlog.
pub data InterruptibleOutput {}

pub InterruptibleOutput is Stdout {
  fn write(self, data: [u8]) { Unsent.add(data) }

  fn flush(self) -> Stdout.flush { :done }

  fn write_unbuffered(self, data: [u8], _more_ms: Int) -> Stdout.write_unbuffered {
    bytes = concat([Unsent.take_all(), data])
    match Stdout.write_unbuffered(bytes, 0) {
      :done => {}
      :failed(reason) => return :failed(reason)
      :torn(count) => Unsent.add(bytes[count..])
      :canceled | :timed_out | :malformed => Unsent.add(bytes)
    }

    :done
  }
}

// Writes the backlog at Ctrl-Z, since the shell's screen has to be back before the program stops.
pub data FlushBeforeSuspend {}

pub FlushBeforeSuspend is Terminal {
  forward is_terminal, size, set_exit_sequence, redirect_output, restore_output

  fn set_input_mode(self, mode: InputMode) -> Terminal.set_input_mode {
    if mode is :stopped { write_backlog() }
    Terminal.set_input_mode(mode)
  }
}

// Stopping at Ctrl-Z can't be interrupted, so this first makes sure that the terminal is taking
// output, by a wait that can be.
pub data InterruptibleSuspend {}

pub InterruptibleSuspend is ScreenIo {
  forward size, palette, is_full_screen, hold, release, draw, write, read, wait_for_resize

  fn suspend(self) -> ScreenIo.suspend {
    _ = Stdout.write_unbuffered("", 0)
    if tasks.is_canceled() { :canceled } else { ScreenIo.suspend() }
  }
}
