// A fake terminal and disk, for a test that says `with machine`. It can call main itself, and plan
// its keys and signals in advance. Time is simulated, so waiting takes no time.
import sockets { FakeSignals }
import system { FakeDisk, FakeEnv, FakeLog, FakeStdin, FakeStdout, Stdout }
import tasks
import unix { FakeTerminal }

with Env = FakeEnv { vars: Map(), arguments: ["set"] },
  Fs, Disk, FileInfo, FileControl = FakeDisk.new(),
  Log = FakeLog.new(),
  Signals = FakeSignals.new(),
  Stdin = FakeStdin { input: [], stays_open: true },
  Stdout, Console = FakeStdout.new(),
  Terminal = FakeTerminal.new()

// A terminal that stops taking output. Between these times, it takes half of each write if `tears`,
// and otherwise none.
pub type Stall { from: MonotonicTime, until: MonotonicTime, tears: Bool }

pub fn Stall.new(from: Duration, until: Duration, tears: Bool) -> Stall {
  Stall { from: Clock.monotonic() + from, until: Clock.monotonic() + until, tears }
}

fn Stall.is_on(self) -> Bool { @from <= Clock.monotonic() < @until }

pub Stall is Stdout {
  forward flush

  // The whole program would stop here, and a signal would be the end of it.
  fn write(self, data: [u8]) {
    expect not @is_on() or Fs.files.has("set/unsaved-1.json")
    Stdout.write(data)
  }

  fn write_unbuffered(self, data: [u8], more_ms: Int) -> Stdout.write_unbuffered {
    if not @is_on() { return Stdout.write_unbuffered(data, more_ms) }

    taken = if @tears { data.size / 2 } else { 0 }
    Stdout.write(data[..taken])
    if tasks.sleep(@until - Clock.monotonic()) is not :woke {
      if taken == 0 { return :canceled }
      _ = tasks.uncanceled(forever, () => tasks.sleep(Duration.from_ms(more_ms)))
      return :torn(taken)
    }

    Stdout.write(data[taken..])
    :done
  }
}
