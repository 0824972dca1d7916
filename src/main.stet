// spines FOLDER
//
// Plans a boxed set whose spines form one picture.
import cli
import io
import screen_io { ScreenIo }
import sockets
import system { Stdout }
import terminal
import unix { Terminal }
import extra/term_ui as ui
import ./answer_delay { Idle, IdleClock, TimedReads }
import ./app { App }
import ./display { Backlog, Unsent }
import ./files
import ./rescue
import ./view

// Plans a boxed set whose spines form one picture. FOLDER holds its plan.json, or will once you
// save.
data Options { folder: cli.File }

Options is cli.Cli { folder as "FOLDER" }

// No other code writes, renames or removes a file.
claim never uses files except [files.read, files.save, rescue.save]

// How long the program has to finish after a signal such as SIGTERM.
const time_to_stop = 5s

// Takes over the terminal, runs the view until it ends, and then puts the terminal back.
fn run_on_screen(edit app: App, folder: Path) -> ui.Ending {
  var rescued: rescue.Outcome? = none
  (ending, received) = terminal.full_screen(time_to_stop, screen => with Unsent = Backlog {} {
    // These wrappers keep a frozen terminal from holding up a signal. A wrapper passes its calls on
    // to the provider before it, which is why ScreenIo gets the real screen and then one more.
    how = with Terminal = display.FlushBeforeSuspend {},
        Stdout = display.InterruptibleOutput {},
        ScreenIo = screen.io(),
        ScreenIo = display.InterruptibleSuspend {} {
      run_view(edit app, folder)
    }

    // This comes first, since a terminal that isn't taking output can't be put back.
    if how is :interrupted and app.has_unsaved_changes() { rescued = rescue.keep(folder, app.plan) }
    display.write_backlog()
    how
  })

  // If a signal stopped the program, it exits by that signal once main has returned.
  if received is some(signal) { Signals.exit_with_signal(signal) }
  if rescued is some(outcome) { outcome.announce(app.plan) }
  ending
}

// Handles keys until the designer quits or is interrupted, and keeps the idle clock meanwhile.
fn run_view(edit app: App, folder: Path) -> ui.Ending {
  with Idle = IdleClock {}, ScreenIo = TimedReads {} {
    ui.run(edit app, (edit draft, edit provider) => with ui.View = edit provider {
      view.show(edit draft, folder)
    })
  }
}

fn main() -> u8 {
  options = cli.read<Options>("spines") catch e { return cli.report(e) }
  folder = options.folder.path()
  saved = files.read_plan(folder) catch e {
    return io.report(1, "spines: can't read plan.json: {e}")
  }

  artwork = files.read_artwork(folder) catch e {
    return io.report(1, "spines: can't read picture.ppm: {e}")
  }

  var app = App.new(saved)
  app.artwork = artwork.map(colors => Frozen.of(colors))
  app.has_stale_reports = files.has_stale_reports(folder, app.plan)
  app.notice = rescue.notice_at_start(folder)

  // The screen still gets these signals. Once it has closed, one would cut a rescue's announcement
  // short.
  ending = sockets.ignore_signals(
    rescue.requests_to_stop,
    () => run_on_screen(edit app, folder),
  ) catch e {
    return io.report(1, "spines: can't use the terminal: {e}")
  }

  match ending {
    :quit => 0
    :interrupted => 130  // as a shell reports Ctrl-C
  }
}
