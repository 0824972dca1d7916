// spines FOLDER
//
// Plans a boxed set whose spines form one picture.
import cli
import io
import screen_io { ScreenIo }
import sockets
import system { Stdout }
import terminal
import unix { Terminal }
import extra/term_ui as ui
import ./app { App, Notice }
import ./display { Backlog, Display, Idle, IdleClock, Modes, Output, Unsent }
import ./files
import ./plan { Plan }
import ./view

// Plans a boxed set whose spines form one picture. FOLDER holds its plan.json, or will once you
// save.
data Options { folder: cli.File }

Options is cli.Cli { folder as "FOLDER" }

// No other code writes, renames or removes a file.
claim never uses files except [files.read, files.save, files.rescue]

// How long the program has to finish after a signal such as SIGTERM.
const time_to_stop = 5s

const requests_to_stop: List<unix.SignalKind> = [:int, :term, :hup, :quit]

type Rescue = kept(Path) | failed(io.Error)

// Takes over the terminal, runs the view until it ends, and then puts the terminal back.
fn run_on_screen(edit app: App, folder: Path) -> ui.Ending {
  var rescue: Rescue? = none
  (ending, received) = terminal.full_screen(time_to_stop, screen => with Unsent = Backlog {} {
    how = with Idle = IdleClock {},
        Terminal = Modes {},
        Stdout = Output {},
        ScreenIo = screen.io(),
        ScreenIo = Display {} {
      ui.run(edit app, (edit draft, edit provider) => with ui.View = edit provider {
        view.show(edit draft, folder, Idle.time())
      })
    }

    // This comes first, since a terminal that isn't taking output can't be put back.
    if how is :interrupted and app.has_unsaved_changes() { rescue = keep_unsaved(app.plan, folder) }
    display.write_backlog()
    how
  })

  // If a signal stopped the program, it exits by that signal once main has returned.
  if received is some(signal) { Signals.exit_with_signal(signal) }
  if rescue is some(outcome) { report(outcome, app.plan) }
  ending
}

// The designer hasn't chosen between this plan and the saved one, so both are kept. Neither the
// signal that led here nor a later one cuts that short.
fn keep_unsaved(plan: Plan, folder: Path) -> Rescue {
  sockets.ignore_signals(requests_to_stop, () => as_cleanup(() => {
    Rescue.kept(files.rescue(folder, plan) catch e { return :failed(e) })
  }))
}

fn report(rescue: Rescue, plan: Plan) {
  match rescue {
    :kept(path) => {
      Log.line("spines: your unsaved plan is in {path}. To use it, rename it to plan.json.")
    }
    :failed(e) => {
      Console.print(plan.to_json())
      Log.line("spines: can't keep your unsaved plan, so it's printed above: {e}")
    }
  }
}

// The designer won't have seen the message about a rescue if the terminal was closed.
fn rescue_notice(folder: Path) -> Notice? {
  names = files.rescued_names(folder) catch e { return :failed("Can't look for rescued work: {e}") }

  highest = try names.last()
  count = if names.size == 1 { "a rescued plan" } else { "{names.size} rescued plans" }
  advice = "Found {count}.\nTo use {highest}, quit first, then rename it to plan.json."
  is_newer = files.is_plan_newer_than(highest, folder) catch io.Error(_) {
    return :warning("{advice}\nThe saved plan may be newer, and would be replaced.")
  }

  :warning(
    if is_newer { "{advice}\nThe saved plan is newer, and would be replaced." } else { advice }
  )
}

fn main() -> u8 {
  options = cli.read<Options>("spines") catch e { return cli.report(e) }
  folder = options.folder.path()
  saved = files.read_plan(folder) catch e {
    return io.report(1, "spines: can't read plan.json: {e}")
  }

  artwork = files.read_artwork(folder) catch e {
    return io.report(1, "spines: can't read picture.ppm: {e}")
  }

  var app = App.new(saved)
  app.artwork = artwork.map(colors => Frozen.of(colors))
  app.has_stale_reports = files.has_stale_reports(folder, app.plan)
  app.notice = rescue_notice(folder)

  // The screen still gets these signals. Once it has closed, one would cut the report short.
  ending = sockets.ignore_signals(requests_to_stop, () => run_on_screen(edit app, folder)) catch e {
    return io.report(1, "spines: can't use the terminal: {e}")
  }

  match ending {
    :quit => 0
    :interrupted => 130  // as a shell reports Ctrl-C
  }
}
