// These tests run the real main on a simulated machine, where a signal can end it.
import server/scenarios { HostProcess }
import ./main
import ./plan { Plan }
import ./testing/keystrokes { ctrl_c }
import ./testing/samples { three_volumes }

// Starts the program on a simulated machine, moves a story, and then makes the disk slow.
fn start_with_unsaved_move() -> HostProcess {
  scenarios.write_file("set/plan.json", three_volumes().to_json())
  program = scenarios.start_command("set", has_terminal: true)
  program.type_text("L")
  expect scenarios.becomes_true(1s, () => program.terminal_output().contains("unsaved"))
  scenarios.set_disk_fault(:slow(200ms))
  program
}

fn is_move_kept() -> Bool {
  scenarios.read_file("set/unsaved-1.json") is some(kept)
    and Plan.from_json(kept).volumes[1].stories[0].title == "Ash"
}

test "a second Ctrl-C doesn't cut the rescue short" with scenarios {
  scenarios.run(main.main, autostart: false, () => {
    program = start_with_unsaved_move()
    program.type_text(ctrl_c)
    scenarios.wait(100ms)
    program.signal(:int)  // The terminal has been put back, so now that key is a signal.
    expect program.wait_for_exit(10s) == 130 and is_move_kept()
  })
}

type Signal = int | term | hup | quit
type Milliseconds = Int where 0 <= it <= 400
type LaterSignals = List<(Milliseconds, Signal)> where it.size <= 4

fn send(signal: Signal, program: HostProcess) {
  program.signal(match signal {
    :int => :int
    :term => :term
    :hup => :hup
    :quit => :quit
  })
}

test "unsaved work is kept, however often the program is told to stop" (
  first: Signal?,
  later: LaterSignals,
) with scenarios {
  scenarios.run(main.main, autostart: false, () => {
    program = start_with_unsaved_move()
    if first is some(signal) { send(signal, program) } else { program.type_text(ctrl_c) }
    for (delay, signal) in later {
      scenarios.wait(Duration.from_ms(delay))
      if program.exit_code() is none { send(signal, program) }
    }

    expect program.wait_for_exit(10s) is not none and is_move_kept()
    expect scenarios.read_file("set/plan.json") == three_volumes().to_json()
  })
}
