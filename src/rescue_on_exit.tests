// Unsaved work is rescued when Ctrl-C, a signal or a closed terminal ends the program, whatever it
// was doing.
import io
import unix { SignalKind }
import server/scenarios { HostProcess, write_file }
import ./files
import ./main
import ./plan { Plan }
import ./testing/keystrokes { ctrl_c, ctrl_l, ctrl_z }
import ./testing/machine { Stall }
import ./testing/program { exit_after, heading, in_sample, press, start, text_of }
import ./testing/sample_set { sample_plan }
import ./testing/samples { one_heap, sea_stories, three_volumes }

test "Ctrl-C isn't a success, and keeps unsaved work, even from a dialog" with machine {
  run_as_written()
  Fs.files["set/plan.json"] = three_volumes().to_json().into_bytes()
  Stdin.after(1s, each("L", "Lq"))
  Stdin.after(2s, ctrl_c)
  expect main.main() == 130 and Fs.files.has("set/unsaved-1.json")
}

test "a hangup keeps unsaved work beside the plan, and overwrites nothing" with machine {
  run_as_written()
  Fs.files["set/plan.json"] = three_volumes().to_json().into_bytes()
  Fs.files["set/unsaved-1.json"] = copy "earlier".bytes
  Stdin.after(1s, "L")
  Signals.after(2s, :hup)
  _ = main.main()
  expect files.read_plan("set") == three_volumes() and Fs.files["set/unsaved-1.json"] == "earlier"
  expect Plan.from_json(Fs.files["set/unsaved-2.json"]).volumes[1].stories[0].title == "Ash"
}

test "unsaved work that can't be kept is printed" with machine {
  run_as_written()
  Fs.files["set/plan.json"] = three_volumes().to_json().into_bytes()
  Fs.free_bytes = 0
  Stdin.after(1s, "L")
  Signals.after(2s, :term)
  _ = main.main()
  expect Stdout.out.contains(`"title": "Ash"`)
}

test "unsaved work is kept if the input ends, even if the terminal can't be put back" with machine {
  run_as_written()
  Fs.files["set/plan.json"] = three_volumes().to_json().into_bytes()
  Stdin.after(1s, "L")
  Stdin.stays_open = false
  for _ in 0..each(1, 2, 3) { Terminal.set_input_mode.answer_next(:done(:normal)) }
  Terminal.set_input_mode.answer_next(:failed(:other))
  expect main.main() == 130
  expect Plan.from_json(Fs.files["set/unsaved-1.json"]).volumes[1].stories[0].title == "Ash"
}

test "no copy is left of work that was saved, undone or discarded" with machine {
  run_as_written()
  Fs.files["set/plan.json"] = three_volumes().to_json().into_bytes()
  (keys, code) = each(("Ls{ctrl_c}", 130), ("Lu{ctrl_c}", 130), ("Lqd", 0))
  Stdin.after(1s, keys)
  expect main.main() == code and not Fs.files.has("set/unsaved-1.json")
}

// Starts the program on a simulated machine, moves a story, and then makes the disk slow.
fn start_with_unsaved_move() -> HostProcess {
  scenarios.write_file("set/plan.json", three_volumes().to_json())
  program = scenarios.start_command("set", has_terminal: true)
  program.type_text("L")
  expect scenarios.becomes_true(1s, () => program.terminal_output().contains("unsaved"))
  scenarios.set_disk_fault(:slow(200ms))
  program
}

fn is_move_kept() -> Bool {
  scenarios.read_file("set/unsaved-1.json") is some(kept)
    and Plan.from_json(kept).volumes[1].stories[0].title == "Ash"
}

test "a second Ctrl-C doesn't cut the rescue short" with scenarios {
  scenarios.run(main.main, autostart: false, () => {
    program = start_with_unsaved_move()
    program.type_text(ctrl_c)
    scenarios.wait(100ms)
    program.signal(:int)  // The terminal has been put back, so now that key is a signal.
    expect program.wait_for_exit(10s) == 130 and is_move_kept()
  })
}

type Signal = int | term | hup | quit
type Milliseconds = Int where 0 <= it <= 400
type LaterSignals = List<(Milliseconds, Signal)> where it.size <= 4

fn Signal.kind(self) -> SignalKind { SignalKind.from_name(@name) else panic("it's a signal") }

test "unsaved work is kept, however often the program is told to stop" (
  first: Signal?,
  later: LaterSignals,
) with scenarios {
  scenarios.run(main.main, autostart: false, () => {
    program = start_with_unsaved_move()
    if first is some(signal) { program.signal(signal.kind()) } else { program.type_text(ctrl_c) }
    for (delay, signal) in later {
      scenarios.wait(Duration.from_ms(delay))
      if program.exit_code() is none { program.signal(signal.kind()) }
    }

    expect program.wait_for_exit(10s) is not none and is_move_kept()
    expect scenarios.read_file("set/plan.json") == three_volumes().to_json()
  })
}

test "Ctrl-C or a signal during a search rescues the work" with scenarios {
  in_sample(() => {
    write_file("set/plan.json", one_heap().to_json())
    program = start()
    _ = press(program, "p")
    program.type_text("f")
    scenarios.wait(20ms)
    expect program.terminal_output().contains("Searching")

    if each(false, true) { program.type_text(ctrl_c) } else { program.signal(:term) }
    expect program.wait_for_exit(1s) is not none
    expect Plan.from_json(text_of("set/unsaved-1.json")).volumes[0].stories[0].is_pinned
  })
}

table Nudge | keys: Str {
  select    | "j"
  reorder   | "J"
  shelf     | "v"
  options   | "o"
  find      | "f"
  redraw    | ctrl_l
  interrupt | ctrl_c
  suspend   | ctrl_z
  resize    | ""
  resume    | ""
}

type Nudges = List<Nudge> where it.size <= 4

test "after a signal the work is rescued, whatever the program was doing when the terminal froze" (
  nudges: Nudges,
  frozen_after: u8,
  tears: Bool,
  stop: Signal,
) with machine {
  run_as_written()
  Fs.files["set/plan.json"] = sea_stories().to_json().into_bytes()
  Stdin.after(1s, "L")
  for index, nudge in nudges {
    time = 2s + 1s * index
    if nudge is :resize { Terminal.after(time, 70 + index, 24) }
    if nudge is :resize { Signals.after(time, :winch) }
    if nudge is :resume { Signals.after(time, :cont) }
    if not nudge.keys.is_empty() { Stdin.after(time, nudge.keys) }
  }

  Signals.after(7s, stop.kind())
  with Stdout = Stall(1500ms + 1s * (frozen_after % 5), 60s, tears) { _ = main.main() }

  expect files.read_plan("set") == sea_stories()
  rescued = Plan.from_json(Fs.files["set/unsaved-1.json"])
  expect rescued.volumes[1].stories.any(story => story.title == "The Pilot's Daughter")
}

test "Ctrl-Z rescues nothing, and the work is still there for Ctrl-C to rescue" with scenarios {
  in_sample(() => {
    program = start()
    _ = press(program, "L")
    expect press(program, ctrl_z).is_blank()
    scenarios.main_host()
      .run_function(() => { expect io.list_names("set") == ["picture.ppm", "plan.json"] })

    expect text_of("set/plan.json") == sample_plan

    program.signal(:cont)
    screen = press(program, "")
    expect heading(screen).contains("unsaved")
    expect screen.contains("\nThe Pilot's Daughter: volume 2, pages 7–90\nShift+")

    expect exit_after(program, ctrl_c) == 130
    expect program.terminal_output().contains(
      "spines: your unsaved plan is in set/unsaved-1.json. To use it, rename it to plan.json."
    )
  })
}
