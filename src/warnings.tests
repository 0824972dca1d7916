// These tests run the real main on a copy of the sample, and read its screen of 80 by 24.
import extra/tui
import server/scenarios { HostProcess, read_file, write_file }
import ./main
import ./plan { Plan }

const sample_plan: [u8] = embed "../sample/plan.json"
const sample_picture: [u8] = embed "../sample/picture.ppm"

const escape = "\x1b"
const ctrl_c = "\x03"

fn in_sample(scene: fn()) {
  scenarios.run(main.main, autostart: false, () => {
    write_file("set/plan.json", sample_plan)
    write_file("set/picture.ppm", sample_picture)
    scene()
  })
}

fn start() -> HostProcess { scenarios.start_command("set", has_terminal: true) }

// Returns what the screen shows after these keys.
fn press(program: HostProcess, keys: Str) -> Text {
  program.type_text(keys)
  scenarios.wait(1s)
  var pane = tui.Pane.new(80, 24, 0)
  _ = pane.push(program.terminal_output().bytes)
  pane.frame(0).text()
}

fn heading(screen: Str) -> Str { screen.cut('\n').0 }

// Types the keys, and returns the exit code, or none if the program is still running.
fn exit_after(program: HostProcess, keys: Str) -> Int? {
  program.type_text(keys)
  program.wait_for_exit(1s)
}

fn text_of(path: Str) -> Text { read_file(path) else panic("there's no {path}") }

test "the sample starts with no warning, before a save and after one" with scenarios {
  in_sample(() => {
    var screens = List<Text>()
    for keys in ["q", "sq", "q"] {
      program = start()
      screens.push(press(program, ""))
      expect exit_after(program, keys) == 0
    }

    expect screens.all(screen => screen == screens[0]) and not screens[0].contains("stale")
  })
}

test "reports of an earlier plan are marked until the next save" with scenarios {
  in_sample(() => {
    expect exit_after(start(), "sL" + ctrl_c) == 130
    write_file("set/plan.json", text_of("set/unsaved-1.json"))
    scenarios.remove_file("set/unsaved-1.json")

    program = start()
    screen = press(program, "")
    expect heading(screen).contains("stale reports") and not screen.contains("unsaved")
    expect heading(screen).ends_with("2 areas cut, 1 title too big")
    expect press(program, "q").contains("Save your changes?")
    _ = press(program, escape)
    expect heading(press(program, "Lu")).contains("stale reports")

    expect not press(program, "s").contains("stale reports")
    expect text_of("set/slices.csv").contains("spine,1,Harbour Lights,416,0,37.2,")
    expect exit_after(program, "q") == 0
  })
}

test "a report that couldn't be saved is marked, but isn't work to rescue" with scenarios {
  in_sample(() => {
    // The set's title is on every contents page, so only contents.txt is too large for the disk.
    write_file(
      "set/plan.json",
      Plan { ..Plan.from_json(sample_plan), title: "T".repeat(2000) }.to_json(),
    )
    scenarios.main_host().edit_disk((edit disk) => { disk.max_file_size = 8000 })

    program = start()
    expect press(program, "Ls").contains("The save didn't finish")
    expect heading(press(program, "j")).contains("stale reports")
    if each(false, true) { expect press(program, "q").contains("Save your changes?") }
    expect exit_after(program, ctrl_c) == 130 and read_file("set/unsaved-1.json") is none
  })
}
