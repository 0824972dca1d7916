// These tests run the real main on a copy of the sample, and read its screen of 80 by 24.
import file_details
import server/scenarios { read_file, write_file }
import ./plan { Plan }
import ./testing/keystrokes { ctrl_c, ctrl_u, escape, set_height, set_limits }
import ./testing/program {
  exit_after, heading, in_sample, press, reports_of, saved_problems, start, text_of, unwrapped,
}
import ./testing/sample_set { sample_plan }
import ./testing/samples { three_volumes }

test "the sample starts with no warning, before a save and after one" with scenarios {
  in_sample(() => {
    var screens = List<Text>()
    for keys in ["q", "sq", "q"] {
      program = start()
      screens.push(press(program, ""))
      expect exit_after(program, keys) == 0
    }

    expect screens.all(screen => screen == screens[0]) and not screens[0].contains("stale")
  })
}

test "reports of an earlier plan are marked until the next save" with scenarios {
  in_sample(() => {
    expect exit_after(start(), "sL" + ctrl_c) == 130
    write_file("set/plan.json", text_of("set/unsaved-1.json"))
    scenarios.remove_file("set/unsaved-1.json")

    program = start()
    screen = press(program, "")
    expect heading(screen).contains("stale reports") and not screen.contains("unsaved")
    expect heading(screen).ends_with("2 areas cut, 1 title too big")
    expect press(program, "q").contains("Save your changes?")
    _ = press(program, escape)
    expect heading(press(program, "Lu")).contains("stale reports")

    expect not press(program, "s").contains("stale reports")
    expect text_of("set/slices.csv").contains("spine,1,Harbour Lights,416,0,37.2,")
    expect exit_after(program, "q") == 0
  })
}

test "a report that couldn't be saved is marked, but isn't work to rescue" with scenarios {
  in_sample(() => {
    // The set's title is on every contents page, so only contents.txt is too large for the disk.
    write_file(
      "set/plan.json",
      Plan { ..Plan.from_json(sample_plan), title: "T".repeat(2000) }.to_json(),
    )
    scenarios.main_host().edit_disk((edit disk) => { disk.max_file_size = 8000 })

    program = start()
    expect press(program, "Ls").contains("The save didn't finish")
    expect heading(press(program, "j")).contains("stale reports")
    if each(false, true) { expect press(program, "q").contains("Save your changes?") }
    expect exit_after(program, ctrl_c) == 130 and read_file("set/unsaved-1.json") is none
  })
}

table Condition | is_stale: Bool {
  absent        | false
  current       | false
  empty         | true
  cut_short     | true
  added_to      | true
  altered       | true
  denied        | true
  folder        | true
  broken_link   | true
  pipe          | true
}

fn leave_report(name: Str, current: Str, condition: Condition) {
  (path, host) = ("set/{name}", scenarios.main_host())
  match condition {
    :absent => {}
    :current | :denied => write_file(path, current)
    :empty => write_file(path, "")
    :cut_short => write_file(path, current.trim_suffix("\n"))
    :added_to => write_file(path, "{current}\n")
    :altered => write_file(path, current.replace("1", "2"))
    :folder => write_file("{path}/inside", current)
    :broken_link => host.run_function(() => file_details.make_symlink("gone", "set/{name}"))
    :pipe => host.run_function(() => file_details.make_pipe("set/{name}", 0x180))
  }

  if condition is :denied { host.edit_disk((edit disk) => disk.denied.push(path)) }
}

test "a set opens with the mark exactly when a report is there and doesn't fit" with scenarios {
  in_sample(() => {
    var conditions = [each(Condition.all), each(Condition.absent, :current)]
    if each(false, true) { conditions.reverse() }
    is_new = each(false, true)
    if is_new { scenarios.remove_file("set/plan.json") }
    opened = if is_new { Plan.new() } else { Plan.from_json(sample_plan) }
    for index, (name, text) in reports_of(opened) { leave_report(name, text, conditions[index]) }

    is_stale = conditions.any(condition => condition.is_stale)
    program = start()
    screen = press(program, "")
    expect heading(screen).contains("stale reports") == is_stale and not screen.contains("unsaved")
    expect exit_after(program, "q") == if is_stale { none } else { 0 }
    if is_stale { expect exit_after(program, ctrl_c) == 130 }
    expect read_file("set/unsaved-1.json") is none
  })
}

test "whichever step of a save fails, the reports are marked until one finishes" with scenarios {
  in_sample(() => {
    write_file("set/plan.json", three_volumes().to_json())
    condition = each(Condition.absent, :current, :altered)
    for (name, text) in reports_of(three_volumes()) { leave_report(name, text, condition) }

    program = start()
    _ = press(program, "L")
    step = each(0..=24)
    scenarios.main_host().edit_disk((edit disk) => { disk.failing_changes = [step] })
    is_finished = press(program, "s").contains("Saved plan.json")
    expect is_finished or step < 24  // So every step has been tried.
    expect heading(press(program, "ur")).contains("stale reports") == not is_finished

    if not is_finished { expect not press(program, "s").contains("stale reports") }
    for (name, text) in reports_of(Plan.from_json(text_of("set/plan.json"))) {
      expect read_file("set/{name}") == text
    }
  })
}

test "a picture that's one row short of the head is a problem" with scenarios {
  in_sample(() => {
    scenarios.remove_file("set/picture.ppm")
    program = start()
    expect heading(press(program, set_height(2086) + "s"))
      .ends_with("✗ 1 area cut, 1 title too big")
    expect text_of("set/slices.csv").contains("spine,1,Harbour Lights,480,0,42,160,0,548,0,2086,\r")

    expect heading(press(program, set_height(2085)))
      .ends_with("✗ 1 area cut, 1 title too big, picture 1 px short")
    expect press(program, "s").contains("Saved")
    short = "picture is 1 px short"
    expect saved_problems() == [
      short,
      "",
      short,
      "",
      short,
      "cuts Whale",
      short,
      "",
      "title is 11.6 mm too wide; {short}",
    ]
  })
}

test "books outside the page limits are problems" with scenarios {
  in_sample(() => {
    program = start()
    expect press(program, set_limits("577", "576"))
      .contains("Fewest pages in a book must be no more than the most.")
    expect not press(program, escape).contains("unsaved")

    first_four = press(program, set_limits("480", "576"))
    expect first_four.count("pages too") == 1 and first_four.contains(" │32 pages too many ")
    last_four = press(program, "llll")
    expect last_four.count("pages too") == 2 and last_four.contains(" │128 pages too few")

    expect unwrapped(press(program, set_height(2085) + "s")).contains(
      "✗ 1 area cut, 1 title too big, 1 book too thin, 1 book too thick, picture 1 px short"
    )
    expect saved_problems()[2] == "32 pages too many; picture is 1 px short"
    expect saved_problems()[8]
      == "title is 11.6 mm too wide; 128 pages too few; picture is 1 px short"
  })
}

test "three thin books leave most of their spines bare, until the picture is taller"
    with scenarios {
  in_sample(() => {
    scenarios.remove_file("set/plan.json")
    scenarios.remove_file("set/picture.ppm")
    program = start()
    story = "aTale\t300\r"
    expect heading(press(program, "t{ctrl_u}One\r{story}nTwo\r{story}nThree\r{story}"))
      .ends_with("shelf 71.8 mm  ✗ picture 5872 px short")
    expect heading(press(program, set_height(8272))).ends_with("✓ no problems")
  })
}

test "the screen gives both sizes while the options aren't the picture's shape" with scenarios {
  in_sample(() => {
    program = start()
    for height in [2180, 2220] {
      expect not press(program, set_height(height)).contains("150×110")
    }

    for height in [2400, 2179, 2221] {
      screen = press(program, set_height(height))
      expect screen.contains("150×110") and screen.contains("3000×{height}")
    }

    expect not press(program, "uuuuu").contains("150×110")
    expect press(program, "rrrrr").contains("3000×2221")

    // It isn't a problem, and changes nothing that's saved.
    screen = press(program, "s")
    expect screen.contains("Saved") and screen.contains("3000×2221")
    expect heading(screen).ends_with("✗ 1 area cut, 1 title too big")
    for (name, text) in reports_of(Plan.from_json(text_of("set/plan.json"))) {
      expect read_file("set/{name}") == text
    }

    expect exit_after(program, "q") == 0
    scenarios.remove_file("set/picture.ppm")
    expect not press(start(), "").contains("×")
  })
}

test "every warning can be read in full, all at once" with scenarios {
  in_sample(() => {
    expect exit_after(start(), "sq") == 0
    write_file("set/unsaved-1.json", "")
    scenarios.wait(3s)
    write_file("set/plan.json", text_of("set/plan.json").replace("2200", "2085"))
    screen = press(start(), "")
    for warning in [
      "stale reports",
      "✗ 1 area cut, 1 title too big, picture 1 px short",
      "The shapes differ: picture.ppm is 150×110, options say 3000×2085.",
      "Found a rescued plan.\nTo use unsaved-1.json, quit first, then rename it to plan.json.",
      "The saved plan is newer, and would be replaced.",
    ] {
      expect screen.contains(warning)
    }
  })
}
