// When the heading says "stale reports", and what clears that.
import csv
import file_details
import server/scenarios { read_file, write_file }
import ./plan { Plan }
import ./testing/keystrokes { ctrl_c, ctrl_u, escape }
import ./testing/program { exit_after, heading, in_sample, press, reports_of, start, text_of }
import ./testing/sample_set { sample_plan }
import ./testing/samples { three_volumes }

test "the sample starts with no warning, before a save and after one" with scenarios {
  in_sample(() => {
    var screens = List<Text>()
    for keys in ["q", "sq", "q"] {
      program = start()
      screens.push(press(program, ""))
      expect exit_after(program, keys) == 0
    }

    expect screens.all(screen => screen == screens[0]) and not screens[0].contains("stale")
  })
}

test "reports of an earlier plan are marked until the next save" with scenarios {
  in_sample(() => {
    expect exit_after(start(), "sL" + ctrl_c) == 130
    write_file("set/plan.json", text_of("set/unsaved-1.json"))
    scenarios.remove_file("set/unsaved-1.json")

    program = start()
    screen = press(program, "")
    expect heading(screen).contains("stale reports") and not screen.contains("unsaved")
    expect heading(screen).ends_with("2 areas cut, 1 title too big")
    expect press(program, "q").contains("Save your changes?")
    _ = press(program, escape)
    expect heading(press(program, "Lu")).contains("stale reports")

    expect not press(program, "s").contains("stale reports")
    expect text_of("set/slices.csv").contains("spine,1,Harbour Lights,416,0,37.2,")
    expect exit_after(program, "q") == 0
  })
}

test "a report that couldn't be saved is marked, but isn't work to rescue" with scenarios {
  in_sample(() => {
    // The set's title is on every contents page, so only contents.txt is too large for the disk.
    write_file(
      "set/plan.json",
      Plan { ..Plan.from_json(sample_plan), title: "T".repeat(2000) }.to_json(),
    )
    scenarios.main_host().edit_disk((edit disk) => { disk.max_file_size = 8000 })

    program = start()
    expect press(program, "Ls").contains("The save didn't finish")
    expect heading(press(program, "j")).contains("stale reports")
    if each(false, true) { expect press(program, "q").contains("Save your changes?") }
    expect exit_after(program, ctrl_c) == 130 and read_file("set/unsaved-1.json") is none
  })
}

table Condition | is_stale: Bool {
  absent        | false
  current       | false
  empty         | true
  cut_short     | true
  added_to      | true
  altered       | true
  denied        | true
  folder        | true
  broken_link   | true
  pipe          | true
}

fn leave_report(name: Str, current: Str, condition: Condition) {
  (path, host) = ("set/{name}", scenarios.main_host())
  match condition {
    :absent => {}
    :current | :denied => write_file(path, current)
    :empty => write_file(path, "")
    :cut_short => write_file(path, current.trim_suffix("\n"))
    :added_to => write_file(path, "{current}\n")
    :altered => write_file(path, current.replace("1", "2"))
    :folder => write_file("{path}/inside", current)
    :broken_link => host.run_function(() => file_details.make_symlink("gone", "set/{name}"))
    :pipe => host.run_function(() => file_details.make_pipe("set/{name}", 0x180))
  }

  if condition is :denied { host.edit_disk((edit disk) => disk.denied.push(path)) }
}

test "a set opens with the mark exactly when a report is there and doesn't fit" with scenarios {
  in_sample(() => {
    var conditions = [each(Condition.all), each(Condition.absent, :current)]
    if each(false, true) { conditions.reverse() }
    is_new = each(false, true)
    if is_new { scenarios.remove_file("set/plan.json") }
    opened = if is_new { Plan.new() } else { Plan.from_json(sample_plan) }
    for index, (name, text) in reports_of(opened) { leave_report(name, text, conditions[index]) }

    is_stale = conditions.any(condition => condition.is_stale)
    program = start()
    screen = press(program, "")
    expect heading(screen).contains("stale reports") == is_stale and not screen.contains("unsaved")
    expect exit_after(program, "q") == if is_stale { none } else { 0 }
    if is_stale { expect exit_after(program, ctrl_c) == 130 }
    expect read_file("set/unsaved-1.json") is none
  })
}

test "whichever step of a save fails, the reports are marked until one finishes" with scenarios {
  in_sample(() => {
    write_file("set/plan.json", three_volumes().to_json())
    condition = each(Condition.absent, :current, :altered)
    for (name, text) in reports_of(three_volumes()) { leave_report(name, text, condition) }

    program = start()
    _ = press(program, "L")
    step = each(0..=24)
    scenarios.main_host().edit_disk((edit disk) => { disk.failing_changes = [step] })
    is_finished = press(program, "s").contains("Saved plan.json")
    expect is_finished or step < 24  // So every step has been tried.
    expect heading(press(program, "ur")).contains("stale reports") == not is_finished

    if not is_finished { expect not press(program, "s").contains("stale reports") }
    for (name, text) in reports_of(Plan.from_json(text_of("set/plan.json"))) {
      expect read_file("set/{name}") == text
    }
  })
}

test "a title that slices.csv guards with an apostrophe doesn't make it stale" with scenarios {
  in_sample(() => {
    expect exit_after(start(), "t{ctrl_u}1914-1918\rsq") == 0
    expect csv.rows(text_of("set/slices.csv"), ',')[1][2] == "'1914-1918"
    expect text_of("set/contents.txt").contains("\nVolume 1: 1914-1918\n")
    screen = press(start(), "")
    expect screen.contains("1 1914-1918") and not screen.contains("stale reports")
  })
}
