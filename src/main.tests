// These tests run the real main on a fake terminal. Time is simulated, so waiting takes no time.
import ./testing/keystrokes { ctrl_c }
import ./testing/machine
import ./testing/samples { three_volumes }

with machine

test "q quits, and the terminal is put back" {
  // If the q were lost, the program would rightly keep running.
  run_as_written()
  Stdin.after(2s, "q")
  expect main() == 0 and Terminal.mode is :normal
  expect Stdout.out.contains("Collected Works")
}

test "Ctrl-C isn't a success, and keeps unsaved work, even from a dialog" {
  run_as_written()
  Fs.files["set/plan.json"] = three_volumes().to_json().into_bytes()
  Stdin.after(1s, each("L", "Lq"))
  Stdin.after(2s, ctrl_c)
  expect main() == 130 and Fs.files.has("set/unsaved-1.json")
}

test "the terminal is put back after SIGTERM" {
  run_as_written()  // If the signal were lost, the program would rightly keep running.
  Signals.after(1s, :term)
  _ = main()
  expect Terminal.mode is :normal and Signals.exit_signal == :term
}

test "it says so if there's no terminal" {
  Terminal.attached = false
  expect main() == 1 and Log.lines.any(line => line.contains("can't use the terminal"))
}

test "a file that isn't a plan is refused" {
  run_as_written()
  Fs.files["set/plan.json"] = copy "shopping list".bytes
  expect main() == 1 and Log.lines.any(line => line.contains("can't read plan.json"))
}

test "the folder's picture is shown on the shelf" {
  run_as_written()
  has_picture = each(false, true)
  if has_picture { Fs.files["set/picture.ppm"] = copy "P6 1 1 255 abc".bytes }
  Stdin.after(1s, "q")
  expect main() == 0 and Stdout.out.contains("▀") == has_picture
}

test "a damaged picture is refused" {
  run_as_written()
  Fs.files["set/picture.ppm"] = copy "P6 9 9 255 abc".bytes
  expect main() == 1 and Log.lines == ["spines: can't read picture.ppm: it's cut short"]
}

test "a hangup keeps unsaved work beside the plan, and overwrites nothing" {
  run_as_written()
  Fs.files["set/plan.json"] = three_volumes().to_json().into_bytes()
  Fs.files["set/unsaved-1.json"] = copy "earlier".bytes
  Stdin.after(1s, "L")
  Signals.after(2s, :hup)
  _ = main()
  expect files.read_plan("set") == three_volumes() and Fs.files["set/unsaved-1.json"] == "earlier"
  expect Plan.from_json(Fs.files["set/unsaved-2.json"]).volumes[1].stories[0].title == "Ash"
}

test "unsaved work that can't be kept is printed" {
  run_as_written()
  Fs.files["set/plan.json"] = three_volumes().to_json().into_bytes()
  Fs.free_bytes = 0
  Stdin.after(1s, "L")
  Signals.after(2s, :term)
  _ = main()
  expect Stdout.out.contains(`"title": "Ash"`)
}

test "unsaved work is kept if the input ends, even if the terminal can't be put back" {
  run_as_written()
  Fs.files["set/plan.json"] = three_volumes().to_json().into_bytes()
  Stdin.after(1s, "L")
  Stdin.stays_open = false
  for _ in 0..each(1, 2, 3) { Terminal.set_input_mode.answer_next(:done(:normal)) }
  Terminal.set_input_mode.answer_next(:failed(:other))
  expect main() == 130
  expect Plan.from_json(Fs.files["set/unsaved-1.json"]).volumes[1].stories[0].title == "Ash"
}

test "no copy is left of work that was saved, undone or discarded" {
  run_as_written()
  Fs.files["set/plan.json"] = three_volumes().to_json().into_bytes()
  (keys, code) = each(("Ls{ctrl_c}", 130), ("Lu{ctrl_c}", 130), ("Lqd", 0))
  Stdin.after(1s, keys)
  expect main() == code and not Fs.files.has("set/unsaved-1.json")
}

test "a plan that can't be read is never taken for a new set" {
  run_as_written()
  Fs.files["set/plan.json"] = three_volumes().to_json().into_bytes()
  Fs.denied.push("set/plan.json")
  Stdin.after(1s, "q")
  expect main() == 1 and Log.lines.any(line => line.contains("can't read plan.json"))
}

test "a folder that isn't there yet has no warning" {
  run_as_written()
  Stdin.after(1s, "q")
  expect main() == 0 and not Stdout.out.contains("rescued") and not Stdout.out.contains("stale")
}

test "a folder that can't be listed still opens, and the notice says so" {
  run_as_written()
  Fs.files["set/plan.json"] = three_volumes().to_json().into_bytes()
  Fs.list.answer_next(:failed(:denied))
  Stdin.after(1s, "q")
  expect main() == 0 and Stdout.out.contains("Can't look for rescued work")
}
