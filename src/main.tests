// Starting the real main, and ending it with nothing to rescue.
import ./testing/machine
import ./testing/samples { three_volumes }

with machine

test "q quits, and the terminal is put back" {
  // If the q were lost, the program would rightly keep running.
  run_as_written()
  Stdin.after(2s, "q")
  expect main() == 0 and Terminal.mode is :normal
  expect Stdout.out.contains("Collected Works")
}

test "the terminal is put back after SIGTERM" {
  run_as_written()  // If the signal were lost, the program would rightly keep running.
  Signals.after(1s, :term)
  _ = main()
  expect Terminal.mode is :normal and Signals.exit_signal == :term
}

test "it says so if there's no terminal" {
  Terminal.attached = false
  expect main() == 1 and Log.lines.any(line => line.contains("can't use the terminal"))
}

test "a file that isn't a plan is refused" {
  run_as_written()
  Fs.files["set/plan.json"] = copy "shopping list".bytes
  expect main() == 1 and Log.lines.any(line => line.contains("can't read plan.json"))
}

test "the folder's picture is shown on the shelf" {
  run_as_written()
  has_picture = each(false, true)
  if has_picture { Fs.files["set/picture.ppm"] = copy "P6 1 1 255 abc".bytes }
  Stdin.after(1s, "q")
  expect main() == 0 and Stdout.out.contains("▀") == has_picture
}

test "a damaged picture is refused" {
  run_as_written()
  Fs.files["set/picture.ppm"] = copy "P6 9 9 255 abc".bytes
  expect main() == 1 and Log.lines == ["spines: can't read picture.ppm: it's cut short"]
}

test "a plan that can't be read is never taken for a new set" {
  run_as_written()
  Fs.files["set/plan.json"] = three_volumes().to_json().into_bytes()
  Fs.denied.push("set/plan.json")
  Stdin.after(1s, "q")
  expect main() == 1 and Log.lines.any(line => line.contains("can't read plan.json"))
}

test "a folder that isn't there yet has no warning" {
  run_as_written()
  Stdin.after(1s, "q")
  expect main() == 0 and not Stdout.out.contains("rescued") and not Stdout.out.contains("stale")
}
