// Sends signals to the built program while its terminal isn't taking output.
import exec
import io
import net
import tasks
import unix { SignalKind }
import extra/tui
import ./driving { start, wait_for }
import ../src/plan { Plan }
import ../src/testing/keystrokes { ctrl_c, ctrl_z }
import ../src/testing/sample_set { sample_picture, sample_plan }

// Some of these frames are larger than a terminal's buffer, so they can be left half written.
table Freeze        | is_paused: Bool | keys: Str {
  unread            | false           | "v"
  paused            | true            | ""
  paused_then_drawn | true            | "v"
  paused_then_ended | true            | ctrl_c
  paused_then_away  | true            | ctrl_z
}

// This stops the output as tcflow(TCOOFF) does. The Ctrl-S never reaches the program.
fn pause_output(terminal: net.Conn) {
  :ok(found) = Exec.modes(terminal) else panic("the terminal has no modes")
  var modes = copy found
  modes.set([:ixon], true)
  :done = Exec.set_modes(terminal, modes) else panic("the modes can't be set")
  terminal.add("\x13".bytes)
}

fn kill_while_frozen(freeze: Freeze, signal: SignalKind, has_work: Bool) {
  name = "{freeze}-{signal.exit_code()}-{has_work}"
  folder: Path = "./{name}"
  io.make_folders(folder)
  io.save("{folder}/plan.json", sample_plan)
  io.save("{folder}/picture.ppm", sample_picture)

  child = start(folder)
  terminal = Exec.stream(child, :input) else panic("it has no terminal")
  var screen = tui.Pane.new(80, 24, 0)
  wait_for(terminal, edit screen, "q quit")
  if has_work {
    terminal.add("L".bytes)
    wait_for(terminal, edit screen, "The Pilot's Daughter: volume 2")
  }

  if freeze.is_paused { pause_output(terminal) }
  terminal.add(freeze.keys.bytes)

  // A signal is ignored during a rescue, so on a slow disk it has to wait for the one after Ctrl-C.
  if freeze is :paused_then_ended and has_work {
    _ = tasks.within(30s, () => {
      while not io.exists("{folder}/unsaved-1.json") and tasks.sleep(50ms) is :woke {}
    })
  }

  _ = tasks.sleep(1s)
  _ = Exec.signal(child, signal, false)
  if not tasks.limit_waits(30s, () => exec.wait_for_end(child)) is :killed(_) {
    panic("{name}: the signal didn't end it")
  }

  if io.read("{folder}/plan.json") != sample_plan { panic("{name}: plan.json has changed") }
  if io.list_names(folder).size != if has_work { 3 } else { 2 } {
    panic("{name}: it left {io.list_names(folder)}")
  }

  if not has_work { return }
  rescued = Plan.from_json(io.read("{folder}/unsaved-1.json"))
  if rescued.volumes[1].stories[0].title != "The Pilot's Daughter" { panic("{name}: no move") }
}

// Each takes over ten seconds, so they run together.
fn main() {
  var cases = List<(Freeze, SignalKind, Bool)>()
  for freeze in Freeze.all {
    for signal in [SignalKind.term, :hup, :int, :quit] { cases.push((freeze, signal, true)) }
    cases.push((freeze, :term, false))
  }

  tasks.each_index(cases.size, i => kill_while_frozen(cases[i].0, cases[i].1, cases[i].2))
}
