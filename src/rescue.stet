// Keeps unsaved work in an unsaved-N.json when the program is interrupted, and points it out at the
// next start. The designer hasn't chosen between that plan and the saved one, so both are kept.
import io
import sockets
import unix { SignalKind }
import ./app { Notice }
import ./files
import ./plan { Plan }

pub const requests_to_stop: List<SignalKind> = [:int, :term, :hup, :quit]

pub type Outcome = kept(Path) | failed(io.Error)

// Neither the signal that led here nor a later one cuts this short. It prints nothing, since the
// terminal may be frozen.
pub fn keep(folder: Path, plan: Plan) -> Outcome {
  sockets.ignore_signals(requests_to_stop, () => as_cleanup(() => {
    Outcome.kept(save(folder, plan) catch e { return :failed(e) })
  }))
}

// Says where the plan is, or prints it if it couldn't be kept.
pub fn Outcome.announce(self, plan: Plan) {
  match self {
    :kept(path) => {
      Log.line("spines: your unsaved plan is in {path}. To use it, rename it to plan.json.")
    }
    :failed(e) => {
      Console.print(plan.to_json())
      Log.line("spines: can't keep your unsaved plan, so it's printed above: {e}")
    }
  }
}

// The designer won't have seen the announcement if the terminal was closed.
pub fn notice_at_start(folder: Path) -> Notice? {
  found = list(folder) catch e { return :failed("Can't look for rescued work: {e}") }

  highest = try found.last()
  count = if found.size == 1 { "a rescued plan" } else { "{found.size} rescued plans" }
  advice = "Found {count}.\nTo use {highest.name}, quit first, then rename it to plan.json."
  is_newer = is_plan_newer_than(highest.name, folder) catch io.Error(_) {
    return :warning("{advice}\nThe saved plan may be newer, and would be replaced.")
  }

  :warning(
    if is_newer { "{advice}\nThe saved plan is newer, and would be replaced." } else { advice }
  )
}

// Whether plan.json was modified later than the file of this name. It wasn't if either is missing.
fn is_plan_newer_than(name: Str, folder: Path) -> Bool {
  saved = io.stat(files.plan_file(folder)) else return false
  io.stat("{folder}/{name}") is some(other) and saved.modified > other.modified
}

// Saves the plan in a new file, and returns its path. Its number is the one after the highest
// that's there, so that the highest is the newest.
pub fn save(folder: Path, plan: Plan) -> Path {
  claim never uses files except [files.read, io.make_folders, io.save_new]
  claim if succeeds {
    last io.save_new(_, bytes, _) returned _ and bytes == plan.to_json().bytes
  }

  io.make_folders(folder)

  // The work matters more than its number. So if the folder can't be listed, or the next name is
  // too long for a file, it takes the lowest that's free.
  earlier = list(folder) catch io.Error(_) { List<RescuedFile>() }
  highest = earlier.last() else return save_from(Number.first(), folder, plan)
  save_from(highest.number.next(), folder, plan) catch io.Error { reason: :invalid, .. } {
    save_from(Number.first(), folder, plan)
  }
}

// Saves the plan under the first number that's free, from `lowest` on.
fn save_from(take lowest: Number, folder: Path, plan: Plan) -> Path {
  var number = lowest
  loop {
    path: Path = "{folder}/unsaved-{number.digits}.json"
    io.save_new(path, plan.to_json()) catch io.Error { reason: :exists, .. } {
      number = number.next()
      continue
    }

    return path
  }
}

data RescuedFile { name: Text, number: Number }

// Returns them from the lowest number to the highest.
fn list(folder: Path) -> List<RescuedFile> {
  names = io.list_names(folder) catch io.Error { reason: :missing, .. } { return [] }
  var found = names.filter_map(name => RescuedFile { name, number: try Number.in_name(name) })
  found.sort_by(file => (file.number.digits.size, file.number.digits[..], file.name[..]))
  found
}

// The N in unsaved-N.json, which may be too large for an Int. It has no spare zeros in front, so of
// two numbers, the one with more digits is the higher.
data Number { digits: Text }

fn Number.first() -> Number { Number { digits: "1" } }

// Returns none if it isn't the name of a rescued file.
fn Number.in_name(name: Str) -> Number? {
  digits = try (try name.strip_prefix("unsaved-")).strip_suffix(".json")
  if digits.is_empty() or not digits.bytes.all(byte => byte.is_digit()) { return none }
  spare_zeros = digits.bytes[..digits.size - 1].skip(0, "0")
  Number { digits: digits[spare_zeros..] }
}

fn Number.next(self) -> Number {
  at = @digits.bytes.find_last_where(digit => digit != '9')
    else return Number { digits: "1{"0".repeat(@digits.size)}" }

  Number { digits: "{@digits[..at]}{Char(@digits[at] + 1)}{"0".repeat(@digits.size - at - 1)}" }
}
