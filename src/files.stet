// The files in a set's folder.
import io
import json
import ./artwork { Artwork }
import ./layout { Layout }
import ./plan { Plan }
import ./reports

// Returns none if the folder has no plan yet.
pub fn read_plan(folder: Path) -> Plan? {
  bytes = io.read("{folder}/plan.json") catch io.Error { reason: :missing, .. } { return none }
  Plan.from_json(bytes)
}

// Returns none if the folder has no picture.
pub fn read_artwork(folder: Path) -> Artwork? {
  bytes = io.read("{folder}/picture.ppm") catch io.Error { reason: :missing, .. } { return none }
  Artwork.from_ppm(bytes)
}

// Whether either report is there, but can't be read or isn't what saving this plan would write.
pub fn has_stale_reports(folder: Path, plan: Plan) -> Bool {
  layout = Layout.of(plan)
  is_stale("{folder}/contents.txt", () => reports.contents(plan, layout))
    or is_stale("{folder}/slices.csv", () => reports.slices(plan, layout))
}

fn is_stale(path: Path, current: fn() -> Text) -> Bool {
  {
    if not io.exists(path) { return false }

    // Reading a pipe would hold up the start.
    if io.stat(path)?.kind != :file { return true }
    expected = current()
    io.read(path, max_bytes: expected.size) != expected.bytes
  } catch io.Error(_) {
    true
  }
}

// Someone else has changed plan.json since this program last read it or saved it.
pub data ChangedElsewhere {}

// What a save may write over: the plan that was last read or saved, if any, or whatever is there.
pub type Replacing = known(Frozen<Plan>?) | anything

// Saves the plan, and then the reports that follow from it. `on_plan_saved` is called in between,
// since the plan stays saved if a report fails.
pub fn save(folder: Path, plan: Plan, replacing: Replacing, on_plan_saved: fn()) {
  // Unless it's told to overwrite, it only changes the folder after finding no other work there.
  claim before io.remove(_, _) {
    if replacing is :known(known) { last has_other_work(_, plan, known) returned false }
  }

  claim before io.save(_, _, _) {
    if replacing is :known(known) { last has_other_work(_, plan, known) returned false }
  }

  claim before has_other_work(_, _, _) { io.lock returned _ }
  claim if succeeds { io.save never failed and io.save.calls.size == 3 }
  claim never uses files except [
    files.read,
    io.make_folders,
    io.lock,
    io.remove,
    io.save,
    on_plan_saved,
  ]

  layout = Layout.of(plan)
  io.make_folders(folder)
  _lock = io.lock("{folder}/", wait: 2s)
  if replacing is :known(known) and has_other_work(folder, plan, known) { fail ChangedElsewhere {} }

  // The old reports go first, so that a crash can't leave them beside a plan that they don't fit.
  io.remove("{folder}/contents.txt")
  io.remove("{folder}/slices.csv")
  io.save("{folder}/plan.json", plan.to_json())
  on_plan_saved()
  io.save("{folder}/contents.txt", reports.contents(plan, layout))
  io.save("{folder}/slices.csv", reports.slices(plan, layout))
}

fn has_other_work(folder: Path, plan: Plan, known: Frozen<Plan>?) -> Bool {
  // It only says no if it has read the folder, and saving over what's there would lose nothing.
  claim if succeeds and not result {
    last read_plan(_) returned there
      and (there is none or there == plan or known is some(last_seen) and there == last_seen.value)
  }

  found = read_plan(folder) catch json.Error(_) { return true }
  found is some(other) and other != plan and not (known is some(ours) and ours.value == other)
}

// Keeps unsaved work in a new file beside the plan, and returns its path. Its number is the one
// after the highest that's there, so that the highest is the newest.
pub fn rescue(folder: Path, plan: Plan) -> Path {
  claim never uses files except [files.read, io.make_folders, io.save_new]
  claim if succeeds {
    last io.save_new(_, bytes, _) returned _ and bytes == plan.to_json().bytes
  }

  io.make_folders(folder)

  // The work matters more than its number. So if the folder can't be listed, or the next name is
  // too long for a file, it takes the lowest that's free.
  names = rescued_names(folder) catch io.Error(_) { List<Text>() }
  highest = rescue_number(names.last() else "") else return rescue_after("", folder, plan)
  rescue_after(highest, folder, plan) catch io.Error { reason: :invalid, .. } {
    rescue_after("", folder, plan)
  }
}

// Saves the plan under the first free number after the one that has these digits.
fn rescue_after(digits: Str, folder: Path, plan: Plan) -> Path {
  var number = Text(digits)
  loop {
    number = next_number(number)
    path: Path = "{folder}/unsaved-{number}.json"
    io.save_new(path, plan.to_json()) catch io.Error { reason: :exists, .. } { continue }
    return path
  }
}

// Adds one to a number that may be too large for an Int. With no digits, it's 0.
fn next_number(digits: Str) -> Text {
  at = digits.bytes.find_last_where(digit => digit != '9') else return "1{"0".repeat(digits.size)}"
  "{digits[..at]}{Char(digits[at] + 1)}{"0".repeat(digits.size - at - 1)}"
}

// Returns the names of the form unsaved-N.json, from the lowest N to the highest.
pub fn rescued_names(folder: Path) -> List<Text> {
  names = io.list_names(folder) catch io.Error { reason: :missing, .. } { return [] }
  numbered = names.filter_map(name => {
    number = try rescue_number(name)

    // This sorts as N does, even if that's too large for an Int.
    (number.size, Text(number), name)
  })

  numbered.sorted().map(((_, _, name)) => name)
}

// Whether plan.json was modified later than the file of this name. It wasn't if either is missing.
pub fn is_plan_newer_than(name: Str, folder: Path) -> Bool {
  saved = io.stat("{folder}/plan.json") else return false
  io.stat("{folder}/{name}") is some(other) and saved.modified > other.modified
}

// Returns the digits of N in unsaved-N.json, less any zeros in front, or none for any other name.
fn rescue_number(name: Str) -> Str? {
  digits = try (try name.strip_prefix("unsaved-")).strip_suffix(".json")
  if digits.is_empty() or not digits.bytes.all(byte => byte.is_digit()) { return none }
  digits[digits.bytes.skip(0, "0")..]
}
