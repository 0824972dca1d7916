// Reads and saves the files in a set's folder. rescue.stet has those that hold rescued work.
import io
import json
import ./artwork { Artwork }
import ./layout { Layout }
import ./plan { Plan }
import ./reports

pub fn plan_file(folder: Path) -> Path { "{folder}/plan.json" }
fn picture_file(folder: Path) -> Path { "{folder}/picture.ppm" }
fn contents_file(folder: Path) -> Path { "{folder}/contents.txt" }
fn slices_file(folder: Path) -> Path { "{folder}/slices.csv" }

// Returns none if the folder has no plan yet.
pub fn read_plan(folder: Path) -> Plan? {
  bytes = io.read(plan_file(folder)) catch io.Error { reason: :missing, .. } { return none }
  Plan.from_json(bytes)
}

// Returns none if the folder has no picture.
pub fn read_artwork(folder: Path) -> Artwork? {
  bytes = io.read(picture_file(folder)) catch io.Error { reason: :missing, .. } { return none }
  Artwork.from_ppm(bytes)
}

// Whether either report is there, but can't be read or isn't what saving this plan would write.
pub fn has_stale_reports(folder: Path, plan: Plan) -> Bool {
  layout = Layout.of(plan)
  is_stale(contents_file(folder), () => reports.contents(plan, layout))
    or is_stale(slices_file(folder), () => reports.slices(plan, layout))
}

fn is_stale(path: Path, current: fn() -> Text) -> Bool {
  {
    if not io.exists(path) { return false }

    // Reading a pipe would hold up the start.
    if io.stat(path)?.kind != :file { return true }
    expected = current()
    io.read(path, max_bytes: expected.size) != expected.bytes
  } catch io.Error(_) {
    true
  }
}

// Someone else has changed plan.json since this program last read it or saved it.
pub data ChangedElsewhere {}

// What a save may write over: the plan that was last read or saved, if any, or whatever is there.
pub type Replacing = known(Frozen<Plan>?) | anything

// Saves the plan, and then the reports that follow from it. `on_plan_saved` is called in between,
// since the plan stays saved if a report fails.
pub fn save(folder: Path, plan: Plan, replacing: Replacing, on_plan_saved: fn()) {
  // Unless it's told to overwrite, it only changes the folder after finding no other work there.
  claim before io.remove(_, _) {
    if replacing is :known(known) { last has_other_work(_, plan, known) returned false }
  }

  claim before io.save(_, _, _) {
    if replacing is :known(known) { last has_other_work(_, plan, known) returned false }
  }

  claim before has_other_work(_, _, _) { io.lock returned _ }
  claim if succeeds { io.save never failed and io.save.calls.size == 3 }
  claim never uses files except [
    files.read,
    io.make_folders,
    io.lock,
    io.remove,
    io.save,
    on_plan_saved,
  ]

  layout = Layout.of(plan)
  io.make_folders(folder)
  _lock = io.lock("{folder}/", wait: 2s)
  if replacing is :known(known) and has_other_work(folder, plan, known) { fail ChangedElsewhere {} }

  // The old reports go first, so that a crash can't leave them beside a plan that they don't fit.
  io.remove(contents_file(folder))
  io.remove(slices_file(folder))
  io.save(plan_file(folder), plan.to_json())
  on_plan_saved()
  io.save(contents_file(folder), reports.contents(plan, layout))
  io.save(slices_file(folder), reports.slices(plan, layout))
}

fn has_other_work(folder: Path, plan: Plan, known: Frozen<Plan>?) -> Bool {
  // It only says no if it has read the folder, and saving over what's there would lose nothing.
  claim if succeeds and not result {
    last read_plan(_) returned there
      and (there is none or there == plan or known is some(last_seen) and there == last_seen.value)
  }

  found = read_plan(folder) catch json.Error(_) { return true }
  found is some(other) and other != plan and not (known is some(ours) and ours.value == other)
}
