// The state of the interface, and what the designer can do to it.
import io
import ./answer_delay { AnswerDelay }
import ./artwork { Artwork }
import ./files
import ./forms { Form, Subject }
import ./layout { Layout }
import ./plan { Place, Plan, Story }
import ./proposal { Proposal }
import ./scaling { AreaFate }
import ./search { Search }
import ./wording

// A search has to end within ten seconds, and a huge set needs some of those to draw the answer.
const search_time = 8s

// About a hundredth of a second, so that keys and signals don't have to wait.
const work_per_turn = 500_000

// What undo goes back to.
data Version { plan: Frozen<Plan>, cursor: Place, area: Size }

pub type Focus = stories | areas

pub type Dialog =
  | help
  | confirm_quit
  | confirm_overwrite
  | form(Form)
  | searching(Frozen<Search>, deadline: Duration)
  | proposal(Frozen<Proposal>, is_best: Bool, AnswerDelay)

pub type Notice = done(Text) | warning(Text) | failed(Text)

pub data App {
  // The state is copied at every key, so what's large is shared.
  plan: Frozen<Plan>,
  // What plan.json held when it was last read or saved.
  saved: Frozen<Plan>?,
  // A save began and didn't get as far as saying that the plan was saved, so plan.json may hold
  // something else by now.
  is_saved_in_doubt: Bool = false,
  // The reports didn't fit the plan that was opened, or a save failed, and none has finished since.
  has_stale_reports: Bool = false,
  artwork: Frozen<Artwork>? = none,
  // In an empty lane the row is 0.
  cursor: Place = Place {},
  // A position in the list of protected areas, or 0 if that's empty.
  area: Size = 0,
  focus: Focus = :stories,
  is_shelf_large: Bool = false,
  dialog: Dialog? = none,
  // It's shown until the next key.
  notice: Notice? = none,
  past: List<Version> = [],
  future: List<Version> = [],
}

// With no saved plan, this starts an empty one.
pub fn App.new(saved: Plan?) -> App {
  plan = Frozen.of(saved else Plan.new())
  App { plan, saved: if saved is none { none } else { plan } }
}

pub fn App.has_unsaved_changes(self) -> Bool {
  if @is_saved_in_doubt { return true }
  if @saved is some(saved) { @plan.value != saved.value } else { @plan.value != Plan.new() }
}

fn App.has_story(self) -> Bool { not @plan.volumes[@cursor.volume].stories.is_empty() }

spec fn App.selected_story(self) -> Story? {
  (try @plan.volumes.get(@cursor.volume)).stories.get(@cursor.row)
}

// Puts the cursor on the story that's nearest to this place.
pub fn App.select(edit self, volume: Int, row: Int) {
  lane = volume.clamp(0, @plan.volumes.size - 1)
  last_row = max(@plan.volumes[lane].stories.size - 1, 0)
  @cursor = Place { volume: lane, row: row.clamp(0, last_row) }
}

pub fn App.select_area(edit self, index: Int) {
  @area = index.clamp(0, max(@plan.picture.areas.size - 1, 0))
}

pub fn App.switch_focus(edit self) {
  @focus = if @focus is :stories { :areas } else { :stories }
}

// Every change to the plan comes through here, so that it can be undone.
pub fn App.change_to(edit self, take changed: Plan) {
  claim @plan.value == old changed and @saved == old @saved
  claim @has_stale_reports == old @has_stale_reports
  claim @past
    == if old changed == old @plan.value { old @past } else { old @past + [(old self).version()] }
  claim if old changed != old @plan.value { @future.is_empty() }

  if changed == @plan.value { return }
  @past.push(@version())
  @future.clear()
  @plan = Frozen.of(changed)
  @select(@cursor.volume, @cursor.row)
  @select_area(@area)
}

// Moves the selected story by some lanes and rows, and the cursor with it. In a shorter lane it
// goes to the end. A pinned story only moves within its lane.
pub fn App.move_story(edit self, across: Int, down: Int) {
  // No story is lost, doubled or changed, and the cursor stays on the one that it was on.
  claim every story: Story {
    plan.copies(story, @plan.volumes) == plan.copies(story, old @plan.volumes)
  }

  claim if (old self).has_story() { @selected_story() == (old self).selected_story() }

  // If there's a story to move and a lane to move it to, it goes there, as near to the row as it
  // can, and that's the only change to the plan. If a pin holds it, there's only a notice.
  // Otherwise nothing happens.
  spec from = old @cursor
  spec lane = from.volume + across
  claim if (old self).selected_story() is some(story) and story.is_pinned and across != 0 {
    identical(self, App { ..old self, notice: @notice }) and @notice is some(:failed(_))
  } else if (old self).selected_story() is not none and 0 <= lane < (old @plan.volumes).size {
    plan.is_move(old @plan.value, @plan.value, from, @cursor)
      and @cursor.volume == lane
      and @cursor.row == max(min(from.row + down, @plan.volumes[lane].stories.size - 1), 0)
  } else {
    identical(self, old self)
  }

  if not @has_story() { return }
  if across != 0 and @plan.volumes[@cursor.volume].stories[@cursor.row].is_pinned {
    @notice = :failed("This story is pinned to its volume. Press p to unpin it.")
    return
  }

  volume = Size.of(@cursor.volume + across) else return
  target = @plan.volumes.get(volume) else return
  last_row = if across == 0 { target.stories.size - 1 } else { target.stories.size }
  to = Place { volume, row: (@cursor.row + down).clamp(0, last_row) }

  var changed = @plan.value
  changed.move_story(@cursor, to)
  @change_to(changed)
  @cursor = to
}

pub fn App.toggle_pin(edit self) {
  if not @has_story() { return }
  var changed = @plan.value
  edit story = changed.volumes[@cursor.volume].stories[@cursor.row]
  story.is_pinned = not story.is_pinned
  @change_to(changed)
}

pub fn App.open_form(edit self, subject: Subject) { @dialog = :form(Form.new(subject, @plan)) }

// A new story goes below the selected one.
pub fn App.add_story(edit self) {
  row = if @has_story() { @cursor.row + 1 } else { 0 }
  @open_form(:new_story(Place { ..@cursor, row }))
}

pub fn App.edit_story(edit self) {
  if @has_story() { @open_form(:story(@cursor)) }
}

// Applies the form and closes it, or leaves it open with its mistake.
pub fn App.submit(edit self, form: Form) {
  change = form.applied_to(@plan.value) catch mistake {
    @dialog = :form(Form { ..form, mistake })
    return
  }

  @dialog = none
  @change_to(change.plan)
  match form.subject {
    :new_story(place) => @cursor = place
    :new_volume(index) => @select(index, 0)
    :new_area => @select_area(@plan.picture.areas.size - 1)
    :options => @notice = scaling_notice(change.area_fate)
    :story(_) | :volume(_) | :area(_) => {}
  }
}

fn scaling_notice(fate: AreaFate) -> Notice? {
  match fate {
    :unaffected => none
    :scaled => :done("The protected areas were scaled with the picture.")
    :left_at_their_pixels => :warning("The protected areas weren't scaled, and need checking.")
  }
}

pub fn App.remove_story(edit self) {
  if not @has_story() { return }
  var changed = @plan.value
  story = changed.volumes[@cursor.volume].stories.remove(@cursor.row)
  @change_to(changed)
  @notice = :done("Removed {story.title}. Press u to undo.")
}

pub fn App.remove_volume(edit self) {
  if @has_story() {
    @notice = :failed("Move this volume's stories out first.")
  } else if @plan.volumes.size == 1 {
    @notice = :failed("A set needs at least one volume.")
  } else {
    var changed = @plan.value
    volume = changed.volumes.remove(@cursor.volume)
    @change_to(changed)
    @notice = :done("Removed {volume.title}. Press u to undo.")
  }
}

pub fn App.edit_area(edit self) {
  if @area < @plan.picture.areas.size { @open_form(:area(@area)) }
}

pub fn App.remove_area(edit self) {
  if @plan.picture.areas.is_empty() { return }
  var changed = @plan.value
  area = changed.picture.areas.remove(@area)
  @change_to(changed)
  @notice = :done("Removed {area.name}. Press u to undo.")
}

// `now` is how long the program has been running.
pub fn App.start_search(edit self, now: Duration) {
  if wording.problems(Layout.of(@plan)).is_empty() {
    @notice = :done("There's nothing to move.")
  } else {
    @dialog = :searching(Frozen.of(Search(@plan)), now + search_time)
  }
}

pub fn App.continue_search(edit self, now: Duration) {
  some(:searching(earlier, deadline)) = @dialog else return
  if now >= deadline { return @stop_search() }

  var search = copy earlier.value
  search.advance(work_per_turn)
  is_finished = search.is_finished()
  @dialog = :searching(Frozen.of(search), deadline)
  if is_finished { @stop_search() }
}

// Shows what the search has found.
pub fn App.stop_search(edit self) {
  claim @plan == old @plan and @past == old @past and @saved == old @saved

  some(:searching(search, _)) = @dialog else return
  outcome = search.value.outcome()
  @dialog = none
  match take outcome {
    :best(proposal) => @dialog = :proposal(Frozen.of(proposal), true, AnswerDelay.start())
    :best_so_far(proposal) => @dialog = :proposal(Frozen.of(proposal), false, AnswerDelay.start())
    :none_exists => @notice = :failed("Looked for an arrangement with no problems: none exists.")
    :none_so_far => {
      @notice = :warning("Looked for an arrangement with no problems: none found in time.")
    }
  }
}

// The cursor stays on its story, wherever that goes.
pub fn App.apply(edit self, proposal: Proposal) {
  require proposal.before == @plan.value

  // It's one step for undo.
  claim @plan.value == proposal.after
  claim if proposal.after != proposal.before { @past == old @past + [(old self).version()] }

  cursor = proposal.new_place(@cursor)
  @dialog = none
  @change_to(proposal.after)
  @cursor = cursor
}

fn App.version(self) -> Version {
  // The claims on undo and redo speak of the plan through this.
  claim result.plan == @plan

  Version { plan: @plan, cursor: @cursor, area: @area }
}

fn App.restore(edit self, version: Version) {
  (@plan, @cursor, @area) = (version.plan, version.cursor, version.area)
}

pub fn App.undo(edit self) {
  claim if (old @past).last() is some(version) {
    @version() == version
      and @past + [version] == old @past
      and @future == old @future + [(old self).version()]
  } else {
    identical(self, old self)
  }

  claim @saved == old @saved and @is_saved_in_doubt == old @is_saved_in_doubt
  claim @has_stale_reports == old @has_stale_reports

  version = @past.pop() else return
  @future.push(@version())
  @restore(version)
}

pub fn App.redo(edit self) {
  claim if (old @future).last() is some(version) {
    @version() == version
      and @future + [version] == old @future
      and @past == old @past + [(old self).version()]
  } else {
    identical(self, old self)
  }

  claim @saved == old @saved and @is_saved_in_doubt == old @is_saved_in_doubt
  claim @has_stale_reports == old @has_stale_reports

  version = @future.pop() else return
  @past.push(@version())
  @restore(version)
}

// Saves the plan and its reports. Returns whether everything was saved. If it wasn't, the screen
// says why.
pub fn App.save(edit self, folder: Path, replacing: files.Replacing) -> Bool {
  // A save that fails marks the reports, and only one that finishes clears the mark.
  claim result == (files.save returned _)
  claim @has_stale_reports
    == ((files.save failed io.Error) or (old @has_stale_reports and not result))

  @dialog = none
  plan = @plan
  @is_saved_in_doubt = true
  files.save(folder, plan, replacing, () => {
    @saved = plan
    @is_saved_in_doubt = false
  }) catch e {
    match e {
      files.ChangedElsewhere(_) => @dialog = :confirm_overwrite
      io.Error(problem) => {
        @has_stale_reports = true
        @notice = :failed("The save didn't finish: {problem}")
      }
    }

    return false
  }

  @has_stale_reports = false
  @notice = :done("Saved plan.json, contents.txt and slices.csv.")
  true
}
