// The state of the interface, and what the designer can do to it.
import ./artwork { Artwork }
import ./plan { Place, Plan }

// What undo goes back to.
data Version { plan: Frozen<Plan>, cursor: Place }

pub type Focus = stories | areas

pub type Dialog = confirm_quit | confirm_overwrite
pub type Notice = done(Text) | failed(Text)

pub data App {
  // The state is copied at every key, so what's large is shared.
  plan: Frozen<Plan>,
  // What plan.json held when it was last read or saved.
  saved: Frozen<Plan>?,
  artwork: Frozen<Artwork>? = none,
  // In an empty lane the row is 0.
  cursor: Place = Place {},
  // A position in the list of protected areas, or 0 if that's empty.
  area: Size = 0,
  focus: Focus = :stories,
  is_shelf_large: Bool = false,
  dialog: Dialog? = none,
  // It's shown until the next key.
  notice: Notice? = none,
  past: List<Version> = [],
  future: List<Version> = [],
}

// With no saved plan, this starts an empty one.
pub fn App.new(saved: Plan?) -> App {
  plan = Frozen.of(saved else Plan.new())
  App { plan, saved: if saved is none { none } else { plan } }
}

pub fn App.has_unsaved_changes(self) -> Bool {
  if @saved is some(saved) { @plan.value != saved.value } else { @plan.value != Plan.new() }
}

// Puts the cursor on the story that's nearest to this place.
pub fn App.select(edit self, volume: Int, row: Int) {
  lane = volume.clamp(0, @plan.volumes.size - 1)
  last_row = max(@plan.volumes[lane].stories.size - 1, 0)
  @cursor = Place { volume: lane, row: row.clamp(0, last_row) }
}

pub fn App.select_area(edit self, index: Int) {
  @area = index.clamp(0, max(@plan.picture.areas.size - 1, 0))
}

pub fn App.switch_focus(edit self) {
  @focus = if @focus is :stories { :areas } else { :stories }
}

// Every change to the plan comes through here, so that it can be undone.
pub fn App.change_to(edit self, take changed: Plan) {
  if changed == @plan.value { return }
  @past.push(Version { plan: @plan, cursor: @cursor })
  @future.clear()
  @plan = Frozen.of(changed)
  @select(@cursor.volume, @cursor.row)
}

// Moves the selected story by some lanes and rows, and the cursor with it. In a shorter lane it
// goes to the end.
pub fn App.move_story(edit self, across: Int, down: Int) {
  if @plan.volumes[@cursor.volume].stories.is_empty() { return }
  volume = Size.of(@cursor.volume + across) else return
  target = @plan.volumes.get(volume) else return
  last_row = if across == 0 { target.stories.size - 1 } else { target.stories.size }
  to = Place { volume, row: (@cursor.row + down).clamp(0, last_row) }

  var changed = @plan.value
  changed.move_story(@cursor, to)
  @change_to(changed)
  @cursor = to
}

pub fn App.undo(edit self) {
  version = @past.pop() else return
  @future.push(Version { plan: @plan, cursor: @cursor })
  (@plan, @cursor) = (version.plan, version.cursor)
}

pub fn App.redo(edit self) {
  version = @future.pop() else return
  @past.push(Version { plan: @plan, cursor: @cursor })
  (@plan, @cursor) = (version.plan, version.cursor)
}
