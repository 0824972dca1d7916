// The state of the interface, and what the designer can do to it.
import ./plan { Plan }

// A row in a lane. In an empty lane the row is 0.
pub data Cursor { volume: Size = 0, row: Size = 0 }

pub data App {
  // The state is copied at every key, so what's large is shared.
  plan: Frozen<Plan>,
  cursor: Cursor = Cursor {},
}

pub fn App.new(plan: Plan) -> App { App { plan: Frozen.of(plan) } }

// Puts the cursor on the story that's nearest to this place.
pub fn App.select(edit self, volume: Int, row: Int) {
  lane = volume.clamp(0, @plan.volumes.size - 1)
  last_row = max(@plan.volumes[lane].stories.size - 1, 0)
  @cursor = Cursor { volume: lane, row: row.clamp(0, last_row) }
}
