// The files in a set's folder.
import io
import ./artwork { Artwork }
import ./plan { Plan }

// Returns none if the folder has no plan yet.
pub fn read_plan(folder: Path) -> Plan? {
  bytes = io.read("{folder}/plan.json") catch io.Error { reason: :missing, .. } { return none }
  Plan.from_json(bytes)
}

// Returns none if the folder has no picture.
pub fn read_artwork(folder: Path) -> Artwork? {
  bytes = io.read("{folder}/picture.ppm") catch io.Error { reason: :missing, .. } { return none }
  Artwork.from_ppm(bytes)
}
