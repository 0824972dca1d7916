// Finds the protected areas that are too near a fold, where a cover that slips could take them
// round the corner. A spine's folds are the left and right edges of its slice.
import ./plan { Area, Count, Length, Mm }
import ./shelf { Shelf }

pub data NearFold {
  // The volume whose spine has the area.
  volume: Size,
  // From the nearer fold, rounded down to a tenth of a millimetre.
  distance: Mm,
}

const tenth: Mm = 0.1

// The fewest pixels between an area and a fold that leave the margin. Comparing with this is exact,
// and can't overflow as the pixels times a huge shelf's width could.
pub fn clearance(margin: Length, shelf_width: Mm, picture_width: Count) -> Int {
  (margin.units * picture_width).ceil_div(shelf_width.units)
}

// Returns none if the area has enough room, or is cut.
pub fn NearFold.of(area: Area, shelf: Shelf, margin: Length, picture_width: Count) -> NearFold? {
  right = area.left + area.width
  volume = shelf.slices.partition_point(slice => slice.to < right)
  slice = shelf.slices[volume]
  if area.left < slice.from or area.top < shelf.top_row { return none }

  pixels = min(area.left - slice.from, slice.to - right)
  if pixels >= clearance(margin, shelf.width, picture_width) { return none }
  tenths = pixels * shelf.width.units / (picture_width * tenth.units)
  NearFold { volume, distance: tenth * tenths }
}
