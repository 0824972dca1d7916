// Finds the protected areas that are too near a fold, where a cover that slips could take them
// round the corner. A spine's folds are the left and right edges of its slice.
import ./cuts
import ./plan { Area, Count, Length, Mm }
import ./shelf { Shelf, Strip }

pub data NearFold {
  // The volume whose spine has the area.
  volume: Size,
  // From the nearer fold, rounded down to a tenth of a millimetre.
  distance: Mm,
}

const tenth: Mm = 0.1

// Whether the area is whole on one spine, and at least the margin from both of its folds.
pub spec fn is_clear(area: Area, shelf: Shelf, margin: Length, picture_width: Int) -> Bool {
  area.top >= shelf.top_row and any slice in shelf.slices {
    cuts.holds(slice, area)
      and (area.left - slice.from) * shelf.width.units >= margin.units * picture_width
      and (slice.to - area.left - area.width) * shelf.width.units >= margin.units * picture_width
  }
}

// The distance to the nearer fold in thousandths of a millimetre, times the picture's width.
spec fn scaled_distance(area: Area, slice: Strip, shelf: Shelf) -> Int {
  min(area.left - slice.from, slice.to - area.left - area.width) * shelf.width.units
}

// Whether the area is on this volume's spine, and this is its distance, rounded down to a tenth.
pub spec fn NearFold.is_exact(self, area: Area, shelf: Shelf, picture_width: Int) -> Bool {
  @volume < shelf.slices.size
    and cuts.holds(shelf.slices[@volume], area)
    and @distance.units % 100 == 0
    and @distance.units * picture_width
      <= scaled_distance(area, shelf.slices[@volume], shelf)
      < (@distance.units + 100) * picture_width
}

// The fewest pixels between an area and a fold that leave the margin. Comparing with this is exact,
// and can't overflow as the pixels times a huge shelf's width could.
pub fn clearance(margin: Length, shelf_width: Mm, picture_width: Count) -> Int {
  (margin.units * picture_width).ceil_div(shelf_width.units)
}

// Returns none if the area has enough room, or is cut.
pub fn NearFold.of(area: Area, shelf: Shelf, margin: Length, picture_width: Count) -> NearFold? {
  proved require shelf.covers(picture_width) and area.left + area.width <= picture_width
  claim (result is not none)
    == (cuts.is_on_one_spine(area, shelf) and not is_clear(area, shelf, margin, picture_width))
  claim if result is some(near) { near.is_exact(area, shelf, picture_width) }
  claim if margin == 0 { result is none }

  right = area.left + area.width
  volume = shelf.slices.partition_point(slice => slice.to < right)
  slice = shelf.slices[volume]

  // No other slice can hold it.
  prove every i in 0..shelf.slices.size {
    if cuts.holds(shelf.slices[i], area) { i == volume }
  } by {
    if i < volume { cuts.in_order(shelf, picture_width, i, volume - 1) }
    if i > volume { cuts.in_order(shelf, picture_width, volume + 1, i) }
  }

  if area.left < slice.from or area.top < shelf.top_row { return none }

  pixels = min(area.left - slice.from, slice.to - right)
  if pixels >= clearance(margin, shelf.width, picture_width) { return none }
  tenths = pixels * shelf.width.units / (picture_width * tenth.units)
  NearFold { volume, distance: tenth * tenths }
}
