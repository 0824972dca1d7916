// What becomes of the protected areas when the options change the picture's size. If it keeps its
// shape, as with a sharper scan, they're scaled with it.
import ./plan { Area, Count, Picture }

// They're unaffected if the size stays the same, or there are none.
pub type AreaFate = unaffected | scaled | left_at_their_pixels

pub fn AreaFate.of(picture: Picture, width: Count, height: Count) -> AreaFate {
  if picture.areas.is_empty() or (width, height) == (picture.width, picture.height) {
    :unaffected
  } else if width != picture.width
      and height != picture.height
      and has_shape(picture, width, height) {
    :scaled
  } else {
    :left_at_their_pixels
  }
}

// Whether the picture, scaled in proportion to this width or to this height, comes within a pixel
// of the other side. Each comparison is multiplied out, so that nothing is rounded.
pub fn has_shape(picture: Picture, width: Count, height: Count) -> Bool {
  difference = (picture.height * width - picture.width * height).abs()
  difference <= picture.width or difference <= picture.height
}

// Each edge of an area is rounded outwards.
pub fn scaled(picture: Picture, width: Count, height: Count) -> Picture {
  claim result.width == width and result.height == height and marks_the_same(picture, result)

  areas = picture.areas.map(area => {
    (left, top) = (area.left * width / picture.width, area.top * height / picture.height)
    right = ((area.left + area.width) * width).ceil_div(picture.width)
    bottom = ((area.top + area.height) * height).ceil_div(picture.height)
    Area { name: area.name, left, top, width: right - left, height: bottom - top }
  })

  Picture { width, height, areas }
}

// The rule that the options keep. It's written apart from the code above, which it checks.
pub spec fn areas_follow_the_size(before: Picture, after: Picture) -> Bool {
  if calls_for_scaling(before, after) {
    marks_the_same(before, after)
  } else {
    after.areas == before.areas
  }
}

// Whether both sides have changed, and the old size, scaled in proportion to the new width or
// height, comes within a pixel of the other new side.
spec fn calls_for_scaling(before: Picture, after: Picture) -> Bool {
  after.width != before.width
    and after.height != before.height
    and (is_within_a_pixel(after.height, before.height * after.width, before.width)
      or is_within_a_pixel(after.width, before.width * after.height, before.height))
}

spec fn is_within_a_pixel(side: Int, numerator: Int, denominator: Int) -> Bool {
  (side - 1) * denominator <= numerator <= (side + 1) * denominator
}

// Whether every area still covers all that it marked, with less than a pixel extra on each side.
spec fn marks_the_same(before: Picture, after: Picture) -> Bool {
  after.areas.size == before.areas.size and every i, now in after.areas {
    was = before.areas[i]
    now.name == was.name
      and just_covers(now.left, now.width, after.width, was.left, was.width, before.width)
      and just_covers(now.top, now.height, after.height, was.top, was.height, before.height)
  }
}

// Each run of pixels is given with the side of its own picture, and the fractions are multiplied
// out.
spec fn just_covers(
  start: Int,
  size: Int,
  side: Int,
  old_start: Int,
  old_size: Int,
  old_side: Int,
) -> Bool {
  start * old_side <= old_start * side < (start + 1) * old_side
    and (start + size - 1) * old_side < (old_start + old_size) * side <= (start + size) * old_side
}
