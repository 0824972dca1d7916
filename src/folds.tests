import ./layout { Layout }
import ./plan { Picture }
import ./testing/samples { Sketch, sea_stories }

// The slices are 0 to 240 and 260 to 500, from row 4020 down, and a pixel is a tenth of a
// millimetre.
fn face_at(left: plan.Offset, top: plan.Offset = 5000, margin: Length = 2) -> NearFold? {
  shelf = Shelf.of([24, 24], 2, 198, Picture { width: 500, height: 6000 })
  NearFold.of(Area { name: "Face", left, top, width: 100, height: 100 }, shelf, margin, 500)
}

test "the margin itself is enough room, at each fold of each spine" {
  expect face_at(each(20, 120, 280, 380)) is none
  expect face_at(each(19, 121)) == NearFold { volume: 0, distance: 1.9 }
  expect face_at(each(279, 381)) == NearFold { volume: 1, distance: 1.9 }
}

test "an area may only touch a fold if the margin is 0" {
  left = each(0, 140, 260, 400)
  expect face_at(left, margin: 0.001)?.distance == 0 and face_at(left, margin: 0) is none
}

test "an area that's near both folds is measured from the nearer" {
  expect face_at(each(69, 71), margin: 10_000)?.distance == 6.9
}

test "an area that's cut is only cut, and the head and the foot aren't folds" {
  expect face_at(each(141, 259)) is none and face_at(121, top: 4019) is none
  expect face_at(70, top: each(4020, 5900)) is none
}

// The Ship is 37 pixels from a fold, which is 2.8366… mm.
test "the exact distance is compared, and then rounded down" {
  var plan = sea_stories()
  plan.fold_margin_mm = 2.836
  expect Layout.of(plan).near_folds[1] is none
  plan.fold_margin_mm = 2.837
  expect Layout.of(plan).near_folds[1] == NearFold { volume: 1, distance: 2.8 }
}

test "a shelf that's thousands of kilometres wide doesn't overflow" {
  shelf = Shelf.of([500_000_000_000], 0, 198, Picture { width: 1_000_000, height: 1 })
  area = Area { name: "Dot", left: 500_000, top: 0, width: 1, height: 1 }
  expect NearFold.of(area, Shelf { ..shelf, top_row: 0 }, 10_000, 1_000_000) is none
}

test "the margin changes no page count, slice or cut, and 0 flags nothing" (sketch: Sketch) {
  without = Layout.of(plan.Plan { ..sketch.plan(), fold_margin_mm: 0 })
  expect without.near_folds.all(near => near is none)
  expect Layout { ..Layout.of(sketch.plan()), near_folds: without.near_folds } == without
}
