// The words for measurements and problems, which the screen and the saved files share.
import ./cuts { Cuts }
import ./folds { NearFold }
import ./layout { Layout }
import ./pages
import ./plan { Mm, Plan }
import ./shelf
import ./titles { TitleFit }

pub fn number(length: Mm) -> Text { length.text().without_trailing_zeros() }
pub fn mm(length: Mm) -> Text { "{number(length)} mm" }

pub fn mark(is_good: Bool) -> Str {
  if is_good { "✓" } else { "✗" }
}

// Names each gap by the volumes on either side, as in "cut at 2|3".
pub fn cuts_in_brief(cuts: Cuts) -> Text {
  // It names every cut, and nothing else.
  spec gaps = cuts.gaps.map(gap => signed_decimal(gap + 1) + "|" + signed_decimal(gap + 2))
  claim result.is_empty() == cuts.is_whole()
  claim if not cuts.is_whole() {
    result == "cut at " + (if cuts.is_trimmed { gaps + ["head"] } else { gaps }).join(", ")
  }

  var places = cuts.gaps.map(gap => "{gap + 1}|{gap + 2}")
  if cuts.is_trimmed { places.push("head") }
  if places.is_empty() { "" } else { "cut at {places.join(", ")}" }
}

pub fn from_fold(near: NearFold) -> Text { "{mm(near.distance)} from fold" }

// What's wrong with the area at this position, or nothing if it isn't flagged.
pub fn area_problem(layout: Layout, area: Size) -> Text {
  claim result.is_empty() != layout.is_flagged(area)

  match layout.near_folds[area] {
    some(near) => from_fold(near)
    none => cuts_in_brief(layout.cuts[area])
  }
}

pub fn title_fit(fit: TitleFit) -> Text {
  claim (result == "title fits") == fit.fits()

  if fit.spare_length < 0 { return "{mm(-fit.spare_length)} too long" }
  if fit.spare_width < 0 { return "{mm(-fit.spare_width)} too wide" }
  "title fits"
}

// For a book that's outside the page limits.
pub fn excess_pages(excess: Int) -> Text {
  count = excess.abs()
  "{count} {if count == 1 { "page" } else { "pages" }} too {if excess < 0 { "few" } else { "many" }}"
}

// Returns an empty list if all is well.
pub fn problems(layout: Layout) -> List<Text> {
  // Each area is counted once, however many times it's cut and whatever cuts it.
  spec cut_areas = layout.cuts.count(cuts => cuts.gaps.size > 0 or cuts.is_trimmed)
  spec near_areas = layout.near_folds.count(fold => fold is not none)
  spec big_titles = layout.books.count(book => not book.title.fits())
  spec thin_books = layout.books.count(book => book.excess < 0)
  spec thick_books = layout.books.count(book => book.excess > 0)
  spec top = layout.shelf.top_row
  spec before_titles = Int(cut_areas > 0) + Int(near_areas > 0)
  spec before_books = before_titles + Int(big_titles > 0)
  claim result.size == before_books + Int(thin_books > 0) + Int(thick_books > 0) + Int(top < 0)
  claim if cut_areas > 0 { result[0] == "{cut_areas.with_noun("area")} cut" }
  claim if near_areas > 0 {
    result[Int(cut_areas > 0)] == "{near_areas.with_noun("area")} near a fold"
  }

  claim if big_titles > 0 {
    result[before_titles] == "{big_titles.with_noun("title")} too big"
  }

  claim if thin_books > 0 {
    result[before_books] == "{thin_books.with_noun("book")} too thin"
  }

  claim if thick_books > 0 {
    result[before_books + Int(thin_books > 0)] == "{thick_books.with_noun("book")} too thick"
  }

  claim if top < 0 {
    result[result.size - 1] == "picture " + signed_decimal(-top) + " px short"
  }

  var found = List<Text>()
  cut = layout.cuts.count(cuts => not cuts.is_whole())
  if cut > 0 { found.push("{cut.with_noun("area", "areas")} cut") }
  near = layout.near_folds.count(fold => fold is not none)
  if near > 0 { found.push("{near.with_noun("area", "areas")} near a fold") }
  misfits = layout.books.count(book => not book.title.fits())
  if misfits > 0 { found.push("{misfits.with_noun("title", "titles")} too big") }
  thin = layout.books.count(book => book.excess < 0)
  if thin > 0 { found.push("{thin.with_noun("book", "books")} too thin") }
  thick = layout.books.count(book => book.excess > 0)
  if thick > 0 { found.push("{thick.with_noun("book", "books")} too thick") }
  missing = layout.shelf.missing_rows()
  if missing > 0 { found.push("picture {missing} px short") }
  found
}

// The designer is never told that all is well while an area is cut or near a fold, a title crosses
// its margins, a book is outside the limits or the picture stops short of the head, and is never
// told of a problem that isn't there.
pub proof fn no_problems_means_ready_to_print(plan: Plan) {
  spec worked_out = Layout.of(plan)
  claim problems(worked_out).is_empty()
    == ((every area in plan.picture.areas {
      folds.is_clear(area, worked_out.shelf, plan.fold_margin_mm, plan.picture.width)
    })
      and not worked_out.shelf.is_bare_at_head(plan.binding.spine_height_mm, plan.picture)
      and (every book in worked_out.books {
        pages.is_within_limits(book.pages.total, plan.binding)
      })
      and every book in worked_out.books {
        titles.are_inside(
          book.title.lines, book.spine, plan.binding.spine_height_mm, plan.lettering,
        )
      })

  prove every book in worked_out.books {
    (book.excess == 0) == pages.is_within_limits(book.pages.total, plan.binding)
  }

  prove every book in worked_out.books {
    book.title.fits() == titles.are_inside(
      book.title.lines, book.spine, plan.binding.spine_height_mm, plan.lettering,
    )
  }

  empty_if_all_is_well(worked_out)
  shelf.bare_if_rows_are_missing(worked_out.shelf, plan.binding.spine_height_mm, plan.picture)
}

proof fn empty_if_all_is_well(layout: Layout) {
  claim problems(layout).is_empty()
    == ((every cuts in layout.cuts { cuts.is_whole() })
      and (every near in layout.near_folds { near is none })
      and (every book in layout.books { book.title.fits() })
      and (every book in layout.books { book.excess == 0 })
      and layout.shelf.top_row >= 0)
}
