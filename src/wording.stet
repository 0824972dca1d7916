// The words for measurements and problems, which the screen and the saved files share.
import ./cuts { Cuts }
import ./layout { Layout }
import ./plan { Mm }
import ./titles { TitleFit }

pub fn number(length: Mm) -> Text { length.text().without_trailing_zeros() }
pub fn mm(length: Mm) -> Text { "{number(length)} mm" }

pub fn mark(is_good: Bool) -> Str {
  if is_good { "✓" } else { "✗" }
}

// Names each gap by the volumes on either side, as in "cut at 2|3".
pub fn cuts_in_brief(cuts: Cuts) -> Text {
  var places = cuts.gaps.map(gap => "{gap + 1}|{gap + 2}")
  if cuts.is_trimmed { places.push("head") }
  if places.is_empty() { "" } else { "cut at {places.join(", ")}" }
}

pub fn title_fit(fit: TitleFit) -> Text {
  if fit.spare_length < 0 { return "{mm(-fit.spare_length)} too long" }
  if fit.spare_width < 0 { return "{mm(-fit.spare_width)} too wide" }
  "title fits"
}

// Returns an empty list if all is well.
pub fn problems(layout: Layout) -> List<Text> {
  var found = List<Text>()
  cut = layout.cuts.count(cuts => not cuts.is_whole())
  if cut > 0 { found.push("{cut.with_noun("area", "areas")} cut") }
  misfits = layout.books.count(book => not book.title.fits())
  if misfits > 0 { found.push("{misfits.with_noun("title", "titles")} too big") }
  found
}
