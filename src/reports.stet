// The contents pages and the measurements, as they're saved.
import csv
import unicode
import ./layout { Layout }
import ./plan { Plan }
import ./shelf { Strip }
import ./wording

const contents_columns = 60

// Returns every volume's contents pages, with a form feed between one page and the next.
pub fn contents(plan: Plan, layout: Layout) -> Text {
  var sheets = List<Text>()
  per_page = plan.binding.entries_per_contents_page
  for index, volume in plan.volumes {
    pages = layout.books[index].pages
    for page in pages.contents.first..=pages.contents.last {
      heading = if page == pages.contents.first { "Contents" } else { "Contents, continued" }
      var sheet = "{plan.title}\nVolume {index + 1}: {volume.title}\n\n{heading}\n\n"
      first = (page - pages.contents.first) * per_page
      for row in first..min(first + per_page, volume.stories.size) {
        sheet.add(contents_entry(volume.stories[row].title, pages.stories[row].first))
      }

      sheets.push(sheet + "\n[page {page} of {pages.total}]\n")
    }
  }

  sheets.join("\x0c\n")
}

// A long title makes its line longer, and is never shortened.
fn contents_entry(title: Str, page: Int) -> Text {
  dots = max(contents_columns - unicode.display_width(title) - "{page}".size - 2, 3)
  "{title} {".".repeat(dots)} {page}\n"
}

const slice_headings: List<Text> = [
  "part", "volume", "title", "pages", "left_mm", "width_mm", "height_mm",
  "left_px", "width_px", "top_px", "height_px", "problems",
]

// Returns a row for each spine and each gap, from left to right.
pub fn slices(plan: Plan, layout: Layout) -> Text {
  var sheet = csv.Writer.for_people(',', [:general, :general, :words])
  sheet.write_row(slice_headings)
  for index, book in layout.books {
    spine: List<Text> = ["spine", "{index + 1}", plan.volumes[index].title, "{book.pages.total}"]
    slice = measurements(layout.shelf.slices[index], plan, layout)
    sheet.write_row(spine + slice + [spine_problems(plan, layout, index)])

    if layout.shelf.gaps.get(index) is some(gap) {
      blanks: List<Text> = ["gap", "", "", ""]
      sheet.write_row(
        blanks + measurements(gap, plan, layout) + [gap_problems(plan, layout, index)]
      )
    }
  }

  // Without this mark, Excel garbles accented letters.
  "\u{feff}{sheet.take_text()}"
}

fn measurements(strip: Strip, plan: Plan, layout: Layout) -> List<Text> {
  top = layout.shelf.top_row
  [
    wording.number(strip.left),
    wording.number(strip.width),
    wording.number(plan.binding.spine_height_mm),
    "{strip.from}",
    "{strip.to - strip.from}",
    "{top}",
    "{plan.picture.height - top}",
  ]
}

fn spine_problems(plan: Plan, layout: Layout, index: Size) -> Text {
  var problems = List<Text>()
  title = layout.books[index].title
  if not title.fits() { problems.push("title is {wording.title_fit(title)}") }

  slice = layout.shelf.slices[index]
  for number, area in plan.picture.areas {
    if layout.cuts[number].is_trimmed
        and slice.from < area.left + area.width
        and area.left < slice.to {
      problems.push("head cuts {area.name}")
    }
  }

  for number, area in plan.picture.areas {
    if layout.near_folds[number] is some(near) and near.volume == index {
      problems.push("{area.name} is {wording.from_fold(near)}")
    }
  }

  excess = layout.books[index].excess
  if excess != 0 { problems.push(wording.excess_pages(excess)) }
  missing = layout.shelf.missing_rows()
  if missing > 0 { problems.push("picture is {missing} px short") }
  problems.join("; ")
}

fn gap_problems(plan: Plan, layout: Layout, index: Size) -> Text {
  require layout.cuts.size == plan.picture.areas.size

  // It lists all the areas that this gap cuts, whatever else cuts them, and no others.
  claim result
    == range_list(0, layout.cuts.size)
      .filter(number => layout.cuts[number].gaps.has(index))
      .map(number => "cuts " + plan.picture.areas[number].name.bytes)
      .join("; ")

  var problems = List<Text>()
  for number, area in plan.picture.areas {
    if layout.cuts[number].gaps.has(index) { problems.push("cuts {area.name}") }
  }

  problems.join("; ")
}
