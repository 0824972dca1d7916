// Draws the books on their shelf, with the protected areas outlined, and ✗ where one is cut.
//
// A real gap is narrower than a cell, so each gets a whole column, and each spine is drawn from its
// own slice. That way an outline is on the same spines here as it will be in print.
import unicode
import extra/tui { Color, Frame, Style }
import ./app { App }
import ./artwork { Rgb }
import ./cuts { Cuts }
import ./layout { Layout }
import ./plan { Area }
import ./titles { TitleFit }
import ./wording

// Enough for a volume's number and a mark.
const min_spine_columns = 4

// A terminal is short of rows, so the shelf may be drawn up to this much too wide.
const max_stretch = 1.6

const sample_points = [(0.25, 0.25), (0.75, 0.25), (0.25, 0.75), (0.75, 0.75)]

// The picture if there's no artwork, and a spine above the top of the picture.
const cloth = Rgb { red: 70, green: 80, blue: 110 }
const bare = Rgb { red: 150, green: 145, blue: 135 }

const good = Color.rgb(140, 255, 160)
const bad = Color.rgb(255, 96, 96)
const chosen = Color.rgb(255, 230, 90)
const cut_style = Style { color: :rgb(255, 255, 255), background: :rgb(210, 0, 0), bold: true }

// Cells from `first` to `last`, both included.
data Cells { first: Int, last: Int }

// The picture's pixels from `from` up to `to`, spread over some cells.
data Axis { from: Int, to: Int, cells: Int }

// Returns the cells that these pixels touch, or none if they're off the axis.
fn Axis.cells_of(self, start: Int, size: Int) -> Cells? {
  (low, high) = (max(start, @from) - @from, min(start + size, @to) - @from)
  if low >= high or @cells == 0 { return none }
  pixels = @to - @from
  Cells { first: low * @cells / pixels, last: (high * @cells).ceil_div(pixels) - 1 }
}

fn Axis.pixel_at(self, cell: F64) -> F64 { F64(@from) + F64(@to - @from) * cell / F64(@cells) }

pub fn draw(edit frame: Frame, app: App, layout: Layout) {
  // The last row is for the labels.
  down = Axis {
    from: layout.shelf.top_row,
    to: app.plan.picture.height,
    cells: max(frame.rows - 1, 0),
  }

  widths = spine_columns(app, layout, frame.columns, down.cells)
  var left = left_edge(widths, app.cursor.volume, frame.columns)
  for index, columns in widths {
    if left + columns >= 0 and left < frame.columns {
      slice = layout.shelf.slices[index]
      spine = Spine {
        app,
        left,
        across: Axis { from: slice.from, to: slice.to, cells: columns },
        down,
      }

      draw_book(edit frame, layout, index, spine)
    }

    left += columns + 1
  }
}

fn spine_columns(app: App, layout: Layout, columns: Int, rows: Int) -> List<Int> {
  // A cell is about twice as tall as it's wide.
  true_columns = F64(layout.shelf.width) / F64(app.plan.binding.spine_height_mm) * F64(rows * 2)
  room = min(F64(columns), true_columns * max_stretch) - F64(layout.shelf.gaps.size)
  all_spines = F64(layout.books.sum(book => book.spine))
  var widths = layout.books.map(book => {
    max((F64(book.spine) / all_spines * room).to_int_clamped(0, columns), min_spine_columns)
  })

  // The widest books make up for the thin ones that were widened, if that keeps them all in view.
  available = columns - layout.shelf.gaps.size
  if widths.size * min_spine_columns <= available {
    while widths.sum() > available and widths.find_max_by(width => width) is some(widest) {
      widths[widest] -= 1
    }
  }

  widths
}

// Centres the shelf, or if it's too long for that, the selected book.
fn left_edge(widths: [Int], selected: Size, columns: Int) -> Int {
  total = widths.sum() + widths.size - 1
  if total <= columns { return (columns - total) / 2 }
  middle = widths[..selected].sum() + selected + widths[selected] / 2
  (columns / 2 - middle).clamp(columns - total, 0)
}

// Where one spine is on the screen, and which part of the picture it shows.
data Spine { app: read App, left: Int, across: Axis, down: Axis }

fn draw_book(edit frame: Frame, layout: Layout, index: Size, spine: Spine) {
  app = spine.app
  (columns, rows) = (spine.across.cells, spine.down.cells)
  for row in 0..rows {
    for column in 0..columns { draw_picture(edit frame, spine, column, row) }
  }

  title = layout.books[index].title
  if app.is_shelf_large { draw_title(edit frame, spine, title) }

  for number, area in app.plan.picture.areas {
    is_chosen = app.focus is :areas and number == app.area
    draw_outline(
      edit frame,
      spine,
      area,
      if is_chosen { chosen } else if layout.is_flagged(number) { bad } else { good },
    )
  }

  // These come after all the outlines, so that none can hide one.
  for number, area in app.plan.picture.areas {
    draw_cuts(edit frame, spine, index, area, layout.cuts[number])
  }

  label = "{index + 1}{wording.mark(title.fits())}"
  style = Style {
    color: if title.fits() { :green } else { :red },
    reverse: index == app.cursor.volume,
  }

  frame.put(spine.left + max(columns - label.char_count(), 0) / 2, rows, label, style)
}

// Marks where an area is cut by the head of this book's spine, and by the gap to its right.
fn draw_cuts(edit frame: Frame, spine: Spine, index: Size, area: Area, cuts: Cuts) {
  if spine.down.cells == 0 { return }
  if cuts.gaps.has(index) {
    // An area that's wholly above the head has no rows, and if it's in the gap, no other mark.
    cut = spine.down.cells_of(area.top, area.height) else Cells { first: 0, last: 0 }
    column = spine.left + spine.across.cells
    for row in cut.first..=cut.last { frame.put(column, row, "✗", cut_style) }
  }

  if cuts.is_trimmed and spine.across.cells_of(area.left, area.width) is some(cut) {
    for column in cut.first..=cut.last { frame.put(spine.left + column, 0, "✗", cut_style) }
  }
}

// The first line is on the right, as it is when a title reads downward. Each letter takes a row.
fn draw_title(edit frame: Frame, spine: Spine, title: TitleFit) {
  (columns, rows) = (spine.across.cells, spine.down.cells)
  if rows == 0 { return }
  lines = title.lines.first_items(columns / 2)
  for number, line in lines {
    var letters = unicode.graphemes(line).map(letter => Text(letter))
    hides_later_lines = number == lines.size - 1 and lines.size < title.lines.size
    if letters.size > rows or hides_later_lines {
      letters.truncate(rows - 1)
      letters.push("…")
    }

    column = (columns + 2 * lines.size) / 2 - 2 * number - 2
    top = (rows - letters.size) / 2
    color = if title.fits() { Color.rgb(255, 255, 255) } else { bad }
    for offset, letter in letters { spine.write(edit frame, column, top + offset, letter, color) }
  }
}

table border(top: Bool, bottom: Bool, left: Bool, right: Bool) -> Str? {
  true  | true  | true  | true  => "□"
  true  | true  | true  | _     => "["
  true  | true  | _     | true  => "]"
  true  | true  | _     | _     => "="
  _     | _     | true  | true  => "║"
  true  | _     | true  | _     => "┌"
  true  | _     | _     | true  => "┐"
  _     | true  | true  | _     => "└"
  _     | true  | _     | true  => "┘"
  false | false | false | false => none
  _     | _     | false | false => "─"
  _     | _     | _     | _     => "│"
}

// An outline is left open where the area goes on past the edge of the spine.
fn draw_outline(edit frame: Frame, spine: Spine, area: Area, color: Color) {
  columns = spine.across.cells_of(area.left, area.width) else return
  rows = spine.down.cells_of(area.top, area.height) else return
  has_left = area.left >= spine.across.from
  has_right = area.left + area.width <= spine.across.to
  for row in rows.first..=rows.last {
    for column in columns.first..=columns.last {
      is_left = has_left and column == columns.first
      is_right = has_right and column == columns.last
      if border(row == rows.first, row == rows.last, is_left, is_right) is some(line) {
        spine.write(edit frame, column, row, line, color)
      }
    }
  }

  if tui.display_width(area.name) < columns.last - columns.first {
    spine.write(edit frame, columns.first + 1, rows.first, area.name, color)
  }
}

// Each cell shows two patches of the picture, one above the other.
fn draw_picture(edit frame: Frame, spine: Spine, column: Int, row: Int) {
  style = Style {
    color: on_screen(spine.patch(column, 2 * row)),
    background: on_screen(spine.patch(column, 2 * row + 1)),
  }

  frame.put(spine.left + column, row, if spine.app.artwork is none { "░" } else { "▀" }, style)
}

// Returns the average of a few points in half of a cell.
fn Spine.patch(self, column: Int, half_row: Int) -> Rgb {
  picture = @app.plan.picture
  artwork.mix(sample_points.map(((right, below)) => {
    x = @across.pixel_at(F64(column) + right) / F64(picture.width)
    y = @down.pixel_at((F64(half_row) + below) / 2.0) / F64(picture.height)
    if y < 0.0 {
      bare
    } else if @app.artwork is some(colors) {
      colors.color_at(x, y)
    } else {
      cloth
    }
  }))
}

// The picture shows through behind the text, but darker, so that the text can be read.
fn Spine.write(self, edit frame: Frame, column: Int, row: Int, text: Str, color: Color) {
  var at = column
  for letter in unicode.graphemes(text) {
    behind =
      artwork.mix([@patch(at, 2 * row), @patch(at, 2 * row + 1), Rgb { red: 0, green: 0, blue: 0 }])
    frame.put(@left + at, row, letter, Style { color, background: on_screen(behind), bold: true })
    at += tui.display_width(letter)
  }
}

fn on_screen(color: Rgb) -> Color { :rgb(color.red, color.green, color.blue) }
