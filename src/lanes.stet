// Draws the volumes side by side, each as a lane of its stories.
import extra/tui { Frame, Style }
import ./app { App }
import ./layout { Layout }
import ./scrolling
import ./wording

const min_lane_columns = 19
const plain = Style {}
const dim = Style { dim: true }

pub fn draw(edit frame: Frame, app: App, layout: Layout) {
  count = app.plan.volumes.size
  visible = (frame.columns / min_lane_columns).clamp(1, count)
  first = scrolling.first_visible(app.cursor.volume, visible, count)
  for slot in 0..visible {
    left = frame.columns * slot / visible
    right = frame.columns * (slot + 1) / visible
    var lane = Frame.new((right - left, frame.rows))
    draw_lane(edit lane, app, layout, first + slot)
    frame.put_frame(left, 0, lane)
  }

  if first > 0 { frame.put(0, 0, "◀", plain) }
  if first + visible < count { frame.put(frame.columns - 1, 0, "▶", plain) }
}

fn draw_lane(edit frame: Frame, app: App, layout: Layout, index: Size) {
  book = layout.books[index]
  slice = layout.shelf.slices[index]
  volume = app.plan.volumes[index]
  is_current = index == app.cursor.volume
  has_focus = is_current and app.focus is :stories
  for row in 0..frame.rows { frame.put(0, row, "│", dim) }

  heading = Style { bold: true, color: if has_focus { :cyan } else { :usual } }
  put_line(edit frame, 0, "{index + 1} {volume.title}", "", heading)
  put_line(edit frame, 1, "{book.pages.total} pp", wording.mm(book.spine), plain)
  put_line(edit frame, 2, "{book.pages.spare()} spare", "", dim)
  put_line(edit frame, 3, "{slice.from}–{slice.to} px", "", dim)
  fits = book.title.fits()
  verdict = Style { color: if fits { :green } else { :red } }
  put_line(edit frame, 4, "{wording.mark(fits)} {wording.title_fit(book.title)}", "", verdict)

  var top = 5
  if book.excess != 0 {
    // A long count takes a second row, and isn't shortened.
    warning = tui.Run { text: wording.excess_pages(book.excess) }
    for row in tui.wrap([warning], max(frame.columns - 2, 1)) {
      put_line(edit frame, top, row.map(run => run.text).join("").trim_end(), "", Style {
        color: :red,
      })

      top += 1
    }
  }

  if volume.stories.is_empty() {
    return put_line(edit frame, top, "no stories", "", Style { dim: true, reverse: has_focus })
  }

  count = volume.stories.size
  visible = max(frame.rows - top, 0)
  first = if is_current { scrolling.first_visible(app.cursor.row, visible, count) } else { 0 }
  end = min(first + visible, count)
  for row in first..end {
    story = volume.stories[row]
    style = Style { reverse: has_focus and row == app.cursor.row }
    put_line(edit frame, top + row - first, story.title, "{story.pages}", style)
    if story.is_pinned { frame.put(frame.columns - 1, top + row - first, "◆", plain) }
  }

  if first > 0 { frame.put(0, top, "↑", plain) }
  if end < count { frame.put(0, frame.rows - 1, "↓", plain) }
}

// Writes a row of a lane. If there's too little room, it's the text on the left that's shortened.
fn put_line(edit frame: Frame, row: Int, left: Str, right: Str, style: Style) {
  columns = max(frame.columns - 2, 0)
  right_columns = tui.display_width(right)
  room = if right.is_empty() { columns } else { max(columns - right_columns - 1, 0) }
  frame.put(1, row, " ".repeat(columns), style)
  frame.put(1, row, tui.truncate(left, room), style)
  frame.put(1 + max(columns - right_columns, 0), row, right, style)
}
