// Draws the list of protected areas, with what's wrong with each.
import extra/tui { Frame, Style }
import ./app { App }
import ./layout { Layout }
import ./scrolling
import ./wording

pub fn draw(edit frame: Frame, app: App, layout: Layout) {
  has_focus = app.focus is :areas
  frame.put(0, 0, "Protected areas", Style {
    bold: true,
    color: if has_focus { :cyan } else { :usual },
  })

  areas = app.plan.picture.areas
  if areas.is_empty() {
    return frame.put(0, 1, "none marked", Style { dim: true, reverse: has_focus })
  }

  visible = max(frame.rows - 1, 0)
  first = scrolling.first_visible(app.area, visible, areas.size)
  end = min(first + visible, areas.size)
  for index in first..end {
    is_good = not layout.is_flagged(index)
    color: tui.Color = if is_good { :green } else { :red }
    problem = wording.area_problem(layout, index)
    name = tui.truncate(
      areas[index].name,
      max(frame.columns - 3 - tui.display_width(problem), frame.columns / 3),
    )
    line = "{wording.mark(is_good)} {name} {problem}"
    style = Style { color, reverse: has_focus and index == app.area }
    frame.put(0, 1 + index - first, tui.truncate(line.trim_end(), frame.columns), style)
  }

  if end - first < areas.size {
    shown = tui.truncate("{first + 1}–{end} of {areas.size}", max(frame.columns - 16, 0))
    frame.put(16, 0, shown, Style { dim: true })
  }
}
