// Chooses which part of a long list is on the screen.

// Scrolls so that the selected item is near the middle of those that are shown.
pub fn first_visible(selected: Int, visible: Int, count: Int) -> Size {
  max(min(selected - visible / 2, count - visible), 0)
}
