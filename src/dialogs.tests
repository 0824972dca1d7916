// The forms on the screen. saving.tests and finding.tests have the other dialogs.
import ./testing/keystrokes { ctrl_u, escape, set_option, tabs_between }
import ./testing/samples { three_volumes }
import ./testing/screen { Screen, after_typing, blank_artwork, order_after }

test "a form with a mistake stays open at that field" {
  expect after_typing("aFir\r").text().contains("Pages must be a whole number")
  expect after_typing("a \t3\r").text().contains("Title must be one line")
  expect order_after("aFir\r12\r") == "AFB|C|DE"
  expect order_after("aFir\t{each("0", "-1", "1.5", "99999999999999999999")}\r") == "AB|C|DE"
  expect order_after("aFir\t12" + escape + "L") == "B|AC|DE"
}

test "a short screen says why the options were refused" {
  var screen = Screen(three_volumes(), (80, 16))
  expect screen.press(set_option(:picture_width, "x"))
    .text()
    .contains("Picture width (px) must be a whole number")
}

type Height = Int where 8 <= it <= 24

test "a refused form shows the reason, the field and the way out" (
  rows: Height,
  wrong: u8,
  onward: u8,
) {
  var screen = Screen(three_volumes(), (80, rows))
  _ = screen.press(each("o", "e", "t", "\te"))
  some(:form(form)) = copy screen.app.dialog else panic("no form opened")

  // Only a limit may be blank. Enter may be pressed in any other field.
  count = form.entries.size
  field = form.entries[wrong % count].field
  spoil = if field is :fewest_pages | :most_pages { "0" } else { ctrl_u }
  frame = screen.press("\t".repeat(wrong % count) + spoil + "\t".repeat(onward % count) + "\r")
  label = field.label
  expect frame.text().contains("{label} must be") and frame.text().contains("Esc cancel")
  expect frame.text().contains("│ {label}  ")
}

test "all the options show at 80 by 24, and the last scrolls into view if warnings need the room" {
  var screen = Screen(three_volumes())
  text = screen.press("o").text()
  expect text.contains("│ Title  ") and text.contains("│ Fold margin (mm)  ")

  screen.app.artwork = blank_artwork(150, 110)
  scrolled = screen.press(tabs_between(:title, :fold_margin)).text()
  expect scrolled.contains("│ Fold margin (mm)  ")
  expect scrolled.contains("The shapes differ: picture.ppm is 150×110, options say 4000×10000.")
}
