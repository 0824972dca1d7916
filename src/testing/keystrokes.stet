// What a terminal sends for each key, for the tests here and the scripts in test/.
import ../forms { Field }

pub const escape = "\x1b"
pub const ctrl_c = "\x03"
pub const ctrl_l = "\x0c"
pub const ctrl_o = "\x0f"
pub const ctrl_u = "\x15"
pub const ctrl_z = "\x1a"
pub const delete = "\x1b[3~"
pub const up = "\x1b[A"
pub const down = "\x1b[B"
pub const right = "\x1b[C"
pub const shift_right = "\x1b[1;2C"
pub const home = "\x1b[H"
pub const end = "\x1b[F"

// The options, from the top down. They aren't taken from the form, so that tests check its order.
pub const option_fields: List<Field> = [
  :title,
  :picture_width,
  :picture_height,
  :section_pages,
  :front_pages,
  :entries,
  :leaf,
  :covers,
  :gap,
  :spine_height,
  :line_height,
  :letter_width,
  :side_margin,
  :end_margin,
  :fewest_pages,
  :most_pages,
  :fold_margin,
]

// Goes from one of the options to a later one.
pub fn tabs_between(from: Field, to: Field) -> Text { "\t".repeat(position(to) - position(from)) }

fn position(field: Field) -> Size { option_fields.find(field) else panic("{field} is no option") }

// Opens the options, replaces the text of these fields, and presses Enter. List them from the top
// down.
pub fn set_options(changes: [(Field, Str)]) -> Text {
  var keys = "o", at = Field.title
  for (field, text) in changes {
    keys.add("{tabs_between(at, field)}{ctrl_u}{text}")
    at = field
  }

  keys + "\r"
}

pub fn set_option(field: Field, text: Str) -> Text { set_options([(field, text)]) }
pub fn set_height(height: Int) -> Text { set_option(:picture_height, "{height}") }
pub fn set_margin(margin: Str) -> Text { set_option(:fold_margin, margin) }

pub fn set_size(width: Int, height: Int) -> Text {
  set_options([(:picture_width, "{width}"), (:picture_height, "{height}")])
}

pub fn set_limits(fewest: Str, most: Str) -> Text {
  set_options([(:fewest_pages, fewest), (:most_pages, most)])
}
