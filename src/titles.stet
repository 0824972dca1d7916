// Sets a title down a spine, in as few lines as the spine's height allows.
import unicode
import ./plan { Lettering, Mm }

// How much room is left, inside the margins. A negative length is how much is missing.
pub data TitleFit { lines: List<Text>, spare_width: Mm, spare_length: Mm }

pub fn TitleFit.fits(self) -> Bool { @spare_width >= 0 and @spare_length >= 0 }

// A wide character, as in Chinese, counts as two letters, and a combining accent as none.
fn length_of(line: Str, lettering: Lettering) -> Mm {
  Mm(lettering.letter_width_mm) * unicode.display_width(line)
}

// A word that's longer than `room` gets a line of its own, and overruns it.
fn break_into_lines(title: Str, room: Mm, lettering: Lettering) -> List<Text> {
  var lines = List<Text>()
  for word in title.words() {
    if lines.last() is some(line) and length_of("{line} {word}", lettering) <= room {
      lines[lines.size - 1].add(" {word}")
    } else {
      lines.push(word)
    }
  }

  lines
}

// Whether these lines, side by side, stay inside the margins of a spine.
pub spec fn are_inside(lines: [Text], spine: Mm, height: Mm, lettering: Lettering) -> Bool {
  lines.size * lettering.line_height_mm.units + 2 * lettering.side_margin_mm.units <= spine.units
    and 2 * lettering.end_margin_mm.units <= height.units
    and every line in lines {
      unicode.display_width(line) * lettering.letter_width_mm.units
          + 2 * lettering.end_margin_mm.units
        <= height.units
    }
}

pub fn TitleFit.of(title: Str, spine: Mm, height: Mm, lettering: Lettering) -> TitleFit {
  claim result.fits() == are_inside(result.lines, spine, height, lettering)

  room = height - Mm(lettering.end_margin_mm) * 2
  lines = break_into_lines(title, room, lettering)
  var longest: Mm = 0
  for line in lines { longest = max(longest, length_of(line, lettering)) }

  width = Mm(lettering.line_height_mm) * lines.size + Mm(lettering.side_margin_mm) * 2
  TitleFit { lines, spare_width: spine - width, spare_length: room - longest }
}
