// Sets a title down a spine, in as few lines as the spine's height allows.
import unicode
import ./plan { Lettering, Mm }

// How much room is left, inside the margins. A negative length is how much is missing.
pub data TitleFit { lines: List<Text>, spare_width: Mm, spare_length: Mm }

pub fn TitleFit.fits(self) -> Bool { @spare_width >= 0 and @spare_length >= 0 }

// A wide character, as in Chinese, counts as two letters, and a combining accent as none.
fn length_of(line: Str, lettering: Lettering) -> Mm {
  Mm(lettering.letter_width_mm) * unicode.display_width(line)
}

// Whether these lines have all of the title's words and no others, whole and in order.
spec fn spell(lines: [Text], title: Str) -> Bool {
  lines.join(" ") == title.bytes.word_list().join(" ")
}

// A proof's bytes needn't be text, so this first asks what's true of any line in the program.
spec fn overruns(line: [u8], room: Int, lettering: Lettering) -> Bool {
  line.size <= 1 << 48
    and line.utf8() is some(text)
    and unicode.display_width(text) * lettering.letter_width_mm.units > room
}

// Whether a line only ends where the next word wouldn't fit, and only a single word overruns.
spec fn are_filled(lines: [Text], room: Int, lettering: Lettering) -> Bool {
  (every line in lines { not (overruns(line, room, lettering) and line.has(' ')) })
    and every i in 1..lines.size {
      overruns(lines[i - 1].bytes + " " + lines[i].bytes.cut(' ').0, room, lettering)
    }
}

// A word that's longer than `room` gets a line of its own, and overruns it.
fn break_into_lines(title: Str, room: Mm, lettering: Lettering) -> List<Text> {
  claim spell(result, title)
  claim are_filled(result, room.units, lettering)

  spec words = title.bytes.word_list()
  spec var done = 0
  var lines = List<Text>()
  for word in title.words() {
    // The first `done` words have been placed, and the rest are still to come.
    invariant 0 <= done <= words.size and _rest.remaining() == words[done..]

    // The lines spell the words that have been placed.
    invariant lines.is_empty() == (done == 0) and lines.join(" ") == words[..done].join(" ")

    spec done += 1
    if lines.last() is some(line) and length_of("{line} {word}", lettering) <= room {
      lines[lines.size - 1].add(" {word}")
    } else {
      lines.push(word)
    }
  }

  lines
}

// Whether these lines, side by side, stay inside the margins of a spine.
pub spec fn are_inside(lines: [Text], spine: Mm, height: Mm, lettering: Lettering) -> Bool {
  lines.size * lettering.line_height_mm.units + 2 * lettering.side_margin_mm.units <= spine.units
    and 2 * lettering.end_margin_mm.units <= height.units
    and every line in lines {
      unicode.display_width(line) * lettering.letter_width_mm.units
          + 2 * lettering.end_margin_mm.units
        <= height.units
    }
}

// Whether these are this title's own lines, and they're said to fit exactly when they do.
pub spec fn TitleFit.judges(self, title: Str, spine: Mm, height: Mm, lettering: Lettering) -> Bool {
  spell(@lines, title)
    and are_filled(@lines, height.units - 2 * lettering.end_margin_mm.units, lettering)
    and @fits() == are_inside(@lines, spine, height, lettering)
}

pub fn TitleFit.of(title: Str, spine: Mm, height: Mm, lettering: Lettering) -> TitleFit {
  claim result.judges(title, spine, height, lettering)

  // With just the room that's said to be spare taken away, or what's missing added, they'd fit
  // exactly.
  claim every other_spine: Mm {
    every other_height: Mm {
      are_inside(result.lines, other_spine, other_height, lettering)
        == (other_spine.units >= spine.units - result.spare_width.units
          and other_height.units >= height.units - result.spare_length.units)
    }
  }

  room = height - Mm(lettering.end_margin_mm) * 2
  lines = break_into_lines(title, room, lettering)
  var longest: Mm = 0
  for line in lines { longest = max(longest, length_of(line, lettering)) }

  width = Mm(lettering.line_height_mm) * lines.size + Mm(lettering.side_margin_mm) * 2
  TitleFit { lines, spare_width: spine - width, spare_length: room - longest }
}
