// The picture's colours, read from a binary PPM file. Only the preview uses them, so they may be at
// a lower resolution than the plan gives for the picture.

import ./plan

pub data Rgb { red: u8, green: u8, blue: u8 }

pub type Artwork {
  pub readonly width: plan.Count,
  pub readonly height: plan.Count,
  pixels: List<Rgb>,
}

pub table Damage | message: LogLine {
  not_ppm        | "it isn't a binary PPM (P6) file"
  bad_header     | "its header is damaged"
  cut_short      | "it's cut short"
}

pub Damage is Shown {
  fn text(self) -> LogLine { @message }
}

// Returns the next number in the header, and moves past the one space or line break that ends it.
fn header_number(bytes: [u8], edit at: Size) -> plan.Count {
  while bytes.get(at) is some(byte) and (byte.is_space() or byte == '#') {
    at += if byte == '#' { bytes[at..].find_or_end('\n') } else { 1 }
  }

  size = bytes[at..].find_where(byte => byte.is_space()) else fail Damage.cut_short
  number = bytes[at..at + size].parse_digits(10) else fail Damage.bad_header
  at += size + 1
  plan.Count.of(number) else fail Damage.bad_header
}

pub fn Artwork.from_ppm(bytes: [u8]) -> Artwork {
  if not bytes.starts_with("P6") { fail Damage.not_ppm }
  var at: Size = 2
  width = header_number(bytes, edit at)
  height = header_number(bytes, edit at)
  brightest = header_number(bytes, edit at)
  if brightest > 65_535 { fail Damage.bad_header }

  sample_size = if brightest > 255 { 2 } else { 1 }
  samples = bytes.slice(at, at + width * height * 3 * sample_size) else fail Damage.cut_short
  pixels = List.filled_by(width * height, i => Rgb {
    red: level(samples, 3 * i, brightest),
    green: level(samples, 3 * i + 1, brightest),
    blue: level(samples, 3 * i + 2, brightest),
  })

  Artwork { width, height, pixels }
}

fn level(samples: [u8], index: Int, brightest: plan.Count) -> u8 {
  value = if brightest > 255 {
    Int(samples[2 * index]) * 256 + samples[2 * index + 1]
  } else {
    Int(samples[index])
  }

  u8(min(value, brightest) * 255 / brightest)
}

// `x` and `y` run from 0 to 1, from the top left corner.
pub fn Artwork.color_at(self, x: F64, y: F64) -> Rgb {
  column = (x * F64(@width)).floor().to_int_clamped(0, @width - 1)
  row = (y * F64(@height)).floor().to_int_clamped(0, @height - 1)
  @pixels[row * @width + column]
}

pub fn mix(colors: [Rgb]) -> Rgb {
  require colors.size > 0

  Rgb {
    red: u8(colors.sum(color => Int(color.red)) / colors.size),
    green: u8(colors.sum(color => Int(color.green)) / colors.size),
    blue: u8(colors.sum(color => Int(color.blue)) / colors.size),
  }
}
