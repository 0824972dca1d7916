test "a picture's pixels are found from the top left" {
  artwork = Artwork.from_ppm("P6\n# made by hand\n2 2\n255\n" + "\n bcdefghijk")
  expect artwork.color_at(0.0, 0.0) == Rgb { red: 10, green: 32, blue: 'b' }
  expect artwork.color_at(0.5, 0.49) == Rgb { red: 'c', green: 'd', blue: 'e' }
  expect artwork.color_at(1.0, 1.0) == Rgb { red: 'i', green: 'j', blue: 'k' }
}

test "other depths are scaled" {
  expect Artwork.from_ppm("P6 1 1 3 \x00\x01\x03").color_at(0.0, 0.0)
    == Rgb { red: 0, green: 85, blue: 255 }
  expect Artwork.from_ppm("P6 1 1 512 \x00\x00\x01\x00\x02\x00").color_at(0.0, 0.0)
    == Rgb { red: 0, green: 127, blue: 255 }
}

test "a damaged file is refused" {
  expect Artwork.from_ppm("GIF89a") fails :not_ppm
  expect Artwork.from_ppm("P6 0 1 255 abc") fails :bad_header
  expect Artwork.from_ppm("P6 1 1 70000 abcdef") fails :bad_header
  expect Artwork.from_ppm("P6 1 1 # no end") fails :cut_short
  expect Artwork.from_ppm("P6 1000000 1000000 255 abc") fails :cut_short
}

test "no header makes the reader panic" (width: u8, height: u8, brightest: u16, rest: List<u8>) {
  for bytes in [concat(["P6 {width} {height} {brightest} ", rest]), concat(["P6", rest])] {
    artwork = Artwork.from_ppm(bytes) catch _ { continue }
    expect artwork.pixels.size == artwork.width * artwork.height
  }
}
