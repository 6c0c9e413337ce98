import ./sketches { Format, drawing_of, jpeg_segment, png_chunk }

fn png(stamp: Str, pixels: Str) -> List<u8> {
  concat([
    png_signature,
    png_chunk("tEXt", stamp),
    png_chunk("IDAT", pixels),
    png_chunk("tIME", stamp),
  ])
}

fn jpeg(stamp: Str, pixels: Str) -> List<u8> {
  concat([jpeg_signature, jpeg_segment(0xe1, stamp), [0xff, 0xda], pixels])
}

test "the time of an export doesn't change a drawing" {
  expect drawing_of(png("Monday", "cat")) == drawing_of(png("Wednesday", "cat"))
  expect drawing_of(jpeg("Monday", "cat")) == drawing_of(jpeg("Wednesday", "cat"))
}

type Profile = List<Text> where it.size <= 3

test "whatever their color profiles, two pictures are one drawing just if their pixels agree" (
  first: Profile,
  second: Profile,
) {
  (format, letter) = (each(Format.all), u8(each('A', 'B')))
  expect (drawing_of(format.picture('A', first)) == drawing_of(format.picture(letter, second)))
    == (letter == 'A')
}

test "other pixels make another drawing" {
  expect drawing_of(png("Monday", "cat")) != drawing_of(png("Monday", "dog"))
  expect drawing_of(jpeg("Monday", "cat")) != drawing_of(jpeg("Monday", "dog"))
  expect drawing_of("<svg>cat</svg>") != drawing_of("<svg>dog</svg>")
}

// The other segments hold such things as the picture's size, its colors and its tables.
test "every JPEG segment counts, apart from Exif, Photoshop's, a comment and a color profile" {
  marker = u8(each(0xc0..=0xfe))
  segment = jpeg_segment(marker, "one")
  (before, after) = (jpeg_segment(0xe0, "JFIF"), jpeg("Monday", "cat")[2..])
  first = concat([jpeg_signature, before, segment, after])
  second = first.replace(segment, each(jpeg_segment(marker, "two"), []))
  expect (drawing_of(first) == drawing_of(second)) == (marker is 0xe1 | 0xed | 0xfe)
}

test "every PNG chunk counts, apart from text, time, Exif and the color profile" {
  metadata: List<Text> = ["tEXt", "zTXt", "iTXt", "tIME", "eXIf", "iCCP"]
  others: List<Text> = ["IHDR", "PLTE", "IDAT", "tRNS", "gAMA", "sRGB", "pHYs", "fdAT", "mkBF"]
  for kind in metadata + others {
    plain = png("Monday", "cat")
    first = plain + png_chunk(kind, "one")
    for second in [plain + png_chunk(kind, "two"), plain] {
      expect (drawing_of(first) == drawing_of(second)) == metadata.has(kind)
    }
  }
}

test "a damaged file is known by all of its bytes" {
  expect drawing_of(concat([png("Monday", "cat"), "one"]))
    != drawing_of(concat([png("Monday", "cat"), "two"]))
  expect drawing_of(jpeg("Monday", "cat")[..9]) != drawing_of(jpeg("Friday", "cat")[..9])
}

test "a file that's cut off before its pixels is another drawing" {
  whole = each(png("Monday", "cat"), jpeg("Monday", "a much longer cat"))
  expect drawing_of(whole[..each(0..30)]) != drawing_of(whole)
}

test "a damaged file has a fingerprint" (rest: List<u8>) {
  expect drawing_of(concat([png_signature, rest])) != drawing_of(concat([jpeg_signature, rest]))
}
