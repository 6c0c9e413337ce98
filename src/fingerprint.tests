fn png_chunk(kind: Str, contents: Str) -> List<u8> {
  concat([u32(contents.size).be_bytes(), kind, contents, "crc."])
}

fn png(stamp: Str, pixels: Str) -> List<u8> {
  concat([
    png_signature,
    png_chunk("tEXt", stamp),
    png_chunk("IDAT", pixels),
    png_chunk("tIME", stamp),
  ])
}

fn jpeg(stamp: Str, pixels: Str) -> List<u8> {
  concat([
    jpeg_signature,
    [0xff, 0xe1],
    u16(stamp.size + 2).be_bytes(),
    stamp,
    [0xff, 0xda],
    pixels,
  ])
}

test "the time of an export doesn't change a drawing" {
  expect of(png("Monday", "cat")) == of(png("Wednesday", "cat"))
  expect of(jpeg("Monday", "cat")) == of(jpeg("Wednesday", "cat"))
}

test "other pixels make another drawing" {
  expect of(png("Monday", "cat")) != of(png("Monday", "dog"))
  expect of(jpeg("Monday", "cat")) != of(jpeg("Monday", "dog"))
  expect of("<svg>cat</svg>") != of("<svg>dog</svg>")
}

test "a file that's cut off before its pixels is another drawing" {
  whole = each(png("Monday", "cat"), jpeg("Monday", "a much longer cat"))
  expect of(whole[..each(0..30)]) != of(whole)
}

test "a damaged file has a fingerprint" (rest: List<u8>) {
  expect of(concat([png_signature, rest])) != of(concat([jpeg_signature, rest]))
}
