test "pictures are panels, unless they're hidden or have a temporary name" {
  expect is_panel(each("1.png", "sc 2.p3.JPG", "opening.tiff"))
  expect "avif bmp exr gif jpeg jpg png psd svg tga tif tiff webp".words()
    .all(kind => is_panel("1.{kind}"))
  expect not is_panel(each("", "png", "._1.png", "1.png~", "1.png.tmp", "Thumbs.db"))
}

test "numbers are compared by value, and an in-between follows its panel" {
  story: List<Text> = [
    "p0.png", "p2.png", "P9.png", "p010.png", "p10.png", "p10-1.png", "p10.5.png", "p10a.png",
    "p11.png", "p99999999999999999999999.png", "sc2_p10.png", "sc10_p2.png", "é1.png",
  ]

  expect in_story_order(story.reversed()) == story
}

test "the order doesn't depend on how the folder was listed" (names: List<Text>) {
  expect in_story_order(names) == in_story_order(names.reversed())
}
