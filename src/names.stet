// Which files are panels, and the order that their names put them in.

const picture_extensions: List<Text> = [
  "avif", "bmp", "exr", "gif", "jpeg", "jpg", "png", "psd", "svg", "tga", "tif", "tiff", "webp",
]

const digits = ascii_set("0123456789")

// Returns the extension in lower case, or "" if there's none.
pub fn extension(name: Str) -> Text { (name.cut_last('.').1 else "").lower_ascii() }

pub fn is_panel(name: Str) -> Bool {
  not name.starts_with(".") and picture_extensions.has(extension(name))
}

// Some text and the number after it. The number has no leading zeros and is compared by its length
// first, so it can have any number of digits.
data NamePart { text: List<u8>, digit_count: Int, number: List<u8> }

NamePart is Ordered

fn parts_of(name: Str) -> List<NamePart> {
  claim terminates

  stem = name.cut_last('.').0.bytes.lower_ascii()
  var parts = List<NamePart>(), start = 0
  while start < stem.size {
    text_end = if stem[start..].find_in(digits) is some(offset) {
      start + offset
    } else {
      stem.size
    }

    number_start = stem.skip(text_end, "0")
    end = stem.skip(number_start, digits)
    number = stem[number_start..end]
    parts.push(NamePart { text: stem[start..text_end], digit_count: number.size, number })
    start = end
  }

  parts
}

// Sorts names as a person would, so p9 comes before p10, and p10 before p10a.
pub fn in_story_order(names: [Text]) -> List<Text> {
  claim result.size == names.size and names.all(name => result.has(name))

  names.map(name => (parts_of(name), copy name)).sorted().map(((_, name)) => copy name)
}
