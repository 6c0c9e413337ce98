// Recognizes a drawing by its content. Drawing programs stamp each export with the time or the
// file's name, so a PNG's or a JPEG's metadata and color profile are left out.
import codec
import sha256 { Sha256 }

const hex_digits = ascii_set("0123456789abcdef")

pub type Fingerprint = Text where it.size == 64 and it.skip(0, hex_digits) == 64

// A file with a color profile also has a former fingerprint, from when the profile counted.
pub data Fingerprints { current: Fingerprint, former: Fingerprint? = none }

// A file in another format, or a damaged one, is known by all of its bytes.
pub fn read(file: [u8]) -> Fingerprints {
  hash_png(file) else hash_jpeg(file) else Fingerprints { current: codec.hex(sha256.sha256(file)) }
}

type Hash { current: Sha256 = Sha256.new(), former: Sha256? = none }

fn Hash.add(edit self, part: [u8]) {
  @current.add(part)
  if edit @former is some(former) { former.add(part) }
}

fn Hash.add_profile(edit self, part: [u8]) {
  var former = @former else @current
  former.add(part)
  @former = former
}

fn Hash.digest(self) -> Fingerprints {
  Fingerprints {
    current: codec.hex(@current.digest()),
    former: if @former is some(former) { codec.hex(former.digest()) } else { none },
  }
}

const png_signature: [u8; 8] = [0x89, 'P', 'N', 'G', '\r', '\n', 0x1a, '\n']
const png_metadata: List<Text> = ["tEXt", "zTXt", "iTXt", "tIME", "eXIf"]

fn hash_png(file: [u8]) -> Fingerprints? {
  var rest = try file.strip_prefix(png_signature), hash = Hash {}
  hash.add(png_signature)
  while not rest.is_empty() {
    // A chunk is its data's length, a kind, the data and a checksum.
    chunk = try rest.slice(0, Int(try rest.be32(0)) + 12)
    if chunk[4..8] == "iCCP".bytes {
      hash.add_profile(chunk)
    } else if not png_metadata.any(kind => chunk[4..8] == kind.bytes) {
      hash.add(chunk)
    }

    rest = rest[chunk.size..]
  }

  hash.digest()
}

const jpeg_signature: [u8; 2] = [0xff, 0xd8]
const jpeg_start_of_scan: u16 = 0xffda
const jpeg_app2: u16 = 0xffe2  // Other things than a color profile use this marker too.
const jpeg_metadata: [u16; 3] = [0xffe1, 0xffed, 0xfffe]  // Exif or XMP, Photoshop's, a comment

fn hash_jpeg(file: [u8]) -> Fingerprints? {
  var rest = try file.strip_prefix(jpeg_signature), hash = Hash {}
  hash.add(jpeg_signature)
  loop {
    marker = try rest.be16(0)
    if marker == jpeg_start_of_scan { break }

    // A segment's length counts all of it but the marker.
    segment = try rest.slice(0, Int(try rest.be16(2)) + 2)
    if marker == jpeg_app2 and rest[4..].starts_with("ICC_PROFILE\0") {
      hash.add_profile(segment)
    } else if not jpeg_metadata.has(marker) {
      hash.add(segment)
    }

    rest = rest[segment.size..]
  }

  hash.add(rest)
  hash.digest()
}
