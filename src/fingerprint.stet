// Recognizes a drawing by its content. Drawing programs stamp each export with the time or the
// file's name, so a PNG's or a JPEG's metadata is left out.
import codec
import sha256 { Sha256 }

const hex_digits = ascii_set("0123456789abcdef")

pub type Fingerprint = Text where it.size == 64 and it.skip(0, hex_digits) == 64

// A file in another format, or a damaged one, is known by all of its bytes.
pub fn of(file: [u8]) -> Fingerprint {
  codec.hex(hash_png(file) else hash_jpeg(file) else sha256.sha256(file))
}

const png_signature: [u8; 8] = [0x89, 'P', 'N', 'G', '\r', '\n', 0x1a, '\n']
const png_metadata: List<Text> = ["tEXt", "zTXt", "iTXt", "tIME", "eXIf"]

fn hash_png(file: [u8]) -> [u8; 32]? {
  var rest = try file.strip_prefix(png_signature), hash = Sha256.new()
  hash.add(png_signature)
  while not rest.is_empty() {
    // A chunk is its data's length, a kind, the data and a checksum.
    chunk = try rest.slice(0, Int(try rest.be32(0)) + 12)
    if not png_metadata.any(kind => chunk[4..8] == kind.bytes) { hash.add(chunk) }
    rest = rest[chunk.size..]
  }

  hash.digest()
}

const jpeg_signature: [u8; 2] = [0xff, 0xd8]
const jpeg_start_of_scan: u16 = 0xffda
const jpeg_metadata: [u16; 3] = [0xffe1, 0xffed, 0xfffe]  // Exif or XMP, Photoshop's, a comment

fn hash_jpeg(file: [u8]) -> [u8; 32]? {
  var rest = try file.strip_prefix(jpeg_signature), hash = Sha256.new()
  hash.add(jpeg_signature)
  loop {
    marker = try rest.be16(0)
    if marker == jpeg_start_of_scan { break }

    // A segment's length counts all of it but the marker.
    segment = try rest.slice(0, Int(try rest.be16(2)) + 2)
    if not jpeg_metadata.has(marker) { hash.add(segment) }
    rest = rest[segment.size..]
  }

  hash.add(rest)
  hash.digest()
}
