// Helpers for tests, in which a letter stands for a drawing, so that "ABC" is three panels.
import ./fingerprint { Fingerprint }

pub fn drawings(letters: Str) -> List<Fingerprint> {
  letters.bytes.map(letter => fingerprint.of([letter]))
}
