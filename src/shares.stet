// Shares a number of frames among panels, in proportion to their lengths.
import ./timeline { Frames }

pub fn share_out(count: Frames, lengths: [Frames]) -> List<Frames> {
  require 1 <= lengths.size <= count
  claim result.size == lengths.size and result.sum() == count

  var (shares, remainders) = rounded_down(count, lengths)
  hand_out(edit shares, count - shares.sum(), remainders)
  fill_empty(edit shares)
  shares.map(share => Frames(share))
}

// Returns each share, and the remainder of the division that gave it.
fn rounded_down(count: Frames, lengths: [Frames]) -> (List<Int>, List<Int>) {
  require 1 <= lengths.size <= count
  claim result.0.size == lengths.size and result.1.size == lengths.size
  claim result.0.all(share => share >= 0)
  claim 0 <= count - result.0.sum() <= lengths.size

  total = lengths.sum()
  var shares = List<Int>(), remainders = List<Int>()
  for at, length in lengths {
    invariant shares.sum() * total + remainders.sum() == count * lengths[..at].sum()
    invariant 0 <= remainders.sum() <= at * total

    scaled = i128(count) * length
    shares.push(Int(scaled / total))
    remainders.push(Int(scaled % total))
  }

  (shares, remainders)
}

// Gives the spare frames to the largest remainders. The sort is stable, so ties go to the earliest.
fn hand_out(edit shares: List<Int>, spare: Int, remainders: [Int]) {
  require 0 <= spare <= shares.size and remainders.size == shares.size
  claim shares.size == old shares.size and shares.sum() == old shares.sum() + spare
  claim every at, share in shares { share >= (old shares)[at] }

  order = List.filled_by(shares.size, at => at).sorted_by(at => -remainders[at])
  for rank in 0..spare { shares[order[rank]] += 1 }
}

// Each empty share takes a frame from whichever is then the longest, or the earliest of those.
fn fill_empty(edit shares: List<Int>) {
  proved require shares.all(share => share >= 0) and shares.sum() >= shares.size
  claim shares.size == old shares.size and shares.sum() == old shares.sum()
  claim shares.all(share => share >= 1)

  for at in 0..shares.size {
    if shares[at] > 0 { continue }
    longest = shares.find_max_by(share => share) else panic("there's at least this share")
    shares[longest] -= 1
    shares[at] += 1
  }
}
