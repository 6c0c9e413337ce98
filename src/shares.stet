// Shares a number of frames among panels, in proportion to their lengths.
import ./timeline { Frames }

pub fn share_out(count: Frames, lengths: [Frames]) -> List<Frames> {
  require 1 <= lengths.size <= count

  var (shares, remainders) = rounded_down(count, lengths)
  hand_out(edit shares, count - shares.sum(), remainders)
  fill_empty(edit shares)
  shares.map(share => Frames(share))
}

// Returns each share, and the remainder of the division that gave it.
fn rounded_down(count: Frames, lengths: [Frames]) -> (List<Int>, List<Int>) {
  total = lengths.sum(length => Int(length))
  var shares = List<Int>(), remainders = List<Int>()
  for length in lengths {
    scaled = i128(count) * length
    shares.push(Int(scaled / total))
    remainders.push(Int(scaled % total))
  }

  (shares, remainders)
}

// Gives the spare frames to the largest remainders. The sort is stable, so ties go to the earliest.
fn hand_out(edit shares: List<Int>, spare: Int, remainders: [Int]) {
  order = List.filled_by(shares.size, at => at).sorted_by(at => -remainders[at])
  for rank in 0..spare { shares[order[rank]] += 1 }
}

// Each empty share takes a frame from whichever is then the longest, or the earliest of those.
fn fill_empty(edit shares: List<Int>) {
  for at in 0..shares.size {
    if shares[at] > 0 { continue }
    longest = shares.find_max_by(share => share) else panic("there's at least this share")
    shares[longest] -= 1
    shares[at] += 1
  }
}
