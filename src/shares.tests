test "spare frames go to the largest remainders, and then to the earliest" {
  expect share_out(50, [12, 24, 36, 24]) == [6, 13, 19, 12]
  expect share_out(8, [24, 24, 24]) == [3, 3, 2]
}

test "a panel with none takes one from whichever is then the longest" {
  expect share_out(5, [1, 100, 100]) == [1, 2, 2]
  expect share_out(6, [100, 100, 1]) == [2, 3, 1]
  expect share_out(8, [1, 1, 1, 100, 100]) == [1, 1, 1, 2, 3]
  expect share_out(3, [1, 100, 1]) == [1, 1, 1]
}

test "the largest counts and lengths are shared exactly" {
  most: Frames = 4_294_967_295
  expect share_out(most, [most]) == [most]
  expect share_out(most, [most, most, 1]) == [2_147_483_647, 2_147_483_647, 1]
}

// Follows README.md's rule for `fit`, a frame at a time.
fn by_hand(count: Frames, lengths: [Frames]) -> List<i128> {
  total = i128(lengths.sum(length => Int(length)))
  var shares = lengths.map(length => i128(count) * length / total)
  var remainders = lengths.map(length => i128(count) * length % total)
  while shares.sum() < count {
    at = earliest_largest(remainders)
    shares[at] += 1
    remainders[at] = -1
  }

  while shares.find(0) is some(empty) {
    longest = earliest_largest(shares)
    shares[longest] -= 1
    shares[empty] = 1
  }

  shares
}

fn earliest_largest(numbers: [i128]) -> Size {
  numbers.find_where(number => numbers.all(other => other <= number)) else panic("it's empty")
}

type Extra = Int where 0 <= it <= 100

test "any lengths are shared as they would be by hand" (lengths: List<Frames>, extra: Extra) {
  if lengths.is_empty() { return }
  count = Frames(each(lengths.size + extra, 4_294_967_295 - extra))
  with_ties = lengths.map(length => Frames([1, 2, 24, 100][length % 4]))
  for given in [lengths, with_ties] {
    expect share_out(count, given).map(share => i128(share)) == by_hand(count, given)
  }
}
