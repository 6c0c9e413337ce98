test "panels follow each other with no gap" {
  expect lay_out([]).is_empty()
  expect lay_out([24, 1, 12]).map(span => (span.first, span.last)) == [(1, 24), (25, 25), (26, 37)]
}

test "the longest panels add up exactly" {
  expect lay_out([4_294_967_295, 4_294_967_295])[1].last == 8_589_934_590
}

test "a timecode counts from zero, and carries into each larger unit" {
  expect Span { first: 1, last: 24 }.start_time(24) == "00:00:00:00"
  expect Span { first: 25, last: 25 }.start_time(24) == "00:00:01:00"
  expect timecode(25 * 3600 - 1, 25) == "00:59:59:24"
  expect timecode(25 * 3600, 25) == "01:00:00:00"
}
