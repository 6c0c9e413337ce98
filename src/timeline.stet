// Lays panels end to end in time.

// These aren't a u32 and a u16, whose own refusals would offer 0.
pub type Frames = Int where 1 <= it <= 4_294_967_295, "must be from 1 to 4294967295"
pub type FrameRate = Int where 1 <= it <= 65_535, "must be from 1 to 65535"

// The frames that one panel is on screen for, including both ends. A film begins at frame 1.
pub data Span { first: Int, last: Int }

pub fn lay_out(lengths: [Frames]) -> List<Span> {
  claim result.size == lengths.size
  claim if result.size > 0 { result[0].first == 1 }
  claim every i in 1..result.size { result[i].first == result[i - 1].last + 1 }
  claim every i, span in result { span.last - span.first + 1 == lengths[i] }
  claim every i, span in result { span.last == lengths[..i + 1].sum() }

  // No panel is skipped, and no two are on screen together.
  claim every span in result { span.first <= span.last }
  claim every later in 0..result.size {
    every earlier in 0..later { result[earlier].last < result[later].first }
  }

  var spans = List<Span>(), elapsed = 0
  for length in lengths {
    spans.push(Span { first: elapsed + 1, last: elapsed + length })
    elapsed += length
  }

  spans
}

// Returns the time that this many frames take, as hours:minutes:seconds:frames.
pub fn timecode(frames: Int, rate: FrameRate) -> Text {
  seconds = frames / rate
  [seconds / 3600, seconds / 60 % 60, seconds % 60, frames % rate].map(n => n.zero_pad(2)).join(":")
}

pub fn Span.start_time(self, rate: FrameRate) -> Text { timecode(@first - 1, rate) }

pub fn Span.length(self) -> Int { @last - @first + 1 }
