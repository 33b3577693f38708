// Where a delay is looked for, and what's found. src/meter.stet does the looking.
import ./bands { Span, max_span }
import ./correlation { Comb }
import ./sweep { Layout }
import ./timing

pub data Measurement {
  delay: Int,       // in whole samples
  fine_delay: F64,  // to a fraction of a sample, for the chart
  correlation: F64,
}

// Delays from `-max_delay` to `max_delay` are tried, in each of `channels`.
pub data Search { layout: Layout, max_delay: Size, channels: List<Size> }

// The widest search that the turnarounds have room for, and that leaves half a line to compare.
pub fn widest_search(layout: Layout) -> Size {
  min(timing.delay_limit(layout), layout.line_samples / 4)
}

pub fn usual_search(layout: Layout) -> Size { min(widest_search(layout), layout.line_samples / 8) }

// The shorter turnaround. Slopes aren't compared this close to a line's ends.
pub fn Search.margin(self) -> Size { timing.delay_limit(@layout) / 2 }

// No delay in the search brings in the samples that are this close to a line's ends.
pub fn Search.unused_margin(self) -> Size { max(@margin() - @max_delay - 1, 0) }

// Fine detail is more exact, and coarse detail shows through more noise.
pub table Detail | width: Int {
  fine           | 1
  coarse         | 4
}

pub fn Search.span(self, detail: Detail) -> Span {
  detail.width * (@layout.line_samples / 256).clamp(2, max_span / 4)
}

// Returns none if the lines have no room for it. It looks one delay beyond the search, which shows
// whether the best one in range is really a peak.
pub fn Search.comb(self, detail: Detail) -> Comb? {
  Comb.of(@layout.line_samples, @margin(), @span(detail), @max_delay + 1)
}

// Returns none for a delay that's beyond the search.
pub fn Search.whole_delay(self, fine_delay: F64) -> Int? {
  fine_delay.round().to_int(-@max_delay, @max_delay)
}
