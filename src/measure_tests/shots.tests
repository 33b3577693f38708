// Records a simulated frame and measures it, for the tests of measuring.
import ../frame { Strip }
import ../measure { Measurement, Search, usual_search }
import ../meter { Meter }
import ../microscope { digitize }
import ../plain_measure
import ../samples { Format }
import ../sweep { Layout, Shape }
import ../timing { Line }

// With this noise, a bead is bright if its peak is at least 0.5.
const usual_noise = 10.0

// One frame as it was recorded, and the search for its delay.
pub data Shot { search: Search, bytes: List<u8>, format: Format, lines: List<Line> }

// Every channel is searched.
pub fn Shot.new(
  channels: [List<F64>],
  line_samples: Size,
  noise: F64 = usual_noise,
  seed: u64 = 1,
  shape: Shape = :sine,
  fill: F64 = 0.9,
  max_delay: Size? = none,
) -> Shot {
  layout = Layout(shape, line_samples, 64, fill)
  search = Search {
    layout,
    max_delay: max_delay else usual_search(layout),
    channels: List.filled_by(channels.size, channel => channel),
  }

  Shot.for_search(search, channels, noise, seed)
}

pub fn Shot.for_search(
  search: Search,
  channels: [List<F64>],
  noise: F64,
  seed: u64,
  is_signed: Bool = false,
) -> Shot {
  line_samples = search.layout.line_samples
  Shot {
    search,
    bytes: digitize(channels, noise, seed),
    format: Format { channels: channels.size, is_signed },
    lines: List.filled_by(channels[0].size / line_samples, row => Line {
      start: row * line_samples,
      direction: if row % 2 == 0 { :rightward } else { :leftward },
    }),
  }
}

// Measures it with a new meter.
pub fn Shot.measure(self) -> Measurement? {
  var meter = Meter(@search, @lines.size, @format.channels)
  @measure_with(edit meter)
}

// The same, and expects the plain version to agree.
pub fn Shot.measure_against_plain(self) -> Measurement? {
  found = @measure()
  expect found == @measure_plainly()
  found
}

pub fn Shot.measure_plainly(self) -> Measurement? {
  Search { layout, max_delay, channels } = @search
  plain_measure.Search { layout, max_delay, channels }.measure(@strip())
}

pub fn Shot.measure_with(self, edit meter: Meter) -> Measurement? {
  @add_to(edit meter)
  @finish_in(edit meter)
}

pub fn Shot.add_to(self, edit meter: Meter) {
  var frame = @strip()
  meter.start(edit frame)
  for top in 0..@lines.size by meter.pitch {
    frame.with_strip(top, min(top + meter.pitch + 1, @lines.size), strip => meter.add(top, strip))
  }
}

pub fn Shot.finish_in(self, edit meter: Meter) -> Measurement? {
  var frame = @strip()
  meter.finish(edit frame)
}

// How far the measured delay is from the true one, or none if the frame is too blank.
pub fn error_of(found: Measurement?, delay: F64) -> F64? { ((try found).fine_delay - delay).abs() }

fn Shot.strip(self) -> Strip { Strip { bytes: @bytes, format: @format, lines: @lines } }
