// Takes in a frame a strip at a time, and then tries its channels in turn for a delay.
import ./background { Scanner }
import ./bands { Bands }
import ./correlation { Comb, Survey }
import ./decision
import ./frame { Frame, Strip }
import ./marks { Mark, Tiers }
import ./measure { Detail, Measurement, Search }
import ./readings { Beads, Candidate, Channel, Reading }
import ./spots { Finder }

// To check a delay that the slopes show, spots that cover this many samples are plenty. Finding all
// of those in a picture of cells would take several times as long as the rest of the work.
const enough_to_check = 4096.0

// What shows a measurement. `bands` has each one's top and end rows, with the best match first.
pub data Showing { measurement: Measurement, channel: Size, comb: Comb, bands: List<(Size, Size)> }

// Measures one frame after another, in the same memory.
pub type Meter {
  search: Search,
  pub readonly pitch: Size,
  bands: Bands,
  surveys: List<Survey>,  // of fine detail in each channel that's searched, if the lines have room
  tiers: List<Tiers>,     // of each channel that's searched
  finders: List<Finder>,
  scanner: Scanner,
}

pub fn Meter.new(search: Search, rows: Size, channels: Size) -> Meter {
  line_samples = search.layout.line_samples
  summed = Bands(rows, line_samples, search.unused_margin(), channels)
  tiers = Tiers(
    summed.channels[0].size,
    line_samples,
    search.margin(),
    search.unused_margin(),
    search.span(:fine),
  )
  Meter {
    search,
    pitch: bands.pitch(rows),
    bands: summed,
    surveys: search.channels.filter_map(_ => Survey(try search.comb(:fine))),
    tiers: List.filled(search.channels.size, tiers),
    finders: search.channels.map(channel => Finder(channel)),
    scanner: Scanner(line_samples),
  }
}

// A frame is measured by `start`, then `add` for each of its strips from the top down, and
// `finish`.
pub fn Meter.start(edit self, edit frame: any Frame) {
  for edit survey in @surveys { survey.restart() }
  for edit tiers in @tiers { tiers.restart() }
  spots.start(edit @finders, edit frame, edit @scanner)
}

// The strips' tops are `pitch` rows apart, and each also has the first row of the next.
pub fn Meter.add(edit self, top: Size, strip: Strip) {
  if strip.lines.size >= 3 { @add_band(top / @pitch, strip) }
  spots.search(edit @finders, strip, top, enough_to_check, edit @scanner)
}

fn Meter.add_band(edit self, index: Size, strip: Strip) {
  @bands.set(index, strip)
  for i, edit survey in @surveys { survey.add(@bands.channels[@search.channels[i]][index]) }
  for i, edit tiers in @tiers {
    tiers.add(index, @bands.channels[@search.channels[i]][index])
  }
}

// Returns the delay in the channel that shows it most clearly, or none if the frame is too blank.
pub fn Meter.finish(edit self, edit frame: any Frame) -> Measurement? {
  @best_reading(edit frame)?.measurement
}

// Measures a frame that isn't being drawn, all in one call.
pub fn Meter.measure_whole(edit self, edit frame: any Frame) -> Showing? {
  @start(edit frame)
  rows = frame.rows()
  for top in 0..rows by @pitch {
    frame.with_strip(top, min(top + @pitch + 1, rows), strip => @add(top, strip))
  }

  Reading { measurement, channel, comb, .. } = try @best_reading(edit frame)
  products = @bands.channels[channel].map(band => comb.product(band, measurement.delay))
  ranked = List.filled_by(products.size, index => index).sorted_by(index => -products[index])
  last_even_row = (rows - 1) / 2 * 2
  Showing {
    measurement,
    channel,
    comb,
    bands: ranked.map(index => (index * @pitch, min((index + 1) * @pitch, last_even_row) + 1)),
  }
}

// The slopes are tried first: in fine detail and then in coarse, and the clearest channel first.
// The first that hold up are weighed against every channel's beads. If none do, the beads decide
// alone, apart from those of a channel whose slopes and beads contradicted each other.
fn Meter.best_reading(edit self, edit frame: any Frame) -> Reading? {
  marked = @tiers.map(tiers => tiers.marks())
  channels = channels_of(@search, @bands, marked)
  var tried = List<Size>(), doubted = List<Size>()
  for detail in Detail.all {
    candidates = match detail {
      :fine => fine_candidates(channels, edit @surveys)
      :coarse => channels
        .filter(channel => not tried.has(channel.number))
        .filter_map(channel => channel.coarse_candidate(@search))
    }

    if candidates.is_empty() { continue }
    all_beads = beads_in(@search, channels, @finders)
    for candidate in candidates.sorted_by(candidate => -candidate.peak.significance) {
      tried.push(candidate.channel.number)
      by_slopes = candidate.refine(@search) else continue
      if not all_beads.any(found => decision.discredits(@search, found, by_slopes)) {
        return decision.choose(@search, by_slopes, all_beads)
      }

      doubted.push(by_slopes.channel)
    }
  }

  // With no delay to check, the beads have to show one, so all of the spots are needed.
  spots.search_remaining_rows(edit @finders, edit frame, @pitch, edit @scanner)
  all_beads = beads_in(@search, channels, @finders)
  decision.choose(@search, none, all_beads.filter(found => not doubted.has(found.channel.number)))
}

fn channels_of(search: Search, summed: Bands, marked: [List<Mark>]) -> List<Channel> {
  var channels = List<Channel>()
  for i, number in search.channels {
    channels.push(Channel { number, bands: summed.channels[number], marks: marked[i] })
  }

  channels
}

fn fine_candidates(channels: [Channel], edit surveys: [Survey]) -> List<Candidate> {
  var candidates = List<Candidate>()
  for i, edit survey in surveys {
    if channels[i].fine_candidate(edit survey) is some(found) { candidates.push(found) }
  }

  candidates
}

fn beads_in(search: Search, channels: [Channel], finders: [Finder]) -> List<Beads> {
  var all_beads = List<Beads>()
  for i, channel in channels {
    if channel.beads(search, finders[i].spots) is some(found) { all_beads.push(found) }
  }

  all_beads
}
