// The plain version of src/bands.stet and src/correlation.stet, which they have to match to the
// last bit. So it adds in the same order and with the same precision, but shares none of their
// code.
import ./frame { Strip }
import ./marks { Mark }

// One channel of a band, as running sums that start with a zero.
pub data Band { even: List<Int>, odd: List<Int> }

pub fn bands(frame: Strip, line_samples: Size, channel: Size) -> List<Band> {
  bands_of(List.filled_by(frame.lines.size, row => samples(frame, row, line_samples, channel)))
}

pub fn bands_of(rows: [List<Int>]) -> List<Band> {
  odd_rows = (rows.size - 1) / 2
  height = 2 * odd_rows.ceil_div(64).clamp(1, 4)
  var found = List<Band>()
  for top in 0..2 * odd_rows by height {
    bottom = min(top + height, 2 * odd_rows)
    var even = List.filled(rows[0].size + 1, 0), odd = copy even
    for row in top..=bottom {
      weight = if row % 2 == 1 or row == top or row == bottom { 1 } else { 2 }
      edit sums = if row % 2 == 1 { odd } else { even }
      var sum = 0
      for i, sample in rows[row] {
        sum += weight * sample
        sums[i + 1] += sum
      }
    }

    found.push(Band { even, odd })
  }

  found
}

// A signed sample is raised, so that it isn't negative.
pub fn samples(frame: Strip, row: Size, line_samples: Size, channel: Size) -> List<Int> {
  List.filled_by(line_samples, i => {
    word =
      frame.bytes.load_le16(2 * ((frame.lines[row].start + i) * frame.format.channels + channel))
    if frame.format.is_signed { Int(i16.wrap(word)) + 32_768 } else { Int(word) }
  })
}

fn slope(sums: [Int], at: Int, span: Int) -> F32 {
  F32(sums[at + span] - 2 * sums[at] + sums[at - span])
}

pub data Comb {
  line_samples: Size,
  span: Int,
  reach: Size,
  first: Size,
  cells: Size,
  marks: List<Mark> = [],
}

pub fn Comb.of(line_samples: Size, margin: Size, span: Int, reach: Size) -> Comb? {
  first = max(margin, reach) + span
  if 2 * first > line_samples { return none }
  Comb { line_samples, span, reach, first, cells: (line_samples - 2 * first) / span + 1 }
}

fn Comb.keeps(self, time: Int) -> Bool {
  @marks.all(mark => time + @span <= mark.from or mark.to <= time - @span)
}

fn Comb.slope(self, sums: [Int], time: Int) -> F32 {
  if @keeps(time) { slope(sums, time, @span) } else { 0.0 }
}

pub fn Comb.curve(self, channel: [Band]) -> List<F64> {
  @correlate(channel, -@reach, @reach, @span)
}

pub fn Comb.close_up(self, channel: [Band], low: Int, high: Int) -> List<F64> {
  @correlate(channel, low, high, 1)
}

fn Comb.correlate(self, channel: [Band], low: Int, high: Int, step: Int) -> List<F64> {
  extent = (@cells - 1) * @span
  var products = List.filled(high - low + 1, F32(0))
  var even_squares = List.filled(extent + products.size, F32(0))
  var odd_squares = List.filled(extent / step + 1, F32(0))
  for band in channel {
    even = List.filled_by(even_squares.size, i => @slope(band.even, @first + low + i))
    odd = List.filled_by(odd_squares.size, i => {
      -@slope(band.odd, @line_samples - @first - i * step)
    })

    for i, value in even { even_squares[i] += value * value }
    for i, value in odd { odd_squares[i] += value * value }
    for delay, edit product in products {
      var sum = F32(0)
      for i, weight in odd { sum = weight.mul_add(even[i * step + delay], sum) }
      product += sum
    }
  }

  odd_energy = odd_squares.sum(square => F64(square))
  List.filled_by(products.size, delay => {
    var even_energy = F32(0), kept_odd_energy = F32(0)
    for i, odd_square in odd_squares {
      if not @keeps(@line_samples - @first - i * step) { continue }
      if not @keeps(@first + low + i * step + delay) { continue }
      even_energy += even_squares[i * step + delay]
      kept_odd_energy += odd_square
    }

    other_energy = if @marks.is_empty() { odd_energy } else { F64(kept_odd_energy) }
    normalized(F64(products[delay]), F64(even_energy), other_energy)
  })
}

fn normalized(product: F64, energy: F64, other_energy: F64) -> F64 {
  if energy > 0.0 and other_energy > 0.0 { product / (energy * other_energy).sqrt() } else { 0.0 }
}

// The even and the odd rows' slopes, in each cell of each band.
pub fn Comb.slopes(self, channel: [Band], delay: Int) -> List<List<(F64, F64)>> {
  channel.map(band => List.filled_by(@cells, cell => {
    time = @first + cell * @span
    if not (@keeps(time + delay) and @keeps(@line_samples - time)) { return (0.0, 0.0) }
    (F64(slope(band.even, time + delay, @span)), -F64(slope(band.odd, @line_samples - time, @span)))
  }))
}

pub data Evidence { support: F64, same_way_match: F64 }

pub fn Comb.evidence(self, channel: [Band], delay: Int) -> Evidence {
  var products = 0.0, squared_products = 0.0, same_way = 0.0, energy = 0.0
  var above = List.filled(@cells, 0.0)
  for band in channel {
    for cell in 0..@cells {
      odd = F64(-@slope(band.odd, @line_samples - @first - cell * @span))
      product = odd * F64(@slope(band.even, @first + cell * @span + delay))
      products += product
      squared_products += product * product
      same_way += odd * above[cell]
      energy += odd * odd
      above[cell] = odd
    }
  }

  Evidence {
    support: normalized(products, squared_products, 1.0),
    same_way_match: normalized(same_way, energy, energy),
  }
}

pub fn Comb.unreversed_match(self, channel: [Band]) -> F64 {
  var product = 0.0, even_energy = 0.0, odd_energy = 0.0
  for b, band in channel {
    distant = channel[(b + channel.size / 2) % channel.size]
    for cell in 0..@cells {
      time = @line_samples - @first - cell * @span
      (even, odd) = (F64(@slope(band.even, time)), F64(@slope(distant.odd, time)))
      product += even * odd
      even_energy += even * even
      odd_energy += odd * odd
    }
  }

  normalized(product, even_energy, odd_energy)
}
