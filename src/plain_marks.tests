// The plain version of src/marks.stet, which has to give just the same answers. The rules and their
// numbers are explained there.
import ./marks { Mark }
import ./plain_slopes { Band }
import ./spots { Spot }

// The blocks that are looked at start at each of `times`. `inside` of them are in the picture.
data Blocks { times: List<Size>, size: Size, first_inside: Size, inside: Int }

// The two directions' upright steps at one time.
data Place { time: Size, even: F64, odd: F64, is_alike: Bool }

pub fn find(
  channel: [Band],
  line_samples: Size,
  margin: Size,
  start: Size,
  size: Size,
) -> List<Mark> {
  times: List<Size> = List.filled_by((line_samples - 2 * start) / size, i => start + i * size)
  first_inside = (margin - start) / size
  blocks = Blocks { times, size, first_inside, inside: times.size - 2 * first_inside }
  if channel.is_empty() or blocks.inside < 4 { return [] }
  (even, odd) = (tiers(channel.map(band => band.even)), tiers(channel.map(band => band.odd)))
  (even_usual, odd_usual) = (blocks.usual(even), blocks.usual(odd))

  var places = List<Place>()
  for time in times[2..times.size - 1] {
    (a, b) = (blocks.steps(even, time), blocks.steps(odd, time))
    is_alike = steady(a, even_usual) is some((p, p_error))
      and steady(b, odd_usual) is some((q, q_error))
      and (p - 2.0 * q).abs()
        <= (0.1 + 0.25 / F64(size)) * (p + 2.0 * q).abs() + p_error + 2.0 * q_error
    places.push(Place {
      time,
      even: upright(a, even_usual),
      odd: 2.0 * upright(b, odd_usual),
      is_alike,
    })
  }

  var shared = List<Size>()
  for i, place in places {
    if place.is_alike { shared.extend(shared_edge(places, i)) }
  }

  var found = joined(shared.sorted(), size)
  picture = times[first_inside..][..blocks.inside]
  if found.count(mark => picture[0] <= mark.from and mark.to <= picture[picture.size - 1] + size)
      > 4 {
    found.clear()
  }

  loop {
    images = blocks.mirror_images(places, found, line_samples)
    if images.is_empty() { break }
    shared.extend(images)
    found = joined(shared.sorted(), size)
  }

  depth = first_inside + line_samples / 32 / size
  for (sums, usual) in [(even, even_usual), (odd, odd_usual)] {
    light =
      times.map(time => F64(sums.sum(tier => tier[time + size] - tier[time])) / F64(sums.size))
    if cut(light, depth, usual) is some(dark) { found.push(Mark { from: 0, to: times[dark] }) }
    if cut(light.reversed(), depth, usual) is some(dark) {
      found.push(Mark { from: times[times.size - dark], to: line_samples })
    }
  }

  found
}

// The times of the edge around a place, or none of them if the two directions don't share it.
fn shared_edge(places: [Place], i: Size) -> List<Size> {
  is_off =
    places.map(other => other.even / places[i].even <= 0.1 and other.odd / places[i].even <= 0.1)
  from = (is_off[..i].find_last_where(off => off) else -1) + 1
  edge = places[from..i + (is_off[i..].find(true) else places.size - i)]
  energy = edge.sum(place => place.even * place.even + place.odd * place.odd)
  if 2.0 * edge.sum(place => place.even * place.odd) < 0.75 * energy { return [] }
  edge.map(place => place.time)
}

fn Blocks.mirror_images(self, places: [Place], marks: [Mark], line_samples: Size) -> List<Size> {
  (start, end) = (@times[0], @times[0] + @times.size * @size)
  kept = places.filter(
    place => (place.even != 0.0 or place.odd != 0.0) and not @is_hidden(place.time, marks)
  )
  total = kept.sum(place => place.even * place.even + place.odd * place.odd)
  reach = line_samples / 4 / @size + 1
  var found = List<Size>()
  for delay in -reach..=reach {
    var even = 0.0, odd = 0.0, meshed = 0.0, times = List<Size>()
    for place in kept {
      opposite = start + end + delay * @size - place.time
      if start <= opposite <= end and @is_hidden(opposite, marks) {
        (even, odd) = (even + place.even * place.even, odd + place.odd * place.odd)
        times.push(place.time)
      }

      if kept.first_where(other => other.time == opposite) is some(other) {
        meshed -= 2.0 * place.even * other.odd
      }
    }

    if (even * odd).sqrt() > total / 8.0 and even + odd + meshed > 0.8 * total {
      found.extend(times)
    }
  }

  found
}

fn Blocks.is_hidden(self, time: Int, marks: [Mark]) -> Bool {
  not marks.all(mark => time + 2 * @size <= mark.from or mark.to <= time - 2 * @size)
}

fn joined(times: [Size], size: Size) -> List<Mark> {
  var found = List<Mark>()
  for time in times {
    is_new = found.all(mark => mark.to < time - 2 * size)
    from = if is_new { time - 2 * size } else { found.remove(found.size - 1).from }
    found.push(Mark { from, to: time + 2 * size })
  }

  found
}

// The running sums of each tier.
fn tiers(bands: [List<Int>]) -> List<List<Int>> {
  height = bands.size.ceil_div(16)
  bands[..bands.size / height * height].chunks(height)
    .map(tier => { List.filled_by(tier[0].size, i => tier.sum(sums => sums[i])) })
}

// From the lowest to the highest.
fn Blocks.steps(self, sums: [List<Int>], time: Size) -> List<Int> {
  sums.map(tier => tier[time + 2 * @size] - 2 * tier[time] + tier[time - 2 * @size]).sorted()
}

fn Blocks.usual(self, sums: [List<Int>]) -> F64 {
  var heights = List<Int>()
  for i in 2..@inside - 1 by @inside.ceil_div(32) {
    heights.push(@steps(sums, @times[@first_inside + i])[sums.size / 2].abs())
  }

  F64(heights.sorted()[3 * heights.size / 4])
}

fn upright(steps: [Int], usual: F64) -> F64 {
  (lower, upper) = (F64(steps[steps.size / 4]), F64(steps[steps.size - 1 - steps.size / 4]))
  if lower > 2.5 * usual or upper < -2.5 * usual { (lower + upper) / 2.0 } else { 0.0 }
}

// A steady step's height and its error.
fn steady(steps: [Int], usual: F64) -> (F64, F64)? {
  (lower, upper) = (F64(steps[steps.size / 4]), F64(steps[steps.size - 1 - steps.size / 4]))
  rises = lower > 2.5 * usual and lower >= 0.4 * upper
  falls = upper < -2.5 * usual and upper <= 0.4 * lower
  if rises or falls {
    ((lower + upper) / 2.0, (upper - lower) / F64(steps.size).sqrt())
  } else {
    none
  }
}

fn cut(light: [F64], depth: Size, usual: F64) -> Size? {
  for at in 1..depth {
    if at + 8 >= light.size { break }
    height = light[at + 3] - light[at]
    is_level = light[..=at].all(a => light[..=at].all(b => a - b < height.abs() / 8.0))
    stays = light[at + 4..at + 8].all(later => (later - light[at + 3]).abs() < 0.6 * height.abs())
    jumps = height.abs() > 2.5 * usual and (light[at + 2] - light[at]) / height > 0.8
    if is_level and jumps and stays { return at + 3 }
  }

  none
}

pub fn without_glitches(spots: [Spot], marked: [Mark], line_samples: Size) -> List<Spot> {
  var kept = List<Spot>()
  for spot in spots {
    (left, right) = (spot.time - spot.width / 2.0, spot.time + spot.width / 2.0)
    is_glitch = marked.any(mark => F64(mark.from) <= left <= F64(mark.to))
      and marked.any(mark => F64(mark.from) <= right <= F64(mark.to))
      and spots.any(other => {
        apart = F64((other.row - spot.row) * line_samples) + other.time - spot.time
        (apart.abs() - F64(line_samples)).abs() <= 1.0 + spot.width / 5.0
      })

    if not is_glitch { kept.push(spot) }
  }

  kept
}
