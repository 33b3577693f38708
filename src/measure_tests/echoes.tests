// Beads whose signal has an echo, and things that only look like one.
import random
import ../measure { Measurement }
import ../microscope { Bead, between, scan_beads }
import ./shots { Shot }
import ./specimens { BeadSlide, draw_slide, three_beads }

// A slide with an echo of up to 30%, from `nearest` to `farthest` of the beads' widths behind them.
// Returns it with the echo's lag, and what's measured.
fn echoed(number: Int, nearest: F64, farthest: F64) -> (BeadSlide, Size, Measurement?) {
  var rng = random.new(u64(number))
  var slide = draw_slide(edit rng, 3 + number % 4)
  slide.arrange(:scattered, edit rng)
  lag = (slide.width * between(edit rng, nearest, farthest)).round().to_int_clamped(1, 999)
  share = if rng.chance(0.5) { 0.3 } else { between(edit rng, 0.1, 0.3) }
  light = microscope.with_echo(slide.light(), lag, share)
  (slide, lag, Shot([light], slide.line_samples).measure_against_plain())
}

// A bead isn't separate if another's echo falls on it.
test "separate bright beads with any echo of up to 30% get their own delay" {
  set_time_limit(120s)
  for number in 0..300 {
    (slide, lag, found) = echoed(number, 3.0, 15.0)
    are_separate = slide.beads.all(bead => {
      slide.beads.all(other => (bead.time + F64(lag) - other.time).abs() >= 2.0 * slide.width)
    })

    if are_separate {
      expect slide.meshes_at(found?.delay else panic("not measured"))
    } else if found is some(own) {
      expect (own.fine_delay - slide.delay).abs() < slide.width / 2.0
    }
  }
}

test "an echo that runs into its bead seldom drags the delay along, and never by a bead's width" {
  set_time_limit(120s)
  var meshed = 0
  for number in 0..200 {
    (slide, _, found) = echoed(number, 0.3, 3.0)
    own = found else continue
    expect (own.fine_delay - slide.delay).abs() < slide.width
    meshed += Int(slide.meshes_at(own.delay))
  }

  expect meshed >= 180
}

test "the faint last line of a row of beads isn't taken for the echo of the line before" {
  beads =
    [154.0, 173.0, 192.0].map(time => Bead { time, width: 2.5, top: 2, peaks: [0.3, 1.0, 0.3] })
  expect Shot([scan_beads(beads, 1024, 16, 35.0)], 1024).measure_against_plain()?.delay == 35
}

test "a faint neighbor that every bead has isn't taken for an echo" {
  (gap, share) = (each(-30.0, 15.0), each(0.1, 0.3))
  light = three_beads(4, 4.0, 16, 21.0)
  neighbors = [300.0, 450.0, 700.0].map(time => {
    Bead { time: time + gap, width: 4.0, top: 4, peaks: [0.5, 1.0, 0.5] }
  })

  faint = scan_beads(neighbors, 1024, 16, 21.0)
  both = List.filled_by(light.size, i => 5.0 * (light[i] + share * faint[i]))
  expect Shot([both], 1024).measure_against_plain()?.delay == 21
}
