// Adds up a line's samples into pixels, with shuffles that are worked out once for the whole run.
//
// A vector holds the running sum of one channel at eight samples in a row. A pixel's total is the
// running sum at its last sample, less the one at the last sample of the pixel before it. So one
// shuffle picks out the lanes where pixels end, and packs them together. For a leftward line it
// packs them backwards, which reverses the line at no cost. The work is the same whether a pixel
// has one sample or a hundred.
//
// The running sums wrap on purpose. Each total fits in an i32, so their differences are exact.
part proofs/gather

import ./samples { Format }
import ./sweep { Layout }
import ./timing { Direction }
import ./totals as model

const lanes = 8

type Vector = [u32; lanes]
type Lane = u32 where it < lanes

// What to do with one vector: shuffle it by `picks`, and store it at `at`. The lanes that hold no
// pixel's end land where a later step overwrites them, or in the padding.
data Step { picks: [Lane; lanes], at: u32 }

// The shuffles for the lines of one direction.
pub type Plan {
  pub readonly layout: ProofOnly<Layout>,
  pub readonly direction: Direction,
  width: Size,
  kept: Size,
  steps: List<Step>,
}
  claim @width == @layout.width() and @kept == @layout.kept()
  claim @steps.size == @kept.ceil_div(lanes) and are_steps(@layout, @direction, @steps, @width)

pub fn Plan.new(layout: Layout, direction: Direction) -> Plan {
  claim result.layout == layout and result.direction == direction

  width = layout.width()
  kept = layout.kept()

  // The last sample of each pixel, in the order that they arrive.
  last_samples = List.filled_by(width, n => match direction {
    :rightward => layout.edges[n + 1] - layout.first_kept() - 1
    :leftward => layout.end_of_kept() - layout.edges[width - 1 - n] - 1
  })

  var steps = List<Step>(), done = 0
  prove every n in 0..width { last_samples[n] == ticks_in(layout, direction, n + 1) - 1 }
  proof ticks_rise(layout, direction)
  for first in 0..kept by lanes {
    invariant first == lanes * steps.size
    invariant 0 <= done <= width and are_steps(layout, direction, steps, done)
    invariant done == width or first <= last_samples[done]

    spec earlier = done
    at = if direction is :rightward { 1 + done } else { width - done }
    var step = Step { picks: [0; lanes], at: u32(at) }, picked = 0
    while done < width and last_samples[done] < first + lanes {
      invariant done == earlier + picked
        and 0 <= picked <= lanes
        and done <= width
        and step.at == at
      invariant is_step(layout, direction, step, first, done)

      lane = if direction is :rightward { picked } else { lanes - 1 - picked }
      step.picks[lane] = u32(last_samples[done] - first)
      picked += 1
      done += 1
    }

    steps.push(step)
  }

  Plan { layout: proof_only(layout), direction, width, kept, steps }
}

// Room for one line's running sums, and the totals that come from them.
pub type Gatherer { sums: List<u32>, pub readonly totals: List<i32> }

pub fn Gatherer.new(width: Size) -> Gatherer {
  Gatherer { sums: List.filled(width + 1 + lanes, 0), totals: List.filled(width, 0) }
}

// Sets `totals` to one channel's pixels, from left to right. `window` is the line's kept samples.
pub simd fn Gatherer.gather(edit self, plan: Plan, window: [u8], format: Format, channel: Size) {
  require window.size == plan.kept * format.tick_bytes(), channel < format.channels
  require @totals.size == plan.width
  claim @totals.size == plan.layout.width() and every p in 0..@totals.size {
    @totals[p] == model.of_pixel(plan.layout, plan.direction, window, format, channel, p)
  }

  // With a literal count, a channel is picked out by shuffles too, and not a sample at a time.
  match format.channels {
    1 => pick_sums(plan, window, format, 1, channel, edit @sums)
    2 => pick_sums(plan, window, format, 2, channel, edit @sums)
    3 => pick_sums(plan, window, format, 3, channel, edit @sums)
    4 => pick_sums(plan, window, format, 4, channel, edit @sums)
    else => pick_sums(plan, window, format, format.channels, channel, edit @sums)
  }

  match plan.direction {
    :rightward => {
      @sums[0] = 0
      subtract(@sums[1..plan.width + 1], @sums[..plan.width], edit @totals)
    }
    :leftward => {
      @sums[lanes + plan.width] = 0
      subtract(@sums[lanes..lanes + plan.width], @sums[lanes + 1..], edit @totals)
    }
  }

  prove every p in 0..plan.width {
    @totals[p] == model.of_pixel(plan.layout, plan.direction, window, format, channel, p)
  } by {
    difference_is_total(plan.layout, plan.direction, window, format, channel, p)
  }
}

inline fn pick_sums(
  plan: Plan,
  window: [u8],
  format: Format,
  channels: Int,
  channel: Size,
  edit sums: [u32],
) {
  require 1 <= channels <= 256, channel < channels
  proved require channels == format.channels, window.size == plan.kept * 2 * channels
  claim has_sums(plan, window, format, channel, sums, plan.width)

  (steps, sign_bit) = (plan.steps[..], u32(format.sign_bit()))
  vector_bytes = 2 * lanes * channels
  whole = window.size / vector_bytes
  var carry = [u32(0); lanes]
  for i, step in steps[..whole] {
    // `carry` has the running sum so far, and `sums` has it at the end of each pixel that's done.
    invariant has_reached(plan, window, format, channel, i, carry, sums)

    bytes = window[i * vector_bytes..][..vector_bytes]
    var values = [u32(0); lanes]
    for k in 0..lanes {
      values[k] = u32(bytes.load_le16(2 * (k * channels + channel)))
    }

    spec (carried, before) = (carry, sums)
    take_step(step, values, sign_bit, edit carry, edit sums)
    proof step_reaches_next(plan, window, format, channel, i, values, carried, carry, before, sums)
  }

  // No pixel ends in the lanes that the last few samples leave empty.
  rest = window[whole * vector_bytes..]
  prove whole == plan.kept / lanes and rest.size == plan.kept % lanes * 2 * channels
  if not rest.is_empty() {
    var values = [u32(0); lanes]
    for k in 0..rest.size / (2 * channels) {
      values[k] = u32(rest.load_le16(2 * (k * channels + channel)))
    }

    prove every k in 0..lanes {
      is_raw(values[k], window, format, channel, lanes * whole + k)
    }

    spec (carried, before) = (carry, sums)
    take_step(steps[whole], values, sign_bit, edit carry, edit sums)
    proof step_reaches_next(
      plan, window, format, channel, whole, values, carried, carry, before, sums,
    )
  }
}

// `carry` has the sum of all the earlier samples in each lane.
inline fn take_step(step: Step, raw: Vector, sign_bit: u32, edit carry: Vector, edit sums: [u32]) {
  claim took_step(step, raw, sign_bit, old carry, carry, old sums, sums)

  var values = [u32(0); lanes], picked = [u32(0); lanes]
  for k in 0..lanes { values[k] = (raw[k] ^ sign_bit) -% sign_bit }
  running = running_sum(values)
  prove every k in 0..lanes { lane_sum(values, k) == raw_sum(raw, sign_bit, k) }
  for k in 0..lanes { picked[k] = running[Int(step.picks[k])] }

  edit stored = sums[Int(step.at)..Int(step.at) + lanes]
  for k in 0..lanes { stored[k] = picked[k] +% carry[k] }
  for k in 0..lanes { carry[k] = carry[k] +% running[lanes - 1] }
}

// Sums each half by itself first, since moving lanes within a half is cheaper.
inline fn running_sum(values: Vector) -> Vector {
  claim every k in 0..lanes { result[k] == lane_sum(values, k) }

  var twos = [u32(0); lanes], fours = [u32(0); lanes], eights = [u32(0); lanes]
  for k in 0..lanes {
    twos[k] = values[k] +% if k % 4 >= 1 { values[k - 1] } else { 0 }
  }

  for k in 0..lanes {
    fours[k] = twos[k] +% if k % 4 >= 2 { twos[k - 2] } else { 0 }
  }

  for k in 0..lanes {
    eights[k] = fours[k] +% if k >= 4 { fours[3] } else { 0 }
  }

  eights
}

inline fn subtract(after: [u32], before: [u32], edit totals: [i32]) {
  require after.size == totals.size, before.size == totals.size
  claim every p in 0..totals.size { totals[p] == i32.wrap(after[p] -% before[p]) }

  for p in 0..totals.size { totals[p] = i32.wrap(after[p] -% before[p]) }
}
