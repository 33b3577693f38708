// Why following a plan of src/wide_gather.stet gives the totals in src/totals.stet.
part of wide_gather

// What one lane of a shuffle adds, if its window starts at word `start`.
spec fn lane_value(window: [u8], start: Int, shuffle: Shuffle, lower: u16, lane: Int) -> Int {
  if not (0 <= lane < window_words) { return 0 }
  Int(i16.wrap(model.word(window, start + shuffle.picks[lane]) ^ lower))
    * Int(shuffle.weights[lane])
}

spec fn adds_pairs(
  window: [u8],
  start: Int,
  shuffle: Shuffle,
  lower: u16,
  before: [i32; 16],
  pairs: [i32; 16],
) -> Bool {
  every k in 0..16 {
    pairs[k] == i32.wrap(
      before[k]
        + lane_value(window, start, shuffle, lower, 2 * k)
        + lane_value(window, start, shuffle, lower, 2 * k + 1)
    )
  }
}

spec fn adds_step(
  window: [u8],
  step: Step,
  shuffles: [Shuffle],
  lower: u16,
  before: [i32; 16],
  pairs: [i32; 16],
) -> Bool {
  step.shuffle < shuffles.size
    and if step.at % 2 == 0 {
      adds_pairs(window, step.at / 2, shuffles[step.shuffle], lower, before, pairs)
    }
}

spec fn adds_round(
  window: [u8],
  round: [Step; 4],
  shuffles: [Shuffle],
  lower: u16,
  before: Pairs,
  pairs: Pairs,
) -> Bool {
  every i in 0..4 {
    adds_step(window, round[i], shuffles, lower, before[i], pairs[i])
  }
}

// The sum of the lanes for a shuffle's slot `s`.
spec fn slot_sum(pairs: [i32; 16], s: Int) -> i32 {
  if not (0 <= s < 4) { return 0 }
  (pairs[4 * s] +% pairs[4 * s + 1]) +% (pairs[4 * s + 2] +% pairs[4 * s + 3])
}

spec fn lowered_sum(window: [u8], format: Format, channel: Int, from: Int, to: Int) -> Int {
  model.sum(window, format, channel, from, to)
    - if format.is_signed { 0 } else { 32_768 * (to - from) }
}

// A slot that has gone from `start` to `now` has added up to `sum`.
spec fn has_taken(window: [u8], format: Format, start: Slot, now: Slot, sum: i32) -> Bool {
  now.channel == start.channel
    and now.end == start.end
    and start.next <= now.next <= max(start.next, start.end)
    and sum == i32.wrap(lowered_sum(window, format, start.channel, start.next, now.next))
}

// `pairs` has what the first `count` rounds of block `b` add.
spec fn has_added(plan: Plan, b: Int, window: [u8], count: Int, pairs: Pairs) -> Bool {
  0 <= b < plan.blocks.size
    and 0 <= count < plan.blocks[b].trail.size
    and every s in 0..block_slots {
      has_taken(
        window,
        plan.format,
        plan.blocks[b].trail[0][s],
        plan.blocks[b].trail[count][s],
        slot_sum(pairs[s / 4], s % 4),
      )
    }
}

proof fn nothing_is_added(plan: Plan, b: Int, window: [u8], pairs: Pairs) {
  require 0 <= b < plan.blocks.size, pairs == [[0; 16]; 4]
  claim has_added(plan, b, window, 0, pairs)
}

proof fn lowers(raw: u16, format: Format) {
  claim i16.wrap(raw ^ (format.sign_bit() ^ 0x8000))
    == model.value(raw, format) - if format.is_signed { 0 } else { 32_768 }
}

// The sum of the first `count` lanes for a shuffle's slot `s`.
spec fn lanes_sum(
  window: [u8],
  start: Int,
  shuffle: Shuffle,
  lower: u16,
  s: Int,
  count: Int,
) -> Int {
  if count <= 0 { return 0 }
  lanes_sum(window, start, shuffle, lower, s, count - 1)
    + lane_value(window, start, shuffle, lower, slot_words * s + count - 1)
}

proof fn lanes_have_ticks(
  window: [u8],
  format: Format,
  shuffle: Shuffle,
  start: Int,
  s: Int,
  from: Slot,
  to: Slot,
  count: Int,
) {
  require fills(format, shuffle, start, s, from, to), 0 <= count <= slot_words
  claim lanes_sum(window, start, shuffle, format.sign_bit() ^ 0x8000, s, count)
    == lowered_sum(window, format, from.channel, from.next, min(to.next, from.next + count))

  if count > 0 {
    lanes_have_ticks(window, format, shuffle, start, s, from, to, count - 1)
    lowers(model.word(window, start + shuffle.picks[slot_words * s + count - 1]), format)
  }
}

proof fn slot_gains_its_lanes(
  window: [u8],
  start: Int,
  shuffle: Shuffle,
  lower: u16,
  s: Int,
  before: [i32; 16],
  pairs: [i32; 16],
) {
  require 0 <= s < 4, adds_pairs(window, start, shuffle, lower, before, pairs)
  claim slot_sum(pairs, s)
    == i32.wrap(slot_sum(before, s) + lanes_sum(window, start, shuffle, lower, s, slot_words))
}

proof fn one_step_further(
  window: [u8],
  format: Format,
  shuffle: Shuffle,
  start: Int,
  s: Int,
  first: Slot,
  from: Slot,
  to: Slot,
  before: [i32; 16],
  pairs: [i32; 16],
) {
  require fills(format, shuffle, start, s, from, to)
  require adds_pairs(window, start, shuffle, format.sign_bit() ^ 0x8000, before, pairs)
  require has_taken(window, format, first, from, slot_sum(before, s))
  claim has_taken(window, format, first, to, slot_sum(pairs, s))

  slot_gains_its_lanes(window, start, shuffle, format.sign_bit() ^ 0x8000, s, before, pairs)
  lanes_have_ticks(window, format, shuffle, start, s, from, to, slot_words)
  model.sums_join(window, format, first.channel, first.next, from.next, to.next)
}

proof fn one_round_further(
  plan: Plan,
  b: Int,
  window: [u8],
  count: Int,
  before: Pairs,
  pairs: Pairs,
) {
  require has_added(plan, b, window, count, before), count < plan.blocks[b].rounds
  require adds_round(
    window,
    plan.rounds[plan.blocks[b].first_round + count],
    plan.shuffles,
    plan.format.sign_bit() ^ 0x8000,
    before,
    pairs,
  )
  claim has_added(plan, b, window, count + 1, pairs)

  spec (trail, round) = (plan.blocks[b].trail, plan.rounds[plan.blocks[b].first_round + count])
  prove is_round(plan.format, plan.shuffles, round, trail[count], trail[count + 1])
  prove every s in 0..block_slots {
    has_taken(window, plan.format, trail[0][s], trail[count + 1][s], slot_sum(pairs[s / 4], s % 4))
  } by {
    one_step_further(
      window,
      plan.format,
      plan.shuffles[round[s / 4].shuffle],
      round[s / 4].at / 2,
      s % 4,
      trail[0][s],
      trail[count][s],
      trail[count + 1][s],
      before[s / 4],
      pairs[s / 4],
    )
  }
}

spec fn are_slot_sums(
  pixels: Int,
  pairs: Pairs,
  raise: [i32; block_slots],
  sums: [i32; block_slots],
) -> Bool {
  every k in 0..block_slots {
    s = match pixels {
      16 => k
      8 => k % 8 * 2 + k / 8
      else => k % 4 * 4 + k / 4
    }

    sums[k] == slot_sum(pairs[s / 4], s % 4) +% raise[k]
  }
}

// `sums` has the totals of block `b`, channel by channel.
spec fn are_block_totals(plan: Plan, b: Int, window: [u8], sums: [i32; block_slots]) -> Bool {
  pixels = block_pixels(plan.format)
  every channel in 0..plan.format.channels {
    every p in 0..pixels {
      b * pixels + p >= plan.layout.width()
        or (sums.get(channel * pixels + p) is some(total)
          and total == model.of_pixel(
            plan.layout,
            plan.direction,
            window,
            plan.format,
            channel,
            b * pixels + p,
          ))
    }
  }
}

proof fn sums_are_totals(plan: Plan, b: Int, window: [u8], pairs: Pairs, sums: [i32; block_slots]) {
  require 0 <= b < plan.blocks.size, has_added(plan, b, window, plan.blocks[b].rounds, pairs)
  require are_slot_sums(block_pixels(plan.format), pairs, plan.blocks[b].raise, sums)
  claim are_block_totals(plan, b, window, sums)

  spec pixels = block_pixels(plan.format)
  prove every channel in 0..plan.format.channels {
    every p in 0..pixels {
      b * pixels + p >= plan.layout.width()
        or (sums.get(channel * pixels + p) is some(total)
          and total == model.of_pixel(
            plan.layout,
            plan.direction,
            window,
            plan.format,
            channel,
            b * pixels + p,
          ))
    }
  } by {
    sum_is_total(plan, b, window, pairs, sums, channel, p)
  }
}

// A total fits in an i32, so it doesn't matter if a part of it wrapped.
proof fn sum_is_total(
  plan: Plan,
  b: Int,
  window: [u8],
  pairs: Pairs,
  sums: [i32; block_slots],
  channel: Int,
  p: Int,
) {
  require 0 <= b < plan.blocks.size, has_added(plan, b, window, plan.blocks[b].rounds, pairs)
  require are_slot_sums(block_pixels(plan.format), pairs, plan.blocks[b].raise, sums)
  require 0 <= channel < plan.format.channels, 0 <= p < block_pixels(plan.format)
  claim b * block_pixels(plan.format) + p >= plan.layout.width()
    or (sums.get(channel * block_pixels(plan.format) + p) is some(total)
      and total == model.of_pixel(
        plan.layout,
        plan.direction,
        window,
        plan.format,
        channel,
        b * block_pixels(plan.format) + p,
      ))

  spec (block, pixels) = (plan.blocks[b], block_pixels(plan.format))
  spec s = p * slots_per_pixel(plan.format) + channel
  if b * pixels + p < plan.layout.width() {
    prove 0 <= s < block_slots and sum_lane(plan.format, s) == channel * pixels + p

    prove is_slot(plan.layout, plan.direction, plan.format, b, s, block.trail[0], block.raise)
    prove has_taken(
      window,
      plan.format,
      block.trail[0][s],
      block.trail[block.rounds][s],
      slot_sum(pairs[s / 4], s % 4),
    )

    model.pixel_is_kept(plan.layout, plan.direction, b * pixels + p)
  }
}

spec fn stores(
  channels: Int,
  pixels: Int,
  sums: [i32; block_slots],
  at: Int,
  stride: Int,
  before: [i32],
  totals: [i32],
) -> Bool {
  totals.size == before.size
    and (every channel in 0..channels {
      every p in 0..pixels {
        totals.get(at + channel * stride + p) is some(total)
          and sums.get(channel * pixels + p) == total
      }
    })
    and every i in 0..totals.size {
      totals[i] == before[i] or any channel in 0..channels {
        at + channel * stride <= i < at + channel * stride + pixels
      }
    }
}

// Each channel of a line has its first `count` pixels.
spec fn has_pixels(
  plan: Plan,
  window: [u8],
  totals: [i32],
  line: Int,
  stride: Int,
  count: Int,
) -> Bool {
  every channel in 0..plan.format.channels {
    every pixel in 0..min(count, plan.layout.width()) {
      totals.get((line * plan.format.channels + channel) * stride + pixel) is some(total)
        and total
          == model.of_pixel(plan.layout, plan.direction, window, plan.format, channel, pixel)
    }
  }
}

proof fn one_block_further(
  plan: Plan,
  b: Int,
  windows: [[u8]],
  line: Int,
  stride: Int,
  sums: [i32; block_slots],
  before: [i32],
  totals: [i32],
) {
  require 0 <= b < plan.blocks.size, 0 <= line < windows.size, stride == padded(plan.layout.width())
  require every other in 0..windows.size {
    has_pixels(
      plan,
      windows[other],
      before,
      other,
      stride,
      (b + Int(other < line)) * block_pixels(plan.format),
    )
  }

  require are_block_totals(plan, b, windows[line], sums)
  require stores(
    plan.format.channels,
    block_pixels(plan.format),
    sums,
    line * plan.format.channels * stride + b * block_pixels(plan.format),
    stride,
    before,
    totals,
  )
  claim every other in 0..windows.size {
    has_pixels(
      plan,
      windows[other],
      totals,
      other,
      stride,
      (b + Int(other <= line)) * block_pixels(plan.format),
    )
  }
}
