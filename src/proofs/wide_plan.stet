// What makes a plan of src/wide_gather.stet right: each slot starts at its pixel's first tick, each
// round takes the ticks that come next, and after the block's last round there are none left.
part of wide_gather

spec fn picks_words(shuffle: Shuffle, words: Words) -> Bool {
  every lane in 0..window_words {
    if words[lane] == unused {
      shuffle.weights[lane] == 0
    } else {
      shuffle.weights[lane] == 1 and shuffle.picks[lane] == words[lane]
    }
  }
}

// A slot moves on by up to eight ticks, and never past its end.
spec fn moves_on(from: Slot, to: Slot) -> Bool {
  to.channel == from.channel
    and to.end == from.end
    and from.next <= to.next <= min(from.next + slot_words, max(from.next, from.end))
}

spec fn has_words(format: Format, words: [u8], start: Int, from: Slot, to: Slot) -> Bool {
  moves_on(from, to) and every lane in 0..words.size {
    if from.next + lane < to.next {
      words[lane] < unused
        and start + words[lane] == (from.next + lane) * format.channels + from.channel
    } else {
      words[lane] == unused
    }
  }
}

// The lanes for a shuffle's slot `s` have the ticks that it moves past, and nothing else.
spec fn fills(format: Format, shuffle: Shuffle, start: Int, s: Int, from: Slot, to: Slot) -> Bool {
  0 <= s < 4 and moves_on(from, to) and every lane in slot_words * s..slot_words * (s + 1) {
    tick = from.next + lane - slot_words * s
    if tick < to.next {
      shuffle.weights[lane] == 1
        and start + shuffle.picks[lane] == tick * format.channels + from.channel
    } else {
      shuffle.weights[lane] == 0
    }
  }
}

spec fn takes(
  format: Format,
  shuffles: [Shuffle],
  step: Step,
  s: Int,
  from: Slot,
  to: Slot,
) -> Bool {
  step.shuffle < shuffles.size
    and step.at % 2 == 0
    and fills(format, shuffles[step.shuffle], step.at / 2, s, from, to)
}

spec fn is_round(
  format: Format,
  shuffles: [Shuffle],
  round: [Step; 4],
  from: Slots,
  to: Slots,
) -> Bool {
  every s in 0..block_slots { takes(format, shuffles, round[s / 4], s % 4, from[s], to[s]) }
}

// The rounds from `first` on take the slots from each state in `trail` to the next.
spec fn is_trail(
  format: Format,
  shuffles: [Shuffle],
  rounds: [[Step; 4]],
  first: Int,
  trail: [Slots],
) -> Bool {
  0 <= first and first + trail.size - 1 <= rounds.size and every r in 0..trail.size - 1 {
    is_round(format, shuffles, rounds[first + r], trail[r], trail[r + 1])
  }
}

// Slots go pixel by pixel, but their sums come out channel by channel.
spec fn sum_lane(format: Format, s: Int) -> Int {
  claim if 0 <= s < block_slots { 0 <= result < block_slots }

  match format.channels {
    1 => s
    2 => s % 2 * 8 + s / 2
    else => s % 4 * 4 + s / 4
  }
}

spec fn is_slot(
  layout: Layout,
  direction: Direction,
  format: Format,
  b: Int,
  s: Int,
  slots: Slots,
  raise: [i32; block_slots],
) -> Bool {
  (pixel, channel) = match format.channels {
    1 => (16 * b + s, 0)
    2 => (8 * b + s / 2, s % 2)
    else => (4 * b + s / 4, s % 4)
  }

  (from, to) =
    (model.first_tick(layout, direction, pixel), model.end_tick(layout, direction, pixel))
  0 <= s < block_slots
    and if pixel < layout.edges.size - 1 and channel < format.channels {
      slots[s].channel == channel
        and slots[s].next == from
        and slots[s].end == to
        and raise[sum_lane(format, s)] == if format.is_signed { 0 } else { 32_768 * (to - from) }
    }
}

spec fn are_slots(
  layout: Layout,
  direction: Direction,
  format: Format,
  b: Int,
  slots: Slots,
  raise: [i32; block_slots],
) -> Bool {
  every s in 0..block_slots { is_slot(layout, direction, format, b, s, slots, raise) }
}

spec fn is_block(
  layout: Layout,
  direction: Direction,
  format: Format,
  shuffles: [Shuffle],
  rounds: [[Step; 4]],
  b: Int,
  block: Block,
) -> Bool {
  block.rounds >= 1
    and block.trail.size == block.rounds + 1
    and are_slots(layout, direction, format, b, block.trail[0], block.raise)
    and is_trail(format, shuffles, rounds, block.first_round, block.trail)
    and every s in 0..block_slots {
      block.trail[block.rounds][s].next >= block.trail[block.rounds][s].end
    }
}

// How many rounds the first `count` blocks have.
spec fn rounds_in(blocks: [Block], count: Int) -> Int {
  if 0 < count <= blocks.size {
    blocks[count - 1].first_round + blocks[count - 1].rounds
  } else {
    0
  }
}

spec fn are_blocks(
  layout: Layout,
  direction: Direction,
  format: Format,
  shuffles: [Shuffle],
  rounds: [[Step; 4]],
  blocks: [Block],
) -> Bool {
  rounds.size == rounds_in(blocks, blocks.size) and every b in 0..blocks.size {
    blocks[b].first_round == rounds_in(blocks, b)
      and is_block(layout, direction, format, shuffles, rounds, b, blocks[b])
  }
}

proof fn one_more_round(
  format: Format,
  shuffles: [Shuffle],
  more_shuffles: [Shuffle],
  rounds: [[Step; 4]],
  round: [Step; 4],
  first: Int,
  trail: [Slots],
  slots: Slots,
) {
  require shuffles.is_prefix_of(more_shuffles),
    trail.size >= 1,
    first + trail.size - 1 == rounds.size
  require is_trail(format, shuffles, rounds, first, trail)
  require is_round(format, more_shuffles, round, trail[trail.size - 1], slots)
  claim is_trail(format, more_shuffles, rounds + [round], first, trail + [slots])
}
