// Why src/gather.stet gives the totals in src/totals.stet. Pixels are counted here in the order
// that they arrive.
part of gather

// How many ticks the first `pixels` pixels take.
spec fn ticks_in(layout: Layout, direction: Direction, pixels: Int) -> Int {
  model.crossing(
    layout,
    direction,
    if direction is :rightward { pixels } else { layout.edges.size - 1 - pixels },
  )
}

proof fn ticks_rise(layout: Layout, direction: Direction) {
  claim every n in 0..layout.width() {
    0 <= ticks_in(layout, direction, n) < ticks_in(layout, direction, n + 1) <= layout.kept()
  }
}

// How many pixels have ended before a step.
spec fn ended_before(layout: Layout, direction: Direction, step: Step) -> Int {
  if direction is :rightward { step.at - 1 } else { layout.edges.size - 1 - step.at }
}

// The step for the vector at tick `first` picks the last tick of each pixel up to `ended`.
spec fn is_step(layout: Layout, direction: Direction, step: Step, first: Int, ended: Int) -> Bool {
  earlier = ended_before(layout, direction, step)
  0 <= earlier <= ended <= earlier + lanes and every lane in 0..lanes {
    n = earlier + if direction is :rightward { lane } else { lanes - 1 - lane }
    n >= ended or first + step.picks[lane] + 1 == ticks_in(layout, direction, n + 1)
  }
}

// How many pixels the first `count` steps end, if all of them end `ended`.
spec fn ended_by(
  layout: Layout,
  direction: Direction,
  steps: [Step],
  ended: Int,
  count: Int,
) -> Int {
  if 0 <= count < steps.size { ended_before(layout, direction, steps[count]) } else { ended }
}

// Each step takes over where the one before it left off.
spec fn are_steps(layout: Layout, direction: Direction, steps: [Step], ended: Int) -> Bool {
  ended_by(layout, direction, steps, ended, 0) == 0 and every i in 0..steps.size {
    is_step(
      layout,
      direction,
      steps[i],
      lanes * i,
      ended_by(layout, direction, steps, ended, i + 1),
    )
  }
}

spec fn decoded(raw: u32, sign_bit: u32) -> u32 { (raw ^ sign_bit) -% sign_bit }

spec fn is_raw(raw: u32, window: [u8], format: Format, channel: Int, tick: Int) -> Bool {
  raw == model.word(window, tick * format.channels + channel)
}

// The sum of the lanes up to and including `last`.
spec fn lane_sum(values: Vector, last: Int) -> u32 {
  if not (0 <= last < lanes) { return 0 }
  lane_sum(values, last - 1) +% values[last]
}

spec fn raw_sum(raw: Vector, sign_bit: u32, last: Int) -> u32 {
  if not (0 <= last < lanes) { return 0 }
  raw_sum(raw, sign_bit, last - 1) +% decoded(raw[last], sign_bit)
}

spec fn took_step(
  step: Step,
  raw: Vector,
  sign_bit: u32,
  carried: Vector,
  carry: Vector,
  before: [u32],
  sums: [u32],
) -> Bool {
  sums.size == before.size
    and step.at + lanes <= sums.size
    and (every k in 0..lanes { carry[k] == carried[k] +% raw_sum(raw, sign_bit, lanes - 1) })
    and every at in 0..sums.size {
      k = at - step.at
      sums[at]
        == if 0 <= k < lanes {
          raw_sum(raw, sign_bit, step.picks[k]) +% carried[k]
        } else {
          before[at]
        }
    }
}

// `sums` has the running sum at the end of each of the first `ended` pixels.
spec fn has_sums(
  plan: Plan,
  window: [u8],
  format: Format,
  channel: Int,
  sums: [u32],
  ended: Int,
) -> Bool {
  (from, to) = if plan.direction is :rightward {
    (1, 1 + ended)
  } else {
    (lanes + plan.width - ended, lanes + plan.width)
  }

  every at in from..to {
    edge = if plan.direction is :rightward { at } else { at - lanes }
    0 <= at < sums.size
      and sums[at] == u32.wrap(
        model.sum(window, format, channel, 0, model.crossing(plan.layout, plan.direction, edge))
      )
  }
}

// What the first `count` steps leave.
spec fn has_reached(
  plan: Plan,
  window: [u8],
  format: Format,
  channel: Int,
  count: Int,
  carry: Vector,
  sums: [u32],
) -> Bool {
  (every k in 0..lanes {
    carry[k] == u32.wrap(model.sum(window, format, channel, 0, lanes * count))
  })
    and has_sums(
      plan,
      window,
      format,
      channel,
      sums,
      ended_by(plan.layout, plan.direction, plan.steps, plan.width, count),
    )
}

proof fn raw_sum_goes_on(
  window: [u8],
  format: Format,
  channel: Int,
  first: Int,
  raw: Vector,
  last: Int,
) {
  require 0 <= first, -1 <= last < lanes
  require every k in 0..lanes { is_raw(raw[k], window, format, channel, first + k) }
  claim raw_sum(raw, u32(format.sign_bit()), last)
      +% u32.wrap(model.sum(window, format, channel, 0, first))
    == u32.wrap(model.sum(window, format, channel, 0, first + last + 1))

  if last >= 0 {
    raw_sum_goes_on(window, format, channel, first, raw, last - 1)
  }
}

proof fn step_reaches_next(
  plan: Plan,
  window: [u8],
  format: Format,
  channel: Int,
  i: Int,
  raw: Vector,
  carried: Vector,
  carry: Vector,
  before: [u32],
  sums: [u32],
) {
  require 0 <= i < plan.steps.size
  require has_reached(plan, window, format, channel, i, carried, before)
  require every k in 0..lanes { is_raw(raw[k], window, format, channel, lanes * i + k) }
  require took_step(plan.steps[i], raw, u32(format.sign_bit()), carried, carry, before, sums)
  claim has_reached(plan, window, format, channel, i + 1, carry, sums)

  prove every last in 0..lanes {
    raw_sum(raw, u32(format.sign_bit()), last)
        +% u32.wrap(model.sum(window, format, channel, 0, lanes * i))
      == u32.wrap(model.sum(window, format, channel, 0, lanes * i + last + 1))
  } by {
    raw_sum_goes_on(window, format, channel, lanes * i, raw, last)
  }
}

// A total fits in an i32, so the running sums' wrapping doesn't show in their difference.
proof fn difference_is_total(
  layout: Layout,
  direction: Direction,
  window: [u8],
  format: Format,
  channel: Int,
  pixel: Int,
) {
  require 0 <= pixel < layout.width()
  claim i32.wrap(
    u32.wrap(model.sum(window, format, channel, 0, model.end_tick(layout, direction, pixel)))
      -% u32.wrap(model.sum(window, format, channel, 0, model.first_tick(layout, direction, pixel)))
  ) == model.of_pixel(layout, direction, window, format, channel, pixel)

  model.sums_join(
    window,
    format,
    channel,
    0,
    model.first_tick(layout, direction, pixel),
    model.end_tick(layout, direction, pixel),
  )
}
