// The delay that each frame is straightened with, and where it came from.
import ./measure { Measurement }

pub type Choice =
  | measured(Measurement)
  | pooled(Measurement)
  | borrowed(delay: Int, from: Size)
  | given(Int)

pub fn Choice.delay(self) -> Int {
  match self {
    :measured(measurement) | :pooled(measurement) => measurement.delay
    :borrowed(delay, _) | :given(delay) => delay
  }
}

// The delay of a reliable frame, which is its own or its pool's.
pub data Finding { measurement: Measurement, is_pooled: Bool = false }

// Whether `source` is the reliable frame that's nearest to `frame`. The earlier one wins a tie.
spec fn is_nearest(found: [Finding?], frame: Int, source: Int) -> Bool {
  0 <= source < found.size and found[source] is not none and every other in 0..found.size {
    if found[other] is not none {
      (source - frame).abs() < (other - frame).abs()
        or ((source - frame).abs() == (other - frame).abs() and source <= other)
    }
  }
}

spec fn is_right(found: [Finding?], frame: Int, choice: Choice) -> Bool {
  0 <= frame < found.size and match choice {
    :measured(measurement) => identical(found[frame], some(Finding { measurement }))
    :pooled(measurement) => identical(found[frame], some(Finding { measurement, is_pooled: true }))
    :borrowed(delay, from) => found[frame] is none
      and is_nearest(found, frame, from)
      and found[from]?.measurement.delay == delay
    :given(_) => false
  }
}

// `found` has none for each frame that's too blank. Returns none if there's nothing to borrow.
pub fn fill_blanks(found: [Finding?]) -> List<Choice>? {
  claim (result is none) == every finding in found { finding is none }
  claim if result is some(choices) {
    choices.size == found.size
      and every frame in 0..found.size { is_right(found, frame, choices[frame]) }
  }

  var source = try next_reliable(found, 0)
  var next = next_reliable(found, source + 1), choices = List<Choice>()
  for frame, own in found {
    invariant is_next_reliable(found, source + 1, next)
    invariant is_nearest(found, frame - 1, source)

    // The frames so far have their final choices.
    invariant every done in 0..frame { is_right(found, done, choices[done]) }

    if next is some(later) and later - frame < frame - source {
      source = later
      next = next_reliable(found, source + 1)
    }

    lender = found[source] else panic("the source is a reliable frame")
    choices.push(match own {
      some(finding) if finding.is_pooled => :pooled(finding.measurement)
      some(finding) => :measured(finding.measurement)
      none => :borrowed(lender.measurement.delay, source)
    })
  }

  choices
}

spec fn is_next_reliable(found: [Finding?], from: Int, next: Int?) -> Bool {
  (every i in 0..found.size {
    if from <= i < (next else found.size) { found[i] is none }
  }) and if next is some(at) { 0 <= from <= at < found.size and found[at] is not none }
}

fn next_reliable(found: [Finding?], from: Size) -> Int? {
  claim is_next_reliable(found, from, result)

  for frame in from..found.size {
    if found[frame] is not none { return frame }
  }

  none
}

// The lowest and the highest delay.
pub fn delay_range(choices: [Choice]) -> (Int, Int) {
  require not choices.is_empty()

  var low = choices[0].delay(), high = low
  for choice in choices {
    (low, high) = (min(low, choice.delay()), max(high, choice.delay()))
  }

  (low, high)
}

const heading = "frame,delay,status,borrowed_from,measured_delay,correlation\n"

pub fn csv(choices: [Choice]) -> Text {
  claim result.bytes
    == heading.bytes
      + range_list(0, choices.size).flat_map(frame => row(frame, choices[frame]).bytes)

  var text: Text = heading
  for frame, choice in choices { text.add(row(frame, choice)) }
  text
}

// Frames are numbered from 1, as picture viewers number a stack's pages.
fn row(frame: Size, choice: Choice) -> Text {
  claim match choice {
    :measured(found) => result.starts_with("{frame + 1},{found.delay},measured,,")
    :pooled(found) => result.starts_with("{frame + 1},{found.delay},pooled,,")
    :borrowed(delay, from) => result == "{frame + 1},{delay},borrowed,{from + 1},,\n"
    :given(delay) => result == "{frame + 1},{delay},given,,,\n"
  }

  details = match choice {
    :measured(found) => "measured,,{found.fine_delay.to_fixed(2)},{found.correlation.to_fixed(3)}"
    :pooled(found) => "pooled,,{found.fine_delay.to_fixed(2)},{found.correlation.to_fixed(3)}"
    :borrowed(_, from) => "borrowed,{from + 1},,"
    :given(_) => "given,,,"
  }

  "{frame + 1},{choice.delay()},{details}\n"
}
