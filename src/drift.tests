fn measurement(delay: Int) -> Measurement {
  Measurement { delay, fine_delay: F64(delay) + 0.25, correlation: 0.9 }
}

fn filled(delays: [Int?]) -> List<Choice>? {
  fill_blanks(delays.map(delay => delay.map(samples => Finding {
    measurement: measurement(samples),
  })))
}

test "a blank frame borrows from the nearest reliable one, and from the earlier in a tie" {
  choices = filled([none, 5, none, none, none, -7, none, none, 9, none]) else panic("none")
  expect choices.map(choice => choice.delay()) == [5, 5, 5, 5, -7, -7, -7, 9, 9, 9]
}

test "with no reliable frame, there's nothing to borrow" {
  expect filled([none, none]) is none
  expect filled([]) is none
}

test "the table flags each borrowed delay, and says where it's from" {
  expect csv([:borrowed(-3, 1), :measured(measurement(-3)), :given(4)]) == """
    frame,delay,status,borrowed_from,measured_delay,correlation
    1,-3,borrowed,2,,
    2,-3,measured,,-2.75,0.900
    3,4,given,,,

    """
}

test "a pooled row has the pool's measurement, and no lender" {
  expect csv([:pooled(measurement(7))]).lines()[1] == "1,7,pooled,,7.25,0.900"
}
