import ./chart_reader
import ./measure { Measurement }

fn ticks(low: F64, high: F64) -> List<Int> { Axis { low, high, start: 0.0, end: 1.0 }.ticks() }

test "ticks are round numbers on the axis" {
  expect ticks(0.5, 1.5) == [1]
  expect ticks(-7.0, 8.0) == [-6, -4, -2, 0, 2, 4, 6, 8]
  expect ticks(0.5, 3200.5) == [500, 1000, 1500, 2000, 2500, 3000]
}

test "measured and borrowed frames get different marks, at their delays" {
  found = Measurement { delay: 3, fine_delay: 3.4, correlation: 0.9 }
  text = svg([:measured(found), :borrowed(3, 0)]).text()
  expect text.contains(`d="M70 215H470V215H870"`)
  expect text.contains(`d="M270 157h0"`)
  expect text.contains(`d="M670 215m-4 -4l8 8m0 -8l-8 8"`)
  expect text.contains("too blank, so borrowed (1)")
}

test "pooled frames have a mark of their own, which is only in the key if there are any" {
  found = Measurement { delay: 3, fine_delay: 3.4, correlation: 0.9 }
  text = svg([:pooled(found), :pooled(found)]).text()
  expect text.contains(`d="M270 157m0 -4l4 4l-4 4l-4 -4zM670 157m`) and text.contains("pooled (2)")
  expect not svg([:measured(found), :borrowed(3, 0)]).text().contains("pooled")
}

test "any delays can be drawn" (first: i32, rest: List<i32>) {
  text = svg([Choice.given(first)] + rest.map(delay => Choice.given(delay))).text()
  expect text.ends_with("</svg>\n") and not text.contains("NaN")
}

type Status = measured | pooled | borrowed | given

test "read against its axis, the chart has each frame's delay and mark" (
  first: (Status, i8),
  rest: List<(Status, i8)>,
) {
  frames = [first] + rest
  choices: List<Choice> = frames.map(((status, delay)) => match status {
    :measured => :measured(Measurement { delay, fine_delay: F64(delay) - 0.3, correlation: 0.9 })
    :pooled => :pooled(Measurement { delay, fine_delay: F64(delay) - 0.3, correlation: 0.9 })
    :borrowed => :borrowed(delay, 0)
    :given => :given(delay)
  })

  plotted = chart_reader.frames_in(svg(choices).text())
  expect plotted.size == frames.size
  for i, (status, delay) in frames {
    expect plotted[i].delay == Int(delay)
    expect plotted[i].cross == if status is :borrowed { some(Int(delay)) } else { none }
    expect (plotted[i].dot is not none) == (status is :measured)
    expect (plotted[i].diamond is not none) == (status is :pooled)
    if (plotted[i].dot else plotted[i].diamond) is some(height) {
      expect (height - (F64(delay) - 0.3)).abs() < 0.05
    }
  }
}
