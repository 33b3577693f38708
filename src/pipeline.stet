// Takes every frame from the recording to the results, on all cores.
import cores
import ./drift { Choice }
import ./measure { Measurement, Meter, Search }
import ./picture { Canvas, Straightener }
import ./recording { Reader, Recording }
import ./results { Results }
import ./timing

pub type Delays = fixed(Int) | searched(Search)
pub data NothingToBorrow { max_delay: Size }

// The frames of one pass, which cores take one at a time, and what was found in each.
type Ledger { dealt: Size = 0, found: List<Measurement?> }

locked port Jobs = Ledger { next, record, findings }

fn Ledger.new(jobs: Size) -> Ledger { Ledger { found: List.filled(jobs, none) } }

fn Ledger.next(edit self) -> Size? {
  if @dealt >= @found.size { return none }
  @dealt += 1
  @dealt - 1
}

fn Ledger.record(edit self, job: Size, found: Measurement?) { @found[job] = found }
fn Ledger.findings(self) -> List<Measurement?> { @found }

// Writes each frame's pictures, and returns the delays that they were straightened with.
pub fn straighten(
  source: Recording,
  straightener: Straightener,
  delays: Delays,
  output: Results,
) -> List<Choice> {
  choices = match delays {
    :fixed(delay) => List.filled(source.frames, Choice.given(delay))
    :searched(search) => drift.fill_blanks(measure_all(source, straightener, search, output))
      else fail NothingToBorrow { max_delay: search.max_delay }
  }

  remaining = List
    .filled_by(source.frames, frame => frame)
    .filter(frame => choices[frame] is not :measured(_))
  with Jobs = Ledger(remaining.size) {
    cores.each(workers_for(remaining.size), _ => {
      var reader = source.reader(), canvas = straightener.canvas(source.timing.rows)
      while Jobs.next() is some(job) {
        frame = remaining[job]
        reader.turn_to(frame)
        draw(straightener, edit reader, choices[frame].delay(), edit canvas)
        output.add_pictures(frame, canvas.pictures)
      }
    })
  }

  choices
}

// Also writes the pictures of each frame that could be measured.
fn measure_all(
  source: Recording,
  straightener: Straightener,
  search: Search,
  output: Results,
) -> List<Measurement?> {
  with Jobs = Ledger(source.frames) {
    cores.each(workers_for(source.frames), _ => {
      var reader = source.reader(), canvas = straightener.canvas(source.timing.rows)
      var meter = Meter(search, source.timing.rows, source.format.channels)
      while Jobs.next() is some(frame) {
        reader.turn_to(frame)
        measurement = meter.measure(edit reader)
        if measurement is some(own) {
          draw(straightener, edit reader, own.delay, edit canvas)
          output.add_pictures(frame, canvas.pictures)
        }

        Jobs.record(frame, measurement)
      }
    })

    Jobs.findings()
  }
}

fn workers_for(jobs: Size) -> Int { min(jobs, min(cores.count(), cores.most_threads)) }

fn draw(straightener: Straightener, edit reader: Reader, delay: Int, edit canvas: Canvas) {
  layout = straightener.layout
  for row in 0..reader.lines.size {
    direction = reader.lines[row].direction
    reader.with_ticks(row, timing.window_start(layout, direction, delay), layout.kept(), window => {
      straightener.draw(row, direction, window, edit canvas)
    })
  }
}
