// Takes every frame from the recording to the results, on all cores. Each is first drawn at the
// delay that the frames before it suggest.
import cores
import io
import tasks
import ./drawing { Outcome, draw_frame, measure_frame }
import ./drift { Choice }
import ./measure { Meter, Search }
import ./picture { Straightener }
import ./recording { Recording }
import ./results { Results }

pub type Delays = fixed(Int) | searched(Search)
pub data NothingToBorrow { max_delay: Size }

// The newest measurement has this share in the forecast. A dim frame's own delay is mostly noise.
const newest_share = 0.125

// The frames of one pass, which cores take one at a time, and what has come of them.
type Ledger { dealt: Size = 0, done: Size = 0, outcomes: List<Outcome>, forecast: F64? = none }

locked port Jobs = Ledger { next, record, progress, guess, all_outcomes }

fn Ledger.new(jobs: Size) -> Ledger { Ledger { outcomes: List.filled(jobs, Outcome {}) } }

fn Ledger.next(edit self) -> Size? {
  if @dealt >= @outcomes.size { return none }
  @dealt += 1
  @dealt - 1
}

fn Ledger.record(edit self, job: Size, outcome: Outcome) {
  @outcomes[job] = outcome
  @done += 1
  if outcome.measurement is some(found) {
    before = @forecast else found.fine_delay
    @forecast = before + newest_share * (found.fine_delay - before)
  }
}

// It depends on which cores finished first, so it must never decide an answer.
fn Ledger.guess(self, max_delay: Size) -> Int? {
  (try @forecast).round().to_int(-max_delay, max_delay)
}

fn Ledger.progress(self) -> Size { @done }
fn Ledger.all_outcomes(self) -> List<Outcome> { @outcomes }

// Writes each frame's pictures, and returns the delays that they were straightened with.
pub fn straighten(
  source: Recording,
  straightener: Straightener,
  delays: Delays,
  output: Results,
) -> List<Choice> {
  (choices, outcomes) = match delays {
    :fixed(delay) =>
      (List.filled(source.frames, Choice.given(delay)), List.filled(source.frames, Outcome {}))
    :searched(search) => {
      measured = measure_all(source, straightener, search, output)
      filled = drift.fill_blanks(measured.map(outcome => outcome.measurement))
        else fail NothingToBorrow { max_delay: search.max_delay }
      (filled, measured)
    }
  }

  remaining = List
    .filled_by(source.frames, frame => frame)
    .filter(frame => outcomes[frame].written_at != choices[frame].delay())
  with Jobs = Ledger(remaining.size) {
    on_all_cores(remaining.size, output, () => {
      var reader = source.reader(), canvas = straightener.canvas(source.timing.rows)
      while Jobs.next() is some(job) {
        frame = remaining[job]
        draw_frame(straightener, edit reader, frame, choices[frame].delay(), edit canvas)
        output.add_pictures(frame, canvas.pictures)
        Jobs.record(job, Outcome { written_at: choices[frame].delay() })
      }
    })
  }

  choices
}

// Also writes each frame's pictures. A blank one's are at the guess, which it's likely to borrow.
fn measure_all(
  source: Recording,
  straightener: Straightener,
  search: Search,
  output: Results,
) -> List<Outcome> {
  with Jobs = Ledger(source.frames) {
    on_all_cores(source.frames, output, () => {
      var reader = source.reader(), canvas = straightener.canvas(source.timing.rows)
      var meter = Meter(search, source.timing.rows, source.format.channels)
      while Jobs.next() is some(frame) {
        guess = Jobs.guess(search.max_delay)
        outcome = measure_frame(straightener, edit meter, edit reader, frame, guess, edit canvas)
        if outcome.written_at is not none { output.add_pictures(frame, canvas.pictures) }
        Jobs.record(frame, outcome)
      }
    })

    Jobs.all_outcomes()
  }
}

// Runs `work` on each core. If there's much to write, one more thread keeps sending it to the disk,
// so that the last sync has little left to wait for.
fn on_all_cores(jobs: Size, output: Results, work: concurrent fn() fails io.Error) {
  workers = min(jobs, min(cores.count(), cores.most_threads))
  batch = output.frames_per_sync()
  cores.each(workers + Int(jobs > batch), thread => {
    if thread < workers { return work() }
    var synced = 0
    while Jobs.progress() < jobs {
      if Jobs.progress() - synced >= batch {
        synced = Jobs.progress()
        output.sync_pictures()
      } else if tasks.sleep(1ms) is not :woke {
        return
      }
    }
  })
}
