// Takes every frame from the recording to the results, on all cores. Each is first drawn at the
// delay that the frames before it suggest.
import cores
import io
import tasks
import ./drawing { Outcome, measure_frame, write_frame }
import ./drift { Choice }
import ./groups { GroupSize }
import ./measure { Search }
import ./meter { Meter }
import ./picture { Straightener }
import ./pools
import ./recording { Recording }
import ./results { Results }

pub type Delays = fixed(Int) | searched(Search, GroupSize)
pub data NothingToBorrow { max_delay: Size, group_size: GroupSize, groups: Size }

// The newest measurement has this share in the forecast. A dim frame's own delay is mostly noise.
const newest_share = 0.125

// The frames of one pass, which cores take one at a time, and what has come of every frame.
type Ledger {
  frames: List<Size>,
  outcomes: List<Outcome>,
  dealt: Size = 0,
  done: Size = 0,
  forecast: F64? = none,
}
  claim rises(@frames)

spec fn rises(frames: [Size]) -> Bool {
  every later in 0..frames.size {
    every earlier in 0..later { frames[earlier] < frames[later] }
  }
}

locked port Jobs = Ledger { next, record, progress, guess, all_outcomes }

// No frame is dealt twice in a pass, so two cores never write one page at once.
fn Ledger.next(edit self) -> Size? {
  claim result == @frames.get(old @dealt) and @dealt == old @dealt + Int(result is not none)
  claim if result is some(frame) { not @frames[..old @dealt].has(frame) }

  frame = try @frames.get(@dealt)
  @dealt += 1
  frame
}

fn Ledger.record(edit self, outcome: Outcome) {
  claim @dealt == old @dealt and @frames == old @frames

  @outcomes[outcome.frame] = outcome
  @done += 1
  if outcome.measurement is some(found) {
    before = @forecast else found.fine_delay
    @forecast = before + newest_share * (found.fine_delay - before)
  }
}

// It depends on which cores finished first, so it must never decide an answer.
fn Ledger.guess(self, max_delay: Size) -> Int? {
  (try @forecast).round().to_int(-max_delay, max_delay)
}

fn Ledger.progress(self) -> Size { @done }
fn Ledger.all_outcomes(self) -> List<Outcome> { @outcomes }

// Writes each frame's pictures, and returns the delays that they were straightened with.
pub fn straighten(
  source: Recording,
  straightener: Straightener,
  delays: Delays,
  output: Results,
) -> List<Choice> {
  claim never uses Results.add_pictures except [measure_frame, write_frame]

  // The delays are the given one, or else just those that borrowing chose.
  claim if succeeds {
    match delays {
      :fixed(delay) => every choice in result { choice is :given(given) and given == delay }
      :searched(_, _) => any drift.fill_blanks(_) returned filled {
        identical(filled, some(result))
      }
    }
  }

  // Borrowing starts from just what the rules for pools chose.
  claim before drift.fill_blanks(found) {
    any groups.findings returned chosen { identical(chosen[..], found) }
  }

  // The last pictures that were written for each frame have its delay.
  claim if succeeds {
    last write_the_rest returned outcomes and are_final(outcomes, result)
  }

  (choices, outcomes) = match delays {
    :fixed(delay) => (List.filled(source.frames, Choice.given(delay)), untouched(source.frames))
    :searched(search, group_size) => {
      measured = measure_all(source, straightener, search, output)
      alone = measured.map(outcome => outcome.measurement)
      together = pools.measure_all(source, search, groups.pools(alone, group_size))
      filled = drift.fill_blanks(groups.findings(alone, group_size, together))
        else fail NothingToBorrow { max_delay: search.max_delay, group_size, groups: together.size }
      (filled, measured)
    }
  }

  // A proof can't follow the cores' work through the ledger, so it's checked.
  written = write_the_rest(source, straightener, outcomes, choices, output)
  if not unfinished(written, choices).is_empty() { panic("every frame has its final pictures") }
  choices
}

fn write_the_rest(
  source: Recording,
  straightener: Straightener,
  outcomes: [Outcome],
  choices: [Choice],
  output: Results,
) -> List<Outcome> {
  remaining = unfinished(outcomes, choices)
  with Jobs = Ledger { frames: remaining, outcomes } {
    on_all_cores(remaining.size, output, () => {
      var reader = source.reader(), canvas = straightener.canvas(source.timing.rows)
      while Jobs.next() is some(frame) {
        delay = choices[frame].delay()
        Jobs.record(write_frame(straightener, edit reader, frame, delay, edit canvas, output))
      }
    })

    Jobs.all_outcomes()
  }
}

spec fn are_final(outcomes: [Outcome], choices: [Choice]) -> Bool {
  outcomes.size == choices.size
    and every frame, choice in choices { outcomes[frame].written_at == choice.delay() }
}

fn untouched(frames: Size) -> List<Outcome> { List.filled_by(frames, frame => Outcome { frame }) }

// The frames that have no pictures yet at their chosen delay.
fn unfinished(outcomes: [Outcome], choices: [Choice]) -> List<Size> {
  require outcomes.size == choices.size
  claim rises(result) and result.is_empty() == are_final(outcomes, choices)
  claim every frame, choice in choices {
    result.has(frame) == (outcomes[frame].written_at != choice.delay())
  }

  var frames = List<Size>()
  for frame, choice in choices {
    if outcomes[frame].written_at != choice.delay() { frames.push(frame) }
  }

  frames
}

// Also writes most frames' pictures.
fn measure_all(
  source: Recording,
  straightener: Straightener,
  search: Search,
  output: Results,
) -> List<Outcome> {
  frames: List<Size> = List.filled_by(source.frames, frame => frame)
  with Jobs = Ledger { frames, outcomes: untouched(source.frames) } {
    on_all_cores(source.frames, output, () => {
      var reader = source.reader(), canvas = straightener.canvas(source.timing.rows)
      var meter = Meter(search, source.timing.rows, source.format.channels)
      while Jobs.next() is some(frame) {
        guess = Jobs.guess(search.max_delay)
        Jobs.record(
          measure_frame(straightener, edit meter, edit reader, frame, guess, edit canvas, output)
        )
      }
    })

    Jobs.all_outcomes()
  }
}

// Runs `work` on each core. If there's much to write, one more thread keeps sending it to the disk,
// so that the last sync has little left to wait for.
fn on_all_cores(jobs: Size, output: Results, work: concurrent fn() fails io.Error) {
  workers = min(jobs, min(cores.count(), cores.most_threads))
  batch = output.frames_per_sync()
  cores.each(workers + Int(jobs > batch), thread => {
    if thread < workers { return work() }
    var synced = 0
    while Jobs.progress() < jobs {
      if Jobs.progress() - synced >= batch {
        synced = Jobs.progress()
        output.sync_pictures()
      } else if tasks.sleep(1ms) is not :woke {
        return
      }
    }
  })
}
