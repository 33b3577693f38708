// Takes every frame from the recording to the results, on all cores.
import ./drift { Choice }
import ./measure { Search }
import ./picture { Straightener }
import ./recording { Recording }
import ./results { Results }

pub type Delays = fixed(Int) | searched(Search)
pub data NothingToBorrow { max_delay: Size }

// Writes each frame's pictures, and returns the delays that they were straightened with.
pub fn straighten(
  source: Recording,
  straightener: Straightener,
  delays: Delays,
  output: Results,
) -> List<Choice> {
  frames = List.filled_by(source.frames, index => index)
  choices = match delays {
    :fixed(delay) => List.filled(source.frames, Choice.given(delay))
    :searched(search) => {
      // A frame that can be measured is straightened while it's in memory, so it's read only once.
      found = source.map_frames(frames, (index, frame) => {
        measurement = search.measure(frame)
        if measurement is some(own) {
          output.add_pictures(index, straightener.pictures(frame, own.delay))
        }

        measurement
      })

      drift.fill_blanks(found) else fail NothingToBorrow { max_delay: search.max_delay }
    }
  }

  remaining = frames.filter(index => choices[index] is not :measured(_))
  _ = source.map_frames(remaining, (index, frame) => {
    output.add_pictures(index, straightener.pictures(frame, choices[index].delay()))
  })

  choices
}
