# Reviews

## 2027-01-09, at 1aed906
Three bugs, all in finding the delay. None was found in the pictures, the projection or the files.

**Tried:**
- 33,800 runs on random settings, on 1 to 16 cores. None panicked, and the stacks and projections of
  those that succeeded matched a separate plain version. That left out any layout with a sample exactly
  on a pixel's border.
- Simulated cells, fibres, stripes and beads, alone and pooled: inverted, saturated, clipped,
  AC-coupled, half shuttered, and beside a channel of line clock or mirror position. Blank frames of
  colored noise, wide dark pulses and free-running ripple, of which none was measured.
- A stream that's cut short or replaced during a run, links, pipes, two runs into one folder, a name
  that's taken during a run, a kill, odd sweep files and extreme options.
- `--projection` on 1.2 GB in 13 shapes, with `--delay`. It took at most 2.1 times as long.

### Bugs
Each input is one call of this Python, run with `--line-samples 900 --lines 128 --width 200`. It
makes four frames of five spots. `grain` is shot noise, and `gate` is when the laser is on.

```python
import random, struct
from math import cos, exp, pi, sqrt
def record(name, delay, peak, wide, tall, grain=0, glow=0, gate=lambda t: 1, glitch=lambda t: 0):
    rng, out = random.Random(1), open(name, "wb")
    for line in range(4 * 128):
        for t in range(900):
            x, y = (1 - cos(pi * (line % 2 + (t + .5 - delay / 2) / 900))) / 2, line % 128
            light = gate(t) * (glow + sum(peak * exp(-((x - a) / wide) ** 2 - ((y - b) / tall) ** 2)
                for a, b in [(.2, 20), (.35, 90), (.47, 50), (.7, 105), (.8, 35)]))
            out.write(struct.pack("<H", round(rng.gauss(1000 + light + glitch(t), sqrt(100 + grain * light)))))
    out.close()
```

**1. Clear cells with a glitch near the middle of each line get a wrong delay, with a high correlation.**
- Input: `record("a", 20, 1000, .04, 8, 50, glitch=lambda t: 1000 * exp(-((t - 450) / 3) ** 2))`
- Right: 20, or too blank, by rule 4 of NOTES.md. The cells alone give 20 or 21, and the glitch alone is
  too blank. This isn't the known fault, which has no specimen and a correlation near 0.
- Seen: every frame is `measured` at **2**, with a correlation of 0.71 to 0.73, and the cells are jagged.
  There's no warning. The frames count as clear, so `--pool 4` changes nothing.
- It spoils a clean channel too. With the cells alone in channel 1, and the cells and a glitch of 5000
  in channel 2, both get a delay of **1**, at 0.98. `--measure-channel 1` gives 20 or 21.
- On random cells and fibres in lines of 2,520 samples, with a glitch 1 to 5 times their peak in the
  middle eighth of the line, 41 of 720 frames were over 10 samples out, and some over 200, at 0.99.
  With no glitch, none of 240 was. Pools of dim cells with a faint glitch went wrong as well.

**2. If the laser is blanked in the turnarounds, a dim picture can get a wrong delay, and an empty one a delay.**
- Input: `record("b", 60, 1000, .04, 8, 50, glow=2000, gate=lambda t: 138 <= t < 780)`. The laser is on
  for the default fill of 0.9, which is samples 129 to 771, but 9 samples late.
- Right: about 60, or too blank, by rule 4. With no `gate` it gives 58 to 61, and with `--fill 0.8`, 59 to 61.
- Seen: every frame is `measured` at **27 or 28**, with a correlation under 0.1, and the cells are jagged.
  `--pool 4`, the remedy for dim frames, gives 28.
- With an even glow and no cells, `record("b1", 60, 0, .04, 8, 50, glow=1000, gate=lambda t: 138 <= t < 780)`
  should be too blank, by rule 5, and exit with 3. Three frames are `measured` at 25 to 27, and the
  fourth borrows from them.

**3. Five bright beads aren't measured beside a weaker glitch.**
- Input: `record("c", 20, 3000, .004, 2, glitch=lambda t: 2000 * exp(-((t - 450) / 3) ** 2))`
- Right: 20. README.md says that three bright beads are measured, and these light five lines each, at
  300 times the noise. They give 20 with no glitch, or with one of 1000 or 5000.
- Seen: it exits with 3, saying that no frame shows a clear delay, and writes no pictures.

### Known gaps, for the owner to decide
README.md or NOTES.md names each of these. I tried them, and they could hurt a user.
- **A jump inside a pool replaces right delays with a wrong one.** Four dim frames at 10 and three at 40
  are each measured exactly alone. With `--pool 4`, all seven are `pooled` at 22, and nothing flags it.
- **A projected total that doesn't fit costs the stacks too.** With `--pixel total --projection`, 12,000
  frames at mid-scale (32768), with 5,051 samples a line and a width of 512, exit with 2 and leave
  nothing. That's under seven minutes at 30 frames a second. NOTES.md has this as its open question.
- **A delay beyond the search is reported as a blank frame.** With `--max-delay 20`, the demo's last 15
  frames are bright, and mesh at up to 25. They borrow 20, and the summary calls them too blank.
- **A row of beads beyond the search may be lined up with its neighbors.** Of 40 frames of 30 grainy beads,
  2 were `measured` at 39, with a correlation over 0.7. Their delays were 47 and 55, and the search 40.
- **A stream that's overwritten in place during a run isn't noticed.** The run exits with 0, with a stack
  of the old samples and a projection of the new ones.
