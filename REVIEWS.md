# Reviews

## 2027-01-09, at 1aed906
Three bugs, all in finding the delay. None was found in the pictures, the projection or the files.

**Tried:**
- 33,800 runs on random settings, on 1 to 16 cores. None panicked, and the stacks and projections of
  those that succeeded matched a separate plain version. That left out any layout with a sample exactly
  on a pixel's border.
- Simulated cells, fibres, stripes and beads, alone and pooled: inverted, saturated, clipped,
  AC-coupled, half shuttered, and beside a channel of line clock or mirror position. Blank frames of
  colored noise, wide dark pulses and free-running ripple, of which none was measured.
- A stream that's cut short or replaced during a run, links, pipes, two runs into one folder, a name
  that's taken during a run, a kill, odd sweep files and extreme options.
- `--projection` on 1.2 GB in 13 shapes, with `--delay`. It took at most 2.1 times as long.

### Bugs
Each input is one call of this Python, run with `--line-samples 900 --lines 128 --width 200`. It
makes four frames of five spots. `grain` is shot noise, and `gate` is when the laser is on.

```python
import random, struct
from math import cos, exp, pi, sqrt
def record(name, delay, peak, wide, tall, grain=0, glow=0, gate=lambda t: 1, glitch=lambda t: 0):
    rng, out = random.Random(1), open(name, "wb")
    for line in range(4 * 128):
        for t in range(900):
            x, y = (1 - cos(pi * (line % 2 + (t + .5 - delay / 2) / 900))) / 2, line % 128
            light = gate(t) * (glow + sum(peak * exp(-((x - a) / wide) ** 2 - ((y - b) / tall) ** 2)
                for a, b in [(.2, 20), (.35, 90), (.47, 50), (.7, 105), (.8, 35)]))
            out.write(struct.pack("<H", round(rng.gauss(1000 + light + glitch(t), sqrt(100 + grain * light)))))
    out.close()
```

**1. Clear cells with a glitch near the middle of each line get a wrong delay, with a high correlation.**
- Input: `record("a", 20, 1000, .04, 8, 50, glitch=lambda t: 1000 * exp(-((t - 450) / 3) ** 2))`
- Right: 20, or too blank, by rule 4 of NOTES.md. The cells alone give 20 or 21, and the glitch alone is
  too blank. This isn't the known fault, which has no specimen and a correlation near 0.
- Seen: every frame is `measured` at **2**, with a correlation of 0.71 to 0.73, and the cells are jagged.
  There's no warning. The frames count as clear, so `--pool 4` changes nothing.
- It spoils a clean channel too. With the cells alone in channel 1, and the cells and a glitch of 5000
  in channel 2, both get a delay of **1**, at 0.98. `--measure-channel 1` gives 20 or 21.
- On random cells and fibres in lines of 2,520 samples, with a glitch 1 to 5 times their peak in the
  middle eighth of the line, 41 of 720 frames were over 10 samples out, and some over 200, at 0.99.
  With no glitch, none of 240 was. Pools of dim cells with a faint glitch went wrong as well.

**2. If the laser is blanked in the turnarounds, a dim picture can get a wrong delay, and an empty one a delay.**
- Input: `record("b", 60, 1000, .04, 8, 50, glow=2000, gate=lambda t: 138 <= t < 780)`. The laser is on
  for the default fill of 0.9, which is samples 129 to 771, but 9 samples late.
- Right: about 60, or too blank, by rule 4. With no `gate` it gives 58 to 61, and with `--fill 0.8`, 59 to 61.
- Seen: every frame is `measured` at **27 or 28**, with a correlation under 0.1, and the cells are jagged.
  `--pool 4`, the remedy for dim frames, gives 28.
- With an even glow and no cells, `record("b1", 60, 0, .04, 8, 50, glow=1000, gate=lambda t: 138 <= t < 780)`
  should be too blank, by rule 5, and exit with 3. Three frames are `measured` at 25 to 27, and the
  fourth borrows from them.

**3. Five bright beads aren't measured beside a weaker glitch.**
- Input: `record("c", 20, 3000, .004, 2, glitch=lambda t: 2000 * exp(-((t - 450) / 3) ** 2))`
- Right: 20. README.md says that three bright beads are measured, and these light five lines each, at
  300 times the noise. They give 20 with no glitch, or with one of 1000 or 5000.
- Seen: it exits with 3, saying that no frame shows a clear delay, and writes no pictures.

### Known gaps, for the owner to decide
README.md or NOTES.md names each of these. I tried them, and they could hurt a user.
- **A jump inside a pool replaces right delays with a wrong one.** Four dim frames at 10 and three at 40
  are each measured exactly alone. With `--pool 4`, all seven are `pooled` at 22, and nothing flags it.
- **A projected total that doesn't fit costs the stacks too.** With `--pixel total --projection`, 12,000
  frames at mid-scale (32768), with 5,051 samples a line and a width of 512, exit with 2 and leave
  nothing. That's under seven minutes at 30 frames a second. NOTES.md has this as its open question.
- **A delay beyond the search is reported as a blank frame.** With `--max-delay 20`, the demo's last 15
  frames are bright, and mesh at up to 25. They borrow 20, and the summary calls them too blank.
- **A row of beads beyond the search may be lined up with its neighbors.** Of 40 frames of 30 grainy beads,
  2 were `measured` at 39, with a correlation over 0.7. Their delays were 47 and 55, and the search 40.
- **A stream that's overwritten in place during a run isn't noticed.** The run exits with 0, with a stack
  of the old samples and a projection of the new ones.

## 2027-01-09, second review, at 0a26393
Four more bugs, all in finding the delay. The code is the same as above, so those three still stand.

**Tried,** on simulated recordings:
- Straight (triangle) sweeps and fills from 0.3 to 0.99. Grids, gratings, dot arrays and parallel fibres.
  Beads that are tilted, wide, dark, crowded or beside a clump, and 300 random layouts of bead slides.
- Amplifier tails, ringing and echoes, a digitizer's odd-and-even pattern, hum, flashes, light leaks in
  the turnarounds, vignetting, photon counts, and a slow axis that moves during each line.
- Pools with a stage step or a steady drift, 14 kinds of second channel beside a good one, and a
  `--max-delay` close to the delay. No second channel moved a good delay by more than a few samples.
- 480,000 blank frames of stray photons or faint noise, in lines of 256 to 900 samples. None was measured.
- Odd paths, a file-size limit, 256 channels, 404,080 frames, a frame of 1.6 million lines, and lines of
  16 million samples. Nothing panicked. The last took 28 s, and the others about 2 s at most.

### Bugs
Each input is one call of this Python, run with `--line-samples 900 --lines 128 --width 200`. It makes
eight frames of a still specimen, and **the true delay is always 20.** With `linear=True`, add
`--sweep line.txt`, a file with the two lines `0` and `1`.

```python
import random, struct
from math import cos, pi, sqrt
def record(name, scene, linear=False, grain=0, echo=0):
    rng, out, past = random.Random(1), open(name, "wb"), [0] * 20
    for t in range(8 * 128 * 900):
        phase = (t + .5 - 20 / 2) / 900
        x = 1 - abs(phase % 2 - 1) if linear else (1 - cos(pi * phase)) / 2
        light = scene(x, t // 900 % 128)
        past.append(light)
        level = 1000 + light + echo * past.pop(0)
        out.write(struct.pack("<H", round(rng.gauss(level, sqrt(100 + grain * light)))))
    out.close()
def beads(peak, wide, tall, tilt=0):  # The sizes are at half height.
    return lambda x, y: sum(peak * 16 ** -(((x - a - tilt * (y - b)) / wide) ** 2 + ((y - b) / tall) ** 2)
        for a, b in [(.3, 20.3), (.42, 90.6), (.55, 50.4), (.7, 105.7)])
def grid(x, y):
    bar = lambda u: 16 ** -((u % 1 - .5) / .15) ** 2
    return 4000 * max(bar((x + .03) / .05), bar(y / 16))
```

**1. A bright calibration grid on a straight sweep is measured whole squares out, and differently in each frame.**
- Input: `record("d", grid, linear=True, grain=100)`
- Right: 20, or too blank, since NOTES.md says that of a frame which several delays fit equally well. The
  same grid on a sine sweep gives 20.
- Seen: all eight are `measured`, at **65, -25, 65, -70, -25, 65, 65, -25**, with a correlation of 0.9 and no
  warning. The chart shows jumps that never happened, and seven pages have the grid half a square from
  where it is. `--pool 8` changes nothing.
- Things on the grid, which only mesh at 20, don't settle it:
  `record("d1", lambda x, y: grid(x, y) + beads(2000, .02, 4)(x, y), linear=True, grain=100)` gives 65 or -25.
- This isn't README.md's 1 in 150 for a row of grainy beads. With `grain=0`, all eight still get -25 or 65.
  On slightly turned grids, in 512 lines of 2,520 samples, 20 of 24 frames were measured, and all 20 were
  wrong, by over 100 samples as a rule, at 0.99. On a sine sweep it took a `--fill` of 0.3 to see it.

**2. If the signal has an echo, bright beads are lined up with their echoes.**
- Input: `record("e", beads(3000, .008, 2.5), echo=.3)`. The signal is repeated 20 samples later at 30% of
  its height, as by a reflection in a cable.
- Right: 20, to a quarter of a bead's width, which is just over one sample. README.md promises that for
  three bright beads, and rule 4 does too. With no echo it gives 20.
- Seen: every frame is `measured` at **40**, with a correlation of 0.52, so each bead is torn into two that are
  20 samples apart. `--pool 8` gives 40 too.
- With `echo=.25`, two frames get 20, at 0.88, and six get 40, at 0.44. So by the program's own figure, it
  chose the worse match. With `echo=.5`, all get 40 at 0.75, and count as clear. Cells and fibres with a
  30% echo were right, and so were nearly all beads with 20%.

**3. Four bright beads aren't measured if they're wide, short and a little grainy.**
- Input: `record("f", beads(600, .035, 2), grain=60)`
- Right: 20, to 5 samples. By README.md they're bright: each lights three lines, at over fifty times the
  noise. They're about 20 samples wide, and have ten photons a sample. README.md allows 1 frame in 150 to
  borrow, at six.
- Seen: it exits with 3, and writes no pictures, though `--pool 8` gives 20. On random slides of four such
  beads, three lines tall, in 512 lines of 900 samples, 94 of 200 frames borrowed. None did if the beads
  were six lines tall.

**4. Four bright beads aren't measured if they're drawn out on a slant,** as by astigmatism or a flow.
- Input: `record("g", beads(3000, .008, 2.5, tilt=.004))`. Each moves by half its width from line to line.
- Right: 20, by README.md. They light three lines or more, at nearly 300 times the noise, with no grain.
  With `tilt=.003` it gives 20.
- Seen: it exits with 3. On random grainy slides like it, 76 of 100 frames borrowed. On a straight sweep 82
  did, and 8 of the other 18 were over 3 samples out, where README.md allows under 2.

### Known gaps, for the owner to decide
- **Thin fibres that all slant one way are measured wrongly in most frames.** README.md says that one "can
  be off by several samples". With eight bright ones that slant by their width in each line, on a straight
  sweep, 59 of 100 frames were measured, and 56 of those were 3 to 10 samples out.
- **A pool of three drifting beads can be wrong too.** README.md has only seen that with two. Of 480 pools
  of 16 frames, 2 were `pooled` 5 samples out.
- **A dim frame whose delay is just inside the search is too blank.** NOTES.md only says so of one that's
  beyond it. Cells at 0.5 photons a sample, with a delay of 44, exit with 3 at `--max-delay 46`, and are all
  measured at 50.
- **`--fill 1` leaves no room to search, and the advice doesn't say so.** Clear cells exit with 3 and "raise
  --max-delay", which is then refused. Neither message names the remedy, which is to lower `--fill`.
