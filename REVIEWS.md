# Reviews

## 2027-01-08, of d0493c3

One bug, which is rare and brief. Nothing lost data or panicked.

### Bug: a mixed dish can sprout hundreds of tips by itself

- **Input.** On a fresh page at 60 frames a second, pause and pour Last drops, with the usual stirring. Run at Normal for 851 steps (`wait(14183ms)` in a page test), and pause. The clock says 14.2 s, and Conversions 2,857,238,588. Press M, run for 99 more steps (`wait(1650ms)`), and pause. Without the page, that's `Dish(:dregs, 2)`, `advance(851)`, `mix()` and `advance(99)`.
- **Right answer.** No mark, and both counts of tips at 0. There's no speck, light or pebble in this dish. README.md says that a mixed dish "grows no tip by itself", and the ticket's lesson is that waves need an unmixed dish.
- **What it did.** At 15.8 s the panel counts 412 clockwise and 414 counterclockwise tips. Their marks cover the top third of a dish that's otherwise one flat color, with no wave. They last for one step, or for as long as the dish is paused there.
- **How often.** It takes a mixing at an unlucky step. I found one such step in each of three 80-second runs of Last drops, one in three whole runs of Storm, and none in One spiral. The other three, seen without the page, are below. The page's first dish has seed 1, and each pouring adds 1.

  | Dish | Seed | Stirring | Mixed after step | Steps later | Tips |
  |-|-|-|-|-|-|
  | Last drops | 3 | 100 | 851 | 99 | 2,124 |
  | Last drops | 2 | 0 | 3,481 | 385 | 2 |
  | Storm | 3 | 100 | 21,206 | 514 | 480 |

### For the owner to decide

1. **Should Mix reach the liquid under pebbles?** README.md says that it doesn't, and that lifting one "can start a wave". It can do much more. Pause, pour One spiral, drag a wall from (0, -104) to (0, 104), press M, and lift the wall. There are 14 tips at once, and 10 spirals fill the dish at 20 seconds. A teacher who mixes and then clears up gets more spirals than before.
2. **Should the ruler find fronts in a mixed dish?** Pause, turn Stirring to 0, pour One spiral, lay the ruler from (10, 0) to (94, 0), press M and go on. As the dish flashes, some cells turn gold a step before others, so the ruler finds fronts for a step at roughly one flash in three. In the first minute the panel said "Fronts face both ways" at 12.2 s and at 45.4 s. It never gave a number. That follows the ruler's rule, but README.md's limit speaks only of a "rare step" of mixing.
3. **Should the lens stop at the rim?** Press it at (125, -100), on the bench. It shows a black disc over the dish, and the chart names "The cell at (57.5, -97.9)", which is neither under the pointer nor in the dish.

### What else I tried

- **On the page, in Chromium's software GPU:** M with the focus on the slider, the switch or a button, and after removing a probe; the Lens with four probes at 1366 by 650; a ruler let go outside the canvas; 60 pourings in a row; mixing while the GPU was lost; hiding the tab; and 60 random steps. No real GPU or phone was tried.
- **The proved rules, in a native build of the same files:** 4,000 random strokes, mixings and changes of stirring, checked against my own counts of the molecules, the fuel, the full cycles, the flashes and the cells under pebbles. All agreed.
- **Mixing:** a rough forecast of a mixing at every step of long runs of all six patterns, and then a real one at each step that looked risky. In 33 mixed dishes with no speck, each flash crossed the dish within 4 steps over the next 40 seconds.
- **Double flashes:** every cell watched as if it had a probe. A whole run of A pair had none in 3.4 million flashes. Last drops had 2 in 325,000, with periods of 0.03 and 0.13 s, both in nearly faded cells. They follow the rule for a flash.

## 2027-01-08, second review, of 2c3a124

The code is as it was for the review above, so its bug and its questions stand. This one looked at the paths, the light, long runs and the built site. It found one more bug, which is minor but easy to meet. Nothing lost a reading or panicked.

### Bug: a spiral under the light keeps losing its path

- **Input.** On a fresh page at 60 frames a second, pause, turn Stirring to 0 and pour One spiral. Press Light at (0, 0). Run at Normal, and look at 57.0 s and at 61.0 s. Without the page, that's `Dish(:single, 2)`, `stir(0)`, a `:lamp` stroke at (0, 0), and `advance(1)` up to step 3,450.
- **Right answer.** The path that's there at 57.0 s is still there at 61.0 s, and longer, since the spiral and its tip go on. SPEC.md says that the program "finds each spiral's tip and traces its wandering path", and README.md that "Each path follows its own tip". Without the light, this tip keeps the last minute of its path until it fades.
- **What it did.** At 57.0 s there's one tip, with a path that runs more than halfway round the light. At 61.0 s there's still one tip, but all of that path has gone, and only a small new loop is left. The path stops at 57.5 s, when the mark shows as three for two steps, all within 2 cells of each other. So the class can't watch the tip's whole orbit build up.
- **How often.** In that dish's first minute, a path of five seconds or more is lost at 26.4, 40.3, 48.9 and 57.5 s. With the usual stirring, and the light put at (0, 0) at 5 s, it's lost at 16.0, 35.9 and 49.7 s. I saw the losses at 57.5 and 35.9 s on the page, and the others without it.
- **With no tool.** It's rare, and whole runs of One spiral and A pair with the usual stirring had none. In `Dish(:single, 2)` with Stirring at 250, the tip at (-35.9, 24.9) moves 6 cells in step 13,692, with no other tip near. It goes on, but loses 23 seconds of path.

### For the owner to decide

1. **Should the ruler give a wavelength across the light?** Pause, turn Stirring to 0, pour One spiral, put the light and a probe at (50, 0), and lay the ruler from (10, 0) to (94, 0). Waves break in the light, so the ruler can measure across a missing one. It says 57.0 cells at 27.0 s, and 26.0 cells at 27.6 s. The probe's period is 6.37 s, so the first reading gives 8.9 cells a second, and the second 4.1. A student who pauses on the first finds that the light slows nothing, since an unlit wave does 8.6. That follows the ruler's rule, but nothing warns of it.
2. **Should a speck work from under a pebble?** Pause, pour One spiral, drop a speck at (40, 0) and a pebble on it, press Mix, and run for 30 seconds. The speck can't be seen, and rings come out of what looks like a plain stone in a mixed dish. README.md says that a speck reaches over a wall, but not that one can be hidden.
3. **Should the Probe and the Ruler bring their readings back into view?** At 1366 by 650, pick up the Lens, and then set a probe. The probes' table is now wholly above the window, and stays there until the student scrolls. Also, a 1366-pixel laptop at 125% is 1093 wide, where the readings scroll with the page, so there the Lens still leaves the chart out of view.
4. **Should holding P pause just once?** Each repeat of the key pauses or resumes, so a long press leaves the dish paused or running by chance.

### What else I tried

- **The built site, in Chromium's software GPU and in real time:** Caps Lock, shifted digits, the number pad, and keys with Ctrl or Alt; keys while the help is open, and after a click in the probes' table; a pen; a drag round the outside of the canvas; windows down to one pixel, and a change of pixel ratio; and leaving the page and going Back, which kept the dish and its probes. No real GPU or phone was tried.
- **In a test's tab:** four small windows, from 320 by 568 up, none of which scrolled sideways. Memory grew by under 4 KB in a minute with two probes, the ruler and the light.
- **The geometry that's only tested, in a native build of the same files:** 3,000 places and 3,000 strokes against a search of every cell; about 100,000 rulers, some along the cells' sides and some from far off the dish; and 300 wobbly walls from rim to rim, over up to 11 older ones, each checked by a flood fill. All agreed, and no wall leaked.
- **Long runs, in that build:** three mixed dishes for five to seven minutes, one of them split by a wall, in which no tip grew and no cell flashed twice in half a second; a whole run under the light; and Last drops refueled after ten minutes, which came back to life. No cell strayed more than 19 molecules from 10,000.
