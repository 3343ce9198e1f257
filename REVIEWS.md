# Reviews

## 2027-01-08, of d0493c3

One bug, which is rare and brief. Nothing lost data or panicked.

### Bug: a mixed dish can sprout hundreds of tips by itself

- **Input.** On a fresh page at 60 frames a second, pause and pour Last drops, with the usual stirring. Run at Normal for 851 steps (`wait(14183ms)` in a page test), and pause. The clock says 14.2 s, and Conversions 2,857,238,588. Press M, run for 99 more steps (`wait(1650ms)`), and pause. Without the page, that's `Dish(:dregs, 2)`, `advance(851)`, `mix()` and `advance(99)`.
- **Right answer.** No mark, and both counts of tips at 0. There's no speck, light or pebble in this dish. README.md says that a mixed dish "grows no tip by itself", and the ticket's lesson is that waves need an unmixed dish.
- **What it did.** At 15.8 s the panel counts 412 clockwise and 414 counterclockwise tips. Their marks cover the top third of a dish that's otherwise one flat color, with no wave. They last for one step, or for as long as the dish is paused there.
- **How often.** It takes a mixing at an unlucky step. I found one such step in each of three 80-second runs of Last drops, one in three whole runs of Storm, and none in One spiral. The other three, seen without the page, are below. The page's first dish has seed 1, and each pouring adds 1.

  | Dish | Seed | Stirring | Mixed after step | Steps later | Tips |
  |-|-|-|-|-|-|
  | Last drops | 3 | 100 | 851 | 99 | 2,124 |
  | Last drops | 2 | 0 | 3,481 | 385 | 2 |
  | Storm | 3 | 100 | 21,206 | 514 | 480 |

### For the owner to decide

1. **Should Mix reach the liquid under pebbles?** README.md says that it doesn't, and that lifting one "can start a wave". It can do much more. Pause, pour One spiral, drag a wall from (0, -104) to (0, 104), press M, and lift the wall. There are 14 tips at once, and 10 spirals fill the dish at 20 seconds. A teacher who mixes and then clears up gets more spirals than before.
2. **Should the ruler find fronts in a mixed dish?** Pause, turn Stirring to 0, pour One spiral, lay the ruler from (10, 0) to (94, 0), press M and go on. As the dish flashes, some cells turn gold a step before others, so the ruler finds fronts for a step at roughly one flash in three. In the first minute the panel said "Fronts face both ways" at 12.2 s and at 45.4 s. It never gave a number. That follows the ruler's rule, but README.md's limit speaks only of a "rare step" of mixing.
3. **Should the lens stop at the rim?** Press it at (125, -100), on the bench. It shows a black disc over the dish, and the chart names "The cell at (57.5, -97.9)", which is neither under the pointer nor in the dish.

### What else I tried

- **On the page, in Chromium's software GPU:** M with the focus on the slider, the switch or a button, and after removing a probe; the Lens with four probes at 1366 by 650; a ruler let go outside the canvas; 60 pourings in a row; mixing while the GPU was lost; hiding the tab; and 60 random steps. No real GPU or phone was tried.
- **The proved rules, in a native build of the same files:** 4,000 random strokes, mixings and changes of stirring, checked against my own counts of the molecules, the fuel, the full cycles, the flashes and the cells under pebbles. All agreed.
- **Mixing:** a rough forecast of a mixing at every step of long runs of all six patterns, and then a real one at each step that looked risky. In 33 mixed dishes with no speck, each flash crossed the dish within 4 steps over the next 40 seconds.
- **Double flashes:** every cell watched as if it had a probe. A whole run of A pair had none in 3.4 million flashes. Last drops had 2 in 325,000, with periods of 0.03 and 0.13 s, both in nearly faded cells. They follow the rule for a flash.
