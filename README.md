# Spirals in a Dish

An oscillating reaction in a glass dish, written in Stet and drawn by WebGPU. One substance has three forms: gold converts blue, rose converts gold, and blue converts rose. Molecules hop between 33,397 hexagonal cells, so the colors travel as waves. Each spiral's tip is marked, and leaves a looping path as slow eddies carry it along. Now and then an eddy tears a wave, and makes new spirals. After six or seven minutes the fuel runs out, and the dish fades.

    stet run     # serves it at http://127.0.0.1:8080, for a browser that has WebGPU
    stet prove
    stet test    # takes about 30 minutes, since its pictures are drawn in software

## What you can do

- **Cut** across a gold front, and its two ends curl into a pair of spirals. The cut hurries the liquid round to blue, and spends fuel like any other conversion.
- Shine a **light** that slows the reaction. It stays where you leave it.
- Drop a **pebble**, or drag out a wall. The liquid under one is shut in. Its molecules still count toward the totals, and its fuel moves from the figure and the bar to a row of its own, "Under pebbles". Both figures are shares of a full dish. A wall stops waves.
- Drop a **speck** of catalyst, which sends out rings. It shows on top of any pebble, whichever came first.
- Add **fuel**, to keep the dish going or to revive a patch of it.
- Look through the **lens** at the cells and their molecules. The chart follows the cell that you point it at, names its place, and starts over when you point it at another. A press or a move whose cell is beyond the rim leaves both on the cell that they had. The lens works over pebbles. Where the readings scroll by themselves beside the dish, picking up the Lens brings the chart into view.
- **Lift** a pebble, a speck or the light away. Past 200 pebbles or 12 specks, the oldest goes by itself, even if it was part of a wall. A pebble that a later wall runs through counts as new, so the oldest wall goes first and leaves the newer ones whole.

You can also turn "Trace the tips" off to hunt for them, pause, change the speed, stir harder or not at all, and pour a fresh dish in one of six patterns. "Last drops" shows the ending in about a minute. Press ? for the keys. On a phone, the dish stays in view while the controls and readings scroll.

## Mixing

**Mix** (key M) spreads each form, and the fuel, evenly through the open liquid, at once and on both sides of any wall. The dish shows one flat color, with no wave and no tip, and the reaction goes on from there. The tips' marks go at once, and their paths fade as usual once time passes. A speck or the light soon makes new waves in a mixed dish.

It's the same dish afterward. The clock, the chart and the probes go on by their usual rules, so a cell that mixing turns gold hasn't flashed. Pebbles, specks, the light, the lens, probes and the ruler stay in place. It works while the dish is paused, and changes neither that, nor Stirring, the speed or the tool in hand.

## Measuring the waves

The **clock**, in a corner by the dish, gives the dish's own seconds since it was poured, and every time below goes by it. Places are in cells from the middle, with y running down.

- A **probe** watches the cell that you press. There can be four, and each takes the first free letter from A to D. The page refuses a fifth, a press beyond the rim, one on a covered cell and one on a probe's own cell, and gives the first of those reasons that applies.
- A probe **flashes** at each step that turns its cell gold from another color, unless the cell is then faded. A flash's **period** is the time since that probe's last flash in this dish. It has none if the cell was covered or faded at any step between.
- The panel gives each probe's count of flashes in this dish, and its latest period. In place of that it says "Covered" or "Faded" while the cell is, and then "Waiting" until a new period comes.
- The **ruler** runs from the press to the pointer, and replaces any earlier one. A drag that ends under 2 cells from its press changes nothing. It ticks each **front**, where gold adjoins blue along the cells that it crosses, both open and unfaded. A front faces the blue.
- The **wavelength** is the distance from the first front to the last, divided by the gaps between fronts. In its place the panel says "Too few fronts" for fewer than two, or else "Fronts face both ways", or else "Blocked" if a covered or faded cell lies between the first and the last.
- **Save readings** downloads flashes.csv. It has a row for every flash since the page opened, even of a probe that's been removed, in order of dish, time and letter. Its columns are `dish,probe,x,y,seconds,period,fuel`, where fuel is the cell's percentage of full.

A wave's speed is its wavelength divided by its period. It's also the distance between two probes along its way, divided by the time that it takes from one to the other. **Lay the ruler square to the fronts, since one that slants across them reads long.**

Where the readings scroll by themselves beside the dish, picking up the Probe or the Ruler brings the readings of both into view.

Each probe and the ruler has a Remove button, and Lift leaves them alone. Pouring keeps them in place, and restarts the clock, the counts and the periods. They work while the dish is paused, and with "Trace the tips" off. Each flash is recorded exactly once, at its own step, whatever the speed or frame rate, and measuring never changes the dish.

## Limits

- **Using a tool on the dish takes a pointer.** Keys pick one up, but can't cut, drop, lift, set a probe, lay the ruler or move the lens.
- **A held key repeats.** So a long press of P pauses and resumes by turns.
- **In a small window, the student scrolls to the chart.** Where the readings scroll with the page, picking up a tool scrolls nothing.
- **A cut, fuel, the light and a speck reach over a wall,** as far as the pointer's ring shows. A speck beside a wall sends no rings through it, but shifts the flashes just beyond it by a fraction of a second. One that's dropped on a wall sends rings out on both sides.
- **Mix leaves the liquid under a pebble as it was,** since that's shut in. So lifting the pebble uncovers a patch of the old pattern, which can start a wave. Lifting a wall after Mix can start many spirals, so lift first and then mix.
- **The ruler can tick fronts for a step as a mixed dish flashes,** since some cells turn gold a step before others.
- **Mix can't split a molecule, and converts none.** So on the rare step when the two leading forms are level to within a molecule a cell, some cells may count as one color and some as the other. The lens shows that, and if they're gold and blue the ruler can tick their border. There's still no tip.
- **A mixed dish shows a faint mottle while its forms are level,** since each cell's leading form is drawn a shade ahead of the others.
- **A full dish drops its oldest pebble,** without a word, after about eight walls from rim to rim. The wall in "Two gaps" is the first to go.
- **A tip is marked at once, however briefly it lasts.** About 15 seconds into "Last drops", a torn front flickers with up to 18 marks besides those of the two spirals.
- **Which tip is which can be a guess,** so a path follows one rule. From frame to frame, a tip keeps the nearest path of its spin that ends under 5 cells away. When a tip goes, its path passes to the nearest tip of the same spin that's within 15 cells, and whose own path is both newer and at most half a second old. That short path then fades. If several go at once, the oldest path chooses first, and paths of the same age choose in the order that their tips were found. With no such tip the path fades, even if the spiral goes on.
- **Pouring doesn't ask first.** It replaces the liquid and all that was in it, apart from the probes and the ruler.
- **Readings last until the page is closed or reloaded,** so save them first.
- **A period is a whole number of steps, and a front moves on a cell at a time.** So a steady spiral's period wavers by a few hundredths of a second, and its wavelength by up to a cell.
- **A pebble that's dropped on a probe and lifted in one pause** leaves it "Waiting". No step was hidden, so its next flash has a period.
- **Waves break in the light,** so a ruler across it can span a missing front and read double. "How it works" warns of this.
- **A ruler that grazes the glass** says "Blocked" if it leaves the liquid between two fronts.
- **The lens hides the probes and the ruler that are under it,** and doesn't magnify them.
- **Cells fade one by one, and the notice goes by the whole dish.** So a tip in a patch with fuel to spare can outlast "The dish has faded" by some seconds, or by longer if walls shut much of the dish in.
- **A way past a pebble can be less than a cell wide on the screen.** Each stone is cut to the shape of the cells that it shuts, so liquid shows wherever it can pass between two, or between one and the glass. That's tested on canvases down to 390 pixels across, and a smaller one may lose the narrowest ways. A speck or a tip's mark can lie over one, and in a faded dish it's as dark as the rest. A join that's only just shut may let a little color through, though no liquid passes. The lens shows just which cells are shut.

## The rules

The rules below are proved, apart from what each says is only tested. A *step* is a sixtieth of a second of the dish's time, and a cell is *open* if it's inside the rim and not under a pebble. They all share these gaps:

- **The proofs stop at the screen.** They cover the dish and the figures that it gives the page. That the buttons, keys and pointer do the right thing, and that the picture, the panel and the saved file show those figures rightly, is only tested.
- **Finding which cells something touches is only tested,** whether it's a stroke, a pebble, a probe or the ruler. So is the honeycomb's layout.
- That nothing panics is only tested.
- That the marks and the fuel's figures allow for the latest stroke, even while the dish is paused, is proved by Stet's model of a page, which is experimental.

### Molecules and fuel

- **The three forms always add up to 333,970,000 molecules,** whatever is done to the dish, and the panel is given each form's true total. That a fresh dish starts with that many is checked each time one is poured.
- **Nothing converts without fuel.** Each molecule that's converted costs exactly one unit of its cell's fuel. A form converts only its own prey, only where it's present itself, and never the last of that prey in a cell. In a step it converts what its rate asks for, as far as the fuel goes. The rates themselves are only tested. A cut only takes gold to rose, and rose to blue.
- **Hopping and refueling convert nothing.** They keep each form's total, and hopping keeps the fuel's too.
- **Only the Fuel tool adds fuel,** and it fills no cell past full. Light, Pebble, Speck, Lens, Lift, Probe and Ruler leave the liquid as it was.
- **The open liquid's fuel, the fuel under pebbles and the conversions add up to all the fuel that was put in.** The panel is given the true amount of each. Its warning goes by the open liquid's fuel alone: "Running low" below an eighth of a full dish, and "Too little left" below 0.5%, when the dish is said to have faded.

### Mix

- **Mixing converts nothing, and loses nothing.** It keeps each form's total and the fuel's, and leaves the clock, Stirring, pebbles, specks and light as they were.
- **Mixing leaves no wave and no tip in the open liquid.** Any two open cells then differ by at most four molecules of a form, and one unit of fuel. They're all one color, unless the two leading forms are level to within a molecule a cell. This is proved only of the moment of mixing, and not of what the dish does afterward.
- **No step or stroke mixes the dish.** That an unmixed dish runs as it did before there was a Mix button is only tested.

### Pebbles, specks and the light

- **Nothing changes the liquid under a pebble, or puts any beyond the rim:** no hop, reaction, cut, drop of fuel or mixing, from the moment that the pebble lands.
- **A drag of pebbles leaves one over each cell along it,** even in a full dish, unless all 200 pebbles lie along it. That's proved of each move of the pointer. That the moves join up into a wall that stops a wave is only tested.
- **Every pebble and speck is in the list that's drawn, and no pebble comes after a speck.** That a speck then shows on top is only tested.
- **There are never more than 200 pebbles, 12 specks and one light.** Adding one too many takes away the oldest of its kind, and nothing else. A drag of pebbles takes away no speck or light. Where there's room to add one is only tested, and so is keeping them in order of age.

### Tips and the lens

- **A tip is found only where the colors make a full cycle, and never where the liquid is all but even.** A cell's color is the form that it has most of. A tip is a corner where three open cells that haven't faded have the three colors, and two of them differ by more than 50 molecules of some form. A cell has faded while it holds less than 0.5% of a full cell's fuel.
- **Every corner that meets all those conditions is found, once.**
- **Each tip has one mark, with that tip's spin, within a cell's width of its corner** (1.001 widths, to allow for rounding). There are no other marks.
- **A path never passes to a tip of the other spin, or to one more than 15 cells away.** That it does pass on when it should, and to which tip, is only tested. So is joining its points into the line that's drawn.
- **With "Trace the tips" off, nothing in the picture is told where the tips are,** not even the lens.
- **The lens is given each cell's own color,** however close two forms are.
- **The chart never joins one cell's past to another's.** That it's given the cell under the lens is only tested. That the lens's cell is inside the rim is checked each time that it moves.

### Probes and the ruler

- **Each flash is recorded exactly once, at its own step, and nothing else is recorded.** Each has its cell's fuel, none is ever taken away, and they stay in order of dish, time and letter. That the probes miss no step is checked at every step.
- **A period runs from that probe's last flash, and never spans a step at which its cell was covered or faded.** That's proved one step at a time, and so is the count of flashes. A fresh dish clears both, and keeps each probe's letter and cell.
- **There are at most four probes, and no two share a letter or a cell.** One is refused just when there are four already, or its cell is beyond the rim, covered or taken. Otherwise it takes the first free letter, and the others stay as they were. Which reason a refusal gives is only tested.
- **Measuring never changes the dish.** Setting a probe or laying the ruler leaves all of it as it was, and a step is the same whether or not probes watch it.
- **Among the cells that the ruler crosses, a front is found just where gold adjoins blue, both open and unfaded.** The wavelength, or the reason that there's none, follows the rule in "Measuring the waves". So there's never a number while a covered or faded cell lies between two fronts. How far along the ruler each front lies is only tested, and the wavelength's figure and the ticks both depend on that.

### Only tested

- The reaction takes a cell through the colors in order. It slows under the light or on little fuel, and quickens at a speck. Molecules and fuel spread to the cells around them.
- A stroke across a front makes two lasting spirals that turn opposite ways.
- A wall has no gap: at 180 angles from rim to rim, dragged quickly or slowly, through older pebbles, across other walls in a full dish, or closed into a ring. Lift takes away just what it touches.
- No pebble looks as if it closes a way that it leaves open, and a dragged wall looks solid.
- A drag follows the pointer's path, and so does the lens while it's inside the rim. Only a finger or a held main button draws, and a stroke ends when it's canceled or the mouse moves without that button.
- The current carries the tips, and piles no liquid up. A spiral keeps its path under the light and in hard stirring, by the rule in "Limits", and the path ends as usual when its tip fades. Fuel brings tips back.
- A mixed dish flashes as one, and grows no tip by itself, even as its three forms pass each other.
- Mix leaves the pause, the speed, the tool, the probes, the ruler and the chart alone. It takes its turn among the strokes, and never reaches a dish that's poured after it.
- On a laptop, picking up the Lens shows the whole chart, and the Probe or the Ruler shows the readings of both. No tool moves the dish, or scrolls anything where the readings scroll with the page.
- The file's rows are the same at Normal, at Fast, and at Fast with 20 frames a second. A measured dish and a plain one stay alike through a whole run.
- The ruler follows its drag, and a short drag changes nothing. Pouring and Lift leave it in place.
- All that's on the page: the waves, marks, paths, pebbles, specks, light, lens, probes, ruler, clock, chart and figures, the fading, and the layout on a phone.

It has only been run on Chromium's software GPU, so its frame rate on a real one is unknown. A step took 3 to 6 ms of one core, and there are 60 in a second.

## The code

It's all in site/src.

| | |
|-|-|
| The rules | cell, reaction, liquid, props and tips. dish.stet joins them, has the claims about each stroke and move, and runs as Wasm |
| The rest of the dish | grid, current, recipes, tools, trails, readings and swatch |
| Measuring | spot, probe, notebook, ruler and sheet. measures.stet has the clock and their part of the panel |
| The picture | look/, starting at scene.stet |
| The page | app.stet. lab.stet has the loop, and hand.stet the pointers and what waits for the next frame |

The page uses Stet's look, icons, dialog and shortcuts, data_table for the probes, and toasts to say why one is refused. It leaves out zoomable, since a drag on the dish is a stroke, and the lens shows what no zoom would; and tooltips, since a tool's hint should stay up for as long as it applies. The notice of a faded dish isn't a toast, for the same reason.
