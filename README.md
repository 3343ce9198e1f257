# Spirals in a Dish

This is a web page for a chemistry teacher to show an oscillating reaction with. One substance has three forms: gold converts blue, rose converts gold, and blue converts rose. Its molecules hop between the 33,397 cells of a dish, so the colors travel as waves. Students cut the waves into spirals, slow them with a light, block them with pebbles and measure their speed. Every conversion spends fuel, so after six or seven minutes the dish fades.

## Running it

The page is written in Stet, and needs a browser that has WebGPU. Run these from the project's top folder.

    stet run      # serves the page at http://127.0.0.1:8080
    stet prove    # proves the rules, in a minute or two
    stet test     # takes about 30 minutes, since its pictures are drawn in software

It has only been run on Chromium's software GPU, so its frame rate on a real one is unknown. A step of the dish took 3 to 6 ms of one core, and there are 60 in a second.

## What is proved, and what is only tested

It's proved that the three forms always add up to the same number of molecules, that nothing converts without fuel, and that a spiral's tip is found only where the colors make a full cycle. Each subject below lists its own rules under "Proved". What stands outside those lists isn't proved.

The proofs stop at the screen. They cover the dish and the figures that it gives the page, and these things are only tested:

- The buttons, keys and pointer do the right thing, and the picture, the panel and the saved file show the dish rightly, on a laptop or a phone.
- The honeycomb is laid out rightly, and a stroke, a pebble, a probe or the ruler finds the cells that it touches.
- The rules add up to waves and spirals.
- Nothing panics.

One proof rests on Stet's model of a page, which is experimental. It says that the tips' marks and the fuel's figures allow for the latest stroke, even while the dish is paused.

## A first lesson: cut a front

1. Run `stet run`, and open http://127.0.0.1:8080.
2. Click the Pause button, which has two bars, and then **Rings**. Two green specks each have rings around them. Under "Spiral tips", the panel counts 0 and 0.
3. The **Cut** tool is already in hand. Press on the lower speck, drag straight up through the first gold ring, and let go in the dark blue just beyond it. The ring now has a gap.
4. Click **Normal**, and watch until the clock says 10 seconds. The ring's two loose ends curl into two spirals that turn opposite ways. Each tip has a mark and leaves a path, and the panel counts 1 clockwise and 1 counterclockwise.

"How it works", on the page, goes on to measuring a wave's speed and mixing the dish.

## Rules and limits

A *step* is a sixtieth of a second of the dish's time. Places are in cells from the middle, with y running down. A cell's *color* is the form that it has most of. A cell is *open* if it's inside the rim and not under a pebble, and it has *faded* while it holds less than 0.5% of a full cell's fuel.

### The controls

- You can pause the dish, change its speed, and stir it harder or not at all. Stirring makes slow eddies, which carry the tips along and pile no liquid up. Now and then one tears a wave, and makes new spirals.
- Pouring gives a fresh dish in one of six patterns, without asking first. It replaces the liquid and all that was in it, and restarts the clock and the chart. The pause, the speed, Stirring, tracing, the tool in hand, the lens, the probes and the ruler stay. "Last drops" shows the ending in about a minute.
- A drag follows the pointer's path. Only a finger or a held main button draws, and a stroke ends when it's canceled or the mouse moves without that button. Strokes, probes and mixings take effect in the order that they were made.
- Press ? for the keys. They can pick a tool up, but using it takes a pointer. A held key repeats, so a long press of P pauses and resumes by turns.
- Where the readings scroll by themselves beside the dish, picking up the Lens brings the chart into view, and the Probe or the Ruler brings the readings of both. In a small window they scroll with the page, so picking up a tool scrolls nothing. No tool moves the dish, and on a phone it stays in view while the rest scrolls.

### Molecules, cuts and fuel

- The reaction takes a cell through the colors in order, and slows on little fuel. Molecules and fuel spread to the cells around them.
- **Cut** hurries the liquid round to blue. Across a gold front, it makes two lasting spirals that turn opposite ways.
- **Fuel** keeps the dish going, or revives a patch of it and brings its tips back.
- The panel's figure and bar give the open liquid's fuel, and "Under pebbles" gives the rest. Both are shares of a full dish.
- Cells fade one by one, and the notice goes by the whole dish. So a tip in a patch with fuel to spare can outlast "The dish has faded" by some seconds, or by longer if walls shut much of the dish in.

Proved:

- The three forms always add up to 333,970,000 molecules, counting those under pebbles, and the panel is given each form's true total. That a fresh dish starts with that many is checked each time one is poured.
- Each molecule that's converted costs exactly one unit of its cell's fuel. A form converts only its own prey, only where it's present itself, and never the last of that prey in a cell. In a step it converts what its rate asks for, as far as the fuel goes. The rates themselves are only tested. A cut only takes gold to rose, and rose to blue.
- Hopping and refueling keep each form's total, and hopping keeps the fuel's too. Only the Fuel tool adds fuel, and it fills no cell past full. No tool but Cut and Fuel changes the liquid.
- The open liquid's fuel, the fuel under pebbles and the conversions add up to all the fuel that was put in, and the panel is given the true amount of each. Its warning goes by the open liquid's fuel alone: "Running low" below an eighth of a full dish, and "Too little left" below 0.5%, when the dish is said to have faded.

### Pebbles, specks and the light

- **Light** slows the reaction, and stays where you leave it. A **speck** of catalyst quickens it, and sends out rings. **Lift** takes away just the pebbles, specks or light that it touches.
- A **pebble** shuts in the liquid under it, and a drag lays a wall that stops waves. A wall has no gap at any angle or speed of drag, through older pebbles, across other walls in a full dish, or closed into a ring.
- A dish is full after about eight walls from rim to rim, and then its oldest pebble goes without a word, even out of a wall. The wall in "Two gaps" is the first to go. A pebble that a later wall runs through counts as new, so the newer walls stay whole.
- A cut, fuel, the light and a speck reach over a wall, as far as the pointer's ring shows. A speck beside a wall sends no rings through it, but shifts the flashes just beyond it by a fraction of a second. One that's dropped on a wall shows on top of it, whichever came first, and sends rings out on both sides.
- Each stone is cut to the shape of the cells that it shuts. So a wall looks solid, and liquid shows wherever it can pass between two stones, or between one and the glass. Such a way can be less than a cell wide, and a canvas under 390 pixels across may lose the narrowest. A speck or a tip's mark can lie over one, and in a faded dish it's as dark as the rest. A join that's only just shut may let a little color through, though no liquid passes. The lens shows just which cells are shut.

Proved:

- Nothing changes the liquid under a pebble from the moment that it lands, or puts any beyond the rim: no hop, reaction, cut, drop of fuel or mixing.
- Each move of a drag leaves a pebble over every cell along it, unless all 200 pebbles lie along it. That the moves join up into a wall is only tested.
- There are never more than 200 pebbles, 12 specks and one light. Adding one too many takes away the oldest of its kind, and nothing else. A drag of pebbles takes away no speck or light. Where there's room to add one is only tested, and so is keeping them in order of age.
- Every pebble and speck is in the list that's drawn, and no pebble comes after a speck.

### Tips and their paths

- A tip is marked at once, however briefly it lasts. About 15 seconds into "Last drops", a torn front flickers with up to 18 marks besides those of the two spirals.
- Which tip is which can be a guess, so a path follows one rule, even under the light or in hard stirring. From frame to frame, a tip keeps the nearest path of its spin that ends under 5 cells away. When a tip goes, its path passes to the nearest tip of the same spin that's within 15 cells, and whose own path is both newer and at most half a second old. That short path then fades. With no such tip the old path fades, even if the spiral goes on.
- If several tips go at once, the oldest path chooses first. Paths of the same age choose in the order that their tips were found.

Proved:

- A tip is a corner where three open cells that haven't faded have the three colors, and two of them differ by more than 50 molecules of some form. Every such corner is found, once, and nothing else is.
- Each tip has one mark, with that tip's spin, within a cell's width of its corner (1.001 widths, to allow for rounding). There are no other marks.
- A path never passes to a tip of the other spin, or to one more than 15 cells away. The rest of the rule for paths is only tested, and so is joining a path's points into the line that's drawn.
- With "Trace the tips" off, so that students can hunt for them, nothing in the picture is told where the tips are, not even the lens.

### Mix

- **Mix** (key M) spreads each form, and the fuel, evenly through the open liquid, at once and on both sides of any wall. The dish shows one flat color, flashes as one, and grows no tip by itself, even as its three forms pass each other. A speck or the light soon makes new waves.
- It's the same dish afterward. The tips' marks go at once, and their paths fade as usual once time passes. The chart and the probes go on by their usual rules, so a cell that mixing turns gold hasn't flashed. The pause, the speed, the tool in hand, the lens, the probes and the ruler stay. Mix works while the dish is paused, and never reaches a dish that's poured after it.
- Lifting a pebble after Mix uncovers a patch of the old pattern, which can start a wave. Lifting a wall can start many spirals, so lift first and then mix.
- A mixed dish shows a faint mottle while its forms are level, since each cell's leading form is drawn a shade ahead of the others.
- The ruler can tick fronts for a step as a mixed dish flashes, since some cells turn gold a step before others. It can also tick the border, which the lens shows, where mixing has left some cells gold and some blue.

Proved:

- Mixing converts nothing and loses nothing. It keeps each form's total and the fuel's, and leaves the clock, Stirring, pebbles, specks and light as they were. No step or stroke mixes the dish.
- At the moment of mixing there's no tip, and any two open cells differ by at most four molecules of a form, and one unit of fuel. They're all one color, unless the two leading forms are level to within a molecule a cell. Then there may be two colors, since Mix can't split a molecule.

### The lens and the chart

- The **lens** shows the cells and their molecules, and works over pebbles. It hides the probes and the ruler that are under it, and doesn't magnify them.
- The chart follows the cell that you point the lens at, names its place, and starts over when you point it at another. A press or a move whose cell is beyond the rim leaves both on the cell that they had. That the lens's cell is inside the rim is checked each time that it moves.

Proved:

- The lens is given each cell's own color, however close two forms are.
- The chart never joins one cell's past to another's. That it's given the cell under the lens is only tested.

### Measuring the waves

A wave's speed is its wavelength divided by its period. It's also the distance between two probes along its way, divided by the time that it takes from one to the other. Every time goes by the **clock**, which gives the dish's own seconds since it was poured.

The probes and the ruler work while the dish is paused, and with "Trace the tips" off. Each has a Remove button, and Lift leaves them alone.

Proved:

- Measuring never changes the dish. Neither tool has an effect on it, and a step is the same whether or not probes watch it.

#### Probes

- A **probe** watches the cell that you press. The panel gives its count of flashes in this dish, and its latest period. In place of the period it says "Covered" or "Faded" while the cell is, and then "Waiting" until a new one comes.
- A pebble that's dropped on a probe and lifted in one pause leaves it "Waiting". No step was hidden, so its next flash has a period.
- A period is a whole number of steps, so a steady spiral's wavers by a few hundredths of a second.
- **Save readings** downloads flashes.csv. It has a row for every flash since the page opened, even of a probe that's been removed, and the rows are the same at any speed or frame rate. Its columns are `dish,probe,x,y,seconds,period,fuel`, where fuel is the cell's percentage of full. Closing or reloading the page loses the readings, so save them first.

Proved:

- A probe is refused just when there are four already, or its cell is beyond the rim, covered or taken. That the page gives the first of those reasons that applies is only tested. Otherwise it takes the first free letter from A to D, and the others stay as they were. No two share a letter or a cell.
- A probe *flashes* at each step that turns its cell gold from another color, unless the cell is then faded. Each flash is recorded exactly once, at its own step and with its cell's fuel, and nothing else is recorded. None is ever taken away, and they stay in order of dish, time and letter. That the probes miss no step is checked at every step.
- A flash's *period* is the time since that probe's last flash in this dish. It has none if the cell was covered or faded at any step between. That's proved one step at a time, and so is the count of flashes. A fresh dish clears both, and keeps each probe's letter and cell.

#### The ruler

- The **ruler** runs from the press to the pointer, replaces any earlier one, and ticks each front that it crosses. A drag that ends under 2 cells from its press changes nothing.
- Lay it square to the fronts, since one that slants across them reads long. Keep it out of the light too. Waves break there, so it can span a missing front and read double. "How it works" warns of both.
- A front moves on a cell at a time, so a steady spiral's wavelength wavers by up to a cell.
- A ruler that grazes the glass says "Blocked" if it leaves the liquid between two fronts.

Proved:

- Among the cells that the ruler crosses, a *front* is found just where gold adjoins blue, both open and unfaded. A front faces the blue.
- The *wavelength* is the distance from the first front to the last, divided by the gaps between fronts. In its place the panel is given "Too few fronts" for fewer than two, or else "Fronts face both ways", or else "Blocked" if a covered or faded cell lies between the first and the last. How far along the ruler each front lies is only tested, and the wavelength's figure and the ticks both depend on that.

## The code

It's all in site/src.

| | |
|-|-|
| The rules | They're in cell (with its part, pool), reaction, liquid, props and tips. dish.stet joins them, and runs as Wasm. Time passes only in `Dish.step`, and `Dish.find_tips` brings the marks up to date. |
| The rest of the dish | It's in grid, current, recipes, tools, trails, readings and swatch. |
| Measuring | It's in spot, probe, notebook, ruler, sheet and history. |
| The picture | It's in look/, starting at scene.stet. |
| The page | It starts at app.stet. hand.stet has the pointers and the deeds that wait for the next frame, and lab.stet has the loop. panel.stet lays out the readings, which are in measures and gauges. |
| The tests | Most are beside their modules, and cutting, fuel, mixing and pebbles each have a file. The helpers that open the page are in looking.tests, and those that drive a dish are in dish.tests. |

The page uses Stet's look, icons, dialog and shortcuts, data_table for the probes, and toasts to say why one is refused. It leaves out zoomable, since a drag on the dish is a stroke, and the lens shows what no zoom would; and tooltips, since a tool's hint should stay up for as long as it applies. The notice of a faded dish isn't a toast, for the same reason.
