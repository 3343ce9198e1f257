# Spirals in a Dish

An oscillating reaction in a glass dish, written in Stet and drawn by WebGPU. One substance has three forms: gold converts blue, rose converts gold, and blue converts rose. Molecules hop between 33,397 hexagonal cells, so the colors travel as waves. Each spiral's tip is marked, and leaves a looping path as slow eddies carry it along. Now and then an eddy tears a wave, and makes new spirals. After six or seven minutes the fuel runs out, and the dish fades.

    stet run     # serves it at http://127.0.0.1:8080, for a browser that has WebGPU
    stet prove
    stet test    # takes a few minutes, since its pictures are drawn in software

## What you can do

- **Cut** across a gold front, and its two ends curl into a pair of spirals. The cut hurries the liquid round to blue, and spends fuel like any other conversion.
- Shine a **light** that slows the reaction. It stays where you leave it.
- Drop a **pebble**, or drag out a wall. The liquid under one is shut in, and still counts toward the totals.
- Drop a **speck** of catalyst, which sends out rings.
- Add **fuel**, to keep the dish going or to revive a patch of it.
- Look through the **lens** at the cells and their molecules. The chart follows the cell that you point it at.
- **Lift** a pebble, a speck or the light away. Past 200 pebbles or 12 specks, the oldest goes by itself.

You can also pause, change the speed, stir harder or not at all, and pour a fresh dish in one of six patterns. "Last drops" shows the ending in about a minute. Press ? for the keys.

## The rules

These are proved, for every call that returns:

- **The three forms always add up to 333,970,000 molecules,** whatever is done to the dish, and so do the three counts that are given to the panel. That a fresh dish starts with that many is checked each time one is poured.
- **Nothing converts without fuel.** A form converts only its own prey, only if it's there itself, and at one unit of that cell's fuel for each molecule. Neither the reaction nor a cut changes a cell that has no fuel. The fuel that's left and the conversions add up to all the fuel that was put in.
- **Hopping and refueling convert nothing.** They leave each form's total as it was. Hopping also keeps the fuel's total, and moves nothing into or out of a closed cell. That the closed cells are those beyond the rim or under a pebble is only tested.
- **A tip is found only where the colors make a full cycle, and wherever they do.** A cell's color is the form that it has most of, and a tip is a corner where three open cells have the three colors. After each move of the dish there are as many marks as it then has tips. That a mark is within a cell's width of its corner, is drawn there and turns the right way is only tested.

These are only tested:

- The reaction really runs, and takes a cell through the colors in order. It slows under the light or on little fuel, and quickens at a speck.
- A stroke across a front makes two lasting spirals that turn opposite ways. A wall of pebbles stops a wave.
- The current carries the tips, and piles no liquid up. Each path follows its own tip.
- All that's on the page: the waves, marks, paths, pebbles, specks, light, lens, chart and figures, and the fading.

It has only been run on Chromium's software GPU, so its frame rate on a real one is unknown. A step took 3 to 6 ms of one core, and there are 60 in a second.

## The code

It's all in site/src.

| | |
|-|-|
| The rules | cell.stet, liquid.stet and tips.stet |
| The rest of the dish | reaction, grid, current, props, recipes, tools, trails and readings. dish.stet joins them, and runs as Wasm |
| The picture | look/, starting at scene.stet |
| The page | app.stet. lab.stet has the loop, and hand.stet the pointers |

The page uses Stet's look, icons, dialog and shortcuts. It leaves out zoomable, since a drag on the dish is a stroke, and the lens shows what no zoom would; data_table, since the readings are a few labeled figures and not rows; and tooltips and toasts, since a tool's hint and the notice of a faded dish should stay up for as long as they apply.
