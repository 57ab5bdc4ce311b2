# Mushrooms of One Age

A web page that grows a time-lapse of a mushroom patch from scattered ruler measurements. It fits an S-shaped curve to each cap, and one switch slides their clocks together, so that the whole patch opens at once and you see the curve they share.

It's written in Stet, whose pages are experimental. It has only been tried in Chromium.

    stet run --watch    # serves it, and prints the address
    stet prove          # proves the claims
    stet test           # runs the tests, which need Node 22.15 and Chromium

## Using it

A first visit shows a made-up patch to play with. **My patch** is your own, and is saved in the browser.

- **Record** a mushroom's name and its cap's width in millimeters. Leave the time blank for now. A new name starts a new mushroom.
- **Play** the time-lapse, or drag along the chart. A cap glows as it passes its fastest moment.
- **All one age** lines up the fastest moments, and scales each cap to its own full width.
- **Click a mushroom** to correct or erase its readings, or to rename or remove it. Undo lasts until a reload, or until another tab changes the patch.
- **Export and import** CSV, with the columns `mushroom,time,width_mm`. An import adds to My patch, skips readings that are already there, and adds nothing if any row is bad. A time with no zone is local.

## Its rules

The claims are in site/src/rules. They cover what the painters are told to draw. Turning that into pixels is only tested, by reading the canvases back.

| Rule | Proved | Only tested |
|-|-|-|
| Aligning never changes a measurement or its order in time. | All through the slide, a mushroom's dots carry exactly its readings, in order and as many minutes apart as they were taken. When it's over, all the fastest moments are at one place. | The scaling of sizes. That the switch leaves the saved patch, the list of readings and the export as they were. |
| Too few readings are dots, with no curve. | With under four readings, a mushroom has no curve, no line on the chart and no cap in the time-lapse. With four or more, it has a curve if any is wider than its first. | That the dots are painted, with nothing between them. |
| Growth beyond the last reading is a translucent guess. | A solid line has a reading at or beyond each end, and a solid cap stops growing at the last reading. What follows is marked as a guess. | That a guess is painted translucent, even where several overlap. |

It's also proved that a mushroom's readings stay in order of time, that recording one never loses another, and that a change that's refused leaves the patch as it was.

Everything else is only tested: how well the curves fit, the shared curve and the table's figures, saving, Undo, CSV and the controls. The words on the canvases' axes and ruler have only been checked by eye.

## Where the brief was silent

- Too few means under four, since a curve with three unknowns can pass through almost any three readings. A cap that has never widened has no fastest moment, so it stays as dots too.
- "Its order in time" is the order of one mushroom's readings. Readings of different mushrooms do pass each other on the aligned chart, though each keeps its recorded time.
- Aligning shifts a clock and never stretches it, so a slow mushroom still looks slow. The shared curve has the median pace.
- A mushroom with no curve has no age. When the rest are aligned, its dots wait on a shelf below the chart.
- Growth before the first reading is a translucent guess too.
- The curve is a logistic, fitted by least squares, and levels off at no more than 2.5 times the widest reading. The table says "maybe" of a full width until the curve is at nine tenths of it by the last reading, and of a fastest moment that's outside the readings.
- A width is from 0.1 to 1000 mm. A time is kept to the minute, and can't be in the future or before 2000. A mushroom has at most one reading a minute, and goes when its only reading is erased.

## The code

In site/src, rules/ has plain values and functions, drawing/ paints them, state/ has the vars, and views/ has the markup.

The page uses Stet's look, data_table, undo, uploads, icons, combobox, tabs, dialog, toasts, tooltips and shortcuts. It leaves out these:

- zoomable, because dragging on the chart moves the playhead, and the whole patch always fits.
- panes, because the page scrolls as one, and stacks on a phone.
- menus, because the six tools fit in one row.
- tooltips for the chart's dots, which aren't elements, and so have a small label of their own.
