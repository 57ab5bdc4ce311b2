# Mushrooms of One Age

This web page is for a home grower who measures her mushrooms' caps whenever she passes. It grows a time-lapse of the patch from those readings, fits an S-shaped curve to each cap, and says when each is ready to pick. One switch slides their clocks together, so that the whole patch opens at once and you see the curve they share.

It's written in Stet, whose pages are experimental, and it has only been tried in Chromium.

## Try it

Run `stet run --watch`, and open the address that it prints. A first visit shows a made-up sample patch. To start your own, save this as mushrooms.csv, and drop it on the page or press **Import CSV**.

```csv
mushroom,time,width_mm
Ann,2026-12-01 08:00,8
Ann,2026-12-01 18:00,20
Ann,2026-12-02 04:00,40
Ann,2026-12-02 14:00,60
Bo,2026-12-02 08:00,4
Bo,2026-12-02 18:00,10
Bo,2026-12-03 04:00,20
Bo,2026-12-03 14:00,30
Bo,2026-12-04 00:00,36
Cy,2026-12-03 18:00,6
```

The page says "Imported 10 new readings." Ann and Bo get curves, and Cy "needs 3 more readings". Under **The curve they share**, it says "A typical cap here takes 40 h to open from a tenth of its full width to nine tenths." In a browser that's set to US English, **To pick** has these lines:

    Ann  maybe Dec 2, 2026, 4:37 PM    ready
    Bo   maybe Dec 3, 2026, 4:37 PM    ready
    Cy   roughly Dec 5, 2026, 2:37 AM  ready

Press **Play**, or drag along the chart, and Bo opens a day after Ann. Each glows at its fastest moment. Turn on **All one age**, and they open together.

From then on, type a mushroom's name and its cap's width, and press **Record**. Click a mushroom, in the picture or in a list, to correct or erase its readings, or to rename, pick or remove it.

## The rules

### Readings

- A new name starts a new mushroom. Names that differ only in case, or in the spaces round them, are the same. A name can't be blank, and no two mushrooms share one.
- A width is from 0.1 to 1000 mm. A mushroom has at most one reading a minute, and only a correction moves a saved reading in time.
- A time is kept to the minute, and can't be in the future or before 2000. A blank time means now, and a typed one stays in the form after Record. A double click on Record saves once, and then asks for a width.
- When the clocks change, a local time that they skip moves forward, and one that they repeat is taken the first time.
- A time is shown with its year, unless that's the year in which the page was opened. The chart's axis never has one.
- Erasing a mushroom's only reading takes the mushroom and any pick with it, with no question.
- Record takes a reading for a new cap's if it's both more than 96 hours after that mushroom's last, and under half of its widest. It refuses that reading, gives the old cap's last time, and offers a free name. This holds up to a pick too, and after it the pick's refusal comes first. Corrections, imports and saved patches aren't held to it. So a new cap that's found sooner or larger is still taken for the old one. If an old cap really has shriveled that far, import that reading, or record a wider one and correct it.

### Curves

- A mushroom with under four readings is shown as dots, with no curve, since a curve with three unknowns can pass through almost any three.
- It also stays as dots, and "hasn't grown", unless some reading is more than a tenth wider than its first. So real growth of up to a tenth gets no curve, and a larger slip of the ruler, such as 1 mm on a cap of 5, counts as growth.
- The curve is a logistic, fitted by least squares, and levels off at a full width of no more than 2.5 times the widest reading. Its fastest moment may be up to two days before the first reading, a limit that's held to between half and four times the readings' span. It may be up to half of that span after the last.
- For fitting alone, each reading after a cap's widest counts as that widest width, and of equal readings the earliest is the widest. So the time-lapse keeps a shriveled cap at its full width, while the dots, the list, Latest, the average miss and the export have the recorded widths. Those readings count toward the four. One reading that's too wide holds up all that follow until it's corrected, and a last one that's too narrow looks like leveling off.
- A cap was *caught opening* if at least two of its readings, up to and including its widest, are from a tenth to nine tenths of its full width. The ends count, and that width is rounded to 0.1 mm. Two readings count however close together they are, so a loose curve can pass, while a good one with a single reading in that range can't.
- A full width says "maybe" until the curve is at nine tenths of it by the last reading. A fastest moment and a top speed say "maybe" if that moment is outside the readings, or the cap wasn't caught opening.
- The shared curve has the median pace of the caps on show that were caught opening, and needs two of them. No other cap has a part in it or its figures. The page counts the caps that have a curve and were left out.

### The pictures

- Growth before the first reading, or after the very last, is a translucent guess. All guesses lie behind all that's solid, so a neighbor's stem or glow may cover part of one.
- **All one age** lines up the fastest moments, and scales each cap that has a curve to its own full width. It shifts a clock and never stretches it, so a slow mushroom still looks slow. A mushroom with no curve has no age, and its dots wait on a shelf below the chart.
- Aligning never changes a reading, or the order of one mushroom's readings. Those of different mushrooms do pass each other on the chart.
- Captions are left out of a crowded picture, and a stump's is the last to go.
- If the browser restarts its graphics, the pictures come back by themselves.

### Picks

- A pick's time is held to the same rules as a reading's. It may have a weight, from 0.1 to 5000 g, to one decimal place. It can be corrected or taken back, and stays through a rename or a change to the readings.
- No reading can be later than its mushroom's pick. A later reading is refused, and the page gives the pick's time. A pick that's before the last reading is refused too.
- A picked mushroom keeps its name, its readings, its own curve and its part in the shared one.
- With the switch off, a cap is a guess from its last reading to its pick. After that minute it's a stump, and its line has ended. With the switch on, it's drawn as if it had never been picked.
- The calendar reaches the minute after the latest pick on show, and the playhead rests there if that's later than every reading. So a pick that's entered long after its flush stretches that flush's chart, until its time is corrected.

### Flushes and yield

- Mushrooms come up in waves, called flushes. Taking them in order of first reading, one that was first read more than 96 hours after every reading of those before it begins a new flush. Flushes are numbered from the oldest, and always follow the present readings. Picks play no part.
- That rule sees gaps in the measuring, and not in the growing. A straggler that's measured through the rest between two flushes joins them, as does a rest of 96 hours or less. A longer time away splits one flush in two, unless an older mushroom is measured again. A mistyped date can do either, and renumbers the later flushes until it's corrected.
- Once there are two, **Show** has each flush, and All. The time-lapse, the chart, the table, the shared curve and To pick have only the mushrooms on show. So any reading that begins or joins flushes can change the shared curve that you see.
- Opening a patch or importing a file shows the latest flush, and the page then follows a new one that another tab begins. Unless All is shown, choosing a mushroom shows its flush, and so does changing its readings, even by Undo or Redo. A pick doesn't.
- All stays on show until a flush is asked for, a file is imported or a patch is opened. A flush that was turned to stays as others come and go. If it splits, its later part is shown, unless that came of changing a mushroom's readings. If it goes, the latest is shown.
- **Yield** lists every flush, whichever is on show. Each mushroom is in exactly one, so the lines add up to the whole patch's. A pick with no weight is counted as "not weighed", and a line with no weights has no total.

### When to pick

- **To pick** lists the unpicked caps on show that have a curve or are young. The earliest comes first, and ties are in the patch's order.
- A cap with a curve is ready at the minute when that reaches four fifths of its full width. The time says "maybe" if its full width or fastest moment does. A tiny pin is fitted and counted as any cap is, so it can get a sure time that's far too early, and can shrink the typical cap.
- A *young* cap has one to three readings, and goes by a *typical* cap. That has the median full width and the median pace of the caps caught opening in the whole patch, picked or not. Until there are two of those, young caps aren't listed. Two kinds of mushroom in one patch share one typical cap.
- A young cap's ready width is four fifths of the typical full width. Its time says "roughly", and is that of its latest reading, plus the time that a typical cap takes to grow from there to the ready width. If that reading is already as wide, it gives both the time and the width. A young cap never changes another cap's time.
- A cap that ends up smaller or quicker than the typical one is ready sooner than that, and a larger or slower one later. So the time can jump at the fourth reading, and "ready" can go again. A slip in the latest reading moves the time, most of all for a tiny cap. A cap that has stalled, or was found full grown, is listed until a fourth reading shows that it hasn't grown.
- With the switch off, each cap in the list has a diamond on the chart, in its own color, at its ready time and width. The diamonds fade out with the calendar's axes, in the first half of the slide to one age.
- The chart reaches every diamond, and the time-lapse runs as far. A high one makes the chart's scale taller, but never shrinks the caps in the time-lapse.
- A diamond outside its cap's readings is translucent, inside a thin solid outline. Dots lie over diamonds, and diamonds in one place cover each other, with the chosen cap's drawn larger. They can't be clicked.

### Saving and Undo

- **My patch** is saved in this browser alone. Changes to the sample last until a reload. A reading or a pick that the page confirms is either saved, or said not to be.
- While the sample is open, a reading under a name that it doesn't have goes into My patch, which then opens with that mushroom chosen. If that's refused, the sample stays open, and your typing is kept.
- Each patch has its own Undo, which lasts until a reload, or until another tab changes the patch.
- Remove and Clear ask first. Clear takes the whole patch, whichever flush is on show.
- Saved text is checked each time that it's loaded. If it's damaged, or has readings out of order, one after its pick or one name twice, the page says that it can't be read. The next save copies it to the storage key `patch.unread`, and it's neither merged nor offered as a download. A save that has no picks in it opens with nothing picked.

### Files

- An export has the whole patch, with the columns `mushroom,time,width_mm,picked,weight_g`. A pick is on the row of its mushroom's last reading.
- An import needs only the first three columns, and ignores any that it doesn't know. It adds to My patch, and skips readings and picks that are already there. It goes by names, so an older export brings a renamed mushroom back as a second one.
- A time with no zone is local, and its hour may have one digit. The decimal mark may be a comma or a point. So the widths "1,000" and "1.000" are refused, since they could be read two ways, and so are weights such as "2,500", from "1,000" to "5,000".
- Any row may give a pick, and a row with both cells blank leaves a pick alone. A weight needs its pick's time. A pick is refused if it differs from another row's or the patch's, even if only by having no weight.
- If the header or any row is bad, an import adds nothing, names the line and leaves the page as it was, so a first visit stays on the sample. A row that can't be read is named ahead of any clash, and otherwise the first that clashes with the patch or the rows above it. A file that isn't UTF-8 is refused with no line.

### Several tabs

- Tabs share My patch, and each change is made to its latest save.
- An import keeps what another tab saves while it runs, by starting over from that, so it ends only once the other tabs pause. It also waits for a time-lapse that's playing very slowly. Until then, its own tab refuses other changes to My patch, and keeps your typing.
- A dialog, or the question that Remove or Clear asks, changes nothing and says why if the other patch has opened meanwhile. It does the same if what it would replace or remove has changed, or its mushroom has gone. A dialog then stays open, with your typing. Other changes don't get in its way. A tab that hears only later that a mushroom was replaced, by one of the same name and color, takes the new one for the old.
- A browser has no lock on its storage, so of two saves a split second apart, one may be lost with no warning. A tab hears of no saves while it's frozen, as it is for a second or two when it fits and draws 2,000 caps. So a key or a click that waits for it may clash with any save made in that time.

## What's proved, and what's only tested

The proofs cover the page's calculations, for every input on which they don't stop with an error. These gaps apply to every row below:

- What's on the screen is only tested. That includes handing the calculations the right mushrooms and the switch's position, and painting or listing their answers.
- No fitted figure is proved right. The curves, which caps were caught opening, the medians, and the formulas for ready times are only tested.
- It isn't proved that a control asks for the change that the grower meant, in the patch that she meant.

| Subject | What's proved | What's only tested |
|-|-|-|
| Changes | Each change does just what it says to the mushroom that's named, and leaves the others alone. One with valid numbers and times is refused exactly when a name is blank or taken, a typed reading seems to be a new cap's, readings or picks would clash, or what it's about has gone or changed. A refusal changes nothing. Names stay distinct, and readings stay in order and no later than the pick, even in a loaded patch. A typed or imported time has been checked against the present. | Which names count as the same is tested, as is that the check is given the present time. So are a refusal's wording and times, the name that it offers, and which refusal comes first. |
| Saving | Only the form, the list of readings, the dialogs, the toolbar, an import and the keys for Undo and Redo can change the saved patch. Remove and Clear act only after a yes. | Saving itself, Undo and the questions' wording are tested. The warning that something wasn't saved is tested for readings in both patches, on a first visit, and with damaged or full storage, but for picks only with full storage. |
| Curves | A mushroom has a curve exactly when the rules say so, and the same readings always give the same one. The fit is given every reading, with the shriveled ones raised, and the mushroom keeps them as recorded. There's a shared curve exactly when two caps were caught opening. It counts just those, and is the same without any other. | Tests check that a cap's curve is the one that the fit found, and that what's listed and exported has the recorded widths. They also check the average miss, the count of caps left out, and when a figure says "maybe". |
| Pictures | A mushroom with no curve has no line or cap, and its dots show a width that was measured. A line or a cap is solid only as far as its readings go, and the rest is marked as a guess. Stumps and the ends of lines follow the rule under Picks. | Tests check that guesses are painted translucent, even where they overlap, and that nothing is painted between dots. They also check that the calendar reaches a stump, which cap a click chooses, and the pictures' return after a restart. |
| Aligning | All through the slide, a mushroom's dots are exactly its readings, as many minutes apart as they were taken, from left to right and between the chart's sides. With the switch off, all are shown at one minute. With it on, every cap is shown the same time after its fastest moment. | The scaling of sizes, the exact pixels, the playhead's minute and the aligned chart's time labels are tested. So is that the list and the export look the same when aligned, and that a pick moves nothing at one age. |
| Flushes | Flushes follow their rule, and each mushroom is in exactly one. A flush's counts and weight are those of its own mushrooms, it has a total exactly when one was weighed, and the yields add up. | Which flush is on show is tested, as are its mushrooms' curves there, and the wording of days and grams. |
| To pick | The list has just the caps that it should, earliest first, each going by its own curve, or by the typical cap and its latest reading. The other caps' times and the typical cap are the same without a young cap. A young cap's time is never before its latest reading, but only because that's checked on every call. | Tests check that the typical cap is the whole patch's, picked caps included, and that the check on every call never fails. They also check ties, "maybe", "roughly" and "ready". |
| Diamonds | With the switch off, the diamonds are the list that the chart is given, at times that the chart reaches. With it on, there are none. A young cap's has its ready width. | Tests check that the chart is given To pick's own list, and is tall enough. They also check the key, the other diamonds' widths and colors, and which are translucent. |
| Files | An import keeps every reading and pick of the copy that it began from, and adds just the rows that it read. Every refusal of a file's text has a line, and a clash has that of the first row that clashes. | Tests check that every row is read correctly, with its own line's number, and that a refusal leaves the page as it was. They also check local times, and that an export imports into an empty patch. |
| Tabs | A pick is only replaced or taken back by a change that names that very pick. A correction, a rename or a removal is only made if the reading, the name or the mushroom is still as it says. | Tests check that an import's copy is still the latest save, and that a dialog names what it showed as it opened. They also check the refusals once a mushroom has gone or the other patch is open. |

Everything else is only tested, except for the other words on the canvases' axes and ruler, which have only been checked by eye.

## Working on the code

    stet prove          # proves the claims
    stet test           # runs the tests, which need Node 22.15 and Chromium
    stet test --scripts # also runs test/, which races two real tabs and restarts the graphics

In site/src, rules/ has plain values and functions, drawing/ paints them, state/ has the vars, and views/ has the markup. The claims are in rules/, drawing/plot.stet and app.stet. rules/promises.stet sets out what each change has to do. It, the other spec functions and the tests' slow models repeat the rules on purpose, so keep them apart from the code that they check.

A change by hand goes from its view to state/changes.stet, by way of decision.stet if it's from a dialog or a question. notebook.stet then hands it to my_patch.stet or sandbox.stet, and `Patch.apply` makes or refuses it. An import goes from files.stet straight to my_patch.stet. The views read the result through flushes.stet, caps.stet and choice.stet.

Tests are beside their subjects, and what two tabs do to each other is in state/other_tabs.tests. They share their caps in rules/helpers.tests, and their steps in steps.tests.

The page uses Stet's look, data_table, undo, uploads, icons, combobox, tabs, dialog, toasts, tooltips and shortcuts. It leaves out these:

- zoomable, because dragging on the chart moves the playhead, and the whole patch always fits.
- panes, because the page scrolls as one, and stacks on a phone.
- tabs for the flushes, because there can be any number, and a plain select fits a phone.
- relative_time, because To pick gives a time by the clock.
- menus, because the six tools fit in one row.
- tooltips for the chart's dots, which aren't elements, and so have a small label of their own.
