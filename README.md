# Mushrooms of One Age

A web page that grows a time-lapse of a mushroom patch from scattered ruler measurements. It fits an S-shaped curve to each cap, and one switch slides their clocks together, so that the whole patch opens at once and you see the curve they share.

It's written in Stet, whose pages are experimental. It has only been tried in Chromium.

    stet run --watch    # serves it, and prints the address
    stet prove          # proves the claims
    stet test           # runs the tests, which need Node 22.15 and Chromium
    stet test --scripts # also runs test/, which races two real tabs and restarts the graphics

## Using it

A first visit shows a made-up patch to play with. **My patch** is your own, and is saved in the browser. While the sample is open, a reading under a name that it doesn't have goes into My patch, which then opens with that mushroom chosen. If that's refused, the sample stays open, and your typing is kept. A reading of one of the sample's own mushrooms stays there, and isn't saved.

- **Record** a mushroom's name and its cap's width in millimeters. Leave the time blank for now. A new name starts a new mushroom. A reading that looks like a new cap's under an old name is refused, with the old cap's last time and a name to use.
- **Play** the time-lapse, or drag along the chart. A cap glows as it passes its fastest moment. If the browser restarts its graphics, the pictures come back by themselves.
- **All one age** lines up the fastest moments, and scales each cap to its own full width.
- **Click a mushroom** to correct or erase its readings, or to rename or remove it. Remove asks first, and takes nothing if that mushroom has changed meanwhile, or the other patch has opened. Undo lasts until a reload, or until another tab changes the patch.
- **Pick** the chosen mushroom, with a time, or blank for now, and a weight if you have one. A pick can be corrected or taken back.
- **To pick**, under the form, says when each cap that's shown is ready, and the chart marks it with a diamond. Click one in the list to choose it.
- **Show** one flush or All, once there are two. **Yield** lists what every flush gave, whichever is shown.
- **Export and import** CSV, with the columns `mushroom,time,width_mm,picked,weight_g`. An import needs only the first three, and ignores columns that it doesn't know. It goes by names, so an older export brings a renamed mushroom back as a second one. It adds to My patch, skips readings and picks that are already there, and adds nothing if the header or any row is bad. It then names the line, and leaves the page as it was. A time with no zone is local, and its hour may have one digit. Export and Clear take the whole patch, whichever flush is shown.

## Several tabs

Tabs share My patch, and each change is made to its latest save.

- **An import** keeps what another tab saves while it runs, by starting over from that, so it ends only once the other tabs pause. It also waits for a time-lapse that's playing very slowly. Until then, its own tab refuses other changes to My patch, and keeps your typing.
- **A dialog** that's left open saves nothing, says why and keeps your typing if the pick, the name or the reading that it would replace has changed since it opened, if its mushroom has gone, or if the other patch has opened. Other changes don't get in its way.
- **The limit:** a browser has no lock on its storage, so of two saves a split second apart, one may be lost with no warning. A tab that's frozen, as it is for about a second while it fits and draws 2,000 caps, hears of no saves. So a key or a click that waits for it may clash with any save made in that time.

## The harvest

- **Picks.** A pick can't be in the future or before its mushroom's last reading. A reading later than the pick is refused, with the pick's time. A weight is from 0.1 to 5000 g, to one decimal place. A picked mushroom keeps its name, its readings, its own curve and its part in the shared one.
- **The picture.** With the switch off, a cap is a guess from its last reading to its pick. After that minute it's a stump, and its line has ended. With the switch on, it's drawn as if it had never been picked.
- **Which flush is shown.** A patch opens on its latest, also after an import. The time-lapse, the chart, the table, the shared curve and To pick are as if the patch held only the mushrooms shown, except that young caps go by the whole patch's typical cap. Unless All is shown, choosing a mushroom or changing its readings shows its flush.
- **Yield.** Every mushroom is in exactly one flush, so the flushes' lines add up to the whole patch's. A pick with no weight is counted as "not weighed", and a line with no weights has no total.
- **Ready.** A cap is ready at the minute when its own curve reaches four fifths of its full width. The time says "maybe" if the cap's full width or fastest moment does. To pick has each cap with a curve and no pick, and the young caps, earliest first, with ties in the patch's order. It leaves out a flush that isn't shown. A cap that's found full grown leaves it at its fourth reading, since it gets no curve.
- **Young caps.** A young cap has one to three readings and no pick. Its ready width is four fifths of a typical cap's full width. Its time says "roughly", and is that of its latest reading, plus the time that a typical cap takes to grow from that reading's width to the ready width. If that reading is already as wide, it gives both the time and the width. So the time is never before the latest reading. A young cap never changes another cap's ready time, or the curve that the caps shown share.
- **A typical cap,** for that rule, has the median full width and the median pace of the caps caught opening in the whole patch, picked or not, whichever flush is shown. With fewer than two of those, young caps aren't listed.
- **Diamonds.** With the switch off, the chart has a diamond for just the caps in To pick, each in its own color, at its ready time and ready width, and reaches far enough to show them all. With the switch on, there are none.
- **Picks in a file.** An export puts a pick on the row of its mushroom's last reading. An import takes it from any row, and a row with both cells blank leaves a pick alone. It's refused, naming a line, for a weight with no pick time, a pick that differs from another row's or the patch's, or anything that's refused under Picks.

## Its rules

The proofs cover the page's calculations, and not what appears on the screen. Their claims are in site/src/rules, drawing/plot.stet and app.stet. These gaps apply to all of the rules below:

- **The screen is only tested.** That includes handing the calculations the right mushrooms and the switch's position, and painting or listing their answers.
- **No fitted figure is proved right.** The curves, which caps were caught opening, the medians, and the formulas for ready times are only tested.
- **"Never changes the shared curve" is proved with the same other caps shown.** Any mushroom's readings can begin a flush or join two. The page then shows other caps, and so another shared curve.
- **A calculation that stops with an error** isn't covered.

| Rule | Proved | Only tested |
|-|-|-|
| Aligning never changes a measurement or its order in time. | The switch, the playhead and their keys can't change the saved patch. All through the slide, a mushroom's dots are exactly its readings, as many minutes apart as they were taken, from left to right and between the chart's sides. With the switch off, every mushroom is shown at one minute. With it on, every cap is shown the same time after its fastest moment. | The scaling of sizes, the exact pixels, and which minute the playhead stands for. That the list of readings and the export look the same when aligned. |
| Fitting never changes a recorded reading. | A fitted mushroom and its dots keep exactly its readings. The fit is given them all, with those after the widest raised to that width. | That a cap's curve is the one that this fit found. That the list, Latest, the average miss and the export use the recorded widths. |
| Too few readings are dots, with no curve. | With under four readings, a mushroom never has a curve, a line on the chart or a cap in the time-lapse. Its dots show a width that was really measured. With four or more, it has a curve exactly when one is more than a tenth wider than its first. | That nothing is painted between the dots. |
| Growth beyond the last reading is a translucent guess. | A line is solid only from the first reading to the last. A cap isn't solid before its first reading, and its solid part stops growing at the last. The rest is marked as a guess. | That a guess is painted translucent, even where guesses overlap. |
| A cap that wasn't caught opening never changes the shared curve. | The shared curve and its figures are the same without such a cap. There's a shared curve exactly when two or more were caught opening, and its count of mushrooms is theirs. | The count of those left out. |
| No mushroom has a reading later than its pick. | All of it, however the mushroom was changed, imported or loaded. | That a refusal gives the pick's time, and in an import the right line. |
| Picking, or showing a flush, never changes a reading or a mushroom's own curve. | Making, correcting or taking back a pick changes only that pick. The same readings always give the same curve. The Show control can't change the saved patch. | Which flush is shown, and that its mushrooms keep their curves there. That a picked cap keeps its part in the shared curve. |
| After its pick, a mushroom is a stump. | With the switch off, it's a stump exactly when the time-lapse is past its pick, and its line ends at the pick. With it on, it's never a stump, and its cap and line go on. | That the calendar reaches the stump, and that a pick moves nothing at one age. |
| Every mushroom is in exactly one flush, so the yields add up. | All of it. Flushes follow the 96-hour rule, oldest first, each from its first reading to its last. A flush's counts and weight are those of its own mushrooms, and it has a total exactly when one was weighed. | The wording of days and grams. |
| To pick has each cap with a curve and no pick, and the young caps. | It has just those, earliest first, with the young ones only while there's a typical cap. A cap with a curve goes by that curve. A young one goes by the typical cap and its own latest reading, or by that reading alone if it's already wide enough. | That the typical cap is the whole patch's. Ties, "maybe", "roughly" and "ready". |
| A young cap never changes another cap's ready time, or the shared curve. | Those, and the typical cap, are the same without the young one. | |
| A young cap's ready time is never before its latest reading. | No earlier time can be listed, but only because it's checked on every call. A failure would be an error. | That the check never fails. |
| With the switch off, the diamonds and To pick have the same caps, at the same times. | With it off, each cap in the list that the chart is given has a diamond, at a time that the chart reaches, and there are no others. With it on, there are none. A young cap's diamond has its ready width. | That the chart is given To pick's own list. The width and color of a diamond for a cap with a curve, and which diamonds are translucent. That the chart is tall enough, and its key. |
| A reading or a pick that the page confirms is either saved, or said not to be. | Nothing. | Readings: in both patches, on a first visit, with a damaged save, and when the browser's storage is full. Picks: only when it's full. |
| Nothing that one tab has saved is lost to an import or an open dialog in another, within the limit under Several tabs. | What an import saves has every reading and pick of the copy that it began from. A pick is only replaced or taken back by a change that names that very pick, and a correction or a rename only if the reading or the name is as it says. | That an import's copy is still the latest save. That a dialog names what it showed as it opened, and is refused once its mushroom has gone or the other patch is open. |
| Record refuses a new cap under an old name. | A reading that's otherwise allowed is refused exactly when the rule says so, and a correction or an import never is. | The refusal's time and wording, that it offers a free name, and that a pick's refusal comes first. |
| A refused import names its line. | Every refusal of a file's text has a line, and a clash has that of the first row that clashes with the patch or the rows above it. | That each row has its own line's number, and that the page stays as it was. |

These are proved of changes to a patch, which rules/promises.stet sets out:

- A mushroom's readings stay in order of time, and no two mushrooms have the same name, even in a patch that's loaded.
- Recording and importing keep every old reading and pick, put each new one under the name that was given, and add nothing else. That every row of a file is read, and read correctly, is only tested.
- Correcting, erasing, renaming, picking and removing do just that to the mushroom that's named, and leave the others alone. Its pick stays through a rename, a correction or an erasure, unless its only reading is erased.
- A change that's refused leaves the patch as it was. One with valid numbers and times is refused only if it:
  - gives a blank name, or renames to another's;
  - is about something that isn't there, or a pick or a name that has changed since it was seen;
  - records what looks like a new cap under an old name;
  - would put two of a mushroom's readings in one minute, or one after its pick;
  - would import a second, different pick; or
  - would remove a mushroom or clear a patch that has changed since the question was asked.
- A typed or imported reading or pick has always been checked for a time in the future. That the check is given the present time is only tested.
- Remove and Clear act only after a yes. The question's wording, and that a yes is refused once the other patch is open, are only tested.
- Only the form, the list of readings, the dialogs, the toolbar, an import and the keys for Undo and Redo can change the saved patch.

It isn't proved that a control asks for the change that the grower meant, or in the patch that she meant.

Everything else is only tested: which names count as the same, the shared curve's miss, the table's figures and when it says "maybe", saving, Undo, exporting, that every export can be imported into an empty patch, local times, the pictures' return after a restart, which cap a click chooses, the aligned chart's time labels and the controls. The other words on the canvases' axes and ruler have only been checked by eye.

Saved text is checked each time that it's loaded. If it's damaged, or has readings out of order, one after its pick or one name twice, the page says that it can't be read. The next save copies it to the storage key `patch.unread`. A save from before there were picks opens with nothing picked.

The owner has settled these too:

- A typed time stays after Record. A double click on Record saves the reading once, and then asks for a width.
- A damaged save, including one with a name twice, is kept aside, and is neither merged nor offered as a download.
- All guesses lie behind all that's solid, so a neighbor's stem or glow may cover part of one.
- Readings that are already saved are never moved in time, unless the grower corrects one.

## What readings can't settle

Each of these is one simple rule, and so has a limit.

- **A ruler's slip.** A cap has grown only if some reading is more than a tenth wider than its first. Otherwise it stays as dots, and the table says "hasn't grown". The limit: real growth of up to a tenth gets no curve, and a larger slip, such as 1 mm on a cap of 5, still counts as growth.
- **A cap that opened between visits.** A cap was caught opening if at least two of its readings, up to and including its widest, are from a tenth to nine tenths of its full width, ends included. That's the fitted width, rounded to 0.1 mm as a reading is. One that wasn't keeps its curve and is aligned, but its fastest moment and top speed say "maybe", and it's left out of the shared curve and all of that curve's figures. The page counts those that were left out so, and not those with no curve. The limit: two readings count however close together they are, so a loose curve can still pass, and a good one with a single reading in that range can't.
- **Tiny pins.** A pin is fitted and counted as any cap is. The limit: its readings can give a sure ready time that's far too early, and can shrink the typical cap.
- **Shriveling.** For fitting alone, each reading after a cap's widest counts as that widest width. The dots, the list, Latest, the average miss and the export keep the recorded widths. Those readings count toward the four, and the guess begins at the very last, so the time-lapse shows such a cap at its full width. The limit: one reading that's too wide holds up all that follow until it's corrected, and a last one that's too narrow looks like leveling off.
- **Flushes.** Take the mushrooms in order of first reading. One that was first read more than 96 hours after every reading of those before it begins a new flush. Picks play no part. Flushes are numbered from the oldest, and always follow the present readings. The limit: the rule sees gaps in the measuring, and not in the growing. One straggler that's measured through the rest between two flushes joins them, as does a rest of 96 hours or less. A longer time away splits one flush in two, unless an older mushroom is measured again. A mistyped date can do either, and renumbers the later flushes until it's corrected.
- **A name that's used again.** Record refuses a reading that's both more than 96 hours after that mushroom's last, and under half of its widest. After a pick, the pick's refusal comes first. Corrections, imports and saved patches aren't held to this. The limit: a new cap that's found within 96 hours, or at half the old one's width or more, is still taken for the old one. An old cap that really has shriveled that far is refused, so import that reading, or record a wider one and correct it.
- **A young cap's time.** It takes the cap to be typical, and goes by its latest reading alone. The limit: a cap that will end up smaller or quicker than the typical one is ready sooner than it says, and a larger or slower one later, so the time can jump at the fourth reading, and "ready" can go again. A slip in that one reading moves the time, most of all for a tiny cap. One that has stalled is listed, and turns "ready", until a fourth reading shows that it hasn't grown. Two kinds of mushroom in one patch share one typical cap, and a first flush gets no early word until two of its caps have been caught opening.

Of equal widest readings, the earliest is the widest.

## Where the brief was silent

- Too few means under four, since a curve with three unknowns can pass through almost any three readings.
- "Its order in time" is the order of one mushroom's readings. Readings of different mushrooms do pass each other on the aligned chart, though each keeps its recorded time.
- Aligning shifts a clock and never stretches it, so a slow mushroom still looks slow. The shared curve has the median pace.
- A mushroom with no curve has no age. When the rest are aligned, its dots wait on a shelf below the chart.
- Growth before the first reading is a translucent guess too.
- Names that differ only in case, or in the spaces round them, are the same name.
- The curve is a logistic, fitted by least squares, and levels off at no more than 2.5 times the widest reading. Its fastest moment may be up to two days before the first reading, a limit that's held to between half and four times the readings' span, or half of that span after the last. The table says "maybe" of a full width until the curve is at nine tenths of it by the last reading, and of a fastest moment that's outside the readings.
- A width is from 0.1 to 1000 mm. A time is kept to the minute, and can't be in the future or before 2000. A mushroom has at most one reading a minute, and goes, with any pick and no question, when its only reading is erased.
- A time is shown with its year, unless that's the year in which the page was opened. The chart's axis never has one.
- When the clocks change, a local time that they skip moves forward, and one that they repeat is taken the first time, in the form and in an import alike.
- An import takes a comma or a point as the decimal mark, so it refuses the widths "1,000" and "1.000", which could be read two ways. So could the weights from "1,000" to "5,000", such as "2,500", and it refuses those too.
- In an import, a pick with no weight differs from the same time with one.
- For a clash, the line that's named is the first that clashes with the patch or the lines above it. A row that can't be read is named ahead of any clash. A file that isn't UTF-8 is refused as a whole, with no line.
- The calendar reaches the minute after the latest pick that's shown, and the playhead rests there if that's later than every reading. So a pick that's entered long after its flush stretches that flush's chart, until its time is corrected.
- A diamond outside its cap's readings is a guess, so it's translucent, inside a thin solid outline that shows its color. Dots lie over diamonds, and diamonds in one place cover each other, with the chosen cap's drawn larger. They can't be clicked. They fade out with the calendar's axes, in the first half of the slide.
- The time-lapse has the chart's calendar, so it too runs as far as the last diamond. A diamond above every cap makes the chart's scale taller, but never shrinks the caps in the time-lapse.
- A young cap's readings count toward the flushes, as any do. So one that begins a flush, or joins two, changes which caps are shown, and the page then shows the curve that those share.
- Captions are left out of a crowded picture. A stump's is the last to go.
- Undo and Redo show the flush of a mushroom whose readings they change. A pick doesn't change which flush is shown.
- A tab that opened on the latest flush follows a new one that another tab begins. Otherwise, the flush that's shown stays as others come and go. If it splits, its later part is shown, unless that came of changing a mushroom's readings, and if it goes, the latest is. All stays until a flush is asked for, a file is imported or a patch is opened.

## The code

In site/src, rules/ has plain values and functions, drawing/ paints them, state/ has the vars, and views/ has the markup.

The page uses Stet's look, data_table, undo, uploads, icons, combobox, tabs, dialog, toasts, tooltips and shortcuts. It leaves out these:

- zoomable, because dragging on the chart moves the playhead, and the whole patch always fits.
- panes, because the page scrolls as one, and stacks on a phone.
- tabs for the flushes, because there can be any number, and a plain select fits a phone.
- relative_time, because To pick gives a time by the clock.
- menus, because the six tools fit in one row.
- tooltips for the chart's dots, which aren't elements, and so have a small label of their own.
