# Reviews

## January 8, 2027, of commit 6bf0647

I drove the built page in Chromium, at desktop and phone sizes, and found three bugs. Each needs a second tab. I saw nothing break SPEC.md's three rules.

I tried: odd widths and weights in English and German; 35 odd CSV files and times; 22 awkward names through an export and back; the same file twice; a double click on Erase; a mistyped year and its Undo; full storage with Undo and Export; a save cut short; paging across flushes; and dialogs left open while another tab saves. A copy of the fit, on 12,000 noisy caps, never missed a grid search's best by more than about 0.3 mm² in all. Importing 500 caps of 8 readings took about 2 s, and 2,000 of 6 took 17 s.

### Bugs

1. **A Pick dialog that was left open wipes a pick made in another tab.**
   - Input: import `Eve,2027-01-05 08:00,60`, and open two tabs. In the first, choose Eve and press Pick. In the second, pick her at Jan 5, 9:00 AM with 55 g. In the first, press Save with both fields blank.
   - Right: the 55 g and its time are kept, unless the grower has seen them and replaces them. She asked to pick a standing cap. An import refuses a second, different pick, and Remove refuses a mushroom that has changed.
   - Seen: the heading turns to "Correct the pick of Eve", but the fields stay blank. Save says "Picked Eve on Jan 8, 11:19 AM, not weighed", and Yield goes from 55 g to no total in both tabs. Only the first tab's Undo brings it back, until a reload. Likewise, a stale "Correct the pick" that changes just the time wipes a weight that the other tab has added.
2. **A pick or a rename that was begun on the sample is saved to a real mushroom.**
   - Input: on a first visit, choose the sample's Juniper, press Pick, and type 99 g and Jan 7, 9:00 AM. In a second tab, start My patch with a mushroom named Juniper, 5 mm on Jan 5. Press Save in the first.
   - Right: My patch is untouched. The page had said that changes to the sample "aren't saved", and Remove and Clear refuse once the other patch is open.
   - Seen: the real Juniper is picked, Yield has 99 g after a reload, and her next reading is refused as later than her pick. Rename does the same. It's rare, since the real mushroom has to share the sample one's name and color.
3. **The flush that's shown changes when another tab begins a new one.**
   - Input: open a patch of two flushes in two tabs, and touch nothing in the first, which shows flush 2. In the second, record a new mushroom more than 96 hours after every other reading.
   - Right: the first stays on flush 2. README.md says "The flush that's shown stays as others come and go."
   - Seen: it turns to flush 3, and flush 2's unpicked caps leave To pick. It does stay if flush 2 was chosen by hand. No data is lost.

### For the owner to decide

These follow the rules as they're written, but could hurt a grower. Ann, Bo, Cy and Di are TICKET.md's, and a reading is an hour and a width in mm.

1. **A tiny cap can be called ready, with no "maybe".** Readings of 0: 2, 4: 4, 7: 4 and 10: 5 give a sure full width of 5 mm, and a sure ready time at hour 4:38. They're each within about 1 mm of a cap that's nearly three days from ready. It also counts as caught opening, so beside Ann it cuts the typical opening from 40 h to 26 h, and young caps go by that. README.md's limits don't say that such a time is shown as sure.
2. **A cap that was found full grown leaves To pick unpicked.** Beside Ann and Bo, 500: 75, 510: 78 and 520: 80 is "ready". A fourth reading of 80 makes it "hasn't grown", and the list says "Nothing for now". Case 5 asks this for a stalled cap, but here it drops the ripest one.
3. **A young cap can change the shared curve that's on the page.** Take Ann and Bo, with Cy and Di 300 hours earlier than in the ticket. The page says 80 h. One reading of a new cap at hour 110 joins the flushes, and it says 60 h. README.md allows that, but the ticket's "must hold" has no exception.
4. **A new flush hides caps that are still to pick.** With Ann and Bo ready and unpicked, record a new cap at hour 137. To pick then has only that one, with no word of the other two.
5. **An import drops a column that it doesn't know, and doesn't say so.** With `picked,weight` in place of `picked,weight_g`, it reports "1 new pick" and keeps no weight. By README.md's rule, the mended file is then refused as a different pick.

## January 8, 2027, second review, of commit ba08ccd

I drove the built page in Chromium with real keys and clicks, looking where the first review didn't, and found two more bugs. I saw nothing break SPEC.md's three rules. The code hasn't changed since the first review, so its bugs are still open.

I tried: about 1,000 random changes, imports, Undos and reloads, checking the save, the table, the flush, Yield and the names in To pick against a model after each; killing the browser just after a save; two tabs saving at once; blocked storage; the Back button; several files at once; half-typed times; shortcuts inside fields and dialogs; seven time zones and browser languages; a pick in the hour that the clocks repeat; sorting the tables; and tiny windows. With 500 caps in 25 flushes, a reading took 0.4 s to record, and the time-lapse of All ran at about 6 frames a second. One cap of 7,200 readings loaded in about a second.

### Bugs

1. **An import wipes a reading or a pick that another tab saves while it runs.**
   - Input: record Eve at 60 mm on Jan 5, and open a second tab. There, type Eve and 70 mm. In the first, import 1,000 caps, c0 to c999, each read at 10, 20 and so on to 60 mm, at 08:00 on December 1 to 6, 2026. A second later, press Record in the second tab.
   - Right: Eve has both readings. README.md says that a reading or a pick that the page confirms "is either saved, or said not to be", and that an import keeps every old one.
   - Seen: the second tab says "Recorded 70 mm", and the reading is in the browser's storage. About two seconds later, the first says "Imported 6,000 new readings", and Eve has only the 60 mm, also after a reload. Neither tab warns of it. Undo is disabled in the second tab, and in the first it doesn't bring the reading back. A pick of 55 g is lost in the same way.
   - It's rare, since it takes a second tab and a large file. The import took about 1 s for 500 caps, 3 s for 1,000 and 12 s for 2,000, and lost the reading at each size. Two plain Records lost one too, when they were up to 5 ms apart, but not at 20 ms.
2. **The time-lapse and the chart stay blank after the browser restarts its graphics.**
   - Input: open the page, and restart Chromium's graphics process, as a driver's reset does. I used the DevTools command `Browser.crashGpuProcess`, and didn't see it happen by itself.
   - Right: the pictures come back, since the rest of the page is still running.
   - Seen: ten seconds later, both are empty, with no word of why. Play brings back the caps and the chart, but not the woods behind them. No data is lost.

### For the owner to decide

As above, these follow the written rules, Ann and Bo are TICKET.md's, and a reading is an hour and a width in mm.

1. **Well-measured pins shrink the typical cap, so young caps are ready a day early.** Take Ann, a copy of her, and Gil at 515: 20, who is ready at roughly hour 537:37. Add three pins, each at 500: 1.7, 505: 2.9, 510: 4.8 and 515: 8, which is exactly Ann's curve. Each is fitted at "maybe 20 mm", the limit of 2.5 times its widest, and still counts as caught opening. Gil is then ready at hour 515, at a quarter of Ann's full width. Unlike the first review's pin, this needs no slip of the ruler. Should a full width that's only a "maybe" count toward the typical cap?
2. **A name that's used again in a later flush is taken for the old cap, if that was never marked as picked.** Take Ann and Bo, and a second flush from hour 480. Record a new pin as Ann, at 500: 6. The page just says "Recorded". The two flushes become one in Yield, Ann's full width goes from "maybe 80 mm" to a sure 62 mm, and To pick calls the pin ready since 19 days before. A grower who numbers her caps from 1 in each flush would meet this.
3. **Importing an older export can count a harvest twice.** Pick Ann at 55 g, export, rename her Anna, and import that file. The page reports 4 new readings and 1 new pick. Yield is then 110 g, and the one cap shares a curve with itself.
4. **A clash of widths in an import names no line and no mushroom.** Export Ann and Bo, correct one of Bo's widths, and import that file. All that's said is "Nothing was imported. A mushroom would have two different widths in the same minute." In a season's file, she can't tell which row to mend. If such a file is refused while the sample is open, the page also turns to My patch, and drops a typed width.
5. **A double click on Record looks like a refusal.** The reading is saved and listed, but "Recorded" is replaced by "Give a width from 0.1 to 1000 mm.", so she may enter it again.
