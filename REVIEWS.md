# Reviews

## January 8, 2027, of commit 6bf0647

I drove the built page in Chromium, at desktop and phone sizes, and found three bugs. Each needs a second tab. I saw nothing break SPEC.md's three rules.

I tried: odd widths and weights in English and German; 35 odd CSV files and times; 22 awkward names through an export and back; the same file twice; a double click on Erase; a mistyped year and its Undo; full storage with Undo and Export; a save cut short; paging across flushes; and dialogs left open while another tab saves. A copy of the fit, on 12,000 noisy caps, never missed a grid search's best by more than about 0.3 mm² in all. Importing 500 caps of 8 readings took about 2 s, and 2,000 of 6 took 17 s.

### Bugs

1. **A Pick dialog that was left open wipes a pick made in another tab.**
   - Input: import `Eve,2027-01-05 08:00,60`, and open two tabs. In the first, choose Eve and press Pick. In the second, pick her at Jan 5, 9:00 AM with 55 g. In the first, press Save with both fields blank.
   - Right: the 55 g and its time are kept, unless the grower has seen them and replaces them. She asked to pick a standing cap. An import refuses a second, different pick, and Remove refuses a mushroom that has changed.
   - Seen: the heading turns to "Correct the pick of Eve", but the fields stay blank. Save says "Picked Eve on Jan 8, 11:19 AM, not weighed", and Yield goes from 55 g to no total in both tabs. Only the first tab's Undo brings it back, until a reload. Likewise, a stale "Correct the pick" that changes just the time wipes a weight that the other tab has added.
2. **A pick or a rename that was begun on the sample is saved to a real mushroom.**
   - Input: on a first visit, choose the sample's Juniper, press Pick, and type 99 g and Jan 7, 9:00 AM. In a second tab, start My patch with a mushroom named Juniper, 5 mm on Jan 5. Press Save in the first.
   - Right: My patch is untouched. The page had said that changes to the sample "aren't saved", and Remove and Clear refuse once the other patch is open.
   - Seen: the real Juniper is picked, Yield has 99 g after a reload, and her next reading is refused as later than her pick. Rename does the same. It's rare, since the real mushroom has to share the sample one's name and color.
3. **The flush that's shown changes when another tab begins a new one.**
   - Input: open a patch of two flushes in two tabs, and touch nothing in the first, which shows flush 2. In the second, record a new mushroom more than 96 hours after every other reading.
   - Right: the first stays on flush 2. README.md says "The flush that's shown stays as others come and go."
   - Seen: it turns to flush 3, and flush 2's unpicked caps leave To pick. It does stay if flush 2 was chosen by hand. No data is lost.

### For the owner to decide

These follow the rules as they're written, but could hurt a grower. Ann, Bo, Cy and Di are TICKET.md's, and a reading is an hour and a width in mm.

1. **A tiny cap can be called ready, with no "maybe".** Readings of 0: 2, 4: 4, 7: 4 and 10: 5 give a sure full width of 5 mm, and a sure ready time at hour 4:38. They're each within about 1 mm of a cap that's nearly three days from ready. It also counts as caught opening, so beside Ann it cuts the typical opening from 40 h to 26 h, and young caps go by that. README.md's limits don't say that such a time is shown as sure.
2. **A cap that was found full grown leaves To pick unpicked.** Beside Ann and Bo, 500: 75, 510: 78 and 520: 80 is "ready". A fourth reading of 80 makes it "hasn't grown", and the list says "Nothing for now". Case 5 asks this for a stalled cap, but here it drops the ripest one.
3. **A young cap can change the shared curve that's on the page.** Take Ann and Bo, with Cy and Di 300 hours earlier than in the ticket. The page says 80 h. One reading of a new cap at hour 110 joins the flushes, and it says 60 h. README.md allows that, but the ticket's "must hold" has no exception.
4. **A new flush hides caps that are still to pick.** With Ann and Bo ready and unpicked, record a new cap at hour 137. To pick then has only that one, with no word of the other two.
5. **An import drops a column that it doesn't know, and doesn't say so.** With `picked,weight` in place of `picked,weight_g`, it reports "1 new pick" and keeps no weight. By README.md's rule, the mended file is then refused as a different pick.
