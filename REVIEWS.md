# Reviews

## 2027-01-08, of bcba006

I tried the built site in Chromium. No score, rank, contribution or verdict was wrong. The four bugs are in the controls and the drawing.

- About 1,200 random changes to links, jumps, the farm and trust, with Undo and Restore. I checked the marks, receipts, notices and closing table against the list, and the list against exact fractions wherever there were jumps.
- 690 steps at 0% jumps, rewired in mid-run, against a separate model. In 120 of them the shares oscillated.
- The largest web (132 links, 50 farm pages, all trusted), and then all 124 Undos back to Saltby.
- Each of the 110 links that can be added to Saltby, to see which arrows could still be clicked.
- Sweeps by mouse, keys and touch, every chapter, sorting the table, reduced motion, and screens from 320 to 1440 pixels wide.

### Bugs, worst first

Each begins on a fresh visit, in the workshop.

1. **Clicking an arrow can cut a different link.** At 1440 × 900, add Tide Table → Coupon Hut, and let it settle. Click exactly on the arrow Tide Table → Gazette, on its line or at its head.
   - Right: Tide Table → Gazette is cut, since the page and README.md say that clicking an arrow cuts it.
   - Seen: "Cut Tide Table → Coupon Hut." No point along the Gazette's arrow cuts it, so only the menus can. Eleven of the 110 links that can be added do this to all, or all but a speck, of one of Saltby's arrows. For example, Bait Shop → Forum takes the clicks on Bait Shop → Coupon Hut, and Forum → Tavern takes those on Gazette → Tavern, which it's drawn on top of.

2. **Letting go of one key splits a sweep that's still held, which gives the wrong marks and an extra Undo.** Make the Cat Blog the farm's owner. Hold → on the farm's slider up to 30, press ← just before letting go of →, and hold ← down to 12.
   - Right: one change, since README.md says that a sweep lasts while the pointer or a key is held down. The Cat Blog shows 78, +55, ▲7, the farm shows 75, +75, and Undo goes back to a size of 0.
   - Seen: the Cat Blog shows 78, −22, ▼1, the farm shows 75, −31, and Undo goes to a size of 29. Tapping Shift during a mouse drag splits a sweep too. So does the same roll of the keys on the chance of a jump: after adding Gazette → Cat Blog, a sweep from 15% to 25% and back should leave the Cat Blog's +68, and makes it +4.

3. **On a small touch screen, the count of clicks is printed over the Map tab.** Go to the workshop on a touch screen of 320 × 568, 320 × 640, 568 × 320 or 640 × 360.
   - Right: both can be read. stage.tests expects that at 568 × 320, though without a touch screen.
   - Seen: "Many clicks later" runs 12 pixels into the tab, and the word "clicks" is jumbled with "Map".

4. **An added link's figure can be hidden behind another page.** At 1440 × 900, add Tide Table → Coupon Hut, and let it settle with the Coupon Hut's score open.
   - Right: its arrow shows 34, as each other arrow into that page shows its contribution.
   - Seen: the figure is behind the Gazette's badge, and can't be read. The list has it right. The figures of Brass Band → Lighthouse, Cat Blog → Museum and Ferry → Lighthouse also land behind a badge.

### For the owner to decide

These follow README.md or the browser, but could mislead a reader.

- **At 0% jumps, a change can be marked with gains that it didn't cause.** Set 0%, cut Tide Table → Gazette and settle, then cut Coupon Hut → Gazette and settle. The Tide Table has 1000, and nothing has moved. Sweep the jumps up to 15% and back to 0% without letting go. That counts as no change, but it lets the crowd out, so the list said Coupon Hut +741 and Tide Table −741 "since the last change".
- **Setting up a farm that has no pages wipes the marks.** Add Gazette → Cat Blog, settle, and choose an owner at a size of 0. No link or figure changes, but every mark goes, and the caption stays.
- **Mending a web that oscillates gives no marks,** though that's one of the essay's main lessons. The caption says why, but the ticket doesn't make this exception.
- **A page that loses everything can be marked as rising.** Set 0%, and cut Tide Table → Gazette. Eleven pages tie for second at 0, so the Cat Blog shows 0, −10, ▲10. That's the ticket's rule for ties.
- **On a phone, a scroll that starts on a slider moves it,** as it does any plain slider in Chromium. One swipe took the jumps from 15% to 70% and replaced the marks, and Undo doesn't take that back.
