# Reviews

Of the bugs below, only the first review's third and fourth are still open: the count of clicks over the Map tab, and a figure behind a page.

## 2027-01-08, of bcba006

I tried the built site in Chromium. No score, rank, contribution or verdict was wrong. The four bugs are in the controls and the drawing.

- About 1,200 random changes to links, jumps, the farm and trust, with Undo and Restore. I checked the marks, receipts, notices and closing table against the list, and the list against exact fractions wherever there were jumps.
- 690 steps at 0% jumps, rewired in mid-run, against a separate model. In 120 of them the shares oscillated.
- The largest web (132 links, 50 farm pages, all trusted), and then all 124 Undos back to Saltby.
- Each of the 110 links that can be added to Saltby, to see which arrows could still be clicked.
- Sweeps by mouse, keys and touch, every chapter, sorting the table, reduced motion, and screens from 320 to 1440 pixels wide.

### Bugs, worst first

Each begins on a fresh visit, in the workshop.

1. **Clicking an arrow can cut a different link.** At 1440 × 900, add Tide Table → Coupon Hut, and let it settle. Click exactly on the arrow Tide Table → Gazette, on its line or at its head.
   - Right: Tide Table → Gazette is cut, since the page and README.md say that clicking an arrow cuts it.
   - Seen: "Cut Tide Table → Coupon Hut." No point along the Gazette's arrow cuts it, so only the menus can. Eleven of the 110 links that can be added do this to all, or all but a speck, of one of Saltby's arrows. For example, Bait Shop → Forum takes the clicks on Bait Shop → Coupon Hut, and Forum → Tavern takes those on Gazette → Tavern, which it's drawn on top of.

2. **Letting go of one key splits a sweep that's still held, which gives the wrong marks and an extra Undo.** Make the Cat Blog the farm's owner. Hold → on the farm's slider up to 30, press ← just before letting go of →, and hold ← down to 12.
   - Right: one change, since README.md says that a sweep lasts while the pointer or a key is held down. The Cat Blog shows 78, +55, ▲7, the farm shows 75, +75, and Undo goes back to a size of 0.
   - Seen: the Cat Blog shows 78, −22, ▼1, the farm shows 75, −31, and Undo goes to a size of 29. Tapping Shift during a mouse drag splits a sweep too. So does the same roll of the keys on the chance of a jump: after adding Gazette → Cat Blog, a sweep from 15% to 25% and back should leave the Cat Blog's +68, and makes it +4.

3. **On a small touch screen, the count of clicks is printed over the Map tab.** Go to the workshop on a touch screen of 320 × 568, 320 × 640, 568 × 320 or 640 × 360.
   - Right: both can be read. stage.tests expects that at 568 × 320, though without a touch screen.
   - Seen: "Many clicks later" runs 12 pixels into the tab, and the word "clicks" is jumbled with "Map".

4. **An added link's figure can be hidden behind another page.** At 1440 × 900, add Tide Table → Coupon Hut, and let it settle with the Coupon Hut's score open.
   - Right: its arrow shows 34, as each other arrow into that page shows its contribution.
   - Seen: the figure is behind the Gazette's badge, and can't be read. The list has it right. The figures of Brass Band → Lighthouse, Cat Blog → Museum and Ferry → Lighthouse also land behind a badge.

### For the owner to decide

These follow README.md or the browser, but could mislead a reader.

- **At 0% jumps, a change can be marked with gains that it didn't cause.** Set 0%, cut Tide Table → Gazette and settle, then cut Coupon Hut → Gazette and settle. The Tide Table has 1000, and nothing has moved. Sweep the jumps up to 15% and back to 0% without letting go. That counts as no change, but it lets the crowd out, so the list said Coupon Hut +741 and Tide Table −741 "since the last change".
- **Setting up a farm that has no pages wipes the marks.** Add Gazette → Cat Blog, settle, and choose an owner at a size of 0. No link or figure changes, but every mark goes, and the caption stays.
- **Mending a web that oscillates gives no marks,** though that's one of the essay's main lessons. The caption says why, but the ticket doesn't make this exception.
- **A page that loses everything can be marked as rising.** Set 0%, and cut Tide Table → Gazette. Eleven pages tie for second at 0, so the Cat Blog shows 0, −10, ▲10. That's the ticket's rule for ties.
- **On a phone, a scroll that starts on a slider moves it,** as it does any plain slider in Chromium. One swipe took the jumps from 15% to 70% and replaced the marks, and Undo doesn't take that back.

## 2027-01-08, second review, of f6fb85e

The code is the same as in the review above, so its four bugs are still open. I tried the built site in Chromium, where that review didn't look. Again no score, rank, contribution or verdict was wrong. The three new bugs are in the layout and the drawing.

- The first eight chapters: all twelve guesses, the receipts and the prose's figures in "Open a score", each value of both jump sliders, and all 81 moves from one chapter to another.
- The first two challenges for all 132 single changes to a link, against a separate model, and the fourth for farms of one to eight pages.
- A web built to settle slowly, at 0% jumps, in which each page links to the next and to all those before it, with a farm of 50. Then 3,000 clicks of an oscillating web, in which the total stayed 1000 and the memory stayed level.
- Resizing, turning a phone, windows from 320 × 256 to 2560 × 1300, a large font, dark mode, forced colors and six locales.
- Reloading, Back, serving from a subfolder, double clicks on arrows, drags that miss or are interrupted, two fingers at once, and the focus as the list reorders.

Touch, turning and forced colors were emulated.

### Bugs, worst first

Each begins on a fresh visit.

1. **Resizing the window, or turning a phone, moves the reader to another chapter, and throws away the experiment that they were watching.** In a window of 1440 × 900, go to chapter 7, "The random jump", and set the jumps to 60%. Enlarge the window to 1920 × 1080, and then put it back.
   - Right: the reader stays in chapter 7, at 60%, since they neither scrolled nor chose another chapter.
   - Seen: the essay and the stage change to chapter 6, "A closed circle". Back at the first size, chapter 7 has started afresh, at 15%. Turning a phone from 390 × 844 to 844 × 390 and back does the same, from where that slider is at the foot of the screen.
   - From the top of the workshop, either one lands in "One against a dozen", whose map and list replace the reader's. Their own web is kept.
   - A shorter window moves the reader on. At 1440 × 700, chapter 7 becomes the workshop. Chapter 3, before it has settled, becomes chapter 4, which gives the answer away and closes the guessing.

2. **In a small window that's wider than it's tall, the stage covers the essay and its controls.** Open the page at 360 × 340 or 412 × 400, as in half of a phone's split screen, or at 427 × 240, which is 1280 × 720 zoomed to 300%.
   - Right: the essay can be read and its controls used, as they can on a narrower phone that's upright.
   - Seen: at 360 × 340, about two letters of each line show, and the page can't be scrolled sideways to the rest. The title reads "Ir", "fl", "th", "li". At 412 × 400 the prose has about one word to a line, and over half of the workshop's jump slider and of "Add this link" is under the stage. At 427 × 240 a third of each is.

3. **With light forced colors, as in a high-contrast theme, opening a score all but erases the arrows into that page.** In the workshop, add Gazette → Cat Blog, and let it settle with the Cat Blog's score open.
   - Right: the arrows into the Cat Blog stand out, as they do in the usual colors.
   - Seen: Forum → Cat Blog is near white on white, so the link looks as if it's gone. So are the head of the new arrow, and the Cat Blog's line in the chart. The list also has no bars or ticks, though chapter 3 points the reader to them. Its figures can all be read.

### For the owner to decide

- **Dropping a new link on a page's name can do nothing, and nothing says so.** Drag from the Gazette, and let go in the middle of the words "Cat Blog 23". No link is added, though a drag can begin on those words.
- **Guessing can close before the reader has seen the answer.** Go straight to chapter 5, and skip ahead, so that the Tide Table has all 1000. Chapter 1 then says "You have seen the answer, so guessing is closed", though only the dead end's result was shown.
- **Chapter 4 says that "An = marks a true tie", but near ties get one too.** In chapter 7 at 98% or 99% jumps, the Forum is "=7" with the Museum and the Tide Table. Their shares are equal, and its share is slightly smaller. That follows README.md's thousandth of a point, which the essay never mentions.
