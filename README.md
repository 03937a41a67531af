# Importance Flows Through Links

A scrolling essay about ranking pages by their links. You guess the most important of a harbor town's twelve pages, and watch a thousand wanderers settle the question. Then come a dead end, a closed circle, the random jump that mends both, and a link farm. At the end you build a farm that wins, and beat it by sending jumps to trusted pages.

Scroll to move on, and pick any page to open its score. The buttons under the map pause, step and skip ahead. In the last chapter, drag between pages to add a link and click an arrow to cut one, or use the two menus. The controls for the farm and for trust are below those. Once the shares settle, the list marks who gained by your last change, and who paid. With a keyboard, each chapter's first Tab stop skips to the map, and the map's first leads back. Nothing is saved.

It's written in Stet, whose pages are experimental, and has only been tried in Chromium.

    stet run --watch    # serves it, and needs Node 22.15 or later
    stet test           # the page tests need Chromium
    stet test --scripts # also checks forced colors, in Chromium
    stet prove
    stet release        # writes the site to site/dist

## The rules it keeps

1. The shares always total exactly 1000 points, even with dead ends, and with any farm and any trust.
2. A page's listed contributions account for its whole score.
3. If the shares keep oscillating, the essay says so and gives no final ranking.
4. With jumps above 0% and a trusted page, no jump lands on an untrusted page. So a farm that nothing links to ends with 0 points, and is worth 0.
5. With no farm and no trust, every figure is what it was before the workshop had either.
6. Whenever gains and losses are shown, they total exactly 0, counting a removed farm's.
7. Each mark is the exact difference between that row's final figure before the last change and the one beside it now.
8. The marks alter no score, rank or contribution.
9. Resizing the window never changes the chapter, or throws away anything that the reader has set.
10. A click never cuts one link when another's line is nearer.
11. One sweep of a slider is one change for the marks, and at most one step for Undo, whatever keys go up or down during it.

Where the brief is silent:

- A score is the expected crowd, with luck left out. The dots roll their own dice, and the tick on each bar is their head count.
- Without jumps, a wanderer stays at a dead end. With any chance of a jump, it jumps from there at once, as in PageRank.
- Points are rounded by largest remainder, so equal shares can show a point apart, and unequal ones can show the same. Ranks come from the unrounded shares.
- Shares within a thousandth of a point count as equal, both for ties and for telling settled from oscillating. Pages that are each that near the next are all one tie.
- Whether a crowd will oscillate is decided by looking 2^40 clicks ahead and trying one more, so a slow web isn't mistaken for a cycling one. A crowd that will settle is moved to its final shares once every page is within a point of them.
- The two ends of a swing are the least and the most that the list can end up showing. Where pages tie for a spare point, the swing allows for either getting it, so the list may stop a point short of an end.
- A rewired web keeps its crowd. Without jumps, the outcome can depend on where that crowd was. So the workshop's crowd waits with its web while you're in another chapter. The other chapters start afresh on each visit.

Cutting a link on the map:

- Of the arrows within reach, a click or a tap cuts the one whose line is nearest. That's the one that lights up under a mouse.
- Where two lines coincide, either may be cut. To be sure of which, use the two menus.
- The farm's arrows can't be cut, so a click that's nearest to one of those cuts nothing.

The farm:

- It has from 0 to 50 pages, each with one link, to its owner. A switch makes the owner link back to them all, and each of those counts as a link. Only the farm's controls change its links.
- Its pages share one row, which is last and counts toward the 1000, but has no rank. Each counts as a page for jumps, and for spreading the crowd out.
- A new farm starts empty. Its wanderers stay on it when it's resized or changes owner, and move to its owner when it's removed, by Undo and Restore too. Then the crowd clicks once, as after any rewiring.
- Its worth is the owner's final points, less those that it would settle at if the farm were removed now. That can be negative, and without jumps it can change as the crowd moves. It's withheld if either web would keep oscillating.
- At a size of 0 there's no farm, but the owner and the switch keep their settings. The first owner is the Coupon Hut.
- Your own farm is drawn as a field at the foot of the map, with one arrow for all its links and one for all the links back. Its row stays last in the closing table, however that's sorted.

Trust:

- Any of the twelve pages can be trusted, and the farm can't. If any is, every jump lands evenly on the trusted pages, even from a dead end, and no other page lists jumps.
- Trust has no effect at 0% jumps, and doesn't change how the crowd is spread out.

Undo and the challenges:

- Undo takes back the last change to the links, the farm or the trust. It leaves the chance of a jump alone, and the crowd where it is. Restoring Saltby clears the farm and the trust too, and can be undone.
- One sweep of the farm's slider is one step for Undo, unless it ends where it began.
- A sweep of either slider lasts until the pointer and every key that moves the slider are let go, so separate presses are separate sweeps. Other keys neither end one nor keep it going. An interrupted touch ends one, and so does losing the focus, by Tab too.
- The first two challenges count only with no farm and no trust. The fourth needs 15% jumps, Saltby's own links, no trust and a farm of at most seven pages.

The marks:

- When the workshop's list gives its final ranking, each row is marked with the points that it gained or lost by the last change, and the places that it moved. A tied "=8" counts as 8. There are no marks before the first change, or in any other chapter.
- "Before" is the final result of the web as it stood just before the change, even if the reader didn't wait for it. If that web kept oscillating, it had no final result. Then there are no marks, and the caption says why.
- A change is one to the links, the farm, the trust or the chance of a jump, or an Undo or a Restore. Setting the owner or the switch at a size of 0 counts, as it does for Undo.
- One sweep of either slider is one change, and one that ends where it began is none. While a slider is held, the marks are those that letting go would give.
- Spreading the crowd out and visiting another chapter keep the same "before". The marks always follow the figures beside them. So they take in a spare point that passes between equal shares, and, without jumps, a new outcome that comes of moving the crowd.
- The farm has no places, and a new one gains all its points. If the change removed it, a line under the list gives its loss, even if that's 0.

The window:

- After resizing or turning, the part that was being read is still in view. That's the chapter's beginning if it showed, and otherwise whatever was halfway down the essay. A control that has the focus and showed stays in view too, if there's room for both.
- The page fits any window that's at least 320 pixels wide and 240 tall, at the usual size of text. The essay, its controls, the map and the list then need no scrolling sideways. Only the closing table does, within its own box.
- A window that's under 280 tall, or under both 568 wide and 480 tall, is too small to share. There the essay and the stage take turns, by the buttons Essay, Map and List along the top. The experiment runs on behind the essay, and the essay keeps its place behind the stage.
- With forced colors, as in a high-contrast theme, the map and the chart keep their own colors on their dark ground. The words, the bars and the ticks take the theme's.

## What's proved

These rules are proved of the arithmetic, for every web, with any farm and any trust. They all share three gaps:

- **Final figures come from a forecast** of where the crowd will be after 2^40 clicks. That the forecast is right is only tested, so a ranking is proved to be steady, but not to be the one that this crowd would reach.
- **The page around the arithmetic is only tested.** That includes what each control does, which results the page compares and shows, and all that's drawn, such as the dots.
- **The proofs assume that each calculation finishes without a panic,** and take Stet's own libraries on trust. Moving the crowd by a click, and working out scores and ranks, are proved never to panic.

**A click**

- A page's links share its readers evenly, jumps take their percentage, and dead ends behave as above. Each link to or from a farm page counts as one. Jumps land alike on every page, the farm's included, or on just the trusted pages if there are any. Each flow is right to a millionth of a point.
- A click neither loses nor invents any of the crowd, and nobody follows a link that isn't there. Once a link is cut, no current score lists it.
- If any page is trusted, no other page's current score lists jumps.

**The farm and the challenges**

- Removing the farm moves its crowd to the owner that it had. Otherwise, changing the web moves nobody until the next click.
- With jumps and a trusted page, a farm without links back gets nobody from any click, and has 0 in the final scores. That it's then worth 0 is only tested.
- The two figures behind its worth are the owner's final points with the farm, and if it were removed now. They're withheld just when either web is called oscillating. Taking one from the other is only tested.
- The first two challenges are never met with a farm or with trust. The fourth is only met with 15% jumps, no trust, a farm of one to seven pages and the Cat Blog first. Their other conditions, and that each can be met, are only tested.

**The scores**

- Every set of scores totals 1000, and rounding never puts a smaller crowd ahead of a larger one.
- Every page appears just once in the current scores, in the final ones, and at each click of the chart.
- A page's current score is less than a point from its share of the crowd, and so is its final score from its share in the forecast.
- Every score equals the sum of its contributions, and none of those is negative. Each source is listed once, and its figure is less than two points from what it really sent.

**The ranks**

- A page has a rank only if one more click would move no share by over a thousandth of a point. Once the shares have settled, all twelve have one, and the largest share is listed first. The farm has no rank, and is always last.
- A page's rank is one more than the number of pages ahead of it, not counting those that it ties with. It's never ranked behind a smaller share. Shares within a thousandth of a point tie, and a lead of over twelve thousandths always counts.
- A page is marked as tied just when another has its rank.

**The marks**

- There are marks between two results just when both are final rankings. Each row's mark is the exact difference in its points and in its rank. The farm moves no places, and a new one gains all its points.
- A farm that was removed, and only such a farm, has its loss given apart, which is all that it had. Counting that, the gains and losses total exactly 0.
- There's no "before" until the first change. After a change, it's what skipping ahead would have shown just before that change.
- A sweep is measured from where it began, however far it goes. If it's back where it began, the earlier "before" stands. Letting go alters nothing.
- It's only tested that the page reports each change and sweep at the right moment, and compares the list with that "before".

**Settled or oscillating**

- The shares are called oscillating just when, in the forecast, one more click would still move a share by over a thousandth of a point. There are then no ranks and no final scores, and the pages stay in their fixed order.
- A forecast is made at the start, and at each change to the web, and is given the crowd as it is then. Clicking and skipping ahead never change it.
- Until the shares settle, each click follows the rules above. They settle just when a click brings every page within a point of a forecast that doesn't oscillate, and then they take the forecast's figures.
- Skipping ahead always ends at the forecast's final ranking, unless the shares are called oscillating.

## What's only tested

- That the forecast, which uses floating point, is where the crowd really ends up. So it's only tested that a crowd that's called oscillating really keeps moving, that the swing is right, and that every web with jumps settles. model.tests compares these, and the farm's worth, with a plain version that only clicks and follows each farm page by itself, also on webs without jumps that are rewired in mid-run.
- That a starved farm is worth exactly 0. With trust and jumps the forecast uses a fixed start, so that its rounding is the same with that farm and without it.
- That the figures with no farm and no trust are as before. unchanged.tests has fingerprints of the old ones, for 200 rewirings and for "One against a dozen".
- What counts as a change for the marks, where a sweep ends, and that they're only in the workshop. The marks only read the experiments, and the tests find the same scores, ranks and contributions beside them.
- That skipping ahead in an oscillating web moves the crowd to the forecast's cycle.
- That the crowd starts evenly spread whatever is trusted, that the chart's history has the right figures, and that no other chapter changes the reader's web or its crowd.
- That the rest of the code never panics, including the forecast and the views.
- All that's drawn and said: the list, its marks and their words for a screen reader, the receipts, the map, the chart, the table, the worth and the oscillation notice. agreement.tests checks the list, its marks, the receipt, the map, the table and the notice against each other, through random steps and every change of verdict.
- The dots, with and without reduced motion, scrolling, keeping the reader's place through a resize, the way round by keyboard, guessing, which arrow a click cuts, the controls for links, the farm and trust, Undo, the rest of the challenges and the layouts, in windows down to 320 by 240.
- That what's drawn can be seen with light and dark forced colors. A page test can't turn those on, so test/forced_colors.mjs drives Chromium itself, and measures each kind of drawing's contrast in pictures. To look for yourself, open DevTools' Rendering panel, and emulate `forced-colors: active` with each color scheme.

REVIEWS.md begins with the open bugs that these tests are known to miss.

Nothing checks that reduced motion turns off the style sheets' transitions, since a page test finishes those before it looks. After changing the styles, try that in a browser.

## The code, in site/src

| Part | Files |
|-|-|
| Rules, with no vars or views | rounding, web, crowd, forecast, scores, ranking, experiment, marks, baseline, and lemmas in proofs/ |
| Other plain logic | saltby, chapters, challenges, swarm, flight, geometry, wording, portraits |
| State and input | essay, scrolling, bookmark, wiring, slider |
| The prose | opening, traps, farm, workshop, spam, closing, jump_slider |
| The stage | stage, turns, map, arrows, dots, directory, scoreboard, receipt, timeline, playback |

It uses Stet's look, icons, tabs, tooltips, data_table and undo. It leaves these:

- **data_table, for the scoreboard.** That's a list of rows that open, and sorting it would offer a ranking while one is withheld. The closing table does use it.
- **tree_view, for the receipts.** They're one level of figures to read, with nothing in them to select.
- **toasts.** Quick edits would stack them over the stage, so one line beside Undo reports the last change to a link, and the farm and trust have a line each.
- **combobox's MultiSelect, for trust.** It picks by typing. Twelve checkboxes show every choice at once, and don't bring a phone's keyboard up over the stage.
- **tabs, for the smallest windows' bar.** Tabs share one panel, and those buttons choose between the essay and the stage, which is a panel in no other window. The stage's own Map and List are tabs.
- **zoomable and panes.** The whole map always fits, and dragging on it draws links.
