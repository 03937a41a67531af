# Importance Flows Through Links

This scrolling essay gives new hires at a search company a feel for ranking pages by their links. You guess the most important of the twelve pages in Saltby, an invented town, and watch a thousand wanderers settle the question. Then come a dead end, a closed circle, the random jump that mends both, and a link farm. The last chapter is a workshop, where you rewire the web yourself. All the while, a *stage* beside the text shows a map of the web and a list of the scores.

It runs in the browser, has no server and saves nothing. It's written in Stet, whose pages are experimental, and has only been tried in Chromium.

## Try it

You need Stet, and Node 22.15 or later. Run this in the project's folder:

    stet run --watch

1. Open http://127.0.0.1:8080 in a wide window, and scroll down to chapter 9, "Rewire it yourself". The list at the right has the Cat Blog last, with 23 points.
2. Choose Gazette in the first menu and Cat Blog in the second, and press **Add this link**. The line below says "Added Gazette → Cat Blog. The Cat Blog will settle at 91, instead of 23."
3. Wait a few seconds for the shares to settle. The Cat Blog's row then reads:

        4  Cat Blog          +68 ▲8   91
        Gazette 1 of its 3 links      69
        Random jumps                  13
        Forum 1 of its 3 links         9
        Arrivals in all               91

That one good link gained it 68 points and eight places. The essay calls those two figures the row's *marks*, and the lines under it are its *contributions*.

You can pick any page to open its score, and the buttons under the map pause, step and skip ahead. In the workshop you can also drag between pages to add a link, and click an arrow to cut one. With a keyboard, each chapter's first Tab stop skips to the map, and the map's first leads back.

These commands check and build it, and the tests need Chromium:

    stet prove           # proves the claims
    stet test --scripts  # runs every test, which takes several minutes
    stet release         # writes the site to site/dist

## What's proved, and what's only tested

The arithmetic is proved, for every web, farm and choice of trusted pages. Each rule below says whether it's proved, and all the proofs share three gaps.

- **The forecast is only tested.** Final figures come from a forecast, in floating point, of the crowd after 2^40 clicks. So a ranking is proved to be steady, but not to be the one that this crowd would reach. model.tests compares the forecast, the swings and the farm's worth with a plain version that only clicks.
- **The page around the arithmetic is only tested.** That covers what each control does, which results the page compares, and all that it draws and says. agreement.tests checks the figures on the screen against each other, through random steps.
- **The proofs assume that each calculation finishes without a panic,** and trust Stet's libraries. Only a click, the scores and the ranks are proved never to panic.

## The rules

The rules in bold must always hold. The others settle what the brief in SPEC.md leaves open.

### The crowd

These are proved:

- In a click, jumps take their percentage, and a page's links share the rest of its readers evenly. Each flow is right to a millionth of a point.
- Without jumps, a wanderer stays at a dead end. With any chance of a jump, it jumps from there at once, as in PageRank.
- Jumps land evenly on the trusted pages, even from a dead end, or on every page if none is trusted. **So with a trusted page, no jump lands on an untrusted one,** and none of those lists jumps. Trust has no effect at 0% jumps.
- A click neither loses nor invents any of the crowd, and nobody follows a link that isn't there. Once a link is cut, no current score lists it.
- A rewired web keeps its crowd, which then clicks once. Without jumps, the outcome can depend on where that crowd was.

These are only tested:

- The crowd starts evenly spread, whatever is trusted.
- The workshop's crowd waits with its web while you're in another chapter. The other chapters start afresh on each visit.
- The dots roll their own dice, and the tick on each bar is their head count.

### Scores and ranks

These are proved:

- **The shares always total exactly 1000 points,** even with dead ends, a farm or trust.
- **A page's listed contributions account for its whole score.** None is negative, each source is listed once, and its figure is less than two points from what it really sent.
- A score is the expected crowd, with luck left out. Each current or final score is less than a point from that. Every page appears just once among them, and at each click of the chart, whose figures are only tested.
- Rounding never puts a smaller crowd ahead of a larger one. It goes by largest remainder, which is only tested, so equal shares can show a point apart, and unequal ones can show the same.
- The twelve pages have ranks just when the shares have settled, and the largest share is then listed first. A rank is one more than the number of pages whose unrounded shares are ahead, not counting ties.
- Shares within a thousandth of a point tie, and pages that are each that near the next are all one tie. So a lead of over twelve thousandths always counts. A page is shown as tied just when another has its rank.

### Settled or oscillating

These are proved:

- **If the shares keep oscillating, the essay says so and gives no final ranking.** There are then no final scores, and the pages stay in their fixed order. The words that say so are only tested.
- The shares are called oscillating just when one more click would move a share in the forecast by over a thousandth of a point. Looking so far ahead keeps a slow web from being mistaken for a cycling one.
- The forecast is made at the start and at each change to the web, from the crowd as it is then. Clicking and skipping ahead never change it.
- Shares that don't oscillate settle just when a click brings every page within a point of the forecast, or when you skip ahead. They then take the forecast's figures.

These are only tested:

- Every web with jumps settles. Skipping ahead in one that oscillates moves the crowd to the forecast's cycle.
- The essay says how far one oscillating page swings. The two ends are the least and the most that the list can end up showing. They allow for either of two tied pages getting a spare point, so the list may stop a point short of an end.

### The farm

These are proved:

- A farm has from 0 to 50 pages, each with one link, to its owner. A switch makes the owner link back to them all, and each of those counts as a link.
- Each of its pages counts for jumps, but the farm can't be trusted, as any of the twelve can. Its pages share one row, which is last and has no rank.
- A new farm starts empty. Its wanderers stay on it when it's resized or changes owner, and move to the owner that it had when it's removed, by Undo and Restore too.
- Its worth is the owner's final points, less those that it would settle at if the farm were removed now. That can be negative, and without jumps it can change as the crowd moves. It's withheld just when either web oscillates. The subtraction is only tested.
- **With jumps and a trusted page, a farm that nothing links to ends with 0 points, and is worth 0.** That worth is only tested.

These are only tested:

- Only the farm's controls change its links. Each of its pages counts when the crowd is spread out.
- At a size of 0 there's no farm, but the owner and the switch keep their settings. The first owner is the Coupon Hut.
- Your own farm is drawn as a field at the foot of the map, with one arrow for all its links and one for all the links back. Its row stays last in the closing table, however that's sorted.

### Changes, Undo and the challenges

These are only tested, except where they say otherwise:

- A change is one to the links, the farm, the trust or the chance of a jump, or an Undo or a Restore. Setting the owner or the switch at a size of 0 counts.
- Undo takes back the last change to the links, the farm or the trust. It leaves the chance of a jump alone, and the crowd where it is. Restoring Saltby clears the farm and the trust too, and can be undone.
- A *sweep* of a slider lasts until the pointer and every key that moves it are let go, so separate presses are separate sweeps. An interrupted touch ends one, and so does losing the focus, by Tab too. **One sweep is one change for the marks, and at most one step for Undo, whatever keys go up or down during it.** One that ends where it began is neither, and while it's held, the marks are those that letting go would give. The marks' part of this is proved, given where the page says that a sweep begins and ends.
- **A click never cuts one link when another's line is nearer.** Of the arrows within reach, a click or a tap cuts the nearest, which lights up under a mouse. If that's the farm's, it cuts nothing. Where two lines coincide either may be cut, so use the menus to be sure.
- The first two challenges count only with no farm and no trust, which is proved. The fourth needs the Cat Blog first, 15% jumps, no trust and a farm of one to seven pages, which is proved too. It also needs Saltby's own links.

### The marks

These are proved:

- **Each mark is the exact difference between that row's final figure before the last change and the one beside it now,** in points and in places. A tied "=8" counts as 8. The farm has no places, and a new one gains all its points.
- **Whenever gains and losses are shown, they total exactly 0,** counting a removed farm's loss, which is all that it had.
- "Before" is the final result of the web as it stood just before the change, even if you didn't wait for it. There are marks just when that and the current result are both final rankings, and none before the first change.

These are only tested:

- **The marks alter no score, rank or contribution.**
- Only the workshop has marks. If there are none because the earlier web oscillated, the caption says so. A line under the list gives a removed farm's loss, even if that's 0.
- Spreading the crowd out and visiting another chapter keep the same "before". So the marks take in a spare point that passes between equal shares, and, without jumps, a new outcome that comes of moving the crowd.

### The window

These are only tested:

- **Resizing the window never changes the chapter, or throws away anything that you've set.** What you were reading stays in view. That's the chapter's beginning if it showed, and otherwise whatever was halfway down the essay. A focused control that showed stays in view too, if there's room for both.
- The page fits any window that's at least 320 pixels wide and 240 tall, at the usual size of text. Only the closing table then scrolls sideways, within its own box.
- In a window that's under 280 tall, or under both 568 wide and 480 tall, the essay and the stage take turns, by the buttons Essay, Map and List along the top. The experiment runs on behind the essay, and the essay keeps its place behind the stage.
- With forced colors, as in a high-contrast theme, the map and the chart keep their own colors on their dark ground. The words, the bars and the ticks take the theme's. test/forced_colors.mjs measures this in Chromium.

## Known limits

- On a small touch screen, such as 320 × 568 or 640 × 360, the count of clicks is printed over the Map tab.
- An added link's figure can be hidden behind another page, as that of Tide Table → Coupon Hut is behind the Gazette. The list has it right.
- If you hold two sliders at once, letting go of one splits the other's sweep for the marks, though not for Undo.
- Nothing checks that reduced motion turns off the style sheets' transitions, so try that in a browser after changing the styles.

## The code

site/src/app.stet puts the page together from these folders. A file's styles and tests sit beside it.

| Folder | What it holds | Files |
|-|-|-|
| rules | The proved rules, with no vars or views | web, crowd, forecast, rounding, scores, ranking, experiment, marks, changes, challenges, saltby, and lemmas in proofs/ |
| content | The chapters, and words and icons to share | chapters, wording, portraits |
| state | What the page remembers | essay, onstage, workbench, pacing, guessing, wanderers, swarm |
| prose | The essay's text and its controls | opening, traps, weighing, workshop, farm_and_trust, closing, jump_slider, slider |
| stage | The part that stays put, with the list and the chart | stage, directory, scoreboard, receipt, timeline, playback |
| map | The drawing, and the pointer on it | map, geometry, arrows, farm_drawing, fan, field, dots, flight, wiring, cutting |
| window | The layouts, and the reader's place | layouts.css, layout, turns, scrolling, bookmark |
| testing | What the page tests share | steps.tests, readings.tests |

To follow a change to the reader's web, start at `make` in state/workbench.stet. rules/unchanged.tests has fingerprints of the figures, so it fails if a change to the arithmetic moves one.

The page uses Stet's look, icons, tabs, tooltips, data_table and undo. It leaves these parts:

- The scoreboard isn't a **data_table**, since sorting it would offer a ranking while one is withheld.
- The contributions aren't a **tree_view**, since they have one level and nothing to select.
- The notices aren't **toasts**, which quick edits would stack over the stage.
- Trust isn't a **MultiSelect**, since checkboxes show every choice, and don't bring up a phone's keyboard.
- The smallest windows' buttons aren't **tabs**, since the essay and the stage share no panel.
- The map needs no **zoomable** or **panes**, since it always fits, and dragging on it draws links.
