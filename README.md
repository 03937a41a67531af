# Importance Flows Through Links

A scrolling essay about ranking pages by their links. You guess the most important of a harbor town's twelve pages, and watch a thousand wanderers settle the question. Then come a dead end, a closed circle, the random jump that mends both, and a link farm.

Scroll to move on, and pick any page to open its score. The buttons under the map pause, step and skip ahead. In the last chapter, drag between pages to add a link and click an arrow to cut one, or use the two menus. Nothing is saved.

It's written in Stet, whose pages are experimental, and has only been tried in Chromium.

    stet run --watch    # serves it, and needs Node 22.15 or later
    stet test           # the page tests need Chromium
    stet prove
    stet release        # writes the site to site/dist

## The rules it keeps

1. The shares always total exactly 1000 points, even with dead ends.
2. A page's listed contributions account for its whole score.
3. If the shares keep oscillating, the essay says so and gives no final ranking.

Where the brief is silent:

- A score is the expected crowd, with luck left out. The dots roll their own dice, and the tick on each bar is their head count.
- Without jumps, a wanderer stays at a dead end. With any chance of a jump, it jumps from there at once, as in PageRank.
- Points are rounded by largest remainder, so equal shares can show a point apart, and unequal ones can show the same. Ranks come from the unrounded shares.
- Shares within a thousandth of a point count as equal, both for ties and for telling settled from oscillating.
- Whether a crowd will oscillate is decided by looking 2^40 clicks ahead, so a slow web isn't mistaken for a cycling one. A crowd that will settle is moved to its final shares once every page is within a point of them.
- A rewired web keeps its crowd. Without jumps, the outcome can depend on where that crowd was.
- The link farm's twelve pages share one row, which counts toward the 1000 but has no rank.

## What's proved

These hold for every web, for calls that return. That the code never panics is only tested.

- Every set of scores totals 1000, and rounding never puts a smaller crowd ahead of a larger one.
- Every score equals the sum of its contributions, and none of those is negative.
- A click neither loses nor invents any of the crowd, and nobody follows a link that isn't there. Looking a link up is only tested.
- A page has a rank only if one more click would move no share by over a thousandth of a point.
- An experiment is called oscillating just when its forecast crowd fails that check. It then has no ranks and no final scores, and keeps its pages in their fixed order.

## What's only tested

- That the chances of following a link or jumping are right, and so the scores and the ranks themselves.
- That every page is among the scores, within a point of its exact share.
- That each contribution is credited to the right source, and is within two points of the exact flow.
- That the forecast, which uses floating point, is where the crowd really ends up, and that every web with jumps settles.
- All that's drawn and said: the list, the receipts, the map, the chart, the table and the oscillation notice.
- The dots, scrolling, guessing, rewiring, Undo, the challenges and the small-screen layouts.

## The code, in site/src

| Part | Files |
|-|-|
| Rules, with no vars or views | rounding, web, crowd, forecast, scores, experiment |
| Other plain logic | saltby, chapters, challenges, swarm, flight, geometry, wording, portraits |
| State and input | essay, scrolling, wiring |
| The prose | opening, traps, farm, workshop, closing, jump_slider |
| The stage | stage, map, arrows, dots, directory, scoreboard, receipt, timeline, playback |

It uses Stet's look, icons, tabs, tooltips, data_table and undo. It leaves these:

- **data_table, for the scoreboard.** That's a list of rows that open, and sorting it would offer a ranking while one is withheld. The closing table does use it.
- **tree_view, for the receipts.** They're one level of figures to read, with nothing in them to select.
- **toasts.** Quick edits would stack them over the stage, so one line beside Undo reports the last change.
- **zoomable and panes.** The whole map always fits, and dragging on it draws links.
