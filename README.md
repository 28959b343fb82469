# Tied Before It's Woven

A page for designing a warp ikat, which gives you the plan for tying and dyeing its threads. It's
written in Stet, whose pages are experimental, and it has only been tried in Chromium.

    stet run --watch    # serves it, and prints its address
    stet test           # needs Node 22.15 or later, and Chromium
    stet prove

## Using it

1. Pick a cloth from **Start from**, or change the one that's open.
2. Under **Motifs**, give each stripe a motif and its colors, or draw your own. Put the **Dye baths**
   in order, and choose the **Mirror & size**. The slider under the cloth sets how far threads slip.
3. Go through the **binding chart** a bath at a time. It shows every bundle at full length as it
   comes out of that bath. Point at a tie for its measurements, and to see its threads in the cloth.
4. Work from the lists below the chart, or **Print the plan**.

The design is kept in your browser, and **Copy link** shares it. Ctrl+Z undoes a change.

## The rules that it keeps

These are proved, for calls that return:

- Every thread belongs to exactly one bundle.
- Threads share a bundle only if their planned colors match all along. No bundle is empty, and no
  two are alike.
- A color is flagged just when the warp has it and the baths lack part of its recipe. No way of
  tying could make such a color.
- With the plan's ties and dips, every centimeter whose color isn't flagged gets exactly the dyes of
  its recipe.
- Every tie is within its bundle, none lies on top of another, and all are off by the end.
- Slippage doesn't change the plan, and no thread slips further than was allowed.
- A mirrored warp is symmetric.

These are only tested:

- Turning stripes and motifs into threads, and that mirroring keeps the left or the top half.
- The written measurements and the order on the loom. One test dyes generated threads by reading
  nothing but the sheet's words.
- What a flagged color comes out as, and the search for the order of baths with the fewest ties.
- What the page shows, including that slippage changes the cloth and not the chart. Page tests read
  back the figures, the lists and chosen pixels. The lettering on the chart was only checked by eye.
- Drawing, undo, saving, links and printing.

## What it assumes

- A color is a recipe of dips: green is weld and indigo, and navy is indigo twice. The order of the
  baths changes the ties and not the colors. Real dyes vary, so dye a sample first.
- Where a color is flagged, the yarn takes as much of its recipe as the baths have. The cloth is
  drawn by following the ties, so it shows that, and not the color that was planned.
- A bundle that needs none of a bath stays out of it, rather than being wrapped from end to end.
- Mirroring around the last stripe reflects that stripe's left half, so a lopsided motif there
  becomes symmetric.
- Ties begin and end on whole centimeters. A cloth is 40 to 240 cm long, with up to eight stripes
  before mirroring, and up to five baths. Its length allows nothing for loom waste or take-up.

## The code

In site/src, rules/ has the plain functions and their claims, pictures/ paints the canvases, and
views/ has the markup. The files beside those hold the page's state. saved/ records the layout of a
saved design.

The page uses Stet's look, icons, data_table, sortable, zoomable, undo, tabs, menus, dialog, toasts,
tooltips and shortcuts. It leaves out panes, since the cloth and the chart share one grid to keep
their centimeters level, and are parted on a phone. The chart scrolls sideways instead of being in a
zoomable, so that its full length is always in view.
