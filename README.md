# Tied Before It's Woven

A page for designing a warp ikat, which gives you the plan for tying and dyeing its threads. It's
written in Stet, whose pages are experimental, and it has only been tried in Chromium.

    stet run --watch       # serves it, and prints its address
    stet test              # needs Node 22.15 or later, and Chromium
    stet test --scripts    # also runs those in test/, which need Python 3.10 or later
    stet prove

## Using it

1. Pick a cloth from **Start from**, or change the one that's open.
2. Under **Motifs**, give each stripe a motif and its colors, or draw your own. Put the **Dye baths**
   in order, and choose the **Mirror & size**, which also has the folding, take-up, fringe, loom
   waste and yarn. The slider under the cloth sets how far threads slip.
3. Go through the **binding chart** a bath at a time. It shows every bundle from tip to tip as it
   comes out of that bath, between its letter and its count of threads. On narrow lanes, names of
   two letters take turns in two rows. Point at a tie for its measurements, and to see its threads
   in the cloth. In a window from 320 pixels wide, all of that line shows and the chart stays still.
4. **Wind the warp**, and then tie and dye it from the lists below that, or **Print the plan**. On
   paper, a chart of more than 41 bundles comes in parts.

One design is kept in your browser, even through a crash, and **Copy link** shares it. Ctrl+Z undoes
a change, but Undo ends at a reload or at another tab's change. The page asks before a preset or a
link replaces your own design, and says so if the saved one can't be read. Following a link declines
any question that's open, and the link is then opened or asked about as usual.

Scrolling never changes the design, even if the swipe starts on a slider. A finger sets a slider by
dragging sideways, or by a tap while the page is still. A drag that's interrupted is taken back.

In a light or a dark contrast theme, the colors keep their shades and the chart keeps its pale
paper. What's chosen has the theme's highlight, or a ring.

Mirroring around the last stripe reflects that stripe's left half and drops its right, which keeps
the cloth symmetric. If the stripe is lopsided, the page warns you.

You can draw with a pointer, or with the arrow keys, Space and Shift. A drawing isn't saved until
you use it, so the page asks before it's discarded or left, but a crash would lose it. Picking
a motif replaces a stripe's drawing with no question, as a change that you can undo.

A drawing never goes onto a stripe that you didn't choose. If its stripe has gone or changed in any
way since you pressed **Draw**, as it can by a link or in another tab, the page says so and asks
"Put this drawing on another stripe?" It asks again if the stripe on offer changes before you
answer. A stripe that has only moved, or has been put back just as it was, needs no question.

## Measuring, winding and weighing

A design has five settings for its warp, all whole numbers: take-up (0 to 30%), fringe (0 to 30 cm
at each end), loom waste at the top and at the bottom (0 to 100 cm each), and yarn (100 to 3,000 m
per 100 g). A save or a link from before these gets zeros and 700, and one with a value out of range
is refused. The yarn can be typed too, since its slider is too fine for a finger.

- **Length** is the woven cloth's, without fringe. At 15% take-up, 100 cm of cloth needs 115 cm of
  yarn. Fringe and waste get no take-up.
- **Every measurement** is on the yarn, from a mark at the top of the fringe. A place is stretched
  from the cloth's top and rounded to the nearest millimeter, halves up, and the fringe is added.
  Only a fold isn't rounded.
- **The fringe** carries on each thread's end color, so a tie that reaches an end of the cloth runs
  on to that fringe's tip, as one tie.
- **The cut length** is the cloth's exact stretched length, and at each end the larger of its waste
  and the fringe, rounded up to a whole centimeter. With no take-up and no waste, the page warns
  that nothing is allowed for the loom.
- **Each bath** that's needed gives two dry weights: the bundles that go in, at their cut length,
  and how much of that is under no tie, by the listed measurements. Waste is bare.
- **Meters and grams** are rounded up, each from its own exact sum, so the bundles' meters can add
  up to more than the warp's.
- **The chart** is to the yarn's scale, and the picture to the cloth's. They keep the pattern level,
  so with take-up the same fringe looks a little shorter on the chart. Where there's a fringe, two
  lines mark the cloth's ends. The ruler numbers the tips, and as room allows, the cloth's ends and
  every 10 or 20 cm. The chart always keeps its full height, so a cloth that's too wide for its
  frame is drawn shorter than the chart, and there the two aren't level.

## Folding

While the bottom half reflects the top, **Fold the bundles to tie them** has each tie wrap both
halves at once. With that mirror off, the switch can't be used and has no effect, but keeps its
setting. It's saved, shared and undone with the design, and is off in the presets and in old saves
and links.

- **The fold** is at the cloth's exact middle. It's written in full wherever it's given, with no
  trailing zeros, as in 78, 89.55 or 132.645. On a cloth of odd length, it's halfway through a
  centimeter. With more waste at one end, it isn't the middle of the cut thread, so the advice says
  to measure it, since the cut ends may not meet.
- **The lists** have only the ties from the mark down to the fold, and one that reaches the fold
  ends exactly there. The weights go by those figures, and count both layers under a tie as covered.
- **Every count of ties** counts each wrapping once. So do the search for an order of baths and,
  where a dye has several baths, each bundle's choice of them. Folding can change either answer.
- **The chart** shows each bundle unfolded, with a line at the fold. Pointing at a tie on either
  side of that line gives its range in the list.

## The rules that it keeps

These rules are proved for every design, folded or not, though no proof rules out the page stopping
with an error. *Words in italics say what's only tested.*

The proofs are about the calculations. *Handing your design to them, and turning their answers into
the words, numbers and pictures that you see, are only tested.* That includes writing each measured
range into the lists, from the top down and in centimeters, and lettering the bundles.

**Threads and bundles**

- The warp has its stripes' threads in order, each at full length. *Reading a motif's cells, and
  which row falls on which centimeter, are only tested.*
- Mirroring keeps the left or the top half, and reflects it. From side to side, it doubles the count
  of threads, but counts a middle stripe once. So a lopsided middle stripe loses its right half.
  *The warning about that is only tested.*
- Every thread belongs to exactly one bundle.
- Threads share a bundle only if their planned colors match all along. No bundle is empty, and no
  two are alike.
- The order on the loom takes each thread once, from its own bundle, and uses up every bundle.

**Colors and ties**

- A color is flagged just when the warp has it and the baths lack part of its recipe. No way of
  tying could make such a color.
- Tied, dyed and laid on the loom as planned, every centimeter of every thread has its planned
  color, unless that's flagged. A flagged one gets as much of its recipe as the baths have, and
  nothing else, which is the color that the notice names.
- Every tie is within its bundle, none lies on top of another, and all are off by the end.
- Each step has a row for every bundle, with just the ties to put on and take off then, and whether
  to dip it. Someone who follows the rows has the right ties on in each bath, and is never told to
  untie bare yarn.

**Fewest ties**

The plan leaves a tie on for as long as its yarn must stay covered. "Fewest" is for that way of
tying. Wrapping neighboring ties as one, and redoing them between baths, can take fewer. *That
neighbors which go on and come off together are listed as one tie is only tested.*

- Where a dye has several baths, a color takes the same ones all along a bundle, and no other such
  choice gives that bundle fewer ties. Bundles may choose differently from each other. *That it then
  prefers fewer dips, and then earlier ones, is only tested. So is that adding a bath never adds a
  tie when no color is flagged.*
- The search for an order of baths keeps the same baths, and no other order of them has fewer ties.
  It leaves the present order unless another is better.

**Measuring and weighing**

- Every change of color is measured to within half a millimeter of its exact place on the yarn,
  take-up included, and on both layers of a folded bundle. Each fringe has its thread's end color.
  With no take-up and no fringe, the measurements are the cloth's own centimeters.
- The fold is at the cloth's exact middle. A tie that reaches it ends just there, and none goes past
  it. The bottom tip comes exactly to the mark. All this takes the turn to use no yarn. *That the
  sheet writes the fold in full, with no trailing zeros, is only tested.*
- The cut length and the mark are as given above. Both tips are on the yarn, and the loom has at
  least its waste at each end. *The warning that nothing is allowed for the loom is only tested.*
- Each bundle's meters, the warp's meters and grams, and each bath's two weights are their exact
  sums, rounded up. The bare weight is of all the yarn that no tie covers in that bath, on either
  layer, and is never more than goes in. A bath has no weights just when no bundle goes into it.

**What a setting leaves alone**

- Slippage changes neither the plan, nor what the chart holds, nor any length or weight.
- Take-up, fringe, loom waste and yarn change no bundle, dip or count of ties.
- Folding changes neither the bundles nor the order on the loom, and never adds a tie to any bundle.
  With the ends not mirrored, the switch changes neither the plan nor how it's measured.

**The pictures**

- The cloth is painted from an image of its threads. In that image, each thread has its own bundle's
  colors, moved by its own slip and darkened by at most a sixteenth, and its fringes carry on its
  end colors. No thread slips further than was allowed. *Each color's shade, the blending within
  3 mm of another color, and that threads do slip, both up and down, are only tested.*
- A lane of the chart holds its own bundle's letter, count of threads and colors so far. It has
  every tie to make, leave or undo, on both sides of any fold, and marks just the flagged
  centimeters. *Placing those on the chart and level with the cloth, the ruler, the fold's line, and
  what pointing says are only tested.*

## What's tested

Page tests read back what the page shows:

- **The chart,** for ties, colors, fading and flags, on every lane at every step. They read each
  centimeter of a small design, every third of the first design, and a few down each lane of one
  with 104 bundles. With take-up and a fringe, they read every second one of a small design, from
  tip to tip, both flat and folded. On two designs, pixels down every lane must stay just the same
  as the slippage changes.
- **Its lettering,** on the first design: each lane's letter and count of threads, and every tenth
  centimeter on the ruler. Every character is read by its shape, as DejaVu Sans or Liberation Sans
  draws it. The space between names is measured there too, and for a few of 104, on screen and on
  paper. Some of the ruler's numbers are read on two fringed charts, one of them the longest.
- **The cloth,** for its colors from edge to edge on two designs, for the slip of each of forty
  threads, to a millimeter, and for the length and colors of a fringe.
- **The lists,** for every row at every step of three designs, and a lopsided cloth's whole order on
  the loom. On a phone, for their length, and that every range is in view with no sideways
  scrolling.
- **The winding and the weights,** for every figure of a fringed design, on screen and on paper.
- **Folding,** for the switch, the fold's place, line and advice, the counts of ties, a bundle's
  row, the weights, and pointing on each side of the fold.
- **The printout,** for its notice of flagged colors, its cloth, charts and lists, the step that
  each of those names, and the order on the loom. No test sees how it falls on sheets of paper.
- **The line under the chart,** for showing whole and moving nothing, in fifteen widths of window.
- **Scrolling,** by five kinds of swipe from every slider, and by the wheel and a second finger from
  one. The touch screen is emulated, and no real phone has been tried.
- **High contrast,** by a script that reads the screen in Chromium's emulated light and dark themes,
  for the text, swatches, keys and choices of each panel, and the first chart's lettering.

These are only tested too: the totals and summaries, the notice's advice on baths, drawing a motif
and which stripe it goes onto, undo, saving, links, and asking before work is lost. Tests dye and
weigh generated threads a millimeter at a time, or a twentieth of one if they're folded, by reading
nothing but the sheet's words. Another compares the search with every order of generated baths.
Others compare generated bundles with every choice of their baths, and pin the presets' lists. That
half-dyed yarn always has a color in the table is tested for each recipe, and checked at run time. A
script kills the browser after a change, and starts it again with a link.

## What it assumes

- A color is a recipe of dips: green is weld and indigo, and navy is indigo twice. The order of the
  baths changes the ties and not the colors. Real dyes vary, so dye a sample first.
- Where a color is flagged, the yarn takes as much of its recipe as the baths have. The cloth is
  drawn by following the ties, so it shows that, and not the color that was planned.
- A bundle that needs none of a bath stays out of it, rather than being wrapped from end to end. A
  bath that no bundle goes into is marked "not needed".
- A drawing with a character that isn't one of its four parts is refused, in a link or a saved
  design, and so is a link that's cut short. A link has no checksum, so one with another change may
  open as a slightly different design.
- Colors change on whole centimeters of the woven cloth. A cloth is 40 to 240 cm long, with up to
  eight stripes before mirroring, and up to five baths.
- Five baths are enough. The sixteen colors together need seven, so a cloth that needs six or seven
  stays flagged, and the notice says why once there are five.
- No yarn is allowed for the turn at a fold, though a thick bundle will need a little.
- Yarn beyond the fringe's tips isn't tied, so it takes every bath that its bundle goes into, as the
  tying advice says. The picture instead carries each thread's end color into the gap that a slipped
  thread leaves, and into the short tassels that it draws on a cloth with no fringe.

## The code

In site/src, rules/ has the plain functions and their claims, pictures/ paints the canvases, and
views/ has the markup. The files beside those hold the page's state. saved/ records the layout of a
saved design. In rules/, choices.stet picks each bundle's baths, with courses.stet and borders.stet.
A plan is in centimeters of the woven cloth, and tapes.stet measures those onto the yarn, for the
lists, the chart and the weights alike. A folded plan has ties for just the top layer, and
folds.stet says which yarn lies under that. Places on the yarn are in thousandths of a centimeter,
which is what an exact fold needs. test/ has the scripts, for what a page test can't set up.

The page uses Stet's look, icons, data_table, sortable, zoomable, undo, tabs, menus, dialog, toasts,
tooltips and shortcuts. It leaves out panes, since the cloth and the chart share one grid to keep
their centimeters level, and are parted on a phone. The chart scrolls sideways instead of being in a
zoomable, so that its full length is always in view.
