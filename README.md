# Tied Before It's Woven

This web page helps a hobby weaver design an ikat cloth, and gives the plan for making it.

In ikat, the pattern is dyed into the threads before they're woven. It appears when they're laid
side by side, and its edges are feathered because each thread slips a little.

- The **warp** is all the threads that run the length of the cloth. They carry the pattern.
- A **bundle** is a group of warp threads that need the same colors in the same places, so they can
  be dyed together.
- A **tie** is a tight wrapping around part of a bundle, which keeps the dye out.
- A **bath** is one dip in one dye. Baths add up, so yellow weld and blue indigo make green. A color
  that your baths can't make is **flagged**.

## Getting a plan

You need Stet, and Node 22.15 or later. Run this in the project's folder, and open the address that
it prints:

    stet run --watch

Press **Start from**, and pick **A first scarf**. The page shows a blue and white cloth of
33.3 × 140 cm, beside a **binding chart** of its 12 bundles and 78 ties. The chart shows every
bundle from tip to tip, a bath at a time. Point at a tie to see its measurements, and its threads in
the cloth. The plan is below the chart:

1. **Wind the warp.** Cut 200 threads, each 204 cm long, which takes 408 m of yarn. Group them as
   the table says, with 32 in bundle A, 16 in each of B to K, and 8 in L. Mark each bundle 3 cm from
   its top cut end.
2. **Tie.** Under **Tie and dye**, each bundle has a row, in centimeters from that mark. A has no
   ties, and B has three, at 40.6–51.6, 84.6–95.6 and 128.6–139.6.
3. **Dye.** Dip all 12 bundles in indigo. To help you measure out the dye, the page says "Indigo
   takes 102 g of dry yarn, with 81 g bare."
4. **Untie.** Rinse and dry the yarn, press **Finish**, and take off the 78 ties that it lists. The
   yarn under them is still white.
5. **Dress the loom.** With the marks level, lay the threads out from left to right in the order
   given. It begins with 16 from A, 8 from B and 8 from C.

To make a cloth of your own, give each stripe a motif and colors under **Motifs**, put the
**Dye baths** in order, and choose the **Mirror & size**, which also has the settings for your loom
and yarn. The slider under the cloth sets how far the threads slip. **Print the plan** puts every
step on paper, and **Copy link** shares the design.

## What is proved, and what is only tested

Stet proves these things about the calculations, for every design, folded or not:

- Every thread is in exactly one bundle, with just the threads whose colors match its own all along.
- Following the plan gives every centimeter its planned color, unless that color is flagged. A color
  is flagged only if no way of tying could make it.
- Each bundle takes the baths that give it the fewest ties, and the search for an order of baths
  finds the one with the fewest. That's for this plan's way of tying, as the known limits say.
- Each change of color is measured to within half a millimeter, and each total of meters or grams is
  its exact sum, rounded up.
- Slippage changes nothing in the plan or the chart.

Handing your design to those calculations is only tested, and so is turning their answers into the
words, numbers and pictures that you see. So are the controls, drawing, undo, saving, links and
printing. No proof rules out the page stopping with an error.

## The exact rules

*Rules in italics are only tested,* and so are the last two groups. The others are proved.

### Threads and bundles

- *A cloth is 40 to 240 cm long without its fringe, and has up to eight stripes before mirroring and
  up to five baths. Its colors change on whole centimeters.*
- The warp has its stripes' threads in order, each at full length. *Those come from the motif's
  cells, with the right row on each centimeter.*
- Mirroring keeps the left or the top half, and reflects it. From side to side, it doubles the count
  of threads, but counts a middle stripe once. So a lopsided middle stripe loses its right half,
  *and the page warns you.*
- Every thread is in exactly one bundle, and threads share one only if their planned colors match
  all along. No bundle is empty, and no two are alike. *Each has its own letters.*
- The order on the loom takes each thread once, from its own bundle, and uses up every bundle.

### Colors and ties

- A color is a recipe of dips in any order, as navy is indigo twice. So the order of the baths can
  change the ties, but not the colors. *Half-dyed yarn always has one of the sixteen colors, which
  is also checked as the page runs.*
- A color is flagged just when the warp has it and the baths lack part of its recipe, so that no way
  of tying could make it. It gets as much of its recipe as the baths have, and nothing else. That's
  the color that the notice names and the cloth shows. Every other centimeter comes out as planned.
- Every tie is within its bundle, none lies on top of another, and all are off by the end. *A tie
  stays on for as long as its yarn must be covered, and neighbors that go on and come off together
  are one tie.*
- *A bundle that needs none of a bath stays out of it, rather than being wrapped from end to end. A
  bath that no bundle goes into is marked "not needed".*
- Each step has a row for every bundle, with just the ties to put on and take off then, and whether
  to dip it. Someone who follows the rows has the right ties on in each bath, and is never told to
  untie bare yarn. *The ranges are written from the top down, in centimeters.*
- Where a dye has several baths, a color takes the same ones all along a bundle, and no other such
  choice gives that bundle fewer ties. Each bundle chooses for itself. *It then prefers fewer dips,
  and then earlier ones. When no color is flagged, adding a bath never adds a tie.*
- The search for an order of baths keeps the same baths, and no other order of them has fewer ties.
  It leaves the present order unless another is better.

### Measuring and weighing

**Take-up** is the extra yarn that weaving uses, so at 15%, 100 cm of cloth needs 115 cm of yarn.
**Loom waste** is the yarn at each end that the loom holds and can't weave.

- *Take-up is 0 to 30%, the fringe is 0 to 30 cm at each end, the top and bottom waste are 0 to
  100 cm each, and the yarn is 100 to 3,000 m per 100 g. All are whole numbers.* None of them
  changes a bundle, a dip or a count of ties.
- Every measurement is on the yarn, from a mark at the top of the fringe. A length of cloth is
  stretched by the take-up and rounded to the nearest millimeter, halves up, and the fringe is
  added. So every change of color is within half a millimeter of exact, and with no take-up and no
  fringe, the measurements are the cloth's own. Fringe and waste get no take-up.
- Each fringe carries on its thread's end color, so a tie that reaches an end of the cloth runs on
  to that fringe's tip, as one tie.
- The cut length is the cloth's exact stretched length, and at each end the larger of its waste and
  the fringe, rounded up to a whole centimeter. So both tips are on the yarn, and the loom has at
  least its waste at each end. *With no take-up and no waste, the page warns that nothing is allowed
  for the loom.*
- A bath has two dry weights, unless no bundle goes into it. One is of the bundles that go in, at
  their cut length. The other is how much of that is under no listed tie, waste included, and is
  never the larger.
- Meters and grams are rounded up, each from its own exact sum, so the bundles' meters can add up to
  more than the warp's.

### Folding

While the bottom half reflects the top, **Fold the bundles to tie them** has each tie wrap both
halves at once.

- With that mirror off, the switch has no effect. *It can't be used then, but keeps its setting.
  It's saved, shared and undone with the design, and is off in the presets.*
- The fold is at the cloth's exact middle, and the bottom tip comes exactly to the mark. It's the
  one measurement that isn't rounded, and on a cloth of odd length it's halfway through a
  centimeter. *It's written in full, with no trailing zeros, as in 78, 89.55 or 132.645. The advice
  says to measure it, since with uneven waste the cut ends may not meet.*
- The lists have only the ties from the mark down to the fold, and one that reaches the fold ends
  exactly there. Both layers are right to half a millimeter, and both count as covered in the
  weights.
- Folding changes neither the bundles nor the order on the loom, and never adds a tie to any bundle.
  *Every count of ties counts each wrapping once, so folding can change a bundle's choice of baths,
  or the order that the search finds.*

### The cloth and the chart

- Slippage changes neither the plan, nor what the chart holds, nor any length or weight.
- The cloth is painted from an image of its threads. There, each thread has its own bundle's colors,
  moved by its own slip and darkened by at most a sixteenth, and its fringes carry on its end
  colors. No thread slips further than was allowed. *Threads do slip, both up and down. Each color
  has its own shade, which blends within 3 mm of another.*
- A lane of the chart holds one bundle, unfolded, as it comes out of one bath. It has that bundle's
  letter, count of threads and colors so far, and every tie to make, leave or undo. It marks just
  the flagged centimeters.
- *The chart is to the yarn's scale, and the picture to the cloth's. They keep the pattern level, so
  with take-up the same fringe looks a little shorter on the chart.*
- *Lines mark any fold, and the cloth's ends where there's a fringe. The ruler numbers the tips, and
  as room allows, the cloth's ends and every 10 or 20 cm. On narrow lanes, names of two letters take
  turns in two rows. On paper, a chart of more than 41 bundles comes in parts.*
- *Pointing at a tie, on either side of a fold, gives its range in the list. In a window from 320
  pixels wide, all of that line shows and the chart stays still.*

### Keeping your work (only tested)

- One design is kept in your browser, even through a crash. Ctrl+Z undoes a change.
- The page asks before a preset or a link replaces your own design. Following a link declines any
  question that's open, and the link is then opened or asked about as usual.
- A save or a link is refused, with a notice, if it's cut short, has a setting out of range, or has
  a drawing with a character that isn't one of its four parts. One from before the warp's settings
  gets zeros and 700 m per 100 g, and one from before folding isn't folded.
- A drawing isn't saved until you use it, so the page asks before it's discarded or left. Picking a
  motif replaces a stripe's drawing with no question, as a change that you can undo.
- A drawing never goes onto a stripe that you didn't choose. If its stripe has gone or changed since
  you pressed Draw, as it can by a link or in another tab, the page says so and asks "Put this
  drawing on another stripe?" It asks again if the stripe on offer changes before you answer. A
  stripe that has only moved, or has been put back just as it was, needs no question.

### Controls and screens (only tested)

- You can draw with a pointer, or with the arrow keys, Space and Shift. The yarn can be typed,
  since its slider is too fine for a finger.
- Scrolling never changes the design, even if the swipe starts on a slider. A finger sets a slider
  by dragging sideways, or by a tap while the page is still. A drag that's interrupted is taken
  back.
- On a phone, every range of the lists is in view with no sideways scrolling. The printout has the
  cloth, any flagged colors and the whole plan, and each of its charts and lists names its step.
- In a light or a dark contrast theme, the colors keep their shades and the chart keeps its pale
  paper. What's chosen has the theme's highlight, or a ring.

## Known limits

- Real dyes vary, so dye a sample first.
- The sixteen colors together need seven baths. A cloth that needs more than five stays flagged, and
  the notice says why once there are five.
- "Fewest ties" is for this plan's way of tying. Wrapping neighboring ties as one, and redoing them
  between baths, can take fewer.
- No yarn is allowed for the turn at a fold, though a thick bundle will need a little.
- Yarn beyond the fringe's tips isn't tied, so it takes every bath that its bundle goes into, as the
  tying advice says. The picture instead carries each thread's end color into the gap that a slipped
  thread leaves, and into the short tassels on a cloth with no fringe.
- The chart always keeps its full height, so a cloth that's too wide for its frame is drawn shorter,
  and the two aren't level.
- A chart with a sideways scroll bar ends about 10 pixels above the cloth's end, though its ruler is
  right.
- A swipe that starts on a stripe's or a bath's grip moves that row and doesn't scroll.
- Undo ends at a reload or at another tab's change, and a crash loses a drawing that isn't yet used.
- A link has no checksum, so a damaged one may open as a slightly different design.
- Stet's pages are experimental, and this one has only been tried in Chromium. Touch and high
  contrast were emulated, and no test sees how the printout falls on sheets of paper.

## For programmers

    stet test              # needs Chromium
    stet test --scripts    # also runs those in test/, which need Python 3.10 or later
    stet prove

In site/src, rules/ has the plain functions and their claims, pictures/ paints the canvases, and
views/ has the markup. The files beside those hold the page's state. saved/ records the layout of a
saved design. In rules/, choices.stet picks each bundle's baths, with courses.stet and borders.stet,
and guarantees.stet has only proofs. A folded plan has ties for just the top layer, and folds.stet
says which yarn lies under that.

A plan is in whole centimeters of the woven cloth, where a stretch is called a *place*. tapes.stet
measures those onto the yarn, for the lists, the chart and the weights alike. There, every length
has the type `Millimeters`, and a *range* runs from one *point* to another.

The rules' tests compare generated designs with slow models, which dye and weigh the yarn from
nothing but the sheet's words, and try every order and choice of baths. Page tests read back the
words on screen and on paper, and the pixels of the cloth and the chart, on a few designs. They read
the chart's lettering by its shape, as DejaVu Sans or Liberation Sans draws it. Their shared helpers
are in site/src/testing, and their designs in rules/samples.tests. The scripts in test/ do what a
page test can't, such as setting a contrast theme or killing the browser.

The page uses Stet's look, icons, data_table, sortable, zoomable, undo, tabs, menus, dialog, toasts,
tooltips and shortcuts. It leaves out panes, since the cloth and the chart share one grid to keep
their centimeters level, and are parted on a phone. The chart scrolls sideways instead of being in a
zoomable, so that its full length is always in view.
