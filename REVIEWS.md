# Reviews

## 2027-01-08, of 3f12eb5

I found three small bugs, and none in the bundles, ties, measurements, weights or flags.

### What I tried

All of it was on the built page, in headless Chromium.

- 160 generated designs, 94 of them folded, with each setting often at a limit. A separate model
  dyed every millimeter from the sheet's words, and checked the bundles, flags, cut length, weights,
  counts of ties, order on the loom, and pointing on both sides of the fold. Nothing differed.
- 30 more against every choice and order of their baths, with folding off, and with other slippage.
- The largest design, of 320 bundles and 7,680 threads. It opens in 1.5 s, the search takes 1 s, and
  a PDF takes 26 s.
- Sheets of A4 and Letter as PDFs, windows from 390 to 1,440 pixels wide, odd text in the yarn's box,
  moving repeated baths, Undo, reloads, two tabs, and killing the browser.

### Bugs, worst first

1. **A drawing goes onto another design's stripe, with no question.**
   - Input: in Bukhara garden, choose stripe 2 (Pomegranate), press Draw, and paint a cell. In a
     second tab, start from Sumba horns. Back in the first, press "Use this motif".
   - Right answer: the page asks "Put this drawing on another stripe?", since the stripe that it was
     drawn for has gone. It does ask if you draw on stripe 5 and the other tab opens Margilan silk.
   - What it did: Sumba horns' plain band of 12 threads became the pomegranate, of 63, unasked.
2. **After a crash, a link is dropped without a word.**
   - Input: on a first visit, remove stripe 1, and kill the browser 2 s later. Start it again, with a
     link to another design as the first page.
   - Right answer: the page asks whether to open the link or keep your own design, as it does after
     a normal exit. README.md says that it asks.
   - What it did: the link's design showed for 0.2 s, and then the recovered one took its place. There
     was no question or notice, Undo was off, and the link had gone from the address bar. So someone
     sees their own design where they expect the link's, though they lose no work. It happened in all
     7 trials that began by changing a preset, one with the kill 20 s after the change.
3. **A chart that scrolls sideways isn't level with the cloth.**
   - Input: Sumba horns in a window of 1,100 × 720, with scroll bars that take up room.
   - Right answer: the chart's 156 is level with the cloth's bottom end, as it is at 1,280 × 720.
     README.md says that they're level unless the cloth is too wide for its frame, and here it fits.
   - What it did: the tops are level, but the chart ends 10 pixels higher, which is 4 cm of cloth.
     The ruler and the lists are right.

### For the owner to decide

- **Should touching ties be made as one, and redone between baths?** The plan leaves a tie on for as
  long as its yarn must stay covered, so neighbors that come off at different times are tied apart.
  Wrapping each covered stretch whole, and redoing those that change, gives the same colors with
  fewer wrappings: 1,119 for 1,436 on Sumba horns, 558 for 712 on Bukhara garden, and 435 for 626 on
  Margilan silk. But some yarn would be wrapped twice. The proofs of "fewest ties" don't consider it.
- **Should picking a motif ask before it replaces a drawing?** Use a drawing, click Cloud, and reload.
  The drawing is gone for good, since Undo ends at a reload.
- **Should the yarn's box say why it refuses a number?** Type 5000, as for a fine silk, and click
  "Print the plan". The box goes back to 700 with no message, and the weights are for 700, which is
  seven times too much. The sheet does say 700.
- **Should links have a checksum?** With one character changed, Sumba horns opens at 157 cm with
  1,450 ties, and nothing says that the link was damaged.
- **Should a folded bundle get yarn for its turn?** None is allowed, however thick it is, so whatever
  the turn takes would shift the lower layer's colors. README.md says that none is allowed, but the
  sheet doesn't. I couldn't try this on yarn.
