# Reviews

## 2027-01-08, of 3f12eb5

I found three small bugs, and none in the bundles, ties, measurements, weights or flags.

### What I tried

All of it was on the built page, in headless Chromium.

- 160 generated designs, 94 of them folded, with each setting often at a limit. A separate model
  dyed every millimeter from the sheet's words, and checked the bundles, flags, cut length, weights,
  counts of ties, order on the loom, and pointing on both sides of the fold. Nothing differed.
- 30 more against every choice and order of their baths, with folding off, and with other slippage.
- The largest design, of 320 bundles and 7,680 threads. It opens in 1.5 s, the search takes 1 s, and
  a PDF takes 26 s.
- Sheets of A4 and Letter as PDFs, windows from 390 to 1,440 pixels wide, odd text in the yarn's box,
  moving repeated baths, Undo, reloads, two tabs, and killing the browser.

### Bugs, worst first

1. **A drawing goes onto another design's stripe, with no question.**
   - Input: in Bukhara garden, choose stripe 2 (Pomegranate), press Draw, and paint a cell. In a
     second tab, start from Sumba horns. Back in the first, press "Use this motif".
   - Right answer: the page asks "Put this drawing on another stripe?", since the stripe that it was
     drawn for has gone. It does ask if you draw on stripe 5 and the other tab opens Margilan silk.
   - What it did: Sumba horns' plain band of 12 threads became the pomegranate, of 63, unasked.
2. **After a crash, a link is dropped without a word.**
   - Input: on a first visit, remove stripe 1, and kill the browser 2 s later. Start it again, with a
     link to another design as the first page.
   - Right answer: the page asks whether to open the link or keep your own design, as it does after
     a normal exit. README.md says that it asks.
   - What it did: the link's design showed for 0.2 s, and then the recovered one took its place. There
     was no question or notice, Undo was off, and the link had gone from the address bar. So someone
     sees their own design where they expect the link's, though they lose no work. It happened in all
     7 trials that began by changing a preset, one with the kill 20 s after the change.
3. **A chart that scrolls sideways isn't level with the cloth.**
   - Input: Sumba horns in a window of 1,100 × 720, with scroll bars that take up room.
   - Right answer: the chart's 156 is level with the cloth's bottom end, as it is at 1,280 × 720.
     README.md says that they're level unless the cloth is too wide for its frame, and here it fits.
   - What it did: the tops are level, but the chart ends 10 pixels higher, which is 4 cm of cloth.
     The ruler and the lists are right.

### For the owner to decide

- **Should touching ties be made as one, and redone between baths?** The plan leaves a tie on for as
  long as its yarn must stay covered, so neighbors that come off at different times are tied apart.
  Wrapping each covered stretch whole, and redoing those that change, gives the same colors with
  fewer wrappings: 1,119 for 1,436 on Sumba horns, 558 for 712 on Bukhara garden, and 435 for 626 on
  Margilan silk. But some yarn would be wrapped twice. The proofs of "fewest ties" don't consider it.
- **Should picking a motif ask before it replaces a drawing?** Use a drawing, click Cloud, and reload.
  The drawing is gone for good, since Undo ends at a reload.
- **Should the yarn's box say why it refuses a number?** Type 5000, as for a fine silk, and click
  "Print the plan". The box goes back to 700 with no message, and the weights are for 700, which is
  seven times too much. The sheet does say 700.
- **Should links have a checksum?** With one character changed, Sumba horns opens at 157 cm with
  1,450 ties, and nothing says that the link was damaged.
- **Should a folded bundle get yarn for its turn?** None is allowed, however thick it is, so whatever
  the turn takes would shift the lower layer's colors. README.md says that none is allowed, but the
  sheet doesn't. I couldn't try this on yarn.

## 2027-01-08, of 7b89b51

A second look at the same code, where the first didn't go. I found three more small bugs, and
another way into the first review's bug 1. None of the three loses work or changes the plan.

### What I tried

All of it was on the built page, in headless Chromium. Touch and high contrast were emulated.

- 27 sessions of 150 random clicks, drags and keys, with Ctrl+Z in the middle of some drags. None
  gave an error. Each ended with the same lists, charts and cloth as a fresh page of its design, and
  undoing and then redoing everything gave back the first design and the last.
- Storage that's full, blocked or unreadable, each of which gets a notice. A tab that's frozen, or
  left and then reached by Back, while another tab changes the design. 300 changes, all undone.
- Links that arrive during a question or a drawing, or that have lost or escaped their `=`.
- Swiping on a phone, drawing with two fingers or off the grid's edge, pointing at a scrolled chart,
  five baths in windows from 320 to 1,280 pixels wide, dark mode, and high contrast.
- PDFs made without the page's button: in dark mode, in landscape, on A5, and with a dialog open.

### Bugs, worst first

1. **In high contrast, the colors can't be seen, nor in a dark theme the chart's lettering.**
   - Input: open the page with `forced-colors: active`, which Windows' contrast themes turn on.
   - Right answer: the sixteen colors show, as the motifs and the cloth still do, and the chart's
     letters and numbers can be read. Picking colors and reading the chart are what the page is for.
   - What it did: in a light theme or a dark one, every color but the chosen one is an empty ring.
     The chosen stripe's name, the chosen part's name and the legend's keys for "Tie now" and "Leave
     tied" vanish. In a dark theme, the chart's letters, ruler and counts are near black on black.
2. **Pointing at a tie cuts off the bath that it stays on for.**
   - Input: Sumba horns in a window of 1,024 × 768. Choose "2. Walnut" on the chart, and point at
     U's tie at 148 cm.
   - Right answer: "Bundle U, 24 threads. Leave 145–151 cm tied until after bath 3." It's all there
     in a wider window.
   - What it did: the line runs off the chart's edge at "until after b", and can't be scrolled. With
     10% take-up, the bath's number is also lost at 1,100 × 768, and on a tablet of 768 × 1,024.
3. **A link is dropped without a word while a preset's question is open.**
   - Input: remove stripe 1, and pick Sumba horns from "Start from". Leave its question unanswered,
     and go to a link to A first scarf in the same tab.
   - Right answer: the page asks "Open the design in this link?", as it does when the open question
     is about another link.
   - What it did: the question closed, no other came, and the link went from the address bar. The
     weaver's own design stayed, with no notice.

**The first review's bug 1 needs no second tab.** In Bukhara garden as it comes, choose stripe 2,
press Draw, and paint a cell. Go to a link to Sumba horns in the same tab, which opens behind the
drawing. "Use this motif" then turns its plain band of 12 threads into the pomegranate, unasked.

### For the owner to decide

- **Should scrolling on a phone be able to move a slider?** At 390 × 800, under Mirror & size, swipe
  straight up from a spot near the right end of Length. The page scrolls, and Bukhara garden goes
  from 108 cm and 712 ties to 203 cm and 1,312, which is saved. Take-up and Slippage do the same. So
  does a bare slider in Chromium, which is why I don't call it a bug. But the sliders lie on the way
  down to the lists, so someone who's halfway through tying could change every measurement without
  noticing, and Undo ends at a reload. It's worth trying on a real phone.
