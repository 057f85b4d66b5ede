# Reviews

## 2027-01-09, at bbfab17 (after Melt)

**I found no bug.**

I tried these:
- 40 random sessions of 120 actions, with all four tools, storms, the sun's path, sliding, Back and
  Forward. Back undid each press of Melt that met no dawn or new storm, each world that I saved read
  back, and all stones and falling dust came to rest.
- In Chromium with a software GPU: tunnels, shafts and undercut pedestals, and two days' sun on them.
  Back, and a change of tool, during a press. A reload after a tilted stone had been held for 14
  seconds, which leaves its angle at 4e-45. Small windows, down to 320 by 320.
- In Chromium with no GPU: a reload or a close just after a press, ten reloads beside a second
  window, letting go over the dock, a right click, 14 quick Keeps, and 250 random steps.

I had no real GPU or phone.

### For the owner to decide

README.md allows each of these, but they could hurt a viewer. The worst is first. All but the first
begin from Start over.

1. **An old tab writes over newer work.** Leave one tab in the background. In a second, set down a
   stone, wait six seconds and close it. The old tab comes into view and saves its own world, though
   nobody touches it. On the next visit the stone is gone and Back is disabled. Only Keep is safe.
   Should a tab save a world that it hasn't changed?
2. **Melt leaves much of the snow in its circle, unless it's dragged downward.** The ticket says that
   it melts all of it, but that would leave snow hanging.
   - Dragging along row 140, from column 100 to 220, leaves a third of the cells as ribs (334 of the
     1,000 in the middle). Dragging back takes none of those. The picture shows solid, pale ice and
     no tunnel.
   - The ticket's stray blade, in column 354, loses 223 cells when dragged from row 60 down to row 96.
     Dragged up, it loses 178, and needles up to 23 cells tall are left that hold nothing up.
   - A swipe across that blade at row 90 leaves its whole top on a thread. One through the pedestal at
     row 70, from column 225 to 270, doesn't bring the stone down.
3. **A tap that does nothing drops Forward.** Melt that blade, press Back to compare, and tap Melt in
   the open sky. Nothing melts, but Forward is disabled, and the world that was left is gone for good.
4. **A fast drag of Melt skips snow.** Down that blade, with the pointer seen only at rows 60, 78 and
   96, it takes 95 of the 223 cells. It leaves two holes, and the tip still stands.
5. **A double click with Stone in the high sky says "A stone was stacked too high".** Tap twice at
   column 320, 20 cells above the grid, a sixth of a second apart. The second stone goes back to the
   pile, though there's no stack. Nothing is lost.

### Gaps in the checks

The program is right in these cases today. I made each slip in a scratch copy, and README.md now says
where those proofs stop.

- **Nothing checks that a change to the snow alone makes a new moment.** In `World.is_same_as`, I
  compared the field's dust and stones and left out its snow. All 190 claims were proved and all 192
  tests passed. Yet after Start over, a tap of Melt at column 355, row 68 with no step during it
  could no longer be undone by Back.
- All 190 claims are also proved if Pause doesn't stop the sun, or if Hurry calls a storm. Those rest
  on tests alone.

## 2027-01-09, at 6afbf9b (a second look)

**I found that pouring dust into a cave can all but freeze the page,** in two ways.

I ran the built page in Chromium, in a window of 620 by 620, with a real clock. The GPU's commands
were thrown away, so none of the time below is drawing. For comparison, pouring the whole pouch in
the open, at column 320, row 60, takes 87 seconds and holds 58 to 60 frames a second.

### Bugs

Both begin with **this cave**. Start over, and choose Melt. Drag down from row 135 to row 170, a cell
at a time and through the cells' middles, in columns 320, 314, 326, 308, 332, 302, 338, 296 and 344,
in that order.

1. **Lifting a stone out of a cave full of dust leaves the page at under one frame a second, for
   minutes.**
   - *Input:* Set down a stone in the cave, at column 320, row 165. With Dust, press at column 320,
     row 145, drag down to row 168, and hold until the pouch is empty (90 seconds). Then drag the
     stone up to row 20, and let go.
   - *Right answer:* The grains land within seconds, and the page keeps its pace. README.md says that
     dust poured inside a stone or a heap comes out on top or beside it, and that a day lasts 24
     seconds.
   - *What it did:* From about the 53rd second no grain landed, and 15,678 were left in the air. Once
     the stone was lifted, the page ran at 0.2 to 0.7 frames a second, and frames took up to 6.6
     seconds, with nothing pressed. I stopped after three minutes, when 13,521 were still in the air.
     The reload's copy has them too, so after a reload, unpausing freezes the page again. Back then
     only stills it, with those grains still in the air.
2. **Just holding Dust in the cave slows the page to a few frames a second, and then to less than
   one.**
   - *Input:* With Dust, hold still at column 320, row 170, as its hint suggests.
   - *Right answer:* The cave fills and the rest comes out on top, in the 87 seconds that it takes in
     the open.
   - *What it did:* It ran at 60 frames a second for 35 seconds, at 10 by the 46th, and at 3 by the
     62nd. Let go at 90 seconds, it took about 40 more to recover. Held for five and a half minutes,
     it was down to 0.6 with a fifth of the dust still in the pouch, and it was still at 0.9 three
     and a half minutes after I let go.
   - The cave needn't be just this one. With strokes 5 columns apart it fell to 2 frames a second, and
     with five shorter ones to 3. Without the page, the air filled with grains in the same way in 11
     of 15 such caves. It didn't in a single shaft, or in the pits that the sun carves.

### For the owner to decide

1. **A double click on a sculpture also uses the tool on it.** Choose Melt, open the shelf at 1280 by
   720, and double-click the first sculpture. The shelf closes at the first click, and the second
   melts about 72 cells' worth of what was just opened. Back undoes it, and the shelf's copy is whole.
2. **The count shows snow when there's none.** Melt the whole field while paused, and it says
   "1% snow, 95% water, 4% vapor". At other times it's up to two points high: 80.2% showed as 82%.
3. **The sun's ring can leave a phone's window.** At 390 by 664, set Lean to its most and Arch to its
   least. The ring can't be seen or grabbed, and a press at that edge pours dust. The sliders bring
   it back.

### What held

- The ticket's cases 1 to 5 emptied just the number of cells that it gives, by mouse in the built page.
- Sixty hurried days with all sixteen stones out and the sun's path at both extremes, through a storm
  that came by itself. Every five seconds, a separate count of the saved world found all the snow,
  dust and stones, and no hanging snow. Memory, listeners and workers didn't grow.
- A storm refilled a field that had been melted bare.
- A double tap on a sculpture's bin deleted nothing, even where the question's Delete opens under the
  finger.
- Keys with a slider in focus, with a capital letter, with Ctrl and behind a dialog. Two fingers, a
  canceled touch, the space bar with the mouse, opening the shelf or resizing during a press, and
  leaving the page and coming back by the browser's history.

I had no real GPU or phone.
