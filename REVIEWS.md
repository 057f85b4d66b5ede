# Reviews

## 2027-01-09, at bbfab17 (after Melt)

**I found no bug.**

I tried these:
- 40 random sessions of 120 actions, with all four tools, storms, the sun's path, sliding, Back and
  Forward. Back undid each press of Melt that met no dawn or new storm, each world that I saved read
  back, and all stones and falling dust came to rest.
- In Chromium with a software GPU: tunnels, shafts and undercut pedestals, and two days' sun on them.
  Back, and a change of tool, during a press. A reload after a tilted stone had been held for 14
  seconds, which leaves its angle at 4e-45. Small windows, down to 320 by 320.
- In Chromium with no GPU: a reload or a close just after a press, ten reloads beside a second
  window, letting go over the dock, a right click, 14 quick Keeps, and 250 random steps.

I had no real GPU or phone.

### For the owner to decide

README.md allows each of these, but they could hurt a viewer. The worst is first. All but the first
begin from Start over.

1. **An old tab writes over newer work.** Leave one tab in the background. In a second, set down a
   stone, wait six seconds and close it. The old tab comes into view and saves its own world, though
   nobody touches it. On the next visit the stone is gone and Back is disabled. Only Keep is safe.
   Should a tab save a world that it hasn't changed?
2. **Melt leaves much of the snow in its circle, unless it's dragged downward.** The ticket says that
   it melts all of it, but that would leave snow hanging.
   - Dragging along row 140, from column 100 to 220, leaves a third of the cells as ribs (334 of the
     1,000 in the middle). Dragging back takes none of those. The picture shows solid, pale ice and
     no tunnel.
   - The ticket's stray blade, in column 354, loses 223 cells when dragged from row 60 down to row 96.
     Dragged up, it loses 178, and needles up to 23 cells tall are left that hold nothing up.
   - A swipe across that blade at row 90 leaves its whole top on a thread. One through the pedestal at
     row 70, from column 225 to 270, doesn't bring the stone down.
3. **A tap that does nothing drops Forward.** Melt that blade, press Back to compare, and tap Melt in
   the open sky. Nothing melts, but Forward is disabled, and the world that was left is gone for good.
4. **A fast drag of Melt skips snow.** Down that blade, with the pointer seen only at rows 60, 78 and
   96, it takes 95 of the 223 cells. It leaves two holes, and the tip still stands.
5. **A double click with Stone in the high sky says "A stone was stacked too high".** Tap twice at
   column 320, 20 cells above the grid, a sixth of a second apart. The second stone goes back to the
   pile, though there's no stack. Nothing is lost.

### Gaps in the checks

The program is right in these cases today. I made each slip in a scratch copy, and README.md now says
where those proofs stop.

- **Nothing checks that a change to the snow alone makes a new moment.** In `World.is_same_as`, I
  compared the field's dust and stones and left out its snow. All 190 claims were proved and all 192
  tests passed. Yet after Start over, a tap of Melt at column 355, row 68 with no step during it
  could no longer be undone by Back.
- All 190 claims are also proved if Pause doesn't stop the sun, or if Hurry calls a storm. Those rest
  on tests alone.
