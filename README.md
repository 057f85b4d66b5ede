# Sculpting Ice With Shade

This is a snowfield to sculpt in your browser, and the sun does the carving. You set down stones and
scatter dust on old mountain snow, which you see from the side. Light bounces about in the hollows
and melts them deeper, while the tips stand in the dry wind and only waste slowly to vapor. In a
minute or two you have a blue and gold sculpture of blades, pits and stones on pedestals.

## Start it

You need Stet, node 22.15 or later, and a browser that has WebGPU. Run this in the project's folder,
and then open the address that it prints, which is usually http://127.0.0.1:8080.

```sh
stet run
```

## Make a first sculpture

The buttons are along the bottom and in the top right corner. Rest the pointer on one to see its name.

1. Click **Start over**, the last button in the corner. The sun stops, and the count says 82% snow.
2. Click **Stone**, and then click the sky just above the snow, in the middle of the window. A slab
   drops onto the blades, and the number on the button goes from 14 to 13.
3. Click **Dust**, and make a quick sweep across the sky to the left of the stones.
4. Press **F** to hurry the days. The slab shades the blades under it, while the snow around them
   sinks. After about eleven seconds the page says Day 3, and you can press **P** to pause.
5. Press **K** to keep what you've made. The page says "Kept on the shelf."
6. Click **Shelf**, the button beside Start over, and click your sculpture to open it. It will still
   be there on your next visit.

If you don't like a change, press **Z** to go back.

## The controls

| Control | Key | What it does |
|-|-|-|
| Dust | 1 | It pours dust. A thin sweep digs pits, and a thick heap is left on a cone. |
| Stone | 2 | It sets down a stone from the pile. Any tool but Brush can drag one that's already out. |
| Brush | 3 | It takes back stones and loose dust, but not dust that's frozen into the snow. |
| Melt | 4 | It melts a small circle of snow at once, in any weather and at any hour. |
| Lean, Arch | | They set the sun's path, as dragging the ring in the sky does. Blades lean toward noon. A narrow arch cuts tall ones, and a broad arch undercuts stones. |
| Pause | P | It stops the sun, though dust and stones still move. |
| Hurry the days | F | It makes a day last 6 seconds in place of 24. |
| Bring fresh snow | S | It calls a storm, without asking, which buries the sculpture. |
| Back, Forward | Z, X | They go through earlier moments. |
| Keep | K | It puts what's in view on the shelf. |
| Shelf | | It holds up to twelve sculptures, for you to open or delete. |
| Start over | | It brings back the opening field, and leaves the shelf alone. |

To *pan* along the field, drag the foreground, or use the wheel or a trackpad. The field's two ends
are joined, so you can pan without end, and a wide window shows it more than once.

With no mouse, Tab to the picture. The arrows move a mark, and the space bar presses there. Push the
mark against the left or right edge to pan.

## Limits

- Melt leaves ribs, which look like pale ice, when it's dragged sideways, and needles when it's
  dragged up. It thins a blade's foot and can't cut through, so take a blade off from its tip down.
- Melt and Brush work only where the pointer is seen, so a fast drag skips some snow or dust.
- After Back, even a tap that finds nothing to work on drops Forward.
- A double click on a sculpture also uses the tool on it. Back undoes that.
- A double click with Stone in the high sky can say that a stone was stacked too high.
- On an upright phone, the sliders can put the sun's ring outside the window.
- All tabs share one copy for reloading, so Keep what you mustn't lose. Any work in an old tab, even
  a turn of the wheel, saves over a newer world. A tab doesn't say when it has stopped saving, and
  reloading it then shows the other tab's world.
- A tab that's opened within five seconds of work in another may start from the copy before that
  work, and may save it. Tabs can miss each other's last few milliseconds, and work that's done while
  the browser's storage is full is protected only once there's room. A tab that still runs an early
  version of the page neither protects other tabs' work nor has its own protected.
- Clearing the browser's data empties the shelf.

## The rules: what's proved and what's only tested

What's **proved** holds for every input, in the code that runs on the CPU. What's **only tested** has
held in the cases that were tried. It's only tested that each control does its job as described
above, so it isn't proved that Pause stops the sun, or that no other control calls a storm. Some
indexes and number ranges are checked at run time, but none of the rules is.

### Snow

**Proved** (snow.stet, world.stet, readout.stet)
- Snow leaves a cell only as counted water or vapor, so the three always add up to the same total.
  It never slides or falls. Only sunshine and Melt take it, and the sun takes none at night or while
  it's stopped.
- No snow hangs in the air. Each cell of it has bedrock or snow below it, straight down or diagonally.
- Only a storm brings snow back, and one starts only when it's called or less than an eighth is left.
- The count rounds water and vapor to the nearest percent, with an exact half going up for water and
  down for vapor. Snow is the rest of 100, and each figure is less than a point from the truth.

**Only tested**
- The sun carves blades, pits and pedestals, beginning with those of the opening field.
- Unless the sun is paused, a storm does come after some minutes, and it refills the field.
- The page and the shelf show the count's figures.

### Sunlight

**Proved** (field.stet, ray.stet, light.stet, carving.stet, cover.stet, snow.stet)
- A shaded cell gets no direct sunlight. Shade is cast by snow, stone or 8 grains of dust in a cell,
  and by nothing else. A beam comes from above the grid, goes the sun's way in a straight line, and
  stops at the first shade or bedrock. Its reflection starts there, and stops in the same way.
- Each such *hit* warms the snow that it struck, or the snow straight under the heap that it struck.
  The sun takes no more from a cell than the hits on it, or on a neck under it, pay for.
- Reflections never hand out more energy than arrived. At each hit, what's reflected and what's
  absorbed add up to what came in, and the next hit gets just what was reflected. All the beams
  together bring no more than the sun gave. The heat that they give the snow is all used, but for
  rounding, unless a cell runs out.
- Thin dust speeds melting, and thick dust slows it. Snow under 1 to 20 grains gets more of a hit's
  heat than clean snow does. Under 24 or more it gets less, and under 32 it gets none. That counts the
  grains in the cell, and the loose ones stacked on it up to the first gap, snow or stone. Rounding
  can hide the difference for the faintest hits, which have under 100 of a full beam's 2,800 units.
- A *neck* is the one exception to the rules about shade and dust. It's a cell that's the only footing
  of snow in the row above. Its heat goes up to that snow, and on up if that's a neck too. The cell
  where it stops takes all of it, even in shade, under a stone or under 32 grains. So a blade is never
  cut through, and an undercut pedestal doesn't stand for ever. Heat moves in no other way and none is
  added on the way, and the dust that counts is the dust where the beam struck.

**Only tested**
- The sun's direction follows from its path. The beams are evenly spread and all land, and their
  reflections scatter away from the surface.
- The wind decides how the heat is shared between water and vapor.

### Melt

**Proved** (melting.stet, hand.stet, world.stet, studio.stet)
- Melt empties each cell in its circle, except those that other snow would hang without. All that it
  takes is counted as water. It changes no other cell, and no dust or stone.
- It works only during a press that began with Melt chosen, and the world from just before that press
  is remembered.

**Only tested**
- The circle is the cells whose centers are within 5 of the pointer.
- Dust that was frozen into the melted snow comes loose.
- A press that begins on a stone, the sun's ring or the foreground moves that, and melts nothing.
- While Melt isn't pressed, the field is carved as usual.

### Dust

**Proved** (dust.stet, hand.stet, world.stet, landing.stet, displacing.stet)
- Dust is never lost. The grains in the pouch, the air and the cells always add up to 40,000. The
  pouch empties only by pouring, and fills only by brushing.
- The place that's found for a falling grain has room, and has no snow in it, nor a stone that's been
  let go.
- A stone pushes only the grains that are inside it and not frozen in, and only once it's let go. They
  go only where there's no snow or stone.

**Only tested**
- Dust that's poured in the open goes only down and sideways, and passes a stone that's in the hand.
  It slides off steep slopes into the pits, and across the field's join as it does anywhere else. A
  storm lifts it only on snow.
- A grain that's poured inside snow, a stone or a heap lands in its next step. It comes out on top,
  or beside the stone or heap if snow hangs over it, and goes down or into a stone only if there's no
  other room. In a cave it fills all the room that it can reach, through heaps and stones but not
  between the corners of snow, and only then comes out on top of the snow.
- A grain that a stone is let go on comes out at once if it has a way, and never through snow. It
  goes to the nearest room beside or on that stone, or a stone within a cell of it. If a heap fills
  that room, the grains raise the heap, and if the only opening is underneath, they wait.
- The Dust button rounds up, so it says 0% only when the pouch is empty.

### Stones

**Proved** (stones.stet, hand.stet, world.stet)
- Stones are never lost. There are always sixteen, each with the shape that it began with, and none
  leaves its shade behind when it moves.
- A stone leaves the pile only in the hand, and the hand puts one back only with the brush. If any go
  back while the brush isn't pressed, the world notes it, and it never notes that unless one has.

**Only tested**
- A stone's shade has its shape. It tips off its pedestal if that wears away from under it.
- Stones stay within the field, come to rest apart, and never hang in the air or sink over packed snow.
- A stone goes back by itself only when it's stacked above the top of the grid, where it would cast no
  shade, as a storm can do. A notice says so for six seconds, and counts any that follow meanwhile.

### Panning

**Proved** (studio.stet, panning.stet)
- Panning changes nothing in the world, drops no moment, and leaves a still world still. The exception
  is a tool that's pressed meanwhile, which goes on working.

**Only tested**
- A press that begins below the bedrock's line pans the field with the pointer, and works no tool.
- The sky, the mountains and the sun stay put, and tools still act under the pointer.

### Going back

A *world* is the snow, water and vapor, every grain and stone, the pouch, the sun's path, the day and
hour, and any storm. Glints, wisps and drips aren't part of it. A *moment* is a remembered world.

**Proved** (timeline.stet, studio.stet, world.stet)
- Back and Forward move by one, show just what was remembered, change no moment and don't pan the
  picture. Forward ends at the world that you left.
- There are at most fifty moments, and then only the oldest is forgotten. A new one changes no earlier
  one's world, and remembering doesn't change the carving.
- A world that's the same as the latest moment isn't remembered again, though one that recurs later
  is. Two worlds are the same just when every part of them is.
- Only Back, Forward, opening a sculpture, starting over and a reload swap the world. Opening and
  starting over first remember the world that they replace.
- A world that's brought back is paused, has no press on it, and doesn't change until you *go on*.
  Going on drops just the moments after the one in view.

**Only tested**
- A moment holds the whole world, has the right name, and lasts until a reload. There's one when the
  page opens, at each dawn, just before each storm, and as each press begins to pour, brush, melt or
  hold a stone. A press in the open sky gets one too, since it may be dragged on from there. If a dawn
  or a storm comes during a press, Back stops there first.
- Back passes over a moment that's the same as the world in view.
- You go on by unpausing, hurrying or calling a storm. Changing the sun's path, or any press above the
  bedrock's line, goes on too, but leaves the sun paused. Opening a sculpture or starting over also
  drops any later moments.
- When a world is brought back, the picture holds still, a drag of a slider ends, and a stone that
  was in the hand is let go where it was.
- Start over doesn't pan the picture, so Back undoes all of it. Hurry stays on through Start over,
  but not through a reload.

### Keeping and reloading

**Proved** (saved.stet, shelf.stet, studio.stet, app.stet)
- A saved world opens just as it was written, and panned as it was. The exception is one with a number
  out of range, such as a stone's place off the field, which is called *damaged*.
- Any world that's opened has all of its snow, dust and stones, and no hanging snow. Trying to open a
  damaged sculpture changes nothing, and Keep changes nothing in the world.
- Nothing but Keep and Delete writes to the shelf. Delete does so only after you say yes. Keep does so
  only after finding fewer than twelve, and counts a sculpture as kept only if the browser stored it.
- The reload's copy is written only after a check for another tab's work has passed. An order that
  isn't counted as work leaves the world, its pace and the pan alone, and moving an unpressed pointer
  is never counted.

**Only tested**
- All of a browser's tabs share one shelf. Keep never writes over another sculpture, and the one
  that's deleted is the one that you were asked about.
- A reload brings back the world that any tab saved last. A tab saves it every five seconds, and when
  it's hidden, shown or closed.
- Once you've worked in another tab, this one stops saving that copy until you work in it again. Keep
  still works, and work from before a tab was opened doesn't stop that tab.
- *Work* is using a tool, panning, or any control that changes the world or its pace. A tool that's
  held still is work until another tab is worked in. Nothing else is work: not choosing a tool, Keep,
  looking at the shelf or deleting from it, showing or hiding a tab, the sun's going on, or a control
  that has nothing to do, such as Back with nowhere to go.
- Play never leaves a damaged world. A text that's cut short or breaks a rule is damaged, but a change
  that breaks no rule isn't noticed. A damaged sculpture keeps its place on the shelf until it's
  deleted. A damaged reload's copy gives way to the opening field, and is written over.
- If the browser won't store something, the page says so, at each Keep and once for the reload's
  copy. The last copy that could be saved stays.

### The picture

The picture smooths the cells, and works out its own outline and shadows. The pool shows the count of
meltwater, which doesn't flow.

**Proved** (draw/packing.stet)
- The GPU is told of shade in just the cells that cast it.
- Any snow above the lowest row stands on a cell that's drawn full, so a neck that's nearly gone looks
  thicker than it is.

**Only tested**
- No speck floats, the outline is within a cell of the field's, and shadows end where nearby rays do.
  A shadow's edge is soft, and a nearly empty cell stops a ray but may be too faint to see. This is
  tested by running the shaders' code on the CPU, and on two scenes in a browser.
- The sun, stars, sunlit and shaded snow, stones, dust, glints, wisps, drips, flakes, storm cloud,
  mountains, the reflection and the tools' circles all show.
- The words can be read in a storm. In windows from 320 by 320 up, the controls leave a strip of the
  foreground to drag, and the corner's buttons cover neither the words nor the sun's ring.

### What was only tried by hand

The page has been run in Chromium on a software GPU alone, so its frame rate on a real one is unknown.

- The distant blades, the fair-weather clouds and the spread of the pool have only been looked at.
- A lock stops two tabs from both taking the shelf's last place. Five pages that pressed Keep together
  filled just twelve.
- Saving or remembering takes the page about 2 to 7 ms. A saved world is about 50 KB, or up to
  720 KB with every grain in a cell of its own, and fifty moments take 55 to 70 MB.
- With nothing drawn, pouring keeps 55 to 60 frames a second, even in a cave that's overflowing.

## The code

`stet test` runs the tests, which takes about ten minutes and needs Chromium, and `stet prove` proves
the claims. The code is all in site/src.

- **The world** needs no page. Start with world.stet, which takes one step of everything. The files
  named above keep the rules, and carving, flying, sliding, toppling, displacing, storm and hand change
  the field through them. room.stet says where a grain may go, and proofs/ has carving's lemmas.
- **The studio,** in studio.stet, has the world with its pace, its pan and its moments, and obeys the
  viewer's orders.
- **The page** starts in app.stet, and session.stet has its loop. commands.stet lists the buttons and
  their keys, and notices.stet has the notices. draw/ has the shaders, beginning with picture.stet.
- **Saving** turns a world into text in saved.stet, which reloading.stet and shelf.stet store. The
  project's saved/ folder records that format, so run `stet accept` if it changes.
- **The tests** of x.stet are in x.tests, and what they share is in helpers/. app.tests follows the
  steps of the first sculpture above.

The controls use Stet's look, icons, tooltips, toasts, dialogs and shortcuts, and extra/gestures reads
the wheel. Its drags wait to rule out a tap and follow every finger, so they aren't used, and
extra/zoomable is for a picture that has edges. extra/undo doesn't show its steps, which need names
and mustn't repeat. `storage.records` shows a record before it's stored, and `storage.slot` follows
other tabs and reads the whole world after each of their saves, so the page calls `Storage` itself.
The shelf is a grid of pictures in a fixed order, and not a table. The two sliders have one thumb
each, so they're the browser's own.
