# Sculpting Ice With Shade

A high snowfield, seen in profile, which the sun carves into blades, pits and pedestals. Light
bounces about in the hollows and melts them deeper, while the tips stand in the dry wind and only
waste slowly to vapor. A day lasts 24 seconds. When little snow is left, a storm brings it all back.

It's written in Stet, and needs a browser that has WebGPU. `stet run` serves it, and `stet test`
runs its tests.

- **Dust** (key 1). A thin sweep darkens the snow and digs pits. A thick heap protects it, and is
  left on a cone. As slopes steepen, dust slides off into the pits.
- **Stone** (2). Set down any of sixteen stones, or drag one. Its shade leaves it on a stalk, and it
  tips off if that wears away from under it. One that's stacked above the top of the grid, as a storm
  can do, would cast no shade. It goes back to the pile, and a notice says so for six seconds.
  If more follow meanwhile, that one notice counts them.
- **Brush** (3) takes back stones and loose dust.
- **Melt** (4) turns the snow within 5 cells of the pointer to water at once, going by the cells'
  centers, in any weather and at any hour. **It's the one way, besides sunshine, for snow to go.** Dust
  that was frozen in comes loose. As with Dust, a press that begins on a stone moves the stone.
  No snow may hang in the air, so Melt leaves any cell that's the only footing of snow above it. It
  thins a blade's foot and doesn't cut through, so take a blade off from its tip down. A tunnel keeps
  ribs, which look like pale ice. Like the brush, it works where the pointer is seen, so a fast drag
  can skip some snow.
- **The sun.** Drag the ring in the sky, or use the sliders. Blades lean toward noon. A narrow arch
  cuts tall ones, and a broad arch undercuts stones.
- **Slide the field,** without end, by dragging the foreground or with the wheel or a trackpad. The
  sky, the mountains and the sun stay put. A press that begins below the bedrock's line works no tool.
- Pause the sun (P), hurry the days (F), or call the storm (S).
- **With no mouse,** Tab to the picture. The arrows move a mark, and the space bar presses there.
  Push the mark against the left or right edge to slide the field.

S calls a storm without asking, and one comes by itself after some minutes unless the sun is paused.

## Going back, and keeping

A *world* is the snow, water and vapor, every grain and stone, the pouch, the sun's path, the day and
hour, and any storm. When one is brought back, the sun is paused, any press ends, a stone that was in
the hand is let go where it was, and everything holds still. Unpausing, hurrying, calling a storm,
using a tool or changing the sun's path goes on from there. Sliding the picture doesn't.

- **Back** (Z) and **Forward** (X) go through the latest 50 *moments*, until a reload. There's one
  when the page opens, at each dawn, and just before each storm, each press that pours, brushes, melts
  or takes hold of a stone, each sculpture that's opened and each start over. Forward ends at the world
  that you left. Going on, opening a sculpture or starting over drops any later moments.
- **Keep** (K) puts the world on a **shelf** in this browser, which all of its tabs share. It holds
  twelve. Opening a sculpture also slides the picture as it was, and deleting one asks first.
- **A reload** brings back the world that was in view, slid as it was. With several tabs, it's the one
  that was saved last. **Start over** brings back the opening field, and leaves the shelf alone.
- **A saved world that's cut short, or breaks a rule,** is called damaged and is never opened. On the
  shelf it stays until it's deleted, and at a reload the opening field takes its place. If the browser
  won't store something the page says so, at each Keep and once for the reload's copy.

These buttons are in the top right corner. Where the ticket for them is silent, I chose these.

- A moment that's the same as the one just before it isn't listed again, and Back passes over one
  that's the same as the world in view. A world that recurs later, as after Start over, is a new moment.
- Using a tool or changing the sun's path lets dust and stones move again, and leaves the sun paused.
  Any press above the bedrock's line counts, even one that finds nothing to work on.
- A press of Brush or Melt gets its moment as it begins, even in the open sky, since it may be dragged
  on from there. If a dawn or a storm comes while it's held, Back stops there first.
- Start over doesn't slide the picture, so Back undoes all of it.
- Glints, wisps and drips aren't part of a world, and don't come back with it.
- The reload's copy is saved every five seconds, and when the tab is hidden, shown or closed. If it
  can't be, the last one that could be stays. A damaged one is written over.
- A damaged sculpture takes one of the twelve places. A number that play couldn't have left, such as a
  stone's place off the field, counts as damage. A change that breaks no rule isn't noticed.

## The rules

These are proved, of the field on the CPU. Each says where its proof stops.

- **Snow leaves a cell only as counted water or vapor** (snow.stet, world.stet). Snow, water and
  vapor always add up to the same total. Warming takes snow from one cell and adds just that much to
  the counts. In each step of a world, only that step's sunshine and Melt take snow away, so without
  Melt none goes at night or while the sun is stopped. Only a storm brings any back, and one starts
  only when it's called or when less than an eighth is left. The other tools, the dust and the stones
  leave the snow alone, and a world is swapped only as described below. That a storm does come, and
  refills the field, is only tested.
- **All that Melt takes is counted as water, and none as vapor** (melting.stet, hand.stet, world.stet,
  studio.stet). It changes no cell outside its circle, and no dust or stone. It empties each cell
  inside, but for one that other snow would hang without, which it leaves as it was. Only a press with
  Melt chosen starts it, and letting go ends it. At other times the hand changes no snow.
  As it starts, the world from just before is the latest moment, for Back to bring back as below.
  It's only tested that the circle is the cells within 5 of the pointer, which presses with Melt move
  a stone, the sun or the picture instead, and that the field is carved as before while it hovers.
- **No snow hangs in the air** (snow.stet). Each cell of it has bedrock or snow below it, straight
  down or diagonally.
- **Dust is never lost** (dust.stet, hand.stet, world.stet). The grains in the pouch, the air and the
  cells always add up to 40,000. The pouch empties only by pouring, and fills only by brushing. Which
  of those a press starts, and where the grains go on the field, are only tested.
- **A stone pushes loose dust out** (displacing.stet), once it's let go. That takes grains only from
  cells that such a stone covers and that have no snow, so frozen dust stays. It puts them only where
  there's no snow or stone, and never in the pouch. The rest is only tested: every grain that has a
  way out takes it in the same step, to the nearest room beside or on that stone or one that it
  touches, and never through snow. Stones touch if no more than a cell lies between them. If a heap
  fills all of that room, the grains raise the heap, and if the only opening is underneath, they
  wait. Falling dust passes a stone in the hand.
- **Stones are never lost** (stones.stet, hand.stet, world.stet). There are always sixteen, each with
  the shape that it began with, and moving one changes no other. The cells in which stones cast shade
  are just their footprints where they lie now, so none leaves its shade behind. A stone leaves the
  pile only in the hand, and the hand puts one back only with the brush. While the brush isn't
  pressed, the count of stones that were stacked too high rises in just the steps in which one leaves
  the field. It's only tested that the page then says so, that a footprint is the cells inside a
  stone's corners, that stones stay within the field, and that one goes back by itself only from the
  top of the grid.
- **Sliding the picture changes nothing in the world** (studio.stet, panning.stet) but the hand,
  which stays open. Nor does it drop a moment, or end a world's stillness. The exception is a tool
  that's pressed meanwhile, which goes on working under the pointer. Which presses slide, how far, and
  that tools act under the pointer, are only tested.
- **A moment comes back exactly as it was** (timeline.stet, studio.stet). Remembering a world adds all
  of it but the hand and the glints, changes no earlier moment's world, and forgets only the oldest of
  fifty. Going on drops just the moments after the one in view. Back and Forward move by one, show
  just what was remembered, change no moment and don't slide the picture. No two moments in a row are
  the same. It's only tested that one is taken at each of the right times and has the right name, and
  which controls go on.
- **Only Back, Forward, opening, starting over and a reload swap the world** (studio.stet). Every other
  order leaves the hour alone, and melts snow or moves dust and stones in or out only as the hand may.
  A world that's brought back is paused, has no press on it, and doesn't change in any step until the
  viewer goes on. Otherwise a step is just the world's own, so remembering doesn't change the carving.
  Keep changes nothing, and opening or starting over first remembers the world that it replaces. That
  the picture holds still too, and that a drag of a slider ends, are only tested.
- **A saved world reads back as it was written** (saved.stet): each cell of snow and dust, each falling
  grain, each stone's pose, the sun, the hour, the storm and the slide. That's so if its numbers are in
  range, and it's only tested that play keeps them there. Whatever is read, from any text, keeps the
  rules above for the totals of snow and dust, for hanging snow and for the sixteen stones, and a text
  that's refused changes nothing. That one which is cut short is refused, and that the page stores and
  fetches the right text at the right time, are only tested.
- **A sculpture is deleted only after the viewer says yes** (app.stet, shelf.stet), and nothing but
  Keep and Delete writes to the shelf. Keep writes only after finding fewer than twelve there, and
  counts as kept only if the browser says that it's stored. It's only tested that each gets a key of
  its own, that the one deleted is the one asked about, and what the page says. A lock stops two tabs
  from both taking the last place, which a test's tabs can't try. By hand, five pages that pressed
  Keep together filled just twelve.
- **A shaded cell gets no direct sunlight** (field.stet, ray.stet, light.stet, carving.stet). Shade is
  cast by snow, stone or 8 grains of dust in a cell, and by nothing else. Each beam that strikes
  anything starts above the grid and goes the sun's way, along a straight line that skips no cell,
  to the first shade or bedrock on it. Each reflection starts at the hit before it, and stops in the
  same way. A hit warms the snow that it struck, or the snow straight under the heap that it struck.
  No cell loses more snow than the heat of the hits on it, **or on a neck under it**, so any other
  cell loses none. Working out the sun's direction from its path, that the beams are evenly spread
  and all land, and which way a reflection goes, are only tested.
- **Reflections never hand out more energy than arrived** (light.stet, carving.stet). At each hit,
  what's reflected and what's absorbed add up to what came in, and the next hit gets just what was
  reflected. A step's beams together bring no more than the sun gave, and take no more snow than that
  pays for. The heat that they give the snow is all used, but for rounding, unless a cell runs out.
  How it's shared between water and vapor, which the wind decides, is only tested.
- **Thin dust speeds melting, and thick dust slows it** (cover.stet, field.stet, light.stet). A cell's
  cover is the grains in it, and the loose ones stacked on it up to the first gap, snow or stone.
  Each hit is shared out by the cover that's there. One of 100 units or more gives snow under 1 to 20
  grains more heat than clean snow, under 24 or more it gives less, and under 32 it gives none. That
  snow **can still be warmed from a neck under it.**
- **Necks** (snow.stet, carving.stet) are the one exception to those rules about shade and dust. If
  a cell is the only footing of snow in the row above, its heat goes up to that snow, and on up for as
  long as the same is true. The one cell where it stops takes all of it, even in shade, under a stone
  or under 32 grains. That's meant: it keeps a blade from being cut through, and an undercut pedestal
  from standing for ever. It goes no further: heat never moves down or along a row, across a gap, to
  snow that has another footing, or out of a cell that has snow on both sides. No heat is added on
  the way, and the dust that counts is the dust where the beam struck.

### The picture

The picture smooths the cells, and works out its own outline and shadows. It's proved
(draw/packing.stet) that the GPU is told of shade in just the cells that cast it, and that any snow
above the lowest row stands on a cell that's drawn full. So a neck that's nearly gone looks thicker
than it is.

What the shaders make of that is only tested. Their code for the outline and the shadows is run on the
CPU (draw/maps.tests), on thin blades and on a field as it ages, and the outline's on Melt's caves
too. No speck may float, the outline has to be within a cell of the field's, and shadows have to end
where nearby rays do, for twenty places of the sun. A nearly empty cell at the surface stops a ray but
may be too faint to see, and a shadow's edge is soft. In a browser, the shadows are compared with the
field's on the first screen, and two blades' outlines on the seventh day.

### The rest

The rest is only tested: that blades, pits and pedestals form, that blades lean toward the sun, how
dust slides and stones topple, the opening field, and the controls. Tests on many drawn cases check
that stones come to rest apart, never hang in the air and never sink over packed snow, that dust
which is poured in the open goes only down and sideways, that it slides across the join as it does
anywhere, and that a storm lifts it only on snow. The words' contrast in a storm is worked out from
the style sheet's colors. A strip of the foreground is checked to be clear of the controls in 81
sizes of window, from 320 by 320 up, and in 72 the corner's buttons to be clear of the words and to
leave the sun's ring in reach.

Saving and remembering were timed by hand in Chromium, with no GPU. Each takes the page about 2 to 7
ms, even with every grain in a cell of its own, since the text is written on another core. A saved
world is about 50 KB, or 720 KB with its dust spread like that, and fifty moments take 55 to 70 MB.
With Melt's ribs all through the field, one came to 320 KB.

The page's tests look in the picture for the sun, stars, sunlit and shaded snow, stones, dust, glints,
wisps, drips, flakes, storm cloud, mountains, the reflection and the tools' circles. The distant
blades, the fair-weather clouds and the spread of the pool have only been looked at. It has been run
on a software GPU alone, so its frame rate on a real one is unknown. Some indexes and number ranges
are checked at run time, but none of the rules above is.

Where the brief is silent, I chose these. The field's two ends are joined, so a wide window shows it
again. Snow never slides or falls, since then it would leave a cell as neither water nor vapor. Dust
that's poured inside snow, a stone or a heap comes out on top, or beside the stone or heap if snow
hangs over it. The meltwater is a count, which the pool shows, and it doesn't flow.

## The code

It's all in site/src. Start with world.stet, which takes one step of everything, on the CPU and
without the page. The files named above keep the rules, and carving, sliding, toppling, displacing,
storm and hand change the field through them. proofs/ has the lemmas for carving.stet. draw/ has the
shaders, beginning with draw/picture.stet. studio.stet has the world with its pace and its timeline,
and obeys the viewer's orders. The page is app.stet, surface.stet, controls.stet, gallery.stet and
session.stet. Sliding the picture is called panning there, since sliding.stet is about dust.
saved.stet turns a world into text, which reloading.stet and shelf.stet keep in the browser. The
folder saved/ records that format, so run `stet accept` if it changes.

The controls use Stet's look, icons, tooltips, toasts, dialogs and shortcuts, and extra/gestures reads
the wheel. Its drags wait to rule out a tap and follow every finger, so they aren't used, and
extra/zoomable is for a picture that has edges. extra/undo doesn't show its steps, which need names
and mustn't repeat. `storage.records` shows a record before it's stored, and `storage.slot` follows
other tabs and reads the whole world after each of their saves, so the page calls `Storage` itself.
The shelf is a grid of pictures in a fixed order, and not a table. The two sliders have one thumb
each, so they're the browser's own.
