# Sculpting Ice With Shade

A high snowfield, seen in profile, which the sun carves into blades, pits and pedestals. Light
bounces about in the hollows and melts them deeper, while the tips stand in the dry wind and only
waste slowly to vapor. A day lasts 24 seconds. When little snow is left, a storm brings it all back.

It's written in Stet, and needs a browser that has WebGPU. `stet run` serves it, and `stet test`
runs its tests.

- **Dust** (key 1). A thin sweep darkens the snow and digs pits. A thick heap protects it, and is
  left on a cone. As slopes steepen, dust slides off into the pits. Dust that's poured in a cave fills
  all the room that it can reach there, through heaps and stones but not between the corners of snow.
  Once there's none it comes out on top of the snow, even if it was poured inside a stone.
- **Stone** (2). Set down any of sixteen stones, or drag one. Its shade leaves it on a stalk, and it
  tips off if that wears away from under it. One that's stacked above the top of the grid, as a storm
  can do, would cast no shade. It goes back to the pile, and a notice says so for six seconds.
  If more follow meanwhile, that one notice counts them. A double click in the high sky can bring that
  notice too.
- **Brush** (3) takes back stones and loose dust.
- **Melt** (4) turns the snow within 5 cells of the pointer to water at once, going by the cells'
  centers, in any weather and at any hour. **It's the one way, besides sunshine, for snow to go.** Dust
  that was frozen in comes loose. As with Dust, a press that begins on a stone moves the stone.
  No snow may hang in the air, so Melt leaves any cell that's the only footing of snow above it. It
  thins a blade's foot and doesn't cut through, so take a blade off from its tip down. A sideways drag
  leaves ribs, which look like pale ice, and an upward one leaves needles. Like the brush, it works
  where the pointer is seen, so a fast drag skips snow.
- **The sun.** Drag the ring in the sky, or use the sliders. Blades lean toward noon. A narrow arch
  cuts tall ones, and a broad arch undercuts stones. On an upright phone, the sliders can put the ring
  outside the window.
- **Slide the field,** without end, by dragging the foreground or with the wheel or a trackpad. The
  sky, the mountains and the sun stay put. A press that begins below the bedrock's line works no tool.
- Pause the sun (P), hurry the days (F), or call the storm (S).
- **With no mouse,** Tab to the picture. The arrows move a mark, and the space bar presses there.
  Push the mark against the left or right edge to slide the field.

The count rounds water and vapor each to the nearest whole percent, with an exact half going up for
water and down for vapor. Snow is the rest of 100. The shelf works out the same figure from each world.

S calls a storm without asking, and one comes by itself after some minutes unless the sun is paused.

## Going back, and keeping

A *world* is the snow, water and vapor, every grain and stone, the pouch, the sun's path, the day and
hour, and any storm. When one is brought back, the sun is paused, any press ends, a stone that was in
the hand is let go where it was, and everything holds still. Unpausing, hurrying, calling a storm,
using a tool or changing the sun's path goes on from there. Sliding the picture doesn't.

- **Back** (Z) and **Forward** (X) go through the latest 50 *moments*, until a reload. There's one
  when the page opens, at each dawn, and just before each storm, each press that pours, brushes, melts
  or takes hold of a stone, each sculpture that's opened and each start over. Forward ends at the world
  that you left. Going on, opening a sculpture or starting over drops any later moments.
- **Keep** (K) puts the world on a **shelf** in this browser, which all of its tabs share. It holds
  twelve. Opening a sculpture also slides the picture as it was, and deleting one asks first. A double
  click on a sculpture also uses the tool on it, which Back undoes.
- **A reload** brings back the world that was in view, slid as it was. With several tabs, it's the one
  that was saved last. **Start over** brings back the opening field, and leaves the shelf alone.
- **Once you've worked in another tab, this one stops saving the reload's copy** until you work in it
  again. *Work* is using a tool, sliding the picture, or any control that changes the world or its pace.
  It isn't work when a tab is shown, hidden or closed, when the pointer passes over it, or when its sun
  goes on. Work that was done before a tab was opened doesn't stop that tab saving. Keep always works.
  The rule has these limits, so Keep what you mustn't lose.
  - There's still one copy. Any work in an old tab, even a turn of the wheel, saves its world over the
    newer one. A tab doesn't say that it has stopped saving, and reloading it shows the other's world.
  - A tab that's opened beside another, within five seconds of work there, may start from the copy
    before that work, and may save it.
  - Tabs can miss each other's last few milliseconds, and work that's done while the browser's storage
    is full is protected only once there's room. A tab that still runs a version from before this rule
    neither keeps it nor is protected by it.
- **A saved world that's cut short, or breaks a rule,** is called damaged and is never opened. On the
  shelf it stays until it's deleted, and at a reload the opening field takes its place. If the browser
  won't store something the page says so, at each Keep and once for the reload's copy.

These buttons are in the top right corner. Where the ticket for them is silent, I chose these.

- A moment that's the same as the one just before it isn't listed again, and Back passes over one
  that's the same as the world in view. A world that recurs later, as after Start over, is a new moment.
- Using a tool or changing the sun's path lets dust and stones move again, and leaves the sun paused.
  Any press above the bedrock's line counts, even one that finds nothing to work on, so after Back
  such a tap drops Forward.
- A press of Brush or Melt gets its moment as it begins, even in the open sky, since it may be dragged
  on from there. If a dawn or a storm comes while it's held, Back stops there first.
- Start over doesn't slide the picture, so Back undoes all of it.
- Glints, wisps and drips aren't part of a world, and don't come back with it.
- A tab that may save the reload's copy does so every five seconds, and when it's hidden, shown or
  closed. If it can't, the last one that could be saved stays. A damaged one is written over.
- These aren't work: choosing a tool, Keep, looking at the shelf or deleting from it, a press on the
  foreground that doesn't slide it, Back or Forward with nowhere to go, and calling a storm that's
  already blowing. A tool that's held still is work, until another tab is worked in.
- A damaged sculpture takes one of the twelve places. A number that play couldn't have left, such as a
  stone's place off the field, counts as damage. A change that breaks no rule isn't noticed.

## The rules

These are proved of the field on the CPU, and each says what's only tested. One gap is common to all
of them: it's only tested that each button, key and press does the job that it's meant to. For
example, that Pause stops the sun, and that no control but the storm's calls one, aren't proved.

- **Snow leaves a cell only as counted water or vapor** (snow.stet, world.stet). Snow, water and
  vapor always add up to the same total. Only sunshine and Melt take snow away, and the sun takes none
  at night or while it's stopped. Only a storm brings any back, and one starts only when it's called
  or when less than an eighth is left. That a storm does come, and refills the field, is only tested.
- **The three counts add up to 100, and each is less than a point from the truth** (readout.stet). They're
  rounded as described above. That the page and the shelf show those figures is only tested.
- **All that Melt takes is counted as water, and none as vapor** (melting.stet, hand.stet, world.stet,
  studio.stet). It empties each cell in its circle, except those that other snow would hang without.
  It changes no other cell, and no dust or stone. It works only during a press that began with Melt
  chosen, and the world from just before that press is remembered, as described below.
  It's only tested that the circle is the cells within 5 of the pointer, which presses move a stone,
  the sun or the picture instead, and that the field is carved as usual while Melt isn't pressed.
- **No snow hangs in the air** (snow.stet). Each cell of it has bedrock or snow below it, straight
  down or diagonally.
- **Dust is never lost** (dust.stet, hand.stet, world.stet). The grains in the pouch, the air and the
  cells always add up to 40,000. The pouch empties only by pouring, and fills only by brushing. Where
  the grains go on the field is only tested.
- **Poured dust lands** (landing.stet). It's proved only that the place found for a grain has room,
  and has no snow in it, nor a stone that's been let go. The rest is tested, on drawn caves with stones
  in them: a grain that's inside something lands in its next step, and leaves a hollow only when that's
  full. The page's pace was timed by hand (see The rest).
- **A stone pushes loose dust out** (displacing.stet), once it's let go. The proof covers only which
  grains may move: those inside such a stone that aren't frozen in. They may go only where there's no
  snow or stone, and never to the pouch. It's only tested that they do come out. Every grain that has
  a way out takes it at once, and never through snow. It goes to the nearest room beside or on that
  stone, or a stone that's no more than a cell from it. If a heap fills that room, the grains raise
  the heap, and if the only opening is underneath, they wait. That falling dust passes a stone in the
  hand is only tested too.
- **Stones are never lost** (stones.stet, hand.stet, world.stet). There are always sixteen, each with
  the shape that it began with, and none leaves its shade behind when it moves. A stone leaves the
  pile only in the hand, and the hand puts one back only with the brush. If any go back while the
  brush isn't pressed, the world notes that some were stacked too high, and it never notes that
  unless one has gone back. It's only tested that the page then says so with the right count, that a
  stone's shade has its shape, that stones stay within the field, and that one goes back by itself
  only from the top of the grid.
- **Sliding the picture changes nothing in the world** (studio.stet, panning.stet). It drops no
  moment, and a world that's holding still stays still. The exception is a tool that's pressed
  meanwhile, which goes on working. Which presses slide, how far, and that tools act under the
  pointer, are only tested.
- **A moment comes back exactly as it was** (timeline.stet, studio.stet). Back and Forward move by
  one, show just what was remembered, change no moment and don't slide the picture. A new moment
  changes no earlier one's world, and only the oldest of fifty is forgotten. Going on drops just the
  moments after the one in view. It's only tested that a moment holds the whole world, that one is
  taken at each of the right times and has the right name, and which controls go on.
  A world that's the same as the latest moment isn't remembered again. Two worlds are the same just
  when every part of them is (world.stet), leaving aside the dice, the hand, the glints, wisps and
  drips, and the count of notices. So a change to the snow alone, or the storm alone, makes a new world.
- **Only Back, Forward, opening, starting over and a reload swap the world** (studio.stet). Opening
  and starting over first remember the world that they replace, and Keep changes nothing in it. A
  world that's brought back is paused, has no press on it, and doesn't change until the viewer goes
  on. Remembering doesn't change the carving. That the picture holds still too, and that a drag of a
  slider ends, are only tested.
- **A saved world reads back as it was written** (saved.stet): each cell of snow and dust, each falling
  grain, each stone's place and angle, the sun, the hour, the storm and the slide. The exception is a
  world with a number out of range, which is called damaged. It's only tested that play never leaves
  one. Any world that's opened has all of its snow, dust and stones, and no hanging snow, and trying
  to open a damaged sculpture changes nothing. It's only tested that one which is cut short is called
  damaged, and that the page stores and fetches the right world at the right time.
- **A tab doesn't save over newer work** (app.stet, studio.stet). It's proved that an order which isn't
  counted as work leaves the world, its pace and the slide alone, that moving an unpressed pointer is
  never counted, and that the reload's copy is written only after a check for another tab's work has
  passed. It's only tested that each piece of work leaves its mark in the browser, that the check reads
  those marks rightly, and that a tab which may save does.
- **The page deletes a sculpture only after the viewer says yes** (app.stet, shelf.stet), though
  clearing the browser's data still empties the shelf. Nothing but Keep and Delete writes there. Keep
  writes only after finding fewer than twelve, and counts a sculpture as kept only if the browser says
  that it's stored. It's only tested that Keep never writes over another, that the one deleted is the
  one asked about, and what the page says. The lock that stops two tabs from both taking the last
  place was only tried by hand: five pages that pressed Keep together filled just twelve.
- **A shaded cell gets no direct sunlight** (field.stet, ray.stet, light.stet, carving.stet). Shade is
  cast by snow, stone or 8 grains of dust in a cell, and by nothing else. A beam comes from above the
  grid, goes the sun's way in a straight line, and stops at the first shade or bedrock. Its reflection
  starts there, and stops in the same way. Each such *hit* warms the snow that it struck, or the snow
  straight under the heap that it struck. The sun takes no more snow from a cell than the hits on it
  pay for, **or those on a neck under it** (see Necks). Working out the sun's direction from its path,
  that the beams are evenly spread and all land, and which way a reflection goes, are only tested.
- **Reflections never hand out more energy than arrived** (light.stet, carving.stet). At each hit,
  what's reflected and what's absorbed add up to what came in, and the next hit gets just what was
  reflected. All the beams together bring no more than the sun gave, and take no more snow than that
  pays for. The heat that they give the snow is all used, but for rounding, unless a cell runs out.
  How it's shared between water and vapor, which the wind decides, is only tested.
- **Thin dust speeds melting, and thick dust slows it** (cover.stet, field.stet, light.stet). Snow
  under 1 to 20 grains gets more of a hit's heat than clean snow does. Under 24 or more it gets less,
  and under 32 it gets none, though it **can still be warmed from a neck under it.** That counts the
  grains in the cell, and the loose ones stacked on it up to the first gap, snow or stone. Rounding
  can hide the difference for the faintest hits, which have under 100 of a full beam's 2,800 units.
- **Necks** (snow.stet, carving.stet) are the one exception to those rules about shade and dust. A
  neck is a cell that's the only footing of snow in the row above, like the threads and ribs that Melt
  leaves. Its heat goes up to that snow, and on up if that's a neck too. The cell where it stops takes
  all of it, even in shade, under a stone or under 32 grains. That's meant: it keeps a blade from being
  cut through, and an undercut pedestal from standing for ever. Heat never moves down, along a row or
  across a gap, to snow that has another footing, or out of a cell that has snow on both sides. None
  is added on the way, and the dust that counts is the dust where the beam struck.

### The picture

The picture smooths the cells, and works out its own outline and shadows. It's proved
(draw/packing.stet) that the GPU is told of shade in just the cells that cast it, and that any snow
above the lowest row stands on a cell that's drawn full. So a neck that's nearly gone looks thicker
than it is.

What the shaders make of that is only tested. Their code for the outline and the shadows is run on the
CPU (draw/maps.tests), on thin blades and on a field as it ages, and the outline's on Melt's caves
too. No speck may float, the outline has to be within a cell of the field's, and shadows have to end
where nearby rays do, for twenty places of the sun. A nearly empty cell at the surface stops a ray but
may be too faint to see, and a shadow's edge is soft. In a browser, the shadows are compared with the
field's on the first screen, and two blades' outlines on the seventh day.

### The rest

The rest is only tested: that blades, pits and pedestals form, that blades lean toward the sun, how
dust slides and stones topple, the opening field, and the controls. Tests on many drawn cases check
that stones come to rest apart, never hang in the air and never sink over packed snow, that dust
which is poured in the open goes only down and sideways, that it slides across the join as it does
anywhere, and that a storm lifts it only on snow. The words' contrast in a storm is worked out from
the style sheet's colors. A strip of the foreground is checked to be clear of the controls in 81
sizes of window, from 320 by 320 up, and in 72 the corner's buttons to be clear of the words and to
leave the sun's ring in reach.

Saving and remembering were timed by hand in Chromium, with no GPU. Each takes the page about 2 to 7
ms, even with every grain in a cell of its own, since the text is written on another core. A saved
world is about 50 KB, or 720 KB with its dust spread like that, and fifty moments take 55 to 70 MB.
With Melt's ribs all through the field, one came to 320 KB.

Pouring was timed there too, with nothing drawn. With or without a stone in it, a sealed cave that's
overflowing keeps 55 to 60 frames a second, much as a pour in the open does. A saved world with 15,000
grains stuck in the air lands them all in one step, which is about twice the usual work.

The page's tests look in the picture for the sun, stars, sunlit and shaded snow, stones, dust, glints,
wisps, drips, flakes, storm cloud, mountains, the reflection and the tools' circles. The distant
blades, the fair-weather clouds and the spread of the pool have only been looked at. It has been run
on a software GPU alone, so its frame rate on a real one is unknown. Some indexes and number ranges
are checked at run time, but none of the rules above is.

Where the brief is silent, I chose these. The field's two ends are joined, so a wide window shows it
again. Snow never slides or falls, since then it would leave a cell as neither water nor vapor. Dust
that's poured inside snow, a stone or a heap comes out on top, or beside the stone or heap if snow
hangs over it. It goes down, or aside into a stone, only if there's no other room. The meltwater is a count, which the pool shows, and it doesn't flow.

## The code

It's all in site/src. Start with world.stet, which takes one step of everything, on the CPU and
without the page. The files named above keep the rules, and carving, sliding, toppling, displacing,
storm and hand change the field through them. proofs/ has the lemmas for carving.stet. draw/ has the
shaders, beginning with draw/picture.stet. studio.stet has the world with its pace and its timeline,
and obeys the viewer's orders. The page is app.stet, surface.stet, controls.stet, gallery.stet and
session.stet.
saved.stet turns a world into text, which reloading.stet and shelf.stet keep in the browser. The
folder saved/ records that format, so run `stet accept` if it changes.

The controls use Stet's look, icons, tooltips, toasts, dialogs and shortcuts, and extra/gestures reads
the wheel. Its drags wait to rule out a tap and follow every finger, so they aren't used, and
extra/zoomable is for a picture that has edges. extra/undo doesn't show its steps, which need names
and mustn't repeat. `storage.records` shows a record before it's stored, and `storage.slot` follows
other tabs and reads the whole world after each of their saves, so the page calls `Storage` itself.
The shelf is a grid of pictures in a fixed order, and not a table. The two sliders have one thumb
each, so they're the browser's own.
