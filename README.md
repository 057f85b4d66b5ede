# Sculpting Ice With Shade

A high snowfield, seen in profile, which the sun carves into blades, pits and pedestals. Light
bounces about in the hollows and melts them deeper, while the tips stand in the dry wind and only
waste slowly to vapor. A day lasts 24 seconds. When little snow is left, a storm brings it all back.

It's written in Stet, and needs a browser that has WebGPU. `stet run` serves it, and `stet test`
runs its tests.

- **Dust** (key 1). A thin sweep darkens the snow and digs pits. A thick heap protects it, and is
  left on a cone. As slopes steepen, dust slides off into the pits.
- **Stone** (2). Set down any of sixteen stones, or drag one. Its shade leaves it on a stalk, and it
  tips off if that wears away from under it.
- **Brush** (3) takes back stones and loose dust.
- **The sun.** Drag the ring in the sky, or use the sliders. Blades lean toward noon. A narrow arch
  cuts tall ones, and a broad arch undercuts stones.
- Pause the sun (P), hurry the days (F), or call the storm (S).

## The rules

These are proved, of the whole numbers in which the field is kept.

- **Snow leaves a cell only as counted water or vapor** (snow.stet). Snow, water and vapor always add
  up to the same total. Warming takes snow from one cell and adds just that much to the counts, and
  laying fresh snow takes none from any cell. Nothing else can change a cell.
- **No snow hangs in the air** (snow.stet). Each cell of it has bedrock or snow below it, straight
  down or diagonally. To keep that true, a neck that's one cell wide passes its heat up to the tip.
- **Dust is never lost** (dust.stet). The grains in the pouch, the air and the cells always add up
  to 40,000.
- **Stones are never lost** (stones.stet). There are always sixteen, and moving one changes neither
  its shape nor any other stone. That those on the field stay within it is only tested.
- **A shaded cell gets no direct sunlight** (ray.stet, light.stet). A sunbeam's first hit is the
  first snow, stone, thick dust or bedrock on its line, and that line is straight and skips no cell.
  A hit's heat is assigned to the cell that it struck, or to snow straight below the dust that it
  struck. That beams come from the sun's direction, that the heat is then applied where it was
  assigned, and that a stone's cells match its shape, are only tested.
- **Reflections never hand out more energy than arrived** (light.stet, carving.stet). At each hit,
  what's reflected and what's absorbed add up to what came in, and the next hit gets just what was
  reflected. A beam never takes more snow than its energy pays for.
- **Thin dust speeds melting, and thick dust slows it** (cover.stet). A hit of 100 units or more
  gives snow under 1 to 20 grains more heat than clean snow, under 24 or more it gives less, and
  under 32 it gives none. Counting the grains that lie on a cell is only tested.

The rest is only tested: that blades, pits and pedestals form, that blades lean toward the sun, how
dust slides and stones topple, the storm, and the controls. The page's tests look in the picture for
the sun, stars, sunlit and shaded snow, stones, dust, glints, wisps, drips, flakes, storm cloud,
mountains and the reflection. The distant blades, the fair-weather clouds and the spread of the pool
have only been looked at. It has been run on a software GPU alone, so its frame rate on a real one
is unknown.

Where the brief is silent, I chose these. The field's two ends are joined. Snow never slides or
falls, since then it would leave a cell as neither water nor vapor. A stone that's stacked above the
top of the grid goes back in the pile. The meltwater is a count, which the pool shows, and it doesn't
flow.

## The code

It's all in site/src. Start with world.stet, which takes one step of everything, on the CPU and
without the page. The files named above keep the rules, and carving, sliding, toppling, storm and
hand change the field through them. draw/ has the shaders, beginning with draw/picture.stet. The page
is app.stet, controls.stet and session.stet.

The controls use Stet's look, icons, tooltips and shortcuts. There are no tables, lists or dialogs,
so no other part fits, and the two sliders have one thumb each, so they're the browser's own.
