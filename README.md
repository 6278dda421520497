# An Afternoon Thunderhead

Order a sky, and watch it grow. The page releases 310 bubbles of warm air over a plain. They cool
as they rise, turn to cloud at the condensation height, and spread out when they can climb no more.
Their trails are painted as billows that shade one another, from small puffs to an anvil storm.
Wet air adds layers around them, from mares' tails to a gray sheet with scud under its rain.

It's written in Stet, whose pages are experimental. It has been tried only in Chromium.

    stet run --watch    # serves it at http://127.0.0.1:8080, and needs Node 22.15 or later
    stet prove          # proves the claims
    stet test --scripts # runs the tests, many of which need Chromium
    stet release        # writes the site to site/dist

## Using it

- **Drag the dots** to set the temperature and humidity at each height, and **the arrows** to set the
  wind. Sweep a mouse up or down to draw a whole curve. The arrow keys work too, and Escape cancels a
  drag.
- A click on a dot, an arrow or a blank part of the chart sets the nearest value. A click or tap on one
  of its numbers or words changes nothing, even if it slips by 3 pixels. A longer move is a drag.
- A finger's swipe up or down scrolls the controls, and changes nothing, wherever among them it starts.
  So on the chart or the Humidity slider, a finger counts once it has set off sideways by 8 pixels, or
  when it's lifted without having scrolled.
- The chart stays still during a drag, and while a mouse holds it, the wheel and the keys don't scroll.
  If the caption shortens while the controls are scrolled, it leaves a gap until they're scrolled back.
- The dashed curve is the tower's strongest bubble. It gains energy where the gap is red, and loses
  it where it's blue. As on a forecaster's chart, the lines of equal temperature lean to the right.
- The word "Condensation" is at the left end of its line, or at the right if a temperature's dot or
  label is in the way. A label that's level with it keeps to its own half of the plot.
- Dry air aloft starves a tower, since the humidity at a bubble's own height decides how much
  evaporation chills it. Air that's over 90% makes a layer of cloud. Humidity runs from 10 to 100
  aloft, and from 10 to 90 at the ground.
- **The Humidity slider** moves just the ground's, and with it the cloud's base. **The strip under the
  picture** sets the hour. Try a storm at about 7:15 pm, and stay for the lightning.
- **New bubbles** grows another cloud in the same air. The buttons beside it replay the growth, show
  the bubbles' trails, undo, redo, copy a link and save the picture. The address follows the
  sky, so a bookmark keeps it. Undo covers the weather, and not the hour.
- **Save the picture** gives the finished picture of the air, bubbles, hour and trails that were on the
  page at the press, under that sky's title. The page says "Saving the picture…" until the file comes,
  and a change that's made meanwhile is painted after it. Saving another sky meanwhile gives a second
  file. A double click gives one, and so does saving a picture that's already waiting.
- A link ends with the eight humidities from 2 km up. An older link has none, and gets the ground's
  humidity at every height, as the first six ready-made skies do. Any other count is refused.

## The rules

The proofs hold for any air and any set of bubbles, and no rule relies on a check at run time. They
don't rule out a crash or a hang, and those about the page rest on Stet's experimental model of one.

They're about the clouds that are worked out, and not the finished picture. It's proved that a sky
reaches the renderer, which paints it, with just its own billows, layers, scud and condensation height.
It's only tested that the page sends the new sky after each change, that the renderer's pixels are
right and reach the screen, and that the caption prints what was worked out.

**1. No cloud forms below the computed condensation height.**

None is shown there either, growing or finished, beyond the blur of a rough draft's own pixels. After
a change, the last sky's picture stays until a draft of the new one has dissolved over it. Any skies
that are waiting to be saved are shown first.

- *Proved:* every billow's center, every layer and the scud are at or above it. The renderer puts its
  floor there and finds no billow under the floor, which is what cuts the lowest ones off flat.
- *Only tested:* the height's own formula, which is compared with Bolton's for every temperature and
  humidity that can be ordered. Also that the floor on the screen is within one of a draft's pixels of
  the renderer's: as a cloud grows in three sizes of window, during a drag, and during a dissolve.

**2. A bubble spreads into a flat top only after it becomes cooler than the air around it.**

The air ends at 16 km. A bubble that gets there strictly cooler than the air stalls there, and settles
and spreads like any other. One that's as warm as the air there, or warmer, doesn't spread.

- *Proved:* every billow of a flat top forms after its own bubble has climbed through the air that was
  set, and has stalled cooler than that air. Every other billow is round, and forms where its bubble
  is at the time, give or take the bubble's radius to each side. The renderer adds no billow before
  its time. The growth is shown in stages, which never run ahead of the bubbles.
- *Only tested:* that a bubble settles just where it was last as warm as the air, how far a flat top
  reaches, how a billow swells, and that the page paints the right stage as the growth plays.

**3. Changing the light leaves the billows, the layers and the scud exactly as they were.**

- *Proved:* setting the hour changes none of them, and nor does lighting them in the renderer. They
  depend only on the air and the set of bubbles. The compiler checks that, once the page has started,
  nothing can grow a cloud but a link, the presets, the chart, the humidity, the row of buttons and
  the shortcuts.
- *Only tested:* that the painted outline of a storm, and of each dapple and scrap, stays the same.

**4. Layers lie at just those heights, from the condensation height up, where humidity is over 90%.**

Each unbroken stretch is one layer, with its ends to the nearest meter, and a dot at exactly 90 parts
two. None is painted below the condensation height.

- *Proved:* every meter of a layer is wet and at or above that height, and every such meter is in a
  layer. The layers come lowest first, and touch only at a dot that isn't over 90.
- *Only tested:* that a layer is painted at all, that it hides nothing under its own base, such as a
  tower's foot, and that what's above shows only through gaps or a veil.

**5. Old links and the first six ready-made skies keep exactly their billows, and have no layer.**

- *Proved:* air with the ground's humidity at every dot has just that at every height, and no layer.
- *Only tested:* that an old link is read as such air, and that its billows are the same. The six old
  ready-made skies and 100 random old links are compared with checksums from before humidity aloft.

**6. There's scud only under nimbostratus, and never more than 600 m beneath its base.**

It hangs from that base down 600 m, or to the condensation height if that comes first. It never hangs
under that height, so a sheet that starts right there has none, as in Gray day with 100 at 4 km. Scud
isn't a layer, so its air needn't be wet.

- *Proved:* a sky has scud just when it has nimbostratus with room beneath it. The scud spans just
  those heights, is under every layer, and has the wind halfway up it.
- *Only tested:* which layers are nimbostratus, and the wind between two arrows. Also that scraps are
  painted, how much they cover, how dark they are, which way and how far they stream, that they hide
  no part of a heap that's lower, and that they're in the growth and a saved picture.

**7. Scud changes no sky's billows, layers, title or four figures.**

- *Proved:* scud never takes the title, which goes to the bubbles or the lowest layer.
- *Only tested:* the rule itself. 100 random wet skies, 40 of them with scud, are compared with a
  checksum from before there was scud.

**8. Scrolling the controls, or clicking a number or word in the chart, never changes the sky. A level
drag changes only the dot that was taken hold of.**

- *Only tested:* swipes from every part of the controls, clicks on every word of three skies' charts,
  and drags in five sizes of window, scrolled and not. Touch is Chromium's emulation of it.

**9. A saved picture is of the sky and hour on which Save was pressed.**

- *Only tested:* each way of changing the picture is tried while a save waits, and the file is compared
  byte for byte with one that was left alone.

These are proved too.

- A bubble cools all the way up, and stalls just when it ends its climb cooler than the air, at 16 km
  too. No billow's top is higher than its bubble went, so none passes 16 km.
- The first bubble starts as warm as the chart's, and mixes as little. That it follows the chart's
  curve, and that no other goes higher, is only tested.
- A bubble that goes on climbing for its own radius after it condenses leaves a billow, if that
  radius is at least 2 m. One spreads just when it mixes little enough, and stalls and settles at
  or above the condensation height. So one from the core spreads if it was ever as warm as the air
  after it condensed, and ends its climb cooler. That any bubble gets that far is only tested.
- The caption's base and top are the bubbles' cloud's, and it names a flat top only if that cloud is
  flat. The bubbles' names are only given at the depths below. No stratocumulus cumulogenitus has its
  top above 4 km, and an altocumulus cumulogenitus has it above that but not above 7 km. Choosing
  among the names that those allow, such as whether a cloud is icy enough to be a cumulonimbus, is
  only tested, on both sides of each edge.
- The title goes to the bubbles or to the lowest layer by the rule below. It says that the sky is clear
  just when there are no billows and no layers, and a cumulonimbus always keeps it. A layer's own name
  and cover are only tested, the name on both sides of each edge.
- Spread gives a figure just when the cloud is flat, whatever its name, and so never for a storm that
  "has no anvil". It's "Slight" if a bubble has spread but the cloud isn't flat, and "None" if none
  has. Measuring the width, from the leftmost sheet to the rightmost, is only tested.

| From base to top | Name |
|-|-|
| Under 1.5 km | Cumulus humilis |
| 1.5 to 3 km | Cumulus mediocris, or by the next table if it's flat |
| 3 to 4 km | Cumulus congestus, or by the next table if it's flat |
| 4 km or more | The same, unless it's icy. Then cumulonimbus calvus, or incus if it's flat |

| Top above the ground, before rounding | Name |
|-|-|
| Up to and including 4 km | Stratocumulus cumulogenitus |
| Above that, up to and including 7 km | Altocumulus cumulogenitus |
| Above 7 km | The one that it would have if it weren't flat |

A cloud is flat if it has spread wider than nine tenths of its depth, and icy if a bubble has cooled
below -30 °C.

A layer covers about a tenth of the sky for each point by which its stretch's wettest dot passes 90,
even if that dot is under the condensation height. The first row that fits names it.

| Layer | With gaps | Whole sky |
|-|-|-|
| At least 3 km deep, base under 4 km | Nimbostratus, which closes its gaps | Nimbostratus |
| Top above 7 km | Cirrus | Cirrostratus |
| Top above 4 km, or base at least 2 km | Altocumulus | Altostratus |
| Any other | Stratocumulus | Stratus |

The caption lists the layers, lowest first, and its four figures describe only the bubbles. The lowest
layer gets the title if there are no billows, or if it's stratus or nimbostratus and the bubbles make
no cumulonimbus. Stratus, altostratus and nimbostratus hide what's above them, and dull what's beneath.
Only cumulonimbus and nimbostratus rain, and only cumulonimbus flashes.

Every figure in kilometers is rounded to the nearest tenth, and an exact half goes up. Names and titles
go by the heights before rounding.

Scud is dark, separate scraps over about two tenths of the sky. The wind halfway up them tears them out
along its direction, and neither the hour nor New bubbles moves them. Whatever part of a heap is lower
stands in front of them, and the rain falls in front of both. The caption lists them as "Pannus", just
before the nimbostratus.

The rest is only tested: the formulas for the dew point, cooling and the sun; that dry air starves a
tower; that clouds drift downwind, and cirrus streams along its wind; the framing of shallow heaps;
the dulling under a gray sheet; the caption's updraft and its rounding; the chart, and that
"Condensation" stays clear of its temperatures; Undo and links; the keyboard; rain and lightning; a
renderer that fails to download; and the canvases, at sample pixels. How it looks was judged by eye.

## Where it takes liberties

It's a painting, and no forecast. The cooling rates are the textbook's, but the bubbles' sizes, their
mixing and how far they spread were chosen to look right.

- All the bubbles condense at one height, which comes from the air at the ground.
- A bubble that stalls just above that height may leave no billow.
- Only the few bubbles in the tower's core spread. The rest evaporate, or small puffs would have flat
  tops too.
- A bubble that only turns cooler just under 16 km has little room to spread in, so its anvil is wispy.
- The view steps back to fit a taller cloud. The scale of heights is true at the main tower, so
  farther clouds look lower than they are, and a layer sinks into haze at the horizon.
- It also steps back from low heaps that are under 1.5 km deep, and further for shallower ones.
- A layer's heights decide what it hides and how it's lit, but not the size or thickness of its dapples
  or rolls. Those are the same at any height, but shrink with the view when New bubbles makes it step
  back for a wider anvil.
- Scud's heights don't size or place its scraps either, so even a few meters of it cover two tenths of
  the sky. The scraps keep their places in the picture when the view steps back.
- A tower fades out over a layer's lowest 700 m. So if a gray sheet starts at the condensation height,
  only the feet of the heaps show, even of a storm.
- Only a gray sheet changes the light. Other layers cast no shadows.
- The bubbles' rings and trails are drawn over everything, a gray sheet too.
- The view makes room for an anvil, but doesn't follow a leaning tower. So a gale can carry a corner
  of a storm out of the picture.
- The rain and lightning are decoration. Rain isn't cloud, and falls below the base.
- With reduced motion there's no lightning, and the growth plays only when it's asked for.

## Limits

- Under about 345 pixels of width, three of the ready-made skies' buttons are cut off.
- In a light high-contrast theme, the hour's strip vanishes but for its knob, and the chart's titles
  are faint.
- A vertical swipe that starts on the hour's strip sets the hour.

## The code

It's all in site/src.

| Where | What |
|-|-|
| air, bubble, thermals, cloud, layers, scud, scene | The weather and its rules, with no vars or views |
| daylight, report, heading, plot, labels, link, presets | The sun, the caption, the chart's geometry, links and ready-made skies |
| press | Tells a press that's meant to change the air from one that isn't |
| sitting | Carries a scene's cloud, layers and scud to the renderer, unchanged |
| vapor/ | Turns billows, layers and scud into pixels by following rays. It runs as Wasm, in a worker |
| paint/ | The camera, the palette, and what's brushed straight onto the 2D canvases |
| state, growth, sharing, canvases | What the page knows |
| app, desk, chart, moisture, tools, picture, cloud_layer | The views |

The page uses Stet's look, icons, tooltips, toasts, shortcuts and undo. It leaves out tabs and
dialogs, since the controls fit one column and the picture should stay in view while they're used.
"Saving the picture…" isn't a toast, since the page can't take a plain one down when the file comes.
The chart is drawn by hand, as there's no part for one.
