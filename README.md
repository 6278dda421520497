# An Afternoon Thunderhead

This is a web page for cloud watchers. You set the temperature, humidity and wind at each height, and
it paints the sky that grows in that air, at any hour of the day.

The page releases 310 bubbles of warm air over a plain. They cool as they rise, turn to cloud at the
condensation height, and spread out when they can climb no more. Their trails become billows that
shade one another, from small puffs to an anvil storm. Wet air adds layers of cloud around them.

## Running it

The page is written in Stet, whose pages are experimental. It needs Node 22.15 or later.

    stet run --watch    # serves it at http://127.0.0.1:8080
    stet prove          # proves the claims
    stet test --scripts # runs the tests, many of which need Chromium
    stet release        # writes the site to site/dist

Under `--watch`, an edit to the code reloads the page and repaints the sky that it had. That sky's
billows may be kept too, so reload by hand to see a change to the weather's rules.

## Ordering a sky

Start from one of the nine ready-made skies, and then change it on the chart.

- **Drag the dots** to set the temperature and humidity, and **the arrows** to set the wind. Sweep a
  mouse up or down to draw a whole curve, or click to set the nearest value. The arrow keys work too,
  and Escape cancels a drag.
- **Cold air aloft builds a tower.** The dashed curve is its strongest bubble, which gains energy where
  the gap is red and loses it where it's blue. As on a forecaster's chart, the lines of equal
  temperature lean to the right.
- **Dry air aloft starves a tower, and air over 90% makes a layer.** Humidity runs from 10 to 100
  aloft, and from 10 to 90 at the ground. The Humidity slider moves just the ground's, and with it the
  cloud's base.
- **The strip under the picture** sets the hour. Try a storm at 7:15 pm, and stay for the lightning.
- **New bubbles** grows another cloud in the same air. The buttons beside it replay the growth, show
  the bubbles' trails, undo, redo, copy a link and save the picture. Undo covers the air and the
  bubbles, and not the hour or the trails.

### An example

The address follows the sky, so a link or a bookmark keeps it. With the page running, open this one.

    http://127.0.0.1:8080/?sky=1065_1_55_30_14_1_-12_-26_-41_-48_-48_-50_-10_0_10_20_30_45_55_40_25_55_55_96_55_55_55_55_55

| Numbers | What they mean |
|-|-|
| `1065` | The hour is 5:45 pm, counted in minutes after midnight. |
| `1` | This picks the set of bubbles, from 0 to 9999. |
| `55` | The humidity at the ground is 55%. |
| `30_14_1_-12_-26_-41_-48_-48_-50` | These are the temperatures in °C, every 2 km from the ground to 16 km. |
| `-10_0_10_20_30_45_55_40_25` | These are the winds at those heights, in km/h toward the right. |
| `55_55_96_55_55_55_55_55` | These are the humidities from 2 km up, so the air at 6 km is wet. |

It gives a storm that rises through a layer of dapples, with this caption.

    Cumulonimbus incus
    The bubbles freeze, turn cooler than the air around them, and spread into an anvil.
    Altocumulus, 5.7 to 6.3 km
    Condenses 1.3 km    Top 12.5 km    Spread 18.6 km    Updraft 122 km/h

An old link stops after the winds, and gets the ground's humidity at every height. A link with any
other count of numbers, or with one that's out of range, is refused as damaged.

## What's proved and what's only tested

The proofs hold for any air and any set of bubbles, and no rule relies on a check at run time. They
don't rule out a crash or a hang, and those about the page rest on Stet's experimental model of one.

They stop short of the finished picture. It's proved that a sky reaches the renderer with just its own
billows, layers, scud and condensation height. It's only tested that the page sends the new sky after
each change, that the right pixels reach the screen, and that the caption prints what was worked out.

**1. No cloud forms below the condensation height.** None is shown there either, beyond the blur of a
rough draft. After a change, the last picture stays until a draft of the new one dissolves over it.

It's proved that every billow's center, every layer and the scud are at or above that height, and that
the renderer cuts the billows off flat there. The height's own formula is only tested, against
Bolton's, and so is where the cloud's floor lies on the screen.

**2. A bubble spreads into a flat top only after it becomes cooler than the air around it.** The air
ends at 16 km, and a bubble that gets there can spread only if it's strictly cooler than the air.

It's proved that a bubble cools all the way up, and stalls just when it ends its climb cooler than the
air. Every billow of a flat top forms after its own bubble has stalled. Every other billow is round,
and forms where its bubble is, give or take the bubble's radius. No billow reaches higher than its
bubble went, or is painted before its time, and the growth's stages never run ahead of the bubbles.

An empty sky would keep this rule, so it's also proved that clouds do form. A bubble of at least 2 m in
radius leaves a billow if it climbs that far after it condenses. It spreads just when it mixes little
enough, and stalls and settles at or above the condensation height, even if it stalls at 16 km.
The first bubble starts as warm as the chart's, and mixes as little.

It's only tested that any bubble gets that far, that the first follows the chart's curve, and that no
other goes higher. So are where a bubble settles, how far a flat top reaches, how a billow swells, and
that the page paints the right stage of the growth.

**3. Changing the light leaves the billows, the layers and the scud exactly as they were.**

It's proved that they depend only on the air and the set of bubbles, and that neither setting the hour
nor lighting them changes them. The compiler checks that the hour's strip can't grow a cloud. It's only
tested that their painted outlines stay the same.

**4. Layers lie at just those heights, from the condensation height up, where humidity is over 90%.**
Each unbroken stretch is one layer, with its ends to the nearest meter, and a dot at exactly 90 parts
two. A layer covers about a tenth of the sky for each point by which its stretch's wettest dot passes
90, even if that dot is under the condensation height.

The layers' heights are proved, and so is their order, lowest first. It's only tested how much a layer
covers, that it hides nothing under its own base, and that what's above shows only through gaps or a
veil.

**5. Old links keep exactly their billows, and have no layer.** So do the first six ready-made skies.

It's proved that air with the ground's humidity at every dot has just that at every height, and no
layer. It's only tested that an old link is read as such air. The billows are compared with checksums,
for those six skies and 100 random old links.

**6. Scud hangs only under nimbostratus, from its base down 600 m or to the condensation height.** It
stops at whichever comes first, so a sheet that starts at the condensation height has none. Scud isn't
a layer, so its air needn't be wet, and it never takes the title. The caption lists it as "Pannus",
just before the nimbostratus.

It's painted as dark, separate scraps over about two tenths of the sky, however thin it is, and the
wind halfway up tears them out along its direction. The scraps keep their places whatever the hour, the
bubbles or the view. Any lower part of a heap stands in front of them, and rain falls in front of both.

It's proved when there's scud, which heights it spans, that it has the wind halfway up, and that it
never takes the title. How it's painted is only tested, as is the wind between two arrows.

**7. The caption names and measures the clouds that are there,** by the tables under "The names". It
lists the layers lowest first, and its four figures describe only the bubbles. The lowest layer gets
the title if there are no billows, or if it's stratus or nimbostratus and the bubbles make no
cumulonimbus. Spread gives a width if the cloud is flat. Otherwise it's "Slight" if a bubble has
spread, and "None" if none has. Kilometers are rounded to the nearest tenth, with an exact half going
up, but names go by the heights before rounding.

It's proved which cloud gets the title, and that the sky is called clear just when it has no billows
and no layers. So are the base, the top and which form Spread takes. The bubbles' name is proved to
suit their depth, and to tell of a flat top only if they're flat. A cumulogenitus is proved to suit
the height of its top. The choice among the names that this leaves is only tested, on both sides of
each edge, as are the layers' names. The width, the updraft and the rounding are only tested too.

**8. A saved picture is the finished picture of what was on the page when Save was pressed.** It has
that air, those bubbles, that hour and any trails, but no lightning, and it's named for that sky's
title. The page says "Saving the picture…" until the file comes, and paints any change afterward.
Saving another sky meanwhile gives a second file. A double click gives one, and so does saving a
picture that's already waiting.

This is only tested. Each kind of change is made while a save waits, and the file is compared byte for
byte with one that was left alone.

**9. Scrolling the controls or clicking the chart's words never changes the sky, and a level drag
changes only the dot that was taken hold of.** On the chart or the Humidity slider, a finger counts
once it has set off sideways by 8 pixels, or is lifted without having scrolled. A click on a number or
word may slip by 3 pixels, and a longer move is a drag. The chart stays still during a drag, and while
a mouse holds it the wheel and the keys don't scroll. If the caption shortens while the controls are
scrolled, it leaves a gap until they're scrolled back.

This is only tested, with Chromium's emulation of touch.

**10. Under `stet run --watch` the page paints and saves the same skies as the built site, with no
error.** An edit that doesn't change the painting leaves it as it was.

This is only tested, by the scripts test/watched_*.mjs, which start the page with that command. They
work every control with a mouse, edit the source, and compare the canvases and saved files byte for
byte. `stet test --scripts` compares with a development build, and `stet release --scripts` with the
release. No other test sees what `--watch` builds.

Everything else is only tested. That includes the formulas for cooling and the sun, that clouds drift
and cirrus streams downwind, links, Undo, the keyboard, rain, lightning and a renderer that fails to
download. It includes the word "Condensation" too, which moves from the left end of its line to the right if a
temperature is in the way. A temperature that's level with it keeps to its own half of the plot. How
the picture looks was judged by eye.

## The names

The bubbles' cloud is flat if it has spread wider than nine tenths of its depth, and icy if a bubble
has cooled below -30 °C.

| From base to top | Name |
|-|-|
| Under 1.5 km | Cumulus humilis |
| 1.5 to 3 km | Cumulus mediocris, or by the next table if it's flat |
| 3 to 4 km | Cumulus congestus, or by the next table if it's flat |
| 4 km or more | The same, unless it's icy. Then cumulonimbus calvus, or incus if it's flat |

| Top above the ground | Name |
|-|-|
| Up to and including 4 km | Stratocumulus cumulogenitus |
| Above that, up to and including 7 km | Altocumulus cumulogenitus |
| Above 7 km | The one that it would have if it weren't flat |

A layer is named by the first row that fits it.

| Layer | With gaps | Whole sky |
|-|-|-|
| At least 3 km deep, base under 4 km | Nimbostratus, which closes its gaps | Nimbostratus |
| Top above 7 km | Cirrus | Cirrostratus |
| Top above 4 km, or base at least 2 km | Altocumulus | Altostratus |
| Any other | Stratocumulus | Stratus |

Stratus, altostratus and nimbostratus are the gray sheets, which hide what's above them and dull what's
beneath. Other layers cast no shadows. Only cumulonimbus and nimbostratus rain, and only cumulonimbus
flashes.

## Where it takes liberties

It's a painting, and no forecast. The cooling rates are the textbook's, but the bubbles' sizes, their
mixing and how far they spread were chosen to look right.

- All the bubbles condense at one height, and one that stalls just above it may leave no billow.
- Only the few bubbles in the tower's core spread, or small puffs would have flat tops too. One that
  turns cooler just under 16 km has little room, so its anvil is wispy.
- The view steps back for a tall cloud, a wide anvil, or low heaps under 1.5 km deep. It doesn't follow
  a leaning tower, so a gale can carry a corner of a storm out of the picture.
- Heights are true at the main tower, so farther clouds look lower, and a layer sinks into haze.
- A layer's heights decide what it hides and how it's lit, but not the size of its dapples or rolls.
  Those shrink with the view when New bubbles makes it step back for a wider anvil.
- A tower fades out over a layer's lowest 700 m. So if a gray sheet starts at the condensation height,
  only the feet of the heaps show, even of a storm.
- The bubbles' rings and trails are drawn over everything. Rain and lightning are decoration, and fall
  below the base.
- With reduced motion there's no lightning, and the growth plays only when it's asked for.

## Limits

- The page has been tried only in Chromium.
- A painting has at most 1.8 million pixels, on the screen or saved.
- Under about 345 pixels of width, three of the ready-made skies' buttons are cut off.
- In a light high-contrast theme, the hour's strip vanishes but for its knob, and the chart's titles
  are faint.
- A vertical swipe that starts on the hour's strip sets the hour.

## The code

The program and its tests are in site/src. The scripts in test/ try what a page test can't. To run
one alone, use `stet build && SITE=site/tmp/site test/watched_page.mjs`.

| Where | What it holds |
|-|-|
| air, bubble, thermals, cloud, layers, scud, scene | The weather and its rules, with no vars or views |
| daylight, report, heading, link, presets, numbers | The sun, the caption's contents, links, ready-made skies and helpers |
| plot, labels, grip, gestures | The chart's geometry, when a press counts, and what it then does |
| state, growth, address | What the page knows, and its address |
| order, sitting, painter | Which picture of the clouds is meant, and its way to the renderer |
| saving, commissions | Save, and the pictures that it's waiting for |
| vapor/ | The renderer, which follows rays through the clouds, as Wasm in a worker |
| paint/ | The camera, the palette, and what's brushed straight onto the canvases |
| app, desk, chart, moisture, caption, tools, picture, canvases, cloud_canvas | The views, and the stack of canvases |
| testing/ | The skies, steps and questions that the tests share |

In the code, a billow is a round *heap* or a flat top's *slab*, and a *deck* is a layer or the scud as
the renderer sees it.

The page uses Stet's look, icons, tooltips, toasts, shortcuts and undo. It leaves out tabs and dialogs,
since the controls fit one column and the picture should stay in view. The notice of a save isn't a
toast, since the page can't take a plain one down when the file comes. The chart is drawn by hand, as
there's no part for one.
