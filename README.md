# An Afternoon Thunderhead

Order a sky, and watch it grow. The page releases 310 bubbles of warm air over a plain. They cool
as they rise, turn to cloud at the condensation height, and spread out when they can climb no more.
Their trails are painted as billows that shade one another, from small puffs to an anvil storm.

It's written in Stet, whose pages are experimental. It has been tried only in Chromium.

    stet run --watch    # serves it at http://127.0.0.1:8080, and needs Node 22.15 or later
    stet prove          # proves the claims
    stet test           # runs the tests, many of which need Chromium
    stet release        # writes the site to site/dist

## Using it

- **Drag the dots** to set the temperature at each height, and **the arrows** to set the wind. Sweep
  up or down to draw a whole curve. The arrow keys work too, and Escape cancels a drag.
- The dashed curve is a bubble at its strongest. It gains energy where the gap is red, and loses it
  where it's blue. As on a forecaster's chart, the lines of equal temperature lean to the right.
- **Humidity** moves the cloud's base. **The strip under the picture** sets the hour. Try a storm at
  about 7:15 pm, and stay for the lightning.
- **New bubbles** grows another cloud in the same air. The buttons beside it replay the growth, show
  the bubbles' trails, undo, redo, copy a link and save the picture. The address follows the
  sky, so a bookmark keeps it. Undo covers the weather, and not the hour.

## The rules

These are proved for any air and any set of bubbles, for calls that return.

1. **No cloud forms below the computed condensation height.** Every billow is centered at or above
   it. The lowest billows are cut off flat, and the renderer finds no cloud below the floor of its
   volume. That this floor is set at the condensation height is only tested.
2. **A bubble spreads into a flat top only after it becomes cooler than the air around it.** Every
   billow of a flat top is dated after the end of its bubble's climb, and the bubble was cooler than
   the air there.
3. **Changing the light leaves the list of billows exactly as it was.** A scene's cloud is always
   the one that its weather grows, whatever the hour.

It's also proved that a bubble cools all the way up, and that no billow is centered higher than its
bubble went.

The rest is only tested: the formulas for the dew point, the condensation height, cooling and the
sun; that clouds and anvils do form, and drift downwind; the caption's names and figures; the chart,
Undo and links; and the canvases, at sample pixels. How it looks was judged by eye.

## Where it takes liberties

It's a painting, and no forecast. The cooling rates are the textbook's, but the bubbles' sizes, their
mixing and how far they spread were chosen to look right.

- All the bubbles condense at one height, which comes from the air at the ground.
- Only the bubbles in the tower's core spread. The others evaporate where they stop, and one that's
  still climbing at 16 km just ends there.
- The view steps back to fit a taller cloud. The scale of heights is true at the main tower, so
  farther clouds look lower than they are.
- The rain and lightning are decoration. Rain isn't cloud, and falls below the base.
- With reduced motion there's no lightning, and the growth plays only when it's asked for.

## The code

It's all in site/src.

| Where | What |
|-|-|
| air, bubble, thermals, cloud, scene | The weather and its rules, with no vars or views |
| daylight, report, plot, link, presets | The sun, the caption, the chart's geometry, links and ready-made skies |
| vapor/ | Turns billows into pixels by following rays. It runs as Wasm, in a worker |
| paint/ | The camera, the palette, and what's brushed straight onto the 2D canvases |
| state, growth, sharing, canvases | What the page knows |
| app, chart, tools, picture, cloud_layer | The views |

The page uses Stet's look, icons, tooltips, toasts, shortcuts and undo. It leaves out tabs and
dialogs, since the controls fit one column and the picture should stay in view while they're used.
The chart is drawn by hand, as there's no part for one.
