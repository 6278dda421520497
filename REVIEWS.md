# Reviews

## 2027-01-08, of e4d4618

The built page was driven in Chromium, by mouse, keys and touch. Each code follows `?sky=`.

### Bugs

**1. A level drag of one humidity dot leaves it behind, and changes the dot above.**

- *Input:* in a window of 1280 by 720, open the code below. Scroll the controls to their foot, to read
  the whole caption. Drag the humidity at 4 km 50 pixels straight left, a pixel at a time.
  `1065_1_55_30_14_1_-12_-26_-41_-48_-48_-50_-10_0_10_20_30_45_55_40_25_90_100_90_55_55_55_55_55`
- *Right:* the humidities at 2, 4 and 6 km end as 90, 51 and 90, as they do if the controls aren't
  scrolled. README.md says that dragging a dot sets it, and that only a sweep up or down draws others.
- *Seen:* they end as 90, 90 and 89. As the caption loses its layers, the chart jumps 41 pixels down
  under the pointer. The dragged dot stops following, and the one at 6 km changes untouched.
- It's the same at 1366 by 650 and 1440 by 700. With `88_100_88` in place of `90_100_90`, they end as
  88, 94 and 87. A single layer is enough if the hand drifts: with `55_55_96` there, drag the dot at
  6 km 50 pixels left and 12 up, and it ends at 90, not 47. At 390 by 844 the chart jumped 23 pixels,
  but the values were right. Undo does bring the sky back.

**2. New bubbles moves and resizes a layer's rolls and dapples, if there's an anvil.** This is minor.

- *Input:* at 1280 by 800, open the code below, and press New bubbles twice.
  `1065_1_55_30_14_1_-12_-26_-41_-48_-48_-50_-10_0_10_20_30_45_55_40_25_95_55_55_55_55_55_55_55`
- *Right:* the rolls stay as they were. README.md says of dapples and rolls that "New bubbles leaves
  them alone", and the scud and the land do stay put.
- *Seen:* the whole layer shrinks by about a tenth, toward the horizon. The lone scrap of cloud right of
  the tower goes from about (700, 242) to (682, 269). Dapples do the same, with `55_55_95` in place of
  `95_55_55`.

### For the owner to decide

README.md names each of these gaps, and each was tried.

- **The plainest way to order rain gives no scud.** Gray day with 100 at 4 km is still the smudged
  ceiling that the ticket complains of. With Humidity at 88 in place of 90, scraps
  cover two tenths of the sky at once, as "Pannus, 0.2 to 0.3 km". This is README.md's open question.
- **A storm's title can stand over a picture with no storm in it.** Thunderhead with Humidity 90 and 100
  at 2 km is "Cumulonimbus incus", 14.0 km high, and shows a flat gray sheet with a dark line on the
  horizon. The last ticket keeps that title, but the sentence under it doesn't say that it's hidden.

### Tried, with no bug found

- 220 random skies, some at the ends of every range: no panic or stall, and every listed layer and
  pannus agreed with a separate calculation. 48 of the pictures were looked at. In 280 more cloudy
  skies with winds of 60 to 120 km/h, some cloud was always in view.
- The scud ticket's captions and pictures for cases 1 to 4 and 6, and case 1 on a phone and saved.
- Ten quick bursts of presets, keys, Undo, Redo, hours and resizes while the cloud grew. Each ended
  with the same pixels as its link gives when opened afresh.
- Rules 1 and 2 on the billows of random air, and a storm's painted area at five hours.
- 260 Undos, the shortcuts with the focus in several places, letting go outside the chart, a second
  mouse button in a drag, Back, seven damaged links, and lightning in a window of 3840 by 2160.

## 2027-01-08, of e813147

A second review of the same code, in Chromium, of what the first left out. The two bugs above weren't
tried again.

### Bugs

**1. Save the picture can save another sky than the one that it was pressed on.**

- *Input:* at 1280 by 800, with motion allowed, press Desert storm. Three seconds into its growth,
  press Save the picture. Half a second later, press Fair puffs.
- *Right:* the file is "Cumulonimbus incus.png" and shows the desert storm, which was on the page when
  Save was pressed. That's the file that comes if Fair puffs isn't pressed.
- *Seen:* the only file is "Cumulus humilis.png", of the puffs, seven seconds after Save. The storm is
  never saved, and nothing says so, or shows that a save is waiting.
- With New bubbles in place of Fair puffs, the file has the right name and another cloud. With a click
  on midnight, it shows the storm at night. Pressing Save again on the puffs still gives just one file.
- It takes a change between Save and the end of the painting. That was 1.2 seconds here, and about 2 at
  1440 by 900 on a screen of double density, where it also happened with reduced motion. Undo brings
  back the weather, to be saved again.

**2. The caption can hang the scud 0.7 km beneath its sheet.** This is minor.

- *Input:* the scud ticket's case 1, with a humidity of 20 at 2 km.
  `720_1_70_12_12_2_-10_-24_-40_-54_-56_-56_20_35_50_60_70_80_70_50_30_20_100_100_100_40_30_30_30`
- *Right:* "Pannus, 3.2 to 3.8 km". It spans 3,150 to 3,750 m, and rule 6 allows only 600 m.
- *Seen:* "Pannus, 3.1 to 3.8 km". One half is rounded down, and the other up.

**3. On a phone 320 pixels wide, three of the ready-made skies are cut off.** This is minor.

- *Input:* open the page at 320 by 568, with touch.
- *Right:* the nine buttons fit, as the rest of the controls do.
- *Seen:* Under a lid, Desert storm and Gray day run 24 pixels past the edge, with their names cut short,
  and the controls scroll sideways. They fit at 360. The width may differ with other fonts.

### For the owner to decide

- **Scrolling a phone's controls can change the sky.** At 390 by 844, scroll to their foot, and swipe
  straight down from near the left end of the Humidity slider. They scroll, but Humidity also goes from
  55 to 16, and the storm becomes "A clear sky". Undo brings it back. A swipe over the chart changes nothing.
- **Clicking a dot's number changes the dot.** In Thunderhead, a click on the "1°" at 4 km makes it -7°,
  and one on the "55" at 6 km makes it 39. Someone who hopes to type a value would click there.
- **In a light high-contrast theme** (forced colors), the hour's strip vanishes but for its knob, and the
  chart's three titles are nearly white on white.

### Tried, with no bug found

- 6,000 random skies around the nine ready-made ones, in winds up to 120 km/h, without the page. No
  bubble passed the chart's, drier air never raised it, and every storm had a foot to rain from. No
  tower over 3 km deep had more than a quarter of its billows off the sides, on a laptop or a phone.
- The painted cover of rolls, dapples and cirrus at 91, 93, 95 and 99%. It was within a tenth of
  README.md's at 1280 by 800, 390 by 844 and 2560 by 720. At 700 by 690, cirrus was off by up to two tenths.
- Pictures of eleven skies with gales, stacked layers or extreme air, and of seven shapes of window.
- The site in a subfolder, a link with a tracker's parameter and a fragment, leaving and coming back,
  a renderer that takes four seconds to download, and Redo's shortcut once Undo's button is disabled.
- 25 growths in one tab, over which its memory went from 272 to 293 MB.
