# Reviews

## 2027-01-08, of e4d4618

The built page was driven in Chromium, by mouse, keys and touch. Each code follows `?sky=`.

### Bugs

**1. A level drag of one humidity dot leaves it behind, and changes the dot above.**

- *Input:* in a window of 1280 by 720, open the code below. Scroll the controls to their foot, to read
  the whole caption. Drag the humidity at 4 km 50 pixels straight left, a pixel at a time.
  `1065_1_55_30_14_1_-12_-26_-41_-48_-48_-50_-10_0_10_20_30_45_55_40_25_90_100_90_55_55_55_55_55`
- *Right:* the humidities at 2, 4 and 6 km end as 90, 51 and 90, as they do if the controls aren't
  scrolled. README.md says that dragging a dot sets it, and that only a sweep up or down draws others.
- *Seen:* they end as 90, 90 and 89. As the caption loses its layers, the chart jumps 41 pixels down
  under the pointer. The dragged dot stops following, and the one at 6 km changes untouched.
- It's the same at 1366 by 650 and 1440 by 700. With `88_100_88` in place of `90_100_90`, they end as
  88, 94 and 87. A single layer is enough if the hand drifts: with `55_55_96` there, drag the dot at
  6 km 50 pixels left and 12 up, and it ends at 90, not 47. At 390 by 844 the chart jumped 23 pixels,
  but the values were right. Undo does bring the sky back.

**2. New bubbles moves and resizes a layer's rolls and dapples, if there's an anvil.** This is minor.

- *Input:* at 1280 by 800, open the code below, and press New bubbles twice.
  `1065_1_55_30_14_1_-12_-26_-41_-48_-48_-50_-10_0_10_20_30_45_55_40_25_95_55_55_55_55_55_55_55`
- *Right:* the rolls stay as they were. README.md says of dapples and rolls that "New bubbles leaves
  them alone", and the scud and the land do stay put.
- *Seen:* the whole layer shrinks by about a tenth, toward the horizon. The lone scrap of cloud right of
  the tower goes from about (700, 242) to (682, 269). Dapples do the same, with `55_55_95` in place of
  `95_55_55`.

### For the owner to decide

README.md names each of these gaps, and each was tried.

- **The plainest way to order rain gives no scud.** Gray day with 100 at 4 km is still the smudged
  ceiling that the ticket complains of. With Humidity at 88 in place of 90, scraps
  cover two tenths of the sky at once, as "Pannus, 0.2 to 0.3 km". This is README.md's open question.
- **A storm's title can stand over a picture with no storm in it.** Thunderhead with Humidity 90 and 100
  at 2 km is "Cumulonimbus incus", 14.0 km high, and shows a flat gray sheet with a dark line on the
  horizon. The last ticket keeps that title, but the sentence under it doesn't say that it's hidden.

### Tried, with no bug found

- 220 random skies, some at the ends of every range: no panic or stall, and every listed layer and
  pannus agreed with a separate calculation. 48 of the pictures were looked at. In 280 more cloudy
  skies with winds of 60 to 120 km/h, some cloud was always in view.
- The scud ticket's captions and pictures for cases 1 to 4 and 6, and case 1 on a phone and saved.
- Ten quick bursts of presets, keys, Undo, Redo, hours and resizes while the cloud grew. Each ended
  with the same pixels as its link gives when opened afresh.
- Rules 1 and 2 on the billows of random air, and a storm's painted area at five hours.
- 260 Undos, the shortcuts with the focus in several places, letting go outside the chart, a second
  mouse button in a drag, Back, seven damaged links, and lightning in a window of 3840 by 2160.
