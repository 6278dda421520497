import ../cloud { Billow }
import ../layers { Genus }
import ../testing/renderer { lit_studio }
import ./studio { Subject }

const noon = 12 * 60

// At the tower each pixel is 100 m, and the horizon is at row 79.
const framed = Camera { width: 120, height: 100, x: 0.0, distance: 20_000.0, scale: 0.01 }

data Pixel { r: Int, g: Int, b: Int, a: Int }

fn layer_at(base: Int, genus: Genus, cover: Int = 10) -> Layer {
  Layer { genus, base, top: base + 600, cover, wind: 60 }
}

fn painted(
  layers: [Layer],
  time: Int = noon,
  billows: [Billow] = [],
  scud: Scud? = none,
) -> List<Pixel> {
  lit_studio(Subject { billows, base: 1000, stature: 7000, age: 999, layers, scud }, time)
    .paint(framed, 0, 79)
    .chunks(4)
    .list()
    .map(it => Pixel { r: it[0], g: it[1], b: it[2], a: it[3] })
}

// From 1 km to 7 km.
const tower = List.filled_by(11, i => Billow {
  shape: :heap,
  x: 0,
  height: 1000 + 500 * i,
  z: 0,
  radius: 1000,
  rise: 1000,
  time: 0,
})

// The pixels that show the middle of the tower, for a kilometer up from a height. They're even
// ones, which each have a ray of their own.
fn on_tower(picture: [Pixel], height: Int) -> List<Pixel> {
  List.filled_by(
    30,
    i => picture[(78 - 2 * (height / 200 + i / 6)) * framed.width + 54 + 2 * (i % 6)],
  )
}

test "a gray sheet covers the sky, hides a tower's top and dulls its foot" {
  set_time_limit(2m)
  sheet = layer_at(4000, each(Genus.all.filter(genus => genus.is_gray_sheet())))
  (bare, pierced) = (painted([sheet]), painted([sheet], billows: tower))
  expect bare[..73 * framed.width].all(it => it.a == 255 and (it.b - it.r).abs() < 22)
  expect on_tower(pierced, 5500) == on_tower(bare, 5500)
  expect on_tower(pierced, 2000) != on_tower(bare, 2000)
  sunny = on_tower(painted([], billows: tower), 2000)
  expect on_tower(pierced, 2000).sum(it => it.g) < sunny.sum(it => it.g) * 9 / 10
}

test "a sheet takes the hour's light, and nimbostratus is the darkest" {
  set_time_limit(2m)
  [day, dusk, night] = [noon, 19 * 60, 0].map(
    time => painted([layer_at(1000, :stratus)], time: time)[6060]
  ) else panic("there are three")
  expect day.g > dusk.g + 20 and dusk.g > night.g + 40
  expect day.r < day.b and dusk.r > dusk.b
  expect painted([layer_at(1000, :nimbostratus)])[6060].g < day.g - 40
}

// The sky above the haze.
fn open_sky(picture: [Pixel]) -> [Pixel] { picture[..70 * framed.width] }

test "a layer with gaps covers about its tenths of the sky" {
  set_time_limit(2m)
  (genus, base) = each(
    (Genus.stratocumulus, 1700),
    (Genus.altocumulus, 3700),
    (Genus.altocumulus, 5700),
    (Genus.cirrus, 9700),
  )
  tenths = each(1, 3, 6, 9)
  picture = painted([layer_at(base, genus, cover: tenths)])
  percent = open_sky(picture).count(it => it.a > 50) * 100 / open_sky(picture).size
  expect (percent - 10 * tenths).abs() <= 5
}

test "a tower's foot is in front of the far dapples, and its top shows only between the near ones" {
  set_time_limit(2m)
  layer = layer_at(4000, each(Genus.altocumulus, Genus.stratocumulus), cover: 6)
  (alone, bare) = (painted([], billows: tower), painted([layer]))
  both = painted([layer], billows: tower)
  expect on_tower(bare, 2500).any(it => it.a > 100)
    and on_tower(both, 2500) == on_tower(alone, 2500)

  [near, behind, seen] = [bare, alone, both].map(it => on_tower(it, 4800) + on_tower(it, 5500))
    else panic("there are three")
  expect behind.all(it => it.a == 255)
  expect near.any(it => it.a > 150) and near.any(it => it.a == 0)
  for i, pixel in seen {
    expect (pixel.r - (near[i].r * near[i].a + behind[i].r * (255 - near[i].a)) / 255).abs() <= 2
  }
}

test "the same dapples are white at noon, and glow in the low sun" {
  set_time_limit(2m)
  layer = layer_at(5700, :altocumulus, cover: 6)
  (by_day, at_dusk) = (painted([layer]), painted([layer], time: 19 * 60))

  places = List.filled_by(1200, i => 2 * (i / 60) * framed.width + 2 * (i % 60))
  expect places.all(at => by_day[at].a == at_dusk[at].a)
  solid = places.filter(at => by_day[at].a > 150)
  expect solid.size > 300
  expect solid.sum(at => min(by_day[at].r, by_day[at].b)) / solid.size > 225
  expect solid.sum(at => at_dusk[at].r - at_dusk[at].b) / solid.size > 70
}

// How much the opacity changes from each pixel to the one that's this much further on. A hair is
// finer than these pixels, so a streak that's twice as long is more than half as rough.
fn roughness(picture: [Pixel], step: Int) -> Int {
  List.filled_by(60 * framed.width, at => (picture[at].a - picture[at + step].a).abs()).sum()
}

test "cirrus streams along its wind, and further in a stronger one" {
  set_time_limit(2m)
  [calm, rightward, leftward] = [0, 100, -100].map(wind => painted([
    Layer { ..layer_at(9700, :cirrus, cover: 4), wind },
  ])) else panic("there are three")
  expect roughness(rightward, 2) * 3 < roughness(rightward, 2 * framed.width)
  expect roughness(rightward, 2) * 4 < roughness(calm, 2) * 3

  // The opposite wind turns each tail around.
  mirrored = leftward.chunks(framed.width).list().flat_map(row => row.reversed())
  expect difference(rightward, mirrored) * 3 < difference(rightward, leftward)
}

fn difference(a: [Pixel], b: [Pixel]) -> Int {
  List.filled_by(a.size, at => (a[at].a - b[at].a).abs()).sum()
}

test "cirrostratus veils the whole sky, and a tower shows through it" {
  set_time_limit(2m)
  veil = layer_at(4000, :cirrostratus)
  (bare, both) = (painted([veil]), painted([veil], billows: tower))
  alone = painted([], billows: tower)
  expect open_sky(bare).all(it => 40 < it.a < 200)
  expect on_tower(both, 2000) == on_tower(alone, 2000)
    and on_tower(both, 5500) != on_tower(alone, 5500)
  reds = on_tower(both, 5500).map(it => it.r).sorted()
  expect reds[reds.size - 1] - reds[0] > 20
}

test "no layer is painted in front of what's under its base" {
  set_time_limit(2m)
  genus = each(Genus.all)

  // A layer that's above the whole tower gives it the same light, and is all behind it.
  [low, high] = [4000, 10_000].map(
    base => painted([layer_at(base, genus, cover: 9)], billows: tower)
  ) else panic("there are two")
  expect on_tower(low, 3000) == on_tower(high, 3000)
  expect on_tower(low, 3600) != on_tower(high, 3600)
}

const rain_sheet = Layer { genus: :nimbostratus, base: 4600, top: 9000, cover: 10, wind: 60 }
const rags = Scud { base: 4000, top: 4600, wind: 40 }

// The pixels above the haze that have a ray of their own.
const high_places = List.filled_by(1200, i => 2 * (i / 60) * framed.width + 2 * (i % 60))

test "scud is darker and sharper than its sheet's smudges, at any hour" {
  set_time_limit(2m)
  time = each(noon, 19 * 60, 0)
  (bare, ragged) =
    (painted([rain_sheet], time: time), painted([rain_sheet], time: time, scud: rags))
  darkest = high_places.map(at => bare[at].g).min() else panic("there are places")
  expect high_places.count(at => ragged[at].g * 5 < darkest * 4) > high_places.size / 10
  expect high_places.all(at => ragged[at].g <= bare[at].g and ragged[at].a == 255)
  expect sharpest_edge(ragged) > 2 * sharpest_edge(bare)
}

fn sharpest_edge(picture: [Pixel]) -> Int {
  high_places.map(at => (picture[at].g - picture[at + 1].g).abs()).max() else 0
}

test "scud takes the hour's light, dulled by its sheet" {
  set_time_limit(2m)
  [day, dusk, night] = [noon, 19 * 60, 0].map(time => painted([rain_sheet], time: time, scud: rags))
    else panic("there are three")
  at = high_places.min_by(it => day[it].g) else panic("there are places")
  expect day[at].g > dusk[at].g + 4 and dusk[at].g > night[at].g + 10
  expect 0 < day[at].b - day[at].r < 12 and dusk[at].r > dusk[at].g
}

test "a tower is in front of the scud up to the scud's base, and behind it from there" {
  set_time_limit(2m)
  (bare, ragged) = (painted([rain_sheet]), painted([rain_sheet], scud: rags))
  (alone, both) =
    (painted([rain_sheet], billows: tower), painted([rain_sheet], billows: tower, scud: rags))
  for height in [2000, 3000] {
    expect on_tower(ragged, height) != on_tower(bare, height)
    expect on_tower(both, height) == on_tower(alone, height)
  }

  expect on_tower(both, 4000) != on_tower(alone, 4000)
  expect on_tower(both, 5600) == on_tower(ragged, 5600)
}
