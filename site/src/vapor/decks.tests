import ../cloud { Billow }
import ../daylight { Sun }
import ../layers { Genus }
import ../paint/camera { Camera }
import ./studio { Subject, open_studio }

const noon = 12 * 60

// At the tower each pixel is 100 m, and the horizon is at row 79.
const framed = Camera { width: 120, height: 100, x: 0.0, distance: 20_000.0, scale: 0.01 }

data Pixel { r: Int, g: Int, b: Int, a: Int }

fn layer_at(base: Int, genus: Genus, cover: Int = 10) -> Layer {
  Layer { genus, base, top: base + 600, cover, wind: 60 }
}

fn painted(layers: [Layer], time: Int = noon, billows: [Billow] = []) -> List<Pixel> {
  var studio = open_studio()
  studio.pose(Subject { billows, base: 1000, stature: 7000, age: 999, layers })
  studio.light(Sun.at(time))
  studio.paint(framed, 0, 79)
    .chunks(4)
    .list()
    .map(it => Pixel { r: it[0], g: it[1], b: it[2], a: it[3] })
}

// From 1 km to 7 km.
const tower = List.filled_by(11, i => Billow {
  shape: :heap,
  x: 0,
  height: 1000 + 500 * i,
  z: 0,
  radius: 1000,
  rise: 1000,
  time: 0,
})

// The pixels that show the middle of the tower, for a kilometer up from a height.
fn on_tower(picture: [Pixel], height: Int) -> List<Pixel> {
  List.filled_by(100, i => picture[(78 - height / 100 - i / 10) * framed.width + 55 + i % 10])
}

test "a gray sheet covers the sky, hides a tower's top and dulls its foot" {
  set_time_limit(2m)
  sheet = layer_at(4000, each(Genus.all.filter(genus => genus.is_gray_sheet())))
  (bare, pierced) = (painted([sheet]), painted([sheet], billows: tower))
  expect bare[..73 * framed.width].all(it => it.a == 255 and (it.b - it.r).abs() < 22)
  expect on_tower(pierced, 5500) == on_tower(bare, 5500)
  expect on_tower(pierced, 2000) != on_tower(bare, 2000)
  sunny = on_tower(painted([], billows: tower), 2000)
  expect on_tower(pierced, 2000).sum(it => it.g) < sunny.sum(it => it.g) * 9 / 10
}

test "a sheet takes the hour's light, and nimbostratus is the darkest" {
  set_time_limit(2m)
  [day, dusk, night] = [noon, 19 * 60, 0].map(
    time => painted([layer_at(1000, :stratus)], time: time)[6060]
  ) else panic("there are three")
  expect day.g > dusk.g + 20 and dusk.g > night.g + 40
  expect day.r < day.b and dusk.r > dusk.b
  expect painted([layer_at(1000, :nimbostratus)])[6060].g < day.g - 40
}
