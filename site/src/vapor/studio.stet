// Turns billows, layers and scud into pixels. The page runs this as Wasm, in a worker.
import shading { smoothstep, transparent }
import ../cloud { Billow }
import ../daylight { Sun }
import ../layers { Layer }
import ../paint/camera { Camera }
import ../paint/palette { byte, gloom_under }
import ../scud { Scud }
import ./creases { Creases }
import ./decks { Deck, Patterns, passage_through }
import ./lighting { Lighting }
import ./raster { fill_in }
import ./rays { backed_by, look }
import ./shadows { shadow_at }
import ./vapor { Vapor }
import ./volume { Volume }

// A cloud at one moment of its growth, and the layers and scud around it.
pub data Subject {
  billows: List<Billow>,
  base: Int,
  stature: Int,
  age: Int,
  layers: List<Layer> = [],
  scud: Scud? = none,
}

pub unique type Studio {
  vapor: Vapor,
  decks: List<Deck> = [],
  scud: Scud? = none,
  lighting: Lighting? = none,

  // These take a while to make, so they wait for the first sky that has a layer.
  patterns: Patterns? = none,
}

export fn open_studio() -> Studio {
  Studio { vapor: Vapor { volume: Volume([], 0, 0), creases: Creases(), lump: 1.0 } }
}

export fn Studio.pose(edit self, subject: Subject) {
  claim @vapor.volume.corner.y == F32(subject.base)
  claim @decks.map(deck => deck.layer) == subject.layers
  claim @scud == subject.scud

  // No billow is painted before its date, which for a sheet is after its bubble has stalled.
  claim before Volume.add(_, billow, _) {
    subject.billows.has(billow) and billow.time < subject.age
  }

  @vapor.volume = Volume(subject.billows, subject.base, subject.age)
  @vapor.lump = (120.0 + 0.075 * F32(max(subject.stature - subject.base, 0))) / @vapor.volume.cell
  if @patterns is none and not subject.layers.is_empty() { @patterns = Patterns(@vapor.creases) }
  @decks = subject.layers.map(layer => Deck(layer, @patterns else panic("they've been made")))
  @scud = subject.scud
  @lighting = none
}

export fn Studio.light(edit self, sun: Sun) {
  // The third rule, in the renderer: light doesn't change any cloud's shape.
  claim identical(@vapor, old @vapor) and identical(@decks, old @decks)
  claim @scud == old @scud

  @lighting = Lighting(@vapor, sun, gloom_under(@decks.map(deck => deck.layer)))
}

// The red, green, blue and alpha of each pixel in some rows of the camera's picture.
export fn Studio.paint(self, camera: Camera, first_row: Int, rows: Int) -> List<u8> {
  lighting = @lighting else panic("a cloud is lit before it's painted")
  eye = @vapor.volume.place_of(camera.eye())
  is_overcast = @decks.any(deck => deck.layer.genus.is_gray_sheet())
  pixels = fill_in(camera.width, rows, (column, row) => {
    (x, y) = (F64(column) + 0.5, F64(first_row + row) + 0.5)
    if y < camera.horizon() {
      ray = camera.ray(x, y)
      var passages = @decks.map(deck => {
        deck.passage(@patterns else panic("they're made with the decks"), lighting, ray)
      })

      if @scud is some(scud) {
        patterns = @patterns else panic("scud hangs under a deck")
        passages.insert(0, passage_through(scud, patterns, lighting, camera.steady_ray(x, y)))
      }

      backed_by(passages, look(@vapor, lighting, passages, eye, ray), clearness_at(camera, y))
    } else if is_overcast {
      transparent
    } else {
      shadow_at(@vapor, camera.ground_at(x, y), lighting.toward_light)
    }
  })

  var bytes = List<u8>()
  for color in pixels {
    bytes.extend([byte(color.r), byte(color.g), byte(color.b), byte(color.a)])
  }

  bytes
}

// The layers are lost in haze just over the far hills, which are on the canvas behind them.
fn clearness_at(camera: Camera, y: F64) -> F32 {
  smoothstep(0.02, 0.05, F32((camera.horizon() - y) / F64(camera.height)))
}
