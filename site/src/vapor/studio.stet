// Turns billows, layers and scud into pixels. The page runs this as Wasm, in a worker.
import shading { Rgba, Vec3, smoothstep, transparent }
import ../cloud { Billow }
import ../daylight { Sun }
import ../layers { Layer }
import ../paint/camera { Camera }
import ../paint/palette { byte }
import ../scud { Scud }
import ./canopy { Canopy }
import ./creases { Creases }
import ./decks { Sight }
import ./lighting { Lighting }
import ./raster { fill_in }
import ./rays { backed_by, look }
import ./shadows { shadow_at }
import ./vapor { Vapor }
import ./volume { Volume }

// A cloud at one moment of its growth, and the layers and scud around it.
pub data Subject {
  billows: List<Billow>,
  base: Int,
  stature: Int,
  age: Int,
  layers: List<Layer> = [],
  scud: Scud? = none,
}

pub unique type Studio {
  vapor: Vapor,
  lighting: Lighting? = none,

  // It takes a while to make, so it waits for the first sky that needs it, and is then kept.
  canopy: Canopy? = none,
}

fn Studio.layers(self) -> List<Layer> { @canopy?.layers() else [] }

export fn open_studio() -> Studio {
  Studio { vapor: Vapor { volume: Volume([], 0, 0), creases: Creases(), lump: 1.0 } }
}

export fn Studio.pose(edit self, subject: Subject) {
  claim @vapor.volume.corner.y == F32(subject.base)
  claim @layers() == subject.layers
  claim @canopy?.scud() == subject.scud

  // No billow is painted before its date, which for a slab is after its bubble has stalled.
  claim before Volume.add(_, billow, _) {
    subject.billows.has(billow) and billow.time < subject.age
  }

  @vapor.volume = Volume(subject.billows, subject.base, subject.age)
  @vapor.lump = (120.0 + 0.075 * F32(max(subject.stature - subject.base, 0))) / @vapor.volume.cell
  needs_canopy = not subject.layers.is_empty() or subject.scud is not none
  if needs_canopy and @canopy is none { @canopy = Canopy(@vapor.creases) }
  if edit @canopy is some(canopy) { canopy.hang(subject.layers, subject.scud) }
  @lighting = none
}

export fn Studio.light(edit self, sun: Sun) {
  // The third rule, in the renderer: light doesn't change any cloud's shape.
  claim identical(@vapor, old @vapor) and identical(@canopy, old @canopy)

  @lighting = Lighting(@vapor, sun, @layers())
}

// The red, green, blue and alpha of each pixel in some rows of the camera's picture.
export fn Studio.paint(self, camera: Camera, first_row: Int, rows: Int) -> List<u8> {
  lighting = @lighting else panic("a cloud is lit before it's painted")
  eye = @vapor.volume.place_of(camera.eye())
  pixels = fill_in(camera.width, rows, (column, row) => {
    (x, y) = (F64(column) + 0.5, F64(first_row + row) + 0.5)
    if y < camera.horizon() {
      @clouds_on(Sight { camera, x, y, ray: camera.ray(x, y) }, eye, lighting)
    } else {
      @shadow_on(camera, x, y, lighting)
    }
  })

  var bytes = List<u8>()
  for color in pixels {
    bytes.extend([byte(color.r), byte(color.g), byte(color.b), byte(color.a)])
  }

  bytes
}

// `eye` is a place in the volume.
fn Studio.clouds_on(self, sight: Sight, eye: Vec3, lighting: Lighting) -> Rgba {
  passages = @canopy?.passages(lighting, sight) else []
  billows = look(@vapor, lighting, passages, eye, sight.ray)
  backed_by(passages, billows, clearness_at(sight.camera, sight.y))
}

fn Studio.shadow_on(self, camera: Camera, x: F64, y: F64, lighting: Lighting) -> Rgba {
  if lighting.is_overcast { return transparent }
  shadow_at(@vapor, camera.ground_at(x, y), lighting.toward_light)
}

// The layers are lost in haze just over the far hills, which are on the canvas behind them.
fn clearness_at(camera: Camera, y: F64) -> F32 {
  smoothstep(0.02, 0.05, F32((camera.horizon() - y) / F64(camera.height)))
}
